fn spelled_out(blocks: Blocks) -> List<Int> {
  List.filled_by(blocks.size, index => Int(blocks.at(index)))
}

test "the end cuts the last run short" {
  expect spelled_out(Blocks(1, 12, 5, 2)) == [1, 2, 6, 7, 11]
  expect spelled_out(Blocks(1, 11, 5, 2)) == [1, 2, 6, 7]
  expect spelled_out(Blocks(4, 2, 5, 2)) == []
}

test "all small blocks have the positions, and meet where, a search says that they do" {
  var all = List<(Blocks, List<Int>)>()
  for start in [0, 1, 2, 5, 13] {
    for end in [0, 4, 15, 60] {
      for step in 1..=7 {
        for width in 1..=step {
          var positions = List<Int>()
          for run in start..end by step {
            for position in run..min(run + width, end) { positions.push(position) }
          }

          all.push((Blocks(start, end, step, width), positions))
        }
      }
    }
  }

  for (a, in_a) in all {
    expect spelled_out(a) == in_a
    for position in 0..70 { expect a.index_of(position) == in_a.find(position) }
    for (b, in_b) in all {
      expect a.first_shared(b) == in_a.first_where(position => in_b.has(position))
    }
  }
}

test "runs that are far too many, or too wide, to search are still compared" {
  // The second's runs drift by one each time, and take 2^27 - 2^21 + 1 steps to touch the first's.
  (step, width) = (1 << 27, 1 << 20)
  a = Blocks(0, 1 << 56, step, width)
  b = Blocks(width, 1 << 56, step + 1, width)
  expect a.first_shared(b) == (step - 2 * width + 2) * step
  expect a.first_shared(Blocks(width, 1 << 56, step, step - width)) is none

  halves = Blocks(0, 1 << 56, 1 << 55, 1 << 54)
  expect halves.first_shared(Blocks(1 << 54, 1 << 56, 1 << 55, (1 << 54) + 1)) == 1 << 55
}

test "the largest steps and widths don't overflow" {
  largest = Int.max_value()
  whole = Blocks(5, 1 << 56, largest, largest)
  expect whole.size == (1 << 56) - 5 and whole.at(whole.size - 1) == (1 << 56) - 1
  expect whole.first_shared(Blocks(0, 1 << 56, largest - 1, 5)) is none
  expect whole.first_shared(Blocks(0, 1 << 56, largest - 1, largest - 2)) == 5
}

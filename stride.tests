test "even and odd positions never meet" {
  expect Stride(0, 1000, 2).first_shared(Stride(1, 1000, 2)) is none
}

test "strides with different steps meet at the lowest position that both have" {
  expect Stride(1, 100, 4).first_shared(Stride(3, 100, 6)) == 9
  expect Stride(0, 100, 4).first_shared(Stride(3, 100, 6)) is none
}

test "strides that would only meet past an end don't meet" {
  expect Stride(1, 9, 4).first_shared(Stride(3, 100, 6)) is none
  expect Stride(1, 100, 4).first_shared(Stride(3, 9, 6)) is none
}

test "every pair of small strides meets where a search says that it does" {
  var strides = List<(Stride, List<Int>)>()
  for start in 0..7 {
    for end in [0, 3, 4, 11, 60] {
      for step in 1..=8 {
        var positions = List<Int>()
        for position in start..end by step { positions.push(position) }
        strides.push((Stride(start, end, step), positions))
      }
    }
  }

  for (a, in_a) in strides {
    expect a.size == in_a.size
    for (b, in_b) in strides {
      expect a.first_shared(b) == in_a.first_where(position => in_b.has(position))
    }
  }
}

test "strides that are far too long to search are still compared" {
  // The steps are prime, so the strides meet once in about 2^54 positions.
  meeting = 12_345_678_901_234_567
  a = Stride(meeting % 134_217_689, 1 << 56, 134_217_689)
  b = Stride(meeting % 134_217_649, 1 << 56, 134_217_649)
  expect a.first_shared(b) == meeting
}

test "the largest steps don't overflow" {
  largest = Int.max_value()
  expect Stride(0, 1 << 56, largest).first_shared(Stride(1, 1 << 56, largest - 1)) is none
  expect Stride(5, 1 << 56, largest).first_shared(Stride(1, 1 << 56, 2)) == 5

  // Consecutive Fibonacci numbers take Euclid's algorithm the longest.
  a = Stride(0, 1 << 56, 7_540_113_804_746_346_429)
  b = Stride(1, 1 << 56, 4_660_046_610_375_530_309)
  expect a.first_shared(b) is none
}

test "a small stride first lands in a run where a search says that it does" {
  for start in 0..9 {
    for step in 1..=12 {
      stride = Stride(start, 100, step)
      positions = List.filled_by(stride.size, index => start + index * step)
      for origin in [0, 5, 98] {
        for period in 1..=13 {
          for width in 1..=period {
            expected = positions.first_where(at => at >= origin and (at - origin) % period < width)
            expect stride.first_landing(origin, period, width) == expected
          }
        }
      }
    }
  }
}

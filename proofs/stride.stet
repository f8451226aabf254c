// Lemmas for the arithmetic of strides.

part of stride

// Only a factor's remainder matters to the remainder of the whole.
proof fn factor_reduces(offset: Int, a: Int, b: Int, modulus: Int) {
  require offset >= 0, a >= 0, b >= 0, modulus >= 1
  claim (offset + a * b) % modulus == (offset + a * (b % modulus)) % modulus

  reduced = offset + a * (b % modulus)
  multiply_both_sides(b, b / modulus * modulus + b % modulus, a)
  division_is_unique(
    offset + a * b,
    modulus,
    reduced / modulus + a * (b / modulus),
    reduced % modulus,
  )
}

// Each answer to the problem of `steps_to_multiple` gives an answer to the smaller problem.
proof fn steps_give_laps(offset: Int, step: Int, modulus: Int, count: Int) {
  require offset >= 0, step >= 1, 0 <= count < modulus
  require offset % modulus != 0, reaches(offset, step, modulus, count)

  spec gap = modulus - offset % modulus
  spec laps = count * step / modulus
  claim 0 <= laps < step and gap + laps * modulus == count * step
  claim reaches(gap, modulus % step, step, laps)

  division_is_unique(
    count * step,
    modulus,
    (offset + count * step) / modulus - offset / modulus - 1,
    gap,
  )
  scaling_keeps_order(count, modulus, step)
  quotient_bound(count * step, modulus, step)
  index_splits(count, 0, step)
  factor_reduces(gap, laps, modulus, step)
}

// Each answer to the smaller problem gives an answer to the original one.
proof fn laps_give_steps(offset: Int, step: Int, modulus: Int, laps: Int) {
  require offset >= 0, modulus >= 1, 0 <= laps < step, offset % modulus != 0

  spec gap = modulus - offset % modulus
  spec count = (gap + laps * modulus) / step

  require reaches(gap, modulus % step, step, laps)

  claim 0 <= count < modulus and gap + laps * modulus == count * step
  claim reaches(offset, step, modulus, count)

  factor_reduces(gap, laps, modulus, step)
  scaling_keeps_order(laps, step, modulus)
  quotient_bound(gap + laps * modulus, step, modulus)
  division_is_unique(offset + count * step, modulus, offset / modulus + 1 + laps, 0)
}

// A stride's list has just the stride's positions, in rising order.
pub proof fn lists_its_positions(stride: Stride) {
  spec list = stride.list()
  claim every position: Int { list.has(position) == stride.has(position) }
  claim every j in 0..list.size {
    every i in 0..j { list[i] < list[j] }
  }

  prove every i in 0..list.size { list[i] == stride.start + i * stride.step } by {
    unfold stride.list()
  }

  prove every i in 0..list.size { stride.has(list[i]) } by { index_splits(i, 0, stride.step) }
  prove every position: Int {
    if stride.has(position) { list[(position - stride.start) / stride.step] == position }
  }

  prove every j in 0..list.size {
    every i in 0..j { list[i] < list[j] }
  } by {
    scaling_keeps_order(i, j, stride.step)
  }
}

// Evenly spaced indexes of a stride give evenly spaced positions.
proof fn picks_are_evenly_spaced(stride: Stride, indexes: Stride) {
  require every index in indexes.list() { index < stride.size }
  claim every i, index in indexes.list() {
    stride.list()[index]
      == stride.start + indexes.start * stride.step + i * (indexes.step * stride.step)
  } by {
    prove index == indexes.start + i * indexes.step by { unfold indexes.list() }
    prove stride.list()[index] == stride.start + index * stride.step by { unfold stride.list() }
    multiply_both_sides(index, indexes.start + i * indexes.step, stride.step)
  }
}

// A stride that starts within its first step has the indexes with that remainder.
pub proof fn lists_one_hand(stride: Stride, hand: Int, size: Size, count: Int) {
  require 0 <= hand < count
  require every index: Int {
    stride.has(index) == (hand <= index < size and (index - hand) % count == 0)
  }

  claim every index: Int {
    stride.list().has(index) == (0 <= index < size and index % count == hand)
  }

  lists_its_positions(stride)
  prove every index in 0..size {
    (index >= hand and (index - hand) % count == 0) == (index % count == hand)
  } by {
    if index % count == hand { division_is_unique(index - hand, count, index / count, 0) }
    if index >= hand and (index - hand) % count == 0 {
      division_is_unique(index, count, (index - hand) / count, hand)
    }
  }
}

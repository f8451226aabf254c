// Lemmas for the arithmetic of strides.

part of stride

// Only a factor's remainder matters to the remainder of the whole.
proof fn factor_reduces(offset: Int, a: Int, b: Int, modulus: Int) {
  require offset >= 0, a >= 0, b >= 0, modulus >= 1
  claim (offset + a * b) % modulus == (offset + a * (b % modulus)) % modulus
}

// Each answer to the problem of `steps_to_run` gives an answer to the smaller problem.
proof fn steps_give_laps(offset: Int, step: Int, modulus: Int, width: Int, count: Int) {
  require offset >= 0, step >= 1, 0 <= count < modulus
  require 1 <= width <= offset % modulus, reaches(offset, step, modulus, width, count)

  spec gap = modulus - offset % modulus
  spec laps = (count * step - gap) / modulus
  claim 0 <= laps < step and gap + laps * modulus <= count * step
  claim reaches(gap + (width - 1), modulus % step, step, width, laps)

  within = (count * step - gap) % modulus
  prove offset + count * step == (offset / modulus + 1 + laps) * modulus + within
  factor_reduces(gap + (width - 1), laps, modulus, step)
}

// Each answer to the smaller problem gives an answer to the original one.
proof fn laps_give_steps(offset: Int, step: Int, modulus: Int, width: Int, laps: Int) {
  require offset >= 0, modulus >= 1, 0 <= laps < step, 1 <= width <= offset % modulus

  spec gap = modulus - offset % modulus
  spec count = (gap + laps * modulus - 1) / step + 1

  require reaches(gap + (width - 1), modulus % step, step, width, laps)

  claim 0 <= count < modulus and (count - 1) * step < gap + laps * modulus
  claim reaches(offset, step, modulus, width, count)

  factor_reduces(gap + (width - 1), laps, modulus, step)
}

// A stride's list has just the stride's positions, in rising order.
pub proof fn lists_its_positions(stride: Stride) {
  spec list = stride.list()
  claim every position: Int { list.has(position) == stride.has(position) }
  claim every j in 0..list.size {
    every i in 0..j { list[i] < list[j] }
  }

  prove every position: Int {
    if stride.has(position) { list[(position - stride.start) / stride.step] == position }
  }
}

// Evenly spaced indexes of a stride give evenly spaced positions.
proof fn picks_are_evenly_spaced(stride: Stride, indexes: Stride) {
  require every index in indexes.list() { index < stride.size }
  claim every i, index in indexes.list() {
    stride.list()[index]
      == stride.start + indexes.start * stride.step + i * (indexes.step * stride.step)
  }
}

// A stride that starts within its first step has the indexes with that remainder.
pub proof fn lists_one_hand(stride: Stride, hand: Int, size: Size, count: Int) {
  require 0 <= hand < count
  require every index: Int {
    stride.has(index) == (hand <= index < size and (index - hand) % count == 0)
  }

  claim every index: Int {
    stride.list().has(index) == (0 <= index < size and index % count == hand)
  }

  lists_its_positions(stride)
}

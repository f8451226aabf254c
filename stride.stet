// Evenly spaced positions, and the arithmetic that finds where two such runs meet.

part proofs/stride

must only panic explicitly

// The distance from one position to the next.
pub type Step = Int where it >= 1

// The positions start, start + step, start + 2 * step and so on, of which there are `size`.
pub type Stride { pub readonly start: Size, pub readonly step: Step, pub readonly size: Size }
  claim @size == 0 or @start + (@size - 1) * @step < 1 << 56

// Returns the positions from start onward that are `step` apart and come before end.
pub fn Stride.new(start: Size, end: Size, step: Step = 1) -> Stride {
  claim every position: Int {
    result.has(position) == (start <= position < end and (position - start) % step == 0)
  }

  Stride { start, step, size: if start < end { (end - start - 1) / step + 1 } else { 0 } }
}

pub spec fn Stride.has(self, position: Int) -> Bool {
  position >= @start and (position - @start) % @step == 0 and (position - @start) / @step < @size
}

pub fn Stride.at(self, index: Int) -> Size {
  require 0 <= index < @size
  claim result == @list()[index]

  @start + index * @step
}

// Returns the positions that are at these indexes, which are evenly spaced too.
pub fn Stride.pick(self, indexes: Stride) -> Stride {
  proved require every index in indexes.list() { index < @size }
  claim result.size == indexes.size
  claim every i, index in indexes.list() { result.list()[i] == @list()[index] }

  if indexes.size == 0 { return Stride(0, 0) }
  start = @at(indexes.at(0))

  // A lone position's step is never taken, and could be too large for an Int.
  step = if indexes.size == 1 { 1 } else { @at(indexes.at(1)) - start }
  proof picks_are_evenly_spaced(self, indexes)
  picked = Stride { start, step, size: indexes.size }
  proof unfold picked.list()
  picked
}

// Returns how many of the stride's positions come before this one.
pub fn Stride.index_of(self, position: Size) -> Size {
  require position >= @start
  claim if @has(position) { result < @size and @list()[result] == position }

  (position - @start) / @step
}

pub fn Stride.lands_on(self, position: Size) -> Bool {
  claim result == @has(position)

  if position < @start { return false }
  index = @index_of(position)
  index < @size and @at(index) == position
}

// The positions in order.
pub spec fn Stride.list(self) -> [Int] {
  opaque

  claim result.size == @size
  claim every position in result { 0 <= position < 1 << 56 }

  range_list(0, @size).map(index => @start + index * @step)
}

// Returns the lowest position that both strides have. It visits none of their positions, and takes
// time in proportion to the logarithm of the steps.
pub fn Stride.first_shared(self, other: Stride) -> Size? {
  claim if result is some(shared) { @has(shared) and other.has(shared) }
  claim every position: Int {
    if @has(position) and other.has(position) { result is some(shared) and shared <= position }
  }

  if @start >= other.start { first_landing(self, other) } else { first_landing(other, self) }
}

// Returns where the stride that starts later first lands on the other.
fn first_landing(later: Stride, earlier: Stride) -> Size? {
  require later.start >= earlier.start
  claim if result is some(shared) { later.has(shared) and earlier.has(shared) }
  claim every position: Int {
    if later.has(position) and earlier.has(position) {
      result is some(shared) and shared <= position
    }
  }

  offset = later.start - earlier.start
  found = steps_to_multiple(offset, later.step, earlier.step)
  prove every position: Int {
    if later.has(position) and earlier.has(position) {
      found is some(steps) and later.start + steps * later.step <= position
    }
  } by {
    count = (position - later.start) / later.step

    // Remainders repeat after `earlier.step` steps, so any landing implies one before that.
    factor_reduces(offset, later.step, count, earlier.step)
    prove reaches(offset, later.step, earlier.step, count % earlier.step)
  }

  steps = try found
  if steps >= later.size { return none }
  position = later.start + steps * later.step
  if (position - earlier.start) / earlier.step < earlier.size { position } else { none }
}

// Returns the fewest steps that lead from `offset` to a multiple of `modulus`, if any number does.
fn steps_to_multiple(offset: Int, step: Int, modulus: Int) -> Int? {
  require offset >= 0, step >= 0, modulus >= 1
  decreases step
  claim if result is some(steps) {
    0 <= steps < modulus and reaches(offset, step, modulus, steps)
  }

  claim every count in 0..modulus {
    if reaches(offset, step, modulus, count) { result is some(steps) and steps <= count }
  }

  past = offset % modulus
  if past == 0 { return 0 }
  if step == 0 { return none }

  // The multiples ahead are gap, gap + modulus, gap + 2 * modulus and so on away. Finding the first
  // of those that's a whole number of steps is the same problem with smaller numbers.
  gap = modulus - past

  // allow(deep-input): this is Euclid's algorithm, which ends within 93 rounds on any Ints.
  found = steps_to_multiple(gap, modulus % step, step)
  prove every count in 0..modulus {
    if reaches(offset, step, modulus, count) {
      found is some(laps) and gap + laps * modulus <= count * step
    }
  } by {
    steps_give_laps(offset, step, modulus, count)
  }

  laps = try found
  proof laps_give_steps(offset, step, modulus, laps)
  Int((gap + i128(laps) * modulus) / step)
}

// Whether `count` steps lead from `offset` to a multiple of `modulus`.
spec fn reaches(offset: Int, step: Int, modulus: Int, count: Int) -> Bool {
  require modulus >= 1

  (offset + count * step) % modulus == 0
}

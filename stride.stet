// Evenly spaced positions, and the arithmetic that finds where two such runs meet.

part proofs/stride

must only panic explicitly

// The distance from one position to the next.
pub type Step = Int where it >= 1

// The positions start, start + step, start + 2 * step and so on, of which there are `size`.
pub type Stride { pub readonly start: Size, pub readonly step: Step, pub readonly size: Size }
  claim @size == 0 or @start + (@size - 1) * @step < 1 << 56

// Returns the positions from start onward that are `step` apart and come before end.
pub fn Stride.new(start: Size, end: Size, step: Step = 1) -> Stride {
  claim every position: Int {
    result.has(position) == (start <= position < end and (position - start) % step == 0)
  }

  Stride { start, step, size: if start < end { (end - start - 1) / step + 1 } else { 0 } }
}

// Returns the first `size` positions from start onward that are `step` apart.
pub fn Stride.of_size(start: Size, step: Step, size: Size) -> Stride {
  proved require size == 0 or start + (size - 1) * step < 1 << 56

  Stride { start, step, size }
}

pub spec fn Stride.has(self, position: Int) -> Bool {
  position >= @start and (position - @start) % @step == 0 and (position - @start) / @step < @size
}

pub fn Stride.at(self, index: Int) -> Size {
  require 0 <= index < @size
  claim result == @list()[index]

  @start + index * @step
}

// Returns the positions that are at these indexes, which are evenly spaced too.
pub fn Stride.pick(self, indexes: Stride) -> Stride {
  proved require every index in indexes.list() { index < @size }
  claim result.size == indexes.size
  claim every i, index in indexes.list() { result.list()[i] == @list()[index] }

  if indexes.size == 0 { return Stride(0, 0) }
  start = @at(indexes.at(0))

  // A lone position's step is never taken, and could be too large for an Int.
  step = if indexes.size == 1 { 1 } else { @at(indexes.at(1)) - start }
  proof picks_are_evenly_spaced(self, indexes)
  picked = Stride { start, step, size: indexes.size }
  proof unfold picked.list()
  picked
}

// Returns how many of the stride's positions come before this one.
pub fn Stride.index_of(self, position: Size) -> Size {
  require position >= @start
  claim if @has(position) { result < @size and @list()[result] == position }

  (position - @start) / @step
}

// The positions in order.
pub spec fn Stride.list(self) -> [Int] {
  opaque

  claim result.size == @size
  claim every position in result { 0 <= position < 1 << 56 }

  range_list(0, @size).map(index => @start + index * @step)
}

// Returns the lowest position that both strides have. It visits none of their positions, and takes
// time in proportion to the logarithm of the steps.
pub fn Stride.first_shared(self, other: Stride) -> Size? {
  claim if result is some(shared) { @has(shared) and other.has(shared) }
  claim every position: Int {
    if @has(position) and other.has(position) { result is some(shared) and shared <= position }
  }

  (earlier, later) = if @start >= other.start { (other, self) } else { (self, other) }
  position = try later.first_landing(earlier.start, earlier.step, 1)
  if earlier.index_of(position) < earlier.size { position } else { none }
}

// Returns the stride's first position that's in one of some endless runs. Those are `width` long,
// and start at `origin` and every `period` after it. It's inline so that comparing two strides
// doesn't pay for a width.
pub inline fn Stride.first_landing(self, origin: Size, period: Step, width: Int) -> Size? {
  require width >= 1
  claim if result is some(first) { @has(first) and is_in_run(first, origin, period, width) }
  claim every position: Int {
    if @has(position) and is_in_run(position, origin, period, width) {
      result is some(first) and first <= position
    }
  }

  skipped = if @start < origin { (origin - @start).ceil_div(@step) } else { 0 }
  if skipped >= @size { return none }
  offset = @at(skipped) - origin
  found = steps_to_run(offset, @step, period, width)
  prove every position: Int {
    if @has(position) and is_in_run(position, origin, period, width) {
      found is some(steps) and @start + (skipped + steps) * @step <= position
    }
  } by {
    count = (position - @start) / @step - skipped

    // Remainders repeat after `period` steps, so any landing implies one before that.
    factor_reduces(offset, @step, count, period)
    prove reaches(offset, @step, period, width, count % period)
  }

  steps = try found
  if steps < @size - skipped { @at(skipped + steps) } else { none }
}

pub spec fn is_in_run(position: Int, origin: Int, period: Int, width: Int) -> Bool {
  require period >= 1

  position >= origin and (position - origin) % period < width
}

// Returns the fewest steps that lead from `offset` into a run, if any number does. A run is `width`
// long, and one starts at each multiple of `modulus`.
fn steps_to_run(offset: Int, step: Int, modulus: Int, width: Int) -> Int? {
  require offset >= 0, step >= 0, modulus >= 1, width >= 1
  decreases step
  claim if result is some(steps) {
    0 <= steps < modulus and reaches(offset, step, modulus, width, steps)
  }

  claim every count in 0..modulus {
    if reaches(offset, step, modulus, width, count) { result is some(steps) and steps <= count }
  }

  past = offset % modulus
  if past < width { return 0 }
  if step == 0 { return none }

  // The runs ahead start gap, gap + modulus, gap + 2 * modulus and so on away. A step lands in one
  // if its last position is less than `width` past a whole number of steps, and finding the first
  // such run is the same problem with smaller numbers.
  gap = modulus - past

  // allow(deep-input): this is Euclid's algorithm, which ends within 93 rounds on any Ints.
  found = steps_to_run(gap + (width - 1), modulus % step, step, width)
  prove every count in 0..modulus {
    if reaches(offset, step, modulus, width, count) {
      found is some(laps) and gap + laps * modulus <= count * step
    }
  } by {
    steps_give_laps(offset, step, modulus, width, count)
  }

  laps = try found
  proof laps_give_steps(offset, step, modulus, width, laps)
  Int((gap + i128(laps) * modulus - 1) / step + 1)
}

// Whether `count` steps lead from `offset` into a run.
spec fn reaches(offset: Int, step: Int, modulus: Int, width: Int, count: Int) -> Bool {
  require modulus >= 1

  (offset + count * step) % modulus < width
}

// Evenly spaced runs of neighboring positions, and the arithmetic that finds where two such sets of
// runs meet. A rectangle of a picture is one, with a run for each row.

part proofs/blocks

import ./stride { Step, Stride, is_in_run }

must only panic explicitly

// The number of positions in a run.
pub type Width = Int where it >= 1

// The first `size` positions of the runs that start at start, start + step, start + 2 * step and so
// on. The last run may be short.
pub type Blocks {
  pub readonly start: Size,
  pub readonly step: Step,
  pub readonly width: Width,
  pub readonly size: Size,
}
  claim @width <= @step
  claim @size == 0 or @start + offset_of(@size - 1, @step, @width) < 1 << 56

// Returns the positions before end of the runs that start at `start` and are `step` apart.
pub fn Blocks.new(start: Size, end: Size, step: Step, width: Width) -> Blocks {
  proved require width <= step
  claim every position: Int {
    result.has(position) == (position < end and is_in_run(position, start, step, width))
  }

  span = max(end - start, 0)
  Blocks { start, step, width, size: span / step * width + min(span % step, width) }
}

// Returns the positions of a rectangle, in rows that are `row_length` long.
pub fn Blocks.rectangle(
  row_length: Step,
  top: Size,
  left: Size,
  height: Size,
  width: Width,
) -> Blocks {
  proved require height >= 1 and left + width <= row_length
  proved require (top + height - 1) * row_length + left + width <= 1 << 56
  claim every position: Int {
    result.has(position)
      == (position >= 0
        and top <= position / row_length < top + height
        and left <= position % row_length < left + width)
  }

  Blocks { start: top * row_length + left, step: row_length, width, size: height * width }
}

pub fn Blocks.empty() -> Blocks { Blocks { start: 0, step: 1, width: 1, size: 0 } }

// Returns a stride's positions, as runs of one.
pub fn Blocks.of(stride: Stride) -> Blocks {
  claim result.list() == stride.list()

  Blocks { start: stride.start, step: stride.step, width: 1, size: stride.size }
}

pub spec fn Blocks.has(self, position: Int) -> Bool {
  is_in_run(position, @start, @step, @width) and rank_of(position - @start, @step, @width) < @size
}

pub fn Blocks.at(self, index: Int) -> Size {
  require 0 <= index < @size
  claim result == @list()[index]

  @start + index / @width * @step + index % @width
}

// Returns the index that a position has, if it's one of these.
pub fn Blocks.index_of(self, position: Size) -> Size? {
  claim (result is not none) == @has(position)
  claim if result is some(index) { index < @size and @list()[index] == position }

  if position < @start { return none }
  (run, within) = ((position - @start) / @step, (position - @start) % @step)
  if within >= @width { return none }
  index = run * @width + within
  if index < @size { index } else { none }
}

// Returns the positions that are this much further on.
pub fn Blocks.shifted(self, distance: Size) -> Blocks {
  proved require @start + distance <= 1 << 56
  proved require every position in @list() { position + distance < 1 << 56 }
  claim result.size == @size
  claim every index, position in @list() { result.list()[index] == position + distance }

  Blocks { ..self, start: @start + distance }
}

// Keeps just the first `size` positions.
pub fn Blocks.truncate(edit self, size: Size) {
  proved require size <= @size
  claim @list() == (old self).list()[..size]

  @size = size
}

// Returns the lowest position that both have. It visits none of their runs, and takes time in
// proportion to the logarithm of the steps.
pub fn Blocks.first_shared(self, other: Blocks) -> Size? {
  claim if result is some(shared) { @has(shared) and other.has(shared) }
  claim every position: Int {
    if @has(position) and other.has(position) { result is some(shared) and shared <= position }
  }

  // Two strides take one search, and not two.
  if @width == 1 and other.width == 1 { return @run_starts().first_shared(other.run_starts()) }

  // Where two runs overlap, the overlap begins at the start of one of them.
  prove every position: Int {
    if @has(position) and other.has(position) {
      any first: Int {
        first <= position
          and @has(first)
          and other.has(first)
          and ((first - @start) % @step == 0 or (first - other.start) % other.step == 0)
      }
    }
  } by {
    prove overlap_start(self, other, position) <= position
  }

  theirs = other.first_start_in(self)
  ours = @first_start_in(other) else return theirs
  min(ours, theirs else ours)
}

// Returns the lowest position that starts one of these runs, and that the other has.
fn Blocks.first_start_in(self, other: Blocks) -> Size? {
  claim if result is some(first) { @has(first) and other.has(first) }
  claim every position: Int {
    if @has(position) and (position - @start) % @step == 0 and other.has(position) {
      result is some(first) and first <= position
    }
  }

  landing = try @run_starts().first_landing(other.start, other.step, other.width)
  if other.index_of(landing) is none { none } else { landing }
}

// Returns the first position of each run.
pub fn Blocks.run_starts(self) -> Stride {
  claim every position: Int {
    result.has(position) == (@has(position) and (position - @start) % @step == 0)
  }

  // A stride doesn't pay for a division.
  Stride.of_size(@start, @step, if @width == 1 { @size } else { @size.ceil_div(@width) })
}

// The positions in order.
pub spec fn Blocks.list(self) -> [Int] {
  opaque

  claim result.size == @size
  claim every position in result { 0 <= position < 1 << 56 }

  range_list(0, @size).map(index => @start + offset_of(index, @step, @width))
}

// How far from the start the position with this index is.
spec fn offset_of(index: Int, step: Int, width: Int) -> Int {
  require width >= 1

  index / width * step + index % width
}

// The index of the position that's this far from the start, if it's in a run.
spec fn rank_of(offset: Int, step: Int, width: Int) -> Int {
  require step >= 1

  offset / step * width + offset % step
}

// What a caller asks for, and why it may be refused.

import ./blocks { Blocks, lists_its_runs }
import ./positions { Positions, has_no_repeats }
import ./stride { Step, Stride, lists_its_positions }

must only panic explicitly

// Some positions of an array. Nothing is checked until the selection is used.
pub type Selection = strided(Strided) | blocked(Blocked) | tiled(Tiled) | listed(List<Int>)

// If there's no end, the selection runs to the end of whatever it's used on.
pub data Strided { start: Int, end: Int?, step: Int }
pub data Blocked { start: Int, end: Int?, step: Int, width: Int }

// The bottom row and the right column are left out.
pub data Tiled { row_length: Int, top: Int, bottom: Int, left: Int, right: Int }

// Selects the positions from start up to end, which is left out.
pub fn Selection.range(start: Int, end: Int) -> Selection {
  claim every position: Int, size: Size { result.has(position, size) == (start <= position < end) }
  claim result.is_well_formed() == (start <= end)

  :strided(Strided { start, end, step: 1 })
}

// Selects start, start + step, start + 2 * step and so on, up to end, which is left out. Without an
// end, it runs to the end of the array, and is empty if it starts there or later.
pub fn Selection.every_nth(step: Int, start: Int = 0, end: Int? = none) -> Selection {
  claim every position: Int, size: Size {
    result.has(position, size)
      == (step >= 1 and start <= position < (end else size) and (position - start) % step == 0)
  }

  claim result.is_well_formed() == (step >= 1 and start <= (end else start))

  :strided(Strided { start, end, step })
}

// Selects `width` neighbors from start, and again every step, up to end, which is left out. The
// end, or else the array's end, cuts the last run short.
pub fn Selection.blocks(width: Int, step: Int, start: Int = 0, end: Int? = none) -> Selection {
  claim every position: Int, size: Size {
    result.has(position, size)
      == (step >= 1 and start <= position < (end else size) and (position - start) % step < width)
  }

  claim result.is_well_formed() == (1 <= width <= step and start <= (end else start))

  :blocked(Blocked { start, end, step, width })
}

// Selects the positions row * row_length + column. The rows and the columns are each given as a
// start and an end, which is left out.
pub fn Selection.tile(row_length: Int, rows: (Int, Int), columns: (Int, Int)) -> Selection {
  spec is_empty = rows.0 == rows.1 or columns.0 == columns.1
  claim result.is_well_formed()
    == (row_length >= 1
      and rows.0 <= rows.1
      and columns.0 <= columns.1
      and (is_empty or (0 <= columns.0 and columns.1 <= row_length)))

  claim if result.is_well_formed() {
    every position: Int, size: Size {
      result.has(position, size) == any row in rows.0..rows.1 {
        any column in columns.0..columns.1 { position == position_at(row, column, row_length) }
      }
    }
  }

  claim every size: Size {
    result.fits(size)
      == (result.is_well_formed() and every row in rows.0..rows.1 {
        every column in columns.0..columns.1 { 0 <= position_at(row, column, row_length) < size }
      })
  }

  prove every position: Int {
    if row_length >= 1 {
      position
        == position_at(position.floor_div(row_length), position.floor_mod(row_length), row_length)
    }
  }

  :tiled(Tiled { row_length, top: rows.0, bottom: rows.1, left: columns.0, right: columns.1 })
}

// Selects these positions, in this order.
pub fn Selection.positions(take positions: List<Int>) -> Selection {
  claim every size: Size { result.is_listed_by(old positions, size) }
  claim result.is_well_formed() == has_no_repeats(old positions)

  :listed(positions)
}

// Why a selection can't be had.
pub type Refusal =
  | already_out(Int)
  | out_of_bounds(Int)
  | repeated(Int)
  | bad_step(Int)
  | ends_before_start
  | bad_width(Int)
  | bad_row_length(Int)
  | column_out_of_bounds(Int)
  | row_out_of_bounds(Int)

Refusal is Shown {
  fn text(self) -> Text {
    match self {
      :already_out(position) => "position {position} is already out in another piece"
      :out_of_bounds(position) => "position {position} is out of bounds"
      :repeated(position) => "position {position} is listed more than once"
      :bad_step(step) => "a step has to be at least 1, and this one is {step}"
      :ends_before_start => "the selection ends before it starts"
      :bad_width(width) => "a width has to be from 1 to the step, and this one is {width}"
      :bad_row_length(length) => "a row length has to be at least 1, and this one is {length}"
      :column_out_of_bounds(column) => "column {column} is out of bounds"
      :row_out_of_bounds(row) => "row {row} has a position that's out of bounds"
    }
  }
}

// Returns the positions that a selection stands for, among `size` items.
internal fn resolve(selection: Selection, size: Size) -> Positions fails Refusal {
  claim succeeds == selection.fits(size)
  claim if succeeds { selection.is_listed_by(result.list(), size) }
  claim if succeeds {
    every position in result.list() { 0 <= position < size }
  }

  claim if fails reason { selection.has_flaw(reason, size) }

  match selection {
    :strided(strided) => {
      stride = resolve_strided(strided, size)
      proof lists_its_positions(stride)
      Positions.strided(stride)
    }
    :blocked(blocked) => {
      blocks = resolve_blocked(blocked, size)
      proof lists_its_runs(blocks)
      Positions.blocked(blocks)
    }
    :tiled(tiled) => {
      blocks = resolve_tiled(tiled, size)
      proof lists_its_runs(blocks)
      Positions.blocked(blocks)
    }
    :listed(list) => resolve_listed(list, size)
  }
}

// A stride is blocks of width 1, and has just their faults.
fn resolve_strided(strided: Strided, size: Size) -> Stride fails Refusal {
  spec selection = Selection.strided(strided)
  claim succeeds == selection.fits(size)
  claim if succeeds {
    every position: Int { result.has(position) == selection.has(position, size) }
  }

  claim if fails reason { selection.has_flaw(reason, size) }

  Strided { start, end, step } = strided
  resolve_blocked(Blocked { start, end, step, width: 1 }, size).run_starts()
}

// It's inline so that a stride doesn't pay for a width.
inline fn resolve_blocked(blocked: Blocked, size: Size) -> Blocks fails Refusal {
  spec selection = Selection.blocked(blocked)
  claim succeeds == selection.fits(size)
  claim if succeeds {
    every position: Int { result.has(position) == selection.has(position, size) }
  }

  claim if fails reason { selection.has_flaw(reason, size) }

  Blocked { start, width, .. } = blocked
  step = Step.of(blocked.step) else fail :bad_step(blocked.step)
  if not 1 <= width <= step { fail :bad_width(width) }
  if blocked.end is some(given) and given < start { fail :ends_before_start }
  end = blocked.end else size
  if end <= start { return Blocks.empty() }
  prove selection.has(start, size)
  if not 0 <= start < size { fail :out_of_bounds(start) }
  if end <= size { return Blocks(start, end, step, width) }

  // An end that's past the array does no harm if all that lies between is in one gap between runs.
  within = (size - start) % step
  next = i128(size) + if within < width { 0 } else { step - within }
  prove if next < end { selection.has(next, size) }
  if next < end { fail :out_of_bounds(Int(next)) }
  Blocks(start, size, step, width)
}

fn resolve_tiled(tiled: Tiled, size: Size) -> Blocks fails Refusal {
  spec selection = Selection.tiled(tiled)
  claim succeeds == selection.fits(size)
  claim if succeeds {
    every position: Int { result.has(position) == selection.has(position, size) }
  }

  claim if succeeds {
    every position: Int {
      if result.has(position) { position < size }
    }
  }

  claim if fails reason { selection.has_flaw(reason, size) }

  Tiled { row_length, top, bottom, left, right } = tiled
  if row_length < 1 { fail :bad_row_length(row_length) }
  if bottom < top or right < left { fail :ends_before_start }
  if bottom == top or right == left { return Blocks.empty() }
  if left < 0 { fail :column_out_of_bounds(left) }
  if right > row_length { fail :column_out_of_bounds(max(left, row_length)) }
  if top < 0 { fail :row_out_of_bounds(top) }

  // The rows are checked by dividing, since a row that doesn't exist could overflow a product.
  long_enough = if size < right { 0 } else { (size - right) / row_length + 1 }
  if bottom > long_enough { fail :row_out_of_bounds(max(top, long_enough)) }
  Blocks.rectangle(row_length, top, left, bottom - top, right - left)
}

fn resolve_listed(list: [Int], size: Size) -> Positions fails Refusal {
  claim succeeds == (has_no_repeats(list) and every position in list { 0 <= position < size })
  claim if succeeds { result.list() == list }
  claim if fails reason { Selection.listed(list).has_flaw(reason, size) }

  var checked = List<Size>(), seen = Set<Int>()
  checked.reserve_exact(list.size)
  for index, position in list {
    invariant checked == list[..index] and has_no_repeats(checked)
    invariant every earlier in checked { earlier < size }
    invariant every earlier: Int { seen.has(earlier) == list[..index].has(earlier) }

    if not 0 <= position < size { fail :out_of_bounds(position) }
    if not seen.add(position) { fail :repeated(position) }
    checked.push(position)
  }

  Positions.listed(checked)
}

// These definitions say what a selection means, when it's used on `size` items.

pub spec fn Selection.has(self, position: Int, size: Int) -> Bool {
  match self {
    :strided(Strided { start, end, step }) =>
      step >= 1 and start <= position < (end else size) and (position - start) % step == 0
    :blocked(Blocked { start, end, step, width }) =>
      step >= 1 and start <= position < (end else size) and (position - start) % step < width
    :tiled(Tiled { row_length, top, bottom, left, right }) => row_length >= 1
      and top <= position.floor_div(row_length) < bottom
      and left <= position.floor_mod(row_length) < right
    :listed(list) => list.has(position)
  }
}

// Whether the selection has the position `earlier`, and comes to it before `later`.
pub spec fn Selection.has_before(self, earlier: Int, later: Int, size: Int) -> Bool {
  match self {
    :strided(_) | :blocked(_) | :tiled(_) => @has(earlier, size) and earlier < later
    :listed(list) => any index, position in list {
      position == earlier and not list[..=index].has(later)
    }
  }
}

pub spec fn Selection.is_well_formed(self) -> Bool {
  match self {
    :strided(Strided { start, end, step }) => step >= 1 and start <= (end else start)
    :blocked(Blocked { start, end, step, width }) =>
      1 <= width <= step and start <= (end else start)
    :tiled(tiled) => tiled.has_sound_ranges()
      and (tiled.is_empty() or (0 <= tiled.left and tiled.right <= tiled.row_length))
    :listed(list) => has_no_repeats(list)
  }
}

// Whether the selection is well formed, and all of its positions exist.
pub spec fn Selection.fits(self, size: Int) -> Bool {
  // A tile goes by its rows, since its positions may be too large for an Int.
  @is_well_formed()
    and if self is :tiled(tiled) {
      every row in tiled.top..tiled.bottom { tiled.has_row_inside(row, size) }
    } else {
      every position: Int {
        if @has(position, size) { 0 <= position < size }
      }
    }
}

// Whether these are the selection's positions, in its order.
pub spec fn Selection.is_listed_by(self, positions: [Int], size: Int) -> Bool {
  is_in_order = match self {
    :strided(_) | :blocked(_) | :tiled(_) => every i in 1..positions.size {
      positions[i - 1] < positions[i]
    }
    :listed(list) => positions == list
  }

  is_in_order and every position: Int { positions.has(position) == @has(position, size) }
}

// Whether a reason says something true of the selection itself, and no fault that's checked earlier
// applies. If it names a position, that has to be the first one at fault.
pub spec fn Selection.has_flaw(self, reason: Refusal, size: Int) -> Bool {
  match reason {
    :already_out(_) => false
    :out_of_bounds(position) =>
      @has(position, size) and not 0 <= position < size and @is_first_at_fault(position, size)
    :repeated(position) => self is :listed(list)
      and list.count_of(position) > 1
      and 0 <= position < size
      and @is_first_at_fault(position, size)
    :bad_step(given) => given < 1 and match self {
      :strided(Strided { step, .. }) | :blocked(Blocked { step, .. }) => step == given
      :tiled(_) | :listed(_) => false
    }
    :bad_width(given) => self is :blocked(Blocked { step, width, .. })
      and step >= 1
      and width == given
      and not 1 <= width <= step
    :ends_before_start => match self {
      :strided(Strided { start, end, step }) => step >= 1 and (end else start) < start
      :blocked(Blocked { start, end, step, width }) =>
        1 <= width <= step and (end else start) < start
      :tiled(tiled) => tiled.row_length >= 1 and not tiled.has_sound_ranges()
      :listed(_) => false
    }
    :bad_row_length(given) => self is :tiled(tiled) and tiled.row_length == given and given < 1
    :column_out_of_bounds(column) => self is :tiled(tiled)
      and tiled.has_sound_ranges()
      and not tiled.is_empty()
      and tiled.left <= column < tiled.right
      and not 0 <= column < tiled.row_length
      and every lower in tiled.left..column { 0 <= lower < tiled.row_length }
    :row_out_of_bounds(row) => self is :tiled(tiled)
      and @is_well_formed()
      and tiled.top <= row < tiled.bottom
      and not tiled.has_row_inside(row, size)
      and every lower in tiled.top..row { tiled.has_row_inside(lower, size) }
  }
}

// Whether the selection is sound until it comes to this position, and is at fault there.
spec fn Selection.is_first_at_fault(self, position: Int, size: Int) -> Bool {
  match self {
    :strided(_) | :blocked(_) => @is_well_formed()
      and not 0 <= position < size
      and every earlier: Int {
        if @has_before(earlier, position, size) { 0 <= earlier < size }
      }
    :tiled(_) => false
    :listed(list) => any index, listed in list {
      listed == position
        and (list[..index].has(position) or not 0 <= position < size)
        and has_no_repeats(list[..index])
        and every earlier in list[..index] { 0 <= earlier < size }
    }
  }
}

spec fn Tiled.has_sound_ranges(self) -> Bool {
  @row_length >= 1 and @top <= @bottom and @left <= @right
}

spec fn Tiled.is_empty(self) -> Bool { @top == @bottom or @left == @right }

// Whether all of the tile's positions in this row exist.
spec fn Tiled.has_row_inside(self, row: Int, size: Int) -> Bool {
  @left >= @right or (0 <= row * @row_length + @left and row * @row_length + @right <= size)
}

spec fn position_at(row: Int, column: Int, row_length: Int) -> Int {
  opaque

  row * row_length + column
}

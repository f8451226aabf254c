// The items that a worker owns, with a record of where they belong.

import uuid { Uuid }
import ./blocks { lists_its_runs }
import ./grid { Area, CutRefusal, Grid }
import ./origins { LoanNumber, Origins }
import ./positions { Positions, has_no_repeats }
import ./selection as selections { Refusal, Selection }
import ./slots { filled_positions, into_slots, move_out }
import ./stride { Stride, lists_its_positions, lists_one_hand }

must only panic explicitly

// Some items that have been moved out of an array. A piece can't be copied, so it can't be given
// back twice. If it's dropped, its positions stay out for good.
pub unique type Piece<T: Owned> {
  internal readonly lender: Uuid,
  internal readonly origins: Origins,
  internal readonly contents: List<T>,

  // How many items its lists have room for, since a List keeps its room when it's split.
  room: Size,
}
  claim @contents.size == @origins.list().size
  claim @room <= 2 * @contents.size

// A piece that was cut from another, with the first row and column that it had there. Its items go
// row by row.
pub unique data Tile<T: Owned> {
  piece: Piece<T>,
  row: Size,
  column: Size,
  height: Size,
  width: Size,
}

// A piece was offered to an array that didn't lend it, or to a piece of such an array. This hands
// the piece back.
pub unique data ForeignPiece<T: Owned> { piece: Piece<T> }

ForeignPiece<T: Owned> is Shown {
  fn text(self) -> Text { "the piece was lent by another array" }
}

internal fn Piece.new(lender: Uuid, take origins: Origins, take contents: List<T>) -> Piece<T> {
  proved require contents.size == origins.list().size

  Piece { lender, room: contents.size, origins, contents }
}

internal fn Piece.into_parts(take self) -> (Origins, List<T>) {
  Piece { origins, contents, .. } = take self
  (origins, contents)
}

pub fn Piece.size(self) -> Size {
  claim result == @places().size

  @contents.size
}

// Returns the items, which can be changed in place. Whatever is at an index when the piece is given
// back goes to that index's position.
pub fn Piece.items(self) -> edit [T] { @contents[..] }

// Returns the position in the array of the item at this index.
pub fn Piece.position(self, index: Int) -> Size {
  require 0 <= index < @size()
  claim result == @places()[index]

  @origins.position_at(index)
}

// Moves the items from this index on into a new piece.
pub fn Piece.split_off(edit self, index: Int) -> Piece<T> {
  require 0 <= index <= @size()
  claim @is_part_of(old self) and result.is_part_of(old self)
  claim @places() == (old self).places()[..index]
    and result.places() == (old self).places()[index..]

  tail = Piece(@lender, @origins.split_off(index), @contents.split_off(index))

  // Shrinking moves the items that stay, so it waits until more than that have been split off.
  if 2 * index < @room {
    @origins.shrink_to_fit()
    @contents.shrink_to_fit()
    @room = index
  }

  tail
}

// Deals the items into this many pieces, as cards are dealt, so the first piece has the indexes 0,
// count, 2 * count and so on. If there are too few items, the last pieces are empty.
pub fn Piece.deal(take self, count: Size) -> List<Piece<T>> {
  require count >= 1
  claim result.size == count
  claim every hand, part in result { part.is_dealt_from(old self, hand, count) }
  claim if (old self).is_valid() {
    every part in result { part.indexes_in(old self).is_sorted() }
  }

  Piece { lender, origins, contents, .. } = take self
  var slots = into_slots(contents), parts = List<Piece<T>>()
  for hand in 0..count {
    invariant parts.size == hand and slots.size == origins.list().size

    // Each hand so far has just its own items.
    invariant every earlier, part in parts { part.is_dealt_from(old self, earlier, count) }

    // They're in the order that they had in the whole.
    invariant if (old self).is_valid() {
      every part in parts { part.indexes_in(old self).is_sorted() }
    }

    invariant every index, item in old @contents {
      if index % count >= hand { identical(slots[index], some(item)) }
    }

    stride = Stride(hand, origins.size(), count)
    proof lists_one_hand(stride, hand, origins.list().size, count)
    indexes = Positions.strided(stride)
    part = take_part(lender, origins, edit slots, indexes)
    prove part.is_dealt_from(old self, hand, count)
    proof lists_its_positions(stride)
    prove if (old self).is_valid() { part.indexes_in(old self) == indexes.list() }
    parts.push(part)
  }

  parts
}

// Moves the selected items into a new piece, and closes the gaps that they leave. The selection is
// of this piece's indexes, and not of the array's positions.
pub fn Piece.extract(edit self, selection: Selection) -> Piece<T> fails Refusal {
  claim succeeds == selection.fits((old self).size())
  claim if fails reason {
    identical(self, old self) and selection.has_flaw(reason, @size())
  }

  claim if succeeds { @is_part_of(old self) and result.is_part_of(old self) }
  claim if succeeds and (old self).is_valid() {
    every index, place in (old self).places() {
      is_selected = selection.has(index, (old self).size())
      result.places().has(place) == is_selected and @places().has(place) == not is_selected
    }
  }

  // The new piece is in the selection's order, and the rest keep theirs.
  claim if succeeds and (old self).is_valid() {
    selection.is_listed_by(result.indexes_in(old self), (old self).size())
      and @indexes_in(old self).is_sorted()
  }

  chosen = selections.resolve(selection, @size())
  var slots = into_slots(@contents.take())
  extracted = take_part(@lender, @origins, edit slots, chosen)
  kept = filled_positions(slots)
  self = take_part(@lender, @origins, edit slots, kept)
  prove if (old self).is_valid() { @indexes_in(old self) == kept.list() }
  extracted
}

// Lays the items out in rows of `row_length`, and moves them all into tiles, which leaves this
// piece empty. The tiles come left to right, then top to bottom, and are smaller at the right and
// bottom edges where they have to be.
pub fn Piece.cut(edit self, row_length: Int, height: Int, width: Int) -> List<Tile<T>>
    fails CutRefusal {
  spec layout = Grid { size: (old self).size(), row_length, height, width }
  claim succeeds == layout.is_sound()
  claim if fails reason { identical(self, old self) and layout.has_flaw(reason) }
  claim if succeeds { @size() == 0 and @is_part_of(old self) }
  claim if succeeds { result.size == layout.tiles_down() * layout.tiles_across() }
  claim if succeeds {
    every number, tile in result { tile.is_cut_from(old self, layout, number) }
  }

  // Each item has one tile, and it's the one that covers the item's row and column.
  claim if succeeds {
    every index in 0..layout.size { 0 <= layout.tile_of(index) < result.size }
  }

  claim if succeeds and (old self).is_valid() {
    every tile in result {
      every index, place in (old self).places() {
        tile.piece.places().has(place) == tile.area().covers(index, row_length)
      }
    }
  }

  claim if succeeds and (old self).is_valid() {
    every tile in result { tile.piece.indexes_in(old self).is_sorted() }
  }

  grid = Grid { size: @size(), row_length, height, width }
  if grid.refusal() is some(reason) { fail reason }

  empty = Piece<T>.new(@lender, @origins.pick(Positions.listed([])), [])
  Piece { lender, origins, contents, .. } = replace(edit self, empty)
  var slots = into_slots(contents), tiles = List<Tile<T>>()
  tiles.reserve_exact(grid.tile_count())
  for number in 0..grid.tile_count() {
    invariant tiles.size == number and slots.size == origins.list().size
    invariant every earlier, tile in tiles { tile.is_cut_from(old self, grid, earlier) }

    // Each tile's items are in the order that they had in the whole.
    invariant if (old self).is_valid() {
      every tile in tiles { tile.piece.indexes_in(old self).is_sorted() }
    }

    invariant every index, item in old @contents {
      if grid.tile_of(index) >= number { identical(slots[index], some(item)) }
    }

    (area, blocks) = grid.tile(number)
    proof lists_its_runs(blocks)
    indexes = Positions.blocked(blocks)
    piece = take_part(lender, origins, edit slots, indexes)
    prove if (old self).is_valid() { piece.indexes_in(old self) == indexes.list() }
    tiles.push(Tile {
      piece,
      row: area.row,
      column: area.column,
      height: area.height,
      width: area.width,
    })
  }

  tiles
}

// Makes a part of a piece that's being divided, whose items have been put in slots.
inline fn take_part<T: Owned>(
  lender: Uuid,
  whole: Origins,
  edit slots: [T?],
  indexes: Positions,
) -> Piece<T> {
  Piece(lender, whole.pick(indexes), move_out(edit slots, indexes))
}

// Moves the other piece's items to the end of this one. Each keeps its position, and the pieces can
// be of different loans, as long as one array lent both.
pub fn Piece.join(edit self, take other: Piece<T>) fails ForeignPiece<T> {
  spec first_size = (old self).size()
  claim succeeds == (old other.lender == old @lender)
  claim if fails refused {
    identical(self, old self) and identical(refused.piece, old other)
  }

  claim @lender == old @lender
  claim if succeeds {
    @places() == (old self).places() + (old other).places()
      and identical(@contents[..first_size], old @contents)
      and identical(@contents[first_size..], old other.contents)
  }

  // Each position is still out under the loan that it came from.
  claim if succeeds {
    (every index in 0..first_size { @loan_at(index) == (old self).loan_at(index) })
      and every index in 0..(old other).size() {
        @loan_at(first_size + index) == (old other).loan_at(index)
      }
  }

  if other.lender != @lender { fail ForeignPiece { piece: other } }
  (origins, items) = other.into_parts()

  // The lists grow by half. If they doubled, a small split would shrink them again, and joining and
  // splitting by turns would move every item each time.
  size = @size() + items.size
  if size > @room { @room = max(size, @size() + @size() / 2) }
  @origins.join(origins, @room)
  @contents.reserve_exact(@room - @contents.size)
  @contents.append(items)
}

// The position of each item, in order.
pub spec fn Piece.places(self) -> [Int] { @origins.list() }

// The loan that the item at an index came from.
pub spec fn Piece.loan_at(self, index: Int) -> LoanNumber {
  require 0 <= index < @size()

  @origins.loan_at(index)
}

// Whether a piece has no position twice. `join` can't see that two pieces are apart, so this isn't
// a claim of the type, but proved.stet shows it of every piece that an array has out.
pub spec fn Piece.is_valid(self) -> Bool { has_no_repeats(@places()) }

// The index that each of this piece's positions has in the whole, or -1 if it isn't there.
pub spec fn Piece.indexes_in(self, whole: Piece<T>) -> [Int] {
  @places().map(place => whole.places().find(place) else -1)
}

// Whether two pieces have no position in common.
pub spec fn Piece.is_apart_from(self, other: Piece<T>) -> Bool {
  every place in @places() { not other.places().has(place) }
}

// Whether this piece has only items of the whole, each with the position and the loan that it had
// there, and has no position twice unless the whole does.
pub spec fn Piece.is_part_of(self, whole: Piece<T>) -> Bool {
  @lender == whole.lender
    and (@is_valid() or not whole.is_valid())
    and every index, place in @places() {
      any whole_index, whole_place in whole.places() {
        whole_place == place
          and whole.loan_at(whole_index) == @loan_at(index)
          and identical(whole.contents[whole_index], @contents[index])
      }
    }
}

// Whether this piece has just the items that one of `count` hands is dealt from the whole.
pub spec fn Piece.is_dealt_from(self, whole: Piece<T>, hand: Int, count: Int) -> Bool {
  require count >= 1

  @is_part_of(whole)
    and if whole.is_valid() {
      every index, place in whole.places() { @places().has(place) == (index % count == hand) }
    }
}

spec fn Tile.area(self) -> Area {
  Area { row: @row, column: @column, height: @height, width: @width }
}

// Whether this is the grid's tile with this number, and has just the whole's items that fall in it.
spec fn Tile.is_cut_from(self, whole: Piece<T>, grid: Grid, number: Int) -> Bool {
  require grid.is_sound()

  grid.is_laid_at(number, @area())
    and @piece.size() == @height * @width
    and @piece.is_part_of(whole)
    and if whole.is_valid() {
      every index, place in whole.places() {
        @piece.places().has(place) == (grid.tile_of(index) == number)
      }
    }
}

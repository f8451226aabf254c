// An array that moves ranges, strides and lists of positions out as owned pieces. It refuses loans
// that overlap, and puts each piece back where it belongs.

pub module

import uuid { Uuid }
import ./piece as pieces
import ./positions { Positions }
import ./selection as selections

must only panic explicitly

pub type Strided = selections.Strided

pub type Piece<T: Owned> = pieces.Piece<T>
pub type Selection = selections.Selection
pub type Refusal = selections.Refusal

// An array can't be copied, since the copy would accept the original's pieces.
pub unique type LendingArray<T: Owned> {
  id: Uuid,

  // A slot is empty while its position is out.
  slots: List<T?>,
  pub readonly out_count: Size,
}
  claim @out_count == @slots.count(slot => slot is none)

// A piece was offered to an array that didn't lend it. This hands the piece back.
pub unique data ForeignPiece<T: Owned> { piece: Piece<T> }

ForeignPiece<T: Owned> is Shown {
  fn text(self) -> Text { "the piece was lent by another array" }
}

// An array wasn't whole. This hands the array back, with the lowest position that's out.
pub unique data StillOut<T: Owned> { array: LendingArray<T>, position: Size }

StillOut<T: Owned> is Shown {
  fn text(self) -> Text { "position {@position} is still out" }
}

pub fn LendingArray.new(take items: List<T>) -> LendingArray<T> uses Random {
  claim result.size() == old items.size and result.out_count == 0
  claim every position, item in old items { identical(result.get(position), some(item)) }

  var slots = List<T?>()
  slots.reserve_exact(items.size)
  for item in take items { slots.push(some(item)) }
  LendingArray { id: uuid.v4(Random.bytes(16)), slots, out_count: 0 }
}

// Returns the number of positions, including those that are out.
pub fn LendingArray.size(self) -> Size { @slots.size }

// Returns an item, which can be changed in place, or none if it's out or there's no such position.
pub fn LendingArray.get(self, position: Int) -> edit T? {
  edit slot = try @slots.get(position)
  try slot
}

pub fn LendingArray.is_out(self, position: Int) -> Bool {
  claim result == (0 <= position < @size() and @get(position) is none)

  0 <= position < @slots.size and @slots[position] is none
}

// Moves the selected items out, in the selection's order.
pub fn LendingArray.lend(edit self, selection: Selection) -> Piece<T> fails Refusal {
  claim succeeds == (old self).can_lend(selection)
  claim if fails reason {
    identical(self, old self) and @is_refused_for(selection, reason)
  }

  claim @id == old @id and @size() == (old self).size()

  // The piece has just the selected items, which are now out, and nothing else has changed.
  claim if succeeds {
    @is_lender_of(result) and selection.is_listed_by(result.places(), @size())
  }

  claim if succeeds {
    has_moved(old @slots, @slots, result.places(), result.contents)
  }

  positions = @free_positions(selection)
  items = move_out(edit @slots, positions)
  @out_count += items.size
  Piece(@id, positions, items)
}

// Returns the positions that a selection stands for, if they can all be lent.
fn LendingArray.free_positions(self, selection: Selection) -> Positions fails Refusal {
  claim succeeds == @can_lend(selection)
  claim if fails reason { @is_refused_for(selection, reason) }
  claim if succeeds { selection.is_listed_by(result.list(), @size()) }
  claim if succeeds {
    every position in result.list() { @get(position) is not none }
  }

  positions = selections.resolve(selection, @size())
  for index in 0..positions.size() {
    position = positions.at(index)
    if @is_out(position) { fail :already_out(position) }
  }

  positions
}

// Puts each of a piece's items at its position.
pub fn LendingArray.give_back(edit self, take piece: Piece<T>) fails ForeignPiece<T> {
  claim succeeds == (old self).is_lender_of(old piece)
  claim if fails refused {
    identical(self, old self) and identical(refused.piece, old piece)
  }

  claim if succeeds {
    has_moved(@slots, old @slots, (old piece).places(), old piece.contents)
  }

  claim @id == old @id and @size() == (old self).size()

  if not @is_lender_of(piece) { fail ForeignPiece { piece } }
  (positions, items) = piece.into_parts()
  move_in(edit @slots, positions, items)
  @out_count -= positions.size()
}

pub fn LendingArray.is_lender_of(self, piece: Piece<T>) -> Bool { piece.lender == @id }

// Ends the array and returns its items, if every position is back.
pub fn LendingArray.recover(take self) -> List<T> fails StillOut<T> {
  claim succeeds == every position in 0..(old self).size() { not (old self).is_out(position) }
  claim if succeeds {
    result.size == (old self).size()
      and every position, item in result { identical(some(item), (old self).get(position)) }
  }

  claim if fails refused {
    identical(refused.array, old self) and (old self).is_out(refused.position)
  }

  if @slots.find_where(slot => slot is none) is some(position) {
    fail StillOut { array: self, position }
  }

  LendingArray { slots, .. } = take self
  var items = List<T>()
  items.reserve_exact(slots.size)
  for slot in take slots { items.push(take slot else never) }
  items
}

fn move_out<T: Owned>(edit slots: [T?], positions: Positions) -> List<T> {
  claim has_moved(old slots, slots, positions.list(), result)
  claim slots.count(slot => slot is none) == (old slots).count(slot => slot is none) + result.size

  var items = List<T>()
  items.reserve_exact(positions.size())
  for index in 0..positions.size() {
    invariant has_moved(old slots, slots, positions.list()[..index], items)
    invariant slots.count(slot => slot is none) == (old slots).count(slot => slot is none) + index

    edit slot = slots.get(positions.at(index)) else panic("a position that's lent exists")
    items.push(slot.take() else panic("a position that's lent isn't out already"))
  }

  items
}

fn move_in<T: Owned>(edit slots: [T?], positions: Positions, take items: List<T>) {
  proved require items.size == positions.list().size
  claim has_moved(slots, old slots, positions.list(), old items)
  claim slots.count(slot => slot is none)
    == (old slots).count(slot => slot is none) - old items.size

  for index, item in take items {
    invariant has_moved(slots, old slots, positions.list()[..index], (old items)[..index])
    invariant slots.count(slot => slot is none) == (old slots).count(slot => slot is none) - index

    edit slot = slots.get(positions.at(index)) else panic("a piece's positions are in its lender")
    if slot is not none { panic("a piece's positions are out") }
    slot = some(item)
  }
}

// The claims above are written in terms of these definitions.

// Whether a selection is inside the array, and touches nothing that's out.
pub spec fn LendingArray.can_lend(self, selection: Selection) -> Bool {
  selection.fits(@size()) and every position in 0..@size() {
    not (selection.has(position, @size()) and @is_out(position))
  }
}

// Whether a reason for refusing a selection is true.
pub spec fn LendingArray.is_refused_for(self, selection: Selection, reason: Refusal) -> Bool {
  if reason is :already_out(position) {
    selection.has(position, @size()) and @is_out(position)
  } else {
    selection.has_flaw(reason, @size())
  }
}

// Whether `full` has these items at these places, where `emptied` has none, and they're otherwise
// the same.
spec fn has_moved<T: Owned>(full: [T?], emptied: [T?], places: [Int], items: [T]) -> Bool {
  full.size == emptied.size
    and items.size == places.size
    and (every index, place in places {
      0 <= place < full.size
        and identical(full[place], some(items[index]))
        and emptied[place] is none
    })
    and every place in 0..full.size { places.has(place) or identical(full[place], emptied[place]) }
}

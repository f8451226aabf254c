// An array that moves ranges, strides, blocks, tiles and lists of positions out as owned pieces. It
// refuses loans that overlap, and puts each piece back where it belongs.

pub module

import uuid { Uuid }
import ./clashes { first_clash }
import ./grid
import ./ledger { Ledger, lists_little }
import ./origins { Origins }
import ./piece as pieces
import ./positions { Positions }
import ./selection as selections
import ./slots { has_moved, into_slots, is_empty_at, move_in, move_out }

must only panic explicitly

pub type Piece<T: Owned> = pieces.Piece<T>
pub type Tile<T: Owned> = pieces.Tile<T>
pub type ForeignPiece<T: Owned> = pieces.ForeignPiece<T>
pub type Selection = selections.Selection
pub type Strided = selections.Strided
pub type Blocked = selections.Blocked
pub type Tiled = selections.Tiled
pub type Refusal = selections.Refusal
pub type CutRefusal = grid.CutRefusal

// An array can't be copied, since the copy would accept the original's pieces.
pub unique type LendingArray<T: Owned> {
  internal readonly id: Uuid,

  // A slot is empty while its position is out.
  slots: List<T?>,
  internal readonly ledger: Ledger,
  pub readonly out_count: Size,
}
  claim @out_count == @slots.count(slot => slot is none)
  claim @out_count == @ledger.out_count()

// An array wasn't whole. This hands the array back, with the lowest position that's out.
pub unique data StillOut<T: Owned> { array: LendingArray<T>, position: Size }

StillOut<T: Owned> is Shown {
  fn text(self) -> Text { "position {@position} is still out" }
}

pub fn LendingArray.new(take items: List<T>) -> LendingArray<T> uses Random {
  claim result.size() == old items.size and result.out_count == 0 and result.is_valid()
  claim every position, item in old items { identical(result.get(position), some(item)) }

  slots = into_slots(items)
  LendingArray { id: uuid.v4(Random.bytes(16)), slots, ledger: Ledger(), out_count: 0 }
}

// Returns the number of positions, including those that are out.
pub fn LendingArray.size(self) -> Size { @slots.size }

// Returns an item, which can be changed in place, or none if it's out or there's no such position.
pub fn LendingArray.get(self, position: Int) -> edit T? {
  edit slot = try @slots.get(position)
  try slot
}

pub fn LendingArray.is_out(self, position: Int) -> Bool {
  claim result == (0 <= position < @size() and @get(position) is none)

  is_empty_at(@slots, position)
}

// Moves the selected items out, in the selection's order. It's inline so that proved.stet can show
// that the checks in `move_out` never fire.
pub inline fn LendingArray.lend(edit self, selection: Selection) -> Piece<T> fails Refusal {
  claim succeeds == (old self).can_lend(selection)
  claim if fails reason {
    identical(self, old self) and @is_refused_for(selection, reason)
  }

  claim if (old self).is_valid() and fails :already_out(position) {
    @is_first_clash(selection, position)
  }

  claim @id == old @id and @size() == (old self).size()

  // The piece has just the selected items, which are now out, and nothing else has changed.
  claim if succeeds {
    @is_lender_of(result) and selection.is_listed_by(result.places(), @size())
  }

  claim if succeeds {
    has_moved(old @slots, @slots, result.places(), result.contents)
  }

  // The array now awaits the new piece, as well as all that it did before.
  claim if succeeds and (old self).is_valid() { @is_valid() and @awaits(result) }
  claim every other: Piece<T> {
    if (old self).awaits(other) { @awaits(other) }
  }

  positions = @free_positions(selection)
  items = move_out(edit @slots, positions)
  @out_count += items.size
  Piece(@id, Origins(@ledger.open(positions), positions), items)
}

// Returns why `lend` would refuse a selection, or none if it wouldn't. Nothing is moved.
pub fn LendingArray.refusal(self, selection: Selection) -> Refusal? {
  claim if @is_valid() { (result is none) == @can_lend(selection) }
  claim if result is some(reason) { @is_refused_for(selection, reason) }
  claim if @is_valid() and result is some(:already_out(position)) {
    @is_first_clash(selection, position)
  }

  _ = @free_positions(selection) catch reason { return reason }
  none
}

// Returns the positions that a selection stands for, if they can all be lent.
fn LendingArray.free_positions(self, selection: Selection) -> Positions fails Refusal {
  claim if @is_valid() { succeeds == @can_lend(selection) }
  claim if fails reason { @is_refused_for(selection, reason) }
  claim if @is_valid() and fails :already_out(position) { @is_first_clash(selection, position) }
  claim if succeeds {
    selection.fits(@size()) and selection.is_listed_by(result.list(), @size())
  }

  positions = selections.resolve(selection, @size())
  if first_clash(@slots, @ledger, positions) is some(position) { fail :already_out(position) }
  positions
}

// Puts each of a piece's items at its position.
pub fn LendingArray.give_back(edit self, take piece: Piece<T>) fails ForeignPiece<T> {
  // The first claim is the one that a user can test for. A slip in `is_lender_of` would leave it
  // true, since the code calls that too, so the second says the same of the ids themselves.
  claim succeeds == (old self).is_lender_of(old piece)
  claim succeeds == (old piece.lender == old @id)

  claim if fails refused {
    identical(self, old self) and identical(refused.piece, old piece)
  }

  claim if succeeds {
    has_moved(@slots, old @slots, (old piece).places(), old piece.contents)
  }

  claim @id == old @id and @size() == (old self).size()

  // The array still awaits every piece that has no position in common with this one.
  claim if (old self).is_valid() and (old self).awaits(old piece) {
    @is_valid() and every other: Piece<T> {
      if (old self).awaits(other) and other.is_apart_from(old piece) { @awaits(other) }
    }
  }

  if not @is_lender_of(piece) { fail ForeignPiece { piece } }
  (origins, items) = piece.into_parts()
  move_in(edit @slots, origins, items)
  @out_count -= origins.size()
  prove if (old self).is_valid() and (old self).awaits(old piece) { @ledger.awaits_all(origins) }
  @ledger.settle(origins) catch _ { panic("a piece's positions are out under its loans") }
}

pub fn LendingArray.is_lender_of(self, piece: Piece<T>) -> Bool { piece.lender == @id }

// Ends the array and returns its items, if every position is back.
pub fn LendingArray.recover(take self) -> List<T> fails StillOut<T> {
  claim succeeds == every position in 0..(old self).size() { not (old self).is_out(position) }
  claim if succeeds {
    result.size == (old self).size()
      and every position, item in result { identical(some(item), (old self).get(position)) }
  }

  claim if fails refused {
    identical(refused.array, old self)
      and (old self).is_out(refused.position)
      and every lower in 0..refused.position { not (old self).is_out(lower) }
  }

  if @slots.find_where(slot => slot is none) is some(position) {
    fail StillOut { array: self, position }
  }

  LendingArray { slots, .. } = take self
  var items = List<T>()
  items.reserve_exact(slots.size)
  for slot in take slots { items.push(take slot else never) }
  items
}

// The claims above are written in terms of these definitions.

// Whether the ledger knows of every position that's out, so that arithmetic can't miss a clash.
pub spec fn LendingArray.is_valid(self) -> Bool {
  @ledger.is_valid() and every position in 0..@size() {
    if @is_out(position) { @ledger.covers(position) }
  }
}

// How many positions the array lists, to know what's out.
internal spec fn LendingArray.listed_count(self) -> Int {
  claim if @is_valid() { result <= 3 * @out_count }

  proof lists_little(@ledger)

  @ledger.listed_count()
}

// Whether a piece is this array's and has no position twice, and each is out under its loan.
pub spec fn LendingArray.awaits(self, piece: Piece<T>) -> Bool {
  @is_lender_of(piece) and piece.is_valid() and every index, place in piece.places() {
    0 <= place < @size() and @is_out(place) and @ledger.awaits(piece.loan_at(index), place)
  }
}

// Whether a selection is inside the array, and touches nothing that's out.
pub spec fn LendingArray.can_lend(self, selection: Selection) -> Bool {
  selection.fits(@size()) and every position in 0..@size() {
    not (selection.has(position, @size()) and @is_out(position))
  }
}

// Whether a reason for refusing a selection is true.
pub spec fn LendingArray.is_refused_for(self, selection: Selection, reason: Refusal) -> Bool {
  if reason is :already_out(position) {
    selection.has(position, @size()) and @is_out(position)
  } else {
    selection.has_flaw(reason, @size())
  }
}

// Whether a selection has no fault of its own, and nothing that's out comes before this position.
pub spec fn LendingArray.is_first_clash(self, selection: Selection, position: Int) -> Bool {
  selection.fits(@size()) and every earlier: Int {
    if selection.has_before(earlier, position, @size()) { not @is_out(earlier) }
  }
}

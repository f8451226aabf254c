// The items that a worker owns, with a record of where they belong.

import uuid { Uuid }
import ./ledger { LoanNumber }
import ./positions { Positions }

must only panic explicitly

// Some items that have been moved out of an array. A piece can't be copied, so it can't be given
// back twice. If it's dropped, its positions stay out for good.
pub unique type Piece<T: Owned> {
  internal readonly lender: Uuid,
  internal readonly loan: LoanNumber,
  internal readonly positions: Positions,
  internal readonly contents: List<T>,
}
  claim @contents.size == @positions.list().size

internal fn Piece.new(
  lender: Uuid,
  loan: LoanNumber,
  take positions: Positions,
  take contents: List<T>,
) -> Piece<T> {
  proved require contents.size == positions.list().size

  Piece { lender, loan, positions, contents }
}

internal fn Piece.into_parts(take self) -> (LoanNumber, Positions, List<T>) {
  Piece { loan, positions, contents, .. } = take self
  (loan, positions, contents)
}

pub fn Piece.size(self) -> Size { @contents.size }

// Returns the items, which can be changed in place. Whatever is at an index when the piece is given
// back goes to that index's position.
pub fn Piece.items(self) -> edit [T] { @contents[..] }

// Returns the position in the array of the item at this index.
pub fn Piece.position(self, index: Int) -> Size {
  require 0 <= index < @size()
  claim result == @places()[index]

  @positions.at(index)
}

// Moves the items from this index on into a new piece.
pub fn Piece.split_off(edit self, index: Int) -> Piece<T> {
  require 0 <= index <= @size()
  claim @is_part_of(old self) and result.is_part_of(old self)
  claim @places() == (old self).places()[..index]
    and result.places() == (old self).places()[index..]

  Piece(@lender, @loan, @positions.split_off(index), @contents.split_off(index))
}

// The position of each item, in order.
pub spec fn Piece.places(self) -> [Int] { @positions.list() }

// Whether two pieces have no position in common.
pub spec fn Piece.is_apart_from(self, other: Piece<T>) -> Bool {
  every place in @places() { not other.places().has(place) }
}

// Whether this piece is of the same loan as the whole, and has only items of the whole, each with
// the position that it had there.
pub spec fn Piece.is_part_of(self, whole: Piece<T>) -> Bool {
  @lender == whole.lender and @loan == whole.loan and every index, place in @places() {
    any whole_index, whole_place in whole.places() {
      whole_place == place and identical(whole.contents[whole_index], @contents[index])
    }
  }
}

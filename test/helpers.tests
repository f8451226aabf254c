// Helpers that several files of tests share. Those that the scripts use too are in samples.stet.

import lending { LendingArray, Piece }

// An item that can't be copied.
pub unique data Ticket { holder: Text }

pub fn tickets() -> LendingArray<Ticket> {
  LendingArray<Ticket>.new([Ticket { holder: "Ann" }, Ticket { holder: "Bo" }])
}

// Returns the positions of a piece of a `numbered` array, once it has checked that each still has
// its own item.
pub fn positions_of(piece: Piece<Int>) -> List<Int> {
  positions = List.filled_by(piece.size(), index => Int(piece.position(index)))
  expect piece.items() == positions
  positions
}

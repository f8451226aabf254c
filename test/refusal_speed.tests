// Counts the work that a refusal takes. The runtime's steps don't depend on the machine, as time
// would.

import lending { LendingArray, Piece, Selection }
import runtime

// Returns the steps that it takes to be refused for this position.
fn steps_to_refuse(array: LendingArray<Int>, selection: Selection, position: Int) -> Int {
  before = steps_so_far()
  refusal = array.refusal(selection)
  steps = steps_so_far() - before
  expect refusal == :already_out(position)
  steps
}

fn steps_so_far() -> Int {
  runtime.read(:test_steps) else panic("a test counts its steps")
}

test "asking for one more position doesn't make a refusal slow" {
  var array = LendingArray(List.filled(4000, 0))
  if each(true, false) {
    _ = array.lend(Selection.positions(List.filled_by(1000, n => 2 * n)))
  } else {
    for n in 0..1000 { _ = array.lend(Selection.range(2 * n, 2 * n + 1)) }
  }

  shorter = steps_to_refuse(array, Selection.range(1, 1000), 2)
  expect steps_to_refuse(array, Selection.range(1, 1001), 2) <= 2 * shorter
}

const size = 20_000

type Shape = range | stride | blocks | tile
type Few = Int where 0 <= it <= 7
type LoanCount = Int where 0 <= it <= 300
type ListSize = Int where 0 <= it <= 3000
type Length = Int where 100 <= it <= 16_000

// Returns a selection that ends by `end`, and its position at one of its first few indexes.
fn select(shape: Shape, end: Int, index: Few) -> (Selection, Int) {
  match shape {
    :range => (Selection.range(0, end), index)
    :stride => (Selection.every_nth(3, end: end), 3 * index)
    :blocks => (Selection.blocks(2, 5, end: end), index / 2 * 5 + index % 2)
    :tile => (Selection.tile(4, (0, end / 4), (1, 4)), index / 3 * 4 + index % 3 + 1)
  }
}

// Lends some single positions and a list, which are all past the longest selection.
fn crowd(edit array: LendingArray<Int>, loans: LoanCount, listed: ListSize) -> List<Piece<Int>> {
  var pieces = List.filled_by(loans, n => array.lend(Selection.range(16_000 + n, 16_001 + n)))
  pieces.push(array.lend(Selection.positions(List.filled_by(listed, n => size - 1 - n))))
  pieces
}

test "an early clash is refused quickly, whatever the selection's length and however much is out" (
  shape: Shape,
  end: Length,
  index: Few,
  loans: LoanCount,
  listed: ListSize,
) {
  var array = LendingArray(List.filled(size, 0))
  (selection, clash) = select(shape, end, index)
  _ = crowd(edit array, loans, listed)
  _ = array.lend(Selection.range(clash, clash + 1))

  // Comparing the selection with the most that can be out takes over 100,000 steps.
  expect steps_to_refuse(array, selection, clash) <= 1500 * (index + 1)
}

test "a distant clash among few loans is refused quickly, however much has come back" (
  shape: Shape,
  loans: LoanCount,
  listed: ListSize,
  kept: Few,
) {
  var array = LendingArray(List.filled(size, 0))
  var pieces = crowd(edit array, loans, listed)
  _ = pieces[loans].split_off(max(listed - kept, 0))
  for piece in take pieces { array.give_back(piece) }
  _ = array.lend(Selection.range(15_990, 15_991))

  // Every shape has that position, and a search for it would take over 100,000 steps.
  expect steps_to_refuse(array, select(shape, 16_000, 0).0, 15_990) <= 3000
}

test "a search past a part that's back starts at that part" (shape: Shape) {
  var array = LendingArray(List.filled(size, 0))
  var head = array.lend(Selection.range(15_980, 15_991))
  _ = head.split_off(10)
  array.give_back(head)
  expect steps_to_refuse(array, select(shape, 16_000, 0).0, 15_990) <= 5000
}

import ./lending { LendingArray, Selection }
import ./selection as selections
import ./test/samples { numbered }

// Returns how many of a selection's positions come before the first that arithmetic finds, or none
// if arithmetic isn't used.
fn cleared(array: LendingArray<Int>, selection: Selection) -> Size? {
  blocks = try blocks_to_compare(array.ledger, selections.resolve(selection, array.size()))
  shared = array.ledger.first_shared(blocks) else return blocks.size
  blocks.index_of(shared)
}

test "arithmetic alone clears a stride, or leads straight to its first clash" {
  var array = numbered(1000)
  _ = array.lend(Selection.every_nth(6, start: 501))
  _ = array.lend(Selection.every_nth(6, start: 305))
  expect cleared(array, Selection.every_nth(2)) == 500
  expect cleared(array, Selection.every_nth(100, start: 1)) == 4
  expect array.refusal(Selection.every_nth(100, start: 1)) == :already_out(401)
}

test "a list that's out elsewhere doesn't stop arithmetic from finding a clash" {
  var array = numbered(1000)
  _ = array.lend(Selection.positions([0]))
  _ = array.lend(Selection.range(999, 1000))
  expect cleared(array, Selection.every_nth(2, start: 1)) == 499
}

type Place = Int where 0 <= it < 200
type Gap = Int where 1 <= it <= 7
type Places = List<Place> where it.size <= 4
type Request = stride(Gap, Place, Place) | blocks(Gap, Gap, Place, Place) | list(Places)
type Requests = List<Request> where it.size <= 5

// The claims would allow a search from the start every time. The selections here are long enough
// for arithmetic to be the quicker way.
test "whatever loans are out whole, no search is left before a long stride's first clash" (
  loans: Requests,
  step: Gap,
  width: Gap,
  start: Place,
) {
  var array = numbered(400)
  for loan in loans {
    selection = match loan {
      :stride(gap, a, b) => Selection.every_nth(gap, min(a, b), max(a, b))
      :blocks(run, gap, a, b) => Selection.blocks(run, run + gap - 1, min(a, b), max(a, b))
      :list(places) => Selection.positions(places.map(place => Int(place)))
    }

    if array.refusal(selection) is none { _ = array.lend(selection) }
  }

  for long in [Selection.every_nth(step, start), Selection.blocks(width, width + step, start)] {
    wanted = selections.resolve(long, 400)
    var free = 0
    while free < wanted.size() and not array.is_out(wanted.at(free)) { free += 1 }
    expect cleared(array, long) == free
  }
}

test "a list that's mostly back still holds just its own positions, if others were lent again" {
  var array = numbered(1000)
  var piece = array.lend(Selection.positions([900, 7, 500, 3, 800]))
  array.give_back(piece.split_off(3))
  again = array.lend(Selection.positions([800]))
  array.give_back(piece.split_off(2))
  expect array.refusal(Selection.range(8, 1000)) == :already_out(800)
  array.give_back(again)
  expect cleared(array, Selection.range(8, 1000)) == 892
  expect array.refusal(Selection.range(0, 1000)) == :already_out(7)
  array.give_back(piece)
  expect array.ledger.loan_count() == 0
}

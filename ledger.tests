import ./selection { Selection }
import ./test/samples { numbered }

test "loans that come and go leave nothing in the ledger" {
  var array = numbered(10)
  _ = array.lend(Selection.range(9, 10))
  for end in 0..9 { array.give_back(array.lend(Selection.range(0, end))) }
  expect array.ledger.loan_count() == 1
}

// A loan that stayed open would give no wrong answer, but it would slow down every later one.
test "a joined piece closes each of its loans, as the last of that loan's positions comes back" {
  var array = numbered(9)
  var piece = array.lend(Selection.range(0, 3))
  piece.join(array.lend(Selection.positions([8, 3])))
  piece.join(array.lend(Selection.range(4, 8)))
  for open_loans in [3, 3, 3, 2, 2, 1, 1, 1, 0] {
    array.give_back(piece.split_off(piece.size() - 1))
    expect array.ledger.loan_count() == open_loans
  }
}

import lending { Piece, Selection }
import sim
import tasks
import ./helpers { positions_of }
import ./samples { numbered }

test "a piece is split at an index of its own" {
  var array = numbered(12)
  var head = array.lend(each(Selection.every_nth(3, start: 1), Selection.positions([1, 4, 7, 10])))
  tail = head.split_off(1)
  expect positions_of(head) == [1] and positions_of(tail) == [4, 7, 10]
}

test "blocks can be split anywhere, even inside a run" {
  var array = numbered(12)
  var head = array.lend(Selection.blocks(3, 5))
  (all, index) = ([0, 1, 2, 5, 6, 7, 10, 11], each(0..=8))
  tail = head.split_off(index)
  expect positions_of(head) == all[..index] and positions_of(tail) == all[index..]
}

test "a piece can be split at either end" {
  var array = numbered(3)
  var piece = array.lend(Selection.every_nth(2))
  expect positions_of(piece.split_off(2)) == []
  expect positions_of(piece.split_off(0)) == [0, 2] and positions_of(piece) == []
}

test "a part that's back can be lent again, while the rest of its loan stays out" {
  var array = numbered(10)
  var head = array.lend(Selection.every_nth(2))
  tail = head.split_off(3)
  array.give_back(head)
  expect array.refusal(Selection.range(0, 10)) == :already_out(6)

  again = array.lend(Selection.range(0, 6))
  array.give_back(tail)
  expect array.refusal(Selection.every_nth(2)) == :already_out(0)
  array.give_back(again)
  expect array.recover() == numbered(10).recover()
}

test "a part is only accepted by the array that lent the whole" {
  var lender = numbered(4), twin = numbered(4)
  var piece = lender.lend(Selection.range(0, 4))
  _ = twin.lend(Selection.range(0, 4))
  expect twin.give_back(piece.split_off(2)) fails lending.ForeignPiece { .. }
}

test "a piece is dealt out like cards" {
  var array = numbered(10)
  piece = array.lend(each(Selection.every_nth(2), Selection.positions([0, 2, 4, 6, 8])))
  expect piece.deal(3).map(part => positions_of(part)) == [[0, 6], [2, 8], [4]]
}

test "dealing to more workers than there are items leaves the last with none" {
  var array = numbered(10)
  piece = array.lend(Selection.every_nth(Int.max_value(), start: 7))
  expect piece.deal(3).map(part => positions_of(part)) == [[7], [], []]
}

test "any selection of a piece's indexes can be extracted" {
  var array = numbered(20)
  var piece = array.lend(Selection.every_nth(2, start: 1))
  expect positions_of(piece.extract(Selection.every_nth(3))) == [1, 7, 13, 19]
  expect positions_of(piece.extract(Selection.positions([5, 0]))) == [17, 3]
  expect positions_of(piece.extract(Selection.range(1, 3))) == [9, 11]
  expect positions_of(piece) == [5, 15]
}

test "a refused extraction leaves the piece whole" {
  var array = numbered(10)
  var piece = array.lend(Selection.range(5, 8))
  expect piece.extract(Selection.positions([0, 5])) fails :out_of_bounds(5)
  expect piece.extract(Selection.positions([1, 1])) fails :repeated(1)
  expect positions_of(piece) == [5, 6, 7]
}

// Returns whether this panics when it's given a piece of three items.
fn panics(selection: Selection, use: concurrent fn(take Piece<Int>)) -> Bool {
  sim.allow_panics(1)
  tasks.isolated(() => {
    var array = numbered(10)
    use(array.lend(selection))
  }) catch tasks.StopReport(_) {
    return true
  }

  false
}

test "an index outside a piece panics, and so does dealing into no pieces" {
  three = each(Selection.range(2, 5), Selection.positions([2, 3, 4]))
  for index in -1..=4 {
    expect panics(three, piece => _ = piece.position(index)) == not (0 <= index < 3)
    expect panics(three, (take piece) => _ = piece.split_off(index)) == not (0 <= index <= 3)
  }

  for count in 0..=1 {
    expect panics(three, (take piece) => _ = piece.deal(count)) == (count == 0)
  }
}

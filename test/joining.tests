import lending { ForeignPiece, Selection }
import ./helpers { positions_of, tickets }
import ./samples { numbered }

test "a split piece is joined again" {
  var array = numbered(8)
  var head = array.lend(Selection.range(0, 8))
  tail = head.split_off(5)
  head.join(tail)
  expect positions_of(head) == [0, 1, 2, 3, 4, 5, 6, 7]
  array.give_back(head)
  expect array.recover() == [0, 1, 2, 3, 4, 5, 6, 7]
}

test "a joined piece isn't sorted, and what's at an index goes to that index's position" {
  var array = numbered(9)
  var hands = array.lend(Selection.range(0, 9)).deal(3)
  var third = hands.remove(2)
  third.join(hands.remove(0))
  expect positions_of(third) == [2, 5, 8, 0, 3, 6] and third.position(3) == 0

  third.items().sort()
  array.give_back(third)
  _ = array.recover() catch refused {
    expect refused.position == 1
    var kept = refused.array
    kept.give_back(hands.remove(0))
    expect kept.recover() == [5, 1, 0, 6, 4, 2, 8, 7, 3]
    return
  }

  panic("the array was recovered too soon")
}

test "pieces of two loans are joined, and a part that has some of each goes back" {
  var array = numbered(10)
  var head = array.lend(Selection.range(0, 3))
  head.join(array.lend(Selection.positions([9, 5])))
  expect positions_of(head) == [0, 1, 2, 9, 5]

  array.give_back(head.split_off(2))
  expect array.lend(Selection.range(1, 3)) fails :already_out(1)
  expect positions_of(array.lend(Selection.range(2, 10))) == [2, 3, 4, 5, 6, 7, 8, 9]
}

test "tiles are joined, and cut again" {
  var array = numbered(16)
  var whole = array.lend(Selection.range(0, 16))
  var tiles = whole.cut(row_length: 4, height: 2, width: 2)
  third = tiles.remove(2)
  tiles[0].piece.join(third.piece)
  expect positions_of(tiles[0].piece) == [0, 1, 4, 5, 8, 9, 12, 13]

  columns = tiles[0].piece.cut(row_length: 2, height: 4, width: 1)
  expect columns.map(tile => positions_of(tile.piece)) == [[0, 4, 8, 12], [1, 5, 9, 13]]
}

test "pieces are joined onto an empty one, and one of them was lent twice" {
  var array = numbered(6)
  var head = array.lend(Selection.range(0, 6))
  array.give_back(head.split_off(4))
  last = array.lend(Selection.range(5, 6))
  var joined = array.lend(Selection.range(3, 3))
  joined.join(last)
  joined.join(head)
  expect positions_of(joined) == [5, 0, 1, 2, 3]

  for edit item in joined.items() { item *= 10 }
  array.give_back(joined)
  expect array.recover() == [0, 10, 20, 30, 4, 50]
}

test "a hundred thousand pieces are gathered onto the first" {
  var array = numbered(1_000_000)
  var hands = array.lend(Selection.range(0, 1_000_000)).deal(100_000)
  var first = hands.remove(0)
  for hand in take hands { first.join(hand) }
  expect first.position(10) == 1 and first.position(first.size() - 1) == 999_999
  array.give_back(first)
  expect array.recover() == numbered(1_000_000).recover()
}

test "another array's piece isn't joined, even if either is empty, and it's handed back" {
  var ours = numbered(4), theirs = numbered(4)
  (own_size, foreign_size) = (each(0, 2), each(0, 2))
  var piece = ours.lend(Selection.range(0, own_size))
  foreign = theirs.lend(Selection.range(2, 2 + foreign_size))
  piece.join(foreign) catch refused {
    expect "{refused}" == "the piece was lent by another array"
    expect positions_of(piece) == [0, 1][..own_size]
    expect positions_of(refused.piece) == [2, 3][..foreign_size]
    ours.give_back(piece)
    theirs.give_back(refused.piece)
    expect ours.recover() == [0, 1, 2, 3] and theirs.recover() == [0, 1, 2, 3]
    return
  }

  panic("pieces of two arrays were joined")
}

test "a joined piece is only accepted by the array that lent it" {
  var lender = numbered(4), twin = numbered(4)
  var piece = lender.lend(Selection.range(0, 2))
  piece.join(lender.lend(Selection.range(2, 4)))
  _ = twin.lend(Selection.range(0, 4))
  expect twin.give_back(piece) fails ForeignPiece { .. }
}

test "items that can't be copied are joined" {
  var array = tickets()
  var piece = array.lend(Selection.range(1, 2))
  piece.join(array.lend(Selection.range(0, 1)))
  piece.items()[0].holder.add("b")
  array.give_back(piece)
  expect array.recover().map(ticket => ticket.holder) == ["Ann", "Bob"]
}

// Worked examples, each of which mixes several kinds of call.

import lending { Selection }
import ./helpers { positions_of }
import ./samples { numbered }

test "a selection's own faults come before a clash, and no refusal takes anything" {
  var array = numbered(6)
  _ = array.lend(Selection.range(0, 2))
  expect array.lend(Selection.positions([1, 4, 4])) fails :repeated(4)
  expect array.lend(Selection.positions([1, 9])) fails :out_of_bounds(9)
  expect array.lend(Selection.range(0, 7)) fails :out_of_bounds(6)
  expect array.lend(Selection.positions([5, 1, 0])) fails :already_out(1)
  expect array.out_count == 2
}

test "every nth item, and blocks of width 1, give the same answers" {
  var array = numbered(10)
  as_blocks = each(false, true)
  expect array.lend(spaced(as_blocks, 4, 1, 14)) fails :out_of_bounds(13)
  expect array.lend(spaced(as_blocks, 0, 5, 4)) fails :bad_step(0)
  expect positions_of(array.lend(spaced(as_blocks, 4, 12, none))) == []
  expect positions_of(array.lend(spaced(as_blocks, 4, 1, 13))) == [1, 5, 9]
}

fn spaced(as_blocks: Bool, step: Int, start: Int, end: Int?) -> Selection {
  if as_blocks { return Selection.blocks(1, step, start, end) }
  Selection.every_nth(step, start, end)
}

test "positions that are back from a list are lent again, and joined onto the rest of it" {
  var array = numbered(8)
  var head = array.lend(Selection.positions([7, 0, 5, 2, 3]))
  array.give_back(head.split_off(2))
  head.join(array.lend(Selection.range(2, 6)))
  expect positions_of(head) == [7, 0, 2, 3, 4, 5]
  expect array.lend(Selection.range(1, 8)) fails :already_out(2)

  head.items().reverse()
  array.give_back(head)
  expect array.recover() == [4, 1, 3, 2, 0, 7, 6, 5]
}

test "a joined piece is extracted from and dealt, and just the hand that's back is free" {
  var array = numbered(12)
  var piece = array.lend(Selection.blocks(2, 4))
  piece.join(array.lend(Selection.positions([11, 2])))
  extracted = piece.extract(Selection.every_nth(3, start: 1))
  expect positions_of(extracted) == [1, 8, 2] and positions_of(piece) == [0, 4, 5, 9, 11]

  var hands = extracted.deal(4)
  expect hands.map(hand => positions_of(hand)) == [[1], [8], [2], []]
  array.give_back(hands.remove(1))
  expect array.lend(Selection.range(6, 10)) fails :already_out(9)
  expect positions_of(array.lend(Selection.range(6, 9))) == [6, 7, 8]
}

test "an extraction goes by the piece's indexes, even in its refusal" {
  var array = numbered(20), message = ""
  var piece = array.lend(Selection.range(10, 15))
  _ = piece.extract(Selection.positions([0, 12])) catch refusal { message = "{refusal}" }
  expect message == "position 12 is out of bounds"
  expect positions_of(piece) == [10, 11, 12, 13, 14]
  expect positions_of(piece.extract(Selection.blocks(2, 3))) == [10, 11, 13, 14]
  expect positions_of(piece) == [12]
}

test "an array of no items lends empty pieces, and is recovered while they're in hand" {
  var array = numbered(0)
  expect array.lend(Selection.range(0, 1)) fails :out_of_bounds(0)
  piece = array.lend(Selection.every_nth(2))
  expect piece.size() == 0
  hands = piece.deal(3)
  expect array.recover() == []
  expect hands.map(hand => hand.size()) == [0, 0, 0]
}

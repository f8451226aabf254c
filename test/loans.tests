// Lending, refusing, giving back and recovering, as a user calls them.

import lending { LendingArray, Selection, StillOut }
import ./helpers { tickets }
import ./samples { numbered }

// Each item is ten times its position.
fn tens(size: Size) -> LendingArray<Int> {
  LendingArray(List.filled_by(size, position => position * 10))
}

test "a piece's changes come back at the positions that it was lent from" {
  var array = tens(6)
  var piece = array.lend(Selection.positions([4, 1]))
  expect piece.items() == [40, 10] and piece.position(0) == 4 and piece.position(1) == 1
  for edit item in piece.items() { item += 1 }
  array.give_back(piece)
  expect array.recover() == [0, 11, 20, 30, 41, 50]
}

test "items that are home can be read and changed while others are out" {
  var array = tens(3)
  piece = array.lend(Selection.range(1, 2))
  expect array.get(1) is none and array.is_out(1) and array.out_count == 1 and array.size() == 3
  expect array.get(3) is none and not array.is_out(3) and not array.is_out(-1)
  if edit array.get(2) is some(item) { item += 5 }
  array.give_back(piece)
  expect array.recover() == [0, 10, 25]
}

test "selections that interleave are all lent, and come back in any order" {
  var array = tens(12)
  evens = array.lend(Selection.every_nth(2))
  ones = array.lend(Selection.every_nth(4, start: 1))
  rest = array.lend(Selection.positions([11, 3, 7]))
  expect array.out_count == 12
  array.give_back(ones)
  array.give_back(evens)
  array.give_back(rest)
  expect array.recover() == tens(12).recover()
}

test "blocks that interleave are lent, and a clash with them names the lowest position" {
  var array = numbered(12)
  expect array.lend(Selection.blocks(2, 5, start: 1)).items() == [1, 2, 6, 7, 11]
  expect array.lend(Selection.blocks(3, 5, start: 3)).items() == [3, 4, 5, 8, 9, 10]
  expect array.lend(Selection.every_nth(3)) fails :already_out(3)
}

test "tiles side by side are lent, and one that overlaps is refused" {
  var array = numbered(20)
  expect array.lend(Selection.tile(5, (1, 3), (1, 4))).items() == [6, 7, 8, 11, 12, 13]
  expect array.lend(Selection.tile(5, (0, 4), (4, 5))).items() == [4, 9, 14, 19]
  expect array.lend(Selection.tile(5, (2, 4), (0, 2))) fails :already_out(11)
}

test "a tile never spills into another row, or past the array" {
  var array = numbered(18)
  far = 1 << 62
  expect array.lend(Selection.tile(5, (0, 2), (3, 7))) fails :column_out_of_bounds(5)
  expect array.lend(Selection.tile(5, (2, 5), (2, 4))) fails :row_out_of_bounds(3)
  expect array.lend(Selection.tile(5, (far, far + 1), (0, 1))) fails :row_out_of_bounds(far)
  expect array.lend(Selection.tile(5, (9, 9), (7, 8))).size() == 0
  expect array.lend(Selection.tile(5, (2, 4), (1, 3))).items() == [11, 12, 16, 17]
}

test "the part of a tile that's back can be lent again" {
  var array = numbered(20)
  var head = array.lend(Selection.tile(5, (1, 3), (1, 4)))
  tail = head.split_off(4)
  expect tail.items() == [12, 13]
  array.give_back(tail)
  expect array.lend(Selection.tile(5, (2, 4), (2, 4))).items() == [12, 13, 17, 18]
  expect array.lend(Selection.blocks(2, 5, start: 10)) fails :already_out(11)
  expect array.recover() fails StillOut { position: 6, .. }
}

test "a clash is refused with a position that's shared, and takes nothing" {
  var array = tens(30)
  piece = array.lend(Selection.every_nth(4, start: 1))
  expect array.lend(Selection.every_nth(6, start: 3)) fails :already_out(9)
  expect array.lend(Selection.range(2, 8)) fails :already_out(5)
  expect array.lend(Selection.positions([0, 13, 1])) fails :already_out(13)
  expect array.lend(Selection.positions([0, 30])) fails :out_of_bounds(30)
  expect array.out_count == piece.size()

  array.give_back(piece)
  expect array.lend(Selection.every_nth(6, start: 3)).items() == [30, 90, 150, 210, 270]
}

test "an array refuses another's piece, even one that would fit, and hands it back" {
  var lender = tens(4), twin = tens(4)
  piece = lender.lend(Selection.range(0, 2))
  _ = twin.lend(Selection.range(0, 2))
  expect lender.is_lender_of(piece) and not twin.is_lender_of(piece)

  twin.give_back(piece) catch refused {
    expect "{refused}" == "the piece was lent by another array"
    lender.give_back(refused.piece)
  }

  expect twin.out_count == 2
  expect lender.recover() == [0, 10, 20, 30]
}

// The proofs suppose that two arrays have different ids, and this is what makes that likely.
test "two arrays are told apart by any one of 122 random bits" {
  Random.bytes.answer_next(List.filled(16, u8(0)))
  var lender = tens(1), telling_bits = 0
  piece = lender.lend(Selection.range(0, 1))
  for bit in 0..128 {
    var bytes = List.filled(16, u8(0))
    bytes[bit / 8] = u8(1 << (bit % 8))
    Random.bytes.answer_next(bytes)
    if not tens(1).is_lender_of(piece) { telling_bits += 1 }
  }

  expect telling_bits == 122
  expect Random.bytes.calls.all(call => call.args.n == 16)
}

test "an array with a position out isn't recovered, and is handed back" {
  var array = tens(4)
  piece = array.lend(Selection.positions([3, 2]))
  _ = array.recover() catch refused {
    expect "{refused}" == "position 2 is still out"
    var kept = refused.array
    kept.give_back(piece)
    expect kept.recover() == [0, 10, 20, 30]
    return
  }

  panic("the array was recovered too soon")
}

test "an empty piece holds nothing up" {
  var array = tens(each(0, 3))
  array.give_back(array.lend(Selection.range(0, 0)))
  _ = array.lend(Selection.positions([]))
  expect array.recover() succeeds
}

test "items that can't be copied are lent" {
  var array = tickets()
  var piece = array.lend(Selection.range(1, 2))
  piece.items()[0].holder.add("b")
  array.give_back(piece)
  expect array.recover().map(ticket => ticket.holder) == ["Ann", "Bob"]
}

test "an item that is none isn't mistaken for one that's out" {
  var array = LendingArray<Int?>.new([none, 1])
  expect not array.is_out(0)
  array.give_back(array.lend(Selection.range(0, 2)))
  expect array.recover() == [none, 1]
}

test "writing none to an item doesn't put its position out" {
  var array = LendingArray<Int?>.new([0, 1, 2])
  var piece = array.lend(Selection.range(0, 1))
  piece.items()[0] = none
  if edit array.get(1) is some(item) { item = none }
  array.give_back(piece)
  expect not array.is_out(0) and not array.is_out(1)
  expect array.recover() == [none, none, 2]
}

test "a refusal can be asked for without lending anything" {
  var array = tens(30)
  _ = array.lend(Selection.every_nth(4, start: 1))
  expect array.refusal(Selection.every_nth(6, start: 3)) == :already_out(9)
  expect array.refusal(Selection.every_nth(6)) is none and array.out_count == 8
}

test "a stride may pass between the positions of a list" {
  var array = tens(10)
  _ = array.lend(Selection.positions([7, 1]))
  expect array.refusal(Selection.every_nth(2)) is none
  expect array.refusal(Selection.range(2, 10)) == :already_out(7)
}

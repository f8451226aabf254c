import lending { CutRefusal, Selection, Tile }
import ./helpers { tickets }
import ./samples { numbered }

fn items_of(tiles: [Tile<Int>]) -> List<List<Int>> { tiles.map(tile => copy tile.piece.items()) }

test "a range is cut into tiles, which go back in any order" {
  var array = numbered(15)
  var piece = array.lend(Selection.range(0, 15))
  expect piece.cut(4, 2, 2) fails :short_row(3)
  expect piece.size() == 15

  var tiles = piece.cut(row_length: 5, height: 2, width: 2)
  expect items_of(tiles) == [[0, 1, 5, 6], [2, 3, 7, 8], [4, 9], [10, 11], [12, 13], [14]]
  expect tiles[2] is Tile { row: 0, column: 4, height: 2, width: 1, .. }
  expect piece.size() == 0

  for edit item in tiles[2].piece.items() { item *= 10 }
  while tiles.pop() is some(tile) { array.give_back(tile.piece) }
  expect array.recover() == [0, 1, 2, 3, 40, 5, 6, 7, 8, 90, 10, 11, 12, 13, 14]
}

test "extracting a tile and cutting both go by the piece's indexes" {
  var array = numbered(24)
  var piece = array.lend(Selection.every_nth(2, start: 1))
  expect piece.extract(Selection.tile(4, (1, 3), (1, 3))).items() == [11, 13, 19, 21]
  expect piece.items() == [1, 3, 5, 7, 9, 15, 17, 23]

  tiles = piece.cut(4, 5, 3)
  expect items_of(tiles) == [[1, 3, 5, 9, 15, 17], [7, 23]]
  expect tiles.all(tile => tile.height == 2)
}

test "an empty piece gives no tiles, but its numbers are still checked" {
  var array = numbered(3)
  var piece = array.lend(Selection.range(1, 1))
  expect piece.cut(Int.max_value(), 1, 1).is_empty()
  expect piece.cut(0, -1, -2) fails :bad_row_length(0)
  expect piece.cut(1, -1, -2) fails :bad_height(-1)
  expect piece.cut(1, 1, -2) fails :bad_width(-2)
}

test "extreme numbers don't overflow a cut" {
  var array = numbered(6)
  var piece = array.lend(Selection.range(0, 6))
  (least, most) = (Int.min_value(), Int.max_value())
  expect piece.cut(least, least, least) fails :bad_row_length(least)
  expect piece.cut(most, most, most) fails :short_row(6)
  expect piece.cut(3, most, most) is [Tile { row: 0, column: 0, height: 2, width: 3, .. }]
}

test "items that can't be copied are cut" {
  var array = tickets()
  var piece = array.lend(Selection.range(0, 2))
  var tiles = piece.cut(2, 1, 1)
  tiles[1].piece.items()[0].holder.add("b")
  for tile in take tiles { array.give_back(tile.piece) }
  expect array.recover().map(ticket => ticket.holder) == ["Ann", "Bob"]
}

test "each refusal of a cut explains itself" {
  expect "{CutRefusal.bad_row_length(0)}" == "a row length has to be at least 1, and this one is 0"
  expect "{CutRefusal.bad_height(0)}" == "a height has to be at least 1, and this one is 0"
  expect "{CutRefusal.bad_width(0)}" == "a width has to be at least 1, and this one is 0"
  expect "{CutRefusal.short_row(3)}"
    == "the piece isn't a whole number of rows, and has 3 left over"
}

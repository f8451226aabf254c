// Lends ten million items in several patterns, and checks that each comes back to its place.

import lending { LendingArray, Piece, Selection }
import ./samples { numbered }

const size = 10_000_000

// Lends the whole array as `lend_all` chooses, and has a worker double each piece's items.
fn try_pattern(
  name: Str,
  lend_all: fn(edit LendingArray<Int>) -> List<Piece<Int>> fails lending.Refusal,
) {
  started = Clock.monotonic()
  var array = numbered(size)
  var pieces = lend_all(edit array)
  pieces.parallel_each((_, edit piece) => {
    for edit item in piece.items() { item *= 2 }
  })

  pieces.reverse()
  for piece in take pieces { array.give_back(piece) }
  if array.recover() != List.filled_by(size, position => position * 2) {
    panic("an item is in the wrong place")
  }

  Console.print("{name}: {(Clock.monotonic() - started).ms()} ms")
}

fn ranges(edit array: LendingArray<Int>, length: Int) -> List<Piece<Int>> {
  List.filled_by(size / length, n => array.lend(Selection.range(n * length, (n + 1) * length)))
}

fn strides(edit array: LendingArray<Int>, step: Int) -> List<Piece<Int>> {
  List.filled_by(step, start => array.lend(Selection.every_nth(step, start)))
}

// The array is a picture with 2,500 rows of 4,000.
fn tiles(edit array: LendingArray<Int>, side: Int) -> List<Piece<Int>> {
  var pieces = List<Piece<Int>>()
  for top in 0..2500 by side {
    for left in 0..4000 by side {
      pieces.push(array.lend(Selection.tile(4000, (top, top + side), (left, left + side))))
    }
  }

  pieces
}

fn cut_up(edit array: LendingArray<Int>, height: Int, width: Int) -> List<Piece<Int>> {
  var whole = array.lend(Selection.range(0, size)), pieces = List<Piece<Int>>()
  cut = whole.cut(4000, height, width) catch reason { panic("the cut was refused: {reason}") }
  for tile in take cut { pieces.push(tile.piece) }
  pieces
}

// Joins each of the other pieces onto the first.
fn gather(take pieces: List<Piece<Int>>) -> List<Piece<Int>> {
  var first = pieces.remove(0)
  for piece in take pieces { join(edit first, piece) }
  [first]
}

fn join(edit first: Piece<Int>, take second: Piece<Int>) {
  first.join(second) catch refused { panic("the join was refused: {refused}") }
}

// This would take hours if each round grew the piece's lists and then shrank them again.
fn join_and_split_by_turns(edit array: LendingArray<Int>) -> List<Piece<Int>> {
  var piece = array.lend(Selection.range(0, size - 1))
  join(edit piece, array.lend(Selection.range(size - 1, size)))
  for _ in 0..1_000_000 {
    tail = piece.split_off(size - 10)
    join(edit piece, tail)
  }

  [piece]
}

// This would take hours if each return trimmed the array's copy of the list.
fn split_list(edit array: LendingArray<Int>) -> List<Piece<Int>> {
  var piece = array.lend(Selection.positions(List.filled_by(size, n => n * 7919 % size)))
  List.filled_by(size / 10, _ => piece.split_off(piece.size() - 10))
}

fn main() {
  try_pattern("4 ranges", (edit array) => ranges(edit array, size / 4))
  try_pattern("a million ranges", (edit array) => ranges(edit array, 10))
  try_pattern("4 strides", (edit array) => strides(edit array, 4))
  try_pattern("3,000 strides", (edit array) => strides(edit array, 3000))
  try_pattern("one range, dealt", (edit array) => array.lend(Selection.range(0, size)).deal(8))
  try_pattern("one range, split and thinned", (edit array) => {
    var piece = array.lend(Selection.range(0, size))
    tail = piece.split_off(size / 2)
    thirds = piece.extract(Selection.every_nth(3))
    [thirds, tail, piece]
  })

  try_pattern("one range, split a million times", (edit array) => {
    var piece = array.lend(Selection.range(0, size))
    List.filled_by(size / 10, _ => piece.split_off(piece.size() - 10))
  })

  try_pattern("one shuffled list", (edit array) => {
    [array.lend(Selection.positions(List.filled_by(size, n => n * 7919 % size)))]
  })

  try_pattern("one shuffled list, split a million times", (edit array) => split_list(edit array))
  try_pattern("4 sets of blocks", (edit array) => {
    List.filled_by(4, n => array.lend(Selection.blocks(1000, 4000, start: n * 1000)))
  })

  try_pattern("1,000 tiles", (edit array) => tiles(edit array, 100))
  try_pattern("100,000 tiles", (edit array) => tiles(edit array, 10))
  try_pattern("one range, cut into 160 tiles", (edit array) => cut_up(edit array, 256, 256))
  try_pattern("one range, cut into a million tiles", (edit array) => cut_up(edit array, 5, 2))
  try_pattern("one tile, split a million times", (edit array) => {
    var piece = array.lend(Selection.tile(4000, (0, 2500), (0, 4000)))
    List.filled_by(size / 10, _ => piece.split_off(piece.size() - 10))
  })

  try_pattern("a million hands, gathered", (edit array) => {
    gather(array.lend(Selection.range(0, size)).deal(size / 10))
  })

  try_pattern("a million ranges, gathered", (edit array) => gather(ranges(edit array, 10)))
  try_pattern("4 strides, gathered and dealt", (edit array) => {
    var gathered = gather(strides(edit array, 4))
    gathered.remove(0).deal(8)
  })

  try_pattern(
    "joined and split a million times",
    (edit array) => join_and_split_by_turns(edit array),
  )
}

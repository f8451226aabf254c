// Lends ten million items in several patterns, and checks that each comes back to its place.

import lending { LendingArray, Piece, Selection }

const size = 10_000_000

// Lends the whole array as `lend_all` chooses, and has a worker double each piece's items.
fn try_pattern(
  name: Str,
  lend_all: fn(edit LendingArray<Int>) -> List<Piece<Int>> fails lending.Refusal,
) {
  started = Clock.monotonic()
  var array = LendingArray(List.filled_by(size, position => position))
  var pieces = lend_all(edit array)
  pieces.parallel_each((_, edit piece) => {
    for edit item in piece.items() { item *= 2 }
  })

  pieces.reverse()
  for piece in take pieces { array.give_back(piece) }
  if array.recover() != List.filled_by(size, position => position * 2) {
    panic("an item is in the wrong place")
  }

  Console.print("{name}: {(Clock.monotonic() - started).ms()} ms")
}

fn ranges(edit array: LendingArray<Int>, length: Int) -> List<Piece<Int>> {
  List.filled_by(size / length, n => array.lend(Selection.range(n * length, (n + 1) * length)))
}

fn strides(edit array: LendingArray<Int>, step: Int) -> List<Piece<Int>> {
  List.filled_by(step, start => array.lend(Selection.every_nth(step, start)))
}

// Asks many times for a stride whose only clash is at its far end.
fn refuse_often() {
  var array = LendingArray(List.filled(size, 0))
  _ = array.lend(Selection.positions([2, 0]))
  _ = array.lend(Selection.every_nth(2, start: 4))
  _ = array.lend(Selection.range(size - 1, size))
  started = Clock.monotonic()
  for _ in 0..1_000_000 {
    if array.refusal(Selection.every_nth(2, start: 1)) != :already_out(size - 1) {
      panic("the clash was missed")
    }
  }

  Console.print("a million refusals: {(Clock.monotonic() - started).ms()} ms")
}

fn main() {
  try_pattern("4 ranges", (edit array) => ranges(edit array, size / 4))
  try_pattern("a million ranges", (edit array) => ranges(edit array, 10))
  try_pattern("4 strides", (edit array) => strides(edit array, 4))
  try_pattern("3,000 strides", (edit array) => strides(edit array, 3000))
  try_pattern("one range, dealt", (edit array) => array.lend(Selection.range(0, size)).deal(8))
  try_pattern("one range, split and thinned", (edit array) => {
    var piece = array.lend(Selection.range(0, size))
    tail = piece.split_off(size / 2)
    thirds = piece.extract(Selection.every_nth(3))
    [thirds, tail, piece]
  })

  try_pattern("one range, split a million times", (edit array) => {
    var piece = array.lend(Selection.range(0, size))
    List.filled_by(size / 10, _ => piece.split_off(piece.size() - 10))
  })

  try_pattern("one shuffled list", (edit array) => {
    [array.lend(Selection.positions(List.filled_by(size, n => n * 7919 % size)))]
  })

  refuse_often()
}

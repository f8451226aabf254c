// Lends almost all of an array again and again, and checks that it stays within its room.
// memory.tests weighs smaller arrays and their pieces.

import lending { LendingArray, Piece, Selection }
import tasks
import ./samples { numbered }

const size = 100_000
const limits = tasks.Limits { memory: 50 * 1024 * 1024 }

fn give_back(edit array: LendingArray<Int>, take piece: Piece<Int>) {
  array.give_back(piece) catch refused { panic("{refused}") }
}

fn keep_the_last_of_each_list() {
  var array = numbered(size), kept = List<Piece<Int>>()
  for round in 0..4000 {
    var piece = array.lend(Selection.positions(List.filled_by(size - round, n => n)))
    kept.push(piece.split_off(piece.size() - 1))
    give_back(edit array, piece)
  }

  if array.out_count != 4000 { panic("{array.out_count} positions are out") }
  if array.refusal(Selection.range(0, 96_001)) != :already_out(96_000) {
    panic("the clash was missed")
  }

  _ = array.lend(Selection.range(0, 96_000))
}

fn gather_the_first_of_each_list() {
  var array = numbered(size)
  var gathered = array.lend(Selection.range(0, 0))
  for round in 0..1000 {
    left = size - round
    var piece = array.lend(Selection.positions(List.filled_by(left, n => left - 1 - n)))
    for hand in take piece.split_off(1).deal(3) { give_back(edit array, hand) }
    gathered.join(piece) catch refused { panic("{refused}") }
  }

  if (gathered.size(), gathered.position(0), gathered.position(999)) != (1000, 99_999, 99_000) {
    panic("the wrong items were gathered")
  }

  give_back(edit array, gathered)
  items = array.recover() catch refused { panic("{refused}") }
  if items != List.filled_by(size, position => position) { panic("an item is in the wrong place") }
}

fn main() {
  tasks.isolated(limits, () => keep_the_last_of_each_list())
  tasks.isolated(limits, () => gather_the_first_of_each_list())
}

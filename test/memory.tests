// Weighs arrays and their pieces. memory_large.stet does that at full size, in a built program.

import lending { LendingArray, Piece, Selection }
import runtime
import tasks

const size = 4096

// An Int takes 8 bytes, and its slot 16. The rest is for a list's positions, and room to work in.
const limits = tasks.Limits { memory: 128 * size }

test "chunks that are cut from the front of a piece don't each keep room for the rest" {
  tasks.isolated(limits, () => {
    var array = LendingArray(List.filled(size, 0))
    var rest = array.lend(Selection.range(0, size)), chunks = List<Piece<Int>>()
    while rest.size() > 0 {
      tail = rest.split_off(16)
      chunks.push(replace(edit rest, tail))
    }

    for chunk in take chunks {
      array.give_back(chunk) catch _ { never }
    }

    expect array.out_count == 0
  })
}

test "keeping one item of each list that's lent doesn't keep room for the rest" {
  tasks.isolated(limits, () => {
    var array = LendingArray(List.filled(size, 0)), kept = List<Piece<Int>>()
    for round in 0..32 {
      var piece = array.lend(Selection.positions(List.filled_by(size - round, n => n)))
      kept.push(piece.split_off(piece.size() - 1))
      array.give_back(piece) catch _ { never }
    }

    expect array.refusal(Selection.range(0, size - 31)) == :already_out(size - 32)
    expect array.refusal(Selection.range(0, size - 32)) is none
  })
}

test "a loan of blocks or a tile, and a tile cut from a range, take no room for each position" {
  tasks.isolated(limits, () => {
    var array = LendingArray(List.filled(size, 0))
    before = memory_left()
    var pieces: List<Piece<Int>> = [
      array.lend(Selection.blocks(30, 64, end: size / 2)),
      array.lend(Selection.tile(64, (0, 32), (30, 64))),
      array.lend(Selection.range(size / 2, size)),
    ]

    for tile in take pieces[2].cut(64, 20, 40) { pieces.push(tile.piece) }

    // The items take 8 bytes each. Listing the smallest loan's positions would take 7,680.
    expect before - memory_left() <= 8 * size + 4096
    expect pieces.sum(piece => piece.size()) == size
  })
}

// Only a joined piece pays for knowing the loan of each position.
test "a piece takes at most 96 bytes, apart from its lists" {
  tasks.isolated(limits, () => {
    before = memory_left()
    var pieces = List<Piece<Int>>()
    pieces.reserve_exact(1024)
    expect before - memory_left() <= 96 * 1024 + 128
    expect pieces.is_empty()
  })
}

type Few = Int where 1 <= it <= 5
type Percent = Int where 0 <= it <= 100

// `trim` splits a few items off at a time, until that much of the piece is left.
type Division = split_off(Percent) | trim(Percent) | deal(Few) | extract(Few) | cut(Few)
type Divisions = List<(u8, Division)> where it.size <= 12

fn divide(edit pieces: List<Piece<Int>>, which: Int, division: Division) {
  whole = pieces[which].size()
  match division {
    :split_off(kept) => pieces.push(pieces[which].split_off(whole * kept / 100))
    :trim(kept) => while pieces[which].size() > whole * kept / 100 {
      pieces.push(pieces[which].split_off(pieces[which].size() * 9 / 10))
    }
    :deal(count) => pieces.append(pieces.remove(which).deal(count))
    :extract(step) => pieces.push(pieces[which].extract(Selection.every_nth(step)))
    :cut(count) => {
      tiles = pieces[which].cut(max(whole, 1), 1, whole / count + 1)
      for tile in take tiles { pieces.push(tile.piece) }
    }
  }
}

fn memory_left() -> Int {
  runtime.read(:memory_left) else panic("the test sets a limit")
}

test "however it's divided, a piece has room for at most twice its items" (divisions: Divisions) {
  // A list that grew to this size by doubling would have room for almost twice as many.
  lent = 1025
  selection = each(
    Selection.range(0, lent),
    Selection.tile(50, (0, 25), (0, 41)),
    Selection.positions(List.filled_by(lent, n => n)),
  )
  tasks.isolated(limits, () => {
    var array = LendingArray(List.filled(size, 0))
    var pieces: List<Piece<Int>> = [array.lend(selection)]
    for (pick, division) in divisions { divide(edit pieces, Int(pick) % pieces.size, division) }

    // An item and its position take 8 bytes each.
    expect_room_for_twice(pieces, bytes_each: 16)
  })
}

type Rounds = List<(u8, Division, u8)> where it.size <= 12

test "however it's joined and divided, a piece has room for at most twice its items" (
  rounds: Rounds,
) {
  tasks.isolated(limits, () => {
    var array = LendingArray(List.filled(size, 0))
    var pieces: List<Piece<Int>> = [array.lend(Selection.range(0, 700))]
    for start in 700..1100 by 100 {
      pieces[0].join(array.lend(Selection.range(start, start + 100))) catch _ { never }
    }

    for (pick, division, join_count) in rounds {
      divide(edit pieces, Int(pick) % pieces.size, division)
      for _ in 0..Int(join_count) % pieces.size {
        last = pieces.remove(pieces.size - 1)
        pieces[Int(pick) % pieces.size].join(last) catch _ { never }
      }
    }

    // An item, its position and its loan take 8 bytes each.
    expect_room_for_twice(pieces, bytes_each: 24)
  })
}

// Dropping a piece shows what it held. The allocator rounds each of its two lists up by less than
// 128 bytes.
fn expect_room_for_twice(take pieces: List<Piece<Int>>, bytes_each: Int) {
  while pieces.last() is some(last) {
    allowed = 2 * bytes_each * last.size() + 2 * 128
    before = memory_left()
    _ = pieces.pop()
    expect memory_left() - before <= allowed
  }
}

type Shape = range | stride | blocks | tile | list(Few)
type FewDivisions = List<(u8, Division)> where it.size <= 3

// A round lends much of the array, divides that, keeps one item and gives back the rest. Those can
// be joined first, and each part that's back can be lent again until the round ends.
data Round {
  shape: Shape,
  divisions: FewDivisions,
  joins: u8,
  keeps_from: u8,
  gathers: Bool,
  lends_again: Bool,
}

// Returns the item that's kept. Every shape is inside the 256 positions from `start`.
fn play(edit array: LendingArray<Int>, round: Round, start: Int) -> Piece<Int> {
  end = start + 256
  selection = match round.shape {
    :range => Selection.range(start, end)
    :stride => Selection.every_nth(2, start, end)
    :blocks => Selection.blocks(3, 4, start, end)
    :tile => Selection.tile(16, (start / 16, end / 16), (1, 16))
    :list(step) => Selection.positions(List.filled_by(256, n => start + n * (2 * step - 1) % 256))
  }

  whole = array.lend(selection) catch _ { never }
  var pieces: List<Piece<Int>> = [whole]
  for (pick, division) in round.divisions {
    divide(edit pieces, Int(pick) % pieces.size, division) catch _ { never }
  }

  pieces.retain(piece => piece.size() > 0)
  for _ in 0..Int(round.joins) % pieces.size {
    last = pieces.remove(pieces.size - 1)
    pieces[0].join(last) catch _ { never }
  }

  edit giver = pieces[Int(round.keeps_from) % pieces.size]
  kept = giver.split_off(giver.size() - 1)
  var again = List<Piece<Int>>()
  for piece in take pieces {
    places = List.filled_by(piece.size(), index => Int(piece.position(index)))
    array.give_back(piece) catch _ { never }
    if round.lends_again {
      again.push(array.lend(Selection.positions(places)) catch _ { never })
    }
  }

  for piece in take again {
    array.give_back(piece) catch _ { never }
  }

  kept
}

test "however loans are made, divided, joined and returned, what's back takes no room" (
  round: Round,
) {
  tasks.isolated(limits, () => {
    var array = LendingArray(List.filled(size, 0)), kept = List<Piece<Int>>()
    kept.reserve_exact(16)

    // The first round lets the array make room for as many loans as a round has open at once.
    fresh = memory_left()
    kept.push(play(edit array, round, 0))
    before = memory_left()
    for start in 256..size by 256 {
      item = play(edit array, round, start)
      if round.gathers {
        kept[0].join(item) catch _ { never }
      } else {
        kept.push(item)
      }
    }

    // Each item has a piece and a loan to itself. A round's list would take 2,048 bytes.
    expect array.out_count == 16
    expect before - memory_left() <= fresh - before + 512 * array.out_count
  })
}

import lending { LendingArray, Piece, Selection }
import tasks

// Tasks that share an array reach it through a port.
shared port Counters = Desk { lend, give_back, get }

type Desk { array: LendingArray<Int> }

fn Desk.lend(edit self, selection: Selection) -> Piece<Int>? {
  @array.lend(selection) catch reason {
    expect reason is :already_out(_)
    return none
  }
}

fn Desk.give_back(edit self, take piece: Piece<Int>) {
  @array.give_back(piece) catch _ { never }
}

fn Desk.get(self, position: Int) -> Int? { @array.get(position) }

// Adds one to every nth counter once they're free, and gives them back in two parts.
fn count_multiples(step: Int) {
  loop {
    _ = tasks.sleep(1ms)
    var piece = Counters.lend(Selection.every_nth(step)) else continue
    for edit counter in piece.items() { counter += 1 }
    for part in take piece.deal(2) {
      _ = tasks.sleep(1ms)
      Counters.give_back(part)
    }

    return
  }
}

test "tasks that compete for overlapping strides lose no update" {
  simulate(only: [], () => {
    with Counters = Desk { array: LendingArray(List.filled(13, 0)) } {
      tasks.each_index(4, worker => count_multiples(worker + 1))
      for position, count in [4, 1, 2, 2, 3, 1, 3, 1, 3, 2, 2, 1, 4] {
        expect Counters.get(position) == count
      }
    }
  })
}

// Adds one to two counters, which it borrows one at a time and gives back as one piece. Each task
// borrows the lower one first, so none can wait for ever.
fn count_pair(lower: Int, higher: Int) {
  var piece = wait_for(lower)
  piece.join(wait_for(higher)) catch _ { never }
  for edit counter in piece.items() { counter += 1 }
  _ = tasks.sleep(1ms)
  Counters.give_back(piece)
}

fn wait_for(position: Int) -> Piece<Int> {
  loop {
    _ = tasks.sleep(1ms)
    if take Counters.lend(Selection.positions([position])) is some(piece) { return piece }
  }
}

test "tasks that join loans which they compete for lose no update" {
  simulate(only: [], () => {
    with Counters = Desk { array: LendingArray(List.filled(4, 0)) } {
      tasks.each_index(4, worker => count_pair(worker / 2, 2 + worker % 2))
      for position in 0..4 { expect Counters.get(position) == 2 }
    }
  })
}

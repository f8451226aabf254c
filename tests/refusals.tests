// Counts the work that a refusal takes. The runtime's steps don't depend on the machine, as time
// would.

import lending { LendingArray, Selection }
import runtime

// Returns the steps that it takes to be refused for this position.
fn steps_to_refuse(array: LendingArray<Int>, selection: Selection, position: Int) -> Int {
  before = steps_so_far()
  refusal = array.refusal(selection)
  steps = steps_so_far() - before
  expect refusal == :already_out(position)
  steps
}

fn steps_so_far() -> Int {
  runtime.read(:test_steps) else panic("a test counts its steps")
}

test "asking for one more position doesn't make a refusal slow" {
  var array = LendingArray(List.filled(4000, 0))
  if each(true, false) {
    _ = array.lend(Selection.positions(List.filled_by(1000, n => 2 * n)))
  } else {
    for n in 0..1000 { _ = array.lend(Selection.range(2 * n, 2 * n + 1)) }
  }

  shorter = steps_to_refuse(array, Selection.range(1, 1000), 2)
  expect steps_to_refuse(array, Selection.range(1, 1001), 2) <= 2 * shorter
}

// What the tests and the scripts start from. A script can't import helpers from a .tests file.

import lending { LendingArray }

// Each item is its position.
pub fn numbered(size: Size) -> LendingArray<Int> {
  LendingArray(List.filled_by(size, position => position))
}

// Lemmas for the arithmetic of blocks.

part of blocks

// The list has just the blocks' positions, in rising order.
pub proof fn lists_its_runs(blocks: Blocks) {
  spec list = blocks.list()
  claim every position: Int { list.has(position) == blocks.has(position) }
  claim every j in 0..list.size {
    every i in 0..j { list[i] < list[j] }
  }

  prove every position: Int {
    if blocks.has(position) { list.has(position) }
  } by {
    prove list[rank_of(position - blocks.start, blocks.step, blocks.width)] == position
  }
}

// If a position doesn't start a run, the one before it is in the same run.
proof fn runs_have_no_gaps(blocks: Blocks, position: Int) {
  require blocks.has(position), (position - blocks.start) % blocks.step != 0
  claim blocks.has(position - 1)
}

// Where two runs overlap, the overlap begins at the start of one of them.
spec fn overlap_start(a: Blocks, b: Blocks, position: Int) -> Int {
  require a.has(position), b.has(position)
  decreases position
  claim 0 <= result <= position and a.has(result) and b.has(result)
  claim (result - a.start) % a.step == 0 or (result - b.start) % b.step == 0

  if (position - a.start) % a.step == 0 or (position - b.start) % b.step == 0 { return position }
  proof runs_have_no_gaps(a, position)
  proof runs_have_no_gaps(b, position)
  overlap_start(a, b, position - 1)
}

// Lemmas for the arithmetic of blocks.

part of blocks

// An index's offset is in a run, and leads back to the index.
proof fn offset_leads_back(index: Int, step: Int, width: Int) {
  require index >= 0, 1 <= width <= step

  spec offset = offset_of(index, step, width)
  claim offset >= index and offset % step < width and rank_of(offset, step, width) == index

  divides_into(index / width, step, index % width)
}

// An offset that's in a run has an index, which leads back to it.
proof fn rank_leads_back(offset: Int, step: Int, width: Int) {
  require offset >= 0, 1 <= width <= step, offset % step < width

  spec index = rank_of(offset, step, width)
  claim 0 <= index <= offset and offset_of(index, step, width) == offset

  divides_into(offset / step, width, offset % step)
}

proof fn offsets_rise(earlier: Int, later: Int, step: Int, width: Int) {
  require 0 <= earlier <= later, 1 <= width <= step
  claim offset_of(earlier, step, width) + (later - earlier) <= offset_of(later, step, width)

  mul_monotonic(earlier / width, later / width, step - width)
}

// The list has just the blocks' positions, in rising order.
pub proof fn lists_its_runs(blocks: Blocks) {
  spec list = blocks.list()
  claim every position: Int { list.has(position) == blocks.has(position) }
  claim every j in 0..list.size {
    every i in 0..j { list[i] < list[j] }
  }

  prove every index in 0..list.size { blocks.has(list[index]) } by {
    offset_leads_back(index, blocks.step, blocks.width)
  }

  prove every position: Int {
    if blocks.has(position) { list.has(position) }
  } by {
    rank_leads_back(position - blocks.start, blocks.step, blocks.width)
    prove list[rank_of(position - blocks.start, blocks.step, blocks.width)] == position
  }

  prove every j in 0..list.size {
    every i in 0..j { list[i] < list[j] }
  } by {
    offsets_rise(i, j, blocks.step, blocks.width)
  }
}

// If a position doesn't start a run, the one before it is in the same run.
proof fn runs_have_no_gaps(blocks: Blocks, position: Int) {
  require blocks.has(position), (position - blocks.start) % blocks.step != 0
  claim blocks.has(position - 1)

  offset = position - blocks.start
  divides_into(offset / blocks.step, blocks.step, offset % blocks.step - 1)
}

// Where two runs overlap, the overlap begins at the start of one of them.
spec fn overlap_start(a: Blocks, b: Blocks, position: Int) -> Int {
  require a.has(position), b.has(position)
  decreases position
  claim 0 <= result <= position and a.has(result) and b.has(result)
  claim (result - a.start) % a.step == 0 or (result - b.start) % b.step == 0

  if (position - a.start) % a.step == 0 or (position - b.start) % b.step == 0 { return position }
  proof runs_have_no_gaps(a, position)
  proof runs_have_no_gaps(b, position)
  overlap_start(a, b, position - 1)
}

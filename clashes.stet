// Finds the first position of a selection that's out. The whole policy for that is in this file.
//
// Looking at slots takes time for each position before the clash. Arithmetic takes time for each of
// the ledger's entries, however far in the clash is. So the slots are simply searched if that's the
// shorter job, and otherwise there are three steps:
// 1. Look at the first few slots, so that an early clash doesn't wait for every comparison.
// 2. Compare the selection with each entry, to find the first position that may be out.
// 3. If that one is back, though its loan is still open, search the slots from there.

import ./blocks { Blocks, lists_its_runs }
import ./ledger { Ledger }
import ./positions { Positions }
import ./slots { is_empty_at }

must only panic explicitly

// Looking at a slot takes a small share of the time that it takes to compare this many loans, or
// this many entries of a list.
const loans_per_look = 2
const entries_per_look = 32

// Returns the first of the wanted positions that's out.
pub fn first_clash<T: Owned>(slots: [T?], ledger: Ledger, wanted: Positions) -> Size? {
  spec list = wanted.list()
  spec is_covered = every position in 0..slots.size {
    if slots[position] is none { ledger.covers(position) }
  }

  claim if result is some(position) { list.has(position) and is_empty_at(slots, position) }
  claim if is_covered {
    every index, position in list {
      if is_empty_at(slots, position) { result is some(first) and list[..=index].has(first) }
    }
  }

  blocks = blocks_to_compare(ledger, wanted) else return search(slots, wanted, 0, wanted.size())
  if search(slots, wanted, 0, early_looks(ledger, blocks)) is some(early) { return early }
  proof lists_its_runs(blocks)
  shared = try ledger.first_shared(blocks)
  if is_empty_at(slots, shared) { return shared }
  search(slots, wanted, blocks.index_of(shared) else never, wanted.size())
}

// Returns the wanted positions as blocks, if arithmetic is the way to go. It can't be used on a
// list, and isn't worth it for fewer positions than the ledger has entries.
fn blocks_to_compare(ledger: Ledger, wanted: Positions) -> Blocks? {
  claim if result is some(blocks) {
    wanted.list() == blocks.list() and ledger.entry_count <= blocks.size
  }

  blocks = try wanted.as_blocks()
  if blocks.size < ledger.entry_count { none } else { blocks }
}

// Returns how many slots to look at first. That's few enough to add little to the comparisons, and
// a clash that's missed is far enough in to pay for them.
fn early_looks(ledger: Ledger, blocks: Blocks) -> Size {
  proved require ledger.entry_count <= blocks.size
  claim result <= blocks.size

  looks = max(ledger.loan_count() / loans_per_look, Size(ledger.entry_count) / entries_per_look)
  min(looks, blocks.size)
}

// Returns the first wanted position that's out, of those from index `from` up to `to`.
fn search<T: Owned>(slots: [T?], wanted: Positions, from: Size, to: Size) -> Size? {
  require to <= wanted.size()

  for index in from..to {
    position = wanted.at(index)
    if is_empty_at(slots, position) { return position }
  }

  none
}

// Finds the first position of a selection that's out. The whole policy for that is in this file.
//
// Looking at slots takes time for each position before the clash. Arithmetic takes time for each of
// the ledger's entries, however far in the clash is. So the slots are simply searched if that's the
// shorter job, and otherwise there are three steps:
// 1. Look at the first few slots, so that an early clash doesn't wait for every comparison.
// 2. Compare the selection with each entry, to find the first position that may be out.
// 3. Search the slots from there. That stops at once, unless a loan keeps a position that's back.

import ./blocks { Blocks }
import ./ledger { Ledger }
import ./positions { Positions }
import ./slots { is_empty_at }

must only panic explicitly

// Looking at a slot takes a small share of the time that it takes to compare this many loans, or
// this many entries of a list.
const loans_per_look = 2
const entries_per_look = 32

// Returns the first of the wanted positions that's out.
pub fn first_clash<T: Owned>(slots: [T?], ledger: Ledger, wanted: Positions) -> Size? {
  spec list = wanted.list()
  spec is_covered = every position in 0..slots.size {
    if slots[position] is none { ledger.covers(position) }
  }

  claim if result is some(position) { list.has(position) and is_empty_at(slots, position) }
  claim if is_covered {
    every index, position in list {
      if is_empty_at(slots, position) { result is some(first) and list[..=index].has(first) }
    }
  }

  var from: Size = 0
  if blocks_to_compare(ledger, wanted) is some(blocks) {
    if search(slots, wanted, 0, early_looks(ledger, blocks)) is some(early) { return early }
    from = free_prefix(ledger, blocks)
  }

  search(slots, wanted, from, wanted.size())
}

// Returns the wanted positions as blocks, if arithmetic is the way to go. It can't be used on a
// list, and isn't worth it for fewer positions than the ledger has entries.
fn blocks_to_compare(ledger: Ledger, wanted: Positions) -> Blocks? {
  claim if result is some(blocks) { wanted.list() == blocks.list() }

  blocks = try wanted.as_blocks()
  if blocks.size < ledger.entry_count { none } else { blocks }
}

// Returns how many slots to look at first. That's few enough to add little to the comparisons, and
// a clash that's missed is far enough in to pay for them.
fn early_looks(ledger: Ledger, blocks: Blocks) -> Size {
  claim result <= blocks.size

  looks = max(ledger.loan_count() / loans_per_look, ledger.entry_count / entries_per_look)
  Size(min(looks, blocks.size))
}

// Returns how many of the blocks' positions, from the first, arithmetic shows not to be out.
fn free_prefix(ledger: Ledger, blocks: Blocks) -> Size {
  claim result <= blocks.size
  claim every index in 0..result { not ledger.covers(blocks.list()[index]) }

  shared = ledger.first_shared(blocks) else return blocks.size
  blocks.index_of(shared) else never
}

// Returns the first wanted position that's out, of those from index `from` up to `to`.
fn search<T: Owned>(slots: [T?], wanted: Positions, from: Size, to: Size) -> Size? {
  require to <= wanted.size()

  for index in from..to {
    position = wanted.at(index)
    if is_empty_at(slots, position) { return position }
  }

  none
}

// What an array keeps of one open loan, to know which positions it may still have out.

part proofs/loan

import ./blocks { Blocks }
import ./origins { Origins }
import ./positions { Positions, has_no_repeats }

must only panic explicitly

// A loan keeps every position that it has out. It may also keep some that are back, so a position
// that a loan keeps may be out, and one that no loan keeps isn't.
pub type Loan = spaced(SpacedLoan) | listed(ListedLoan)

// A range, a stride, blocks or a tile. It stays whole as its parts return, which are only counted.
type SpacedLoan { blocks: Blocks, out_count: Size, out: ProofOnly<SpecSet<Int>> }
  claim every position: Int {
    if @out.has(position) { @blocks.has(position) }
  }

// A list, which drops the positions that are back once they outnumber the rest. Until then they're
// in `returned` too. The array's slots can't say which they are, since they may have been lent
// again. They're boxed, since a second List here would make every loan larger.
type ListedLoan { positions: List<Size>, returned: Box<List<Size>>? = none }
  claim has_no_repeats(@positions) and @back().size <= @positions.size

// A position came back that its loan didn't have out. proved.stet shows that an array's own pieces
// never cause this.
pub data NotOut {}

pub fn Loan.new(positions: Positions) -> Loan {
  claim result.is_valid() and result.out_count() == positions.list().size
  claim every position: Int { result.awaits(position) == positions.list().has(position) }

  blocks = positions.as_blocks() else return :listed(ListedLoan { positions: positions.to_list() })
  spec out = SpecSet.of(blocks.list())
  :spaced(SpacedLoan { blocks, out_count: blocks.size, out: proof_only(out) })
}

pub fn Loan.out_count(self) -> Size {
  match self {
    :spaced(loan) => loan.out_count
    :listed(loan) => loan.out_count()
  }
}

fn ListedLoan.out_count(self) -> Size { @positions.size - (@returned?.value.size else 0) }

// Blocks are one entry, and a list has one for each position that it keeps.
pub fn Loan.entry_count(self) -> Size {
  match self {
    :spaced(_) => 1
    :listed(loan) => loan.positions.size
  }
}

// Records that the origins from `start` up to `end` are back, while others of the loan are out.
// Returns how many entries that drops.
pub fn Loan.settle(edit self, origins: Origins, start: Size, end: Size) -> Size fails NotOut {
  proved require start <= end <= origins.list().size and end - start < @counted()
  spec places = origins.list()[start..end]
  spec was_awaited = (old self).can_settle(places)
  claim @counted() == (old self).counted() - places.size
  claim never panics
  claim if was_awaited { succeeds and @is_valid() }
  claim @entry_count() == (old self).entry_count() - if succeeds { result } else { 0 }
  claim every position: Int {
    @awaits(position) == ((old self).awaits(position) and not places.has(position))
  }

  match edit self {
    :spaced(loan) => {
      proof removal_size(loan.out, places)
      loan.out_count -= end - start
      loan.out = proof_only(loan.out.difference(SpecSet.of(places)))
      0
    }
    :listed(loan) => {
      if loan.returned is none { loan.returned = Box.of([]) }
      edit returned = (loan.returned else never).value
      origins.push_positions(start, end, edit returned)

      // Trimming visits the whole list, so it waits until most of that is back.
      back = returned.size
      if 2 * back <= loan.positions.size { return 0 }
      loan.trim()
      back
    }
  }
}

// Drops the positions that are back, and frees their room. That has to leave the count as it was.
fn ListedLoan.trim(edit self) fails NotOut {
  claim if (old self).is_counted_right() { succeeds }
  claim if fails { identical(self, old self) }
  claim if succeeds {
    @back().size == 0
      and @list().size == (old self).list().size - (old self).back().size
      and every position: Int { @list().has(position) == (old self).out().has(position) }
  }

  returned = @returned else return
  var kept = without(@positions, returned.value)
  kept.shrink_to_fit()
  proof counts_the_rest(self)
  prove SpecSet<Int>.of(kept) == @out()
  if kept.size != @out_count() { fail NotOut {} }
  self = ListedLoan { positions: kept }
}

// A flag for each position from the lowest that's removed to the highest is much quicker than a
// Set. If there would be more than this many for each that's removed, they'd take too much room.
const flags_per_removal = 32

// Returns a list's positions apart from some.
fn without(list: [Size], removed: [Size]) -> List<Size> {
  claim result == list.filter(position => not removed.has(position))

  if removed.min() is some(lowest) and removed.max() is some(highest) {
    if highest - lowest < flags_per_removal * removed.size {
      var is_removed = List.filled(highest - lowest + 1, false)
      for index, position in removed {
        invariant every other in lowest..=highest {
          is_removed[other - lowest] == removed[..index].has(other)
        }

        is_removed[position - lowest] = true
      }

      return list.filter(
        position => not (lowest <= position <= highest and is_removed[position - lowest])
      )
    }
  }

  scattered = Set.of(removed)
  list.filter(position => not scattered.has(position))
}

// Returns the lowest position that the loan keeps and some blocks have, without visiting the
// blocks' own.
pub fn Loan.first_shared(self, other: Blocks) -> Size? {
  claim if result is some(first) { @keeps(first) and other.has(first) }
  claim every position: Int {
    if other.has(position) and @keeps(position) { result is some(first) and first <= position }
  }

  match self {
    :spaced(loan) => loan.blocks.first_shared(other)
    :listed(loan) => loan.positions.filter(position => other.index_of(position) is not none).min()
  }
}

// Whether a position is out under this loan.
pub spec fn Loan.awaits(self, position: Int) -> Bool {
  match self {
    :spaced(loan) => loan.out.has(position)
    :listed(loan) => loan.list().has(position) and not loan.back().has(position)
  }
}

spec fn Loan.keeps(self, position: Int) -> Bool {
  match self {
    :spaced(loan) => loan.blocks.has(position)
    :listed(loan) => loan.list().has(position)
  }
}

// This is `out_count`, for a `proved require`. If one calls ordinary code, a user's release fails.
pub spec fn Loan.counted(self) -> Int {
  match self {
    :spaced(loan) => loan.out_count
    :listed(loan) => loan.list().size - loan.back().size
  }
}

// Whether the loan's count is right. If it's a list, at least half of that has to be out.
pub spec fn Loan.is_valid(self) -> Bool {
  match self {
    :spaced(loan) => loan.out_count == loan.out.size()
    :listed(loan) => loan.is_counted_right() and 2 * loan.back().size <= loan.list().size
  }
}

// Whether the loan is valid, and each of these places is out under it and comes once.
pub spec fn Loan.can_settle(self, places: [Int]) -> Bool {
  opaque

  @is_valid() and has_no_repeats(places) and every place in places { @awaits(place) }
}

// How many positions the loan lists.
pub spec fn Loan.listed_count(self) -> Int {
  if self is :listed(loan) { loan.list().size + loan.back().size } else { 0 }
}

spec fn ListedLoan.list(self) -> [Int] { @positions }

spec fn ListedLoan.back(self) -> [Int] {
  if @returned is some(returned) { returned.value } else { [] }
}

spec fn ListedLoan.out(self) -> SpecSet<Int> { SpecSet.of(@list()).difference(SpecSet.of(@back())) }

// Whether each position that's back is one of the list's, and came back once.
spec fn ListedLoan.is_counted_right(self) -> Bool {
  opaque

  has_no_repeats(@back()) and every position in @back() { @list().has(position) }
}

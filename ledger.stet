// The loans that an array has open, each with the positions that it was lent.

import ./blocks { Blocks }
import ./positions { Positions, has_no_repeats }

must only panic explicitly

// Names a loan. Every part of a divided piece has the number of the loan that it came from.
pub type LoanNumber = Int

// A loan stays open until all of its positions are back. They aren't removed as each part returns,
// so a position that a loan has may be out, and one that no loan has isn't.
type Loan { positions: Positions, out_count: Size, out: ProofOnly<SpecSet<Int>> }

pub type Ledger {
  loans: Map<LoanNumber, Loan>,

  // The positions that a listed loan still has, though they're back. The array's slots can't say
  // which those are, since they may have been lent again. They're kept here, and not in a field of
  // the loan, so that they take no room in other loans.
  returned: Map<LoanNumber, List<Size>>,
  next_number: LoanNumber,

  // How many comparisons `first_shared` makes.
  pub readonly comparison_count: Int,
}
  claim every number, loan in @loans { number < @next_number and loan.out_count > 0 }
  claim every _, loan in @loans {
    every position: Int {
      if loan.out.has(position) { loan.positions.list().has(position) }
    }
  }

pub fn Ledger.new() -> Ledger {
  claim result.is_valid()

  Ledger { loans: Map(), returned: Map(), next_number: 0, comparison_count: 0 }
}

pub fn Ledger.loan_count(self) -> Size { @loans.size }

pub fn Ledger.open(edit self, positions: Positions) -> LoanNumber {
  proved require has_no_repeats(positions.list())
  claim if (old self).is_valid() { @is_valid() }
  claim every position in positions.list() { @awaits(result, position) }
  claim every number: LoanNumber, position: Int {
    if (old self).awaits(number, position) { @awaits(number, position) }
  }

  number = @next_number
  @next_number = number.checked_add(1) else too_many_loans()
  if positions.size() == 0 { return number }
  @comparison_count += positions.comparison_count()
  @loans[number] = Loan {
    positions,
    out_count: positions.size(),
    out: proof_only(SpecSet.of(positions.list())),
  }

  number
}

// This is a function so that proved.stet can allow this one panic, and no other.
pub fn too_many_loans() -> never { panic("an array has made more loans than an Int can count") }

// Records that some of a loan's positions are back, and closes the loan if they're its last.
pub fn Ledger.settle(edit self, number: LoanNumber, positions: Positions) {
  proved require has_no_repeats(positions.list())
  spec was_awaited = (old self).is_valid()
    and every position in positions.list() { (old self).awaits(number, position) }
  claim if was_awaited { @is_valid() }
  claim every position in positions.list() { not @awaits(number, position) }
  claim if was_awaited {
    every other: LoanNumber, position: Int {
      if (old self).awaits(other, position) and not positions.list().has(position) {
        @awaits(other, position)
      }
    }
  }

  if positions.size() == 0 { return }
  edit loan = @loans.get(number) else panic("a piece's loan is open")
  proof removal_size(loan.out, positions.list())
  prove if was_awaited { loan.out_count >= positions.list().size }
  loan.out_count = Size.of(loan.out_count - positions.size()) else panic("a position returns once")
  loan.out = proof_only(loan.out.difference(SpecSet.of(positions.list())))
  if loan.out_count == 0 {
    @comparison_count -= loan.positions.comparison_count()
    _ = @returned.swap_remove(number)
    _ = @loans.swap_remove(number)
  } else if loan.positions.blocks() is none {
    edit returned = @returned.get_or_insert(number, [])
    for index in 0..positions.size() { returned.push(positions.at(index)) }

    // Trimming visits the whole list, so it waits until most of that is back.
    if returned.size > loan.out_count {
      trimmed = loan.positions.without(returned)
      @comparison_count -= loan.positions.size() - trimmed.size()
      loan.positions = trimmed
      _ = @returned.swap_remove(number)
    }
  }
}

// Records that a piece's positions are back, one at a time, since they may be of several loans.
pub fn Ledger.settle_each(edit self, loan: LoanNumber, positions: Positions) {
  spec places = positions.list()
  spec was_awaited = (old self).is_valid()
    and has_no_repeats(places)
    and every index, place in places { (old self).awaits(positions.loan_at(index, loan), place) }
  claim if was_awaited { @is_valid() }
  claim if was_awaited {
    every other: LoanNumber, position: Int {
      if (old self).awaits(other, position) and not places.has(position) {
        @awaits(other, position)
      }
    }
  }

  for index in 0..positions.size() {
    invariant if was_awaited {
      @is_valid() and every other: LoanNumber, position: Int {
        if (old self).awaits(other, position) and not places[..index].has(position) {
          @awaits(other, position)
        }
      }
    }

    // The earlier rounds settled other positions, so this one is still out.
    prove if was_awaited { @awaits(positions.loan_at(index, loan), places[index]) }
    @settle(positions.loan_at(index, loan), Positions.listed([positions.at(index)]))
  }
}

// Returns the lowest position that some blocks share with any open loan.
pub fn Ledger.first_shared(self, blocks: Blocks) -> Size? {
  claim if result is some(first) { blocks.has(first) }
  claim every position: Int {
    if blocks.has(position) and @covers(position) { result is some(first) and first <= position }
  }

  var lowest: Size? = none
  for _, loan in @loans {
    invariant every number: LoanNumber, position: Int {
      if blocks.has(position) and @awaits(number, position) and not _rest.has(number) {
        lowest is some(first) and first <= position
      }
    }

    shared = loan.positions.first_shared(blocks) else continue
    lowest = min(shared, lowest else shared)
  }

  lowest
}

// Whether each loan's count is right.
pub spec fn Ledger.is_valid(self) -> Bool {
  every _, loan in @loans { loan.out_count == loan.out.size() }
}

// How many positions the ledger lists, for all of its loans together.
pub spec fn Ledger.listed_count(self) -> Int {
  @loans.values().sum(loan => loan.listed_count()) + @returned.values().sum(list => list.size)
}

spec fn Loan.listed_count(self) -> Int {
  if @positions.blocks() is none { @positions.size() } else { 0 }
}

// Whether a position is out under this loan.
pub spec fn Ledger.awaits(self, number: LoanNumber, position: Int) -> Bool {
  @loans.get(number) is some(loan) and loan.out.has(position)
}

// Whether a position is out under any loan.
pub spec fn Ledger.covers(self, position: Int) -> Bool {
  any number: LoanNumber { @awaits(number, position) }
}

// Removing some of a set's members makes it smaller by their number.
proof fn removal_size(set: SpecSet<Int>, list: [Int]) {
  require has_no_repeats(list), every position in list { 0 <= position <= 1 << 56 }
  claim if every position in list { set.has(position) } {
    set.difference(SpecSet.of(list)).size() == set.size() - list.size
  }

  if list.last() is some(last) and every position in list { set.has(position) } {
    earlier = list[..list.size - 1]
    removal_size(set, earlier)
    prove set.difference(SpecSet.of(list)) == set.difference(SpecSet.of(earlier)).without(last)
  }
}

// The loans that an array has open, by number.

import ./blocks { Blocks }
import ./loan { Loan, NotOut, counts_what_is_out }
import ./origins { LoanNumber, Origins }
import ./positions { Positions, has_no_repeats }

must only panic explicitly

// A loan is open until all of its positions are back.
pub type Ledger {
  loans: Map<LoanNumber, Loan>,
  next_number: LoanNumber,

  // The entries of all the loans, in a type that's wide enough for any sum of those.
  pub readonly entry_count: i128,
}
  claim every number, loan in @loans { number < @next_number and loan.out_count() > 0 }
  claim @entry_count == entries_in(@loans.values())

pub fn Ledger.new() -> Ledger {
  claim result.is_valid() and result.out_count() == 0

  Ledger { loans: Map(), next_number: 0, entry_count: 0 }
}

pub fn Ledger.loan_count(self) -> Size { @loans.size }

pub fn Ledger.open(edit self, positions: Positions) -> LoanNumber {
  claim @out_count() == (old self).out_count() + positions.list().size
  claim if (old self).is_valid() { @is_valid() }
  claim every position in positions.list() { @awaits(result, position) }
  claim every number: LoanNumber, position: Int {
    if (old self).awaits(number, position) { @awaits(number, position) }
  }

  number = @next_number
  @next_number = number.checked_add(1) else too_many_loans()
  if positions.size() == 0 { return number }
  loan = Loan(positions)
  @entry_count += loan.entry_count()
  @loans[number] = loan
  number
}

// This is a function so that proved.stet can allow this one panic, and no other.
pub fn too_many_loans() -> never { panic("an array has made more loans than an Int can count") }

// Records that a piece's positions are back.
pub fn Ledger.settle(edit self, origins: Origins) fails NotOut {
  spec places = origins.list()
  spec was_awaited = (old self).awaits_all(origins)
  claim never panics
  claim if was_awaited { succeeds and @is_valid() }
  claim if succeeds { @out_count() == (old self).out_count() - places.size }
  claim if was_awaited {
    every other: LoanNumber, position: Int {
      if (old self).awaits(other, position) and not places.has(position) {
        @awaits(other, position)
      }
    }
  }

  var start: Size = 0
  while start < origins.size() {
    decreases origins.size() - start
    invariant if was_awaited {
      @is_valid() and every other: LoanNumber, position: Int {
        if (old self).awaits(other, position) and not places[..start].has(position) {
          @awaits(other, position)
        }
      }
    }

    (number, end) = origins.stretch_from(start)
    prove if was_awaited { @can_settle(number, places[start..end]) }
    @settle_loan(number, origins, start, end)
    start = end
  }
}

// Records that the origins from `start` up to `end` are back, and closes their loan if they're its
// last.
fn Ledger.settle_loan(edit self, number: LoanNumber, origins: Origins, start: Size, end: Size)
    fails NotOut {
  proved require start < end <= origins.list().size
  spec places = origins.list()[start..end]
  spec was_awaited = (old self).can_settle(number, places)
  claim never panics
  claim if was_awaited { succeeds and @is_valid() }
  claim if succeeds { @out_count() == (old self).out_count() - places.size }
  claim if succeeds {
    every place in places { not @awaits(number, place) }
  }

  claim if was_awaited {
    every other: LoanNumber, position: Int {
      if (old self).awaits(other, position) and not places.has(position) {
        @awaits(other, position)
      }
    }
  }

  prove if was_awaited { @awaits(number, places[0]) and @loans.has(number) }
  edit loan = @loans.get(number) else fail NotOut {}
  proof counts_what_is_out(loan, places)
  prove if was_awaited { loan.out_count() >= end - start }
  left = Size.of(loan.out_count() - (end - start)) else fail NotOut {}
  prove if was_awaited { loan.can_settle(places) }
  dropped = if left > 0 {
    loan.settle(origins, start, end)
  } else {
    (@loans.swap_remove(number) else never).entry_count()
  }

  // Most parts drop none, and are measurably quicker for skipping the wide subtraction.
  if dropped > 0 { @entry_count -= dropped }
}

// Returns the lowest position that some blocks share with any open loan.
pub fn Ledger.first_shared(self, blocks: Blocks) -> Size? {
  claim if result is some(first) { blocks.has(first) }
  claim every position: Int {
    if blocks.has(position) and @covers(position) { result is some(first) and first <= position }
  }

  var lowest: Size? = none
  for _, loan in @loans {
    invariant every number: LoanNumber, position: Int {
      if blocks.has(position) and @awaits(number, position) and not _rest.has(number) {
        lowest is some(first) and first <= position
      }
    }

    shared = loan.first_shared(blocks) else continue
    lowest = min(shared, lowest else shared)
  }

  lowest
}

pub spec fn Ledger.is_valid(self) -> Bool {
  every _, loan in @loans { loan.is_valid() }
}

pub spec fn Ledger.out_count(self) -> Int { @loans.values().sum(loan => loan.out_count()) }

// How many positions the ledger lists, for all of its loans together.
pub spec fn Ledger.listed_count(self) -> Int { @loans.values().sum(loan => loan.listed_count()) }

// Its claim shows that the ledger's running total can't overflow.
spec fn entries_in(loans: [Loan]) -> Int {
  claim 0 <= result <= loans.size * (1 << 56)

  proof sum_bounds(loans, loan => loan.entry_count(), 0, 1 << 56)

  loans.sum(loan => loan.entry_count())
}

// Whether a position is out under this loan.
pub spec fn Ledger.awaits(self, number: LoanNumber, position: Int) -> Bool {
  @loans.get(number) is some(loan) and loan.awaits(position)
}

// Whether the ledger is valid, and each of these origins is out under its loan and comes once.
pub spec fn Ledger.awaits_all(self, origins: Origins) -> Bool {
  opaque

  @is_valid()
    and has_no_repeats(origins.list())
    and every index, place in origins.list() { @awaits(origins.loan_at(index), place) }
}

// Whether the ledger is valid, and each of these places is out under this loan and comes once.
spec fn Ledger.can_settle(self, number: LoanNumber, places: [Int]) -> Bool {
  opaque

  @is_valid() and has_no_repeats(places) and every place in places { @awaits(number, place) }
}

// Whether a position is out under any loan.
pub spec fn Ledger.covers(self, position: Int) -> Bool {
  any number: LoanNumber { @awaits(number, position) }
}

// What the ledger lists is in proportion to what's out.
pub proof fn lists_little(ledger: Ledger) {
  claim if ledger.is_valid() { ledger.listed_count() <= 3 * ledger.out_count() }
}

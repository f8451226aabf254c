// The loans that an array has open, each with the positions that it was lent.

import ./blocks { Blocks }
import ./origins { LoanNumber, Origins }
import ./positions { Positions, has_no_repeats }

must only panic explicitly

// A loan stays open until all of its positions are back. They aren't removed as each part returns,
// so a position that a loan has may be out, and one that no loan has isn't.
type Loan { positions: Positions, out_count: Size, out: ProofOnly<SpecSet<Int>> }

pub type Ledger {
  loans: Map<LoanNumber, Loan>,

  // The positions that a listed loan still has, though they're back. The array's slots can't say
  // which those are, since they may have been lent again. They're kept here, and not in a field of
  // the loan, so that they take no room in other loans.
  returned: Map<LoanNumber, List<Size>>,
  next_number: LoanNumber,

  // How many comparisons `first_shared` makes. It's wide enough for any sum of the loans' sizes.
  pub readonly comparison_count: i128,
}
  claim every number, loan in @loans { number < @next_number and loan.out_count > 0 }
  claim every _, loan in @loans {
    every position: Int {
      if loan.out.has(position) { loan.positions.list().has(position) }
    }
  }
  claim every number, returned in @returned {
    @loans.get(number) is some(loan)
      and loan.positions.is_listed()
      and every position in returned { not loan.out.has(position) }
  }
  claim @comparison_count == @loans.values().sum(loan => loan.positions.comparison_count())

pub fn Ledger.new() -> Ledger {
  claim result.is_valid() and result.out_count() == 0

  Ledger { loans: Map(), returned: Map(), next_number: 0, comparison_count: 0 }
}

pub fn Ledger.loan_count(self) -> Size { @loans.size }

pub fn Ledger.open(edit self, positions: Positions) -> LoanNumber {
  claim @out_count() == (old self).out_count() + positions.list().size
  claim if (old self).is_valid() { @is_valid() }
  claim every position in positions.list() { @awaits(result, position) }
  claim every number: LoanNumber, position: Int {
    if (old self).awaits(number, position) { @awaits(number, position) }
  }

  proof sum_bounds(@loans.values(), loan => loan.positions.comparison_count(), 0, 1 << 56)
  number = @next_number
  @next_number = number.checked_add(1) else too_many_loans()
  if positions.size() == 0 { return number }
  @comparison_count += positions.comparison_count()
  @loans[number] = Loan {
    positions,
    out_count: positions.size(),
    out: proof_only(SpecSet.of(positions.list())),
  }

  number
}

// This is a function so that proved.stet can allow this one panic, and no other.
pub fn too_many_loans() -> never { panic("an array has made more loans than an Int can count") }

// Records that a piece's positions are back.
pub fn Ledger.settle(edit self, take origins: Origins) {
  spec places = (old origins).list()
  spec was_awaited = (old self).is_valid()
    and has_no_repeats(places)
    and every index, place in places { (old self).awaits((old origins).loan_at(index), place) }
  claim if was_awaited { @is_valid() }
  claim @out_count() == (old self).out_count() - places.size
  claim if was_awaited {
    every other: LoanNumber, position: Int {
      if (old self).awaits(other, position) and not places.has(position) {
        @awaits(other, position)
      }
    }
  }

  match origins.into_form() {
    :strided(number, stride) => @settle_loan(number, Positions.strided(stride))
    :blocked(number, blocks) => @settle_loan(number, Positions.blocked(blocks))
    :listed(number, list) => @settle_loan(number, Positions.listed(list))
    :joined(joined) => for index, origin in joined {
      invariant if was_awaited {
        @is_valid() and every other: LoanNumber, position: Int {
          if (old self).awaits(other, position) and not places[..index].has(position) {
            @awaits(other, position)
          }
        }
      }

      // The earlier rounds settled other positions, so this one is still out.
      prove if was_awaited { @awaits(origin.loan, places[index]) }
      @settle_loan(origin.loan, Positions.listed([origin.position]))
    }
  }
}

// Records that some of a loan's positions are back, and closes the loan if they're its last.
fn Ledger.settle_loan(edit self, number: LoanNumber, positions: Positions) {
  spec was_awaited = (old self).can_settle(number, positions)
  claim if was_awaited { @is_valid() }
  claim @out_count() == (old self).out_count() - positions.list().size
  claim every position in positions.list() { not @awaits(number, position) }
  claim if was_awaited {
    every other: LoanNumber, position: Int {
      if (old self).awaits(other, position) and not positions.list().has(position) {
        @awaits(other, position)
      }
    }
  }

  if positions.size() == 0 { return }
  prove if was_awaited { @awaits(number, positions.list()[0]) and @loans.has(number) }
  edit loan = @loans.get(number) else panic("a piece's loan is open")
  proof removal_size(loan.out, positions.list())
  prove if was_awaited { loan.out_count >= positions.list().size }
  left = Size.of(loan.out_count - positions.size()) else panic("a position returns once")
  prove if was_awaited and left == 0 {
    every position: Int {
      not loan.out.difference(SpecSet.of(positions.list())).has(position)
    }
  }

  if left == 0 { return @close(number) }
  if loan.positions.is_listed() { return @settle_listed(number, positions) }
  loan.out_count = left
  loan.out = proof_only(loan.out.difference(SpecSet.of(positions.list())))
  prove if was_awaited { loan.is_valid((old self).returned_to(number)) }
}

fn Ledger.close(edit self, number: LoanNumber) {
  proved require @loans.has(number)
  claim never panics
  claim if (old self).is_valid() { @is_valid() }
  claim @out_count() == (old self).out_count() - (old @loans)[number].out_count
  claim every other: LoanNumber, position: Int {
    @awaits(other, position) == (other != number and (old self).awaits(other, position))
  }

  proof sum_bounds(@loans.values(), loan => loan.positions.comparison_count(), 0, 1 << 56)
  loan = @loans.swap_remove(number) else never
  @comparison_count -= loan.positions.comparison_count()
  if loan.positions.is_listed() { _ = @returned.swap_remove(number) }
}

// Records that some of a list's positions are back, while others are still out.
fn Ledger.settle_listed(edit self, number: LoanNumber, positions: Positions) {
  proved require @loans.get(number) is some(open)
    and open.positions.has_list()
    and positions.list().size < open.out_count
  spec was_awaited = (old self).can_settle(number, positions)
  claim never panics
  claim if was_awaited { @is_valid() }
  claim @out_count() == (old self).out_count() - positions.list().size
  claim every other: LoanNumber, position: Int {
    @awaits(other, position)
      == ((old self).awaits(other, position)
        and not (other == number and positions.list().has(position)))
  }

  proof sum_bounds(@loans.values(), loan => loan.positions.comparison_count(), 0, 1 << 56)
  edit loan = @loans[number]
  proof removal_size(loan.out, positions.list())
  loan.out_count -= positions.size()
  loan.out = proof_only(loan.out.difference(SpecSet.of(positions.list())))
  edit returned = @returned.get_or_insert(number, [])
  positions.push_to(edit returned)
  prove every position: Size {
    returned.has(position)
      == ((old self).returned_to(number).has(position) or positions.list().has(position))
  }

  prove if was_awaited {
    every position in loan.positions.list() { loan.out.has(position) != returned.has(position) }
  }

  // Trimming visits the whole list, so it waits until most of that is back.
  if returned.size > loan.out_count {
    trimmed = loan.positions.without(returned.take())
    prove if was_awaited { trimmed.size() == loan.out_count } by {
      prove SpecSet.of(trimmed.list()) == loan.out
    }

    @comparison_count -= loan.positions.size() - trimmed.size()
    loan.positions = trimmed
  }

  prove if was_awaited { loan.is_valid(returned) }

  prove every other: LoanNumber {
    other == number
      or (identical(@loans.get(other), (old @loans).get(other))
        and @returned_to(other) == (old self).returned_to(other))
  }

  prove if was_awaited { @loans[number].is_valid(@returned_to(number)) }
}

// Returns the lowest position that some blocks share with any open loan.
pub fn Ledger.first_shared(self, blocks: Blocks) -> Size? {
  claim if result is some(first) { blocks.has(first) }
  claim every position: Int {
    if blocks.has(position) and @covers(position) { result is some(first) and first <= position }
  }

  var lowest: Size? = none
  for _, loan in @loans {
    invariant every number: LoanNumber, position: Int {
      if blocks.has(position) and @awaits(number, position) and not _rest.has(number) {
        lowest is some(first) and first <= position
      }
    }

    shared = loan.positions.first_shared(blocks) else continue
    lowest = min(shared, lowest else shared)
  }

  lowest
}

// Whether each loan is valid.
pub spec fn Ledger.is_valid(self) -> Bool {
  every number, loan in @loans { loan.is_valid(@returned_to(number)) }
}

// Whether a loan's count is right. If it's a list, at least half of that has to be out, and the
// rest returned.
spec fn Loan.is_valid(self, returned: [Int]) -> Bool {
  opaque

  @out_count == @out.size()
    and if @positions.is_listed() {
      @out_count + returned.size == @positions.size() <= 2 * @out_count
        and every position in @positions.list() { @out.has(position) or returned.has(position) }
    }
}

spec fn Ledger.returned_to(self, number: LoanNumber) -> [Int] {
  if @returned.get(number) is some(returned) { returned } else { [] }
}

pub spec fn Ledger.out_count(self) -> Int { @loans.values().sum(loan => loan.out_count) }

// How many positions the ledger lists, for all of its loans together.
pub spec fn Ledger.listed_count(self) -> Int {
  @loans.entry_list().sum(entry => @listed_for(entry.key, entry.value))
}

spec fn Ledger.listed_for(self, number: LoanNumber, loan: Loan) -> Int {
  @returned_to(number).size + if loan.positions.is_listed() { loan.positions.size() } else { 0 }
}

// Whether a position is out under this loan.
pub spec fn Ledger.awaits(self, number: LoanNumber, position: Int) -> Bool {
  @loans.get(number) is some(loan) and loan.out.has(position)
}

// Whether the ledger is valid, and all of these positions are out under this loan.
spec fn Ledger.can_settle(self, number: LoanNumber, positions: Positions) -> Bool {
  opaque

  @is_valid() and every position in positions.list() { @awaits(number, position) }
}

// Whether a position is out under any loan.
pub spec fn Ledger.covers(self, position: Int) -> Bool {
  any number: LoanNumber { @awaits(number, position) }
}

// Removing some of a set's members makes it smaller by their number.
proof fn removal_size(set: SpecSet<Int>, list: [Int]) {
  require has_no_repeats(list), every position in list { 0 <= position <= 1 << 56 }
  claim if every position in list { set.has(position) } {
    set.difference(SpecSet.of(list)).size() == set.size() - list.size
  }

  if list.last() is some(last) and every position in list { set.has(position) } {
    earlier = list[..list.size - 1]
    removal_size(set, earlier)
    prove set.difference(SpecSet.of(list)) == set.difference(SpecSet.of(earlier)).without(last)
  }
}

// What the ledger lists is in proportion to what's out.
pub proof fn lists_little(ledger: Ledger) {
  claim if ledger.is_valid() { ledger.listed_count() <= 3 * ledger.out_count() }

  if ledger.is_valid() {
    sum_le(
      ledger.loans.entry_list(),
      entry => ledger.listed_for(entry.key, entry.value),
      entry => 3 * entry.value.out_count,
    )
  }
}

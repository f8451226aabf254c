// Lemmas for counting what a loan has out.

part of loan

// A list has as many positions out as it has left when those that are back are taken away.
proof fn counts_the_rest(loan: ListedLoan) {
  claim if loan.is_counted_right() { loan.out().size() == loan.list().size - loan.back().size }

  if loan.returned is some(returned) { removal_size(SpecSet.of(loan.list()), returned.value) }
}

// No more places can be out under a loan than its count, and if there are as many, that's all.
pub proof fn counts_what_is_out(loan: Loan, places: [Int]) {
  require every place in places { 0 <= place <= 1 << 56 }
  claim if loan.can_settle(places) {
    places.size <= loan.counted() and every position: Int {
      if loan.awaits(position) and not places.has(position) { places.size < loan.counted() }
    }
  }

  match loan {
    :spaced(spaced) => removal_size(spaced.out, places)
    :listed(listed) => {
      counts_the_rest(listed)
      removal_size(listed.out(), places)
    }
  }
}

// Removing some of a set's members makes it smaller by their number.
proof fn removal_size(set: SpecSet<Int>, list: [Int]) {
  require every position in list { 0 <= position <= 1 << 56 }
  claim if has_no_repeats(list) and every position in list { set.has(position) } {
    set.difference(SpecSet.of(list)).size() == set.size() - list.size
  }

  if list.last() is some(last)
      and has_no_repeats(list)
      and every position in list { set.has(position) } {
    earlier = list[..list.size - 1]
    removal_size(set, earlier)
    prove set.difference(SpecSet.of(list)) == set.difference(SpecSet.of(earlier)).without(last)
  }
}

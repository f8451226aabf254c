// The positions that a piece's items came from.

import ./blocks { Blocks, lists_its_runs }
import ./ledger { LoanNumber }
import ./stride { Stride }

must only panic explicitly

// Positions in some order, with none twice. For joined ones, that rests on no two pieces having the
// same position, which proved.stet shows. Only those, and a list, take room for each position.
pub type Positions { form: Form }
  claim @form is :joined(_) or has_no_repeats(@form.list())
  claim every position in @form.list() { 0 <= position <= 1 << 56 }

// A stride is blocks of width 1, but has a form of its own, for two reasons. Finding its position
// at an index takes no division. And any evenly spaced part of it is a stride too, so it can be
// dealt or split without listing its positions.
//
// Joined positions can be of several loans. Those are kept here, and not in a field of the piece,
// so that they take no room in a piece that was never joined.
type Form = strided(Stride) | blocked(Blocks) | listed(List<Size>) | joined(List<Origin>)

// A position, and the loan that it's out under.
type Origin { position: Size, loan: LoanNumber }

pub fn Positions.strided(stride: Stride) -> Positions {
  claim result.list() == stride.list() and result.form == :strided(stride)

  Positions { form: :strided(stride) }
}

pub fn Positions.blocked(blocks: Blocks) -> Positions {
  claim result.list() == blocks.list()

  Positions { form: :blocked(blocks) }
}

pub fn Positions.listed(take list: List<Size>) -> Positions {
  proved require has_no_repeats(list)
  claim result.list() == old list

  prove every position in list { 0 <= position <= 1 << 56 }
  Positions { form: :listed(list) }
}

pub fn Positions.size(self) -> Size {
  claim result == @list().size

  match @form {
    :strided(stride) => stride.size
    :blocked(blocks) => blocks.size
    :listed(list) => list.size
    :joined(origins) => origins.size
  }
}

pub fn Positions.at(self, index: Int) -> Size {
  require 0 <= index < @size()
  claim result == @list()[index]

  match @form {
    :strided(stride) => stride.at(index)
    :blocked(blocks) => blocks.at(index)
    :listed(list) => list[index]
    :joined(origins) => origins[index].position
  }
}

// Returns the positions that are at these indexes.
pub fn Positions.pick(self, indexes: Positions) -> Positions {
  proved require every index in indexes.list() { index < @list().size }
  proved require has_no_repeats(indexes.list())
  claim result.list().size == indexes.list().size
  claim every i, index in indexes.list() { result.list()[i] == @list()[index] }
  claim every loan: LoanNumber {
    every i, index in indexes.list() { result.loan_at(i, loan) == @loan_at(index, loan) }
  }

  if @form is :strided(stride) and indexes.form is :strided(spaced) {
    return Positions.strided(stride.pick(spaced))
  }

  // Blocks of a range are blocks too.
  if @form is :strided(range) and range.step == 1 and indexes.form is :blocked(blocks) {
    if blocks.size > 0 { return Positions.blocked(blocks.shifted(range.start)) }
  }

  if @form is :joined(origins) {
    return Positions { form: :joined(List.filled_by(indexes.size(), i => origins[indexes.at(i)])) }
  }

  Positions.listed(List.filled_by(indexes.size(), i => @at(indexes.at(i))))
}

// Removes and returns the positions from this index on.
pub fn Positions.split_off(edit self, index: Size) -> Positions {
  require index <= @size()
  claim @list() == (old self).list()[..index] and result.list() == (old self).list()[index..]
  claim every loan: LoanNumber {
    (every i in 0..index { @loan_at(i, loan) == (old self).loan_at(i, loan) })
      and every i in 0..result.list().size {
        result.loan_at(i, loan) == (old self).loan_at(index + i, loan)
      }
  }

  match edit @form {
    :strided(stride) => {
      tail = stride.pick(Stride(index, stride.size))
      stride = stride.pick(Stride(0, index))
      Positions.strided(tail)
    }
    :blocked(blocks) => {
      // The tail may begin partway through a run, so it's listed.
      tail = List.filled_by(blocks.size - index, i => blocks.at(index + i))
      blocks.truncate(index)
      Positions.listed(tail)
    }
    :listed(list) => Positions.listed(list.split_off(index))
    :joined(origins) => Positions { form: :joined(origins.split_off(index)) }
  }
}

// Adds these positions to the end of a list.
pub fn Positions.push_to(self, edit list: List<Size>) {
  claim list == old list + @list()

  for index in 0..@size() { list.push(@at(index)) }
}

// Returns these positions apart from some, as a list with no spare room.
pub fn Positions.without(self, removed: [Size]) -> Positions {
  proved require has_no_repeats(@list())
  claim result.is_listed() and has_no_repeats(result.list())
  claim every position: Int {
    result.list().has(position) == (@list().has(position) and not removed.has(position))
  }

  // A flag for each position in between is much quicker than a Set, unless they're far apart.
  if removed.min() is some(lowest) and removed.max() is some(highest) {
    if highest - lowest < 32 * removed.size {
      var is_removed = List.filled(highest - lowest + 1, false)
      for index, position in removed {
        invariant every other in lowest..=highest {
          is_removed[other - lowest] == removed[..index].has(other)
        }

        is_removed[position - lowest] = true
      }

      return @filter(
        position => not (lowest <= position <= highest and is_removed[position - lowest])
      )
    }
  }

  scattered = Set.of(removed)
  @filter(position => not scattered.has(position))
}

fn Positions.filter(self, is_kept: pure fn(Size) -> Bool) -> Positions {
  proved require has_no_repeats(@list())
  claim result.is_listed() and has_no_repeats(result.list())
  claim every position: Size {
    result.list().has(position) == (@list().has(position) and is_kept(position))
  }

  var kept = List<Size>()
  for index in 0..@size() {
    invariant has_no_repeats(kept) and every position: Size {
      kept.has(position) == (@list()[..index].has(position) and is_kept(position))
    }

    position = @at(index)
    if is_kept(position) { kept.push(position) }
  }

  kept.shrink_to_fit()
  Positions.listed(kept)
}

// Adds the other positions after these, in a list that has room for `room` in all. Each side comes
// with the loan that it's of, unless it's joined already.
pub fn Positions.join(
  edit self,
  loan: LoanNumber,
  other: Positions,
  other_loan: LoanNumber,
  room: Size,
) {
  spec first_size = (old self).list().size
  claim @list() == (old self).list() + other.list()
  claim every i in 0..first_size { @loan_at(i, loan) == (old self).loan_at(i, loan) }
  claim every i in 0..other.list().size {
    @loan_at(first_size + i, loan) == other.loan_at(i, other_loan)
  }

  if @form is not :joined(_) {
    var origins = List<Origin>()
    origins.reserve_exact(room)
    @push_origins(loan, edit origins)
    @form = :joined(origins)
  }

  :joined(origins) = edit @form else never
  origins.reserve_exact(room - origins.size)
  other.push_origins(other_loan, edit origins)
}

fn Positions.push_origins(self, loan: LoanNumber, edit origins: List<Origin>) {
  claim origins.size == old origins.size + @list().size
    and origins[..old origins.size] == old origins
  claim every i, position in @list() {
    origin = origins[old origins.size + i]
    origin.position == position and origin.loan == @loan_at(i, loan)
  }

  if @form is :joined(own) { return origins.extend(own) }
  for index in 0..@size() { origins.push(Origin { position: @at(index), loan }) }
}

// Frees the room of any positions that have been split off.
pub fn Positions.shrink_to_fit(edit self) {
  claim identical(self, old self)

  if edit @form is :listed(list) { list.shrink_to_fit() }
  if edit @form is :joined(origins) { origins.shrink_to_fit() }
}

// Returns the lowest of these positions that some blocks have, without visiting the blocks' own.
pub fn Positions.first_shared(self, other: Blocks) -> Size? {
  claim if result is some(first) { @list().has(first) and other.has(first) }
  claim every position in @list() {
    if other.has(position) { result is some(first) and first <= position }
  }

  match @form {
    :strided(stride) => {
      proof lists_its_runs(Blocks.of(stride))
      Blocks.of(stride).first_shared(other)
    }
    :blocked(blocks) => {
      proof lists_its_runs(blocks)
      blocks.first_shared(other)
    }
    :listed(list) => list.filter(position => other.index_of(position) is not none).min()
    :joined(origins) => origins
      .map(origin => origin.position)
      .filter(position => other.index_of(position) is not none)
      .min()
  }
}

// Returns how many comparisons `first_shared` makes.
pub fn Positions.comparison_count(self) -> Size {
  if @is_listed() { @size() } else { 1 }
}

// Returns the positions as blocks, of which a stride is one kind, unless they're kept as a list.
pub fn Positions.as_blocks(self) -> Blocks? {
  claim if result is some(blocks) { @list() == blocks.list() }

  match @form {
    :strided(stride) => Blocks.of(stride)
    :blocked(blocks) => blocks
    :listed(_) | :joined(_) => none
  }
}

// Whether the positions take room for each one.
pub fn Positions.is_listed(self) -> Bool { @form is :listed(_) | :joined(_) }

pub fn Positions.is_joined(self) -> Bool { @form is :joined(_) }

// Returns the loan that the position at an index is out under, in a piece that has this loan.
pub fn Positions.loan_at(self, index: Int, loan: LoanNumber) -> LoanNumber {
  require 0 <= index < @size()

  if @form is :joined(origins) { origins[index].loan } else { loan }
}

// This is `is_listed`, for a `proved require`. If one calls ordinary code, a user's release fails.
pub spec fn Positions.has_list(self) -> Bool { @form is :listed(_) | :joined(_) }

pub spec fn Positions.list(self) -> [Int] { @form.list() }

spec fn Form.list(self) -> [Int] {
  match self {
    :strided(stride) => stride.list()
    :blocked(blocks) => blocks.list()
    :listed(list) => list
    :joined(origins) => origins.map(origin => Int(origin.position))
  }
}

pub spec fn has_no_repeats(list: [Int]) -> Bool {
  every j in 0..list.size {
    every i in 0..j { list[i] != list[j] }
  }
}

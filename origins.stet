// Where each of a piece's items came from: its position, and the loan that it's out under.

import ./blocks { Blocks }
import ./positions { Positions, has_no_repeats }
import ./stride { Stride }

must only panic explicitly

// Names one of an array's loans.
pub type LoanNumber = Int

// No position is here twice. For joined origins, that rests on no two pieces having the same
// position, which proved.stet shows.
pub type Origins { form: Form }
  claim @form is :joined(_) or has_no_repeats(@form.list())
  claim every position in @form.list() { 0 <= position <= 1 << 56 }

// Only a joined piece can be of several loans, so only it takes room for a loan at each index. The
// other cases repeat the forms of Positions. One case that held a Positions would need a second
// tag, and make every piece 8 bytes larger.
type Form =
  | strided(LoanNumber, Stride)
  | blocked(LoanNumber, Blocks)
  | listed(LoanNumber, List<Size>)
  | joined(List<Origin>)

type Origin { position: Size, loan: LoanNumber }

// Returns the origins of positions that are all out under one loan.
pub fn Origins.new(loan: LoanNumber, take positions: Positions) -> Origins {
  claim result.list() == (old positions).list()
  claim every index in 0..result.size() { result.loan_at(index) == loan }

  form: Form = match positions.into_form() {
    :strided(stride) => :strided(loan, stride)
    :blocked(blocks) => :blocked(loan, blocks)
    :listed(list) => :listed(loan, list)
  }

  Origins { form }
}

pub fn Origins.size(self) -> Size {
  claim result == @list().size

  match @form {
    :strided(_, stride) => stride.size
    :blocked(_, blocks) => blocks.size
    :listed(_, list) => list.size
    :joined(origins) => origins.size
  }
}

pub fn Origins.position_at(self, index: Int) -> Size {
  proved require 0 <= index < @list().size
  claim result == @list()[index]

  match @form {
    :strided(_, stride) => stride.at(index)
    :blocked(_, blocks) => blocks.at(index)
    :listed(_, list) => list[index]
    :joined(origins) => origins[index].position
  }
}

// Returns the loan at an index, and the end of a stretch from there that's all of that loan. The
// stretch is the rest of the piece, or just one index if the piece is joined.
pub fn Origins.stretch_from(self, start: Size) -> (LoanNumber, Size) {
  proved require start < @list().size
  claim start < result.1 <= @size()
  claim every index in start..result.1 { @loan_at(index) == result.0 }

  match @form {
    :strided(loan, _) | :blocked(loan, _) | :listed(loan, _) => (loan, @size())
    :joined(origins) => (origins[start].loan, start + 1)
  }
}

// Adds the positions from index `start` up to `end` to a list.
pub fn Origins.push_positions(self, start: Size, end: Size, edit list: List<Size>) {
  proved require start <= end <= @list().size
  claim list == old list + @list()[start..end]

  for index in start..end { list.push(@position_at(index)) }
}

// Returns the origins that are at these indexes.
pub fn Origins.pick(self, indexes: Positions) -> Origins {
  proved require every index in indexes.list() { index < @list().size }
  claim result.list().size == indexes.list().size
  claim every i, index in indexes.list() { result.list()[i] == @list()[index] }
  claim every i, index in indexes.list() { result.loan_at(i) == @loan_at(index) }

  form: Form = match @form {
    :strided(loan, stride) if indexes.form is :strided(spaced) =>
      :strided(loan, stride.pick(spaced))

    // Blocks of a range are blocks too.
    :strided(loan, range)
      if range.step == 1 and indexes.form is :blocked(blocks) and blocks.size > 0 =>
        :blocked(loan, blocks.shifted(range.start))
    :strided(loan, _) | :blocked(loan, _) | :listed(loan, _) =>
      :listed(loan, List.filled_by(indexes.size(), i => @position_at(indexes.at(i))))
    :joined(origins) => :joined(List.filled_by(indexes.size(), i => origins[indexes.at(i)]))
  }

  Origins { form }
}

// Removes and returns the origins from this index on.
pub fn Origins.split_off(edit self, index: Size) -> Origins {
  require index <= @size()
  claim @list() == (old self).list()[..index] and result.list() == (old self).list()[index..]
  claim every i in 0..index { @loan_at(i) == (old self).loan_at(i) }
  claim every i in 0..result.list().size { result.loan_at(i) == (old self).loan_at(index + i) }

  form: Form = match edit @form {
    :strided(loan, stride) => {
      tail = stride.pick(Stride(index, stride.size))
      stride = stride.pick(Stride(0, index))
      :strided(loan, tail)
    }
    :blocked(loan, blocks) => {
      // The tail may begin partway through a run, so it's listed.
      tail = List.filled_by(blocks.size - index, i => blocks.at(index + i))
      blocks.truncate(index)
      :listed(loan, tail)
    }
    :listed(loan, list) => :listed(loan, list.split_off(index))
    :joined(origins) => :joined(origins.split_off(index))
  }

  Origins { form }
}

// Adds the other origins after these, in a list that has room for `room` in all.
pub fn Origins.join(edit self, other: Origins, room: Size) {
  spec first_size = (old self).list().size
  claim @list() == (old self).list() + other.list()
  claim every i in 0..first_size { @loan_at(i) == (old self).loan_at(i) }
  claim every i in 0..other.list().size { @loan_at(first_size + i) == other.loan_at(i) }

  if @form is not :joined(_) {
    var origins = List<Origin>()
    origins.reserve_exact(room)
    @push_to(edit origins)
    @form = :joined(origins)
  }

  :joined(origins) = edit @form else never
  origins.reserve_exact(room - origins.size)
  other.push_to(edit origins)
}

fn Origins.push_to(self, edit origins: List<Origin>) {
  claim origins.size == old origins.size + @list().size
    and origins[..old origins.size] == old origins
  claim every i, position in @list() {
    origin = origins[old origins.size + i]
    origin.position == position and origin.loan == @loan_at(i)
  }

  match @form {
    :strided(loan, _) | :blocked(loan, _) | :listed(loan, _) => for index in 0..@size() {
      origins.push(Origin { position: @position_at(index), loan })
    }
    :joined(own) => origins.extend(own)
  }
}

// Frees the room of any origins that have been split off.
pub fn Origins.shrink_to_fit(edit self) {
  claim identical(self, old self)

  if edit @form is :listed(_, list) { list.shrink_to_fit() }
  if edit @form is :joined(origins) { origins.shrink_to_fit() }
}

// The positions in order.
pub spec fn Origins.list(self) -> [Int] { @form.list() }

// The loan that the position at an index is out under.
pub spec fn Origins.loan_at(self, index: Int) -> LoanNumber {
  require 0 <= index < @list().size

  match @form {
    :strided(loan, _) | :blocked(loan, _) | :listed(loan, _) => loan
    :joined(origins) => origins[index].loan
  }
}

spec fn Form.list(self) -> [Int] {
  match self {
    :strided(_, stride) => stride.list()
    :blocked(_, blocks) => blocks.list()
    :listed(_, list) => list
    :joined(origins) => origins.map(origin => Int(origin.position))
  }
}

// The positions that a selection stands for, or the indexes that are taken from a piece.

import ./blocks { Blocks }
import ./stride { Stride }

must only panic explicitly

// Positions in some order, with none twice. Only a list takes room for each one.
pub type Positions { pub readonly form: Form }
  claim has_no_repeats(@form.list())
  claim every position in @form.list() { 0 <= position <= 1 << 56 }

// A stride is blocks of width 1, but has a form of its own, for two reasons. Finding its position
// at an index takes no division. And any evenly spaced part of it is a stride too, so it can be
// dealt or split without listing its positions.
pub type Form = strided(Stride) | blocked(Blocks) | listed(List<Size>)

pub fn Positions.strided(stride: Stride) -> Positions {
  claim result.list() == stride.list() and result.form == :strided(stride)

  Positions { form: :strided(stride) }
}

pub fn Positions.blocked(blocks: Blocks) -> Positions {
  claim result.list() == blocks.list()

  Positions { form: :blocked(blocks) }
}

pub fn Positions.listed(take list: List<Size>) -> Positions {
  proved require has_no_repeats(list)
  claim result.list() == old list

  prove every position in list { 0 <= position <= 1 << 56 }
  Positions { form: :listed(list) }
}

pub fn Positions.into_form(take self) -> Form { take @form }

pub fn Positions.size(self) -> Size {
  claim result == @list().size

  match @form {
    :strided(stride) => stride.size
    :blocked(blocks) => blocks.size
    :listed(list) => list.size
  }
}

pub fn Positions.at(self, index: Int) -> Size {
  require 0 <= index < @size()
  claim result == @list()[index]

  match @form {
    :strided(stride) => stride.at(index)
    :blocked(blocks) => blocks.at(index)
    :listed(list) => list[index]
  }
}

// Returns the positions as blocks, of which a stride is one kind, unless they're kept as a list.
pub fn Positions.as_blocks(self) -> Blocks? {
  claim if result is some(blocks) { @list() == blocks.list() } else { @has_list() }

  match @form {
    :strided(stride) => Blocks.of(stride)
    :blocked(blocks) => blocks
    :listed(_) => none
  }
}

// Returns a copy of the list that the positions are kept as.
pub fn Positions.to_list(self) -> List<Size> {
  proved require @has_list()
  claim result == @list()

  :listed(list) = @form else never
  list
}

// This is a spec function, since a user's release fails if a `proved require` calls ordinary code.
pub spec fn Positions.has_list(self) -> Bool { @form is :listed(_) }

pub spec fn Positions.list(self) -> [Int] { @form.list() }

spec fn Form.list(self) -> [Int] {
  match self {
    :strided(stride) => stride.list()
    :blocked(blocks) => blocks.list()
    :listed(list) => list
  }
}

pub spec fn has_no_repeats(list: [Int]) -> Bool {
  every j in 0..list.size {
    every i in 0..j { list[i] != list[j] }
  }
}

// The positions that a selection stands for, or the indexes that are taken from a piece.

import ./blocks { Blocks, lists_its_runs }
import ./stride { Stride }

must only panic explicitly

// Positions in some order, with none twice. Only a list takes room for each one.
pub type Positions { pub readonly form: Form }
  claim has_no_repeats(@form.list())
  claim every position in @form.list() { 0 <= position <= 1 << 56 }

// A stride is blocks of width 1, but has a form of its own, for two reasons. Finding its position
// at an index takes no division. And any evenly spaced part of it is a stride too, so it can be
// dealt or split without listing its positions.
pub type Form = strided(Stride) | blocked(Blocks) | listed(List<Size>)

pub fn Positions.strided(stride: Stride) -> Positions {
  claim result.list() == stride.list() and result.form == :strided(stride)

  Positions { form: :strided(stride) }
}

pub fn Positions.blocked(blocks: Blocks) -> Positions {
  claim result.list() == blocks.list()

  Positions { form: :blocked(blocks) }
}

pub fn Positions.listed(take list: List<Size>) -> Positions {
  proved require has_no_repeats(list)
  claim result.list() == old list

  prove every position in list { 0 <= position <= 1 << 56 }
  Positions { form: :listed(list) }
}

pub fn Positions.into_form(take self) -> Form { take @form }

pub fn Positions.size(self) -> Size {
  claim result == @list().size

  match @form {
    :strided(stride) => stride.size
    :blocked(blocks) => blocks.size
    :listed(list) => list.size
  }
}

pub fn Positions.at(self, index: Int) -> Size {
  require 0 <= index < @size()
  claim result == @list()[index]

  match @form {
    :strided(stride) => stride.at(index)
    :blocked(blocks) => blocks.at(index)
    :listed(list) => list[index]
  }
}

// Adds these positions to the end of a list.
pub fn Positions.push_to(self, edit list: List<Size>) {
  claim list == old list + @list()

  for index in 0..@size() { list.push(@at(index)) }
}

// Returns these positions apart from some, as a list with no spare room.
pub fn Positions.without(self, removed: [Size]) -> Positions {
  claim result.is_listed()
  claim every position: Int {
    result.list().has(position) == (@list().has(position) and not removed.has(position))
  }

  // A flag for each position in between is much quicker than a Set, unless they're far apart.
  if removed.min() is some(lowest) and removed.max() is some(highest) {
    if highest - lowest < 32 * removed.size {
      var is_removed = List.filled(highest - lowest + 1, false)
      for index, position in removed {
        invariant every other in lowest..=highest {
          is_removed[other - lowest] == removed[..index].has(other)
        }

        is_removed[position - lowest] = true
      }

      return @filter(
        position => not (lowest <= position <= highest and is_removed[position - lowest])
      )
    }
  }

  scattered = Set.of(removed)
  @filter(position => not scattered.has(position))
}

fn Positions.filter(self, is_kept: pure fn(Size) -> Bool) -> Positions {
  claim result.is_listed()
  claim every position: Size {
    result.list().has(position) == (@list().has(position) and is_kept(position))
  }

  var kept = List<Size>()
  for index in 0..@size() {
    invariant has_no_repeats(kept) and every position: Size {
      kept.has(position) == (@list()[..index].has(position) and is_kept(position))
    }

    position = @at(index)
    if is_kept(position) { kept.push(position) }
  }

  kept.shrink_to_fit()
  Positions.listed(kept)
}

// Returns the lowest of these positions that some blocks have, without visiting the blocks' own.
pub fn Positions.first_shared(self, other: Blocks) -> Size? {
  claim if result is some(first) { @list().has(first) and other.has(first) }
  claim every position in @list() {
    if other.has(position) { result is some(first) and first <= position }
  }

  match @form {
    :strided(stride) => {
      proof lists_its_runs(Blocks.of(stride))
      Blocks.of(stride).first_shared(other)
    }
    :blocked(blocks) => {
      proof lists_its_runs(blocks)
      blocks.first_shared(other)
    }
    :listed(list) => list.filter(position => other.index_of(position) is not none).min()
  }
}

// Returns how many comparisons `first_shared` makes.
pub fn Positions.comparison_count(self) -> Size {
  if @is_listed() { @size() } else { 1 }
}

// Returns the positions as blocks, of which a stride is one kind, unless they're kept as a list.
pub fn Positions.as_blocks(self) -> Blocks? {
  claim if result is some(blocks) { @list() == blocks.list() }

  match @form {
    :strided(stride) => Blocks.of(stride)
    :blocked(blocks) => blocks
    :listed(_) => none
  }
}

pub fn Positions.is_listed(self) -> Bool { @form is :listed(_) }

// This is `is_listed`, for a `proved require`. If one calls ordinary code, a user's release fails.
pub spec fn Positions.has_list(self) -> Bool { @form is :listed(_) }

pub spec fn Positions.list(self) -> [Int] { @form.list() }

spec fn Form.list(self) -> [Int] {
  match self {
    :strided(stride) => stride.list()
    :blocked(blocks) => blocks.list()
    :listed(list) => list
  }
}

pub spec fn has_no_repeats(list: [Int]) -> Bool {
  every j in 0..list.size {
    every i in 0..j { list[i] != list[j] }
  }
}

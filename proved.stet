// Laws about an array together with all of its pieces. They hold after any series of the methods
// below, each of which makes one real call. The package's users can't import this file.

import ./ledger
import ./lending { LendingArray, Piece, Refusal, Selection }

// An array, every piece that it has out, and the item that belongs at each position.
pub type Circulation { array: LendingArray<Int>, pieces: List<Piece<Int>>, original: List<Int> }
  // No position is in two pieces.
  claim every j, later in @pieces {
    every i in 0..j { @pieces[i].is_apart_from(later) }
  }
  // A position is out exactly when a piece has it.
  claim @array.is_valid() and every piece in @pieces { @array.awaits(piece) }
  claim every position in 0..@array.size() {
    if @array.is_out(position) {
      any piece in @pieces { piece.places().has(position) }
    }
  }
  // Each item is at its own position, whether that's in the array or in a piece.
  claim @original.size == @array.size()
  claim every position, item in @original {
    @array.is_out(position) or @array.get(position) == item
  }
  claim every piece in @pieces {
    every index, place in piece.places() { @original.get(place) == piece.contents[index] }
  }
  claim every method { @original == old @original }

pub fn Circulation.new(original: [Int]) -> Circulation {
  claim result.original == original

  Circulation { array: LendingArray(copy original), pieces: [], original }
}

// A selection is lent unless it's malformed or a piece has one of its positions.
pub fn Circulation.lend(edit self, selection: Selection) fails Refusal {
  // Opening a loan panics if the loans outgrow a Map or their counter.
  claim never panics except ["deep recursion", ledger.Ledger.open]

  spec size = old @original.size
  claim succeeds
    == (selection.fits(size) and every piece in old @pieces {
      every place in piece.places() { not selection.has(place, size) }
    })

  claim if fails :already_out(shared) {
    selection.has(shared, size) and any piece in @pieces { piece.places().has(shared) }
  }

  @pieces.push(@array.lend(selection))
}

// Any piece is accepted by its lender at any time.
pub fn Circulation.give_back(edit self, which: Size) {
  require which < @pieces.size
  claim never panics
  claim succeeds and identical(@pieces, (old @pieces).without(which))

  @array.give_back(@pieces.remove(which))
}

pub fn Circulation.split_off(edit self, which: Size, index: Size) {
  require which < @pieces.size, index <= @pieces[which].size()
  claim never panics

  @pieces.push(@pieces[which].split_off(index))
}

pub fn Circulation.extract(edit self, which: Size, selection: Selection) fails Refusal {
  require which < @pieces.size
  claim never panics

  @pieces.push(@pieces[which].extract(selection))
}

pub fn Circulation.deal(edit self, which: Size, count: Size) {
  require which < @pieces.size, count >= 1
  claim never panics

  whole = @pieces.remove(which)
  spec places = whole.places()
  spec first = @pieces.size
  @pieces.append(whole.deal(count))
  prove every index, place in places { @pieces[first + index % count].places().has(place) }
}

// The array is recovered exactly when no piece has an item, and then nothing is lost or misplaced.
pub fn Circulation.recover(take self) -> List<Int> {
  claim succeeds == every piece in old @pieces { piece.size() == 0 }
  claim if succeeds { result == old @original }
  claim never panics

  Circulation { array, .. } = take self
  array.recover()
}

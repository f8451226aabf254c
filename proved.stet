// Laws about an array together with all of its pieces. They hold after any series of the methods
// below, each of which makes one real call. The package's users can't import this file.

import ./grid { Grid }
import ./ledger
import ./lending { CutRefusal, LendingArray, Piece, Refusal, Selection, Tile }

// An array, every piece that it has out, and the item that was last written to each position.
pub type Circulation { array: LendingArray<Int>, pieces: List<Piece<Int>>, latest: List<Int> }
  // No position is in two pieces.
  claim every j, later in @pieces {
    every i in 0..j { @pieces[i].is_apart_from(later) }
  }
  // Nor is one twice in a piece.
  claim every piece in @pieces { piece.is_valid() }
  // A position is out exactly when a piece has it.
  claim @array.is_valid() and every piece in @pieces { @array.awaits(piece) }
  claim every position in 0..@array.size() {
    if @array.is_out(position) {
      any piece in @pieces { piece.places().has(position) }
    }
  }
  // What the array lists is in proportion to what's out, however much has come back.
  claim @array.listed_count() <= 3 * @array.out_count
  // Each item is at its own position, whether that's in the array or in a piece.
  claim @latest.size == @array.size()
  claim every position, item in @latest { @array.is_out(position) or @array.get(position) == item }
  claim every piece in @pieces {
    every index, place in piece.places() { @latest.get(place) == piece.items()[index] }
  }
  // Only a write changes what belongs at a position.
  claim every method except [write_in_piece, write_in_array] { @latest == old @latest }
  // Two arrays that start with different ids always have them.
  claim every method { @array.id == old @array.id }

pub fn Circulation.new(items: [Int]) -> Circulation {
  claim never panics
  claim result.latest == items

  Circulation { array: LendingArray(copy items), pieces: [], latest: items }
}

// A selection is lent unless it's malformed or a piece has one of its positions.
pub fn Circulation.lend(edit self, selection: Selection) fails Refusal {
  claim never panics except ["deep recursion", ledger.too_many_loans]
  claim terminates

  spec size = old @latest.size
  claim succeeds
    == (selection.fits(size) and every piece in old @pieces {
      every place in piece.places() { not selection.has(place, size) }
    })

  claim if fails :already_out(shared) {
    selection.has(shared, size) and any piece in @pieces { piece.places().has(shared) }
  }

  // That position is the first of the selection's that any piece has.
  claim if fails :already_out(shared) {
    selection.fits(size) and every piece in @pieces {
      every place in piece.places() { not selection.has_before(place, shared, size) }
    }
  }

  @pieces.push(@array.lend(selection))
}

// Asking first gives a refusal exactly when lending would.
pub fn Circulation.refusal(self, selection: Selection) -> Refusal? {
  claim never panics except ["deep recursion"]
  claim terminates
  claim (result is none) == @array.can_lend(selection)

  @array.refusal(selection)
}

// Any piece is accepted by its lender at any time.
pub fn Circulation.give_back(edit self, which: Size) {
  require which < @pieces.size
  claim never panics
  claim terminates
  claim succeeds and identical(@pieces, (old @pieces).without(which))

  @array.give_back(@pieces.remove(which))
}

// No other array accepts a piece, whatever either has out. The piece comes back as it was, and
// neither array changes. This returns whether it was accepted.
pub fn Circulation.give_back_foreign(edit self, which: Size, edit stranger: Circulation) -> Bool {
  require which < @pieces.size, stranger.array.id != @array.id
  claim never panics
  claim terminates
  claim not result and identical(self, old self) and identical(stranger, old stranger)

  stranger.array.give_back(@pieces.remove(which)) catch refused {
    @pieces.insert(which, refused.piece)
    return false
  }

  true
}

pub fn Circulation.split_off(edit self, which: Size, index: Size) {
  require which < @pieces.size, index <= @pieces[which].size()
  claim never panics
  claim terminates

  @pieces.push(@pieces[which].split_off(index))
}

pub fn Circulation.extract(edit self, which: Size, selection: Selection) fails Refusal {
  require which < @pieces.size
  claim never panics
  claim terminates

  @pieces.push(@pieces[which].extract(selection))
}

pub fn Circulation.deal(edit self, which: Size, count: Size) {
  require which < @pieces.size, count >= 1
  claim never panics
  claim terminates

  whole = @pieces.remove(which)
  spec places = whole.places()
  spec first = @pieces.size
  @pieces.append(whole.deal(count))
  prove every index, place in places { @pieces[first + index % count].places().has(place) }
}

pub fn Circulation.cut(edit self, which: Size, row_length: Int, height: Int, width: Int)
    fails CutRefusal {
  require which < @pieces.size
  claim never panics
  claim terminates

  spec places = @pieces[which].places()
  spec grid = Grid { size: @pieces[which].size(), row_length, height, width }
  spec first = @pieces.size
  tiles = @pieces[which].cut(row_length, height, width)
  @pieces.append(pieces_of(tiles))
  prove every index, place in places { @pieces[first + grid.tile_of(index)].places().has(place) }
}

fn pieces_of(take tiles: List<Tile<Int>>) -> List<Piece<Int>> {
  claim result.size == old tiles.size
  claim every number, tile in old tiles { identical(result[number], tile.piece) }

  var pieces = List<Piece<Int>>()
  for tile in take tiles { pieces.push(tile.piece) }
  pieces
}

// Any two of an array's pieces can be joined. `first` is counted once `second` has been removed.
pub fn Circulation.join(edit self, first: Size, second: Size) {
  require second < @pieces.size, first < @pieces.size - 1
  claim never panics
  claim terminates
  claim succeeds

  other = @pieces.remove(second)
  @pieces[first].join(other)
}

// A piece of another array is never joined, even if either is empty. It comes back as it was, and
// nothing else changes. This returns whether it was joined.
pub fn Circulation.join_foreign(
  edit self,
  first: Size,
  edit stranger: Circulation,
  second: Size,
) -> Bool {
  require first < @pieces.size, second < stranger.pieces.size, stranger.array.id != @array.id
  claim never panics
  claim terminates
  claim not result and identical(self, old self) and identical(stranger, old stranger)

  @pieces[first].join(stranger.pieces.remove(second)) catch refused {
    stranger.pieces.insert(second, refused.piece)
    return false
  }

  true
}

// A write to a piece's item is a write to that item's position, and to no other. Any edit through
// `items()`, such as a sort, comes to a series of these.
pub fn Circulation.write_in_piece(edit self, which: Size, index: Size, item: Int) {
  require which < @pieces.size, index < @pieces[which].size()
  claim never panics
  claim terminates
  claim @latest == (old @latest).with_item_at((old @pieces)[which].places()[index], item)

  edit piece = @pieces[which]
  piece.items()[index] = item
  @latest[piece.position(index)] = item
}

// The array lets an item be written exactly when no piece has its position.
pub fn Circulation.write_in_array(edit self, position: Int, item: Int) -> Bool {
  claim never panics
  claim terminates
  claim result
    == (0 <= position < old @latest.size
      and every piece in old @pieces { not piece.places().has(position) })

  claim @latest == if result { (old @latest).with_item_at(position, item) } else { old @latest }

  edit found = @array.get(position) else return false
  found = item
  @latest[position] = item
  true
}

// The array is recovered exactly when no piece has an item, and then no write is lost or misplaced.
pub fn Circulation.recover(take self) -> List<Int> {
  claim succeeds == every piece in old @pieces { piece.size() == 0 }
  claim if succeeds { result == old @latest }
  claim never panics
  claim terminates

  Circulation { array, .. } = take self
  array.recover()
}

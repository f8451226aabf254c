// Compares an array and its pieces with a plain model, in which each piece is a list of positions.

import lending { CutRefusal, LendingArray, Piece, Refusal, Selection }

const size = 24

// The numbers are small so that selections often meet, and some are out of bounds.
type Place = Int where -1 <= it <= size + 1
type Gap = Int where 1 <= it <= 7
type Line = Int where -1 <= it <= 6
type Extent = Int where 0 <= it <= 4
type Few = List<Place> where it.size <= 4

type Request =
  | range(Place, u8)
  | to_end(Gap, Place)
  | stride(Gap, Place, u8)
  | blocks(Gap, Gap, Place, u8?)
  | tile(Gap, Line, Extent, Line, Extent)
  | list(Few)

// If a step starts with a u8, that picks one of the pieces that are out.
type Step =
  | lend(Request)
  | split_off(u8, u8)
  | deal(u8, Gap)
  | extract(u8, Request)
  | cut(u8, Extent, Extent, Extent)
  | join(u8, u8)
  | join_stranger(u8)
  | change(u8)
  | reverse_items(u8)
  | change_in_array(Place)
  | give_back(u8)
  | give_to_stranger(u8)

// Returns the selection for a request, and the positions that it should stand for.
fn spell_out(request: Request, limit: Int) -> (Selection, List<Int>) {
  match request {
    :range(start, length) => {
      end = start + length % 12
      (Selection.range(start, end), count_up(start, end, 1))
    }
    :to_end(step, start) => (Selection.every_nth(step, start), count_up(start, limit, step))
    :stride(step, start, length) => {
      end = start + length % size
      (Selection.every_nth(step, start, end), count_up(start, end, step))
    }
    :blocks(a, b, start, length) => {
      (width, step, end) = (min(a, b), max(a, b), length.map(given => start + given % size))
      last = end else limit
      runs = count_up(start, last, step).map(run => count_up(run, min(run + width, last), 1))
      (Selection.blocks(width, step, start, end), runs.flatten())
    }
    :tile(row_length, top, height, left, width) => {
      columns = count_up(left, left + width, 1)
      rows = count_up(top, top + height, 1)
      selection = Selection.tile(row_length, (top, top + height), (left, left + width))
      (selection, rows.flat_map(row => columns.map(column => row * row_length + column)))
    }
    :list(places) => {
      positions = places.map(place => Int(place))
      (Selection.positions(positions), positions)
    }
  }
}

fn count_up(start: Int, end: Int, step: Int) -> List<Int> {
  var numbers = List<Int>(), next = start
  while next < end {
    numbers.push(next)
    next += step
  }

  numbers
}

fn flaw_of(request: Request, wanted: [Int], limit: Int) -> Refusal? {
  if request is :tile(row_length, top, _, left, width) and not wanted.is_empty() {
    for column in left..left + width {
      if column < 0 or column >= row_length { return :column_out_of_bounds(column) }
    }

    index = try wanted.find_where(position => position < 0 or position >= limit)
    return :row_out_of_bounds(top + index / width)
  }

  for index, position in wanted {
    if position < 0 or position >= limit { return :out_of_bounds(position) }
    if wanted[..index].has(position) { return :repeated(position) }
  }

  none
}

fn flaw_of_cut(count: Size, row_length: Int, height: Int, width: Int) -> CutRefusal? {
  if row_length < 1 { return :bad_row_length(row_length) }
  if height < 1 { return :bad_height(height) }
  if width < 1 { return :bad_width(width) }
  if count % row_length > 0 { :short_row(count % row_length) } else { none }
}

// `values` and `held` are the model. Each list in `held` goes with the piece at the same index.
type Trial {
  array: LendingArray<Int>,
  pieces: List<Piece<Int>> = [],
  values: List<Int>,
  held: List<List<Int>> = [],
}

fn Trial.new() -> Trial {
  values = List.filled_by(size, position => position * 1000)
  Trial { array: LendingArray(values), values }
}

fn Trial.take_step(edit self, step: Step) {
  match step {
    :lend(request) => @lend(request)
    :change_in_array(position) => @change_in_array(position)
    _ if @pieces.is_empty() => {}
    :split_off(pick, at) => @split_off(Int(pick) % @pieces.size, at)
    :deal(pick, count) => @deal(Int(pick) % @pieces.size, count)
    :extract(pick, request) => @extract(Int(pick) % @pieces.size, request)
    :cut(pick, row_length, height, width) =>
      @cut(Int(pick) % @pieces.size, row_length, height, width)
    :join(pick, other_pick) => @join(pick, Int(other_pick) % @pieces.size)
    :join_stranger(pick) => @join_stranger(Int(pick) % @pieces.size)
    :change(pick) => @change(Int(pick) % @pieces.size)
    :reverse_items(pick) => @reverse_items(Int(pick) % @pieces.size)
    :give_back(pick) => @give_back(Int(pick) % @pieces.size)
    :give_to_stranger(pick) => @give_to_stranger(Int(pick) % @pieces.size)
  }
}

fn Trial.lend(edit self, request: Request) {
  (selection, wanted) = spell_out(request, size)
  out = @held.flatten()
  clash = wanted.first_where(position => out.has(position))
  refusal = flaw_of(request, wanted, size) else clash.map(position => Refusal.already_out(position))
  expect @array.refusal(selection) == refusal

  piece = @array.lend(selection) catch reason {
    expect reason == refusal
    return
  }

  expect refusal is none
  @pieces.push(piece)
  @held.push(wanted)
}

fn Trial.split_off(edit self, which: Int, at: Int) {
  index = at % (@held[which].size + 1)
  @pieces.push(@pieces[which].split_off(index))
  @held.push(@held[which].split_off(index))
}

fn Trial.deal(edit self, which: Int, count: Gap) {
  @pieces.append(@pieces.remove(which).deal(count))
  var hands = List.filled(count, List<Int>())
  for index, position in @held.remove(which) { hands[index % count].push(position) }
  @held.append(hands)
}

fn Trial.extract(edit self, which: Int, request: Request) {
  (selection, indexes) = spell_out(request, @held[which].size)
  flaw = flaw_of(request, indexes, @held[which].size)
  part = @pieces[which].extract(selection) catch reason {
    expect reason == flaw
    return
  }

  expect flaw is none
  positions = indexes.map(index => @held[which][index])
  @held[which].retain(position => not positions.has(position))
  @pieces.push(part)
  @held.push(positions)
}

fn Trial.cut(edit self, which: Int, row_length: Int, height: Int, width: Int) {
  flaw = flaw_of_cut(@held[which].size, row_length, height, width)
  tiles = @pieces[which].cut(row_length, height, width) catch reason {
    expect reason == flaw
    return
  }

  expect flaw is none
  whole = @held[which].take()
  var areas = List<(Int, Int, Int, Int)>()
  for top in count_up(0, whole.size / row_length, height) {
    for left in count_up(0, row_length, width) {
      rows = count_up(top, min(top + height, whole.size / row_length), 1)
      columns = count_up(left, min(left + width, row_length), 1)
      areas.push((top, left, rows.size, columns.size))
      @held.push(rows.flat_map(row => columns.map(column => whole[row * row_length + column])))
    }
  }

  expect tiles.size == areas.size
  for number, tile in take tiles {
    expect (tile.row, tile.column, tile.height, tile.width) == areas[number]
    @pieces.push(tile.piece)
  }
}

// Joins the second piece onto one of the others, if there are any.
fn Trial.join(edit self, pick: Int, second: Int) {
  if @pieces.size < 2 { return }
  (piece, positions) = (@pieces.remove(second), @held.remove(second))
  first = pick % @pieces.size
  @pieces[first].join(piece)
  @held[first].append(positions)
}

fn Trial.join_stranger(edit self, which: Int) {
  var stranger = LendingArray(@values)
  foreign = stranger.lend(Selection.range(0, size))
  @pieces[which].join(foreign) catch refused { stranger.give_back(refused.piece) }
  expect stranger.recover() == @values
}

fn Trial.change(edit self, which: Int) {
  for edit item in @pieces[which].items() { item += 1 }
  for position in @held[which] { @values[position] += 1 }
}

// The items trade positions, since a position goes with an index and not with an item.
fn Trial.reverse_items(edit self, which: Int) {
  @pieces[which].items().reverse()
  values = @held[which].reversed().map(position => @values[position])
  for index, position in @held[which] { @values[position] = values[index] }
}

fn Trial.change_in_array(edit self, position: Int) {
  is_home = 0 <= position < size and not @held.flatten().has(position)
  expect (@array.get(position) is not none) == is_home
  if edit @array.get(position) is some(item) { item += 1 }
  if is_home { @values[position] += 1 }
}

fn Trial.give_back(edit self, which: Int) {
  @array.give_back(@pieces.remove(which))
  @held.remove(which)
}

fn Trial.give_to_stranger(edit self, which: Int) {
  var stranger = LendingArray(@values)
  _ = stranger.lend(Selection.positions(@held[which]))
  stranger.give_back(@pieces.remove(which)) catch refused { @pieces.insert(which, refused.piece) }
}

fn Trial.compare(self) {
  expect @pieces.size == @held.size
  for which, piece in @pieces {
    expect List.filled_by(piece.size(), index => Int(piece.position(index))) == @held[which]
    expect piece.items() == @held[which].map(position => @values[position])
  }

  out = @held.flatten()
  expect @array.out_count == out.size
  for position, value in @values {
    expect @array.is_out(position) == out.has(position)
    expect @array.get(position) == if out.has(position) { none } else { some(value) }
  }
}

fn run(steps: [Step]) {
  var trial = Trial()
  for step in steps {
    trial.take_step(step)
    trial.compare()
  }

  // Recovery is tried before each of the remaining pieces is given back.
  Trial { array, pieces, values, held } = take trial
  var waiting = array
  for which, piece in take pieces {
    lowest = held[which..].flatten().min() else break
    _ = waiting.recover() catch refused {
      expect refused.position == lowest
      waiting = refused.array
      waiting.give_back(piece)
      continue
    }

    panic("the array was recovered while position {lowest} was out")
  }

  expect waiting.recover() == values
}

test "any steps agree with the model" (steps: List<Step>) { run(steps) }

// Generated steps seldom leave much out, so these start with two loans that interleave.
test "any steps on a busy array agree with the model" (steps: List<Step>) {
  busy: List<Step> = [:lend(:to_end(4, 1)), :lend(:to_end(6, 2)), :deal(0, 2)]
  run(busy + steps + steps)
}

// These start with a piece that has some of three loans, one of which is partly back and lent
// again.
test "any steps on a joined piece agree with the model" (steps: List<Step>) {
  loans: List<Step> = [:lend(:range(0, 8)), :split_off(0, 5), :give_back(1), :lend(:to_end(3, 6))]
  joins: List<Step> = [:lend(:list([20, 7, 10])), :join(1, 0), :join(0, 1)]
  run(loans + joins + steps + steps)
}

test "every pair of strides is lent or refused as the model says" {
  for first_step in 1..=7 {
    for second_step in 1..=7 {
      for first_start in 0..7 {
        for second_start in 0..7 {
          run([:lend(:to_end(first_step, first_start)), :lend(:to_end(second_step, second_start))])
        }
      }
    }
  }
}

test "every small tile is lent or refused as the model says, while blocks and a tile are out" {
  row_length = each(1..=7)
  for top in -1..=6 {
    for left in -1..=6 {
      for height in 0..=4 {
        for width in 0..=4 {
          busy: List<Step> = [:lend(:blocks(2, 7, 12, none)), :lend(:tile(5, 1, 2, 0, 2))]
          run(busy + [:lend(:tile(row_length, top, height, left, width))])
        }
      }
    }
  }
}

test "each kind of piece is cut, and its tiles cut again, as the model says" {
  request = each(Request.range(3, 8), :to_end(2, 0), :blocks(3, 4, 0, none), :list([9, 2, 5, 0]))
  for row_length in 0..=4 {
    for height in 0..=4 {
      for width in 0..=4 {
        run([:lend(request), :cut(0, row_length, height, width), :cut(1, 2, 2, 1), :change(1)])
      }
    }
  }
}

test "any two kinds of piece are joined, divided and joined again as the model says" {
  first =
    each(Request.range(0, 0), :range(2, 4), :stride(3, 0, 9), :tile(4, 0, 2, 1, 2), :list([7, 0]))
  second = each(Request.range(0, 0), :to_end(2, 12), :blocks(2, 3, 12, none), :list([23, 9]))
  division = each(Step.split_off(0, 3), :deal(0, 3), :extract(0, :to_end(2, 1)), :cut(0, 2, 2, 1))
  joined: List<Step> = [:lend(first), :lend(second), :join(0, 1), :reverse_items(0)]
  run(joined + [division, :change(1), :join(0, 0), :give_back(0), :lend(:to_end(5, 2))])
}

# lending
This package lets several workers change parts of one array at the same time, without sharing it. The array moves a range, every nth item, blocks, a tile or a list of positions out as a piece that one worker owns. It refuses loans that overlap, and puts each piece back where it belongs. Pieces can be divided further, joined, and returned in any order. Items are moved and never copied.

## Getting started
1. Go to your program's folder. To make a new program in an empty folder, run `stet new . tool empty`.
2. Run `stet add DIR local/lending`, where DIR is this package's folder.
3. In your package.stet, add the indented line `  may use Random` below the entry for `local/lending`. Each array knows its pieces by a random id.
4. Put the program below in src/main.stet, and run `stet run`.

It lends two pieces, has three workers multiply their items by ten, gives the pieces back and recovers the whole array.

```stet
import local/lending { LendingArray, Selection }

fn main() {
  var array = LendingArray<Int>.new([0, 1, 2, 3, 4, 5, 6, 7])

  // A refusal here ends the program. Before you pass one on to a caller, see "Two loans at once".
  evens = array.lend(Selection.every_nth(2))
  ends = array.lend(Selection.positions([7, 1]))

  // This prints "position 6 is already out in another piece".
  _ = array.lend(Selection.every_nth(3, start: 3)) catch refusal { Console.print("{refusal}") }

  var pieces = evens.deal(2)
  pieces.push(ends)
  pieces.parallel_each((_, edit piece) => {
    for edit item in piece.items() { item *= 10 }
  })

  for piece in take pieces { array.give_back(piece) }
  Console.print("{array.recover()}")  // [0, 10, 20, 3, 40, 5, 60, 70]
}
```

demo/main.stet is another program to start from. Read "Limits" before you write your own.

## A picture, by tiles
Lend a rectangle of a picture as a tile, or cut a piece into tiles for several workers.

```stet
import local/lending { LendingArray, Selection }

fn main() {
  // The picture has 5 rows of 7 pixels, and all but its border is lent.
  var picture = LendingArray(List.filled(5 * 7, u8(0)))
  var inside = picture.lend(Selection.tile(7, rows: (1, 4), columns: (1, 6)))

  // That piece has rows of 5. Each worker fills one of its tiles with a shade of its own.
  var tiles = inside.cut(row_length: 5, height: 2, width: 2)
  tiles.parallel_each((worker, edit tile) => {
    for edit pixel in tile.piece.items() { pixel = u8(worker + 1) }
  })

  for tile in take tiles { picture.give_back(tile.piece) }
  for row in picture.recover().chunks(7) { Console.print("{row.map(pixel => Int(pixel))}") }
  // [0, 0, 0, 0, 0, 0, 0]
  // [0, 1, 1, 2, 2, 3, 0]
  // [0, 1, 1, 2, 2, 3, 0]
  // [0, 4, 4, 5, 5, 6, 0]
  // [0, 0, 0, 0, 0, 0, 0]
}
```

## Limits
- **A piece that's dropped is lost for good.** Its positions stay out, so they can't be lent again, and the array can't be recovered. Nothing stops you from dropping one, such as the piece that a refused `join` or `give_back` hands back. Passing on a failure while you hold a piece drops it too, and "Two loans at once" shows what to do instead.
- **Neither a piece nor an array can be copied,** so giving a piece back twice doesn't compile.
- **An item can't hold a borrow, or anything that's declared `must finish`.** An array of those doesn't compile, since an array or a piece can be dropped. Items can be of any other type.
- **One function can't pass on the failures of two item types.** "Arrays of different item types" shows a way round that.
- **Two arrays must not get the same id.** An id has 122 random bits, so that's very unlikely to happen by chance. But two arrays that are made under providers of `Random` with the same seed accept each other's pieces, and then mix up their items or panic. So in a test, make them all under one fake. To keep a program from providing its own, put `nobody may use Random.implement` below `limits` in its package.stet.
- **An index that's outside a piece panics,** in `position` or `split_off`, and so does dealing into no pieces.

## Two loans at once
**Any failure that a function passes on drops the pieces that it has in hand.** Their items are gone, and the array can never be recovered. That goes for a refused `lend`, `extract` or `cut` and for your own failures, and the compiler doesn't warn of it. So while you hold a piece, catch each failure, and give the piece back before you pass that on.

```stet
import local/lending { LendingArray, Piece, Refusal, Selection }

// Swaps the items of two selections, as far as the shorter goes. A refusal changes nothing.
fn swap_items(edit array: LendingArray<Int>, one: Selection, other: Selection) fails Refusal {
  var first = array.lend(one)
  var second = array.lend(other) catch refusal {
    put_back(edit array, first)  // Without this, failing would drop `first`.
    fail refusal
  }

  for index in 0..min(first.size(), second.size()) {
    swap(edit first.items()[index], edit second.items()[index])
  }

  put_back(edit array, first)
  put_back(edit array, second)
}

// An array never refuses its own piece, so there's no failure to pass on.
fn put_back(edit array: LendingArray<Int>, take piece: Piece<Int>) {
  array.give_back(piece) catch refused { panic("{refused}") }
}

fn main() {
  var array = LendingArray<Int>.new([10, 11, 12, 13])
  last = array.lend(Selection.range(3, 4))
  swap_items(edit array, Selection.range(0, 2), Selection.range(2, 4)) catch refusal {
    Console.print("{refusal}")  // position 3 is already out in another piece
  }

  Console.print("{array.out_count} position is out")  // 1 position is out
  put_back(edit array, last)
  Console.print("{array.recover()}")  // [10, 11, 12, 13]
}
```

## Arrays of different item types
One function can't pass on both a `ForeignPiece<Int>` and a `ForeignPiece<Text>`, or a `StillOut` of each, since Stet allows it only one failure from each declaration. So using `give_back`, `join` or `recover` for both types doesn't compile until you catch a failure. Don't write `catch _ {}`, which silently drops the piece or array that's handed back. Fail with a type of your own that holds what's left of both, since passing on either failure alone would drop the other's.

```stet
import local/lending { LendingArray, Piece, Selection }

unique data Strays { number: Piece<Int>?, word: Piece<Text>? }
unique data NotWhole { numbers: LendingArray<Int>, words: LendingArray<Text> }

// Offers both pieces, and hands back any that's refused.
fn give_both_back(
  edit numbers: LendingArray<Int>,
  edit words: LendingArray<Text>,
  take number: Piece<Int>,
  take word: Piece<Text>,
) fails Strays {
  var strays = Strays { number: none, word: none }
  numbers.give_back(number) catch refused { strays.number = refused.piece }
  words.give_back(word) catch refused { strays.word = refused.piece }
  if strays.number is not none or strays.word is not none { fail strays }
}

// Recovers both arrays, or else hands both back.
fn recover_both(
  take numbers: LendingArray<Int>,
  take words: LendingArray<Text>,
) -> (List<Int>, List<Text>) fails NotWhole {
  if numbers.out_count > 0 or words.out_count > 0 { fail NotWhole { numbers, words } }
  all_numbers = numbers.recover() catch refused { panic("{refused}") }
  all_words = words.recover() catch refused { panic("{refused}") }
  (all_numbers, all_words)
}

fn main() {
  var numbers = LendingArray<Int>.new([1, 2]), others = LendingArray<Int>.new([3])
  var words = LendingArray<Text>.new(["one", "two"])
  number = others.lend(Selection.range(0, 1))
  word = words.lend(Selection.range(0, 1))
  give_both_back(edit numbers, edit words, number, word) catch strays {
    Console.print("the number is another array's")
    if take strays.number is some(piece) { others.give_back(piece) }
  }

  (all_numbers, all_words) = recover_both(numbers, words)
  Console.print("{all_numbers} and {all_words.join(" ")}")  // [1, 2] and one two
}
```

## Calls
A selection says which positions you want. Nothing is checked until you use it.

| Selection | What it selects |
|-|-|
| `Selection.range(start, end)` | From `start` up to `end`, which is left out. |
| `Selection.every_nth(step, start: 0, end: none)` | `start`, `start + step` and so on, up to `end`, or else to the end of the array. |
| `Selection.blocks(width, step, start: 0, end: none)` | `width` neighbors from `start`, and again every `step`. `end`, or else the end of the array, cuts the last run short. |
| `Selection.tile(row_length, rows, columns)` | The positions `row * row_length + column`, row by row. `rows` and `columns` are each `(start, end)`, and the end is left out. The array's last row may be short. |
| `Selection.positions(list)` | Those positions, in that order. |

A selection that can't be had is refused for one of these reasons.

| Refusal | Why |
|-|-|
| `:already_out(position)` | Another piece has that position. |
| `:out_of_bounds(position)` | There's no such position. |
| `:repeated(position)` | A list has it twice. |
| `:bad_step(step)` | The step is below 1. To go backward, list the positions. |
| `:ends_before_start` | The selection, or one of a tile's ranges, ends before it starts. |
| `:bad_width(width)` | The blocks' width is below 1, or above their step. |
| `:bad_row_length(row_length)` | A tile's row length is below 1. |
| `:column_out_of_bounds(column)` | That's the tile's lowest column that's below 0, or at or past the row length. |
| `:row_out_of_bounds(row)` | That's the lowest row in which the tile has a position that doesn't exist. |

The array lends pieces and takes them back.

| LendingArray | What it does |
|-|-|
| `LendingArray.new(items)` | Takes over a List. |
| `lend(selection)` | Moves the items out as a Piece. It fails with a Refusal. |
| `refusal(selection)` | Returns why `lend` would refuse, or none. |
| `give_back(piece)` | Puts the items back. If another array lent them, it fails with a ForeignPiece, whose `piece` is yours again. |
| `recover()` | Ends the array and returns its List. If a position is out, it fails with a StillOut, which has that `position` and the `array`. |
| `get(position)` | Returns an item that isn't out, which you can change in place. |
| `size()`, `out_count`, `is_out(position)`, `is_lender_of(piece)` | Say how things stand. |

A piece is divided by its own indexes, which start at 0, and not by the array's positions. So the "position" that a refused `extract` names is an index too, and a Tile's `row` and `column` are counted in the piece that was cut.

| Piece | What it does |
|-|-|
| `items()`, `size()` | Its items, which you can change in place, and their number. |
| `position(index)` | Returns where in the array an item belongs. |
| `split_off(index)` | Moves the items from that index on into a new piece. |
| `deal(count)` | Deals all the items into that many pieces, like cards. |
| `extract(selection)` | Moves the selected items into a new piece, or fails with a Refusal. |
| `cut(row_length, height, width)` | Moves all the items into Tiles, left to right and then top to bottom, and leaves the piece empty. Those at the right and bottom edges are smaller where they have to be. A Tile has a `piece`, its first `row` and `column`, and its `height` and `width`. It fails with a CutRefusal, and the piece is as it was: `:bad_row_length(n)`, `:bad_height(n)` or `:bad_width(n)` for a number below 1, or `:short_row(items_left_over)`. |
| `join(other)` | Moves the other piece's items to the end of this one, and uses that piece up. Every item keeps its position, so nothing is sorted. The pieces can be of different loans, and either can be empty. If different arrays lent them, even if one is empty, it fails with a ForeignPiece, whose `piece` is `other` again, and this piece is as it was. |

## Cost
### Advice
- To cut many chunks from a piece, split them from its end and not from its front.
- To gather many pieces, join each onto the first, and not the growing piece onto each. That takes time in proportion to all their items.
- To cut a whole picture into tiles, lend it as a range, so that the tiles needn't list their positions.
- To see whether everything is back, test `out_count == 0`, since a refused `recover` searches the array.

### Time
| Call | It takes time in proportion to |
|-|-|
| `lend` | The piece, once the selection has been checked for a clash. |
| `give_back` | The piece, on average. |
| `deal`, `extract` and `cut` | The whole piece that's divided. |
| `split_off` | The new piece, on average. |
| `join` | The piece that's joined on, on average, apart from listing the first piece's positions once. |

However much is out, refusing a range, a stride, blocks or a tile takes time at most in proportion to how far into it the clash is. The array looks at the selection's first few positions, and then finds a more distant clash by arithmetic. That makes one comparison for each such loan that's out, however many runs either has and however wide they are, and one for each position of a list that's out.

The array searches the selection's positions instead if the selection is a list, if it has fewer positions than there would be comparisons, or from where it meets a part that's back of a loan that's still open. clashes.stet has the details.

### Room
An array and its pieces take room in proportion to the array's size and the number of pieces, however many positions have been lent and have come back. A piece keeps room for at most twice its items. The array keeps a copy of each list that's out, and drops the positions that are back once they outnumber the rest. It also keeps room for as many loans as it has had open at once, which is never more than its size.

| Piece | The room for its positions |
|-|-|
| A loan of a range, a stride, blocks or a tile, or a tile that's cut from a range | It's the same however many there are. |
| A list, any other tile that's cut, or a part that's divided from blocks, a tile or a list | It may be 8 bytes for each. |
| What `extract` leaves, and sometimes what it takes | It's 8 bytes for each. |
| A joined piece, or any part of one | It's 16 bytes for each. |

## What's proved
proved.stet proves these of an array and all of its pieces, through any series of loans, divisions, cuts, joins, returns and writes through `items()` or `get`:
- No position is in two pieces at once, or twice in one.
- A selection that's well formed and inside the array is lent unless a piece has one of its positions. A clash names the first such position in the selection's order, and is only reported if the selection has no fault of its own.
- Each position has the item that was last written to it, or else the one that it started with, whether it's in the array or in a piece. `get` reaches an item exactly when no piece has its position.
- An array accepts its own pieces at any time. An array with another id never does: it hands the piece back as it was, and neither array changes.
- Any two of an array's pieces can be joined. A piece of an array with another id is never joined onto one: it's handed back as it was, and nothing else changes.
- The array is recovered exactly when no piece has an item, and then has every item in its place.
- To know what's out, the array lists at most three positions for each one that's out, however many have come back.
- Each of these steps comes to an end. None of them panics, and nor do `new` and `refusal`, as long as an index is inside its piece and `deal` is asked for at least one piece. A selection or a cut may have any numbers at all. This doesn't cover running out of memory or stack, or making more loans than an Int can count.

These are proved of each call:
- `Selection.range`, `every_nth`, `blocks`, `tile` and `positions` select the positions that the table above says.
- The arithmetic finds the lowest position that any two ranges, strides, blocks or tiles share, whenever there is one.
- A loan has just the selected items, in order. Whatever a piece holds when it's given back goes to its positions, and no other item changes.
- Each way of dividing gives each part just the items that it should have. They keep their order, except that an extracted piece is in its selection's order.
- A piece is cut exactly when the three numbers are at least 1 and it's a whole number of rows. The tiles have the order, places and sizes that the table says, and each item is in exactly one, the one that covers its row and column.
- A joined piece has exactly the first's items and then the second's, each with the position that it had. Two pieces are joined exactly when they carry the same array's id.
- A refused call changes nothing, gives a reason that's true, and hands back the piece or array that it was given. `:out_of_bounds` and `:repeated` name the selection's first position that's at fault, a tile's refusal names its lowest such column or row, and StillOut names the lowest position that's out.
- A piece is accepted exactly when it carries the array's id.

The proofs stop at these points:
- They suppose that no piece is dropped. A dropped piece still counts as having its positions.
- They're checked for items of Int.
- They suppose that two arrays have different ids, which is a matter of chance.
- They suppose that a user can't copy a piece or an array, make a piece, or change the fields of either. The compiler enforces that.

That an index is inside its piece, and that `deal` is asked for at least one piece, is checked at run time.

## What's only tested
Many of the tests compare the package with a plain model. Only the tests check these:
- Items can be of Text, be optional, or be of a type that can't be copied.
- Each of an id's 122 random bits counts.
- The compiler rejects a program that would copy or forge a piece or an array, in a project that has added the package.
- `every_nth` and `blocks` have the defaults that the table gives, and each failure has its message.
- A distant clash is found without visiting the positions before it, and an early one is refused quickly.
- A cut, a join and a return take the time that "Cost" says, and an array and its pieces keep no more bytes than it says.
- Several tasks or threads can use the package at once.
- The examples on this page run as they're shown, and a program that uses the package can be released.

## Running the proofs and tests
Run these in the package's folder. Each takes a minute or two.

```sh
stet prove --thorough
stet test --thorough --scripts
```

While you work, `stet test` runs a quicker set, without the scripts. AGENTS.md says where the code and the tests of each subject are.

// Workers each change their own items of one array, at the same time.

import lending { LendingArray, Selection }

fn main() {
  mark_words()
  shade_picture()
}

fn mark_words() {
  var words =
    LendingArray<Text>.new(["ant", "bee", "cat", "dog", "eel", "fox", "gnu", "hen", "owl"])

  // These interleave without touching, so both are lent.
  evens = words.lend(Selection.every_nth(2))
  var odds = words.lend(Selection.every_nth(2, start: 1))

  // A piece is divided by its own indexes. This keeps "hen" and "bee", and gives the rest back.
  odd_ones = odds.extract(Selection.positions([3, 0]))
  words.give_back(odds)

  // This one asks for 3 and 6, and the even positions are out.
  _ = words.lend(Selection.every_nth(3, start: 3)) catch refusal {
    Console.print("Refused: {refusal}")
  }

  var pieces = evens.deal(2)
  pieces.push(odd_ones)
  pieces.parallel_each((worker, edit piece) => {
    for edit word in piece.items() { word.add("-{worker}") }
  })

  for piece in take pieces { words.give_back(piece) }
  Console.print(words.recover().join(" "))
}

fn shade_picture() {
  // The picture has 5 rows of 7 pixels, and all but its border is lent.
  var picture = LendingArray<Text>.new(List.filled(5 * 7, "."))
  var inside = picture.lend(Selection.tile(7, rows: (1, 4), columns: (1, 6)))

  // That piece has rows of 5. Each worker fills one of its tiles with its own number.
  var tiles = inside.cut(row_length: 5, height: 2, width: 2)
  tiles.parallel_each((worker, edit tile) => {
    for edit pixel in tile.piece.items() { pixel = "{worker}" }
  })

  for tile in take tiles { picture.give_back(tile.piece) }
  for row in picture.recover().chunks(7) { Console.print(row.join("")) }
}

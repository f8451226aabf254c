// Three workers each change their own items of one array, at the same time.

import lending { LendingArray, Selection }

fn main() {
  var words =
    LendingArray<Text>.new(["ant", "bee", "cat", "dog", "eel", "fox", "gnu", "hen", "owl"])

  // These interleave without touching, so both are lent.
  evens = words.lend(Selection.every_nth(2))
  var odds = words.lend(Selection.every_nth(2, start: 1))

  // A piece is divided by its own indexes. This keeps "hen" and "bee", and gives the rest back.
  odd_ones = odds.extract(Selection.positions([3, 0]))
  words.give_back(odds)

  // This one asks for 3 and 6, and the even positions are out.
  _ = words.lend(Selection.every_nth(3, start: 3)) catch refusal {
    Console.print("Refused: {refusal}")
  }

  var pieces = evens.deal(2)
  pieces.push(odd_ones)
  pieces.parallel_each((worker, edit piece) => {
    for edit word in piece.items() { word.add("-{worker}") }
  })

  for piece in take pieces { words.give_back(piece) }
  Console.print(words.recover().join(" "))
}

#!/bin/sh
# Runs README.md's examples, just as they're written there, and checks what they print.
set -eu

. test/user_project.sh
status=0

# Runs the example below this heading. Its standard input is what that should print.
example() {
  rm -f src/main.tests
  cat > expected
  awk -v heading="$1" '
    /^#/ { is_below = ($0 == heading) }
    /^```$/ { is_code = 0 }
    is_below && is_code { print }
    /^```stet$/ { is_code = 1 }
  ' "$package/README.md" > src/main.stet
  if [ ! -s src/main.stet ]; then
    echo "README.md has no example below \"$1\"."
    status=1
  elif ! stet run src/main.stet > printed 2> errors || ! diff expected printed; then
    echo "The example below \"$1\" went wrong."
    cat errors
    status=1
  fi
}

# Runs the tests on its standard input, which can call the last example's functions.
test_example() {
  cat > src/main.tests
  stet test --thorough src/main.tests > errors 2>&1 || { cat errors; status=1; }
}

example '## Getting started' <<'END'
position 6 is already out in another piece
[0, 10, 20, 3, 40, 5, 60, 70]
END

example '## A picture, by tiles' <<'END'
[0, 0, 0, 0, 0, 0, 0]
[0, 1, 1, 2, 2, 3, 0]
[0, 1, 1, 2, 2, 3, 0]
[0, 4, 4, 5, 5, 6, 0]
[0, 0, 0, 0, 0, 0, 0]
END

example '## Two loans at once' <<'END'
position 3 is already out in another piece
1 position is out
[10, 11, 12, 13]
END

test_example <<'END'
type Place = Int where -1 <= it <= 6
type Places = List<Place> where it.size <= 3

fn select(places: Places) -> Selection { Selection.positions(places.map(place => Int(place))) }

test "whichever loan is refused, and for whatever reason, no item is lost" (
  held: Place,
  one: Places,
  other: Places,
) {
  var array = LendingArray<Int>.new([0, 1, 2, 3, 4, 5])
  piece = array.lend(Selection.every_nth(6, start: max(held, 0)))
  var was_refused = false
  swap_items(edit array, select(one), select(other)) catch _ { was_refused = true }
  expect array.out_count == piece.size()
  array.give_back(piece)
  items = array.recover()
  expect (if was_refused { items } else { items.sorted() }) == [0, 1, 2, 3, 4, 5]
}
END

example '## Arrays of different item types' <<'END'
the number is another array's
[1, 2] and one two
END

test_example <<'END'
test "whichever piece is another array's, it's handed back, and the other goes home" {
  (is_stray_number, is_stray_word) = (each(false, true), each(false, true))
  var numbers = LendingArray<Int>.new([1]), other_numbers = LendingArray<Int>.new([2])
  var words = LendingArray<Text>.new(["a"]), other_words = LendingArray<Text>.new(["b"])
  all = Selection.range(0, 1)
  number = if is_stray_number { other_numbers.lend(all) } else { numbers.lend(all) }
  word = if is_stray_word { other_words.lend(all) } else { words.lend(all) }
  give_both_back(edit numbers, edit words, number, word) catch strays {
    if take strays.number is some(piece) { expect other_numbers.give_back(piece) succeeds }
    if take strays.word is some(piece) { expect other_words.give_back(piece) succeeds }
  }

  expect recover_both(numbers, words) == ([1], ["a"])
  expect recover_both(other_numbers, other_words) == ([2], ["b"])
}

test "whichever array isn't whole, both are handed back" {
  (number_count, word_count) = each((1, 0), (0, 1), (1, 1))
  var numbers = LendingArray<Int>.new([1]), words = LendingArray<Text>.new(["a"])
  number = numbers.lend(Selection.range(0, number_count))
  word = words.lend(Selection.range(0, word_count))
  _ = recover_both(numbers, words) catch NotWhole(refused) {
    var kept = refused
    give_both_back(edit kept.numbers, edit kept.words, number, word)
    expect recover_both(take kept.numbers, take kept.words) == ([1], ["a"])
    return
  }

  panic("the arrays were recovered too soon")
}
END

exit $status

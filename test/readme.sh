#!/bin/sh
# Runs README.md's examples, just as they're written there, and checks what they print.
set -eu

readme=$PWD/README.md
project=$(mktemp -d)
trap 'rm -rf "$project"' EXIT
cp -R ./*.stet proofs "$project"
cd "$project"
status=0

# Runs the example below this heading. Its standard input is what that should print.
example() {
  rm -rf example && mkdir example
  cat > expected
  awk -v heading="$1" '
    /^#/ { is_below = ($0 == heading) }
    /^```$/ { is_code = 0 }
    is_below && is_code { sub("local/lending", "lending"); print }
    /^```stet$/ { is_code = 1 }
  ' "$readme" > example/main.stet
  if [ ! -s example/main.stet ]; then
    echo "README.md has no example below \"$1\"."
    status=1
  elif ! stet run example/main.stet > printed 2> errors || ! diff expected printed; then
    echo "The example below \"$1\" went wrong."
    cat errors
    status=1
  fi
}

# Runs the tests on its standard input, which can call the last example's functions.
test_example() {
  cat > example/main.tests
  stet test --thorough example/main.tests > errors 2>&1 || { cat errors; status=1; }
}

example '# lending' <<'END'
position 6 is already out in another piece
[0, 10, 20, 3, 40, 5, 60, 70]
END

example '## A picture, by tiles' <<'END'
[0, 0, 0, 0, 0, 0, 0]
[0, 1, 1, 2, 2, 3, 0]
[0, 1, 1, 2, 2, 3, 0]
[0, 4, 4, 5, 5, 6, 0]
[0, 0, 0, 0, 0, 0, 0]
END

example '## Two loans at once' <<'END'
position 3 is already out in another piece
1 position is out
[10, 11, 12, 13]
END

test_example <<'END'
type Place = Int where -1 <= it <= 6
type Places = List<Place> where it.size <= 3

fn select(places: Places) -> Selection { Selection.positions(places.map(place => Int(place))) }

test "whichever loan is refused, and for whatever reason, no item is lost" (
  held: Place,
  one: Places,
  other: Places,
) {
  var array = LendingArray<Int>.new([0, 1, 2, 3, 4, 5])
  piece = array.lend(Selection.every_nth(6, start: max(held, 0)))
  var was_refused = false
  swap_items(edit array, select(one), select(other)) catch _ { was_refused = true }
  expect array.out_count == piece.size()
  array.give_back(piece)
  items = array.recover()
  expect (if was_refused { items } else { items.sorted() }) == [0, 1, 2, 3, 4, 5]
}
END

example '## Arrays of different item types' <<'END'
the number is another array's
[1, 2] and one two
END

exit $status

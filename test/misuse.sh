#!/bin/sh
# Checks that a program which would break the package's rules doesn't compile. No test or claim can
# see that, so this adds the package to a project of its own, as a user would, and tries each line.
set -eu

. test/user_project.sh
status=0
declarations=

# Checks a program that ends with this line. `array` has lent `piece`, and `other` has lent `foreign`.
check() {
  cat > src/main.stet <<END
import local/lending { LendingArray, Piece, Selection }

fn main() {
  var array = LendingArray<Int>.new([1, 2]), other = LendingArray<Int>.new([3, 4])
  var piece = array.lend(Selection.range(0, 1)), foreign = other.lend(Selection.range(0, 1))
  $1
}

$declarations
END
  stet check src/main.stet > output 2>&1
}

report() {
  echo "$1"
  cat output
  status=1
}

allow() { check "$1" || report "This should compile: $1"; }

# The line has to have errors with this code and no other, so that a typo can't pass as a refusal.
refuse() {
  if check "$2"; then report "This shouldn't compile: $2"; return; fi
  errors=$(sed -n 's/^\([^:]*:[0-9]*\):[0-9]*: error: \([a-z-]*\):.*/\1 \2/p' output | sort -u)
  [ "$errors" = "src/main.stet:6 $1" ] || report "This should be refused as $1: $2"
}

# A copy of a piece would hold the same positions.
allow 'array.give_back(piece)'
refuse use-after-move 'array.give_back(piece); array.give_back(piece)'
refuse use-after-move 'array.give_back(piece); piece.items()[0] = 5'
refuse use-after-move '_ = piece.deal(2); array.give_back(piece)'
refuse unmet-trait '_ = copy piece'
refuse unmet-trait '_ = List.filled(2, piece)'

# A tile holds a piece, so it can't be a way to copy one.
allow 'for tile in take piece.cut(1, 1, 1) { array.give_back(tile.piece) }'
refuse unmet-trait '_ = copy piece.cut(1, 1, 1)'
refuse use-after-move 'for t in take piece.cut(1, 1, 1) { _ = t.piece.deal(1); _ = t.piece.deal(1) }'

# A piece that's joined onto another is used up, so it can't be joined onto itself.
allow 'piece.join(foreign) catch e { other.give_back(e.piece) }'
refuse use-after-move 'piece.join(foreign); other.give_back(foreign)'
refuse use-after-move 'piece.join(piece)'

# A copy of an array would accept the original's pieces, and lend the same positions.
allow 'var moved = array; moved.give_back(piece); _ = moved.recover()'
refuse use-after-move 'var twin = array; twin.give_back(piece); _ = array.size()'
refuse use-after-move '_ = array.recover(); array.give_back(piece)'
refuse unmet-trait '_ = copy array'

# A failure hands back a piece or an array, so it can't be a way to copy one.
allow 'other.give_back(piece) catch e { array.give_back(e.piece) }'
refuse use-after-move 'other.give_back(piece) catch e { _ = e.piece.deal(1); _ = e.piece.deal(1) }'
refuse unmet-trait 'other.give_back(piece) catch e { _ = copy e }'
allow '_ = array.recover() catch e { e.array.recover() }'
refuse use-after-move '_ = array.recover() catch e { _ = e.array.recover(); e.array.recover() }'
refuse unmet-trait '_ = array.recover() catch e { _ = copy e; return }'

# Changing whose piece it is, or making one, would get it past an array that didn't lend it.
refuse private-field 'other.id = array.id'
refuse private-field 'piece.lender = foreign.lender'
refuse not-public '_ = Piece<Int>.new(todo(), todo(), todo(), [7])'

# These record what's out, and where it belongs.
refuse private-field 'array.slots[0] = 7'
refuse private-field 'array.ledger = other.ledger'
refuse private-field 'piece.origins = foreign.origins'
refuse private-field 'piece.contents.clear()'
refuse not-public '_ = piece.into_parts()'
allow '_ = array.out_count'
refuse private-field 'array.out_count = 0'

# An item can be changed in place, but not added or taken away.
allow 'piece.items()[0] = 7'
refuse unknown-member '_ = piece.items().pop()'
allow 'if edit array.get(1) is some(item) { item = 7 }'
refuse not-a-place 'array.get(1) = none'

# README.md states these limits. One function can't pass on the failures of two item types.
words='var words = LendingArray<Text>.new(["a"]); var word = words.lend(Selection.range(0, 1))'
allow "$words; words.give_back(word); _ = array.recover()"
refuse type-shape "$words; words.give_back(word); array.give_back(piece)"
refuse type-shape "$words; word.join(words.lend(Selection.range(0, 0))); piece.join(foreign)"
refuse type-shape "$words; _ = words.recover(); _ = array.recover()"

# An item can be unique, but not one that must be finished.
declarations='unique type Hold { n: Int }'
allow '_ = LendingArray<Hold>.new([Hold { n: 1 }])'
declarations='unique type Hold { n: Int } must finish'
refuse unmet-trait '_ = LendingArray<Hold>.new([Hold { n: 1 }])'

exit $status

# Reviews

## 2027-01-09, at b0fc2e0
I found no wrong answer, lost item or unexpected panic. There's one slow case, and one promise in README.md that's too wide.

### What I tried
All of it was from a separate project that had added the package.
- README.md's two examples, and its limit on `Random.implement`. They work as it says.
- 60,000 random runs of 200 loans, divisions, cuts, joins, writes and returns, against a model of my own. Arrays had 0 to 399 items, of Int, Text, u8, an empty record or two optional types. Selections and cuts had numbers that were negative, near 2^56 and at both ends of Int. All agreed.
- Items with a `cleanup`, through a join, an extract and a cut. Each was cleaned up once, at the end.
- Fifteen ways to copy a piece, resize its items or empty a slot. None compiled.
- Times at three sizes, on arrays of up to 4 million items or more: gathering single items and empty pieces, passing items back and forth between two joined pieces, returning a joined piece an item at a time, columns, and lists with a step of 64. Each grew about in proportion.
- The room of a joined piece that's split and joined again and again. It stayed within twice its items.

### Bugs
**1. Refusals can take minutes in all, though each clash is at the selection's first or second position.** This looks for the first free range of a given length, and goes on from the position that each refusal names:

```stet
var array = LendingArray(List.filled(2_000_000, 0))
_ = array.lend(Selection.positions(List.filled_by(300_000, i => 2 * i)))
var at = 0
while array.refusal(Selection.range(at, at + length)) is some(:already_out(p)) { at = p + 1 }
```

| What's out | `length` | Time for the loop, in a `stet build` |
|-|-|-|
| That list | 299,999 | 3 ms |
| That list | 300,000 | 117 s |
| The same positions, as one stride | 300,000 | 7 ms |
| 0, 2, 4 and so on, as 100,000 ranges of one | 99,999 | 1.5 ms |
| The same ranges | 100,000 | 48 s |

It should take milliseconds in every row, since the first three get the very same 300,000 refusals, and the last two the same 100,000. The answers are right, but asking for one more position is over 30,000 times slower, and the time grows with the square of what's out. README.md's "Cost" does say that a range is compared with each loan and each listed position. I count it anyway, since no owner would want this jump.

**2. An array can't hold `must finish` items (minor).** README.md says that items "can be of any type that holds no borrows". With `unique type Hold { n: Int } must finish`, `LendingArray<Hold>.new([Hold { n: 1 }])` should therefore compile, as a `List<Hold>` does. It's rejected with `unmet-trait`. It compiles without `must finish`. The sentence may be all that needs to change.

### For the owner to decide
README.md names each of these gaps, and I saw each one.
- **Arrays made with the same seed swap items without a warning.** I made [1, 2] and [8, 9], each under its own provider of `Random` with seed 1, lent both whole, and gave each piece to the wrong array. Both were accepted, and the arrays were recovered as [8, 9] and [1, 2]. SPEC.md makes no exception for this. With no provider of my own, ids differed in plain, generated and simulated tests.
- **One dropped piece loses the whole array's recovery, and nothing warns of it.** `_ = piece.split_off(0)` compiles, and so does `piece.join(foreign) catch _ {}`, which drops the piece that's handed back. `recover` is then refused for good, and the other items can only be reached by `get` or by lending them.
- **Working from the wrong end takes quadratic time.** Joining a growing piece onto each new piece of 10 took 0.26 s for 100,000 items and 1.05 s for 200,000. Splitting chunks of 10 from the front took 0.3 s for 200,000 and 1.4 s for 400,000. At those rates, a few million items would take minutes.

## 2027-01-09, at f0ef9b8
This looked where the review above didn't. I found no wrong answer, lost item or unexpected panic, but one case takes gigabytes where megabytes would do. The code hasn't changed since that review, so its two bugs are still open.

### What I tried
All of it was from separate projects that had added the package.
- 74 million pairs of a loan and a question, both of blocks, on 20 items, with steps and widths up to Int's largest. Each answer agreed with a plain search. So did 4 million pairs on 12 items, in a JavaScript build and in a Wasm one.
- A merge sort by `split_off` and `join`, with many ties. It was right, and took 0.7 s for 4 million items.
- Items of 256 KiB, Int's two ends, and items that are themselves pieces or arrays. Each came back to its place.
- A worker that fails partway through `parallel_each`. Every piece could still be given back.
- 64 arrays, each made in its own task. Each knew only its own piece.
- Copying or changing a piece through `Bytes`, `Frozen`, `..`, a pattern, a swap of two `items()` or a task's capture. None compiled, and a generated test couldn't make a piece.
- The room of a piece that's halved again and again, and each time is split at 0 or joined with an empty one. It stayed within twice its items.
- Times for lists with ten different steps, for 4 million loans with up to 100,000 open at once, and for small loans after a million had closed. None stood out.
- `stet release` of README.md's first example, and `stet prove deps` there. Both passed.

### Bugs
**1. An array of 100,000 Ints takes 3 GB, with only 4,000 items out.** Each round lends a list of the positions that are left, keeps one item, and gives back the rest. A user could do that to take the best of the remaining candidates each time, or when one worker of each batch is slow.

```stet
var array = LendingArray(List.filled(100_000, 0)), kept = List<Piece<Int>>()
for round in 0..rounds {
  var piece = array.lend(Selection.positions(List.filled_by(100_000 - round, i => i)))
  kept.push(piece.split_off(piece.size() - 1))
  array.give_back(piece)
}
```

| How each round lends | `rounds` | Peak memory, in a `stet build` |
|-|-|-|
| As above | 1,000 | 770 MiB |
| As above | 4,000 | 3,003 MiB |
| The same positions, as a range | 4,000 | 13 MiB |
| As above, but the kept item is given back and lent again by itself | 4,000 | 13 MiB |

It should take about 13 MiB in every row, since the last three have the very same positions out after each round. Instead, each item that's kept costs about 800 KB, so at that rate, running the loop to its end would take 40 GB. The answers are right. README.md gives no warning: "Cost" says that "a piece keeps room for at most twice its items", and names no room for positions that are back.

### For the owner to decide
- **An ordinary refusal can destroy the items of an earlier loan.** This is the dropped piece of the review above, but the user writes nothing that looks like dropping one. A function lends 0..2 of [10, 11, 12, 13], then lends 2..4, and then gives both back. If position 3 is out, the second `lend` fails, and the failure drops the first piece on its way to the caller. The caller is told only that position 3 is out, but 10 and 11 are gone, and `recover` is refused for good. `stet check` gives no warning. README.md's first example lends twice in the same way.
- **Once part of a loan is back, a clash with the rest is found by a search.** README.md names this gap, but SPEC.md says that clashes between strided selections are found by arithmetic. I lent 400,000 items as a range, and gave back all but the last. Then 10,000 refusals of the whole range took 3.5 s, against 0.15 ms if that last item had been lent by itself. The time grows with the array, so it would slow a worker that keeps asking while it waits for the last part.
- **Extracting a few items at a time takes quadratic time, even from the end.** README.md gives the cost of `extract`. Emptying a piece by its last 10 items took 1.2 s for 100,000 items and 5 s for 200,000, against under 1 ms by `split_off`.
- **One function can't pass on the failures of two arrays with different item types.** Calling `give_back` on both a `LendingArray<Int>` and a `LendingArray<Text>` is rejected with `type-shape`, until one of the calls has a `catch`. So is `recover`. It's a rule of the language, but README.md doesn't mention it, and the shortest way round, `catch _ {}`, drops any piece that's refused.

# Reviews

## 2027-01-09, at b0fc2e0
I found no wrong answer, lost item or unexpected panic. There's one slow case, and one promise in README.md that's too wide.

### What I tried
All of it was from a separate project that had added the package.
- README.md's two examples, and its limit on `Random.implement`. They work as it says.
- 60,000 random runs of 200 loans, divisions, cuts, joins, writes and returns, against a model of my own. Arrays had 0 to 399 items, of Int, Text, u8, an empty record or two optional types. Selections and cuts had numbers that were negative, near 2^56 and at both ends of Int. All agreed.
- Items with a `cleanup`, through a join, an extract and a cut. Each was cleaned up once, at the end.
- Fifteen ways to copy a piece, resize its items or empty a slot. None compiled.
- Times at three sizes, on arrays of up to 4 million items or more: gathering single items and empty pieces, passing items back and forth between two joined pieces, returning a joined piece an item at a time, columns, and lists with a step of 64. Each grew about in proportion.
- The room of a joined piece that's split and joined again and again. It stayed within twice its items.

### Bugs
**1. Refusals can take minutes in all, though each clash is at the selection's first or second position.** This looks for the first free range of a given length, and goes on from the position that each refusal names:

```stet
var array = LendingArray(List.filled(2_000_000, 0))
_ = array.lend(Selection.positions(List.filled_by(300_000, i => 2 * i)))
var at = 0
while array.refusal(Selection.range(at, at + length)) is some(:already_out(p)) { at = p + 1 }
```

| What's out | `length` | Time for the loop, in a `stet build` |
|-|-|-|
| That list | 299,999 | 3 ms |
| That list | 300,000 | 117 s |
| The same positions, as one stride | 300,000 | 7 ms |
| 0, 2, 4 and so on, as 100,000 ranges of one | 99,999 | 1.5 ms |
| The same ranges | 100,000 | 48 s |

It should take milliseconds in every row, since the first three get the very same 300,000 refusals, and the last two the same 100,000. The answers are right, but asking for one more position is over 30,000 times slower, and the time grows with the square of what's out. README.md's "Cost" does say that a range is compared with each loan and each listed position. I count it anyway, since no owner would want this jump.

**2. An array can't hold `must finish` items (minor).** README.md says that items "can be of any type that holds no borrows". With `unique type Hold { n: Int } must finish`, `LendingArray<Hold>.new([Hold { n: 1 }])` should therefore compile, as a `List<Hold>` does. It's rejected with `unmet-trait`. It compiles without `must finish`. The sentence may be all that needs to change.

### For the owner to decide
README.md names each of these gaps, and I saw each one.
- **Arrays made with the same seed swap items without a warning.** I made [1, 2] and [8, 9], each under its own provider of `Random` with seed 1, lent both whole, and gave each piece to the wrong array. Both were accepted, and the arrays were recovered as [8, 9] and [1, 2]. SPEC.md makes no exception for this. With no provider of my own, ids differed in plain, generated and simulated tests.
- **One dropped piece loses the whole array's recovery, and nothing warns of it.** `_ = piece.split_off(0)` compiles, and so does `piece.join(foreign) catch _ {}`, which drops the piece that's handed back. `recover` is then refused for good, and the other items can only be reached by `get` or by lending them.
- **Working from the wrong end takes quadratic time.** Joining a growing piece onto each new piece of 10 took 0.26 s for 100,000 items and 1.05 s for 200,000. Splitting chunks of 10 from the front took 0.3 s for 200,000 and 1.4 s for 400,000. At those rates, a few million items would take minutes.

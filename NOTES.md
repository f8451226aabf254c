# Notes

## Open questions
- **How should an array know its own pieces?** SPEC.md doesn't say, and Stet has no addresses or global counters. Each array draws a random UUID, so a program has to grant the package `Random`. Two arrays that are made under providers of `Random` with the same seed get the same id, and rule 5 fails for them. Names that callers choose would need no grant, but two callers could choose the same one.
- **Should dropping a piece be a compile error?** It isn't one, since a worker that holds a piece could then call nothing that fails without catching it, and `give_back` couldn't hand a piece back in a failure. The piece's positions stay out, and the array can't be recovered.
- **Does "by arithmetic" have to cover a loan that's partly back?** Arithmetic only knows a loan as it was lent. So a stride that meets a returned part is checked position by position from there on. The answer is right, and takes less time than lending the stride would: about 3 ms for five million positions. The alternative is to record every returned part, and make the ledger grow with them.

## Rules that must always hold
1. No position is ever out in two pieces at once.
2. A selection that's inside the array and touches nothing that's out is always lent, however it interleaves with other loans.
3. A refusal for a clash names a position that was asked for and is out, and no refusal changes or loses anything.
4. Every item goes back to the position that it came from, with any changes that were made to it, however its piece was divided, and in whatever order the parts return.
5. A piece is accepted by the array that lent it, and by no other.
6. The whole array can be recovered when every position is back, and only then.
7. A user can't copy a piece or an array, or change which array a piece belongs to. Rules 1 and 5 rest on this.

## Other rules
- A selection is checked for its own faults before it's checked for clashes.
- A refusal names the first offending position in the selection's order, which for a range or a stride is the lowest. StillOut names the lowest position that's out.
- A selection of nothing is lent as an empty piece, wherever it starts. An empty piece doesn't hold up recovery.
- A stride's end may lie past the array, as long as none of its positions does.
- A step has to be at least 1. To go backward, list the positions.
- A part's positions can be lent again as soon as that part is back, even while the rest of its loan is out.
- `deal` always returns as many pieces as it's asked for, and the last ones are empty if there are too few items.
- `extract` returns the items in the selection's order, and the rest keep theirs.

# Notes

## Open questions
None.

## Rules that must always hold
1. No position is ever out in two pieces at once.
2. A selection that's inside the array and touches nothing that's out is always lent, however it interleaves with other loans.
3. A refusal for a clash names a position that was asked for and is out, and no refusal changes or loses anything.
4. Every item goes back to the position that it came from, with any changes that were made to it, however its piece was divided or joined, and in whatever order the parts return.
5. A piece is accepted by the array that lent it, and by no other. An array knows its pieces by a random id, within the limit that README.md states.
6. The whole array can be recovered when every position is back, and only then.
7. A user can't copy a piece or an array, or change which array a piece belongs to. Rules 1 and 5 rest on this.
8. Blocks and tiles select exactly the positions that README.md gives, and are lent exactly when they have no fault and none of those is out. No numbers make either panic.
9. Cutting puts each of a piece's items in exactly one tile, the one that covers its row and column.
10. A joined piece has exactly the first's items and then the second's, each with the position that it had. None is lost or copied.
11. The room that an array and its pieces take doesn't grow with how many positions have been lent and have come back.
12. A clash among a selection's first few positions is refused quickly, however many loans or listed positions are out.

## Other rules
- A selection is checked for its own faults before it's checked for clashes.
- A refusal names the first offending position in the selection's order, which is the lowest unless it's a list. StillOut names the lowest position that's out.
- A selection of nothing is lent as an empty piece, wherever it starts. An empty piece doesn't hold up recovery.
- The end of a stride or of blocks may lie past the array, as long as none of the positions does.
- A step has to be at least 1. To go backward, list the positions.
- Blocks are checked for their step, then their width, then their end and their bounds, so a bad step or width is refused even if they'd select nothing.
- A tile is checked for its row length, and then for a range that ends before it starts. After that, one with no rows or no columns is lent empty. Any other is checked for its columns, and then for its rows.
- A part's positions can be lent again as soon as that part is back, even while the rest of its loan is out.
- `deal` always returns as many pieces as it's asked for, and the last ones are empty if there are too few items.
- `extract` returns the items in the selection's order, and the rest keep theirs.
- A cut is checked for its row length, then its height, then its width, and then for a short last row. An empty piece is refused for a bad number too.
- A cut that succeeds leaves the piece empty. A tile's row and column are counted in the piece, and not in the array.
- A join is refused if different arrays lent the two pieces, even if either is empty. The first stays as it was, and the second is handed back.

# Notes

## Rules that must always hold
1. No position is ever out in two pieces at once.
2. A selection has exactly the positions that README.md gives. It's lent exactly when it has no fault of its own and none of those is out, however it interleaves with other loans. No numbers make it panic.
3. A refusal for a clash names a position that was asked for and is out, and no refusal changes or loses anything.
4. Dividing and joining never lose or copy an item. A cut puts each in the one tile that covers its row and column, and a joined piece has the first's items and then the second's. Every item goes back to the position that it came from, with any changes that were made to it, in whatever order the parts return.
5. A piece is accepted by the array that lent it, and by no other. An array knows its pieces by a random id, within the limit that README.md states.
6. The whole array can be recovered when every position is back, and only then.
7. A user can't copy a piece or an array, or change which array a piece belongs to. Rules 1 and 5 rest on this.
8. The room that an array and its pieces take doesn't grow with how many positions have been lent and have come back.
9. A clash among a selection's first few positions is refused quickly, however many loans or listed positions are out.

## Other rules
- A selection of nothing is lent as an empty piece, wherever it starts.
- The end of a stride or of blocks may lie past the array, as long as none of the positions does.
- A stride or blocks are checked for their step, then any width, then their end and their bounds, so a bad step or width is refused even if they'd select nothing.
- A tile is checked for its row length, and then for a range that ends before it starts. After that, one with no rows or no columns is lent empty. Any other is checked for its columns, and then for its rows.
- A cut is checked for its row length, then its height, then its width, and then for a short last row. An empty piece is refused for a bad number too.
- A part's positions can be lent again as soon as that part is back, even while the rest of its loan is out.
- `deal` always returns as many pieces as it's asked for, and the last ones are empty if there are too few items.

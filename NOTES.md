# Notes

## Open questions
None.

## Rules that must always hold
proved.stet cites these by number.

1. Unpacking a key and undoing its transform gives back my exact position, including whose turn it is.
2. Two positions share a key exactly when the symmetries that I declared connect them.
3. A move that's translated there and back lands on its original squares, with its original piece.
4. A key that I saved still means the same position on any machine, and in whatever order I list the symmetries.
5. A Book gives me back the last move that I put for a position or for any that's connected to it, translated to my board, and never a move for any other position.
6. A description, a position or key bytes that make no sense for the board are refused with a reason, and never crash my engine. This covers only numbers within their types.
7. In a CountingBook, a play's total is exactly what was added or merged for it since it was last dropped, whichever connected position I ask from. So a merge that's accepted raises the sum of my totals by exactly the sum of the other book's.
8. A saved CountingBook loads with exactly the same answers, and only on the same board.
9. Anything that a CountingBook refuses leaves it as it was.

## Other rules
These are the ones that neither SPEC.md nor README.md gives.

**Games and keys**
- `unpack` accepts the key of any position that fits the board, even one that isn't standard.
- A transform leaves alone any square, kind or player that the board doesn't have, so translating a move never fails.

**Books**
- If a position is its own mirror image, a Book's move may come back as its equally good twin. For one position and one description, the choice is always the same.
- A Book's entries come shortest key first, and otherwise in the order that their keys were first put.
- If `put_all` or `get_all` meets a position that doesn't fit, it has handled every item before that one, and none after.

**Counting books**
- If `add` is given both a position that doesn't fit and a bad count, the position is the reason that it's refused.
- Whether two boards are the same goes by the kinds that switch their transforms off, even if the board has too few squares to hold those kinds all at once.
- A saved book that's cut short, lengthened or has one byte changed is refused as damaged, whichever board it's from.

**Costs**
- A merge's memory is in proportion to the two books and their boards, whichever symmetries either lacks. Loading's is in proportion to the bytes that it's given.
- Filling, merging, trimming, saving and loading a CountingBook of five million positions should each take about ten seconds at most, with or without AVX-512, in games with up to 384 transforms. That includes merging a book that has other symmetries, and games whose symmetries only rename kinds. README.md's "Limits" lists the descriptions and positions that miss this limit.

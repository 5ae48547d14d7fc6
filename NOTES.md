# Notes

## Open questions
None.

## Rules that must always hold
1. Unpacking a key and undoing its transform gives back my exact position, including whose turn it is.
2. Two positions share a key only when the symmetries that I declared connect them.
3. Positions that my symmetries connect always share a key, so the book never misses one.
4. A move that's translated there and back lands on its original squares, with its original piece.
5. A key that I saved still means the same position on any machine, and in whatever order I list the symmetries.
6. A Book gives me back the last move that I put for a position or for any that's connected to it, translated to my board, and never a move for any other position.
7. A description, a position or key bytes that make no sense for the board are refused with a reason, and never crash my engine. This covers only numbers within their types. One that no board has, such as square 64, kind 16 or a Shape of 81 squares, panics in the caller, who can test it first with `Square.of` and the like.
8. In a CountingBook, a play's total is exactly what was added or merged for it since it was last dropped, whichever connected position I ask from.
9. A saved CountingBook loads with exactly the same answers, and only on the same board.
10. Anything that a CountingBook refuses leaves it as it was.
11. A merge that's accepted raises the sum of my totals by exactly the sum of the other book's.
12. A merge between books of the same board just adds their totals, play by play, and isn't slowed by what other boards need.

## Other rules
**Games and keys**
- Only declared symmetries are used, and `unless` is the only kind of condition on one.
- `unless` looks at the pieces on the board, and never at a piece that a move drops or promotes to. A game with such moves has to leave out a symmetry that they'd break.
- `unless` blocks a symmetry from one side only. So a color swap that names only White's pawn gives one key to a position with a white pawn and its image with a black one.
- A position is only its pieces and its turn, among 1 to 16 players. A right such as castling is a piece kind of its own, and counters and pieces in hand aren't in the key.
- A key doesn't record its board, so a key from another description can unpack as a different position, with no refusal.
- `unpack` accepts the key of any position that fits the board, even one that isn't standard.
- A transform leaves alone any square, kind or player that the board doesn't have, so translating a move never fails.

**Books**
- Neither book checks a move against the board. One that's off it, such as square 63 on a board of nine, is kept and comes back unchanged, so an engine can use a spare square for a pass.
- If a position is its own mirror image, a Book's move may come back as its equally good twin. For one position and one description, the choice is always the same.
- A Book's entries come shortest key first, and otherwise in the order that their keys were first put.
- If `put_all` or `get_all` meets a position that doesn't fit, it has handled every item before that one, and none after.
- `put_all` and `get_all` ask for up to 64 positions before they file or answer the first of them.

**Counting books**
- Two positions with their moves are the same play when one chain of the symmetries, each allowed where it's used, takes the first position and its move to the second position and its move, piece included. Different moves that are the same play in one position are twins.
- Adding is refused for a position that doesn't fit, a count below 1, or a total above 4,294,967,295. If several apply, the first of those is the reason.
- A lookup gives each play once, with all its twins. Twins are ordered by target square, starting square and piece, with none before any. Plays are ordered by highest total, and then by first twin.
- Entries come in the order of their keys' bytes, so a loaded book lists them as the saved one did.
- Trimming drops each play whose total is below the number given, and each position that's left with none.
- Merging takes a book whose board has my numbers of squares, kinds and players, whatever its symmetries. Each of its plays is added as a play on my board, so several may share one total. My book keeps its board, and the other book doesn't change.
- Merging is refused if the shapes differ, or else if one of the other book's plays is several plays on my board, or else if any total would pass the limit.
- A merge is refused as ambiguous just when one of the other book's plays is several plays on my board, and never merely because it has a symmetry that mine lacks. That book has lost which of them was played, so giving the total to one would break rule 8, and giving it to each would break rule 11.
- Two boards are the same when they have the same shape, and their symmetries combine into the same changes, switched off by the same pieces. That goes by kinds, even if the board has too few squares to hold them all at once.
- Saved bytes depend only on the board and the totals, and take at most each key once, 8 bytes a play and 100 more.
- Loading accepts only bytes that saving could have written, and never crashes or takes memory out of proportion to their size. Bytes that are cut short, lengthened or have one byte changed are refused as damaged, whichever board they're from.

**Limits**
- `Board.new` limits only the number of transforms, and not the ways that `unless` lists combine. Sixteen swaps among eight squares, each blocked by a different kind, take over a gigabyte and many minutes.
- A Book isn't for a stranger's positions. Its hash is fixed, and 100,000 positions that were chosen for it took 16 s to file, where others took 0.02 s.
- A Book numbers its entries with 32 bits, so it panics beyond about three billion keys of one size.
- A merge's memory is in proportion to the two books and their boards, whichever symmetries either lacks.
- An answer from a CountingBook's `get` or `entries` holds memory in proportion to its plays and twins.
- Filling, merging, trimming, saving and loading a CountingBook of five million positions should each take about ten seconds at most, with or without AVX-512, in games with up to 384 transforms. That includes merging a book that has other symmetries, and games whose symmetries only rename kinds. README.md's "Speed" lists the descriptions and positions that miss this limit.

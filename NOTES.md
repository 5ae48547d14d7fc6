# Notes

## Open questions
- **What does "when the rules allow" cover?** It's read in both senses. Only declared symmetries are used, and a symmetry can name piece kinds that switch it off, as a pawn does for turning a chess board. There's no other kind of condition.
- **Where do castling rights, en passant and pieces in hand go?** SPEC.md gives a position only pieces and a turn. So a right is a piece kind of its own, such as "rook that may castle". Counters and pieces in hand aren't in the key.
- **How many players are there?** SPEC.md doesn't say. The turn is stored as one more four-bit code, so there can be 1 to 16.
- **Should `Board.new` refuse a description whose `unless` lists combine in too many ways?** Today it only limits transforms. Sixteen swaps among eight squares, each blocked by a different kind, are within that limit, but take over a gigabyte and many minutes. No real game that was tried comes close. A second limit would refuse those, and callers would have to raise it for any that they want.
- **Should a number that no board has be refused, as rule 7 suggests?** Today a Shape with 81 squares, or a piece on square 64, panics in the caller, who can test it first with `SquareCount.of` or `Square.of`. Refusing it would make those plain Ints, and `Position.put` a call that can fail.
- **Should `unless` block a symmetry from both sides?** Today a color swap that names only White's pawn gives one key to a position with a white pawn and its twin with a black one. Blocking both sides would be safer against a list that's half written, but would change the saved keys of such a game.
- **Will a Book be filled with a stranger's positions?** It's assumed not. Its hash is fixed, and 100,000 positions that were chosen for it took 16 s to file, where others took 0.02 s. The cure is a seed for `Book.new`, which the caller would have to supply.
- **Should a Book refuse a move that's off the board?** Today it keeps one, such as square 63 on a board of nine, and returns it unchanged. That lets an engine use a spare square for a pass, but hides a mistake.
- **Should a key record its board?** Today it doesn't, to stay short. So a key from another description can unpack as a different position, with no refusal.

## Rules that must always hold
1. Unpacking a key and undoing its transform gives back my exact position, including whose turn it is.
2. Two positions share a key only when the symmetries that I declared connect them.
3. Positions that my symmetries connect always share a key, so the book never misses one.
4. A move that's translated there and back lands on its original squares, with its original piece.
5. A key that I saved still means the same position on any machine, and in whatever order I list the symmetries.
6. A Book gives me back the last move that I put for a position or for any that's connected to it, translated to my board, and never a move for any other position.
7. A description, a position or key bytes that make no sense for the board are refused with a reason, and never crash my engine.

## Other rules
- If a position is its own mirror image, a stored move may come back as its equally good twin. For one position and one description, the choice is always the same.
- `unpack` accepts the key of any position that fits the board, even one that isn't standard.
- A transform leaves alone any square, kind or player that the board doesn't have, so translating a move never fails.
- A number that no board has, such as square 64 or kind 16, is outside its type. Passing one panics in the caller, and isn't a refusal.
- A Book's entries come shortest key first, and otherwise in the order that their keys were first put.
- If `put_all` or `get_all` meets a position that doesn't fit, it has handled every item before that one, and none after.
- `put_all` and `get_all` ask for up to 64 positions before they file or answer the first of them.
- A Book numbers its entries with 32 bits, so it panics beyond about three billion keys of one size.

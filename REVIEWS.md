# Reviews

## 2027-01-09, at ad69b5d
No wrong answer, lost total or panic was found. Two bugs were, and both are about what a CountingBook costs in games within NOTES.md's limit of 384 transforms.

### What was tried
- A separate model in Python, on 10,000 made-up games with three descriptions each, against builds with and without AVX-512. All 700,000 answers agreed. They covered totals, twins, entries, trimming, saved bytes and fingerprints as README.md lays them out, and a Book's translated moves. The games had 1 to 64 squares, up to 16 kinds and players, up to 800 transforms, one-sided `unless` lists, empty and full boards, moves off the board, and counts at each limit.
- Among those, 75,000 merges in both directions, repeated, and of a book into itself, and 39,000 loads with a good checksum, many of edited bytes.
- Every change of one byte in a saved book, every cut, and the book twice over. All were refused as damaged.
- All 70,720 moves in one position, carried over to eight symmetries, saved and loaded. The totals were right.
- The times of seven games with 120 to 384 transforms, on an AMD EPYC. Up to three full-size runs shared its four cores.

### Bugs
**1. Five million positions take from 15 s to over a minute in a game with 384 transforms.**

The input is Quarto with only the symmetries of its pieces: `Shape { squares: 16, kinds: 16 }`, and three symmetries that take kind `k` to `k ^ 1`, to `((k << 1) & 15) | (k >> 3)`, and to `(k & 12) | ((k & 1) << 1) | ((k >> 1) & 1)`. Add five million random positions, each of 6 to 12 different pieces, with one drop. Save and load that book. Then merge the same plays into a new one, from a book with no symmetries.

Each job should take "seconds at most", as TICKET.md and NOTES.md say for up to 384 transforms. test/five_million.sh counts 30 s as too slow. NOTES.md excepts positions that hundreds of transforms leave as they are, but at most two leave any of these.

| Game | Build | Add all | Load | Merge |
|-|-|-:|-:|-:|
| As above | AVX-512 | 15 s | 14 s | 16 s |
| As above | `--no-avx512` | 33 s | 32 s | 38 s |
| With `unless: [0]` on all three, and 5 or 6 pieces | AVX-512 | 43 s | 36 s | 42 s |
| The same | `--no-avx512` | 91 s | 78 s | 90 s |

The last two rows make 4.6 million positions, and their `unless` is made up. The answers were right. A 6x6 torus with 288 transforms added positions ten times as fast as the first row.

**2. Merging a book of 50,000 positions takes 3 GB, when it has symmetries that mine lacks.**

The input is made up, but within the limits. Both boards are `Shape { squares: 64, kinds: 16 }`, and mine has no symmetries. The other's treats squares 56 to 63 as four interchangeable pairs of spare squares, which makes 384 transforms: swap 56 and 57; swap 56 with 58 and 57 with 59; and move all eight on by two, wrapping around. Add 50,000 random positions to it, each of 4 to 30 pieces of any kinds on squares 0 to 55, with a move to one of those squares. Merge it into a new book of mine.

README.md says that such a merge "needs room for one more book", which is a few megabytes here. The merge was accepted and right, but the program peaked at 3.1 GB. Carrying over as many positions in bug 1's game peaks at 19 MB. With five million positions it peaked at 8.7 GB, where README.md gives 1.75 GB for its games, and the merge took 30 s.

### Known gaps, for the owner to decide
Each is in NOTES.md or follows from it, and was seen again.
- **A book of another game merges silently if its three numbers match.** A book for a board 7 wide and 6 high went into one for a mirrored board 6 wide and 7 high, and its square 0 came back as {0, 5}. A description that renumbers its kinds or squares would be taken in the same way, and a merge can't be undone. The ticket asks for this rule.
- **A merge that would split a play is refused whole.** So someone who corrects a symmetry that was too generous can't carry the book over with `merge`, even if only one play is affected. This is NOTES.md's open question.
- **A key doesn't record its board.** One from a board of 9 squares unpacked on a board of 16, with no refusal.
- **Chosen positions make a Book slow.** 100,000 took 7 s to file.
- **`Board.new` has no limit on how `unless` lists combine.** Sixteen swaps among seven squares, each blocked by a different kind, took 44 s for 5,040 transforms.

## 2027-01-09, a second review, at 4abe111
No new bug was found. The code hasn't changed since the review above, so its two bugs are still open. They weren't run again.

### What was tried
- **Known answers.** Both books were grown a piece at a time, and gave the known numbers of graphs on up to 8 vertices (12,346, with 40,320 transforms), three-state graphs on up to 6 (25,506), 5x5 grids (4,211,744) and bracelets of 24 beads (352,698). Every play's total was its number of twins.
- **Other builds.** tests/soak.stet, with its checksum of keys and ids, passed as Wasm, as JavaScript and with `--min`. The demo builds for ARM and RISC-V Linux, but wasn't run there. README.md's three programs print what it says in a new project, and the last passes `stet release`.
- **Large books.** A Book of 419 million keys gave every move back. A CountingBook of 546 million plays saved as 4.4 GB and loaded, and was refused once a byte near its end was changed.
- **Regular positions.** A Book agreed with a Map, entries included, on every placing of two kings, a queen and a rook, and on nine sets of four million keys that differ in only a few bits. None was slow in either book.
- **`put_all` and `get_all`,** with a position that doesn't fit at each place in lists of up to 199.
- **Merging.** Quarto books from all 128 subsets of seven symmetries were carried over to its 12,288 transforms, and saved as if filled directly. Merging back was refused for all but the full set, and changed nothing. Sixteen books filled on several threads merged into the same bytes as one.
- **The ticket's "no slower".** Merging nearly five million chess positions on the same board took 1.2 to 1.8 s both before the ticket (e6a63f6) and now, and saved the same bytes.

### More gaps, for the owner to decide
None breaks a stated rule.
- **An answer from `get` can hold a hundred times the memory that its moves need.** The game is made up: 64 squares, 10 kinds, the mirror, and all 120 orders of kinds 5 to 9. A million positions of 6 to 20 pieces of kinds 0 to 4 each had one play, with one twin. Keeping all the answers peaked at 4.4 GB, and at 0.3 GB with only the mirror. NOTES.md warns only of the time that such positions take.
- **`unless` doesn't look at the piece that a move drops.** On the demo's chess board, put a pawn drop on a2 for kings on e1 and e8. For kings on a5 and h5, a Book answers with a pawn drop on b1. A game with drops has to leave that symmetry out, and README.md doesn't say so.
- **A board of 64 squares has no spare square for a pass,** and Othello needs one. Written as a move from 0 to 0, a pass in a position and one in its mirror image are counted as two plays, and one comes back as a move to square 7.
- **A saved `transform_id` restores the wrong position, with no refusal, once a symmetry is added.** Pack X on square 2, O to move, with only tic-tac-toe's mirror. After adding the color swap, that key and id give O on square 0, X to move. README.md says to pack again, but only a CountingBook notices the change.
- **A single `unless` can make `Board.new` slow,** where README.md speaks of sixteen. With 16 kinds, a cycle of the first eight and a swap of 0 and 1, it takes 0.07 s. With `unless: [2]` on the swap, it takes 4 to 5 s and 170 MB.

# Reviews

## 2027-01-09, at ad69b5d
No wrong answer, lost total or panic was found. Two bugs were, and both are about what a CountingBook costs in games within NOTES.md's limit of 384 transforms.

### What was tried
- A separate model in Python, on 10,000 made-up games with three descriptions each, against builds with and without AVX-512. All 700,000 answers agreed. They covered totals, twins, entries, trimming, saved bytes and fingerprints as README.md lays them out, and a Book's translated moves. The games had 1 to 64 squares, up to 16 kinds and players, up to 800 transforms, one-sided `unless` lists, empty and full boards, moves off the board, and counts at each limit.
- Among those, 75,000 merges in both directions, repeated, and of a book into itself, and 39,000 loads with a good checksum, many of edited bytes.
- Every change of one byte in a saved book, every cut, and the book twice over. All were refused as damaged.
- All 70,720 moves in one position, carried over to eight symmetries, saved and loaded. The totals were right.
- The times of seven games with 120 to 384 transforms, on an AMD EPYC. Up to three full-size runs shared its four cores.

### Bugs
**1. Five million positions take from 15 s to over a minute in a game with 384 transforms.**

The input is Quarto with only the symmetries of its pieces: `Shape { squares: 16, kinds: 16 }`, and three symmetries that take kind `k` to `k ^ 1`, to `((k << 1) & 15) | (k >> 3)`, and to `(k & 12) | ((k & 1) << 1) | ((k >> 1) & 1)`. Add five million random positions, each of 6 to 12 different pieces, with one drop. Save and load that book. Then merge the same plays into a new one, from a book with no symmetries.

Each job should take "seconds at most", as TICKET.md and NOTES.md say for up to 384 transforms. test/five_million.sh counts 30 s as too slow. NOTES.md excepts positions that hundreds of transforms leave as they are, but at most two leave any of these.

| Game | Build | Add all | Load | Merge |
|-|-|-:|-:|-:|
| As above | AVX-512 | 15 s | 14 s | 16 s |
| As above | `--no-avx512` | 33 s | 32 s | 38 s |
| With `unless: [0]` on all three, and 5 or 6 pieces | AVX-512 | 43 s | 36 s | 42 s |
| The same | `--no-avx512` | 91 s | 78 s | 90 s |

The last two rows make 4.6 million positions, and their `unless` is made up. The answers were right. A 6x6 torus with 288 transforms added positions ten times as fast as the first row.

**2. Merging a book of 50,000 positions takes 3 GB, when it has symmetries that mine lacks.**

The input is made up, but within the limits. Both boards are `Shape { squares: 64, kinds: 16 }`, and mine has no symmetries. The other's treats squares 56 to 63 as four interchangeable pairs of spare squares, which makes 384 transforms: swap 56 and 57; swap 56 with 58 and 57 with 59; and move all eight on by two, wrapping around. Add 50,000 random positions to it, each of 4 to 30 pieces of any kinds on squares 0 to 55, with a move to one of those squares. Merge it into a new book of mine.

README.md says that such a merge "needs room for one more book", which is a few megabytes here. The merge was accepted and right, but the program peaked at 3.1 GB. Carrying over as many positions in bug 1's game peaks at 19 MB. With five million positions it peaked at 8.7 GB, where README.md gives 1.75 GB for its games, and the merge took 30 s.

### Known gaps, for the owner to decide
Each is in NOTES.md or follows from it, and was seen again.
- **A book of another game merges silently if its three numbers match.** A book for a board 7 wide and 6 high went into one for a mirrored board 6 wide and 7 high, and its square 0 came back as {0, 5}. A description that renumbers its kinds or squares would be taken in the same way, and a merge can't be undone. The ticket asks for this rule.
- **A merge that would split a play is refused whole.** So someone who corrects a symmetry that was too generous can't carry the book over with `merge`, even if only one play is affected. This is NOTES.md's open question.
- **A key doesn't record its board.** One from a board of 9 squares unpacked on a board of 16, with no refusal.
- **Chosen positions make a Book slow.** 100,000 took 7 s to file.
- **`Board.new` has no limit on how `unless` lists combine.** Sixteen swaps among seven squares, each blocked by a different kind, took 44 s for 5,040 transforms.

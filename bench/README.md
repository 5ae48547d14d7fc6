# Measurements
Build a benchmark from the project's top, as in `stet build bench/engine.stet -o tmp/engine`. Add `--no-avx512` for the AVX2 times.

## Keys and Books
These were measured on one core of an AMD EPYC (Zen 5).

bench/engine.stet files 6.2 million positions of four games, looks up a mirrored or color-swapped image of each, and restores every key.

| It uses | Time, AVX-512 | Time, AVX2 | Peak memory |
|-|-:|-:|-:|
| A Book, with `put_all` and `get_all` | 0.54 s | 0.79 s | 76 MB |
| A Book, with `put` and `get` | 1.0 s | 1.8 s | 76 MB |
| `pack`, and a Map | 1.6 s | 2.2 s | 215 MB |

bench/main.stet times packing alone, on two million random positions of each game.

| Game | Mean key | Pack, AVX-512 | Pack, AVX2 | Unpack and undo, AVX-512 | Unpack and undo, AVX2 |
|-|-:|-:|-:|-:|-:|
| Chess, 16 to 32 pieces | 21 bytes | 20 ns | 40 ns | 10 ns | 29 ns |
| Chess, 3 to 7 pieces and no pawns | 11 bytes | 21 ns | 42 ns | 10 ns | 29 ns |
| Othello | 25 bytes | 19 ns | 39 ns | 10 ns | 29 ns |
| Othello, full, where every mask ties | 41 bytes | 51 ns | 115 ns | 10 ns | 30 ns |

## Counting books
bench/counting.stet takes a CountingBook of five million random positions through each job. It was measured on one core of a shared Intel Xeon with AVX-512, where a time can double from one run to the next.

| Game | Add all | Look up all | Merge in as many | Trim | Save | Load | Entries | Saved size |
|-|-:|-:|-:|-:|-:|-:|-:|-:|
| Chess | 2.2 s | 1.7 s | 1.3 s | 0.3 s | 1.3 s | 1.6 s | 2.7 s | 135 MB |
| Othello | 1.0 s | 1.7 s | 0.8 s | 0.2 s | 1.0 s | 1.6 s | 2.7 s | 168 MB |
| Connect Four | 1.7 s | 2.9 s | 1.0 s | 0.2 s | 1.6 s | 1.5 s | 2.8 s | 139 MB |
| 4x4x4 tic-tac-toe | 3.0 s | 5.1 s | 1.6 s | 0.3 s | 1.6 s | 2.8 s | 3.2 s | 122 MB |

Filling one of those books peaks at about 555 MB, and saving it at about 835 MB. An answer that you keep holds about 40 bytes for each play and each twin. A merge needs at least 16 more bytes for each of the other book's plays while it runs.

A merge from other symmetries packs each position again, and needs room for one more book. It took 2.5 to 3.6 s from a book with no symmetries, and the whole program peaked at about 1.75 GB. From a book with symmetries that yours lacks, it took 3 to 8 s.

bench/quarto.stet adds, loads and carries over five million positions of Quarto, with the 384 transforms that rename its pieces. Each job took 4 to 6 s, or 6 to 9 s without AVX-512.

## Slow cases
These counting books of five million positions take longer than ten seconds, or can.
- The game has thousands of transforms. With all of Quarto's 12,288, `add` took 7 µs, so five million would take over half a minute.
- An `unless` names a kind that hundreds of transforms rename, or there are many different lists. With `unless: [0]` on the symmetries of Quarto's pieces, each job took 31 to 35 s, or about 50 s without AVX-512.
- Hundreds of transforms fill the same squares, in a position with dozens of pieces. Adding full boards of 4x4x4 tic-tac-toe took 8 s, or 16 s without AVX-512.
- Hundreds of transforms leave a position as it is. With 384 that only move unused squares, `add` took 2 to 3 µs, and merging into a book without them took about 30 s.

A Book took 16 s to file 100,000 positions that were chosen for its hash, where others took 0.02 s.

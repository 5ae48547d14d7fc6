# boardpack
A Stet package that stores board game positions as short keys, for opening books and test suites. Mirrored and color-swapped positions get the same key whenever your game's rules allow it. A board can have up to 64 squares, 16 piece kinds and 16 players, and a chess position takes at most 25 bytes.

Add it with `stet add path/to/boardpack games/boardpack`.

```stet
import games/boardpack { Board, Move, Position, Shape, Symmetry }
import games/boardpack/grid

fn main() {
  // Tic-tac-toe. Kind 0 is X and kind 1 is O. These three symmetries generate all 16.
  board = Board.new(Shape { squares: 9, kinds: 2 }, [
    Symmetry { squares: grid.mirror(3, 3) },
    Symmetry { squares: grid.quarter_turn(3) },
    Symmetry { kinds: [1, 0], players: [1, 0] },
  ])

  // X has the top left corner, and O's answer is the opposite one.
  var seen = Position.new(turn: 1)
  seen.put(square: 0, kind: 0)
  filed = board.pack(seen)
  stored_move = filed.transform.apply_move(Move { to: 8 })

  // In a later game, O has the top right corner.
  var met = Position.new(turn: 0)
  met.put(square: 2, kind: 1)
  found = board.pack(met)
  Console.print("same key: {found.key == filed.key}")  // true
  Console.print("play on square {found.transform.undo_move(stored_move).to}")  // 6

  restored = found.transform.undo(board.unpack(found.key.bytes()))
  Console.print("restored: {restored == met}")  // true
}
```

demo/ is a small chess book, and demo/chess.stet describes chess with castling and en passant. Build it with `stet build demo/main.stet -o tmp/demo`, and run `tmp/demo`.

## Describing a game
Squares, kinds and players are numbered from 0, and each color's pieces are separate kinds. There are two players unless the `Shape` says otherwise. The board can have any outline, and `grid` has the symmetries of rectangles.

A `Symmetry` lists what each square, kind and player becomes. A list that's left out changes nothing. `unless` names kinds that switch the symmetry off while they're on the board, as a pawn does for turning a chess board. Symmetries are combined, and work in both directions, so you can list them all or just enough to generate the rest. The package trusts you that they preserve play.

`unless` looks only at the pieces on the board, and never at a piece that a move drops or promotes to. **If such a move would break a symmetry, your game has to leave that symmetry out.** Say that you add drops to demo/chess.stet, and file a pawn drop on a2 for kings on e1 and e8. No pawn is on the board, so the quarter turn applies, and for kings on a5 and h5 either book answers with a pawn drop on b1. So chess with drops can't have the quarter turn.

If a symmetry changes a kind that's in its `unless`, you usually want to list what that kind becomes as well. A color swap that names only White's pawn still links a position with a white pawn to one with a black pawn, since it's allowed from that side.

Anything else that affects play has to be a kind, such as "rook that may castle".

## Calls
| Call | What it does |
|-|-|
| `Board.new(shape, symmetries)` | Checks the description. It fails if the symmetries combine into more than `max_transforms`, an optional argument that's 65,536 by default. |
| `Position.new(turn)` | An empty position. It has `put`, `remove` and `piece_at`, and for bitboards `put_all` and `squares_of`. |
| `board.pack(position)` | Returns the standard `key`, the `transform` that leads to it, and its `transform_id`. It fails on a square, kind or player that the board doesn't have. |
| `key.bytes()` | The bytes to save. A Key can also be the key of a Map or a Set, and takes 48 bytes in memory. |
| `board.unpack(bytes)` | Returns the position in a key, or fails if the bytes aren't a position of this board. |
| `board.key_size(bytes)` | The size of the first key, among keys that are stored end to end. |
| `transform.apply_move(move)`, `undo_move(move)` | Translates your move into one to store, and a stored one back. A `Move` has `to`, and may have `from` and a `piece` to drop or promote to. |
| `transform.apply(position)`, `undo(position)` | The same for a position. `apply_square` and `undo_square` do one square. |

`transform` is borrowed from the board. To restore an exact position later, save its key and `transform_id`, and use `board.transforms[id]`. Keys and ids don't record the board that made them, so pack again if you change the shape or the symmetries.

## Keeping a book
A `Book` packs positions for you, and keeps one move for each key. It needs about a third of the memory of a `Map<Key, Move>`. If you have a list of positions, use `put_all` and `get_all`, which are about twice as fast as a loop.

```stet
var book = Book.new(board)
book.put_all(lines, line => line.position, line => line.move)
if book.get(position) is some(move) { play(move) }
```

| Call | What it does |
|-|-|
| `book.put(position, move)` | Files a move, in place of any that the position's key had. |
| `book.get(position)` | Returns the move, translated to this position, or none. |
| `book.put_all(items, position_of, move_of)` | Calls `put` for each item. |
| `book.get_all(items, position_of, answer)` | Calls `answer(item, move)` with what `get` returns for each item, in order. |
| `book.entries()` | For a `for` loop. Each has the `key`'s bytes, the stored `move` and a `transform_id`. Undoing that transform gives the position and move as they were last put. |
| `book.size()`, `book.board` | The number of keys, and the board. |

The first four fail on a position that doesn't fit the board, as `pack` does, but a move isn't checked against the board. `put_all` and `get_all` ask for up to 64 positions at a time, so don't have their closures take turns reading one stream. A Book's hash is fixed, so someone who chooses your positions could make it slow. Use a Map for those, or to keep anything but a move.

## Counting moves
A `CountingBook` keeps a total for every move, and can be trimmed, merged and saved. Two positions with their moves are the same *play* when a chain of your symmetries takes one position and its move to the other, piece included. Each play has one total. Different moves that are the same play in one position are *twins*, like the four corners of an empty board.

```stet
import games/boardpack { Board, CountingBook, Move, Position, Shape, Symmetry }
import games/boardpack/grid

fn main() {
  board = Board.new(Shape { squares: 9, kinds: 2 }, [
    Symmetry { squares: grid.mirror(3, 3) },
    Symmetry { squares: grid.quarter_turn(3) },
    Symmetry { kinds: [1, 0], players: [1, 0] },
  ])

  // Each game of tic-tac-toe is the squares that were played, in order.
  games: List<List<Int>> = [[0, 4, 8], [8, 4, 1], [2, 1], [4, 0], [4, 6], [1, 4]]
  var book = CountingBook.new(board)
  for game in games {
    var position = Position.new(turn: 0)
    for square in game {
      book.add(position, Move { to: square })
      position.put(square, kind: position.turn)
      position.turn = 1 - position.turn
    }
  }

  book.trim(2)
  saved = book.save()  // These are the bytes to keep in a file.

  // The engine loads it, and asks for a first move.
  loaded = CountingBook.load(board, saved)
  for play in loaded.get(Position.new()) {
    Console.print("{play.twins.map(move => move.to)} {play.total}")  // [0, 2, 6, 8] 3, then [4] 2
  }
}
```

| Call | What it does |
|-|-|
| `book.add(position, move, count)` | Adds to a play's total. `count` is 1 by default. It fails with a `Misfit` if the position doesn't fit, or a `BadCount` if the count is below 1 or the total would pass 4,294,967,295. |
| `book.get(position)` | Returns each `Play` once, with its `total` and all its `twins` on your board, even those that you never added. It fails if the position doesn't fit. |
| `book.trim(min_total)` | Drops each play whose total is lower, and each position that's left with none. |
| `book.merge(other)` | Adds another book's plays, as plays on your board. Its symmetries can differ from yours. It fails with a `BadMerge`, which is the first that applies of `:other_board` for another shape, `:ambiguous_play` (see below) and `:total_too_high`. |
| `book.save()` | Returns bytes that depend only on the board and the totals. |
| `CountingBook.load(board, bytes)` | Accepts only what `save` could have returned. It fails with a `BadBook`, which is `:damaged` or `:other_board`. |
| `book.entries()` | For a `for` loop, in the order of the keys' bytes. Each has a `key`, and the `plays` of the position that it holds. |
| `book.size()`, `book.play_count()`, `book.board` | The number of positions, the number of plays, and the board. `play_count` visits every position. |

Twins are ordered by `to`, then `from` and then `piece`, with none lowest. Plays are ordered by highest total, and then by first twin. A call that fails leaves the book as it was. As in a Book, a move isn't checked against the board.

Two boards are the same when they have the same shape, and their symmetries combine into the same transforms, switched off by the same kinds. So you can reorder your symmetries, or add some that follow from the others, and still load your books.

## Carrying a book over to new symmetries
A saved book loads only on the board that saved it. If you improve your description, load the book with the old one, and merge it into a new book. The two need the same numbers of squares, kinds and players.

```stet
import games/boardpack { Board, CountingBook, Move, Position, Shape, Symmetry }
import games/boardpack/grid

fn main() {
  // Connect Four was described with only its mirror, and a book was saved.
  shape = Shape { squares: 42, kinds: 2 }
  mirror = Symmetry { squares: grid.mirror(7, 6) }
  var first = CountingBook.new(Board.new(shape, [mirror]))
  first.add(Position.new(turn: 0), Move { to: 2 }, 3)
  first.add(Position.new(turn: 1), Move { to: 4 }, 2)
  saved = first.save()

  // Load it with that description, and merge it into a book that has the color swap too.
  loaded = CountingBook.load(Board.new(shape, [mirror]), saved)
  color_swap = Symmetry { kinds: [1, 0], players: [1, 0] }
  var book = CountingBook.new(Board.new(shape, [mirror, color_swap]))
  book.merge(loaded)

  Console.print("{loaded.size()} positions became {book.size()}")  // 2 positions became 1
  for play in book.get(Position.new(turn: 1)) {
    Console.print("{play.twins.map(move => move.to)} {play.total}")  // [2, 4] 5
  }
}
```

Plays that are the same on your board share one total. Your book keeps its own board, so from then on, what it saves loads with the new description.

Adding a symmetry or shortening an `unless` never makes a play ambiguous, but the reverse can. A book with the mirror counts squares 2 and 4 as one play, and doesn't know how often each was played. So a book without the mirror refuses it with `:ambiguous_play`. That depends on the plays and not just on the boards, so the merge is accepted if each of the other book's plays is a single play on your board.

## The key
First comes the occupancy mask, in as few bytes as the board needs, with square 0 in the lowest bit. Then come four-bit codes, low half of a byte first: each piece's kind in the order of the squares, the turn, and a 0 if half a byte is left.

Of the positions that the symmetries connect, the key holds the one with the lowest turn, then the lowest mask, and then the lowest kind on the highest square where they differ.

## A saved counting book
Numbers have their lowest byte first.

| Bytes | What they hold |
|-|-|
| 8 | `bpcount1`, in ASCII |
| 8 | The size of the whole saved book |
| 32 | The board's fingerprint |
| Any number | Each position's key and then its plays, in the order of the keys' bytes |
| 4 | The CRC-32 of all the bytes before it, as gzip has it |

A play takes eight bytes, and is written as its first twin in the position that the key holds. A position's plays are in the order of those twins.

| Bytes | What they hold |
|-|-|
| 1 | `piece + 1`, or 0 for none |
| 1 | `from + 1`, or 0 for none |
| 1 | `to` |
| 1 | 1 for the position's last play, and otherwise 0 |
| 4 | The total |

The fingerprint is the SHA-256 of a byte each for the number of squares, kinds and players, and then a row for each transform and each smallest set of kinds whose absence allows it. A row has a byte for what each of 64 squares, 16 kinds and 16 players becomes, and then the set as a two-byte number, with kind 0 in the lowest bit. Rows are ordered by those 96 bytes, and then by that number.

The checksum catches accidents. Someone who edits a book on purpose can work out a new one.

## Speed
These were measured on one core of an AMD EPYC (Zen 5), whose shared cache moves the times of single lookups by a quarter.

bench/engine.stet is an engine that files 6.2 million positions of four games from its bitboards, looks up a mirrored or color-swapped twin of each, and restores every key.

| It uses | A round, AVX-512 | A round, AVX2 | Peak memory |
|-|-:|-:|-:|
| A Book, with `put_all` and `get_all` | 0.54 s | 0.79 s | 76 MB |
| A Book, with `put` and `get` | 1.0 s | 1.8 s | 76 MB |
| `pack`, and a Map | 1.6 s | 2.2 s | 215 MB |

bench/main.stet times packing alone, on two million random positions of each game. Up to eight transforms are tried at once, or 256 in a game that has more, and positions on which many of them tie take longest.

| Game | Mean key | Pack, AVX-512 | Pack, AVX2 | Unpack and undo, AVX-512 | Unpack and undo, AVX2 |
|-|-:|-:|-:|-:|-:|
| Chess, 16 to 32 pieces | 21 bytes | 20 ns | 40 ns | 10 ns | 29 ns |
| Chess, 3 to 7 pieces and no pawns | 11 bytes | 21 ns | 42 ns | 10 ns | 29 ns |
| Othello | 25 bytes | 19 ns | 39 ns | 10 ns | 29 ns |
| Othello, full, where every mask ties | 41 bytes | 51 ns | 115 ns | 10 ns | 30 ns |

`Board.new` takes under a tenth of a second for 40,320 transforms, even if you list them all. But its time and memory also grow with the number of ways that `unless` lists combine, which `max_transforms` doesn't limit. Sixteen different lists, among that many transforms, can take minutes and gigabytes.

bench/counting.stet takes a CountingBook of five million random positions through each job, with five to six million moves added. It was measured on one core of a shared Intel Xeon with AVX-512, where a time can double from one run to the next.

| Game | Add all | Look up all | Merge in as many | Trim | Save | Load | Entries | Saved size |
|-|-:|-:|-:|-:|-:|-:|-:|-:|
| Chess | 2.2 s | 1.7 s | 1.3 s | 0.3 s | 1.3 s | 1.6 s | 2.7 s | 135 MB |
| Othello | 1.0 s | 1.7 s | 0.8 s | 0.2 s | 1.0 s | 1.6 s | 2.7 s | 168 MB |
| Connect Four | 1.7 s | 2.9 s | 1.0 s | 0.2 s | 1.6 s | 1.5 s | 2.8 s | 139 MB |
| 4x4x4 tic-tac-toe | 3.0 s | 5.1 s | 1.6 s | 0.3 s | 1.6 s | 2.8 s | 3.2 s | 122 MB |

Filling one of those books peaks at about 555 MB, or 111 bytes a position, and saving it at about 835 MB. An answer that you keep holds about 40 bytes for each play and each twin. A merge needs at least 16 more bytes for each of the other book's plays while it runs.

Carrying the same moves over from a book with no symmetries took 2.5 to 3.6 s in those games. Such a merge first files the other book on your board, so it needs room for one more book, and the whole program peaked at about 1.75 GB. If the other book has symmetries that yours lacks, each position is tried against those as well, which takes no more room. Five million then took 3 to 8 s, in games with 120 to 384 transforms.

Adding, looking up, loading and merging from other symmetries each pack a position. bench/quarto.stet adds, loads and carries over five million positions of Quarto, with the 384 transforms that rename its pieces. Each job usually took 4 to 6 s on that Xeon, and 6 to 9 s without AVX-512. These take longer than ten seconds, or can:
- **Thousands of transforms.** With all of Quarto's 12,288, packing took 5 µs and `add` took 7 µs, so five million would take over half a minute.
- **An `unless` on a kind that hundreds of transforms rename,** or many different `unless` lists. A transform is tried once for each smallest set of kinds whose absence allows it. With `unless: [0]` on Quarto's three symmetries, 384 transforms make 16,511 of those, and each job took 31 to 35 s, or about 50 s without AVX-512.
- **Hundreds of transforms that give the same mask to a position with dozens of pieces.** Adding five million full boards of 4x4x4 tic-tac-toe took 8 s, or 16 s without AVX-512.
- **Hundreds of transforms that leave a position as it is,** since each is tried on its move. With 384 that only move unused squares, `add` took 2 to 3 µs, and merging five million into a book without them took about 30 s.

## What's proved
These hold for every game, position and move. Two positions are *connected* if a chain of your symmetries leads from one to the other, each used forward or backward. A symmetry links a position to its image only if the position has none of its `unless` kinds. The laws about several calls are in proved.stet, and the lemmas in proofs/.

**Keys**
- Unpacking a key and undoing its transform gives a position that's `==` to the one that was packed. `==` sees only the pieces and the turn.
- Two positions share a key exactly when they're connected.
- A key is laid out as "The key" says, and holds the lowest of the connected positions. The order in which you list the symmetries makes no difference to it.
- `key_size` gives a key's size, whatever follows it.

**Moves**
- A move that's translated there and back has its original squares and piece.
- Playing a translated move on the transformed board leaves the same pieces as playing yours and then transforming. That includes drops and promotions.

**Books**
- `get` returns the last move that was put for a connected position, or none if there's no such move. It's translated in a way that takes that position to yours. For the same position, it comes back unchanged.
- `put` changes the answer for no position that isn't connected, and a `put` that's refused changes none.
- `put_all` files each item in order, up to the first that doesn't fit. If every item fits, `get_all` gives each in order what `get` would. These two are proved for simple closures, such as one that reads a field, and not for every closure.
- Undoing an entry's transform gives a position and a move that were put, and haven't been replaced.

In a symmetric position, several transforms can lead to the same key, and they translate a move differently. That `pack` and both books use one that your symmetries allow there, and not one that an `unless` switches off, is only tested.

**Counting books**
- An `add` or a `merge` that's refused leaves the book as it was.
- A `merge` that's accepted raises the sum of your stored totals by exactly the sum of the other book's, and your book keeps its board. Which play gets each total is only tested.
- `merge` fails with `:other_board` exactly when the shapes differ. Which books of your shape it accepts is only tested.
- `get` refuses just the positions that don't fit the board.
- No call panics, whatever bytes `load` is given.

The rest is only tested, including the totals that `get` returns, and that a saved book loads as it was.

**Refusals and crashes**
- `pack`, and a Book's `put` and `get`, refuse just the positions that don't fit the board. `pack`'s reason is true.
- `unpack` refuses just the bytes that aren't the key of a position that fits.
- `Board.new` refuses every symmetry that doesn't suit the shape. If they all suit it, the only reason that it can give is too many transforms.
- No index or sum in the package can panic. The only panic that can be reached is a Book's, at about three billion keys of one size. Your own closures can still panic, and so can passing a number that's outside its type, such as square 64, which is checked at run time.
- `pack`, and a Book's `put` and `get`, always end. `pack`, `unpack` and a Book's `get` don't allocate.

The proofs assume that Stet's own library does what it claims, some of which isn't proved, and that memory doesn't run out. They're about the source, and not the machine code. They can't tell whether your symmetries really preserve play. Some indexes are still checked as the code runs, though they're proved never to fail.

If your program has claims that rest on these, its `stet prove` proves the package's again, which takes a minute or so the first time. `claim never panics` on your own function can rest on them, but a file that says `must not panic` can't, so a release rejects its calls of `pack` and `Board.new`.

## What's only tested
- Which transform `pack` picks when several lead to the key, and so what a saved `transform_id` means. That includes the identity being first, and ids not depending on the order of the symmetries.
- That `Board.new` ends, that extra symmetries which follow from the others cost it little, and that it refuses for too many transforms only when there are.
- That a Book's `entries` lists every standard key once and in order, and that `size` counts them.
- What `get_all` has answered when it meets a position that doesn't fit.
- Which reason `Board.new`, `unpack` and a Book give for a refusal.
- The lists that `grid` makes.
- A CountingBook's totals, twins and orders, its trimming, which plays a merge adds to, which additions it refuses, and which merges it refuses as ambiguous or too high.
- Which boards count as the same, the saved layout, that a saved book loads with the same answers, and what `load` refuses. That a CountingBook's calls end is only tested too, and their memory is only measured.

The tests also compare keys with a plain packer on made-up games, and with the known counts for tic-tac-toe and for two chess kings. They compare a Book with a Map, a CountingBook with a plain one that follows each symmetry in turn, and keys and transform ids with checksums from earlier versions. test/optimized.sh repeats those comparisons on x86-64's real vector instructions, restores eight million positions, and checks the engine's results. Other processors haven't been tried. test/tie_costs.sh times counting in made-up games whose transforms tie, and slow/quarto.sh times Quarto at full size. test/merges.sh compares 60,000 merges between different descriptions with the plain counting book's. test/merge_memory.sh measures a merge's memory, as slow/merge_memory.sh does at full size, and test/answer_memory.sh measures kept answers'. test/five_million.sh takes a counting book of five million positions through every job, and test/carry_over.sh runs the example of carrying one over. test/importer.sh adds the package to a new program, and slow/importer_claims.sh proves claims there.

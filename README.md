# boardpack
boardpack is a Stet package for authors of board game engines, who keep millions of positions in opening books and test suites. It turns a position into a short key, and gives mirrored and color-swapped positions the same key whenever your game's rules allow it. It also translates moves, so a move that you file for one position can be played in all the others.

Add it to your project with `stet add path/to/boardpack games/boardpack`. This program files one move of tic-tac-toe, and finds it again with the board turned and the colors swapped.

```stet
import games/boardpack { Board, Book, Move, Position, Shape, Symmetry }
import games/boardpack/grid

fn main() {
  // Squares 0 to 8 run along the rows. X is kind 0 and player 0, and O is kind 1 and player 1.
  board = Board.new(Shape { squares: 9, kinds: 2 }, [
    Symmetry { squares: grid.mirror(3, 3) },
    Symmetry { squares: grid.quarter_turn(3) },
    Symmetry { kinds: [1, 0], players: [1, 0] },
  ])

  // X has the top left corner, and O's answer is the opposite one.
  var seen = Position.new(turn: 1)
  seen.put(square: 0, kind: 0)
  var book = Book.new(board)
  book.put(seen, Move { to: 8 })

  // In a later game, O has the top right corner.
  var met = Position.new(turn: 0)
  met.put(square: 2, kind: 1)
  if book.get(met) is some(move) { Console.print("play on square {move.to}") }

  // The book found it because the positions share a key. A key's transform leads back to mine.
  packed = board.pack(met)
  Console.print("same key: {packed.key == board.pack(seen).key}")
  Console.print("restored: {packed.transform.undo(board.unpack(packed.key.bytes())) == met}")
}
```

It prints:

```text
play on square 6
same key: true
restored: true
```

## Which part to use
You always start by describing your game as a `Board`. What comes next depends on what you want to keep for each position.

- **Use keys alone** to keep a score or any other data of your own, to find duplicates, or to write positions in your own files. A chess position takes at most 25 bytes.
- **Use a `Book`** to keep one move for each position, in memory. It needs about a third of the memory of a `Map<Key, Move>`, but it has no call to save it.
- **Use a `CountingBook`** to count how often each move was played in each position. It can be trimmed, merged with another, saved and loaded.

Read "Limits" before you save anything, or if your game has drops or passes.

## Describing a game
A `Shape` gives the numbers of squares, piece kinds and players, which are each numbered from 0. Each color's pieces are separate kinds, and there are two players unless you say otherwise. The board can have any outline.

A `Symmetry` lists what each square, kind and player becomes, and a list that you leave out changes nothing. `grid` has the lists for rectangles. Symmetries work in both directions and are combined, so you only need enough to generate the rest. Each combination is a *transform*, and the three symmetries above make 16. Two positions are *connected* if a chain of your symmetries leads from one to the other.

A symmetry's `unless` names kinds that switch it off while they're on the board, as a pawn does for turning a chess board. It's tested on the position that the symmetry starts from, so a color swap that names only White's pawn still connects a position with a white pawn to one with a black pawn. You'll usually want to name both.

`Position.new(turn)` makes an empty position, which has `put`, `remove` and `piece_at`, and for bitboards `put_all` and `squares_of`. A `Move` has a square `to`, and may have a square `from` and a `piece` to drop or promote to.

demo/ is a small chess book, and demo/chess.stet describes chess with castling and en passant. Build it with `stet build demo/main.stet -o tmp/demo`, and run `tmp/demo`.

## Using keys alone
Connected positions share one *standard* position, and that's the one in their key. Packing also gives you the transform that leads to it. Apply that transform to a move before you store it, and undo it on a move that you look up.

| Call | What it does |
|-|-|
| `board.pack(position)` | Returns the `key`, the `transform` and its `transform_id`. It fails on a square, kind or player that the board doesn't have. |
| `key.bytes()` | Returns the bytes to save. A Key can also go in a Map or a Set, where it takes 48 bytes. |
| `board.unpack(bytes)` | Returns the position in a key, or fails if the bytes aren't a position of this board. |
| `board.key_size(bytes)` | Returns the size of the first key, among keys that are stored end to end. |
| `transform.apply_move(move)`, `undo_move(move)` | Translates your move into one to store, or a stored one back. |
| `transform.apply(position)`, `undo(position)` | Does the same for a position. `apply_square` and `undo_square` do it for one square. |

To restore an exact position later, save its key and its `transform_id`, and undo `board.transforms[id]` on the unpacked key.

## Keeping one move in a Book
| Call | What it does |
|-|-|
| `book.put(position, move)` | Files a move, in place of any that the position's key had. |
| `book.get(position)` | Returns the move, translated to this position, or none. |
| `book.put_all(items, position_of, move_of)` | Calls `put` for each item. |
| `book.get_all(items, position_of, answer)` | Calls `answer(item, move)` with what `get` returns for each item, in order. |
| `book.entries()` | Gives a `for` loop each `key`, with its stored `move` and a `transform_id`. Undoing that transform gives the position and move as they were last put. |
| `book.size()`, `book.board` | Give the number of keys, and the board. |

The first four fail on a position that doesn't fit the board. If you have a list of positions, use `put_all` and `get_all`, which are about twice as fast as a loop. They ask for up to 64 positions at a time, so don't have their closures take turns reading one stream.

## Counting moves in a CountingBook
Two positions with their moves are the same *play* when a chain of your symmetries takes one position and its move to the other, piece included. A CountingBook keeps one total for each play. Different moves that are the same play in one position are *twins*, like the four corners of an empty board.

```stet
import games/boardpack { Board, CountingBook, Move, Position, Shape, Symmetry }
import games/boardpack/grid

fn main() {
  board = Board.new(Shape { squares: 9, kinds: 2 }, [
    Symmetry { squares: grid.mirror(3, 3) },
    Symmetry { squares: grid.quarter_turn(3) },
    Symmetry { kinds: [1, 0], players: [1, 0] },
  ])

  // Each game of tic-tac-toe is the squares that were played, in order.
  games: List<List<Int>> = [[0, 4, 8], [8, 4, 1], [2, 1], [4, 0], [4, 6], [1, 4]]
  var book = CountingBook.new(board)
  for game in games {
    var position = Position.new(turn: 0)
    for square in game {
      book.add(position, Move { to: square })
      position.put(square, kind: position.turn)
      position.turn = 1 - position.turn
    }
  }

  book.trim(2)
  saved = book.save()  // These are the bytes to keep in a file.

  // The engine loads it, and asks for a first move.
  loaded = CountingBook.load(board, saved)
  for play in loaded.get(Position.new()) {
    Console.print("{play.twins.map(move => move.to)} {play.total}")
  }
}
```

It prints:

```text
[0, 2, 6, 8] 3
[4] 2
```

| Call | What it does |
|-|-|
| `book.add(position, move, count)` | Adds `count`, or 1, to a play's total. It fails with a `Misfit` if the position doesn't fit, or a `BadCount` if the count is below 1 or the total would be too high. |
| `book.get(position)` | Returns each `Play` once, with its `total` and all its `twins` on your board, even those that you never added. It fails if the position doesn't fit. |
| `book.trim(min_total)` | Drops each play whose total is lower, and each position that's left with none. |
| `book.merge(other)` | Adds another book's totals to yours. It fails with the first `BadMerge` that applies of `:other_board` for another shape, `:ambiguous_play` and `:total_too_high`. |
| `book.save()` | Returns bytes that depend only on the board and the totals. |
| `CountingBook.load(board, bytes)` | Accepts only what `save` could have returned. It fails with a `BadBook`, which is `:damaged` or `:other_board`. |
| `book.entries()` | Gives a `for` loop each `key`, in the order of their bytes, with the `plays` of the position that it holds. |
| `book.size()`, `book.play_count()`, `book.board` | Give the number of positions, the number of plays, and the board. `play_count` visits every position. |

Plays are ordered by highest total, and then by first twin. Twins are ordered by `to`, then `from` and then `piece`, with none lowest. A call that fails leaves the book as it was.

### Carrying a book over to new symmetries
A saved book loads only on the same board. Two boards are the same when they have the same shape, and their symmetries combine into the same transforms, switched off by the same kinds. So you can reorder your symmetries, or add some that follow from the others. For any other change, load the book with the old description, and merge it into a new book of the same shape.

```stet
import games/boardpack { Board, CountingBook, Move, Position, Shape, Symmetry }
import games/boardpack/grid

fn main() {
  // Connect Four was described with only its mirror, and a book was saved.
  shape = Shape { squares: 42, kinds: 2 }
  mirror = Symmetry { squares: grid.mirror(7, 6) }
  var first = CountingBook.new(Board.new(shape, [mirror]))
  first.add(Position.new(turn: 0), Move { to: 2 }, 3)
  first.add(Position.new(turn: 1), Move { to: 4 }, 2)
  saved = first.save()

  // Load it with that description, and merge it into a book that has the color swap too.
  loaded = CountingBook.load(Board.new(shape, [mirror]), saved)
  color_swap = Symmetry { kinds: [1, 0], players: [1, 0] }
  var book = CountingBook.new(Board.new(shape, [mirror, color_swap]))
  book.merge(loaded)

  Console.print("{loaded.size()} positions became {book.size()}")
  for play in book.get(Position.new(turn: 1)) {
    Console.print("{play.twins.map(move => move.to)} {play.total}")
  }
}
```

It prints:

```text
2 positions became 1
[2, 4] 5
```

Plays that are the same on your board share one total. Your book keeps its own board, and the other book doesn't change.

A merge is refused with `:ambiguous_play` just when one of the other book's plays is several plays on your board. For example, a book with the mirror counts squares 2 and 4 as one play, and can't tell a book without the mirror how often each was played. Adding a symmetry or shortening an `unless` never causes that.

## Limits
**What you can describe**
- A board has at most 64 squares, 16 kinds and 16 players. A number beyond those, such as square 64, panics in your own code, so test a number from outside with `Square.of` and the like.
- A position is only its pieces and its turn, so counters and pieces in hand aren't in the key. Anything else that affects play has to be a kind, such as "rook that may castle".
- The package uses only the symmetries that you declare, and trusts you that they preserve play. `unless` is the only condition that one can have.
- `unless` looks only at the pieces on the board, and never at a piece that a move drops or promotes to. **If such a move would break a symmetry, your game has to leave that symmetry out.** With the demo's quarter turn, a pawn drop on a2 for kings on e1 and e8 comes back as a pawn drop on b1 for kings on a5 and h5.
- Neither book checks a move against the board. A square that the board doesn't have comes back unchanged, so you can write a pass as a move to a spare square.
- A board of 64 squares has no spare square, so a pass that's written as a move is translated like any other. In Othello, a move from 0 to 0 can come back as one from 7 to 7, and the passes in one position can be counted as several plays.

**What you save and merge**
- A key doesn't record its board, so a key from another description can unpack as a different position, with no refusal.
- Nor does a `transform_id`. Once you add a symmetry, a saved key and id can restore another position, with no refusal. So restore your positions with the old description, and pack them again with the new one.
- `merge` can't tell another game from yours if it has the same numbers of squares, kinds and players.
- A saved book's checksum catches accidents, but someone who edits a book on purpose can work out a new one.

**Sizes**
- A play's total can be at most 4,294,967,295.
- A Book panics beyond about three billion keys of one size.
- `Board.new` fails if the symmetries make more than `max_transforms`, an optional argument that's 65,536 by default.

**What can be slow**
- A single `unless` can slow `Board.new`, if it names a kind that the symmetries rename. With 40,320 transforms it took 3.7 s and 218 MB, against 0.05 s without it.
- Nothing limits the ways that `unless` lists combine. Sixteen different lists, among that many transforms, can take `Board.new` many minutes and over a gigabyte.
- A Book's hash is fixed, so someone who chooses your positions could make it slow. Use a Map for those.
- A job on a CountingBook of five million positions should take about ten seconds at most. It can take longer in these cases:
  - The game has thousands of transforms.
  - An `unless` names a kind that hundreds of transforms rename, or there are many different lists.
  - Hundreds of transforms fill the same squares, in a position with dozens of pieces.
  - Hundreds of transforms leave a position as it is.

## What's proved
The compiler proves these for every game, position and move.

**Keys**
- Unpacking a key and undoing its transform gives a position that's `==` to the one that was packed. `==` sees only the pieces and the turn.
- Two positions share a key exactly when they're connected.
- A key is laid out as "Byte layouts" says, and holds the lowest of the connected positions. The order in which you list the symmetries makes no difference to it.
- `key_size` gives a key's size, whatever follows it.

**Moves**
- A move that's translated there and back has its original squares and piece.
- Playing a translated move on the transformed board leaves the same pieces as playing yours and then transforming. That includes drops and promotions.

**Books**
- `get` returns the last move that was put for a connected position, or none if there's no such move. It's translated in a way that takes that position to yours. For the same position, it comes back unchanged.
- `put` changes the answer for no position that isn't connected, and a `put` that's refused changes none.
- `put_all` files each item in order, up to the first that doesn't fit. If every item fits, `get_all` gives each in order what `get` would. These two are proved for simple closures, such as one that reads a field, and not for every closure.
- Undoing an entry's transform gives a position and a move that were put, and haven't been replaced.

**Counting books**
- An `add` or a `merge` that's refused leaves the book as it was.
- A `merge` that's accepted raises the sum of your stored totals by exactly the sum of the other book's, and your book keeps its board. Which play gets each total is only tested.
- `merge` fails with `:other_board` exactly when the shapes differ. Which books of your shape it accepts is only tested.
- `get` refuses just the positions that don't fit the board.
- No call panics, whatever bytes `load` is given.

**Refusals and crashes**
- `pack`, and a Book's `put` and `get`, refuse just the positions that don't fit the board. `pack`'s reason is true.
- `unpack` refuses just the bytes that aren't the key of a position that fits.
- `Board.new` refuses every symmetry that doesn't suit the shape. If they all suit it, the only reason that it can give is too many transforms.
- No index or sum in the package can panic. The only panic that can be reached is a Book's, at about three billion keys of one size. Your own closures can still panic, and so can passing a number that's outside its type, such as square 64, which is checked at run time.
- `pack`, and a Book's `put` and `get`, always end. `pack`, `unpack` and a Book's `get` don't allocate.

The proofs assume that Stet's own library does what it claims, some of which isn't proved, and that memory doesn't run out. They're about the source, and not the machine code. They can't tell whether your symmetries really preserve play. Some indexes are still checked as the code runs, though they're proved never to fail.

If your program has claims that rest on these, its `stet prove` proves the package's again, which takes a minute or so the first time. `claim never panics` on your own function can rest on them, but a file that says `must not panic` can't, so a release rejects its calls of `pack` and `Board.new`.

## What's only tested
- **Which transform is picked.** In a symmetric position, several transforms lead to the same key, and they translate a move differently. Tests check that `pack` and both books use one that no `unless` switches off, that the identity is first, and that a `transform_id` doesn't depend on the order of the symmetries.
- **Most of a CountingBook.** Tests check its totals, twins, orders and trimming, which plays a merge adds to, which additions it refuses, and which merges it refuses as ambiguous or too high. They also check that its calls end. Its memory is only measured.
- **Saving and loading.** Tests check the saved layout, that a book loads with the same answers, what `load` refuses, and which boards count as the same.
- **The rest of a Book.** Tests check that `entries` lists every key once and in order, that `size` counts them, and what `get_all` has answered when it meets a position that doesn't fit.
- **Making a board.** Tests check the lists that `grid` makes, that `Board.new` ends, that symmetries which follow from the others cost it little, and that it refuses for too many transforms only when there are.
- **Reasons.** Tests check which reason `Board.new`, `unpack` and a Book give for a refusal.

The tests compare the package with a slow, plain version on thousands of made-up games, and compare its keys and transform ids with checksums from earlier versions. They run on x86-64 with and without AVX-512. Other processors haven't been tried.

## Byte layouts
You only need these to read keys or saved books without the package.

### A key
First comes a mask of the occupied squares, in as few bytes as the board needs, with square 0 in the lowest bit. Then come four-bit codes, low half of a byte first: each piece's kind in the order of the squares, the turn, and a 0 if half a byte is left.

Of the positions that the symmetries connect, the key holds the one with the lowest turn, then the lowest mask, and then the lowest kind on the highest square where they differ.

### A saved counting book
Numbers have their lowest byte first.

| Bytes | What they hold |
|-|-|
| 8 | `bpcount1`, in ASCII |
| 8 | The size of the whole saved book |
| 32 | The board's fingerprint |
| Any number | Each position's key and then its plays, in the order of the keys' bytes |
| 4 | The CRC-32 of all the bytes before it, as gzip has it |

A play takes eight bytes, and is written as its first twin in the position that the key holds. A position's plays are in the order of those twins.

| Bytes | What they hold |
|-|-|
| 1 | `piece + 1`, or 0 for none |
| 1 | `from + 1`, or 0 for none |
| 1 | `to` |
| 1 | 1 for the position's last play, and otherwise 0 |
| 4 | The total |

The fingerprint is the SHA-256 of a byte each for the number of squares, kinds and players, and then a row for each transform and each smallest set of kinds whose absence allows it. A row has a byte for what each of 64 squares, 16 kinds and 16 players becomes, and then the set as a two-byte number, with kind 0 in the lowest bit. Rows are ordered by those 96 bytes, and then by that number.

## Speed and memory
On a recent x86-64 processor, packing a chess or Othello position takes about 20 ns with AVX-512, and 40 ns without. A CountingBook of five million positions peaks at about 555 MB while it's filled, and each job on it takes a few seconds. bench/README.md has the measurements.

## Working on the package
boardpack.stet lists the public names, and each module begins by saying what it's for. The laws about several calls are in proved.stet, and the lemmas are in proofs/. NOTES.md has the rules that must always hold.

Run `stet prove --thorough` and then `stet test --thorough --scripts` before you commit a change. The second also runs the scripts in test/, which try optimized builds, large books and the programs on this page. The scripts in slow/ take longer, so run them by hand after you change a claim or anything that affects speed. Each script begins by saying what it checks.

// Saving and loading a CountingBook, and which boards count as the same.

import boardpack { Board, CountingBook, Move, Position, Shape, Symmetry }
import codec
import crc
import boardpack/grid
import ../demo/chess
import ./counting_helpers {
  at_the_limit, contents, first_moves, king_moves, merged, one_mark, replies,
}
import ./descriptions { color_swap }
import ./tic_tac_toe { mirror, nine_squares, o, quarter_turn, x }

fn all_sixteen() -> Board {
  nine_squares(tic_tac_toe.board().transforms.reversed().map(transform => {
    swap: List<Int> = if transform.apply(Position.new(x)).turn == o { [1, 0] } else { [] }
    squares = List.filled_by(9, square => Int(transform.apply_square(square)))
    Symmetry { squares, kinds: swap, players: swap }
  }))
}

fn are_the_same(a: Board, b: Board) -> Bool {
  _ = CountingBook.load(a, CountingBook.new(b).save()) catch :other_board { return false }
  true
}

// Returns a tic-tac-toe book with these keys and plays, and with the right size and checksum.
fn forged(body: [u8]) -> List<u8> {
  var bytes = concat([first_moves().save()[..48], body])
  bytes.store_le64(8, u64(bytes.size + 4))
  bytes.put_le32(crc.crc32(0, bytes))
  bytes
}

fn load_forged(hex: Str) -> CountingBook {
  CountingBook.load(tic_tac_toe.board(), forged(codec.from_hex(hex.replace(" ", "")) else never))
}

// These were worked out apart from the package, from the layout in README.md.
test "a book is saved in the documented layout" {
  expect codec.hex(first_moves().save())
    == [
      "6270636f756e74314f00000000000000",
      "2512d8253c53c5e536a663607caeecdeac81abb23d2df607103a90d0c44a4c30",
      "000000",
      "000000000c000000",
      "0000010005000000",
      "0000040105000000",
      "4f0cd642",
    ].join("")
  expect first_moves().save().size <= 127
}

test "the bytes don't depend on the order or the side that plays came from" {
  var book = CountingBook.new(all_sixteen())
  book.add(Position.new(x), Move { to: 7 }, 5)
  book.add(Position.new(o), Move { to: 4 }, 5)
  for corner in [8, 6, 2, 0] { book.add(Position.new(o), Move { to: corner }, 3) }
  expect book.save() == first_moves().save()
}

test "a book loads with the same answers, on any description of its board" {
  book = each(first_moves(), replies(), at_the_limit(), CountingBook.new(tic_tac_toe.board()))
  loaded = CountingBook.load(all_sixteen(), book.save())
  expect contents(loaded) == contents(book)
  for position in [Position.new(x), Position.new(o), one_mark(o, 2, turn: x)] {
    expect loaded.get(position) == book.get(position)
  }
}

test "another board's book is refused" {
  expect CountingBook.load(
    nine_squares([mirror, quarter_turn]),
    first_moves().save(),
  ) fails :other_board

  var symmetries = chess.symmetries()
  symmetries[1].unless = []
  expect CountingBook.load(
    Board.new(chess.shape, symmetries),
    king_moves().save(),
  ) fails :other_board
}

test "bytes that are cut short, lengthened or changed are refused as damaged" {
  board = each(tic_tac_toe.board(), nine_squares([]))
  saved = first_moves().save()
  for size in 0..saved.size {
    expect CountingBook.load(board, saved[..size]) fails :damaged
  }

  for byte in 0..256 {
    expect CountingBook.load(board, saved + [u8(byte)]) fails :damaged
  }

  for at in 0..saved.size {
    for flipped in 1..256 {
      var changed = copy saved
      changed[at] ^= u8(flipped)
      expect CountingBook.load(board, changed) fails :damaged
    }
  }
}

test "a right checksum doesn't get in what saving couldn't have written" {
  expect load_forged("000000 0000000001000000 1040040101000000 010001 0000010101000000").size() == 2

  for hex in [
    "00",                                               // Part of a key.
    "000000",                                           // A key with no plays.
    "000000 00000001010000",                            // Part of a play.
    "000000 0000000001000000",                          // No last play.
    "000000 0000000101000000 00",                       // Something after the last play.
    "000000 0000000100000000",                          // A total of 0.
    "000000 0000020101000000",                          // A twin that isn't the lowest.
    "000000 0000040001000000 0000000101000000",         // Plays out of order.
    "000000 0000040001000000 0000040101000000",         // The same play twice.
    "000000 1100040101000000",                          // Kind 16.
    "000000 0041040101000000",                          // From square 64.
    "000000 0000440101000000",                          // To square 68.
    "000000 0000040301000000",                          // A mark that isn't 0 or 1.
    "000001 0000040101000000",                          // A turn that isn't standard.
    "040001 0000040101000000",                          // A corner that isn't standard.
    "000010 0000040101000000",                          // Padding that isn't 0.
    "000200 0000040101000000",                          // A piece that's off the board.
    "010001 0000010101000000 000000 0000000101000000",  // Keys out of order.
    "000000 0000000101000000 000000 0000040101000000",  // The same key twice.
  ] {
    expect load_forged(hex) fails :damaged
  }
}

test "nor does it get in another layout's name, or a wrong size" {
  var bytes = first_moves().save()
  bytes[each(0..16)] ^= 2
  bytes.store_le32(bytes.size - 4, crc.crc32(0, bytes[..bytes.size - 4]))
  expect CountingBook.load(tic_tac_toe.board(), bytes) fails :damaged
}

test "whatever loads is what adding its plays would save" (changes: [(u8, u8)]) {
  saved = merged(first_moves(), replies()).save()
  var body = copy saved[48..saved.size - 4]
  for (at, byte) in changes.first_items(2) { body[Int(at) % body.size] = byte }

  loaded = CountingBook.load(tic_tac_toe.board(), forged(body)) catch :damaged { return }
  var rebuilt = CountingBook.new(tic_tac_toe.board())
  for entry in loaded.entries() {
    for play in entry.plays {
      rebuilt.add(loaded.board.unpack(entry.key), play.twins[play.twins.size - 1], play.total)
    }
  }

  expect rebuilt.save() == forged(body)
}

test "boards are the same however their symmetries are listed" {
  expect are_the_same(tic_tac_toe.board(), all_sixteen())
  expect are_the_same(chess.board(), Board.new(chess.shape, chess.symmetries().reversed()))

  unless_x = Symmetry { ..mirror, unless: [x] }
  unless_o = Symmetry { ..mirror, unless: [o] }
  unless_either = Symmetry { ..mirror, unless: [o, x] }
  expect are_the_same(nine_squares([unless_x, unless_o]), nine_squares([unless_o, unless_x]))
  expect are_the_same(nine_squares([unless_x]), nine_squares([unless_either, unless_x]))
  expect are_the_same(nine_squares([unless_x, color_swap]), nine_squares([color_swap, unless_o]))
  expect are_the_same(nine_squares([]), nine_squares([Symmetry { unless: [x] }]))
}

test "boards differ by any part of their shapes or their symmetries" {
  boards: List<Board> = [
    nine_squares([]),
    Board.new(Shape { squares: 10, kinds: 2 }, []),
    Board.new(Shape { squares: 9, kinds: 3 }, []),
    Board.new(Shape { squares: 9, kinds: 2, players: 3 }, []),
    nine_squares([mirror]),
    nine_squares([Symmetry { squares: grid.flip(3, 3) }]),
    nine_squares([Symmetry { ..mirror, kinds: [1, 0] }]),
    nine_squares([Symmetry { ..mirror, players: [1, 0] }]),
    nine_squares([Symmetry { ..mirror, unless: [x] }]),
    nine_squares([Symmetry { ..mirror, unless: [o] }]),
    nine_squares([Symmetry { ..mirror, unless: [x, o] }]),
    nine_squares([x, o].map(kind => Symmetry { ..mirror, unless: [kind] })),
  ]

  for i, a in boards {
    for j, b in boards { expect are_the_same(a, b) == (i == j) }
  }
}

// Small cases with exact answers. Most show one of the limits that README.md lists.

import boardpack { Board, Book, CountingBook, Move, Play, Position, Shape, Symmetry }
import codec
import boardpack/grid
import ./counting_helpers { one_mark }
import ./descriptions { color_swap, othello }
import ./tic_tac_toe { drawn, mirror, nine_squares, o, x }

fn hex_key(board: Board, position: Position) -> Text { codec.hex(board.pack(position).key.bytes()) }

test "once a symmetry is added, a saved key and id can restore another position" {
  (before, after) = (nine_squares([mirror]), nine_squares([mirror, color_swap]))
  position = drawn("..x", turn: o)
  expect hex_key(before, position) == "010010" and before.pack(position).transform_id == 1
  expect after.transforms[1].undo(after.unpack([0x01, 0x00, 0x10])) == drawn("o..", turn: x)
  expect hex_key(after, position) == "010001" and after.pack(position).transform_id == 3
}

test "a move to a spare square is one play from either side" {
  var book = CountingBook.new(tic_tac_toe.board())
  book.add(drawn("x.. ... ...", turn: o), Move { to: 63 })
  book.add(drawn("... ... ..o", turn: x), Move { to: 63 })
  expect book.size() == 1 and book.play_count() == 1
  expect book.get(drawn("x.. ... ...", turn: o)) == [Play { twins: [Move { to: 63 }], total: 2 }]
}

test "on 64 squares, a pass that's written as a move is translated like any other" {
  var book = CountingBook.new(othello.board())
  for square in [1, 6] {
    book.add(one_mark(0, square, turn: 1), Move { from: 0, to: 0 })
  }

  expect book.size() == 1 and book.play_count() == 2
  expect book.get(one_mark(0, 1, turn: 1)) == [
    Play { twins: [Move { from: 0, to: 0 }], total: 1 },
    Play { twins: [Move { from: 7, to: 7 }], total: 1 },
  ]
}

test "a merge can't tell another game of the same shape from mine" {
  shape = Shape { squares: 42, kinds: 2 }
  var other = CountingBook.new(Board.new(shape, []))
  other.add(Position.new(0), Move { to: 0 }, 3)

  var book = CountingBook.new(Board.new(shape, [Symmetry { squares: grid.mirror(6, 7) }]))
  book.merge(other)
  expect book.get(Position.new(0)) == [Play { twins: [Move { to: 0 }, Move { to: 5 }], total: 3 }]
}

test "a key unpacks on any board that it fits, even if it isn't standard there" {
  bytes: List<u8> = [0x00, 0x01, 0x10]
  position = drawn("... ... ..x", turn: o)
  expect tic_tac_toe.board().unpack(bytes) == position
  expect hex_key(tic_tac_toe.board(), position) == "010001"
  expect Board.new(Shape { squares: 16, kinds: 2 }, []).unpack(bytes) == position
  expect Board.new(Shape { squares: 17, kinds: 2 }, []).unpack(bytes) fails :too_short
}

test "`unless` keeps two positions apart only if it blocks the swap from both sides" {
  board = nine_squares([Symmetry { ..color_swap, unless: [each(x, o)] }])
  expect hex_key(board, drawn("x..", turn: x)) == "010000"
  expect hex_key(board, drawn("o..", turn: o)) == "010000"
  expect hex_key(board, drawn("xo.", turn: x)) == "03001000"
  expect hex_key(board, drawn("ox.", turn: o)) == "03000101"
}

test "a Book's entries come shortest first, and otherwise as they were first put" {
  var book = Book.new(nine_squares([mirror]))
  book.put(drawn("x.. .o.", turn: x), Move { to: 8 })
  book.put(drawn("... ..x", turn: o), Move { to: 4 })
  book.put(drawn("x.. ...", turn: o), Move { to: 4 })
  book.put(drawn("... x..", turn: o), Move { to: 0 })
  expect book.size() == 3
  expect book.entries().map(entry => codec.hex(entry.key)) == ["080010", "010010", "11001000"]

  first = book.entries().first() else panic("the book has entries")
  transform = book.board.transforms[first.transform_id]
  expect transform.undo(book.board.unpack(first.key)) == drawn("... x..", turn: o)
  expect transform.undo_move(first.move) == Move { to: 0 }
  expect book.get(drawn("... ..x", turn: o)) == Move { to: 2 }
}

test "a drop follows a symmetry that cycles three squares, kinds and players" {
  cycle = Symmetry { squares: [1, 2, 0], kinds: [1, 2, 0], players: [1, 2, 0] }
  var book = CountingBook.new(Board.new(Shape { squares: 3, kinds: 3, players: 3 }, [cycle]))
  book.add(one_mark(0, 0, turn: 1), Move { to: 1, piece: 1 }, 4)
  expect hex_key(book.board, one_mark(0, 0, turn: 1)) == "0402"
  expect book.get(one_mark(1, 1, turn: 2)) == [Play { twins: [Move { to: 2, piece: 2 }], total: 4 }]
  expect book.get(one_mark(2, 2, turn: 0)) == [Play { twins: [Move { to: 0, piece: 0 }], total: 4 }]
  expect book.get(one_mark(0, 0, turn: 2)) == []
}

// The books and helpers that the tests of counting, merging and saving share.

import boardpack { Board, CountingBook, Move, Play, Position, Symmetry }
import ../demo/chess { white }
import ./descriptions { connect_four }
import ./tic_tac_toe { o, x }

pub const max_total = 4_294_967_295
pub const different_shapes = "the books have different numbers of squares, kinds or players"

pub fn one_mark(kind: Int, square: Int, turn: Int) -> Position {
  var position = Position.new(turn)
  position.put(square, kind)
  position
}

pub fn drops(squares: [Int], total: Int) -> Play {
  Play { twins: squares.map(square => Move { to: square }), total }
}

pub fn chess_play(moves: Str, total: Int) -> Play {
  Play { twins: moves.words().map(text => chess.move(text)), total }
}

pub fn first_moves() -> CountingBook {
  var book = CountingBook.new(tic_tac_toe.board())
  for corner in [0, 2, 6, 8] { book.add(Position.new(x), Move { to: corner }, 3) }
  book.add(Position.new(x), Move { to: 4 }, 5)
  book.add(Position.new(o), Move { to: 7 }, 5)
  book
}

pub fn replies() -> CountingBook {
  var book = CountingBook.new(tic_tac_toe.board())
  book.add(one_mark(x, 0, turn: o), Move { to: 1 }, 2)
  book.add(one_mark(x, 0, turn: o), Move { to: 4 })
  book.add(one_mark(x, 8, turn: o), Move { to: 5 })
  book.add(one_mark(o, 6, turn: x), Move { to: 2 }, 3)
  book
}

pub fn king_moves() -> CountingBook {
  var book = CountingBook.new(chess.board())
  for pieces in ["Ka1 kh8", "Ka1 kh8 Pd4"] {
    for move in ["a1a2", "a1b1"] { book.add(chess.position(pieces, white), chess.move(move)) }
  }

  book
}

pub fn at_the_limit() -> CountingBook {
  var book = CountingBook.new(tic_tac_toe.board())
  book.add(Position.new(x), Move { to: 0 }, max_total)
  book
}

pub fn contents(book: CountingBook) -> List<(List<u8>, List<Play>)> {
  book.entries().map(entry => (copy entry.key, entry.plays))
}

pub fn merged(take book: CountingBook, other: CountingBook) -> CountingBook {
  book.merge(other)
  book
}

pub fn connect_four_openings(symmetries: [Symmetry]) -> CountingBook {
  var book = CountingBook.new(Board.new(connect_four.shape, symmetries))
  for game in 0..7.pow(6) {
    var position = Position.new(), heights = [0; 7]
    for ply in 0..6 {
      column = game / 7.pow(ply) % 7
      square = 7 * heights[column] + column
      book.add(position, Move { to: square })
      position.put(square, position.turn)
      position.turn = 1 - position.turn
      heights[column] += 1
    }
  }

  book
}

// Laws about more than one call. This file is only here for its proofs.

import ./board { Board, standards_match }
import ./book { Book, Filed, last_connected, last_is_newest, last_was_made_standard }
import ./key
import ./search
import ./shelf { too_many_keys }
import ./symmetry { connects }
import ./position { Kind, Position, Square, same_pieces_are_equal }
import ./transform { Move, Transform }

// Rule 1.
pub proof fn keys_come_back(board: Board, position: Position) {
  require board.shape.fits(position)

  spec packed = board.pack(position)
  claim packed.transform.undo(board.unpack(packed.key.bytes())) == position

  key.key_has_one_position(
    packed.key.bytes(),
    board.shape,
    board.unpack(packed.key.bytes()),
    packed.transform.apply(position),
  )
  positions_come_back(packed.transform, position)
}

// Rule 2.
pub proof fn keys_are_shared_when_connected(board: Board, a: Position, b: Position) {
  require board.shape.fits(a), board.shape.fits(b)
  claim (board.pack(a).key == board.pack(b).key) == connects(board.symmetries, a, b)

  (first, second) = (board.pack(a), board.pack(b))
  (x, y) = (first.transform.apply(a), second.transform.apply(b))
  standards_match(board, a, x, b, y)
  if x == y {
    key.position_has_one_key(first.key.bytes(), second.key.bytes(), board.shape, x)
  }

  if first.key == second.key {
    key.key_has_one_position(first.key.bytes(), board.shape, x, y)
  }
}

// Rule 4. What a key means to `unpack` depends only on the shape.
pub proof fn keys_ignore_the_order_of_symmetries(board: Board, other: Board, position: Position) {
  require board.shape == other.shape, board.shape.fits(position)
  require every each in board.symmetries { other.symmetries.has(each) }
  require every each in other.symmetries { board.symmetries.has(each) }
  claim board.pack(position).key == other.pack(position).key

  (first, second) = (board.pack(position), other.pack(position))
  (x, y) = (first.transform.apply(position), second.transform.apply(position))
  symmetry.connects_in_any_order(board.symmetries, other.symmetries, position, x)
  search.only_equals_tie(x, y)
  key.position_has_one_key(first.key.bytes(), second.key.bytes(), board.shape, x)
}

// Rule 3.
pub proof fn moves_come_back(transform: Transform, move: Move) {
  claim transform.undo_move(transform.apply_move(move)) == move
  claim transform.apply_move(transform.undo_move(move)) == move
}

pub proof fn squares_come_back(transform: Transform, square: Square) {
  claim transform.undo_square(transform.apply_square(square)) == square
  claim transform.apply_square(transform.undo_square(square)) == square
}

pub proof fn positions_come_back(transform: Transform, position: Position) {
  claim transform.undo(transform.apply(position)) == position

  same_pieces_are_equal(transform.undo(transform.apply(position)), position)
}

// A move would come back even if it were stored unchanged. This says that it follows its piece.
pub proof fn moves_follow_their_pieces(transform: Transform, position: Position, move: Move) {
  require move.from is some(from) and move.piece == position.piece_at(from)

  spec stored = transform.apply_move(move)
  spec standard = transform.apply(position)

  claim stored.from is some(start) and stored.piece == standard.piece_at(start)
  claim stored.to == transform.apply_square(move.to)
}

// The piece that the move names lands on `to`, or else the one that it picks up does.
spec fn lands(move: Move, position: Position) -> Kind? {
  move.piece else position.piece_at(try move.from)
}

// What a move leaves on a square.
spec fn piece_after(move: Move, position: Position, square: Square) -> Kind? {
  if square == move.to { return lands(move, position) }
  if move.from == square { none } else { position.piece_at(square) }
}

// This covers drops and promotions too. Translating a move and then playing it is the same as
// playing it and then transforming the board.
pub proof fn moves_play_alike(transform: Transform, before: Position, move: Move, after: Position) {
  require every square in 0..64 { after.piece_at(square) == piece_after(move, before, square) }
  claim every square in 0..64 {
    transform.apply(after).piece_at(square)
      == piece_after(transform.apply_move(move), transform.apply(before), square)
  }

  prove every square in 0..64 {
    transform.apply_square(transform.undo_square(square)) == square
  }
}

// Rule 5, without the words that the Book's own claims use. The move just put comes back as it was,
// a connected position gets one too, and no other position's answer changes.
pub fn puts_come_back(take book: Book, position: Position, move: Move, other: Position) -> Bool {
  proved require book.board.shape.fits(position), book.board.shape.fits(other)
  claim succeeds and result

  is_twin = book.board.pack(position).key == book.board.pack(other).key
  prove is_twin == connects(book.board.symmetries, position, other) by {
    keys_are_shared_when_connected(book.board, position, other)
  }

  spec earlier = book
  spec filed = Filed { position, move, transform_id: book.board.id_for(position) }
  before = book.get(other)
  book.put(position, move)
  proof {
    last_is_newest(earlier.history, filed, book.board, position)
    last_is_newest(earlier.history, filed, book.board, other)
  }

  prove book.answer_for(position) == move by {
    moves_come_back(book.board.transforms[book.board.id_for(position)], move)
  }

  (own, after) = (book.get(position), book.get(other))
  own == move and if is_twin { after is not none } else { after == before }
}

// The two transforms that translate an answer also take the position that it was put for to mine.
// So the move is for my board, and picks up my piece.
pub proof fn answers_are_for_my_board(book: Book, position: Position) {
  require book.board.shape.fits(position)

  spec transforms = book.board.transforms
  claim if last_connected(book.history, book.board, position) is some(filed) {
    transforms.get(filed.transform_id) is some(theirs)
      and book.board.pack(position).transform.undo(theirs.apply(filed.position)) == position
  }

  if last_connected(book.history, book.board, position) is some(filed) {
    last_was_made_standard(book, position)
    mine = book.board.pack(position).transform
    standards_match(
      book.board,
      filed.position,
      transforms[filed.transform_id].apply(filed.position),
      position,
      mine.apply(position),
    )
    positions_come_back(mine, position)
  }
}

// A claim on `get_all` can't name the calls of `answer`, so this one collects them.
pub fn get_all_answers_in_order(book: Book, positions: [Position]) -> List<(Position, Move?)> {
  claim succeeds == every position in positions { book.board.shape.fits(position) }
  claim if succeeds {
    result.size == positions.size
      and every at, position in positions { result[at] == (position, book.answer_for(position)) }
  }

  claim never panics

  var answers = List<(Position, Move?)>()
  book.get_all(positions, position => position, (position, move) => answers.push((position, move)))
  answers
}

// This claim isn't on `put_all`, where it would also have to hold of every caller's closures.
pub fn put_all_never_panics(edit book: Book, lines: [(Position, Move)]) {
  claim never panics except [too_many_keys]

  book.put_all(lines, line => line.0, line => line.1)
}

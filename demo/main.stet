// A book of chess moves that has two entries, and answers for their mirror images too.

import boardpack { Board, Key, Move, Position }
import codec
import ./chess { black, white }

type Book { board: Board, moves: Map<Key, Move> = Map() }

fn Book.learn(edit self, position: Position, move: Move) {
  packed = @board.pack(position)
  @moves[packed.key] = packed.transform.apply_move(move)
}

fn Book.look_up(self, position: Position) -> Move? {
  packed = @board.pack(position)
  packed.transform.undo_move(try @moves.get(packed.key))
}

fn main() {
  var book = Book { board: chess.board() }
  book.learn(chess.position("Kb6 Rh1 kb8", white), chess.move("h1h8"))
  book.learn(chess.position("Kb6 Pc7 ka8", white), chess.move("c7c8Q"))

  show(book, "rook mate", chess.position("Kb6 Rh1 kb8", white))
  show(book, "  turned sideways", chess.position("Kf7 Ra1 kh7", white))
  show(book, "  with Black to move", chess.position("Kb6 Rh1 kb8", black))
  show(book, "  if the rook may castle", chess.position("Kb6 Ch1 kb8", white))
  show(book, "pawn mate", chess.position("Kb6 Pc7 ka8", white))
  show(book, "  mirrored, for Black", chess.position("kg3 pf2 Kh1", black))
  show(book, "  turned sideways", chess.position("Kf7 Pg6 kh8", white))
}

fn show(book: Book, title: Str, position: Position) {
  key = codec.hex(book.board.pack(position).key.bytes())
  answer = book.look_up(position).map(move => chess.move_text(move)) else "not in the book"
  Console.print("{title.pad_end(26)}{key}  {answer}")
}

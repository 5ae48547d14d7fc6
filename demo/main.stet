// A book of chess moves that has two entries, and answers for their mirror images too.

import boardpack { Book, Position }
import codec
import ./chess { black, white }

fn main() {
  var book = Book.new(chess.board())
  book.put(chess.position("Kb6 Rh1 kb8", white), chess.move("h1h8"))
  book.put(chess.position("Kb6 Pc7 ka8", white), chess.move("c7c8Q"))

  show(book, "rook mate", chess.position("Kb6 Rh1 kb8", white))
  show(book, "  turned sideways", chess.position("Kf7 Ra1 kh7", white))
  show(book, "  with Black to move", chess.position("Kb6 Rh1 kb8", black))
  show(book, "  if the rook may castle", chess.position("Kb6 Ch1 kb8", white))
  show(book, "pawn mate", chess.position("Kb6 Pc7 ka8", white))
  show(book, "  mirrored, for Black", chess.position("kg3 pf2 Kh1", black))
  show(book, "  turned sideways", chess.position("Kf7 Pg6 kh8", white))
}

fn show(book: Book, title: Str, position: Position) {
  key = codec.hex(book.board.pack(position).key.bytes())
  answer = book.get(position).map(move => chess.move_text(move)) else "not in the book"
  Console.print("{title.pad_end(26)}{key}  {answer}")
}

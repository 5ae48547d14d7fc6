// Laws about more than one call. This file is only here for its proofs.

import ./position { Position, Square, same_pieces_are_equal }
import ./transform { Move, Transform }

pub proof fn moves_come_back(transform: Transform, move: Move) {
  claim transform.undo_move(transform.apply_move(move)) == move
  claim transform.apply_move(transform.undo_move(move)) == move
}

pub proof fn squares_come_back(transform: Transform, square: Square) {
  claim transform.undo_square(transform.apply_square(square)) == square
  claim transform.apply_square(transform.undo_square(square)) == square
}

pub proof fn positions_come_back(transform: Transform, position: Position) {
  claim transform.undo(transform.apply(position)) == position

  same_pieces_are_equal(transform.undo(transform.apply(position)), position)
}

// A move would come back even if it were stored unchanged. This says that it follows its piece.
pub proof fn moves_follow_their_pieces(transform: Transform, position: Position, move: Move) {
  require move.from is some(from) and move.piece == position.piece_at(from)

  spec stored = transform.apply_move(move)
  spec standard = transform.apply(position)

  claim stored.from is some(start) and stored.piece == standard.piece_at(start)
  claim stored.to == transform.apply_square(move.to)
}

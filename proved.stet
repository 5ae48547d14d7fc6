// Laws about more than one call. This file is only here for its proofs.

import ./position { Square }
import ./transform { Move, Transform }

pub proof fn moves_come_back(transform: Transform, move: Move) {
  claim transform.undo_move(transform.apply_move(move)) == move
  claim transform.apply_move(transform.undo_move(move)) == move
}

pub proof fn squares_come_back(transform: Transform, square: Square) {
  claim transform.undo_square(transform.apply_square(square)) == square
  claim transform.apply_square(transform.undo_square(square)) == square
}

// Tic-tac-toe, for the tests that describe it with all, some or none of its symmetries.

import boardpack { Board, Player, Position, Shape, Symmetry }
import boardpack/grid
import ./descriptions { color_swap }

// Each is both a kind and a player.
pub const x = 0
pub const o = 1

pub const shape = Shape { squares: 9, kinds: 2 }
pub const mirror = Symmetry { squares: grid.mirror(3, 3) }
pub const quarter_turn = Symmetry { squares: grid.quarter_turn(3) }

pub fn nine_squares(symmetries: [Symmetry]) -> Board { Board.new(shape, symmetries) }

// It has all 16 transforms.
pub fn board() -> Board { nine_squares([mirror, quarter_turn, color_swap]) }

// Reads a position such as "x.. .o. ...".
pub fn drawn(picture: Str, turn: Player = x) -> Position {
  require picture.size <= 64

  var position = Position.new(turn)
  for square, letter in picture.replace(" ", "").bytes {
    if "xo".find(letter) is some(kind) { position.put(square, kind) }
  }

  position
}

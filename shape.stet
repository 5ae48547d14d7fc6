// The numbers that bound a game's positions.

import masks
import ./position { Cells, Kind, Player, Position, Square }

pub type SquareCount = Int where 1 <= it <= 64
pub type KindCount = Int where 1 <= it <= 16
pub type PlayerCount = Int where 1 <= it <= 16

// Squares, kinds and players are each numbered from 0. Each color's pieces are kinds of their own.
pub data Shape { squares: SquareCount, kinds: KindCount, players: PlayerCount = 2 }

// A position has something that the board doesn't.
pub type Misfit = no_such_square(Square) | no_such_kind(Kind) | no_such_player(Player)

pub Misfit is Shown {
  fn text(self) -> Text {
    match self {
      :no_such_square(square) => "the board has no square {square}"
      :no_such_kind(kind) => "the board has no piece kind {kind}"
      :no_such_player(player) => "the board has no player {player}"
    }
  }
}

// Returns what's wrong with a position, or none if it fits. `kinds` is `position.kinds()`, which
// callers have at hand.
internal inline fn Shape.misfit(self, position: Position, kinds: Cells) -> Misfit? {
  if position.occupied.bit_width() > @squares {
    return :no_such_square(position.occupied.bit_width() - 1)
  }

  if masks.bitmask_x64(k => kinds[k] >= u8(@kinds)) != 0 {
    return :no_such_kind(position.highest_kind())
  }

  if position.turn >= @players { return :no_such_player(position.turn) }
  none
}

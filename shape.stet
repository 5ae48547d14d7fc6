// The numbers that bound a game's positions.

import masks
import ./position { Cells, Kind, Player, Position, Square, width_is_past_top_bit }

pub type SquareCount = Int where 1 <= it <= 64
pub type KindCount = Int where 1 <= it <= 16
pub type PlayerCount = Int where 1 <= it <= 16

// Squares, kinds and players are each numbered from 0. Each color's pieces are kinds of their own.
pub data Shape { squares: SquareCount, kinds: KindCount, players: PlayerCount = 2 }

// A position has something that the board doesn't.
pub type Misfit = no_such_square(Square) | no_such_kind(Kind) | no_such_player(Player)

pub Misfit is Shown {
  fn text(self) -> Text {
    match self {
      :no_such_square(square) => "the board has no square {square}"
      :no_such_kind(kind) => "the board has no piece kind {kind}"
      :no_such_player(player) => "the board has no player {player}"
    }
  }
}

pub spec fn Shape.fits(self, position: Position) -> Bool {
  position.turn < @players and every square in 0..64 {
    if position.piece_at(square) is some(kind) { square < @squares and kind < @kinds }
  }
}

// The reason is true of this position.
pub spec fn Shape.is_misfit(self, position: Position, misfit: Misfit) -> Bool {
  match misfit {
    :no_such_square(square) => square >= @squares and position.piece_at(square) is not none
    :no_such_kind(kind) => kind >= @kinds and position.squares_of(kind) != 0
    :no_such_player(player) => player >= @players and player == position.turn
  }
}

// Returns what's wrong with a position, or none if it fits. `kinds` is `position.kinds()`, which
// callers have at hand.
internal inline fn Shape.misfit(self, position: Position, kinds: Cells) -> Misfit? {
  proved require every k in 0..64 { kinds[k] == position.kind_at(k) }
  claim (result is none) == @fits(position)
  claim if result is some(misfit) { @is_misfit(position, misfit) }

  proof width_is_past_top_bit(position.occupied)
  if position.occupied.bit_width() > @squares {
    return :no_such_square(position.occupied.bit_width() - 1)
  }

  if masks.bitmask_x64(k => kinds[k] >= u8(@kinds)) != 0 {
    return :no_such_kind(position.highest_kind())
  }

  if position.turn >= @players { return :no_such_player(position.turn) }
  none
}

// The numbers that bound a game's positions.

import ./position { Kind, Player, Position, Square, kinds_present, occupancy }

pub type SquareCount = Int where 1 <= it <= 64
pub type KindCount = Int where 1 <= it <= 16
pub type PlayerCount = Int where 1 <= it <= 16

// Squares, kinds and players are each numbered from 0. Each color's pieces are kinds of their own.
pub data Shape { squares: SquareCount, kinds: KindCount, players: PlayerCount = 2 }

// A position has something that the board doesn't.
pub type Misfit = no_such_square(Square) | no_such_kind(Kind) | no_such_player(Player)

pub Misfit is Shown {
  fn text(self) -> Text {
    match self {
      :no_such_square(square) => "the board has no square {square}"
      :no_such_kind(kind) => "the board has no piece kind {kind}"
      :no_such_player(player) => "the board has no player {player}"
    }
  }
}

// Returns what's wrong with a position, or none if it fits.
internal inline fn Shape.misfit(self, position: Position) -> Misfit? {
  occupied = occupancy(position.cells)
  present = kinds_present(position.cells)
  if occupied.bit_width() > @squares { return :no_such_square(occupied.bit_width() - 1) }
  if present.bit_width() > @kinds { return :no_such_kind(present.bit_width() - 1) }
  if position.turn >= @players { return :no_such_player(position.turn) }
  none
}

// Quarto, with only the symmetries of its pieces. A kind is four bits, one for each attribute.

import boardpack { Move, Position, Shape, Symmetry }
import random { Rng }

pub const shape = Shape { squares: 16, kinds: 16 }

// These make 384 transforms, which move no square.
pub fn symmetries() -> List<Symmetry> { kind_orders().map(kinds => Symmetry { kinds }) }

// One flips the lowest bit, one rotates the bits, and one swaps the two lowest.
pub fn kind_orders() -> List<List<Int>> {
  [
    List.filled_by(16, kind => kind ^ 1),
    List.filled_by(16, kind => ((kind << 1) & 15) | (kind >> 3)),
    List.filled_by(16, kind => (kind & 12) | ((kind & 1) << 1) | ((kind >> 1) & 1)),
  ]
}

// Returns positions with different kinds on random squares, each with a drop of another kind.
pub fn random_plays(count: Size, fewest: Int, most: Int, edit rng: Rng) -> List<(Position, Move)> {
  var squares = List.filled_by(16, n => n), kinds = List.filled_by(16, n => n)
  List.filled_by(count, _ => {
    rng.shuffle(edit squares)
    rng.shuffle(edit kinds)
    pieces = fewest + rng.below(most - fewest + 1)
    var position = Position.new(rng.below(2))
    for at in 0..pieces { position.put(squares[at], kinds[at]) }
    (position, Move { to: squares[pieces], piece: kinds[pieces] })
  })
}

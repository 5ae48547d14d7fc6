// Random orders, shapes, positions and moves, for the tests and the benchmarks. The pinned
// checksums depend on how `shuffled`, `any_shape` and `any_position` use their random numbers.

import boardpack { Move, Position, Shape }
import random { Rng }

// Returns the numbers below `count`, in order.
pub fn numbers_below(count: Size) -> List<Int> { List.filled_by(count, n => n) }

pub fn shuffled(count: Size, edit rng: Rng) -> List<Int> {
  var numbers = numbers_below(count)
  rng.shuffle(edit numbers)
  numbers
}

pub fn any_shape(edit rng: Rng) -> Shape {
  squares = if rng.chance(0.5) { 64 } else { 1 + rng.below(64) }
  Shape { squares, kinds: 1 + rng.below(16), players: 1 + rng.below(16) }
}

// Empty and full boards make the masks tie, and using few kinds leaves some symmetries unblocked.
pub fn any_position(shape: Shape, edit rng: Rng) -> Position {
  density = [0.03, 0.1, 0.5, 0.97, 1.0][rng.below(5)]
  palette = rng.sample(shuffled(shape.kinds, edit rng), 1 + rng.below(shape.kinds))
  var position = Position.new(rng.below(shape.players))
  for square in 0..shape.squares {
    if rng.chance(density) { position.put(square, palette[rng.below(palette.size)]) }
  }

  position
}

// Returns a position with this many pieces of any kinds, or a full one if it hasn't room for them.
pub fn scattered(shape: Shape, pieces: Size, edit rng: Rng) -> Position {
  scattered_kinds(shape, numbers_below(shape.kinds), pieces, edit rng)
}

// The same, with only these kinds.
pub fn scattered_kinds(shape: Shape, kinds: [Int], pieces: Size, edit rng: Rng) -> Position {
  var position = Position.new(rng.below(shape.players))
  for square in rng.sample(numbers_below(shape.squares), pieces) {
    position.put(square, kinds[rng.below(kinds.size)])
  }

  position
}

// It may name squares and kinds that a board doesn't have.
pub fn any_move(edit rng: Rng) -> Move {
  Move {
    from: if rng.chance(0.8) { rng.below(64) } else { none },
    to: rng.below(64),
    piece: if rng.chance(0.5) { rng.below(16) } else { none },
  }
}

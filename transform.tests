import random
import ./tests/draw { shuffled }

fn transform_of(squares: [Int], kinds: [Int], players: [Int]) -> Transform? {
  Transform {
    squares: try Permutation<64>.of(squares),
    kinds: try Permutation<16>.of(kinds),
    players: try Permutation<16>.of(players),
  }
}

test "pieces go where a transform says, and come back" (pieces: [(Square, Kind)], seed: Int) {
  var rng = random.new(seed)
  squares = shuffled(64, edit rng)
  kinds = shuffled(16, edit rng)
  players = shuffled(16, edit rng)
  transform = try transform_of(squares, kinds, players)

  turn = rng.below(16)
  var before = Position.new(turn), after = Position.new(players[turn])
  for (square, kind) in pieces {
    before.put(square, kind)
    after.put(squares[square], kinds[kind])
    expect transform.apply_square(square) == squares[square]
    expect transform.undo_square(squares[square]) == square
  }

  expect transform.apply(before) == after
  expect transform.undo(after) == before
}

test "a move goes the same way as the pieces" {
  // These are cycles, so that going the wrong way gives a different answer.
  transform = try transform_of([1, 2, 3, 0], [2, 0, 1], [])
  mine = Move { from: 0, to: 3, piece: 0 }
  stored = Move { from: 1, to: 0, piece: 2 }
  expect transform.apply_move(mine) == stored and transform.undo_move(stored) == mine
  expect transform.apply_move(Move { to: 1 }) == Move { to: 2 }
}

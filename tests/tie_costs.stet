// However a game's transforms tie, counting a play mustn't come down to trying each of them. Doing
// that, to pack and again to find the twins, costs twice as much as applying every transform. The
// two are timed side by side, so that a slow or busy machine makes little difference.

import boardpack { Board, CountingBook, Move, Position, Shape }
import random { Rng }
import ./crowded
import ./draw
import ./measure { check, seconds_for }

const games = 60
const positions_each = 200
const rounds = 9
const max_mean_cost = 0.75
const max_cost = 1.5

// Returns the time that adding takes, as a share of the time for applying every transform.
fn relative_cost(board: Board, positions: [Position]) -> F64 {
  var book = CountingBook.new(board), adding = F64.infinity(), applying = F64.infinity()
  for _ in 0..rounds {
    adding = min(adding, seconds_for(() => {
      for position in positions { book.add(position, Move { to: 0 }) }
    }))

    applying = min(applying, seconds_for(() => {
      for position in positions { check(unchanged_by(board, position) > 0) }
    }))
  }

  adding / applying
}

fn unchanged_by(board: Board, position: Position) -> Int {
  board.transforms.count(transform => transform.apply(position) == position)
}

fn random_board(edit rng: Rng) -> Board {
  loop {
    shape = Shape { squares: rng.between(16, 64), kinds: [2, 8, 16][rng.below(3)] }
    board = Board.new(shape, crowded.random_symmetries(shape, edit rng))
    if board.transforms.size == 384 { return board }
  }
}

fn cost_of_game(seed: Int) -> F64 {
  var rng = random.new(seed)
  board = random_board(edit rng)

  // Some boards are full, so that every mask ties.
  pieces = min(rng.between(6, 72), board.shape.squares)
  relative_cost(board, List.filled_by(positions_each, _ => {
    draw.scattered(board.shape, pieces, edit rng)
  }))
}

fn main() -> u8 {
  costs = List.filled_by(games, seed => cost_of_game(seed))
  mean = costs.sum() / F64(games)
  too_slow = costs.count(cost => cost > max_cost)
  Console.print("adding cost {mean.to_fixed(2)} times as much as applying every transform")
  Console.print("it cost more than {max_cost} times as much in {too_slow} of {games} games")
  if mean <= max_mean_cost and too_slow == 0 { 0 } else { 1 }
}

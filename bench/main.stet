// Times the package on two million positions of each of a few games.

import boardpack { Board, Key, Shape, Symmetry }
import random
import ../demo/chess
import ../tests/descriptions
import ../tests/draw
import ../tests/plain

const count = 2_000_000
const plain_count = 20_000

// A position has a number of pieces from `fewest` to `most`, each of one of these kinds.
data Game {
  name: Text,
  shape: Shape,
  symmetries: List<Symmetry>,
  kinds: List<Int>,
  fewest: Int,
  most: Int,
}

fn games() -> List<Game> {
  chess_game = Game {
    name: "chess",
    shape: chess.shape,
    symmetries: chess.symmetries(),
    kinds: [0, 1, 2, 3, 4, 5, 8, 9, 10, 11, 12, 13],
    fewest: 16,
    most: 32,
  }

  othello = Game {
    name: "Othello",
    shape: descriptions.othello.shape,
    symmetries: descriptions.othello.symmetries,
    kinds: [0, 1],
    fewest: 4,
    most: 60,
  }

  [
    chess_game,
    Game { ..chess_game, name: "chess, no pawns", kinds: [1, 3, 5, 9, 11, 13], fewest: 3, most: 7 },
    othello,
    Game { ..othello, name: "Othello, full", fewest: 64, most: 64 },
  ]
}

fn nanoseconds_each<E>(calls: Int, work: fn() fails E) -> Text fails E {
  start = Clock.monotonic()
  work()
  ((Clock.monotonic() - start).float_seconds() * 1e9 / F64(calls)).to_fixed(1).pad_start(8)
}

fn time_game(game: Game) {
  board = Board.new(game.shape, game.symmetries)
  var rng = random.new(1)
  positions = List.filled_by(count, _ => {
    draw.scattered_kinds(game.shape, game.kinds, rng.between(game.fewest, game.most), edit rng)
  })

  // These are filled first, so that the times leave out page faults.
  var keys = List.filled(count, board.pack(positions[0]).key), ids = List.filled(count, 1)
  pack = nanoseconds_each(count, () => {
    for at, position in positions {
      packed = board.pack(position)
      keys[at] = packed.key
      ids[at] = packed.transform_id
    }
  })

  unpack = nanoseconds_each(count, () => {
    for at, key in keys {
      restored = board.transforms[ids[at]].undo(board.unpack(key.bytes()))
      if restored != positions[at] { panic("a position didn't come back") }
    }
  })

  slow = nanoseconds_each(plain_count, () => {
    for at in 0..plain_count {
      expected = plain.key(game.shape, game.symmetries, positions[at])
      if keys[at].bytes() != expected { panic("a key differs from the plain packer's") }
    }
  })

  var book = Set<Key>()
  file = nanoseconds_each(count, () => {
    for key in keys { book.add(key) }
  })

  size = (F64(keys.sum(key => key.bytes().size)) / F64(count)).to_fixed(1).pad_start(8)
  Console.print("{game.name.pad_end(16)}{size}{pack}{unpack}{file}{slow}")
}

fn main() {
  Console.print("                   bytes    pack  unpack  in Set   plain  (times in ns)")
  for game in games() { time_game(game) }
}

// Keeps a counting book's answers, to see how much memory they hold. A peak never falls, so each
// case needs a run of its own.

import boardpack { Board, CountingBook, Move, Play, Shape, Symmetry }
import random
import ./crowded
import ./descriptions { spare_kinds }
import ./draw
import ./measure { check, peak_memory }

// Returns the peak of looking up a million positions of kinds 0 to 4, and keeping every answer.
fn peak_with(symmetries: [Symmetry]) -> Int {
  var rng = random.new(1), book = CountingBook.new(Board.new(spare_kinds.shape, symmetries))
  used = Shape { ..spare_kinds.shape, kinds: 5 }
  answers = List.filled_by(1_000_000, _ => {
    position = draw.scattered(used, rng.between(6, 20), edit rng)
    book.add(position, Move { to: rng.below(64) })
    book.get(position)
  })

  check(answers.all(plays => plays.size == 1))
  peak_memory()
}

// Many transforms leave a position as it is when it has few pieces.
fn drawn_book(seed: Int) -> CountingBook {
  var rng = random.new(seed)
  game = Shape { squares: rng.between(8, 64), kinds: rng.between(1, 16) }
  var book = CountingBook.new(Board.new(game, crowded.random_symmetries(game, edit rng)))
  for _ in 0..1000 {
    book.add(draw.scattered(game, rng.below(4), edit rng), draw.any_move(edit rng))
  }

  book
}

// Keeps all that one way of asking gives in made-up games, and returns its bytes per play or twin.
fn bytes_each<E>(ask: fn(CountingBook) -> List<List<Play>> fails E) -> Int {
  before = peak_memory()
  games = List.filled_by(100, seed => ask(drawn_book(seed)))
  given = games.sum(answers => answers.sum(plays => plays.sum(play => 1 + play.twins.size)))
  (peak_memory() - before) / given
}

fn looked_up(book: CountingBook) -> List<List<Play>> {
  book.entries().map(entry => book.get(book.board.unpack(entry.key)))
}

fn main() -> u8 {
  [name] = Env.args() else return 2
  if name == "mirror" {
    Console.print("{peak_with(spare_kinds.symmetries[..1])}")
  } else if name == "renamed" {
    Console.print("{peak_with(spare_kinds.symmetries)}")
  } else if name == "lookups" {
    Console.print("{bytes_each(book => looked_up(book))}")
  } else if name == "entries" {
    Console.print("{bytes_each(book => book.entries().map(entry => entry.plays))}")
  } else {
    return 2
  }

  0
}

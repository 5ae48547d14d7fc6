// Times adding, loading and carrying over five million Quarto positions. With the argument
// `unless`, kind 0 switches off each symmetry.

import boardpack { Board, CountingBook, Symmetry }
import random
import ../tests/measure { check, timed }
import ../tests/quarto

const positions = 5_000_000

fn time_game(symmetries: [Symmetry], fewest: Int, most: Int) {
  var rng = random.new(1)
  plays = quarto.random_plays(positions, fewest, most, edit rng)
  board = Board.new(quarto.shape, symmetries)

  var book = CountingBook.new(board)
  timed("add", () => {
    for (position, move) in plays { book.add(position, move) }
  })

  saved = book.save()
  timed("load", () => { book = CountingBook.load(board, saved) })
  check(book.save() == saved)

  var other = CountingBook.new(Board.new(quarto.shape, []))
  for (position, move) in plays { other.add(position, move) }
  book = CountingBook.new(board)
  timed("merge, carried over", () => book.merge(other))
  check(book.save() == saved)
}

fn main() {
  if Env.args().first() is some(name) and name == "unless" {
    time_game(quarto.symmetries().map(each => Symmetry { ..each, unless: [0] }), 5, 6)
  } else {
    time_game(quarto.symmetries(), 6, 12)
  }
}

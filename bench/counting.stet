// Times each job of a CountingBook that has five million positions, and checks what comes back.
// Name one game: chess, othello, connect-four or cube.

import boardpack { Board, CountingBook, Move }
import ./games { Game }
import ../tests/measure { check, peak_memory, timed }

const positions = 5_000_000

// Some of the random positions repeat.
const lines = 6_500_000

fn time_game<n>(game: Game<n>) {
  board = Board.new(game.shape, game.symmetries)
  before = peak_memory()
  var book = CountingBook.new(board), added = 0
  timed("add", () => {
    while book.size() < positions {
      add_line(edit book, game, added)
      added += 1
    }
  })

  filled = peak_memory()
  timed("get", () => {
    for twin in game.twins[..added] { check(not book.get(twin.position()).is_empty()) }
  })

  var saved = List<u8>()
  timed("save", () => { saved = book.save() })
  while_saving = peak_memory()

  var other = CountingBook.new(board)
  timed("load", () => { other = CountingBook.load(board, saved) })
  check(other.save() == saved)

  other = CountingBook.new(board)
  timed("merge, all new", () => other.merge(book))
  timed("merge, all known", () => other.merge(book))
  timed("entries", () => check(sum_of_totals(other) == 2 * (added + added / 2)))
  timed("trim", () => other.trim(3))
  book.trim(2)
  check(other.size() == book.size() and other.play_count() == book.play_count())

  // The same moves, from a book that had no symmetries.
  other = CountingBook.new(Board.new(game.shape, []))
  for at in 0..added { add_line(edit other, game, at) }
  book = CountingBook.new(board)
  timed("merge, carried over", () => book.merge(other))
  check(book.save() == saved)

  Console.print("{added} moves were added, and saved as {saved.size / 1_000_000} MB")
  Console.print("{(filled - before) / 1_000_000} MB at the peak of adding")
  Console.print("{(while_saving - before) / 1_000_000} MB at the peak of saving")
}

fn add_line<n>(edit book: CountingBook, game: Game<n>, at: Size) {
  line = game.lines[at]

  // A game with one type of piece only drops them.
  move = if n == 1 { Move { to: Int(line.to) } } else { line.move() }
  book.add(line.boards.position(), move, 1 + at % 2)
}

fn sum_of_totals(book: CountingBook) -> Int {
  var sum = 0
  for entry in book.entries() { sum += entry.plays.sum(play => play.total) }
  sum
}

fn main() -> u8 {
  name = Env.args().first() else return 2
  if name == "chess" {
    time_game(games.chess_game(lines))
  } else if name == "othello" {
    time_game(games.othello(lines))
  } else if name == "connect-four" {
    time_game(games.connect_four(lines))
  } else if name == "cube" {
    time_game(games.cube(lines))
  } else {
    return 2
  }

  0
}

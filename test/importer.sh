#!/bin/sh
# Adds the package to a new program, as a user would. That program is shown no unproved guard in the
# package, and doesn't have to prove the package's claims again, even if its closures have effects.
# With --claims, the program also proves claims of its own that rest on the package's.
set -e

package=$PWD
folder=$(mktemp -d)
trap 'rm -rf "$folder"' EXIT
stet new "$folder/engine" tool empty
cd "$folder/engine"
stet add "$package" games/boardpack

cat > src/main.stet <<'END'
import games/boardpack { Board, Book, CountingBook, Move, Position, Shape, Symmetry }
import games/boardpack/grid

data Line { name: Text, square: Int }

fn position_of(line: Line) -> Position {
  Console.print(line.name)
  var position = Position.new()
  position.put(line.square, 0)
  position
}

fn look_up(book: Book, position: Position) -> Move? {
  // claim never panics
  // claim if succeeds { result == book.answer_for(position) }

  book.get(position)
}

fn recount(edit counts: CountingBook) {
  // claim never panics

  counts.add(Position.new(), Move { to: 4 })
  counts.merge(CountingBook.load(counts.board, counts.save()))
  counts.trim(2)
}

fn main() {
  board = Board.new(Shape { squares: 9, kinds: 2 }, [Symmetry { squares: grid.mirror(3, 3) }])
  lines: List<Line> = [Line { name: "corner", square: 0 }]
  var book = Book.new(board)
  book.put(Position.new(), Move { to: 4 })
  book.put_all(lines, line => position_of(line), _ => Move { to: Random.below(9) })
  book.get_all(lines, line => position_of(line), (_, move) => Console.print("{move is none}"))
  Console.print("{look_up(book, Position.new()) is none} {book.size()}")
  for entry in book.entries() {
    Console.print("{board.pack(board.unpack(entry.key)).transform_id}")
  }

  var counts = CountingBook.new(board)
  recount(edit counts)
  Console.print("{counts.get(Position.new()).size} {counts.size()} {counts.play_count()}")
  for entry in counts.entries() { Console.print("{entry.plays[0].twins[0].to}") }
}
END

if [ "$1" = --claims ]; then
  sed 's|// claim|claim|' src/main.stet > with_claims
  mv with_claims src/main.stet
  stet prove --thorough
  exit
fi

stet check -v > report 2>&1 || { cat report; exit 1; }
if grep '^deps/.*unproved' report; then exit 1; fi

stet prove > report 2>&1 || { cat report; exit 1; }
if grep '^Proved' report; then exit 1; fi

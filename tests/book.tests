import boardpack { Board, Book, Move, Position, Shape, Symmetry }
import boardpack/grid

fn row_of_nine() -> Book {
  Book.new(Board.new(Shape { squares: 9, kinds: 2 }, [Symmetry { squares: grid.mirror(9, 1) }]))
}

fn holding(squares: u64) -> Position {
  var position = Position.new()
  position.put_all(squares, 1)
  position
}

test "a move is found for the mirror image, until it's replaced" {
  var book = row_of_nine()
  expect book.get(holding(0b11)) is none and book.entries().count() == 0
  book.put(holding(0b11), Move { from: 0, to: 2 })
  expect book.get(holding(0b110_000_000)) == Move { from: 8, to: 6 }
  book.put(holding(0b110_000_000), Move { to: 5, piece: 1 })
  expect book.get(holding(0b11)) == Move { to: 3, piece: 1 }
  expect book.get(holding(0b101)) is none and book.size() == 1
}

test "any move is kept exactly" (move: Move) {
  var book = row_of_nine()
  book.put(holding(0b110_000_000), move)
  expect book.get(holding(0b110_000_000)) == move
}

test "a position that doesn't fit is refused" {
  var book = row_of_nine()
  expect book.put(holding(1 << 9), Move { to: 0 }) fails :no_such_square(9)
  expect book.get(Position.new(2)) fails :no_such_player(2)
  expect book.size() == 0
}

test "a long list is handled up to the position that doesn't fit" {
  bad = each(0, 1, 63, 64, 65, 128, 199)
  items = List.filled_by(200, n => if n == bad { u64(1 << 9) } else { u64(n) })
  var book = Book.new(Board.new(Shape { squares: 9, kinds: 2 }, [])), answered = List<u64>()
  expect book.put_all(items, n => holding(n), n => Move { to: Int(n % 9) }) fails :no_such_square(9)
  expect book.size() == bad

  expect book.get_all(
    items,
    n => holding(n),
    (n, move) => {
      if move == Move { to: Int(n % 9) } { answered.push(n) }
    },
  ) fails :no_such_square(9)
  expect answered == items[..bad]
}

test "a board with thousands of transforms keeps their ids" {
  shape = Shape { squares: 8, kinds: 8 }
  cycle = Symmetry { squares: [1, 2, 3, 4, 5, 6, 7, 0] }
  var book = Book.new(Board.new(shape, [cycle, Symmetry { squares: [1, 0, 2, 3, 4, 5, 6, 7] }]))
  var position = Position.new()
  for square in 0..8 { position.put(square, square) }
  book.put(position, Move { to: 0 })

  // The lowest kind goes on the highest square, which is the last of the 8! orders.
  expect book.entries().map(entry => entry.transform_id) == [40_319]
  expect book.get(position) == Move { to: 0 }
}

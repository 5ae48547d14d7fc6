import ./grid

fn holding(pieces: [(Int, Int)]) -> Position {
  var position = Position.new()
  for (square, kind) in pieces { position.put(square, kind) }
  position
}

fn stabilizer_size(board: Board, pieces: [(Int, Int)]) -> Int {
  standard = board.unpack(board.pack(holding(pieces)).key.bytes())
  found = board.stabilizer(standard)
  expect found.all(transform => transform.apply(standard) == standard)
  found.size
}

test "a position's own symmetries are found, unless a piece blocks them" {
  symmetries: List<Symmetry> = [
    Symmetry { squares: grid.mirror(3, 3) },
    Symmetry { squares: grid.quarter_turn(3), unless: [2] },
    Symmetry { kinds: [1, 0, 2], players: [1, 0] },
  ]

  board = Board.new(Shape { squares: 9, kinds: 3 }, symmetries)
  expect stabilizer_size(board, []) == 8
  expect stabilizer_size(board, [(4, 2)]) == 2
  expect stabilizer_size(board, [(0, 0), (8, 0)]) == 4
  expect stabilizer_size(board, [(0, 0), (8, 1)]) == 2
  expect stabilizer_size(board, [(0, 0), (1, 0)]) == 1
}

test "they're found among hundreds of transforms" {
  symmetries: List<Symmetry> = [
    Symmetry { squares: [1, 2, 3, 4, 5, 0], unless: [2] },
    Symmetry { squares: [1, 0, 2, 3, 4, 5] },
  ]

  board = Board.new(Shape { squares: 6, kinds: 3 }, symmetries)
  expect stabilizer_size(board, []) == 720
  expect stabilizer_size(board, [(3, 0)]) == 120
  expect stabilizer_size(board, [(1, 0), (4, 0), (5, 1)]) == 2 * 6
  expect stabilizer_size(board, [(5, 2)]) == 2
}

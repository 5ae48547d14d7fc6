import boardpack { BadKey, BadSymmetry, Board, Key, Move, Position, Shape, Symmetry }
import ./tic_tac_toe { drawn, mirror, nine_squares, quarter_turn }

test "a move that's stored for one position is played in its mirror image" {
  board = tic_tac_toe.board()
  mine = board.pack(drawn("... ..x o.x", turn: 0))
  yours = board.pack(drawn("... o.. o.x", turn: 1))
  expect mine.key == yours.key

  stored = mine.transform.apply_move(Move { to: 2, piece: 0 })
  expect yours.transform.undo_move(stored) == Move { to: 0, piece: 1 }
}

test "the turn and the colors are part of the key" {
  board = nine_squares([mirror, quarter_turn])
  key = board.pack(drawn("x.. ... ...")).key
  expect key != board.pack(drawn("x.. ... ...", turn: 1)).key
  expect key != board.pack(drawn("o.. ... ...", turn: 1)).key
}

test "a symmetry isn't used while a piece that blocks it is on the board" {
  board = nine_squares([Symmetry { ..mirror, unless: [1] }])
  expect board.pack(drawn("x.. ... ...")).key == board.pack(drawn("..x ... ...")).key
  expect board.pack(drawn("x.. .o. ...")).key != board.pack(drawn("..x .o. ...")).key
}

test "a standard position is left as it is, even if it's symmetric" {
  expect nine_squares([mirror, quarter_turn]).pack(drawn("x.x .o. x.x")).transform_id == 0
}

// Burnside's lemma says that 8 symmetries leave 2,862 of the 3^9 ways to fill the board.
test "every tic-tac-toe board comes back, and they have the known number of keys" {
  board = nine_squares([mirror, quarter_turn])
  var keys = Set<Key>()
  for digits in 0..3.pow(9) {
    var position = Position.new()
    for square in 0..9 {
      digit = digits / 3.pow(square) % 3
      if digit < 2 { position.put(square, digit) }
    }

    packed = board.pack(position)
    expect packed.transform.undo(board.unpack(packed.key.bytes())) == position
    keys.add(packed.key)
  }

  expect keys.size == 2862
}

test "keys that are stored end to end can be told apart" {
  board = nine_squares([])
  file = concat([board.pack(drawn("xox oxo ...")).key.bytes(), board.pack(drawn("")).key.bytes()])
  expect board.key_size(file) == 6 and board.key_size(file[6..]) == 3
  expect board.key_size(file[..5]) is none and board.key_size(file[9..]) is none
}

test "a position that doesn't fit the board is refused" {
  board = nine_squares([mirror])
  expect board.pack(drawn("... ... ... x")) fails :no_such_square(9)
  expect board.pack(drawn("", turn: 2)) fails :no_such_player(2)

  var position = Position.new()
  position.put(4, 2)
  expect board.pack(position) fails :no_such_kind(2)
}

test "each refusal has its own words" {
  symmetries: List<BadSymmetry> = [
    :bad_squares(1),
    :bad_kinds(2),
    :bad_players(3),
    :bad_unless(4),
    :too_many_transforms(5),
  ]
  expect symmetries.map(reason => "{reason}") == [
    "symmetry 1 doesn't list each of the board's squares once",
    "symmetry 2 doesn't list each of the board's piece kinds once",
    "symmetry 3 doesn't list each of the board's players once",
    "symmetry 4 has a piece kind in `unless` that the board doesn't have",
    "the symmetries make more than max_transforms (5)",
  ]

  keys: List<BadKey> = [
    :too_short,
    :too_long,
    :nonzero_padding,
    :misfit(:no_such_square(9)),
    :misfit(:no_such_kind(2)),
    :misfit(:no_such_player(3)),
  ]
  expect keys.map(reason => "{reason}") == [
    "the key is cut short",
    "the key has extra bytes at its end",
    "the key's last four bits are padding, but aren't 0",
    "the key doesn't fit: the board has no square 9",
    "the key doesn't fit: the board has no piece kind 2",
    "the key doesn't fit: the board has no player 3",
  ]
}

// Returns every order of the numbers below `count`.
fn all_orders(count: Size) -> List<List<Int>> {
  var orders: List<List<Int>> = [[]]
  for n in 0..count {
    orders = orders.flat_map(order => List.filled_by(n + 1, at => order[..at] + [n] + order[at..]))
  }

  orders
}

test "a game can list all of its symmetries" {
  symmetries = all_orders(8).map(order => Symmetry { kinds: order })
  expect Board.new(Shape { squares: 64, kinds: 8 }, symmetries).transforms.size == 40_320
}

import boardpack {
  BadBook, BadCount, BadMerge, Board, Book, CountingBook, Move, Play, Position, Shape, Symmetry,
}
import codec
import crc
import random
import boardpack/grid
import ../demo/chess { black, white }
import ./descriptions { color_swap, connect_four }
import ./draw
import ./quarto
import ./tic_tac_toe { mirror, nine_squares, o, quarter_turn, x }
import ./trials

const max_total = 4_294_967_295

fn one_mark(kind: Int, square: Int, turn: Int) -> Position {
  var position = Position.new(turn)
  position.put(square, kind)
  position
}

fn drops(squares: [Int], total: Int) -> Play {
  Play { twins: squares.map(square => Move { to: square }), total }
}

fn chess_play(moves: Str, total: Int) -> Play {
  Play { twins: moves.words().map(text => chess.move(text)), total }
}

fn first_moves() -> CountingBook {
  var book = CountingBook.new(tic_tac_toe.board())
  for corner in [0, 2, 6, 8] { book.add(Position.new(x), Move { to: corner }, 3) }
  book.add(Position.new(x), Move { to: 4 }, 5)
  book.add(Position.new(o), Move { to: 7 }, 5)
  book
}

fn replies() -> CountingBook {
  var book = CountingBook.new(tic_tac_toe.board())
  book.add(one_mark(x, 0, turn: o), Move { to: 1 }, 2)
  book.add(one_mark(x, 0, turn: o), Move { to: 4 })
  book.add(one_mark(x, 8, turn: o), Move { to: 5 })
  book.add(one_mark(o, 6, turn: x), Move { to: 2 }, 3)
  book
}

fn king_moves() -> CountingBook {
  var book = CountingBook.new(chess.board())
  for pieces in ["Ka1 kh8", "Ka1 kh8 Pd4"] {
    for move in ["a1a2", "a1b1"] { book.add(chess.position(pieces, white), chess.move(move)) }
  }

  book
}

fn at_the_limit() -> CountingBook {
  var book = CountingBook.new(tic_tac_toe.board())
  book.add(Position.new(x), Move { to: 0 }, max_total)
  book
}

test "twins share a total, whichever player is to move" {
  book = first_moves()
  expect book.get(Position.new(each(x, o)))
    == [drops([0, 2, 6, 8], 12), drops([1, 3, 5, 7], 5), drops([4], 5)]
  expect book.size() == 1 and book.play_count() == 3
}

test "plays are ordered as they fall on my board" {
  book = replies()
  expect book.get(one_mark(o, 2, turn: x)) == [drops([1, 5], 3), drops([6], 3), drops([4], 1)]
  expect book.get(one_mark(x, 8, turn: o)) == [drops([0], 3), drops([5, 7], 3), drops([4], 1)]
  expect book.get(one_mark(x, 0, turn: x)) == []
}

test "a symmetry that's switched off makes no twins" {
  book = king_moves()
  expect book.get(chess.position("Ka1 kh8", white)) == [chess_play("a1b1 a1a2", 2)]
  expect book.get(chess.position("Ka1 kh8 Pd4", white))
    == [chess_play("a1b1", 1), chess_play("a1a2", 1)]
}

// Files White's pawn drop on a2 in both kinds of book, and returns their answer for these kings.
fn answer_to_pawn_drop(symmetries: [Symmetry], kings: Str) -> Move? {
  board = Board.new(chess.shape, symmetries)
  var book = Book.new(board), counts = CountingBook.new(board)
  book.put(chess.position("Ke1 ke8", white), Move { to: 8, piece: 0 })
  counts.add(chess.position("Ke1 ke8", white), Move { to: 8, piece: 0 })

  answer = book.get(chess.position(kings, white))
  expect counts.get(chess.position(kings, white))
    == if answer is some(move) { [Play { twins: [move], total: 1 }] } else { [] }
  answer
}

test "`unless` doesn't look at the piece that a move drops" {
  (b1, h2, pawn) = (1, 15, 0)
  expect answer_to_pawn_drop(chess.symmetries(), "Ka5 kh5") == Move { to: b1, piece: pawn }

  without_quarter_turn = chess.symmetries()[..2]
  expect answer_to_pawn_drop(without_quarter_turn, "Ka5 kh5") is none
  expect answer_to_pawn_drop(without_quarter_turn, "Kd1 kd8") == Move { to: h2, piece: pawn }
}

test "each promotion is a play of its own, and changes color with the position" {
  var book = CountingBook.new(chess.board())
  book.add(chess.position("Ke1 Pb7 kh6", white), chess.move("b7b8Q"), 2)
  book.add(chess.position("Ke1 Pb7 kh6", white), chess.move("b7b8N"), 2)
  book.add(chess.position("Kd1 Pg7 ka6", white), chess.move("g7g8Q"))
  expect book.get(chess.position("ke8 pb2 Kh3", black))
    == [chess_play("b2b1q", 3), chess_play("b2b1n", 2)]
}

test "4x4x4 tic-tac-toe has two first moves" {
  var book = CountingBook.new(descriptions.cube.board())
  for square in 0..64 { book.add(Position.new(), Move { to: square }) }

  strong: List<Int> = [0, 3, 12, 15, 21, 22, 25, 26, 37, 38, 41, 42, 48, 51, 60, 63]
  weak = List.filled_by(64, n => n).filter(square => not strong.has(square))
  expect book.get(Position.new()) == [drops(weak, 48), drops(strong, 16)]
}

fn two_pieces(first: Int, second: Int) -> Position {
  var position = one_mark(first, 0, turn: 0)
  position.put(5, second)
  position
}

fn piece_drops(kinds: [Int], square: Int, total: Int) -> Play {
  Play { twins: kinds.map(piece => Move { to: square, piece }), total }
}

test "Quarto's plays are counted together whatever their pieces are called" {
  unless: List<Int> = each([], [0])
  board = Board.new(quarto.shape, quarto.symmetries().map(each => Symmetry { ..each, unless }))
  (first, second) = (two_pieces(5, 6), two_pieces(0, 12))
  var book = CountingBook.new(board)
  book.add(first, Move { to: 10, piece: 7 }, 2)
  book.add(second, Move { to: 10, piece: 8 }, 3)

  expect book.size() == 1 and book.play_count() == 1
  expect book.get(first) == [piece_drops([4, 7], 10, 5)]
  expect book.get(second) == [piece_drops([4, 8], 10, 5)]
  for (position, id) in [(first, 134), (second, 88)] {
    packed = board.pack(position)
    expect codec.hex(packed.key.bytes()) == "21000300" and packed.transform_id == id
  }
}

test "symmetries of unused kinds make twins only of the moves that name them" {
  var book = CountingBook.new(descriptions.spare_kinds.board())
  book.add(one_mark(0, 0, turn: 0), Move { to: 1 }, 2)
  book.add(one_mark(0, 0, turn: 0), Move { to: 9, piece: 7 })
  expect book.get(one_mark(0, 7, turn: 0)) == [drops([6], 2), piece_drops([5, 6, 7, 8, 9], 14, 1)]
}

test "moves can be twins by their pieces alone, and none comes first" {
  var book = CountingBook.new(nine_squares([Symmetry { kinds: [1, 0] }]))
  (plain, slide) = (Move { to: 3 }, Move { from: 0, to: 3 })
  for move in [slide, Move { to: 3, piece: 1 }, plain] { book.add(Position.new(), move) }
  expect book.get(Position.new()).map(play => play.twins)
    == [[plain], [Move { to: 3, piece: 0 }, Move { to: 3, piece: 1 }], [slide]]
}

test "any move is counted, even one that's off the board" (move: Move) {
  var book = CountingBook.new(nine_squares([]))
  book.add(Position.new(), move)
  expect book.get(Position.new()) == [Play { twins: [move], total: 1 }]
}

test "an addition that's refused changes nothing" {
  var book = at_the_limit()
  expect book.add(Position.new(x), Move { to: 8 }) fails :total_too_high
  for position in [Position.new(x), one_mark(x, 0, turn: o)] {
    for low in [0, -1, Int.min_value()] {
      expect book.add(position, Move { to: 4 }, low) fails :count_too_low(low)
    }

    for high in [max_total + 1, Int.max_value()] {
      expect book.add(position, Move { to: 4 }, high) fails :total_too_high
    }
  }

  expect book.add(one_mark(x, 9, turn: o), Move { to: 4 }, 0) fails :no_such_square(9)
  expect book.get(Position.new(2)) fails :no_such_player(2)
  expect book.get(Position.new(x)) == [drops([0, 2, 6, 8], max_total)]
  expect book.size() == 1 and book.play_count() == 1
}

test "trimming drops plays below a total, and positions with none left" {
  var book = replies()
  book.trim(each(Int.min_value(), 0, 1))
  expect book.play_count() == 3

  book.trim(3)
  expect book.get(one_mark(o, 2, turn: x)) == [drops([1, 5], 3), drops([6], 3)]

  book.trim(each(4, max_total + 1, Int.max_value()))
  expect book.size() == 0 and book.play_count() == 0 and book.entries().count() == 0
  expect book.save() == CountingBook.new(tic_tac_toe.board()).save()

  book.add(one_mark(o, 2, turn: x), Move { to: 6 })
  expect book.get(one_mark(o, 2, turn: x)) == [drops([6], 1)]
}

test "entries come in the order of their keys, with the plays of the position in each" {
  var book = replies()
  book.add(Position.new(o), Move { to: 4 })
  expect book.entries().map(entry => book.board.unpack(entry.key))
    == [Position.new(x), one_mark(o, 0, turn: x)]
  expect book.entries().map(entry => entry.plays)
    == [[drops([4], 1)], [drops([1, 3], 3), drops([8], 3), drops([4], 1)]]
}

fn contents(book: CountingBook) -> List<(List<u8>, List<Play>)> {
  book.entries().map(entry => (copy entry.key, entry.plays))
}

fn merged(take book: CountingBook, other: CountingBook) -> CountingBook {
  book.merge(other)
  book
}

test "merging adds the other book's totals" {
  book = merged(first_moves(), replies())
  expect book.size() == 2 and book.play_count() == 6
  expect contents(book) == contents(merged(replies(), first_moves()))
  expect book.save() == merged(replies(), first_moves()).save()
  expect merged(book, book).get(Position.new())
    == [drops([0, 2, 6, 8], 24), drops([1, 3, 5, 7], 10), drops([4], 10)]
}

test "a total can be merged up to the limit" {
  var book = CountingBook.new(tic_tac_toe.board())
  book.add(Position.new(o), Move { to: 6 }, max_total - 12)
  book.merge(first_moves())
  expect book.get(Position.new())[0] == drops([0, 2, 6, 8], max_total)
}

test "a merge that would pass the limit changes nothing" {
  var book = at_the_limit(), other = each(CountingBook.new(tic_tac_toe.board()), replies())
  for square in [4, 2] { other.add(Position.new(x), Move { to: square }) }
  expect book.merge(other) fails :total_too_high
  expect contents(book) == contents(at_the_limit())

  before = contents(other)
  expect other.merge(book) fails :total_too_high
  expect contents(other) == before
}

fn all_sixteen() -> Board {
  nine_squares(tic_tac_toe.board().transforms.reversed().map(transform => {
    swap: List<Int> = if transform.apply(Position.new(x)).turn == o { [1, 0] } else { [] }
    squares = List.filled_by(9, square => Int(transform.apply_square(square)))
    Symmetry { squares, kinds: swap, players: swap }
  }))
}

fn are_the_same(a: Board, b: Board) -> Bool {
  _ = CountingBook.load(a, CountingBook.new(b).save()) catch :other_board { return false }
  true
}

test "boards are the same however their symmetries are listed" {
  expect are_the_same(tic_tac_toe.board(), all_sixteen())
  expect are_the_same(chess.board(), Board.new(chess.shape, chess.symmetries().reversed()))

  unless_x = Symmetry { ..mirror, unless: [x] }
  unless_o = Symmetry { ..mirror, unless: [o] }
  unless_either = Symmetry { ..mirror, unless: [o, x] }
  expect are_the_same(nine_squares([unless_x, unless_o]), nine_squares([unless_o, unless_x]))
  expect are_the_same(nine_squares([unless_x]), nine_squares([unless_either, unless_x]))
  expect are_the_same(nine_squares([unless_x, color_swap]), nine_squares([color_swap, unless_o]))
  expect are_the_same(nine_squares([]), nine_squares([Symmetry { unless: [x] }]))
}

test "boards differ by any part of their shapes or their symmetries" {
  boards: List<Board> = [
    nine_squares([]),
    Board.new(Shape { squares: 10, kinds: 2 }, []),
    Board.new(Shape { squares: 9, kinds: 3 }, []),
    Board.new(Shape { squares: 9, kinds: 2, players: 3 }, []),
    nine_squares([mirror]),
    nine_squares([Symmetry { squares: grid.flip(3, 3) }]),
    nine_squares([Symmetry { ..mirror, kinds: [1, 0] }]),
    nine_squares([Symmetry { ..mirror, players: [1, 0] }]),
    nine_squares([Symmetry { ..mirror, unless: [x] }]),
    nine_squares([Symmetry { ..mirror, unless: [o] }]),
    nine_squares([Symmetry { ..mirror, unless: [x, o] }]),
    nine_squares([x, o].map(kind => Symmetry { ..mirror, unless: [kind] })),
  ]

  for i, a in boards {
    for j, b in boards { expect are_the_same(a, b) == (i == j) }
  }
}

const different_shapes = "the books have different numbers of squares, kinds or players"

// Returns the reason that a merge is refused for, as the caller would print it.
fn refusal(take book: CountingBook, other: CountingBook) -> Text? {
  book.merge(other) catch reason { return "{reason}" }
  none
}

test "a book of another shape is refused, even if it's empty" {
  shape = each(
    Shape { squares: 16, kinds: 2 },
    Shape { squares: 9, kinds: 3 },
    Shape { squares: 9, kinds: 2, players: 3 },
  )

  var book = replies(), other = CountingBook.new(Board.new(shape, []))
  expect book.merge(other) fails :other_board
  other.add(Position.new(), Move { to: 4 })
  expect book.merge(other) fails :other_board
  expect refusal(book, other) == different_shapes
  expect contents(book) == contents(replies())
}

test "the reason that a merge gives is true of the two books" (
  shape: Shape,
  other_shape: Shape,
  seed: Int,
) {
  var rng = random.new(seed)
  theirs = if rng.chance(0.5) { shape } else { other_shape }
  book = CountingBook.new(Board.new(shape, trials.random_symmetries(shape, edit rng)))
  var other = CountingBook.new(Board.new(theirs, trials.random_symmetries(theirs, edit rng)))
  other.add(draw.any_position(theirs, edit rng), draw.any_move(edit rng))

  reason = refusal(book, other)
  if theirs != shape {
    expect reason == different_shapes
  } else {
    expect reason is none or reason == "{BadMerge.ambiguous_play}"
  }
}

test "plays from a book with no symmetries share totals on my board" {
  var other = CountingBook.new(nine_squares([]))
  for (turn, square, count) in [(x, 0, 2), (x, 8, 3), (x, 4, 1), (o, 2, 4), (o, 1, 1)] {
    other.add(Position.new(turn), Move { to: square }, count)
  }

  book = merged(CountingBook.new(tic_tac_toe.board()), other)
  expect book.get(Position.new(each(x, o)))
    == [drops([0, 2, 6, 8], 9), drops([1, 3, 5, 7], 1), drops([4], 1)]
  expect book.size() == 1 and book.play_count() == 3
  expect other.size() == 2 and other.play_count() == 5
}

test "plays from a book with only the mirror join those that I have" {
  var other = CountingBook.new(nine_squares([mirror]))
  other.add(one_mark(x, 0, turn: o), Move { to: 1 }, 2)
  other.add(one_mark(x, 0, turn: o), Move { to: 3 })
  other.add(one_mark(o, 8, turn: x), Move { to: 5 }, 4)
  other.add(one_mark(o, 8, turn: x), Move { to: 0 })

  var book = CountingBook.new(tic_tac_toe.board())
  book.add(one_mark(x, 6, turn: o), Move { to: 4 }, 3)
  book.merge(other)
  expect book.get(one_mark(o, 2, turn: x)) == [drops([1, 5], 7), drops([4], 3), drops([6], 1)]
  book.merge(other)
  expect book.get(one_mark(o, 2, turn: x)) == [drops([1, 5], 14), drops([4], 3), drops([6], 2)]
}

test "a promotion from a book without the color swap changes color with its position" {
  var other = CountingBook.new(Board.new(chess.shape, chess.symmetries()[1..]))
  other.add(chess.position("Ke1 Pb7 kh6", white), chess.move("b7b8Q"), 2)
  other.add(chess.position("Ke1 Pb7 kh6", white), chess.move("b7b8N"))
  other.add(chess.position("ke8 pb2 Kh3", black), chess.move("b2b1q"), 3)
  expect merged(CountingBook.new(chess.board()), other).get(chess.position("Ke1 Pb7 kh6", white))
    == [chess_play("b7b8Q", 5), chess_play("b7b8N", 1)]
}

// Every pawn switches the mirror off too, as it does the quarter turn.
fn cautious_chess() -> Board {
  var symmetries = chess.symmetries()
  symmetries[1].unless = symmetries[2].unless
  Board.new(chess.shape, symmetries)
}

test "positions that the other book's `unless` kept apart are joined" {
  var other = CountingBook.new(cautious_chess())
  other.add(chess.position("Ke1 Pb2 ke8", white), chess.move("b2b4"), 2)
  other.add(chess.position("Kd1 Pg2 kd8", white), chess.move("g2g4"), 3)
  expect other.size() == 2

  book = merged(CountingBook.new(chess.board()), other)
  expect book.size() == 1
  expect book.get(chess.position("Kd1 Pg2 kd8", white)) == [chess_play("g2g4", 5)]
}

test "plays that join can reach the limit, but not pass it" {
  var other = CountingBook.new(nine_squares([]))
  other.add(Position.new(x), Move { to: 0 }, max_total - 1)
  other.add(Position.new(x), Move { to: 8 })
  expect merged(CountingBook.new(tic_tac_toe.board()), other).get(Position.new())
    == [drops([0, 2, 6, 8], max_total)]

  // What I already have counts too.
  var book = first_moves()
  expect book.merge(other) fails :total_too_high
  expect book.save() == first_moves().save()

  other.add(Position.new(each(x, o)), Move { to: 2 })
  book = CountingBook.new(tic_tac_toe.board())
  expect book.merge(other) fails :total_too_high
  expect book.size() == 0
}

test "a play that's several on my board is refused, since its total can't be shared out" {
  // Without the quarter turn, the edges are two plays. Without the color swap, so is the center.
  mirrors = [grid.mirror(3, 3), grid.flip(3, 3)]
  (board, square) = each(
    (nine_squares(mirrors.map(squares => Symmetry { squares }) + [color_swap]), 7),
    (nine_squares([mirror, quarter_turn]), 4),
  )

  var book = CountingBook.new(board), other = CountingBook.new(tic_tac_toe.board())
  book.add(Position.new(x), Move { to: 4 }, max_total)
  before = book.save()

  // The center's total would be too high as well, but that reason comes last.
  other.add(Position.new(x), Move { to: 4 })
  other.add(Position.new(o), Move { to: square })
  expect book.merge(other) fails :ambiguous_play
  expect book.save() == before
}

test "a symmetry that I lack is no obstacle to an empty book, or a play that it leaves alone" {
  var book = CountingBook.new(nine_squares([]))
  var other = CountingBook.new(nine_squares([mirror, quarter_turn]))
  book.merge(other)
  other.add(Position.new(o), Move { to: 4 }, 2)
  book.merge(other)
  expect book.get(Position.new(o)) == [drops([4], 2)] and book.size() == 1
}

test "nor to a play that another of my symmetries takes to the same place" {
  var other = CountingBook.new(nine_squares([mirror]))
  other.add(one_mark(x, 5, turn: o), Move { to: 3 })
  board = nine_squares([Symmetry { squares: [8, 7, 6, 5, 4, 3, 2, 1, 0] }])
  expect merged(CountingBook.new(board), other).get(one_mark(x, 3, turn: o)) == [drops([5], 1)]

  other.add(one_mark(x, 5, turn: o), Move { to: 0 })
  expect merged(CountingBook.new(board), other) fails :ambiguous_play
}

test "a longer `unless` of mine matters only where the other book used that symmetry" {
  var other = CountingBook.new(chess.board())
  other.add(chess.position("Ka1 kh7", white), chess.move("a1a2"))
  other.add(chess.position("Ke1 Ch1 Pb2 ke8", white), chess.move("b2b4"), 2)
  book = merged(CountingBook.new(cautious_chess()), other)
  expect book.get(chess.position("Kh1 ka7", white)) == [chess_play("h1h2", 1)]
  expect book.get(chess.position("Ke1 Ch1 Pb2 ke8", white)) == [chess_play("b2b4", 2)]

  other.add(chess.position("Ke1 Pb2 ke8", white), chess.move("b2b4"))
  expect merged(book, other) fails :ambiguous_play
}

// My symmetries take X on 3 to X on 5 and to O on 3. Only the other book's take it to O on 5.
test "my `unless` goes by the kinds that the other book's symmetry leaves" {
  var other = CountingBook.new(nine_squares([mirror, color_swap]))
  other.add(one_mark(x, 3, turn: x), Move { to: 4 })

  var book = CountingBook.new(nine_squares([
    Symmetry { ..mirror, unless: [o] },
    Symmetry { ..color_swap, squares: [0, 1, 2, 3, 4, 8, 6, 7, 5] },
  ]))
  expect book.merge(other) fails :ambiguous_play
}

fn connect_four_openings(symmetries: [Symmetry]) -> CountingBook {
  var book = CountingBook.new(Board.new(connect_four.shape, symmetries))
  for game in 0..7.pow(6) {
    var position = Position.new(), heights = [0; 7]
    for ply in 0..6 {
      column = game / 7.pow(ply) % 7
      square = 7 * heights[column] + column
      book.add(position, Move { to: square })
      position.put(square, position.turn)
      position.turn = 1 - position.turn
      heights[column] += 1
    }
  }

  book
}

test "every Connect Four opening is counted" {
  set_time_limit(120s)
  var book = connect_four_openings(connect_four.symmetries)
  expect book.size() == 2863 and book.play_count() == 19_897
  expect book.get(Position.new())
    == [drops([0, 6], 33_614), drops([1, 5], 33_614), drops([2, 4], 33_614), drops([3], 16_807)]

  book.trim(100)
  expect book.size() == 84 and book.play_count() == 567

  loaded = CountingBook.load(book.board, book.save())
  expect loaded.size() == 84 and loaded.play_count() == 567 and contents(loaded) == contents(book)
}

test "a saved Connect Four book is carried over as if its moves had been added again" {
  set_time_limit(120s)
  other = connect_four_openings([])
  expect other.size() == 5678 and other.play_count() == 39_746

  direct = connect_four_openings(connect_four.symmetries)
  book = merged(CountingBook.new(direct.board), CountingBook.load(other.board, other.save()))
  expect book.size() == 2863 and book.play_count() == 19_897
  expect book.save() == direct.save()
}

// These were worked out apart from the package, from the layout in README.md.
test "a book is saved in the documented layout" {
  expect codec.hex(first_moves().save())
    == [
      "6270636f756e74314f00000000000000",
      "2512d8253c53c5e536a663607caeecdeac81abb23d2df607103a90d0c44a4c30",
      "000000",
      "000000000c000000",
      "0000010005000000",
      "0000040105000000",
      "4f0cd642",
    ].join("")
  expect first_moves().save().size <= 127
}

test "the bytes don't depend on the order or the side that plays came from" {
  var book = CountingBook.new(all_sixteen())
  book.add(Position.new(x), Move { to: 7 }, 5)
  book.add(Position.new(o), Move { to: 4 }, 5)
  for corner in [8, 6, 2, 0] { book.add(Position.new(o), Move { to: corner }, 3) }
  expect book.save() == first_moves().save()
}

test "a book loads with the same answers, on any description of its board" {
  book = each(first_moves(), replies(), at_the_limit(), CountingBook.new(tic_tac_toe.board()))
  loaded = CountingBook.load(all_sixteen(), book.save())
  expect contents(loaded) == contents(book)
  for position in [Position.new(x), Position.new(o), one_mark(o, 2, turn: x)] {
    expect loaded.get(position) == book.get(position)
  }
}

test "another board's book is refused" {
  expect CountingBook.load(
    nine_squares([mirror, quarter_turn]),
    first_moves().save(),
  ) fails :other_board

  var symmetries = chess.symmetries()
  symmetries[1].unless = []
  expect CountingBook.load(
    Board.new(chess.shape, symmetries),
    king_moves().save(),
  ) fails :other_board
}

test "bytes that are cut short, lengthened or changed are refused as damaged" {
  board = each(tic_tac_toe.board(), nine_squares([]))
  saved = first_moves().save()
  for size in 0..saved.size {
    expect CountingBook.load(board, saved[..size]) fails :damaged
  }

  for byte in 0..256 {
    expect CountingBook.load(board, saved + [u8(byte)]) fails :damaged
  }

  for at in 0..saved.size {
    for flipped in 1..256 {
      var changed = copy saved
      changed[at] ^= u8(flipped)
      expect CountingBook.load(board, changed) fails :damaged
    }
  }
}

// Returns a tic-tac-toe book with these keys and plays, and with the right size and checksum.
fn forged(body: [u8]) -> List<u8> {
  var bytes = concat([first_moves().save()[..48], body])
  bytes.store_le64(8, u64(bytes.size + 4))
  bytes.put_le32(crc.crc32(0, bytes))
  bytes
}

fn load_forged(hex: Str) -> CountingBook {
  CountingBook.load(tic_tac_toe.board(), forged(codec.from_hex(hex.replace(" ", "")) else never))
}

test "a right checksum doesn't get in what saving couldn't have written" {
  expect load_forged("000000 0000000001000000 1040040101000000 010001 0000010101000000").size() == 2

  for hex in [
    "00",                                               // Part of a key.
    "000000",                                           // A key with no plays.
    "000000 00000001010000",                            // Part of a play.
    "000000 0000000001000000",                          // No last play.
    "000000 0000000101000000 00",                       // Something after the last play.
    "000000 0000000100000000",                          // A total of 0.
    "000000 0000020101000000",                          // A twin that isn't the lowest.
    "000000 0000040001000000 0000000101000000",         // Plays out of order.
    "000000 0000040001000000 0000040101000000",         // The same play twice.
    "000000 1100040101000000",                          // Kind 16.
    "000000 0041040101000000",                          // From square 64.
    "000000 0000440101000000",                          // To square 68.
    "000000 0000040301000000",                          // A mark that isn't 0 or 1.
    "000001 0000040101000000",                          // A turn that isn't standard.
    "040001 0000040101000000",                          // A corner that isn't standard.
    "000010 0000040101000000",                          // Padding that isn't 0.
    "000200 0000040101000000",                          // A piece that's off the board.
    "010001 0000010101000000 000000 0000000101000000",  // Keys out of order.
    "000000 0000000101000000 000000 0000040101000000",  // The same key twice.
  ] {
    expect load_forged(hex) fails :damaged
  }
}

test "nor does it get in another layout's name, or a wrong size" {
  var bytes = first_moves().save()
  bytes[each(0..16)] ^= 2
  bytes.store_le32(bytes.size - 4, crc.crc32(0, bytes[..bytes.size - 4]))
  expect CountingBook.load(tic_tac_toe.board(), bytes) fails :damaged
}

test "whatever loads is what adding its plays would save" (changes: [(u8, u8)]) {
  saved = merged(first_moves(), replies()).save()
  var body = copy saved[48..saved.size - 4]
  for (at, byte) in changes.first_items(2) { body[Int(at) % body.size] = byte }

  loaded = CountingBook.load(tic_tac_toe.board(), forged(body)) catch :damaged { return }
  var rebuilt = CountingBook.new(tic_tac_toe.board())
  for entry in loaded.entries() {
    for play in entry.plays {
      rebuilt.add(loaded.board.unpack(entry.key), play.twins[play.twins.size - 1], play.total)
    }
  }

  expect rebuilt.save() == forged(body)
}

test "each of a counting book's refusals has its own words" {
  expect "{BadCount.count_too_low(0)}" == "a count has to be at least 1, and not 0"
  expect "{BadCount.total_too_high}" == "a play's total would be more than 4294967295"
  expect "{BadMerge.total_too_high}" == "a play's total would be more than 4294967295"
  expect "{BadMerge.other_board}" == different_shapes
  expect "{BadMerge.ambiguous_play}"
    == "one of the other book's plays is several plays on this board"
  expect "{BadBook.damaged}" == "the saved book is damaged"
  expect "{BadBook.other_board}" == "the saved book is for another board"
}

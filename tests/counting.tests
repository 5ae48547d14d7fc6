// A CountingBook's totals and twins, its trimming and its entries.

import boardpack {
  BadBook, BadCount, BadMerge, Board, Book, CountingBook, Move, Play, Position, Symmetry,
}
import codec
import ../demo/chess { black, white }
import ./counting_helpers {
  at_the_limit, chess_play, connect_four_openings, contents, different_shapes, drops, first_moves,
  king_moves, max_total, one_mark, replies,
}
import ./descriptions { connect_four }
import ./quarto
import ./tic_tac_toe { nine_squares, o, x }

// Files White's pawn drop on a2 in both kinds of book, and returns their answer for these kings.
fn answer_to_pawn_drop(symmetries: [Symmetry], kings: Str) -> Move? {
  board = Board.new(chess.shape, symmetries)
  var book = Book.new(board), counts = CountingBook.new(board)
  book.put(chess.position("Ke1 ke8", white), Move { to: 8, piece: 0 })
  counts.add(chess.position("Ke1 ke8", white), Move { to: 8, piece: 0 })

  answer = book.get(chess.position(kings, white))
  expect counts.get(chess.position(kings, white))
    == if answer is some(move) { [Play { twins: [move], total: 1 }] } else { [] }
  answer
}

fn two_pieces(first: Int, second: Int) -> Position {
  var position = one_mark(first, 0, turn: 0)
  position.put(5, second)
  position
}

fn piece_drops(kinds: [Int], square: Int, total: Int) -> Play {
  Play { twins: kinds.map(piece => Move { to: square, piece }), total }
}

test "twins share a total, whichever player is to move" {
  book = first_moves()
  expect book.get(Position.new(each(x, o)))
    == [drops([0, 2, 6, 8], 12), drops([1, 3, 5, 7], 5), drops([4], 5)]
  expect book.size() == 1 and book.play_count() == 3
}

test "plays are ordered as they fall on my board" {
  book = replies()
  expect book.get(one_mark(o, 2, turn: x)) == [drops([1, 5], 3), drops([6], 3), drops([4], 1)]
  expect book.get(one_mark(x, 8, turn: o)) == [drops([0], 3), drops([5, 7], 3), drops([4], 1)]
  expect book.get(one_mark(x, 0, turn: x)) == []
}

test "a symmetry that's switched off makes no twins" {
  book = king_moves()
  expect book.get(chess.position("Ka1 kh8", white)) == [chess_play("a1b1 a1a2", 2)]
  expect book.get(chess.position("Ka1 kh8 Pd4", white))
    == [chess_play("a1b1", 1), chess_play("a1a2", 1)]
}

test "`unless` doesn't look at the piece that a move drops" {
  (b1, h2, pawn) = (1, 15, 0)
  expect answer_to_pawn_drop(chess.symmetries(), "Ka5 kh5") == Move { to: b1, piece: pawn }

  without_quarter_turn = chess.symmetries()[..2]
  expect answer_to_pawn_drop(without_quarter_turn, "Ka5 kh5") is none
  expect answer_to_pawn_drop(without_quarter_turn, "Kd1 kd8") == Move { to: h2, piece: pawn }
}

test "each promotion is a play of its own, and changes color with the position" {
  var book = CountingBook.new(chess.board())
  book.add(chess.position("Ke1 Pb7 kh6", white), chess.move("b7b8Q"), 2)
  book.add(chess.position("Ke1 Pb7 kh6", white), chess.move("b7b8N"), 2)
  book.add(chess.position("Kd1 Pg7 ka6", white), chess.move("g7g8Q"))
  expect book.get(chess.position("ke8 pb2 Kh3", black))
    == [chess_play("b2b1q", 3), chess_play("b2b1n", 2)]
}

test "4x4x4 tic-tac-toe has two first moves" {
  var book = CountingBook.new(descriptions.cube.board())
  for square in 0..64 { book.add(Position.new(), Move { to: square }) }

  strong: List<Int> = [0, 3, 12, 15, 21, 22, 25, 26, 37, 38, 41, 42, 48, 51, 60, 63]
  weak = List.filled_by(64, n => n).filter(square => not strong.has(square))
  expect book.get(Position.new()) == [drops(weak, 48), drops(strong, 16)]
}

test "Quarto's plays are counted together whatever their pieces are called" {
  unless: List<Int> = each([], [0])
  board = Board.new(quarto.shape, quarto.symmetries().map(each => Symmetry { ..each, unless }))
  (first, second) = (two_pieces(5, 6), two_pieces(0, 12))
  var book = CountingBook.new(board)
  book.add(first, Move { to: 10, piece: 7 }, 2)
  book.add(second, Move { to: 10, piece: 8 }, 3)

  expect book.size() == 1 and book.play_count() == 1
  expect book.get(first) == [piece_drops([4, 7], 10, 5)]
  expect book.get(second) == [piece_drops([4, 8], 10, 5)]
  for (position, id) in [(first, 134), (second, 88)] {
    packed = board.pack(position)
    expect codec.hex(packed.key.bytes()) == "21000300" and packed.transform_id == id
  }
}

test "symmetries of unused kinds make twins only of the moves that name them" {
  var book = CountingBook.new(descriptions.spare_kinds.board())
  book.add(one_mark(0, 0, turn: 0), Move { to: 1 }, 2)
  book.add(one_mark(0, 0, turn: 0), Move { to: 9, piece: 7 })
  expect book.get(one_mark(0, 7, turn: 0)) == [drops([6], 2), piece_drops([5, 6, 7, 8, 9], 14, 1)]
}

test "moves can be twins by their pieces alone, and none comes first" {
  var book = CountingBook.new(nine_squares([Symmetry { kinds: [1, 0] }]))
  (plain, slide) = (Move { to: 3 }, Move { from: 0, to: 3 })
  for move in [slide, Move { to: 3, piece: 1 }, plain] { book.add(Position.new(), move) }
  expect book.get(Position.new()).map(play => play.twins)
    == [[plain], [Move { to: 3, piece: 0 }, Move { to: 3, piece: 1 }], [slide]]
}

test "any move is counted, even one that's off the board" (move: Move) {
  var book = CountingBook.new(nine_squares([]))
  book.add(Position.new(), move)
  expect book.get(Position.new()) == [Play { twins: [move], total: 1 }]
}

test "an addition that's refused changes nothing" {
  var book = at_the_limit()
  expect book.add(Position.new(x), Move { to: 8 }) fails :total_too_high
  for position in [Position.new(x), one_mark(x, 0, turn: o)] {
    for low in [0, -1, Int.min_value()] {
      expect book.add(position, Move { to: 4 }, low) fails :count_too_low(low)
    }

    for high in [max_total + 1, Int.max_value()] {
      expect book.add(position, Move { to: 4 }, high) fails :total_too_high
    }
  }

  expect book.add(one_mark(x, 9, turn: o), Move { to: 4 }, 0) fails :no_such_square(9)
  expect book.get(Position.new(2)) fails :no_such_player(2)
  expect book.get(Position.new(x)) == [drops([0, 2, 6, 8], max_total)]
  expect book.size() == 1 and book.play_count() == 1
}

test "trimming drops plays below a total, and positions with none left" {
  var book = replies()
  book.trim(each(Int.min_value(), 0, 1))
  expect book.play_count() == 3

  book.trim(3)
  expect book.get(one_mark(o, 2, turn: x)) == [drops([1, 5], 3), drops([6], 3)]

  book.trim(each(4, max_total + 1, Int.max_value()))
  expect book.size() == 0 and book.play_count() == 0 and book.entries().count() == 0
  expect book.save() == CountingBook.new(tic_tac_toe.board()).save()

  book.add(one_mark(o, 2, turn: x), Move { to: 6 })
  expect book.get(one_mark(o, 2, turn: x)) == [drops([6], 1)]
}

test "entries come in the order of their keys, with the plays of the position in each" {
  var book = replies()
  book.add(Position.new(o), Move { to: 4 })
  expect book.entries().map(entry => book.board.unpack(entry.key))
    == [Position.new(x), one_mark(o, 0, turn: x)]
  expect book.entries().map(entry => entry.plays)
    == [[drops([4], 1)], [drops([1, 3], 3), drops([8], 3), drops([4], 1)]]
}

test "every Connect Four opening is counted" {
  set_time_limit(120s)
  var book = connect_four_openings(connect_four.symmetries)
  expect book.size() == 2863 and book.play_count() == 19_897
  expect book.get(Position.new())
    == [drops([0, 6], 33_614), drops([1, 5], 33_614), drops([2, 4], 33_614), drops([3], 16_807)]

  book.trim(100)
  expect book.size() == 84 and book.play_count() == 567

  loaded = CountingBook.load(book.board, book.save())
  expect loaded.size() == 84 and loaded.play_count() == 567 and contents(loaded) == contents(book)
}

test "each of a counting book's refusals has its own words" {
  expect "{BadCount.count_too_low(0)}" == "a count has to be at least 1, and not 0"
  expect "{BadCount.total_too_high}" == "a play's total would be more than 4294967295"
  expect "{BadMerge.total_too_high}" == "a play's total would be more than 4294967295"
  expect "{BadMerge.other_board}" == different_shapes
  expect "{BadMerge.ambiguous_play}"
    == "one of the other book's plays is several plays on this board"
  expect "{BadBook.damaged}" == "the saved book is damaged"
  expect "{BadBook.other_board}" == "the saved book is for another board"
}

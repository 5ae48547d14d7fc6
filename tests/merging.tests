// Merging one CountingBook into another, with the same symmetries or different ones.

import boardpack { BadMerge, Board, CountingBook, Move, Position, Shape, Symmetry }
import random
import boardpack/grid
import ../demo/chess { black, white }
import ./counting_helpers {
  at_the_limit, chess_play, connect_four_openings, contents, different_shapes, drops, first_moves,
  max_total, merged, one_mark, replies,
}
import ./descriptions { color_swap, connect_four }
import ./draw
import ./tic_tac_toe { mirror, nine_squares, o, quarter_turn, x }
import ./trials

// Returns the reason that a merge is refused for, as the caller would print it.
fn refusal(take book: CountingBook, other: CountingBook) -> Text? {
  book.merge(other) catch reason { return "{reason}" }
  none
}

// Every pawn switches the mirror off too, as it does the quarter turn.
fn cautious_chess() -> Board {
  var symmetries = chess.symmetries()
  symmetries[1].unless = symmetries[2].unless
  Board.new(chess.shape, symmetries)
}

test "merging adds the other book's totals" {
  book = merged(first_moves(), replies())
  expect book.size() == 2 and book.play_count() == 6
  expect contents(book) == contents(merged(replies(), first_moves()))
  expect book.save() == merged(replies(), first_moves()).save()
  expect merged(book, book).get(Position.new())
    == [drops([0, 2, 6, 8], 24), drops([1, 3, 5, 7], 10), drops([4], 10)]
}

test "a total can be merged up to the limit" {
  var book = CountingBook.new(tic_tac_toe.board())
  book.add(Position.new(o), Move { to: 6 }, max_total - 12)
  book.merge(first_moves())
  expect book.get(Position.new())[0] == drops([0, 2, 6, 8], max_total)
}

test "a merge that would pass the limit changes nothing" {
  var book = at_the_limit(), other = each(CountingBook.new(tic_tac_toe.board()), replies())
  for square in [4, 2] { other.add(Position.new(x), Move { to: square }) }
  expect book.merge(other) fails :total_too_high
  expect contents(book) == contents(at_the_limit())

  before = contents(other)
  expect other.merge(book) fails :total_too_high
  expect contents(other) == before
}

test "a book of another shape is refused, even if it's empty" {
  shape = each(
    Shape { squares: 16, kinds: 2 },
    Shape { squares: 9, kinds: 3 },
    Shape { squares: 9, kinds: 2, players: 3 },
  )

  var book = replies(), other = CountingBook.new(Board.new(shape, []))
  expect book.merge(other) fails :other_board
  other.add(Position.new(), Move { to: 4 })
  expect book.merge(other) fails :other_board
  expect refusal(book, other) == different_shapes
  expect contents(book) == contents(replies())
}

test "the reason that a merge gives is true of the two books" (
  shape: Shape,
  other_shape: Shape,
  seed: Int,
) {
  var rng = random.new(seed)
  theirs = if rng.chance(0.5) { shape } else { other_shape }
  book = CountingBook.new(Board.new(shape, trials.random_symmetries(shape, edit rng)))
  var other = CountingBook.new(Board.new(theirs, trials.random_symmetries(theirs, edit rng)))
  other.add(draw.any_position(theirs, edit rng), draw.any_move(edit rng))

  reason = refusal(book, other)
  if theirs != shape {
    expect reason == different_shapes
  } else {
    expect reason is none or reason == "{BadMerge.ambiguous_play}"
  }
}

test "plays from a book with no symmetries share totals on my board" {
  var other = CountingBook.new(nine_squares([]))
  for (turn, square, count) in [(x, 0, 2), (x, 8, 3), (x, 4, 1), (o, 2, 4), (o, 1, 1)] {
    other.add(Position.new(turn), Move { to: square }, count)
  }

  book = merged(CountingBook.new(tic_tac_toe.board()), other)
  expect book.get(Position.new(each(x, o)))
    == [drops([0, 2, 6, 8], 9), drops([1, 3, 5, 7], 1), drops([4], 1)]
  expect book.size() == 1 and book.play_count() == 3
  expect other.size() == 2 and other.play_count() == 5
}

test "plays from a book with only the mirror join those that I have" {
  var other = CountingBook.new(nine_squares([mirror]))
  other.add(one_mark(x, 0, turn: o), Move { to: 1 }, 2)
  other.add(one_mark(x, 0, turn: o), Move { to: 3 })
  other.add(one_mark(o, 8, turn: x), Move { to: 5 }, 4)
  other.add(one_mark(o, 8, turn: x), Move { to: 0 })

  var book = CountingBook.new(tic_tac_toe.board())
  book.add(one_mark(x, 6, turn: o), Move { to: 4 }, 3)
  book.merge(other)
  expect book.get(one_mark(o, 2, turn: x)) == [drops([1, 5], 7), drops([4], 3), drops([6], 1)]
  book.merge(other)
  expect book.get(one_mark(o, 2, turn: x)) == [drops([1, 5], 14), drops([4], 3), drops([6], 2)]
}

test "a promotion from a book without the color swap changes color with its position" {
  var other = CountingBook.new(Board.new(chess.shape, chess.symmetries()[1..]))
  other.add(chess.position("Ke1 Pb7 kh6", white), chess.move("b7b8Q"), 2)
  other.add(chess.position("Ke1 Pb7 kh6", white), chess.move("b7b8N"))
  other.add(chess.position("ke8 pb2 Kh3", black), chess.move("b2b1q"), 3)
  expect merged(CountingBook.new(chess.board()), other).get(chess.position("Ke1 Pb7 kh6", white))
    == [chess_play("b7b8Q", 5), chess_play("b7b8N", 1)]
}

test "positions that the other book's `unless` kept apart are joined" {
  var other = CountingBook.new(cautious_chess())
  other.add(chess.position("Ke1 Pb2 ke8", white), chess.move("b2b4"), 2)
  other.add(chess.position("Kd1 Pg2 kd8", white), chess.move("g2g4"), 3)
  expect other.size() == 2

  book = merged(CountingBook.new(chess.board()), other)
  expect book.size() == 1
  expect book.get(chess.position("Kd1 Pg2 kd8", white)) == [chess_play("g2g4", 5)]
}

test "plays that join can reach the limit, but not pass it" {
  var other = CountingBook.new(nine_squares([]))
  other.add(Position.new(x), Move { to: 0 }, max_total - 1)
  other.add(Position.new(x), Move { to: 8 })
  expect merged(CountingBook.new(tic_tac_toe.board()), other).get(Position.new())
    == [drops([0, 2, 6, 8], max_total)]

  // What I already have counts too.
  var book = first_moves()
  expect book.merge(other) fails :total_too_high
  expect book.save() == first_moves().save()

  other.add(Position.new(each(x, o)), Move { to: 2 })
  book = CountingBook.new(tic_tac_toe.board())
  expect book.merge(other) fails :total_too_high
  expect book.size() == 0
}

test "a play that's several on my board is refused, since its total can't be shared out" {
  // Without the quarter turn, the edges are two plays. Without the color swap, so is the center.
  mirrors = [grid.mirror(3, 3), grid.flip(3, 3)]
  (board, square) = each(
    (nine_squares(mirrors.map(squares => Symmetry { squares }) + [color_swap]), 7),
    (nine_squares([mirror, quarter_turn]), 4),
  )

  var book = CountingBook.new(board), other = CountingBook.new(tic_tac_toe.board())
  book.add(Position.new(x), Move { to: 4 }, max_total)
  before = book.save()

  // The center's total would be too high as well, but that reason comes last.
  other.add(Position.new(x), Move { to: 4 })
  other.add(Position.new(o), Move { to: square })
  expect book.merge(other) fails :ambiguous_play
  expect book.save() == before
}

test "a symmetry that I lack is no obstacle to an empty book, or a play that it leaves alone" {
  var book = CountingBook.new(nine_squares([]))
  var other = CountingBook.new(nine_squares([mirror, quarter_turn]))
  book.merge(other)
  other.add(Position.new(o), Move { to: 4 }, 2)
  book.merge(other)
  expect book.get(Position.new(o)) == [drops([4], 2)] and book.size() == 1
}

test "nor to a play that another of my symmetries takes to the same place" {
  var other = CountingBook.new(nine_squares([mirror]))
  other.add(one_mark(x, 5, turn: o), Move { to: 3 })
  board = nine_squares([Symmetry { squares: [8, 7, 6, 5, 4, 3, 2, 1, 0] }])
  expect merged(CountingBook.new(board), other).get(one_mark(x, 3, turn: o)) == [drops([5], 1)]

  other.add(one_mark(x, 5, turn: o), Move { to: 0 })
  expect merged(CountingBook.new(board), other) fails :ambiguous_play
}

test "a longer `unless` of mine matters only where the other book used that symmetry" {
  var other = CountingBook.new(chess.board())
  other.add(chess.position("Ka1 kh7", white), chess.move("a1a2"))
  other.add(chess.position("Ke1 Ch1 Pb2 ke8", white), chess.move("b2b4"), 2)
  book = merged(CountingBook.new(cautious_chess()), other)
  expect book.get(chess.position("Kh1 ka7", white)) == [chess_play("h1h2", 1)]
  expect book.get(chess.position("Ke1 Ch1 Pb2 ke8", white)) == [chess_play("b2b4", 2)]

  other.add(chess.position("Ke1 Pb2 ke8", white), chess.move("b2b4"))
  expect merged(book, other) fails :ambiguous_play
}

// My symmetries take X on 3 to X on 5 and to O on 3. Only the other book's take it to O on 5.
test "my `unless` goes by the kinds that the other book's symmetry leaves" {
  var other = CountingBook.new(nine_squares([mirror, color_swap]))
  other.add(one_mark(x, 3, turn: x), Move { to: 4 })

  var book = CountingBook.new(nine_squares([
    Symmetry { ..mirror, unless: [o] },
    Symmetry { ..color_swap, squares: [0, 1, 2, 3, 4, 8, 6, 7, 5] },
  ]))
  expect book.merge(other) fails :ambiguous_play
}

test "a saved Connect Four book is carried over as if its moves had been added again" {
  set_time_limit(120s)
  other = connect_four_openings([])
  expect other.size() == 5678 and other.play_count() == 39_746

  direct = connect_four_openings(connect_four.symmetries)
  book = merged(CountingBook.new(direct.board), CountingBook.load(other.board, other.save()))
  expect book.size() == 2863 and book.play_count() == 19_897
  expect book.save() == direct.save()
}

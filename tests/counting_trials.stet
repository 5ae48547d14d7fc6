// Puts a CountingBook and a plain one through the same random steps, and compares them.

import boardpack { Board, CountingBook, Move, Position, Shape, Symmetry }
import random { Rng }
import ./draw
import ./plain { Counter }
import ./trials { Broken }

pub fn try_game(shape: Shape, steps: Int, edit rng: Rng) -> Broken? {
  try_symmetries(shape, trials.random_symmetries(shape, edit rng), steps, edit rng)
}

pub fn try_symmetries(shape: Shape, symmetries: [Symmetry], steps: Int, edit rng: Rng) -> Broken? {
  board = Board.new(shape, symmetries)
  var book = CountingBook.new(board), model = Counter { shape, symmetries }

  // This one is merged in now and then. Its board is the same, but is described differently.
  var other = CountingBook.new(Board.new(shape, symmetries.reversed() + symmetries))
  var other_model = Counter { shape, symmetries }

  // There are few positions and moves, so that plays come up again, from other sides.
  positions = List.filled_by(3, _ => draw.any_position(shape, edit rng))
  moves = List.filled_by(3, _ => move_mostly_on(shape, edit rng))
  for _ in 0..steps {
    position = some_image(board, positions, edit rng)
    move = board.transforms[rng.below(board.transforms.size)].apply_move(moves[rng.below(3)])
    count = 1 + rng.below(3)
    if rng.chance(0.7) {
      book.add(position, move, count)
      model.add(position, move, count)
    } else {
      other.add(position, move, count)
      other_model.add(position, move, count)
    }

    if rng.chance(0.1) {
      book.merge(other)
      if not model.merge(other_model) { return :wrong_refusal }
    }

    if rng.chance(0.1) {
      min_total = rng.below(5)
      book.trim(min_total)
      model.trim(min_total)
    }

    asked = some_image(board, positions, edit rng)
    if book.get(asked) != model.get(asked) { return :wrong_plays }
  }

  if not lists_the_same(book, model) { return :wrong_entry }

  saved = book.save()
  loaded = CountingBook.load(other.board, saved)
  if not lists_the_same(loaded, model) or loaded.save() != saved { return :wrong_bytes }
  if saved.size > model.keys().sum(key => key.size) + 8 * book.play_count() + 100 {
    return :wrong_bytes
  }

  none
}

// Merges between two descriptions of one game, each of which may have what the other lacks.
pub fn try_merges(shape: Shape, symmetries: [Symmetry], steps: Int, edit rng: Rng) -> Broken? {
  mine = redescribed(shape, symmetries, edit rng)
  theirs = redescribed(shape, symmetries, edit rng)
  var book = CountingBook.new(Board.new(shape, mine)), model = Counter { shape, symmetries: mine }
  var other = CountingBook.new(Board.new(shape, theirs))
  var other_model = Counter { shape, symmetries: theirs }

  board = Board.new(shape, symmetries)
  positions = List.filled_by(3, _ => draw.any_position(shape, edit rng))
  moves = List.filled_by(3, _ => move_mostly_on(shape, edit rng))
  for _ in 0..steps {
    position = some_image(board, positions, edit rng)
    move = board.transforms[rng.below(board.transforms.size)].apply_move(moves[rng.below(3)])
    count = 1 + rng.below(3)
    earlier = (other, other_model)
    other.add(position, move, count)
    other_model.add(position, move, count)

    sum = sum_of_totals(book)
    is_accepted = {
      book.merge(other)
      true
    } catch :ambiguous_play {
      false
    }

    if is_accepted != model.merge(other_model) { return :wrong_refusal }
    if sum_of_totals(book) != sum + if is_accepted { sum_of_totals(other) } else { 0 } {
      return :wrong_sum
    }

    if book.get(position) != model.get(position) { return :wrong_plays }

    // Otherwise every later merge would be refused for the same play.
    if not is_accepted { (other, other_model) = earlier }
  }

  if not lists_the_same(book, model) { return :wrong_entry }
  none
}

// Each symmetry is kept, or loses a part, or is switched off by other kinds, or is left out.
fn redescribed(shape: Shape, symmetries: [Symmetry], edit rng: Rng) -> List<Symmetry> {
  symmetries.filter_map(symmetry => match rng.below(10) {
    0 => none
    1 => Symmetry { ..symmetry, squares: [] }
    2 => Symmetry { ..symmetry, kinds: [] }
    3 => Symmetry { ..symmetry, players: [] }
    4 => Symmetry { ..symmetry, unless: [] }
    5 | 6 => Symmetry { ..symmetry, unless: [rng.below(shape.kinds)] }
    else => symmetry
  })
}

fn sum_of_totals(book: CountingBook) -> Int {
  book.entries().map(entry => entry.plays.sum(play => play.total)).sum()
}

fn lists_the_same(book: CountingBook, model: Counter) -> Bool {
  keys = model.keys()
  plays = keys.map(key => model.get(book.board.unpack(key)))
  book.entries().map(entry => (copy entry.key, entry.plays))
      == List.filled_by(keys.size, at => (keys[at], plays[at]))
    and book.size() == keys.size
    and book.play_count() == plays.sum(each => each.size)
}

// The transform may be blocked, and then the image needn't be connected to its position.
fn some_image(board: Board, positions: [Position], edit rng: Rng) -> Position {
  board.transforms[rng.below(board.transforms.size)].apply(positions[rng.below(positions.size)])
}

fn move_mostly_on(shape: Shape, edit rng: Rng) -> Move {
  if rng.chance(0.2) { return draw.any_move(edit rng) }
  Move {
    from: if rng.chance(0.5) { rng.below(shape.squares) } else { none },
    to: rng.below(shape.squares),
    piece: if rng.chance(0.5) { rng.below(shape.kinds) } else { none },
  }
}

// Makes up a game, and checks the package's rules on positions of it.

import boardpack { Board, Book, Key, Move, Position, Shape, Symmetry }
import random { Rng }
import ./draw { shuffled }
import ./plain

pub type Broken =
  | wrong_key
  | position_lost
  | wrong_transform
  | move_lost
  | order_matters
  | wrong_answer
  | wrong_entry
  | wrong_plays
  | wrong_bytes
  | wrong_refusal
  | wrong_sum

// Returns the first rule that's broken, if any is.
pub fn try_game(shape: Shape, positions: Int, edit rng: Rng) -> Broken? {
  try_symmetries(shape, random_symmetries(shape, edit rng), positions, edit rng)
}

pub fn try_symmetries(
  shape: Shape,
  symmetries: [Symmetry],
  positions: Int,
  edit rng: Rng,
) -> Broken? {
  board = Board.new(shape, symmetries)
  reordered = Board.new(shape, symmetries.reversed())
  for _ in 0..positions {
    position = draw.any_position(shape, edit rng)
    packed = board.pack(position)
    if packed.key.bytes() != plain.key(shape, symmetries, position) { return :wrong_key }

    if by_bitboards(position) != position { return :position_lost }

    standard = board.unpack(packed.key.bytes())
    if packed.transform.undo(standard) != position { return :position_lost }
    if board.transforms[packed.transform_id].apply(position) != standard { return :wrong_transform }

    if board.pack(standard).transform_id != 0 { return :wrong_transform }

    other = reordered.pack(position)
    if other.key != packed.key or other.transform_id != packed.transform_id {
      return :order_matters
    }

    // A translated move has to pick up the same piece, and not just come back.
    square = rng.below(shape.squares)
    move = Move { from: square, to: rng.below(shape.squares), piece: position.piece_at(square) }
    stored = packed.transform.apply_move(move)
    if packed.transform.undo_move(stored) != move { return :move_lost }
    if stored.from is not some(from) or standard.piece_at(from) != stored.piece {
      return :move_lost
    }
  }

  none
}

data Line { position: Position, move: Move }

// Compares a Book with a Map of keys. Only the first half of the positions are filed.
pub fn try_book(shape: Shape, positions: Size, edit rng: Rng) -> Broken? {
  board = Board.new(shape, random_symmetries(shape, edit rng))
  lines = List.filled_by(positions, _ => Line {
    position: draw.any_position(shape, edit rng),
    move: draw.any_move(edit rng),
  })

  var singly = Book.new(board), in_bulk = Book.new(board), model = Map<Key, Line>()
  in_bulk.put_all(lines[..positions / 2], line => line.position, line => line.move)
  for line in lines[..positions / 2] {
    singly.put(line.position, line.move)
    model[board.pack(line.position).key] = line
  }

  var answers = List<Move?>()
  in_bulk.get_all(lines, line => line.position, (_, move) => answers.push(move))
  if answers != lines.map(line => expected_move(board, model, line.position)) {
    return :wrong_answer
  }

  if answers != lines.map(line => singly.get(line.position)) { return :wrong_answer }

  expected = model.entry_list().sorted_by(entry => entry.key.bytes().size).map(entry => entry.value)
  for book in [singly, in_bulk] {
    if book.size() != model.size or lines_in(book) != expected { return :wrong_entry }
  }

  none
}

fn expected_move(board: Board, model: Map<Key, Line>, position: Position) -> Move? {
  packed = board.pack(position)
  filed = try model.get(packed.key)
  packed.transform.undo_move(board.pack(filed.position).transform.apply_move(filed.move))
}

fn lines_in(book: Book) -> List<Line> {
  book.entries().map(entry => {
    transform = book.board.transforms[entry.transform_id]
    Line {
      position: transform.undo(book.board.unpack(entry.key)),
      move: transform.undo_move(entry.move),
    }
  })
}

// Returns a checksum of the keys and transform ids in some made-up games. Callers save both.
pub fn checksum_of_keys(games: Int, symmetries_for: fn(Shape, edit Rng) -> List<Symmetry>) -> u64 {
  var sum: u64 = 0
  for seed in 0..games {
    var rng = random.new(seed)
    shape = draw.any_shape(edit rng)
    board = Board.new(shape, symmetries_for(shape, edit rng))
    for _ in 0..25 {
      packed = board.pack(draw.any_position(shape, edit rng))
      sum = sum *% 1_000_003 +% u64(packed.transform_id)
      for byte in packed.key.bytes() { sum = sum *% 1_000_003 +% u64(byte) }
    }
  }

  sum
}

fn by_bitboards(position: Position) -> Position {
  var rebuilt = Position.new(position.turn)
  for kind in 0..16 { rebuilt.put_all(position.squares_of(kind), kind) }
  rebuilt
}

// Arbitrary permutations would generate far too many transforms. So the squares are dealt into
// hands of up to four, and a symmetry shuffles every hand alike. Kinds and players go in threes.
pub fn random_symmetries(shape: Shape, edit rng: Rng) -> List<Symmetry> {
  squares = shuffled(shape.squares, edit rng)
  kinds = shuffled(shape.kinds, edit rng)
  players = shuffled(shape.players, edit rng)
  hand = 2 + rng.below(3)

  var symmetries = List<Symmetry>()
  for _ in 0..rng.below(4) {
    symmetries.push(Symmetry {
      squares: shuffle_hands(squares, hand, edit rng),
      kinds: shuffle_hands(kinds, 3, edit rng),
      players: shuffle_hands(players, 3, edit rng),
      unless: rng.sample(kinds, min(rng.below(3), kinds.size)),
    })
  }

  symmetries
}

fn shuffle_hands(deck: [Int], hand_size: Size, edit rng: Rng) -> List<Int> {
  if rng.chance(0.3) { return [] }
  size = min(hand_size, deck.size)
  order = shuffled(size, edit rng)
  var images = draw.numbers_below(deck.size)
  for hand in deck.chunks(size) {
    if hand.size < size { break }
    for at, card in hand { images[card] = hand[order[at]] }
  }

  images
}

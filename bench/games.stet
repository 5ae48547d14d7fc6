// Four games as an engine would hold them, in bitboards, with random positions and their twins.

import boardpack { Move, Player, Position, Shape, Symmetry }
import random { Rng }
import boardpack/grid
import ../demo/chess
import ../tests/descriptions { Description }

// There's a bitboard for each of n types of piece, and one for the second player's pieces.
pub data Bitboards<n> { types: [u64; n], second: u64, turn: u8 }

// A position and a move to file for it.
pub data Line<n> { boards: Bitboards<n>, from: u8, to: u8 }

// Each twin is a line's position in a mirror, or with its colors swapped.
pub data Game<n> {
  shape: Shape,
  symmetries: List<Symmetry>,
  lines: List<Line<n>>,
  twins: List<Bitboards<n>>,
}

// The second player's kinds start at 1, or in chess at 8.
pub inline fn Bitboards.position<n>(self) -> Position {
  var position = Position.new(Player(@turn))
  for kind in 0..n {
    position.put_all(@types[kind] & ~@second, kind)
    position.put_all(@types[kind] & @second, kind + (if n == 1 { 1 } else { 8 }))
  }

  position
}

pub inline fn Line.move<n>(self) -> Move { Move { from: Int(@from), to: Int(@to) } }

// These are demo/chess.stet's kinds. A type is White's kind.
const pawn = 0
const king = 5
const castling_rook = 6

pub fn chess_game(count: Size) -> Game<7> {
  var rng = random.new(1)
  mirror = grid.mirror(8, 8)
  flip = grid.flip(8, 8)
  lines = List.filled_by(count, _ => line_of(chess_position(edit rng), 64, edit rng))
  twins = lines.map(line => {
    can_mirror = line.boards.types[castling_rook] == 0
    if can_mirror and rng.chance(0.5) {
      line.boards.moved(mirror)
    } else {
      line.boards.moved(flip).color_swapped()
    }
  })

  Game { shape: chess.shape, symmetries: chess.symmetries(), lines, twins }
}

// One position in five is a pawnless ending, and a third of the rest have castling rights.
fn chess_position(edit rng: Rng) -> Bitboards<7> {
  var boards = Bitboards<7> { types: [0; 7], second: 0, turn: u8(rng.below(2)) }
  is_ending = rng.chance(0.2)
  pieces = if is_ending { 3 + rng.below(5) } else { 16 + rng.below(17) }
  if not is_ending and rng.below(3) == 0 {
    for color in 0..2 {
      boards.add(4 + 56 * color, king, color)
      boards.add(7 * rng.below(2) + 56 * color, castling_rook, color)
    }
  } else {
    for color in 0..2 { boards.add(boards.free_square(0, 64, edit rng), king, color) }
  }

  for _ in boards.occupied().count_ones()..pieces {
    if is_ending or rng.chance(0.5) {
      boards.add(boards.free_square(0, 64, edit rng), 1 + rng.below(4), rng.below(2))
    } else {
      boards.add(boards.free_square(8, 56, edit rng), pawn, rng.below(2))
    }
  }

  boards
}

pub fn othello(count: Size) -> Game<1> {
  two_colors(descriptions.othello, count, (edit rng) => scattered(4 + rng.below(61), edit rng))
}

pub fn connect_four(count: Size) -> Game<1> {
  two_colors(descriptions.connect_four, count, (edit rng) => dropped(1 + rng.below(42), edit rng))
}

pub fn cube(count: Size) -> Game<1> {
  two_colors(descriptions.cube, count, (edit rng) => scattered(2 + rng.below(23), edit rng))
}

// A game with one type of piece, whose first symmetry is its mirror.
fn two_colors(game: Description, count: Size, random_squares: fn(edit Rng) -> u64) -> Game<1> {
  var rng = random.new(2)
  lines = List.filled_by(count, _ => {
    occupied = random_squares(edit rng)
    boards = Bitboards { types: [occupied], second: occupied & rng.next(), turn: u8(rng.below(2)) }
    line_of(boards, game.shape.squares, edit rng)
  })

  mirror = game.symmetries[0].squares
  twins = lines.map(line => if rng.chance(0.5) {
    line.boards.moved(mirror)
  } else {
    line.boards.color_swapped()
  })

  Game { shape: game.shape, symmetries: game.symmetries, lines, twins }
}

fn scattered(pieces: Int, edit rng: Rng) -> u64 {
  var occupied: u64 = 0
  while occupied.count_ones() < pieces { occupied |= bit(rng.below(64)) }
  occupied
}

// Each disc falls to the lowest free square of a column.
fn dropped(pieces: Int, edit rng: Rng) -> u64 {
  var occupied: u64 = 0, heights = [0; 7]
  while occupied.count_ones() < pieces {
    column = rng.below(7)
    if heights[column] == 6 { continue }
    occupied |= bit(7 * heights[column] + column)
    heights[column] += 1
  }

  occupied
}

fn line_of<n>(boards: Bitboards<n>, squares: Size, edit rng: Rng) -> Line<n> {
  Line { boards, from: u8(rng.below(squares)), to: u8(rng.below(squares)) }
}

fn Bitboards.occupied<n>(self) -> u64 {
  var all: u64 = 0
  for squares in @types { all |= squares }
  all
}

fn Bitboards.free_square<n>(self, start: Int, end: Int, edit rng: Rng) -> Int {
  loop {
    square = start + rng.below(end - start)
    if @occupied() & bit(square) == 0 { return square }
  }
}

fn Bitboards.add<n>(edit self, square: Int, piece_type: Int, color: Int) {
  @types[piece_type] |= bit(square)
  if color == 1 { @second |= bit(square) }
}

fn Bitboards.color_swapped<n>(self) -> Bitboards<n> {
  Bitboards { types: @types, second: @occupied() & ~@second, turn: 1 - @turn }
}

fn Bitboards.moved<n>(self, images: [Int]) -> Bitboards<n> {
  var types = @types
  for edit squares in types { squares = moved_bits(squares, images) }
  Bitboards { types, second: moved_bits(@second, images), turn: @turn }
}

fn moved_bits(squares: u64, images: [Int]) -> u64 {
  var left = squares, moved: u64 = 0
  while left != 0 {
    moved |= bit(images[left.trailing_zeros()])
    left &= left - 1
  }

  moved
}

fn bit(square: Int) -> u64 { u64(1) << square }

// Describes chess to boardpack. Square 0 is a1, 7 is h1 and 63 is h8.

import boardpack { Board, Kind, Move, Player, Position, Shape, Square, Symmetry }
import boardpack/grid

// A piece's kind is its place here, and White's come first. Rights are kinds of their own: C is a
// rook that may still castle, and E is a pawn that may be taken en passant.
const letters = "PNBRQKCEpnbrqkce"

pub const white = 0
pub const black = 1
pub const shape = Shape { squares: 64, kinds: 16 }

pub data BadNotation {}

pub fn board() -> Board { Board.new(shape, symmetries()) }

pub fn symmetries() -> List<Symmetry> {
  other_color = List.filled_by(16, kind => (kind + 8) % 16)
  [
    Symmetry { squares: grid.flip(8, 8), kinds: other_color, players: [black, white] },
    // Castling tells left from right, and pawns tell up from down. `unless` doesn't see a pawn
    // that a move drops, so a variant with drops has to leave out the quarter turn.
    Symmetry { squares: grid.mirror(8, 8), unless: kinds("Cc") },
    Symmetry { squares: grid.quarter_turn(8), unless: kinds("CcPpEe") },
  ]
}

// Reads a list of pieces, such as "Ke1 Pe2 ke8".
pub fn position(pieces: Str, turn: Player) -> Position fails BadNotation {
  var result = Position.new(turn)
  for piece in pieces.words() {
    [letter, file, rank] = piece.bytes else fail BadNotation {}
    result.put(square(file, rank), kind_of(letter))
  }

  result
}

// Reads a move such as "e2e4", or "e7e8Q" for a promotion.
pub fn move(text: Str) -> Move fails BadNotation {
  if text.size is not 4 | 5 { fail BadNotation {} }
  Move {
    from: square(text[0], text[1]),
    to: square(text[2], text[3]),
    piece: if text.size == 5 { kind_of(text[4]) } else { none },
  }
}

pub fn move_text(played: Move) -> Text {
  from = played.from else panic("chess has no drops")
  promotion = if played.piece is some(kind) { letters[kind..kind + 1] } else { "" }
  "{square_name(from)}{square_name(played.to)}{promotion}"
}

fn kinds(names: Str) -> List<Int> { names.bytes.map(letter => kind_of(letter)) }

fn kind_of(letter: u8) -> Kind fails BadNotation { letters.find(letter) else fail BadNotation {} }

fn square(file: u8, rank: u8) -> Square fails BadNotation {
  if file is not 'a'..='h' or rank is not '1'..='8' { fail BadNotation {} }
  8 * Int(rank - '1') + Int(file - 'a')
}

fn square_name(at: Square) -> Text { "{Char('a' + u8(at % 8))}{at / 8 + 1}" }

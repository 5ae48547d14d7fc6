// A position, laid out with one byte for each square so that it fits in vector registers.

import masks

pub type Square = Int where 0 <= it < 64
pub type Kind = Int where 0 <= it < 16
pub type Player = Int where 0 <= it < 16

// A cell is 0 if its square is empty, and otherwise `piece_bit | kind`.
pub type Cells = [u8; 64]

// This is the top bit, since vector instructions can collect those into a mask in one step.
pub const piece_bit: u8 = 0x80

pub type Position { internal cells: Cells, pub turn: Player }

pub Position is Equal

// Returns a position with no pieces.
pub fn Position.new(turn: Player = 0) -> Position { Position { cells: [0; 64], turn } }

pub fn Position.piece_at(self, square: Square) -> Kind? {
  cell = @cells[square]
  if cell >= piece_bit { Int(cell & 15) } else { none }
}

// Puts a piece on a square, in place of any that was there.
pub fn Position.put(edit self, square: Square, kind: Kind) { @cells[square] = piece_bit | u8(kind) }

pub fn Position.remove(edit self, square: Square) { @cells[square] = 0 }

// Puts a piece on each square whose bit is set, for an engine that keeps a bitboard for each kind.
pub simd fn Position.put_all(edit self, squares: u64, kind: Kind) {
  piece = piece_bit | u8(kind)
  for k in 0..64 {
    @cells[k] = if (squares >> k) & 1 == 1 { piece } else { @cells[k] }
  }
}

// Returns the bitboard of one kind.
pub simd fn Position.squares_of(self, kind: Kind) -> u64 {
  piece = piece_bit | u8(kind)
  masks.bitmask_x64(k => @cells[k] == piece)
}

// Returns a mask in which bit n is set if square n has a piece.
pub inline fn occupancy(cells: Cells) -> u64 { masks.bitmask_x64(k => cells[k] >= piece_bit) }

// Returns a mask in which bit n is set if some piece is of kind n.
pub inline fn kinds_present(cells: Cells) -> u16 {
  low_bits: [u8; 16] = [1, 2, 4, 8, 16, 32, 64, 128, 0, 0, 0, 0, 0, 0, 0, 0]
  high_bits: [u8; 16] = [0, 0, 0, 0, 0, 0, 0, 0, 1, 2, 4, 8, 16, 32, 64, 128]
  var lows = [u8(0); 64], low: u8 = 0, high: u8 = 0
  for k in 0..64 {
    lows[k] = if cells[k] >= piece_bit { low_bits[cells[k] & 15] } else { 0 }
  }

  for k in 0..64 {
    low |= lows[k]
    high |= high_bits[cells[k] & 15]  // An empty cell reads as kind 0, which has no high bit.
  }

  u16(low) | (u16(high) << 8)
}

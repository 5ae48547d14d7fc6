// A position, held as five bitboards. An engine's own bitboards go in and out with a few scalar
// instructions, and vector code spreads them over a byte for each square when it needs that.

import masks

part proofs/position

pub type Square = Int where 0 <= it < 64
pub type Kind = Int where 0 <= it < 16
pub type Player = Int where 0 <= it < 16

// Bit n of each bitboard is about square n. The four after `occupied` have the bits of each piece's
// kind. They aren't an array, because that's loaded as one vector, which has to wait for the scalar
// stores that built it.
pub type Position {
  internal readonly occupied: u64,
  ones: u64,
  twos: u64,
  fours: u64,
  eights: u64,
  pub turn: Player,
}
  // An empty square has no kind bits, since `==` and `kinds_present` read them whole.
  claim (@ones | @twos | @fours | @eights) & ~@occupied == 0

pub Position is Equal

// Returns a position with no pieces.
pub fn Position.new(turn: Player = 0) -> Position {
  claim result.turn == turn and every square in 0..64 { result.piece_at(square) is none }

  Position { occupied: 0, ones: 0, twos: 0, fours: 0, eights: 0, turn }
}

pub fn Position.piece_at(self, square: Square) -> Kind? {
  if has_square(@occupied, square) { @kind_at(square) } else { none }
}

// This is 0 for an empty square.
internal inline fn Position.kind_at(self, square: Square) -> Kind {
  claim if not has_square(@occupied, square) { result == 0 }

  low = Int(has_square(@ones, square)) + 2 * Int(has_square(@twos, square))
  low + 4 * Int(has_square(@fours, square)) + 8 * Int(has_square(@eights, square))
}

// Puts a piece on a square, in place of any that was there.
pub inline fn Position.put(edit self, square: Square, kind: Kind) {
  claim @turn == old @turn
  claim every k in 0..64 {
    @piece_at(k) == if k == square { kind } else { (old self).piece_at(k) }
  }

  @put_all(u64(1) << square, kind)
}

pub fn Position.remove(edit self, square: Square) {
  claim @turn == old @turn
  claim every k in 0..64 {
    @piece_at(k) == if k == square { none } else { (old self).piece_at(k) }
  }

  @put(square, 0)
  @occupied &= ~(u64(1) << square)
}

// Puts a piece on each square whose bit is set, for an engine that keeps a bitboard for each kind.
pub inline fn Position.put_all(edit self, squares: u64, kind: Kind) {
  claim @turn == old @turn
  claim every k in 0..64 {
    @piece_at(k) == if has_bit(squares, k) { kind } else { (old self).piece_at(k) }
  }

  @occupied |= squares
  @ones = with_squares(@ones, squares, kind & 1 != 0)
  @twos = with_squares(@twos, squares, kind & 2 != 0)
  @fours = with_squares(@fours, squares, kind & 4 != 0)
  @eights = with_squares(@eights, squares, kind & 8 != 0)
}

// Returns the bitboard of one kind.
pub inline fn Position.squares_of(self, kind: Kind) -> u64 {
  claim every k in 0..64 { has_bit(result, k) == (@piece_at(k) == kind) }

  low = matching(@ones, kind & 1 != 0) & matching(@twos, kind & 2 != 0)
  @occupied & low & matching(@fours, kind & 4 != 0) & matching(@eights, kind & 8 != 0)
}

inline fn with_squares(bits: u64, squares: u64, is_set: Bool) -> u64 {
  if is_set { bits | squares } else { bits & ~squares }
}

inline fn matching(bits: u64, is_set: Bool) -> u64 {
  if is_set { bits } else { ~bits }
}

pub inline fn has_square(squares: u64, square: Square) -> Bool {
  claim result == has_bit(squares, square)

  (squares >> square) & 1 == 1
}

// A byte for each square, as a vector.
pub type Cells = [u8; 64]

// Returns the kind on each square, with 0 where there's no piece.
internal inline fn Position.kinds(self) -> Cells {
  claim every k in 0..64 { result[k] == @kind_at(k) }

  var kinds = [u8(0); 64]
  for k in 0..64 {
    kinds[k] |= if has_square(@ones, k) { 1 } else { 0 }
  }

  for k in 0..64 {
    kinds[k] |= if has_square(@twos, k) { 2 } else { 0 }
  }

  for k in 0..64 {
    kinds[k] |= if has_square(@fours, k) { 4 } else { 0 }
  }

  for k in 0..64 {
    kinds[k] |= if has_square(@eights, k) { 8 } else { 0 }
  }

  kinds
}

// This is the top bit, since vector instructions can collect those into a mask in one step.
pub const piece_bit: u8 = 0x80

// Returns `piece_bit | kind` for each square that has a piece, so that one shuffle moves both.
internal inline fn Position.cells(self) -> Cells {
  claim every k in 0..64 { result[k] & 15 == @kind_at(k) }
  claim every k in 0..64 { (result[k] >= piece_bit) == has_square(@occupied, k) }
  claim every k in 0..64 { result[k] & ~piece_bit < 16 }

  var cells = @kinds()
  for k in 0..64 {
    cells[k] |= if has_square(@occupied, k) { piece_bit } else { 0 }
  }

  cells
}

// Returns a mask in which bit n is set if cell n has a piece.
pub inline fn occupancy(cells: Cells) -> u64 {
  claim every k in 0..64 { has_square(result, k) == (cells[k] >= piece_bit) }

  masks.bitmask_x64(k => cells[k] >= piece_bit)
}

// It doesn't matter what `kinds` has for an empty square, or in the upper half of a byte.
pub inline fn position_of(occupied: u64, kinds: Cells, turn: Player) -> Position {
  claim result.occupied == occupied and result.turn == turn
  claim every k in 0..64 {
    if has_square(occupied, k) { result.kind_at(k) == kinds[k] & 15 }
  }

  Position {
    occupied,
    ones: occupied & masks.bitmask_x64(k => kinds[k] & 1 != 0),
    twos: occupied & masks.bitmask_x64(k => kinds[k] & 2 != 0),
    fours: occupied & masks.bitmask_x64(k => kinds[k] & 4 != 0),
    eights: occupied & masks.bitmask_x64(k => kinds[k] & 8 != 0),
    turn,
  }
}

// Lane n of each is all ones if kind n has that bit.
const full = u64.max_value()
const has_one: [u64; 8] = [0, full, 0, full, 0, full, 0, full]
const has_two: [u64; 8] = [0, 0, full, full, 0, 0, full, full]
const has_four: [u64; 8] = [0, 0, 0, 0, full, full, full, full]

// Returns a mask in which bit n is set if some piece is of kind n.
internal inline fn Position.kinds_present(self) -> u16 {
  claim every kind in 0..16 { has_bit(result, kind) == (@squares_of(kind) != 0) }

  // Lane n has the squares that can't be of kind n or n + 8.
  var others = [u64(0); 8], low: u8 = 0, high: u8 = 0
  for n in 0..8 {
    others[n] = (@ones ^ has_one[n]) | (@twos ^ has_two[n]) | (@fours ^ has_four[n])
  }

  for n in 0..8 {
    low |= if ~others[n] & (@occupied & ~@eights) != 0 { u8(1) << n } else { 0 }
  }

  for n in 0..8 {
    high |= if ~others[n] & @eights != 0 { u8(1) << n } else { 0 }
  }

  u16(low) | (u16(high) << 8)
}

// Returns the highest kind of any piece, or 0 if there are none.
internal fn Position.highest_kind(self) -> Kind {
  claim result == 0 or @squares_of(result) != 0
  claim every kind in result + 1..16 { @squares_of(kind) == 0 }
  claim every square in 0..64 { @kind_at(square) <= result }

  for kind in reverse 1..16 {
    if @squares_of(kind) != 0 { return kind }
  }

  0
}

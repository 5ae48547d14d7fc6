// Lemmas about positions and bitboards.

part of position

// `==` sees the pieces and the turn, and nothing of how a position was built.
pub proof fn same_pieces_are_equal(a: Position, b: Position) {
  require a.turn == b.turn, every square in 0..64 { a.piece_at(square) == b.piece_at(square) }
  claim a == b

  same_bits(a.occupied, b.occupied)
  prove every k in 0..64 { a.kind_at(k) == b.kind_at(k) }
  same_bits(a.ones, b.ones)
  same_bits(a.twos, b.twos)
  same_bits(a.fours, b.fours)
  same_bits(a.eights, b.eights)
}

pub proof fn same_bits(a: u64, b: u64) {
  require every k in 0..64 { has_bit(a, k) == has_bit(b, k) }
  claim a == b
}

pub proof fn width_is_past_top_bit(bits: u64) {
  claim every k in bits.bit_width()..64 { not has_bit(bits, k) }
  claim bits == 0 or has_bit(bits, bits.bit_width() - 1)
}

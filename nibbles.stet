// Squeezes a position's pieces into four-bit codes with no gaps, and spreads them out again. Both
// are straight-line vector code, so their time doesn't depend on where the pieces are.

import ./position { Cells, Square, has_square }

// Up to 64 codes. The first is in the low half of byte 0, and any that are left over are 0.
pub type Codes = [u8; 32]

// Where each square's bit is in a mask. As tables these are loaded, and not worked out lane by
// lane.
const own_bytes = for_each_square(square => u8(square / 8))
const own_bits = for_each_square(square => u8(1) << (square % 8))

fn for_each_square(value: fn(Square) -> u8) -> [u8; 64] {
  var values = [u8(0); 64]
  for square in 0..64 { values[square] = value(square) }
  values
}

// Returns the kinds of the pieces, in the order of their squares.
//
// Each round joins neighboring runs of codes, by shifting the second past the bits that the first
// one uses. So runs cover 2 squares, then 4, 8 and 16. The shift counts always fit, and are only
// masked to keep guards out of the vectors.
pub inline fn squeeze(occupied: u64, kinds: Cells) -> Codes {
  var codes = [u8(0); 64], bits = [u8(0); 64]
  for k in 0..64 {
    codes[k] = if has_square(occupied, k) { kinds[k] } else { 0 }
    bits[k] = if has_square(occupied, k) { 4 } else { 0 }
  }

  var twos = [u8(0); 32], two_bits = [u8(0); 32]
  for k in 0..32 {
    second = codes[2 * k + 1]
    twos[k] = if bits[2 * k] == 0 { second } else { codes[2 * k] | (second <<% 4) }
    two_bits[k] = bits[2 * k] +% bits[2 * k + 1]
  }

  var fours = [u32(0); 16], four_bits = [u32(0); 16]
  for k in 0..16 {
    fours[k] = u32(twos[2 * k]) | (u32(twos[2 * k + 1]) <<% Int(two_bits[2 * k] & 31))
    four_bits[k] = u32(two_bits[2 * k]) +% u32(two_bits[2 * k + 1])
  }

  var eights = [u32(0); 8], eight_bits = [u32(0); 8]
  for k in 0..8 {
    eights[k] = fours[2 * k] | (fours[2 * k + 1] <<% Int(four_bits[2 * k] & 31))
    eight_bits[k] = four_bits[2 * k] +% four_bits[2 * k + 1]
  }

  var sixteens = [u64(0); 4]
  for k in 0..4 {
    sixteens[k] = u64(eights[2 * k]) | (u64(eights[2 * k + 1]) <<% Int(eight_bits[2 * k] & 63))
  }

  var words = [u64(0); 4]
  for run in 0..4 {
    pieces_before = (occupied & ((u64(1) << (16 * run)) - 1)).count_ones()
    insert_bits(edit words, sixteens[run], u64(4 * pieces_before))
  }

  var squeezed = [u8(0); 32]
  for k in 0..4 { squeezed.store_le64(8 * k, words[k]) }
  squeezed
}

// Treats `words` as one 256-bit number, and ORs `run << offset` into it.
inline fn insert_bits(edit words: [u64; 4], run: u64, offset: u64) {
  for k in 0..4 {
    // A negative distance wraps to a huge one, which contributes nothing.
    left = offset -% 64 *% u64(k)
    right = 0 -% left
    words[k] |= if left < 64 { run <<% Int(left & 63) } else { 0 }
    words[k] |= if right < 64 { run >> Int(right & 63) } else { 0 }
  }
}

// Deals the codes out to the occupied squares. It undoes `squeeze`.
pub inline fn spread(squeezed: Codes, occupied: u64) -> Cells {
  var codes = [u8(0); 64]
  for k in 0..32 {
    codes[2 * k] = squeezed[k] & 15
    codes[2 * k + 1] = squeezed[k] >> 4
  }

  // A square's code is found by counting the pieces before it: those in the earlier bytes of the
  // mask, and those in the lower bits of its own.
  ones_in_nibble: [u8; 16] = [0, 1, 1, 2, 1, 2, 2, 3, 1, 2, 2, 3, 2, 3, 3, 4]
  mask_bytes = repeat_bytes(occupied)
  earlier = repeat_bytes(ones_in_earlier_bytes(occupied))
  var cells = [u8(0); 64]
  for k in 0..64 {
    lower = mask_bytes[k] & (own_bits[k] -% 1)
    rank = earlier[k] +% ones_in_nibble[lower & 15] +% ones_in_nibble[lower >> 4]
    cells[k] = if mask_bytes[k] & own_bits[k] != 0 { codes[rank & 63] } else { 0 }
  }

  cells
}

// Gives each square the byte of `word` that its bit of a mask would be in.
inline fn repeat_bytes(word: u64) -> [u8; 64] {
  var bytes = [u8(0); 16], repeated = [u8(0); 64]
  bytes.store_le64(0, word)
  for k in 0..64 { repeated[k] = bytes[own_bytes[k] & 15] }
  repeated
}

// Byte n of the result is the number of set bits in bytes 0 to n - 1 of `mask`.
inline fn ones_in_earlier_bytes(mask: u64) -> u64 {
  pairs = mask -% ((mask >> 1) & 0x5555_5555_5555_5555)
  nibbles = (pairs & 0x3333_3333_3333_3333) +% ((pairs >> 2) & 0x3333_3333_3333_3333)
  bytes = (nibbles +% (nibbles >> 4)) & 0x0f0f_0f0f_0f0f_0f0f
  bytes *% 0x0101_0101_0101_0100
}

// Squeezes a position's pieces into four-bit codes with no gaps, and spreads them out again. Both
// are straight-line vector code, so their time doesn't depend on where the pieces are.

import ./position { Cells, Square, has_square }

// Up to 64 codes. The first is in the lowest bits of word 0.
pub type Codes = [u64; 4]

// The bits of the lower squares, in each square's byte of a mask.
const lower_bits = for_each_square(square => (u8(1) << (square % 8)) - 1)

// The bits of the earlier bytes, for each byte of a mask.
const earlier_bits: Words = [
  0, 0xff, 0xffff, 0xff_ffff, 0xffff_ffff, 0xff_ffff_ffff, 0xffff_ffff_ffff, 0xff_ffff_ffff_ffff,
]

fn for_each_square(value: fn(Square) -> u8) -> [u8; 64] {
  var values = [u8(0); 64]
  for square in 0..64 { values[square] = value(square) }
  values
}

// Up to 512 bits, as a vector. Word 0 has the lowest.
pub type Words = [u64; 8]

const word_starts: Words = [0, 64, 128, 192, 256, 320, 384, 448]

// Returns the kinds of the pieces in the order of their squares, starting at bit `start`.
//
// Each round joins neighboring runs of codes, by shifting the second down to where the first one
// ends. So runs cover 2 squares, then 4, 8 and 16. The shift counts always fit, and are only masked
// to pick them out of their lanes.
pub inline fn squeeze(occupied: u64, kinds: Cells, start: Size) -> Words {
  require start <= 64

  var codes = [u8(0); 64], spare_bits = [u8(0); 64]
  for k in 0..64 {
    codes[k] = if has_square(occupied, k) { kinds[k] } else { 0 }
    spare_bits[k] = if has_square(occupied, k) { 4 } else { 8 }
  }

  // Only the even bytes of these are used.
  var both = [u8(0); 64], second = [u8(0); 64], twos = [u8(0); 64]
  for k in 0..16 {
    four = codes.load_le32(4 * k)
    both.store_le32(4 * k, four | (four >> 4))
    second.store_le32(4 * k, four >> 8)
  }

  for k in 0..64 {
    twos[k] = if has_square(occupied, k) { both[k] } else { second[k] }
  }

  // Each byte of `spare_sums` adds up the spare bits so far, among its four squares.
  var fours = [u8(0); 64], spare_sums = [u8(0); 64]
  for k in 0..16 {
    pair = twos.load_le32(4 * k)
    sums = spare_bits.load_le32(4 * k) *% 0x0101_0101
    fours.store_le32(4 * k, (pair & 0xff) | ((pair & 0xff_0000) >> Int((sums >> 8) & 31)))
    spare_sums.store_le32(4 * k, sums)
  }

  var eights = [u64(0); 8], sizes = [u64(0); 8]
  for k in 0..8 {
    pair = fours.load_le64(8 * k)
    sums = spare_sums.load_le64(8 * k)
    spare = (sums >> 24) & 63
    eights[k] = (pair & 0xffff_ffff) | ((pair & 0xffff_ffff_0000_0000) >> Int(spare))
    sizes[k] = 64 -% spare -% (sums >> 56)
  }

  // Only the even lanes are used.
  var sixteens = [u64(0); 8], words = [u64(0); 8]
  for k in 0..8 {
    sixteens[k] = eights[k] | shifted_left(eights[k | 1], sizes[k])
  }

  for run in 0..4 {
    pieces_before = (occupied & ((u64(1) << (16 * run)) - 1)).count_ones()
    insert_run(edit words, sixteens[2 * run], u64(start + 4 * pieces_before))
  }

  words
}

// ORs `run << offset` into the words. A negative distance wraps to a huge one, which adds nothing.
inline fn insert_run(edit words: Words, run: u64, offset: u64) {
  for k in 0..8 {
    words[k] |= shifted_left(run, offset -% word_starts[k])
    words[k] |= shifted_right(run, word_starts[k] -% offset)
  }
}

// The same, for bits that don't cross from one word to the next.
pub inline fn insert_bits(edit words: Words, bits: u64, offset: u64) {
  for k in 0..8 { words[k] |= shifted_left(bits, offset -% word_starts[k]) }
}

// These two are the processor's vector shifts, which give 0 if the count is too large.
inline fn shifted_left(bits: u64, count: u64) -> u64 {
  if count < 64 { bits <<% Int(count & 63) } else { 0 }
}

inline fn shifted_right(bits: u64, count: u64) -> u64 {
  if count < 64 { bits >> Int(count & 63) } else { 0 }
}

// Deals the codes out to the occupied squares, and gives the others 0. It undoes `squeeze`.
pub inline fn spread(squeezed: Codes, occupied: u64) -> Cells {
  var bytes = [u8(0); 32], codes = [u8(0); 64]
  for k in 0..4 { bytes.store_le64(8 * k, squeezed[k]) }
  for k in 0..32 {
    codes.store_le16(2 * k, (u16(bytes[k]) | (u16(bytes[k]) << 4)) & 0x0f0f)
  }

  // A square's code is found by counting the pieces before it: those in the earlier bytes of the
  // mask, and those in the lower bits of its own.
  var counts = [u8(0); 64], mask_copies = [u8(0); 64], kinds = [u8(0); 64]
  for k in 0..8 {
    counts.store_le64(8 * k, u64((occupied & earlier_bits[k]).count_ones()))
    mask_copies.store_le64(8 * k, occupied)
  }

  ones_in_nibble: [u8; 16] = [0, 1, 1, 2, 1, 2, 2, 3, 1, 2, 2, 3, 2, 3, 3, 4]
  var earlier = [u8(0); 64], own = [u8(0); 64]
  for k in 0..64 {
    earlier[k] = counts[k & 56]
    own[k] = mask_copies[(k & 56) + k / 8]
  }

  for k in 0..64 {
    lower = own[k] & lower_bits[k]
    rank = earlier[k] +% ones_in_nibble[lower & 15] +% ones_in_nibble[lower >> 4]
    kinds[k] = if has_square(occupied, k) { codes[rank & 63] } else { 0 }
  }

  kinds
}

// Squeezes a position's pieces into four-bit codes with no gaps, and spreads them out again. Both
// are straight-line vector code, so their time doesn't depend on where the pieces are.

import ./position { Cells, Square, has_square }

part proofs/nibbles

// Up to 64 codes. The first is in the lowest bits of word 0.
pub type Codes = [u64; 4]

// The bits of the lower squares, in each square's byte of a mask.
const lower_bits = for_each_square(square => (u8(1) << (square % 8)) - 1)

// The bits of the earlier bytes, for each byte of a mask.
const earlier_bits: Words = [
  0, 0xff, 0xffff, 0xff_ffff, 0xffff_ffff, 0xff_ffff_ffff, 0xffff_ffff_ffff, 0xff_ffff_ffff_ffff,
]

fn for_each_square(value: fn(Square) -> u8) -> [u8; 64] {
  var values = [u8(0); 64]
  for square in 0..64 { values[square] = value(square) }
  values
}

// Up to 512 bits, as a vector. Word 0 has the lowest.
pub type Words = [u64; 8]

const word_starts: Words = [0, 64, 128, 192, 256, 320, 384, 448]

// The number of pieces on the squares below this one.
pub spec fn pieces_before(occupied: u64, square: Int) -> Int {
  require 0 <= square <= 64
  claim 0 <= result <= square

  if square == 0 {
    0
  } else {
    pieces_before(occupied, square - 1) + Int(has_bit(occupied, square - 1))
  }
}

// Four bits of a word, counting from the lowest. Those outside it are 0.
pub spec fn nibble(word: u64, n: Int) -> Int {
  opaque

  claim 0 <= result < 16

  if 0 <= n < 16 { Int((word >> (4 * n)) & 15) } else { 0 }
}

pub spec fn nibble_at(words: [u64], n: Int) -> Int {
  if 0 <= n < 16 * words.size { nibble(words[n / 16], n % 16) } else { 0 }
}

pub spec fn byte_at(words: [u64], n: Int) -> u8 {
  require 0 <= n < 8 * words.size

  u8.wrap(words[n / 8] >> (8 * (n % 8)))
}

// The words have the kinds of the pieces below square `end`, from nibble `first` on, and nothing
// else.
pub spec fn has_codes(words: Words, occupied: u64, kinds: Cells, first: Int, end: Int) -> Bool {
  require 0 <= end <= 64

  (every k in 0..end {
    if has_bit(occupied, k) {
      nibble_at(words, first + pieces_before(occupied, k)) == kinds[k]
    }
  })
    and (every n in 0..128 {
      if n < first or n >= first + pieces_before(occupied, end) { nibble_at(words, n) == 0 }
    })
}

// Returns the kinds of the pieces in the order of their squares, starting at bit `start`.
//
// Each round joins neighboring runs of codes, by shifting the second down to where the first one
// ends. So runs cover 2 squares, then 4, 8 and 16. The shift counts always fit, and are only masked
// to pick them out of their lanes.
internal inline fn squeeze(occupied: u64, kinds: Cells, start: Size) -> Words {
  require start <= 64
  proved require start % 4 == 0, every k in 0..64 { kinds[k] < 16 }
  claim has_codes(result, occupied, kinds, start / 4, 64)

  var codes = [u8(0); 64], spare_bits = [u8(0); 64]
  for k in 0..64 {
    codes[k] = if has_square(occupied, k) { kinds[k] } else { 0 }
    spare_bits[k] = if has_square(occupied, k) { 4 } else { 8 }
  }

  proof ones_are_runs(occupied, kinds, codes)
  twos = runs_of_two(occupied, codes)
  proof twos_are_runs(occupied, kinds, codes, twos)
  (fours, spare_sums) = runs_of_four(twos, spare_bits)
  proof fours_are_runs(occupied, kinds, twos, spare_bits, fours, spare_sums)
  (eights, sizes) = runs_of_eight(fours, spare_sums)
  proof eights_are_runs(occupied, kinds, fours, spare_sums, eights, sizes)

  // Only the even lanes are used.
  var sixteens = [u64(0); 8], words = [u64(0); 8]
  for k in 0..8 {
    sixteens[k] = eights[k] | shifted_left(eights[k | 1], sizes[k])
  }

  proof sixteens_are_runs(occupied, kinds, eights, sizes, sixteens)
  for run in 0..4 {
    invariant has_codes(words, occupied, kinds, start / 4, 16 * run)

    earlier = (occupied & ((u64(1) << (16 * run)) - 1)).count_ones()
    spec before = words
    insert_run(edit words, sixteens[2 * run], u64(start + 4 * earlier))
    proof counts_low_bits(occupied, 16 * run)
    proof run_is_added(before, words, sixteens[2 * run], occupied, kinds, start / 4, 16 * run)
  }

  words
}

// Only the even bytes of the result are used.
inline fn runs_of_two(occupied: u64, codes: Cells) -> Cells {
  proved require every k in 0..64 { codes[k] < 16 }
  claim every k in 0..32 { result[2 * k] == pair_of(occupied, codes, 2 * k) }

  var both = [u8(0); 64], second = [u8(0); 64], twos = [u8(0); 64]
  for k in 0..16 {
    four = codes.load_le32(4 * k)
    both.store_le32(4 * k, four | (four >> 4))
    second.store_le32(4 * k, four >> 8)
  }

  for k in 0..64 {
    twos[k] = if has_square(occupied, k) { both[k] } else { second[k] }
  }

  twos
}

// Each byte of `spare_sums` adds up the spare bits so far, among its four squares.
inline fn runs_of_four(twos: Cells, spare_bits: Cells) -> (Cells, Cells) {
  claim every k in 0..16 {
    result.1.load_le32(4 * k) == spare_bits.load_le32(4 * k) *% 0x0101_0101
  }

  claim every k in 0..16 {
    result.0.load_le32(4 * k) == joined_twos(twos.load_le32(4 * k), result.1.load_le32(4 * k))
  }

  var fours = [u8(0); 64], spare_sums = [u8(0); 64]
  for k in 0..16 {
    pair = twos.load_le32(4 * k)
    sums = spare_bits.load_le32(4 * k) *% 0x0101_0101
    fours.store_le32(4 * k, joined_twos(pair, sums))
    spare_sums.store_le32(4 * k, sums)
  }

  (fours, spare_sums)
}

inline fn joined_twos(pair: u32, sums: u32) -> u32 {
  (pair & 0xff) | ((pair & 0xff_0000) >> Int((sums >> 8) & 31))
}

// Returns the runs, and their sizes in bits.
inline fn runs_of_eight(fours: Cells, spare_sums: Cells) -> (Words, Words) {
  claim every k in 0..8 {
    result.0[k] == joined_fours(fours.load_le64(8 * k), spare_sums.load_le64(8 * k))
  }

  claim every k in 0..8 { result.1[k] == joined_size(spare_sums.load_le64(8 * k)) }

  var eights = [u64(0); 8], sizes = [u64(0); 8]
  for k in 0..8 {
    sums = spare_sums.load_le64(8 * k)
    eights[k] = joined_fours(fours.load_le64(8 * k), sums)
    sizes[k] = joined_size(sums)
  }

  (eights, sizes)
}

inline fn joined_fours(pair: u64, sums: u64) -> u64 {
  (pair & 0xffff_ffff) | ((pair & 0xffff_ffff_0000_0000) >> Int((sums >> 24) & 63))
}

inline fn joined_size(sums: u64) -> u64 { 64 -% ((sums >> 24) & 63) -% (sums >> 56) }

// ORs `run << offset` into the words. A negative distance wraps to a huge one, which adds nothing.
inline fn insert_run(edit words: Words, run: u64, offset: u64) {
  claim every k in 0..8 { words[k] == (old words)[k] | part_in_word(run, offset, k) }

  for k in 0..8 {
    words[k] |= shifted_left(run, offset -% word_starts[k])
    words[k] |= shifted_right(run, word_starts[k] -% offset)
  }
}

// The same, for bits that don't cross from one word to the next.
internal inline fn insert_bits(edit words: Words, bits: u64, offset: u64) {
  proved require offset < 512
  claim every k in 0..8 {
    words[k]
      == if k == offset / 64 {
        (old words)[k] | (bits <<% Int(offset % 64))
      } else {
        (old words)[k]
      }
  }

  for k in 0..8 { words[k] |= shifted_left(bits, offset -% word_starts[k]) }
}

// These two are the processor's vector shifts, which give 0 if the count is too large.
inline fn shifted_left(bits: u64, count: u64) -> u64 {
  if count < 64 { bits <<% Int(count & 63) } else { 0 }
}

inline fn shifted_right(bits: u64, count: u64) -> u64 {
  if count < 64 { bits >> Int(count & 63) } else { 0 }
}

// Deals the codes out to the occupied squares, and gives the others 0. It undoes `squeeze`.
pub inline fn spread(squeezed: Codes, occupied: u64) -> Cells {
  claim every k in 0..64 {
    result[k]
      == if has_bit(occupied, k) { nibble_at(squeezed, pieces_before(occupied, k)) } else { 0 }
  }

  codes = byte_for_each(squeezed)

  // A square's code is found by counting the pieces before it: those in the earlier bytes of the
  // mask, and those in the lower bits of its own.
  var counts = [u8(0); 64], mask_copies = [u8(0); 64], kinds = [u8(0); 64]
  for k in 0..8 {
    counts.store_le64(8 * k, u64((occupied & earlier_bits[k]).count_ones()))
    mask_copies.store_le64(8 * k, occupied)
  }

  var earlier = [u8(0); 64], own = [u8(0); 64]
  for k in 0..64 {
    earlier[k] = counts[k & 56]
    own[k] = mask_copies[(k & 56) + k / 8]
  }

  prove every k in 0..8 { counts[8 * k] == (occupied & earlier_bits[k]).count_ones() }
  prove every k in 0..8 { mask_copies[9 * k] == u8.wrap(occupied >> (8 * k)) }
  prove every k in 0..64 {
    rank(earlier[k], own[k] & lower_bits[k]) == pieces_before(occupied, k)
  } by {
    prove earlier[k] == counts[8 * (k / 8)] and own[k] == mask_copies[9 * (k / 8)]
    rank_counts(occupied, k, earlier[k], own[k])
  }

  for k in 0..64 {
    at = rank(earlier[k], own[k] & lower_bits[k])
    kinds[k] = if has_square(occupied, k) { codes[at & 63] } else { 0 }
  }

  kinds
}

inline fn byte_for_each(squeezed: Codes) -> Cells {
  claim every n in 0..64 { result[n] == nibble_at(squeezed, n) }

  var bytes = [u8(0); 32], codes = [u8(0); 64]
  for k in 0..4 { bytes.store_le64(8 * k, squeezed[k]) }
  for k in 0..32 {
    codes.store_le16(2 * k, (u16(bytes[k]) | (u16(bytes[k]) << 4)) & 0x0f0f)
  }

  prove every n in 0..64 { codes[n] == nibble_at(squeezed, n) } by {
    halves_of_byte(squeezed, n / 2)
  }

  codes
}

inline fn rank(earlier: u8, lower: u8) -> u8 {
  ones_in_nibble: [u8; 16] = [0, 1, 1, 2, 1, 2, 2, 3, 1, 2, 2, 3, 2, 3, 3, 4]
  earlier +% ones_in_nibble[lower & 15] +% ones_in_nibble[lower >> 4]
}

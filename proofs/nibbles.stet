// Why `squeeze` and `spread` put each code in the right place.

part of nibbles

pub proof fn counts_low_bits(occupied: u64, square: Int) {
  require 0 <= square < 64
  claim (occupied & ((u64(1) << square) - 1)).count_ones() == pieces_before(occupied, square)

  if square > 0 {
    counts_low_bits(occupied, square - 1)
    one_more_bit(occupied, square - 1)
  }
}

proof fn one_more_bit(occupied: u64, square: Int) {
  require 0 <= square < 63
  claim (occupied & ((u64(1) << (square + 1)) - 1)).count_ones()
    == (occupied & ((u64(1) << square) - 1)).count_ones() + Int(has_bit(occupied, square))
}

pub proof fn counts_all_bits(occupied: u64) {
  claim occupied.count_ones() == pieces_before(occupied, 64)
}

pub proof fn counts_rise(occupied: u64, low: Int, high: Int) {
  require 0 <= low <= high <= 64
  decreases high
  claim 0 <= pieces_before(occupied, high) - pieces_before(occupied, low) <= high - low
  claim if low < high and has_bit(occupied, low) {
    pieces_before(occupied, low) < pieces_before(occupied, high)
  }

  if low < high { counts_rise(occupied, low, high - 1) }
}

spec fn pieces_in(occupied: u64, from: Int, to: Int) -> Int {
  require 0 <= from <= to <= 64

  pieces_before(occupied, to) - pieces_before(occupied, from)
}

// The word has the kinds of the pieces on these squares, and then zeros.
spec fn is_run(word: u64, occupied: u64, kinds: Cells, from: Int, to: Int) -> Bool {
  opaque

  require 0 <= from <= to <= 64

  (every k in from..to {
    if has_bit(occupied, k) { nibble(word, pieces_in(occupied, from, k)) == kinds[k] }
  }) and (every n in pieces_in(occupied, from, to)..16 { nibble(word, n) == 0 })
}

pub proof fn nibbles_of_or(a: u64, b: u64, n: Int) {
  claim if nibble(a, n) == 0 { nibble(a | b, n) == nibble(b, n) }
  claim if nibble(b, n) == 0 { nibble(a | b, n) == nibble(a, n) }
}

pub proof fn nibbles_move_up(word: u64, count: Int, n: Int) {
  require 0 <= count < 16, 0 <= n < 16
  claim nibble(word <<% (4 * count), n) == nibble(word, n - count)
}

pub proof fn nibbles_move_down(word: u64, count: Int, n: Int) {
  require 0 <= count < 16, 0 <= n < 16
  claim nibble(word >> (4 * count), n) == nibble(word, n + count)
}

// Every round is this one step.
proof fn runs_join(a: u64, b: u64, occupied: u64, kinds: Cells, from: Int, middle: Int, to: Int) {
  require 0 <= from <= middle < to <= min(64, from + 16)
  require is_run(a, occupied, kinds, from, middle), is_run(b, occupied, kinds, middle, to)

  spec count = pieces_in(occupied, from, middle)
  claim 0 <= count <= middle - from and is_run(a | (b <<% (4 * count)), occupied, kinds, from, to)

  counts_rise(occupied, from, middle)
  joined = a | (b <<% (4 * count))
  prove every n in 0..16 {
    nibble(joined, n) == if n < count { nibble(a, n) } else { nibble(b, n - count) }
  } by {
    nibbles_of_or(a, b <<% (4 * count), n)
    nibbles_move_up(b, count, n)
  }

  prove every k in from..to {
    if has_bit(occupied, k) { nibble(joined, pieces_in(occupied, from, k)) == kinds[k] }
  } by {
    if k < middle { counts_rise(occupied, k, middle) } else { counts_rise(occupied, middle, k) }
  }
}

spec fn pair_of(occupied: u64, codes: Cells, k: Int) -> u64 {
  require 0 <= k < 63

  if has_bit(occupied, k) { u64(codes[k]) | (u64(codes[k + 1]) <<% 4) } else { u64(codes[k + 1]) }
}

proof fn ones_are_runs(occupied: u64, kinds: Cells, codes: Cells) {
  require every k in 0..64 {
    kinds[k] < 16 and codes[k] == if has_bit(occupied, k) { kinds[k] } else { 0 }
  }

  claim every k in 0..64 { is_run(codes[k], occupied, kinds, k, k + 1) }
}

proof fn twos_are_runs(occupied: u64, kinds: Cells, codes: Cells, twos: Cells) {
  require every k in 0..64 {
    is_run(codes[k], occupied, kinds, k, k + 1) and (has_bit(occupied, k) or codes[k] == 0)
  }

  require every k in 0..32 { twos[2 * k] == pair_of(occupied, codes, 2 * k) }
  claim every k in 0..32 { is_run(twos[2 * k], occupied, kinds, 2 * k, 2 * k + 2) } by {
    runs_join(codes[2 * k], codes[2 * k + 1], occupied, kinds, 2 * k, 2 * k + 1, 2 * k + 2)
  }
}

// The bits that the squares from `from` on leave spare in their bytes.
spec fn spare(occupied: u64, from: Int, squares: Int) -> Int {
  require 0 <= from <= from + squares <= 64

  8 * squares - 4 * pieces_in(occupied, from, from + squares)
}

proof fn sums_add_up(bytes: Cells, at: Int) {
  require 0 <= at <= 60, bytes[at] <= 8, bytes[at + 1] <= 8, bytes[at + 2] <= 8, bytes[at + 3] <= 8

  spec sums = bytes.load_le32(at) *% 0x0101_0101
  claim (sums >> 8) & 31 == Int(bytes[at]) + bytes[at + 1]
  claim sums >> 24 == Int(bytes[at]) + bytes[at + 1] + bytes[at + 2] + bytes[at + 3]
}

proof fn twos_join(twos: Cells, at: Int, sums: u32, count: Int) {
  require 0 <= at <= 60, 0 <= count <= 2, (sums >> 8) & 31 == 16 - 4 * count
  claim joined_twos(twos.load_le32(at), sums) == u64(twos[at]) | (u64(twos[at + 2]) <<% (4 * count))
}

proof fn fours_are_runs(
  occupied: u64,
  kinds: Cells,
  twos: Cells,
  spare_bits: Cells,
  fours: Cells,
  sums: Cells,
) {
  require every k in 0..32 { is_run(twos[2 * k], occupied, kinds, 2 * k, 2 * k + 2) }
  require every k in 0..64 {
    spare_bits[k] == if has_bit(occupied, k) { 4 } else { 8 }
  }

  require every k in 0..16 {
    sums.load_le32(4 * k) == spare_bits.load_le32(4 * k) *% 0x0101_0101
  }

  require every k in 0..16 {
    fours.load_le32(4 * k) == joined_twos(twos.load_le32(4 * k), sums.load_le32(4 * k))
  }

  claim every k in 0..16 { sums.load_le32(4 * k) >> 24 == spare(occupied, 4 * k, 4) } by {
    sums_add_up(spare_bits, 4 * k)
    unfold pieces_before(occupied, 4 * k + 4) 4
  }

  claim every k in 0..16 {
    is_run(fours.load_le32(4 * k), occupied, kinds, 4 * k, 4 * k + 4)
  } by {
    sums_add_up(spare_bits, 4 * k)
    runs_join(twos[4 * k], twos[4 * k + 2], occupied, kinds, 4 * k, 4 * k + 2, 4 * k + 4)
    twos_join(twos, 4 * k, sums.load_le32(4 * k), pieces_in(occupied, 4 * k, 4 * k + 2))
  }
}

proof fn fours_join(fours: Cells, sums: Cells, at: Int, count: Int, next: Int) {
  require 0 <= at <= 56, 0 <= count <= 4, 0 <= next <= 4
  require sums.load_le32(at) >> 24 == 32 - 4 * count, sums.load_le32(at + 4) >> 24 == 32 - 4 * next
  claim joined_fours(fours.load_le64(at), sums.load_le64(at))
    == u64(fours.load_le32(at)) | (u64(fours.load_le32(at + 4)) <<% (4 * count))

  claim joined_size(sums.load_le64(at)) == 4 * (count + next)
}

proof fn eights_are_runs(
  occupied: u64,
  kinds: Cells,
  fours: Cells,
  sums: Cells,
  eights: Words,
  sizes: Words,
) {
  require every k in 0..16 { sums.load_le32(4 * k) >> 24 == spare(occupied, 4 * k, 4) }
  require every k in 0..16 {
    is_run(fours.load_le32(4 * k), occupied, kinds, 4 * k, 4 * k + 4)
  }

  require every k in 0..8 {
    eights[k] == joined_fours(fours.load_le64(8 * k), sums.load_le64(8 * k))
  }

  require every k in 0..8 { sizes[k] == joined_size(sums.load_le64(8 * k)) }
  claim every k in 0..8 {
    is_run(eights[k], occupied, kinds, 8 * k, 8 * k + 8)
      and sizes[k] == 4 * pieces_in(occupied, 8 * k, 8 * k + 8)
  } by {
    at = 8 * k
    runs_join(fours.load_le32(at), fours.load_le32(at + 4), occupied, kinds, at, at + 4, at + 8)
    counts_rise(occupied, at + 4, at + 8)
    fours_join(
      fours,
      sums,
      at,
      pieces_in(occupied, at, at + 4),
      pieces_in(occupied, at + 4, at + 8),
    )
  }
}

proof fn sixteens_are_runs(
  occupied: u64,
  kinds: Cells,
  eights: Words,
  sizes: Words,
  sixteens: Words,
) {
  require every k in 0..8 {
    is_run(eights[k], occupied, kinds, 8 * k, 8 * k + 8)
      and sizes[k] == 4 * pieces_in(occupied, 8 * k, 8 * k + 8)
  }

  require every k in 0..8 {
    sixteens[k] == eights[k] | shifted_left(eights[k | 1], sizes[k])
  }

  claim every k in 0..4 {
    is_run(sixteens[2 * k], occupied, kinds, 16 * k, 16 * k + 16)
  } by {
    runs_join(eights[2 * k], eights[2 * k + 1], occupied, kinds, 16 * k, 16 * k + 8, 16 * k + 16)
  }
}

// Word `k` of `run << offset`.
spec fn part_in_word(run: u64, offset: u64, k: Int) -> u64 {
  require 0 <= k < 8

  shifted_left(run, offset -% word_starts[k]) | shifted_right(run, word_starts[k] -% offset)
}

proof fn nibbles_of_part(run: u64, first: Int, k: Int, n: Int) {
  require 0 <= first < 128, 0 <= k < 8, 0 <= n < 16

  spec in_word = part_in_word(run, u64(4 * first), k)
  claim nibble(in_word, n) == nibble(run, 16 * k + n - first)

  prove word_starts[k] == 64 * k
  if 0 <= first - 16 * k < 16 {
    prove if first > 16 * k { word_starts[k] -% u64(4 * first) >= 64 }
    prove in_word == run <<% (4 * (first - 16 * k))
    nibbles_move_up(run, first - 16 * k, n)
  } else if 0 < 16 * k - first < 16 {
    nibbles_move_down(run, 16 * k - first, n)
  }
}

proof fn run_is_added(
  before: Words,
  words: Words,
  run: u64,
  occupied: u64,
  kinds: Cells,
  first: Int,
  from: Int,
) {
  require 0 <= first <= 16, 0 <= from <= 48

  spec at = first + pieces_before(occupied, from)

  require has_codes(before, occupied, kinds, first, from),
    is_run(run, occupied, kinds, from, from + 16)
  require every k in 0..8 { words[k] == before[k] | part_in_word(run, u64(4 * at), k) }

  claim has_codes(words, occupied, kinds, first, from + 16)

  prove every n in 0..128 {
    nibble_at(words, n) == if n < at { nibble_at(before, n) } else { nibble(run, n - at) }
  } by {
    nibbles_of_part(run, at, n / 16, n % 16)
    nibbles_of_or(before[n / 16], part_in_word(run, u64(4 * at), n / 16), n % 16)
  }

  counts_rise(occupied, from, from + 16)
  prove every k in 0..from + 16 {
    if has_bit(occupied, k) {
      nibble_at(words, first + pieces_before(occupied, k)) == kinds[k]
    }
  } by {
    if k < from { counts_rise(occupied, k, from) } else { counts_rise(occupied, from, k) }
  }
}

pub proof fn halves_of_byte(words: [u64], n: Int) {
  require 0 <= n < 8 * words.size
  claim byte_at(words, n) == nibble_at(words, 2 * n) + 16 * nibble_at(words, 2 * n + 1)
}

proof fn rank_counts(occupied: u64, square: Int, earlier: u8, own: u8) {
  require 0 <= square < 64
  require earlier == (occupied & earlier_bits[square / 8]).count_ones()
  require own == u8.wrap(occupied >> (8 * (square / 8)))
  claim rank(earlier, own & lower_bits[square]) == pieces_before(occupied, square)

  byte = square / 8
  prove earlier_bits[byte] == (u64(1) << (8 * byte)) - 1
  counts_low_bits(occupied, 8 * byte)
  prove lower_bits[square] == (u8(1) << (square % 8)) - 1
  counts_in_byte(occupied, byte, own, square % 8)
  rank_adds(earlier, own, square % 8)
}

proof fn counts_in_byte(occupied: u64, byte: Int, own: u8, bits: Int) {
  require 0 <= byte < 8, 0 <= bits < 8, own == u8.wrap(occupied >> (8 * byte))
  claim pieces_before(occupied, 8 * byte + bits)
    == pieces_before(occupied, 8 * byte) + pieces_before(own, bits)

  if bits > 0 {
    counts_in_byte(occupied, byte, own, bits - 1)
    prove has_bit(occupied, 8 * byte + bits - 1) == has_bit(own, bits - 1)
  }
}

proof fn rank_adds(earlier: u8, own: u8, bits: Int) {
  require 0 <= bits < 8, earlier <= 64
  claim rank(earlier, own & ((u8(1) << bits) - 1)) == earlier + pieces_before(own, bits)

  counts_low_bits(own, bits)
}

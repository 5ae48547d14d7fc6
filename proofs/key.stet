// Why keys are written and read as the format says, and why positions and keys go one to one.

part of key

proof fn mask_fits(shape: Shape, position: Position) {
  require shape.fits(position)
  claim every at in mask_size(shape)..8 { u8.wrap(position.occupied >> (8 * at)) == 0 } by {
    empty_byte(position.occupied, at)
  }
}

proof fn empty_byte(bits: u64, at: Int) {
  require 0 <= at < 8, every k in 8 * at..8 * at + 8 { not has_bit(bits, k) }
  claim u8.wrap(bits >> (8 * at)) == 0
}

pub proof fn same_bytes(a: u64, b: u64) {
  require every at in 0..8 { u8.wrap(a >> (8 * at)) == u8.wrap(b >> (8 * at)) }
  claim a == b
}

pub proof fn same_words(a: Words, b: Words) {
  require every at in 0..64 { byte_at(a, at) == byte_at(b, at) }
  claim a == b
}

proof fn bytes_of_or(a: u64, b: u64) {
  claim every at in 0..8 {
    u8.wrap((a | b) >> (8 * at)) == u8.wrap(a >> (8 * at)) | u8.wrap(b >> (8 * at))
  }
}

// `masked` is `codes` with the mask put in.
proof fn mask_is_first(shape: Shape, position: Position, codes: Words, masked: Words) {
  require shape.fits(position), every n in 0..2 * mask_size(shape) { nibble_at(codes, n) == 0 }
  require every k in 0..8 {
    masked[k] == if k == 0 { codes[k] | position.occupied } else { codes[k] }
  }

  claim every at in 0..64 {
    byte_at(masked, at)
      == if at < mask_size(shape) {
        u8.wrap(position.occupied >> (8 * at))
      } else {
        byte_at(codes, at)
      }
  } by {
    mask_fits(shape, position)
    bytes_of_or(codes[0], position.occupied)
    nibbles.halves_of_byte(codes, at)
  }
}

// `words` is `before` with a code put in at nibble `at`.
proof fn code_is_added(before: Words, words: Words, code: u64, at: Int) {
  require 0 <= at < 128, code < 16, nibble_at(before, at) == 0
  require every k in 0..8 {
    words[k] == if k == at / 16 { before[k] | (code <<% (4 * (at % 16))) } else { before[k] }
  }

  claim every n in 0..128 {
    nibble_at(words, n) == if n == at { Int(code) } else { nibble_at(before, n) }
  } by {
    nibbles.nibbles_of_or(before[at / 16], code <<% (4 * (at % 16)), n % 16)
    nibbles.nibbles_move_up(code, at % 16, n % 16)
  }
}

proof fn parts_make_key(
  shape: Shape,
  position: Position,
  kinds: Cells,
  codes: Words,
  masked: Words,
  words: Words,
) {
  spec first = 2 * mask_size(shape)
  spec offset = 8 * mask_size(shape) + 4 * position.occupied.count_ones()

  require shape.fits(position), nibbles.has_codes(codes, position.occupied, kinds, first, 64)
  require every k in 0..64 {
    if position.piece_at(k) is some(kind) { kind == kinds[k] }
  }

  require every k in 0..8 {
    masked[k] == if k == 0 { codes[k] | position.occupied } else { codes[k] }
  }

  require every k in 0..8 {
    words[k]
      == if k == offset / 64 {
        masked[k] | (u64(position.turn) <<% (offset % 64))
      } else {
        masked[k]
      }
  }

  claim spells(words, shape, position)

  nibbles.counts_all_bits(position.occupied)
  end = first + pieces_before(position.occupied, 64)
  size = size_for(shape, position.occupied)
  bytes = first_bytes(words, size)
  mask_is_first(shape, position, codes, masked)
  prove every n in first..128 { nibble_at(masked, n) == nibble_at(codes, n) } by {
    nibbles.halves_of_byte(masked, n / 2)
    nibbles.halves_of_byte(codes, n / 2)
  }

  prove offset / 64 == end / 16 and offset % 64 == 4 * (end % 16)
  code_is_added(masked, words, u64(position.turn), end)

  // The turn lands after the mask, so it leaves that alone.
  prove every at in 0..mask_size(shape) { byte_at(words, at) == byte_at(masked, at) }

  prove every at in size..64 { byte_at(words, at) == 0 } by { nibbles.halves_of_byte(words, at) }
  prove every n in 0..128 { code_at(bytes, n) == nibble_at(words, n) } by {
    nibbles.halves_of_byte(words, n / 2)
  }

  // The turn is last, and only zeros follow it.
  prove nibble_at(words, end) == position.turn and nibble_at(words, end + 1) == 0
  prove every k in 0..64 {
    if position.piece_at(k) is some(kind) {
      code_at(bytes, first + pieces_before(position.occupied, k)) == kind
    }
  } by {
    nibbles.counts_rise(position.occupied, k, 64)
  }
}

proof fn size_is_last(words: Words, sized: Words, size: KeySize) {
  require is_zero_from(words, size)
  require every k in 0..8 {
    sized[k] == if k == 5 { words[k] | (u64(size) <<% 56) } else { words[k] }
  }

  claim every at in 0..size_at { byte_at(sized, at) == byte_at(words, at) }
  claim byte_at(sized, size_at) == size
}

// `bytes` starts with the position's key.
proof fn mask_reads_back(bytes: [u8], size: Size, shape: Shape, position: Position) {
  require size <= bytes.size <= Size.max_items(), is_key_of(bytes[..size], shape, position)
  claim read_mask(shape, bytes) == position.occupied and size == size_for(shape, position.occupied)

  mask_fits(shape, position)
  same_bytes(read_mask(shape, bytes), position.occupied)
  nibbles.counts_all_bits(position.occupied)
}

pub proof fn size_is_in_mask(bytes: [u8], shape: Shape) {
  claim every position: Position {
    every size in 0..=bytes.size {
      if is_key_of(bytes[..size], shape, position) { size_of_first(shape, bytes) == size }
    }
  } by {
    mask_reads_back(bytes, size, shape, position)
  }
}

proof fn keys_pass_every_test(bytes: [u8], shape: Shape) {
  claim every position: Position {
    if is_key_of(bytes, shape, position) {
      mask_size(shape) <= bytes.size
        and read_mask(shape, bytes) == position.occupied
        and bytes.size == size_for(shape, position.occupied)
        and bytes[bytes.size - 1] >> (4 * (position.occupied.count_ones() % 2)) == position.turn
    }
  } by {
    mask_reads_back(bytes, bytes.size, shape, position)
    nibbles.counts_all_bits(position.occupied)
    turn_is_last(bytes, 2 * mask_size(shape) + position.occupied.count_ones())
  }
}

proof fn turn_is_last(bytes: [u8], at: Size) {
  require bytes.size == at / 2 + 1
  claim bytes[bytes.size - 1] >> (4 * (at % 2)) == code_at(bytes, at) + 16 * code_at(bytes, at + 1)
}

// `found` is what `decode` makes of the bytes, before it asks whether that fits.
proof fn is_the_only_reading(bytes: [u8], shape: Shape, found: Position) {
  require mask_size(shape) <= bytes.size, found.occupied == read_mask(shape, bytes)
  require bytes.size == size_for(shape, found.occupied)
  require found.turn == bytes[bytes.size - 1] >> (4 * (found.occupied.count_ones() % 2))
  require every k in 0..64 {
    if found.piece_at(k) is some(kind) {
      kind == code_at(bytes, 2 * mask_size(shape) + pieces_before(found.occupied, k))
    }
  }

  claim if shape.fits(found) { is_key_of(bytes, shape, found) } by {
    nibbles.counts_all_bits(found.occupied)
    turn_is_last(bytes, 2 * mask_size(shape) + found.occupied.count_ones())
  }

  claim every position: Position {
    if is_key_of(bytes, shape, position) { position == found }
  } by {
    keys_pass_every_test(bytes, shape)
    same_pieces_are_equal(position, found)
  }
}

pub proof fn key_has_one_position(bytes: [u8], shape: Shape, a: Position, b: Position) {
  require is_key_of(bytes, shape, a), is_key_of(bytes, shape, b)
  claim a == b

  keys_pass_every_test(bytes, shape)
  prove a.occupied == b.occupied
  same_pieces_are_equal(a, b)
}

// The square of the piece that has `count` others before it.
spec fn square_of(occupied: u64, count: Int, end: Int) -> Int {
  require 0 <= end <= 64, 0 <= count < pieces_before(occupied, end)
  decreases end
  claim 0 <= result < end and has_bit(occupied, result) and pieces_before(occupied, result) == count

  if count < pieces_before(occupied, end - 1) {
    square_of(occupied, count, end - 1)
  } else {
    end - 1
  }
}

pub proof fn position_has_one_key(a: [u8], b: [u8], shape: Shape, position: Position) {
  require is_key_of(a, shape, position), is_key_of(b, shape, position)
  claim a == b

  first = 2 * mask_size(shape)
  prove every n in first..first + pieces_before(position.occupied, 64) {
    code_at(a, n) == code_at(b, n)
  } by {
    prove position.piece_at(square_of(position.occupied, n - first, 64)) is not none
  }

  prove every at in mask_size(shape)..a.size { a[at] == b[at] } by {
    prove code_at(a, 2 * at) == code_at(b, 2 * at)
      and code_at(a, 2 * at + 1) == code_at(b, 2 * at + 1)
  }
}

// The format of a key. Saved keys depend on it, so it must never change.
//
// First comes the occupancy mask, in as few bytes as the board needs, with square 0 in the lowest
// bit of the first. Then come four-bit codes, low half of a byte first: the kind of each piece in
// the order of their squares, then the player whose turn it is, and then a 0 if a half is left.

import ./nibbles { Codes, Words, byte_at, nibble_at, pieces_before }
import ./position { Cells, Player, Position, position_of, same_pieces_are_equal }
import ./shape { Misfit, Shape }

part proofs/key

// The format, for claims.
pub spec fn is_key_of(bytes: [u8], shape: Shape, position: Position) -> Bool {
  mask_bytes = (shape.squares + 7) / 8
  pieces = pieces_before(position.occupied, 64)
  first = 2 * mask_bytes

  shape.fits(position)
    and bytes.size == mask_bytes + (pieces + 2) / 2
    and (every at in 0..mask_bytes { bytes[at] == u8.wrap(position.occupied >> (8 * at)) })
    and (every square in 0..64 {
      if position.piece_at(square) is some(kind) {
        code_at(bytes, first + pieces_before(position.occupied, square)) == kind
      }
    })
    and code_at(bytes, first + pieces) == position.turn
    and code_at(bytes, first + pieces + 1) == 0
}

// Half of a byte, or 0 past the end.
spec fn code_at(bytes: [u8], n: Int) -> Int {
  byte = Int(bytes.get(n / 2) else 0)
  if n % 2 == 0 { byte % 16 } else { byte / 16 }
}

pub spec fn first_bytes(words: Words, size: KeySize) -> [u8] {
  opaque

  claim result.size == size and every at in 0..size { result[at] == byte_at(words, at) }

  range_list(0, size).map(at => byte_at(words, at))
}

pub spec fn is_zero_from(words: Words, size: KeySize) -> Bool {
  every at in size..64 { byte_at(words, at) == 0 }
}

// The words have the position's key, and then zeros.
pub spec fn spells(words: Words, shape: Shape, position: Position) -> Bool {
  size = size_for(shape, position.occupied)
  is_key_of(first_bytes(words, size), shape, position) and is_zero_from(words, size)
}

// 8 bytes of mask, 64 pieces and the turn.
pub const max_key_size = 41

pub type KeySize = Int where 0 <= it <= max_key_size

// The last byte of six words.
const size_at = 47

// Holds its bytes itself, so making one never allocates. Zeros follow them, and then their count.
// It's written as whole vectors and hashed as whole words, so a Map needn't wait for the stores to
// finish, and the cache misses of one lookup overlap those of the next.
pub type Key { storage: [u8; size_at + 1] }
  claim @storage[size_at] <= max_key_size
  claim every at in Int(@storage[size_at])..size_at { @storage[at] == 0 }

pub Key is Equal

pub fn Key.bytes(self) -> [u8] {
  claim never panics

  @storage[..@storage[size_at]]
}

// Bytes that aren't a key for this board.
pub type BadKey = too_short | too_long | nonzero_padding | misfit(Misfit)

pub BadKey is Shown {
  fn text(self) -> Text {
    match self {
      :too_short => "the key is cut short"
      :too_long => "the key has extra bytes at its end"
      :nonzero_padding => "the key's last four bits are padding, but aren't 0"
      :misfit(misfit) => "the key doesn't fit: {misfit}"
    }
  }
}

// Returns a key's bytes, and then zeros.
internal inline fn encode(shape: Shape, occupied: u64, kinds: Cells, turn: Player) -> Words {
  proved require every k in 0..64 { kinds[k] < 16 }
  spec position = position_of(occupied, kinds, turn)
  claim if shape.fits(position) { spells(result, shape, position) }

  start = 8 * mask_size(shape)
  var words = nibbles.squeeze(occupied, kinds, start)
  spec codes = words
  nibbles.insert_bits(edit words, occupied, 0)
  spec masked = words
  nibbles.insert_bits(edit words, u64(turn), u64(start + 4 * occupied.count_ones()))
  proof if shape.fits(position) { parts_make_key(shape, position, kinds, codes, masked, words) }
  words
}

internal inline fn key_of(words: Words, size: KeySize) -> Key {
  proved require is_zero_from(words, size)
  claim result.bytes() == first_bytes(words, size)

  var sized = words, storage = [u8(0); size_at + 1]
  nibbles.insert_bits(edit sized, u64(size), 8 * size_at)
  for k in 0..6 { storage.store_le64(8 * k, sized[k]) }
  prove every at in 0..48 { storage[at] == byte_at(sized, at) }
  proof size_is_last(words, sized, size)
  Key { storage }
}

// Accepts exactly the bytes that `encode` can return for this shape.
pub simd fn decode(shape: Shape, bytes: [u8]) -> Position fails BadKey {
  claim if succeeds { is_key_of(bytes, shape, result) }
  claim if fails {
    every position: Position { not is_key_of(bytes, shape, position) }
  }

  proof keys_pass_every_test(bytes, shape)
  if bytes.size < mask_size(shape) { fail :too_short }
  occupied = read_mask(shape, bytes)
  size = size_for(shape, occupied)
  if bytes.size < size { fail :too_short }
  if bytes.size > size { fail :too_long }

  // After an even number of pieces, the turn has a byte to itself, whose upper half is padding.
  turn = bytes[size - 1] >> (4 * (occupied.count_ones() % 2))
  if turn >= 16 { fail :nonzero_padding }

  kinds = nibbles.spread(read_codes(bytes, mask_size(shape)), occupied)
  position = position_of(occupied, kinds, Int(turn))
  prove every k in 0..64 {
    if has_bit(occupied, k) {
      kinds[k] == code_at(bytes, 2 * mask_size(shape) + pieces_before(occupied, k))
    }
  } by {
    nibbles.counts_rise(occupied, k, 64)
    nibbles.counts_all_bits(occupied)
  }

  proof is_the_only_reading(bytes, shape, position)
  if shape.misfit(position, kinds) is some(misfit) { fail :misfit(misfit) }
  position
}

// Returns the bytes from `start` on. What follows the last of them means nothing. A key's size
// can't be predicted, so this doesn't branch on it, or copy through memory.
inline fn read_codes(bytes: [u8], start: Size) -> Codes {
  require start <= bytes.size
  claim every n in 0..min(64, 2 * (bytes.size - start)) {
    nibble_at(result, n) == code_at(bytes, 2 * start + n)
  } by {
    prove byte_at(result, n / 2) == bytes[start + n / 2]
  }

  var codes = [u64(0); 4]
  if bytes.size < 8 { return [bytes[start..].load_le64_padded(), 0, 0, 0] }

  // A word that would run past the end is read from further back, and shifted.
  for k in 0..4 { codes[k] = word_from(bytes, start, k) }

  codes
}

inline fn word_from(bytes: [u8], start: Size, k: Int) -> u64 {
  require 8 <= bytes.size, 0 <= k < 4
  claim every n in 0..min(8, bytes.size - start - 8 * k) {
    u8.wrap(result >> (8 * n)) == bytes[start + 8 * k + n]
  }

  at = min(start + 8 * k, bytes.size - 8)
  bytes.load_le64(at) >> (8 * ((start - at) & 7))
}

// Returns the size of the key that `bytes` starts with, or none if it isn't all there.
pub inline fn size_of_first(shape: Shape, bytes: [u8]) -> Size? {
  if bytes.size < mask_size(shape) { return none }
  size = size_for(shape, read_mask(shape, bytes))
  if size <= bytes.size { size } else { none }
}

// Returns the size of a key that has this mask.
pub inline fn size_for(shape: Shape, occupied: u64) -> KeySize {
  mask_size(shape) + occupied.count_ones() / 2 + 1
}

inline fn read_mask(shape: Shape, bytes: [u8]) -> u64 {
  require mask_size(shape) <= bytes.size
  claim every at in 0..8 {
    u8.wrap(result >> (8 * at)) == if at < mask_size(shape) { bytes[at] } else { 0 }
  }

  bytes[..mask_size(shape)].load_le64_padded()
}

inline fn mask_size(shape: Shape) -> Int { (shape.squares + 7) / 8 }

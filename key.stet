// The format of a key. Saved keys depend on it, so it must never change.
//
// First comes the occupancy mask, in as few bytes as the board needs, with square 0 in the lowest
// bit of the first. Then come four-bit codes, low half of a byte first: the kind of each piece in
// the order of their squares, then the player whose turn it is, and then a 0 if a half is left.

import ./nibbles { Codes, Words }
import ./position { Cells, Player, Position, position_of }
import ./shape { Misfit, Shape }

// 8 bytes of mask, 64 pieces and the turn.
pub const max_key_size = 41

pub type KeySize = Int where 0 <= it <= max_key_size

// The last byte of six words.
const size_at = 47

// Holds its bytes itself, so making one never allocates. Zeros follow them, and then their count.
// It's written as whole vectors and hashed as whole words, so a Map needn't wait for the stores to
// finish, and the cache misses of one lookup overlap those of the next.
pub type Key { storage: [u8; size_at + 1] }

pub Key is Equal

pub fn Key.bytes(self) -> [u8] { @storage[..@storage[size_at]] }

// Bytes that aren't a key for this board.
pub type BadKey = too_short | too_long | nonzero_padding | misfit(Misfit)

pub BadKey is Shown {
  fn text(self) -> Text {
    match self {
      :too_short => "the key is cut short"
      :too_long => "the key has extra bytes at its end"
      :nonzero_padding => "the key's last four bits are padding, but aren't 0"
      :misfit(misfit) => "the key doesn't fit: {misfit}"
    }
  }
}

// Returns a key's bytes, and then zeros. The position has to fit the shape.
pub inline fn encode(shape: Shape, occupied: u64, kinds: Cells, turn: Player) -> Words {
  proved require every k in 0..64 { kinds[k] < 16 }

  start = 8 * mask_size(shape)
  var words = nibbles.squeeze(occupied, kinds, start)
  nibbles.insert_bits(edit words, occupied, 0)
  nibbles.insert_bits(edit words, u64(turn), u64(start + 4 * occupied.count_ones()))
  words
}

pub inline fn key_of(words: Words, size: KeySize) -> Key {
  var sized = words, storage = [u8(0); size_at + 1]
  nibbles.insert_bits(edit sized, u64(size), 8 * size_at)
  for k in 0..6 { storage.store_le64(8 * k, sized[k]) }
  Key { storage }
}

// Accepts exactly the bytes that `encode` can return for this shape.
pub simd fn decode(shape: Shape, bytes: [u8]) -> Position fails BadKey {
  if bytes.size < mask_size(shape) { fail :too_short }
  occupied = read_mask(shape, bytes)
  size = size_for(shape, occupied)
  if bytes.size < size { fail :too_short }
  if bytes.size > size { fail :too_long }

  // After an even number of pieces, the turn has a byte to itself, whose upper half is padding.
  turn = bytes[size - 1] >> (4 * (occupied.count_ones() % 2))
  if turn >= 16 { fail :nonzero_padding }

  kinds = nibbles.spread(read_codes(bytes, mask_size(shape)), occupied)
  position = position_of(occupied, kinds, Int(turn))
  if shape.misfit(position, kinds) is some(misfit) { fail :misfit(misfit) }
  position
}

// Returns the bytes from `start` on. What follows the last of them means nothing. A key's size
// can't be predicted, so this doesn't branch on it, or copy through memory.
inline fn read_codes(bytes: [u8], start: Size) -> Codes {
  require start <= bytes.size

  var codes = [u64(0); 4]
  if bytes.size < 8 { return [bytes[start..].load_le64_padded(), 0, 0, 0] }

  // A word that would run past the end is read from further back, and shifted.
  for k in 0..4 {
    at = min(start + 8 * k, bytes.size - 8)
    codes[k] = bytes.load_le64(at) >> (8 * ((start - at) & 7))
  }

  codes
}

// Returns the size of the key that `bytes` starts with, or none if it isn't all there.
pub inline fn size_of_first(shape: Shape, bytes: [u8]) -> Size? {
  if bytes.size < mask_size(shape) { return none }
  size = size_for(shape, read_mask(shape, bytes))
  if size <= bytes.size { size } else { none }
}

// Returns the size of a key that has this mask.
pub inline fn size_for(shape: Shape, occupied: u64) -> KeySize {
  mask_size(shape) + occupied.count_ones() / 2 + 1
}

inline fn read_mask(shape: Shape, bytes: [u8]) -> u64 {
  require mask_size(shape) <= bytes.size

  bytes[..mask_size(shape)].load_le64_padded()
}

inline fn mask_size(shape: Shape) -> Int { (shape.squares + 7) / 8 }

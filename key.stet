// The format of a key. Saved keys depend on it, so it must never change.
//
// First comes the occupancy mask, in as few bytes as the board needs, with square 0 in the lowest
// bit of the first. Then come four-bit codes, low half of a byte first: the kind of each piece in
// the order of their squares, then the player whose turn it is, and then a 0 if a half is left.

import ./nibbles
import ./position { Cells, Player, Position, position_of }
import ./shape { Misfit, Shape }

// The longest key is 41 bytes: 8 of mask, 64 pieces and the turn. This is the last byte of six
// words.
const size_at = 47

// Holds its bytes itself, so making one never allocates. Zeros follow them, and then their count.
// It's written as whole vectors and hashed as whole words, so a Map needn't wait for the stores to
// finish, and the cache misses of one lookup overlap those of the next.
pub type Key { storage: [u8; size_at + 1] }

pub Key is Equal

pub fn Key.bytes(self) -> [u8] { @storage[..@storage[size_at]] }

// Bytes that aren't a key for this board.
pub type BadKey = too_short | too_long | nonzero_padding | misfit(Misfit)

pub BadKey is Shown {
  fn text(self) -> Text {
    match self {
      :too_short => "the key is cut short"
      :too_long => "the key has extra bytes at its end"
      :nonzero_padding => "the key's last four bits are padding, but aren't 0"
      :misfit(misfit) => "the key doesn't fit: {misfit}"
    }
  }
}

// The position has to fit the shape.
pub inline fn encode(shape: Shape, occupied: u64, kinds: Cells, turn: Player) -> Key {
  pieces = occupied.count_ones()
  start = 8 * mask_size(shape)
  size = mask_size(shape) + pieces / 2 + 1
  var words = nibbles.squeeze(occupied, kinds, start)
  nibbles.insert_bits(edit words, occupied, 0)
  nibbles.insert_bits(edit words, u64(turn), u64(start + 4 * pieces))
  nibbles.insert_bits(edit words, u64(size), 8 * size_at)

  var storage = [u8(0); size_at + 1]
  for k in 0..6 { storage.store_le64(8 * k, words[k]) }
  Key { storage }
}

// Accepts exactly the bytes that `encode` can return for this shape.
pub simd fn decode(shape: Shape, bytes: [u8]) -> Position fails BadKey {
  size = size_of_first(shape, bytes) else fail :too_short
  if bytes.size > size { fail :too_long }

  occupied = read_mask(shape, bytes)
  last = bytes[size - 1]
  is_padded = occupied.count_ones() % 2 == 0
  if is_padded and last >= 16 { fail :nonzero_padding }
  turn = if is_padded { last & 15 } else { last >> 4 }

  // The turn may be copied too, but no square is dealt it.
  code_bytes = bytes[mask_size(shape)..].first_items(32)
  var codes = [u8(0); 32]
  codes[..code_bytes.size].copy_from(code_bytes)

  position = position_of(occupied, nibbles.spread(codes, occupied), Int(turn))
  if shape.misfit(position) is some(misfit) { fail :misfit(misfit) }
  position
}

// Returns the size of the key that `bytes` starts with, or none if it isn't all there.
pub inline fn size_of_first(shape: Shape, bytes: [u8]) -> Size? {
  if bytes.size < mask_size(shape) { return none }
  size = mask_size(shape) + read_mask(shape, bytes).count_ones() / 2 + 1
  if size <= bytes.size { size } else { none }
}

inline fn read_mask(shape: Shape, bytes: [u8]) -> u64 {
  require mask_size(shape) <= bytes.size

  bytes[..mask_size(shape)].load_le64_padded()
}

inline fn mask_size(shape: Shape) -> Int { (shape.squares + 7) / 8 }

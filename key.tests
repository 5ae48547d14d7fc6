import random
import ./position { Kind, Player }
import ./tests/draw
import ./tests/tic_tac_toe

fn encoded(shape: Shape, position: Position) -> Key {
  words = encode(shape, position.occupied, position.kinds(), position.turn)
  key_of(words, size_for(shape, position.occupied))
}

test "the format of a key" {
  var position = Position.new(1)
  expect encoded(tic_tac_toe.shape, position).bytes() == [0, 0, 0x01]
  position.put(8, 1)
  expect encoded(tic_tac_toe.shape, position).bytes() == [0, 1, 0x11]
  position.put(2, 0)
  expect encoded(tic_tac_toe.shape, position).bytes() == [4, 1, 0x10, 0x01]
}

test "the longest key" {
  shape = Shape { squares: 64, kinds: 16, players: 16 }
  var position = Position.new(15)
  for square in 0..64 { position.put(square, 15) }
  bytes = List.filled(40, u8(0xff)) + [0x0f]
  expect encoded(shape, position).bytes() == bytes
  expect decode(shape, bytes) == position
}

test "a key reads back, and only at its own size" (shape: Shape, pieces: u8, seed: Int) {
  var rng = random.new(seed)
  position = draw.scattered(shape, pieces % 65, edit rng)
  bytes = copy encoded(shape, position).bytes()
  expect decode(shape, bytes) == position
  expect size_of_first(shape, bytes + bytes) == bytes.size
  expect decode(shape, bytes + [0]) fails :too_long
  for size in 0..bytes.size { expect decode(shape, bytes[..size]) fails :too_short }
}

test "a damaged key is refused, or is another position's" (shape: Shape, pieces: u8, seed: Int) {
  var rng = random.new(seed)
  key = encoded(shape, draw.scattered(shape, pieces % 65, edit rng))
  for bit in 0..8 * key.bytes().size {
    var bytes = copy key.bytes()
    bytes[bit / 8] ^= u8(1) << (bit % 8)
    position = decode(shape, bytes) catch _ { continue }
    expect encoded(shape, position).bytes() == bytes
  }
}

test "each fault in a key has its own reason" {
  expect decode(tic_tac_toe.shape, [0, 0, 0x10]) fails :nonzero_padding
  expect decode(tic_tac_toe.shape, [0, 2, 0x00]) fails :misfit(:no_such_square(9))
  expect decode(tic_tac_toe.shape, [1, 0, 0x02]) fails :misfit(:no_such_kind(2))
  expect decode(tic_tac_toe.shape, [1, 0, 0x20]) fails :misfit(:no_such_player(2))
}

import random
import ./position { Position, position_of }

fn plain_squeeze(position: Position) -> Codes {
  var codes = [u8(0); 32], count = 0
  for square in 0..64 {
    kind = position.piece_at(square) else continue
    codes[count / 2] += u8(if count % 2 == 0 { kind } else { 16 * kind })
    count += 1
  }

  codes
}

fn check_mask(occupied: u64, seed: Int) {
  var rng = random.new(seed), position = Position.new()
  for square in 0..64 {
    if (occupied >> square) & 1 == 1 { position.put(square, rng.below(16)) }
  }

  var codes = [u8(0); 32]
  for k in 0..4 {
    codes.store_le64(8 * k, squeeze(occupied, position.kinds(), 0)[k])
  }

  expect codes == plain_squeeze(position)
  expect position_of(occupied, spread(codes, occupied), 0) == position
}

test "squeezing agrees with a plain loop, and spreading undoes it" (occupied: u64, seed: Int) {
  check_mask(occupied, seed)
  check_mask(~occupied, seed)
}

test "each run of 16 squares can start anywhere in a word" {
  counts = [0, 1, 7, 15, 16]
  for a in 0..=16 {
    for b in counts {
      for c in counts {
        check_mask(ones(a) | (ones(b) << 16) | (ones(c) << 32) | (ones(16) << 48), a + b + c)
      }
    }
  }
}

test "every pattern of eight squares, in every byte of the mask" {
  for pattern in 0..256 { check_mask(u64(pattern) * 0x0101_0101_0101_0101, pattern) }
}

fn ones(count: Int) -> u64 { (u64(1) << count) - 1 }

import random
import ./position { Position }

fn plain_squeeze(position: Position, start: Size) -> Words {
  var words = [u64(0); 8], at = start
  for square in 0..64 {
    kind = position.piece_at(square) else continue
    words[at / 64] += u64(kind) << (at % 64)
    at += 4
  }

  words
}

fn check_mask(occupied: u64, seed: Int) {
  var rng = random.new(seed), position = Position.new()
  for square in 0..64 {
    if (occupied >> square) & 1 == 1 { position.put(square, rng.below(16)) }
  }

  // What an empty square holds mustn't matter.
  var kinds = position.kinds()
  for square in 0..64 {
    if not has_square(occupied, square) { kinds[square] = u8(rng.below(16)) }
  }

  for start in 0..=64 by 8 {
    expect squeeze(occupied, kinds, start) == plain_squeeze(position, start)
  }

  words = squeeze(occupied, kinds, 0)
  expect spread([words[0], words[1], words[2], words[3]], occupied) == position.kinds()
}

test "squeezing agrees with a plain loop, and spreading undoes it" (occupied: u64, seed: Int) {
  check_mask(occupied, seed)
  check_mask(~occupied, seed)
}

test "each run of 16 squares can start anywhere in a word" {
  counts = [0, 1, 7, 15, 16]
  for a in 0..=16 {
    for b in counts {
      for c in counts {
        check_mask(ones(a) | (ones(b) << 16) | (ones(c) << 32) | (ones(16) << 48), a + b + c)
      }
    }
  }
}

test "every pattern of eight squares, in every byte of the mask" {
  for pattern in 0..256 { check_mask(u64(pattern) * 0x0101_0101_0101_0101, pattern) }
}

fn ones(count: Int) -> u64 { (u64(1) << count) - 1 }

// Why a Crowd never rules out the lane with the lowest position.

part of search

spec fn Crowd.applied(self, lane: Int, position: Position) -> Position {
  if 0 <= lane < @members.size { @members[lane].apply(position) } else { position }
}

spec fn Crowd.is_ahead(self, lane: Int, other: Int, position: Position) -> Bool {
  pieces_come_first(@applied(lane, position), @applied(other, position))
}

// Each of these lanes has a transform, which puts no piece above `top`.
spec fn Crowd.stay_below(self, lanes: u64, top: Int, position: Position) -> Bool {
  every lane in 0..64 {
    if has_bit(lanes, lane) {
      lane < @members.size and @applied(lane, position).occupied.bit_width() <= top + 1
    }
  }
}

// Some of the lanes are left, and each of those is ahead of all that were ruled out.
spec fn Crowd.lead(self, left: u64, lanes: u64, position: Position) -> Bool {
  left != 0 and left & ~lanes == 0 and every kept in 0..64 {
    every out in 0..64 {
      if has_bit(left, kept) and has_bit(lanes, out) and not has_bit(left, out) {
        @is_ahead(kept, out, position)
      }
    }
  }
}

spec fn Crowd.are_level(self, lanes: u64, position: Position) -> Bool {
  every a in 0..64 {
    every b in 0..64 {
      if has_bit(lanes, a) and has_bit(lanes, b) { @is_ahead(a, b, position) }
    }
  }
}

spec fn Keeping.lanes(self) -> u64 {
  match self {
    :kept(lanes) | :undecided(lanes) => lanes
  }
}

proof fn lanes_take_pieces(crowd: Crowd, square: Square, position: Position) {
  claim every lane in 0..crowd.members.size {
    source = crowd.members[lane].undo_square(square)
    after = crowd.applied(lane, position)
    has_bit(after.occupied, square) == has_bit(position.occupied, source)
      and if has_bit(position.occupied, source) {
        after.kind_at(square) == crowd.members[lane].kinds.forward[position.kind_at(source)]
      }
  } by {
    transform = crowd.members[lane]
    prove transform.apply_square(transform.undo_square(square)) == square
  }
}

// Comparing masks.

spec fn Crowd.give_mask(self, lanes: u64, occupied: u64, position: Position) -> Bool {
  every lane in 0..64 {
    if has_bit(lanes, lane) {
      lane < @members.size and @applied(lane, position).occupied == occupied
    }
  }
}

// Each lane's mask is `occupied`, apart from the squares that are still to be looked at.
spec fn Crowd.masks_agree(
  self,
  lanes: u64,
  squares: u64,
  occupied: u64,
  position: Position,
) -> Bool {
  opaque

  every lane in 0..64 {
    if has_bit(lanes, lane) {
      lane < @members.size and @applied(lane, position).occupied & ~squares == occupied
    }
  }
}

proof fn masks_start(
  crowd: Crowd,
  lanes: u64,
  top: Square,
  squares: u64,
  occupied: u64,
  position: Position,
) {
  require crowd.stay_below(lanes, top, position)
  require squares == crowd.varied & (u64.max_value() >> (63 - top))
  require occupied == occupancy(shuffle(position.cells(), crowd.first_sources)) & ~crowd.varied
  claim crowd.masks_agree(lanes, squares, occupied, position)

  prove every lane in 0..64 {
    if has_bit(lanes, lane) {
      crowd.applied(lane, position).occupied & ~squares == occupied
    }
  } by {
    own = crowd.applied(lane, position).occupied
    width_is_past_top_bit(own)
    prove every k in 0..64 { has_bit(own & ~squares, k) == has_bit(occupied, k) } by {
      lanes_take_pieces(crowd, k, position)
    }

    same_bits(own & ~squares, occupied)
  }
}

proof fn highest_bit_decides(a: u64, b: u64, squares: u64) {
  require squares != 0, a & ~squares == b & ~squares

  spec square = squares.bit_width() - 1
  claim if not has_bit(a, square) and has_bit(b, square) { a < b } by bits
}

proof fn one_more_bit(own: u64, squares: u64, square: Square) {
  require has_bit(squares, square)
  claim own & ~(squares ^ (u64(1) << square))
    == (own & ~squares) | (u64(has_bit(own, square)) << square) by bits
}

proof fn masks_step(
  crowd: Crowd,
  lanes: u64,
  left: u64,
  squares: u64,
  occupied: u64,
  filled: u64,
  position: Position,
) {
  require squares != 0

  spec square = squares.bit_width() - 1
  spec kept = preferring_clear(left, filled)

  require has_bit(crowd.varied, square),
    filled == occupancy(shuffle(position.cells(), crowd.sources[square]))
  require crowd.lead(left, lanes, position), crowd.masks_agree(left, squares, occupied, position)

  claim crowd.lead(kept, lanes, position)
  claim crowd.masks_agree(
    kept,
    squares ^ (u64(1) << square),
    occupied | (u64(left & ~filled == 0) << square),
    position,
  )

  unfold crowd.masks_agree(left, squares, occupied, position)
  width_is_past_top_bit(squares)
  prove every lane in 0..crowd.members.size {
    has_bit(filled, lane) == has_bit(crowd.applied(lane, position).occupied, square)
  } by {
    lanes_take_pieces(crowd, square, position)
  }

  clear_is_preferred(left, filled)
  prove every a in 0..64 {
    every b in 0..64 {
      if has_bit(kept, a) and has_bit(left, b) and not has_bit(kept, b) {
        crowd.is_ahead(a, b, position)
      }
    }
  } by {
    highest_bit_decides(
      crowd.applied(a, position).occupied,
      crowd.applied(b, position).occupied,
      squares,
    )
  }

  prove every lane in 0..64 {
    if has_bit(kept, lane) {
      crowd.applied(lane, position).occupied & ~(squares ^ (u64(1) << square))
        == occupied | (u64(left & ~filled == 0) << square)
    }
  } by {
    one_more_bit(crowd.applied(lane, position).occupied, squares, square)
  }
}

proof fn clear_is_preferred(lanes: u64, bits: u64) {
  spec kept = preferring_clear(lanes, bits)
  claim kept & ~lanes == 0 and (kept == 0) == (lanes == 0)
  claim every k in 0..64 {
    has_bit(kept, k) == (has_bit(lanes, k) and has_bit(bits, k) == (lanes & ~bits == 0))
  }

  claim every k in 0..64 {
    if has_bit(lanes, k) and lanes & ~bits == 0 { has_bit(bits, k) }
  }
}

proof fn masks_end(crowd: Crowd, left: u64, occupied: u64, position: Position) {
  require crowd.masks_agree(left, 0, occupied, position)
  claim crowd.give_mask(left, occupied, position)
}

// Comparing kinds.

// These are the lanes whose kinds are lowest, from this bit up.
spec fn are_lowest(left: u64, lanes: u64, row: Row, bit: Int) -> Bool {
  require 0 <= bit <= 4

  left != 0 and left & ~lanes == 0 and every kept in 0..64 {
    every other in 0..64 {
      if has_bit(left, kept) and has_bit(lanes, other) {
        (own, theirs) = ((row[kept] & 15) >> bit, (row[other] & 15) >> bit)
        if has_bit(left, other) { own == theirs } else { own < theirs }
      }
    }
  }
}

proof fn bit_step(left: u64, lanes: u64, row: Row, bit: Int, set: u64) {
  require 0 <= bit < 4, are_lowest(left, lanes, row, bit + 1)
  require every k in 0..64 { has_bit(set, k) == (row[k] & (u8(1) << bit) != 0) }
  claim are_lowest(preferring_clear(left, set), lanes, row, bit)

  clear_is_preferred(left, set)
  prove every k in 0..64 {
    (row[k] & 15) >> bit == 2 * ((row[k] & 15) >> (bit + 1)) + u8(has_bit(set, k))
  }
}

// The lanes have the same kinds, apart from on the squares that are still to be looked at.
spec fn Crowd.kinds_agree(self, lanes: u64, squares: u64, position: Position) -> Bool {
  every a in 0..64 {
    every b in 0..64 {
      if has_bit(lanes, a) and has_bit(lanes, b) {
        kinds_match(@applied(a, position), @applied(b, position), squares)
      }
    }
  }
}

spec fn kinds_match(a: Position, b: Position, squares: u64) -> Bool {
  every k in 0..64 { has_bit(squares, k) or a.kind_at(k) == b.kind_at(k) }
}

proof fn digits_match(a: Position, b: Position, square: Int) {
  require 0 <= square <= 64, every k in square..64 { a.kind_at(k) == b.kind_at(k) }
  decreases 64 - square
  claim digits(a, square) == digits(b, square)

  if square < 64 { digits_match(a, b, square + 1) }
}

proof fn highest_kind_decides(a: Position, b: Position, square: Square, from: Int) {
  require 0 <= from <= square, a.kind_at(square) < b.kind_at(square)
  require every k in square + 1..64 { a.kind_at(k) == b.kind_at(k) }
  decreases square - from
  claim digits(a, from) < digits(b, from)

  if from < square { highest_kind_decides(a, b, square, from + 1) }
}

proof fn kinds_step(
  crowd: Crowd,
  lanes: u64,
  left: u64,
  kept: u64,
  squares: u64,
  occupied: u64,
  row: Row,
  position: Position,
) {
  require squares != 0, squares & ~occupied == 0

  spec square = squares.bit_width() - 1

  require crowd.give_mask(lanes, occupied, position), are_lowest(kept, left, row, 0)
  require crowd.lead(left, lanes, position), crowd.kinds_agree(left, squares, position)
  require every lane in 0..crowd.members.size {
    if has_bit(crowd.applied(lane, position).occupied, square) {
      row[lane] & 15 == crowd.applied(lane, position).kind_at(square)
    }
  }

  claim crowd.lead(kept, lanes, position)
  claim crowd.kinds_agree(kept, squares ^ (u64(1) << square), position)

  width_is_past_top_bit(squares)

  prove every k in 0..64 {
    if has_bit(kept, k) { has_bit(left, k) }
  }

  prove every k in 0..64 {
    if has_bit(left, k) {
      has_bit(lanes, k) and row[k] & 15 == crowd.applied(k, position).kind_at(square)
    }
  }

  prove every a in 0..64 {
    every b in 0..64 {
      if has_bit(kept, a) and has_bit(left, b) and not has_bit(kept, b) {
        crowd.is_ahead(a, b, position)
      }
    }
  } by {
    highest_kind_decides(crowd.applied(a, position), crowd.applied(b, position), square, 0)
  }
}

proof fn kinds_end(
  crowd: Crowd,
  lanes: u64,
  left: u64,
  squares: u64,
  occupied: u64,
  position: Position,
) {
  require squares == 0 or not has_several(left), left & ~lanes == 0
  require crowd.give_mask(lanes, occupied, position), crowd.kinds_agree(left, squares, position)
  claim every a in 0..64 {
    every b in 0..64 {
      if has_bit(left, a) and has_bit(left, b) { crowd.is_ahead(a, b, position) }
    }
  } by {
    if squares == 0 {
      digits_match(crowd.applied(a, position), crowd.applied(b, position), 0)
    } else {
      prove a == b
    }
  }
}

// Offering a word's lowest lane.

// Lane n of the first Crowd is for the first of block `at`'s candidates, and so on.
spec fn are_crowds(
  crowds: [Crowd],
  candidates: [Candidate],
  at: Int,
  transforms: [Transform],
) -> Bool {
  opaque

  require 0 <= at, every each in candidates { each.id < transforms.size }

  every word in 0..4 {
    every lane in 0..64 {
      number = at * block_size + 64 * word + lane
      if number < candidates.size {
        word < crowds.size
          and lane < crowds[word].members.size
          and crowds[word].members[lane] == transforms[candidates[number].id]
      }
    }
  }
}

// These lanes of a word have this top square, and its Crowd has their transforms.
proof fn word_has_crowd(scan: Scan, word: Word, lanes: u64, top: u8) {
  require top < 64, lanes != 0, scan.give_top(word, lanes, top)
  claim word < scan.crowds.size and scan.crowds[word].stay_below(lanes, Int(top), scan.position)
  claim every k in 0..64 {
    if has_bit(lanes, k) {
      scan.crowds[word].applied(k, scan.position) == scan.applied(word, k)
    }
  }

  prove every k in 0..64 {
    if has_bit(lanes, k) {
      word < scan.crowds.size
        and k < scan.crowds[word].members.size
        and scan.crowds[word].applied(k, scan.position) == scan.applied(word, k)
        and scan.applied(word, k).occupied.bit_width() <= top + 1
    }
  } by {
    lane_has_top(scan, word, k)
    unfold top_of(scan.applied(word, k).occupied)
  }
}

// Runs one position through a block's 256 lanes, to find each one's top square: the highest that
// its transform puts a piece on. Packing and finding a stabilizer both go on with only the lanes
// that tie on one top square.

part of search

// A block's lanes come in four words of 64, and a u64 holds a set of one word's lanes.
type Word = Int where 0 <= it < 4

// What block `at` of a tier makes of a position.
type Scan {
  tier: read Tier,
  at: Size,
  crowds: [Crowd],
  transforms: [Transform],
  tops: Tops,
  position: ProofOnly<Position>,
  present: ProofOnly<KindSet>,
}
  claim @tier.is_within(@transforms) and are_crowds(@crowds, @tier.candidates, @at, @transforms)
  claim are_tops(@tops, @tier, @at, @transforms, @position, @present)

inline fn Search.scan(
  self,
  tier: Tier,
  at: Size,
  block: Block,
  transforms: [Transform],
  position: Position,
  present: KindSet,
) -> Scan {
  from tier, block, transforms
  proved require tier.is_within(transforms),
    block.is_for(tier.candidates, at, transforms, @square_tables)
  claim identical(result.tier, tier) and result.at == at and result.transforms == transforms
  claim result.position == position and result.present == present

  tops = top_squares(block, @square_tables[block.table_at], position.occupied, present)
  proof lanes_have_tops(tops, block, tier, at, transforms, @square_tables, position, present)
  Scan {
    tier,
    at,
    crowds: block.crowds,
    transforms,
    tops,
    position: proof_only(position),
    present: proof_only(present),
  }
}

// Returns the lanes of one word that give this top square.
inline fn Scan.lanes_with(self, word: Word, top: u8) -> u64 {
  claim every k in 0..64 { has_bit(result, k) == (@tops[word][k] == top) }

  masks.bitmask_x64(k => @tops[word][k] == top)
}

// Returns those of every word, and a bit for each word that has any. It's quicker to visit just
// those words, since a test of each can't be predicted.
inline fn Scan.ties(self, top: u8) -> ([u64; 4], u64) {
  claim every word in 0..4 {
    every k in 0..64 { has_bit(result.0[word], k) == (@tops[word][k] == top) }
  }

  claim every k in 0..64 { has_bit(result.1, k) == (k < 4 and result.0[k] != 0) }

  var lanes = [u64(0); 4], words: u64 = 0
  for word in 0..4 {
    found = @lanes_with(word, top)
    lanes[word] = found
    words |= u64(found != 0) << word
  }

  (lanes, words)
}

// Returns the tied lanes that have to be offered. That's all of them if they're few, and otherwise
// just the one that their Crowd finds lowest.
inline fn Scan.contenders(self, word: Word, lanes: u64, top: u8, cells: Cells) -> u64 {
  proved require cells == @position.cells(), top < 64
  proved require every k in 0..64 { has_bit(lanes, k) == (@tops[word][k] == top) }
  claim @give_top(word, result, top) and @stand_for_ties(word, result, top)

  if not is_crowded(lanes, top) { return lanes }
  proof word_has_crowd(self, word, lanes, top)
  u64(1) << @crowds[word].lowest(lanes, Int(top), cells, @position)
}

// Returns the id of a lane's transform.
inline fn Scan.id_of(self, word: Word, lane: Lane) -> Size {
  proved require @tops[word][lane] < 64
  claim @number(word, lane) < @tier.candidates.size
    and result == @tier.candidates[@number(word, lane)].id
    and result < @transforms.size

  proof lane_has_top(self, word, lane)
  @tier.candidates[@at * block_size + 64 * word + lane].id
}

// A byte for each lane of a block.
type Tops = [[u8; 64]; 4]

// Returns the highest square that each lane's transform puts a piece on, or `ruled_out`.
inline fn top_squares(block: Block, table: SquareTable, occupied: u64, present: KindSet) -> Tops {
  claim every word in 0..4 {
    every k in 0..64 {
      is_top(result[word][k], block.floor(64 * word + k, present), table, 64 * word + k, occupied)
    }
  }

  var tops = [[u8(0); 64]; 4]
  for word in 0..4 {
    for k in 0..64 { tops[word][k] = block.unused[64 * word + k] }
  }

  if present != 0 {
    for word in 0..4 {
      for k in 0..64 {
        tops[word][k] |= if block.blockers[64 * word + k] & present != 0 { ruled_out } else { 0 }
      }
    }
  }

  prove every word in 0..4 {
    every k in 0..64 { tops[word][k] == block.floor(64 * word + k, present) }
  }

  var left = occupied
  proof no_squares_yet(block, table, occupied, present)
  while left != 0 {
    invariant left & ~occupied == 0
    invariant every word in 0..4 {
      every k in 0..64 {
        is_top(
          tops[word][k],
          block.floor(64 * word + k, present),
          table,
          64 * word + k,
          occupied & ~left,
        )
      }
    }

    spec before = tops
    images = table[masks.first_set_bit(left)]
    for word in 0..4 {
      for k in 0..64 { tops[word][k] = max(tops[word][k], images[64 * word + k]) }
    }

    prove every word in 0..4 {
      every k in 0..64 { tops[word][k] == max(before[word][k], images[64 * word + k]) }
    }

    prove every word in 0..4 {
      every k in 0..64 {
        is_top(
          tops[word][k],
          block.floor(64 * word + k, present),
          table,
          64 * word + k,
          occupied & ~masks.clear_first_set_bit(left),
        )
      }
    } by {
      top_rises(
        before[word][k],
        block.floor(64 * word + k, present),
        table,
        64 * word + k,
        occupied,
        left,
      )
    }

    left = masks.clear_first_set_bit(left)
  }

  tops
}

inline fn lowest_top(tops: Tops) -> u8 {
  claim every word in 0..4 {
    every k in 0..64 { result <= tops[word][k] }
  }

  claim result == ruled_out or any k in 0..64 {
    any word in 0..4 { result == tops[word][k] }
  }

  var lowest = [u8(0); 64], top = ruled_out
  for k in 0..64 {
    lowest[k] = min(min(tops[0][k], tops[1][k]), min(tops[2][k], tops[3][k]))
  }

  for k in 0..64 { top = min(top, lowest[k]) }

  top
}

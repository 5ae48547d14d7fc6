// What a Search's tiers, lanes and tables hold, and why building them gives that.

part of search

// The tiers are in order, and have all the candidates for each turn below `end`.
spec fn lists_below(tiers: [Tier], end: Int, own_turn: Player, implied: [Implied]) -> Bool {
  opaque

  (every j in 0..tiers.size {
    tiers[j].turn < end and every i in 0..j { tiers[i].turn < tiers[j].turn }
  })
    and (every tier in tiers {
      every each: Candidate {
        tier.candidates.has(each) == each.gives(tier.turn, own_turn, implied)
      }
    })
    and every turn in 0..end {
      every each: Candidate {
        if each.gives(turn, own_turn, implied) {
          any tier in tiers { tier.turn == turn }
        }
      }
    }
}

// Candidates are only left out after a tier that nothing can block.
spec fn lists_candidates(tiers: [Tier], own_turn: Player, implied: [Implied]) -> Bool {
  opaque

  lists_below(tiers, 16, own_turn, implied)
    or (tiers.last() is some(last)
      and last.is_sure()
      and lists_below(tiers, last.turn + 1, own_turn, implied))
}

// The mask that a lane makes of four squares, when they have these pieces.
spec fn moved_four(images: Images, four: Int, pieces: Int) -> u64 {
  require 0 <= four < 16, 0 <= pieces < 16

  at = 4 * four
  or_of(
    pieces,
    bit_for(images[at]),
    bit_for(images[at + 1]),
    bit_for(images[at + 2]),
    bit_for(images[at + 3]),
  )
}

spec fn bit_for(square: u8) -> u64 {
  if square < 64 { u64(1) << Int(square) } else { 0 }
}

proof fn first_piece_is_added(images: Images, four: Int, pieces: Int) {
  require 0 <= four < 16, 0 < pieces < 16
  claim pieces.trailing_zeros() < 4 and 0 <= pieces & (pieces - 1) < pieces
  claim moved_four(images, four, pieces)
    == moved_four(images, four, pieces & (pieces - 1))
      | bit_for(images[4 * four + pieces.trailing_zeros()])

  at = 4 * four
  first_word_is_added(
    pieces,
    bit_for(images[at]),
    bit_for(images[at + 1]),
    bit_for(images[at + 2]),
    bit_for(images[at + 3]),
  )
}

spec fn or_of(pieces: Int, a: u64, b: u64, c: u64, d: u64) -> u64 {
  require 0 <= pieces < 16

  (if pieces & 1 != 0 { a } else { 0 })
    | (if pieces & 2 != 0 { b } else { 0 })
    | (if pieces & 4 != 0 { c } else { 0 })
    | (if pieces & 8 != 0 { d } else { 0 })
}

proof fn first_word_is_added(pieces: Int, a: u64, b: u64, c: u64, d: u64) {
  require 0 < pieces < 16

  spec first = pieces.trailing_zeros()
  claim or_of(pieces, a, b, c, d)
    == or_of(pieces & (pieces - 1), a, b, c, d)
      | (if first == 0 { a } else if first == 1 { b } else if first == 2 { c } else { d }) by bits
}

spec fn are_rows(rows: [u64; 16 * 8], four: Int, lanes: [Images]) -> Bool {
  require 0 <= four < 16

  lanes.size > 0 and every k in 0..16 * 8 {
    rows[k] == moved_four(lanes[min(k % 8, lanes.size - 1)], four, k / 8)
  }
}

spec fn is_mask_table(table: MaskTable, lanes: [Images]) -> Bool {
  opaque

  every four in 0..16 { are_rows(table[four], four, lanes) }
}

spec fn is_square_table(table: SquareTable, lanes: [Images]) -> Bool {
  opaque

  lanes.size <= block_size and every lane in 0..lanes.size {
    every square in 0..64 { table[square][lane] == lanes[lane][square] }
  }
}

// The images of some candidates' transforms.
spec fn images_for(members: [Candidate], transforms: [Transform]) -> [Images] {
  opaque

  require every member in members { member.id < transforms.size }
  claim result.size == members.size
  claim every lane in 0..members.size {
    result[lane] == transforms[members[lane].id].squares.forward
  }

  members.map(member => transforms[member.id].squares.forward)
}

spec fn Few.is_for(
  self,
  candidates: [Candidate],
  transforms: [Transform],
  tables: [MaskTable],
) -> Bool {
  require every each in candidates { each.id < transforms.size }

  1 <= candidates.size <= 8
    and @used == (1 << candidates.size) - 1
    and @table_at < tables.size
    and is_mask_table(tables[@table_at], images_for(candidates, transforms))
    and every lane in 0..8 {
      member = candidates[min(lane, candidates.size - 1)]
      @ids[lane] == member.id and @blockers[lane] == member.blockers
    }
}

// It's block number `at` of these candidates.
spec fn Block.is_for(
  self,
  candidates: [Candidate],
  at: Int,
  transforms: [Transform],
  tables: [SquareTable],
) -> Bool {
  opaque

  require 0 <= at, every each in candidates { each.id < transforms.size }

  @table_at < tables.size
    and are_crowds(@crowds, candidates, at, transforms)
    and every lane in 0..block_size {
      if at * block_size + lane < candidates.size {
        member = candidates[at * block_size + lane]
        @unused[lane] == 0 and @blockers[lane] == member.blockers and every square in 0..64 {
          tables[@table_at][square][lane] == transforms[member.id].squares.forward[square]
        }
      } else {
        @unused[lane] == ruled_out
      }
    }
}

spec fn Lanes.are_for(
  self,
  candidates: [Candidate],
  transforms: [Transform],
  mask_tables: [MaskTable],
  square_tables: [SquareTable],
) -> Bool {
  (every each in candidates { each.id < transforms.size }) and match self {
    :few(few) => few.is_for(candidates, transforms, mask_tables)
    :many(blocks) => candidates.size <= blocks.size * block_size and every at in 0..blocks.size {
      blocks[at].is_for(candidates, at, transforms, square_tables)
    }
  }
}

spec fn have_lanes(
  tiers: [Tier],
  transforms: [Transform],
  mask_tables: [MaskTable],
  square_tables: [SquareTable],
) -> Bool {
  opaque

  every tier in tiers {
    tier.lanes.are_for(tier.candidates, transforms, mask_tables, square_tables)
  }
}

spec fn Tables.extends(self, before: Tables) -> Bool {
  before.masks.size <= @masks.size
    and before.squares.size <= @squares.size
    and (every at in 0..before.masks.size { @masks[at] == before.masks[at] })
    and (every at in 0..before.squares.size { @squares[at] == before.squares[at] })
}

proof fn lanes_outlast_growth(
  tiers: [Tier],
  transforms: [Transform],
  before: Tables,
  tables: Tables,
) {
  require have_lanes(tiers, transforms, before.masks, before.squares), tables.extends(before)
  claim have_lanes(tiers, transforms, tables.masks, tables.squares)
}

proof fn tier_has_lanes(
  earlier: [Tier],
  tiers: [Tier],
  transforms: [Transform],
  before: Tables,
  tables: Tables,
) {
  require tiers.size > 0

  spec last = tiers[tiers.size - 1]

  require tiers == earlier + [last],
    last.lanes.are_for(last.candidates, transforms, tables.masks, tables.squares)
  require have_lanes(earlier, transforms, before.masks, before.squares), tables.extends(before)

  claim have_lanes(tiers, transforms, tables.masks, tables.squares)
}

proof fn tier_is_listed(
  earlier: [Tier],
  tiers: [Tier],
  unsorted: [Candidate],
  own_turn: Player,
  implied: [Implied],
) {
  require tiers.size > 0

  spec last = tiers[tiers.size - 1]

  require tiers == earlier + [last], lists_below(earlier, last.turn, own_turn, implied)
  require is_permutation(last.candidates, unsorted)
  require every each: Candidate {
    unsorted.has(each) == each.gives(last.turn, own_turn, implied)
  }

  claim lists_below(tiers, last.turn + 1, own_turn, implied)
  claim if last.is_sure() { lists_candidates(tiers, own_turn, implied) }
}

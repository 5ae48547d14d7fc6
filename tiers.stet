// Builds a Search's tiers, lanes and tables, once for each board.

part of search

pub fn Search.new(players: PlayerCount, implied: [Implied]) -> Search {
  claim result.players == players and result.implied == implied

  var tiers = List<List<Tier>>(), tables = Tables {}
  for own_turn in 0..players {
    invariant tiers.size == own_turn

    spec before = tables
    own = tiers_at(own_turn, implied, edit tables)
    prove every each in tiers {
      have_lanes(each, transforms_of(implied), tables.masks, tables.squares)
    } by {
      lanes_outlast_growth(each, transforms_of(implied), before, tables)
    }

    tiers.push(own)
  }

  Search {
    tiers,
    mask_tables: tables.masks,
    square_tables: tables.squares,
    has_blockers: implied.any(each => each.blocker_sets != [0]),
    players: proof_only(players),
    implied: proof_only(implied),
  }
}

// Stops at the first tier that nothing can block. Saved transform ids depend on the order within
// each.
fn tiers_at(own_turn: Player, implied: [Implied], edit tables: Tables) -> List<Tier> {
  claim lists_candidates(result, own_turn, implied)
  claim have_lanes(result, transforms_of(implied), tables.masks, tables.squares)
  claim tables.extends(old tables)

  var tiers = List<Tier>()
  by_turn = candidates_by_turn(own_turn, implied)
  for turn in 0..16 {
    // Every candidate for a lower turn is in a tier.
    invariant lists_below(tiers, turn, own_turn, implied)

    spec earlier = tiers
    spec before = tables
    if by_turn[turn].is_empty() { continue }

    candidates = by_turn[turn].sorted_by(candidate => candidate.blockers)
    lanes = lanes_of(candidates, implied, edit tables)
    tiers.push(Tier { turn, candidates, lanes })
    proof tier_is_listed(earlier, tiers, by_turn[turn], own_turn, implied)
    proof tier_has_lanes(earlier, tiers, transforms_of(implied), before, tables)
    if tiers[tiers.size - 1].is_sure() { return tiers }
  }

  tiers
}

fn Tier.is_sure(self) -> Bool { @candidates.any(candidate => candidate.blockers == 0) }

fn candidates_by_turn(own_turn: Player, implied: [Implied]) -> List<List<Candidate>> {
  claim result.size == 16
  claim every turn in 0..16 {
    every each: Candidate {
      result[turn].has(each) == each.gives(turn, own_turn, implied)
    }
  }

  var by_turn = List.filled(16, List<Candidate>())
  for id, each in implied {
    invariant every turn in 0..16 {
      every other: Candidate {
        by_turn[turn].has(other) == (other.id < id and other.gives(turn, own_turn, implied))
      }
    }

    add_candidates(edit by_turn[each.transform.apply_turn(own_turn)], id, each.blocker_sets)
  }

  by_turn
}

fn lanes_of(candidates: [Candidate], implied: [Implied], edit tables: Tables) -> Lanes {
  proved require candidates.size > 0, every each in candidates { each.id < implied.size }
  claim result.are_for(candidates, transforms_of(implied), tables.masks, tables.squares)
  claim tables.extends(old tables)

  if candidates.size <= 8 {
    return :few(few_of(candidates, tables.mask_table_at(images_of(candidates, implied))))
  }

  var blocks = List<Block>()
  for at in 0..candidates.size.ceil_div(block_size) {
    invariant blocks.size == at and tables.extends(old tables)

    members = candidates[at * block_size..min((at + 1) * block_size, candidates.size)]
    table_at = tables.square_table_at(images_of(members, implied))
    block = block_of(members, table_at, crowds_of(members, implied))
    prove block.is_for(candidates, at, transforms_of(implied), tables.squares)
    blocks.push(block)
  }

  :many(blocks)
}

// Where a transform takes each square.
type Images = [u8; 64]

// The tables so far, each in the same place as the lanes that it was built for.
type Tables {
  masks: List<MaskTable> = [],
  mask_lanes: Map<List<Images>, ()> = Map(),
  squares: List<SquareTable> = [],
  square_lanes: Map<List<Images>, ()> = Map(),
}
  claim @masks.size == @mask_lanes.size and @squares.size == @square_lanes.size
  claim every at in 0..@masks.size { is_mask_table(@masks[at], @mask_lanes.entry_list()[at].key) }
  claim every at in 0..@squares.size {
    is_square_table(@squares[at], @square_lanes.entry_list()[at].key)
  }

fn Tables.mask_table_at(edit self, lanes: List<Images>) -> Size {
  proved require lanes.size > 0,
    every images in lanes {
      every image in images { image < 64 }
    }

  claim @extends(old self) and result < @masks.size and is_mask_table(@masks[result], lanes)

  at = @mask_lanes.position_or_insert(lanes, ())
  if at == @masks.size { @masks.push(mask_table(lanes)) }
  at
}

fn Tables.square_table_at(edit self, lanes: List<Images>) -> Size {
  proved require lanes.size <= block_size
  claim @extends(old self) and result < @squares.size and is_square_table(@squares[result], lanes)

  at = @square_lanes.position_or_insert(lanes, ())
  if at == @squares.size { @squares.push(square_table(lanes)) }
  at
}

fn images_of(members: [Candidate], implied: [Implied]) -> List<Images> {
  proved require every member in members { member.id < implied.size }
  claim result.size == members.size
  claim every lane in 0..members.size {
    result[lane] == implied[members[lane].id].transform.squares.forward
  }

  members.map(member => implied[member.id].transform.squares.forward)
}

fn few_of(members: [Candidate], table_at: Size) -> Few {
  require 1 <= members.size <= 8
  claim result.used == (1 << members.size) - 1 and result.table_at == table_at
  claim every lane in 0..8 {
    member = members[min(lane, members.size - 1)]
    result.ids[lane] == member.id and result.blockers[lane] == member.blockers
  }

  var few = Few { ids: [0; 8], blockers: [0; 8], used: u8((1 << members.size) - 1), table_at }
  for lane in 0..8 {
    member = members[min(lane, members.size - 1)]
    few.ids[lane] = member.id
    few.blockers[lane] = member.blockers
  }

  few
}

fn mask_table(lanes: [Images]) -> MaskTable {
  proved require lanes.size > 0,
    every images in lanes {
      every image in images { image < 64 }
    }

  claim is_mask_table(result, lanes)

  var table: MaskTable = [[0; 16 * 8]; 16]
  for four in 0..16 { table[four] = rows_of(four, lanes) }

  table
}

fn rows_of(four: Int, lanes: [Images]) -> [u64; 16 * 8] {
  require 0 <= four < 16, lanes.size > 0
  proved require every images in lanes {
    every image in images { image < 64 }
  }

  claim are_rows(result, four, lanes)

  var rows = [u64(0); 16 * 8]
  for at in 8..16 * 8 {
    invariant every k in 0..at {
      rows[k] == moved_four(lanes[min(k % 8, lanes.size - 1)], four, k / 8)
    }

    (pieces, lane) = (at / 8, at % 8)
    images = lanes[min(lane, lanes.size - 1)]
    first = Int(images[4 * four + pieces.trailing_zeros()])
    others = pieces & (pieces - 1)
    proof first_piece_is_added(images, four, pieces)
    rows[at] = rows[8 * others + lane] | (u64(1) << first)
  }

  rows
}

fn crowds_of(members: [Candidate], implied: [Implied]) -> List<Crowd> {
  proved require every member in members { member.id < implied.size }
  claim result.size == members.size.ceil_div(64)
  claim every word in 0..result.size {
    result[word].members.size == min(64, members.size - 64 * word)
      and every lane in 0..result[word].members.size {
        result[word].members[lane] == implied[members[64 * word + lane].id].transform
      }
  }

  List.filled_by(members.size.ceil_div(64), word => {
    own = members[64 * word..min(64 * word + 64, members.size)]
    Crowd.new(own.map(member => implied[member.id].transform))
  })
}

fn block_of(members: [Candidate], table_at: Size, take crowds: List<Crowd>) -> Block {
  require members.size <= block_size
  claim result.table_at == table_at and identical(result.crowds, old crowds)
  claim every lane in 0..block_size {
    result.unused[lane] == if lane < members.size { 0 } else { ruled_out }
  }

  claim every lane in 0..members.size { result.blockers[lane] == members[lane].blockers }

  var block = Block { unused: [ruled_out; block_size], blockers: [0; block_size], table_at, crowds }
  for lane, member in members {
    block.unused[lane] = 0
    block.blockers[lane] = member.blockers
  }

  block
}

fn square_table(lanes: [Images]) -> SquareTable {
  require lanes.size <= block_size
  claim is_square_table(result, lanes)

  var table: SquareTable = [[0; block_size]; 64]
  for lane, images in lanes {
    for square, image in images { table[square][lane] = image }
  }

  table
}

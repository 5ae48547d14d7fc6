// Finds the standard form of a position, among all those that a game's symmetries connect it to.
//
// The standard one has the lowest turn, then the lowest occupancy mask, and then the lowest kind on
// the highest square where they differ. Saved keys depend on that order, so it must never change.
//
// The turn is settled first, and then a vector with a lane for each transform rules out nearly all
// of the rest. Only if several are left are they applied and compared.

import masks
import ./position { Cells, Player, Position, has_square }
import ./shape { PlayerCount }
import ./symmetry { Implied, KindSet }
import ./transform { Transform }

part proofs/tiers

pub type Search {
  // For each turn, the transforms that could win, from the lowest turn that they give.
  tiers: List<List<Tier>>,
  // Tiers that move the squares alike share these, which leaves more room in the cache.
  mask_tables: List<MaskTable>,
  square_tables: List<SquareTable>,
  has_blockers: Bool,
  pub readonly players: ProofOnly<Int>,
  pub readonly implied: ProofOnly<List<Implied>>,
}
  claim @tiers.size == @players
  claim every own_turn, tiers in @tiers {
    own_turn < 16 and lists_candidates(tiers, own_turn, @implied)
  }
  claim every tiers in @tiers {
    have_lanes(tiers, transforms_of(@implied), @mask_tables, @square_tables)
  }
  claim @has_blockers or every each in @implied { each.blocker_sets == [0] }

pub spec fn transforms_of(implied: [Implied]) -> [Transform] {
  opaque

  claim result.size == implied.size
    and every id in 0..implied.size { result[id] == implied[id].transform }

  implied.map(each => each.transform)
}

// A transform that can be used if the position has none of these kinds.
data Candidate { id: Size, blockers: KindSet }

// The candidates that give one turn. Where several give the standard position, the first is chosen.
data Tier { turn: Player, candidates: List<Candidate>, lanes: Lanes }

type Lanes = few(Few) | many(List<Block>)

// Lanes that are left over repeat the last candidate. `used` has a bit for each of the others.
data Few { ids: [Size; 8], blockers: [u64; 8], used: u8, table_at: Size }

// For each four squares, there's a row of eight lanes for each way to fill them. A lane is the mask
// that its transform makes of those pieces. The rows are flat, so finding one takes two
// instructions.
type MaskTable = [[u64; 16 * 8]; 16]

const block_size = 256
const ruled_out: u8 = 0xff

// `unused` is `ruled_out` in the lanes that are left over, and 0 in the others.
data Block { unused: [u8; block_size], blockers: [KindSet; block_size], table_at: Size }

// For each square, where each lane's transform takes it.
type SquareTable = [[u8; block_size]; 64]

// The transform that leads to the standard position, and that position's mask and turn.
pub data Standard { id: Size, occupied: u64, turn: Player }

pub fn Search.new(players: PlayerCount, implied: [Implied]) -> Search {
  claim result.players == players and result.implied == implied

  var tiers = List<List<Tier>>(), tables = Tables {}
  for own_turn in 0..players {
    invariant tiers.size == own_turn
    invariant every turn in 0..own_turn { lists_candidates(tiers[turn], turn, implied) }
    invariant every each in tiers {
      have_lanes(each, transforms_of(implied), tables.masks, tables.squares)
    }

    spec before = tables
    own = tiers_at(own_turn, implied, edit tables)
    prove every each in tiers {
      have_lanes(each, transforms_of(implied), tables.masks, tables.squares)
    } by {
      lanes_outlast_growth(each, transforms_of(implied), before, tables)
    }

    tiers.push(own)
  }

  Search {
    tiers,
    mask_tables: tables.masks,
    square_tables: tables.squares,
    has_blockers: implied.any(each => each.blocker_sets != [0]),
    players: proof_only(players),
    implied: proof_only(implied),
  }
}

// Stops at the first tier that nothing can block. Saved transform ids depend on the order within
// each.
fn tiers_at(own_turn: Player, implied: [Implied], edit tables: Tables) -> List<Tier> {
  claim lists_candidates(result, own_turn, implied)
  claim have_lanes(result, transforms_of(implied), tables.masks, tables.squares)
  claim tables.extends(old tables)

  var tiers = List<Tier>()
  by_turn = candidates_by_turn(own_turn, implied)
  proof no_tiers_yet(own_turn, implied, tables)
  for turn in 0..16 {
    invariant lists_below(tiers, turn, own_turn, implied)
    invariant have_lanes(tiers, transforms_of(implied), tables.masks, tables.squares)
    invariant tables.extends(old tables)

    spec earlier = tiers
    spec before = tables
    if by_turn[turn].is_empty() {
      proof turn_is_skipped(tiers, turn, own_turn, implied)
      continue
    }

    candidates = by_turn[turn].sorted_by(candidate => candidate.blockers)
    lanes = lanes_of(candidates, implied, edit tables)
    tiers.push(Tier { turn, candidates, lanes })
    proof tier_is_listed(earlier, tiers, by_turn[turn], own_turn, implied)
    proof tier_has_lanes(earlier, tiers, transforms_of(implied), before, tables)
    if tiers[tiers.size - 1].is_sure() { return tiers }
  }

  proof all_are_listed(tiers, own_turn, implied)
  tiers
}

fn Tier.is_sure(self) -> Bool { @candidates.any(candidate => candidate.blockers == 0) }

fn candidates_by_turn(own_turn: Player, implied: [Implied]) -> List<List<Candidate>> {
  claim result.size == 16
  claim every turn in 0..16 {
    every each: Candidate {
      result[turn].has(each) == each.gives(turn, own_turn, implied)
    }
  }

  var by_turn = List.filled(16, List<Candidate>())
  for id, each in implied {
    invariant by_turn.size == 16
    invariant every turn in 0..16 {
      every other: Candidate {
        by_turn[turn].has(other) == (other.id < id and other.gives(turn, own_turn, implied))
      }
    }

    add_candidates(edit by_turn[each.transform.apply_turn(own_turn)], id, each.blocker_sets)
  }

  by_turn
}

fn add_candidates(edit candidates: List<Candidate>, id: Size, blocker_sets: [KindSet]) {
  claim every each: Candidate {
    candidates.has(each)
      == ((old candidates).has(each) or (each.id == id and blocker_sets.has(each.blockers)))
  }

  for blockers in blocker_sets { candidates.push(Candidate { id, blockers }) }
}

fn lanes_of(candidates: [Candidate], implied: [Implied], edit tables: Tables) -> Lanes {
  proved require candidates.size > 0, every each in candidates { each.id < implied.size }
  claim result.are_for(candidates, transforms_of(implied), tables.masks, tables.squares)
  claim tables.extends(old tables)

  if candidates.size <= 8 {
    return :few(few_of(candidates, tables.mask_table_at(images_of(candidates, implied))))
  }

  var blocks = List<Block>()
  for at in 0..candidates.size.ceil_div(block_size) {
    invariant blocks.size == at and tables.extends(old tables)
    invariant every k in 0..at {
      blocks[k].is_for(candidates, k, transforms_of(implied), tables.squares)
    }

    spec before = tables
    members = candidates[at * block_size..min((at + 1) * block_size, candidates.size)]
    block = block_of(members, tables.square_table_at(images_of(members, implied)))
    prove every k in 0..at {
      blocks[k].is_for(candidates, k, transforms_of(implied), tables.squares)
    } by {
      block_outlasts_growth(
        blocks[k],
        candidates,
        k,
        transforms_of(implied),
        before.squares,
        tables.squares,
      )
    }

    prove block.is_for(candidates, at, transforms_of(implied), tables.squares) by {
      unfold block.is_for(candidates, at, transforms_of(implied), tables.squares)
    }

    blocks.push(block)
  }

  :many(blocks)
}

// Where a transform takes each square.
type Images = [u8; 64]

// The tables so far, each in the same place as the lanes that it was built for.
type Tables {
  masks: List<MaskTable> = [],
  mask_lanes: Map<List<Images>, ()> = Map(),
  squares: List<SquareTable> = [],
  square_lanes: Map<List<Images>, ()> = Map(),
}
  claim @masks.size == @mask_lanes.size and @squares.size == @square_lanes.size
  claim every at in 0..@masks.size { is_mask_table(@masks[at], @mask_lanes.key_at(at)) }
  claim every at in 0..@squares.size { is_square_table(@squares[at], @square_lanes.key_at(at)) }

fn Tables.mask_table_at(edit self, lanes: List<Images>) -> Size {
  proved require lanes.size > 0,
    every images in lanes {
      every image in images { image < 64 }
    }

  claim @extends(old self) and result < @masks.size and is_mask_table(@masks[result], lanes)

  at = @mask_lanes.position_or_insert(lanes, ())
  if at == @masks.size { @masks.push(mask_table(lanes)) }
  at
}

fn Tables.square_table_at(edit self, lanes: List<Images>) -> Size {
  proved require lanes.size <= block_size
  claim @extends(old self) and result < @squares.size and is_square_table(@squares[result], lanes)

  at = @square_lanes.position_or_insert(lanes, ())
  if at == @squares.size { @squares.push(square_table(lanes)) }
  at
}

fn images_of(members: [Candidate], implied: [Implied]) -> List<Images> {
  proved require every member in members { member.id < implied.size }
  claim result.size == members.size
  claim every lane in 0..members.size {
    result[lane] == implied[members[lane].id].transform.squares.forward
  }

  members.map(member => implied[member.id].transform.squares.forward)
}

fn few_of(members: [Candidate], table_at: Size) -> Few {
  require 1 <= members.size <= 8
  claim result.used == (1 << members.size) - 1 and result.table_at == table_at
  claim every lane in 0..8 {
    member = members[min(lane, members.size - 1)]
    result.ids[lane] == member.id and result.blockers[lane] == member.blockers
  }

  var few = Few { ids: [0; 8], blockers: [0; 8], used: u8((1 << members.size) - 1), table_at }
  for lane in 0..8 {
    member = members[min(lane, members.size - 1)]
    few.ids[lane] = member.id
    few.blockers[lane] = member.blockers
  }

  few
}

fn mask_table(lanes: [Images]) -> MaskTable {
  proved require lanes.size > 0,
    every images in lanes {
      every image in images { image < 64 }
    }

  claim is_mask_table(result, lanes)

  var table: MaskTable = [[0; 16 * 8]; 16]
  for four in 0..16 {
    invariant every done in 0..four { are_rows(table[done], done, lanes) }

    table[four] = rows_of(four, lanes)
  }

  table
}

fn rows_of(four: Int, lanes: [Images]) -> [u64; 16 * 8] {
  require 0 <= four < 16, lanes.size > 0
  proved require every images in lanes {
    every image in images { image < 64 }
  }

  claim are_rows(result, four, lanes)

  var rows = [u64(0); 16 * 8]
  for at in 8..16 * 8 {
    invariant every k in 0..at {
      rows[k] == moved_four(lanes[min(k % 8, lanes.size - 1)], four, k / 8)
    }

    (pieces, lane) = (at / 8, at % 8)
    images = lanes[min(lane, lanes.size - 1)]
    first = Int(images[4 * four + pieces.trailing_zeros()])
    others = pieces & (pieces - 1)
    proof first_piece_is_added(images, four, pieces)
    rows[at] = rows[8 * others + lane] | (u64(1) << first)
  }

  rows
}

fn block_of(members: [Candidate], table_at: Size) -> Block {
  require members.size <= block_size
  claim result.table_at == table_at
  claim every lane in 0..block_size {
    result.unused[lane] == if lane < members.size { 0 } else { ruled_out }
  }

  claim every lane in 0..members.size { result.blockers[lane] == members[lane].blockers }

  var block = Block { unused: [ruled_out; block_size], blockers: [0; block_size], table_at }
  for lane, member in members {
    block.unused[lane] = 0
    block.blockers[lane] = member.blockers
  }

  block
}

fn square_table(lanes: [Images]) -> SquareTable {
  require lanes.size <= block_size
  claim is_square_table(result, lanes)

  var table: SquareTable = [[0; block_size]; 64]
  for lane, images in lanes {
    invariant every done in 0..lane {
      every square in 0..64 { table[square][done] == lanes[done][square] }
    }

    for square, image in images {
      invariant every done in 0..lane {
        every k in 0..64 { table[k][done] == lanes[done][k] }
      }

      invariant every k in 0..square { table[k][lane] == images[k] }

      table[square][lane] = image
    }
  }

  table
}

// The position has to fit the board.
pub inline fn Search.standard(self, transforms: [Transform], position: Position) -> Standard {
  present = if @has_blockers { position.kinds_present() } else { 0 }
  tiers = @tiers[position.turn]
  tier = tiers[if tiers.size == 1 { 0 } else { first_open(tiers, present) }]
  match tier.lanes {
    :few(few) => @among_few(tier, few, transforms, position, present)
    :many(blocks) => @among_many(tier, blocks, transforms, position, present)
  }
}

fn first_open(tiers: [Tier], present: KindSet) -> Size {
  tiers.find_where(tier => tier.candidates.any(candidate => candidate.blockers & present == 0))
    else panic("nothing blocks the last tier")
}

// Works out every candidate's mask. One that's blocked gets all ones, so at best it ties.
inline fn Search.among_few(
  self,
  tier: Tier,
  few: Few,
  transforms: [Transform],
  position: Position,
  present: KindSet,
) -> Standard {
  var moved = moved_masks(@mask_tables[few.table_at], position.occupied), winners: u8 = 0
  for k in 0..8 {
    moved[k] = if few.blockers[k] & u64(present) == 0 { moved[k] } else { u64.max_value() }
  }

  lowest = lowest_of(moved)
  for k in 0..8 {
    winners |= if moved[k] == lowest[k] { u8(1) << k } else { 0 }
  }

  winners &= few.used
  if winners.count_ones() != 1 {
    return break_tie(tier, winners, transforms, position, present)
  }

  Standard { id: few.ids[winners.trailing_zeros()], occupied: lowest[0], turn: tier.turn }
}

inline fn moved_masks(table: MaskTable, occupied: u64) -> [u64; 8] {
  var moved = [u64(0); 8]
  for four in 0..16 {
    // This is eight times the four squares' bits.
    row = Int(occupied.rotate_right((4 * four + 61) % 64) & 0x78)
    for k in 0..8 { moved[k] |= table[four][row + k] }
  }

  moved
}

// Returns the lowest lane in every lane, which saves a trip out of the vector and back.
inline fn lowest_of(row: [u64; 8]) -> [u64; 8] {
  var halves = [u64(0); 8], quarters = [u64(0); 8], lowest = [u64(0); 8]
  for k in 0..8 { halves[k] = min(row[k], row[k ^ 4]) }
  for k in 0..8 { quarters[k] = min(halves[k], halves[k ^ 2]) }
  for k in 0..8 { lowest[k] = min(quarters[k], quarters[k ^ 1]) }
  lowest
}

simd fn break_tie(
  tier: Tier,
  lanes: u8,
  transforms: [Transform],
  position: Position,
  present: KindSet,
) -> Standard {
  cells = position.cells()
  var best = Best {}, left = u64(lanes)
  while left != 0 {
    candidate = tier.candidates[masks.first_set_bit(left)]
    if candidate.blockers & present == 0 {
      best.offer(candidate.id, transforms[candidate.id], cells)
    }

    left = masks.clear_first_set_bit(left)
  }

  Standard { id: best.id, occupied: best.occupied, turn: tier.turn }
}

// The lowest mask has its highest piece on the lowest square, and few transforms do as well.
simd fn Search.among_many(
  self,
  tier: Tier,
  blocks: [Block],
  transforms: [Transform],
  position: Position,
  present: KindSet,
) -> Standard {
  cells = position.cells()
  var best = Best {}, best_top: u8 = 63
  for at, block in blocks {
    tops = @top_squares(block, position.occupied, present)
    var lowest = [u8(0); 64], top = ruled_out
    for k in 0..64 {
      lowest[k] = min(min(tops[0][k], tops[1][k]), min(tops[2][k], tops[3][k]))
    }

    for k in 0..64 { top = min(top, lowest[k]) }
    if top > best_top { continue }
    best_top = top

    // Only the words that have a lane left are visited, since testing each can't be predicted.
    var lanes = [u64(0); 4], words: u64 = 0
    for word in 0..4 {
      found = masks.bitmask_x64(k => tops[word][k] == top)
      lanes[word] = found
      words |= u64(found != 0) << word
    }

    while words != 0 {
      word = masks.first_set_bit(words)
      var left = lanes[word]
      while left != 0 {
        id = tier.candidates[at * block_size + 64 * word + masks.first_set_bit(left)].id
        best.offer(id, transforms[id], cells)
        left = masks.clear_first_set_bit(left)
      }

      words = masks.clear_first_set_bit(words)
    }
  }

  Standard { id: best.id, occupied: best.occupied, turn: tier.turn }
}

// Returns the highest square that each lane's transform puts a piece on, or `ruled_out`.
inline fn Search.top_squares(self, block: Block, occupied: u64, present: KindSet) -> [[u8; 64]; 4] {
  var tops = [[u8(0); 64]; 4]
  for word in 0..4 {
    for k in 0..64 { tops[word][k] = block.unused[64 * word + k] }
  }

  if present != 0 {
    for word in 0..4 {
      for k in 0..64 {
        tops[word][k] |= if block.blockers[64 * word + k] & present != 0 { ruled_out } else { 0 }
      }
    }
  }

  table = @square_tables[block.table_at]
  var left = occupied
  while left != 0 {
    images = table[masks.first_set_bit(left)]
    for word in 0..4 {
      for k in 0..64 { tops[word][k] = max(tops[word][k], images[64 * word + k]) }
    }

    left = masks.clear_first_set_bit(left)
  }

  tops
}

// The lowest position so far. Any real one is lower than the defaults.
data Best {
  id: Size = 0,
  occupied: u64 = u64.max_value(),
  kinds: Cells = [0xff; 64],
  offers: Size = 0,
}

inline fn Best.offer(edit self, id: Size, transform: Transform, cells: Cells) {
  (occupied, kinds) = transform.moved(cells)

  // The highest square that differs has the highest bit in either mask, so it decides.
  lower = occupied & masks.bitmask_x64(k => kinds[k] < @kinds[k])
  higher = occupied & masks.bitmask_x64(k => kinds[k] > @kinds[k])
  wins = (occupied < @occupied) | ((occupied == @occupied) & (lower > higher))

  // The first few winners can't be predicted, so they're chosen without a branch. Later ones are
  // rare, and a branch lets the next offer start without waiting for this one.
  @offers += 1
  if @offers > 8 and not wins { return }
  everywhere = 0 -% u64(wins)
  for k in 0..64 {
    @kinds[k] = if has_square(everywhere, k) { kinds[k] } else { @kinds[k] }
  }

  @id = if wins { id } else { @id }
  @occupied = min(@occupied, occupied)
}

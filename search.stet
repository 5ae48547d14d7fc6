// Finds the standard form of a position, among all those that a game's symmetries connect it to.
//
// The standard one has the lowest turn, then the lowest occupancy mask, and then the lowest kind on
// the highest square where they differ. Saved keys depend on that order, so it must never change.
//
// The turn is settled first, and then a vector with a lane for each transform rules out nearly all
// of the rest. If a few are left, they're applied and compared, and a Crowd narrows down any more.

import masks
import ./position {
  Cells, Player, Position, Square, has_square, occupancy, piece_bit, same_bits,
  same_pieces_are_equal, width_is_past_top_bit,
}
import ./route { Candidate, Implied, KindSet, add_candidates, is_clear }
import ./shape { PlayerCount }
import ./transform { Transform, shortcuts_agree, shuffle }

part crowd, scan, stabilizer, tiers, proofs/crowd, proofs/search, proofs/tiers

// That order, for claims. It's true of equal positions too.
pub spec fn comes_first(a: Position, b: Position) -> Bool {
  a.turn < b.turn or (a.turn == b.turn and pieces_come_first(a, b))
}

spec fn pieces_come_first(a: Position, b: Position) -> Bool {
  a.occupied < b.occupied or (a.occupied == b.occupied and digits(a, 0) <= digits(b, 0))
}

// The kinds from this square up, as a number in base 16 whose first digit is the highest square's.
spec fn digits(position: Position, square: Int) -> Int {
  opaque

  require 0 <= square <= 64
  decreases 64 - square

  if square == 64 { 0 } else { 16 * digits(position, square + 1) + position.kind_at(square) }
}

pub type Search {
  // For each turn, the transforms that could win, from the lowest turn that they give.
  tiers: List<List<Tier>>,
  // Tiers that move the squares alike share these, which leaves more room in the cache.
  mask_tables: List<MaskTable>,
  square_tables: List<SquareTable>,
  has_blockers: Bool,
  pub readonly players: ProofOnly<Int>,
  pub readonly implied: ProofOnly<List<Implied>>,
}
  claim @tiers.size == @players
  claim every own_turn, tiers in @tiers {
    own_turn < 16 and lists_candidates(tiers, own_turn, @implied)
  }
  claim every tiers in @tiers {
    have_lanes(tiers, transforms_of(@implied), @mask_tables, @square_tables)
  }
  claim @has_blockers or every each in @implied { each.blocker_sets == [0] }

pub spec fn transforms_of(implied: [Implied]) -> [Transform] {
  opaque

  claim result.size == implied.size
    and every id in 0..implied.size { result[id] == implied[id].transform }

  implied.map(each => each.transform)
}

// The candidates that give one turn. Where several give the standard position, the first is chosen.
data Tier { turn: Player, candidates: List<Candidate>, lanes: Lanes }

type Lanes = few(Few) | many(List<Block>)

// Lanes that are left over repeat the last candidate. `used` has a bit for each of the others.
data Few { ids: [Size; 8], blockers: [u64; 8], used: u8, table_at: Size }

// For each four squares, there's a row of eight lanes for each way to fill them. A lane is the mask
// that its transform makes of those pieces. The rows are flat, so finding one takes two
// instructions.
type MaskTable = [[u64; 16 * 8]; 16]

const block_size = 256
const ruled_out: u8 = 0xff

// `unused` is `ruled_out` in the lanes that are left over, and 0 in the others. Each 64 lanes that
// are in use have a Crowd.
data Block {
  unused: [u8; block_size],
  blockers: [KindSet; block_size],
  table_at: Size,
  crowds: List<Crowd>,
}

// For each square, where each lane's transform takes it.
type SquareTable = [[u8; block_size]; 64]

// The transform that leads to the standard position, and that position's mask and turn.
pub data Standard { id: Size, occupied: u64, turn: Player }

// Its transform is allowed on the position, and gives its mask and turn. No other that's allowed
// gives an earlier position.
pub spec fn Standard.is_lowest(self, implied: [Implied], position: Position) -> Bool {
  if @id >= implied.size { return false }
  chosen = implied[@id].transform.apply(position)
  implied[@id].is_allowed(position)
    and @occupied == chosen.occupied
    and @turn == chosen.turn
    and every each in implied {
      if each.is_allowed(position) { comes_first(chosen, each.transform.apply(position)) }
    }
}

internal inline fn Search.standard(self, transforms: [Transform], position: Position) -> Standard {
  proved require transforms == transforms_of(@implied), position.turn < @players
  proved require any each in @implied { each.is_allowed(position) }
  claim result.is_lowest(@implied, position)

  present = if @has_blockers { position.kinds_present() } else { 0 }
  tiers = @tiers[position.turn]
  proof some_tier_is_open(tiers, @implied, position, present)
  at = if tiers.size == 1 { 0 } else { first_open(tiers, present) }
  tier = tiers[at]
  prove tier.lanes.are_for(tier.candidates, transforms, @mask_tables, @square_tables)

  standard = match tier.lanes {
    :few(few) => @among_few(tier, few, transforms, position, present)
    :many(blocks) => @among_many(tier, blocks, transforms, position, present)
  }

  proof first_open_tier_wins(standard, tiers, at, @implied, position, present)
  standard
}

fn first_open(tiers: [Tier], present: KindSet) -> Size {
  proved require any tier in tiers { tier.is_open(present) }
  claim result < tiers.size and tiers[result].is_open(present)
  claim every at in 0..result { not tiers[at].is_open(present) }

  tiers.find_where(tier => tier.is_open(present)) else panic("nothing blocks the last tier")
}

inline fn Tier.is_open(self, present: KindSet) -> Bool {
  @candidates.any(candidate => candidate.blockers & present == 0)
}

// Works out every candidate's mask. One that's blocked gets all ones, so at best it ties.
inline fn Search.among_few(
  self,
  tier: Tier,
  few: Few,
  transforms: [Transform],
  position: Position,
  present: KindSet,
) -> Standard {
  proved require tier.is_within(transforms),
    few.is_for(tier.candidates, transforms, @mask_tables),
    tier.is_open(present)
  claim tier.picks(result, transforms, position, present)

  var moved = moved_masks(@mask_tables[few.table_at], position.occupied), winners: u8 = 0
  proof lanes_have_masks(moved, @mask_tables[few.table_at], tier.candidates, transforms, position)
  spec own = moved
  for k in 0..8 {
    moved[k] = if few.blockers[k] & u64(present) == 0 { moved[k] } else { u64.max_value() }
  }

  lowest = lowest_of(moved)
  for k in 0..8 {
    winners |= if moved[k] == lowest[k] { u8(1) << k } else { 0 }
  }

  prove every k in 0..8 { has_bit(winners, k) == (moved[k] == lowest[k]) }
  spec tied = winners
  winners &= few.used
  proof winners_are_lowest(tier, few, own, moved, lowest[0], tied, transforms, position, present)
  if winners.count_ones() != 1 {
    return break_tie(tier, winners, transforms, position, present)
  }

  proof lone_winner(tier, winners, transforms, position, present)
  Standard { id: few.ids[winners.trailing_zeros()], occupied: lowest[0], turn: tier.turn }
}

inline fn moved_masks(table: MaskTable, occupied: u64) -> [u64; 8] {
  claim every k in 0..8 { result[k] == lane_mask(table, k, occupied, 16) }

  var moved = [u64(0); 8]
  for four in 0..16 {
    invariant every k in 0..8 { moved[k] == lane_mask(table, k, occupied, four) }

    // This is eight times the four squares' bits.
    row = Int(occupied.rotate_right((4 * four + 61) % 64) & 0x78)
    prove row == 8 * pieces_on(occupied, four)
    for k in 0..8 { moved[k] |= table[four][row + k] }
  }

  moved
}

// Returns the lowest lane in every lane, which saves a trip out of the vector and back.
inline fn lowest_of(row: [u64; 8]) -> [u64; 8] {
  claim every k in 0..8 { result[k] == result[0] and result[0] <= row[k] }
  claim any k in 0..8 { result[0] == row[k] }

  var halves = [u64(0); 8], quarters = [u64(0); 8], lowest = [u64(0); 8]
  for k in 0..8 { halves[k] = min(row[k], row[k ^ 4]) }
  for k in 0..8 { quarters[k] = min(halves[k], halves[k ^ 2]) }
  for k in 0..8 { lowest[k] = min(quarters[k], quarters[k ^ 1]) }
  lowest
}

simd fn break_tie(
  tier: Tier,
  lanes: u8,
  transforms: [Transform],
  position: Position,
  present: KindSet,
) -> Standard {
  proved require tier.is_within(transforms),
    tier.has_winner_in(lanes, transforms, position, present)
  claim tier.picks(result, transforms, position, present)

  cells = position.cells()
  var best = Best {}, left = u64(lanes)
  spec var from = 0
  while left != 0 {
    invariant every k in 0..64 { has_bit(left, k) == (k >= from and has_bit(lanes, k)) }
    invariant every k in 0..min(from, tier.candidates.size) {
      if has_bit(lanes, k) {
        best.beats(tier.candidates[k], transforms, position, present)
      }
    }

    spec before = best
    candidate = tier.candidates[masks.first_set_bit(left)]
    if candidate.blockers & present == 0 {
      best.offer(candidate.id, transforms[candidate.id], cells, proof_only(position))
      proof offer_is_kept(before, best, candidate, tier, transforms, position, present)
    }

    spec from = masks.first_set_bit(left) + 1
    left = masks.clear_first_set_bit(left)
  }

  proof tie_is_broken(best, tier, lanes, transforms, position, present)
  Standard { id: best.id, occupied: best.occupied, turn: tier.turn }
}

// The lowest mask has its highest piece on the lowest square, and few transforms do as well.
simd fn Search.among_many(
  self,
  tier: Tier,
  blocks: [Block],
  transforms: [Transform],
  position: Position,
  present: KindSet,
) -> Standard {
  proved require tier.is_within(transforms),
    tier.is_open(present),
    tier.candidates.size <= blocks.size * block_size
  proved require every at in 0..blocks.size {
    blocks[at].is_for(tier.candidates, at, transforms, @square_tables)
  }

  claim tier.picks(result, transforms, position, present)

  cells = position.cells()
  var best = Best {}, best_top: u8 = 63
  for at, block in blocks {
    // The best so far is an open candidate's, and no earlier block has a lower one.
    invariant best.offers <= at * block_size and best.is_from(tier, transforms, position, present)
    invariant every k in 0..min(at * block_size, tier.candidates.size) {
      best.beats(tier.candidates[k], transforms, position, present)
    }

    invariant best_top == if best.offers == 0 { 63 } else { top_of(best.occupied) }

    scan = @scan(tier, at, block, transforms, position, present)
    top = lowest_top(scan.tops)
    spec before = best
    if top > best_top {
      proof block_is_beaten(best, scan)
      continue
    }

    best_top = top
    best.offer_ties(scan, top, cells)
    proof block_is_offered(before, best, scan, top)
  }

  Standard { id: best.id, occupied: best.occupied, turn: tier.turn }
}

// The lowest position so far. Any real one is lower than the defaults.
type Best {
  id: Size = 0,
  occupied: u64 = u64.max_value(),
  kinds: Cells = [0xff; 64],
  offers: Size = 0,
  position: ProofOnly<Position> = proof_only(Position.new()),
}
  claim if @offers == 0 {
    @occupied == u64.max_value() and every k in 0..64 { @kinds[k] == 0xff }
  } else {
    shows(@occupied, @kinds, @position)
  }

// Offers the lanes that tie on this top square, in order, so the first of any equals wins.
inline fn Best.offer_ties(edit self, scan: Scan, top: u8, cells: Cells) {
  proved require cells == scan.position.cells(), top < 64
  proved require @offers <= scan.at * block_size, @is_for(scan)
  claim @offers <= (scan.at + 1) * block_size and @has_tried(old self, scan, top, 4)

  var (lanes, words) = scan.ties(top)
  spec var done = 0
  while words != 0 {
    invariant 0 <= done <= 4 and @offers <= scan.at * block_size + 64 * done
    invariant every k in 0..64 { has_bit(words, k) == (done <= k < 4 and lanes[k] != 0) }

    // Each word below `done` has been tried.
    invariant @has_tried(old self, scan, top, done)

    word = masks.first_set_bit(words)
    contenders = scan.contenders(word, lanes[word], top, cells)
    spec before = self
    @offer_lanes(scan, word, contenders, proof_only(top), cells)
    proof word_is_tried(old self, before, self, scan, top, done, word, contenders)
    spec done = word + 1
    words = masks.clear_first_set_bit(words)
  }
}

// Offers each of these lanes of one word, which all give `top`.
inline fn Best.offer_lanes(
  edit self,
  scan: Scan,
  word: Word,
  lanes: u64,
  top: ProofOnly<u8>,
  cells: Cells,
) {
  proved require cells == scan.position.cells(), top < 64, scan.give_top(word, lanes, top)
  proved require @offers <= scan.number(word, 0), @is_for(scan)
  claim @offers <= scan.number(word, 64) and @follows(old self, scan, top)
  claim every k in 0..64 {
    if has_bit(lanes, k) { @beats_lane(scan, word, k) }
  }

  var left = lanes
  spec var from = 0
  while left != 0 {
    // Each of the lanes below `from` has been offered.
    invariant 0 <= from <= 64 and @offers <= scan.number(word, from)
    invariant every k in 0..64 { has_bit(left, k) == (k >= from and has_bit(lanes, k)) }
    invariant @follows(old self, scan, top) and every k in 0..from {
      if has_bit(lanes, k) { @beats_lane(scan, word, k) }
    }

    lane = masks.first_set_bit(left)
    id = scan.id_of(word, lane)
    spec before = self
    @offer(id, scan.transforms[id], cells, scan.position)
    proof lane_is_tried(old self, before, self, scan, top, word, lane)
    spec from = lane + 1
    left = masks.clear_first_set_bit(left)
  }
}

inline fn Best.offer(
  edit self,
  id: Size,
  transform: Transform,
  cells: Cells,
  position: ProofOnly<Position>,
) {
  proved require cells == position.cells(), @offers < 1 << 56
  claim @took(old self, id, transform.apply(position))

  (occupied, kinds) = transform.moved(cells)

  // The highest square that differs has the highest bit in either mask, so it decides.
  lower = occupied & masks.bitmask_x64(k => kinds[k] < @kinds[k])
  higher = occupied & masks.bitmask_x64(k => kinds[k] > @kinds[k])
  wins = (occupied < @occupied) | ((occupied == @occupied) & (lower > higher))
  spec offered = transform.apply(position)
  proof shortcuts_agree(transform, position)
  proof masks_compare(self, offered, kinds, lower, higher)

  // The first few winners can't be predicted, so they're chosen without a branch. Later ones are
  // rare, and a branch lets the next offer start without waiting for this one.
  @offers += 1
  if @offers > 8 and not wins { return }
  everywhere = 0 -% u64(wins)
  for k in 0..64 {
    @kinds[k] = if has_square(everywhere, k) { kinds[k] } else { @kinds[k] }
  }

  @id = if wins { id } else { @id }
  @occupied = min(@occupied, occupied)
  @position = proof_only(if wins { offered } else { @position })
}

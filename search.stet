// Finds the standard form of a position, among all those that a game's symmetries connect it to.
//
// The standard one has the lowest turn, then the lowest occupancy mask, and then the lowest kind on
// the highest square where they differ. Saved keys depend on that order, so it must never change.
//
// The turn is settled first, and then a vector with a lane for each transform rules out nearly all
// of the rest. If a few are left, they're applied and compared, and a Crowd narrows down any more.

import masks
import ./position {
  Cells, Player, Position, Square, has_square, occupancy, piece_bit, same_bits,
  same_pieces_are_equal, width_is_past_top_bit,
}
import ./route { Candidate, Implied, KindSet, add_candidates, is_clear }
import ./shape { PlayerCount }
import ./transform { Transform, shortcuts_agree, shuffle }

part crowd, stabilizer, tiers, proofs/crowd, proofs/search, proofs/tiers

// That order, for claims. It's true of equal positions too.
pub spec fn comes_first(a: Position, b: Position) -> Bool {
  a.turn < b.turn or (a.turn == b.turn and pieces_come_first(a, b))
}

spec fn pieces_come_first(a: Position, b: Position) -> Bool {
  a.occupied < b.occupied or (a.occupied == b.occupied and digits(a, 0) <= digits(b, 0))
}

// The kinds from this square up, as a number in base 16 whose first digit is the highest square's.
spec fn digits(position: Position, square: Int) -> Int {
  opaque

  require 0 <= square <= 64
  decreases 64 - square

  if square == 64 { 0 } else { 16 * digits(position, square + 1) + position.kind_at(square) }
}

pub type Search {
  // For each turn, the transforms that could win, from the lowest turn that they give.
  tiers: List<List<Tier>>,
  // Tiers that move the squares alike share these, which leaves more room in the cache.
  mask_tables: List<MaskTable>,
  square_tables: List<SquareTable>,
  has_blockers: Bool,
  pub readonly players: ProofOnly<Int>,
  pub readonly implied: ProofOnly<List<Implied>>,
}
  claim @tiers.size == @players
  claim every own_turn, tiers in @tiers {
    own_turn < 16 and lists_candidates(tiers, own_turn, @implied)
  }
  claim every tiers in @tiers {
    have_lanes(tiers, transforms_of(@implied), @mask_tables, @square_tables)
  }
  claim @has_blockers or every each in @implied { each.blocker_sets == [0] }

pub spec fn transforms_of(implied: [Implied]) -> [Transform] {
  opaque

  claim result.size == implied.size
    and every id in 0..implied.size { result[id] == implied[id].transform }

  implied.map(each => each.transform)
}

// The candidates that give one turn. Where several give the standard position, the first is chosen.
data Tier { turn: Player, candidates: List<Candidate>, lanes: Lanes }

type Lanes = few(Few) | many(List<Block>)

// Lanes that are left over repeat the last candidate. `used` has a bit for each of the others.
data Few { ids: [Size; 8], blockers: [u64; 8], used: u8, table_at: Size }

// For each four squares, there's a row of eight lanes for each way to fill them. A lane is the mask
// that its transform makes of those pieces. The rows are flat, so finding one takes two
// instructions.
type MaskTable = [[u64; 16 * 8]; 16]

const block_size = 256
const ruled_out: u8 = 0xff

// `unused` is `ruled_out` in the lanes that are left over, and 0 in the others. Each 64 lanes that
// are in use have a Crowd.
data Block {
  unused: [u8; block_size],
  blockers: [KindSet; block_size],
  table_at: Size,
  crowds: List<Crowd>,
}

// For each square, where each lane's transform takes it.
type SquareTable = [[u8; block_size]; 64]

// The transform that leads to the standard position, and that position's mask and turn.
pub data Standard { id: Size, occupied: u64, turn: Player }

// Its transform is allowed on the position, and gives its mask and turn. No other that's allowed
// gives an earlier position.
pub spec fn Standard.is_lowest(self, implied: [Implied], position: Position) -> Bool {
  if @id >= implied.size { return false }
  chosen = implied[@id].transform.apply(position)
  implied[@id].is_allowed(position)
    and @occupied == chosen.occupied
    and @turn == chosen.turn
    and every each in implied {
      if each.is_allowed(position) { comes_first(chosen, each.transform.apply(position)) }
    }
}

internal inline fn Search.standard(self, transforms: [Transform], position: Position) -> Standard {
  proved require transforms == transforms_of(@implied), position.turn < @players
  proved require any each in @implied { each.is_allowed(position) }
  claim result.is_lowest(@implied, position)

  present = if @has_blockers { position.kinds_present() } else { 0 }
  tiers = @tiers[position.turn]
  proof some_tier_is_open(tiers, @implied, position, present)
  at = if tiers.size == 1 { 0 } else { first_open(tiers, present) }
  tier = tiers[at]
  prove tier.lanes.are_for(tier.candidates, transforms, @mask_tables, @square_tables)

  standard = match tier.lanes {
    :few(few) => @among_few(tier, few, transforms, position, present)
    :many(blocks) => @among_many(tier, blocks, transforms, position, present)
  }

  proof first_open_tier_wins(standard, tiers, at, @implied, position, present)
  standard
}

fn first_open(tiers: [Tier], present: KindSet) -> Size {
  proved require any tier in tiers { tier.is_open(present) }
  claim result < tiers.size and tiers[result].is_open(present)
  claim every at in 0..result { not tiers[at].is_open(present) }

  tiers.find_where(tier => tier.is_open(present)) else panic("nothing blocks the last tier")
}

inline fn Tier.is_open(self, present: KindSet) -> Bool {
  @candidates.any(candidate => candidate.blockers & present == 0)
}

// Works out every candidate's mask. One that's blocked gets all ones, so at best it ties.
inline fn Search.among_few(
  self,
  tier: Tier,
  few: Few,
  transforms: [Transform],
  position: Position,
  present: KindSet,
) -> Standard {
  proved require tier.is_within(transforms),
    few.is_for(tier.candidates, transforms, @mask_tables),
    tier.is_open(present)
  claim tier.picks(result, transforms, position, present)

  var moved = moved_masks(@mask_tables[few.table_at], position.occupied), winners: u8 = 0
  proof lanes_have_masks(moved, @mask_tables[few.table_at], tier.candidates, transforms, position)
  spec own = moved
  for k in 0..8 {
    moved[k] = if few.blockers[k] & u64(present) == 0 { moved[k] } else { u64.max_value() }
  }

  lowest = lowest_of(moved)
  for k in 0..8 {
    winners |= if moved[k] == lowest[k] { u8(1) << k } else { 0 }
  }

  prove every k in 0..8 { has_bit(winners, k) == (moved[k] == lowest[k]) }
  spec tied = winners
  winners &= few.used
  proof winners_are_lowest(tier, few, own, moved, lowest[0], tied, transforms, position, present)
  if winners.count_ones() != 1 {
    return break_tie(tier, winners, transforms, position, present)
  }

  proof lone_winner(tier, winners, transforms, position, present)
  Standard { id: few.ids[winners.trailing_zeros()], occupied: lowest[0], turn: tier.turn }
}

inline fn moved_masks(table: MaskTable, occupied: u64) -> [u64; 8] {
  claim every k in 0..8 { result[k] == lane_mask(table, k, occupied, 16) }

  var moved = [u64(0); 8]
  for four in 0..16 {
    invariant every k in 0..8 { moved[k] == lane_mask(table, k, occupied, four) }

    // This is eight times the four squares' bits.
    row = Int(occupied.rotate_right((4 * four + 61) % 64) & 0x78)
    prove row == 8 * pieces_on(occupied, four)
    for k in 0..8 { moved[k] |= table[four][row + k] }
  }

  moved
}

// Returns the lowest lane in every lane, which saves a trip out of the vector and back.
inline fn lowest_of(row: [u64; 8]) -> [u64; 8] {
  claim every k in 0..8 { result[k] == result[0] and result[0] <= row[k] }
  claim any k in 0..8 { result[0] == row[k] }

  var halves = [u64(0); 8], quarters = [u64(0); 8], lowest = [u64(0); 8]
  for k in 0..8 { halves[k] = min(row[k], row[k ^ 4]) }
  for k in 0..8 { quarters[k] = min(halves[k], halves[k ^ 2]) }
  for k in 0..8 { lowest[k] = min(quarters[k], quarters[k ^ 1]) }
  lowest
}

simd fn break_tie(
  tier: Tier,
  lanes: u8,
  transforms: [Transform],
  position: Position,
  present: KindSet,
) -> Standard {
  proved require tier.is_within(transforms),
    tier.has_winner_in(lanes, transforms, position, present)
  claim tier.picks(result, transforms, position, present)

  cells = position.cells()
  var best = Best {}, left = u64(lanes)
  spec var from = 0
  while left != 0 {
    invariant every k in 0..64 { has_bit(left, k) == (k >= from and has_bit(lanes, k)) }
    invariant best.is_from(tier, transforms, position, present)
    invariant every k in 0..min(from, tier.candidates.size) {
      if has_bit(lanes, k) {
        best.beats(tier.candidates[k], transforms, position, present)
      }
    }

    spec before = best
    candidate = tier.candidates[masks.first_set_bit(left)]
    if candidate.blockers & present == 0 {
      best.offer(candidate.id, transforms[candidate.id], cells, proof_only(position))
      proof offer_is_kept(before, best, candidate, tier, transforms, position, present)
    }

    spec from = masks.first_set_bit(left) + 1
    left = masks.clear_first_set_bit(left)
  }

  proof tie_is_broken(best, tier, lanes, transforms, position, present)
  Standard { id: best.id, occupied: best.occupied, turn: tier.turn }
}

// The lowest mask has its highest piece on the lowest square, and few transforms do as well.
simd fn Search.among_many(
  self,
  tier: Tier,
  blocks: [Block],
  transforms: [Transform],
  position: Position,
  present: KindSet,
) -> Standard {
  proved require tier.is_within(transforms),
    tier.is_open(present),
    tier.candidates.size <= blocks.size * block_size
  proved require every at in 0..blocks.size {
    blocks[at].is_for(tier.candidates, at, transforms, @square_tables)
  }

  claim tier.picks(result, transforms, position, present)

  cells = position.cells()
  var best = Best {}, best_top: u8 = 63
  for at, block in blocks {
    // The best so far is an open candidate's, and no earlier block has a lower one.
    invariant best.offers <= min(at * block_size, tier.candidates.size)
      and best.is_from(tier, transforms, position, present)
    invariant every k in 0..min(at * block_size, tier.candidates.size) {
      best.beats(tier.candidates[k], transforms, position, present)
    }

    invariant best_top == if best.offers == 0 { 63 } else { top_of(best.occupied) }

    tops = top_squares(block, @square_tables[block.table_at], position.occupied, present)
    proof lanes_have_tops(tops, block, tier, at, transforms, @square_tables, position, present)
    top = lowest_top(tops)
    spec before = best
    if top > best_top {
      proof block_is_beaten(best, tops, tier, at, transforms, position, present)
      continue
    }

    best_top = top
    best.offer_lanes(
      block.crowds,
      tops,
      top,
      tier,
      at,
      transforms,
      cells,
      proof_only(position),
      proof_only(present),
    )
    proof block_is_offered(before, best, tops, top, tier, at, transforms, position, present)
  }

  Standard { id: best.id, occupied: best.occupied, turn: tier.turn }
}

// A byte for each lane of a block.
type Tops = [[u8; 64]; 4]

// Returns the highest square that each lane's transform puts a piece on, or `ruled_out`.
inline fn top_squares(block: Block, table: SquareTable, occupied: u64, present: KindSet) -> Tops {
  claim every word in 0..4 {
    every k in 0..64 {
      is_top(result[word][k], block.floor(64 * word + k, present), table, 64 * word + k, occupied)
    }
  }

  var tops = [[u8(0); 64]; 4]
  for word in 0..4 {
    for k in 0..64 { tops[word][k] = block.unused[64 * word + k] }
  }

  if present != 0 {
    for word in 0..4 {
      for k in 0..64 {
        tops[word][k] |= if block.blockers[64 * word + k] & present != 0 { ruled_out } else { 0 }
      }
    }
  }

  prove every word in 0..4 {
    every k in 0..64 { tops[word][k] == block.floor(64 * word + k, present) }
  }

  var left = occupied
  proof no_squares_yet(block, table, occupied, present)
  while left != 0 {
    invariant left & ~occupied == 0
    invariant every word in 0..4 {
      every k in 0..64 {
        is_top(
          tops[word][k],
          block.floor(64 * word + k, present),
          table,
          64 * word + k,
          occupied & ~left,
        )
      }
    }

    spec before = tops
    images = table[masks.first_set_bit(left)]
    for word in 0..4 {
      for k in 0..64 { tops[word][k] = max(tops[word][k], images[64 * word + k]) }
    }

    prove every word in 0..4 {
      every k in 0..64 { tops[word][k] == max(before[word][k], images[64 * word + k]) }
    }

    prove every word in 0..4 {
      every k in 0..64 {
        is_top(
          tops[word][k],
          block.floor(64 * word + k, present),
          table,
          64 * word + k,
          occupied & ~masks.clear_first_set_bit(left),
        )
      }
    } by {
      top_rises(
        before[word][k],
        block.floor(64 * word + k, present),
        table,
        64 * word + k,
        occupied,
        left,
      )
    }

    left = masks.clear_first_set_bit(left)
  }

  tops
}

inline fn lowest_top(tops: Tops) -> u8 {
  claim every word in 0..4 {
    every k in 0..64 { result <= tops[word][k] }
  }

  claim result == ruled_out or any k in 0..64 {
    any word in 0..4 { result == tops[word][k] }
  }

  var lowest = [u8(0); 64], top = ruled_out
  for k in 0..64 {
    lowest[k] = min(min(tops[0][k], tops[1][k]), min(tops[2][k], tops[3][k]))
  }

  for k in 0..64 { top = min(top, lowest[k]) }

  top
}

// The lowest position so far. Any real one is lower than the defaults.
type Best {
  id: Size = 0,
  occupied: u64 = u64.max_value(),
  kinds: Cells = [0xff; 64],
  offers: Size = 0,
  position: ProofOnly<Position> = proof_only(Position.new()),
}
  claim if @offers == 0 {
    @occupied == u64.max_value() and every k in 0..64 { @kinds[k] == 0xff }
  } else {
    shows(@occupied, @kinds, @position)
  }

// Offers each candidate in block `at` whose lane has this top square.
inline fn Best.offer_lanes(
  edit self,
  crowds: [Crowd],
  tops: Tops,
  top: u8,
  tier: Tier,
  at: Size,
  transforms: [Transform],
  cells: Cells,
  position: ProofOnly<Position>,
  present: ProofOnly<KindSet>,
) {
  proved require tier.is_within(transforms), cells == position.cells(), top < 64
  proved require are_tops(tops, tier, at, transforms, position, present)
  proved require are_crowds(crowds, tier.candidates, at, transforms)
  proved require @offers <= min(at * block_size, tier.candidates.size),
    @is_from(tier, transforms, position, present)
  claim @offers <= min((at + 1) * block_size, tier.candidates.size)
  claim @has_tried(old self, tops, top, block_size, tier, at, transforms, position, present)

  // Only the words that have a lane left are visited, since testing each can't be predicted.
  var lanes = [u64(0); 4], words: u64 = 0
  for word in 0..4 {
    invariant every done in 0..word {
      every k in 0..64 { has_bit(lanes[done], k) == (tops[done][k] == top) }
    }

    invariant every k in 0..64 { has_bit(words, k) == (k < word and lanes[k] != 0) }

    found = masks.bitmask_x64(k => tops[word][k] == top)
    lanes[word] = found
    words |= u64(found != 0) << word
  }

  spec var from_word = 0
  spec var tried = 0
  while words != 0 {
    invariant every k in 0..64 { has_bit(words, k) == (from_word <= k < 4 and lanes[k] != 0) }
    invariant every lane in tried..64 * from_word { tops[lane / 64][lane % 64] != top }
    invariant @offers <= min(at * block_size + tried, tier.candidates.size)

    word = masks.first_set_bit(words)

    var left = lanes[word]
    if is_crowded(left, top) {
      proof word_has_crowd(crowds, tops, top, word, left, tier, at, transforms, position, present)
      spec before = self
      lane = crowds[word].lowest(left, Int(top), cells, position)
      id = tier.candidates[at * block_size + 64 * word + lane].id
      @offer(id, transforms[id], cells, position)
      proof word_is_tried(
        old self,
        before,
        self,
        tops,
        top,
        tried,
        word,
        lane,
        tier,
        at,
        transforms,
        position,
        present,
      )
      spec tried = 64 * word + 64
      spec from_word = word + 1
      words = masks.clear_first_set_bit(words)
      continue
    }

    spec var from = 0
    while left != 0 {
      invariant 0 <= from <= 64 and 0 <= tried <= 64 * word + from
      invariant every k in 0..64 { has_bit(left, k) == (k >= from and tops[word][k] == top) }
      invariant every lane in tried..64 * word + from { tops[lane / 64][lane % 64] != top }
      invariant @offers <= min(at * block_size + tried, tier.candidates.size)

      spec before = self
      lane = 64 * word + masks.first_set_bit(left)

      proof lane_is_open(tops, lane, tier, at, transforms, position, present)
      id = tier.candidates[at * block_size + lane].id
      @offer(id, transforms[id], cells, position)
      proof lane_is_tried(
        old self,
        before,
        self,
        tops,
        top,
        tried,
        lane,
        tier,
        at,
        transforms,
        position,
        present,
      )
      spec from = masks.first_set_bit(left) + 1
      spec tried = lane + 1
      left = masks.clear_first_set_bit(left)
    }

    spec from_word = word + 1
    words = masks.clear_first_set_bit(words)
  }
}

inline fn Best.offer(
  edit self,
  id: Size,
  transform: Transform,
  cells: Cells,
  position: ProofOnly<Position>,
) {
  proved require cells == position.cells(), @offers < 1 << 56
  claim @took(old self, id, transform.apply(position))

  (occupied, kinds) = transform.moved(cells)

  // The highest square that differs has the highest bit in either mask, so it decides.
  lower = occupied & masks.bitmask_x64(k => kinds[k] < @kinds[k])
  higher = occupied & masks.bitmask_x64(k => kinds[k] > @kinds[k])
  wins = (occupied < @occupied) | ((occupied == @occupied) & (lower > higher))
  spec offered = transform.apply(position)
  proof shortcuts_agree(transform, position)
  proof masks_compare(self, offered, kinds, lower, higher)

  // The first few winners can't be predicted, so they're chosen without a branch. Later ones are
  // rare, and a branch lets the next offer start without waiting for this one.
  @offers += 1
  if @offers > 8 and not wins { return }
  everywhere = 0 -% u64(wins)
  for k in 0..64 {
    @kinds[k] = if has_square(everywhere, k) { kinds[k] } else { @kinds[k] }
  }

  @id = if wins { id } else { @id }
  @occupied = min(@occupied, occupied)
  @position = proof_only(if wins { offered } else { @position })
}

// Finds the standard form of a position, among all those that a game's symmetries connect it to.
//
// The standard one has the lowest turn, then the lowest occupancy mask, and then the lowest kind on
// the highest square where they differ. Saved keys depend on that order, so it must never change.
//
// The turn is settled first, and then a vector with a lane for each transform rules out nearly all
// of the rest. Only if several are left are they applied and compared.

import masks
import ./position { Cells, Player, Position, has_square }
import ./symmetry { Implied, KindSet }
import ./transform { Transform }

pub type Search {
  // For each turn, the transforms that could win, from the lowest turn that they give.
  tiers: List<List<Tier>>,
  // Tiers that move the squares alike share these, which leaves more room in the cache.
  mask_tables: List<MaskTable>,
  square_tables: List<SquareTable>,
  has_blockers: Bool,
}

// A transform that can be used if the position has none of these kinds.
data Candidate { id: Size, turn: Player, blockers: KindSet }

// The candidates that give one turn. Where several give the standard position, the first is chosen.
data Tier { turn: Player, candidates: List<Candidate>, lanes: Lanes }

type Lanes = few(Few) | many(List<Block>)

// Lanes that are left over repeat the last candidate. `used` has a bit for each of the others.
data Few { ids: [Size; 8], blockers: [u64; 8], used: u8, table_at: Size }

// For each four squares, there's a row of eight lanes for each way to fill them. A lane is the mask
// that its transform makes of those pieces. The rows are flat, so finding one takes two
// instructions.
type MaskTable = [[u64; 16 * 8]; 16]

const block_size = 256
const ruled_out: u8 = 0xff

// `unused` is `ruled_out` in the lanes that are left over, and 0 in the others.
data Block { unused: [u8; block_size], blockers: [KindSet; block_size], table_at: Size }

// For each square, where each lane's transform takes it.
type SquareTable = [[u8; block_size]; 64]

// The transform that leads to the standard position, and that position's mask and turn.
pub data Standard { id: Size, occupied: u64, turn: Player }

pub fn Search.new(players: Size, implied: [Implied]) -> Search {
  // Each of these is how the lanes of one table move the squares.
  var mask_lanes = Map<List<Images>, ()>(), square_lanes = Map<List<Images>, ()>()
  tiers = List.filled_by(players, own_turn => {
    candidates_at(own_turn, implied).chunks_by(candidate => candidate.turn).map(members => {
      lanes: Lanes = if members.size <= 8 {
        :few(few_of(members, mask_lanes.position_or_insert(images_of(members, implied), ())))
      } else {
        :many(
          members.chunks(block_size).map(
            part => block_of(part, square_lanes.position_or_insert(images_of(part, implied), ()))
          )
        )
      }

      Tier { turn: members[0].turn, candidates: members, lanes }
    })
  })

  Search {
    tiers,
    mask_tables: mask_lanes.map((lanes, _) => mask_table(lanes)),
    square_tables: square_lanes.map((lanes, _) => square_table(lanes)),
    has_blockers: implied.any(each => each.blocker_sets != [0]),
  }
}

// Saved transform ids depend on this order.
fn candidates_at(own_turn: Player, implied: [Implied]) -> List<Candidate> {
  var candidates = List<Candidate>(), sure_turn = own_turn
  for id, each in implied {
    turn = each.transform.apply_turn(own_turn)
    for blockers in each.blocker_sets {
      candidates.push(Candidate { id, turn, blockers })
      if blockers == 0 { sure_turn = min(sure_turn, turn) }
    }
  }

  candidates.retain(candidate => candidate.turn <= sure_turn)
  candidates.sort_by(candidate => (candidate.turn, candidate.blockers))
  candidates
}

// Where a transform takes each square.
type Images = [u8; 64]

fn images_of(members: [Candidate], implied: [Implied]) -> List<Images> {
  members.map(member => implied[member.id].transform.squares.forward)
}

fn few_of(members: [Candidate], table_at: Size) -> Few {
  var few = Few { ids: [0; 8], blockers: [0; 8], used: u8((1 << members.size) - 1), table_at }
  for lane in 0..8 {
    member = members[min(lane, members.size - 1)]
    few.ids[lane] = member.id
    few.blockers[lane] = member.blockers
  }

  few
}

fn mask_table(lanes: [Images]) -> MaskTable {
  var table: MaskTable = [[0; 16 * 8]; 16]
  for lane in 0..8 {
    images = lanes[min(lane, lanes.size - 1)]
    for four, edit rows in table {
      for pieces in 1..16 {
        first = Int(images[4 * four + pieces.trailing_zeros()])
        others = pieces & (pieces - 1)
        rows[8 * pieces + lane] = rows[8 * others + lane] | (u64(1) << first)
      }
    }
  }

  table
}

fn block_of(members: [Candidate], table_at: Size) -> Block {
  var block = Block { unused: [ruled_out; block_size], blockers: [0; block_size], table_at }
  for lane, member in members {
    block.unused[lane] = 0
    block.blockers[lane] = member.blockers
  }

  block
}

fn square_table(lanes: [Images]) -> SquareTable {
  var table: SquareTable = [[0; block_size]; 64]
  for lane, images in lanes {
    for square, image in images { table[square][lane] = image }
  }

  table
}

// The position has to fit the board.
pub inline fn Search.standard(self, transforms: [Transform], position: Position) -> Standard {
  present = if @has_blockers { position.kinds_present() } else { 0 }
  tiers = @tiers[position.turn]
  tier = tiers[if tiers.size == 1 { 0 } else { first_open(tiers, present) }]
  match tier.lanes {
    :few(few) => @among_few(tier, few, transforms, position, present)
    :many(blocks) => @among_many(tier, blocks, transforms, position, present)
  }
}

fn first_open(tiers: [Tier], present: KindSet) -> Size {
  tiers.find_where(tier => tier.candidates.any(candidate => candidate.blockers & present == 0))
    else panic("nothing blocks the last tier")
}

// Works out every candidate's mask. One that's blocked gets all ones, so at best it ties.
inline fn Search.among_few(
  self,
  tier: Tier,
  few: Few,
  transforms: [Transform],
  position: Position,
  present: KindSet,
) -> Standard {
  var moved = moved_masks(@mask_tables[few.table_at], position.occupied), winners: u8 = 0
  for k in 0..8 {
    moved[k] = if few.blockers[k] & u64(present) == 0 { moved[k] } else { u64.max_value() }
  }

  lowest = lowest_of(moved)
  for k in 0..8 {
    winners |= if moved[k] == lowest[k] { u8(1) << k } else { 0 }
  }

  winners &= few.used
  if winners.count_ones() != 1 {
    return break_tie(tier, winners, transforms, position, present)
  }

  Standard { id: few.ids[winners.trailing_zeros()], occupied: lowest[0], turn: tier.turn }
}

inline fn moved_masks(table: MaskTable, occupied: u64) -> [u64; 8] {
  var moved = [u64(0); 8]
  for four in 0..16 {
    // This is eight times the four squares' bits.
    row = Int(occupied.rotate_right((4 * four + 61) % 64) & 0x78)
    for k in 0..8 { moved[k] |= table[four][row + k] }
  }

  moved
}

// Returns the lowest lane in every lane, which saves a trip out of the vector and back.
inline fn lowest_of(row: [u64; 8]) -> [u64; 8] {
  var halves = [u64(0); 8], quarters = [u64(0); 8], lowest = [u64(0); 8]
  for k in 0..8 { halves[k] = min(row[k], row[k ^ 4]) }
  for k in 0..8 { quarters[k] = min(halves[k], halves[k ^ 2]) }
  for k in 0..8 { lowest[k] = min(quarters[k], quarters[k ^ 1]) }
  lowest
}

simd fn break_tie(
  tier: Tier,
  lanes: u8,
  transforms: [Transform],
  position: Position,
  present: KindSet,
) -> Standard {
  cells = position.cells()
  var best = Best {}, left = u64(lanes)
  while left != 0 {
    candidate = tier.candidates[masks.first_set_bit(left)]
    if candidate.blockers & present == 0 {
      best.offer(candidate.id, transforms[candidate.id], cells)
    }

    left = masks.clear_first_set_bit(left)
  }

  Standard { id: best.id, occupied: best.occupied, turn: tier.turn }
}

// The lowest mask has its highest piece on the lowest square, and few transforms do as well.
simd fn Search.among_many(
  self,
  tier: Tier,
  blocks: [Block],
  transforms: [Transform],
  position: Position,
  present: KindSet,
) -> Standard {
  cells = position.cells()
  var best = Best {}, best_top: u8 = 63
  for at, block in blocks {
    tops = @top_squares(block, position.occupied, present)
    var lowest = [u8(0); 64], top = ruled_out
    for k in 0..64 {
      lowest[k] = min(min(tops[0][k], tops[1][k]), min(tops[2][k], tops[3][k]))
    }

    for k in 0..64 { top = min(top, lowest[k]) }
    if top > best_top { continue }
    best_top = top

    // Only the words that have a lane left are visited, since testing each can't be predicted.
    var lanes = [u64(0); 4], words: u64 = 0
    for word in 0..4 {
      found = masks.bitmask_x64(k => tops[word][k] == top)
      lanes[word] = found
      words |= u64(found != 0) << word
    }

    while words != 0 {
      word = masks.first_set_bit(words)
      var left = lanes[word]
      while left != 0 {
        id = tier.candidates[at * block_size + 64 * word + masks.first_set_bit(left)].id
        best.offer(id, transforms[id], cells)
        left = masks.clear_first_set_bit(left)
      }

      words = masks.clear_first_set_bit(words)
    }
  }

  Standard { id: best.id, occupied: best.occupied, turn: tier.turn }
}

// Returns the highest square that each lane's transform puts a piece on, or `ruled_out`.
inline fn Search.top_squares(self, block: Block, occupied: u64, present: KindSet) -> [[u8; 64]; 4] {
  var tops = [[u8(0); 64]; 4]
  for word in 0..4 {
    for k in 0..64 { tops[word][k] = block.unused[64 * word + k] }
  }

  if present != 0 {
    for word in 0..4 {
      for k in 0..64 {
        tops[word][k] |= if block.blockers[64 * word + k] & present != 0 { ruled_out } else { 0 }
      }
    }
  }

  table = @square_tables[block.table_at]
  var left = occupied
  while left != 0 {
    images = table[masks.first_set_bit(left)]
    for word in 0..4 {
      for k in 0..64 { tops[word][k] = max(tops[word][k], images[64 * word + k]) }
    }

    left = masks.clear_first_set_bit(left)
  }

  tops
}

// The lowest position so far. Any real one is lower than the defaults.
data Best {
  id: Size = 0,
  occupied: u64 = u64.max_value(),
  kinds: Cells = [0xff; 64],
  offers: Size = 0,
}

inline fn Best.offer(edit self, id: Size, transform: Transform, cells: Cells) {
  (occupied, kinds) = transform.moved(cells)

  // The highest square that differs has the highest bit in either mask, so it decides.
  lower = occupied & masks.bitmask_x64(k => kinds[k] < @kinds[k])
  higher = occupied & masks.bitmask_x64(k => kinds[k] > @kinds[k])
  wins = (occupied < @occupied) | ((occupied == @occupied) & (lower > higher))

  // The first few winners can't be predicted, so they're chosen without a branch. Later ones are
  // rare, and a branch lets the next offer start without waiting for this one.
  @offers += 1
  if @offers > 8 and not wins { return }
  everywhere = 0 -% u64(wins)
  for k in 0..64 {
    @kinds[k] = if has_square(everywhere, k) { kinds[k] } else { @kinds[k] }
  }

  @id = if wins { id } else { @id }
  @occupied = min(@occupied, occupied)
}

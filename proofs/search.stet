// Why the search's shortcuts never pass over the lowest position.

part of search

proof fn same_digits(a: Position, b: Position, square: Int) {
  require 0 <= square <= 64, digits(a, square) == digits(b, square)
  decreases 64 - square
  claim every k in square..64 { a.kind_at(k) == b.kind_at(k) }

  if square < 64 { same_digits(a, b, square + 1) }
}

// So a set of positions has only one lowest.
pub proof fn only_equals_tie(a: Position, b: Position) {
  require comes_first(a, b), comes_first(b, a)
  claim a == b

  same_digits(a, b, 0)
  same_pieces_are_equal(a, b)
}

spec fn Tier.is_within(self, transforms: [Transform]) -> Bool {
  @candidates.size <= 1 << 48 and every each in @candidates { each.id < transforms.size }
}

// It's the lowest of this tier's candidates that aren't blocked.
spec fn Tier.picks(
  self,
  standard: Standard,
  transforms: [Transform],
  position: Position,
  present: KindSet,
) -> Bool {
  opaque

  if standard.id >= transforms.size { return false }
  chosen = transforms[standard.id].apply(position)
  standard.turn == @turn
    and standard.occupied == chosen.occupied
    and (any each in @candidates { each.id == standard.id and each.blockers & present == 0 })
    and every each in @candidates {
      if each.blockers & present == 0 {
        pieces_come_first(chosen, each.applied(transforms, position))
      }
    }
}

// `present` stands for the position, as far as these transforms' blockers go.
spec fn is_present(present: KindSet, implied: [Implied], position: Position) -> Bool {
  present == position.kinds_present() or every each in implied { each.blocker_sets == [0] }
}

proof fn open_is_clear(implied: [Implied], position: Position, present: KindSet) {
  require is_present(present, implied, position)
  claim every each in implied {
    every blockers in each.blocker_sets {
      is_clear(position, blockers) == (blockers & present == 0)
    }
  }
}

// An allowed transform is in an open tier, or after one.
proof fn is_listed(
  tiers: [Tier],
  id: Size,
  implied: [Implied],
  position: Position,
  present: KindSet,
) {
  require lists_candidates(tiers, position.turn, implied), is_present(present, implied, position)
  require id < implied.size, implied[id].is_allowed(position)

  spec turn = implied[id].transform.apply_turn(position.turn)
  claim any tier in tiers {
    tier.is_open(present)
      and (tier.turn < turn
        or (tier.turn == turn
          and any each in tier.candidates { each.id == id and each.blockers & present == 0 }))
  }

  open_is_clear(implied, position, present)
  end = if lists_below(tiers, 16, position.turn, implied) {
    16
  } else {
    tiers[tiers.size - 1].turn + 1
  }

  open = implied[id].blocker_sets.first_where(each => each & present == 0)
  if turn < end and open is some(blockers) {
    prove Candidate { id, blockers }.gives(turn, position.turn, implied)
  }
}

proof fn some_tier_is_open(
  tiers: [Tier],
  implied: [Implied],
  position: Position,
  present: KindSet,
) {
  require lists_candidates(tiers, position.turn, implied), is_present(present, implied, position)
  require implied.size <= 1 << 48, any each in implied { each.is_allowed(position) }
  claim any tier in tiers { tier.is_open(present) }

  prove every id in 0..implied.size {
    if implied[id].is_allowed(position) {
      any tier in tiers { tier.is_open(present) }
    }
  } by {
    is_listed(tiers, id, implied, position, present)
  }
}

proof fn first_open_tier_wins(
  standard: Standard,
  tiers: [Tier],
  at: Size,
  implied: [Implied],
  position: Position,
  present: KindSet,
) {
  require lists_candidates(tiers, position.turn, implied),
    is_present(present, implied, position),
    implied.size <= 1 << 48
  require at < tiers.size, every k in 0..at { not tiers[k].is_open(present) }
  require tiers[at].picks(standard, transforms_of(implied), position, present)
  claim standard.is_lowest(implied, position)

  unfold tiers[at].picks(standard, transforms_of(implied), position, present)

  prove (every j in 0..tiers.size {
    every i in 0..j { tiers[i].turn < tiers[j].turn }
  }) and every each in tiers[at].candidates { each.gives(tiers[at].turn, position.turn, implied) }

  prove implied[standard.id].is_allowed(position) by { open_is_clear(implied, position, present) }
  chosen = implied[standard.id].transform.apply(position)
  prove every id in 0..implied.size {
    if implied[id].is_allowed(position) {
      comes_first(chosen, implied[id].transform.apply(position))
    }
  } by {
    is_listed(tiers, id, implied, position, present)
  }
}

// Among eight or fewer.

spec fn pieces_on(occupied: u64, four: Int) -> Int {
  require 0 <= four < 16
  claim 0 <= result < 16

  Int((occupied >> (4 * four)) & 15)
}

// What a lane makes of the first few fours of squares.
spec fn lane_mask(table: MaskTable, lane: Int, occupied: u64, fours: Int) -> u64 {
  require 0 <= lane < 8, 0 <= fours <= 16
  decreases fours

  if fours == 0 { return 0 }
  lane_mask(table, lane, occupied, fours - 1)
    | table[fours - 1][8 * pieces_on(occupied, fours - 1) + lane]
}

proof fn bits_of_or(a: u64, b: u64) {
  claim every k in 0..64 { has_bit(a | b, k) == (has_bit(a, k) or has_bit(b, k)) }
}

proof fn bits_of_four(images: Images, occupied: u64, four: Int, to: u8) {
  require 0 <= four < 16, to < 64

  spec at = 4 * four
  claim has_bit(moved_four(images, four, pieces_on(occupied, four)), Int(to))
    == ((has_bit(occupied, at) and images[at] == to)
      or (has_bit(occupied, at + 1) and images[at + 1] == to)
      or (has_bit(occupied, at + 2) and images[at + 2] == to)
      or (has_bit(occupied, at + 3) and images[at + 3] == to))

  pieces = pieces_on(occupied, four)
  prove (pieces & 1 != 0) == has_bit(occupied, at)
    and (pieces & 2 != 0) == has_bit(occupied, at + 1)
    and (pieces & 4 != 0) == has_bit(occupied, at + 2)
    and (pieces & 8 != 0) == has_bit(occupied, at + 3)
  prove every k in at..at + 4 { has_bit(bit_for(images[k]), Int(to)) == (images[k] == to) }
  bits_of_or_of(
    pieces,
    bit_for(images[at]),
    bit_for(images[at + 1]),
    bit_for(images[at + 2]),
    bit_for(images[at + 3]),
    Int(to),
  )
}

proof fn bits_of_or_of(pieces: Int, a: u64, b: u64, c: u64, d: u64, k: Int) {
  require 0 <= pieces < 16, 0 <= k < 64
  claim has_bit(or_of(pieces, a, b, c, d), k)
    == ((pieces & 1 != 0 and has_bit(a, k))
      or (pieces & 2 != 0 and has_bit(b, k))
      or (pieces & 4 != 0 and has_bit(c, k))
      or (pieces & 8 != 0 and has_bit(d, k)))
}

proof fn lane_moves_square(
  table: MaskTable,
  lanes: [Images],
  lane: Int,
  transform: Transform,
  occupied: u64,
  fours: Int,
  square: Int,
) {
  require is_mask_table(table, lanes),
    0 <= lane < min(8, lanes.size),
    lanes[lane] == transform.squares.forward
  require 0 <= fours <= 16, 0 <= square < 64
  decreases fours
  claim has_bit(lane_mask(table, lane, occupied, fours), transform.apply_square(square))
    == (square < 4 * fours and has_bit(occupied, square))

  if fours > 0 {
    four = fours - 1
    lane_moves_square(table, lanes, lane, transform, occupied, four, square)
    row = table[four][8 * pieces_on(occupied, four) + lane]
    prove row == moved_four(lanes[lane], four, pieces_on(occupied, four)) by {
      unfold is_mask_table(table, lanes)
    }

    bits_of_four(lanes[lane], occupied, four, transform.squares.forward[square])
    bits_of_or(lane_mask(table, lane, occupied, four), row)
  }
}

proof fn masks_move(transform: Transform, position: Position) {
  claim every square in 0..64 {
    has_bit(transform.apply(position).occupied, transform.apply_square(square))
      == has_bit(position.occupied, square)
  } by {
    prove (transform.apply(position).piece_at(transform.apply_square(square)) is none)
      == (position.piece_at(square) is none)
  }
}

proof fn lanes_have_masks(
  moved: [u64; 8],
  table: MaskTable,
  candidates: [Candidate],
  transforms: [Transform],
  position: Position,
) {
  require candidates.size <= 8, every each in candidates { each.id < transforms.size }
  require is_mask_table(table, images_for(candidates, transforms))
  require every k in 0..8 { moved[k] == lane_mask(table, k, position.occupied, 16) }
  claim every lane in 0..candidates.size {
    moved[lane] == candidates[lane].applied(transforms, position).occupied
  } by {
    transform = transforms[candidates[lane].id]
    prove every k in 0..64 {
      has_bit(moved[lane], k) == has_bit(transform.apply(position).occupied, k)
    } by {
      masks_move(transform, position)
      lane_moves_square(
        table,
        images_for(candidates, transforms),
        lane,
        transform,
        position.occupied,
        16,
        transform.undo_square(k),
      )
    }

    same_bits(moved[lane], transform.apply(position).occupied)
  }

  claim every lane in candidates.size..8 {
    candidates.size > 0 and moved[lane] == moved[candidates.size - 1]
  } by {
    spare_lane_repeats(table, images_for(candidates, transforms), lane, position.occupied, 16)
  }
}

proof fn spare_lane_repeats(
  table: MaskTable,
  lanes: [Images],
  lane: Int,
  occupied: u64,
  fours: Int,
) {
  require is_mask_table(table, lanes), 0 < lanes.size <= lane < 8, 0 <= fours <= 16
  decreases fours
  claim lane_mask(table, lane, occupied, fours) == lane_mask(table, lanes.size - 1, occupied, fours)

  if fours > 0 { spare_lane_repeats(table, lanes, lane, occupied, fours - 1) }
}

// These lanes have an open candidate whose mask is lower than that of any open one outside them.
spec fn Tier.has_winner_in(
  self,
  lanes: u8,
  transforms: [Transform],
  position: Position,
  present: KindSet,
) -> Bool {
  @candidates.size <= 8
    and (every k in @candidates.size..64 { not has_bit(lanes, k) })
    and any at in 0..@candidates.size {
      has_bit(lanes, at)
        and @candidates[at].blockers & present == 0
        and every k in 0..@candidates.size {
          has_bit(lanes, k)
            or @candidates[k].blockers & present != 0
            or @candidates[at].applied(transforms, position).occupied
              < @candidates[k].applied(transforms, position).occupied
        }
    }
}

proof fn winners_are_lowest(
  tier: Tier,
  few: Few,
  own: [u64; 8],
  moved: [u64; 8],
  lowest: u64,
  tied: u8,
  transforms: [Transform],
  position: Position,
  present: KindSet,
) {
  spec count = tier.candidates.size
  spec winners = tied & few.used

  require 1 <= count <= 8, few.used == (1 << count) - 1, tier.is_open(present)
  require every k in 0..count {
    own[k] == tier.candidates[k].applied(transforms, position).occupied
  }

  require every k in count..8 { own[k] == own[count - 1] }
  require every k in 0..8 {
    few.blockers[k] == tier.candidates[min(k, count - 1)].blockers
  }

  require every k in 0..8 {
    moved[k] == if few.blockers[k] & u64(present) == 0 { own[k] } else { u64.max_value() }
  }

  require every k in 0..8 {
    lowest <= moved[k] and has_bit(tied, k) == (moved[k] == lowest)
  }

  require any k in 0..8 { lowest == moved[k] }

  claim tier.has_winner_in(winners, transforms, position, present)
  claim every k in 0..count {
    if has_bit(winners, k) and tier.candidates[k].blockers & present == 0 { own[k] == lowest }
  }

  prove every k in 0..64 { has_bit(winners, k) == (k < count and has_bit(tied, k)) }

  prove every k in 0..8 {
    (few.blockers[k] & u64(present) == 0)
      == (tier.candidates[min(k, count - 1)].blockers & present == 0)
  }

  at = if lowest == u64.max_value() {
    tier.candidates.find_where(each => each.blockers & present == 0) else 0
  } else {
    min(moved.find(lowest) else 0, count - 1)
  }

  prove moved[at] == lowest and has_bit(winners, at) and tier.candidates[at].blockers & present == 0
}

proof fn lone_winner(
  tier: Tier,
  winners: u8,
  transforms: [Transform],
  position: Position,
  present: KindSet,
) {
  require tier.is_within(transforms),
    winners.count_ones() == 1,
    tier.has_winner_in(winners, transforms, position, present)

  spec at = winners.trailing_zeros()
  claim at < tier.candidates.size
    and has_bit(winners, at)
    and tier.candidates[at].blockers & present == 0
  claim tier.picks(
    Standard {
      id: tier.candidates[at].id,
      occupied: tier.candidates[at].applied(transforms, position).occupied,
      turn: tier.turn,
    },
    transforms,
    position,
    present,
  )
}

// Comparing whole positions.

spec fn shows(occupied: u64, kinds: Cells, position: Position) -> Bool {
  occupied == position.occupied and every k in 0..64 {
    if has_bit(occupied, k) { kinds[k] == position.kind_at(k) }
  }
}

// What an offer does.
spec fn Best.took(self, before: Best, id: Size, offered: Position) -> Bool {
  @offers == before.offers + 1
    and if before.offers > 0 and pieces_come_first(before.position, offered) {
      @id == before.id and @position == before.position
    } else {
      @id == id and @position == offered
    }
}

proof fn next_bit(bits: u64, at: Int) {
  require 0 <= at < 64
  claim bits >> at
    == 2 * (if at == 63 { 0 } else { Int(bits >> (at + 1)) }) + Int(has_bit(bits, at))
}

proof fn digits_compare(a: Position, b: Position, lower: u64, higher: u64, square: Int) {
  require 0 <= square < 64
  require every k in 0..64 {
    has_bit(lower, k) == (a.kind_at(k) < b.kind_at(k))
      and has_bit(higher, k) == (a.kind_at(k) > b.kind_at(k))
  }

  decreases 64 - square
  claim (lower >> square > higher >> square) == (digits(a, square) < digits(b, square))
  claim (lower >> square < higher >> square) == (digits(a, square) > digits(b, square))

  next_bit(lower, square)
  next_bit(higher, square)
  if square < 63 { digits_compare(a, b, lower, higher, square + 1) }
}

proof fn masks_compare(best: Best, offered: Position, kinds: Cells, lower: u64, higher: u64) {
  require shows(offered.occupied, kinds, offered)
  require every k in 0..64 {
    has_bit(lower, k) == (has_bit(offered.occupied, k) and kinds[k] < best.kinds[k])
  }

  require every k in 0..64 {
    has_bit(higher, k) == (has_bit(offered.occupied, k) and kinds[k] > best.kinds[k])
  }

  claim if offered.occupied == best.occupied {
    (lower > higher) == (best.offers == 0 or digits(offered, 0) < digits(best.position, 0))
  }

  if offered.occupied == best.occupied and best.offers > 0 {
    digits_compare(offered, best.position, lower, higher, 0)
  }
}

// It has nothing yet, or an open candidate's position.
spec fn Best.is_from(
  self,
  tier: Tier,
  transforms: [Transform],
  position: Position,
  present: KindSet,
) -> Bool {
  @offers == 0
    or (@id < transforms.size
      and @position == transforms[@id].apply(position)
      and any each in tier.candidates { each.id == @id and each.blockers & present == 0 })
}

spec fn Best.beats(
  self,
  candidate: Candidate,
  transforms: [Transform],
  position: Position,
  present: KindSet,
) -> Bool {
  candidate.blockers & present != 0
    or (@offers > 0 and pieces_come_first(@position, candidate.applied(transforms, position)))
}

spec fn Best.improves_on(self, before: Best) -> Bool {
  before.offers == 0 or (@offers > 0 and pieces_come_first(@position, before.position))
}

proof fn offer_is_kept(
  before: Best,
  best: Best,
  candidate: Candidate,
  tier: Tier,
  transforms: [Transform],
  position: Position,
  present: KindSet,
) {
  require tier.is_within(transforms),
    tier.candidates.has(candidate),
    candidate.blockers & present == 0
  require before.is_from(tier, transforms, position, present),
    best.took(before, candidate.id, transforms[candidate.id].apply(position))
  claim best.is_from(tier, transforms, position, present)
    and best.improves_on(before)
    and best.beats(candidate, transforms, position, present)
}

proof fn best_is_picked(
  best: Best,
  tier: Tier,
  transforms: [Transform],
  position: Position,
  present: KindSet,
) {
  require tier.is_open(present), best.is_from(tier, transforms, position, present)
  require every k in 0..tier.candidates.size {
    best.beats(tier.candidates[k], transforms, position, present)
  }

  claim tier.picks(
    Standard { id: best.id, occupied: best.occupied, turn: tier.turn },
    transforms,
    position,
    present,
  )
}

proof fn tie_is_broken(
  best: Best,
  tier: Tier,
  lanes: u8,
  transforms: [Transform],
  position: Position,
  present: KindSet,
) {
  require tier.has_winner_in(lanes, transforms, position, present),
    best.is_from(tier, transforms, position, present)
  require every k in 0..tier.candidates.size {
    if has_bit(lanes, k) {
      best.beats(tier.candidates[k], transforms, position, present)
    }
  }

  claim tier.picks(
    Standard { id: best.id, occupied: best.occupied, turn: tier.turn },
    transforms,
    position,
    present,
  )

  best_is_picked(best, tier, transforms, position, present)
}

// Among many.

// The highest square that has a piece, or 0.
spec fn top_of(occupied: u64) -> Int {
  opaque

  claim 0 <= result < 64

  max(occupied.bit_width() - 1, 0)
}

spec fn Block.floor(self, lane: Int, present: KindSet) -> u8 {
  require 0 <= lane < block_size

  if @blockers[lane] & present != 0 { ruled_out } else { @unused[lane] }
}

// It's the highest of the floor and the lane's images of these squares.
spec fn is_top(top: u8, floor: u8, table: SquareTable, lane: Int, squares: u64) -> Bool {
  opaque

  require 0 <= lane < block_size

  top >= floor
    and (every square in 0..64 {
      if has_bit(squares, square) { table[square][lane] <= top }
    })
    and (top == floor
      or any square in 0..64 { has_bit(squares, square) and table[square][lane] == top })
}

proof fn no_squares_yet(block: Block, table: SquareTable, occupied: u64, present: KindSet) {
  claim every lane in 0..block_size {
    is_top(
      block.floor(lane, present),
      block.floor(lane, present),
      table,
      lane,
      occupied & ~occupied,
    )
  }
}

proof fn top_rises(top: u8, floor: u8, table: SquareTable, lane: Int, occupied: u64, left: u64) {
  require 0 <= lane < block_size,
    left != 0,
    left & ~occupied == 0,
    is_top(top, floor, table, lane, occupied & ~left)

  spec first = masks.first_set_bit(left)
  spec done = occupied & ~masks.clear_first_set_bit(left)
  claim is_top(max(top, table[first][lane]), floor, table, lane, done)

  prove every k in 0..64 {
    has_bit(done, k) == (has_bit(occupied & ~left, k) or k == first)
  }
}

// Each lane of block `at` has its candidate's top square, or `ruled_out` if it has no open one.
spec fn are_tops(
  tops: Tops,
  tier: Tier,
  at: Size,
  transforms: [Transform],
  position: Position,
  present: KindSet,
) -> Bool {
  opaque

  every lane in 0..block_size {
    tops[lane / 64][lane % 64]
      == lane_top(tier, at * block_size + lane, transforms, position, present)
  }
}

spec fn lane_top(
  tier: Tier,
  number: Int,
  transforms: [Transform],
  position: Position,
  present: KindSet,
) -> Int {
  if 0 <= number < tier.candidates.size and tier.candidates[number].blockers & present == 0 {
    top_of(tier.candidates[number].applied(transforms, position).occupied)
  } else {
    Int(ruled_out)
  }
}

proof fn top_is_highest(
  top: u8,
  table: SquareTable,
  lane: Int,
  transform: Transform,
  position: Position,
) {
  require 0 <= lane < block_size, is_top(top, 0, table, lane, position.occupied)
  require every square in 0..64 { table[square][lane] == transform.squares.forward[square] }
  claim top == top_of(transform.apply(position).occupied)

  moved = transform.apply(position).occupied
  unfold is_top(top, 0, table, lane, position.occupied)
  unfold top_of(moved)
  masks_move(transform, position)
  width_is_past_top_bit(moved)
  prove top == 0 or has_bit(moved, Int(top))
  if moved != 0 {
    source = transform.undo_square(moved.bit_width() - 1)
    prove transform.apply_square(source) == moved.bit_width() - 1
    prove has_bit(position.occupied, source) and table[source][lane] <= top
  }
}

proof fn lanes_have_tops(
  tops: Tops,
  block: Block,
  tier: Tier,
  at: Size,
  transforms: [Transform],
  tables: [SquareTable],
  position: Position,
  present: KindSet,
) {
  require tier.is_within(transforms),
    block.is_for(tier.candidates, at, transforms, tables),
    block.table_at < tables.size
  require every word in 0..4 {
    every k in 0..64 {
      is_top(
        tops[word][k],
        block.floor(64 * word + k, present),
        tables[block.table_at],
        64 * word + k,
        position.occupied,
      )
    }
  }

  claim are_tops(tops, tier, at, transforms, position, present)

  prove every lane in 0..block_size {
    tops[lane / 64][lane % 64]
      == lane_top(tier, at * block_size + lane, transforms, position, present)
  } by {
    top = tops[lane / 64][lane % 64]
    number = at * block_size + lane
    if number < tier.candidates.size and tier.candidates[number].blockers & present == 0 {
      top_is_highest(
        top,
        tables[block.table_at],
        lane,
        transforms[tier.candidates[number].id],
        position,
      )
    }
  }
}

// The place of a lane's candidate in its tier.
spec fn Scan.number(self, word: Int, lane: Int) -> Int { @at * block_size + 64 * word + lane }

// The position that a lane's transform gives.
spec fn Scan.applied(self, word: Int, lane: Int) -> Position {
  if @tier.candidates.get(@number(word, lane)) is some(candidate) {
    candidate.applied(@transforms, @position)
  } else {
    @position
  }
}

// None of these lanes is ruled out.
spec fn Scan.are_open(self, word: Word, lanes: u64) -> Bool {
  every k in 0..64 {
    if has_bit(lanes, k) { @tops[word][k] < 64 }
  }
}

spec fn Scan.give_top(self, word: Word, lanes: u64, top: u8) -> Bool {
  every k in 0..64 {
    if has_bit(lanes, k) { @tops[word][k] == top }
  }
}

// Each lane of the word that gives this top is one of these, or gives no lower position than one.
spec fn Scan.stand_for_ties(self, word: Word, lanes: u64, top: u8) -> Bool {
  every k in 0..64 {
    @tops[word][k] != top or has_bit(lanes, k) or any other in 0..64 {
      has_bit(lanes, other) and pieces_come_first(@applied(word, other), @applied(word, k))
    }
  }
}

proof fn lane_has_top(scan: Scan, word: Word, lane: Lane) {
  claim scan.tops[word][lane]
    == lane_top(scan.tier, scan.number(word, lane), scan.transforms, scan.position, scan.present)
}

spec fn Best.is_for(self, scan: Scan) -> Bool {
  @is_from(scan.tier, scan.transforms, scan.position, scan.present)
}

spec fn Best.beats_lane(self, scan: Scan, word: Int, lane: Int) -> Bool {
  @offers > 0 and pieces_come_first(@position, scan.applied(word, lane))
}

// Since `start`, it has been offered only lanes that give this top.
spec fn Best.follows(self, start: Best, scan: Scan, top: u8) -> Bool {
  @is_for(scan)
    and @improves_on(start)
    and (@offers == 0
      or top_of(@occupied) == top
      or (start.offers > 0 and @occupied == start.occupied))
}

// It also beats every lane that gives this top, in the words below `end`.
spec fn Best.has_tried(self, start: Best, scan: Scan, top: u8, end: Int) -> Bool {
  require 0 <= end <= 4

  @follows(start, scan, top) and every word in 0..end {
    every k in 0..64 {
      if scan.tops[word][k] == top { @beats_lane(scan, word, k) }
    }
  }
}

proof fn lane_is_tried(
  start: Best,
  before: Best,
  best: Best,
  scan: Scan,
  top: u8,
  word: Word,
  lane: Lane,
) {
  spec number = scan.number(word, lane)

  require top < 64, scan.tops[word][lane] == top, number < scan.tier.candidates.size
  require before.follows(start, scan, top)
  require best.took(before, scan.tier.candidates[number].id, scan.applied(word, lane))

  claim best.follows(start, scan, top)
    and best.improves_on(before)
    and best.beats_lane(scan, word, lane)

  lane_has_top(scan, word, lane)
}

proof fn word_is_tried(
  start: Best,
  before: Best,
  best: Best,
  scan: Scan,
  top: u8,
  done: Int,
  word: Word,
  offered: u64,
) {
  require 0 <= done <= word, before.has_tried(start, scan, top, done)
  require every skipped in done..word {
    every k in 0..64 { scan.tops[skipped][k] != top }
  }

  require scan.stand_for_ties(word, offered, top), best.follows(before, scan, top)
  require every k in 0..64 {
    if has_bit(offered, k) { best.beats_lane(scan, word, k) }
  }

  claim best.has_tried(start, scan, top, word + 1)
}

proof fn lower_top_beats(best: Best, scan: Scan, number: Int) {
  spec lane = number - scan.at * block_size

  require 0 <= lane < block_size, number < scan.tier.candidates.size
  require scan.tops[lane / 64][lane % 64]
    > if best.offers == 0 { 63 } else { top_of(best.occupied) }

  claim best.beats(scan.tier.candidates[number], scan.transforms, scan.position, scan.present)

  lane_has_top(scan, lane / 64, lane % 64)
}

proof fn block_is_beaten(best: Best, scan: Scan) {
  require every word in 0..4 {
    every k in 0..64 {
      scan.tops[word][k] > if best.offers == 0 { 63 } else { top_of(best.occupied) }
    }
  }

  claim every number in scan.number(0, 0)..min(scan.number(4, 0), scan.tier.candidates.size) {
    best.beats(scan.tier.candidates[number], scan.transforms, scan.position, scan.present)
  } by {
    lower_top_beats(best, scan, number)
  }
}

proof fn block_is_offered(before: Best, best: Best, scan: Scan, top: u8) {
  spec candidates = scan.tier.candidates

  require top < 64, before.offers == 0 or top <= top_of(before.occupied)
  require every word in 0..4 {
    every k in 0..64 { top <= scan.tops[word][k] }
  }

  require any k in 0..64 {
    any word in 0..4 { top == scan.tops[word][k] }
  }

  require best.has_tried(before, scan, top, 4)
  require every k in 0..min(scan.number(0, 0), candidates.size) {
    before.beats(candidates[k], scan.transforms, scan.position, scan.present)
  }

  claim best.is_for(scan) and best.offers > 0 and top_of(best.occupied) == top
  claim every k in 0..min(scan.number(4, 0), candidates.size) {
    best.beats(candidates[k], scan.transforms, scan.position, scan.present)
  }

  prove every word in 0..4 {
    every k in 0..64 {
      if top == scan.tops[word][k] { best.offers > 0 and top_of(best.occupied) <= top }
    }
  } by {
    lane_has_top(scan, word, k)
  }

  prove every number in scan.number(0, 0)..min(scan.number(4, 0), candidates.size) {
    best.beats(candidates[number], scan.transforms, scan.position, scan.present)
  } by {
    lane = number - scan.at * block_size
    if scan.tops[lane / 64][lane % 64] != top { lower_top_beats(best, scan, number) }
  }
}

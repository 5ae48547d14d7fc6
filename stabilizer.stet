// Finds the transforms that leave a standard position as it is, which are its stabilizer. They're
// what makes two of its moves the same play.
//
// The search's lanes rule out most transforms first, so this costs about as much as packing.

part of search

pub type Stabilizer = List<read Transform>

// Returns those that are allowed on the position, including the identity. One that's allowed in
// several ways is repeated.
internal simd fn Search.stabilizer(
  self,
  transforms: [Transform],
  standard: Position,
) -> Stabilizer {
  from transforms
  proved require transforms == transforms_of(@implied), standard.turn < @players

  present = if @has_blockers { standard.kinds_present() } else { 0 }
  var found = Stabilizer()
  for tier in @tiers[standard.turn] {
    if tier.turn != standard.turn { continue }

    match tier.lanes {
      :few(few) => @keep_among_few(tier, few, transforms, standard, present, edit found)
      :many(blocks) => @keep_among_many(tier, blocks, transforms, standard, present, edit found)
    }
  }

  found
}

// Only a transform that gives the position's own mask can leave it as it is.
inline fn Search.keep_among_few(
  self,
  tier: Tier,
  few: Few,
  transforms: [Transform],
  standard: Position,
  present: KindSet,
  edit found: Stabilizer,
) {
  from transforms
  proved require tier.is_within(transforms), few.is_for(tier.candidates, transforms, @mask_tables)

  moved = moved_masks(@mask_tables[few.table_at], standard.occupied)
  for lane, candidate in tier.candidates {
    if moved[lane] == standard.occupied
        and candidate.blockers & present == 0
        and leaves_alone(transforms, candidate.id, standard) {
      found.push(transforms[candidate.id])
    }
  }
}

// Only a transform that gives the position's own top square can leave it as it is.
inline fn Search.keep_among_many(
  self,
  tier: Tier,
  blocks: [Block],
  transforms: [Transform],
  standard: Position,
  present: KindSet,
  edit found: Stabilizer,
) {
  from transforms
  proved require tier.is_within(transforms),
    every at in 0..blocks.size {
      blocks[at].is_for(tier.candidates, at, transforms, @square_tables)
    }

  top = u8(max(standard.occupied.bit_width() - 1, 0))
  for at, block in blocks {
    scan = @scan(tier, at, block, transforms, standard, present)
    for word in 0..4 {
      match scan.keeping(word, top, standard) {
        :kept(lanes) => scan.for_each_id(word, lanes, id => found.push(transforms[id]))
        :undecided(lanes) => scan.for_each_id(word, lanes, id => {
          if leaves_alone(transforms, id, standard) { found.push(transforms[id]) }
        })
      }
    }
  }
}

// Narrows down the lanes of one word that give this top square, if they're many.
inline fn Scan.keeping(self, word: Word, top: u8, standard: Position) -> Keeping {
  proved require top < 64
  claim @are_open(word, result.lanes())

  lanes = @lanes_with(word, top)

  // Most words have no such lane, and it's quicker not to count them.
  if lanes == 0 or not is_crowded(lanes, top) { return :undecided(lanes) }
  proof word_has_crowd(self, word, lanes, top)
  @crowds[word].keeping(lanes, standard)
}

inline fn Scan.for_each_id(self, word: Word, lanes: u64, visit: fn(Size)) {
  proved require @are_open(word, lanes)

  var left = lanes
  while left != 0 {
    invariant @are_open(word, left)

    visit(@id_of(word, masks.first_set_bit(left)))
    left = masks.clear_first_set_bit(left)
  }
}

// The identity is first, and is usually the only one that gets this far.
inline fn leaves_alone(transforms: [Transform], id: Size, position: Position) -> Bool {
  require id < transforms.size

  id == 0 or transforms[id].apply(position) == position
}

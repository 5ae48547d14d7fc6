// Finds the transforms that leave a standard position as it is, which are its stabilizer. They're
// what makes two of its moves the same play.
//
// The search's lanes rule out most transforms first, so this costs about as much as packing.

part of search

pub type Stabilizer = List<read Transform>

// Returns those that are allowed on the position, including the identity. One that's allowed in
// several ways is repeated.
internal simd fn Search.stabilizer(
  self,
  transforms: [Transform],
  standard: Position,
) -> Stabilizer {
  from transforms
  proved require transforms == transforms_of(@implied), standard.turn < @players

  present = if @has_blockers { standard.kinds_present() } else { 0 }
  var found = Stabilizer()
  for tier in @tiers[standard.turn] {
    if tier.turn != standard.turn { continue }

    match tier.lanes {
      :few(few) => {
        moved = moved_masks(@mask_tables[few.table_at], standard.occupied)
        for lane, candidate in tier.candidates {
          if moved[lane] == standard.occupied and candidate.blockers & present == 0 {
            if leaves_alone(transforms, candidate.id, standard) {
              found.push(transforms[candidate.id])
            }
          }
        }
      }
      :many(blocks) => {
        top = u8(max(standard.occupied.bit_width() - 1, 0))
        for at, block in blocks {
          tops = top_squares(block, @square_tables[block.table_at], standard.occupied, present)
          proof lanes_have_tops(
            tops, block, tier, at, transforms, @square_tables, standard, present,
          )
          for word in 0..4 {
            var left = masks.bitmask_x64(k => tops[word][k] == top)
            var are_checked = false
            if is_crowded(left, top) {
              proof word_has_crowd(
                block.crowds, tops, top, word, left, tier, at, transforms, standard, present,
              )
              left = block.crowds[word].keeping(left, standard)
              are_checked = has_several(left)
            }

            while left != 0 {
              invariant every k in 0..64 {
                if has_bit(left, k) { tops[word][k] == top }
              }

              lane = 64 * word + masks.first_set_bit(left)
              proof lane_is_open(tops, lane, tier, at, transforms, standard, present)
              id = tier.candidates[at * block_size + lane].id
              if are_checked or leaves_alone(transforms, id, standard) {
                found.push(transforms[id])
              }

              left = masks.clear_first_set_bit(left)
            }
          }
        }
      }
    }
  }

  found
}

// The identity is first, and is usually the only one that gets this far.
inline fn leaves_alone(transforms: [Transform], id: Size, position: Position) -> Bool {
  require id < transforms.size

  id == 0 or transforms[id].apply(position) == position
}

// Finds the transforms that leave a standard position as it is, which are its stabilizer. They're
// what makes two of its moves the same play.
//
// The search's lanes rule out most transforms first, so this costs about as much as packing.

part of search

// Returns the ids of those that are allowed on the position, including the identity. An id repeats
// if its transform is allowed in several ways.
internal simd fn Search.stabilizer(
  self,
  transforms: [Transform],
  standard: Position,
) -> List<Size> {
  proved require transforms == transforms_of(@implied), standard.turn < @players

  present = if @has_blockers { standard.kinds_present() } else { 0 }
  var ids = List<Size>()
  for tier in @tiers[standard.turn] {
    if tier.turn != standard.turn { continue }

    match tier.lanes {
      :few(few) => {
        moved = moved_masks(@mask_tables[few.table_at], standard.occupied)
        for lane, candidate in tier.candidates {
          if moved[lane] == standard.occupied and candidate.blockers & present == 0 {
            if transforms[candidate.id].apply(standard) == standard { ids.push(candidate.id) }
          }
        }
      }
      :many(blocks) => {
        top = u8(max(standard.occupied.bit_width() - 1, 0))
        for at, block in blocks {
          tops = top_squares(block, @square_tables[block.table_at], standard.occupied, present)
          for word in 0..4 {
            var left = masks.bitmask_x64(k => tops[word][k] == top)
            while left != 0 {
              id = tier.candidates[at * block_size + 64 * word + masks.first_set_bit(left)].id
              if transforms[id].apply(standard) == standard { ids.push(id) }
              left = masks.clear_first_set_bit(left)
            }
          }
        }
      }
    }
  }

  ids
}

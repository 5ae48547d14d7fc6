// Finds the standard form of a position, among all those that a game's symmetries connect it to.
//
// The standard one has the lowest turn, then the lowest occupancy mask, and then the lowest kind on
// the highest square where they differ. Saved keys depend on that order, so it must never change.

import masks
import ./key { BadKey, Key }
import ./position { Cells, Player, Position, kinds_present, occupancy }
import ./shape { Misfit, Shape }
import ./symmetry { BadSymmetry, Implied, KindSet, Symmetry }
import ./transform { Transform }

// A few careless symmetries can generate all 64! orders of the squares, so the search needs an end.
// Chess has 16 transforms, and Quarto has 12,288.
const default_max_transforms = 65_536

pub type Board {
  pub readonly shape: Shape,
  // Every transform that `pack` can return. The identity is first.
  pub readonly transforms: List<Transform>,
  // For each turn, the transforms that could beat the identity, sorted by the turn that they give.
  rivals: List<List<Rival>>,
}

data Rival { id: Size, turn: Player, blockers: KindSet }

// `transform` takes the caller's position to the one in the key. It's `board.transforms` at
// `transform_id`, which is the smaller thing to store.
pub data Packed { key: Key, transform: read Transform, transform_id: Size }

// List only enough symmetries to generate the rest. Their combinations and inverses are found here.
pub fn Board.new(
  shape: Shape,
  symmetries: [Symmetry],
  max_transforms: Int = default_max_transforms,
) -> Board fails BadSymmetry {
  implied = symmetry.implied_by(shape, symmetries, max_transforms)
  Board {
    shape,
    transforms: implied.map(each => each.transform),
    rivals: List.filled_by(shape.players, turn => rivals_at(turn, implied)),
  }
}

fn rivals_at(own_turn: Player, implied: [Implied]) -> List<Rival> {
  var rivals = List<Rival>()
  for id in 1..implied.size {
    turn = implied[id].transform.apply_turn(own_turn)
    if turn > own_turn { continue }
    for blockers in implied[id].blocker_sets { rivals.push(Rival { id, turn, blockers }) }
  }

  rivals.sort_by(rival => rival.turn)
  rivals
}

// Returns the position's standard key, and the transform that leads to it. If several do, it's the
// one with the lowest id.
pub simd fn Board.pack(self, position: Position) -> Packed fails Misfit {
  from self
  claim never allocates

  if @shape.misfit(position) is some(misfit) { fail misfit }
  id = @standard_id(position)
  Packed {
    key: key.encode(@shape, @transforms[id].apply_inline(position)),
    transform: @transforms[id],
    transform_id: id,
  }
}

// Returns the standard position that a key holds. `Transform.undo` turns it into the caller's.
pub fn Board.unpack(self, bytes: [u8]) -> Position fails BadKey {
  claim never allocates

  key.decode(@shape, bytes)
}

// Returns the size of the key that `bytes` starts with, or none if it's cut short. So keys can be
// stored end to end, with nothing between them.
pub fn Board.key_size(self, bytes: [u8]) -> Size? { key.size_of_first(@shape, bytes) }

// The turn and the mask nearly always decide, so most rivals cost one shuffle and no recoloring.
inline fn Board.standard_id(self, position: Position) -> Size {
  present = kinds_present(position.cells)
  var best: Size = 0, best_turn = position.turn, best_mask = occupancy(position.cells)
  for rival in @rivals[position.turn] {
    if rival.turn > best_turn { break }
    if rival.blockers & present != 0 { continue }

    mask = @transforms[rival.id].moved_occupancy(position)
    if (rival.turn == best_turn) & (mask == best_mask) {
      cells = @transforms[rival.id].apply_inline(position).cells
      if has_lower_kinds(cells, @transforms[best].apply_inline(position).cells) { best = rival.id }
      continue
    }

    // Which one wins can't be predicted, so this chooses values and doesn't branch.
    wins = (rival.turn < best_turn) | (mask < best_mask)
    best = if wins { rival.id } else { best }
    best_mask = if wins { mask } else { best_mask }
    best_turn = rival.turn
  }

  best
}

// The highest square that differs has the highest bit in either mask, so it decides.
inline fn has_lower_kinds(a: Cells, b: Cells) -> Bool {
  masks.bitmask_x64(k => a[k] < b[k]) > masks.bitmask_x64(k => a[k] > b[k])
}

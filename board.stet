// Finds the standard form of a position, among all those that a game's symmetries connect it to.
//
// The standard one has the lowest turn, then the lowest occupancy mask, and then the lowest kind on
// the highest square where they differ. Saved keys depend on that order, so it must never change.

import masks
import ./key { BadKey, Key }
import ./position { Cells, Player, Position }
import ./shape { Misfit, Shape }
import ./symmetry { BadSymmetry, Implied, KindSet, Symmetry }
import ./transform { Transform }

// A few careless symmetries can generate all 64! orders of the squares, so the search needs an end.
// Chess has 16 transforms, and Quarto has 12,288.
const default_max_transforms = 65_536

pub type Board {
  pub readonly shape: Shape,
  // Every transform that `pack` can return. The identity is first.
  pub readonly transforms: List<Transform>,
  // For each turn, the transforms that could win, sorted by the turn that they give.
  candidates: List<List<Candidate>>,
}

data Candidate { id: Size, turn: Player, blockers: KindSet }

// `transform` takes the caller's position to the one in the key. It's `board.transforms` at
// `transform_id`, which is the smaller thing to store.
pub data Packed { key: Key, transform: read Transform, transform_id: Size }

// List only enough symmetries to generate the rest. Their combinations and inverses are found here.
pub fn Board.new(
  shape: Shape,
  symmetries: [Symmetry],
  max_transforms: Int = default_max_transforms,
) -> Board fails BadSymmetry {
  implied = symmetry.implied_by(shape, symmetries, max_transforms)
  Board {
    shape,
    transforms: implied.map(each => each.transform),
    candidates: List.filled_by(shape.players, turn => candidates_at(turn, implied)),
  }
}

fn candidates_at(own_turn: Player, implied: [Implied]) -> List<Candidate> {
  var candidates = List<Candidate>(), sure_turn = own_turn
  for id, each in implied {
    turn = each.transform.apply_turn(own_turn)
    for blockers in each.blocker_sets {
      candidates.push(Candidate { id, turn, blockers })
      if blockers == 0 { sure_turn = min(sure_turn, turn) }
    }
  }

  // Sorting by blockers too gives each turn's search much the same branches, so they're predicted.
  candidates.retain(candidate => candidate.turn <= sure_turn)
  candidates.sort_by(candidate => (candidate.turn, candidate.blockers))
  candidates
}

// Returns the position's standard key, and a transform that leads to it. A position that's already
// standard gets the identity.
pub simd fn Board.pack(self, position: Position) -> Packed fails Misfit {
  from self
  claim never allocates

  if @shape.misfit(position) is some(misfit) { fail misfit }
  id = @standard_id(position)
  transform = @transforms[id]
  occupied = transform.moved_occupancy(position.occupied)
  kinds = transform.moved_kinds(position.kinds())
  Packed {
    key: key.encode(@shape, occupied, kinds, transform.apply_turn(position.turn)),
    transform: @transforms[id],
    transform_id: id,
  }
}

// Returns the standard position that a key holds. `Transform.undo` turns it into the caller's.
pub fn Board.unpack(self, bytes: [u8]) -> Position fails BadKey {
  claim never allocates
  claim never panics

  key.decode(@shape, bytes)
}

// Returns the size of the key that `bytes` starts with, or none if it's cut short. So keys can be
// stored end to end, with nothing between them.
pub fn Board.key_size(self, bytes: [u8]) -> Size? { key.size_of_first(@shape, bytes) }

// The turn and the mask nearly always decide, so a candidate costs one shuffle and no recoloring.
inline fn Board.standard_id(self, position: Position) -> Size {
  present = position.kinds_present()
  var best: Size = 0, best_turn: Player = 15, best_mask = u64.max_value(), ties: Size = 0
  for candidate in @candidates[position.turn] {
    if candidate.turn > best_turn { break }
    if candidate.blockers & present != 0 { continue }

    // Which one wins can't be predicted, so this chooses values and doesn't branch.
    mask = @transforms[candidate.id].moved_occupancy(position.occupied)
    ties = if mask < best_mask { 1 } else { ties + Int(mask == best_mask) }
    best = if mask <= best_mask { candidate.id } else { best }
    best_mask = min(mask, best_mask)
    best_turn = candidate.turn
  }

  if ties == 1 { best } else { @break_tie(position, present, best_turn, best_mask) }
}

// Compares the kinds of the candidates that give this turn and mask. The first of equals wins.
inline fn Board.break_tie(
  self,
  position: Position,
  present: KindSet,
  turn: Player,
  mask: u64,
) -> Size {
  var best: Size = 0, best_kinds: Cells = [0xff; 64]  // Any real kinds are lower.
  for candidate in @candidates[position.turn] {
    if candidate.turn > turn { break }
    if candidate.blockers & present != 0 { continue }

    transform = @transforms[candidate.id]
    if transform.moved_occupancy(position.occupied) != mask { continue }
    if mask == 0 { return candidate.id }

    kinds = transform.moved_kinds(position.kinds())
    if has_lower_kinds(mask, kinds, best_kinds) {
      best = candidate.id
      best_kinds = kinds
    }
  }

  best
}

// The highest square that differs has the highest bit in either mask, so it decides.
inline fn has_lower_kinds(occupied: u64, a: Cells, b: Cells) -> Bool {
  occupied & masks.bitmask_x64(k => a[k] < b[k]) > occupied & masks.bitmask_x64(k => a[k] > b[k])
}

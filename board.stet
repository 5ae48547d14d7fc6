// A game's description, and the calls that pack and unpack its positions.

import sha256
import ./key { BadKey, Key, KeySize }
import ./nibbles { Words }
import ./position { Cells, Position }
import ./route { Candidate, Implied, Route, add_candidates }
import ./search { Search, Stabilizer, Standard, comes_first, transforms_of }
import ./shape { Misfit, Shape }
import ./symmetry { BadSymmetry, Symmetry, are_implied, connects }
import ./transform as transforms { Transform }

part proofs/board

// A few careless symmetries can generate all 64! orders of the squares, so the search needs an end.
// Chess has 16 transforms, and Quarto has 12,288.
const default_max_transforms = 65_536

pub type Board {
  pub readonly shape: Shape,
  // Every transform that `pack` can return. The identity is first.
  pub readonly transforms: List<Transform>,
  search: Search,
  // Every route, in order. A Search leaves out those that can never win, so it can't supply these.
  candidates: List<Candidate>,
  // The symmetries as they were declared, for claims.
  pub readonly symmetries: ProofOnly<List<Symmetry>>,
}
  claim @search.players == @shape.players and @transforms == transforms_of(@search.implied)
  claim are_implied(@search.implied, @shape, @symmetries) and 1 <= @transforms.size <= 1 << 32
  claim every each in @candidates { each.id < @transforms.size }

// It's the lowest of the positions that the symmetries connect to `position`.
pub spec fn Board.is_standard_for(self, standard: Position, position: Position) -> Bool {
  opaque

  connects(@symmetries, position, standard) and every other: Position {
    if connects(@symmetries, position, other) { comes_first(standard, other) }
  }
}

// The `transform_id` that `pack` returns for a position that fits. It's the same in every call.
pub spec fn Board.id_for(self, position: Position) -> Size { @standard_of(position).id }

// `transform` takes the caller's position to the one in the key. It's `board.transforms` at
// `transform_id`, which is the smaller thing to store.
pub data Packed { key: Key, transform: read Transform, transform_id: Size }

// It's enough to list symmetries that generate the rest. Combinations and inverses are found here.
pub fn Board.new(
  shape: Shape,
  symmetries: [Symmetry],
  max_transforms: Int = default_max_transforms,
) -> Board fails BadSymmetry {
  claim if succeeds {
    result.shape == shape
      and result.symmetries == symmetries
      and result.transforms.size <= max_transforms
  }

  claim (succeeds or fails :too_many_transforms(_))
    == every each in symmetries { each.suits(shape) }
  claim never panics

  implied = symmetry.implied_by(shape, symmetries, max_transforms)
  proof some_transform_is_allowed(implied, shape, symmetries, Position.new())
  Board {
    shape,
    transforms: implied.map(each => each.transform),
    search: Search.new(shape.players, implied),
    candidates: candidates_of(implied),
    symmetries: proof_only(symmetries),
  }
}

fn candidates_of(implied: [Implied]) -> List<Candidate> {
  claim every each in result { each.id < implied.size }

  var candidates = List<Candidate>()
  for id, each in implied { add_candidates(edit candidates, id, each.blocker_sets) }
  candidates.sorted()
}

// An id means nothing on another board, so a merge compares the two boards' transforms themselves.
internal fn Board.routes(self) -> List<Route> {
  claim every route in result { route.transform.stays_on(@shape) }

  @candidates.map(each => Route { transform: @transforms[each.id], blockers: each.blockers })
}

// Two boards share this when they have the same shape, and their symmetries combine into the same
// transforms, switched off by the same kinds. Saved books hold it, so it must never change.
internal fn Board.fingerprint(self) -> [u8; 32] {
  var hash = sha256.Sha256.new()
  hash.add([u8(@shape.squares), u8(@shape.kinds), u8(@shape.players)])
  for candidate in @candidates {
    transform = @transforms[candidate.id]
    hash.add(transform.squares.forward)
    hash.add(transform.kinds.forward)
    hash.add(transform.players.forward)
    hash.add(candidate.blockers.le_bytes())
  }

  hash.digest()
}

// Returns the position's standard key, and a transform that leads to it. A position that's already
// standard gets the identity.
pub simd fn Board.pack(self, position: Position) -> Packed fails Misfit {
  from self
  claim succeeds == @shape.fits(position)
  claim if fails misfit { @shape.is_misfit(position, misfit) }
  claim if succeeds {
    standard = result.transform.apply(position)
    @is_standard_for(standard, position) and key.is_key_of(result.key.bytes(), @shape, standard)
  }

  claim if succeeds {
    result.transform_id == @id_for(position)
      and result.transform == @transforms[result.transform_id]
  }

  claim never allocates
  claim never panics
  claim terminates

  standard = @standard(position)
  words = @encode(position.kinds(), standard, proof_only(position))
  proof transforms.pieces_are_kept(@transforms[standard.id], position)
  Packed {
    key: key.key_of(words, @key_size_for(position.occupied)),
    transform: @transforms[standard.id],
    transform_id: standard.id,
  }
}

// These are the steps of `pack`, for a Book to run on many positions at a time.
internal inline fn Board.standard(self, position: Position) -> Standard fails Misfit {
  claim succeeds == @shape.fits(position)
  claim if fails misfit { @shape.is_misfit(position, misfit) }
  claim if succeeds { @picks(result, position) }
  claim never panics
  claim terminates

  if @shape.misfit(position, position.kinds()) is some(misfit) { fail misfit }
  proof some_transform_is_allowed(@search.implied, @shape, @symmetries, position)
  standard = @search.standard(@transforms, position)
  proof lowest_is_standard(self, standard, position)
  standard
}

internal inline fn Board.encode(
  self,
  own_kinds: Cells,
  standard: Standard,
  position: ProofOnly<Position>,
) -> Words {
  proved require own_kinds == position.kinds(), @picks(standard, position)
  claim key.spells(result, @shape, @transforms[standard.id].apply(position))

  kinds = @transforms[standard.id].moved_kinds(own_kinds)
  proof transforms.shortcut_is_applied(@transforms[standard.id], position)
  key.encode(@shape, standard.occupied, kinds, standard.turn)
}

internal inline fn Board.key_size_for(self, occupied: u64) -> KeySize {
  key.size_for(@shape, occupied)
}

// Returns the transforms that are allowed on a standard position, and don't change it.
internal fn Board.stabilizer(self, standard: Position) -> Stabilizer {
  from self
  proved require @shape.fits(standard)

  @search.stabilizer(@transforms, standard)
}

// Returns the standard position that a key holds. `Transform.undo` turns it into the caller's.
pub fn Board.unpack(self, bytes: [u8]) -> Position fails BadKey {
  claim if succeeds { key.is_key_of(bytes, @shape, result) }
  claim if fails {
    every position: Position { not key.is_key_of(bytes, @shape, position) }
  }

  claim never allocates
  claim never panics

  key.decode(@shape, bytes)
}

// Returns the size of the key that `bytes` starts with, or none if it's cut short. So keys can be
// stored end to end, with nothing between them.
pub fn Board.key_size(self, bytes: [u8]) -> Size? {
  claim every position: Position {
    every size in 0..=bytes.size {
      if key.is_key_of(bytes[..size], @shape, position) { result == size }
    }
  }

  claim if result is some(size) { size <= bytes.size }
  claim never panics

  proof key.size_is_in_mask(bytes, @shape)
  key.size_of_first(@shape, bytes)
}

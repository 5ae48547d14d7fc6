// Checks the symmetries that a caller declares, and works out all that follow from them.

import ./permutation { Permutation }
import ./shape { Shape }
import ./transform { Transform, identity }

// A change that preserves play. Item n of a list says what square, kind or player n becomes, and an
// empty list changes nothing. The symmetry isn't used on a position that has a piece of any kind in
// `unless`.
pub data Symmetry {
  squares: List<Int> = [],
  kinds: List<Int> = [],
  players: List<Int> = [],
  unless: List<Int> = [],
}

// The first four hold the symmetry's index in the caller's list, and the last holds the limit.
pub type BadSymmetry =
  | bad_squares(Int)
  | bad_kinds(Int)
  | bad_players(Int)
  | bad_unless(Int)
  | too_many_transforms(Int)

pub BadSymmetry is Shown {
  fn text(self) -> Text {
    match self {
      :bad_squares(at) => "symmetry {at} doesn't list each of the board's squares once"
      :bad_kinds(at) => "symmetry {at} doesn't list each of the board's piece kinds once"
      :bad_players(at) => "symmetry {at} doesn't list each of the board's players once"
      :bad_unless(at) => "symmetry {at} has a piece kind in `unless` that the board doesn't have"
      :too_many_transforms(limit) => "the symmetries make more than max_transforms ({limit})"
    }
  }
}

// Bit n stands for kind n.
pub type KindSet = u16

// A way to get from one position to another, if the first has none of the kinds in `blockers`.
data Route { transform: Transform, blockers: KindSet }

// A transform that some chain of symmetries adds up to. Different chains can be blocked by
// different kinds, so it may be used on a position if any one of these sets is absent from it.
pub data Implied { transform: Transform, blocker_sets: List<KindSet> }

// Returns what every chain of the symmetries and their inverses adds up to. The identity is first,
// and the order doesn't depend on how the symmetries were listed.
pub fn implied_by(shape: Shape, symmetries: [Symmetry], max_transforms: Int) -> List<Implied>
    fails BadSymmetry {
  var steps = List<Route>()
  for at, symmetry in symmetries {
    step = checked_route(shape, symmetry, at)
    steps.push(step)
    steps.push(step.inverse())
  }

  var found = Map<Transform, List<KindSet>>(), pending = Deque<Route>()
  pending.push_back(Route { transform: identity(), blockers: 0 })
  while pending.pop_front() is some(route) {
    if not add_if_new(edit found.get_or_insert(route.transform, []), route.blockers) { continue }
    if found.size > max_transforms { fail :too_many_transforms(max_transforms) }
    for step in steps { pending.push_back(route.then(step)) }
  }

  var implied = found.map((transform, blocker_sets) => Implied { transform, blocker_sets })
  implied.sort_by(each => sort_key(each.transform))
  implied
}

// Adds a set unless one of the others is part of it, and so already allows all that it would.
fn add_if_new(edit blocker_sets: List<KindSet>, blockers: KindSet) -> Bool {
  if blocker_sets.any(known => known & ~blockers == 0) { return false }
  blocker_sets.retain(known => blockers & ~known != 0)
  blocker_sets.push(blockers)
  true
}

fn sort_key(transform: Transform) -> List<u8> {
  concat([transform.squares.forward, transform.kinds.forward, transform.players.forward])
}

fn checked_route(shape: Shape, symmetry: Symmetry, at: Int) -> Route fails BadSymmetry {
  transform = Transform {
    squares: permutation_of<64>(symmetry.squares, shape.squares) else fail :bad_squares(at),
    kinds: permutation_of<16>(symmetry.kinds, shape.kinds) else fail :bad_kinds(at),
    players: permutation_of<16>(symmetry.players, shape.players) else fail :bad_players(at),
  }

  var blockers: KindSet = 0
  for kind in symmetry.unless {
    if kind < 0 or kind >= shape.kinds { fail :bad_unless(at) }
    blockers |= u16(1) << kind
  }

  Route { transform, blockers }
}

fn permutation_of<n>(images: [Int], count: Size) -> Permutation<n>? {
  require count <= n <= 256

  if images.is_empty() or images.size == count { Permutation<n>.of(images) } else { none }
}

// The way back starts from a position whose kinds have been changed, so its blockers change too.
fn Route.inverse(self) -> Route {
  Route { transform: @transform.inverse(), blockers: renamed(@blockers, @transform.kinds.forward) }
}

// `next` looks at the kinds that this route leaves, so its blockers are traced back to the start.
fn Route.then(self, next: Route) -> Route {
  Route {
    transform: @transform.then(next.transform),
    blockers: @blockers | renamed(next.blockers, @transform.kinds.backward),
  }
}

fn renamed(kinds: KindSet, names: [u8; 16]) -> KindSet {
  var result: KindSet = 0
  for kind in 0..16 { result |= ((kinds >> kind) & 1) << Int(names[kind]) }
  result
}

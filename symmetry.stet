// Checks the symmetries that a caller declares, and works out all that follow from them.

import ./permutation { Permutation, image_of, is_rearrangement }
import ./position { Position }
import ./shape { Shape }
import ./transform as transforms { Transform, identity }

part proofs/symmetry

// A change that preserves play. Item n of a list says what square, kind or player n becomes, and an
// empty list changes nothing. The symmetry isn't used on a position that has a piece of any kind in
// `unless`.
pub data Symmetry {
  squares: List<Int> = [],
  kinds: List<Int> = [],
  players: List<Int> = [],
  unless: List<Int> = [],
}

// The symmetry is allowed on `before`, and turns it into `after`.
pub spec fn Symmetry.takes(self, before: Position, after: Position) -> Bool {
  opaque

  after.turn == image_of(@players, before.turn) and every square in 0..64 {
    to = image_of(@squares, square)
    0 <= to < 64 and match before.piece_at(square) {
      none => after.piece_at(to) is none
      some(kind) => not @unless.has(kind)
        and after.piece_at(to) is some(moved)
        and moved == image_of(@kinds, kind)
    }
  }
}

pub spec fn are_neighbors(symmetries: [Symmetry], a: Position, b: Position) -> Bool {
  opaque

  any symmetry in symmetries { symmetry.takes(a, b) or symmetry.takes(b, a) }
}

pub spec data Chain { positions: List<Position> }

pub spec fn Chain.links(self, symmetries: [Symmetry], a: Position, b: Position) -> Bool {
  @positions.size > 0
    and @positions[0] == a
    and @positions[@positions.size - 1] == b
    and every at in 1..@positions.size {
      are_neighbors(symmetries, @positions[at - 1], @positions[at])
    }
}

// Some chain of the symmetries, each used forward or backward, leads from one position to the
// other.
pub spec fn connects(symmetries: [Symmetry], a: Position, b: Position) -> Bool {
  opaque

  any chain: Chain { chain.links(symmetries, a, b) }
}

pub spec fn Symmetry.suits(self, shape: Shape) -> Bool {
  is_list_for(@squares, shape.squares)
    and is_list_for(@kinds, shape.kinds)
    and is_list_for(@players, shape.players)
    and every kind in @unless { 0 <= kind < shape.kinds }
}

spec fn is_list_for(images: [Int], count: Int) -> Bool {
  images.size == 0 or (images.size == count and is_rearrangement(images))
}

// The first four hold the symmetry's index in the caller's list, and the last holds the limit.
pub type BadSymmetry =
  | bad_squares(Int)
  | bad_kinds(Int)
  | bad_players(Int)
  | bad_unless(Int)
  | too_many_transforms(Int)

pub BadSymmetry is Shown {
  fn text(self) -> Text {
    match self {
      :bad_squares(at) => "symmetry {at} doesn't list each of the board's squares once"
      :bad_kinds(at) => "symmetry {at} doesn't list each of the board's piece kinds once"
      :bad_players(at) => "symmetry {at} doesn't list each of the board's players once"
      :bad_unless(at) => "symmetry {at} has a piece kind in `unless` that the board doesn't have"
      :too_many_transforms(limit) => "the symmetries make more than max_transforms ({limit})"
    }
  }
}

// Bit n stands for kind n.
pub type KindSet = u16

// The position has none of these kinds.
pub spec fn is_clear(position: Position, blockers: KindSet) -> Bool {
  opaque

  every square in 0..64 {
    if position.piece_at(square) is some(kind) { not has_bit(blockers, kind) }
  }
}

// A way to get from one position to another, if the first has none of the kinds in `blockers`.
data Route { transform: Transform, blockers: KindSet }

// The blockers of the routes to each transform.
type Found = Map<Transform, List<KindSet>>

// A transform that some chain of symmetries adds up to. Different chains can be blocked by
// different kinds, so it may be used on a position if any one of these sets is absent from it.
pub data Implied { transform: Transform, blocker_sets: List<KindSet> }

pub spec fn Implied.is_allowed(self, position: Position) -> Bool {
  any blockers in @blocker_sets { is_clear(position, blockers) }
}

// The transforms that are allowed on a position lead to just those that it's connected to.
pub spec fn are_implied(implied: [Implied], shape: Shape, symmetries: [Symmetry]) -> Bool {
  opaque

  (every each in implied { each.transform.stays_on(shape) }) and every a: Position {
    every b: Position {
      connects(symmetries, a, b)
        == any each in implied { each.is_allowed(a) and each.transform.apply(a) == b }
    }
  }
}

// Returns what every chain of the symmetries and their inverses adds up to. The identity is first,
// and the order doesn't depend on how the symmetries were listed.
pub fn implied_by(shape: Shape, symmetries: [Symmetry], max_transforms: Int) -> List<Implied>
    fails BadSymmetry {
  claim if succeeds {
    are_implied(result, shape, symmetries) and result.size <= min(max_transforms, 1 << 32)
  }

  claim (succeeds or fails :too_many_transforms(_))
    == every symmetry in symmetries { symmetry.suits(shape) }

  steps = checked_steps(shape, symmetries)

  // Only a route that's new is queued. Otherwise the queue would grow to the number of transforms
  // times the number of steps, which for a careless description is more than memory holds.
  var found = Found(), pending = Deque<Route>()
  start = Route { transform: identity(), blockers: 0 }
  spec empty = found
  _ = add_route(edit found, start)
  pending.push_back(start)
  proof search_starts(empty, found, shape, symmetries)
  loop {
    // All that's found is connected, and each step from it is found or will be tried.
    invariant is_on_track(found, pending.items(), start, [], shape, symmetries)
    invariant found.size <= max_transforms or pending.size > 0

    spec waiting = pending.items()
    route = pending.pop_front() else break
    if found.size > max_transforms { fail :too_many_transforms(max_transforms) }
    proof route_is_taken_up(found, waiting, start, steps, shape, symmetries)
    for at, step in steps {
      invariant is_on_track(found, pending.items(), route, steps[at..], shape, symmetries)

      spec before = found
      spec queued = pending.items()
      next = route.then(step)
      is_new = add_route(edit found, next)
      if is_new { pending.push_back(next) }
      proof step_is_taken(
        before,
        found,
        queued,
        pending.items(),
        is_new,
        route,
        steps,
        at,
        shape,
        symmetries,
      )
    }

    proof route_is_done(found, pending.items(), route, start, shape, symmetries)
  }

  var implied = found.map((transform, blocker_sets) => Implied { transform, blocker_sets })
  spec unsorted = implied
  implied.sort_by(each => sort_key(each.transform))
  proof search_ends(found, start, unsorted, implied, shape, symmetries)
  implied
}

// Returns a route for each symmetry, and one for its inverse.
fn checked_steps(shape: Shape, symmetries: [Symmetry]) -> List<Route> fails BadSymmetry {
  claim succeeds == every symmetry in symmetries { symmetry.suits(shape) }
  claim never fails :too_many_transforms(_)
  claim if succeeds { are_steps(result, shape, symmetries) }

  var steps = List<Route>()
  for at, symmetry in symmetries {
    step = checked_route(shape, symmetry, at)
    steps.push(step)
    steps.push(step.inverse())
  }

  proof steps_go_both_ways(steps, shape, symmetries)
  steps
}

fn add_route(edit found: Found, route: Route) -> Bool {
  claim is_added(old found, found, route, result)
  claim if not result { found.size == old found.size }

  add_if_new(edit found.get_or_insert(route.transform, []), route.blockers)
}

// Adds a set unless one of the others is part of it, and so already allows all that it would.
fn add_if_new(edit blocker_sets: List<KindSet>, blockers: KindSet) -> Bool {
  claim result == not any known in old blocker_sets { known & ~blockers == 0 }
  claim blocker_sets
    == if result {
      (old blocker_sets).filter(known => blockers & ~known != 0) + [blockers]
    } else {
      old blocker_sets
    }

  if blocker_sets.any(known => known & ~blockers == 0) { return false }
  blocker_sets.retain(known => blockers & ~known != 0)
  blocker_sets.push(blockers)
  true
}

fn sort_key(transform: Transform) -> List<u8> {
  concat([transform.squares.forward, transform.kinds.forward, transform.players.forward])
}

fn checked_route(shape: Shape, symmetry: Symmetry, at: Int) -> Route fails BadSymmetry {
  claim succeeds == symmetry.suits(shape)
  claim never fails :too_many_transforms(_)
  claim if succeeds { is_step(result, shape, symmetry) }

  transform = Transform {
    squares: permutation_of<64>(symmetry.squares, shape.squares) else fail :bad_squares(at),
    kinds: permutation_of<16>(symmetry.kinds, shape.kinds) else fail :bad_kinds(at),
    players: permutation_of<16>(symmetry.players, shape.players) else fail :bad_players(at),
  }

  var blockers: KindSet = 0
  for done, kind in symmetry.unless {
    invariant every k in 0..done { 0 <= symmetry.unless[k] < shape.kinds }
    invariant every k in 0..16 { has_bit(blockers, k) == symmetry.unless[..done].has(k) }

    if kind < 0 or kind >= shape.kinds { fail :bad_unless(at) }
    blockers |= u16(1) << kind
  }

  proof route_is_step(Route { transform, blockers }, shape, symmetry)
  Route { transform, blockers }
}

fn permutation_of<n>(images: [Int], count: Size) -> Permutation<n>? {
  require count <= n <= 256
  claim (result is not none) == is_list_for(images, count)
  claim if result is some(made) {
    every i in 0..n { made.forward[i] == image_of(images, i) }
  }

  if images.is_empty() or images.size == count { Permutation<n>.of(images) } else { none }
}

// The way back starts from a position whose kinds have been changed, so its blockers change too.
fn Route.inverse(self) -> Route {
  Route { transform: @transform.inverse(), blockers: renamed(@blockers, @transform.kinds) }
}

// `next` looks at the kinds that this route leaves, so its blockers are traced back to the start.
fn Route.then(self, next: Route) -> Route {
  Route {
    transform: @transform.then(next.transform),
    blockers: @blockers | renamed(next.blockers, @transform.kinds.inverse()),
  }
}

fn renamed(kinds: KindSet, names: Permutation<16>) -> KindSet {
  claim every kind in 0..16 {
    has_bit(result, Int(names.forward[kind])) == has_bit(kinds, kind)
  }

  var changed: KindSet = 0
  for kind in 0..16 {
    invariant every k in 0..16 {
      has_bit(changed, Int(names.forward[k])) == (k < kind and has_bit(kinds, k))
    }

    changed |= ((kinds >> kind) & 1) << Int(names.forward[kind])
  }

  changed
}

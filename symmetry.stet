// Checks the symmetries that a caller declares, and works out all that follow from them.

import ./permutation { Permutation, image_of, is_rearrangement }
import ./position { Position }
import ./route {
  Found, Implied, KindSet, Route, add_route, is_added, is_clear, is_covered, is_in, renamed,
  routes_in,
}
import ./shape { Shape }
import ./transform as transforms { Transform, identity }

part proofs/symmetry

// A change that preserves play. Item n of a list says what square, kind or player n becomes, and an
// empty list changes nothing. It links a position to its image, in both directions, unless that
// position has a piece of any kind in `unless`.
//
// `unless` looks at the pieces on the board, and never at a piece that a move drops or promotes to.
// A game with such moves has to leave out a symmetry that they'd break.
pub data Symmetry {
  squares: List<Int> = [],
  kinds: List<Int> = [],
  players: List<Int> = [],
  unless: List<Int> = [],
}

// The symmetry is allowed on `before`, and turns it into `after`.
pub spec fn Symmetry.takes(self, before: Position, after: Position) -> Bool {
  opaque

  after.turn == image_of(@players, before.turn) and every square in 0..64 {
    to = image_of(@squares, square)
    0 <= to < 64 and match before.piece_at(square) {
      none => after.piece_at(to) is none
      some(kind) => not @unless.has(kind)
        and after.piece_at(to) is some(moved)
        and moved == image_of(@kinds, kind)
    }
  }
}

pub spec fn are_neighbors(symmetries: [Symmetry], a: Position, b: Position) -> Bool {
  opaque

  any symmetry in symmetries { symmetry.takes(a, b) or symmetry.takes(b, a) }
}

pub spec data Chain { positions: List<Position> }

pub spec fn Chain.links(self, symmetries: [Symmetry], a: Position, b: Position) -> Bool {
  @positions.size > 0
    and @positions[0] == a
    and @positions[@positions.size - 1] == b
    and every at in 1..@positions.size {
      are_neighbors(symmetries, @positions[at - 1], @positions[at])
    }
}

// Some chain of the symmetries, each used forward or backward, leads from one position to the
// other.
pub spec fn connects(symmetries: [Symmetry], a: Position, b: Position) -> Bool {
  opaque

  any chain: Chain { chain.links(symmetries, a, b) }
}

pub spec fn Symmetry.suits(self, shape: Shape) -> Bool {
  is_list_for(@squares, shape.squares)
    and is_list_for(@kinds, shape.kinds)
    and is_list_for(@players, shape.players)
    and every kind in @unless { 0 <= kind < shape.kinds }
}

spec fn is_list_for(images: [Int], count: Int) -> Bool {
  images.size == 0 or (images.size == count and is_rearrangement(images))
}

// The first four hold the symmetry's index in the caller's list, and the last holds the limit.
pub type BadSymmetry =
  | bad_squares(Int)
  | bad_kinds(Int)
  | bad_players(Int)
  | bad_unless(Int)
  | too_many_transforms(Int)

pub BadSymmetry is Shown {
  fn text(self) -> Text {
    match self {
      :bad_squares(at) => "symmetry {at} doesn't list each of the board's squares once"
      :bad_kinds(at) => "symmetry {at} doesn't list each of the board's piece kinds once"
      :bad_players(at) => "symmetry {at} doesn't list each of the board's players once"
      :bad_unless(at) => "symmetry {at} has a piece kind in `unless` that the board doesn't have"
      :too_many_transforms(limit) => "the symmetries make more than max_transforms ({limit})"
    }
  }
}

// The transforms that are allowed on a position lead to just those that it's connected to.
pub spec fn are_implied(implied: [Implied], shape: Shape, symmetries: [Symmetry]) -> Bool {
  opaque

  (every each in implied { each.transform.stays_on(shape) }) and every a: Position {
    every b: Position {
      connects(symmetries, a, b)
        == any each in implied { each.is_allowed(a) and each.transform.apply(a) == b }
    }
  }
}

// Returns what every chain of the symmetries and their inverses adds up to. The identity is first,
// and the order doesn't depend on how the symmetries were listed.
pub fn implied_by(shape: Shape, symmetries: [Symmetry], max_transforms: Int) -> List<Implied>
    fails BadSymmetry {
  claim if succeeds {
    are_implied(result, shape, symmetries) and result.size <= min(max_transforms, 1 << 32)
  }

  claim (succeeds or fails :too_many_transforms(_))
    == every symmetry in symmetries { symmetry.suits(shape) }

  // Those with the fewest blockers come first, since they cover the most of the others.
  var declared = checked_routes(shape, symmetries)
  spec listed = declared
  declared.sort_by(route => route.blockers.count_ones())

  var found = Found(), steps = List<Route>()
  spec empty = found
  spec var used = List<Symmetry>()
  _ = add_route(edit found, Route { transform: identity(), blockers: 0 })
  if found.size > max_transforms { fail :too_many_transforms(max_transforms) }
  proof search_starts(empty, found, shape)
  for at, route in declared {
    // What's found is just what the symmetries in `used` connect, and has each route so far.
    invariant is_on_track(found, [], [], shape, used) and are_steps(steps, shape, used)
    invariant every each in declared[..at] { is_sound(each, shape, used) }

    // Each step is taken from every route, so a symmetry that others add up to is left out.
    if is_covered(found, route) {
      proof covered_is_sound(found, route, shape, used)
      continue
    }

    // The routes so far have taken the earlier steps, but new routes have to take them all.
    var routes = routes_in(found), taken = steps.size
    spec symmetry = symmetry_for(route, shape, symmetries)
    proof symmetry_is_used(found, routes, steps, route, symmetry, shape, used)
    spec used = used + [symmetry]
    steps.push(route)
    steps.push(route.inverse())
    while not routes.is_empty() {
      // All that's found is connected, and each step from it is found or is about to be taken.
      invariant 0 <= taken <= steps.size and is_on_track(found, routes, steps[taken..], shape, used)

      spec before = found
      fresh = take_steps(edit found, routes, steps[taken..], max_transforms)
      proof steps_are_taken(before, found, routes, fresh, steps, taken, shape, used)
      routes = fresh
      taken = 0
    }

    proof nothing_is_left(found, steps[taken..], shape, used)
  }

  var implied = found.map((transform, blocker_sets) => Implied { transform, blocker_sets })
  spec unsorted = implied
  implied.sort_by(each => sort_key(each.transform))
  proof search_ends(found, unsorted, implied, shape, used)
  proof used_are_enough(implied, listed, shape, used, symmetries)
  implied
}

// Returns a route for each symmetry.
fn checked_routes(shape: Shape, symmetries: [Symmetry]) -> List<Route> fails BadSymmetry {
  claim succeeds == every symmetry in symmetries { symmetry.suits(shape) }
  claim never fails :too_many_transforms(_)
  claim if succeeds { are_routes_for(result, shape, symmetries) }

  var routes = List<Route>()
  for at, symmetry in symmetries { routes.push(checked_route(shape, symmetry, at)) }
  routes
}

// Takes each step from each route, and returns the routes that are new.
fn take_steps(
  edit found: Found,
  routes: [Route],
  steps: [Route],
  max_transforms: Int,
) -> List<Route> fails BadSymmetry {
  proved require found.size <= max_transforms
  claim succeeds or fails :too_many_transforms(_)
  claim if succeeds {
    found.size <= max_transforms
      and has_grown(old found, found, result)
      and follow(result, routes, steps)
      and every route in routes {
        every step in steps { covers(found, route.then(step)) }
      }
  }

  var fresh = List<Route>()
  for at, route in routes {
    invariant has_grown(old found, found, fresh) and follow(fresh, routes, steps)
    invariant every earlier in routes[..at] {
      every step in steps { covers(found, earlier.then(step)) }
    }

    for done, step in steps {
      invariant has_grown(old found, found, fresh) and follow(fresh, routes, steps)
      invariant every earlier in routes[..at] {
        every each in steps { covers(found, earlier.then(each)) }
      }

      invariant every each in steps[..done] { covers(found, route.then(each)) }

      spec before = found
      next = route.then(step)
      is_new = add_route(edit found, next)
      if found.size > max_transforms { fail :too_many_transforms(max_transforms) }
      proof step_is_taken(old found, before, found, fresh, next, is_new)
      if is_new { fresh.push(next) }
    }
  }

  fresh
}

fn sort_key(transform: Transform) -> List<u8> {
  concat([transform.squares.forward, transform.kinds.forward, transform.players.forward])
}

fn checked_route(shape: Shape, symmetry: Symmetry, at: Int) -> Route fails BadSymmetry {
  claim succeeds == symmetry.suits(shape)
  claim never fails :too_many_transforms(_)
  claim if succeeds { is_step(result, shape, symmetry) }

  transform = Transform {
    squares: permutation_of<64>(symmetry.squares, shape.squares) else fail :bad_squares(at),
    kinds: permutation_of<16>(symmetry.kinds, shape.kinds) else fail :bad_kinds(at),
    players: permutation_of<16>(symmetry.players, shape.players) else fail :bad_players(at),
  }

  var blockers: KindSet = 0
  for done, kind in symmetry.unless {
    invariant every k in 0..done { 0 <= symmetry.unless[k] < shape.kinds }
    invariant every k in 0..16 { has_bit(blockers, k) == symmetry.unless[..done].has(k) }

    if kind < 0 or kind >= shape.kinds { fail :bad_unless(at) }
    blockers |= u16(1) << kind
  }

  proof route_is_step(Route { transform, blockers }, shape, symmetry)
  Route { transform, blockers }
}

fn permutation_of<n>(images: [Int], count: Size) -> Permutation<n>? {
  require count <= n <= 256
  claim (result is not none) == is_list_for(images, count)
  claim if result is some(made) {
    every i in 0..n { made.forward[i] == image_of(images, i) }
  }

  if images.is_empty() or images.size == count { Permutation<n>.of(images) } else { none }
}

// A route is a transform together with the kinds that switch it off, which are its blockers. There
// can be several routes to one transform, since different chains of symmetries can add up to it.
//
// Routes take three forms, each for its own job:
// - A Route holds its transform, so it can be chained with another, or compared with another
//   board's. `Board.new` and merging work with those, and don't keep them.
// - An Implied has all the routes to one transform. A board's list of those gives each transform
//   its id, and is what the claims speak of. Found is that list while it's being collected.
// - A Candidate has the id in place of the transform, so it's a twelfth of a Route's size. A Board
//   and its Search keep those.

import ./permutation { Permutation }
import ./position { Player, Position }
import ./transform { Transform }

part proofs/route

// Bit n stands for kind n.
pub type KindSet = u16

// The position has none of these kinds.
pub spec fn is_clear(position: Position, blockers: KindSet) -> Bool {
  opaque

  every square in 0..64 {
    if position.piece_at(square) is some(kind) { not has_bit(blockers, kind) }
  }
}

// A way to get from one position to another, if the first has none of the kinds in `blockers`.
pub data Route { transform: Transform, blockers: KindSet }

// The way back starts from a position whose kinds have been changed, so its blockers change too.
pub fn Route.inverse(self) -> Route {
  Route { transform: @transform.inverse(), blockers: renamed(@blockers, @transform.kinds) }
}

// `next` looks at the kinds that this route leaves, so its blockers are traced back to the start.
pub fn Route.then(self, next: Route) -> Route {
  Route {
    transform: @transform.then(next.transform),
    blockers: @blockers | renamed(next.blockers, @transform.kinds.inverse()),
  }
}

pub fn renamed(kinds: KindSet, names: Permutation<16>) -> KindSet {
  claim every kind in 0..16 {
    has_bit(result, Int(names.forward[kind])) == has_bit(kinds, kind)
  }

  var changed: KindSet = 0
  for kind in 0..16 {
    invariant every k in 0..16 {
      has_bit(changed, Int(names.forward[k])) == (k < kind and has_bit(kinds, k))
    }

    changed |= ((kinds >> kind) & 1) << Int(names.forward[kind])
  }

  changed
}

// A transform that some chain of symmetries adds up to, and the blockers of each route to it.
pub data Implied { transform: Transform, blocker_sets: List<KindSet> }

pub spec fn Implied.is_allowed(self, position: Position) -> Bool {
  any blockers in @blocker_sets { is_clear(position, blockers) }
}

// Each entry is an Implied, in a Map so that a new route can be looked up by its transform.
pub type Found = Map<Transform, List<KindSet>>

pub fn routes_in(found: Found) -> List<Route> {
  claim every route: Route { result.has(route) == is_in(found, route) }

  var routes = List<Route>()
  for transform, blocker_sets in found {
    invariant every route: Route {
      routes.has(route) == (is_in(found, route) and not _rest.has(route.transform))
    }

    spec earlier = routes
    for at, blockers in blocker_sets {
      invariant every route: Route {
        routes.has(route)
          == (earlier.has(route)
            or (route.transform == transform and blocker_sets[..at].has(route.blockers)))
      }

      routes.push(Route { transform, blockers })
    }
  }

  routes
}

// A route to the same transform has been found, and is open whenever this one is.
pub fn is_covered(found: Found, route: Route) -> Bool {
  found.get(route.transform) is some(sets) and sets.any(known => known & ~route.blockers == 0)
}

pub fn add_route(edit found: Found, route: Route) -> Bool {
  claim is_added(old found, found, route, result)

  add_if_new(edit found.get_or_insert(route.transform, []), route.blockers)
}

// Adds a set unless one of the others is part of it, and so already allows all that it would.
fn add_if_new(edit blocker_sets: List<KindSet>, blockers: KindSet) -> Bool {
  claim result == not any known in old blocker_sets { known & ~blockers == 0 }
  claim blocker_sets
    == if result {
      (old blocker_sets).filter(known => blockers & ~known != 0) + [blockers]
    } else {
      old blocker_sets
    }

  if blocker_sets.any(known => known & ~blockers == 0) { return false }
  blocker_sets.retain(known => blockers & ~known != 0)
  blocker_sets.push(blockers)
  true
}

// A route to the transform that has this id on its board.
pub data Candidate { id: Size, blockers: KindSet }

pub Candidate is Ordered

pub fn add_candidates(edit candidates: List<Candidate>, id: Size, blocker_sets: [KindSet]) {
  claim every each: Candidate {
    candidates.has(each)
      == ((old candidates).has(each) or (each.id == id and blocker_sets.has(each.blockers)))
  }

  for blockers in blocker_sets { candidates.push(Candidate { id, blockers }) }
}

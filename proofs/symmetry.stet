// Why `implied_by` finds a transform for each chain of symmetries, and for nothing else.

part of symmetry

pub proof fn connects_itself(symmetries: [Symmetry], a: Position) {
  claim connects(symmetries, a, a)

  chain_connects(Chain { positions: [a] }, symmetries, a, a)
}

proof fn chain_connects(chain: Chain, symmetries: [Symmetry], a: Position, b: Position) {
  require chain.links(symmetries, a, b)
  claim connects(symmetries, a, b)
}

pub proof fn connects_neighbors(symmetries: [Symmetry], a: Position, b: Position, c: Position) {
  require connects(symmetries, a, b), are_neighbors(symmetries, b, c)
  claim connects(symmetries, a, c)

  unfold connects(symmetries, a, b)
  prove every chain: Chain {
    if chain.links(symmetries, a, b) { connects(symmetries, a, c) }
  } by {
    chain_connects(Chain { positions: chain.positions + [c] }, symmetries, a, c)
  }
}

pub proof fn connects_onward(symmetries: [Symmetry], a: Position, b: Position, c: Position) {
  require connects(symmetries, a, b), connects(symmetries, b, c)
  claim connects(symmetries, a, c)

  prove every chain: Chain {
    if chain.links(symmetries, b, c) { connects(symmetries, a, c) }
  } by {
    prove every at in 0..chain.positions.size { connects(symmetries, a, chain.positions[at]) } by {
      if at > 0 {
        connects_neighbors(symmetries, a, chain.positions[at - 1], chain.positions[at])
      }
    }
  }
}

pub proof fn connects_back(symmetries: [Symmetry], a: Position, b: Position) {
  require connects(symmetries, a, b)
  claim connects(symmetries, b, a)

  prove every chain: Chain {
    if chain.links(symmetries, a, b) { connects(symmetries, b, a) }
  } by {
    connects_itself(symmetries, a)
    prove every at in 0..chain.positions.size { connects(symmetries, chain.positions[at], a) } by {
      if at > 0 {
        (earlier, here) = (chain.positions[at - 1], chain.positions[at])
        connects_neighbors(symmetries, here, here, earlier)
        connects_onward(symmetries, here, earlier, a)
      }
    }
  }
}

// Neither the order of the symmetries nor a repeat changes what they connect.
pub proof fn connects_in_any_order(
  listed: [Symmetry],
  relisted: [Symmetry],
  a: Position,
  b: Position,
) {
  require every symmetry in listed { relisted.has(symmetry) }
  require connects(listed, a, b)
  claim connects(relisted, a, b)
}

// The route does just what the symmetry says.
spec fn is_step(route: Route, shape: Shape, symmetry: Symmetry) -> Bool {
  opaque

  route.transform.stays_on(shape) and every a: Position {
    every b: Position { route.takes(a, b) == symmetry.takes(a, b) }
  }
}

proof fn route_is_step(route: Route, shape: Shape, symmetry: Symmetry) {
  require symmetry.suits(shape)
  require every i in 0..64 {
    route.transform.squares.forward[i] == image_of(symmetry.squares, i)
  }

  require every i in 0..16 {
    route.transform.kinds.forward[i] == image_of(symmetry.kinds, i)
  }

  require every i in 0..16 {
    route.transform.players.forward[i] == image_of(symmetry.players, i)
  }

  require every kind in 0..16 { has_bit(route.blockers, kind) == symmetry.unless.has(kind) }
  claim is_step(route, shape, symmetry)

  prove every a: Position {
    every b: Position { route.takes(a, b) == symmetry.takes(a, b) }
  } by {
    if symmetry.takes(a, b) { transforms.is_applied(route.transform, a, b) }
  }
}

proof fn blockers_follow(
  transform: Transform,
  position: Position,
  before: KindSet,
  after: KindSet,
) {
  require every kind in 0..16 {
    has_bit(after, Int(transform.kinds.forward[kind])) == has_bit(before, kind)
  }

  claim is_clear(transform.apply(position), after) == is_clear(position, before)

  prove every square in 0..64 {
    transform.apply(position).piece_at(square)
      == position.piece_at(transform.undo_square(square))
        .map(kind => Int(transform.kinds.forward[kind]))
  }
}

proof fn inverse_takes_back(route: Route, a: Position, b: Position) {
  claim route.inverse().takes(b, a) == route.takes(a, b)

  transforms.inverse_goes_back(route.transform, a)
  blockers_follow(route.transform, a, route.blockers, route.inverse().blockers)
}

proof fn then_takes_both(route: Route, next: Route, a: Position, c: Position) {
  spec b = route.transform.apply(a)
  claim route.then(next).takes(a, c) == (route.takes(a, b) and next.takes(b, c))

  transforms.then_does_both(route.transform, next.transform, a)
  traced = renamed(next.blockers, route.transform.kinds.inverse())

  blockers_follow(route.transform, a, traced, next.blockers)
}

spec fn any_takes(routes: [Route], a: Position, b: Position) -> Bool {
  any route in routes { route.takes(a, b) }
}

spec fn are_steps(steps: [Route], shape: Shape, symmetries: [Symmetry]) -> Bool {
  opaque

  (every step in steps { step.transform.stays_on(shape) }) and every a: Position {
    every b: Position { any_takes(steps, a, b) == are_neighbors(symmetries, a, b) }
  }
}

spec fn are_routes_for(routes: [Route], shape: Shape, symmetries: [Symmetry]) -> Bool {
  routes.size == symmetries.size
    and every at in 0..routes.size { is_step(routes[at], shape, symmetries[at]) }
}

spec fn symmetry_for(route: Route, shape: Shape, symmetries: [Symmetry]) -> Symmetry {
  opaque

  claim if any symmetry in symmetries { is_step(route, shape, symmetry) } {
    symmetries.has(result) and is_step(route, shape, result)
  }

  symmetries.first_where(symmetry => is_step(route, shape, symmetry)) else Symmetry {}
}

proof fn steps_go_both_ways(
  steps: [Route],
  route: Route,
  symmetry: Symmetry,
  shape: Shape,
  used: [Symmetry],
) {
  require are_steps(steps, shape, used), is_step(route, shape, symmetry)
  claim are_steps(steps + [route, route.inverse()], shape, used + [symmetry])
  claim every a: Position {
    every b: Position {
      are_neighbors(used + [symmetry], a, b)
        == (are_neighbors(used, a, b) or any_takes([route, route.inverse()], a, b))
    }
  }

  transforms.combinations_stay_on(route.transform, route.transform, shape)
  prove every a: Position {
    every b: Position {
      are_neighbors(used + [symmetry], a, b)
        == (are_neighbors(used, a, b) or any_takes([route, route.inverse()], a, b))
    }
  } by {
    inverse_takes_back(route, b, a)
  }
}

spec fn has_route(found: Found, transform: Transform, a: Position) -> Bool {
  found.get(transform) is some(sets) and any blockers in sets { is_clear(a, blockers) }
}

spec fn reaches(found: Found, a: Position, b: Position) -> Bool {
  opaque

  any transform: Transform { has_route(found, transform, a) and transform.apply(a) == b }
}

proof fn route_is_reached(
  before: Found,
  found: Found,
  route: Route,
  is_new: Bool,
  a: Position,
  b: Position,
) {
  require is_added(before, found, route, is_new)
  claim reaches(found, a, b) == (reaches(before, a, b) or route.takes(a, b))
  claim is_new or reaches(found, a, b) == reaches(before, a, b)

  prove has_route(found, route.transform, a)
    == (has_route(before, route.transform, a) or is_clear(a, route.blockers))
}

spec fn is_sound(route: Route, shape: Shape, symmetries: [Symmetry]) -> Bool {
  opaque

  route.transform.stays_on(shape) and every a: Position {
    if is_clear(a, route.blockers) { connects(symmetries, a, route.transform.apply(a)) }
  }
}

spec fn covers(found: Found, route: Route) -> Bool {
  opaque

  every a: Position {
    every b: Position {
      if route.takes(a, b) { reaches(found, a, b) }
    }
  }
}

// `found` has what it had at the start, and the fresh routes.
spec fn has_grown(start: Found, found: Found, fresh: [Route]) -> Bool {
  opaque

  (every transform: Transform {
    if found.has(transform) {
      start.has(transform) or any each in fresh { each.transform == transform }
    }
  })
    and every a: Position {
      every b: Position {
        reaches(found, a, b) == (reaches(start, a, b) or any_takes(fresh, a, b))
      }
    }
}

// Each fresh route is one step past one of the others.
spec fn follow(fresh: [Route], routes: [Route], steps: [Route]) -> Bool {
  every each in fresh {
    any route in routes {
      any step in steps { each == route.then(step) }
    }
  }
}

proof fn step_is_taken(
  start: Found,
  before: Found,
  found: Found,
  fresh: [Route],
  next: Route,
  is_new: Bool,
) {
  require has_grown(start, before, fresh), is_added(before, found, next, is_new)
  claim has_grown(start, found, if is_new { fresh + [next] } else { fresh })
  claim covers(found, next)
  claim every route: Route {
    if covers(before, route) { covers(found, route) }
  }

  prove every a: Position {
    every b: Position {
      reaches(found, a, b) == (reaches(before, a, b) or next.takes(a, b))
        and (is_new or reaches(found, a, b) == reaches(before, a, b))
    }
  } by {
    route_is_reached(before, found, next, is_new, a, b)
  }
}

// All that's found is connected. One step past it is found too, unless its route is among `routes`
// and that step is `left`.
spec fn is_on_track(
  found: Found,
  routes: [Route],
  left: [Route],
  shape: Shape,
  symmetries: [Symmetry],
) -> Bool {
  opaque

  (every transform: Transform {
    if found.has(transform) { transform.stays_on(shape) }
  })
    and (every each in routes { is_sound(each, shape, symmetries) })
    and (every a: Position { reaches(found, a, a) })
    and (every a: Position {
      every b: Position {
        if reaches(found, a, b) { connects(symmetries, a, b) }
      }
    })
    and every a: Position {
      every b: Position {
        every c: Position {
          if reaches(found, a, b) and are_neighbors(symmetries, b, c) {
            reaches(found, a, c) or (any_takes(routes, a, b) and any_takes(left, b, c))
          }
        }
      }
    }
}

proof fn search_starts(empty: Found, found: Found, shape: Shape) {
  spec start = Route { transform: identity(), blockers: 0 }

  require empty.size == 0, is_added(empty, found, start, true)

  claim is_on_track(found, [], [], shape, []) and are_steps([], shape, [])

  prove every a: Position {
    every b: Position { reaches(found, a, b) == (a == b) }
  } by {
    unfold reaches(empty, a, b)
    transforms.identity_changes_nothing(a, shape)
  }

  prove every a: Position { connects([], a, a) } by { connects_itself([], a) }
}

proof fn covered_is_sound(found: Found, route: Route, shape: Shape, used: [Symmetry]) {
  require is_on_track(found, [], [], shape, used), is_covered(found, route)
  claim is_sound(route, shape, used)

  prove every a: Position {
    if is_clear(a, route.blockers) { reaches(found, a, route.transform.apply(a)) }
  }
}

proof fn symmetry_is_used(
  found: Found,
  routes: [Route],
  steps: [Route],
  route: Route,
  symmetry: Symmetry,
  shape: Shape,
  used: [Symmetry],
) {
  require is_on_track(found, [], [], shape, used), are_steps(steps, shape, used)
  require is_step(route, shape, symmetry)
  require every each: Route { routes.has(each) == is_in(found, each) }

  spec more = used + [symmetry]
  claim are_steps(steps + [route, route.inverse()], shape, more)
  claim is_on_track(found, routes, [route, route.inverse()], shape, more)
  claim is_sound(route, shape, more)
  claim every each: Route {
    if is_sound(each, shape, used) { is_sound(each, shape, more) }
  }

  steps_go_both_ways(steps, route, symmetry, shape, used)
  prove every a: Position {
    every b: Position {
      if connects(used, a, b) { connects(more, a, b) }
    }
  } by {
    connects_in_any_order(used, more, a, b)
  }

  prove every each: Route {
    if is_sound(each, shape, used) { is_sound(each, shape, more) }
  }

  prove every a: Position {
    if is_clear(a, route.blockers) { connects(more, a, route.transform.apply(a)) }
  } by {
    connects_itself(more, a)
    connects_neighbors(more, a, a, route.transform.apply(a))
  }

  prove every each in routes { is_sound(each, shape, used) } by {
    prove is_in(found, each)
    covered_is_sound(found, each, shape, used)
  }

  prove every a: Position {
    every b: Position {
      if reaches(found, a, b) { any_takes(routes, a, b) }
    }
  } by {
    routes_take_all(found, routes, a, b)
  }
}

proof fn routes_take_all(found: Found, routes: [Route], a: Position, b: Position) {
  require every each: Route { routes.has(each) == is_in(found, each) }
  require reaches(found, a, b)
  claim any_takes(routes, a, b)

  prove every transform: Transform {
    every blockers in found.get(transform) else [] { routes.has(Route { transform, blockers }) }
  }
}

proof fn nothing_is_left(found: Found, left: [Route], shape: Shape, used: [Symmetry]) {
  require is_on_track(found, [], left, shape, used)
  claim is_on_track(found, [], [], shape, used)
}

proof fn next_is_sound(
  route: Route,
  step: Route,
  steps: [Route],
  shape: Shape,
  symmetries: [Symmetry],
) {
  require is_sound(route, shape, symmetries), are_steps(steps, shape, symmetries), steps.has(step)

  spec next = route.then(step)
  claim is_sound(next, shape, symmetries)

  prove every a: Position {
    if is_clear(a, next.blockers) { connects(symmetries, a, next.transform.apply(a)) }
  } by {
    (b, c) = (route.transform.apply(a), next.transform.apply(a))
    then_takes_both(route, step, a, c)
    connects_neighbors(symmetries, a, b, c)
  }
}

proof fn fresh_are_sound(
  fresh: [Route],
  routes: [Route],
  left: [Route],
  steps: [Route],
  shape: Shape,
  used: [Symmetry],
) {
  require follow(fresh, routes, left), are_steps(steps, shape, used)
  require every step in left { steps.has(step) }
  require every route in routes { is_sound(route, shape, used) }
  claim every each in fresh { is_sound(each, shape, used) }

  prove every route in routes {
    every step in left { is_sound(route.then(step), shape, used) }
  } by {
    next_is_sound(route, step, steps, shape, used)
  }
}

proof fn step_is_reached(
  found: Found,
  routes: [Route],
  left: [Route],
  a: Position,
  b: Position,
  c: Position,
) {
  require every route in routes {
    every step in left { covers(found, route.then(step)) }
  }

  claim if any_takes(routes, a, b) and any_takes(left, b, c) { reaches(found, a, c) }

  prove every route in routes {
    every step in left {
      if route.takes(a, b) and step.takes(b, c) { reaches(found, a, c) }
    }
  } by {
    then_takes_both(route, step, a, c)
  }
}

// An importer proves this again without our saved proofs, so keep its parts small.
proof fn steps_are_taken(
  before: Found,
  found: Found,
  routes: [Route],
  fresh: [Route],
  steps: [Route],
  taken: Size,
  shape: Shape,
  used: [Symmetry],
) {
  require taken <= steps.size, are_steps(steps, shape, used)

  spec left = steps[taken..]

  require is_on_track(before, routes, left, shape, used)
  require has_grown(before, found, fresh), follow(fresh, routes, left)
  require every route in routes {
    every step in left { covers(found, route.then(step)) }
  }

  claim is_on_track(found, fresh, steps, shape, used)

  fresh_are_sound(fresh, routes, left, steps, shape, used)
  prove every a: Position {
    every b: Position {
      every c: Position {
        if any_takes(routes, a, b) and any_takes(left, b, c) { reaches(found, a, c) }
      }
    }
  } by {
    step_is_reached(found, routes, left, a, b, c)
  }

  fresh_are_next(before, found, routes, left, fresh, steps, shape, used)
}

proof fn fresh_are_next(
  before: Found,
  found: Found,
  routes: [Route],
  left: [Route],
  fresh: [Route],
  steps: [Route],
  shape: Shape,
  used: [Symmetry],
) {
  require is_on_track(before, routes, left, shape, used), are_steps(steps, shape, used)
  require has_grown(before, found, fresh), every each in fresh { is_sound(each, shape, used) }
  require every a: Position {
    every b: Position {
      every c: Position {
        if any_takes(routes, a, b) and any_takes(left, b, c) { reaches(found, a, c) }
      }
    }
  }

  claim is_on_track(found, fresh, steps, shape, used)

  prove every a: Position {
    every b: Position {
      if any_takes(fresh, a, b) { connects(used, a, b) }
    }
  }
}

proof fn all_is_reached(
  found: Found,
  shape: Shape,
  symmetries: [Symmetry],
  a: Position,
  b: Position,
) {
  require is_on_track(found, [], [], shape, symmetries)
  claim reaches(found, a, b) == connects(symmetries, a, b)

  unfold is_on_track(found, [], [], shape, symmetries)
  prove every chain: Chain {
    if chain.links(symmetries, a, b) { reaches(found, a, b) }
  } by {
    prove every at in 0..chain.positions.size { reaches(found, a, chain.positions[at]) }
  }
}

proof fn search_ends(
  found: Found,
  unsorted: [Implied],
  implied: [Implied],
  shape: Shape,
  symmetries: [Symmetry],
) {
  require is_on_track(found, [], [], shape, symmetries), is_permutation(implied, unsorted)
  require unsorted
    == found.entry_list().map(entry => Implied { transform: entry.key, blocker_sets: entry.value })
  claim are_implied(implied, shape, symmetries) and found.size > 0

  prove every each in implied { found.get(each.transform) == each.blocker_sets }
  prove every transform: Transform {
    if found.get(transform) is some(blocker_sets) {
      implied.has(Implied { transform, blocker_sets })
    }
  }

  prove every a: Position {
    every b: Position {
      connects(symmetries, a, b)
        == any each in implied { each.is_allowed(a) and each.transform.apply(a) == b }
    }
  } by {
    all_is_reached(found, shape, symmetries, a, b)
    unfold reaches(found, a, b)
    prove every each in implied { each.is_allowed(a) == has_route(found, each.transform, a) }
  }

  connects_itself(symmetries, Position.new())
  unfold is_on_track(found, [], [], shape, symmetries)
  unfold are_implied(implied, shape, symmetries)
}

// The symmetries that were left out connect nothing more.
proof fn used_are_enough(
  implied: [Implied],
  routes: [Route],
  shape: Shape,
  used: [Symmetry],
  symmetries: [Symmetry],
) {
  require are_implied(implied, shape, used), are_routes_for(routes, shape, symmetries)
  require every each in routes { is_sound(each, shape, used) }
  require every each in used { symmetries.has(each) }
  claim are_implied(implied, shape, symmetries)

  prove every a: Position {
    every b: Position {
      if are_neighbors(symmetries, a, b) { connects(used, a, b) }
    }
  } by {
    prove every at in 0..symmetries.size {
      if symmetries[at].takes(a, b) or symmetries[at].takes(b, a) { connects(used, a, b) }
    } by {
      if symmetries[at].takes(b, a) { connects_back(used, b, a) }
    }
  }

  prove every a: Position {
    every b: Position { connects(symmetries, a, b) == connects(used, a, b) }
  } by {
    if connects(used, a, b) { connects_in_any_order(used, symmetries, a, b) }
    prove every chain: Chain {
      if chain.links(symmetries, a, b) { connects(used, a, b) }
    } by {
      prove every at in 0..chain.positions.size { connects(used, a, chain.positions[at]) } by {
        if at > 0 {
          connects_onward(used, a, chain.positions[at - 1], chain.positions[at])
        }
      }
    }
  }
}

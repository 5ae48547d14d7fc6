// Why `implied_by` finds a transform for each chain of symmetries, and for nothing else.

part of symmetry

pub proof fn connects_itself(symmetries: [Symmetry], a: Position) {
  claim connects(symmetries, a, a)

  chain_connects(Chain { positions: [a] }, symmetries, a, a)
}

proof fn chain_connects(chain: Chain, symmetries: [Symmetry], a: Position, b: Position) {
  require chain.links(symmetries, a, b)
  claim connects(symmetries, a, b)
}

pub proof fn connects_neighbors(symmetries: [Symmetry], a: Position, b: Position, c: Position) {
  require connects(symmetries, a, b), are_neighbors(symmetries, b, c)
  claim connects(symmetries, a, c)

  unfold connects(symmetries, a, b)
  prove every chain: Chain {
    if chain.links(symmetries, a, b) { connects(symmetries, a, c) }
  } by {
    chain_connects(Chain { positions: chain.positions + [c] }, symmetries, a, c)
  }
}

pub proof fn connects_onward(symmetries: [Symmetry], a: Position, b: Position, c: Position) {
  require connects(symmetries, a, b), connects(symmetries, b, c)
  claim connects(symmetries, a, c)

  prove every chain: Chain {
    if chain.links(symmetries, b, c) { connects(symmetries, a, c) }
  } by {
    prove every at in 0..chain.positions.size { connects(symmetries, a, chain.positions[at]) } by {
      if at > 0 {
        connects_neighbors(symmetries, a, chain.positions[at - 1], chain.positions[at])
      }
    }
  }
}

pub proof fn connects_back(symmetries: [Symmetry], a: Position, b: Position) {
  require connects(symmetries, a, b)
  claim connects(symmetries, b, a)

  prove every chain: Chain {
    if chain.links(symmetries, a, b) { connects(symmetries, b, a) }
  } by {
    connects_itself(symmetries, a)
    prove every at in 0..chain.positions.size { connects(symmetries, chain.positions[at], a) } by {
      if at > 0 {
        (earlier, here) = (chain.positions[at - 1], chain.positions[at])
        connects_neighbors(symmetries, here, here, earlier)
        connects_onward(symmetries, here, earlier, a)
      }
    }
  }
}

// Neither the order of the symmetries nor a repeat changes what they connect.
pub proof fn connects_in_any_order(
  listed: [Symmetry],
  relisted: [Symmetry],
  a: Position,
  b: Position,
) {
  require every symmetry in listed { relisted.has(symmetry) }
  require connects(listed, a, b)
  claim connects(relisted, a, b)
}

pub proof fn is_clear_by_mask(position: Position, blockers: KindSet) {
  claim is_clear(position, blockers) == (blockers & position.kinds_present() == 0)

  unfold is_clear(position, blockers)
}

spec fn Route.takes(self, a: Position, b: Position) -> Bool {
  is_clear(a, @blockers) and @transform.apply(a) == b
}

// The route does just what the symmetry says.
spec fn is_step(route: Route, shape: Shape, symmetry: Symmetry) -> Bool {
  opaque

  route.transform.stays_on(shape) and every a: Position {
    every b: Position { route.takes(a, b) == symmetry.takes(a, b) }
  }
}

proof fn route_is_step(route: Route, shape: Shape, symmetry: Symmetry) {
  require symmetry.suits(shape)
  require every i in 0..64 {
    route.transform.squares.forward[i] == image_of(symmetry.squares, i)
  }

  require every i in 0..16 {
    route.transform.kinds.forward[i] == image_of(symmetry.kinds, i)
  }

  require every i in 0..16 {
    route.transform.players.forward[i] == image_of(symmetry.players, i)
  }

  require every kind in 0..16 { has_bit(route.blockers, kind) == symmetry.unless.has(kind) }
  claim is_step(route, shape, symmetry)

  prove every a: Position {
    every b: Position { route.takes(a, b) == symmetry.takes(a, b) }
  } by {
    if symmetry.takes(a, b) { transforms.is_applied(route.transform, a, b) }
  }
}

proof fn blockers_follow(
  transform: Transform,
  position: Position,
  before: KindSet,
  after: KindSet,
) {
  require every kind in 0..16 {
    has_bit(after, Int(transform.kinds.forward[kind])) == has_bit(before, kind)
  }

  claim is_clear(transform.apply(position), after) == is_clear(position, before)

  unfold is_clear(transform.apply(position), after)
  prove every square in 0..64 {
    transform.apply(position).piece_at(square)
      == position.piece_at(transform.undo_square(square))
        .map(kind => Int(transform.kinds.forward[kind]))
  }

  prove if is_clear(transform.apply(position), after) {
    every square in 0..64 {
      if position.piece_at(square) is some(kind) { not has_bit(before, kind) }
    }
  }
}

proof fn inverse_takes_back(route: Route, a: Position, b: Position) {
  claim route.inverse().takes(b, a) == route.takes(a, b)

  transforms.inverse_goes_back(route.transform, a)
  blockers_follow(route.transform, a, route.blockers, route.inverse().blockers)
}

proof fn then_takes_both(route: Route, next: Route, a: Position, c: Position) {
  spec b = route.transform.apply(a)
  claim route.then(next).takes(a, c) == (route.takes(a, b) and next.takes(b, c))

  transforms.then_does_both(route.transform, next.transform, a)
  traced = renamed(next.blockers, route.transform.kinds.inverse())

  blockers_follow(route.transform, a, traced, next.blockers)
}

spec fn any_takes(routes: [Route], a: Position, b: Position) -> Bool {
  any route in routes { route.takes(a, b) }
}

spec fn are_steps(steps: [Route], shape: Shape, symmetries: [Symmetry]) -> Bool {
  opaque

  (every step in steps { step.transform.stays_on(shape) }) and every a: Position {
    every b: Position { any_takes(steps, a, b) == are_neighbors(symmetries, a, b) }
  }
}

proof fn steps_go_both_ways(steps: [Route], shape: Shape, symmetries: [Symmetry]) {
  require steps.size == 2 * symmetries.size
  require every k in 0..symmetries.size {
    is_step(steps[2 * k], shape, symmetries[k]) and steps[2 * k + 1] == steps[2 * k].inverse()
  }

  claim are_steps(steps, shape, symmetries)

  prove every a: Position {
    every b: Position { any_takes(steps, a, b) == are_neighbors(symmetries, a, b) }
  } by {
    prove every k in 0..symmetries.size {
      steps[2 * k].takes(a, b) == symmetries[k].takes(a, b)
        and steps[2 * k + 1].takes(a, b) == symmetries[k].takes(b, a)
    } by {
      inverse_takes_back(steps[2 * k], b, a)
    }

    prove every at in 0..steps.size {
      if steps[at].takes(a, b) { are_neighbors(symmetries, a, b) }
    } by {
      prove symmetries[at / 2].takes(a, b) or symmetries[at / 2].takes(b, a)
    }
  }
}

spec fn has_route(found: Found, transform: Transform, a: Position) -> Bool {
  found.get(transform) is some(sets) and any blockers in sets { is_clear(a, blockers) }
}

spec fn reaches(found: Found, a: Position, b: Position) -> Bool {
  opaque

  any transform: Transform { has_route(found, transform, a) and transform.apply(a) == b }
}

// What `add_route` does.
spec fn is_added(before: Found, found: Found, route: Route, is_new: Bool) -> Bool {
  known = before.get(route.transform) else []
  is_new == not (any blockers in known { blockers & ~route.blockers == 0 })
    and found.get(route.transform) is some(sets)
    and sets
      == (if is_new {
        known.filter(blockers => route.blockers & ~blockers != 0) + [route.blockers]
      } else {
        known
      })
    and every other: Transform {
      other == route.transform or found.get(other) == before.get(other)
    }
}

proof fn route_is_reached(
  before: Found,
  found: Found,
  route: Route,
  is_new: Bool,
  a: Position,
  b: Position,
) {
  require is_added(before, found, route, is_new)
  claim reaches(found, a, b) == (reaches(before, a, b) or route.takes(a, b))
  claim is_new or reaches(found, a, b) == reaches(before, a, b)

  prove has_route(found, route.transform, a)
    == (has_route(before, route.transform, a) or is_clear(a, route.blockers))
}

spec fn Route.is_sound(self, shape: Shape, symmetries: [Symmetry]) -> Bool {
  opaque

  @transform.stays_on(shape) and every a: Position {
    if is_clear(a, @blockers) { connects(symmetries, a, @transform.apply(a)) }
  }
}

// All that's found is connected. One step past it is found too, unless its route is pending, or is
// `route` and that step is `left`.
spec fn is_on_track(
  found: Found,
  pending: [Route],
  route: Route,
  left: [Route],
  shape: Shape,
  symmetries: [Symmetry],
) -> Bool {
  opaque

  (every transform: Transform {
    if found.has(transform) { transform.stays_on(shape) }
  })
    and route.is_sound(shape, symmetries)
    and (every each in pending { each.is_sound(shape, symmetries) })
    and (every a: Position { reaches(found, a, a) })
    and (every a: Position {
      every b: Position {
        if reaches(found, a, b) { connects(symmetries, a, b) }
      }
    })
    and every a: Position {
      every b: Position {
        every c: Position {
          if reaches(found, a, b) and are_neighbors(symmetries, b, c) {
            reaches(found, a, c)
              or any_takes(pending, a, b)
              or (route.takes(a, b) and any_takes(left, b, c))
          }
        }
      }
    }
}

proof fn search_starts(empty: Found, found: Found, shape: Shape, symmetries: [Symmetry]) {
  spec start = Route { transform: identity(), blockers: 0 }

  require empty.size == 0, is_added(empty, found, start, true)

  claim is_on_track(found, [start], start, [], shape, symmetries)

  prove every a: Position {
    every b: Position {
      reaches(found, a, b) == (a == b) and start.takes(a, b) == (a == b)
    }
  } by {
    unfold reaches(empty, a, b)
    transforms.identity_changes_nothing(a, shape)
  }

  prove every a: Position {
    connects(symmetries, a, a) and identity().apply(a) == a and any_takes([start], a, a)
  } by {
    connects_itself(symmetries, a)
  }
}

proof fn route_is_taken_up(
  found: Found,
  waiting: [Route],
  start: Route,
  steps: [Route],
  shape: Shape,
  symmetries: [Symmetry],
) {
  require waiting.size > 0,
    is_on_track(found, waiting, start, [], shape, symmetries),
    are_steps(steps, shape, symmetries)
  claim is_on_track(found, waiting[1..], waiting[0], steps, shape, symmetries)
}

proof fn route_is_done(
  found: Found,
  pending: [Route],
  route: Route,
  start: Route,
  shape: Shape,
  symmetries: [Symmetry],
) {
  require is_on_track(found, pending, route, [], shape, symmetries),
    start == Route { transform: identity(), blockers: 0 }
  claim is_on_track(found, pending, start, [], shape, symmetries)

  prove every a: Position { connects(symmetries, a, identity().apply(a)) } by {
    transforms.identity_changes_nothing(a, shape)
  }
}

proof fn next_is_sound(
  route: Route,
  steps: [Route],
  at: Size,
  shape: Shape,
  symmetries: [Symmetry],
) {
  require route.is_sound(shape, symmetries), are_steps(steps, shape, symmetries), at < steps.size

  spec next = route.then(steps[at])
  claim next.is_sound(shape, symmetries)

  prove every a: Position {
    if is_clear(a, next.blockers) { connects(symmetries, a, next.transform.apply(a)) }
  } by {
    (b, c) = (route.transform.apply(a), next.transform.apply(a))
    then_takes_both(route, steps[at], a, c)
    connects_neighbors(symmetries, a, b, c)
  }
}

proof fn step_is_taken(
  before: Found,
  found: Found,
  queued: [Route],
  pending: [Route],
  is_new: Bool,
  route: Route,
  steps: [Route],
  at: Size,
  shape: Shape,
  symmetries: [Symmetry],
) {
  require at < steps.size,
    are_steps(steps, shape, symmetries),
    is_on_track(before, queued, route, steps[at..], shape, symmetries)

  spec next = route.then(steps[at])

  require is_added(before, found, next, is_new),
    pending == if is_new { queued + [next] } else { queued }

  claim is_on_track(found, pending, route, steps[at + 1..], shape, symmetries)

  next_is_sound(route, steps, at, shape, symmetries)
  prove every a: Position {
    every b: Position {
      reaches(found, a, b) == (reaches(before, a, b) or next.takes(a, b))
        and (is_new or reaches(found, a, b) == reaches(before, a, b))
    }
  } by {
    route_is_reached(before, found, next, is_new, a, b)
  }

  prove every a: Position {
    every b: Position {
      every c: Position {
        if reaches(found, a, b) and are_neighbors(symmetries, b, c) {
          reaches(found, a, c)
            or any_takes(pending, a, b)
            or (route.takes(a, b) and any_takes(steps[at + 1..], b, c))
        }
      }
    }
  } by {
    prove any_takes(pending, a, b) == (any_takes(queued, a, b) or (is_new and next.takes(a, b)))
    then_takes_both(route, steps[at], a, c)
  }
}

proof fn all_is_reached(
  found: Found,
  start: Route,
  shape: Shape,
  symmetries: [Symmetry],
  a: Position,
  b: Position,
) {
  require is_on_track(found, [], start, [], shape, symmetries)
  claim reaches(found, a, b) == connects(symmetries, a, b)

  unfold is_on_track(found, [], start, [], shape, symmetries)
  prove every chain: Chain {
    if chain.links(symmetries, a, b) { reaches(found, a, b) }
  } by {
    prove every at in 0..chain.positions.size { reaches(found, a, chain.positions[at]) }
  }
}

proof fn search_ends(
  found: Found,
  start: Route,
  unsorted: [Implied],
  implied: [Implied],
  shape: Shape,
  symmetries: [Symmetry],
) {
  require is_on_track(found, [], start, [], shape, symmetries), is_permutation(implied, unsorted)
  require unsorted
    == found.entry_list().map(entry => Implied { transform: entry.key, blocker_sets: entry.value })
  claim are_implied(implied, shape, symmetries) and found.size > 0

  prove every each in implied { found.get(each.transform) == each.blocker_sets }
  prove every transform: Transform {
    if found.get(transform) is some(blocker_sets) {
      implied.has(Implied { transform, blocker_sets })
    }
  }

  prove every a: Position {
    every b: Position {
      connects(symmetries, a, b)
        == any each in implied { each.is_allowed(a) and each.transform.apply(a) == b }
    }
  } by {
    all_is_reached(found, start, shape, symmetries, a, b)
    unfold reaches(found, a, b)
    prove every each in implied { each.is_allowed(a) == has_route(found, each.transform, a) }
  }

  connects_itself(symmetries, Position.new())
  unfold is_on_track(found, [], start, [], shape, symmetries)
  unfold are_implied(implied, shape, symmetries)
}

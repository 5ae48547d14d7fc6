// The terms in which other modules' proofs speak of routes.

part of route

pub spec fn Route.takes(self, a: Position, b: Position) -> Bool {
  is_clear(a, @blockers) and @transform.apply(a) == b
}

pub spec fn is_in(found: Found, route: Route) -> Bool {
  found.get(route.transform) is some(sets) and sets.has(route.blockers)
}

// What `add_route` does.
pub spec fn is_added(before: Found, found: Found, route: Route, is_new: Bool) -> Bool {
  known = before.get(route.transform) else []
  is_new == not (any blockers in known { blockers & ~route.blockers == 0 })
    and found.get(route.transform) is some(sets)
    and sets
      == (if is_new {
        known.filter(blockers => route.blockers & ~blockers != 0) + [route.blockers]
      } else {
        known
      })
    and every other: Transform {
      other == route.transform or found.get(other) == before.get(other)
    }
}

pub spec fn Candidate.applied(self, transforms: [Transform], position: Position) -> Position {
  if @id < transforms.size { transforms[@id].apply(position) } else { position }
}

// It's a way to use a transform that takes `own_turn` to `turn`.
pub spec fn Candidate.gives(self, turn: Int, own_turn: Player, implied: [Implied]) -> Bool {
  @id < implied.size
    and implied[@id].transform.apply_turn(own_turn) == turn
    and implied[@id].blocker_sets.has(@blockers)
}

// Finds out whether a merge would split a play. That happens when the other book joined two moves
// by a symmetry that this board lacks, and so can't say how much of the total belongs to each.
//
// `ours` are always the routes of the book that's merged into, and `theirs` are the other book's.

part of counting_book

// Some play of the other book is several plays on this one's board.
fn CountingBook.would_split(self, other: CountingBook) -> Bool {
  proved require @board.shape == other.board.shape

  (ours, theirs) = (@board.routes(), other.board.routes())
  if has_all_routes(ours, theirs) { return false }

  // Each set of kinds has its own routes to try. Only one set's are held at a time, since all of
  // them could take hundreds of times the room that the books do.
  for present, places in other.places_by_kinds(blocking_kinds(ours, theirs)) {
    routes = routes_to_try(ours, theirs, present)
    if routes.is_empty() { continue }

    for at in places {
      position = other.position_at(at)
      moves = other.tallies.value_at(at).list.map(tally => from_ordered_code(tally.code))
      for route in routes {
        if not keeps_plays(@board, route.transform, position, moves) { return true }
      }
    }
  }

  false
}

// Each of `theirs` is one of `ours` too, on every position that it's open for.
fn has_all_routes(ours: [Route], theirs: [Route]) -> Bool {
  var found = Found()
  for route in ours { _ = add_route(edit found, route) }
  theirs.all(route => is_covered(found, route))
}

// Returns a few of `theirs` that are open for a position with these kinds. Wherever any other leads
// from it, `ours` can get there from the position itself, or from the end of one of those few.
fn routes_to_try(ours: [Route], theirs: [Route], present: KindSet) -> List<Route> {
  claim every route in result { theirs.has(route) }

  open = theirs.filter(route => route.blockers & present == 0)
  var left = Set.of(open.map(route => route.transform)), chosen = List<Route>()
  steps = ours.filter(step => left.has(step.transform))
  for route in open {
    if not left.has(route.transform) { continue }

    if route.transform != identity() { chosen.push(route) }
    present_after = renamed(present, route.transform.kinds)
    for step in steps {
      if step.blockers & present_after == 0 {
        left.swap_remove(route.transform.then(step.transform))
      }
    }
  }

  chosen
}

// Returns the only kinds whose presence can change what `routes_to_try` returns.
fn blocking_kinds(ours: [Route], theirs: [Route]) -> KindSet {
  var our_blockers: KindSet = 0, kinds: KindSet = 0
  for step in ours { our_blockers |= step.blockers }
  for route in theirs {
    kinds |= route.blockers | renamed(our_blockers, route.transform.kinds.inverse())
  }

  kinds
}

// Groups the places in the Map by which of these kinds their positions have.
fn CountingBook.places_by_kinds(self, kinds: KindSet) -> Map<KindSet, List<Size>> {
  claim every _, places in result {
    every at in places { at < @tallies.size }
  }

  var groups = Map<KindSet, List<Size>>()
  for at in 0..@tallies.size {
    present = if kinds == 0 { 0 } else { @position_at(at).kinds_present() & kinds }
    groups.get_or_insert(present, []).push(at)
  }

  groups
}

// The transform takes the position and each of these moves to what's the same play on this board.
fn keeps_plays(board: Board, transform: Transform, position: Position, moves: [Move]) -> Bool {
  proved require transform.stays_on(board.shape), board.shape.fits(position)

  // A symmetry of squares or kinds that aren't in use moves nothing, so there's no need to pack.
  image = transform.apply(position)
  if image == position and moves.all(move => transform.apply_move(move) == move) { return true }

  proof still_fits(transform, position, board.shape)
  (own, other) = (filing_on(board, position), filing_on(board, image)) catch _ { never }
  own.key == other.key
    and moves.all(move => own.code_of(move) == other.code_of(transform.apply_move(move)))
}

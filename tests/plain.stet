// A slow and obvious packer and counting book, which the real ones are compared with. They follow
// the declared symmetries one step at a time, and must share no code with the package.

import boardpack { Move, Play, Position, Shape, Symmetry }

// Each square holds a kind, or -1.
data Plain { squares: List<Int>, turn: Int }

pub fn key(shape: Shape, symmetries: [Symmetry], position: Position) -> List<u8> {
  standard_key(symmetries, plain_of(shape, position))
}

fn standard_key(symmetries: [Symmetry], start: Plain) -> List<u8> {
  standard = connected(symmetries, start).min_by(plain => rank(plain)) else panic("start is one")
  written(standard)
}

fn plain_of(shape: Shape, position: Position) -> Plain {
  Plain {
    squares: List.filled_by(shape.squares, square => position.piece_at(square) else -1),
    turn: position.turn,
  }
}

fn connected(symmetries: [Symmetry], start: Plain) -> List<Plain> {
  var seen = Set<Plain>(), pending: List<Plain> = [start]
  while pending.pop() is some(here) {
    if seen.has(here) { continue }
    seen.add(here)
    for symmetry in symmetries {
      if is_allowed(symmetry, here) { pending.push(after(symmetry, here)) }
      earlier = after(reversed(symmetry), here)
      if is_allowed(symmetry, earlier) { pending.push(earlier) }
    }
  }

  seen.keys()
}

fn is_allowed(symmetry: Symmetry, plain: Plain) -> Bool {
  not plain.squares.any(kind => symmetry.unless.has(kind))
}

fn after(symmetry: Symmetry, plain: Plain) -> Plain {
  var squares = List.filled(plain.squares.size, -1)
  for square, kind in plain.squares {
    if kind >= 0 {
      squares[image(symmetry.squares, square)] = image(symmetry.kinds, kind)
    }
  }

  Plain { squares, turn: image(symmetry.players, plain.turn) }
}

fn image(images: [Int], n: Int) -> Int {
  if images.is_empty() { n } else { images[n] }
}

fn reversed(symmetry: Symmetry) -> Symmetry {
  Symmetry {
    squares: sources(symmetry.squares),
    kinds: sources(symmetry.kinds),
    players: sources(symmetry.players),
  }
}

fn sources(images: [Int]) -> List<Int> {
  var result = List.filled(images.size, 0)
  for source, target in images { result[target] = source }
  result
}

fn rank(plain: Plain) -> List<Int> {
  downward = plain.squares.reversed()
  [plain.turn] + downward.map(kind => Int(kind >= 0)) + downward
}

fn written(plain: Plain) -> List<u8> {
  var bytes = List.filled(plain.squares.size.ceil_div(8), u8(0))
  for square, kind in plain.squares {
    if kind >= 0 { bytes[square / 8] += u8(2.pow(square % 8)) }
  }

  codes = plain.squares.filter(kind => kind >= 0) + [plain.turn]
  for pair in codes.chunks(2) { bytes.push(u8(pair[0] + 16 * (pair.get(1) else 0))) }
  bytes
}

data Played { plain: Plain, move: Move }

// It keeps a play's total for every position and move that make that play.
pub data Counter { shape: Shape, symmetries: List<Symmetry>, totals: Map<Played, Int> = Map() }

pub fn Counter.add(edit self, position: Position, move: Move, count: Int) {
  for played in same_play(@symmetries, Played { plain: plain_of(@shape, position), move }) {
    @totals.get_or_insert(played, 0) += count
  }
}

pub fn Counter.get(self, position: Position) -> List<Play> {
  plain = plain_of(@shape, position)
  var plays = List<Play>()
  for played, total in @totals {
    if played.plain != plain or plays.any(play => play.twins.has(played.move)) { continue }
    twins = same_play(@symmetries, played).filter(each => each.plain == plain)
    plays.push(Play { twins: twins.map(each => each.move).sorted_by(move => order(move)), total })
  }

  plays.sorted_by(play => (-play.total, order(play.twins[0])))
}

pub fn Counter.trim(edit self, min_total: Int) { @totals.retain((_, total) => total >= min_total) }

// Adds each of the other's plays once, as a play of mine. Returns false, and adds none, if any of
// them is several of mine.
pub fn Counter.merge(edit self, other: Counter) -> Bool {
  var totals = copy @totals, seen = Set<Played>()
  for played, total in other.totals {
    if seen.has(played) { continue }
    (theirs, mine) = (same_play(other.symmetries, played), same_play(@symmetries, played))
    if not Set.of(mine).has_all(Set.of(theirs)) { return false }
    seen.extend(theirs)
    for each in mine { totals.get_or_insert(each, 0) += total }
  }

  @totals = totals
  true
}

// Returns each key once, in order.
pub fn Counter.keys(self) -> List<List<u8>> {
  var keys = List<List<u8>>(), seen = Set<Plain>()
  for played, _ in @totals {
    if seen.has(played.plain) { continue }
    seen.extend(connected(@symmetries, played.plain))
    keys.push(standard_key(@symmetries, played.plain))
  }

  keys.sorted()
}

fn order(move: Move) -> (Int, Int, Int) { (move.to, move.from else -1, move.piece else -1) }

fn same_play(symmetries: [Symmetry], start: Played) -> List<Played> {
  var seen = Set<Played>(), pending: List<Played> = [start]
  while pending.pop() is some(here) {
    if seen.has(here) { continue }
    seen.add(here)
    for symmetry in symmetries {
      if is_allowed(symmetry, here.plain) { pending.push(played_after(symmetry, here)) }
      earlier = played_after(reversed(symmetry), here)
      if is_allowed(symmetry, earlier.plain) { pending.push(earlier) }
    }
  }

  seen.keys()
}

// A square or a kind that the board doesn't have stays as it is.
fn played_after(symmetry: Symmetry, played: Played) -> Played {
  move = Move {
    from: played.move.from.map(square => symmetry.squares.get(square) else square),
    to: symmetry.squares.get(played.move.to) else played.move.to,
    piece: played.move.piece.map(kind => symmetry.kinds.get(kind) else kind),
  }

  Played { plain: after(symmetry, played.plain), move }
}

import random
import ./tests/draw { shuffled }

const four_squares = Shape { squares: 4, kinds: 2 }
const turn = Symmetry { squares: [1, 2, 3, 0] }
const mirror = Symmetry { squares: [1, 0, 3, 2] }
const colors = Symmetry { kinds: [1, 0], players: [1, 0] }

fn implied(symmetries: [Symmetry]) -> List<Implied> { implied_by(four_squares, symmetries, 100) }

test "every combination of the symmetries is found" {
  expect implied([]) == [Implied { transform: identity(), blocker_sets: [0] }]
  expect implied([turn]).size == 4
  expect implied([turn, mirror]).size == 8
  expect implied([turn, mirror, colors]).size == 16
}

test "the identity is first, and the order of the symmetries makes no difference" {
  expect implied([turn, mirror, colors])[0].transform == identity()
  expect implied([turn, mirror, colors]) == implied([colors, mirror, mirror, turn])
}

test "a blocker can be avoided by swapping colors first" {
  all = implied([Symmetry { ..mirror, unless: [0] }, colors])
  expect all.map(each => each.blocker_sets.sorted()) == [[0], [0], [1, 2], [1, 2]]
}

test "the way back is blocked by what the blocker becomes" {
  cycle = Symmetry { kinds: [1, 2, 0], unless: [0] }
  all = implied_by(Shape { squares: 1, kinds: 3 }, [cycle], 100)
  expect all.map(each => each.transform.kinds.forward[0]) == [0, 1, 2]
  expect all[1].blocker_sets.sorted() == [0b001, 0b110]  // Forward once, or back twice.
  expect all[2].blocker_sets.sorted() == [0b010, 0b101]  // Back once, or forward twice.
}

test "a symmetry that isn't a rearrangement of the board is refused" {
  wrong: List<List<Int>> = [[0], [0, 0], [0, 2], [-1, 0], [0, 256], [0, 1, 2], [Int.max_value(), 0]]
  for list in wrong {
    pair = Shape { squares: 2, kinds: 2 }
    expect implied_by(pair, [colors, Symmetry { squares: list }], 9) fails :bad_squares(1)
    expect implied_by(pair, [colors, Symmetry { kinds: list }], 9) fails :bad_kinds(1)
    expect implied_by(pair, [colors, Symmetry { players: list }], 9) fails :bad_players(1)
  }

  expect implied([Symmetry { unless: [each(-1, 2, 16)] }]) fails :bad_unless(0)
}

test "the limit on transforms is exact" {
  expect implied_by(four_squares, [turn, mirror], 8).size == 8
  expect implied_by(four_squares, [turn, mirror], 7) fails :too_many_transforms(7)
}

test "a limit that leaves no room for the identity is refused" {
  limit = each(0, -1, Int.min_value())
  expect implied_by(four_squares, [], limit) fails :too_many_transforms(limit)
  expect implied_by(four_squares, [], 1).size == 1
}

// Queuing every step from every transform took 6 GB here, and more with each symmetry.
test "many careless symmetries are refused before they fill memory" {
  var rng = random.new(1)
  careless = List.filled_by(200, _ => Symmetry { squares: shuffled(64, edit rng) })

  shape = Shape { squares: 64, kinds: 2 }
  expect implied_by(shape, careless, 65_536) fails :too_many_transforms(65_536)
}

// Returns a symmetry for each transform, and each set of kinds that blocks it.
fn spelled_out(shape: Shape, all: [Implied]) -> List<Symmetry> {
  all.flat_map(each => each.blocker_sets.map(blockers => Symmetry {
    squares: each.transform.squares.forward[..shape.squares].map(n => Int(n)),
    kinds: each.transform.kinds.forward[..shape.kinds].map(n => Int(n)),
    players: each.transform.players.forward[..shape.players].map(n => Int(n)),
    unless: List.filled_by(shape.kinds, n => n).filter(kind => (blockers >> kind) & 1 == 1),
  }))
}

fn with_sorted_blockers(all: [Implied]) -> List<Implied> {
  all.map(each => Implied { ..each, blocker_sets: each.blocker_sets.sorted() })
}

// Two orders of seven things usually generate 2,520 or 5,040. If the work grew with that number
// times the length of the list, this would pass the limit on a test's steps.
test "symmetries that follow from others change nothing, and cost little" (seed: Int) {
  var rng = random.new(seed)
  shape = Shape { squares: 7, kinds: 9, players: 7 }
  (moves_kinds, moves_players) = (rng.chance(0.5), rng.chance(0.5))
  few = List.filled_by(2, _ => {
    order = shuffled(7, edit rng)
    Symmetry {
      squares: order,
      kinds: if moves_kinds { order + [7, 8] } else { [] },
      players: if moves_players { order } else { [] },
      unless: rng.sample([7, 8], rng.below(3)),
    }
  })

  expected = implied_by(shape, few, 5040)
  var many = spelled_out(shape, expected)
  if rng.chance(0.5) { rng.shuffle(edit many) }
  expect with_sorted_blockers(implied_by(shape, many, 5040)) == with_sorted_blockers(expected)
}

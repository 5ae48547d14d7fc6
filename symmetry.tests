import random

const four_squares = Shape { squares: 4, kinds: 2 }
const turn = Symmetry { squares: [1, 2, 3, 0] }
const mirror = Symmetry { squares: [1, 0, 3, 2] }
const colors = Symmetry { kinds: [1, 0], players: [1, 0] }

fn implied(symmetries: [Symmetry]) -> List<Implied> { implied_by(four_squares, symmetries, 100) }

test "every combination of the symmetries is found" {
  expect implied([]) == [Implied { transform: identity(), blocker_sets: [0] }]
  expect implied([turn]).size == 4
  expect implied([turn, mirror]).size == 8
  expect implied([turn, mirror, colors]).size == 16
}

test "the identity is first, and the order of the symmetries makes no difference" {
  expect implied([turn, mirror, colors])[0].transform == identity()
  expect implied([turn, mirror, colors]) == implied([colors, mirror, mirror, turn])
}

test "a blocker can be avoided by swapping colors first" {
  all = implied([Symmetry { ..mirror, unless: [0] }, colors])
  expect all.map(each => each.blocker_sets.sorted()) == [[0], [0], [1, 2], [1, 2]]
}

test "the way back is blocked by what the blocker becomes" {
  cycle = Symmetry { kinds: [1, 2, 0], unless: [0] }
  all = implied_by(Shape { squares: 1, kinds: 3 }, [cycle], 100)
  expect all.map(each => each.transform.kinds.forward[0]) == [0, 1, 2]
  expect all[1].blocker_sets.sorted() == [0b001, 0b110]  // Forward once, or back twice.
  expect all[2].blocker_sets.sorted() == [0b010, 0b101]  // Back once, or forward twice.
}

test "a symmetry that isn't a rearrangement of the board is refused" {
  wrong: List<List<Int>> = [[0], [0, 0], [0, 2], [-1, 0], [0, 256], [0, 1, 2], [Int.max_value(), 0]]
  for list in wrong {
    pair = Shape { squares: 2, kinds: 2 }
    expect implied_by(pair, [colors, Symmetry { squares: list }], 9) fails :bad_squares(1)
    expect implied_by(pair, [colors, Symmetry { kinds: list }], 9) fails :bad_kinds(1)
    expect implied_by(pair, [colors, Symmetry { players: list }], 9) fails :bad_players(1)
  }

  expect implied([Symmetry { unless: [each(-1, 2, 16)] }]) fails :bad_unless(0)
}

test "the limit on transforms is exact" {
  expect implied_by(four_squares, [turn, mirror], 8).size == 8
  expect implied_by(four_squares, [turn, mirror], 7) fails :too_many_transforms(7)
}

test "a limit that leaves no room for the identity is refused" {
  limit = each(0, -1, Int.min_value())
  expect implied_by(four_squares, [], limit) fails :too_many_transforms(limit)
  expect implied_by(four_squares, [], 1).size == 1
}

// Queuing every step from every transform took 6 GB here, and more with each symmetry.
test "many careless symmetries are refused before they fill memory" {
  var rng = random.new(1)
  careless = List.filled_by(200, _ => {
    var squares = List.filled_by(64, n => n)
    rng.shuffle(edit squares)
    Symmetry { squares }
  })

  shape = Shape { squares: 64, kinds: 2 }
  expect implied_by(shape, careless, 65_536) fails :too_many_transforms(65_536)
}

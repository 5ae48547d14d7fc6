import random
import ./symmetry { Symmetry }
import ./tests/draw { shuffled }

fn random_routes(shape: Shape, edit rng: random.Rng) -> List<Route> {
  symmetries = List.filled_by(rng.below(3), _ => Symmetry {
    squares: shuffled(shape.squares, edit rng),
    kinds: if rng.chance(0.5) { shuffled(3, edit rng) + [3, 4] } else { [] },
    unless: rng.sample([0, 1, 2, 3, 4], rng.below(2)),
  })

  Board.new(shape, symmetries).routes()
}

test "no kind but the blocking ones changes which routes a merge tries" {
  var rng = random.new(each(0..200))
  shape = Shape { squares: 2, kinds: 5 }
  (ours, theirs) = (random_routes(shape, edit rng), random_routes(shape, edit rng))
  blocking = blocking_kinds(ours, theirs)
  for present in 0..32 {
    expect routes_to_try(ours, theirs, u16(present) & blocking)
      == routes_to_try(ours, theirs, u16(present))
  }
}

import ./crowded
import ./descriptions

test "any game's CountingBook agrees with a plain one" (shape: Shape, seed: Int) {
  var rng = random.new(seed)
  expect try_game(shape, 12, edit rng) is none
}

// A position is often its own image on a board this small.
test "a CountingBook agrees with a plain one in a game with 1,440 transforms" {
  game = descriptions.six_in_any_order
  var rng = random.new(each(0..8))
  expect try_symmetries(game.shape, game.symmetries, 20, edit rng) is none
}

test "a CountingBook agrees with a plain one where hundreds of transforms tie" {
  var rng = random.new(each(0..6))
  shape = Shape { squares: rng.between(8, 20), kinds: 16 }
  expect try_symmetries(shape, crowded.varied_symmetries(shape, edit rng), 6, edit rng) is none
}

test "a merge between two descriptions of any game agrees with a plain one" (
  shape: Shape,
  seed: Int,
) {
  var rng = random.new(seed)
  expect try_merges(shape, trials.random_symmetries(shape, edit rng), 8, edit rng) is none
}

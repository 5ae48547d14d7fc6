test "any game agrees with the plain packer" (shape: Shape, seed: Int) {
  var rng = random.new(seed)
  expect try_game(shape, 4, edit rng) is none
}

test "boards of every size agree with the plain packer" {
  var rng = random.new(1)
  for squares in 1..=64 {
    shape = Shape { squares, kinds: 1 + rng.below(16), players: 1 + rng.below(4) }
    expect try_game(shape, 8, edit rng) is none
  }
}

test "any game agrees with the plain packer" (shape: Shape, seed: Int) {
  var rng = random.new(seed)
  expect try_game(shape, 4, edit rng) is none
}

test "boards of every size agree with the plain packer" {
  var rng = random.new(1)
  for squares in 1..=64 {
    shape = Shape { squares, kinds: 1 + rng.below(16), players: 1 + rng.below(4) }
    expect try_game(shape, 8, edit rng) is none
  }
}

test "any game's Book agrees with a Map" (shape: Shape, positions: u8, seed: Int) {
  var rng = random.new(seed)
  expect try_book(shape, positions, edit rng) is none
}

// Where transforms tie, the plain packer can't say which one to expect. This sum is from the first
// version of the package, which tried them one at a time.
test "saved keys and transform ids keep their meaning" {
  expect fingerprint(50) == 0x4af1_7604_14a7_9e6c
}

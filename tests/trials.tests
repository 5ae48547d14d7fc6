import ./crowded
import ./descriptions

test "any game agrees with the plain packer" (shape: Shape, seed: Int) {
  var rng = random.new(seed)
  expect try_game(shape, 4, edit rng) is none
}

test "boards of every size agree with the plain packer" {
  var rng = random.new(1)
  for squares in 1..=64 {
    shape = Shape { squares, kinds: 1 + rng.below(16), players: 1 + rng.below(4) }
    expect try_game(shape, 8, edit rng) is none
  }
}

// The search takes 256 transforms at a time, and made-up games seldom have more.
test "a game with 1,440 transforms agrees with the plain packer" {
  game = descriptions.six_in_any_order
  var rng = random.new(1)
  expect try_symmetries(game.shape, game.symmetries, 150, edit rng) is none
}

test "any game's Book agrees with a Map" (shape: Shape, positions: u8, seed: Int) {
  var rng = random.new(seed)
  expect try_book(shape, positions, edit rng) is none
}

// Where transforms tie, the plain packer can't say which one to expect. This sum is from the first
// version of the package, which tried them one at a time.
test "saved keys and transform ids keep their meaning" {
  expect checksum_of_keys(50, random_symmetries) == 0x4af1_7604_14a7_9e6c
}

// This sum is from when every transform that tied on the highest square was tried in turn.
test "they keep it in games where hundreds of transforms tie" {
  expect checksum_of_keys(12, crowded.varied_symmetries) == 0x1069_0fb4_e51c_f852
}

test "a game where hundreds of transforms tie agrees with the plain packer" {
  var rng = random.new(each(0..8))
  shape = Shape { squares: rng.between(8, 20), kinds: 16 }
  expect try_symmetries(shape, crowded.varied_symmetries(shape, edit rng), 6, edit rng) is none
}

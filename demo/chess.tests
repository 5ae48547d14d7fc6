import boardpack { Key }

// Counts the keys of all legal placements of two kings, in a game with these symmetries.
fn king_pairs(rules: [Symmetry]) -> Int {
  game = Board.new(shape, rules)
  var keys = Set<Key>()
  for a in 0..64 {
    for b in 0..64 {
      if (a / 8 - b / 8).abs() <= 1 and (a % 8 - b % 8).abs() <= 1 { continue }
      keys.add(game.pack(position("K{square_name(a)} k{square_name(b)}", white)).key)
    }
  }

  keys.size
}

test "two kings have as many placements as endgame tablebases count" {
  expect king_pairs(symmetries()[1..]) == 462
  expect king_pairs(symmetries()[1..2]) == 1806
}

test "castling rights stop a mirror, but not a swap of colors" {
  game = board()
  key = game.pack(position("Ke1 Ch1 ke8", white)).key
  expect game.transforms.size == 16
  expect game.pack(position("ke8 ch8 Ke1", black)).key == key
  expect game.pack(position("Kd1 Ca1 kd8", white)).key != key
}

test "bad notation is refused" {
  expect position(each("e", "1", "Ke9", "Ki1", "Xe1", "Ke11"), white) fails BadNotation {}
  expect move(each("", "e2", "e2e9", "e7e8X", "e7e8QQ")) fails BadNotation {}
}

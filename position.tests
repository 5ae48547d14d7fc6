type Edit = put(Square, Kind) | remove(Square)

test "a position agrees with a map from squares to kinds" (edits: List<Edit>, turn: Player) {
  var position = Position.new(turn), model = Map<Int, Int>()
  for change in edits {
    match change {
      :put(square, kind) => {
        position.put(square, kind)
        model[square] = kind
      }
      :remove(square) => {
        position.remove(square)
        _ = model.swap_remove(square)
      }
    }
  }

  expect position.turn == turn
  expect position.highest_kind() == (model.values().max() else 0)
  for square in 0..64 {
    expect position.piece_at(square) == model.get(square)
    expect has_square(position.occupied, square) == model.has(square)
    expect position.kinds()[square] == (model.get(square) else 0)
  }

  for kind in 0..16 {
    expect ((position.kinds_present() >> kind) & 1 == 1) == model.values().has(kind)
  }
}

test "a removed piece leaves no trace" (square: Square, kind: Kind) {
  var position = Position.new()
  position.put(square, kind)
  expect position != Position.new()
  position.remove(square)
  expect position == Position.new()
}

test "bitboards go in and come out" (first: u64, second: u64, kind: Kind) {
  other = (kind + 1) % 16
  var position = Position.new(), one_by_one = Position.new()
  position.put_all(first, kind)
  position.put_all(second, other)
  for square in 0..64 {
    if (first >> square) & 1 == 1 { one_by_one.put(square, kind) }
    if (second >> square) & 1 == 1 { one_by_one.put(square, other) }
  }

  expect position == one_by_one
  expect position.squares_of(kind) == first & ~second and position.squares_of(other) == second
}

// 0 1 2
// 3 4 5
expect mirror(3, 2) == [2, 1, 0, 5, 4, 3]
expect flip(3, 2) == [3, 4, 5, 0, 1, 2]
expect half_turn(3, 2) == [5, 4, 3, 2, 1, 0]

expect quarter_turn(3) == [2, 5, 8, 1, 4, 7, 0, 3, 6]
expect transpose(3) == [0, 3, 6, 1, 4, 7, 2, 5, 8]

test "the turns are made of the reflections" {
  side = each(1..=8)
  mirrored = mirror(side, side)
  expect transpose(side).map(square => mirrored[square]) == quarter_turn(side)
  expect flip(side, side).map(square => mirrored[square]) == half_turn(side, side)
}

test "each square of every rectangle goes to its opposite row or column" {
  for width in 1..=64 {
    for height in 1..=64 / width {
      (mirrored, flipped, turned) =
        (mirror(width, height), flip(width, height), half_turn(width, height))
      expect [mirrored, flipped, turned].all(images => images.size == width * height)
      for row in 0..height {
        for column in 0..width {
          (square, far_row, far_column) =
            (row * width + column, height - 1 - row, width - 1 - column)
          expect mirrored[square] == row * width + far_column
          expect flipped[square] == far_row * width + column
          expect turned[square] == far_row * width + far_column
        }
      }
    }
  }
}

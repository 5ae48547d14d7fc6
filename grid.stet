// The usual symmetries of a rectangular board, as lists for `Symmetry.squares`. Squares are
// numbered along each row in turn, so a square is `row * width + column`.

pub module

must only panic explicitly

import ./shape

pub type SquareCount = shape.SquareCount

// Swaps left and right.
pub fn mirror(width: SquareCount, height: SquareCount) -> List<Int> {
  List.filled_by(width * height, n => n / width * width + (width - 1 - n % width))
}

// Swaps top and bottom.
pub fn flip(width: SquareCount, height: SquareCount) -> List<Int> {
  List.filled_by(width * height, n => (height - 1 - n / width) * width + n % width)
}

pub fn half_turn(width: SquareCount, height: SquareCount) -> List<Int> {
  List.filled_by(width * height, n => width * height - 1 - n)
}

// Takes the first row to the last column.
pub fn quarter_turn(side: SquareCount) -> List<Int> {
  List.filled_by(side * side, n => n % side * side + (side - 1 - n / side))
}

// Swaps rows and columns.
pub fn transpose(side: SquareCount) -> List<Int> {
  List.filled_by(side * side, n => n % side * side + n / side)
}

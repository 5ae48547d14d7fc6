// The games that several tests and benchmarks use. Tic-tac-toe and Quarto have files of their own,
// and chess is in demo/.

import boardpack { Board, Shape, Symmetry }
import boardpack/grid

pub data Description { shape: Shape, symmetries: List<Symmetry> }

pub fn Description.board(self) -> Board { Board.new(@shape, @symmetries) }

// This suits any game with two players, each of whom has one kind.
pub const color_swap = Symmetry { kinds: [1, 0], players: [1, 0] }

pub const othello = Description {
  shape: Shape { squares: 64, kinds: 2 },
  symmetries: [
    Symmetry { squares: grid.mirror(8, 8) },
    Symmetry { squares: grid.quarter_turn(8) },
    color_swap,
  ],
}

pub const connect_four = Description {
  shape: Shape { squares: 42, kinds: 2 },
  symmetries: [Symmetry { squares: grid.mirror(7, 6) }, color_swap],
}

// Tic-tac-toe on a 4 by 4 by 4 board. Its lines survive the cube's 48 symmetries, and two more
// that reorder the layers along every axis at once.
pub const cube = Description {
  shape: Shape { squares: 64, kinds: 2 },
  symmetries: [
    cube_symmetry((x, y, z) => (3 - x, y, z)),
    cube_symmetry((x, y, z) => (y, x, z)),
    cube_symmetry((x, y, z) => (y, z, x)),
    cube_symmetry((x, y, z) => (x ^ 1, y ^ 1, z ^ 1)),
    cube_symmetry((x, y, z) => ([0, 2, 1, 3][x], [0, 2, 1, 3][y], [0, 2, 1, 3][z])),
    color_swap,
  ],
}

fn cube_symmetry(image: fn(Int, Int, Int) -> (Int, Int, Int)) -> Symmetry {
  Symmetry {
    squares: List.filled_by(64, square => {
      (x, y, z) = image(square % 4, square / 4 % 4, square / 16)
      x + 4 * y + 16 * z
    }),
  }
}

// A made-up game with 1,440 transforms: every order of six squares, with or without a color swap.
pub const six_in_any_order = Description {
  shape: Shape { squares: 7, kinds: 4 },
  symmetries: [
    Symmetry { squares: [1, 2, 3, 4, 5, 0, 6] },
    Symmetry { squares: [1, 0, 2, 3, 4, 5, 6], unless: [2] },
    Symmetry { kinds: [1, 0, 2, 3], players: [1, 0], unless: [3] },
  ],
}

// A made-up game with the mirror, and then all 120 orders of kinds 5 to 9.
pub const spare_kinds = Description {
  shape: Shape { squares: 64, kinds: 10 },
  symmetries: [
    Symmetry { squares: grid.mirror(8, 8) },
    Symmetry { kinds: [0, 1, 2, 3, 4, 6, 5, 7, 8, 9] },
    Symmetry { kinds: [0, 1, 2, 3, 4, 6, 7, 8, 9, 5] },
  ],
}

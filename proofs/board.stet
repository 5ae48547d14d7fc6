// From the search's answer to the key.

part of board

proof fn some_transform_is_allowed(
  implied: [symmetry.Implied],
  shape: Shape,
  symmetries: [Symmetry],
  position: Position,
) {
  require are_implied(implied, shape, symmetries)
  claim any each in implied { each.is_allowed(position) }

  symmetry.connects_itself(symmetries, position)
  unfold are_implied(implied, shape, symmetries)
}

// Its transform leads to the standard position, which has its mask and turn.
internal spec fn Board.picks(self, standard: Standard, position: Position) -> Bool {
  if standard.id >= @transforms.size { return false }
  chosen = @transforms[standard.id].apply(position)
  @is_standard_for(chosen, position)
    and @shape.fits(chosen)
    and standard.occupied == chosen.occupied
    and standard.turn == chosen.turn
}

proof fn lowest_is_standard(board: Board, standard: Standard, position: Position) {
  require board.shape.fits(position), standard.is_lowest(board.search.implied, position)
  claim board.picks(standard, position)

  unfold are_implied(board.search.implied, board.shape, board.symmetries)
  transforms.still_fits(board.transforms[standard.id], position, board.shape)
  unfold board.is_standard_for(board.transforms[standard.id].apply(position), position)
}

// `x` is the standard position for `a`, and `y` for `b`.
pub proof fn standards_match(board: Board, a: Position, x: Position, b: Position, y: Position) {
  require board.is_standard_for(x, a), board.is_standard_for(y, b)
  claim (x == y) == connects(board.symmetries, a, b)

  unfold board.is_standard_for(x, a)
  unfold board.is_standard_for(y, b)
  if x == y {
    symmetry.connects_back(board.symmetries, b, y)
    symmetry.connects_onward(board.symmetries, a, x, b)
  }

  if connects(board.symmetries, a, b) {
    symmetry.connects_onward(board.symmetries, a, b, y)
    symmetry.connects_back(board.symmetries, a, b)
    symmetry.connects_onward(board.symmetries, b, a, x)
    search.only_equals_tie(x, y)
  }
}

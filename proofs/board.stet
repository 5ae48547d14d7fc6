// From the search's answer to the key.

part of board

proof fn some_transform_is_allowed(
  implied: [symmetry.Implied],
  shape: Shape,
  symmetries: [Symmetry],
  position: Position,
) {
  require are_implied(implied, shape, symmetries)
  claim any each in implied { each.is_allowed(position) }

  symmetry.connects_itself(symmetries, position)
  unfold are_implied(implied, shape, symmetries)
}

// Its transform leads to the standard position, which has its mask and turn.
internal spec fn Board.picks(self, standard: Standard, position: Position) -> Bool {
  if standard.id >= @transforms.size { return false }
  chosen = @transforms[standard.id].apply(position)
  @is_standard_for(chosen, position)
    and @shape.fits(chosen)
    and standard.occupied == chosen.occupied
    and standard.turn == chosen.turn
}

proof fn lowest_is_standard(board: Board, standard: Standard, position: Position) {
  require board.shape.fits(position), standard.is_lowest(board.search.implied, position)
  claim board.picks(standard, position)

  unfold are_implied(board.search.implied, board.shape, board.symmetries)
  transforms.still_fits(board.transforms[standard.id], position, board.shape)
  unfold board.is_standard_for(board.transforms[standard.id].apply(position), position)
}

// From the search's answer to the key.

part of board

proof fn some_transform_is_allowed(
  implied: [Implied],
  shape: Shape,
  symmetries: [Symmetry],
  position: Position,
) {
  require are_implied(implied, shape, symmetries)
  claim any each in implied { each.is_allowed(position) }

  symmetry.connects_itself(symmetries, position)
}

// Its transform leads to the standard position, which has its mask and turn.
internal spec fn Board.picks(self, standard: Standard, position: Position) -> Bool {
  if standard.id >= @transforms.size { return false }
  chosen = @transforms[standard.id].apply(position)
  @is_standard_for(chosen, position)
    and @shape.fits(chosen)
    and standard.occupied == chosen.occupied
    and standard.turn == chosen.turn
}

proof fn lowest_is_standard(board: Board, standard: Standard, position: Position) {
  require board.shape.fits(position), standard.is_lowest(board.search.implied, position)
  claim board.picks(standard, position)

  transforms.still_fits(board.transforms[standard.id], position, board.shape)
}

// `x` is the standard position for `a`, and `y` for `b`.
pub proof fn standards_match(board: Board, a: Position, x: Position, b: Position, y: Position) {
  require board.is_standard_for(x, a), board.is_standard_for(y, b)
  claim (x == y) == connects(board.symmetries, a, b)

  if x == y {
    symmetry.connects_back(board.symmetries, b, y)
    symmetry.connects_onward(board.symmetries, a, x, b)
  }

  if connects(board.symmetries, a, b) { search.only_equals_tie(x, y) }
}

// A proof reads this as none if the call doesn't return. An importer's proofs need that, since they
// don't use `standard`'s `never panics`.
fn Board.standard_if_any(self, position: Position) -> Standard? {
  @standard(position) catch _ { none }
}

// Keep this out of the claims on types. An importer that doesn't build the search couldn't prove
// them.
internal spec fn Board.standard_of(self, position: Position) -> Standard {
  opaque

  claim result.id < @transforms.size

  @standard_if_any(position) else Standard { id: 0, occupied: 0, turn: 0 }
}

internal spec fn Board.makes_standard(self, id: Int, position: Position) -> Bool {
  0 <= id < @transforms.size and @is_standard_for(@transforms[id].apply(position), position)
}

// The position fits, and these are the size and the words of its standard key.
internal spec fn Board.has_key(self, position: Position, size: KeySize, words: Words) -> Bool {
  opaque

  @shape.fits(position)
    and size == @key_size_for(position.occupied)
    and key.is_zero_from(words, size)
    and any standard: Position {
      @is_standard_for(standard, position)
        and key.is_key_of(key.first_bytes(words, size), @shape, standard)
    }
}

pub proof fn encodes_key(board: Board, position: Position, standard: Standard, words: Words) {
  require board.shape.fits(position), board.picks(standard, position)
  require key.spells(words, board.shape, board.transforms[standard.id].apply(position))
  claim board.has_key(position, board.key_size_for(position.occupied), words)

  transforms.pieces_are_kept(board.transforms[standard.id], position)
}

pub proof fn keys_match(
  board: Board,
  a: Position,
  size: KeySize,
  words: Words,
  b: Position,
  other_size: KeySize,
  other: Words,
) {
  require board.has_key(a, size, words), board.has_key(b, other_size, other)
  claim (size == other_size and words == other) == connects(board.symmetries, a, b)

  (bytes, other_bytes) = (key.first_bytes(words, size), key.first_bytes(other, other_size))
  prove every x: Position {
    every y: Position {
      if board.is_standard_for(x, a)
          and board.is_standard_for(y, b)
          and key.is_key_of(bytes, board.shape, x)
          and key.is_key_of(other_bytes, board.shape, y) {
        (size == other_size and words == other) == connects(board.symmetries, a, b)
      }
    }
  } by {
    standards_match(board, a, x, b, y)
    if x == y {
      key.position_has_one_key(bytes, other_bytes, board.shape, x)
      key.same_words(words, other)
    }

    if size == other_size and words == other { key.key_has_one_position(bytes, board.shape, x, y) }
  }
}

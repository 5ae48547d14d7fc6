// Carries positions and moves from the caller's board to the standard one, and back.

import ./nibbles { counts_all_bits, pieces_before }
import ./permutation { Permutation }
import ./position {
  Cells, Kind, Player, Position, Square, occupancy, position_of, same_bits, same_pieces_are_equal,
}
import ./shape { Shape }

part proofs/transform

// A piece that's dropped on the board has no `from`. `piece` is for any kind that the move names,
// such as the one that's dropped or promoted to.
pub data Move { from: Square? = none, to: Square, piece: Kind? = none }

// Sends each square, piece kind and player to another. Those that the board doesn't have stay as
// they are.
pub type Transform {
  internal squares: Permutation<64>,
  internal kinds: Permutation<16>,
  internal players: Permutation<16>,
}

pub Transform is Equal

// Returns the standard position, given the caller's.
pub simd fn Transform.apply(self, position: Position) -> Position {
  claim result.turn == @players.forward[position.turn]
  claim every square in 0..64 {
    result.piece_at(@apply_square(square))
      == position.piece_at(square).map(kind => Int(@kinds.forward[kind]))
  }

  claim never panics

  rearrange(position, @squares.backward, @kinds.forward, @players.forward)
}

// Returns the caller's position, given the standard one.
pub simd fn Transform.undo(self, position: Position) -> Position {
  claim never panics

  rearrange(position, @squares.forward, @kinds.backward, @players.backward)
}

// Translates a move on the caller's board into the one to store.
pub fn Transform.apply_move(self, move: Move) -> Move {
  claim never panics

  translate(move, @squares.forward, @kinds.forward)
}

// Translates a stored move back to the caller's board.
pub fn Transform.undo_move(self, move: Move) -> Move {
  claim never panics

  translate(move, @squares.backward, @kinds.backward)
}

// These two are for a move with more squares than a Move has, such as a chain of jumps.
pub fn Transform.apply_square(self, square: Square) -> Square { Int(@squares.forward[square]) }
pub fn Transform.undo_square(self, square: Square) -> Square { Int(@squares.backward[square]) }

// Returns the kinds that `apply` would give. Those of empty squares mean nothing.
internal inline fn Transform.moved_kinds(self, kinds: Cells) -> Cells {
  recolor(shuffle(kinds, @squares.backward), @kinds.forward)
}

// Returns the mask that `apply` would give, and the kinds.
internal inline fn Transform.moved(self, cells: Cells) -> (u64, Cells) {
  moved = shuffle(cells, @squares.backward)
  (occupancy(moved), recolor(moved, @kinds.forward))
}

internal fn Transform.apply_turn(self, turn: Player) -> Player { Int(@players.forward[turn]) }

// It leaves alone each square, kind and player that the board doesn't have.
internal spec fn Transform.stays_on(self, shape: Shape) -> Bool {
  opaque

  (every square in shape.squares..64 { @squares.forward[square] == square })
    and (every kind in shape.kinds..16 { @kinds.forward[kind] == kind })
    and (every player in shape.players..16 { @players.forward[player] == player })
}

pub fn identity() -> Transform {
  Transform {
    squares: Permutation<64>.identity(),
    kinds: Permutation<16>.identity(),
    players: Permutation<16>.identity(),
  }
}

internal fn Transform.inverse(self) -> Transform {
  Transform { squares: @squares.inverse(), kinds: @kinds.inverse(), players: @players.inverse() }
}

// Returns the transform that does this one and then `next`.
internal fn Transform.then(self, next: Transform) -> Transform {
  Transform {
    squares: @squares.then(next.squares),
    kinds: @kinds.then(next.kinds),
    players: @players.then(next.players),
  }
}

fn translate(move: Move, squares: [u8; 64], kinds: [u8; 16]) -> Move {
  Move {
    from: move.from.map(square => Int(squares[square])),
    to: Int(squares[move.to]),
    piece: move.piece.map(kind => Int(kinds[kind])),
  }
}

inline fn rearrange(
  position: Position,
  sources: [u8; 64],
  kinds: [u8; 16],
  players: [u8; 16],
) -> Position {
  claim result.turn == players[position.turn]
  claim every k in 0..64 {
    if sources[k] < 64 {
      result.piece_at(k) == position.piece_at(Int(sources[k])).map(kind => Int(kinds[kind] & 15))
    }
  }

  moved = shuffle(position.cells(), sources)
  position_of(occupancy(moved), recolor(moved, kinds), Int(players[position.turn]))
}

// One instruction with AVX-512, and a few with AVX2. Each source is below 64 already, but the mask
// is what lets the compiler see a shuffle.
pub inline fn shuffle(cells: Cells, sources: [u8; 64]) -> Cells {
  claim every k in 0..64 {
    if sources[k] < 64 { result[k] == cells[sources[k]] }
  }

  var moved = [u8(0); 64]
  for k in 0..64 { moved[k] = cells[sources[k] & 63] }
  moved
}

inline fn recolor(cells: Cells, kinds: [u8; 16]) -> Cells {
  claim every k in 0..64 { result[k] == kinds[cells[k] & 15] }

  var changed = [u8(0); 64]
  for k in 0..64 { changed[k] = kinds[cells[k] & 15] }
  changed
}

// What transforms do to positions, alone and one after another.

part of transform

// Only one position has every piece where the transform puts it.
pub proof fn is_applied(transform: Transform, before: Position, after: Position) {
  require after.turn == transform.players.forward[before.turn]
  require every square in 0..64 {
    after.piece_at(transform.apply_square(square))
      == before.piece_at(square).map(kind => Int(transform.kinds.forward[kind]))
  }

  claim after == transform.apply(before)

  prove every square in 0..64 {
    after.piece_at(square) == transform.apply(before).piece_at(square)
  } by {
    prove transform.apply_square(transform.undo_square(square)) == square
  }

  same_pieces_are_equal(after, transform.apply(before))
}

pub proof fn identity_changes_nothing(position: Position, shape: Shape) {
  claim identity().apply(position) == position and identity().stays_on(shape)

  is_applied(identity(), position, position)
}

pub proof fn then_does_both(first: Transform, next: Transform, position: Position) {
  claim first.then(next).apply(position) == next.apply(first.apply(position))

  is_applied(first.then(next), position, next.apply(first.apply(position)))
}

pub proof fn inverse_goes_back(transform: Transform, position: Position) {
  claim transform.inverse().apply(transform.apply(position)) == position

  after = transform.apply(position)

  is_applied(transform.inverse(), after, position)
}

pub proof fn combinations_stay_on(first: Transform, next: Transform, shape: Shape) {
  require first.stays_on(shape), next.stays_on(shape)
  claim first.then(next).stays_on(shape) and first.inverse().stays_on(shape)
}

pub proof fn still_fits(transform: Transform, position: Position, shape: Shape) {
  require transform.stays_on(shape), shape.fits(position)
  claim shape.fits(transform.apply(position))

  unfold transform.stays_on(shape)
  prove every square in 0..64 {
    if transform.apply(position).piece_at(square) is some(kind) {
      square < shape.squares and kind < shape.kinds
    }
  } by {
    prove transform.apply_square(transform.undo_square(square)) == square
  }
}

// The search and `pack` take these shortcuts in place of `apply`.
pub proof fn shortcuts_agree(transform: Transform, position: Position) {
  spec after = transform.apply(position)
  spec moved = transform.moved(position.cells())
  spec kinds = transform.moved_kinds(position.kinds())
  claim moved.0 == after.occupied
  claim every k in 0..64 {
    if has_bit(after.occupied, k) {
      moved.1[k] == after.kind_at(k) and kinds[k] == after.kind_at(k)
    }
  }

  prove every k in 0..64 {
    after.piece_at(k)
      == position.piece_at(transform.undo_square(k)).map(kind => Int(transform.kinds.forward[kind]))
  }
}

pub proof fn shortcut_is_applied(transform: Transform, position: Position) {
  spec after = transform.apply(position)
  spec rebuilt = position_of(after.occupied, transform.moved_kinds(position.kinds()), after.turn)
  claim rebuilt == after

  shortcuts_agree(transform, position)
  same_pieces_are_equal(rebuilt, after)
}

// So a key's size can be worked out before the search ends.
pub proof fn pieces_are_kept(transform: Transform, position: Position) {
  spec moved = transform.apply(position).occupied
  claim moved.count_ones() == position.occupied.count_ones()

  same_count(transform, position.occupied, moved, 64)
}

proof fn same_count(transform: Transform, own: u64, moved: u64, end: Int) {
  require 0 <= end <= 64, every square in end..64 { not has_bit(own, square) }
  require every square in 0..64 {
    has_bit(moved, transform.apply_square(square)) == has_bit(own, square)
  }

  decreases end
  claim moved.count_ones() == own.count_ones()

  if end == 0 {
    prove every k in 0..64 { not has_bit(moved, k) } by {
      prove transform.apply_square(transform.undo_square(k)) == k
    }

    same_bits(own, moved)
  } else {
    to = transform.apply_square(end - 1)
    clear_one(own, end - 1)
    clear_one(moved, to)
    same_count(transform, without_bit(own, end - 1), without_bit(moved, to), end - 1)
  }
}

spec fn without_bit(bits: u64, at: Square) -> u64 { bits & ~(u64(1) << at) }

proof fn clear_one(bits: u64, at: Square) {
  claim every k in 0..64 {
    has_bit(without_bit(bits, at), k) == (has_bit(bits, k) and k != at)
  }

  claim without_bit(bits, at).count_ones() == bits.count_ones() - Int(has_bit(bits, at))

  cleared = without_bit(bits, at)
  prove every k in 0..=64 {
    pieces_before(cleared, k) == pieces_before(bits, k) - Int(at < k and has_bit(bits, at))
  }

  counts_all_bits(bits)
}

// Compares up to 64 transforms at once, for when many of them tie on a position's highest square.
// They all do if they only rename kinds, and most do on a board that's nearly full.
//
// Each has a lane, and a u64 holds a set of lanes. A step looks at one square of every lane's
// position, and usually rules out half of the lanes or more.

part of search

type Lane = Int where 0 <= it < 64

// A byte for each lane.
type Row = [u8; 64]

type Crowd {
  // The squares that different lanes fill from different squares.
  varied: u64,
  // Where each lane takes a square's piece from, up to the highest of those squares.
  sources: List<Row>,
  // Where the first lane takes each square's piece from.
  first_sources: Cells,
  // What each lane makes of each kind.
  kinds: [Row; 16],
  // No lane changes a kind from this one up.
  renamed: Int where 0 <= it <= 16,
  members: ProofOnly<List<Transform>>,
}
  claim 1 <= @members.size <= 64
    and every square in @sources.size..64 { not has_bit(@varied, square) }
  claim every lane in 0..@members.size {
    every square in 0..64 {
      @members[lane].squares.backward[square]
        == if has_bit(@varied, square) { @sources[square][lane] } else { @first_sources[square] }
    }
  }
  claim every lane in 0..@members.size {
    every kind in 0..16 {
      @kinds[kind][lane] == @members[lane].kinds.forward[kind]
        and (kind < @renamed or @kinds[kind][lane] == kind)
    }
  }

fn Crowd.new(members: [Transform]) -> Crowd {
  require 1 <= members.size <= 64
  claim result.members == members

  first_sources = members[0].squares.backward
  var varied: u64 = 0, renamed: u64 = 0
  for lane, member in members {
    invariant every done in 0..lane {
      (every k in 0..64 {
        has_bit(varied, k) or members[done].squares.backward[k] == first_sources[k]
      }) and every k in 0..16 { has_bit(renamed, k) or members[done].kinds.forward[k] == k }
    }

    varied |= masks.bitmask_x64(k => member.squares.backward[k] != first_sources[k])
    renamed |= masks.bitmask_x16(k => member.kinds.forward[k] != k)
  }

  var kinds = [[u8(0); 64]; 16]
  for kind in 0..16 {
    kinds[kind] = row_of(members, member => member.kinds.forward[kind])
  }

  proof width_is_past_top_bit(varied)
  proof width_is_past_top_bit(renamed)
  Crowd {
    varied,
    sources: List.filled_by(
      varied.bit_width(),
      square => row_of(members, member => member.squares.backward[square]),
    ),
    first_sources,
    kinds,
    renamed: renamed.bit_width(),
    members: proof_only(members),
  }
}

inline fn row_of(members: [Transform], byte_of: fn(Transform) -> u8) -> Row {
  require members.size <= 64
  claim every lane in 0..members.size { result[lane] == byte_of(members[lane]) }

  var row = [u8(0); 64]
  for lane, member in members { row[lane] = byte_of(member) }
  row
}

// It's quicker to compare these lanes at once than to try each. That can take a step for each
// square up to `top`, and two steps cost about as much as trying one.
inline fn is_crowded(lanes: u64, top: u8) -> Bool { lanes.count_ones() > 4 + Int(top) / 2 }

// Returns the first of these lanes that give the lowest pieces. None has a piece above `top`.
inline fn Crowd.lowest(
  self,
  lanes: u64,
  top: Square,
  cells: Cells,
  position: ProofOnly<Position>,
) -> Lane {
  proved require cells == position.cells(), lanes != 0, @stay_below(lanes, top, position)
  claim has_bit(lanes, result) and every lane in 0..64 {
    if has_bit(lanes, lane) { @is_ahead(result, lane, position) }
  }

  (left, occupied) = @lowest_masks(lanes, top, cells, position)
  if not has_several(left) { return masks.first_set_bit(left) }
  masks.first_set_bit(@lowest_kinds(left, occupied, cells, position))
}

// Returns the lanes that give the lowest mask, and that mask if there are several.
inline fn Crowd.lowest_masks(
  self,
  lanes: u64,
  top: Square,
  cells: Cells,
  position: ProofOnly<Position>,
) -> (u64, u64) {
  proved require cells == position.cells(), lanes != 0, @stay_below(lanes, top, position)
  claim @lead(result.0, lanes, position)
  claim if has_several(result.0) { @give_mask(result.0, result.1, position) }

  var left = lanes, squares = @varied & (u64.max_value() >> (63 - top))
  var occupied = occupancy(shuffle(cells, @first_sources)) & ~@varied
  proof masks_start(self, lanes, top, squares, occupied, position)
  while squares != 0 and has_several(left) {
    invariant squares & ~@varied == 0 and squares & occupied == 0

    // The lanes that are left give `occupied` on each square so far, and beat the others.
    invariant @lead(left, lanes, position) and @masks_agree(left, squares, occupied, position)
    decreases squares

    square = squares.bit_width() - 1
    proof width_is_past_top_bit(squares)
    filled = occupancy(shuffle(cells, @sources[square]))
    proof masks_step(self, lanes, left, squares, occupied, filled, position)
    occupied |= u64(left & ~filled == 0) << square
    left = preferring_clear(left, filled)
    squares ^= u64(1) << square
  }

  proof if squares == 0 { masks_end(self, left, occupied, position) }
  (left, occupied)
}

// Returns the lanes that give the lowest kinds, among some that all give this mask.
inline fn Crowd.lowest_kinds(
  self,
  lanes: u64,
  occupied: u64,
  cells: Cells,
  position: ProofOnly<Position>,
) -> u64 {
  proved require cells == position.cells(), lanes != 0, @give_mask(lanes, occupied, position)
  claim @lead(result, lanes, position) and @are_level(result, position)

  var left = lanes, squares = occupied
  while squares != 0 and has_several(left) {
    // The lanes that are left have the same kind on each square so far, and beat the others.
    invariant @lead(left, lanes, position) and @kinds_agree(left, squares, position)
    decreases squares

    square = squares.bit_width() - 1
    row = @cells_on(square, cells, position)
    spec before = left
    left = with_lowest_kind(left, row)
    proof kinds_step(self, lanes, before, left, squares, occupied, row, position)
    squares ^= u64(1) << square
  }

  proof kinds_end(self, lanes, left, squares, occupied, position)
  left
}

inline fn with_lowest_kind(lanes: u64, row: Row) -> u64 {
  proved require lanes != 0
  claim are_lowest(result, lanes, row, 0)

  // Lanes that give the same position agree on every square, so that's worth a shortcut.
  first = row[masks.first_set_bit(lanes)]
  if lanes & masks.bitmask_x64(k => row[k] != first) == 0 { return lanes }

  var left = lanes
  for bit in reverse 0..4 {
    // The lanes that are left have the lowest kind, as far as the higher bits go.
    invariant are_lowest(left, lanes, row, bit)

    set = masks.bitmask_x64(k => row[k] & (u8(1) << bit) != 0)
    proof bit_step(left, lanes, row, bit, set)
    left = preferring_clear(left, set)
  }

  left
}

// The lanes that leave a position's pieces as they are. Those that are `kept` all do, and those
// that are `undecided` still have to be tried one at a time.
type Keeping = kept(u64) | undecided(u64)

// It stops once only one lane is left, which is quicker to try by itself.
inline fn Crowd.keeping(self, lanes: u64, position: Position) -> Keeping {
  claim every k in 0..64 {
    if has_bit(result.lanes(), k) { has_bit(lanes, k) }
  }

  cells = position.cells()
  var left = lanes, squares = position.occupied
  while squares != 0 {
    square = masks.first_set_bit(squares)
    row = @cells_on(square, cells, proof_only(position))
    left &= masks.bitmask_x64(k => row[k] == cells[square])
    if not has_several(left) { return :undecided(left) }
    squares = masks.clear_first_set_bit(squares)
  }

  :kept(left)
}

// Returns the cell that each lane puts on a square.
inline fn Crowd.cells_on(self, square: Square, cells: Cells, position: ProofOnly<Position>) -> Row {
  proved require cells == position.cells()
  claim every lane in 0..@members.size {
    if has_bit(@applied(lane, position).occupied, square) {
      result[lane] & 15 == @applied(lane, position).kind_at(square)
    }
  }

  proof lanes_take_pieces(self, square, position)
  var row = [u8(0); 64]
  if not has_square(@varied, square) {
    cell = cells[@first_sources[square] & 63]
    for k in 0..64 { row[k] = (cell & piece_bit) | @kinds[cell & 15][k] }
    return row
  }

  moved = shuffle(cells, @sources[square])
  row = moved
  for kind in 0..@renamed {
    invariant every k in 0..@members.size {
      if moved[k] >= piece_bit {
        row[k] & 15 == if moved[k] & 15 < kind { @kinds[moved[k] & 15][k] } else { moved[k] & 15 }
      }
    }

    for k in 0..64 {
      row[k] = if moved[k] == piece_bit | u8(kind) { piece_bit | @kinds[kind][k] } else { row[k] }
    }
  }

  row
}

inline fn has_several(lanes: u64) -> Bool { masks.clear_first_set_bit(lanes) != 0 }

// Returns the lanes whose bit is clear, or all of them if there are none.
inline fn preferring_clear(lanes: u64, bits: u64) -> u64 {
  if lanes & ~bits != 0 { lanes & ~bits } else { lanes }
}

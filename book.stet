// An opening book: one move for each position, shared by all those that a symmetry connects.

import ./board { Board }
import ./key { KeySize, max_key_size }
import ./nibbles { Words }
import ./position { Cells, Kind, Position, Square }
import ./search { Standard }
import ./shape { Misfit }
import ./shelf { Shelf, hash_of }
import ./transform { Move }

// It does the job of a `Map<Key, Move>`, but keeps only a key's own bytes and a few more.
pub type Book {
  pub readonly board: Board,
  // There's one for each size of key. A value is a stored move's code, and then its transform's id.
  shelves: List<Shelf>,
}

pub fn Book.new(take board: Board) -> Book {
  value_size = (move_bits + (board.transforms.size - 1).bit_width()).ceil_div(8)
  Book { board, shelves: List.filled_by(max_key_size + 1, size => Shelf.new(size, value_size)) }
}

// Returns the number of keys.
pub fn Book.size(self) -> Int { @shelves.sum(each => each.size) }

// Files a move for a position, in place of any that its key had.
pub simd fn Book.put(edit self, position: Position, move: Move) fails Misfit {
  standard = @board.standard(position)
  words = @board.encode(position.kinds(), standard, proof_only(position))
  value = @value_for(move, standard.id)
  @shelves[@board.key_size_for(position.occupied)].put(words, hash_of(words), value)
}

// Returns the move that's filed under a position's key, translated to that position.
pub simd fn Book.get(self, position: Position) -> Move? fails Misfit {
  claim never allocates

  standard = @board.standard(position)
  words = @board.encode(position.kinds(), standard, proof_only(position))
  value = try @shelves[@board.key_size_for(position.occupied)].get(words, hash_of(words))
  @move_for(value, standard.id)
}

// Calls `put` for each item in turn, but doesn't wait for memory between them. If a position
// doesn't fit, the items before it have been filed.
pub fn Book.put_all<T>(
  edit self,
  items: [T],
  position_of: fn(T) -> Position,
  move_of: fn(T) -> Move,
) fails Misfit {
  var batch = Batch {}
  for start in 0..items.size by batch_size {
    refusal = batch.find_standards(@board, items[start..], position_of)
    @make_keys(edit batch)
    for at in 0..batch.size {
      batch.values[at] = @value_for(move_of(items[start + at]), batch.standards[at].id)
    }

    @put_batch(batch)
    if refusal is some(misfit) { fail misfit }
  }
}

// The same for `get`. `answer` is given each item in turn, with the move that's found for it.
pub fn Book.get_all<T>(self, items: [T], position_of: fn(T) -> Position, answer: fn(T, Move?))
    fails Misfit {
  var batch = Batch {}
  for start in 0..items.size by batch_size {
    refusal = batch.find_standards(@board, items[start..], position_of)
    @make_keys(edit batch)
    found = @get_batch(edit batch)
    for at in 0..batch.size {
      move = if (found >> at) & 1 == 1 {
        @move_for(batch.values[at], batch.standards[at].id)
      } else {
        none
      }

      answer(items[start + at], move)
    }

    if refusal is some(misfit) { fail misfit }
  }
}

// `key` is for `Board.unpack`, and `move` is for the position that it holds. Undoing the transform
// gives both as they were last put.
pub data Entry { key: [u8], move: Move, transform_id: Size }

// Returns the entries for a `for` loop, shortest keys first, and otherwise oldest first.
pub fn Book.entries(self) -> Entries { Entries { shelves: @shelves } }

pub type Entries { shelves: [Shelf], number: Size = 0 }

pub Entries is Iterator {
  inline fn next(edit self) -> Entry? {
    while @number == (try @shelves.first()).size {
      @shelves = @shelves[1..]
      @number = 0
    }

    @shelves[0].prefetch_ahead(@number)
    key = @shelves[0].key_at(@number)
    value = @shelves[0].value_at(@number)
    @number += 1
    Entry { key, move: coded_move(value), transform_id: Int(value >> move_bits) }
  }
}

// `to` has six bits, `from` seven and `piece` five. The top bit of the last two means none.
const move_bits = 18

inline fn move_code(move: Move) -> u64 {
  u64(move.to) | (u64(move.from else 64) << 6) | (u64(move.piece else 16) << 13)
}

inline fn coded_move(code: u64) -> Move {
  Move {
    from: Square.of(Int((code >> 6) & 127)),
    to: Int(code & 63),
    piece: Kind.of(Int((code >> 13) & 31)),
  }
}

inline fn Book.value_for(self, move: Move, id: Size) -> u64 {
  move_code(@board.transforms[id].apply_move(move)) | (u64(id) << move_bits)
}

inline fn Book.move_for(self, value: u64, id: Size) -> Move {
  @board.transforms[id].undo_move(coded_move(value))
}

// Each step is done for a whole batch before the next. So its cache misses overlap, and its loop is
// short enough for the processor to run several passes at once.
const batch_size = 64
type BatchSize = Int where 0 <= it <= batch_size

data Batch {
  kinds: [Cells; batch_size] = [[0; 64]; batch_size],
  keys: [Words; batch_size] = [[0; 8]; batch_size],
  standards: [Standard; batch_size] = [Standard { id: 0, occupied: 0, turn: 0 }; batch_size],
  key_sizes: [KeySize; batch_size] = [0; batch_size],
  hashes: [u64; batch_size] = [0; batch_size],
  values: [u64; batch_size] = [0; batch_size],
  size: BatchSize = 0,
  positions: ProofOnly<List<Position>> = proof_only([]),
}

spec fn Batch.has_standard(self, board: Board, at: Int) -> Bool {
  0 <= at < min(@positions.size, batch_size)
    and @kinds[at] == @positions[at].kinds()
    and board.picks(@standards[at], @positions[at])
}

spec fn Batch.has_standards(self, board: Board) -> Bool {
  @positions.size == @size and every at in 0..@size { @has_standard(board, at) }
}

// Starts a batch with the first of the items. It ends early at one that doesn't fit, and says why.
simd fn Batch.find_standards<T>(
  edit self,
  board: Board,
  items: [T],
  position_of: fn(T) -> Position,
) -> Misfit? {
  claim @has_standards(board)

  @size = min(items.size, batch_size)
  @positions = proof_only([])
  for at in 0..@size {
    invariant @positions.size == at and @size == min(items.size, batch_size)
    invariant every k in 0..at { @has_standard(board, k) }

    items.prefetch(at + batch_size)
    position = position_of(items[at])
    @kinds[at] = position.kinds()
    @standards[at] = board.standard(position) catch misfit {
      @size = at
      return misfit
    }

    @positions = proof_only(@positions + [position])
  }

  none
}

// A key is hashed a little after it's made, so that scalar and vector work run side by side.
const hash_lag = 2

simd fn Book.make_keys(self, edit batch: Batch) {
  proved require batch.has_standards(@board)

  for at in 0..batch.size + hash_lag {
    if at < batch.size {
      batch.keys[at] =
        @board.encode(batch.kinds[at], batch.standards[at], proof_only(batch.positions[at]))
    }

    if at < hash_lag { continue }

    made = at - hash_lag
    key_size = @board.key_size_for(batch.standards[made].occupied)
    hash = hash_of(batch.keys[made])
    @shelves[key_size].prefetch_bucket(hash)
    (batch.key_sizes[made], batch.hashes[made]) = (key_size, hash)
  }
}

simd fn Book.put_batch(edit self, batch: Batch) {
  for at in 0..batch.size {
    @shelves[batch.key_sizes[at]].put(batch.keys[at], batch.hashes[at], batch.values[at])
  }
}

// Sets the values, and returns a bit for each key that has one.
simd fn Book.get_batch(self, edit batch: Batch) -> u64 {
  for at in 0..batch.size {
    @shelves[batch.key_sizes[at]].prefetch_entry(batch.hashes[at])
  }

  var found: u64 = 0
  for at in 0..batch.size {
    value = @shelves[batch.key_sizes[at]].get(batch.keys[at], batch.hashes[at])
    batch.values[at] = value else continue
    found |= u64(1) << at
  }

  found
}

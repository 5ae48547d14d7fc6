// An opening book: one move for each position, shared by all those that a symmetry connects.

import ./board { Board, encodes_key, keys_match, standards_match }
import ./key { KeySize, is_key_of, is_zero_from, max_key_size }
import ./nibbles { Words }
import ./position { Cells, Kind, Position, Square }
import ./search { Standard }
import ./shape { Misfit }
import ./shelf { Shelf, ValueSize, has_its_entries, hash_for, hash_of, low_bytes, too_many_keys }
import ./symmetry { connects, connects_back, connects_itself, connects_onward }
import ./transform { Move, pieces_are_kept }

part proofs/book

// It does the job of a `Map<Key, Move>`, but keeps only a key's own bytes and a few more.
pub type Book {
  pub readonly board: Board,
  // There's one for each size of key. A value is a move's compact code, then its transform's id.
  shelves: List<Shelf>,
  // Everything that has been put, in order, for claims.
  pub readonly history: ProofOnly<List<Filed>>,
}
  claim are_shelves(@shelves, @board) and hold(@shelves, @board, @history)

pub spec data Filed { position: Position, move: Move, transform_id: Int }

pub spec fn last_connected(history: [Filed], board: Board, position: Position) -> Filed? {
  opaque

  claim if result is some(filed) {
    history.has(filed) and connects(board.symmetries, filed.position, position)
  }

  last = try history.last()
  if connects(board.symmetries, last.position, position) { return last }
  last_connected(history[..history.size - 1], board, position)
}

// The last move that was put for any connected position, taken from that one's board to the
// standard one, and from there to this one's.
pub spec fn Book.answer_for(self, position: Position) -> Move? {
  filed = try last_connected(@history, @board, position)
  stored = (try @board.transforms.get(filed.transform_id)).apply_move(filed.move)
  @board.transforms[@board.id_for(position)].undo_move(stored)
}

pub fn Book.new(take board: Board) -> Book {
  claim result.history.size == 0 and identical(result.board, old board)
  claim never panics

  value_size = value_size_for(board)
  shelves = List.filled_by(max_key_size + 1, size => Shelf.new(size, value_size))
  proof starts_empty(shelves, board)
  Book { board, shelves, history: proof_only([]) }
}

fn value_size_for(board: Board) -> ValueSize {
  (compact_code_bits + (board.transforms.size - 1).bit_width()).ceil_div(8)
}

// Returns the number of keys.
pub fn Book.size(self) -> Int {
  claim never panics

  @shelves.sum(each => each.size)
}

// Files a move for a position, in place of any that its key had.
pub simd fn Book.put(edit self, position: Position, move: Move) fails Misfit {
  claim succeeds == @board.shape.fits(position)
  claim @history
    == if succeeds {
      old @history + [Filed { position, move, transform_id: @board.id_for(position) }]
    } else {
      old @history
    }

  claim identical(@board, old @board)
  claim never panics except [too_many_keys]
  claim terminates

  standard = @board.standard(position)
  words = @board.encode(position.kinds(), standard, proof_only(position))
  proof encodes_key(@board, position, standard, words)
  value = @value_for(move, standard.id)
  @file(
    @board.key_size_for(position.occupied),
    words,
    hash_of(words),
    value,
    proof_only(Filed { position, move, transform_id: standard.id }),
  )
}

inline fn Book.file(
  edit self,
  key_size: KeySize,
  words: Words,
  hash: u64,
  value: u64,
  filed: ProofOnly<Filed>,
) {
  proved require @board.has_key(filed.position, key_size, words),
    hash == hash_for(words),
    is_value_of(value, @board, filed)
  claim @history == old @history + [filed] and identical(@board, old @board)

  spec before = @shelves
  proof shelf_takes_key(@shelves, @board, filed.position, key_size, words)
  proof value_fits(value, @board, filed)
  @shelves[key_size].put(words, hash, value)
  proof is_filed(before, @shelves, @board, @history, filed, key_size, words, value)
  @history = proof_only(@history + [filed])
}

// Returns the move that's filed under a position's key, translated to that position.
pub simd fn Book.get(self, position: Position) -> Move? fails Misfit {
  claim succeeds == @board.shape.fits(position)
  claim if succeeds { result == @answer_for(position) }
  claim never allocates
  claim never panics
  claim terminates

  standard = @board.standard(position)
  words = @board.encode(position.kinds(), standard, proof_only(position))
  proof encodes_key(@board, position, standard, words)
  value = try @look_up(
    @board.key_size_for(position.occupied),
    words,
    hash_of(words),
    proof_only(position),
  )
  @move_for(value, standard.id)
}

inline fn Book.look_up(
  self,
  key_size: KeySize,
  words: Words,
  hash: u64,
  position: ProofOnly<Position>,
) -> u64? {
  proved require @board.has_key(position, key_size, words), hash == hash_for(words)
  claim is_last_value(result, @board, @history, position)

  @shelves[key_size].get(words, hash)
}

// Calls `put` for each item in turn, but doesn't wait for memory between them. If a position
// doesn't fit, the items before it have been filed.
pub fn Book.put_all<T>(
  edit self,
  items: [T],
  position_of: fn(T) -> Position,
  move_of: fn(T) -> Move,
) fails Misfit {
  spec earlier = old @history.size
  claim (old @history).is_prefix_of(@history) and @history.size <= earlier + items.size
  claim every at in 0..@history.size - earlier {
    filed = @history[earlier + at]
    filed.position == position_of(items[at])
      and filed.move == move_of(items[at])
      and @board.shape.fits(filed.position)
      and filed.transform_id == @board.id_for(filed.position)
  }

  claim succeeds == (@history.size == earlier + items.size)
  claim if fails {
    not @board.shape.fits(position_of(items[@history.size - earlier]))
  }

  claim identical(@board, old @board)

  var batch = Batch {}
  for start in 0..items.size by batch_size {
    invariant @history.size == old @history.size + min(start, items.size)
      and (old @history).is_prefix_of(@history)
    invariant every at in 0..min(start, items.size) {
      filed = @history[earlier + at]
      filed.position == position_of(items[at])
        and filed.move == move_of(items[at])
        and @board.shape.fits(filed.position)
        and filed.transform_id == @board.id_for(filed.position)
    }

    refusal = batch.find_standards(@board, items[start..], position_of)
    @make_keys(edit batch)
    for at in 0..batch.size {
      invariant every k in 0..at { batch.moves[k] == move_of(items[start + k]) }

      batch.moves[at] = move_of(items[start + at])
    }

    @make_values(edit batch)
    @put_batch(batch)
    if refusal is some(misfit) { fail misfit }
  }
}

// The same for `get`. `answer` is given each item in turn, with the move that's found for it.
pub fn Book.get_all<T>(self, items: [T], position_of: fn(T) -> Position, answer: fn(T, Move?))
    fails Misfit {
  var batch = Batch {}
  for start in 0..items.size by batch_size {
    refusal = batch.find_standards(@board, items[start..], position_of)
    @make_keys(edit batch)
    found = @get_batch(edit batch)
    for at in 0..batch.size { answer(items[start + at], @move_in(batch, found, at)) }
    if refusal is some(misfit) { fail misfit }
  }
}

// `key` is for `Board.unpack`, and `move` is for the position that it holds. Undoing the transform
// gives both as they were last put.
pub data Entry { key: [u8], move: Move, transform_id: Size }

// It has the key and the move of something that was put, and hasn't been replaced.
pub spec fn Book.has_entry(self, entry: Entry) -> Bool {
  entry.transform_id < @board.transforms.size and any filed in @history {
    transform = @board.transforms[entry.transform_id]
    last_connected(@history, @board, filed.position) == filed
      and is_key_of(entry.key, @board.shape, transform.apply(filed.position))
      and entry.move == transform.apply_move(filed.move)
  }
}

// Returns the entries for a `for` loop, shortest keys first, and otherwise oldest first.
pub fn Book.entries(self) -> Entries {
  claim identical(result.book, self)
  claim never panics

  Entries { shelves: @shelves, book: proof_only(self) }
}

pub type Entries { shelves: [Shelf], number: Size = 0, pub readonly book: ProofOnly<Book> }
  claim @shelves.size <= @book.shelves.size
    and identical(@shelves, @book.shelves[@book.shelves.size - @shelves.size..])
  claim if @shelves.first() is some(first) { @number <= first.size }

pub Entries is Iterator {
  inline fn next(edit self) -> Entry? {
    claim if result is some(entry) { @book.has_entry(entry) }
    claim identical(@book, old @book)
    claim never panics

    while @number == (try @shelves.first()).size {
      @shelves = @shelves[1..]
      @number = 0
    }

    spec key_size = @book.shelves.size - @shelves.size
    proof entry_was_put(@book, key_size, @number)
    @shelves[0].prefetch_ahead(@number)
    key = @shelves[0].key_at(@number)
    value = @shelves[0].value_at(@number)
    @number += 1
    Entry { key, move: from_compact_code(value), transform_id: Int(value >> compact_code_bits) }
  }
}

// A Book keeps a move in as few bits as it can, so that the move and its transform's id usually
// share three bytes. This code is never saved or sorted, as plays.stet's longer one is.
//
// `to` has six bits, `from` seven and `piece` five. The top bit of the last two means none.
const compact_code_bits = 18

inline fn to_compact_code(move: Move) -> u64 {
  u64(move.to) | (u64(move.from else 64) << 6) | (u64(move.piece else 16) << 13)
}

inline fn from_compact_code(code: u64) -> Move {
  Move {
    from: Square.of(Int((code >> 6) & 127)),
    to: Int(code & 63),
    piece: Kind.of(Int((code >> 13) & 31)),
  }
}

inline fn Book.value_for(self, move: Move, id: Size) -> u64 {
  proved require id < @board.transforms.size
  claim from_compact_code(result) == @board.transforms[id].apply_move(move)
    and result >> compact_code_bits == id

  stored = @board.transforms[id].apply_move(move)
  to_compact_code(stored) | (u64(id) << compact_code_bits)
}

inline fn Book.move_for(self, value: u64, id: Size) -> Move {
  proved require id < @board.transforms.size

  @board.transforms[id].undo_move(from_compact_code(value))
}

// Each step is done for a whole batch before the next. So its cache misses overlap, and its loop is
// short enough for the processor to run several passes at once.
const batch_size = 64
type BatchSize = Int where 0 <= it <= batch_size

data Batch {
  kinds: [Cells; batch_size] = [[0; 64]; batch_size],
  keys: [Words; batch_size] = [[0; 8]; batch_size],
  standards: [Standard; batch_size] = [Standard { id: 0, occupied: 0, turn: 0 }; batch_size],
  key_sizes: [KeySize; batch_size] = [0; batch_size],
  hashes: [u64; batch_size] = [0; batch_size],
  moves: [Move; batch_size] = [Move { to: 0 }; batch_size],
  values: [u64; batch_size] = [0; batch_size],
  size: BatchSize = 0,
  positions: ProofOnly<List<Position>> = proof_only([]),
}

// Starts a batch with the first of the items. It ends early at one that doesn't fit, and says why.
simd fn Batch.find_standards<T>(
  edit self,
  board: Board,
  items: [T],
  position_of: fn(T) -> Position,
) -> Misfit? {
  claim @size <= items.size
  claim @has_standards(board)
  claim (result is none) == (@size == min(items.size, batch_size))
  claim every at in 0..@size { @positions[at] == position_of(items[at]) }
  claim every at in 0..@size { @standards[at].id == board.id_for(@positions[at]) }
  claim result is none or not board.shape.fits(position_of(items[@size]))

  @size = min(items.size, batch_size)
  @positions = proof_only([])
  for at in 0..@size {
    invariant @positions.size == at and @size == min(items.size, batch_size)

    items.prefetch(at + batch_size)
    position = position_of(items[at])
    @kinds[at] = position.kinds()
    @standards[at] = board.standard(position) catch misfit {
      @size = at
      return misfit
    }

    proof unfold board.standard_of(position)
    @positions = proof_only(@positions + [position])
  }

  none
}

// A key is hashed a little after it's made, so that scalar and vector work run side by side.
const hash_lag = 2

simd fn Book.make_keys(self, edit batch: Batch) {
  proved require batch.has_standards(@board)
  claim batch.has_keys(@board)

  for at in 0..batch.size + hash_lag {
    invariant every k in 0..min(at, batch.size) {
      @board.has_key(
        batch.positions[k],
        @board.key_size_for(batch.positions[k].occupied),
        batch.keys[k],
      )
    }

    if at < batch.size {
      batch.keys[at] =
        @board.encode(batch.kinds[at], batch.standards[at], proof_only(batch.positions[at]))
    }

    if at < hash_lag { continue }

    made = at - hash_lag
    key_size = @board.key_size_for(batch.standards[made].occupied)
    proof pieces_are_kept(@board.transforms[batch.standards[made].id], batch.positions[made])
    prove key_size == @board.key_size_for(batch.positions[made].occupied)
    hash = hash_of(batch.keys[made])
    prove hash == hash_for(batch.keys[made])
    @shelves[key_size].prefetch_bucket(hash)
    (batch.key_sizes[made], batch.hashes[made]) = (key_size, hash)
  }
}

fn Book.make_values(self, edit batch: Batch) {
  proved require batch.has_standards(@board)
  claim batch.has_values(@board)

  for at in 0..batch.size {
    invariant every k in 0..at { is_value_of(batch.values[k], @board, batch.filed_at(k)) }

    batch.values[at] = @value_for(batch.moves[at], batch.standards[at].id)
  }
}

simd fn Book.put_batch(edit self, batch: Batch) {
  proved require batch.has_keys(@board), batch.has_values(@board)
  claim @history.size == old @history.size + batch.size and (old @history).is_prefix_of(@history)
  claim every at in 0..batch.size { @history[old @history.size + at] == batch.filed_at(at) }
  claim identical(@board, old @board)

  for at in 0..batch.size {
    invariant @history.size == old @history.size + at and (old @history).is_prefix_of(@history)

    @file(
      batch.key_sizes[at],
      batch.keys[at],
      batch.hashes[at],
      batch.values[at],
      proof_only(batch.filed_at(at)),
    )
  }
}

// Sets the values, and returns a bit for each key that has one.
simd fn Book.get_batch(self, edit batch: Batch) -> u64 {
  proved require batch.has_keys(@board)
  claim every at in 0..batch.size {
    is_last_value(batch.value_in(result, at), @board, @history, batch.positions[at])
  }

  for at in 0..batch.size {
    @shelves[batch.key_sizes[at]].prefetch_entry(batch.hashes[at])
  }

  var found: u64 = 0
  for at in 0..batch.size {
    invariant every k in at..64 { not has_bit(found, k) }
    invariant every k in 0..at {
      is_last_value(batch.value_in(found, k), @board, @history, batch.positions[k])
    }

    value = @look_up(
      batch.key_sizes[at],
      batch.keys[at],
      batch.hashes[at],
      proof_only(batch.positions[at]),
    )
    batch.values[at] = value else continue
    found |= u64(1) << at
  }

  found
}

inline fn Book.move_in(self, batch: Batch, found: u64, at: Size) -> Move? {
  proved require at < batch.size, batch.has_standards(@board)
  proved require is_last_value(batch.value_in(found, at), @board, @history, batch.positions[at])
  claim if batch.standards[at].id == @board.id_for(batch.positions[at]) {
    result == @answer_for(batch.positions[at])
  }

  if (found >> at) & 1 == 1 { @move_for(batch.values[at], batch.standards[at].id) } else { none }
}

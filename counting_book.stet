// An opening book that counts every move, for all the positions that a symmetry connects.

import crc
import ./board { Board, Packed }
import ./key { Key, is_key_of }
import ./plays { OrderedCode, Play, Tallies, Tally, from_ordered_code, lowest_twin, max_total }
import ./position { Position }
import ./route { Found, KindSet, Route, add_route, is_covered, renamed }
import ./search { Stabilizer }
import ./shape { Misfit, Shape }
import ./transform { Move, Transform, identity, still_fits }

part ambiguity, merging, saving

pub type CountingBook {
  pub readonly board: Board,
  // Each position has a play, and no total is 0.
  tallies: Map<Key, Tallies>,
}
  claim every key, _ in @tallies { is_key_for(@board.shape, key) }

spec fn is_key_for(shape: Shape, key: Key) -> Bool {
  opaque

  any position: Position { is_key_of(key.bytes(), shape, position) }
}

// The sum of every play's total, for claims.
pub spec fn CountingBook.sum_of_totals(self) -> Int { sum_of(@tallies) }

spec fn sum_of(filed: Map<Key, Tallies>) -> Int { filed.values().sum(tallies => tallies.sum()) }

// How a board files one position's plays. `transform` takes the position to the one in the key,
// and `stabilizer` is that one's.
data Filing { key: Key, transform: read Transform, stabilizer: Stabilizer }

inline fn filing_on(board: Board, position: Position) -> Filing fails Misfit {
  from board
  claim succeeds == board.shape.fits(position)
  claim if succeeds { is_key_for(board.shape, result.key) }

  filing_of(board, position, board.pack(position))
}

// The same, for a position that's already packed. The stabilizer costs as much again as packing, so
// a lookup that misses and a count that's refused stop before this.
inline fn filing_of(board: Board, position: Position, take packed: Packed) -> Filing {
  from board, packed
  proved require board.shape.fits(position), board.shape.fits(packed.transform.apply(position))

  // Every position that's loaded is standard already, and so gets the identity.
  standard = if packed.transform_id == 0 { position } else { packed.transform.apply(position) }
  Filing { key: packed.key, transform: packed.transform, stabilizer: board.stabilizer(standard) }
}

// Returns the code that a move's play is filed under.
inline fn Filing.code_of(self, move: Move) -> OrderedCode {
  lowest_twin(@transform.apply_move(move), @stabilizer)
}

pub type BadCount = count_too_low(Int) | total_too_high

pub BadCount is Shown {
  fn text(self) -> Text {
    match self {
      :count_too_low(count) => "a count has to be at least 1, and not {count}"
      :total_too_high => "a play's total would be more than {max_total}"
    }
  }
}

pub fn CountingBook.new(take board: Board) -> CountingBook {
  claim never panics

  CountingBook { board, tallies: Map() }
}

// Returns the number of positions.
pub fn CountingBook.size(self) -> Int {
  claim never panics

  @tallies.size
}

// Returns the number of plays in all the positions. It visits each position to count them.
pub fn CountingBook.play_count(self) -> Int {
  claim never panics

  // This can't overflow, since a position has at most one play for each code.
  var count = 0
  for at in 0..@tallies.size { count += @tallies.value_at(at).size() }
  count
}

// Adds to the total of the play that this move makes in this position.
pub fn CountingBook.add(edit self, position: Position, move: Move, count: Int = 1)
    fails Misfit | BadCount {
  claim if fails { identical(self, old self) }
  claim never panics

  packed = @board.pack(position)
  if count < 1 { fail BadCount.count_too_low(count) }
  if count > max_total { fail BadCount.total_too_high }

  // A new position's total can't be too high, so a refusal leaves no empty position behind.
  filing = filing_of(@board, position, packed)
  edit tallies = @tallies.get_or_insert(filing.key, Tallies.new())
  if not tallies.raise(filing.code_of(move), u32(count)) { fail BadCount.total_too_high }
}

// Returns a position's plays, translated to it, by highest total and then by first twin.
pub fn CountingBook.get(self, position: Position) -> List<Play> fails Misfit {
  claim succeeds == @board.shape.fits(position)
  claim never panics

  packed = @board.pack(position)
  tallies = @tallies.get(packed.key) else return []
  filing = filing_of(@board, position, packed)
  tallies.plays(filing.stabilizer, filing.transform)
}

// Drops each play whose total is below `min_total`, and each position that's left with none.
pub fn CountingBook.trim(edit self, min_total: Int) {
  claim never panics

  for _, edit tallies in @tallies { tallies.trim(min_total) }
  @tallies.retain((_, tallies) => tallies.size() > 0)
  @tallies.shrink_to_fit()
}

// `key` is for `Board.unpack`, and `plays` are those of the position that it holds.
pub data CountedEntry { key: [u8], plays: List<Play> }

// Returns the entries for a `for` loop, in the order of their keys' bytes.
pub fn CountingBook.entries(self) -> CountedEntries {
  claim never panics

  CountedEntries { book: self, order: @key_order() }
}

pub type CountedEntries { book: read CountingBook, order: List<Size>, done: Size = 0 }
  claim every at in @order { at < @book.tallies.size }

pub CountedEntries is Iterator {
  fn next(edit self) -> CountedEntry? {
    claim never panics

    at = try @order.get(@done)
    @done += 1

    stabilizer = @book.board.stabilizer(@book.position_at(at))
    plays = @book.tallies.value_at(at).plays(stabilizer, identity())
    CountedEntry { key: @book.tallies.key_at(at).bytes(), plays }
  }
}

// Returns each key's place in the Map, whose own order depends on how the book was built.
fn CountingBook.key_order(self) -> List<Size> {
  claim every at in result { at < @tallies.size }

  List<Size>.filled_by(@tallies.size, at => at).sorted_by(at => @tallies.key_at(at).bytes())
}

// Returns the position that the key at this place in the Map holds.
inline fn CountingBook.position_at(self, at: Size) -> Position {
  require at < @tallies.size
  claim @board.shape.fits(result)

  @board.unpack(@tallies.key_at(at).bytes()) catch _ { never }
}

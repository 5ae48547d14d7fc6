// An opening book that counts every move, for all the positions that a symmetry connects.

import crc
import ./board { Board }
import ./key { Key }
import ./plays { Play, Tally, lowest_twin, max_total, move_of, plays_of, set_total, total_in }
import ./position { Position }
import ./shape { Misfit }
import ./transform { Move, identity }

part saving

pub type CountingBook {
  pub readonly board: Board,
  // No list is empty, and no total is 0.
  tallies: Map<Key, List<Tally>>,
}

pub type BadCount = count_too_low(Int) | total_too_high

pub BadCount is Shown {
  fn text(self) -> Text {
    match self {
      :count_too_low(count) => "a count has to be at least 1, and not {count}"
      :total_too_high => "a play's total would be more than {max_total}"
    }
  }
}

pub type BadMerge = other_board | total_too_high

pub BadMerge is Shown {
  fn text(self) -> Text {
    match self {
      :other_board => "the books are for different boards"
      :total_too_high => "{BadCount.total_too_high}"
    }
  }
}

pub fn CountingBook.new(take board: Board) -> CountingBook {
  CountingBook { board, tallies: Map() }
}

// Returns the number of positions.
pub fn CountingBook.size(self) -> Int { @tallies.size }

// Returns the number of plays in all the positions. It visits each position to count them.
pub fn CountingBook.play_count(self) -> Int {
  var count = 0
  for _, tallies in @tallies { count += tallies.size }
  count
}

// Adds to the total of the play that this move makes in this position.
pub fn CountingBook.add(edit self, position: Position, move: Move, count: Int = 1)
    fails Misfit | BadCount {
  packed = @board.pack(position)
  if count < 1 { fail BadCount.count_too_low(count) }
  if count > max_total { fail BadCount.total_too_high }

  stabilizer = @board.stabilizer(packed.transform.apply(position))
  code = lowest_twin(packed.transform.apply_move(move), @board.transforms, stabilizer)

  // A new position's total can't be too high, so a refusal leaves no empty list behind.
  edit tallies = @tallies.get_or_insert(packed.key, [])
  total = u32.of(Int(total_in(tallies, code)) + count) else fail BadCount.total_too_high
  set_total(edit tallies, code, total)
}

// Returns a position's plays, translated to it, by highest total and then by first twin.
pub fn CountingBook.get(self, position: Position) -> List<Play> fails Misfit {
  packed = @board.pack(position)
  tallies = @tallies.get(packed.key) else return []
  stabilizer = @board.stabilizer(packed.transform.apply(position))
  plays_of(tallies, @board.transforms, stabilizer, packed.transform)
}

// Drops each play whose total is below `min_total`, and each position that's left with none.
pub fn CountingBook.trim(edit self, min_total: Int) {
  for _, edit tallies in @tallies { tallies.retain(tally => tally.total >= min_total) }
  @tallies.retain((_, tallies) => not tallies.is_empty())
  @tallies.shrink_to_fit()
}

// Adds another book's totals to this one's. They're all checked before any is changed.
pub fn CountingBook.merge(edit self, other: CountingBook) fails BadMerge {
  if @board.fingerprint() != other.board.fingerprint() { fail :other_board }

  for key, theirs in other.tallies {
    ours = @tallies.get(key) else continue
    if theirs.any(tally => Int(total_in(ours, tally.code)) + tally.total > max_total) {
      fail :total_too_high
    }
  }

  for key, theirs in other.tallies {
    edit ours = @tallies.get_or_insert(key, [])
    for tally in theirs {
      set_total(edit ours, tally.code, total_in(ours, tally.code) + tally.total)
    }
  }
}

// `key` is for `Board.unpack`, and `plays` are those of the position that it holds.
pub data CountedEntry { key: [u8], plays: List<Play> }

// Returns the entries for a `for` loop, in the order of their keys' bytes.
pub fn CountingBook.entries(self) -> CountedEntries {
  CountedEntries { book: self, order: @key_order() }
}

pub type CountedEntries { book: read CountingBook, order: List<Size>, done: Size = 0 }

pub CountedEntries is Iterator {
  fn next(edit self) -> CountedEntry? {
    at = try @order.get(@done)
    @done += 1

    board = @book.board
    key = @book.tallies.key_at(at).bytes()
    stabilizer = board.stabilizer(board.unpack(key) catch _ { never })
    plays = plays_of(@book.tallies.value_at(at), board.transforms, stabilizer, identity())
    CountedEntry { key, plays }
  }
}

// Returns each key's place in the Map, whose own order depends on how the book was built.
fn CountingBook.key_order(self) -> List<Size> {
  List<Size>.filled_by(@tallies.size, at => at).sorted_by(at => @tallies.key_at(at).bytes())
}

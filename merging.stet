// Adds one CountingBook to another, whose board may have other symmetries.

part of counting_book

pub type BadMerge = other_board | ambiguous_play | total_too_high

pub BadMerge is Shown {
  fn text(self) -> Text {
    match self {
      :other_board => "the books are for different boards"
      :ambiguous_play => "one of the other book's plays is several plays on this board"
      :total_too_high => "{BadCount.total_too_high}"
    }
  }
}

// Adds another book's plays to this one's, as plays on this board. The boards need the same shape,
// but their symmetries can differ.
pub fn CountingBook.merge(edit self, other: CountingBook) fails BadMerge {
  claim if fails { identical(self, old self) }
  claim never panics

  if @board.shape != other.board.shape { fail :other_board }
  if @board.fingerprint() == other.board.fingerprint() { return @add_totals(other.tallies) }
  if other.is_ambiguous_on(@board) { fail :ambiguous_play }
  @add_totals(other.tallies_on(@board))
}

// How a board files one position's plays.
data Filing { key: Key, transform: read Transform, stabilizer: Stabilizer }

fn filing_on(board: Board, position: Position) -> Filing {
  from board
  proved require board.shape.fits(position)
  claim is_key_for(board.shape, result.key)

  packed = board.pack(position) catch _ { never }
  stabilizer = board.stabilizer(packed.transform.apply(position))
  Filing { key: packed.key, transform: packed.transform, stabilizer }
}

fn Filing.code_of(self, move: Move) -> MoveCode {
  lowest_twin(@transform.apply_move(move), @stabilizer)
}

// Some play of this book is several on another board of its shape, which lacks a symmetry that
// joined them. The book doesn't know how much of the total belongs to each.
fn CountingBook.is_ambiguous_on(self, board: Board) -> Bool {
  proved require board.shape == @board.shape

  (ours, theirs) = (board.routes(), @board.routes())
  if has_all_routes(ours, theirs) { return false }

  var routes_by_kinds = Map<KindSet, List<Route>>()
  for key, tallies in @tallies {
    invariant every _, known in routes_by_kinds {
      every route in known { theirs.has(route) }
    }

    position = board.unpack(key.bytes()) catch _ { never }
    present = position.kinds_present()
    routes = routes_by_kinds.get_or_insert_by(present, () => routes_to_try(ours, theirs, present))
    own = filing_on(board, position)
    for route in routes {
      proof still_fits(route.transform, position, board.shape)
      image = filing_on(board, route.transform.apply(position))
      if image.key != own.key { return true }
      for tally in tallies.list {
        move = move_of(tally.code)
        if image.code_of(route.transform.apply_move(move)) != own.code_of(move) { return true }
      }
    }
  }

  false
}

// Returns this book's totals as they'd be filed on another board of its shape.
fn CountingBook.tallies_on(self, board: Board) -> Map<Key, Tallies> fails BadMerge {
  proved require board.shape == @board.shape
  claim if succeeds {
    every key, _ in result { is_key_for(board.shape, key) }
  }

  var filed = Map<Key, Tallies>()
  for key, own in @tallies {
    filing = filing_on(board, board.unpack(key.bytes()) catch _ { never })
    edit tallies = filed.get_or_insert(filing.key, Tallies.new())
    for tally in own.list {
      code = filing.code_of(move_of(tally.code))
      total = tallies.total(code).checked_add(tally.total) else fail :total_too_high
      tallies.put(Tally { code, total })
    }
  }

  filed
}

// Adds totals that are filed as this board files them. Every sum is checked before any is stored.
fn CountingBook.add_totals(edit self, added: Map<Key, Tallies>) fails BadMerge {
  proved require every key, _ in added { is_key_for(@board.shape, key) }
  claim if fails { identical(self, old self) }

  var sums = List<(read Key, Tally)>()
  for key, theirs in added {
    invariant every sum in sums { is_key_for(@board.shape, sum.0) }

    ours: read Tallies? = @tallies.get(key)
    for tally in theirs.list {
      invariant every sum in sums { is_key_for(@board.shape, sum.0) }

      own_total = if ours is some(tallies) { tallies.total(tally.code) } else { 0 }
      total = tally.total.checked_add(own_total) else fail :total_too_high
      sums.push((key, Tally { ..tally, total }))
    }
  }

  for (key, tally) in sums {
    invariant every each, _ in @tallies { is_key_for(@board.shape, each) }

    @tallies.get_or_insert(key, Tallies.new()).put(tally)
  }
}

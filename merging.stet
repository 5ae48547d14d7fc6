// Adds one CountingBook to another, whose board may have other symmetries.

part of counting_book

pub type BadMerge = other_board | ambiguous_play | total_too_high

pub BadMerge is Shown {
  fn text(self) -> Text {
    match self {
      :other_board => "the books have different numbers of squares, kinds or players"
      :ambiguous_play => "one of the other book's plays is several plays on this board"
      :total_too_high => "{BadCount.total_too_high}"
    }
  }
}

// Adds another book's plays to this one's, as plays on this board. The boards need the same shape,
// but their symmetries can differ.
pub fn CountingBook.merge(edit self, other: CountingBook) fails BadMerge {
  claim if fails { identical(self, old self) }
  claim if succeeds {
    @sum_of_totals() == (old self).sum_of_totals() + other.sum_of_totals()
  }

  claim (fails :other_board) == (@board.shape != other.board.shape)
  claim identical(@board, old @board)
  claim never panics

  if @board.shape != other.board.shape { fail :other_board }
  if @board.fingerprint() == other.board.fingerprint() { return @add_totals(other.tallies) }
  if @would_split(other) { fail :ambiguous_play }
  @add_totals(other.tallies_on(@board))
}

// Returns this book's totals as they'd be filed on another board of its shape.
fn CountingBook.tallies_on(self, board: Board) -> Map<Key, Tallies> fails BadMerge {
  proved require board.shape == @board.shape
  claim if succeeds {
    every key, _ in result { is_key_for(board.shape, key) }
  }

  claim if succeeds { sum_of(result) == sum_of(@tallies) }
  claim succeeds or fails :total_too_high

  var filed = Map<Key, Tallies>()
  for at in 0..@tallies.size {
    filing = filing_on(board, @position_at(at)) catch _ { never }
    edit tallies = filed.get_or_insert(filing.key, Tallies.new())
    for tally in @tallies.value_at(at).list {
      if not tallies.raise(filing.code_of(from_ordered_code(tally.code)), tally.total) {
        fail :total_too_high
      }
    }
  }

  filed
}

// Adds totals that are filed as this board files them. Every sum is checked before any is stored.
fn CountingBook.add_totals(edit self, added: Map<Key, Tallies>) fails BadMerge {
  proved require every key, _ in added { is_key_for(@board.shape, key) }
  claim if fails { identical(self, old self) }
  claim if succeeds { sum_of(@tallies) == sum_of(old @tallies) + sum_of(added) }
  claim succeeds or fails :total_too_high

  var sums = List<(read Key, Tally)>()
  for key, theirs in added {
    // No play has two sums, and together they gain just what the finished keys had.
    invariant every sum in sums { is_key_for(@board.shape, sum.0) and not _rest.has(sum.0) }
    invariant are_distinct(sums)
      and gain(@tallies, sums) == sum_of(added) - _rest.entry_list().sum(each => each.value.sum())

    spec earlier = sums
    ours: read Tallies? = @tallies.get(key)
    for at, tally in theirs.list {
      invariant every sum in sums { is_key_for(@board.shape, sum.0) }
      invariant every sum in sums {
        if sum.0 == key {
          every later in theirs.list[at..] { sum.1.code < later.code }
        } else {
          earlier.has(sum)
        }
      }

      invariant are_distinct(sums)
      invariant gain(@tallies, sums)
        == gain(@tallies, earlier) + theirs.list[..at].sum(each => Int(each.total))

      own_total = if ours is some(tallies) { tallies.total(tally.code) } else { 0 }
      total = tally.total.checked_add(own_total) else fail :total_too_high
      sums.push((key, Tally { ..tally, total }))
    }
  }

  for at, (key, tally) in sums {
    // A play that's still to come has its old total.
    invariant every each, _ in @tallies { is_key_for(@board.shape, each) }
    invariant sum_of(@tallies) == sum_of(old @tallies) + gain(old @tallies, sums[..at])
    invariant every k in at..sums.size {
      total_in(@tallies, sums[k].0, sums[k].1.code)
        == total_in(old @tallies, sums[k].0, sums[k].1.code)
    }

    @tallies.get_or_insert(key, Tallies.new()).put(tally)
  }
}

spec fn total_in(filed: Map<Key, Tallies>, key: Key, code: OrderedCode) -> Int {
  if filed.get(key) is some(tallies) { Int(tallies.total(code)) } else { 0 }
}

// How much the totals would rise if these were stored in their place.
spec fn gain(filed: Map<Key, Tallies>, sums: [(read Key, Tally)]) -> Int {
  sums.sum(sum => Int(sum.1.total) - total_in(filed, sum.0, sum.1.code))
}

spec fn are_distinct(sums: [(read Key, Tally)]) -> Bool {
  every j in 0..sums.size {
    every i in 0..j { sums[i].0 != sums[j].0 or sums[i].1.code != sums[j].1.code }
  }
}

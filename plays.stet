// One position's plays. Moves that the position's own symmetries connect are twins, and are counted
// together under the lowest of them.

import ./position { Kind, Square }
import ./search { Stabilizer }
import ./transform { Move, Transform }

pub const max_total = 4_294_967_295

// `twins` has every move that makes this play, by `to`, then `from` and then `piece`, with none
// lowest.
pub data Play { twins: List<Move>, total: Int } where twins.size > 0

// A move as a number that sorts in the order of twins. From the lowest byte up, it has `piece + 1`
// or 0, `from + 1` or 0, and `to`. Saved books hold these, so this must never change. A Book needs
// neither the order nor a fixed layout, and has a compact code of its own to save memory.
pub type OrderedCode = u32 where it < code_limit

const code_limit = 1 << 22

pub inline fn to_ordered_code(move: Move) -> OrderedCode {
  u32((move.to << 16) + (((move.from else -1) + 1) << 8) + (move.piece else -1) + 1)
}

pub inline fn from_ordered_code(code: OrderedCode) -> Move {
  Move {
    from: Square.of(Int((code >> 8) & 255) - 1),
    to: Int((code >> 16) & 63),
    piece: Kind.of(Int(code & 255) - 1),
  }
}

// A play as it's stored. `code` is its lowest twin in the standard position.
pub data Tally { code: OrderedCode, total: u32 }

pub fn lowest_twin(move: Move, stabilizer: Stabilizer) -> OrderedCode {
  var lowest = to_ordered_code(move)
  for transform in stabilizer {
    lowest = min(lowest, to_ordered_code(transform.apply_move(move)))
  }

  lowest
}

pub type Tallies { pub readonly list: List<Tally> }
  claim every j in 0..@list.size {
    every i in 0..j { @list[i].code < @list[j].code }
  }

pub fn Tallies.new() -> Tallies { Tallies { list: [] } }

pub spec fn Tallies.sum(self) -> Int { @list.sum(tally => Int(tally.total)) }

// Returns 0 if the play isn't there.
pub fn Tallies.total(self, code: OrderedCode) -> u32 {
  at = @list.partition_point(tally => tally.code < code)
  if @list.get(at) is some(tally) and tally.code == code { tally.total } else { 0 }
}

pub fn Tallies.put(edit self, tally: Tally) {
  claim @sum() == (old self).sum() - (old self).total(tally.code) + tally.total
  claim every code: OrderedCode { code == tally.code or @total(code) == (old self).total(code) }

  at = @list.partition_point(each => each.code < tally.code)
  if at < @list.size and @list[at].code == tally.code {
    @list[at] = tally
  } else {
    // Most positions only ever have one play.
    if @list.is_empty() { @list.reserve_exact(1) }
    @list.insert(at, tally)
  }
}

// Adds to a play's total. Returns false, and changes nothing, if that would pass `max_total`.
pub inline fn Tallies.raise(edit self, code: OrderedCode, amount: u32) -> Bool {
  claim result == ((old self).total(code) + amount <= max_total)
  claim if result { @sum() == (old self).sum() + amount } else { identical(self, old self) }

  total = @total(code).checked_add(amount) else return false
  @put(Tally { code, total })
  true
}

pub fn Tallies.trim(edit self, min_total: Int) { @list.retain(tally => tally.total >= min_total) }

pub fn Tallies.size(self) -> Size {
  claim result <= code_limit

  proof if @list.size > 0 { codes_rise(self, @list.size - 1) }
  @list.size
}

proof fn codes_rise(tallies: Tallies, at: Size) {
  require at < tallies.list.size
  decreases at
  claim tallies.list[at].code >= at

  if at > 0 { codes_rise(tallies, at - 1) }
}

// Returns the plays of a position that `to_standard` takes to the one that has these tallies.
pub fn Tallies.plays(self, stabilizer: Stabilizer, to_standard: Transform) -> List<Play> {
  var plays = @list.map(tally => Play {
    twins: twins_of(from_ordered_code(tally.code), stabilizer, to_standard),
    total: Int(tally.total),
  })

  plays.sort_by(play => (-play.total, to_ordered_code(play.twins[0])))
  plays
}

// Returns a stored move's twins on the caller's board, in order.
fn twins_of(stored: Move, stabilizer: Stabilizer, to_standard: Transform) -> List<Move> {
  claim result.size > 0

  // Most positions are only left as they are by the identity.
  if stabilizer.size <= 1 { return [to_standard.undo_move(stored)] }

  // Hundreds of transforms can give the same twin. A list keeps the room that its repeats took, so
  // the caller is given a new one.
  var codes =
    stabilizer.map(each => to_ordered_code(to_standard.undo_move(each.apply_move(stored))))
  codes.sort()
  codes.dedup()
  codes.map(code => from_ordered_code(code))
}

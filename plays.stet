// One position's plays. Moves that the position's own symmetries connect are twins, and are counted
// together under the lowest of them.

import ./position { Kind, Square }
import ./transform { Move, Transform }

pub const max_total = 4_294_967_295

// `twins` has every move that makes this play, by `to`, then `from` and then `piece`, with none
// lowest.
pub data Play { twins: List<Move>, total: Int } where twins.size > 0

// From the lowest byte up, it has `piece + 1` or 0, `from + 1` or 0, and `to`. So codes are in the
// order of twins. Saved books hold them, so this must never change.
pub type MoveCode = u32

pub inline fn code_of(move: Move) -> MoveCode {
  u32((move.to << 16) + (((move.from else -1) + 1) << 8) + (move.piece else -1) + 1)
}

pub inline fn move_of(code: MoveCode) -> Move {
  Move {
    from: Square.of(Int((code >> 8) & 255) - 1),
    to: Int((code >> 16) & 63),
    piece: Kind.of(Int(code & 255) - 1),
  }
}

// A play as it's stored. `code` is its lowest twin in the standard position.
pub data Tally { code: MoveCode, total: u32 }

// `stabilizer` has the ids of the transforms that leave the move's position as it is.
pub fn lowest_twin(move: Move, transforms: [Transform], stabilizer: [Size]) -> MoveCode {
  var lowest = code_of(move)
  for id in stabilizer {
    lowest = min(lowest, code_of(transforms[id].apply_move(move)))
  }

  lowest
}

// Returns the plays of a position that `to_standard` takes to the one that has these tallies.
pub fn plays_of(
  tallies: [Tally],
  transforms: [Transform],
  stabilizer: [Size],
  to_standard: Transform,
) -> List<Play> {
  var plays = List<Play>()
  for tally in tallies {
    stored = move_of(tally.code)
    var twins: List<Move> = [to_standard.undo_move(stored)]
    for id in stabilizer {
      twins.push(to_standard.undo_move(transforms[id].apply_move(stored)))
    }

    twins.sort_by_int(twin => Int(code_of(twin)))
    twins.dedup()
    plays.push(Play { twins, total: Int(tally.total) })
  }

  plays.sort_by(play => (-play.total, code_of(play.twins[0])))
  plays
}

// Returns 0 if the play isn't there. A position's tallies are kept in the order of their codes.
pub fn total_in(tallies: [Tally], code: MoveCode) -> u32 {
  at = tallies.partition_point(tally => tally.code < code)
  if tallies.get(at) is some(tally) and tally.code == code { tally.total } else { 0 }
}

pub fn set_total(edit tallies: List<Tally>, code: MoveCode, total: u32) {
  at = tallies.partition_point(tally => tally.code < code)
  if at < tallies.size and tallies[at].code == code {
    tallies[at].total = total
  } else {
    // Most positions only ever have one play.
    if tallies.is_empty() { tallies.reserve_exact(1) }
    tallies.insert(at, Tally { code, total })
  }
}

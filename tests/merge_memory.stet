// Merges books whose symmetries move only squares that no position uses, and fails if the program
// takes too much memory. A peak never falls, so each case needs a run of its own.

import boardpack { Board, CountingBook, Move, Position, Shape, Symmetry }
import random { Rng }
import ./draw
import ./measure { check, peak_memory }

const shape = Shape { squares: 64, kinds: 16 }
const used_squares = 56
const megabyte = 1_000_000

// These make 384 transforms of the four pairs of spare squares.
fn spare_pairs() -> List<Symmetry> {
  orders: List<List<Int>> = [
    [57, 56, 58, 59, 60, 61, 62, 63],
    [58, 59, 56, 57, 60, 61, 62, 63],
    [58, 59, 60, 61, 62, 63, 56, 57],
  ]

  orders.map(order => Symmetry { squares: List.filled_by(used_squares, n => n) + order })
}

// Any of those symmetries may be missing, or be switched off by any kinds.
fn some_spare_pairs(share_kept: F64, share_with_unless: F64, edit rng: Rng) -> List<Symmetry> {
  spare_pairs().filter_map(symmetry => {
    if not rng.chance(share_kept) { return none }
    blockers = if rng.chance(share_with_unless) { rng.between(1, 16) } else { 0 }
    Symmetry { ..symmetry, unless: rng.sample(List.filled_by(16, kind => kind), blockers) }
  })
}

// The plays are the same for any symmetries.
fn random_book(symmetries: [Symmetry], positions: Int) -> CountingBook {
  var rng = random.new(1), book = CountingBook.new(Board.new(shape, symmetries))
  used = Shape { ..shape, squares: used_squares }
  for _ in 0..positions {
    position = draw.scattered(used, rng.between(4, 30), edit rng)
    book.add(position, Move { to: rng.below(used_squares) })
  }

  book
}

fn merge_accepted(mine: [Symmetry], theirs: [Symmetry], positions: Int) {
  var book = CountingBook.new(Board.new(shape, mine))
  book.merge(random_book(theirs, positions))
  check(book.save() == random_book(mine, positions).save())
}

// Only the last play is ambiguous.
fn merge_refused(positions: Int) {
  var other = random_book(spare_pairs(), positions), position = Position.new()
  for n in 0..4 { position.put(n, n) }
  other.add(position, Move { to: used_squares })

  var book = CountingBook.new(Board.new(shape, []))
  book.merge(other) catch :ambiguous_play { return check(book.size() == 0) }
  check(false)
}

// Either board may lack what the other has.
fn merge_drawn(pairs: Int, positions: Int) {
  for seed in 0..pairs {
    var rng = random.new(seed)
    (few, many) = (some_spare_pairs(0.6, 0.7, edit rng), some_spare_pairs(0.9, 0.2, edit rng))
    merge_accepted(few, many, positions)
    merge_accepted(many, few, positions)
  }
}

fn main() -> u8 {
  [name, number] = Env.args() else return 2
  count = number.to_int() else return 2
  if name == "accepted" {
    merge_accepted([], spare_pairs(), count)
  } else if name == "refused" {
    merge_refused(count)
  } else if name == "drawn" {
    merge_drawn(pairs: 20, positions: count)
  } else {
    return 2
  }

  // Each book takes about 110 bytes a position, and a merge may need room for one more.
  limit = max(50 * megabyte, 500 * count)
  Console.print("{name} {count}: {peak_memory() / megabyte} MB, of at most {limit / megabyte}")
  if peak_memory() < limit { 0 } else { 1 }
}

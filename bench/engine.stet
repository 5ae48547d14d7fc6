// Times an engine that builds an opening book and then probes it. Name games to run only those.

import boardpack { Board, Key, Move, Position }
import unix
import ./games { Game }

const rounds = 5

// The least time that each part took in any round, and a checksum of the moves that were found.
data Report {
  file: Duration = 1h,
  probe: Duration = 1h,
  restore: Duration = 1h,
  keys: Int = 0,
  moves: u64 = 0,
}

fn run_round<n>(game: Game<n>, edit report: Report) {
  start = Clock.monotonic()
  board = Board.new(game.shape, game.symmetries)
  var book = Map<Key, Move>(), transform_ids = List<u16>(), filed: u64 = 0
  for sample in game.samples {
    packed = board.pack(sample.original.position())
    book[packed.key] = packed.transform.apply_move(sample.move())
    if book.size > transform_ids.size {
      transform_ids.push(u16(packed.transform_id))
      filed = mixed(filed, sample.original.types[0] & ~sample.original.second, sample.original.turn)
    }
  }

  after_filing = Clock.monotonic()
  var moves: u64 = 0
  for sample in game.samples {
    packed = board.pack(sample.twin.position())
    move = packed.transform.undo_move(book.get(packed.key) else panic("a twin wasn't found"))
    moves = mixed(moves, u64(move.to), move.from else 64)
  }

  after_probing = Clock.monotonic()
  var restored: u64 = 0, at = 0
  for key, _ in book {
    position = board.transforms[transform_ids[at]].undo(board.unpack(key.bytes()))
    restored = mixed(restored, position.squares_of(0), position.turn)
    at += 1
  }

  if restored != filed { panic("a position didn't come back") }
  report = Report {
    file: min(report.file, after_filing - start),
    probe: min(report.probe, after_probing - after_filing),
    restore: min(report.restore, Clock.monotonic() - after_probing),
    keys: book.size,
    moves,
  }
}

fn mixed(sum: u64, squares: u64, small: Int) -> u64 { sum *% 31 +% squares +% 67 *% u64(small) }

fn time_game<n>(name: Str, game: Game<n>) -> Duration {
  start = Clock.monotonic()
  var report = Report {}
  for _ in 0..rounds { run_round(game, edit report) }

  var line = name.pad_end(14)
  for part in [report.file, report.probe, report.restore] {
    line.add((part.float_seconds() * 1e9 / F64(game.samples.size)).to_fixed(1).pad_start(9))
  }

  Console.print("{line}{"{report.keys}".pad_start(9)}  {report.moves.hex(16)}")
  Clock.monotonic() - start
}

fn size_for(name: Setting, count: Size) -> Size {
  if Env.args().is_empty() or Env.args().has(name) { count } else { 0 }
}

fn main() {
  chess = games.chess_game(size_for("chess", 2_000_000))
  othello = games.othello(size_for("othello", 2_000_000))
  connect_four = games.connect_four(size_for("connect-four", 2_000_000))
  cube = games.cube(size_for("cube", 200_000))

  before = peak_memory()
  Console.print("ns a position      file    probe  restore     keys  moves")
  var total = 0s
  if not chess.samples.is_empty() { total += time_game("chess", chess) }
  if not othello.samples.is_empty() { total += time_game("othello", othello) }
  if not connect_four.samples.is_empty() { total += time_game("connect-four", connect_four) }
  if not cube.samples.is_empty() { total += time_game("cube", cube) }

  megabytes = (peak_memory() - before) / 1_000_000
  Console.print(
    "{rounds} rounds: {total.ms()} ms, and {megabytes} MB more than the engine's positions"
  )
}

fn peak_memory() -> Int {
  :ok(_, _, bytes) = Process.resource_usage() else panic("the system doesn't report memory")
  bytes
}

// Times an engine that builds an opening book and then probes it. Name games to run only those.
// It hands a Book whole lists, or with --singly one position at a time. With --map it uses a Map.

import boardpack { Board, Book, Key, Move, Position }
import ./games { Game }
import ../tests/measure { peak_memory }

const rounds = 5

// What each part of a round took, and checksums of the moves and positions that came back.
data Round { file: Duration, probe: Duration, restore: Duration, keys: Int, sum: u64 }

fn round_with_book<n>(game: Game<n>) -> Round {
  start = Clock.monotonic()
  var book = Book.new(Board.new(game.shape, game.symmetries)), sum: u64 = 0
  if Env.args().has("--singly") {
    for line in game.lines { book.put(line.boards.position(), line.move()) }
  } else {
    book.put_all(game.lines, line => line.boards.position(), line => line.move())
  }

  filed = Clock.monotonic()
  if Env.args().has("--singly") {
    for twin in game.twins { sum = with_move(sum, book.get(twin.position())) }
  } else {
    book.get_all(game.twins, twin => twin.position(), (_, found) => { sum = with_move(sum, found) })
  }

  probed = Clock.monotonic()
  for entry in book.entries() {
    transform = book.board.transforms[entry.transform_id]
    sum = with_position(sum, transform.undo(book.board.unpack(entry.key)))
  }

  restore = Clock.monotonic() - probed
  Round { file: filed - start, probe: probed - filed, restore, keys: book.size(), sum }
}

data Filed { move: Move, transform_id: Int }

fn round_with_map<n>(game: Game<n>) -> Round {
  start = Clock.monotonic()
  board = Board.new(game.shape, game.symmetries)
  var book = Map<Key, Filed>(), sum: u64 = 0
  for line in game.lines {
    packed = board.pack(line.boards.position())
    move = packed.transform.apply_move(line.move())
    book[packed.key] = Filed { move, transform_id: packed.transform_id }
  }

  filed = Clock.monotonic()
  for twin in game.twins {
    packed = board.pack(twin.position())
    found = book.get(packed.key) else panic("a twin wasn't found")
    sum = with_move(sum, packed.transform.undo_move(found.move))
  }

  probed = Clock.monotonic()
  for key, found in book {
    sum = with_position(sum, board.transforms[found.transform_id].undo(board.unpack(key.bytes())))
  }

  restore = Clock.monotonic() - probed
  Round { file: filed - start, probe: probed - filed, restore, keys: book.size, sum }
}

fn with_move(sum: u64, found: Move?) -> u64 {
  move = found else panic("a twin wasn't found")
  sum *% 31 +% u64(64 * (move.from else 64) + move.to)
}

// The order of the positions makes no difference to this.
fn with_position(sum: u64, position: Position) -> u64 {
  sum +% position.squares_of(0) *% u64(2 * position.turn + 1)
}

// Prints the least time that each part took, and returns the time of all the rounds.
fn time_game<n>(name: Str, game: Game<n>) -> Duration {
  if game.lines.is_empty() { return 0s }
  uses_map = Env.args().has("--map")
  start = Clock.monotonic()
  all = List.filled_by(rounds, _ => if uses_map {
    round_with_map(game)
  } else {
    round_with_book(game)
  })

  total = Clock.monotonic() - start

  var row = name.pad_end(14)
  for times in [
    all.map(round => round.file),
    all.map(round => round.probe),
    all.map(round => round.restore),
  ] {
    least = times.min() else panic("there's a round")
    row.add((least.float_seconds() * 1e9 / F64(game.lines.size)).to_fixed(1).pad_start(9))
  }

  Console.print("{row}{"{all[0].keys}".pad_start(9)}  {all[0].sum.hex(16)}")
  total
}

fn size_for(name: Setting, count: Size) -> Size {
  if Env.args().all(arg => arg == "--map" or arg == "--singly") or Env.args().has(name) {
    count
  } else {
    0
  }
}

fn main() {
  chess = games.chess_game(size_for("chess", 2_000_000))
  othello = games.othello(size_for("othello", 2_000_000))
  connect_four = games.connect_four(size_for("connect-four", 2_000_000))
  cube = games.cube(size_for("cube", 200_000))

  before = peak_memory()
  Console.print("ns a position      file    probe  restore     keys  checksum")
  var total = time_game("chess", chess)
  total += time_game("othello", othello)
  total += time_game("connect-four", connect_four)
  total += time_game("cube", cube)

  megabytes = (peak_memory() - before) / 1_000_000
  Console.print(
    "{rounds} rounds: {total.ms()} ms, and {megabytes} MB more than the engine's positions"
  )
}

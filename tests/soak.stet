// Runs many made-up games through an optimized build. Stet's tests run vector code a lane at a
// time, so this is what tries the real instructions.

import boardpack { Shape }
import random
import ./counting_trials
import ./trials

const games = 2000
const positions_each = 25
const counting_steps = 30
const first_fingerprint: u64 = 0x5e41_f83a_5913_a310

fn main() -> u8 {
  for seed in 0..games {
    var rng = random.new(seed)
    squares = if seed % 2 == 0 { 64 } else { 1 + rng.below(64) }
    shape = Shape { squares, kinds: 1 + rng.below(16), players: 1 + rng.below(16) }
    broken_rule = trials.try_game(shape, positions_each, edit rng)
      else trials.try_book(shape, seed, edit rng)
      else counting_trials.try_game(shape, counting_steps, edit rng)
    if broken_rule is some(broken) {
      Log.line("game {seed}: {broken}")
      return 1
    }
  }

  if trials.fingerprint(5000) != first_fingerprint {
    Log.line("keys or transform ids differ from those of the package's first version")
    return 1
  }

  Console.print("{games * positions_each} positions agree with the plain packer")
  0
}

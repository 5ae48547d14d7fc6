// Runs many made-up games through an optimized build. Stet's tests run vector code a lane at a
// time, so this is what tries the real instructions.

import boardpack { Shape }
import random
import ./counting_trials
import ./crowded
import ./draw
import ./trials

const games = 2000
const positions_each = 25
const counting_steps = 30
const first_checksum: u64 = 0x5e41_f83a_5913_a310
const crowded_games = 150
const crowded_steps = 8
const crowded_checksum: u64 = 0xc566_84bf_5b4b_8e10

fn main() -> u8 {
  for seed in 0..games {
    var rng = random.new(seed)
    squares = if seed % 2 == 0 { 64 } else { 1 + rng.below(64) }
    shape = Shape { squares, kinds: 1 + rng.below(16), players: 1 + rng.below(16) }
    broken_rule = trials.try_game(shape, positions_each, edit rng)
      else trials.try_book(shape, seed, edit rng)
      else counting_trials.try_game(shape, counting_steps, edit rng)
    if broken_rule is some(broken) {
      Log.line("game {seed}: {broken}")
      return 1
    }
  }

  for seed in 0..crowded_games {
    var rng = random.new(seed)
    shape = draw.any_shape(edit rng)
    symmetries = crowded.varied_symmetries(shape, edit rng)
    broken_rule = trials.try_symmetries(shape, symmetries, positions_each, edit rng)
      else counting_trials.try_symmetries(shape, symmetries, crowded_steps, edit rng)
    if broken_rule is some(broken) {
      Log.line("crowded game {seed}: {broken}")
      return 1
    }
  }

  if trials.checksum_of_keys(5000, trials.random_symmetries) != first_checksum
      or trials.checksum_of_keys(2000, crowded.varied_symmetries) != crowded_checksum {
    Log.line("keys or transform ids differ from those of an earlier version")
    return 1
  }

  Console.print("{(games + crowded_games) * positions_each} positions agree with the plain packer")
  0
}

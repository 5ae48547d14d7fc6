// Merges between descriptions of many made-up games, in an optimized build. Half of the boards are
// tiny, since that's where different symmetries most often agree on a play.

import boardpack { Shape }
import random
import ./counting_trials
import ./draw
import ./trials

const games = 6000
const steps = 10

fn main() -> u8 {
  for seed in 0..games {
    var rng = random.new(seed)
    tiny = Shape { squares: 1 + rng.below(5), kinds: 1 + rng.below(5), players: 1 + rng.below(3) }
    shape = if seed % 2 == 0 { tiny } else { draw.any_shape(edit rng) }
    symmetries = trials.random_symmetries(shape, edit rng)
    if counting_trials.try_merges(shape, symmetries, steps, edit rng) is some(broken) {
      Log.line("game {seed}: {broken}")
      return 1
    }
  }

  Console.print("{games * steps} merges agree with the plain counting book")
  0
}

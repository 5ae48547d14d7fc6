// Makes up games with hundreds of transforms, many of which tie on a position's highest square.

import boardpack { Shape, Symmetry }
import random { Rng }
import ./draw
import ./quarto

// These make at most 384 transforms. Some squares and kinds are dealt into hands, and each hand is
// shuffled as Quarto's kinds are, or as four pairs. The rest stay as they are.
pub fn random_symmetries(shape: Shape, edit rng: Rng) -> List<Symmetry> {
  (squares, kinds) = (random_orders(shape.squares, edit rng), random_orders(shape.kinds, edit rng))
  List.filled_by(3, at => Symmetry { squares: squares[at], kinds: kinds[at] })
}

// Sometimes the first of those swaps two players as well, or a kind switches one of them off.
pub fn varied_symmetries(shape: Shape, edit rng: Rng) -> List<Symmetry> {
  var symmetries = random_symmetries(shape, edit rng)
  if shape.players > 1 and rng.chance(0.3) {
    symmetries[0].players = List.filled_by(shape.players, n => if n < 2 { 1 - n } else { n })
  }

  if rng.chance(0.3) { symmetries[rng.below(3)].unless = [rng.below(shape.kinds)] }
  symmetries
}

// What the three orders of Quarto's kinds do to its four attributes, each of which has two sides.
const pair_orders: List<List<Int>> = [
  [1, 0, 2, 3, 4, 5, 6, 7],
  [2, 3, 4, 5, 6, 7, 0, 1],
  [2, 3, 0, 1, 4, 5, 6, 7],
]

fn random_orders(count: Size, edit rng: Rng) -> List<List<Int>> {
  var deck = draw.shuffled(count, edit rng), orders = List.filled(3, draw.numbers_below(count))
  while deck.size >= 8 and rng.chance(0.7) {
    shuffles = if deck.size >= 16 and rng.chance(0.5) { quarto.kind_orders() } else { pair_orders }
    hand = deck.split_off(deck.size - shuffles[0].size)
    for at, shuffle in shuffles {
      for place, card in hand { orders[at][card] = hand[shuffle[place]] }
    }
  }

  orders
}

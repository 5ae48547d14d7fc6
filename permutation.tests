test "a list is accepted exactly when it has each of its numbers once" {
  for size in 0..=3 {
    for digits in 0..7.pow(size) {
      images = List.filled_by(size, i => digits / 7.pow(i) % 7 - 1)
      is_rearrangement = images.sorted() == List.filled_by(size, i => i)
      expect (Permutation<4>.of(images) is not none) == is_rearrangement
    }
  }
}

test "permutations compose in order, and invert" {
  cycle = try Permutation<4>.of([1, 2, 0])
  swap_ends = try Permutation<4>.of([3, 1, 2, 0])
  expect cycle.forward == [1, 2, 0, 3] and cycle.backward == [2, 0, 1, 3]
  expect cycle.then(swap_ends) == Permutation<4>.of([1, 2, 3, 0])
  expect cycle.then(cycle.inverse()) == Permutation<4>.identity()
}

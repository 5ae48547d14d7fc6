// A rearrangement of the numbers below n, kept beside its inverse so that both can be read by a
// shuffle.

pub type Permutation<n> { pub readonly forward: [u8; n], pub readonly backward: [u8; n] }
  claim every i in 0..n { @forward[i] < n and @backward[@forward[i]] == i }
  claim every i in 0..n { @backward[i] < n and @forward[@backward[i]] == i }

pub fn Permutation.identity<n>() -> Permutation<n> {
  require n <= 256

  var same = [u8(0); n]
  for i in 0..n { same[i] = u8(i) }
  Permutation { forward: same, backward: same }
}

// Returns the permutation that sends i to `images[i]` and leaves higher numbers alone. It's none
// unless `images` has each number below its size exactly once.
pub fn Permutation.of<n>(images: [Int]) -> Permutation<n>? {
  require images.size <= n <= 256

  var forward = [u8(0); n], backward = [u8(0); n]
  for i in 0..n {
    image = if i < images.size { images[i] } else { i }
    if image < 0 or image >= n { return none }
    forward[i] = u8(image)
    backward[image] = u8(i)
  }

  for i in 0..n {
    if forward[i] >= n or backward[forward[i]] != i { return none }
    if backward[i] >= n or forward[backward[i]] != i { return none }
  }

  Permutation { forward, backward }
}

pub fn Permutation.inverse<n>(self) -> Permutation<n> {
  Permutation { forward: @backward, backward: @forward }
}

// Returns the permutation that does this one and then `next`.
pub fn Permutation.then<n>(self, next: Permutation<n>) -> Permutation<n> {
  var forward = [u8(0); n], backward = [u8(0); n]
  for i in 0..n {
    forward[i] = next.forward[@forward[i]]
    backward[i] = @backward[next.backward[i]]
  }

  Permutation { forward, backward }
}

// A rearrangement of the numbers below n, kept beside its inverse so that both can be read by a
// shuffle.

pub type Permutation<n> { pub readonly forward: [u8; n], pub readonly backward: [u8; n] }
  claim every i in 0..n { @forward[i] < n and @backward[@forward[i]] == i }
  claim every i in 0..n { @backward[i] < n and @forward[@backward[i]] == i }

pub fn Permutation.identity<n>() -> Permutation<n> {
  require n <= 256
  claim every i in 0..n { result.forward[i] == i and result.backward[i] == i }

  var same = [u8(0); n]
  for i in 0..n { same[i] = u8(i) }
  Permutation { forward: same, backward: same }
}

pub spec fn image_of(images: [Int], i: Int) -> Int { images.get(i) else i }

// The list has each number below its size exactly once.
pub spec fn is_rearrangement(images: [Int]) -> Bool {
  (every image in images { 0 <= image < images.size })
    and (every j in 0..images.size {
      every i in 0..j { images[i] != images[j] }
    })
    and (every image in 0..images.size { images.has(image) })
}

// Returns the permutation that sends i to `images[i]` and leaves higher numbers alone. It's none
// unless `images` has each number below its size exactly once.
pub fn Permutation.of<n>(images: [Int]) -> Permutation<n>? {
  require images.size <= n <= 256
  claim (result is not none) == is_rearrangement(images)
  claim if result is some(made) {
    every i in 0..n { made.forward[i] == image_of(images, i) }
  }

  var forward = [u8(0); n], backward = [u8(0); n]
  for i in 0..n {
    invariant if is_rearrangement(images) {
      every k in 0..i { backward[forward[k]] == k }
    }

    image = if i < images.size { images[i] } else { i }
    if image < 0 or image >= n { return none }
    forward[i] = u8(image)
    backward[image] = u8(i)
  }

  for i in 0..n {
    if forward[i] >= n or backward[forward[i]] != i { return none }
    if backward[i] >= n or forward[backward[i]] != i { return none }
  }

  Permutation { forward, backward }
}

pub fn Permutation.inverse<n>(self) -> Permutation<n> {
  Permutation { forward: @backward, backward: @forward }
}

// Returns the permutation that does this one and then `next`.
pub fn Permutation.then<n>(self, next: Permutation<n>) -> Permutation<n> {
  claim every i in 0..n { result.forward[i] == next.forward[@forward[i]] }

  var forward = [u8(0); n], backward = [u8(0); n]
  for i in 0..n {
    forward[i] = next.forward[@forward[i]]
    backward[i] = @backward[next.backward[i]]
  }

  Permutation { forward, backward }
}

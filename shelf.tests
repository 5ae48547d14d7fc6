import random

fn words(first: u64) -> Words { [first, 0, 0, 0, 0, 0, 0, 0] }

fn Shelf.put_word(edit self, word: u64, value: u64) {
  @put(words(word), hash_of(words(word)), value)
}

fn Shelf.get_word(self, word: u64) -> u64? {
  @prefetch_bucket(hash_of(words(word)))
  @prefetch_entry(hash_of(words(word)))
  @get(words(word), hash_of(words(word)))
}

// Most of the bytes are 0, so that keys often differ in only one, or not at all.
fn random_key(size: KeySize, edit rng: random.Rng) -> (List<u8>, Words) {
  var bytes = [u8(0); 64], key = words(0)
  for _ in 0..rng.below(3) { bytes[rng.below(size)] = u8(rng.below(256)) }
  for k in 0..8 { key[k] = bytes.load_le64(8 * k) }
  (copy bytes[..size], key)
}

test "a shelf agrees with a Map, for every size of key and value" {
  key_size = each(1..=41)
  value_size = 1 + key_size % 8
  var shelf = Shelf.new(key_size, value_size)
  var model = Map<List<u8>, u64>()
  var rng = random.new(key_size)
  for _ in 0..1500 {
    (bytes, key) = random_key(key_size, edit rng)
    expect shelf.get(key, hash_of(key)) == model.get(bytes)
    value = rng.next() >> (64 - 8 * value_size)
    shelf.put(key, hash_of(key), value)
    model[bytes] = value
  }

  expect shelf.size == model.size
  for number in 0..model.size {
    expect shelf.key_at(number) == model.key_at(number)
    expect shelf.value_at(number) == model.value_at(number)
  }
}

test "keys that all belong in the last bucket overflow to the first" {
  crowd = List.filled_by(20_000, n => u64(n)).filter(word => hash_of(words(word)) >> 57 == 127)
  var shelf = Shelf.new(8, 3)
  for word in crowd[..100] { shelf.put_word(word, word) }
  expect shelf.buckets[0].all(slot => slot != 0)
  for at, word in crowd {
    expect shelf.get_word(word) == (if at < 100 { word } else { none })
  }
}

test "keys with the same tag are told apart" {
  var seen = Map<u32, u64>(), word: u64 = 0, shelf = Shelf.new(8, 1)
  while seen.put(u32.wrap(hash_of(words(word))) >> 4, word) is none { word += 1 }
  twin = try List
    .filled_by(Int(word), n => u64(n))
    .first_where(other => u32.wrap(hash_of(words(other)) ^ hash_of(words(word))) >> 4 == 0)

  shelf.put_word(twin, 1)
  expect shelf.get_word(word) is none
  shelf.put_word(word, 2)
  expect shelf.get_word(twin) == 1 and shelf.get_word(word) == 2
}

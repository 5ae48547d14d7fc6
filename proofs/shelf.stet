// What a shelf's pages and index hold, and why each change keeps that.

part of shelf

// The keys and values.

spec fn lookup(keys: [Words], values: [u64], key: Words) -> u64? {
  opaque

  values.get(try keys.find(key))
}

spec fn are_distinct(keys: [Words]) -> Bool {
  opaque

  every j in 0..keys.size {
    every i in 0..j { keys[i] != keys[j] }
  }
}

proof fn finds_by_number(keys: [Words], values: [u64], key: Words) {
  require keys.size == values.size, are_distinct(keys)
  claim keys.has(key) == (lookup(keys, values, key) is not none)
  claim every n in 0..keys.size {
    if keys[n] == key { lookup(keys, values, key) == values[n] }
  }
}

pub proof fn has_its_entries(shelf: Shelf, key: Words) {
  require shelf.is_sound()
  claim shelf.keys.has(key) == (shelf.value_of(key) is not none)
  claim every n in 0..shelf.size {
    if shelf.keys[n] == key { shelf.value_of(key) == shelf.values[n] }
  }
}

proof fn value_is_replaced(keys: [Words], values: [u64], number: Size, value: u64) {
  require number < keys.size, keys.size == values.size, are_distinct(keys)
  claim every other: Words {
    lookup(keys, values.with_item_at(number, value), other)
      == if other == keys[number] { value } else { lookup(keys, values, other) }
  }
}

proof fn key_is_added(keys: [Words], values: [u64], key: Words, value: u64) {
  require keys.size == values.size, are_distinct(keys), not keys.has(key)
  claim every other: Words {
    lookup(keys + [key], values + [value], other)
      == if other == key { value } else { lookup(keys, values, other) }
  }
}

// The pages.

spec fn offset(number: Size, entry_size: EntrySize) -> Int {
  opaque

  claim 0 <= result <= page_entries * vector_size

  number % page_entries * entry_size
}

// A byte of the key, or of the value that follows it.
spec fn entry_byte(key: Words, key_size: KeySize, value: u64, at: Int) -> u8 {
  if 0 <= at < key_size {
    byte_at(key, at)
  } else if 0 <= at - key_size < 8 {
    u8.wrap(value >> (8 * (at - key_size)))
  } else {
    0
  }
}

spec fn has_room(pages: [List<u8>], capacity: Size, entry_size: EntrySize) -> Bool {
  opaque

  every n in 0..capacity {
    n / page_entries < pages.size
      and offset(n, entry_size) + vector_size <= pages[n / page_entries].size
  }
}

spec fn has_entry(
  pages: [List<u8>],
  number: Size,
  key_size: KeySize,
  entry_size: EntrySize,
  key: Words,
  value: u64,
) -> Bool {
  opaque

  start = offset(number, entry_size)
  number / page_entries < pages.size
    and start + entry_size <= pages[number / page_entries].size
    and every at in 0..entry_size {
      pages[number / page_entries][start + at] == entry_byte(key, key_size, value, at)
    }
}

spec fn has_entries(
  pages: [List<u8>],
  key_size: KeySize,
  entry_size: EntrySize,
  keys: [Words],
  values: [u64],
) -> Bool {
  opaque

  keys.size == values.size and keys.size <= 1 << 32 and every n in 0..keys.size {
    has_entry(pages, n, key_size, entry_size, keys[n], values[n])
      and is_zero_from(keys[n], key_size)
      and values[n] & ~low_bytes(entry_size - key_size) == 0
  }
}

spec fn is_capacity(capacity: Int) -> Bool {
  capacity % page_entries == 0 or capacity is 1 | 2 | 4 | 8 | 16 | 32 | 64 | 128 | 256
}

pub spec fn Shelf.has_pages(self) -> Bool {
  1 <= @entry_size - @key_size <= 8
    and @value_mask == low_bytes(@entry_size - @key_size)
    and @keys.size == @size
    and @values.size == @size
    and @size <= @capacity
    and @size <= 1 << 32
    and is_capacity(@capacity)
    and @pages.size == @capacity.ceil_div(page_entries)
    and has_room(@pages, @capacity, @entry_size)
    and has_entries(@pages, @key_size, @entry_size, @keys, @values)
    and are_distinct(@keys)
}

proof fn entry_has_room(shelf: Shelf, number: Size) {
  require shelf.has_pages(), number < shelf.capacity
  claim number / page_entries < shelf.pages.size
    and offset(number, shelf.entry_size) + vector_size <= shelf.pages[number / page_entries].size
}

proof fn entry_is_there(shelf: Shelf, number: Size) {
  require shelf.has_pages(), number < shelf.size
  claim is_zero_from(shelf.keys[number], shelf.key_size)
    and shelf.values[number] & ~shelf.value_mask == 0
  claim offset(number, shelf.entry_size) + shelf.entry_size
    <= shelf.pages[number / page_entries].size
  claim every at in 0..shelf.entry_size {
    shelf.pages[number / page_entries][offset(number, shelf.entry_size) + at]
      == entry_byte(shelf.keys[number], shelf.key_size, shelf.values[number], at)
  }
}

// Only these bytes of one page have changed.
spec fn differ_in(before: [List<u8>], after: [List<u8>], page: Int, from: Int, to: Int) -> Bool {
  0 <= page < before.size
    and after.size == before.size
    and after[page].size == before[page].size
    and (every other in 0..before.size { other == page or after[other] == before[other] })
    and every at in 0..before[page].size { from <= at < to or after[page][at] == before[page][at] }
}

spec fn Shelf.is_laid_out_like(self, other: Shelf) -> Bool {
  @key_size == other.key_size
    and @entry_size == other.entry_size
    and @value_mask == other.value_mask
}

proof fn entry_is_appended(before: Shelf, shelf: Shelf, key: Words, value: u64) {
  spec page = before.size / page_entries
  spec start = offset(before.size, before.entry_size)

  require before.has_pages(), shelf.is_laid_out_like(before), before.size < 1 << 32
  require shelf.capacity == before.capacity,
    shelf.size == before.size + 1,
    shelf.size <= shelf.capacity
  require shelf.keys == before.keys + [key], shelf.values == before.values + [value]
  require is_zero_from(key, shelf.key_size),
    value & ~shelf.value_mask == 0,
    not before.keys.has(key)
  require differ_in(before.pages, shelf.pages, page, start, start + vector_size),
    start + vector_size <= shelf.pages[page].size
  require every at in 0..shelf.entry_size {
    shelf.pages[page][start..start + vector_size][at] == entry_byte(key, shelf.key_size, value, at)
  }

  claim shelf.has_pages()

  prove has_room(shelf.pages, shelf.capacity, shelf.entry_size)

  prove every n in 0..before.size {
    has_entry(shelf.pages, n, shelf.key_size, shelf.entry_size, before.keys[n], before.values[n])
  }
}

proof fn value_is_set(before: Shelf, shelf: Shelf, number: Size, value: u64) {
  spec page = number / page_entries
  spec start = offset(number, before.entry_size)
  spec from = start + before.key_size

  require before.has_pages(), shelf.is_laid_out_like(before), number < before.size
  require shelf.capacity == before.capacity, shelf.size == before.size
  require shelf.keys == before.keys,
    shelf.values == before.values.with_item_at(number, value),
    value & ~shelf.value_mask == 0
  require differ_in(before.pages, shelf.pages, page, from, start + before.entry_size),
    start + vector_size <= shelf.pages[page].size
  require every at in from..start + before.entry_size {
    shelf.pages[page][at] == u8.wrap(value >> (8 * (at - from)))
  }

  claim shelf.has_pages()

  prove has_room(shelf.pages, shelf.capacity, shelf.entry_size)

  prove has_entry(shelf.pages, number, shelf.key_size, shelf.entry_size, shelf.keys[number], value)

  prove every n in 0..before.size {
    if n != number {
      has_entry(shelf.pages, n, shelf.key_size, shelf.entry_size, before.keys[n], before.values[n])
    }
  }
}

proof fn bytes_of_word(bytes: [u8], at: Size, k: Int) {
  require at + 8 <= bytes.size, 0 <= k < 8
  claim u8.wrap(bytes.load_le64(at) >> (8 * k)) == bytes[at + k]
}

proof fn bytes_are_masked(word: u64, value: u64, size: Int, k: Int) {
  require -64 <= size <= 64, 0 <= k < 8, value & ~low_bytes(size) == 0
  claim u8.wrap((word & low_bytes(size)) >> (8 * k))
    == if k < size { u8.wrap(word >> (8 * k)) } else { 0 }
  claim k < size or u8.wrap(value >> (8 * k)) == 0
  claim u8.wrap(((word & ~low_bytes(size)) | value) >> (8 * k))
    == u8.wrap((if k < size { value } else { word }) >> (8 * k))
}

proof fn value_reads_back(shelf: Shelf, number: Size, entry: [u8]) {
  require shelf.has_pages(), number < shelf.size, entry.size == vector_size
  require every at in 0..shelf.entry_size {
    entry[at] == entry_byte(shelf.keys[number], shelf.key_size, shelf.values[number], at)
  }

  spec word = entry.load_le64(shelf.key_size)
  claim word & shelf.value_mask == shelf.values[number]

  entry_is_there(shelf, number)
}

proof fn key_reads_back(shelf: Shelf, number: Size, entry: [u8], key: Words) {
  require shelf.has_pages(), number < shelf.size, entry.size == vector_size
  require every at in 0..shelf.key_size { entry[at] == byte_at(shelf.keys[number], at) }
  require every k in 0..8 {
    key[k] == if k < 6 { entry.load_le64(8 * k) & low_bytes(shelf.key_size - 8 * k) } else { 0 }
  }

  claim key == shelf.keys[number]

  entry_is_there(shelf, number)
}

proof fn keys_compare(shelf: Shelf, number: Size, key: Words, differences: u64) {
  require shelf.has_pages(), number < shelf.size, is_zero_from(key, shelf.key_size)
  require every at in 0..shelf.key_size {
    has_bit(differences, at) == (byte_at(shelf.keys[number], at) != byte_at(key, at))
  }

  claim (differences.trailing_zeros() >= shelf.key_size) == (shelf.keys[number] == key)

  if differences.trailing_zeros() >= shelf.key_size { same_words(shelf.keys[number], key) }
}

// The index.

pub spec fn hash_for(key: Words) -> u64 {
  opaque

  hash_of(key)
}

spec fn home_of(hash: u64, count: Size) -> Int {
  opaque

  claim 0 <= result < max(count, 1)

  Int(hash.mul_high(u64(count)))
}

spec fn is_bucket_count(count: Size) -> Bool {
  1 <= count <= max_buckets and count & (count - 1) == 0
}

proof fn count_doubles(count: Size) {
  require count == 0 or is_bucket_count(count), count != max_buckets
  claim is_bucket_count(max(2 * count, 1)) by bits
}

// The number of steps forward from one bucket to another.
spec fn distance(from: Int, to: Int, count: Int) -> Int {
  if from <= to { to - from } else { to + count - from }
}

// A search that has gone from `home` to `at` has left this bucket behind.
spec fn is_passed(home: Int, at: Int, bucket: Int) -> Bool {
  if home <= at { home <= bucket < at } else { home <= bucket or bucket < at }
}

spec fn is_full(bucket: Bucket) -> Bool {
  every k in 0..bucket_size { bucket[k] != 0 }
}

// No bucket before this one would stop a search for the hash.
spec fn is_way_to(buckets: [Bucket], hash: u64, at: Int) -> Bool {
  every passed in 0..buckets.size {
    if is_passed(home_of(hash, buckets.size), at, passed) { is_full(buckets[passed]) }
  }
}

spec fn is_place_for(buckets: [Bucket], hash: u64, at: Size, slot: Size) -> Bool {
  at < buckets.size
    and slot < bucket_size
    and buckets[at][slot] == 0
    and is_way_to(buckets, hash, at)
}

spec fn slot_for(hash: u64, mask: u32, number: Int) -> u32 {
  (u32.wrap(hash) & ~mask) | u32.wrap(number + 1)
}

spec fn can_find(buckets: [Bucket], hash: u64, slot: u32) -> Bool {
  opaque

  any at in 0..buckets.size {
    is_way_to(buckets, hash, at) and any k in 0..bucket_size { buckets[at][k] == slot }
  }
}

spec fn load_of(bucket: Bucket) -> Int { bucket.count(slot => slot != 0) }

// Every slot that's in use has the number of a key, and every key's slot can be found.
spec fn is_index(buckets: [Bucket], mask: u32, keys: [Words]) -> Bool {
  opaque

  buckets.size <= max_buckets
    and keys.size < 1 << 32
    and buckets.sum(bucket => load_of(bucket)) == keys.size
    and (every bucket in buckets {
      every k in 0..bucket_size { bucket[k] & mask <= keys.size }
    })
    and every n in 0..keys.size {
      can_find(buckets, hash_for(keys[n]), slot_for(hash_for(keys[n]), mask, n))
    }
}

pub spec fn Shelf.has_index(self) -> Bool {
  @size <= max_mean_load * @buckets.size
    and (@buckets.size == 0
      or (is_bucket_count(@buckets.size)
        and @number_mask == @buckets.size * bucket_size - 1
        and is_index(@buckets, @number_mask, @keys)))
}

spec fn open_bucket(buckets: [Bucket]) -> Int {
  buckets.find_where(bucket => not is_full(bucket)) else 0
}

// So every search ends.
proof fn index_has_room(buckets: [Bucket], mask: u32, keys: [Words]) {
  require is_index(buckets, mask, keys), buckets.size > 0, keys.size <= max_mean_load * buckets.size
  claim 0 <= open_bucket(buckets) < buckets.size and not is_full(buckets[open_bucket(buckets)])

  if every bucket in buckets { is_full(bucket) } {
    sum_bounds(buckets, bucket => load_of(bucket), bucket_size, bucket_size)
  }
}

spec fn are_loads(loads: [u8], buckets: [Bucket]) -> Bool {
  loads.size == buckets.size and every at in 0..loads.size {
    loads[at] <= bucket_size
      and every k in 0..bucket_size { (buckets[at][k] != 0) == (k < loads[at]) }
  }
}

proof fn slot_has_number(hash: u64, count: Size, mask: u32, number: Size) {
  require is_bucket_count(count), mask == count * bucket_size - 1, number < mask

  spec slot = slot_for(hash, mask, number)
  claim slot != 0
    and slot & mask == number + 1
    and slot -% ((u32.wrap(hash) & ~mask) +% 1) == number by bits
}

proof fn number_is_in_slot(hash: u64, count: Size, mask: u32, slot: u32) {
  require is_bucket_count(count), mask == count * bucket_size - 1

  spec number = slot -% ((u32.wrap(hash) & ~mask) +% 1)
  claim if number < mask { slot & mask == number + 1 } by bits
}

proof fn slot_is_filled(
  before: [Bucket],
  buckets: [Bucket],
  mask: u32,
  keys: [Words],
  key: Words,
  at: Size,
  slot: Size,
) {
  spec filled = slot_for(hash_for(key), mask, keys.size)

  require before.size <= max_buckets,
    is_bucket_count(before.size),
    mask == before.size * bucket_size - 1,
    keys.size < max_mean_load * before.size
  require is_index(before, mask, keys), is_place_for(before, hash_for(key), at, slot)
  require buckets.size == before.size, buckets == before.with_item_at(at, buckets[at])
  require every k in 0..bucket_size {
    buckets[at][k] == if k == slot { filled } else { before[at][k] }
  }

  claim is_index(buckets, mask, keys + [key]) and filled != 0

  slot_has_number(hash_for(key), before.size, mask, keys.size)
  prove load_of(buckets[at]) == load_of(before[at]) + 1 by {
    prove buckets[at][..] == before[at][..].with_item_at(slot, filled)
  }

  prove every n in 0..keys.size {
    can_find(buckets, hash_for(keys[n]), slot_for(hash_for(keys[n]), mask, n))
  } by {
    slot_has_number(hash_for(keys[n]), before.size, mask, n)
    still_found(before, buckets, hash_for(keys[n]), slot_for(hash_for(keys[n]), mask, n))
  }

  prove can_find(buckets, hash_for(key), filled)
}

proof fn still_found(before: [Bucket], buckets: [Bucket], hash: u64, slot: u32) {
  require buckets.size == before.size,
    before.size <= max_buckets,
    slot != 0,
    can_find(before, hash, slot)
  require every at in 0..before.size {
    every k in 0..bucket_size { before[at][k] == 0 or buckets[at][k] == before[at][k] }
  }

  claim can_find(buckets, hash, slot)
}

spec fn Shelf.leads_to(self, slot: u32, key: Words, hash: u64) -> Bool {
  number = @number_in(slot, hash)
  number < @number_mask and number < @keys.size and @keys[number] == key
}

spec fn Shelf.lacks(self, at: Int, key: Words, hash: u64) -> Bool {
  opaque

  0 <= at < @buckets.size
    and every k in 0..bucket_size { not @leads_to(@buckets[at][k], key, hash) }
}

proof fn number_is_in_use(shelf: Shelf, at: Size, slot: Size, hash: u64) {
  require shelf.is_sound(), at < shelf.buckets.size, slot < bucket_size
  require shelf.number_in(shelf.buckets[at][slot], hash) < shelf.number_mask
  claim shelf.number_in(shelf.buckets[at][slot], hash) < shelf.size

  number_is_in_slot(hash, shelf.buckets.size, shelf.number_mask, shelf.buckets[at][slot])
}

proof fn key_is_absent(shelf: Shelf, key: Words, hash: u64, at: Size) {
  require shelf.is_sound(),
    hash == hash_for(key),
    at < shelf.buckets.size,
    not is_full(shelf.buckets[at]),
    shelf.lacks(at, key, hash)
  require every passed in 0..shelf.buckets.size {
    if is_passed(home_of(hash, shelf.buckets.size), at, passed) { shelf.lacks(passed, key, hash) }
  }

  claim not shelf.keys.has(key)

  if shelf.keys.find(key) is some(number) {
    slot = slot_for(hash, shelf.number_mask, number)
    slot_has_number(hash, shelf.buckets.size, shelf.number_mask, number)
    prove can_find(shelf.buckets, hash, slot)

    prove every place in 0..shelf.buckets.size {
      if is_way_to(shelf.buckets, hash, place) {
        every k in 0..bucket_size { shelf.buckets[place][k] != slot }
      }
    } by {
      prove shelf.lacks(place, key, hash)
    }
  }
}

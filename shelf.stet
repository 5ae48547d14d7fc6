// A hash table of keys that all have the same size, each with a value of a few bytes. Because the
// size is fixed, entries need no padding, lengths or offsets.

import masks
import ./key { KeySize, first_bytes, is_zero_from, same_bytes, same_words }
import ./nibbles { Words, byte_at }

part proofs/shelf

// A bucket is one vector, and the size of a line of the cache.
const bucket_size = 16
type Bucket = [u32; bucket_size]

// A full bucket costs a second cache miss, so the index doubles before many are.
const max_mean_load = 12

// Beyond this, an entry's number wouldn't fit in a slot.
const max_buckets = 1 << 28

// An entry is read and written as a whole vector, which runs this far past its start.
const vector_size = 64

// Entries are kept in pages, so that growing doesn't copy them or leave much room unused.
const page_entries = 512

pub type ValueSize = Int where 1 <= it <= 8
type EntrySize = Int where 1 <= it <= vector_size

// A key is passed as its bytes and then zeros, along with its `hash_of`. Entries are numbered from
// 0, in the order that they came.
pub type Shelf {
  key_size: KeySize,
  entry_size: EntrySize,
  value_mask: u64,
  pub readonly size: Size = 0,
  // Each key and then its value. They have room for `capacity` entries.
  pages: List<List<u8>> = [],
  capacity: Size = 0,
  // A slot is 0 if it's free. Otherwise its bits in `number_mask` are an entry's number plus 1, and
  // the rest are a tag from the key's hash. A bucket fills from the front, and overflows to the
  // next.
  buckets: List<Bucket> = [],
  number_mask: u32 = 0,
  // What the pages hold, for claims.
  pub readonly keys: ProofOnly<List<Words>> = proof_only([]),
  pub readonly values: ProofOnly<List<u64>> = proof_only([]),
}

// The pages and the index agree with `keys` and `values`, which have these sizes. This isn't a
// claim on the type, because `put` calls other methods partway through.
pub spec fn Shelf.is_valid(self, key_size: Int, value_size: Int) -> Bool {
  @key_size == key_size and @entry_size == key_size + value_size and @is_sound()
}

pub spec fn Shelf.is_sound(self) -> Bool { @has_pages() and @has_index() }

pub spec fn Shelf.value_of(self, key: Words) -> u64? { lookup(@keys, @values, key) }

// It's a key of this shelf's size, and its hash.
pub spec fn Shelf.accepts(self, key: Words, hash: u64) -> Bool {
  is_zero_from(key, @key_size) and hash == hash_for(key)
}

pub fn Shelf.new(key_size: KeySize, value_size: ValueSize) -> Shelf {
  claim result.is_valid(key_size, value_size) and result.keys.size == 0

  Shelf { key_size, entry_size: key_size + value_size, value_mask: low_bytes(value_size) }
}

pub inline fn hash_of(key: Words) -> u64 {
  // The constants are digits of pi, and the golden ratio. No key reaches the last two words.
  a = folded_product(key[0] ^ 0x243f_6a88_85a3_08d3, key[1] ^ 0x1319_8a2e_0370_7344)
  b = folded_product(key[2] ^ 0xa409_3822_299f_31d0, key[3] ^ 0x082e_fa98_ec4e_6c89)
  c = folded_product(key[4] ^ 0x4528_21e6_38d0_1377, key[5] ^ 0xbe54_66cf_34e9_0c6c)
  folded_product(a ^ b ^ c, 0x9e37_79b9_7f4a_7c15)
}

inline fn folded_product(a: u64, b: u64) -> u64 { (a *% b) ^ a.mul_high(b) }

internal inline fn Shelf.get(self, key: Words, hash: u64) -> u64? {
  proved require @is_sound(), @accepts(key, hash)
  claim result == @value_of(key)

  proof finds_by_number(@keys, @values, key)
  if @size == 0 { return none }
  :found(number) = @probe(key, hash) else return none
  @prefetch_after(number)
  @value_at(number)
}

internal inline fn Shelf.put(edit self, key: Words, hash: u64, value: u64) {
  proved require @is_sound(), @accepts(key, hash), value & ~@value_mask == 0
  claim @is_valid(old @key_size, old @entry_size - old @key_size)
  claim every other: Words {
    @value_of(other) == if other == key { value } else { (old self).value_of(other) }
  }

  claim @keys == if (old @keys).has(key) { old @keys } else { old @keys + [key] }

  if @size == max_mean_load * @buckets.size { @grow_index() }
  spec before = self
  match @probe(key, hash) {
    :found(number) => {
      @set_value(number, value)
      proof value_is_replaced(before.keys, before.values, number, value)
    }
    :free(bucket, slot) => {
      if @size == @capacity { @grow_pages() }
      @append(key, value)
      @buckets[bucket][slot] = @tag(hash) | u32(@size)
      proof slot_is_filled(before.buckets, @buckets, @number_mask, before.keys, key, bucket, slot)
      proof key_is_added(before.keys, before.values, key, value)
    }
  }
}

inline fn Shelf.append(edit self, key: Words, value: u64) {
  proved require @has_pages(), @size < @capacity, @size < 1 << 32
  proved require is_zero_from(key, @key_size), value & ~@value_mask == 0, not @keys.has(key)
  claim @has_pages() and @keys == old @keys + [key] and @values == old @values + [value]

  spec before = self
  @prefetch_after(@size)
  start = @start_of(@size)
  write_entry(edit @pages[@size / page_entries][start..start + vector_size], key, @key_size, value)
  @size += 1
  (@keys, @values) = (proof_only(@keys + [key]), proof_only(@values + [value]))
  proof entry_is_appended(before, self, key, value)
}

inline fn write_entry(edit entry: [u8], key: Words, key_size: KeySize, value: u64) {
  require entry.size == vector_size
  claim every at in 0..key_size + 8 { entry[at] == entry_byte(key, key_size, value, at) }

  for k in 0..8 { entry.store_le64(8 * k, key[k]) }
  prove every at in 0..64 { entry[at] == byte_at(key, at) }
  entry.store_le64(key_size, value)
}

internal inline fn Shelf.key_at(self, number: Size) -> [u8] {
  proved require @has_pages(), number < @size
  claim result == first_bytes(@keys[number], @key_size)

  @entry_at(number)[..@key_size]
}

internal inline fn Shelf.value_at(self, number: Size) -> u64 {
  proved require @has_pages(), number < @size
  claim result == @values[number]

  entry = @entry_at(number)
  proof value_reads_back(self, number, entry)
  entry.load_le64(@key_size) & @value_mask
}

// Starts to load the entry that's a page further on. The processor can't tell where the next page
// is.
pub inline fn Shelf.prefetch_ahead(self, number: Size) {
  if @pages.get(number / page_entries + 1) is some(next) { next.prefetch(@start_of(number)) }
}

// Starts to load the bucket that `get` or `put` will look in.
pub inline fn Shelf.prefetch_bucket(self, hash: u64) { @buckets.prefetch(@home(hash)) }

// Reads that bucket, and starts to load the entry that `get` will most likely find.
internal inline fn Shelf.prefetch_entry(self, hash: u64) {
  proved require @is_sound()

  if @size == 0 { return }
  var number = u32.max_value()
  for slot in @buckets[@home(hash)] { number = min(number, @number_in(slot, hash)) }
  if number >= @size { return }

  page = @pages[number / page_entries]
  page.prefetch(@start_of(number))
  page.prefetch(@start_of(number) + vector_size - 1)
}

// A book's shelves take turns, and there are too many for the processor to see that one is being
// visited in order.
inline fn Shelf.prefetch_after(self, number: Size) {
  proved require @has_pages(), number < @capacity

  proof entry_has_room(self, number)
  @pages[number / page_entries].prefetch(@start_of(number) + 2 * vector_size)
}

// The key's entry, or else the bucket and the slot where it belongs.
type Probe = found(Size) | free(Size, Size)

inline fn Shelf.probe(self, key: Words, hash: u64) -> Probe {
  proved require @is_sound(), @accepts(key, hash), @buckets.size > 0
  claim match result {
    :found(number) => number < @size and @keys[number] == key
    :free(bucket, slot) => not @keys.has(key) and is_place_for(@buckets, hash, bucket, slot)
  }

  var at = @home(hash)
  spec open = open_bucket(@buckets)
  proof index_has_room(@buckets, @number_mask, @keys)
  loop {
    // The buckets that it has passed are full.
    invariant 0 <= at < @buckets.size and is_way_to(@buckets, hash, at)

    // None of them has the key.
    invariant every passed in 0..@buckets.size {
      if is_passed(home_of(hash, @buckets.size), at, passed) { @lacks(passed, key, hash) }
    }

    decreases distance(at, open, @buckets.size)

    bucket = @buckets[at]
    var tagged = u64(masks.bitmask_x16(k => @number_in(bucket[k], hash) < @number_mask))
    while tagged != 0 {
      invariant every k in 0..64 {
        if has_bit(tagged, k) { k < 16 and @number_in(bucket[k], hash) < @number_mask }
      }

      invariant every k in 0..16 { has_bit(tagged, k) or not @leads_to(bucket[k], key, hash) }

      number = @number_in(bucket[masks.first_set_bit(tagged)], hash)
      proof number_is_in_use(self, at, masks.first_set_bit(tagged), hash)
      if @has_key_at(number, key) { return :found(number) }
      tagged = masks.clear_first_set_bit(tagged)
    }

    free = masks.bitmask_x16(k => bucket[k] == 0)
    if free != 0 {
      prove free.trailing_zeros() < 16 and has_bit(free, free.trailing_zeros())
      proof key_is_absent(self, key, hash, at)
      return :free(at, free.trailing_zeros())
    }

    at = @bucket_after(at)
  }
}

inline fn Shelf.home(self, hash: u64) -> Size {
  claim result == home_of(hash, @buckets.size)

  Int(hash.mul_high(u64(@buckets.size)))
}

inline fn Shelf.bucket_after(self, at: Size) -> Size {
  proved require is_bucket_count(@buckets.size), at < @buckets.size
  claim result == if at + 1 < @buckets.size { at + 1 } else { 0 }

  (at + 1) & (@buckets.size - 1)
}

inline fn Shelf.tag(self, hash: u64) -> u32 { u32.wrap(hash) & ~@number_mask }

// This wraps to `number_mask` or more if the slot is free, or has another tag.
inline fn Shelf.number_in(self, slot: u32, hash: u64) -> u32 { slot -% (@tag(hash) +% 1) }

inline fn Shelf.has_key_at(self, number: Size, key: Words) -> Bool {
  proved require @has_pages(), number < @size, is_zero_from(key, @key_size)
  claim result == (@keys[number] == key)

  entry = @entry_at(number)
  var bytes = [u8(0); vector_size]
  for k in 0..8 { bytes.store_le64(8 * k, key[k]) }
  prove every at in 0..64 { bytes[at] == byte_at(key, at) }
  differences = masks.bitmask_x64(k => entry[k] != bytes[k])
  proof keys_compare(self, number, key, differences)
  differences.trailing_zeros() >= @key_size
}

// Returns a vector's worth of bytes, which start with this entry.
inline fn Shelf.entry_at(self, number: Size) -> [u8] {
  proved require @has_pages(), number < @size
  claim result.size == vector_size
  claim every at in 0..@entry_size {
    result[at] == entry_byte(@keys[number], @key_size, @values[number], at)
  }

  start = @start_of(number)
  @pages[number / page_entries][start..start + vector_size]
}

inline fn Shelf.start_of(self, number: Size) -> Size {
  claim result == offset(number, @entry_size)

  number % page_entries * @entry_size
}

// Returns a word in which this many bytes are all ones.
pub inline fn low_bytes(count: Int) -> u64 {
  if count <= 0 { 0 } else { u64.max_value() >> (64 - 8 * min(count, 8)) }
}

fn Shelf.set_value(edit self, number: Size, value: u64) {
  proved require @has_pages(), number < @size, value & ~@value_mask == 0
  claim @has_pages() and @values == (old @values).with_item_at(number, value)

  spec before = self
  at = @start_of(number) + @key_size
  overwrite(
    edit @pages[number / page_entries],
    at,
    @value_mask,
    value,
    proof_only(@entry_size - @key_size),
  )
  @values = proof_only(@values.with_item_at(number, value))
  proof value_is_set(before, self, number, value)
}

// The rest of the word is the next entry's.
inline fn overwrite(edit page: [u8], at: Size, mask: u64, value: u64, size: ProofOnly<Int>) {
  require at + 8 <= page.size
  proved require 1 <= size <= 8, mask == low_bytes(size), value & ~mask == 0
  claim every k in 0..page.size {
    page[k] == if at <= k < at + size { u8.wrap(value >> (8 * (k - at))) } else { (old page)[k] }
  }

  word = (page.load_le64(at) & ~mask) | value
  prove every k in 0..8 {
    u8.wrap(word >> (8 * k)) == if k < size { u8.wrap(value >> (8 * k)) } else { page[at + k] }
  } by {
    bytes_of_word(page, at, k)
    bytes_are_masked(page.load_le64(at), value, size, k)
  }

  page.store_le64(at, word)
}

// The first page starts small and doubles, so that a small book is small.
fn Shelf.grow_pages(edit self) {
  proved require @has_pages(), @size == @capacity, @size < 1 << 32
  claim @has_pages() and @size < @capacity

  if @capacity % page_entries == 0 { @pages.push([]) }
  @capacity += @capacity.clamp(1, page_entries)
  page_size = @start_of(@capacity - 1) + vector_size
  @pages[@pages.size - 1].grow_to(page_size, 0)
}

// The new index is built from the keys, so the old one is freed first.
fn Shelf.grow_index(edit self) {
  proved require @is_sound()
  claim @has_index() and @size < max_mean_load * @buckets.size

  if @buckets.size == max_buckets { too_many_keys() }
  count = max(2 * @buckets.size, 1)
  proof count_doubles(@buckets.size)
  @buckets = []
  @buckets = List.filled(count, [0; bucket_size])
  @number_mask = u32(count * bucket_size - 1)

  var loads = List.filled(count, u8(0)), hashes = [u64(0); page_entries]
  for page in 0..@size.ceil_div(page_entries) {
    invariant is_index(@buckets, @number_mask, @keys[..min(page * page_entries, @size)])

    first = page * page_entries
    edit own_hashes = hashes[..min(@size - first, page_entries)]
    @hash_entries(first, edit own_hashes)
    for n, hash in own_hashes { @index_entry(edit loads, first + n, hash) }
  }
}

pub fn too_many_keys() -> never { panic("a Book can't hold more keys of this size") }

// `loads` has the number of slots that are in use in each bucket.
inline fn Shelf.index_entry(edit self, edit loads: [u8], number: Size, hash: u64) {
  proved require number < @keys.size,
    hash == hash_for(@keys[number]),
    number < max_mean_load * @buckets.size
  proved require is_bucket_count(@buckets.size), @number_mask == @buckets.size * bucket_size - 1
  proved require are_loads(loads, @buckets), is_index(@buckets, @number_mask, @keys[..number])
  claim @buckets.size == old @buckets.size
  claim are_loads(loads, @buckets) and is_index(@buckets, @number_mask, @keys[..number + 1])

  spec before = @buckets
  spec open = open_bucket(@buckets)
  proof index_has_room(@buckets, @number_mask, @keys[..number])
  var at = @home(hash)
  while loads[at] == bucket_size {
    invariant 0 <= at < @buckets.size and is_way_to(@buckets, hash, at)
    decreases distance(at, open, @buckets.size)

    at = @bucket_after(at)
  }

  @buckets[at][loads[at]] = @tag(hash) | u32(number + 1)
  proof slot_is_filled(
    before,
    @buckets,
    @number_mask,
    @keys[..number],
    @keys[number],
    at,
    Int(loads[at]),
  )
  loads[at] += 1
}

fn Shelf.hash_entries(self, first: Size, edit hashes: [u64]) {
  proved require @has_pages(), first + hashes.size <= @size
  claim every n in 0..hashes.size { hashes[n] == hash_for(@keys[first + n]) }

  var key_bits = [u64(0); 6]
  for k in 0..6 { key_bits[k] = low_bytes(@key_size - 8 * k) }
  for n, edit hash in hashes {
    invariant every done in 0..n { hashes[done] == hash_for(@keys[first + done]) }

    @prefetch_ahead(first + n)
    entry = @entry_at(first + n)
    var key = [u64(0); 8]
    for k in 0..6 { key[k] = entry.load_le64(8 * k) & key_bits[k] }
    proof key_reads_back(self, first + n, entry, key)
    hash = hash_of(key)
  }
}

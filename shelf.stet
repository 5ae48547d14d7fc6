// A hash table of keys that all have the same size, each with a value of a few bytes. Because the
// size is fixed, entries need no padding, lengths or offsets.

import masks
import ./key { KeySize }
import ./nibbles { Words }

// A bucket is one vector, and the size of a line of the cache.
const bucket_size = 16
type Bucket = [u32; bucket_size]

// A full bucket costs a second cache miss, so the index doubles before many are.
const max_mean_load = 12

// An entry is read and written as a whole vector, which runs this far past its start.
const vector_size = 64

// Entries are kept in pages, so that growing doesn't copy them or leave much room unused.
const page_entries = 512

pub type ValueSize = Int where 1 <= it <= 8
type EntrySize = Int where 1 <= it <= vector_size

// A key is passed as its bytes and then zeros, along with its `hash_of`. Entries are numbered from
// 0, in the order that they came.
pub type Shelf {
  key_size: KeySize,
  entry_size: EntrySize,
  value_mask: u64,
  pub readonly size: Size = 0,
  // Each key and then its value. They have room for `capacity` entries.
  pages: List<List<u8>> = [],
  capacity: Size = 0,
  // A slot is 0 if it's free. Otherwise its bits in `number_mask` are an entry's number plus 1, and
  // the rest are a tag from the key's hash. A bucket fills from the front, and overflows to the
  // next.
  buckets: List<Bucket> = [],
  number_mask: u32 = 0,
}

pub fn Shelf.new(key_size: KeySize, value_size: ValueSize) -> Shelf {
  Shelf { key_size, entry_size: key_size + value_size, value_mask: low_bytes(value_size) }
}

pub inline fn hash_of(key: Words) -> u64 {
  // The constants are digits of pi, and the golden ratio. No key reaches the last two words.
  a = folded_product(key[0] ^ 0x243f_6a88_85a3_08d3, key[1] ^ 0x1319_8a2e_0370_7344)
  b = folded_product(key[2] ^ 0xa409_3822_299f_31d0, key[3] ^ 0x082e_fa98_ec4e_6c89)
  c = folded_product(key[4] ^ 0x4528_21e6_38d0_1377, key[5] ^ 0xbe54_66cf_34e9_0c6c)
  folded_product(a ^ b ^ c, 0x9e37_79b9_7f4a_7c15)
}

inline fn folded_product(a: u64, b: u64) -> u64 { (a *% b) ^ a.mul_high(b) }

pub inline fn Shelf.get(self, key: Words, hash: u64) -> u64? {
  if @size == 0 { return none }
  :found(number) = @probe(key, hash) else return none
  @prefetch_after(number)
  @value_at(number)
}

pub inline fn Shelf.put(edit self, key: Words, hash: u64, value: u64) {
  if @size == max_mean_load * @buckets.size { @grow_index() }
  match @probe(key, hash) {
    :found(number) => @set_value(number, value)
    :free(bucket, slot) => {
      if @size == @capacity { @grow_pages() }
      @prefetch_after(@size)
      start = @start_of(@size)
      edit entry = @pages[@size / page_entries][start..start + vector_size]
      for k in 0..8 { entry.store_le64(8 * k, key[k]) }
      entry.store_le64(@key_size, value)
      @size += 1
      @buckets[bucket][slot] = @tag(hash) | u32(@size)
    }
  }
}

pub inline fn Shelf.key_at(self, number: Size) -> [u8] { @entry_at(number)[..@key_size] }

pub inline fn Shelf.value_at(self, number: Size) -> u64 {
  @entry_at(number).load_le64(@key_size) & @value_mask
}

// Starts to load the entry that's a page further on. The processor can't tell where the next page
// is.
pub inline fn Shelf.prefetch_ahead(self, number: Size) {
  if @pages.get(number / page_entries + 1) is some(next) { next.prefetch(@start_of(number)) }
}

// Starts to load the bucket that `get` or `put` will look in.
pub inline fn Shelf.prefetch_bucket(self, hash: u64) { @buckets.prefetch(@home(hash)) }

// Reads that bucket, and starts to load the entry that `get` will most likely find.
pub inline fn Shelf.prefetch_entry(self, hash: u64) {
  if @size == 0 { return }
  var number = u32.max_value()
  for slot in @buckets[@home(hash)] { number = min(number, @number_in(slot, hash)) }
  if number >= @size { return }

  page = @pages[number / page_entries]
  page.prefetch(@start_of(number))
  page.prefetch(@start_of(number) + vector_size - 1)
}

// A book's shelves take turns, and there are too many for the processor to see that one is being
// visited in order.
inline fn Shelf.prefetch_after(self, number: Size) {
  @pages[number / page_entries].prefetch(@start_of(number) + 2 * vector_size)
}

// The key's entry, or else the bucket and the slot where it belongs.
type Probe = found(Size) | free(Size, Size)

inline fn Shelf.probe(self, key: Words, hash: u64) -> Probe {
  var at = @home(hash)
  loop {
    bucket = @buckets[at]
    var tagged = u64(masks.bitmask_x16(k => @number_in(bucket[k], hash) < @number_mask))
    while tagged != 0 {
      number = @number_in(bucket[masks.first_set_bit(tagged)], hash)
      if @has_key_at(number, key) { return :found(number) }
      tagged = masks.clear_first_set_bit(tagged)
    }

    free = masks.bitmask_x16(k => bucket[k] == 0)
    if free != 0 { return :free(at, free.trailing_zeros()) }
    at = @bucket_after(at)
  }
}

inline fn Shelf.home(self, hash: u64) -> Size { Int(hash.mul_high(u64(@buckets.size))) }
inline fn Shelf.bucket_after(self, at: Size) -> Size { (at + 1) & (@buckets.size - 1) }
inline fn Shelf.tag(self, hash: u64) -> u32 { u32.wrap(hash) & ~@number_mask }

// This wraps to `number_mask` or more if the slot is free, or has another tag.
inline fn Shelf.number_in(self, slot: u32, hash: u64) -> u32 { slot -% (@tag(hash) +% 1) }

inline fn Shelf.has_key_at(self, number: Size, key: Words) -> Bool {
  entry = @entry_at(number)
  var bytes = [u8(0); vector_size]
  for k in 0..8 { bytes.store_le64(8 * k, key[k]) }
  masks.bitmask_x64(k => entry[k] != bytes[k]).trailing_zeros() >= @key_size
}

// Returns a vector's worth of bytes, which start with this entry.
inline fn Shelf.entry_at(self, number: Size) -> [u8] {
  start = @start_of(number)
  @pages[number / page_entries][start..start + vector_size]
}

inline fn Shelf.start_of(self, number: Size) -> Size { number % page_entries * @entry_size }

// Returns a word in which this many bytes are all ones.
inline fn low_bytes(count: Int) -> u64 {
  if count <= 0 { 0 } else { u64.max_value() >> (64 - 8 * min(count, 8)) }
}

fn Shelf.set_value(edit self, number: Size, value: u64) {
  at = @start_of(number) + @key_size
  next_entry = ~@value_mask
  edit page = @pages[number / page_entries]
  page.store_le64(at, (page.load_le64(at) & next_entry) | value)
}

// The first page starts small and doubles, so that a small book is small.
fn Shelf.grow_pages(edit self) {
  if @capacity % page_entries == 0 { @pages.push([]) }
  @capacity += @capacity.clamp(1, page_entries)
  page_size = @start_of(@capacity - 1) + vector_size
  @pages[@pages.size - 1].grow_to(page_size, 0)
}

// The new index is built from the keys, so the old one is freed first.
fn Shelf.grow_index(edit self) {
  count = max(2 * @buckets.size, 1)
  @buckets = []
  @buckets = List.filled(count, [0; bucket_size])
  @number_mask = u32(count * bucket_size - 1)

  var loads = List.filled(count, u8(0)), hashes = [u64(0); page_entries]
  for first in 0..@size by page_entries {
    edit own_hashes = hashes[..min(@size - first, page_entries)]
    @hash_entries(first, edit own_hashes)
    for n, hash in own_hashes {
      var at = @home(hash)
      while loads[at] == bucket_size { at = @bucket_after(at) }
      @buckets[at][loads[at]] = @tag(hash) | u32(first + n + 1)
      loads[at] += 1
    }
  }
}

fn Shelf.hash_entries(self, first: Size, edit hashes: [u64]) {
  var key_bits = [u64(0); 6]
  for k in 0..6 { key_bits[k] = low_bytes(@key_size - 8 * k) }
  for n, edit hash in hashes {
    @prefetch_ahead(first + n)
    entry = @entry_at(first + n)
    var key = [u64(0); 8]
    for k in 0..6 { key[k] = entry.load_le64(8 * k) & key_bits[k] }
    hash = hash_of(key)
  }
}

// The layout of a saved CountingBook. Saved books depend on it, so it must never change.
//
// First come `magic`, the size of the whole in eight bytes, and the board's fingerprint. Then comes
// each key in order, followed by its tallies in order, each as a code and a total of four bytes.
// Last is the CRC-32 of all that. Numbers have their lowest byte first.

part of counting_book

const magic = "bpcount1"
const size_at = 8
const fingerprint_at = 16
const header_size = 48
const tally_size = 8
const checksum_size = 4

// This is set in the code of a position's last tally.
const last_bit: u32 = 1 << 24

pub type BadBook = damaged | other_board

pub BadBook is Shown {
  fn text(self) -> Text {
    match self {
      :damaged => "the saved book is damaged"
      :other_board => "the saved book is for another board"
    }
  }
}

// Returns bytes for `load`, which depend only on the board and the totals.
pub fn CountingBook.save(self) -> List<u8> {
  claim never panics

  var bytes = copy magic.bytes
  bytes.put_le64(0)
  bytes.extend(@board.fingerprint())
  for at in @key_order() {
    bytes.extend(@tallies.key_at(at).bytes())
    tallies = @tallies.value_at(at).list
    for number, tally in tallies {
      bytes.put_le32(if number + 1 == tallies.size { tally.code | last_bit } else { tally.code })
      bytes.put_le32(tally.total)
    }
  }

  bytes.store_le64(size_at, u64(bytes.size + checksum_size))
  bytes.put_le32(crc.crc32(0, bytes))
  bytes
}

// Accepts only bytes that `save` could have returned for this board.
pub fn CountingBook.load(take board: Board, bytes: [u8]) -> CountingBook fails BadBook {
  claim never panics

  // Damage is looked for first, since a changed fingerprint would pass for another board's.
  if not is_intact(bytes) { fail :damaged }
  if bytes[fingerprint_at..header_size] != board.fingerprint()[..] { fail :other_board }

  var book = CountingBook.new(board), rest = bytes[header_size..bytes.size - checksum_size]
  var previous = rest[..0]
  while not rest.is_empty() {
    key = rest[..book.board.key_size(rest) else fail :damaged]
    if key <= previous { fail :damaged }
    rest = rest[key.size + book.load_position(key, rest[key.size..])..]
    previous = key
  }

  book
}

// The size shows any bytes that were lost or added, and the checksum any one that was changed.
fn is_intact(bytes: [u8]) -> Bool {
  end = bytes.size - checksum_size
  end >= header_size
    and bytes.starts_with(magic)
    and bytes.load_le64(size_at) == u64(bytes.size)
    and bytes.load_le32(end) == crc.crc32(0, bytes[..end])
}

// Files the tallies that `rest` starts with, and returns the number of bytes that they took.
fn CountingBook.load_position(edit self, key: [u8], rest: [u8]) -> Size fails BadBook {
  filing = filing_on(@board, @board.unpack(key)) catch _ { fail :damaged }
  if filing.key.bytes() != key { fail :damaged }

  var tallies = Tallies.new()
  for at in 0..=rest.size - tally_size by tally_size {
    marked = rest.load_le32(at)
    code = OrderedCode.of(marked & ~last_bit) else fail :damaged
    tally = Tally { code, total: rest.load_le32(at + 4) }
    if tally.total == 0 { fail :damaged }
    if tallies.list.last() is some(last) and code <= last.code { fail :damaged }

    // This also refuses a code that no move has.
    if code != lowest_twin(from_ordered_code(code), filing.stabilizer) { fail :damaged }

    tallies.put(tally)
    if marked & last_bit != 0 {
      @tallies[filing.key] = tallies
      return at + tally_size
    }
  }

  fail :damaged
}

// How a Book's shelves follow from what was put.

part of book

spec fn are_shelves(shelves: [Shelf], board: Board) -> Bool {
  shelves.size == max_key_size + 1
    and every key_size in 0..shelves.size { is_shelf(shelves[key_size], key_size, board) }
}

spec fn is_shelf(shelf: Shelf, key_size: Int, board: Board) -> Bool {
  opaque

  shelf.is_valid(key_size, value_size_for(board))
}

spec fn is_value_of(value: u64, board: Board, filed: Filed) -> Bool {
  board.makes_standard(filed.transform_id, filed.position)
    and from_compact_code(value) == board.transforms[filed.transform_id].apply_move(filed.move)
    and value >> compact_code_bits == filed.transform_id
}

spec fn is_last_value(value: u64?, board: Board, history: [Filed], position: Position) -> Bool {
  match last_connected(history, board, position) {
    none => value is none
    some(filed) => value is some(bits) and is_value_of(bits, board, filed)
  }
}

// Each position's key has the last value that was put for it, and there are no other keys.
spec fn hold(shelves: [Shelf], board: Board, history: [Filed]) -> Bool {
  opaque

  shelves.size == max_key_size + 1
    and (every filed in history {
      any key_size: KeySize {
        any words: Words { board.has_key(filed.position, key_size, words) }
      }
    })
    and (every position: Position {
      every key_size: KeySize {
        every words: Words {
          if board.has_key(position, key_size, words) {
            is_last_value(shelves[key_size].value_of(words), board, history, position)
          }
        }
      }
    })
    and every key_size: KeySize {
      every words in shelves[key_size].keys {
        any position: Position { board.has_key(position, key_size, words) }
      }
    }
}

proof fn starts_empty(shelves: [Shelf], board: Board) {
  require shelves.size == max_key_size + 1
  require every key_size in 0..shelves.size {
    shelves[key_size].is_valid(key_size, value_size_for(board)) and shelves[key_size].keys.size == 0
  }

  claim are_shelves(shelves, board) and hold(shelves, board, [])
}

proof fn shelf_takes_key(
  shelves: [Shelf],
  board: Board,
  position: Position,
  key_size: KeySize,
  words: Words,
) {
  require are_shelves(shelves, board), board.has_key(position, key_size, words)
  claim shelves[key_size].is_valid(key_size, value_size_for(board))
    and is_zero_from(words, key_size)
}

proof fn value_fits(value: u64, board: Board, filed: Filed) {
  require is_value_of(value, board, filed)
  claim value & ~low_bytes(value_size_for(board)) == 0

  id_fits(value, board.transforms.size - 1, value_size_for(board))
}

proof fn id_fits(value: u64, last_id: Size, value_size: ValueSize) {
  require value >> compact_code_bits <= last_id,
    last_id < 1 << 32,
    compact_code_bits + last_id.bit_width() <= 8 * value_size
  claim value & ~low_bytes(value_size) == 0
}

pub proof fn last_is_newest(history: [Filed], filed: Filed, board: Board, position: Position) {
  claim last_connected(history + [filed], board, position)
    == if connects(board.symmetries, filed.position, position) {
      filed
    } else {
      last_connected(history, board, position)
    }
}

proof fn is_filed(
  before: [Shelf],
  shelves: [Shelf],
  board: Board,
  history: [Filed],
  filed: Filed,
  key_size: KeySize,
  words: Words,
  value: u64,
) {
  require are_shelves(before, board), hold(before, board, history), shelves.size == before.size
  require board.has_key(filed.position, key_size, words), is_value_of(value, board, filed)
  require every at in 0..shelves.size { at == key_size or identical(shelves[at], before[at]) }
  require shelves[key_size].is_valid(key_size, value_size_for(board))
  require every other: Words {
    shelves[key_size].value_of(other)
      == if other == words { value } else { before[key_size].value_of(other) }
  }

  require every other in shelves[key_size].keys {
    other == words or before[key_size].keys.has(other)
  }

  claim are_shelves(shelves, board) and hold(shelves, board, history + [filed])

  prove every position: Position {
    every size: KeySize {
      every other: Words {
        if board.has_key(position, size, other) {
          is_last_value(shelves[size].value_of(other), board, history + [filed], position)
        }
      }
    }
  } by {
    keys_match(board, filed.position, key_size, words, position, size, other)
  }
}

proof fn connected_share_last(history: [Filed], board: Board, a: Position, b: Position) {
  require connects(board.symmetries, a, b)
  decreases history.size
  claim last_connected(history, board, a) == last_connected(history, board, b)

  if history.last() is some(last) {
    connects_back(board.symmetries, a, b)
    if connects(board.symmetries, last.position, a) {
      connects_onward(board.symmetries, last.position, a, b)
    }

    connected_share_last(history[..history.size - 1], board, a, b)
  }
}

pub proof fn last_was_made_standard(book: Book, position: Position) {
  claim if last_connected(book.history, book.board, position) is some(filed) {
    book.board.makes_standard(filed.transform_id, filed.position)
  }

  if last_connected(book.history, book.board, position) is some(filed) {
    connected_share_last(book.history, book.board, filed.position, position)
  }
}

proof fn entry_was_put(book: Book, key_size: KeySize, number: Size) {
  spec shelf = book.shelves[key_size]

  require number < shelf.size

  claim shelf.is_valid(key_size, value_size_for(book.board))
  claim book.has_entry(Entry {
    key: key.first_bytes(shelf.keys[number], key_size),
    move: from_compact_code(shelf.values[number]),
    transform_id: Int(shelf.values[number] >> compact_code_bits),
  })

  board = book.board
  words = shelf.keys[number]
  value = shelf.values[number]
  has_its_entries(shelf, words)
  entry = Entry {
    key: key.first_bytes(words, key_size),
    move: from_compact_code(value),
    transform_id: Int(value >> compact_code_bits),
  }

  prove every position: Position {
    if board.has_key(position, key_size, words) { book.has_entry(entry) }
  } by {
    prove is_last_value(value, board, book.history, position)
    if last_connected(book.history, board, position) is some(filed) {
      connected_share_last(book.history, board, filed.position, position)
      prove every size: KeySize {
        every own: Words {
          if board.has_key(filed.position, size, own) {
            board.has_key(filed.position, key_size, words)
          }
        }
      } by {
        keys_match(board, filed.position, size, own, position, key_size, words)
      }

      own = board.transforms[filed.transform_id].apply(filed.position)
      prove every standard: Position {
        if board.is_standard_for(standard, filed.position) { standard == own }
      } by {
        standards_match(board, filed.position, standard, filed.position, own)
      }
    }
  }
}

// What each step leaves in a batch.

spec fn Batch.has_standard(self, board: Board, at: Int) -> Bool {
  0 <= at < min(@positions.size, batch_size)
    and @kinds[at] == @positions[at].kinds()
    and board.shape.fits(@positions[at])
    and board.picks(@standards[at], @positions[at])
}

spec fn Batch.has_standards(self, board: Board) -> Bool {
  @positions.size == @size and every at in 0..@size { @has_standard(board, at) }
}

spec fn Batch.has_keys(self, board: Board) -> Bool {
  @positions.size == @size and every at in 0..@size {
    board.has_key(@positions[at], @key_sizes[at], @keys[at]) and @hashes[at] == hash_for(@keys[at])
  }
}

spec fn Batch.filed_at(self, at: Int) -> Filed {
  require 0 <= at < min(@positions.size, batch_size)

  Filed { position: @positions[at], move: @moves[at], transform_id: @standards[at].id }
}

spec fn Batch.has_values(self, board: Board) -> Bool {
  @positions.size == @size
    and every at in 0..@size { is_value_of(@values[at], board, @filed_at(at)) }
}

spec fn Batch.value_in(self, found: u64, at: Int) -> u64? {
  if has_bit(found, at) { @values[at] } else { none }
}

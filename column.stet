// The rows of the items that have one trait. They're kept as bits too, so that a Selection can be
// compared with them 64 rows at a time.

// Which word holds a row's bit.
internal type Place = Int where 0 <= it <= 1 << 50

internal type Column {
  internal readonly rows: Set<Int>,
  // A list is the quickest to read, but only grows while there are enough rows to be worth it.
  first_words: List<u64>,
  // The words after those, other than zeros. A rare trait takes little memory however late it is.
  later_words: Map<Int, u64>,
}
  claim every row: Int {
    @rows.has(row) == (row >= 0 and has_bit(@word(row / 64), row % 64))
  }

// The list may have this many words for each row.
const words_per_row = 4

internal fn Column.new() -> Column {
  claim result.rows.is_empty()

  Column { rows: Set(), first_words: [], later_words: Map() }
}

// Returns the bits for the 64 rows from `64 * at` on.
internal inline fn Column.word(self, at: Int) -> u64 { word_in(@first_words, @later_words, at) }

inline fn word_in(first_words: [u64], later_words: Map<Int, u64>, at: Int) -> u64 {
  if 0 <= at < first_words.size { first_words[at] } else { later_words.get(at) else 0 }
}

// Returns a word with just this row's bit.
internal fn bit_of(row: Size) -> u64 {
  claim every bit in 0..64 { has_bit(result, bit) == (bit == row % 64) }

  u64(1) << (row % 64)
}

internal fn Column.add(edit self, row: Size) {
  claim every other: Int { @rows.has(other) == (other == row or (old @rows).has(other)) }

  at = row / 64
  if at / words_per_row <= @rows.size { @list_up_to(at) }
  put_word(edit @first_words, edit @later_words, at, @word(at) | bit_of(row))
  @rows.add(row)
}

internal fn Column.remove(edit self, row: Size) {
  claim every other: Int {
    @rows.has(other) == (other != row and (old @rows).has(other))
  }

  at = row / 64
  put_word(edit @first_words, edit @later_words, at, @word(at) & ~bit_of(row))
  @rows.swap_remove(row)
}

// Moves every word up to this one into the list.
fn Column.list_up_to(edit self, last: Place) {
  claim identical(@rows, old @rows)

  for at in @first_words.size..last + 1 { @first_words.push(@later_words.swap_remove(at) else 0) }
}

fn put_word(edit first_words: [u64], edit later_words: Map<Int, u64>, at: Place, word: u64) {
  claim every other: Int {
    word_in(first_words, later_words, other)
      == if other == at { word } else { word_in(old first_words, old later_words, other) }
  }

  if at < first_words.size {
    first_words[at] = word
  } else if word == 0 {
    later_words.swap_remove(at)
  } else {
    later_words[at] = word
  }
}

// A few rows are far enough apart to leave some words out of the list, and a run then brings them
// in.
type Row = Int where 0 <= it < 3000
type Step = add(Row) | remove(Row) | add_run(Row, u8) | remove_run(Row, u8)

test "a column's words have just its rows" (steps: List<Step>) {
  var column = Column.new(), plain = Set<Int>()
  for step in steps {
    (first, count, is_added) = match step {
      :add(row) => (row, 1, true)
      :remove(row) => (row, 1, false)
      :add_run(row, length) => (row, Int(length), true)
      :remove_run(row, length) => (row, Int(length), false)
    }

    for row in first..first + count {
      if is_added {
        column.add(row)
        plain.add(row)
      } else {
        column.remove(row)
        plain.swap_remove(row)
      }
    }
  }

  expect column.rows == plain
  for row in 0..3300 {
    expect ((column.word(row / 64) >> (row % 64)) & 1 == 1) == plain.has(row)
  }
}

test "a rare trait takes little memory, however late its rows are" {
  var column = Column.new()
  column.add(1_000_000)
  expect column.first_words.is_empty() and column.later_words.size == 1
  column.remove(1_000_000)
  expect column.later_words.is_empty()
}

// These span several blocks, and come in any order.
type Row = Int where 0 <= it < 200

fn selection_of(rows: [Row]) -> Selection {
  var selection = Selection.new()
  for row in Set.of(rows) { selection.add(row) }
  selection
}

fn Selection.ascending(self) -> List<Int> { @list(@size).sorted() }

fn distinct(rows: [Row]) -> List<Int> { Set.of(rows.map(row => Int(row))).keys().sorted() }

test "a selection lists each row that was added, up to a limit" (rows: List<Row>, most: u8) {
  selection = selection_of(rows)
  expect selection.ascending() == distinct(rows) and selection.size == distinct(rows).size
  expect selection.list(most) == selection.list(selection.size).first_items(most)
}

test "the rows below a count leave out just the one that's skipped" {
  count = each(0, 1, 63, 64, 65, 128, 130)
  skipped: Int? = each(none, 0, 63, 64, 129)
  expected = List.filled_by(count, row => Int(row)).filter(row => row != skipped)
  selection = Selection.below(count, skipped)
  expect selection.ascending() == expected and selection.size == expected.size
}

test "a column's rows are selected, whether they're rare or not" (rows: List<Row>, skipped: Row?) {
  var column = Column.new()
  for row in rows { column.add(row) }
  for count in [200, 100_000] {
    expect Selection.of(column, count, skipped).ascending()
      == distinct(rows).filter(row => row != skipped)
  }
}

test "a column picks out the rows that it has" (rows: List<Row>, others: List<Row>, kept: u8) {
  var column = Column.new()
  for row in others + rows.first_items(kept) { column.add(row) }
  both = distinct(rows).filter(row => column.rows.has(row))

  selection = selection_of(rows)
  expect selection.within(column).ascending() == both and selection.within(column).size == both.size
  expect selection.has_enough_in(column, both.size)
  expect not selection.has_enough_in(column, both.size + 1)
  expect selection.is_within(column) == (both == distinct(rows))
}

// Relates a selection of rows to the terms of rules.stet. Nothing here is compiled.

part of catalog

// The rows that have some traits count the items that match, and share what those traits imply.
internal proof fn rows_are_matches<K: Key + Copy + Owned, T: Key + Ordered + Copy + Owned>(
  catalog: Catalog<K, T>,
  rows: Selection,
  traits: [T],
  ignored: K?,
) {
  require catalog.selects(rows, traits, ignored)
  claim rows.size == match_count(catalog.items, traits, ignored)
  claim catalog.has_rows(rows) == has_match(catalog.items, traits, ignored)
  claim every each: T {
    catalog.is_shared(rows, each) == implies(catalog.items, traits, each, ignored)
  }

  count_theory.rows_give_count(catalog.items, traits, ignored, rows.members())
  count_theory.count_shows_match(catalog.items, traits, ignored)
}

internal proof fn narrowed_is_counted<K: Key + Copy + Owned, T: Key + Ordered + Copy + Owned>(
  catalog: Catalog<K, T>,
  rows: Selection,
  each: T,
  part: Selection,
) {
  require catalog.is_narrowed(rows, each, part)
  claim part.size == catalog.count_having(rows, each)

  having = rows.members().filter(row => catalog.row_has(row, each))
  pigeonhole(having, row => row, part.members())
  pigeonhole(part.members(), row => row, having)
}

// Those of a group's rows that have one more trait count the items that match with it.
internal proof fn having_is_matching<K: Key + Copy + Owned, T: Key + Ordered + Copy + Owned>(
  catalog: Catalog<K, T>,
  rows: Selection,
  traits: [T],
  ignored: K?,
  each: T,
) {
  require catalog.selects(rows, traits, ignored)
  claim catalog.count_having(rows, each) == match_count(catalog.items, traits + [each], ignored)

  having = rows.members().filter(row => catalog.row_has(row, each))
  count_theory.rows_give_count(catalog.items, traits + [each], ignored, having)
}

// A group's rows show whether one trait brings another along.
internal proof fn rows_show_brings<K: Key + Copy + Owned, T: Key + Ordered + Copy + Owned>(
  catalog: Catalog<K, T>,
  rows: Selection,
  group: [T],
  ignored: K?,
  added: T,
  other: T,
) {
  require catalog.selects(rows, group, ignored)
  require every row: Int {
    if rows.has(row) and catalog.row_has(row, added) { catalog.row_has(row, other) }
  }

  claim brings(catalog.items, group, added, other, ignored)
}

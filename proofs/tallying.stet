// Shows that adding up the classes' sizes counts the items. Nothing here is compiled.

part of catalog

spec fn skipped_row<K: Key, T>(items: Map<K, List<T>>, ignored: K?) -> Int? {
  if ignored is some(key) { items.position(key) } else { none }
}

spec fn is_in_any(class_of: [Size], chosen: [Int], ignored: Int?, row: Int) -> Bool {
  any other in chosen {
    0 <= other < class_of.size and is_in(class_of, class_of[other], ignored, row)
  }
}

spec fn size_at(class_of: [Size], ignored: Int?, row: Int) -> Int {
  if 0 <= row < class_of.size { class_size(class_of, class_of[row], ignored) } else { 0 }
}

// The sizes of some different classes add up to the number of rows that are in any of them.
proof fn sizes_add_up(class_of: [Size], chosen: [Int], ignored: Int?) {
  require are_apart(class_of, chosen)
  decreases chosen.size
  claim chosen.sum(row => size_at(class_of, ignored, row))
    == range_list(0, class_of.size).count(row => is_in_any(class_of, chosen, ignored, row))

  last = chosen.last() else return
  before = chosen[..chosen.size - 1]
  sizes_add_up(class_of, before, ignored)
  prove every row in 0..class_of.size {
    Int(is_in_any(class_of, chosen, ignored, row))
      == Int(is_in_any(class_of, before, ignored, row))
        + Int(is_in(class_of, class_of[last], ignored, row))
  }
}

// `rows` has one row from each class, and `tallies` has their overlaps and their classes' sizes.
proof fn classes_are_tallied<K: Key + Copy + Owned, T: Key + Ordered + Copy + Owned>(
  catalog: Catalog<K, T>,
  traits: [T],
  ignored: K?,
  class_of: [Size],
  rows: [Int],
  tallies: [Tally<T>],
) {
  spec items = catalog.items
  spec skipped = skipped_row(items, ignored)

  require catalog.are_alike(class_of, traits),
    are_apart(class_of, rows),
    every row in rows { row != skipped }
  require every row, class in class_of {
    row == skipped or any chosen in rows { class_of[chosen] == class }
  }

  require tallies.size == rows.size,
    every at, row in rows {
      is_common(tallies[at].traits, traits, items.value_at(row))
        and tallies[at].count == size_at(class_of, skipped, row)
    }

  claim catalog.are_tallied(tallies, traits, ignored)

  prove every row in 0..items.size {
    row == skipped or any tally in tallies { is_common(tally.traits, traits, items.value_at(row)) }
  } by {
    prove every at, chosen in rows {
      if class_of[chosen] == class_of[row] {
        is_common(tallies[at].traits, traits, items.value_at(row))
      }
    }
  }

  prove every part: List<T> {
    if is_within(part, traits) {
      total_with(tallies, part) == match_count(items, part, ignored)
    }
  } by {
    tallies_add_up(catalog, traits, ignored, class_of, rows, tallies, part)
  }
}

proof fn tallies_add_up<K: Key + Copy + Owned, T: Key + Ordered + Copy + Owned>(
  catalog: Catalog<K, T>,
  traits: [T],
  ignored: K?,
  class_of: [Size],
  rows: [Int],
  tallies: [Tally<T>],
  part: [T],
) {
  spec items = catalog.items
  spec skipped = skipped_row(items, ignored)

  require catalog.are_alike(class_of, traits), are_apart(class_of, rows), is_within(part, traits)
  require every row, class in class_of {
    row == skipped or any chosen in rows { class_of[chosen] == class }
  }

  require tallies.size == rows.size,
    every at, row in rows {
      is_common(tallies[at].traits, traits, items.value_at(row))
        and tallies[at].count == size_at(class_of, skipped, row)
    }

  claim total_with(tallies, part) == match_count(items, part, ignored)

  prove every at, row in rows {
    is_within(part, tallies[at].traits) == catalog.matches(row, part)
  }

  prove total_with(tallies, part)
    == rows.sum(row => if catalog.matches(row, part) { size_at(class_of, skipped, row) } else { 0 })
  chosen = rows.filter(row => catalog.matches(row, part))
  filter_sum(rows, row => catalog.matches(row, part), row => size_at(class_of, skipped, row))
  sizes_add_up(class_of, chosen, skipped)
  classes_give_count(catalog, traits, ignored, class_of, rows, chosen, part)
}

// The rows that match are those in the classes whose own row in `rows` does.
proof fn classes_give_count<K: Key + Copy + Owned, T: Key + Ordered + Copy + Owned>(
  catalog: Catalog<K, T>,
  traits: [T],
  ignored: K?,
  class_of: [Size],
  rows: [Int],
  chosen: [Int],
  part: [T],
) {
  spec items = catalog.items
  spec skipped = skipped_row(items, ignored)

  require catalog.are_alike(class_of, traits), is_within(part, traits), are_apart(class_of, rows)
  require every row, class in class_of {
    row == skipped or any other in rows { class_of[other] == class }
  }

  require every row: Int {
    chosen.has(row) == (rows.has(row) and catalog.matches(row, part))
  }

  claim range_list(0, class_of.size).count(row => is_in_any(class_of, chosen, skipped, row))
    == match_count(items, part, ignored)

  prove every a in 0..items.size {
    every b in 0..items.size {
      if class_of[a] == class_of[b] and catalog.matches(a, part) { catalog.matches(b, part) }
    }
  }

  prove every row in 0..items.size { (row == skipped) == (items.key_at(row) == ignored) }
  prove every row in 0..items.size {
    is_in_any(class_of, chosen, skipped, row) == (row != skipped and catalog.matches(row, part))
  }

  counted = range_list(0, class_of.size).filter(row => is_in_any(class_of, chosen, skipped, row))
  prove every row: Int {
    counted.has(row) == (row != skipped and catalog.matches(row, part))
  }

  counting.rows_give_count(items, part, ignored, counted)
}

import random

// Returns the traits and rows of the parts that bring no earlier trait along, which are those that
// a search needs.
fn needed(catalog: Catalog<Int, Int>, group: [Int], parts: [Part<Int>]) -> List<(Int, List<Int>)> {
  listed = parts.map(part => (part.added, part.rows.list(part.rows.size).sorted()))
  listed
    .filter(
      ((added, rows)) => catalog.shared_by(rows).all(each => each >= added or group.has(each))
    )
    .sorted()
}

test "each method finds the same parts" (seed: u32) {
  var rng = random.new(seed), catalog = Catalog<Int, Int>.new()
  all = List.filled_by(40, each => Int(each))
  for key in 0..1 + rng.below(1 << rng.below(8)) {
    // Some items are far wider than others.
    percent = [3, 10, 50, 90][rng.below(4)]
    catalog.put(key, all.filter(_ => rng.below(100) < percent))
  }

  scope = Scope.new(catalog, all, ignored: none, minimum: 1 + rng.below(3))
  group = catalog.shared_by(catalog.rows_with(catalog.items.value_at(0).first_items(rng.below(3))))
  rows = catalog.select(group, none)
  last: Int? = if rng.below(2) == 0 { none } else { rng.below(40) }
  later = all.filter(each => is_after(each, last))

  parent = Parent { scope, group, rows, last }
  var plain = List<Part<Int>>()
  for added in later.filter(each => not group.has(each)) {
    theirs = catalog.select(group + [added], none)
    if theirs.size >= scope.minimum { plain.push(Part { added, rows: theirs }) }
  }

  expected = needed(catalog, group, plain)
  expect needed(catalog, group, parent.parts_by_columns(later)) == expected
  listed = rows.list(rows.size)
  expect needed(catalog, group, parent.parts_by_items(listed)) == expected
  if parent.split_by_width(listed) is some(split) {
    expect needed(catalog, group, parent.parts_around_wide(split)) == expected
  }

  expect needed(catalog, group, without_repeats(plain.reversed())) == expected
}

test "traits that pick out the same rows have one part" {
  var catalog = Catalog<Int, Int>.new()
  for key in 0..2 { catalog.put(key, List.filled_by(1000, at => at * 2 + key)) }
  scope = Scope.new(catalog, catalog.traits(), ignored: none, minimum: 1)
  expect of(scope, [], catalog.select([], none), last: none).map(part => part.added) == [0, 1]
}

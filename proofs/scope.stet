// Shows that a group's parts lead to every group below it. Nothing here is compiled.

part of scope

spec fn lists<T: Key + Owned>(by_trait: Map<T, Selection>, each: T, row: Int) -> Bool {
  by_trait.get(each) is some(rows) and rows.has(row)
}

spec fn are_ascending<T: Ordered + Owned>(parts: [Part<T>]) -> Bool {
  every j in 0..parts.size {
    every i in 0..j { parts[i].added < parts[j].added }
  }
}

spec fn have_own_traits<T: Ordered + Owned>(parts: [Part<T>]) -> Bool {
  every j in 0..parts.size {
    every i in 0..j { parts[i].added != parts[j].added }
  }
}

// Whether this is one of the scope's traits that comes after `last`, and that the group lacks.
internal spec fn Scope.is_further(self, group: [T], last: T?, each: T) -> Bool {
  @traits.has(each) and is_after(each, last) and not group.has(each)
}

spec fn Scope.is_part(self, group: [T], rows: Selection, last: T?, part: Part<T>) -> Bool {
  @is_further(group, last, part.added)
    and @catalog.is_narrowed(rows, part.added, part.rows)
    and part.rows.size >= @minimum
}

// Whether those of the rows that have the trait `added` all have `other` too.
spec fn Scope.brings(self, rows: Selection, added: T, other: T) -> Bool {
  every row: Int {
    if rows.has(row) and @catalog.row_has(row, added) { @catalog.row_has(row, other) }
  }
}

// Whether enough of the rows have this further trait, and it brings no earlier one along.
spec fn Scope.can_add(self, group: [T], rows: Selection, last: T?, each: T) -> Bool {
  @is_further(group, last, each)
    and @catalog.count_having(rows, each) >= @minimum
    and every other in @traits {
      if other < each and not group.has(other) { not @brings(rows, each, other) }
    }
}

spec fn Scope.are_rows(self, rows: [Int]) -> Bool {
  every row in rows { 0 <= row < @catalog.items.size }
}

// Whether each of these rows is either narrow or wide, and the wide ones share a further trait.
spec fn Scope.is_split(self, group: [T], rows: [Int], reading: Reading<T>) -> Bool {
  has_no_repeats(reading.narrow)
    and has_no_repeats(reading.wide)
    and (every row in reading.wide { not reading.narrow.has(row) })
    and (every row: Int {
      rows.has(row) == (reading.narrow.has(row) or reading.wide.has(row))
    })
    and every row in reading.wide {
      reading.first_shared is some(first)
        and @is_further(group, none, first)
        and @catalog.row_has(row, first)
    }
}

spec fn Scope.is_reading(self, group: [T], rows: Selection, reading: Reading<T>) -> Bool {
  @are_rows(reading.narrow)
    and @are_rows(reading.wide)
    and @is_split(group, rows.members(), reading)
}

// Whether there's an entry for each of this row's traits up to `first`.
spec fn Scope.is_noted(self, by_trait: Map<T, Selection>, row: Int, first: T) -> Bool {
  every each: T {
    by_trait.has(each) or first < each or not @catalog.row_has(row, each)
  }
}

// Whether every entry is kept, and any new one has no rows.
spec fn has_same_rows<T: Key + Owned>(before: Map<T, Selection>, after: Map<T, Selection>) -> Bool {
  (every each, _ in before { after.has(each) }) and every each: T {
    every row: Int { lists(after, each, row) == lists(before, each, row) }
  }
}

// Whether these are parts for different traits, and each trait that can be added has one.
spec fn Scope.are_parts(self, group: [T], rows: Selection, last: T?, parts: [Part<T>]) -> Bool {
  have_own_traits(parts)
    and (every part in parts { @is_part(group, rows, last, part) })
    and every each in @traits {
      if @can_add(group, rows, last, each) {
        any part in parts { part.added == each }
      }
    }
}

// A trait that too few items have is in no wanted group, and no such group implies it.
proof fn rare_traits_are_idle<K: Key + Copy, T: Ordered>(
  items: Map<K, List<T>>,
  traits: [T],
  common: [T],
  ignored: K?,
  minimum: Int,
) {
  require every each: T {
    common.has(each) == (traits.has(each) and match_count(items, [each], none) >= minimum)
  }

  claim every group: List<T> {
    if match_count(items, group, ignored) >= minimum {
      is_closed(items, ignored, common, group) == is_closed(items, ignored, traits, group)
    }
  } by {
    prove every each in traits {
      if implies(items, group, each, ignored) { common.has(each) }
    } by {
      count_theory.implied_has_no_fewer(items, group, [each], ignored)
    }
  }
}

// All that some traits imply is a group, with the same items.
internal proof fn implied_is_wanted<K: Key + Copy + Owned, T: Key + Ordered + Copy + Owned>(
  scope: Scope<K, T>,
  picked: [T],
  group: [T],
) {
  spec items = scope.catalog.items

  require is_within(picked, scope.traits),
    match_count(items, picked, scope.ignored) >= scope.minimum
  require is_set(group),
    every each: T {
      group.has(each) == (scope.traits.has(each) and implies(items, picked, each, scope.ignored))
    }

  claim scope.is_wanted(group) and is_within(picked, group)
  claim every key, own in items {
    key == scope.ignored or is_within(group, own) == is_within(picked, own)
  }

  count_theory.implied_has_no_fewer(items, picked, group, scope.ignored)
}

// Of two different groups, the lower has a first trait that the upper lacks.
internal spec fn step_between<T: Ordered + Copy>(upper: [T], lower: [T]) -> T? {
  opaque

  claim if is_set(upper) and is_set(lower) and is_within(upper, lower) and upper != lower {
    result is some(each) and is_first_further(upper, lower, each)
  }

  if lower.find_where(each => not upper.has(each)) is some(at) { return lower[at] }
  if is_set(upper) and is_set(lower) and is_within(upper, lower) {
    proof trait_sets.same_traits(upper, lower)
  }

  none
}

// The way to a lower group is by that trait.
proof fn first_can_be_added<K: Key + Copy + Owned, T: Key + Ordered + Copy + Owned>(
  scope: Scope<K, T>,
  group: [T],
  rows: Selection,
  last: T?,
  lower: [T],
  added: T,
) {
  spec items = scope.catalog.items

  require scope.catalog.selects(rows, group, scope.ignored), scope.is_wanted(lower)
  require is_within(group, lower), is_first_further(group, lower, added), is_after(added, last)

  claim scope.can_add(group, rows, last, added)

  catalog.having_is_matching(scope.catalog, rows, group, scope.ignored, added)
  count_theory.implied_has_no_fewer(items, lower, group + [added], scope.ignored)
  prove every other in scope.traits {
    if other < added and not group.has(other) { not scope.brings(rows, added, other) }
  } by {
    prove not implies(items, lower, other, scope.ignored)
  }
}

// A trait that can be added is the first of those that pick out its rows.
proof fn firsts_are_parts<K: Key + Copy + Owned, T: Key + Ordered + Copy + Owned>(
  scope: Scope<K, T>,
  group: [T],
  rows: Selection,
  last: T?,
  all: [Part<T>],
  firsts: [Part<T>],
) {
  require scope.are_parts(group, rows, last, all), are_firsts(all, firsts)
  claim scope.are_parts(group, rows, last, firsts)

  prove every part in all {
    every kept in firsts {
      if kept.rows == part.rows { scope.brings(rows, part.added, kept.added) }
    }
  }

  prove every kept in firsts { scope.is_part(group, rows, last, kept) }
  prove every part in all {
    if scope.can_add(group, rows, last, part.added) {
      any kept in firsts { kept.added == part.added }
    }
  }
}

spec fn are_firsts<T: Ordered + Owned>(all: [Part<T>], firsts: [Part<T>]) -> Bool {
  have_own_traits(firsts) and (every kept in firsts { all.has(kept) }) and every part in all {
    any kept in firsts { kept.rows == part.rows and not part.added < kept.added }
  }
}

proof fn parts_lead_down<K: Key + Copy + Owned, T: Key + Ordered + Copy + Owned>(
  scope: Scope<K, T>,
  group: [T],
  rows: Selection,
  last: T?,
  unsorted: [Part<T>],
  parts: [Part<T>],
) {
  require scope.catalog.selects(rows, group, scope.ignored)
  require scope.are_parts(group, rows, last, unsorted)
  require are_ascending(parts), is_within(parts, unsorted), is_within(unsorted, parts)
  claim scope.lead_down(group, last, parts)

  prove every lower: List<T> {
    every each in lower {
      if scope.is_wanted(lower)
          and is_within(group, lower)
          and is_first_further(group, lower, each)
          and is_after(each, last) {
        any part in parts { part.added == each }
      }
    }
  } by {
    first_can_be_added(scope, group, rows, last, lower, each)
  }
}

// There's a group below this one just when a further trait leaves enough of its items, and then
// some trait can be added.
proof fn narrower_has_a_trait<K: Key + Copy + Owned, T: Key + Ordered + Copy + Owned>(
  scope: Scope<K, T>,
  group: [T],
  rows: Selection,
) {
  spec items = scope.catalog.items

  require scope.is_wanted(group), scope.catalog.selects(rows, group, scope.ignored)

  claim every each in scope.traits {
    if not group.has(each) and scope.catalog.count_having(rows, each) >= scope.minimum {
      scope.has_lower(group)
    }
  } by {
    catalog.having_is_matching(scope.catalog, rows, group, scope.ignored, each)
    lower = scope.traits.filter(other => implies(items, group + [each], other, scope.ignored))
    implied_is_wanted(scope, group + [each], lower)
    prove lower.has(each) and is_within(group, lower)
  }

  claim if scope.has_lower(group) {
    any each in scope.traits { scope.can_add(group, rows, none, each) }
  }

  prove every lower: List<T> {
    if scope.is_wanted(lower) and is_within(group, lower) and lower != group {
      any each in scope.traits { scope.can_add(group, rows, none, each) }
    }
  } by {
    if step_between(group, lower) is some(each) {
      first_can_be_added(scope, group, rows, none, lower, each)
    }
  }
}

proof fn parts_show_narrower<K: Key + Copy + Owned, T: Key + Ordered + Copy + Owned>(
  scope: Scope<K, T>,
  group: [T],
  rows: Selection,
  parts: [Part<T>],
) {
  require scope.is_wanted(group), scope.catalog.selects(rows, group, scope.ignored)
  require scope.are_parts(group, rows, none, parts)
  claim scope.has_lower(group) == (parts.size > 0)

  narrower_has_a_trait(scope, group, rows)
  if parts.first() is some(part) {
    catalog.narrowed_is_counted(scope.catalog, rows, part.added, part.rows)
  }
}

// A trait that has no entry is only the wide rows', and brings an earlier one along.
proof fn none_is_missed<K: Key + Copy + Owned, T: Key + Ordered + Copy + Owned>(
  scope: Scope<K, T>,
  group: [T],
  rows: Selection,
  last: T?,
  reading: Reading<T>,
  by_trait: Map<T, Selection>,
) {
  require scope.is_reading(group, rows, reading)
  require every each: T {
    every row in reading.narrow {
      if scope.catalog.row_has(row, each) and is_after(each, last) { lists(by_trait, each, row) }
    }
  }

  require every row in reading.wide {
    reading.first_shared is some(first) and scope.is_noted(by_trait, row, first)
  }

  claim every each in scope.traits {
    if scope.can_add(group, rows, last, each) { by_trait.has(each) }
  } by {
    prove any row in rows.members() { scope.catalog.row_has(row, each) }
    if not by_trait.has(each) {
      prove every row in reading.narrow { not scope.catalog.row_has(row, each) }
      prove any row in reading.wide { scope.catalog.row_has(row, each) }
      if reading.first_shared is some(first) {
        prove first < each and scope.is_further(group, none, first)
        prove scope.brings(rows, each, first)
      }
    }
  }
}

proof fn one_row_shares_all<K: Key + Copy + Owned, T: Key + Ordered + Copy + Owned>(
  catalog: Catalog<K, T>,
  rows: Selection,
  only: Int,
) {
  require rows.size == 1, rows.has(only)
  claim every each: T { catalog.is_shared(rows, each) == catalog.row_has(only, each) }

  prove rows.members() == [only]
}

// Shows that a group's parts lead to every group below it. Nothing here is compiled.

part of parts

spec fn lists<T: Key + Owned>(by_trait: Map<T, Selection>, each: T, row: Int) -> Bool {
  by_trait.get(each) is some(rows) and rows.has(row)
}

spec fn are_ascending<T: Ordered + Owned>(parts: [Part<T>]) -> Bool {
  every j in 0..parts.size {
    every i in 0..j { parts[i].added < parts[j].added }
  }
}

spec fn have_own_traits<T: Ordered + Owned>(parts: [Part<T>]) -> Bool {
  every j in 0..parts.size {
    every i in 0..j { parts[i].added != parts[j].added }
  }
}

spec fn Parent.is_part(self, part: Part<T>) -> Bool {
  @scope.is_further(@group, @last, part.added)
    and @scope.catalog.is_narrowed(@rows, part.added, part.rows)
    and part.rows.size >= @scope.minimum
}

// Whether enough of the rows have this further trait, and it brings no earlier one along.
spec fn Parent.can_add(self, each: T) -> Bool {
  @scope.is_further(@group, @last, each)
    and @scope.catalog.count_having(@rows, each) >= @scope.minimum
    and every other in @scope.traits {
      if other < each and not @group.has(other) {
        not brings(@scope.catalog.items, @group, each, other, @scope.ignored)
      }
    }
}

spec fn Parent.are_rows(self, rows: [Int]) -> Bool {
  every row in rows { 0 <= row < @scope.catalog.items.size }
}

// Whether these are just the group's rows, each once.
spec fn Parent.are_its_rows(self, listed: [Int]) -> Bool {
  has_no_repeats(listed) and every row: Int { listed.has(row) == @rows.has(row) }
}

// Whether each of the group's rows is either narrow or wide, and the wide ones share a further
// trait.
spec fn Parent.is_split(self, split: WidthSplit<T>) -> Bool {
  has_no_repeats(split.narrow)
    and has_no_repeats(split.wide)
    and (every row: Int {
      @rows.has(row) == (split.narrow.has(row) or split.wide.has(row))
    })
    and @scope.is_further(@group, none, split.first_shared)
    and every row in split.wide {
      not split.narrow.has(row) and @scope.catalog.row_has(row, split.first_shared)
    }
}

// Whether there's an entry for each of this row's traits from after `last` up to `first`.
spec fn Parent.has_early_traits(self, by_trait: Map<T, Selection>, row: Int, first: T) -> Bool {
  every each: T {
    if @scope.catalog.row_has(row, each) and is_after(each, @last) {
      by_trait.has(each) or first < each
    }
  }
}

// Whether every entry is kept, and any new one is for a trait after `last`, and has no rows.
spec fn Parent.has_same_rows(self, before: Map<T, Selection>, after: Map<T, Selection>) -> Bool {
  (every each, _ in before { after.has(each) })
    and (every each, _ in after { before.has(each) or is_after(each, @last) })
    and every each: T {
      every row: Int { lists(after, each, row) == lists(before, each, row) }
    }
}

// Whether `after` has the rows of `before`, and those of the others that have this trait.
spec fn Parent.has_holders(
  self,
  before: Selection,
  after: Selection,
  others: [Int],
  each: T,
) -> Bool {
  every row: Int {
    after.has(row) == (before.has(row) or (others.has(row) and @scope.catalog.row_has(row, each)))
  }
}

// Whether each entry has the group's rows with a trait after `last`, and each trait that can be
// added has one.
spec fn Parent.are_candidates(self, by_trait: Map<T, Selection>) -> Bool {
  (every each, theirs in by_trait {
    is_after(each, @last) and @scope.catalog.is_narrowed(@rows, each, theirs)
  })
    and every each in @scope.traits {
      if @can_add(each) { by_trait.has(each) }
    }
}

// Whether these are parts for different traits, and each trait that can be added has one.
spec fn Parent.are_parts(self, parts: [Part<T>]) -> Bool {
  have_own_traits(parts)
    and (every part in parts { @is_part(part) })
    and every each in @scope.traits {
      if @can_add(each) {
        any part in parts { part.added == each }
      }
    }
}

// The way to a lower group is by that trait.
proof fn first_can_be_added<K: Key + Copy + Owned, T: Key + Ordered + Copy + Owned>(
  parent: Parent<K, T>,
  lower: [T],
  added: T,
) {
  spec items = parent.scope.catalog.items

  require parent.scope.is_wanted(lower)
  require is_within(parent.group, lower),
    is_first_further(parent.group, lower, added),
    is_after(added, parent.last)

  claim parent.can_add(added)

  catalog.having_is_matching(
    parent.scope.catalog, parent.rows, parent.group, parent.scope.ignored, added,
  )
  count_theory.implied_has_no_fewer(items, lower, parent.group + [added], parent.scope.ignored)
  prove every other in parent.scope.traits {
    if other < added and not parent.group.has(other) {
      not brings(items, parent.group, added, other, parent.scope.ignored)
    }
  }
}

// A trait that can be added is the first of those that pick out its rows.
proof fn firsts_are_parts<K: Key + Copy + Owned, T: Key + Ordered + Copy + Owned>(
  parent: Parent<K, T>,
  all: [Part<T>],
  firsts: [Part<T>],
) {
  spec items = parent.scope.catalog.items

  require parent.are_parts(all), are_firsts(all, firsts)

  claim parent.are_parts(firsts)

  prove every part in all {
    every kept in firsts {
      if kept.rows == part.rows {
        brings(items, parent.group, part.added, kept.added, parent.scope.ignored)
      }
    }
  }

  prove every kept in firsts { parent.is_part(kept) }
  prove every part in all {
    if parent.can_add(part.added) {
      any kept in firsts { kept.added == part.added }
    }
  }
}

spec fn are_firsts<T: Ordered + Owned>(all: [Part<T>], firsts: [Part<T>]) -> Bool {
  have_own_traits(firsts) and (every kept in firsts { all.has(kept) }) and every part in all {
    any kept in firsts { kept.rows == part.rows and not part.added < kept.added }
  }
}

proof fn parts_lead_down<K: Key + Copy + Owned, T: Key + Ordered + Copy + Owned>(
  parent: Parent<K, T>,
  unsorted: [Part<T>],
  parts: [Part<T>],
) {
  require parent.are_parts(unsorted)
  require are_ascending(parts), is_within(parts, unsorted), is_within(unsorted, parts)
  claim lead_down(parent.scope, parent.group, parent.last, parts)

  prove every lower: List<T> {
    every each in lower {
      if parent.scope.is_wanted(lower)
          and is_within(parent.group, lower)
          and is_first_further(parent.group, lower, each)
          and is_after(each, parent.last) {
        any part in parts { part.added == each }
      }
    }
  } by {
    first_can_be_added(parent, lower, each)
  }
}

// There's a group below this one just when a further trait leaves enough of its items, and then
// some trait can be added.
proof fn narrower_has_a_trait<K: Key + Copy + Owned, T: Key + Ordered + Copy + Owned>(
  parent: Parent<K, T>,
) {
  spec items = parent.scope.catalog.items

  require parent.scope.is_wanted(parent.group), parent.last is none

  claim every each in parent.scope.traits {
    if not parent.group.has(each)
        and parent.scope.catalog.count_having(parent.rows, each) >= parent.scope.minimum {
      parent.scope.has_lower(parent.group)
    }
  } by {
    catalog.having_is_matching(
      parent.scope.catalog, parent.rows, parent.group, parent.scope.ignored, each,
    )
    lower = parent.scope.traits.filter(
      other => implies(items, parent.group + [each], other, parent.scope.ignored)
    )
    implied_is_wanted(parent.scope, parent.group + [each], lower)
    prove lower.has(each) and is_within(parent.group, lower)
  }

  claim if parent.scope.has_lower(parent.group) {
    any each in parent.scope.traits { parent.can_add(each) }
  }

  prove every lower: List<T> {
    if parent.scope.is_wanted(lower) and is_within(parent.group, lower) and lower != parent.group {
      any each in parent.scope.traits { parent.can_add(each) }
    }
  } by {
    if step_between(parent.group, lower) is some(each) { first_can_be_added(parent, lower, each) }
  }
}

proof fn parts_show_narrower<K: Key + Copy + Owned, T: Key + Ordered + Copy + Owned>(
  parent: Parent<K, T>,
  parts: [Part<T>],
) {
  require parent.scope.is_wanted(parent.group), parent.last is none
  require parent.are_parts(parts)
  claim parent.scope.has_lower(parent.group) == (parts.size > 0)

  narrower_has_a_trait(parent)
  if parts.first() is some(part) {
    catalog.narrowed_is_counted(parent.scope.catalog, parent.rows, part.added, part.rows)
  }
}

// A trait that can be added is some row's, so reading all the items finds it.
proof fn all_items_give_candidates<K: Key + Copy + Owned, T: Key + Ordered + Copy + Owned>(
  parent: Parent<K, T>,
  listed: [Int],
  by_trait: Map<T, Selection>,
) {
  require parent.are_its_rows(listed), every each, _ in by_trait { is_after(each, parent.last) }
  require every each: T {
    every row: Int {
      lists(by_trait, each, row)
        == (listed.has(row)
          and parent.scope.catalog.row_has(row, each)
          and is_after(each, parent.last))
    }
  }

  claim parent.are_candidates(by_trait)

  prove every each in parent.scope.traits {
    if parent.can_add(each) { by_trait.has(each) }
  } by {
    prove any row in parent.rows.members() { parent.scope.catalog.row_has(row, each) }
  }
}

// A trait that has no entry is only the wide rows', and brings an earlier one along.
proof fn none_is_missed<K: Key + Copy + Owned, T: Key + Ordered + Copy + Owned>(
  parent: Parent<K, T>,
  split: WidthSplit<T>,
  by_trait: Map<T, Selection>,
) {
  require parent.is_split(split)
  require every each: T {
    every row in split.narrow {
      if parent.scope.catalog.row_has(row, each) and is_after(each, parent.last) {
        lists(by_trait, each, row)
      }
    }
  }

  require every row in split.wide { parent.has_early_traits(by_trait, row, split.first_shared) }

  claim every each in parent.scope.traits {
    if parent.can_add(each) { by_trait.has(each) }
  } by {
    prove any row in parent.rows.members() { parent.scope.catalog.row_has(row, each) }
    if not by_trait.has(each) {
      prove every row in split.narrow { not parent.scope.catalog.row_has(row, each) }
      prove any row in split.wide { parent.scope.catalog.row_has(row, each) }
      prove split.first_shared < each
      catalog.rows_show_brings(
        parent.scope.catalog, parent.rows, parent.group, parent.scope.ignored, each,
        split.first_shared,
      )
    }
  }
}

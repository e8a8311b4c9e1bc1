// Finds the parts of one of a scope's groups. A part is those of the group's items that have one
// more trait, and every group below is reached through one.
//
// There are three methods, which all find the parts that a search needs. `quickest_method` chooses
// one for each group.
// - The plain one, `parts_by_columns`, tries each trait's column on the group's rows. It suits a
//   group with many items, or a scope with few traits.
// - `parts_by_items` reads the group's items, and sees which traits they have. It suits a group
//   with few items in a scope with many traits, as when each product has a code of its own.
// - `parts_around_wide` does that without reading the very wide items through. It suits a catalog
//   with a few of those, such as bundles, or a product that comes in every color and size.

part parts_by_items, parts_around_wide, proofs/parts

import ./catalog { Catalog, few_traits }
import ./proofs/count_theory
import ./rules { brings, implies }
import ./scope { Scope, implied_is_wanted, is_first_further, step_between }
import ./selection { Selection }
import ./trait_sets { has, has_no_repeats, is_after, is_set, is_within }

// Those of a group's rows that have one more trait.
internal data Part<T: Owned> { added: T, rows: Selection }

// A group whose parts are wanted, for the traits that come after `last`.
type Parent<K: Key + Copy + Owned, T: Key + Ordered + Copy + Owned> {
  scope: read Scope<K, T>,
  group: [T],
  // The group's items.
  rows: read Selection,
  last: T?,
}
  claim is_set(@group) and @scope.catalog.selects(@rows, @group, @scope.ignored) and @rows.size > 0

type Method<T: Owned> = by_columns | by_items(List<Int>) | around_wide(WidthSplit<T>)

// What the methods cost, in the time that it takes to compare one block of rows with a column.
const cost_to_find_column = 8
const cost_to_visit_item = 100
const cost_to_read_trait = 8

// It's worth looking for parts with the same rows once a group has this many.
const many_parts = 100

// Returns the parts of a group that lead to the groups below it, for traits that come after `last`
// and in their order. `rows` has the group's items.
internal fn of<K: Key + Copy + Owned, T: Key + Ordered + Copy + Owned>(
  scope: Scope<K, T>,
  group: [T],
  rows: Selection,
  last: T?,
) -> List<Part<T>> {
  proved require is_set(group) and scope.catalog.selects(rows, group, scope.ignored)
  proved require rows.size > 0
  claim lead_down(scope, group, last, result)

  parent = Parent { scope, group, rows, last }
  later = scope.traits_after(last)
  var parts = match parent.quickest_method(later.size) {
    :by_columns => parent.parts_by_columns(later)
    :by_items(listed) => parent.parts_by_items(listed)
    :around_wide(split) => parent.parts_around_wide(split)
  }

  if parts.size > many_parts {
    spec all = parts
    parts = without_repeats(parts)
    proof firsts_are_parts(parent, all, parts)
  }

  spec unsorted = parts
  parts = in_order(parts)
  proof parts_lead_down(parent, unsorted, parts)
  parts
}

// Returns true if a group has any part, and so another of the scope's groups is below it.
internal fn has_any<K: Key + Copy + Owned, T: Key + Ordered + Copy + Owned>(
  scope: Scope<K, T>,
  group: [T],
) -> Bool {
  proved require scope.is_wanted(group)
  claim result == scope.has_lower(group)

  rows = scope.catalog.select(group, scope.ignored)
  proof catalog.rows_are_matches(scope.catalog, rows, group, scope.ignored)
  parent = Parent { scope, group, rows, last: none }
  proof narrower_has_a_trait(parent)

  // Before it reads all the items, it tries the first one's traits, which often settle it.
  parts = match parent.quickest_method(scope.traits.size) {
    :by_columns => return parent.any_narrows(scope.traits)
    :by_items(listed) => {
      if parent.first_item_narrows(listed) { return true }
      parent.parts_by_items(listed)
    }
    :around_wide(split) => {
      if parent.first_item_narrows(split.narrow) { return true }
      parent.parts_around_wide(split)
    }
  }

  proof parts_show_narrower(parent, parts)
  not parts.is_empty()
}

// Returns the method that should be quickest, if the plain one would try this many columns.
fn Parent.quickest_method(self, column_count: Size) -> Method<T> {
  claim if result is :by_items(listed) { @are_its_rows(listed) }
  claim if result is :around_wide(split) { @is_split(split) }

  columns_cost = i128(column_count) * (@rows.block_count() + cost_to_find_column)
  if columns_cost <= i128(@rows.size) * cost_to_visit_item { return :by_columns }

  too_many_traits = columns_cost / cost_to_read_trait
  listed = @rows.list(@rows.size)
  if @split_by_width(listed) is some(split) {
    if @total_width(split.narrow) < too_many_traits { return :around_wide(split) }
  } else if @total_width(listed) < too_many_traits {
    return :by_items(listed)
  }

  :by_columns
}

// Finds the parts by trying the column of each of the scope's traits after `last`.
fn Parent.parts_by_columns(self, later: [T]) -> List<Part<T>> {
  proved require is_set(later)
  proved require every each: T {
    later.has(each) == (@scope.traits.has(each) and is_after(each, @last))
  }

  claim @are_parts(result)

  var parts = List<Part<T>>()
  for at, each in later {
    invariant have_own_traits(parts)
    invariant every part in parts { @is_part(part) and later[..at].has(part.added) }

    invariant every done in later[..at] {
      if @can_add(done) {
        any part in parts { part.added == done }
      }
    }

    if has(@group, each) { continue }
    theirs = @scope.catalog.narrowed(@rows, each, @scope.minimum) else continue
    parts.push(Part { added: each, rows: theirs })
  }

  parts
}

// Returns true if one of these is a further trait that enough of the group's rows have.
fn Parent.any_narrows(self, traits: [T]) -> Bool {
  claim result == any each in traits {
    @scope.is_further(@group, none, each)
      and @scope.catalog.count_having(@rows, each) >= @scope.minimum
  }

  traits.any(each => {
    @scope.catalog.have_enough(@rows, each, @scope.minimum) and @scope.is_missing_from(@group, each)
  })
}

fn Parent.first_item_narrows(self, rows: [Int]) -> Bool {
  proved require @are_rows(rows)

  rows.first() is some(row) and @any_narrows(@traits_at(row))
}

// Keeps only the first trait of those that pick out the same rows, since the others bring it along.
// It's a shortcut for a few wide items, among which thousands of traits can do that.
fn without_repeats<T: Key + Ordered + Copy + Owned>(take parts: List<Part<T>>) -> List<Part<T>> {
  spec all = old parts

  proved require have_own_traits(parts)
  claim are_firsts(all, result)

  var firsts = Map<Selection, T>()
  for at, part in take parts {
    invariant every rows, added in firsts { all.has(Part { added, rows }) }
    invariant every done in all[..at] {
      firsts.get(done.rows) is some(first) and not done.added < first
    }

    edit first = firsts.get_or_insert(part.rows, part.added)
    if part.added < first { first = part.added }
  }

  firsts.map((rows, added) => Part { added, rows })
}

fn in_order<T: Ordered + Owned>(take parts: List<Part<T>>) -> List<Part<T>> {
  proved require have_own_traits(parts)
  claim are_ascending(result) and is_within(result, old parts) and is_within(old parts, result)

  parts.sort_with((a, b) => a.added < b.added)
  parts
}

fn Parent.traits_at(self, row: Int) -> [T] {
  proved require 0 <= row < @scope.catalog.items.size

  @scope.catalog.items.value_at(row)
}

fn Parent.total_width(self, rows: [Int]) -> i128 {
  proved require @are_rows(rows)

  var total: i128 = 0
  for at, row in rows {
    invariant 0 <= total <= at * (1 << 56)

    total += @traits_at(row).size
  }

  total
}

// Whether these are parts of the group for ascending traits after `last`, and each lower group has
// one for its first further trait, if that comes after `last`.
internal spec fn lead_down<K: Key + Copy + Owned, T: Key + Ordered + Copy + Owned>(
  scope: Scope<K, T>,
  group: [T],
  last: T?,
  parts: [Part<T>],
) -> Bool {
  are_ascending(parts)
    and (every part in parts {
      scope.is_further(group, last, part.added)
        and scope.catalog.selects(part.rows, group + [part.added], scope.ignored)
        and part.rows.size >= scope.minimum
    })
    and every lower: List<T> {
      every each in lower {
        if scope.is_wanted(lower)
            and is_within(group, lower)
            and is_first_further(group, lower, each)
            and is_after(each, last) {
          any part in parts { part.added == each }
        }
      }
    }
}

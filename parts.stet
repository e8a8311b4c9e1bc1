// Finds the parts of one of a scope's groups. A part is those of the group's items that have one
// more trait, and every group below is reached through one.

part proofs/parts

import ./catalog { Catalog, few_traits }
import ./proofs/count_theory
import ./rules { implies }
import ./scope { Scope, implied_is_wanted, is_first_further, step_between }
import ./selection { Selection }
import ./trait_sets { has, has_no_repeats, is_after, is_set, is_within }

// A group whose parts are wanted, for the traits that come after `last`.
type Parent<K: Key + Copy + Owned, T: Key + Ordered + Copy + Owned> {
  scope: read Scope<K, T>,
  group: [T],
  // The group's items.
  rows: read Selection,
  last: T?,
}
  claim is_set(@group) and @scope.catalog.selects(@rows, @group, @scope.ignored) and @rows.size > 0

// Those of a group's rows that have one more trait.
internal data Part<T: Owned> { added: T, rows: Selection }

// How to read a group's items. A very wide one can be in nearly every group, so those aren't read
// through. Of the traits that they alone have, none can be added after the first further one that
// they share, since it would bring that along.
data Reading<T: Owned> { narrow: List<Int>, wide: List<Int> = [], first_shared: T? = none }

// An item is very wide if it has this many times the traits of the group's narrowest.
const wide_factor = 8

// About how many blocks of rows can be compared with a column in the time that it takes to look a
// trait up, and to look at an item.
const trait_cost = 8
const item_cost = 100

// A few wide items can have thousands of traits that pick out the same rows. It's worth looking for
// those once a group has this many parts.
const many_parts = 100

// Whether these are parts of the group for ascending traits after `last`, and each lower group has
// one for its first further trait, if that comes after `last`.
internal spec fn lead_down<K: Key + Copy + Owned, T: Key + Ordered + Copy + Owned>(
  scope: Scope<K, T>,
  group: [T],
  last: T?,
  parts: [Part<T>],
) -> Bool {
  are_ascending(parts)
    and (every part in parts {
      scope.is_further(group, last, part.added)
        and scope.catalog.selects(part.rows, group + [part.added], scope.ignored)
        and part.rows.size >= scope.minimum
    })
    and every lower: List<T> {
      every each in lower {
        if scope.is_wanted(lower)
            and is_within(group, lower)
            and is_first_further(group, lower, each)
            and is_after(each, last) {
          any part in parts { part.added == each }
        }
      }
    }
}

// Returns the parts of a group that lead to the groups below it, for traits that come after `last`
// and in their order. `rows` has the group's items.
internal fn of<K: Key + Copy + Owned, T: Key + Ordered + Copy + Owned>(
  scope: Scope<K, T>,
  group: [T],
  rows: Selection,
  last: T?,
) -> List<Part<T>> {
  proved require is_set(group) and scope.catalog.selects(rows, group, scope.ignored)
  proved require rows.size > 0
  claim lead_down(scope, group, last, result)

  parent = Parent { scope, group, rows, last }
  later = scope.traits_after(last)
  var parts = if parent.reading(later.size) is some(reading) {
    parent.parts_by_items(reading)
  } else {
    parent.parts_by_columns(later)
  }

  if parts.size > many_parts {
    spec all = parts
    parts = without_repeats(parts)
    proof firsts_are_parts(parent, all, parts)
  }

  spec unsorted = parts
  parts = in_order(parts)
  proof parts_lead_down(parent, unsorted, parts)
  parts
}

// Returns true if a group has any part, and so another of the scope's groups is below it.
internal fn has_any<K: Key + Copy + Owned, T: Key + Ordered + Copy + Owned>(
  scope: Scope<K, T>,
  group: [T],
) -> Bool {
  proved require scope.is_wanted(group)
  claim result == scope.has_lower(group)

  rows = scope.catalog.select(group, scope.ignored)
  proof catalog.rows_are_matches(scope.catalog, rows, group, scope.ignored)
  parent = Parent { scope, group, rows, last: none }
  proof narrower_has_a_trait(parent)
  reading = parent.reading(scope.traits.size) else return parent.any_narrows(scope.traits)

  // If there's a trait that does it, the first item often has one.
  if reading.narrow.first() is some(row) and parent.any_narrows(parent.own(row)) { return true }
  parts = parent.parts_by_items(reading)
  proof parts_show_narrower(parent, parts)
  not parts.is_empty()
}

// Returns true if one of these is a further trait that enough of the group's rows have.
fn Parent.any_narrows(self, traits: [T]) -> Bool {
  claim result == any each in traits {
    @scope.is_further(@group, none, each)
      and @scope.catalog.count_having(@rows, each) >= @scope.minimum
  }

  traits.any(each => {
    @scope.catalog.have_enough(@rows, each, @scope.minimum) and @scope.can_extend(@group, each)
  })
}

fn in_order<T: Ordered + Owned>(take parts: List<Part<T>>) -> List<Part<T>> {
  proved require have_own_traits(parts)
  claim are_ascending(result) and is_within(result, old parts) and is_within(old parts, result)

  parts.sort_with((a, b) => a.added < b.added)
  parts
}

// Returns how to read a group's items, or none if it should be quicker to try this many columns.
fn Parent.reading(self, column_count: Size) -> Reading<T>? {
  claim if result is some(reading) { @is_reading(reading) }

  trying = i128(column_count) * (@rows.block_count() + trait_cost)
  if trying <= i128(@rows.size) * item_cost { return none }

  listed = @rows.list(@rows.size)
  reading = @setting_wide_aside(listed) else Reading<T> { narrow: listed }
  if @total_width(reading.narrow) < trying / trait_cost { reading } else { none }
}

// Returns a reading that sets the very wide items aside, if there are some and that would help.
fn Parent.setting_wide_aside(self, rows: [Int]) -> Reading<T>? {
  proved require has_no_repeats(rows) and @are_rows(rows)
  claim if result is some(reading) { @is_split(rows, reading) }

  narrowest = try rows.min_by(row => @own(row).size)
  most = (@own(narrowest).size + 1) * wide_factor
  var narrow = List<Int>(), wide = List<Int>()
  for at, row in rows {
    invariant has_no_repeats(narrow) and has_no_repeats(wide)
    invariant every other in wide { not narrow.has(other) }
    invariant every other: Int {
      rows[..at].has(other) == (narrow.has(other) or wide.has(other))
    }

    if @own(row).size > most { wide.push(row) } else { narrow.push(row) }
  }

  sample = @own(try wide.first())

  // Each trait that's read is then looked for in every wide item.
  if @total_width(narrow) > sample.size * trait_cost { return none }

  shorter = if sample.size < @scope.traits.size { sample[..] } else { @scope.traits[..] }
  first = try shorter.first_where(
    each => @scope.can_extend(@group, each) and wide.all(row => has(@own(row), each))
  )

  Reading { narrow, wide, first_shared: first }
}

fn Parent.own(self, row: Int) -> [T] {
  proved require 0 <= row < @scope.catalog.items.size

  @scope.catalog.items.value_at(row)
}

fn Parent.total_width(self, rows: [Int]) -> i128 {
  proved require @are_rows(rows)

  var total: i128 = 0
  for at, row in rows {
    invariant 0 <= total <= at * (1 << 56)

    total += @own(row).size
  }

  total
}

// Does the job of `parts` by trying each of the later traits.
fn Parent.parts_by_columns(self, later: [T]) -> List<Part<T>> {
  proved require is_set(later)
  proved require every each: T {
    later.has(each) == (@scope.traits.has(each) and is_after(each, @last))
  }

  claim @are_parts(result)

  var parts = List<Part<T>>()
  for at, each in later {
    invariant have_own_traits(parts)
    invariant every part in parts { @is_part(part) and later[..at].has(part.added) }

    invariant every done in later[..at] {
      if @can_add(done) {
        any part in parts { part.added == done }
      }
    }

    if has(@group, each) { continue }
    theirs = @scope.catalog.narrowed(@rows, each, @scope.minimum) else continue
    parts.push(Part { added: each, rows: theirs })
  }

  parts
}

// Does the job of `parts` by reading the items.
fn Parent.parts_by_items(self, reading: Reading<T>) -> List<Part<T>> {
  proved require @is_reading(reading)
  claim @are_parts(result)

  var by_trait = @rows_by_trait(reading.narrow)
  if reading.first_shared is some(first) { @note_early(edit by_trait, reading.wide, first) }
  proof none_is_missed(self, reading, by_trait)

  var parts = List<Part<T>>()
  spec entries = by_trait.entry_list()
  for at, (added, narrow) in take by_trait.into_list() {
    invariant have_own_traits(parts)
    invariant every part in parts {
      @is_part(part) and any i in 0..at { entries[i].key == part.added }
    }

    invariant every i in 0..at {
      if @can_add(entries[i].key) {
        any part in parts { part.added == entries[i].key }
      }
    }

    if not is_after(added, @last) { continue }
    part = Part { added, rows: @with_holders(narrow, reading.wide, added) }
    prove @scope.catalog.is_narrowed(@rows, part.added, part.rows)
    proof catalog.narrowed_is_counted(@scope.catalog, @rows, part.added, part.rows)
    if @may_lead_down(part) { parts.push(part) }
  }

  parts
}

// Makes an entry for each trait of these items up to `first`, but lists no row.
fn Parent.note_early(self, edit by_trait: Map<T, Selection>, rows: [Int], first: T) {
  proved require @are_rows(rows)
  claim has_same_rows(old by_trait, by_trait)
  claim every row in rows { @is_noted(by_trait, row, first) }

  for at, row in rows {
    invariant has_same_rows(old by_trait, by_trait)
    invariant every done in rows[..at] { @is_noted(by_trait, done, first) }

    spec before = by_trait
    own = @own(row)
    for i, each in own {
      invariant has_same_rows(before, by_trait) and every done in own[..i] { by_trait.has(done) }

      if first < each { break }
      _ = by_trait.get_or_insert(each, Selection.new())
    }
  }
}

// Adds those of the other rows that have this trait.
fn Parent.with_holders(self, take rows: Selection, others: [Int], each: T) -> Selection {
  proved require has_no_repeats(others) and @are_rows(others)
  proved require every row in others { not rows.has(row) }
  claim every row: Int {
    result.has(row)
      == ((old rows).has(row) or (others.has(row) and @scope.catalog.row_has(row, each)))
  }

  for at, other in others {
    invariant every row: Int {
      rows.has(row)
        == ((old rows).has(row) or (others[..at].has(row) and @scope.catalog.row_has(row, each)))
    }

    if has(@own(other), each) { rows.add(other) }
  }

  rows
}

// Returns false if a part can't lead to any group. Most parts of a small group have just one item,
// and if that's narrow, they're quickest to rule out while it's at hand.
fn Parent.may_lead_down(self, part: Part<T>) -> Bool {
  proved require every row: Int {
    @scope.catalog.row_has(row, part.added) or not part.rows.has(row)
  }

  claim if result {
    part.rows.size >= @scope.minimum
      and @scope.traits.has(part.added)
      and not @group.has(part.added)
  }

  claim if part.rows.size >= @scope.minimum
      and @scope.traits.has(part.added)
      and not @group.has(part.added) {
    result or any other in @scope.traits {
      other < part.added and not @group.has(other) and @scope.catalog.is_shared(part.rows, other)
    }
  }

  if part.rows.size < @scope.minimum { return false }
  if part.rows.size == 1 {
    only = part.rows.list(1)[0]
    if @own(only).size <= few_traits {
      proof one_row_shares_all(@scope.catalog, part.rows, only)
      return @first_further(only) == part.added
    }
  }

  @scope.can_extend(@group, part.added)
}

// Returns the first of the scope's traits that this row's item has and the group lacks.
fn Parent.first_further(self, row: Int) -> T? {
  proved require 0 <= row < @scope.catalog.items.size
  claim if result is some(first) {
    @scope.catalog.row_has(row, first) and @scope.is_further(@group, none, first)
  }

  claim every each: T {
    if @scope.catalog.row_has(row, each) and @scope.is_further(@group, none, each) {
      result is some(first) and not each < first
    }
  }

  @own(row).first_where(each => @scope.can_extend(@group, each))
}

// Returns which of these rows have each trait that comes after `last`.
fn Parent.rows_by_trait(self, rows: [Int]) -> Map<T, Selection> {
  proved require has_no_repeats(rows) and @are_rows(rows)
  claim every each, _ in result { is_after(each, @last) }
  claim every each: T {
    every row: Int {
      lists(result, each, row)
        == (rows.has(row) and @scope.catalog.row_has(row, each) and is_after(each, @last))
    }
  }

  var by_trait = Map<T, Selection>()
  for at, row in rows {
    invariant every each: T {
      every other: Int {
        lists(by_trait, each, other)
          == (rows[..at].has(other)
            and @scope.catalog.row_has(other, each)
            and is_after(each, @last))
      }
    }

    add_row(edit by_trait, row, @own(row), @last)
  }

  by_trait
}

// Adds a new row under each of its traits that comes after `last`.
fn add_row<T: Key + Ordered + Copy + Owned>(
  edit by_trait: Map<T, Selection>,
  row: Size,
  own: [T],
  last: T?,
) {
  proved require is_set(own) and every each in own { not lists(by_trait, each, row) }
  claim every each, _ in by_trait { (old by_trait).has(each) or is_after(each, last) }
  claim every each: T {
    every other: Int {
      lists(by_trait, each, other)
        == (lists(old by_trait, each, other)
          or (other == row and own.has(each) and is_after(each, last)))
    }
  }

  for at, added in reverse own {
    invariant every each, _ in by_trait { (old by_trait).has(each) or is_after(each, last) }
    invariant every each: T {
      every other: Int {
        lists(by_trait, each, other)
          == (lists(old by_trait, each, other)
            or (other == row and own[at..].has(each) and is_after(each, last)))
      }
    }

    if not is_after(added, last) { break }
    by_trait.get_or_insert(added, Selection.new()).add(row)
  }
}

// Keeps only the first trait of those that pick out the same rows.
fn without_repeats<T: Key + Ordered + Copy + Owned>(take parts: List<Part<T>>) -> List<Part<T>> {
  spec all = old parts

  proved require have_own_traits(parts)
  claim are_firsts(all, result)

  var firsts = Map<Selection, T>()
  for at, part in take parts {
    invariant every rows, added in firsts { all.has(Part { added, rows }) }
    invariant every done in all[..at] {
      firsts.get(done.rows) is some(first) and not done.added < first
    }

    edit first = firsts.get_or_insert(part.rows, part.added)
    if part.added < first { first = part.added }
  }

  firsts.map((rows, added) => Part { added, rows })
}

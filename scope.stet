// The groups that a search is after, and the ways down from one of them to the next. They're the
// natural groups with enough items, as they'd be if the items had no traits but the scope's.

part proofs/scope

import ./catalog { Catalog, few_traits }
import ./proofs/count_theory
import ./proofs/natural_theory { is_closed }
import ./rules { implies, match_count }
import ./selection { Selection }
import ./trait_sets { has, has_no_repeats, is_set, is_within }

internal type Scope<K: Key + Copy + Owned, T: Key + Ordered + Copy + Owned> {
  internal readonly catalog: read Catalog<K, T>,
  internal readonly traits: List<T>,
  // The same traits, to look one up.
  trait_set: Set<T>,
  // The key of an item that doesn't count.
  internal readonly ignored: K?,
  internal readonly minimum: Int,
}
  claim is_set(@traits) and @minimum >= 1
  claim every each: T { @trait_set.has(each) == @traits.has(each) }

// Those of a group's rows that have one more trait.
internal data Part<T: Owned> { added: T, rows: Selection }

// How to read a group's items. A very wide one can be in nearly every group, so those aren't read
// through. Of the traits that they alone have, none can be added after the first further one that
// they share, since it would bring that along.
data Reading<T: Owned> { narrow: List<Int>, wide: List<Int> = [], first_shared: T? = none }

// An item is very wide if it has this many times the traits of the group's narrowest.
const wide_factor = 8

// About how many blocks of rows can be compared with a column in the time that it takes to look a
// trait up, and to look at an item.
const trait_cost = 8
const item_cost = 100

// A few wide items can have thousands of traits that pick out the same rows. It's worth looking for
// those once a group has this many parts.
const many_parts = 100

internal spec fn Scope.is_wanted(self, group: [T]) -> Bool {
  is_closed(@catalog.items, @ignored, @traits, group)
    and match_count(@catalog.items, group, @ignored) >= @minimum
}

internal spec fn Scope.has_lower(self, group: [T]) -> Bool {
  opaque

  any lower: List<T> {
    @is_wanted(lower) and is_within(group, lower) and lower != group
  }
}

// Whether these are parts of the group for ascending traits after `last`, and each lower group has
// one for its first further trait, if that comes after `last`.
internal spec fn Scope.lead_down(self, group: [T], last: T?, parts: [Part<T>]) -> Bool {
  are_ascending(parts)
    and (every part in parts {
      @is_further(group, last, part.added)
        and @catalog.selects(part.rows, group + [part.added], @ignored)
        and part.rows.size >= @minimum
    })
    and every lower: List<T> {
      every each in lower {
        if @is_wanted(lower)
            and is_within(group, lower)
            and is_first_further(group, lower, each)
            and is_after(each, last) {
          any part in parts { part.added == each }
        }
      }
    }
}

// Whether this is the first of the lower group's traits that the upper one lacks.
internal spec fn is_first_further<T: Ordered>(upper: [T], lower: [T], each: T) -> Bool {
  lower.has(each)
    and not upper.has(each)
    and every other in lower { upper.has(other) or not other < each }
}

// Returns the scope of the groups within these traits that have at least `minimum` items.
internal fn Scope.new(
  catalog: Catalog<K, T>,
  traits: [T],
  ignored: K?,
  minimum: Int,
) -> Scope<K, T> {
  from catalog

  proved require is_set(traits) and minimum >= 1
  claim identical(result.catalog, catalog) and result.ignored == ignored
  claim result.minimum == minimum
  claim every group: List<T> {
    result.is_wanted(group)
      == (is_closed(catalog.items, ignored, traits, group)
        and match_count(catalog.items, group, ignored) >= minimum)
  }

  common = traits.filter(each => catalog.holder_count(each) >= minimum)
  proof rare_traits_are_idle(catalog.items, traits, common, ignored, minimum)
  Scope { catalog, trait_set: Set.of(common), traits: common, ignored, minimum }
}

// Returns true if this is one of the scope's traits, and the items in these rows all have it.
internal fn Scope.is_shared(self, rows: Selection, each: T) -> Bool {
  proved require @catalog.has_rows(rows)
  claim result == (@catalog.is_shared(rows, each) and @traits.has(each))

  @catalog.all_have(rows, each) and @trait_set.has(each)
}

// Returns true if another of the scope's groups is below this one.
internal fn Scope.has_narrower(self, group: [T]) -> Bool {
  proved require @is_wanted(group)
  claim result == @has_lower(group)

  rows = @catalog.select(group, @ignored)
  proof catalog.rows_are_matches(@catalog, rows, group, @ignored)
  proof narrower_has_a_trait(self, group, rows)
  reading = @reading(group, rows, @traits.size) else return @any_narrows(group, rows, @traits)

  // If there's a trait that does it, the first item often has one.
  if reading.narrow.first() is some(row) and @any_narrows(group, rows, @own(row)) { return true }
  parts = @parts_by_items(group, rows, none, reading)
  proof parts_show_narrower(self, group, rows, parts)
  not parts.is_empty()
}

// Returns true if one of these is a further trait that enough of the group's rows have.
fn Scope.any_narrows(self, group: [T], rows: Selection, traits: [T]) -> Bool {
  proved require is_set(group)
  claim result == any each in traits {
    @is_further(group, none, each) and @catalog.count_having(rows, each) >= @minimum
  }

  traits.any(each => {
    @catalog.have_enough(rows, each, @minimum) and not has(group, each) and @trait_set.has(each)
  })
}

// Returns the parts of a group that lead to the groups below it, for traits that come after `last`
// and in their order. `rows` has the group's items.
internal fn Scope.parts(self, group: [T], rows: Selection, last: T?) -> List<Part<T>> {
  proved require is_set(group) and @catalog.selects(rows, group, @ignored) and rows.size > 0
  claim @lead_down(group, last, result)

  later = @traits[@traits.partition_point(each => not is_after(each, last))..]
  var parts = if @reading(group, rows, later.size) is some(reading) {
    @parts_by_items(group, rows, last, reading)
  } else {
    @parts_by_columns(group, rows, last, later)
  }

  if parts.size > many_parts {
    spec all = parts
    parts = without_repeats(parts)
    proof firsts_are_parts(self, group, rows, last, all, parts)
  }

  spec unsorted = parts
  parts = in_order(parts)
  proof parts_lead_down(self, group, rows, last, unsorted, parts)
  parts
}

fn in_order<T: Ordered + Owned>(take parts: List<Part<T>>) -> List<Part<T>> {
  proved require have_own_traits(parts)
  claim are_ascending(result) and is_within(result, old parts) and is_within(old parts, result)

  parts.sort_with((a, b) => a.added < b.added)
  parts
}

// Returns how to read a group's items, or none if it should be quicker to try this many columns.
fn Scope.reading(self, group: [T], rows: Selection, column_count: Size) -> Reading<T>? {
  proved require is_set(group) and @catalog.has_rows(rows)
  claim if result is some(reading) { @is_reading(group, rows, reading) }

  trying = i128(column_count) * (rows.block_count() + trait_cost)
  if trying <= i128(rows.size) * item_cost { return none }

  listed = rows.list(rows.size)
  reading = @setting_wide_aside(group, listed) else Reading<T> { narrow: listed }
  if @total_width(reading.narrow) < trying / trait_cost { reading } else { none }
}

// Returns a reading that sets the very wide items aside, if there are some and that would help.
fn Scope.setting_wide_aside(self, group: [T], rows: [Int]) -> Reading<T>? {
  proved require is_set(group) and has_no_repeats(rows) and @are_rows(rows)
  claim if result is some(reading) { @is_split(group, rows, reading) }

  narrowest = try rows.min_by(row => @own(row).size)
  most = (@own(narrowest).size + 1) * wide_factor
  var narrow = List<Int>(), wide = List<Int>()
  for at, row in rows {
    invariant has_no_repeats(narrow) and has_no_repeats(wide)
    invariant every other in wide { not narrow.has(other) }
    invariant every other: Int {
      rows[..at].has(other) == (narrow.has(other) or wide.has(other))
    }

    if @own(row).size > most { wide.push(row) } else { narrow.push(row) }
  }

  sample = @own(try wide.first())

  // Each trait that's read is then looked for in every wide item.
  if @total_width(narrow) > sample.size * trait_cost { return none }

  shorter = if sample.size < @traits.size { sample[..] } else { @traits[..] }
  first = try shorter.first_where(
    each => not has(group, each) and @trait_set.has(each) and wide.all(row => has(@own(row), each))
  )

  Reading { narrow, wide, first_shared: first }
}

fn Scope.own(self, row: Int) -> [T] {
  proved require 0 <= row < @catalog.items.size

  @catalog.items.value_at(row)
}

fn Scope.total_width(self, rows: [Int]) -> i128 {
  proved require @are_rows(rows)

  var total: i128 = 0
  for at, row in rows {
    invariant 0 <= total <= at * (1 << 56)

    total += @own(row).size
  }

  total
}

// Does the job of `parts` by trying each of the later traits.
fn Scope.parts_by_columns(
  self,
  group: [T],
  rows: Selection,
  last: T?,
  later: [T],
) -> List<Part<T>> {
  proved require is_set(group) and is_set(later) and @catalog.has_rows(rows)
  proved require every each: T {
    later.has(each) == (@traits.has(each) and is_after(each, last))
  }

  claim @are_parts(group, rows, last, result)

  var parts = List<Part<T>>()
  for at, each in later {
    invariant have_own_traits(parts)
    invariant every part in parts {
      @is_part(group, rows, last, part) and later[..at].has(part.added)
    }

    invariant every done in later[..at] {
      if @can_add(group, rows, last, done) {
        any part in parts { part.added == done }
      }
    }

    if has(group, each) { continue }
    theirs = @catalog.narrowed(rows, each, @minimum) else continue
    parts.push(Part { added: each, rows: theirs })
  }

  parts
}

// Does the job of `parts` by reading the items.
fn Scope.parts_by_items(
  self,
  group: [T],
  rows: Selection,
  last: T?,
  reading: Reading<T>,
) -> List<Part<T>> {
  proved require is_set(group) and @is_reading(group, rows, reading)
  claim @are_parts(group, rows, last, result)

  var by_trait = @rows_by_trait(reading.narrow, last)
  if reading.first_shared is some(first) { @note_early(edit by_trait, reading.wide, first) }
  proof none_is_missed(self, group, rows, last, reading, by_trait)

  var parts = List<Part<T>>()
  spec entries = by_trait.entry_list()
  for at, (added, narrow) in take by_trait.into_list() {
    invariant have_own_traits(parts)
    invariant every part in parts {
      @is_part(group, rows, last, part) and any i in 0..at { entries[i].key == part.added }
    }

    invariant every i in 0..at {
      if @can_add(group, rows, last, entries[i].key) {
        any part in parts { part.added == entries[i].key }
      }
    }

    if not is_after(added, last) { continue }
    part = Part { added, rows: @with_holders(narrow, reading.wide, added) }
    prove @catalog.is_narrowed(rows, part.added, part.rows)
    proof catalog.narrowed_is_counted(@catalog, rows, part.added, part.rows)
    if @may_lead_down(group, part) { parts.push(part) }
  }

  parts
}

// Makes an entry for each trait of these items up to `first`, but lists no row.
fn Scope.note_early(self, edit by_trait: Map<T, Selection>, rows: [Int], first: T) {
  proved require @are_rows(rows)
  claim has_same_rows(old by_trait, by_trait)
  claim every row in rows { @is_noted(by_trait, row, first) }

  for at, row in rows {
    invariant has_same_rows(old by_trait, by_trait)
    invariant every done in rows[..at] { @is_noted(by_trait, done, first) }

    spec before = by_trait
    own = @own(row)
    for i, each in own {
      invariant has_same_rows(before, by_trait) and every done in own[..i] { by_trait.has(done) }

      if first < each { break }
      _ = by_trait.get_or_insert(each, Selection.new())
    }
  }
}

// Adds those of the other rows that have this trait.
fn Scope.with_holders(self, take rows: Selection, others: [Int], each: T) -> Selection {
  proved require has_no_repeats(others) and @are_rows(others)
  proved require every row in others { not rows.has(row) }
  claim every row: Int {
    result.has(row) == ((old rows).has(row) or (others.has(row) and @catalog.row_has(row, each)))
  }

  for at, other in others {
    invariant every row: Int {
      rows.has(row)
        == ((old rows).has(row) or (others[..at].has(row) and @catalog.row_has(row, each)))
    }

    if has(@own(other), each) { rows.add(other) }
  }

  rows
}

// Returns false if a part can't lead to any group. Most parts of a small group have just one item,
// and if that's narrow, they're quickest to rule out while it's at hand.
fn Scope.may_lead_down(self, group: [T], part: Part<T>) -> Bool {
  proved require is_set(group)
    and every row: Int { @catalog.row_has(row, part.added) or not part.rows.has(row) }

  claim if result {
    part.rows.size >= @minimum and @traits.has(part.added) and not group.has(part.added)
  }

  claim if part.rows.size >= @minimum and @traits.has(part.added) and not group.has(part.added) {
    result or any other in @traits {
      other < part.added and not group.has(other) and @catalog.is_shared(part.rows, other)
    }
  }

  if part.rows.size < @minimum { return false }
  if part.rows.size == 1 {
    only = part.rows.list(1)[0]
    if @own(only).size <= few_traits {
      proof one_row_shares_all(@catalog, part.rows, only)
      return @first_further(group, only) == part.added
    }
  }

  not has(group, part.added) and @trait_set.has(part.added)
}

// Returns the first of the scope's traits that this row's item has and the group lacks.
fn Scope.first_further(self, group: [T], row: Int) -> T? {
  proved require is_set(group) and 0 <= row < @catalog.items.size
  claim if result is some(first) {
    @catalog.row_has(row, first) and @is_further(group, none, first)
  }

  claim every each: T {
    if @catalog.row_has(row, each) and @is_further(group, none, each) {
      result is some(first) and not each < first
    }
  }

  @own(row).first_where(each => not has(group, each) and @trait_set.has(each))
}

// Returns which of these rows have each trait that comes after `last`.
fn Scope.rows_by_trait(self, rows: [Int], last: T?) -> Map<T, Selection> {
  proved require has_no_repeats(rows) and @are_rows(rows)
  claim every each, _ in result { is_after(each, last) }
  claim every each: T {
    every row: Int {
      lists(result, each, row)
        == (rows.has(row) and @catalog.row_has(row, each) and is_after(each, last))
    }
  }

  var by_trait = Map<T, Selection>()
  for at, row in rows {
    invariant every each: T {
      every other: Int {
        lists(by_trait, each, other)
          == (rows[..at].has(other) and @catalog.row_has(other, each) and is_after(each, last))
      }
    }

    add_row(edit by_trait, row, @own(row), last)
  }

  by_trait
}

// Adds a new row under each of its traits that comes after `last`.
fn add_row<T: Key + Ordered + Copy + Owned>(
  edit by_trait: Map<T, Selection>,
  row: Size,
  own: [T],
  last: T?,
) {
  proved require is_set(own) and every each in own { not lists(by_trait, each, row) }
  claim every each, _ in by_trait { (old by_trait).has(each) or is_after(each, last) }
  claim every each: T {
    every other: Int {
      lists(by_trait, each, other)
        == (lists(old by_trait, each, other)
          or (other == row and own.has(each) and is_after(each, last)))
    }
  }

  for at, added in reverse own {
    invariant every each, _ in by_trait { (old by_trait).has(each) or is_after(each, last) }
    invariant every each: T {
      every other: Int {
        lists(by_trait, each, other)
          == (lists(old by_trait, each, other)
            or (other == row and own[at..].has(each) and is_after(each, last)))
      }
    }

    if not is_after(added, last) { break }
    by_trait.get_or_insert(added, Selection.new()).add(row)
  }
}

// Keeps only the first trait of those that pick out the same rows.
fn without_repeats<T: Key + Ordered + Copy + Owned>(take parts: List<Part<T>>) -> List<Part<T>> {
  spec all = old parts

  proved require have_own_traits(parts)
  claim are_firsts(all, result)

  var firsts = Map<Selection, T>()
  for at, part in take parts {
    invariant every rows, added in firsts { all.has(Part { added, rows }) }
    invariant every done in all[..at] {
      firsts.get(done.rows) is some(first) and not done.added < first
    }

    edit first = firsts.get_or_insert(part.rows, part.added)
    if part.added < first { first = part.added }
  }

  firsts.map((rows, added) => Part { added, rows })
}

internal fn is_after<T: Ordered>(each: T, last: T?) -> Bool {
  if last is some(other) { other < each } else { true }
}

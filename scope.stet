// The groups that a search is after, and the ways down from one of them to the next. They're the
// natural groups with enough items, as they'd be if the items had no traits but the scope's.

part proofs/parting

import ./catalog { Catalog }
import ./proofs/counting
import ./proofs/theory { is_closed }
import ./rules { implies, match_count }
import ./selection { Selection }
import ./trait_sets { has, has_no_repeats, is_set, is_within }

internal type Scope<K: Key + Copy + Owned, T: Key + Ordered + Copy + Owned> {
  internal readonly catalog: read Catalog<K, T>,
  internal readonly traits: List<T>,
  // The same traits, to look one up.
  trait_set: Set<T>,
  // The key of an item that doesn't count.
  internal readonly ignored: K?,
  internal readonly minimum: Int,
}
  claim is_set(@traits) and @minimum >= 1
  claim every each: T { @trait_set.has(each) == @traits.has(each) }

// Those of a group's rows that have one more trait.
internal data Part<T: Owned> { added: T, rows: Selection }

// About how many blocks of rows can be compared with a column in the time that it takes to look a
// trait up, and to look at an item.
const trait_cost = 8
const item_cost = 100

internal spec fn Scope.is_wanted(self, group: [T]) -> Bool {
  is_closed(@catalog.items, @ignored, @traits, group)
    and match_count(@catalog.items, group, @ignored) >= @minimum
}

internal spec fn Scope.has_lower(self, group: [T]) -> Bool {
  opaque

  any lower: List<T> {
    @is_wanted(lower) and is_within(group, lower) and lower != group
  }
}

// Whether these are parts of the group for different traits after `last`, and each lower group has
// one for its first further trait, if that comes after `last`.
internal spec fn Scope.lead_down(self, group: [T], last: T?, parts: [Part<T>]) -> Bool {
  have_own_traits(parts)
    and (every part in parts {
      @is_further(group, last, part.added)
        and @catalog.selects(part.rows, group + [part.added], @ignored)
        and part.rows.size >= @minimum
    })
    and every lower: List<T> {
      every each in lower {
        if @is_wanted(lower)
            and is_within(group, lower)
            and is_first_further(group, lower, each)
            and is_after(each, last) {
          any part in parts { part.added == each }
        }
      }
    }
}

// Whether this is the first of the lower group's traits that the upper one lacks.
internal spec fn is_first_further<T: Ordered>(upper: [T], lower: [T], each: T) -> Bool {
  lower.has(each)
    and not upper.has(each)
    and every other in lower { upper.has(other) or not other < each }
}

// Returns the scope of the groups within these traits that have at least `minimum` items.
internal fn Scope.new(
  catalog: Catalog<K, T>,
  traits: [T],
  ignored: K?,
  minimum: Int,
) -> Scope<K, T> {
  from catalog

  proved require is_set(traits) and minimum >= 1
  claim identical(result.catalog, catalog) and result.ignored == ignored
  claim result.minimum == minimum
  claim every group: List<T> {
    result.is_wanted(group)
      == (is_closed(catalog.items, ignored, traits, group)
        and match_count(catalog.items, group, ignored) >= minimum)
  }

  common = traits.filter(each => catalog.holder_count(each) >= minimum)
  proof rare_traits_are_idle(catalog.items, traits, common, ignored, minimum)
  Scope { catalog, trait_set: Set.of(common), traits: common, ignored, minimum }
}

// Returns true if this is one of the scope's traits, and the items in these rows all have it.
internal fn Scope.is_shared(self, rows: Selection, each: T) -> Bool {
  proved require @catalog.has_rows(rows)
  claim result == (@catalog.is_shared(rows, each) and @traits.has(each))

  @catalog.all_have(rows, each) and @trait_set.has(each)
}

// Returns true if another of the scope's groups is below this one.
internal fn Scope.has_narrower(self, group: [T]) -> Bool {
  proved require @is_wanted(group)
  claim result == @has_lower(group)

  rows = @catalog.select(group, @ignored)
  proof catalog.rows_are_matches(@catalog, rows, group, @ignored)
  if @is_quicker_to_read(rows, @traits.size) {
    parts = @parts_by_items(group, rows, last: none)
    proof parts_show_narrower(self, group, rows, parts)
    return not parts.is_empty()
  }

  proof narrower_has_a_trait(self, group, rows)
  @traits.any(each => @catalog.have_enough(rows, each, @minimum) and not has(group, each))
}

// Returns the parts of a group that lead to the groups below it, each for a different trait that
// comes after `last`. `rows` has the group's items.
internal fn Scope.parts(self, group: [T], rows: Selection, last: T?) -> List<Part<T>> {
  proved require is_set(group) and @catalog.selects(rows, group, @ignored) and rows.size > 0
  claim @lead_down(group, last, result)

  proof catalog.rows_are_matches(@catalog, rows, group, @ignored)
  later = @traits[@traits.partition_point(each => not is_after(each, last))..]
  var parts = if @is_quicker_to_read(rows, later.size) {
    @parts_by_items(group, rows, last)
  } else {
    @parts_by_columns(group, rows, last, later)
  }

  // A few wide items have thousands of traits that pick out the same rows.
  if parts.size > rows.size * 4 {
    spec all = parts
    parts = without_repeats(parts)
    proof firsts_are_parts(self, group, rows, last, all, parts)
  }

  proof parts_lead_down(self, group, rows, last, parts)
  parts
}

// Returns true if reading these rows' items should be quicker than trying this many columns.
fn Scope.is_quicker_to_read(self, rows: Selection, column_count: Size) -> Bool {
  proved require @catalog.has_rows(rows)

  trying = i128(column_count) * (rows.block_count() + trait_cost)
  if trying <= i128(rows.size) * item_cost { return false }

  // `parts_by_items` doesn't read the widest.
  var total: i128 = 0, widest = 0
  for row in rows.list(rows.size) {
    width = @catalog.items.value_at(row).size
    total += width
    widest = max(widest, width)
  }

  total - widest < trying / trait_cost
}

// Does the job of `parts` by trying each of the later traits.
fn Scope.parts_by_columns(
  self,
  group: [T],
  rows: Selection,
  last: T?,
  later: [T],
) -> List<Part<T>> {
  proved require is_set(group) and is_set(later) and @catalog.has_rows(rows)
  proved require every each: T {
    later.has(each) == (@traits.has(each) and is_after(each, last))
  }

  claim @are_parts(group, rows, last, result)

  var parts = List<Part<T>>()
  for at, each in later {
    invariant have_own_traits(parts)
    invariant every part in parts {
      @is_part(group, rows, last, part) and later[..at].has(part.added)
    }

    invariant every done in later[..at] {
      if @can_add(group, rows, last, done) {
        any part in parts { part.added == done }
      }
    }

    if has(group, each) { continue }
    theirs = @catalog.narrowed(rows, each, @minimum) else continue
    parts.push(Part { added: each, rows: theirs })
  }

  parts
}

// Does the job of `parts` by reading the items.
//
// One very wide item can be in nearly every group, so the widest isn't read through. Of the traits
// that it alone has, only the first can lead anywhere, since the others would bring that along.
fn Scope.parts_by_items(self, group: [T], rows: Selection, last: T?) -> List<Part<T>> {
  proved require is_set(group) and @catalog.has_rows(rows)
  claim @are_parts(group, rows, last, result)

  listed = rows.list(rows.size)
  widest = listed.max_by(row => @catalog.items.value_at(row).size) else panic("there are rows")
  own = @catalog.items.value_at(widest)
  var by_trait = @rows_by_trait(listed.filter(row => row != widest), last)
  if @first_further(group, own) is some(each) and not by_trait.has(each) and is_after(each, last) {
    by_trait[each] = Selection.new()
  }

  prove every each in @traits {
    if @can_add(group, rows, last, each) { by_trait.has(each) }
  } by {
    if not by_trait.has(each) {
      prove every row: Int { not lists(by_trait, each, row) }
      only_first_can_be_added(self, group, rows, last, each, widest)
    }
  }

  var parts = List<Part<T>>()
  spec entries = by_trait.entry_list()
  for at, (each, others) in take by_trait.into_list() {
    invariant have_own_traits(parts)
    invariant every part in parts {
      @is_part(group, rows, last, part) and any i in 0..at { entries[i].key == part.added }
    }

    invariant every i in 0..at {
      if @can_add(group, rows, last, entries[i].key) {
        any part in parts { part.added == entries[i].key }
      }
    }

    var part = Part { added: each, rows: others }
    if has(own, each) { part.rows.add(widest) }
    prove @catalog.is_narrowed(rows, each, part.rows)
    proof catalog.narrowed_is_counted(@catalog, rows, each, part.rows)
    if @may_lead_down(group, part) { parts.push(part) }
  }

  parts
}

// Returns false if a part can't lead to any group. Most parts of a small group have just one item,
// and are quickest to rule out while that's at hand.
fn Scope.may_lead_down(self, group: [T], part: Part<T>) -> Bool {
  proved require is_set(group)
    and every row: Int { @catalog.row_has(row, part.added) or not part.rows.has(row) }

  claim if result {
    part.rows.size >= @minimum and @traits.has(part.added) and not group.has(part.added)
  }

  claim if part.rows.size >= @minimum and @traits.has(part.added) and not group.has(part.added) {
    result or any other in @traits {
      other < part.added and not group.has(other) and @catalog.is_shared(part.rows, other)
    }
  }

  if part.rows.size < @minimum { return false }
  if part.rows.size > 1 {
    return not has(group, part.added) and @trait_set.has(part.added)
  }

  @first_further(group, @catalog.items.value_at(part.rows.list(1)[0])) == part.added
}

// Returns the first of the scope's traits that this item has and the group lacks.
fn Scope.first_further(self, group: [T], own: [T]) -> T? {
  proved require is_set(group) and is_set(own)
  claim every each in own {
    if @traits.has(each) and not group.has(each) { result is some(first) and not each < first }
  }

  claim if result is some(first) {
    own.has(first) and @traits.has(first) and not group.has(first)
  }

  if own.size < @traits.size {
    own.first_where(each => not has(group, each) and @trait_set.has(each))
  } else {
    @traits.first_where(each => not has(group, each) and has(own, each))
  }
}

// Returns which of these rows have each trait that comes after `last`.
fn Scope.rows_by_trait(self, rows: [Int], last: T?) -> Map<T, Selection> {
  proved require has_no_repeats(rows) and every row in rows { 0 <= row < @catalog.items.size }
  claim every each, _ in result { is_after(each, last) }
  claim every each: T {
    every row: Int {
      lists(result, each, row)
        == (rows.has(row) and @catalog.row_has(row, each) and is_after(each, last))
    }
  }

  var by_trait = Map<T, Selection>()
  for at, row in rows {
    invariant every each, _ in by_trait { is_after(each, last) }
    invariant every each: T {
      every other: Int {
        lists(by_trait, each, other)
          == (rows[..at].has(other) and @catalog.row_has(other, each) and is_after(each, last))
      }
    }

    add_row(edit by_trait, row, @catalog.items.value_at(row), last)
  }

  by_trait
}

// Adds a new row under each of its traits that comes after `last`.
fn add_row<T: Key + Ordered + Copy + Owned>(
  edit by_trait: Map<T, Selection>,
  row: Size,
  own: [T],
  last: T?,
) {
  proved require is_set(own) and every each in own { not lists(by_trait, each, row) }
  claim every each, _ in by_trait { (old by_trait).has(each) or is_after(each, last) }
  claim every each: T {
    every other: Int {
      lists(by_trait, each, other)
        == (lists(old by_trait, each, other)
          or (other == row and own.has(each) and is_after(each, last)))
    }
  }

  for at, added in reverse own {
    invariant every each, _ in by_trait { (old by_trait).has(each) or is_after(each, last) }
    invariant every each: T {
      every other: Int {
        lists(by_trait, each, other)
          == (lists(old by_trait, each, other)
            or (other == row and own[at..].has(each) and is_after(each, last)))
      }
    }

    if not is_after(added, last) { break }
    by_trait.get_or_insert(added, Selection.new()).add(row)
  }
}

// Keeps only the first trait of those that pick out the same rows.
fn without_repeats<T: Key + Ordered + Copy + Owned>(take parts: List<Part<T>>) -> List<Part<T>> {
  spec all = old parts

  proved require have_own_traits(parts)
  claim are_firsts(all, result)

  var firsts = Map<Selection, T>()
  for at, part in take parts {
    invariant every rows, added in firsts { all.has(Part { added, rows }) }
    invariant every done in all[..at] {
      firsts.get(done.rows) is some(first) and not done.added < first
    }

    edit first = firsts.get_or_insert(part.rows, part.added)
    if part.added < first { first = part.added }
  }

  firsts.map((rows, added) => Part { added, rows })
}

internal fn is_after<T: Ordered>(each: T, last: T?) -> Bool {
  if last is some(other) { other < each } else { true }
}

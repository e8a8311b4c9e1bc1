// Finds a group's parts by reading its items. Where the scope has many traits, a small group's
// items have few of them, and trying every column would mostly find nothing.

part of parts

fn Parent.parts_by_items(self, listed: [Int]) -> List<Part<T>> {
  proved require @are_its_rows(listed)
  claim @are_parts(result)

  by_trait = @selections_by_trait(listed)
  proof all_items_give_candidates(self, listed, by_trait)
  @parts_among(by_trait)
}

// Returns a part for each of these traits that may lead to a group.
fn Parent.parts_among(self, take by_trait: Map<T, Selection>) -> List<Part<T>> {
  proved require @are_candidates(by_trait)
  claim @are_parts(result)

  var parts = List<Part<T>>()
  spec entries = by_trait.entry_list()
  for at, (added, rows) in take by_trait.into_list() {
    invariant have_own_traits(parts)
    invariant every part in parts {
      @is_part(part) and any i in 0..at { entries[i].key == part.added }
    }

    invariant every i in 0..at {
      if @can_add(entries[i].key) {
        any part in parts { part.added == entries[i].key }
      }
    }

    part = Part { added, rows }
    prove @scope.catalog.is_narrowed(@rows, part.added, part.rows)
    proof catalog.narrowed_is_counted(@scope.catalog, @rows, part.added, part.rows)
    if @may_lead_down(part) { parts.push(part) }
  }

  parts
}

// Returns false if a part can't lead to any group.
fn Parent.may_lead_down(self, part: Part<T>) -> Bool {
  proved require every row: Int {
    @scope.catalog.row_has(row, part.added) or not part.rows.has(row)
  }

  claim if result {
    part.rows.size >= @scope.minimum
      and @scope.traits.has(part.added)
      and not @group.has(part.added)
  }

  claim if part.rows.size >= @scope.minimum
      and @scope.traits.has(part.added)
      and not @group.has(part.added) {
    result or any other in @scope.traits {
      other < part.added and not @group.has(other) and @scope.catalog.is_shared(part.rows, other)
    }
  }

  if part.rows.size < @scope.minimum { return false }
  if @lone_narrow_row(part.rows) is some(row) { return @first_further(row) == part.added }
  @scope.is_missing_from(@group, part.added)
}

// Returns the only one of these rows, if there's just one and its item has few traits.
//
// It's for a shortcut at a minimum of 1, where most parts of a small group are like that. Only the
// item's first further trait can lead down, since the others bring it along. A descent would find
// that out, but it's quicker to tell while the item is at hand.
inline fn Parent.lone_narrow_row(self, rows: Selection) -> Int? {
  proved require @scope.catalog.has_rows(rows)
  claim if result is some(row) {
    0 <= row < @scope.catalog.items.size and every each: T {
      @scope.catalog.is_shared(rows, each) == @scope.catalog.row_has(row, each)
    }
  }

  if rows.size != 1 { return none }
  only = rows.list(1)[0]
  if @traits_at(only).size <= few_traits { only } else { none }
}

// Returns the first of the scope's traits that this row's item has and the group lacks.
fn Parent.first_further(self, row: Int) -> T? {
  proved require 0 <= row < @scope.catalog.items.size
  claim if result is some(first) {
    @scope.catalog.row_has(row, first) and @scope.is_further(@group, none, first)
  }

  claim every each: T {
    if @scope.catalog.row_has(row, each) and @scope.is_further(@group, none, each) {
      result is some(first) and not each < first
    }
  }

  @traits_at(row).first_where(each => @scope.is_missing_from(@group, each))
}

// Returns which of these rows have each trait that comes after `last`. They're selections, since a
// descent narrows them further. A lookup doesn't, and has `row_lists_by_trait` in neighbors.stet.
fn Parent.selections_by_trait(self, rows: [Int]) -> Map<T, Selection> {
  proved require has_no_repeats(rows) and @are_rows(rows)
  claim every each, _ in result { is_after(each, @last) }
  claim every each: T {
    every row: Int {
      lists(result, each, row)
        == (rows.has(row) and @scope.catalog.row_has(row, each) and is_after(each, @last))
    }
  }

  var by_trait = Map<T, Selection>()
  for at, row in rows {
    invariant every each: T {
      every other: Int {
        lists(by_trait, each, other)
          == (rows[..at].has(other)
            and @scope.catalog.row_has(other, each)
            and is_after(each, @last))
      }
    }

    add_row(edit by_trait, row, @traits_at(row), @last)
  }

  by_trait
}

// Adds a new row under each of its traits that comes after `last`.
fn add_row<T: Key + Ordered + Copy + Owned>(
  edit by_trait: Map<T, Selection>,
  row: Size,
  own: [T],
  last: T?,
) {
  proved require is_set(own) and every each in own { not lists(by_trait, each, row) }
  claim every each, _ in by_trait { (old by_trait).has(each) or is_after(each, last) }
  claim every each: T {
    every other: Int {
      lists(by_trait, each, other)
        == (lists(old by_trait, each, other)
          or (other == row and own.has(each) and is_after(each, last)))
    }
  }

  for at, added in reverse own {
    invariant every each, _ in by_trait { (old by_trait).has(each) or is_after(each, last) }
    invariant every each: T {
      every other: Int {
        lists(by_trait, each, other)
          == (lists(old by_trait, each, other)
            or (other == row and own[at..].has(each) and is_after(each, last)))
      }
    }

    if not is_after(added, last) { break }
    by_trait.get_or_insert(added, Selection.new()).add(row)
  }
}

// Finds a group's parts by reading its narrow items, and only searching its very wide ones. A very
// wide item can be in nearly every group, so it mustn't be read through for each.
//
// That needs a further trait that the wide items all have. Any later trait that they alone have
// would bring that one along, so it can't lead down, and needn't be found.

part of parts

// A group's rows, and the first further trait that the wide ones share.
data WidthSplit<T: Owned> { narrow: List<Int>, wide: List<Int>, first_shared: T }

// An item is very wide if it has this many times the traits of the one with the fewest.
const wide_factor = 8

// Each trait that's read is then looked for in every wide item. So this method only pays if the
// narrow items together have at most this many times the traits of a wide one.
const most_narrow_per_wide = 8

// Sets the group's very wide items apart, or returns none if this method doesn't suit it.
fn Parent.split_by_width(self, listed: [Int]) -> WidthSplit<T>? {
  proved require @are_its_rows(listed)
  claim if result is some(split) { @is_split(split) }

  shortest = try listed.min_by(row => @traits_at(row).size)
  most = (@traits_at(shortest).size + 1) * wide_factor
  var narrow = List<Int>(), wide = List<Int>()
  for at, row in listed {
    invariant has_no_repeats(narrow) and has_no_repeats(wide)
    invariant every other in wide { not narrow.has(other) }
    invariant every other: Int {
      listed[..at].has(other) == (narrow.has(other) or wide.has(other))
    }

    if @traits_at(row).size > most { wide.push(row) } else { narrow.push(row) }
  }

  sample = @traits_at(try wide.first())
  if @total_width(narrow) > sample.size * most_narrow_per_wide { return none }
  first_shared = try @first_shared_by(wide, sample)
  WidthSplit { narrow, wide, first_shared }
}

// Returns the first further trait that these items all have. `sample` has the traits of one.
fn Parent.first_shared_by(self, rows: [Int], sample: [T]) -> T? {
  proved require @are_rows(rows)
  claim if result is some(first) {
    @scope.is_further(@group, none, first)
      and every row in rows { @scope.catalog.row_has(row, first) }
  }

  shorter = if sample.size < @scope.traits.size { sample } else { @scope.traits[..] }
  shorter.first_where(each => @scope.is_missing_from(@group, each) and @all_items_have(rows, each))
}

fn Parent.all_items_have(self, rows: [Int], each: T) -> Bool {
  proved require @are_rows(rows)
  claim result == every row in rows { @scope.catalog.row_has(row, each) }

  rows.all(row => has(@traits_at(row), each))
}

fn Parent.parts_around_wide(self, split: WidthSplit<T>) -> List<Part<T>> {
  proved require @is_split(split)
  claim @are_parts(result)

  var by_trait = @selections_by_trait(split.narrow)
  @add_early_traits(edit by_trait, split.wide, split.first_shared)
  proof none_is_missed(self, split, by_trait)
  @add_to_each_trait(edit by_trait, split.wide)
  @parts_among(by_trait)
}

// Makes an entry for each trait of these items from after `last` up to `first`, but lists no row.
fn Parent.add_early_traits(self, edit by_trait: Map<T, Selection>, rows: [Int], first: T) {
  proved require @are_rows(rows)
  claim @has_same_rows(old by_trait, by_trait)
  claim every row in rows { @has_early_traits(by_trait, row, first) }

  for at, row in rows {
    invariant @has_same_rows(old by_trait, by_trait)
    invariant every done in rows[..at] { @has_early_traits(by_trait, done, first) }

    spec before = by_trait
    own = @traits_at(row)
    for i, each in own {
      invariant @has_same_rows(before, by_trait)
      invariant every done in own[..i] { by_trait.has(done) or not is_after(done, @last) }

      if first < each { break }
      if is_after(each, @last) { _ = by_trait.get_or_insert(each, Selection.new()) }
    }
  }
}

// Adds these new rows to the entries of the traits that they have.
fn Parent.add_to_each_trait(self, edit by_trait: Map<T, Selection>, rows: [Int]) {
  proved require has_no_repeats(rows) and @are_rows(rows)
  proved require every _, theirs in by_trait {
    every row in rows { not theirs.has(row) }
  }

  claim every each: T { by_trait.has(each) == (old by_trait).has(each) }
  claim every each, theirs in by_trait { @has_holders((old by_trait)[each], theirs, rows, each) }

  for each, edit theirs in by_trait { @add_holders(edit theirs, rows, each) }
}

// Adds those of the other rows that have this trait.
fn Parent.add_holders(self, edit rows: Selection, others: [Int], each: T) {
  proved require has_no_repeats(others) and @are_rows(others)
  proved require every row in others { not rows.has(row) }
  claim @has_holders(old rows, rows, others, each)

  for at, other in others {
    invariant @has_holders(old rows, rows, others[..at], each)

    if has(@traits_at(other), each) { rows.add(other) }
  }
}

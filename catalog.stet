// The items and their traits, with an index from each trait to the items that have it. It knows
// nothing of groups. Each item's traits are a set, as trait_sets makes them.

part proofs/catalog

import ./column { Column }
import ./partition { Partition }
import ./proofs/count_theory
import ./rules { are_renamed, brings, has_match, implies, is_group, match_count }
import ./selection { Selection }
import ./trait_sets {
  common, has, has_no_repeats, includes, is_common, is_renamed, is_set, is_within,
}

internal type Catalog<K: Key + Copy + Owned, T: Key + Ordered + Copy + Owned> {
  // An item's position in this map is called its row.
  internal readonly items: Map<K, List<T>>,
  // The rows of the items that have each trait. A trait that no item has is left out.
  holders: Map<T, Column>,
}
  claim every _, traits in @items { is_set(traits) }
  claim are_all_held(@holders)
  claim every each: T {
    every row: Int {
      lists(@holders, each, row) == (0 <= row < @items.size and @items.value_at(row).has(each))
    }
  }

// This many traits are so quick to try that it doesn't pay to look for a shorter way.
internal const few_traits = 32

// Whether the index says that the item in this row has this trait.
spec fn lists<T: Key + Owned>(holders: Map<T, Column>, each: T, row: Int) -> Bool {
  holders.get(each) is some(column) and column.rows.has(row)
}

// Whether the index has only traits that some item has.
spec fn are_all_held<T: Key + Owned>(holders: Map<T, Column>) -> Bool {
  every _, column in holders { column.rows.size > 0 }
}

// Whether there's an item in this row, and it has all these traits.
internal spec fn Catalog.matches(self, row: Int, traits: [T]) -> Bool {
  0 <= row < @items.size and is_within(traits, @items.value_at(row))
}

// Whether these are the rows of just the items that have all these traits.
internal spec fn Catalog.are_rows_with(self, rows: [Int], traits: [T]) -> Bool {
  every row: Int { rows.has(row) == @matches(row, traits) }
}

// Whether these are just the traits that the items in these rows all have.
internal spec fn Catalog.are_shared_by(self, rows: [Int], traits: [T]) -> Bool {
  is_set(traits) and (every row in rows { @matches(row, traits) }) and every each: T {
    traits.has(each) or any row in rows { not @items.value_at(row).has(each) }
  }
}

// Whether these are just the rows that have all these traits, other than the ignored item's.
internal spec fn Catalog.selects(self, rows: Selection, traits: [T], ignored: K?) -> Bool {
  every row: Int {
    rows.has(row) == (@matches(row, traits) and @items.key_at(row) != ignored)
  }
}

// Whether there's an item in this row, and it has this trait.
internal spec fn Catalog.row_has(self, row: Int, each: T) -> Bool {
  0 <= row < @items.size and @items.value_at(row).has(each)
}

// Whether there are some of these rows, and each has an item.
internal spec fn Catalog.has_rows(self, rows: Selection) -> Bool {
  rows.size > 0 and every row: Int { 0 <= row < @items.size or not rows.has(row) }
}

// Whether the items in these rows all have this trait.
internal spec fn Catalog.is_shared(self, rows: Selection, each: T) -> Bool {
  opaque

  every row: Int { @row_has(row, each) or not rows.has(row) }
}

// Whether `part` has just those of these rows that have this trait.
internal spec fn Catalog.is_narrowed(self, rows: Selection, each: T, part: Selection) -> Bool {
  every row: Int { part.has(row) == (rows.has(row) and @row_has(row, each)) }
}

// Those of these rows that have this trait.
internal spec fn Catalog.having(self, rows: [Int], each: T) -> [Int] {
  claim if is_set(rows) { is_set(result) }

  rows.filter(row => @row_has(row, each))
}

internal spec fn Catalog.count_having(self, rows: Selection, each: T) -> Int {
  rows.members().count(row => @row_has(row, each))
}

internal fn Catalog.new() -> Catalog<K, T> {
  claim result.items.size == 0

  Catalog { items: Map(), holders: Map() }
}

// Adds an item, or replaces its traits.
internal fn Catalog.put(edit self, key: K, traits: [T]) {
  proved require is_set(traits)
  claim @items.get(key) is some(own) and own == traits
  claim @items.size == old @items.size + Int(not (old @items).has(key))
  claim every other: K { other == key or @items.get(other) == (old @items).get(other) }

  if @items.position(key) is some(row) {
    remove_row(edit @holders, row, @items.value_at(row))
    add_row(edit @holders, row, traits)
  } else {
    add_row(edit @holders, @items.size, traits)
  }

  @items[key] = traits
}

// Removes an item, if it's there.
internal fn Catalog.remove(edit self, key: K) {
  claim not @items.has(key) and @items.size == old @items.size - Int((old @items).has(key))
  claim every other: K { other == key or @items.get(other) == (old @items).get(other) }

  row = @items.position(key) else return
  last = @items.size - 1
  remove_row(edit @holders, row, @items.value_at(row))

  // The last item is about to move into the gap.
  if row != last {
    remove_row(edit @holders, last, @items.value_at(last))
    add_row(edit @holders, row, @items.value_at(last))
  }

  @items.swap_remove(key)
}

// Gives every item that has the old trait the new one in its place.
internal fn Catalog.rename(edit self, old_name: T, new_name: T) {
  claim @items.size == old @items.size and are_renamed(old @items, @items, old_name, new_name)

  spec before = @items
  rows = @rows_with([old_name])
  for at, row in rows {
    invariant @items.size == before.size
      and every key: K { @items.position(key) == before.position(key) }
    invariant every _, traits in @items { is_set(traits) }
    invariant are_all_held(@holders)
    invariant every each: T {
      every other: Int {
        lists(@holders, each, other)
          == (0 <= other < @items.size and @items.value_at(other).has(each))
      }
    }

    invariant every other in 0..before.size {
      if rows[..at].has(other) {
        is_renamed(before.value_at(other), @items.value_at(other), old_name, new_name)
      } else {
        @items.value_at(other) == before.value_at(other)
      }
    }

    remove_row(edit @holders, row, [old_name])
    add_row(edit @holders, row, [new_name])
    @items.value_at(row) = trait_sets.renamed(@items.value_at(row), old_name, new_name)
  }
}

fn add_row<T: Key + Copy + Owned>(edit holders: Map<T, Column>, row: Size, traits: [T]) {
  claim if are_all_held(old holders) { are_all_held(holders) }
  claim every other: T {
    every other_row: Int {
      lists(holders, other, other_row)
        == (lists(old holders, other, other_row) or (other_row == row and traits.has(other)))
    }
  }

  for at, each in traits {
    invariant if are_all_held(old holders) { are_all_held(holders) }
    invariant every other: T {
      every other_row: Int {
        lists(holders, other, other_row)
          == (lists(old holders, other, other_row)
            or (other_row == row and traits[..at].has(other)))
      }
    }

    holders.get_or_insert(each, Column.new()).add(row)
  }
}

fn remove_row<T: Key + Ordered + Owned>(edit holders: Map<T, Column>, row: Size, traits: [T]) {
  proved require is_set(traits) and every each in traits { lists(holders, each, row) }
  claim if are_all_held(old holders) { are_all_held(holders) }
  claim every other: T {
    every other_row: Int {
      lists(holders, other, other_row)
        == (lists(old holders, other, other_row) and not (other_row == row and traits.has(other)))
    }
  }

  for at, each in traits {
    invariant every other: T {
      every other_row: Int {
        lists(holders, other, other_row)
          == (lists(old holders, other, other_row)
            and not (other_row == row and traits[..at].has(other)))
      }
    }

    prove lists(holders, each, row)
    holders[each].remove(row)
    if holders[each].rows.is_empty() { holders.swap_remove(each) }
  }
}

// Returns every trait that some item has.
internal fn Catalog.traits(self) -> List<T> {
  claim is_set(result) and every _, own in @items { is_within(own, result) }

  trait_sets.of(@holders.keys())
}

// Returns the keys of the items in these rows, in ascending order.
internal fn Catalog.keys_at<K: Key + Ordered + Copy + Owned, T: Key + Ordered + Copy + Owned>(
  self,
  rows: [Int],
) -> List<K> {
  proved require has_no_repeats(rows) and every row in rows { 0 <= row < @items.size }
  claim every key: K {
    result.has(key) == (@items.position(key) is some(row) and rows.has(row))
  }

  claim is_set(result) and result.size == rows.size

  var keys: List<K> = rows.map(row => @items.key_at(row))
  keys.sort()
  keys
}

// Returns the traits that the items in these rows all have.
internal fn Catalog.shared_by(self, rows: [Int]) -> List<T> {
  require not rows.is_empty()
  proved require every row in rows { 0 <= row < @items.size }
  claim @are_shared_by(rows, result)

  shortest = rows.min_by(row => @items.value_at(row).size) else panic("there are rows")
  var traits = copy @items.value_at(shortest)
  for row in rows {
    item = @items.value_at(row)
    if not includes(item, traits) { traits = common(traits, item) }
  }

  traits
}

// Returns how many items have this trait.
internal fn Catalog.holder_count(self, each: T) -> Size {
  claim result == match_count(@items, [each], none)

  column = @holders.get(each) else {
    proof count_theory.rows_give_count(@items, [each], none, [])
    return 0
  }

  proof count_theory.rows_give_count(@items, [each], none, column.rows.keys())
  column.rows.size
}

// Returns the rows of the items that have all these traits, which may be in any order and may
// repeat. The item with the key `ignored` doesn't count.
internal fn Catalog.select(self, traits: [T], ignored: K?) -> Selection {
  claim @selects(result, traits, ignored)

  skipped = @row_of(ignored)
  rarest =
    traits.min_by(each => @holder_count(each)) else return Selection.below(@items.size, skipped)

  var rows = Selection.of(@holders.get(rarest) else return Selection.new(), @items.size, skipped)
  for at, each in traits {
    invariant every row: Int {
      rows.has(row) == (@matches(row, traits[..at]) and @row_has(row, rarest) and row != skipped)
    }

    if each != rarest {
      rows = rows.within(@holders.get(each) else return Selection.new())
    }
  }

  rows
}

// Returns what `select` finds as a list, in no particular order. It's for a caller that will read
// each of the items, and won't narrow the rows any further.
internal fn Catalog.rows_with(self, traits: [T]) -> List<Int> {
  claim @are_rows_with(result, traits) and has_no_repeats(result)

  rows = @select(traits, ignored: none)
  rows.list(rows.size)
}

// Returns true if `select` would find any row. Use it when that's all you need, since it stops at
// the first, and copies no rows. A lookup asks this of each possible neighbor, and among ranges it
// would take nearly twice as long by `select`.
internal fn Catalog.has_match(self, traits: [T]) -> Bool {
  claim result == any row in 0..@items.size { @matches(row, traits) }

  var columns = List<read Set<Int>>()
  for at, each in traits {
    invariant columns.size == at
    invariant every i in 0..at {
      every row: Int { columns[i].has(row) == lists(@holders, traits[i], row) }
    }

    column = @holders.get(each) else return false
    columns.push(column.rows)
  }

  rarest = columns.min_by(rows => rows.size) else return @items.size > 0
  rarest.any(row => columns.all(rows => rows.has(row)))
}

// Returns true if at least `minimum` of the rows have this trait.
internal fn Catalog.have_enough(self, rows: Selection, each: T, minimum: Int) -> Bool {
  proved require minimum >= 1
  claim result == (@count_having(rows, each) >= minimum)

  @holders.get(each) is some(column) and rows.has_enough_in(column, minimum)
}

// Returns those of the rows that have this trait, or none if they're fewer than `minimum`.
internal fn Catalog.narrowed(self, rows: Selection, each: T, minimum: Int) -> Selection? {
  proved require minimum >= 1
  claim if result is some(part) {
    @is_narrowed(rows, each, part) and part.size >= minimum
  } else {
    @count_having(rows, each) < minimum
  }

  column = try @holders.get(each)
  if not rows.has_enough_in(column, minimum) { return none }
  part = rows.within(column)
  proof narrowed_is_counted(self, rows, each, part)
  part
}

// Returns true if the items in these rows all have this trait.
internal fn Catalog.all_have(self, rows: Selection, each: T) -> Bool {
  proved require @has_rows(rows)
  claim result == @is_shared(rows, each)

  prove rows.has(rows.members()[0])
  @holders.get(each) is some(column) and rows.is_within(column)
}

// Returns a short list in which to look for those of `traits` that these rows share. That's either
// `traits` or a shorter list of an item's, since one very wide item can be in nearly every group.
internal fn Catalog.traits_to_try(self, rows: Selection, traits: [T]) -> [T] {
  proved require @has_rows(rows) and is_set(traits)
  claim is_set(result) and every each in traits { result.has(each) or not @is_shared(rows, each) }

  var best = traits
  if best.size <= few_traits { return best }

  // It looks no longer than it would take to read what it has.
  for at, row in rows.list(best.size / 4) {
    invariant is_set(best) and every each in traits { best.has(each) or not @is_shared(rows, each) }

    if at > best.size / 4 { break }
    if @items.value_at(row).size < best.size { best = @items.value_at(row) }
  }

  best
}

// Returns true if the items in these rows share no traits but these.
internal fn Catalog.share_only(self, rows: Selection, traits: [T]) -> Bool {
  proved require @has_rows(rows) and is_set(traits)
  claim result == every each: T { traits.has(each) or not @is_shared(rows, each) }

  first = @items.value_at(rows.list(1)[0])
  @traits_to_try(rows, first).all(each => has(traits, each) or not @all_have(rows, each))
}

// Returns true if at least `minimum` items have all these traits, and those items share no others.
// The item with the key `ignored` doesn't count.
internal fn Catalog.forms_group(self, traits: [T], ignored: K, minimum: Size) -> Bool {
  proved require is_set(traits)
  claim result == is_group(@items, minimum, traits, ignored)

  rows = @select(traits, ignored)
  proof rows_are_matches(self, rows, traits, ignored)
  rows.size >= max(minimum, 1) and @share_only(rows, traits)
}

// Returns each distinct part of these traits that an item has, in no particular order. The item
// with the key `ignored` doesn't count.
internal fn Catalog.overlaps(self, traits: [T], ignored: K? = none) -> List<List<T>> {
  proved require is_set(traits)
  claim every overlap in result {
    any key, own in @items { key != ignored and is_common(overlap, traits, own) }
  }

  claim every key, own in @items {
    key == ignored or any overlap in result { is_common(overlap, traits, own) }
  }

  classes = @classes_by(traits)
  classes.representatives(@row_of(ignored)).map(row => common(traits, @items.value_at(row)))
}

// Sorts the rows by which of these traits they have. Many items have the same overlap, and this
// lets it be worked out only once.
fn Catalog.classes_by(self, traits: [T]) -> Partition {
  claim result.class_of.size == @items.size and @are_alike(result.class_of, traits)

  var classes = Partition.new(@items.size)
  for at, each in traits {
    // Rows stay together only while they agree on every trait so far.
    invariant classes.class_of.size == @items.size and @are_alike(classes.class_of, traits[..at])

    if @holders.get(each) is some(column) { classes.split(column.rows) }
  }

  classes
}

// Whether the items of each class have the same ones of these traits.
internal spec fn Catalog.are_alike(self, class_of: [Size], traits: [T]) -> Bool {
  class_of.size == @items.size and every a in 0..@items.size {
    every b in 0..@items.size {
      if class_of[a] == class_of[b] {
        every each in traits { @items.value_at(a).has(each) == @items.value_at(b).has(each) }
      }
    }
  }
}

fn Catalog.row_of(self, key: K?) -> Int? {
  claim every row in 0..@items.size { (row == result) == (@items.key_at(row) == key) }

  @items.position(try key)
}

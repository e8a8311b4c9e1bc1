// The items and their traits, with an index from each trait to the items that have it. It knows
// nothing of groups. Every list of traits here is a set, as trait_sets makes them.

import ./partition { Partition }
import ./trait_sets { common, includes }

pub type Catalog<K: Key + Copy + Owned, T: Key + Ordered + Copy + Owned> {
  // An item's position in this map is called its row.
  pub readonly items: Map<K, List<T>>,
  // The rows of the items that have each trait. A trait that no item has is left out.
  holders: Map<T, Set<Int>>,
}

pub fn Catalog.new() -> Catalog<K, T> { Catalog { items: Map(), holders: Map() } }

// Adds an item, or replaces its traits.
pub fn Catalog.put(edit self, key: K, traits: [T]) {
  @remove(key)
  add_row(edit @holders, @items.size, traits)
  @items[key] = traits
}

// Removes an item, if it's there.
pub fn Catalog.remove(edit self, key: K) {
  row = @items.position(key) else return
  last = @items.size - 1
  remove_row(edit @holders, row, @items.value_at(row))

  // The last item is about to move into the gap.
  if row != last {
    remove_row(edit @holders, last, @items.value_at(last))
    add_row(edit @holders, row, @items.value_at(last))
  }

  @items.swap_remove(key)
}

fn add_row<T: Key + Copy + Owned>(edit holders: Map<T, Set<Int>>, row: Int, traits: [T]) {
  for each in traits { holders.get_or_insert(each, Set()).add(row) }
}

fn remove_row<T: Key + Owned>(edit holders: Map<T, Set<Int>>, row: Int, traits: [T]) {
  for each in traits {
    holders[each].swap_remove(row)
    if holders[each].is_empty() { holders.swap_remove(each) }
  }
}

// Returns the rows of the items that have all these traits, in no particular order.
pub fn Catalog.rows_with(self, traits: [T]) -> List<Int> {
  @candidates(traits).filter(row => includes(@items.value_at(row), traits))
}

// Returns the rows that a search for these traits has to try, which are those of the rarest one.
fn Catalog.candidates(self, traits: [T]) -> List<Int> {
  rarest = traits.min_by(each => @holders.get(each)?.size else 0)
    else return List.filled_by(@items.size, row => row)

  rows = @holders.get(rarest) else return []
  rows.keys()
}

// Returns the traits that the items in these rows all have.
pub fn Catalog.shared_by(self, rows: [Int]) -> List<T> {
  require not rows.is_empty()

  var traits = copy @items.value_at(rows[0])
  for row in rows {
    item = @items.value_at(row)
    if not includes(item, traits) { traits = common(traits, item) }
  }

  traits
}

// Returns true if some items have all these traits, and those items share no others. The item with
// the key `ignored` doesn't count.
pub fn Catalog.forms_group(self, traits: [T], ignored: K) -> Bool {
  ignored_row = @items.position(ignored)
  var so_far: List<T>? = none
  for row in @candidates(traits) {
    item = @items.value_at(row)
    if row == ignored_row or not includes(item, traits) { continue }
    shared_traits = common(so_far else item, item)
    if includes(traits, shared_traits) { return true }
    so_far = shared_traits
  }

  false
}

// Returns each distinct part of these traits that an item has, in no particular order. The item
// with the key `ignored` doesn't count.
pub fn Catalog.overlaps(self, traits: [T], ignored: K? = none) -> List<List<T>> {
  // Many items have the same overlap. The index finds out which, so that it's only worked out once.
  var classes = Partition.new(@items.size)
  for each in traits {
    if @holders.get(each) is some(rows) { classes.split(rows) }
  }

  ignored_row = if ignored is some(key) { @items.position(key) } else { none }
  classes.representatives(ignored_row).map(row => common(traits, @items.value_at(row)))
}

// The items and their traits, with an index from each trait to the items that have it. It knows
// nothing of groups. Every list of traits here is a set, as trait_sets makes them.

import ./trait_sets { includes }

pub type Catalog<K: Key + Copy + Owned, T: Key + Ordered + Copy + Owned> {
  // An item's position in this map is called its row.
  pub readonly items: Map<K, List<T>>,
  // The rows of the items that have each trait. A trait that no item has is left out.
  holders: Map<T, Set<Int>>,
}

pub fn Catalog.new() -> Catalog<K, T> { Catalog { items: Map(), holders: Map() } }

// Adds an item, or replaces its traits.
pub fn Catalog.put(edit self, key: K, traits: [T]) {
  @remove(key)
  add_row(edit @holders, @items.size, traits)
  @items[key] = traits
}

// Removes an item, if it's there.
pub fn Catalog.remove(edit self, key: K) {
  row = @items.position(key) else return
  last = @items.size - 1
  remove_row(edit @holders, row, @items.value_at(row))

  // The last item is about to move into the gap.
  if row != last {
    remove_row(edit @holders, last, @items.value_at(last))
    add_row(edit @holders, row, @items.value_at(last))
  }

  @items.swap_remove(key)
}

fn add_row<T: Key + Copy + Owned>(edit holders: Map<T, Set<Int>>, row: Int, traits: [T]) {
  for each in traits { holders.get_or_insert(each, Set()).add(row) }
}

fn remove_row<T: Key + Owned>(edit holders: Map<T, Set<Int>>, row: Int, traits: [T]) {
  for each in traits {
    holders[each].swap_remove(row)
    if holders[each].is_empty() { holders.swap_remove(each) }
  }
}

// Returns the rows of the items that have all these traits, in no particular order.
pub fn Catalog.rows_with(self, traits: [T]) -> List<Int> {
  @candidates(traits).filter(row => includes(@items.value_at(row), traits))
}

// Returns the rows that a search for these traits has to try, which are those of the rarest one.
fn Catalog.candidates(self, traits: [T]) -> List<Int> {
  rarest = traits.min_by(each => @holders.get(each)?.size else 0)
    else return List.filled_by(@items.size, row => row)

  rows = @holders.get(rarest) else return []
  rows.keys()
}

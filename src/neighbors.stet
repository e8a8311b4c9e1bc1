// Finds the groups just above and below a group. The links between groups aren't stored, since one
// edit can change a great many of them, and a lookup only needs those of one group.

import ./catalog { Catalog }
import ./trait_sets { general_first, includes, is_set }

// Returns the nearest broader groups, from general to specific.
//
// Each of them is what this group has in common with one item outside it, so they're the largest of
// those overlaps.
pub fn broader<K: Key + Copy + Owned, T: Key + Ordered + Copy + Owned>(
  catalog: Catalog<K, T>,
  group: [T],
) -> List<List<T>> {
  proved require is_set(group)

  overlaps = general_first(catalog.overlaps(group))
  var nearest = List<List<T>>()
  for overlap in reverse overlaps {
    invariant every kept in nearest { is_set(kept) }

    prove is_set(overlap)
    if overlap != group and not nearest.any(larger => includes(larger, overlap)) {
      nearest.push(overlap)
    }
  }

  general_first(nearest)
}

// Returns the nearest groups that are narrower than the one whose items are in these rows, from
// general to specific.
//
// Each of them is the part of this group that has one more trait. Such a part is nearest unless one
// of its other traits picks out a larger part.
pub fn narrower<K: Key + Copy + Owned, T: Key + Ordered + Copy + Owned>(
  catalog: Catalog<K, T>,
  rows: [Int],
) -> List<List<T>> {
  parts = rows_by_trait(catalog, rows)
  var nearest = List<List<T>>()
  for part in Set.of(parts.values()) {
    if part.size == rows.size { continue }
    traits = catalog.shared_by(part)
    if traits.all(each => parts[each].size == rows.size or parts[each] == part) {
      nearest.push(traits)
    }
  }

  general_first(nearest)
}

// Returns which of these rows have each trait, in the same order.
fn rows_by_trait<K: Key + Copy + Owned, T: Key + Ordered + Copy + Owned>(
  catalog: Catalog<K, T>,
  rows: [Int],
) -> Map<T, List<Int>> {
  var parts = Map<T, List<Int>>()
  for row in rows {
    for each in catalog.items.value_at(row) { parts.get_or_insert(each, []).push(row) }
  }

  parts
}

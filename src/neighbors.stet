// Finds the groups just above and below a group. The links between groups aren't stored, since one
// edit can change a great many of them, and a lookup only needs those of one group.

import ./catalog { Catalog }
import ./neighbor_theory { is_largest }
import ./rules { is_group, is_just_above }
import ./trait_sets { general_first, includes, is_set, is_within }

// Returns the nearest broader groups, from general to specific.
//
// Each of them is what this group has in common with one item outside it, so they're the largest of
// those overlaps.
pub fn broader<K: Key + Copy + Owned, T: Key + Ordered + Copy + Owned>(
  catalog: Catalog<K, T>,
  group: [T],
) -> List<List<T>> {
  proved require is_group(catalog.items, group, none)
  claim every upper: List<T> {
    result.has(upper) == is_just_above(catalog.items, upper, group)
  }

  overlaps = general_first(catalog.overlaps(group))
  proof neighbor_theory.largest_are_nearest(catalog.items, group, overlaps)
  largest(overlaps, group)
}

// Returns the overlaps, other than the whole group, that aren't within another. They have to be in
// order of size.
fn largest<T: Ordered + Copy + Owned>(overlaps: [List<T>], group: [T]) -> List<List<T>> {
  proved require every overlap in overlaps { is_set(overlap) }
  proved require every j in 0..overlaps.size {
    every i in 0..j { overlaps[i].size <= overlaps[j].size }
  }

  claim every overlap: List<T> {
    result.has(overlap) == (overlaps.has(overlap) and is_largest(overlaps, group, overlap))
  }

  var nearest = List<List<T>>()
  for at, overlap in reverse overlaps {
    invariant every kept in nearest {
      is_set(kept) and overlaps.has(kept) and is_largest(overlaps, group, kept)
    }

    invariant every i in at..overlaps.size {
      overlaps[i] == group or any kept in nearest { is_within(overlaps[i], kept) }
    }

    prove every i in 0..at {
      if is_within(overlap, overlaps[i]) { overlaps[i] == overlap }
    } by {
      trait_sets.part_is_smaller(overlap, overlaps[i])
    }

    if overlap != group and not nearest.any(larger => includes(larger, overlap)) {
      nearest.push(overlap)
    }
  }

  general_first(nearest)
}

// Returns the nearest groups that are narrower than the one whose items are in these rows, from
// general to specific.
//
// Each of them is the part of this group that has one more trait. Such a part is nearest unless one
// of its other traits picks out a larger part.
pub fn narrower<K: Key + Copy + Owned, T: Key + Ordered + Copy + Owned>(
  catalog: Catalog<K, T>,
  rows: [Int],
) -> List<List<T>> {
  parts = rows_by_trait(catalog, rows)
  var nearest = List<List<T>>()
  for part in Set.of(parts.values()) {
    if part.size == rows.size { continue }
    traits = catalog.shared_by(part)
    if traits.all(each => parts[each].size == rows.size or parts[each] == part) {
      nearest.push(traits)
    }
  }

  general_first(nearest)
}

// Returns which of these rows have each trait, in the same order.
fn rows_by_trait<K: Key + Copy + Owned, T: Key + Ordered + Copy + Owned>(
  catalog: Catalog<K, T>,
  rows: [Int],
) -> Map<T, List<Int>> {
  var parts = Map<T, List<Int>>()
  for row in rows {
    for each in catalog.items.value_at(row) { parts.get_or_insert(each, []).push(row) }
  }

  parts
}

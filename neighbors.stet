// Finds the groups just above and below a group. The links between groups aren't stored, since one
// edit can change a great many of them, and a lookup only needs those of one group.

import ./catalog { Catalog }
import ./proofs/neighbor_theory { are_parts, having, is_largest }
import ./rules { is_group, is_just_above }
import ./trait_sets { general_first, has_no_repeats, includes, is_general_first, is_set, is_within }

// Returns the nearest broader groups, from general to specific.
//
// Each of them is what this group has in common with one item outside it, so they're the largest of
// those overlaps.
internal fn broader<K: Key + Copy + Owned, T: Key + Ordered + Copy + Owned>(
  catalog: Catalog<K, T>,
  group: [T],
) -> List<List<T>> {
  proved require is_group(catalog.items, group, none)
  claim every upper: List<T> {
    result.has(upper) == is_just_above(catalog.items, upper, group)
  }

  claim is_general_first(result)

  overlaps = general_first(catalog.overlaps(group))
  proof neighbor_theory.largest_are_nearest(catalog.items, group, overlaps)
  largest(overlaps, group)
}

// Returns the overlaps, other than the whole group, that aren't within another. They have to be in
// order of size.
fn largest<T: Ordered + Copy + Owned>(overlaps: [List<T>], group: [T]) -> List<List<T>> {
  proved require every overlap in overlaps { is_set(overlap) }
  proved require every j in 0..overlaps.size {
    every i in 0..j { overlaps[i].size <= overlaps[j].size }
  }

  claim every overlap: List<T> {
    result.has(overlap) == (overlaps.has(overlap) and is_largest(overlaps, group, overlap))
  }

  claim is_general_first(result)

  var nearest = List<List<T>>()
  for at, overlap in reverse overlaps {
    invariant has_no_repeats(nearest)
    invariant every kept in nearest {
      is_set(kept) and overlaps.has(kept) and is_largest(overlaps, group, kept)
    }

    invariant every i in at..overlaps.size {
      overlaps[i] == group or any kept in nearest { is_within(overlaps[i], kept) }
    }

    prove every i in 0..at {
      if is_within(overlap, overlaps[i]) { overlaps[i] == overlap }
    } by {
      trait_sets.part_is_smaller(overlap, overlaps[i])
    }

    if overlap != group and not nearest.any(larger => includes(larger, overlap)) {
      nearest.push(overlap)
    }
  }

  general_first(nearest)
}

// Returns the nearest narrower groups, from general to specific. `rows` has this group's items.
//
// Each of them is the part of this group that has one more trait. Such a part is nearest unless one
// of its other traits picks out a wider part.
internal fn narrower<K: Key + Copy + Owned, T: Key + Ordered + Copy + Owned>(
  catalog: Catalog<K, T>,
  group: [T],
  rows: [Int],
) -> List<List<T>> {
  spec items = catalog.items

  proved require is_group(items, group, none) and catalog.are_rows_with(rows, group)
  claim every lower: List<T> { result.has(lower) == is_just_above(items, group, lower) }
  claim is_general_first(result)

  parts = rows_by_trait(catalog, group, rows)
  distinct = Set.of(parts.values()).into_list()
  var nearest = List<List<T>>()
  for at, part in distinct {
    invariant has_no_repeats(nearest)
    invariant every lower in nearest {
      distinct[..at].has(neighbor_theory.rows_of(catalog, rows, lower))
    }

    invariant every lower in nearest { is_just_above(items, group, lower) }
    invariant every picked, its_rows in parts {
      if distinct[..at].has(its_rows) {
        every lower: List<T> {
          if lower.has(picked) and is_just_above(items, group, lower) { nearest.has(lower) }
        }
      }
    }

    traits = catalog.shared_by(part)
    is_nearest = traits.all(each => not parts.has(each) or parts[each] == part)
    proof neighbor_theory.part_is_judged(catalog, group, rows, parts, part, traits, is_nearest)
    prove neighbor_theory.rows_of(catalog, rows, traits) == part by {
      neighbor_theory.part_has_its_rows(catalog, group, rows, parts, part, traits)
    }

    prove not distinct[..at].has(part)
    if is_nearest { nearest.push(traits) }
  }

  prove every lower: List<T> {
    if is_just_above(items, group, lower) { nearest.has(lower) }
  } by {
    if lower.first_where(each => not group.has(each)) is some(picked) {
      prove any row in rows { items.value_at(row).has(picked) }
      prove parts.get(picked) is some(its_rows) and distinct.has(its_rows)
    } else {
      trait_sets.same_traits(group, lower)
    }
  }

  general_first(nearest)
}

// Returns which of a group's rows have each of their further traits, in the same order.
fn rows_by_trait<K: Key + Copy + Owned, T: Key + Ordered + Copy + Owned>(
  catalog: Catalog<K, T>,
  group: [T],
  rows: [Int],
) -> Map<T, List<Int>> {
  proved require every row in rows { 0 <= row < catalog.items.size }
  claim are_parts(catalog, group, rows, result)

  var parts = Map<T, List<Int>>()
  for at, row in rows {
    invariant every _, part in parts { part.size > 0 }
    invariant every each: T {
      (parts.get(each) else []) == having(catalog.items, rows[..at], each)
    }

    traits = catalog.items.value_at(row)
    for i, each in traits {
      invariant every _, part in parts { part.size > 0 }
      invariant every other: T {
        (parts.get(other) else [])
          == having(catalog.items, rows[..at], other)
            + if traits[..i].has(other) { [row] } else { [] }
      }

      parts.get_or_insert(each, []).push(row)
    }
  }

  spec all = parts
  for at, each in group {
    invariant every other: T {
      parts.get(other) == if group[..at].has(other) { none } else { all.get(other) }
    }

    parts.swap_remove(each)
  }

  parts
}

// Finds the groups just above and below a group. The links between groups aren't stored, since one
// edit can change a great many of them, and a lookup only needs those of one group.

import ./catalog { Catalog }
import ./parts
import ./proofs/minimum_theory
import ./proofs/neighbor_theory { are_row_lists, is_largest }
import ./rules { are_neighbors, is_group, is_just_above, is_natural_group, match_count }
import ./scope { Scope }
import ./trait_sets { general_first, has_no_repeats, includes, is_general_first, is_set, is_within }

// Returns the nearest of the collection's groups above a natural group that has `size` items, from
// general to specific. `stored` has all the collection's groups.
internal fn broader<K: Key + Copy + Owned, T: Key + Ordered + Copy + Owned>(
  catalog: Catalog<K, T>,
  stored: Set<List<T>>,
  group: [T],
  size: Size,
  minimum: Size,
) -> List<List<T>> {
  spec items = catalog.items

  proved require is_natural_group(items, group, none) and size == match_count(items, group, none)
  proved require every each: List<T> { stored.has(each) == is_group(items, minimum, each, none) }
  claim every upper: List<T> {
    result.has(upper)
      == (is_group(items, minimum, upper, none) and are_neighbors(items, minimum, upper, group))
  }

  claim is_general_first(result)

  if size < minimum { return broader_among_stored(catalog, stored, group, minimum) }

  prove every upper: List<T> {
    is_just_above(items, upper, group)
      == (is_group(items, minimum, upper, none) and are_neighbors(items, minimum, upper, group))
  } by {
    minimum_theory.neighbors_are_natural(items, minimum, upper, group)
  }

  broader_by_overlaps(catalog, group)
}

// Does the job of `broader` for a group with enough items, above which none is too small.
//
// Each of the nearest is what this group has in common with one item outside it, so they're the
// largest of those overlaps.
fn broader_by_overlaps<K: Key + Copy + Owned, T: Key + Ordered + Copy + Owned>(
  catalog: Catalog<K, T>,
  group: [T],
) -> List<List<T>> {
  proved require is_natural_group(catalog.items, group, none)
  claim every upper: List<T> {
    result.has(upper) == is_just_above(catalog.items, upper, group)
  }

  claim is_general_first(result)

  overlaps = general_first(catalog.overlaps(group).filter(overlap => overlap != group))
  proof neighbor_theory.largest_are_nearest(catalog.items, group, overlaps)
  general_first(largest(overlaps))
}

// Does the job of `broader` for a group that's too small. Any number of other small groups may lie
// above it, so this takes a pass over the stored groups, and keeps the lowest of those above it.
fn broader_among_stored<K: Key + Copy + Owned, T: Key + Ordered + Copy + Owned>(
  catalog: Catalog<K, T>,
  stored: Set<List<T>>,
  group: [T],
  minimum: Size,
) -> List<List<T>> {
  spec items = catalog.items

  proved require is_natural_group(items, group, none) and match_count(items, group, none) < minimum
  proved require every each: List<T> { stored.has(each) == is_group(items, minimum, each, none) }
  claim every upper: List<T> {
    result.has(upper)
      == (is_group(items, minimum, upper, none) and are_neighbors(items, minimum, upper, group))
  }

  claim is_general_first(result)

  scope = Scope.new(catalog, group, ignored: none, minimum: minimum)
  proof minimum_theory.lowest_are_neighbors(scope, group)
  var nearest = List<List<T>>()
  for upper in stored {
    invariant has_no_repeats(nearest)
    invariant every each: List<T> {
      nearest.has(each)
        == (scope.is_wanted(each) and not scope.has_lower(each) and not _rest.has(each))
    }

    if includes(group, upper) and not parts.has_any(scope, upper) { nearest.push(upper) }
  }

  general_first(nearest)
}

// Returns the nearest narrower groups that have at least `minimum` items, from general to specific.
// `rows` has this group's items.
//
// Each of them is the part of this group that has one more trait. Such a part is nearest unless
// it's within a bigger one.
internal fn narrower<K: Key + Copy + Owned, T: Key + Ordered + Copy + Owned>(
  catalog: Catalog<K, T>,
  group: [T],
  rows: [Int],
  minimum: Size,
) -> List<List<T>> {
  proved require is_natural_group(catalog.items, group, none) and catalog.are_rows_with(rows, group)
  claim every lower: List<T> {
    result.has(lower)
      == (is_group(catalog.items, minimum, lower, none)
        and are_neighbors(catalog.items, minimum, group, lower))
  }

  claim is_general_first(result)

  // With the rows in order, each part is a set, just as a list of traits is.
  ascending = trait_sets.of(rows)
  by_trait = row_lists_by_trait(catalog, group, ascending)
  spec parts = by_trait.values()
  prove every part in parts {
    any _, its_rows in by_trait { its_rows == part }
  }

  biggest = largest_from(by_trait.values(), minimum)
  prove every part in biggest {
    part.size > 0 and every row in part { 0 <= row < catalog.items.size }
  }

  nearest = biggest.map(part => catalog.shared_by(part))
  proof neighbor_theory.biggest_are_nearest(
    catalog, group, ascending, by_trait, parts, minimum, biggest, nearest,
  )
  proof minimum_theory.nearest_are_neighbors(catalog.items, minimum, group)
  general_first(nearest)
}

// Returns the parts that have at least `minimum` rows and aren't within another, each once.
fn largest_from(take parts: List<List<Int>>, minimum: Size) -> List<List<Int>> {
  spec all = old parts

  proved require every part in parts { is_set(part) }
  claim every part: List<Int> {
    result.has(part) == (all.has(part) and is_largest(all, part) and part.size >= minimum)
  }

  claim has_no_repeats(result) and every part in result { all.has(part) }

  parts.retain(part => part.size >= minimum)
  big = general_first(parts)
  proof neighbor_theory.largest_are_big(all, big, minimum)
  largest(big)
}

// Returns the sets that aren't within another, each once. They have to be in order of size.
fn largest<T: Key + Ordered + Copy + Owned>(sets: [List<T>]) -> List<List<T>> {
  proved require every set in sets { is_set(set) }
  proved require every j in 0..sets.size {
    every i in 0..j { sets[i].size <= sets[j].size }
  }

  claim every set: List<T> { result.has(set) == (sets.has(set) and is_largest(sets, set)) }
  claim has_no_repeats(result)

  // There may be too many to compare in pairs, so those that are kept go in an index.
  var kept = Catalog<Int, T>.new()
  for at, set in reverse sets {
    invariant every key, own in kept.items { at <= key < sets.size and own == sets[key] }
    invariant every _, own in kept.items { is_largest(sets, own) }
    invariant every a, one in kept.items {
      every b, other in kept.items { a == b or one != other }
    }

    invariant every i in at..sets.size {
      any j in at..sets.size { kept.items.has(j) and is_within(sets[i], sets[j]) }
    }

    prove every i in 0..at {
      if is_within(set, sets[i]) { sets[i] == set }
    } by {
      trait_sets.part_is_smaller(set, sets[i])
    }

    if kept.has_match(set) { continue }
    prove every _, own in kept.items { not is_within(set, own) }
    prove every i in at + 1..sets.size { not is_within(set, sets[i]) }
    prove is_largest(sets, set)
    kept.put(at, set)
    prove kept.items.has(at) and is_within(sets[at], sets[at])
  }

  prove every _, own in kept.items { sets.has(own) and kept.items.values().has(own) }
  prove every set in sets {
    if is_largest(sets, set) { kept.items.values().has(set) }
  }

  kept.items.values()
}

// Returns which of a group's rows have each of their further traits, in the same order.
//
// `selections_by_trait`, in parts_by_items.stet, finds much the same for a descent, which narrows
// the rows further. Here they're only compared and read, which takes lists. Making selections and
// then listing them would add up to a tenth to a broad lookup.
fn row_lists_by_trait<K: Key + Copy + Owned, T: Key + Ordered + Copy + Owned>(
  catalog: Catalog<K, T>,
  group: [T],
  rows: [Int],
) -> Map<T, List<Int>> {
  proved require every row in rows { 0 <= row < catalog.items.size }
  claim are_row_lists(catalog, group, rows, result)

  var parts = Map<T, List<Int>>()
  for at, row in rows {
    invariant every _, part in parts { part.size > 0 }
    invariant every each: T {
      (parts.get(each) else []) == catalog.having(rows[..at], each)
    }

    traits = catalog.items.value_at(row)
    for i, each in traits {
      invariant every _, part in parts { part.size > 0 }
      invariant every other: T {
        (parts.get(other) else [])
          == catalog.having(rows[..at], other) + if traits[..i].has(other) { [row] } else { [] }
      }

      parts.get_or_insert(each, []).push(row)
    }
  }

  spec all = parts
  for at, each in group {
    invariant every other: T {
      parts.get(other) == if group[..at].has(other) { none } else { all.get(other) }
    }

    parts.swap_remove(each)
  }

  parts
}

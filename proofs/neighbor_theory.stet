// The facts about neighboring groups that the proofs rest on. Nothing here is compiled.

import ../catalog { Catalog }
import ../rules { implies, is_group, is_just_above }
import ./theory { is_overlap }
import ../trait_sets { is_common, is_set, is_within, same_traits }

// Whether no other one of these sets has all of `set`.
pub spec fn is_largest<T: Ordered>(sets: [List<T>], set: [T]) -> Bool {
  every other in sets {
    if is_within(set, other) { other == set }
  }
}

// Whether every item of the group that has the trait `picked` has `other` too.
pub spec fn brings<K: Key, T: Ordered>(
  items: Map<K, List<T>>,
  group: [T],
  picked: T,
  other: T,
) -> Bool {
  every _, own in items {
    if is_within(group, own) and own.has(picked) { own.has(other) }
  }
}

// Whether some of the group's items have the further trait `picked`, and `traits` is all they
// share.
pub spec fn is_part<K: Key, T: Ordered>(
  items: Map<K, List<T>>,
  group: [T],
  picked: T,
  traits: [T],
) -> Bool {
  not group.has(picked)
    and is_set(traits)
    and (any _, own in items { is_within(group, own) and own.has(picked) })
    and every other: T { traits.has(other) == brings(items, group, picked, other) }
}

// Whether each further trait among these picks out no more of the group than `picked` does.
pub spec fn is_widest<K: Key, T: Ordered>(
  items: Map<K, List<T>>,
  group: [T],
  picked: T,
  traits: [T],
) -> Bool {
  every other in traits { group.has(other) or brings(items, group, other, picked) }
}

spec fn row_has<K: Key, T: Ordered>(items: Map<K, List<T>>, row: Int, each: T) -> Bool {
  0 <= row < items.size and items.value_at(row).has(each)
}

// Which of these rows have this trait.
pub spec fn having<K: Key, T: Ordered>(items: Map<K, List<T>>, rows: [Int], each: T) -> [Int] {
  rows.filter(row => row_has(items, row, each))
}

// Whether `parts` has, for each further trait of a group's items, the rows of those that have it.
pub spec fn are_parts<K: Key + Copy + Owned, T: Key + Ordered + Copy + Owned>(
  catalog: Catalog<K, T>,
  group: [T],
  rows: [Int],
  parts: Map<T, List<Int>>,
) -> Bool {
  (every each, part in parts {
    not group.has(each) and part.size > 0 and part == having(catalog.items, rows, each)
  })
    and every row in rows {
      0 <= row < catalog.items.size
        and every each in catalog.items.value_at(row) { group.has(each) or parts.has(each) }
    }
}

// The nearest broader groups are the largest overlaps, other than the whole group.
pub proof fn largest_are_nearest<K: Key, T: Ordered>(
  items: Map<K, List<T>>,
  group: [T],
  overlaps: [List<T>],
) {
  require is_group(items, group, none)
  require every overlap in overlaps { overlap != group and is_overlap(items, none, group, overlap) }
  require every _, own in items {
    is_within(group, own) or any overlap in overlaps { is_common(overlap, group, own) }
  }

  claim every upper: List<T> {
    is_just_above(items, upper, group) == (overlaps.has(upper) and is_largest(overlaps, upper))
  }

  prove every overlap in overlaps {
    is_group(items, overlap, none) and is_within(overlap, group)
  } by {
    overlap_is_group(items, group, overlap)
  }

  prove every upper: List<T> {
    if is_group(items, upper, none) and is_within(upper, group) and upper != group {
      any overlap in overlaps { is_within(upper, overlap) }
    }
  } by {
    if group.first_where(each => not upper.has(each)) is some(missing) {
      prove not implies(items, upper, missing, none)
    } else {
      same_traits(upper, group)
    }
  }

  prove every upper in overlaps {
    if is_largest(overlaps, upper) { is_just_above(items, upper, group) }
  } by {
    prove every between: List<T> {
      if is_group(items, between, none)
          and is_within(upper, between)
          and is_within(between, group)
          and between != group {
        between == upper
      }
    } by {
      prove is_within(between, upper)
      same_traits(between, upper)
    }
  }
}

proof fn overlap_is_group<K: Key, T: Ordered>(items: Map<K, List<T>>, group: [T], overlap: [T]) {
  require is_group(items, group, none), is_overlap(items, none, group, overlap)
  claim is_group(items, overlap, none)
}

// A part of a group is a narrower group.
proof fn part_is_group<K: Key, T: Ordered>(
  items: Map<K, List<T>>,
  group: [T],
  picked: T,
  traits: [T],
) {
  require is_part(items, group, picked, traits)
  claim is_group(items, traits, none) and is_within(group, traits) and traits.has(picked)
}

// A narrower group has all that any of its traits brings.
proof fn has_all_brought<K: Key, T: Ordered>(
  items: Map<K, List<T>>,
  group: [T],
  picked: T,
  lower: [T],
) {
  require is_group(items, lower, none), is_within(group, lower), lower.has(picked)
  claim every other: T {
    if brings(items, group, picked, other) { lower.has(other) }
  }
}

// A nearest narrower group is the part that any of its further traits picks out.
pub proof fn nearest_is_part<K: Key, T: Ordered + Copy>(
  items: Map<K, List<T>>,
  group: [T],
  picked: T,
  lower: [T],
) {
  require is_just_above(items, group, lower), lower.has(picked), not group.has(picked)
  claim is_part(items, group, picked, lower)

  has_all_brought(items, group, picked, lower)
  traits = lower.filter(other => brings(items, group, picked, other))
  prove is_set(traits) and is_within(traits, lower)
  part_is_group(items, group, picked, traits)
}

// A part is a nearest narrower group exactly when none of its traits picks out a wider one.
pub proof fn widest_is_nearest<K: Key, T: Ordered + Copy>(
  items: Map<K, List<T>>,
  group: [T],
  picked: T,
  traits: [T],
) {
  require is_group(items, group, none), is_part(items, group, picked, traits)
  claim is_just_above(items, group, traits) == is_widest(items, group, picked, traits)

  part_is_group(items, group, picked, traits)
  if is_widest(items, group, picked, traits) {
    prove every between: List<T> {
      if is_group(items, between, none)
          and is_within(group, between)
          and is_within(between, traits)
          and between != group {
        between == traits
      }
    } by {
      if between.first_where(each => not group.has(each)) is some(further) {
        has_all_brought(items, group, further, between)
        has_all_brought(items, group, picked, between)
        same_traits(between, traits)
      } else {
        same_traits(between, group)
      }
    }
  } else if is_just_above(items, group, traits) {
    prove every other in traits {
      if not group.has(other) { brings(items, group, other, picked) }
    } by {
      nearest_is_part(items, group, other, traits)
    }
  }
}

proof fn same_filters<K: Key, T: Ordered>(items: Map<K, List<T>>, rows: [Int], a: T, b: T) {
  require every row in rows { row_has(items, row, a) == row_has(items, row, b) }
  claim having(items, rows, a) == having(items, rows, b)

  if rows.size > 0 { same_filters(items, rows[..rows.size - 1], a, b) }
}

// Two traits pick out the same rows of a group exactly when each brings the other.
proof fn same_rows<K: Key + Copy + Owned, T: Key + Ordered + Copy + Owned>(
  catalog: Catalog<K, T>,
  group: [T],
  rows: [Int],
  a: T,
  b: T,
) {
  spec items = catalog.items

  require catalog.are_rows_with(rows, group)

  claim (having(items, rows, a) == having(items, rows, b))
    == (brings(items, group, a, b) and brings(items, group, b, a))

  prove every row in 0..items.size {
    having(items, rows, a).has(row) == (catalog.matches(row, group) and items.value_at(row).has(a))
      and having(items, rows, b).has(row)
        == (catalog.matches(row, group) and items.value_at(row).has(b))
  }

  if brings(items, group, a, b) and brings(items, group, b, a) { same_filters(items, rows, a, b) }
}

// Comparing the parts' rows tells whether one of them is a nearest narrower group.
pub proof fn part_is_judged<K: Key + Copy + Owned, T: Key + Ordered + Copy + Owned>(
  catalog: Catalog<K, T>,
  group: [T],
  rows: [Int],
  parts: Map<T, List<Int>>,
  part: [Int],
  traits: [T],
  is_nearest: Bool,
) {
  spec items = catalog.items

  require is_group(items, group, none), catalog.are_rows_with(rows, group)
  require are_parts(catalog, group, rows, parts), any _, its_rows in parts { its_rows == part }
  require is_set(traits), every row in part { catalog.matches(row, traits) }
  require every each: T {
    traits.has(each) or any row in part { not items.value_at(row).has(each) }
  }

  require is_nearest == every each in traits { not parts.has(each) or parts[each] == part }

  claim is_nearest == is_just_above(items, group, traits)
  claim every picked, its_rows in parts {
    every lower: List<T> {
      if its_rows == part and lower.has(picked) and is_just_above(items, group, lower) {
        traits == lower
      }
    }
  } by {
    nearest_is_part(items, group, picked, lower)
    same_traits(traits, lower)
  }

  prove every picked, its_rows in parts {
    if its_rows == part {
      is_part(items, group, picked, traits) and is_nearest == is_just_above(items, group, traits)
    }
  } by {
    prove every row: Int {
      part.has(row) == (catalog.matches(row, group) and items.value_at(row).has(picked))
    }

    prove every other: T { traits.has(other) == brings(items, group, picked, other) }
    prove is_part(items, group, picked, traits)
    prove every other in traits {
      if not group.has(other) {
        parts.has(other) and (parts[other] == part) == brings(items, group, other, picked)
      }
    } by {
      same_rows(catalog, group, rows, picked, other)
    }

    prove is_nearest == is_widest(items, group, picked, traits)
    widest_is_nearest(items, group, picked, traits)
  }
}

// Which of these rows have all these traits.
pub spec fn rows_of<K: Key + Copy + Owned, T: Key + Ordered + Copy + Owned>(
  catalog: Catalog<K, T>,
  rows: [Int],
  traits: [T],
) -> [Int] {
  opaque

  rows.filter(row => catalog.matches(row, traits))
}

// A part's shared traits pick out just that part, so different parts give different groups.
pub proof fn part_has_its_rows<K: Key + Copy + Owned, T: Key + Ordered + Copy + Owned>(
  catalog: Catalog<K, T>,
  group: [T],
  rows: [Int],
  parts: Map<T, List<Int>>,
  part: [Int],
  traits: [T],
) {
  spec items = catalog.items

  require are_parts(catalog, group, rows, parts), any _, its_rows in parts { its_rows == part }
  require every row in part { catalog.matches(row, traits) }
  require every each: T {
    traits.has(each) or any row in part { not items.value_at(row).has(each) }
  }

  claim rows_of(catalog, rows, traits) == part

  prove every picked, its_rows in parts {
    if its_rows == part { rows_of(catalog, rows, traits) == part }
  } by {
    prove traits.has(picked)
    filter_same(rows, row => catalog.matches(row, traits), row => row_has(items, row, picked))
  }
}

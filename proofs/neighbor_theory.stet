// The facts about neighboring groups that the proofs rest on. Nothing here is compiled.

import ../catalog { Catalog }
import ./count_theory
import ../rules { brings, implies, is_just_above, is_natural_group, match_count }
import ./natural_theory { is_overlap }
import ../trait_sets { has_no_repeats, is_common, is_set, is_within, same_traits }

// Whether no other one of these sets has all of `set`.
pub spec fn is_largest<T: Ordered>(sets: [List<T>], set: [T]) -> Bool {
  every other in sets {
    if is_within(set, other) { other == set }
  }
}

// Whether some of the group's items have the further trait `picked`, and `traits` is all they
// share.
pub spec fn picks_out<K: Key, T: Ordered>(
  items: Map<K, List<T>>,
  group: [T],
  picked: T,
  traits: [T],
) -> Bool {
  not group.has(picked)
    and is_set(traits)
    and (any _, own in items { is_within(group, own) and own.has(picked) })
    and every other: T {
      traits.has(other) == brings(items, group, picked, other, none)
    }
}

// Whether each further trait among these picks out no more of the group than `picked` does.
pub spec fn is_biggest<K: Key, T: Ordered>(
  items: Map<K, List<T>>,
  group: [T],
  picked: T,
  traits: [T],
) -> Bool {
  every other in traits {
    group.has(other) or brings(items, group, other, picked, none)
  }
}

// Whether `parts` has, for each further trait of a group's items, the rows of those that have it.
pub spec fn are_row_lists<K: Key + Copy + Owned, T: Key + Ordered + Copy + Owned>(
  catalog: Catalog<K, T>,
  group: [T],
  rows: [Int],
  parts: Map<T, List<Int>>,
) -> Bool {
  (every each, part in parts {
    not group.has(each) and part.size > 0 and part == catalog.having(rows, each)
  })
    and every row in rows {
      0 <= row < catalog.items.size
        and every each in catalog.items.value_at(row) { group.has(each) or parts.has(each) }
    }
}

// Whether a List could hold these. `is_just_above` only speaks of such groups, and a lemma's lists
// can be of any size. The prover lets that pass here, but not in a user's release.
pub spec fn fits<T>(traits: [T]) -> Bool { traits.size <= 1 << 48 }

// A group that lies between two neighbors is one of them.
proof fn nothing_between<K: Key, T: Ordered>(
  items: Map<K, List<T>>,
  upper: [T],
  between: [T],
  lower: [T],
) {
  require is_just_above(items, upper, lower), is_natural_group(items, between, none)
  require is_within(upper, between), is_within(between, lower), fits(lower)
  claim between == upper or between == lower

  trait_sets.part_is_smaller(between, lower)
}

// The nearest broader groups are the largest overlaps, other than the whole group.
pub proof fn largest_are_nearest<K: Key, T: Ordered>(
  items: Map<K, List<T>>,
  group: [T],
  overlaps: [List<T>],
) {
  require is_natural_group(items, group, none), fits(group)
  require every overlap in overlaps { overlap != group and is_overlap(items, none, group, overlap) }
  require every _, own in items {
    is_within(group, own) or any overlap in overlaps { is_common(overlap, group, own) }
  }

  claim every upper: List<T> {
    is_just_above(items, upper, group) == (overlaps.has(upper) and is_largest(overlaps, upper))
  }

  prove every overlap in overlaps {
    is_natural_group(items, overlap, none) and is_within(overlap, group)
  } by {
    overlap_is_group(items, group, overlap)
  }

  prove every upper: List<T> {
    if is_natural_group(items, upper, none) and is_within(upper, group) and upper != group {
      any overlap in overlaps { is_within(upper, overlap) }
    }
  } by {
    if group.first_where(each => not upper.has(each)) is some(missing) {
      prove not implies(items, upper, missing, none)
    } else {
      same_traits(upper, group)
    }
  }

  prove every upper: List<T> {
    every overlap in overlaps {
      if is_just_above(items, upper, group) and is_within(upper, overlap) { overlap == upper }
    }
  } by {
    nothing_between(items, upper, overlap, group)
  }

  prove every upper in overlaps {
    if is_largest(overlaps, upper) { is_just_above(items, upper, group) }
  } by {
    prove every between: List<T> {
      if is_natural_group(items, between, none)
          and is_within(upper, between)
          and is_within(between, group)
          and between != group {
        between == upper
      }
    } by {
      prove is_within(between, upper)
      same_traits(between, upper)
    }
  }
}

proof fn overlap_is_group<K: Key, T: Ordered>(items: Map<K, List<T>>, group: [T], overlap: [T]) {
  require is_natural_group(items, group, none), is_overlap(items, none, group, overlap)
  claim is_natural_group(items, overlap, none)
}

// What a further trait picks out is a narrower group.
proof fn picked_out_is_group<K: Key, T: Ordered>(
  items: Map<K, List<T>>,
  group: [T],
  picked: T,
  traits: [T],
) {
  require picks_out(items, group, picked, traits)
  claim is_natural_group(items, traits, none) and is_within(group, traits) and traits.has(picked)
}

// A narrower group has all that any of its traits brings.
proof fn has_all_brought<K: Key, T: Ordered>(
  items: Map<K, List<T>>,
  group: [T],
  picked: T,
  lower: [T],
) {
  require is_natural_group(items, lower, none), is_within(group, lower), lower.has(picked)
  claim every other: T {
    if brings(items, group, picked, other, none) { lower.has(other) }
  }
}

// A nearest narrower group is the part that any of its further traits picks out.
pub proof fn nearest_is_picked_out<K: Key, T: Ordered + Copy>(
  items: Map<K, List<T>>,
  group: [T],
  picked: T,
  lower: [T],
) {
  require is_just_above(items, group, lower), lower.has(picked), not group.has(picked), fits(lower)
  claim picks_out(items, group, picked, lower)

  has_all_brought(items, group, picked, lower)
  traits = lower.filter(other => brings(items, group, picked, other, none))
  prove is_set(traits) and is_within(traits, lower)
  picked_out_is_group(items, group, picked, traits)

  // Only a user's release needs this step.
  nothing_between(items, group, traits, lower)
}

// A part is a nearest narrower group exactly when none of its traits picks out a bigger one.
pub proof fn biggest_is_nearest<K: Key, T: Ordered + Copy>(
  items: Map<K, List<T>>,
  group: [T],
  picked: T,
  traits: [T],
) {
  require is_natural_group(items, group, none),
    picks_out(items, group, picked, traits),
    fits(traits)
  claim is_just_above(items, group, traits) == is_biggest(items, group, picked, traits)

  picked_out_is_group(items, group, picked, traits)
  if is_biggest(items, group, picked, traits) {
    prove every between: List<T> {
      if is_natural_group(items, between, none)
          and is_within(group, between)
          and is_within(between, traits)
          and between != group {
        between == traits
      }
    } by {
      if between.first_where(each => not group.has(each)) is some(further) {
        has_all_brought(items, group, further, between)
        has_all_brought(items, group, picked, between)
        same_traits(between, traits)
      } else {
        same_traits(between, group)
      }
    }
  } else if is_just_above(items, group, traits) {
    prove every other in traits {
      if not group.has(other) { brings(items, group, other, picked, none) }
    } by {
      nearest_is_picked_out(items, group, other, traits)
    }
  }
}

// One trait's rows are among another's exactly when it brings that one.
proof fn rows_within<K: Key + Copy + Owned, T: Key + Ordered + Copy + Owned>(
  catalog: Catalog<K, T>,
  group: [T],
  rows: [Int],
  a: T,
  b: T,
) {
  spec items = catalog.items

  require catalog.are_rows_with(rows, group)

  claim is_within(catalog.having(rows, a), catalog.having(rows, b))
    == brings(items, group, a, b, none)

  prove every row in 0..items.size {
    catalog.having(rows, a).has(row) == (catalog.matches(row, group) and items.value_at(row).has(a))
      and catalog.having(rows, b).has(row)
        == (catalog.matches(row, group) and items.value_at(row).has(b))
  }
}

// Whether `parts` lists just the values of `by_trait`, and each of them is in ascending order.
spec fn are_listed<T: Key>(by_trait: Map<T, List<Int>>, parts: [List<Int>]) -> Bool {
  (every _, part in by_trait { is_set(part) and parts.has(part) }) and every part in parts {
    any _, its_rows in by_trait { its_rows == part }
  }
}

// A part is a nearest narrower group exactly when no other part has all its rows.
proof fn part_is_judged<K: Key + Copy + Owned, T: Key + Ordered + Copy + Owned>(
  catalog: Catalog<K, T>,
  group: [T],
  rows: [Int],
  by_trait: Map<T, List<Int>>,
  parts: [List<Int>],
  picked: T,
  traits: [T],
) {
  spec items = catalog.items

  require is_natural_group(items, group, none), catalog.are_rows_with(rows, group)
  require are_row_lists(catalog, group, rows, by_trait), are_listed(by_trait, parts)
  require picks_out(items, group, picked, traits), fits(traits)

  claim by_trait.has(picked)
  claim is_just_above(items, group, traits) == is_largest(parts, catalog.having(rows, picked))

  part = catalog.having(rows, picked)
  prove by_trait.has(picked) and every other in traits { group.has(other) or by_trait.has(other) }
  prove every other, its_rows in by_trait {
    is_within(part, its_rows) == traits.has(other)
      and (not traits.has(other) or (its_rows == part) == brings(items, group, other, picked, none))
  } by {
    rows_within(catalog, group, rows, picked, other)
    rows_within(catalog, group, rows, other, picked)
    if is_within(part, its_rows) and is_within(its_rows, part) { same_traits(its_rows, part) }
  }

  prove every other in traits {
    if is_largest(parts, part) and not group.has(other) {
      brings(items, group, other, picked, none)
    }
  } by {
    prove parts.has(by_trait[other]) and is_within(part, by_trait[other])
    prove by_trait[other] == part
  }

  prove every _, its_rows in by_trait {
    if is_biggest(items, group, picked, traits) and is_within(part, its_rows) { its_rows == part }
  }

  prove if is_biggest(items, group, picked, traits) { is_largest(parts, part) }
  biggest_is_nearest(items, group, picked, traits)
}

// What the rows with a further trait share is the part that it picks out.
proof fn shared_is_picked_out<K: Key + Copy + Owned, T: Key + Ordered + Copy + Owned>(
  catalog: Catalog<K, T>,
  group: [T],
  rows: [Int],
  picked: T,
  traits: [T],
) {
  spec items = catalog.items
  spec part = catalog.having(rows, picked)

  require catalog.are_rows_with(rows, group), not group.has(picked), part.size > 0
  require catalog.are_shared_by(part, traits)

  claim picks_out(items, group, picked, traits)

  prove every row: Int {
    part.has(row) == (catalog.matches(row, group) and items.value_at(row).has(picked))
  }

  prove every other: T {
    traits.has(other) == brings(items, group, picked, other, none)
  }
}

// The rows with a further trait are all the items of the part that it picks out.
proof fn part_gives_count<K: Key + Copy + Owned, T: Key + Ordered + Copy + Owned>(
  catalog: Catalog<K, T>,
  group: [T],
  rows: [Int],
  picked: T,
  traits: [T],
) {
  spec items = catalog.items
  spec part = catalog.having(rows, picked)

  require catalog.are_rows_with(rows, group), picks_out(items, group, picked, traits), is_set(part)

  claim part.size == match_count(items, traits, none)

  count_theory.rows_give_count(items, traits, none, part)
}

// A set that's within another is no larger, so leaving out the small ones makes no other largest.
pub proof fn largest_are_big<T: Ordered>(sets: [List<T>], big: [List<T>], minimum: Int) {
  require every set in sets { is_set(set) and fits(set) }
  require every set in sets { set.size < minimum or big.has(set) }
  require every set in big { sets.has(set) and set.size >= minimum }
  claim every set in big { is_largest(big, set) == is_largest(sets, set) } by {
    prove every other in sets {
      if is_within(set, other) { big.has(other) }
    } by {
      trait_sets.part_is_smaller(set, other)
    }
  }
}

// What one of the biggest parts shares is a nearest narrower group, and picks out just that part.
proof fn biggest_gives_nearest<K: Key + Copy + Owned, T: Key + Ordered + Copy + Owned>(
  catalog: Catalog<K, T>,
  group: [T],
  rows: [Int],
  by_trait: Map<T, List<Int>>,
  parts: [List<Int>],
  part: [Int],
  traits: [T],
) {
  spec items = catalog.items

  require is_natural_group(items, group, none), catalog.are_rows_with(rows, group)
  require are_row_lists(catalog, group, rows, by_trait), are_listed(by_trait, parts)
  require parts.has(part),
    is_largest(parts, part),
    catalog.are_shared_by(part, traits),
    fits(traits)

  claim is_just_above(items, group, traits)
  claim every row: Int { part.has(row) == catalog.matches(row, traits) }

  if by_trait.keys().first_where(each => by_trait[each] == part) is some(picked) {
    prove part == catalog.having(rows, picked)
    shared_is_picked_out(catalog, group, rows, picked, traits)
    part_is_judged(catalog, group, rows, by_trait, parts, picked, traits)
    picked_out_is_group(items, group, picked, traits)
  } else {
    prove false
  }
}

// Each nearest narrower group is what one of the biggest parts shares.
proof fn nearest_has_biggest<K: Key + Copy + Owned, T: Key + Ordered + Copy + Owned>(
  catalog: Catalog<K, T>,
  group: [T],
  rows: [Int],
  by_trait: Map<T, List<Int>>,
  parts: [List<Int>],
  lower: [T],
) {
  spec items = catalog.items

  require is_just_above(items, group, lower), catalog.are_rows_with(rows, group), fits(lower)
  require are_row_lists(catalog, group, rows, by_trait), are_listed(by_trait, parts)

  claim any part in parts {
    is_largest(parts, part)
      and part.size == match_count(items, lower, none)
      and every traits: List<T> {
        if catalog.are_shared_by(part, traits) { traits == lower }
      }
  }

  if lower.first_where(each => not group.has(each)) is some(picked) {
    nearest_is_picked_out(items, group, picked, lower)
    part_is_judged(catalog, group, rows, by_trait, parts, picked, lower)
    part = by_trait[picked]
    prove parts.has(part) and is_largest(parts, part)
    part_gives_count(catalog, group, rows, picked, lower)
    prove every traits: List<T> {
      if catalog.are_shared_by(part, traits) { traits == lower }
    } by {
      shared_is_picked_out(catalog, group, rows, picked, traits)
    }
  } else {
    same_traits(group, lower)
  }
}

// The nearest narrower groups are what the biggest parts share, and no two of those are the same.
// Here both are limited to those with at least `minimum` items.
pub proof fn biggest_are_nearest<K: Key + Copy + Owned, T: Key + Ordered + Copy + Owned>(
  catalog: Catalog<K, T>,
  group: [T],
  rows: [Int],
  by_trait: Map<T, List<Int>>,
  parts: [List<Int>],
  minimum: Int,
  biggest: [List<Int>],
  nearest: [List<T>],
) {
  spec items = catalog.items

  require is_natural_group(items, group, none), catalog.are_rows_with(rows, group)
  require are_row_lists(catalog, group, rows, by_trait), are_listed(by_trait, parts)
  require has_no_repeats(biggest),
    every part: List<Int> {
      biggest.has(part) == (parts.has(part) and is_largest(parts, part) and part.size >= minimum)
    }

  require every traits in nearest { fits(traits) }
  require nearest.size == biggest.size,
    every at, part in biggest { catalog.are_shared_by(part, nearest[at]) }

  claim every lower: List<T> {
    nearest.has(lower)
      == (is_just_above(items, group, lower) and match_count(items, lower, none) >= minimum)
  }

  claim has_no_repeats(nearest)

  prove every at, part in biggest {
    is_just_above(items, group, nearest[at])
      and every row: Int { part.has(row) == catalog.matches(row, nearest[at]) }
  } by {
    biggest_gives_nearest(catalog, group, rows, by_trait, parts, part, nearest[at])
  }

  prove every at, part in biggest { part.size == match_count(items, nearest[at], none) } by {
    prove parts.has(part) and is_set(part)
    count_theory.rows_give_count(items, nearest[at], none, part)
  }

  prove every lower: List<T> {
    if is_just_above(items, group, lower) and match_count(items, lower, none) >= minimum {
      nearest.has(lower)
    }
  } by {
    nearest_has_biggest(catalog, group, rows, by_trait, parts, lower)
  }

  prove every j in 0..biggest.size {
    every i in 0..j {
      if nearest[i] == nearest[j] { biggest[i] == biggest[j] }
    }
  } by {
    prove is_within(biggest[i], biggest[j])
      and parts.has(biggest[j])
      and is_largest(parts, biggest[i])
  }
}

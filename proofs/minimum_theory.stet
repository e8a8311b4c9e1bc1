// The facts about groups with enough items that the proofs rest on. Nothing here is compiled.

import ./count_theory
import ../rules { are_neighbors, has_match, is_group, is_just_above, is_natural_group, match_count }
import ../scope { Scope }
import ./natural_theory { adds_natural_group, is_closed }
import ../trait_sets { is_set, is_within }

// Whether `group` would be one of the collection's if the item with this key had these traits, and
// wouldn't be without that item. Unlike `adds_natural_group`, that includes a natural group that
// the others form already, but with one item too few.
pub spec fn adds_group<K: Key + Copy, T: Ordered>(
  items: Map<K, List<T>>,
  minimum: Int,
  key: K,
  traits: [T],
  group: [T],
) -> Bool {
  is_closed(items, key, traits, group)
    and match_count(items, group, key) + 1 >= minimum
    and not is_group(items, minimum, group, key)
}

// The collection's groups are those that the other items form, and those that it gains by this one.
pub proof fn groups_with_item<K: Key + Copy, T: Ordered>(
  items: Map<K, List<T>>,
  minimum: Int,
  key: K,
) {
  claim every group: List<T> {
    is_group(items, minimum, group, none)
      == (is_group(items, minimum, group, key)
        or (items.get(key) is some(own) and adds_group(items, minimum, key, own, group)))
  } by {
    natural_theory.natural_groups_with_item(items, key)
    count_theory.count_with_item(items, key, group)
  }
}

// Changing one item has no effect on what the others form, or on what it could add to that.
pub proof fn groups_of_others_stay<K: Key + Copy, T: Ordered>(
  before: Map<K, List<T>>,
  after: Map<K, List<T>>,
  minimum: Int,
  key: K,
  traits: [T],
) {
  require every other: K { other == key or after.get(other) == before.get(other) }
  claim every group: List<T> {
    is_group(before, minimum, group, key) == is_group(after, minimum, group, key)
  }

  claim every group: List<T> {
    adds_group(before, minimum, key, traits, group)
      == adds_group(after, minimum, key, traits, group)
  }

  natural_theory.natural_groups_of_others_stay(before, after, key, traits)
  prove every group: List<T> {
    match_count(before, group, key) == match_count(after, group, key)
  } by {
    count_theory.same_count(before, after, group, key)
  }
}

// The groups depend only on the contents and the minimum, of which 0 acts as 1.
pub proof fn contents_decide_groups<K: Key + Copy, T: Ordered>(
  a: Map<K, List<T>>,
  a_minimum: Int,
  b: Map<K, List<T>>,
  b_minimum: Int,
) {
  require max(a_minimum, 1) == max(b_minimum, 1), every key: K { a.get(key) == b.get(key) }
  claim every group: List<T> {
    is_group(a, a_minimum, group, none) == is_group(b, b_minimum, group, none)
  }

  prove every key, own in a { b.get(key) == own }
  prove every group: List<T> {
    match_count(a, group, none) == match_count(b, group, none)
      and (not is_natural_group(a, group, none) or match_count(a, group, none) >= 1)
  } by {
    count_theory.same_count(a, b, group, none)
    count_theory.count_shows_match(a, group, none)
  }
}

// A minimum of 0 or 1 leaves no natural group out.
pub proof fn none_is_too_small<K: Key + Copy, T: Ordered>(
  items: Map<K, List<T>>,
  minimum: Int,
  key: K,
  traits: [T],
) {
  require minimum <= 1
  claim every group: List<T> {
    is_group(items, minimum, group, none) == is_natural_group(items, group, none)
  }

  claim every group: List<T> {
    adds_group(items, minimum, key, traits, group) == adds_natural_group(items, key, traits, group)
  }
}

// An item whose traits are a group without it adds none.
pub proof fn no_group_is_added<K: Key + Copy, T: Ordered>(
  items: Map<K, List<T>>,
  minimum: Int,
  key: K,
  traits: [T],
) {
  require is_group(items, minimum, traits, key)
  claim every group: List<T> { not adds_group(items, minimum, key, traits, group) } by {
    natural_theory.nothing_added_above(items, key, traits, traits)
    if is_within(group, traits) { count_theory.implied_has_no_fewer(items, traits, group, key) }
  }
}

// The only group that an item can be alone in is that of all its traits.
pub proof fn only_the_whole_is_alone<K: Key + Copy, T: Ordered>(
  items: Map<K, List<T>>,
  minimum: Int,
  key: K,
  traits: [T],
) {
  require is_set(traits)
  claim every group: List<T> {
    (adds_group(items, minimum, key, traits, group) and match_count(items, group, key) < 1)
      == (group == traits and minimum <= 1 and match_count(items, traits, key) == 0)
  } by {
    if is_closed(items, key, traits, group) and not has_match(items, group, key) {
      trait_sets.same_traits(group, traits)
    }
  }
}

// A natural group of the other items is one of the collection's, if they're enough.
pub proof fn theirs_are_kept<K: Key + Copy, T: Ordered>(
  items: Map<K, List<T>>,
  minimum: Int,
  key: K,
) {
  claim every group: List<T> {
    if is_group(items, minimum, group, key) { is_group(items, minimum, group, none) }
  }
}

// An item with every trait would be in every group.
pub proof fn all_are_within<K: Key + Copy, T: Ordered>(
  items: Map<K, List<T>>,
  minimum: Int,
  traits: [T],
) {
  require every _, own in items { is_within(own, traits) }
  claim every group: List<T> {
    is_group(items, minimum, group, none)
      == (is_closed(items, none, traits, group)
        and match_count(items, group, none) >= max(minimum, 1))
  }
}

// No group is too small if one below it isn't, so those are neighbors just as natural groups are.
pub proof fn neighbors_are_natural<K: Key + Copy, T: Ordered>(
  items: Map<K, List<T>>,
  minimum: Int,
  upper: [T],
  lower: [T],
) {
  require match_count(items, lower, none) >= minimum
  claim are_neighbors(items, minimum, upper, lower) == is_just_above(items, upper, lower)
  claim if is_just_above(items, upper, lower) { is_group(items, minimum, upper, none) }

  prove every between: List<T> {
    if is_within(between, lower) { match_count(items, between, none) >= minimum }
  } by {
    count_theory.implied_has_no_fewer(items, lower, between, none)
  }
}

// The neighbors below a group are those of its natural ones that have enough items.
pub proof fn nearest_are_neighbors<K: Key + Copy, T: Ordered>(
  items: Map<K, List<T>>,
  minimum: Int,
  group: [T],
) {
  claim every lower: List<T> {
    (is_just_above(items, group, lower) and match_count(items, lower, none) >= minimum)
      == (is_group(items, minimum, lower, none) and are_neighbors(items, minimum, group, lower))
  } by {
    if match_count(items, lower, none) >= minimum {
      neighbors_are_natural(items, minimum, group, lower)
    }
  }
}

// The neighbors above a group that's too small are those within it that have none below them.
pub proof fn lowest_are_neighbors<K: Key + Copy + Owned, T: Key + Ordered + Copy + Owned>(
  scope: Scope<K, T>,
  group: [T],
) {
  spec items = scope.catalog.items
  spec minimum = scope.minimum

  require is_natural_group(items, group, none), match_count(items, group, none) < minimum
  require every upper: List<T> {
    scope.is_wanted(upper)
      == (is_closed(items, none, group, upper) and match_count(items, upper, none) >= minimum)
  }

  claim every upper: List<T> {
    scope.is_wanted(upper) == (is_group(items, minimum, upper, none) and is_within(upper, group))
  }

  claim every upper: List<T> {
    (scope.is_wanted(upper) and not scope.has_lower(upper))
      == (is_group(items, minimum, upper, none) and are_neighbors(items, minimum, upper, group))
  }
}

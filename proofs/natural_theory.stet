// The facts about natural groups that the proofs rest on. They take no account of a minimum, so
// "group" here means any natural group. Nothing here is compiled.

import ../masks { Mask }
import ../rules { has_match, implies, is_natural_group }
import ../trait_sets { is_common, is_set, is_within, same_traits }

// Whether `group` would be a group if the item with this key had these traits, and was in it.
pub spec fn is_closed<K: Key, T: Ordered>(
  items: Map<K, List<T>>,
  key: K?,
  traits: [T],
  group: [T],
) -> Bool {
  is_set(group) and is_within(group, traits) and every other in traits {
    if implies(items, group, other, key) { group.has(other) }
  }
}

// Whether it would be, and the other items don't already form it. `adds_group`, in
// minimum_theory.stet, asks the same of the collection's groups.
pub spec fn adds_natural_group<K: Key, T: Ordered>(
  items: Map<K, List<T>>,
  key: K,
  traits: [T],
  group: [T],
) -> Bool {
  is_closed(items, key, traits, group) and not is_natural_group(items, group, key)
}

// Whether `overlap` is what one of the other items has of these traits.
pub spec fn is_overlap<K: Key, T: Ordered>(
  items: Map<K, List<T>>,
  key: K?,
  traits: [T],
  overlap: [T],
) -> Bool {
  any other, own in items { other != key and is_common(overlap, traits, own) }
}

// Whether `least` has all of `group`, and is within each of the sets found that do.
spec fn is_least<T: Key + Ordered>(found: Map<List<T>, Mask>, group: [T], least: [T]) -> Bool {
  is_within(group, least) and every other, _ in found {
    if is_within(group, other) { is_within(least, other) }
  }
}

spec fn has_least<T: Key + Ordered>(found: Map<List<T>, Mask>, group: [T]) -> Bool {
  any least, _ in found { is_least(found, group, least) }
}

// Whether each group that the item adds has a least set around it, among those found.
pub spec fn all_have_least<K: Key, T: Key + Ordered>(
  items: Map<K, List<T>>,
  key: K,
  traits: [T],
  found: Map<List<T>, Mask>,
) -> Bool {
  opaque

  every group: List<T> {
    if adds_natural_group(items, key, traits, group) { has_least(found, group) }
  }
}

// The groups are those that the other items form, and those that this one adds.
pub proof fn natural_groups_with_item<K: Key, T: Ordered>(items: Map<K, List<T>>, key: K) {
  claim every group: List<T> {
    is_natural_group(items, group, none)
      == (is_natural_group(items, group, key)
        or (items.get(key) is some(own) and adds_natural_group(items, key, own, group)))
  }
}

// Changing one item has no effect on what the others form, or on what it could add to that.
pub proof fn natural_groups_of_others_stay<K: Key, T: Ordered>(
  before: Map<K, List<T>>,
  after: Map<K, List<T>>,
  key: K,
  traits: [T],
) {
  require every other: K { other == key or after.get(other) == before.get(other) }
  claim every group: List<T> {
    is_natural_group(before, group, key) == is_natural_group(after, group, key)
  }

  claim every group: List<T> {
    adds_natural_group(before, key, traits, group) == adds_natural_group(after, key, traits, group)
  }
}

// An item that would be in one of the other items' groups adds none that's broader than that.
pub proof fn nothing_added_above<K: Key, T: Ordered>(
  items: Map<K, List<T>>,
  key: K,
  traits: [T],
  theirs: [T],
) {
  require is_natural_group(items, theirs, key), is_within(theirs, traits)
  claim every group: List<T> {
    if is_within(group, theirs) { not adds_natural_group(items, key, traits, group) }
  }
}

// What an item's group has in common with another item is a group too.
pub proof fn common_is_closed<K: Key, T: Ordered>(
  items: Map<K, List<T>>,
  key: K,
  traits: [T],
  group: [T],
  overlap: [T],
  both: [T],
) {
  require is_closed(items, key, traits, group),
    is_overlap(items, key, traits, overlap),
    is_common(both, group, overlap)
  claim is_closed(items, key, traits, both)
}

// What an item has in common with one of the others' groups is a group too.
pub proof fn part_of_theirs_is_closed<K: Key, T: Ordered>(
  items: Map<K, List<T>>,
  key: K,
  traits: [T],
  theirs: [T],
  both: [T],
) {
  require is_natural_group(items, theirs, key), is_common(both, theirs, traits)
  claim is_closed(items, key, traits, both)
}

// Once each of those parts has been dealt with, every group that the item adds has been found.
pub proof fn all_are_scanned<K: Key, T: Key + Ordered + Copy>(
  items: Map<K, List<T>>,
  key: K,
  traits: [T],
  found: Set<List<T>>,
) {
  require is_set(traits), found.has(traits), every _, own in items { is_set(own) }
  require every theirs: List<T> {
    every both: List<T> {
      if is_natural_group(items, theirs, key) and is_common(both, theirs, traits) {
        found.has(both) or is_natural_group(items, both, key)
      }
    }
  }

  claim every group: List<T> {
    if adds_natural_group(items, key, traits, group) { found.has(group) }
  } by {
    if not has_match(items, group, key) { same_traits(group, traits) }
    prove every other, own in items {
      if other != key and is_within(group, own) { found.has(group) }
    } by {
      theirs = own.filter(each => implies(items, group, each, key))
      prove is_set(theirs) and is_within(group, theirs)
      prove is_natural_group(items, theirs, key) and is_common(group, theirs, traits)
    }
  }
}

// At the start of a search, the item's own traits are the least set around each group.
pub proof fn whole_is_least<K: Key, T: Key + Ordered>(
  items: Map<K, List<T>>,
  key: K,
  traits: [T],
  found: Map<List<T>, Mask>,
) {
  require found.has(traits), every group, _ in found { group == traits }
  claim all_have_least(items, key, traits, found)
}

// A group that's to be added still has a least set around it, after one more overlap is tried.
pub proof fn least_is_kept<K: Key, T: Key + Ordered + Copy>(
  items: Map<K, List<T>>,
  key: K,
  traits: [T],
  overlap: [T],
  before: Map<List<T>, Mask>,
  after: Map<List<T>, Mask>,
) {
  require is_set(overlap), all_have_least(items, key, traits, before)
  require every group, _ in before {
    is_set(group) and is_within(group, traits) and after.has(group)
  }

  require every group, _ in after {
    before.has(group) or any earlier, _ in before { is_common(group, earlier, overlap) }
  }

  require every earlier, _ in before {
    every group: List<T> {
      if is_common(group, earlier, overlap) {
        after.has(group) or is_natural_group(items, group, key)
      }
    }
  }

  claim all_have_least(items, key, traits, after)

  prove every group: List<T> {
    if adds_natural_group(items, key, traits, group) { has_least(after, group) }
  } by {
    prove every least, _ in before {
      if is_least(before, group, least) { has_least(after, group) }
    } by {
      if is_within(group, overlap) {
        both = trait_sets.common_part(least, overlap)
        prove is_within(group, both)
        if is_natural_group(items, both, key) { nothing_added_above(items, key, traits, both) }
        prove after.has(both) and is_least(after, group, both)
      } else {
        prove after.has(least) and is_least(after, group, least)
      }
    }
  }
}

// Once every overlap has been dealt with, the least set around a group is the group itself.
pub proof fn all_are_found<K: Key, T: Key + Ordered>(
  items: Map<K, List<T>>,
  key: K,
  traits: [T],
  overlaps: [List<T>],
  found: Map<List<T>, Mask>,
) {
  require every group, _ in found { is_set(group) and is_within(group, traits) }
  require every other, own in items {
    other == key or any overlap in overlaps { is_common(overlap, traits, own) }
  }

  require all_have_least(items, key, traits, found)
  require every overlap in overlaps { found.has(overlap) or is_natural_group(items, overlap, key) }
  claim every group: List<T> {
    if adds_natural_group(items, key, traits, group) { found.has(group) }
  } by {
    prove every overlap in overlaps {
      if is_within(group, overlap) and is_within(overlap, traits) { found.has(overlap) }
    } by {
      if is_natural_group(items, overlap, key) { nothing_added_above(items, key, traits, overlap) }
    }

    prove every least, _ in found {
      if is_least(found, group, least) { least == group }
    } by {
      prove every each in least { implies(items, group, each, key) }
      same_traits(least, group)
    }
  }
}

// A set that has all the groups that weren't lost, and all that were gained, is at least this
// large.
pub proof fn least_count<G: Key + Copy>(
  before: Set<G>,
  lost: Set<G>,
  gained: Set<G>,
  after: Set<G>,
) {
  require every group in before { lost.has(group) or after.has(group) }
  require every group in gained {
    after.has(group) and (lost.has(group) or not before.has(group))
  }

  claim after.size >= before.size - lost.size + gained.size

  kept = before.keys().filter(group => not lost.has(group))
  pigeonhole(kept + gained.keys(), group => group, after.keys())
  pigeonhole(before.keys(), group => group, kept + lost.keys())
}

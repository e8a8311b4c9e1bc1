// What a group is, in the spec's words. The package's claims are written in these terms, which are
// never compiled. As in README.md, a natural group may have any number of items, and the
// collection's groups are the natural groups that have at least the minimum.
//
// `items` has each item's traits by its key, and the item with the key `ignored`, if there is one,
// doesn't count.

import ./trait_sets { is_renamed, is_set, is_within }

// Whether some item has all these traits.
internal spec fn has_match<K: Key, T: Ordered>(
  items: Map<K, List<T>>,
  traits: [T],
  ignored: K?,
) -> Bool {
  any key, own in items { key != ignored and is_within(traits, own) }
}

// Whether the items that have all these traits all have `other` too.
internal spec fn implies<K: Key, T: Ordered>(
  items: Map<K, List<T>>,
  traits: [T],
  other: T,
  ignored: K?,
) -> Bool {
  every key, own in items {
    if key != ignored and is_within(traits, own) { own.has(other) }
  }
}

// Whether those of a group's items that have the trait `added` all have `other` too.
internal spec fn brings<K: Key, T: Ordered>(
  items: Map<K, List<T>>,
  group: [T],
  added: T,
  other: T,
  ignored: K?,
) -> Bool {
  every key, own in items {
    if key != ignored and is_within(group, own) and own.has(added) { own.has(other) }
  }
}

// Whether these are exactly the traits common to the items that have them all, and there are some.
internal spec fn is_natural_group<K: Key, T: Ordered>(
  items: Map<K, List<T>>,
  traits: [T],
  ignored: K?,
) -> Bool {
  is_set(traits) and has_match(items, traits, ignored) and every other: T {
    if implies(items, traits, other, ignored) { traits.has(other) }
  }
}

// How many items have all these traits.
internal spec fn match_count<K: Key + Copy, T: Ordered>(
  items: Map<K, List<T>>,
  traits: [T],
  ignored: K?,
) -> Int {
  opaque

  items.keys().count(key => key != ignored and is_within(traits, items[key]))
}

// Whether this is a natural group with enough items to be one of the collection's groups.
internal spec fn is_group<K: Key + Copy, T: Ordered>(
  items: Map<K, List<T>>,
  minimum: Int,
  traits: [T],
  ignored: K?,
) -> Bool {
  is_natural_group(items, traits, ignored) and match_count(items, traits, ignored) >= minimum
}

// Whether these items form no more than `limit` groups at this minimum.
internal spec fn form_at_most<K: Key + Copy, T: Key + Ordered + Owned>(
  items: Map<K, List<T>>,
  minimum: Int,
  limit: Int,
) -> Bool {
  opaque

  every groups: Set<List<T>> {
    if every group in groups { is_group(items, minimum, group, none) } { groups.size <= limit }
  }
}

// Whether these are two natural groups, the first is broader, and no other lies between them.
internal spec fn is_just_above<K: Key, T: Ordered>(
  items: Map<K, List<T>>,
  upper: [T],
  lower: [T],
) -> Bool {
  is_natural_group(items, upper, none)
    and is_natural_group(items, lower, none)
    and is_within(upper, lower)
    and upper != lower
    and every between: List<T> {
      if is_natural_group(items, between, none)
          and is_within(upper, between)
          and is_within(between, lower) {
        between == upper or between == lower
      }
    }
}

// Whether these are two natural groups, the first is broader, and only groups that are too small
// lie between them.
internal spec fn are_neighbors<K: Key + Copy, T: Ordered>(
  items: Map<K, List<T>>,
  minimum: Int,
  upper: [T],
  lower: [T],
) -> Bool {
  is_natural_group(items, upper, none)
    and is_natural_group(items, lower, none)
    and is_within(upper, lower)
    and upper != lower
    and every between: List<T> {
      if is_group(items, minimum, between, none)
          and is_within(upper, between)
          and is_within(between, lower) {
        between == upper or between == lower
      }
    }
}

// Whether these have the same keys, and each item has the new trait in place of the old one.
internal spec fn are_renamed<K: Key, T: Ordered>(
  before: Map<K, List<T>>,
  after: Map<K, List<T>>,
  old_name: T,
  new_name: T,
) -> Bool {
  every key: K {
    if before.get(key) is some(was) {
      after.get(key) is some(own) and is_renamed(was, own, old_name, new_name)
    } else {
      not after.has(key)
    }
  }
}

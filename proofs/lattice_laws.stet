// Restates what rules.stet says of a group in terms of `traits_of`, for the laws in proved.stet.
// Nothing here is compiled.

part of lattice

// Whether these are exactly the traits that the items with these keys all have.
internal spec fn Lattice.all_share(self, keys: [K], traits: [T]) -> Bool {
  every each: T {
    traits.has(each) == every key in keys { @traits_of(key) is some(own) and own.has(each) }
  }
}

internal proof fn group_is_shared<K: Key + Ordered + Copy + Owned, T: Key + Ordered + Copy + Owned>(
  lattice: Lattice<K, T>,
  keys: [K],
  group: [T],
) {
  spec items = lattice.catalog.items

  require is_natural_group(items, group, none), lattice.are_keys_with(keys, group)

  claim not keys.is_empty() and lattice.all_share(keys, group)

  prove every key, own in items {
    items.get(key) == own
      and lattice.traits_of(key) == own
      and keys.has(key) == is_within(group, own)
  }
}

internal proof fn shared_is_group<K: Key + Ordered + Copy + Owned, T: Key + Ordered + Copy + Owned>(
  lattice: Lattice<K, T>,
  keys: [K],
  traits: [T],
) {
  spec items = lattice.catalog.items

  require not keys.is_empty(), every key in keys { lattice.traits_of(key) is not none }
  require is_set(traits), lattice.all_share(keys, traits)

  claim is_natural_group(items, traits, none)

  prove every key in keys { items.get(key) is some(own) and is_within(traits, own) }
  prove items.get(keys[0]) is some(own) and is_within(traits, own)
}

internal proof fn keys_are_counted<K: Key + Ordered + Copy + Owned, T: Key + Ordered + Copy + Owned>(
  lattice: Lattice<K, T>,
  keys: [K],
  traits: [T],
) {
  require lattice.are_keys_with(keys, traits), is_set(keys)
  claim keys.size == match_count(lattice.catalog.items, traits, none)

  count_theory.keys_give_count(lattice.catalog.items, traits, none, keys)
}

internal proof fn broader_is_enough<K: Key + Ordered + Copy + Owned, T: Key + Ordered + Copy + Owned>(
  lattice: Lattice<K, T>,
  upper: [T],
  lower: [T],
) {
  spec items = lattice.catalog.items

  claim if is_within(upper, lower) {
    match_count(items, lower, none) <= match_count(items, upper, none)
  }

  if is_within(upper, lower) { count_theory.implied_has_no_fewer(items, lower, upper, none) }
}

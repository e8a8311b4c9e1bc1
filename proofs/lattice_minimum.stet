// Shows when a change of the minimum is refused. Nothing here is compiled.

part of lattice

// A minimum that's no lower has no group that isn't there already.
proof fn raising_adds_none<K: Key + Ordered + Copy + Owned, T: Key + Ordered + Copy + Owned>(
  lattice: Lattice<K, T>,
  minimum: Int,
  groups: Set<List<T>>,
) {
  spec items = lattice.catalog.items

  require every group in groups { is_group(items, minimum, group, none) }

  claim if max(minimum, 1) >= lattice.minimum_group_size {
    (every group in groups { lattice.group_traits.has(group) })
      and groups.size <= lattice.group_traits.size
  }

  if max(minimum, 1) < lattice.minimum_group_size { return }
  prove every group in groups { lattice.group_traits.has(group) }
}

// A collection has all the groups that another with the same items would have at its minimum.
proof fn has_as_many<K: Key + Ordered + Copy + Owned, T: Key + Ordered + Copy + Owned>(
  lattice: Lattice<K, T>,
  other: Lattice<K, T>,
  groups: Set<List<T>>,
) {
  spec minimum = lattice.minimum_group_size

  require lattice.has_same_items(other)
  require every group in groups { is_group(other.catalog.items, minimum, group, none) }

  claim groups.size <= lattice.group_count()

  minimum_theory.contents_decide_groups(
    lattice.catalog.items, minimum, other.catalog.items, minimum,
  )
}

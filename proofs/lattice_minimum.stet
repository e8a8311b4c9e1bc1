// Shows when a change of the minimum is refused. Nothing here is compiled.

part of lattice

// A minimum that's no lower has no group that isn't there already.
proof fn raising_adds_none<K: Key + Ordered + Copy + Owned, T: Key + Ordered + Copy + Owned>(
  lattice: Lattice<K, T>,
  minimum: Int,
) {
  spec items = lattice.catalog.items

  claim if max(minimum, 1) >= lattice.minimum_group_size {
    form_at_most(items, minimum, lattice.group_limit) and every group: List<T> {
      if is_group(items, minimum, group, none) { lattice.group_traits.has(group) }
    }
  }

  if max(minimum, 1) < lattice.minimum_group_size { return }
  has_as_many(lattice, items, minimum, lattice.group_limit)
}

// If there are too many groups at this minimum, any collection of the same items has too many.
proof fn refusal_is_needed<K: Key + Ordered + Copy + Owned, T: Key + Ordered + Copy + Owned>(
  lattice: Lattice<K, T>,
  minimum: Int,
) {
  spec items = lattice.catalog.items

  claim form_at_most(items, minimum, lattice.group_limit) or every wanted: Lattice<K, T> {
    if wanted.minimum_group_size == minimum and wanted.has_same_items(lattice) {
      wanted.group_count() > lattice.group_limit
    }
  }

  prove every wanted: Lattice<K, T> {
    if wanted.minimum_group_size == minimum
        and wanted.has_same_items(lattice)
        and wanted.group_count() <= lattice.group_limit {
      form_at_most(items, minimum, lattice.group_limit)
    }
  } by {
    minimum_theory.contents_decide_groups(wanted.catalog.items, minimum, items, minimum)
    has_as_many(wanted, items, minimum, lattice.group_limit)
  }
}

// Some items form no more groups than a collection that has all of theirs.
proof fn has_as_many<K: Key + Ordered + Copy + Owned, T: Key + Ordered + Copy + Owned>(
  lattice: Lattice<K, T>,
  items: Map<K, List<T>>,
  minimum: Int,
  limit: Int,
) {
  require lattice.group_count() <= limit
  require every group: List<T> {
    if is_group(items, minimum, group, none) { lattice.group_traits.has(group) }
  }

  claim form_at_most(items, minimum, limit)

  prove every groups: Set<List<T>> {
    if every group in groups { is_group(items, minimum, group, none) } { groups.size <= limit }
  } by {
    pigeonhole(groups.keys(), group => group, lattice.group_traits.keys())
  }
}

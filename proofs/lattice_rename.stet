// Shows when a rename is refused, and that one to an unused name can be undone.
// Nothing here is compiled.

part of lattice

// If the renamed items form too many groups, any collection that results has too many.
proof fn merge_refusal_is_needed<K: Key + Ordered + Copy + Owned, T: Key + Ordered + Copy + Owned>(
  lattice: Lattice<K, T>,
  after: Catalog<K, T>,
  old_name: T,
  new_name: T,
) {
  spec minimum = lattice.minimum_group_size
  spec limit = lattice.group_limit

  require are_renamed(lattice.catalog.items, after.items, old_name, new_name)

  claim form_at_most(after.items, minimum, limit) or every wanted: Lattice<K, T> {
    if wanted.is_with_name(lattice, old_name, new_name) { wanted.group_count() > limit }
  }

  prove every wanted: Lattice<K, T> {
    if wanted.is_with_name(lattice, old_name, new_name) and wanted.group_count() <= limit {
      form_at_most(after.items, minimum, limit)
    }
  } by {
    only_one_renaming(lattice.catalog.items, wanted.catalog, after, old_name, new_name)
    minimum_theory.contents_decide_groups(wanted.catalog.items, minimum, after.items, minimum)
    has_as_many(wanted, after.items, minimum, limit)
  }
}

// There's only one way to rename a trait.
proof fn only_one_renaming<K: Key + Copy + Owned, T: Key + Ordered + Copy + Owned>(
  before: Map<K, List<T>>,
  a: Catalog<K, T>,
  b: Catalog<K, T>,
  old_name: T,
  new_name: T,
) {
  require are_renamed(before, a.items, old_name, new_name)
  require are_renamed(before, b.items, old_name, new_name)

  claim every key: K { a.items.get(key) == b.items.get(key) } by {
    if a.items.get(key) is some(ours) and b.items.get(key) is some(theirs) {
      trait_sets.same_traits(ours, theirs)
    }
  }
}

// With a name that no item has, each group is one that was there before, so there are no more.
proof fn unused_name_adds_none<K: Key + Ordered + Copy + Owned, T: Key + Ordered + Copy + Owned>(
  lattice: Lattice<K, T>,
  after: Map<K, List<T>>,
  old_name: T,
  new_name: T,
) {
  spec minimum = lattice.minimum_group_size

  require are_renamed(lattice.catalog.items, after, old_name, new_name)

  claim if lattice.is_unused(new_name) { form_at_most(after, minimum, lattice.group_limit) }

  if not lattice.is_unused(new_name) { return }
  formers = lattice.group_traits.keys()
  prove every groups: Set<List<T>> {
    if every group in groups { is_group(after, minimum, group, none) } {
      groups.size <= lattice.group_count()
    }
  } by {
    prove every group in groups {
      any former in formers { is_renamed(former, group, old_name, new_name) }
    } by {
      had_a_name(lattice, after, old_name, new_name, group)
    }

    renamed_are_no_more(formers, groups.keys(), old_name, new_name)
  }
}

// Two sets can't both be renamed from the same one.
proof fn renamed_are_no_more<T: Ordered + Copy>(
  formers: [List<T>],
  groups: [List<T>],
  old_name: T,
  new_name: T,
) {
  require has_no_repeats(groups)
  require every group in groups {
    is_set(group) and any former in formers { is_renamed(former, group, old_name, new_name) }
  }

  claim groups.size <= formers.size

  prove every a in groups {
    every b in groups {
      if origin(formers, a, old_name, new_name) == origin(formers, b, old_name, new_name) { a == b }
    }
  } by {
    if origin(formers, a, old_name, new_name) == origin(formers, b, old_name, new_name) {
      trait_sets.same_traits(a, b)
    }
  }

  pigeonhole_in_range(groups, group => origin(formers, group, old_name, new_name), 0, formers.size)
}

// Returns the position of a set that this one is renamed from, if there is one.
spec fn origin<T: Ordered>(formers: [List<T>], group: [T], old_name: T, new_name: T) -> Int {
  opaque

  claim if any former in formers { is_renamed(former, group, old_name, new_name) } {
    0 <= result < formers.size and is_renamed(formers[result], group, old_name, new_name)
  }

  formers.find_where(former => is_renamed(former, group, old_name, new_name)) else -1
}

// Each group was one of the collection's, under its former name.
proof fn had_a_name<K: Key + Ordered + Copy + Owned, T: Key + Ordered + Copy + Owned>(
  lattice: Lattice<K, T>,
  after: Map<K, List<T>>,
  old_name: T,
  new_name: T,
  group: [T],
) {
  spec before = lattice.catalog.items
  spec minimum = lattice.minimum_group_size

  require are_renamed(before, after, old_name, new_name), lattice.is_unused(new_name)
  require is_group(after, minimum, group, none)

  claim any former in lattice.group_traits { is_renamed(former, group, old_name, new_name) }

  // Any of its items shows what that name was.
  prove every key, own in after {
    if is_within(group, own) {
      any former in lattice.group_traits { is_renamed(former, group, old_name, new_name) }
    }
  } by {
    if before.get(key) is some(was) and is_within(group, own) {
      former = was.filter(each => group.has(if each == old_name { new_name } else { each }))
      part_is_renamed(was, own, old_name, new_name, former, group)
      former_was_a_group(before, after, old_name, new_name, former, group)
    }
  }
}

// A part of an item's traits is renamed from those of its former traits that became one of them.
proof fn part_is_renamed<T: Ordered + Copy>(
  was: [T],
  own: [T],
  old_name: T,
  new_name: T,
  former: [T],
  group: [T],
) {
  require is_set(was), is_renamed(was, own, old_name, new_name), is_within(group, own)
  require former == was.filter(each => group.has(if each == old_name { new_name } else { each }))

  claim is_set(former) and is_within(former, was) and is_renamed(former, group, old_name, new_name)
}

// A group's former name matched the same items, and was all that they shared.
proof fn former_was_a_group<K: Key + Copy, T: Ordered>(
  before: Map<K, List<T>>,
  after: Map<K, List<T>>,
  old_name: T,
  new_name: T,
  former: [T],
  group: [T],
) {
  require are_renamed(before, after, old_name, new_name)
  require every _, own in before { not own.has(new_name) }
  require is_set(former), not former.has(new_name), is_renamed(former, group, old_name, new_name)
  require is_natural_group(after, group, none)

  claim is_natural_group(before, former, none)
  claim match_count(before, former, none) == match_count(after, group, none)

  prove every key, was in before {
    after.get(key) is some(own) and is_within(former, was) == is_within(group, own)
  }

  count_theory.same_matches(before, former, after, group)
  prove every each: T {
    if implies(before, former, each, none) { former.has(each) }
  } by {
    prove implies(after, group, if each == old_name { new_name } else { each }, none)
  }
}

internal proof fn old_name_is_freed<K: Key + Ordered + Copy + Owned, T: Key + Ordered + Copy + Owned>(
  before: Lattice<K, T>,
  after: Lattice<K, T>,
  old_name: T,
  new_name: T,
) {
  require before.is_unused(new_name), after.is_with_name(before, old_name, new_name)
  claim after.is_unused(old_name)

  prove every key, own in after.catalog.items {
    before.catalog.items.get(key) is some(was) and is_renamed(was, own, old_name, new_name)
  }
}

internal proof fn renaming_is_undone<K: Key + Ordered + Copy + Owned, T: Key + Ordered + Copy + Owned>(
  first: Lattice<K, T>,
  renamed: Lattice<K, T>,
  last: Lattice<K, T>,
  old_name: T,
  new_name: T,
) {
  require first.is_unused(new_name)
  require renamed.is_with_name(first, old_name, new_name)
  require last.is_with_name(renamed, new_name, old_name)

  claim every key: K { first.traits_of(key) == last.traits_of(key) } by {
    if first.catalog.items.get(key) is some(was) and last.catalog.items.get(key) is some(own) {
      trait_sets.same_traits(was, own)
    }
  }
}

// Brings the stored groups up to date for an edit, and reports the difference. An edit of one item
// replaces just the groups that it's responsible for, and any other works them all out afresh.

part of lattice

// Replaces the groups that an item used to add with those that it adds now, and reports the
// difference.
fn regroup<T: Key + Ordered + Copy + Owned>(
  edit groups: Set<List<T>>,
  lost: Set<List<T>>,
  gained: Set<List<T>>,
) -> Changes<T> {
  proved require groups.has_all(lost)
  proved require every group in gained { lost.has(group) or not groups.has(group) }
  claim groups.size <= old groups.size - lost.size + gained.size
  claim reports(result, old groups, groups)
  claim if gained.is_empty() { result.appeared.is_empty() }
  claim every group: List<T> {
    groups.has(group) == (gained.has(group) or ((old groups).has(group) and not lost.has(group)))
  }

  // `remove_all` would visit every group, and not just the lost ones.
  for at in 0..lost.size {
    invariant groups.size == old groups.size - at
    invariant every group: List<T> {
      groups.has(group)
        == ((old groups).has(group) and not (lost.position(group) is some(i) and i < at))
    }

    groups.swap_remove(lost.key_at(at))
  }

  groups.add_all(gained)
  Changes { appeared: only_in(gained, lost), vanished: only_in(lost, gained) }
}

// Replaces all the groups with those that these items form at this minimum, and reports the
// difference. If there would be more than the limit, it returns none and changes nothing.
fn regroup_afresh<K: Key + Copy + Owned, T: Key + Ordered + Copy + Owned>(
  edit groups: Set<List<T>>,
  catalog: Catalog<K, T>,
  minimum: Size,
  limit: Size,
) -> Changes<T>? {
  spec items = catalog.items

  claim if result is some(changes) {
    groups.size <= limit
      and reports(changes, old groups, groups)
      and every group: List<T> { groups.has(group) == is_group(items, minimum, group, none) }
  } else {
    identical(groups, old groups) and not form_at_most(items, minimum, limit)
  }

  claim if result is some(changes) and (old groups).has_all(groups) { changes.appeared.is_empty() }

  fresh = groups_of(catalog, minimum, limit)
  if fresh.size > limit { return none }
  changes = Changes { appeared: only_in(fresh, groups), vanished: only_in(groups, fresh) }
  groups = fresh
  changes
}

// Works out the groups that these items form at this minimum. It stops early once it has found more
// than the limit.
fn groups_of<K: Key + Copy + Owned, T: Key + Ordered + Copy + Owned>(
  catalog: Catalog<K, T>,
  minimum: Size,
  limit: Size,
) -> Set<List<T>> {
  claim result.size <= limit + 1
  claim every group in result { is_group(catalog.items, minimum, group, none) }
  claim result.size > limit or every group: List<T> {
    if is_group(catalog.items, minimum, group, none) { result.has(group) }
  }

  traits = catalog.traits()
  proof minimum_theory.all_are_within(catalog.items, minimum, traits)
  var groups = Descent.new(Scope.new(catalog, traits, none, max(minimum, 1)))
  var found = Set<List<T>>()
  for count in 0..limit + 1 {
    invariant found.size == count
    invariant every each in found { is_group(catalog.items, minimum, each, none) }
    invariant every each: List<T> {
      groups.is_left(each) == (is_group(catalog.items, minimum, each, none) and not found.has(each))
    }

    group = groups.next() else break
    found.add(group.traits)
  }

  found
}

// Returns the groups that `others` doesn't have, from general to specific.
fn only_in<T: Key + Ordered + Copy + Owned>(
  groups: Set<List<T>>,
  others: Set<List<T>>,
) -> List<List<T>> {
  claim every group: List<T> {
    result.has(group) == (groups.has(group) and not others.has(group))
  }

  claim is_general_first(result)
  claim if every group in groups { others.has(group) } { result.is_empty() }

  general_first(groups.difference(others).into_list())
}

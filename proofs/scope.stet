// Shows which sets of traits are a scope's groups. Nothing here is compiled.

part of scope

// A trait that too few items have is in no wanted group, and no such group implies it.
proof fn rare_traits_are_idle<K: Key + Copy, T: Ordered>(
  items: Map<K, List<T>>,
  traits: [T],
  common: [T],
  ignored: K?,
  minimum: Int,
) {
  require every each: T {
    common.has(each) == (traits.has(each) and match_count(items, [each], none) >= minimum)
  }

  claim every group: List<T> {
    if match_count(items, group, ignored) >= minimum {
      is_closed(items, ignored, common, group) == is_closed(items, ignored, traits, group)
    }
  } by {
    prove every each in traits {
      if implies(items, group, each, ignored) { common.has(each) }
    } by {
      count_theory.implied_has_no_fewer(items, group, [each], ignored)
    }
  }
}

// All that some traits imply is a group, with the same items.
internal proof fn implied_is_wanted<K: Key + Copy + Owned, T: Key + Ordered + Copy + Owned>(
  scope: Scope<K, T>,
  picked: [T],
  group: [T],
) {
  spec items = scope.catalog.items

  require is_within(picked, scope.traits),
    match_count(items, picked, scope.ignored) >= scope.minimum
  require is_set(group),
    every each: T {
      group.has(each) == (scope.traits.has(each) and implies(items, picked, each, scope.ignored))
    }

  claim scope.is_wanted(group) and is_within(picked, group)
  claim every key, own in items {
    key == scope.ignored or is_within(group, own) == is_within(picked, own)
  }

  count_theory.implied_has_no_fewer(items, picked, group, scope.ignored)
}

// Of two different groups, the lower has a first trait that the upper lacks.
internal spec fn step_between<T: Ordered + Copy>(upper: [T], lower: [T]) -> T? {
  opaque

  claim if is_set(upper) and is_set(lower) and is_within(upper, lower) and upper != lower {
    result is some(each) and is_first_further(upper, lower, each)
  }

  if lower.find_where(each => not upper.has(each)) is some(at) { return lower[at] }
  if is_set(upper) and is_set(lower) and is_within(upper, lower) {
    proof trait_sets.same_traits(upper, lower)
  }

  none
}

// The groups that a search is after. They're the natural groups with enough items, as they'd be if
// the items had no traits but the scope's.

part proofs/scope

import ./catalog { Catalog }
import ./proofs/count_theory
import ./proofs/natural_theory { is_closed }
import ./rules { implies, match_count }
import ./selection { Selection }
import ./trait_sets { has, is_after, is_set, is_within }

internal type Scope<K: Key + Copy + Owned, T: Key + Ordered + Copy + Owned> {
  internal readonly catalog: read Catalog<K, T>,
  internal readonly traits: List<T>,
  // The same traits, to look one up.
  trait_set: Set<T>,
  // The key of an item that doesn't count.
  internal readonly ignored: K?,
  internal readonly minimum: Int,
}
  claim is_set(@traits) and @minimum >= 1
  claim every each: T { @trait_set.has(each) == @traits.has(each) }

internal spec fn Scope.is_wanted(self, group: [T]) -> Bool {
  is_closed(@catalog.items, @ignored, @traits, group)
    and match_count(@catalog.items, group, @ignored) >= @minimum
}

internal spec fn Scope.has_lower(self, group: [T]) -> Bool {
  opaque

  any lower: List<T> {
    @is_wanted(lower) and is_within(group, lower) and lower != group
  }
}

// Whether this is one of the scope's traits that comes after `last`, and that the group lacks.
internal spec fn Scope.is_further(self, group: [T], last: T?, each: T) -> Bool {
  @traits.has(each) and is_after(each, last) and not group.has(each)
}

// Whether this is the first of the lower group's traits that the upper one lacks.
internal spec fn is_first_further<T: Ordered>(upper: [T], lower: [T], each: T) -> Bool {
  lower.has(each)
    and not upper.has(each)
    and every other in lower { upper.has(other) or not other < each }
}

// Returns the scope of the groups within these traits that have at least `minimum` items.
internal fn Scope.new(
  catalog: Catalog<K, T>,
  traits: [T],
  ignored: K?,
  minimum: Int,
) -> Scope<K, T> {
  from catalog

  proved require is_set(traits) and minimum >= 1
  claim identical(result.catalog, catalog) and result.ignored == ignored
  claim result.minimum == minimum
  claim every group: List<T> {
    result.is_wanted(group)
      == (is_closed(catalog.items, ignored, traits, group)
        and match_count(catalog.items, group, ignored) >= minimum)
  }

  common = traits.filter(each => catalog.holder_count(each) >= minimum)
  proof rare_traits_are_idle(catalog.items, traits, common, ignored, minimum)
  Scope { catalog, trait_set: Set.of(common), traits: common, ignored, minimum }
}

// Returns true if this is one of the scope's traits, and the items in these rows all have it.
internal fn Scope.is_shared(self, rows: Selection, each: T) -> Bool {
  proved require @catalog.has_rows(rows)
  claim result == (@catalog.is_shared(rows, each) and @traits.has(each))

  @catalog.all_have(rows, each) and @trait_set.has(each)
}

// Returns true if this is one of the scope's traits, and the group lacks it.
internal inline fn Scope.is_missing_from(self, group: [T], each: T) -> Bool {
  proved require is_set(group)
  claim result == @is_further(group, none, each)

  not has(group, each) and @trait_set.has(each)
}

// Returns the scope's traits that come after `last`.
internal fn Scope.traits_after(self, last: T?) -> [T] {
  claim is_set(result)
  claim every each: T {
    result.has(each) == (@traits.has(each) and is_after(each, last))
  }

  @traits[@traits.partition_point(each => not is_after(each, last))..]
}

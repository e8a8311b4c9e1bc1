// Goes through a scope's groups, from the most general one down. A group has fewer items than those
// above it, so the descent turns back at the first that's too small.
//
// Each group is reached only once, so none has to be remembered: a step down adds a later trait
// than the step before it did, and mustn't bring an earlier one along. This is Kuznetsov's
// "Close-by-One".

part proofs/descending

import ./proofs/counting
import ./rules { implies, match_count }
import ./scope { Part, Scope, have_own_traits, is_after, is_first_further }
import ./selection { Selection }
import ./trait_sets { has, is_set, is_within, same_traits }

internal type Descent<K: Key + Copy + Owned, T: Key + Ordered + Copy + Owned> {
  internal readonly scope: Scope<K, T>,
  pending: List<Branch<T>>,
}
  claim every branch in @pending { is_sound(@scope, branch) }
  claim are_apart(@pending)

// A step that's still to be tried, which stands for all the groups that are reached through it.
//
// One group can have thousands, and the caller may stop long before their turn. So they share its
// traits, and their own aren't worked out until then.
data Branch<T: Owned> {
  above: Frozen<List<T>>,
  // The step to the most general group adds no trait.
  added: T?,
  rows: Selection,
}

internal data Group<T: Owned> { traits: List<T>, rows: Selection }

// Whether `next` has yet to return this group.
internal spec fn Descent.is_left(self, group: [T]) -> Bool {
  opaque

  @scope.is_wanted(group) and any branch in @pending { leads_to(branch, group) }
}

internal fn Descent.new(take scope: Scope<K, T>) -> Descent<K, T> {
  claim identical(result.scope, old scope)
  claim every group: List<T> { result.is_left(group) == (old scope).is_wanted(group) }

  var pending = List<Branch<T>>()
  rows = scope.catalog.select([], scope.ignored)
  if rows.size >= scope.minimum {
    pending.push(Branch { above: Frozen.of(List<T>()), added: none, rows })
  }

  Descent { scope, pending }
}

// Returns another group, or none if there are no more.
internal fn Descent.next(edit self) -> Group<T>? {
  claim identical(@scope, old @scope)
  claim if result is some(found) {
    (old self).is_left(found.traits)
      and @scope.catalog.selects(found.rows, found.traits, @scope.ignored)
  }

  claim if result is some(found) {
    every group: List<T> {
      @is_left(group) == ((old self).is_left(group) and group != found.traits)
    }
  } else {
    every group: List<T> { not (old self).is_left(group) and not @is_left(group) }
  }

  while @pending.pop() is some(branch) {
    group = group_of(@scope, branch) else continue
    @pending.append(branches_from(@scope, group, branch))
    return Group { traits: group, rows: branch.rows }
  }

  none
}

// Returns the traits that a branch's rows share, or none if the step brings an earlier one along.
fn group_of<K: Key + Copy + Owned, T: Key + Ordered + Copy + Owned>(
  scope: Scope<K, T>,
  branch: Branch<T>,
) -> List<T>? {
  proved require is_sound(scope, branch)

  candidates = scope.catalog.narrowest(branch.rows, scope.traits)
  earlier = candidates[..candidates.partition_point(each => not is_after(each, branch.added))]

  // Where traits are ranges, it's the nearest that comes along.
  for each in reverse earlier {
    if not is_known(branch, each) and scope.is_shared(branch.rows, each) { return none }
  }

  candidates.filter(each => {
    is_known(branch, each) or (is_after(each, branch.added) and scope.is_shared(branch.rows, each))
  })
}

fn is_known<T: Ordered + Owned>(branch: Branch<T>, each: T) -> Bool {
  proved require is_set(branch.above.value)

  each == branch.added or has(branch.above.value, each)
}

// Returns the steps down from a branch's group.
fn branches_from<K: Key + Copy + Owned, T: Key + Ordered + Copy + Owned>(
  scope: Scope<K, T>,
  group: [T],
  branch: Branch<T>,
) -> List<Branch<T>> {
  parts = scope.parts(group, branch.rows, branch.added)
  if parts.is_empty() { return [] }

  above = Frozen.of(copy group)
  var branches = List<Branch<T>>()
  for part in take parts {
    branches.push(Branch { above, added: part.added, rows: part.rows })
  }

  branches
}

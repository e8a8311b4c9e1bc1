// Goes through a scope's groups, from the most general one down. A group has fewer items than those
// above it, so the descent turns back at the first that's too small.
//
// Each group is reached only once, so none has to be remembered: a step down adds a later trait
// than the step before it did, and mustn't bring an earlier one along. This is Kuznetsov's
// "Close-by-One".

part proofs/descent

import ./catalog
import ./proofs/count_theory
import ./rules { implies }
import ./parts { Part, lead_down }
import ./scope { Scope, implied_is_wanted, step_between }
import ./selection { Selection }
import ./trait_sets { has, is_after, is_set, is_within }

internal type Descent<K: Key + Copy + Owned, T: Key + Ordered + Copy + Owned> {
  internal readonly scope: Scope<K, T>,
  pending: List<Branch<T>>,
}
  claim every branch in @pending { is_sound(@scope, branch) }
  claim are_apart(@pending)
  // However deep it goes, no two steps that are waiting add the same trait. So between them they
  // have no more rows than the catalog's index does.
  claim are_in_order(@pending)

// A step that's still to be tried, which stands for all the groups that are reached through it.
//
// One group can have thousands, and the caller may stop long before their turn. So they share its
// traits, and their own aren't worked out until then.
data Branch<T: Owned> {
  above: Frozen<List<T>>,
  // The step to the most general group adds no trait.
  added: T?,
  rows: Selection,
}

internal data Group<T: Owned> { traits: List<T>, rows: Selection }

// Whether `next` has yet to return this group.
internal spec fn Descent.is_left(self, group: [T]) -> Bool {
  opaque

  @scope.is_wanted(group) and is_led_to(@pending, group)
}

internal fn Descent.new(take scope: Scope<K, T>) -> Descent<K, T> {
  claim identical(result.scope, old scope)
  claim every group: List<T> { result.is_left(group) == (old scope).is_wanted(group) }

  var pending = List<Branch<T>>()
  rows = scope.catalog.select([], scope.ignored)
  proof catalog.rows_are_matches(scope.catalog, rows, [], scope.ignored)
  prove every group: List<T> {
    if scope.is_wanted(group) { rows.size >= scope.minimum }
  } by {
    count_theory.implied_has_no_fewer(scope.catalog.items, group, [], scope.ignored)
  }

  if rows.size >= scope.minimum {
    pending.push(Branch { above: Frozen.of(List<T>()), added: none, rows })
  }

  Descent { scope, pending }
}

// Returns another group, or none if there are no more.
internal fn Descent.next(edit self) -> Group<T>? {
  claim identical(@scope, old @scope)
  claim if result is some(found) {
    (old self).is_left(found.traits)
      and @scope.catalog.selects(found.rows, found.traits, @scope.ignored)
  }

  claim if result is some(found) {
    every group: List<T> {
      @is_left(group) == ((old self).is_left(group) and group != found.traits)
    }
  } else {
    every group: List<T> { not (old self).is_left(group) and not @is_left(group) }
  }

  while not @pending.is_empty() {
    invariant every group: List<T> {
      (old self).is_left(group) == (@scope.is_wanted(group) and is_led_to(@pending, group))
    }

    decreases @pending.size

    spec before = @pending
    branch = @pending.remove(@pending.size - 1)
    proof last_is_replaced(before, [], @pending)
    group = group_of(@scope, branch) else continue
    steps = steps_from(@scope, branch, group)
    proof last_is_replaced(before, steps, @pending + steps)
    proof order_is_kept(before, steps)
    @pending.append(steps)
    return Group { traits: group, rows: branch.rows }
  }

  none
}

// Returns the traits that a branch's rows share, or none if the step brings an earlier one along.
fn group_of<K: Key + Copy + Owned, T: Key + Ordered + Copy + Owned>(
  scope: Scope<K, T>,
  branch: Branch<T>,
) -> List<T>? {
  proved require is_sound(scope, branch)
  claim if result is some(head) {
    is_head(scope, branch, head)
  } else {
    leads_nowhere(scope, branch)
  }

  proof shared_is_below(scope, branch)
  candidates = scope.catalog.traits_to_try(branch.rows, scope.traits)
  first_later = candidates.partition_point(each => not is_after(each, branch.added))

  // Where traits are ranges, it's the nearest that comes along.
  for at in reverse 0..first_later {
    each = candidates[at]
    if not is_picked(branch, each) and scope.is_shared(branch.rows, each) { return none }
  }

  var head = List<T>()
  for at, each in candidates {
    invariant is_set(head) and every other: T {
      head.has(other) == (candidates[..at].has(other) and is_in_head(scope, branch, other))
    }

    if is_picked(branch, each) or (at >= first_later and scope.is_shared(branch.rows, each)) {
      head.push(each)
    }
  }

  proof shared_is_head(scope, branch, head)
  head
}

fn is_picked<T: Ordered + Copy + Owned>(branch: Branch<T>, each: T) -> Bool {
  proved require is_set(branch.above.value)
  claim result == picked(branch).has(each)

  each == branch.added or has(branch.above.value, each)
}

// Returns the steps down from a branch's own group.
fn steps_from<K: Key + Copy + Owned, T: Key + Ordered + Copy + Owned>(
  scope: Scope<K, T>,
  branch: Branch<T>,
  head: [T],
) -> List<Branch<T>> {
  proved require is_sound(scope, branch) and is_head(scope, branch, head)
  claim take_over(scope, branch, head, result) and come_after(branch, result)

  found = parts.of(scope, head, branch.rows, branch.added)
  spec all = found
  var steps = List<Branch<T>>()
  if not found.is_empty() {
    above = Frozen.of(copy head)
    for at, part in take found {
      invariant steps.size == at and every i in 0..at { is_step(head, all[i], steps[i]) }

      steps.push(Branch { above, added: part.added, rows: part.rows })
    }
  }

  proof steps_take_over(scope, branch, head, all, steps)
  steps
}

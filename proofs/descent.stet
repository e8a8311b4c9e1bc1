// Shows that a descent reaches each group once. Nothing here is compiled.

part of descent

// The traits that a branch's rows were picked by.
spec fn picked<T: Copy + Owned>(branch: Branch<T>) -> [T] {
  if branch.added is some(added) { branch.above.value + [added] } else { branch.above.value }
}

// Whether a branch has the rows with its traits, which are the scope's, and they're enough.
spec fn is_sound<K: Key + Copy + Owned, T: Key + Ordered + Copy + Owned>(
  scope: Scope<K, T>,
  branch: Branch<T>,
) -> Bool {
  is_set(branch.above.value)
    and is_within(picked(branch), scope.traits)
    and scope.catalog.selects(branch.rows, picked(branch), scope.ignored)
    and branch.rows.size >= scope.minimum
}

// Whether this group, if it's wanted, is the branch's own or is reached through it.
spec fn leads_to<T: Ordered + Copy + Owned>(branch: Branch<T>, group: [T]) -> Bool {
  is_within(picked(branch), group)
    and every each in group { picked(branch).has(each) or is_after(each, branch.added) }
}

// Whether no group is reached through two of these.
spec fn are_apart<T: Ordered + Copy + Owned>(branches: [Branch<T>]) -> Bool {
  opaque

  every j in 0..branches.size {
    every i in 0..j {
      every group: List<T> {
        not (leads_to(branches[i], group) and leads_to(branches[j], group))
      }
    }
  }
}

// Whether each of these adds a later trait than those before it do.
spec fn are_in_order<T: Ordered + Owned>(branches: [Branch<T>]) -> Bool {
  every j in 0..branches.size {
    every i in 0..j {
      branches[j].added is some(added) and is_after(added, branches[i].added)
    }
  }
}

spec fn come_after<T: Ordered + Owned>(branch: Branch<T>, steps: [Branch<T>]) -> Bool {
  are_in_order(steps)
    and every step in steps { step.added is some(added) and is_after(added, branch.added) }
}

spec fn is_led_to<T: Ordered + Copy + Owned>(branches: [Branch<T>], group: [T]) -> Bool {
  any branch in branches { leads_to(branch, group) }
}

spec fn is_in_head<K: Key + Copy + Owned, T: Key + Ordered + Copy + Owned>(
  scope: Scope<K, T>,
  branch: Branch<T>,
  each: T,
) -> Bool {
  scope.traits.has(each) and scope.catalog.is_shared(branch.rows, each)
}

// Whether this is the branch's own group, which is above all the others that it leads to.
spec fn is_head<K: Key + Copy + Owned, T: Key + Ordered + Copy + Owned>(
  scope: Scope<K, T>,
  branch: Branch<T>,
  head: [T],
) -> Bool {
  scope.is_wanted(head)
    and leads_to(branch, head)
    and scope.catalog.selects(branch.rows, head, scope.ignored)
    and every group: List<T> {
      if scope.is_wanted(group) and leads_to(branch, group) { is_within(head, group) }
    }
}

spec fn leads_nowhere<K: Key + Copy + Owned, T: Key + Ordered + Copy + Owned>(
  scope: Scope<K, T>,
  branch: Branch<T>,
) -> Bool {
  every group: List<T> { not (scope.is_wanted(group) and leads_to(branch, group)) }
}

// Whether these steps lead to all that the branch does but its own group, and each in one way.
spec fn take_over<K: Key + Copy + Owned, T: Key + Ordered + Copy + Owned>(
  scope: Scope<K, T>,
  branch: Branch<T>,
  head: [T],
  steps: [Branch<T>],
) -> Bool {
  are_apart(steps)
    and (every step in steps { is_sound(scope, step) })
    and (every group: List<T> {
      if is_led_to(steps, group) { leads_to(branch, group) and group != head }
    })
    and every group: List<T> {
      if scope.is_wanted(group) and leads_to(branch, group) and group != head {
        is_led_to(steps, group)
      }
    }
}

// Each group that a branch leads to has every trait that its rows share.
proof fn shared_is_below<K: Key + Copy + Owned, T: Key + Ordered + Copy + Owned>(
  scope: Scope<K, T>,
  branch: Branch<T>,
) {
  require is_sound(scope, branch)
  claim scope.catalog.has_rows(branch.rows)
  claim every each in picked(branch) { scope.catalog.is_shared(branch.rows, each) }
  claim every group: List<T> {
    every each in scope.traits {
      if scope.is_wanted(group)
          and leads_to(branch, group)
          and scope.catalog.is_shared(branch.rows, each) {
        group.has(each)
      }
    }
  } by {
    prove implies(scope.catalog.items, group, each, scope.ignored)
  }
}

proof fn shared_is_head<K: Key + Copy + Owned, T: Key + Ordered + Copy + Owned>(
  scope: Scope<K, T>,
  branch: Branch<T>,
  head: [T],
) {
  require is_sound(scope, branch), is_set(head)
  require every each: T { head.has(each) == is_in_head(scope, branch, each) }
  require every each in head { picked(branch).has(each) or is_after(each, branch.added) }
  claim is_head(scope, branch, head)

  catalog.rows_are_matches(scope.catalog, branch.rows, picked(branch), scope.ignored)
  implied_is_wanted(scope, picked(branch), head)
  shared_is_below(scope, branch)
}

// Whether `step` goes from this group to one of its parts.
spec fn is_step<T: Ordered + Owned>(group: [T], part: Part<T>, step: Branch<T>) -> Bool {
  step.above.value == group and step.added == part.added and identical(step.rows, part.rows)
}

proof fn steps_take_over<K: Key + Copy + Owned, T: Key + Ordered + Copy + Owned>(
  scope: Scope<K, T>,
  branch: Branch<T>,
  head: [T],
  parts: [Part<T>],
  steps: [Branch<T>],
) {
  require is_head(scope, branch, head), lead_down(scope, head, branch.added, parts)
  require steps.size == parts.size, every at, part in parts { is_step(head, part, steps[at]) }
  claim take_over(scope, branch, head, steps)
  claim come_after(branch, steps)

  prove every at, step in steps {
    picked(step) == head + [parts[at].added] and is_sound(scope, step)
  }

  prove every j in 0..steps.size {
    every i in 0..j {
      every group: List<T> {
        not (leads_to(steps[i], group) and leads_to(steps[j], group))
      }
    }
  } by {
    prove picked(steps[i]).has(parts[i].added) and picked(steps[j]).has(parts[j].added)
  }

  prove every at, step in steps {
    every group: List<T> {
      if leads_to(step, group) { leads_to(branch, group) and group != head }
    }
  } by {
    prove picked(step).has(parts[at].added)
  }

  prove every group: List<T> {
    if scope.is_wanted(group) and leads_to(branch, group) and group != head {
      is_led_to(steps, group)
    }
  } by {
    if step_between(head, group) is some(added) {
      prove is_after(added, branch.added)
      prove any part in parts { part.added == added }
      if parts.find_where(part => part.added == added) is some(at) {
        prove leads_to(steps[at], group)
      }
    }
  }
}

// Putting some steps in the last branch's place keeps them all apart, if they lead nowhere new.
proof fn last_is_replaced<T: Ordered + Copy + Owned>(
  before: [Branch<T>],
  steps: [Branch<T>],
  after: [Branch<T>],
) {
  require before.size > 0, are_apart(before), are_apart(steps)
  require identical(after, before[..before.size - 1] + steps)
  require every group: List<T> {
    if is_led_to(steps, group) { leads_to(before[before.size - 1], group) }
  }

  claim are_apart(after)
  claim every group: List<T> {
    is_led_to(after, group)
      == if leads_to(before[before.size - 1], group) {
        is_led_to(steps, group)
      } else {
        is_led_to(before, group)
      }
  }
}

proof fn order_is_kept<T: Ordered + Owned>(before: [Branch<T>], steps: [Branch<T>]) {
  require before.size > 0, are_in_order(before), come_after(before[before.size - 1], steps)
  claim are_in_order(before[..before.size - 1] + steps)
}

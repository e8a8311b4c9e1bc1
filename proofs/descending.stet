// Shows that a descent reaches each group once. Nothing here is compiled.

part of descent

// The traits that a branch's rows were picked by.
spec fn picked<T: Copy + Owned>(branch: Branch<T>) -> [T] {
  if branch.added is some(added) { branch.above.value + [added] } else { branch.above.value }
}

// Whether a branch has the rows with its traits, which are the scope's, and they're enough.
spec fn is_sound<K: Key + Copy + Owned, T: Key + Ordered + Copy + Owned>(
  scope: Scope<K, T>,
  branch: Branch<T>,
) -> Bool {
  is_set(branch.above.value)
    and is_within(picked(branch), scope.traits)
    and scope.catalog.selects(branch.rows, picked(branch), scope.ignored)
    and branch.rows.size >= scope.minimum
}

// Whether this group, if it's wanted, is the branch's own or is reached through it.
spec fn leads_to<T: Ordered + Copy + Owned>(branch: Branch<T>, group: [T]) -> Bool {
  is_within(picked(branch), group)
    and every each in group { picked(branch).has(each) or is_after(each, branch.added) }
}

// Whether no group is reached through two of these.
spec fn are_apart<T: Ordered + Copy + Owned>(branches: [Branch<T>]) -> Bool {
  opaque

  every j in 0..branches.size {
    every i in 0..j {
      every group: List<T> {
        not (leads_to(branches[i], group) and leads_to(branches[j], group))
      }
    }
  }
}

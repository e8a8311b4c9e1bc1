// Shows that a descent reaches each group once. Nothing here is compiled.

part of descent

// Whether these are some of the rows, in ascending order.
spec fn are_rows<T: Owned>(tallies: [Tally<T>], rows: [Int]) -> Bool {
  is_set(rows) and every row in rows { 0 <= row < tallies.size }
}

spec fn matches<T: Ordered + Owned>(tallies: [Tally<T>], row: Int, traits: [T]) -> Bool {
  0 <= row < tallies.size and is_within(traits, tallies[row].traits)
}

// Whether these are just the rows that have all these traits.
spec fn are_rows_with<T: Ordered + Owned>(tallies: [Tally<T>], rows: [Int], traits: [T]) -> Bool {
  are_rows(tallies, rows)
    and every row in 0..tallies.size { rows.has(row) == matches(tallies, row, traits) }
}

spec fn row_has<T: Ordered + Owned>(tallies: [Tally<T>], row: Int, each: T) -> Bool {
  0 <= row < tallies.size and tallies[row].traits.has(each)
}

// Which of these rows have this trait.
spec fn having<T: Ordered + Owned>(tallies: [Tally<T>], rows: [Int], each: T) -> [Int] {
  claim if is_set(rows) { is_set(result) }

  rows.filter(row => row_has(tallies, row, each))
}

spec fn is_shared<T: Ordered + Owned>(tallies: [Tally<T>], rows: [Int], each: T) -> Bool {
  every row in rows { row_has(tallies, row, each) }
}

// Whether this is the first trait that the rows share, other than the group's.
spec fn is_first<T: Ordered + Owned>(
  tallies: [Tally<T>],
  rows: [Int],
  group: [T],
  each: T,
) -> Bool {
  not group.has(each) and is_shared(tallies, rows, each) and every other: T {
    if other < each and is_shared(tallies, rows, other) { group.has(other) }
  }
}

spec fn count_at<T: Owned>(tallies: [Tally<T>], row: Int) -> Int {
  if 0 <= row < tallies.size { tallies[row].count } else { 0 }
}

spec fn total_in<T: Owned>(tallies: [Tally<T>], rows: [Int]) -> Int {
  opaque

  rows.sum(row => count_at(tallies, row))
}

// Whether a branch has one of the groups that are wanted, and its rows.
spec fn is_sound<T: Ordered + Owned>(tallies: [Tally<T>], minimum: Int, branch: Branch<T>) -> Bool {
  is_wanted(tallies, minimum, branch.group)
    and branch.rows.size > 0
    and are_rows_with(tallies, branch.rows, branch.group)
}

// Whether this group, if it's wanted, is the branch's own or is reached through it.
spec fn leads_to<T: Ordered + Owned>(branch: Branch<T>, group: [T]) -> Bool {
  is_within(branch.group, group)
    and every each in group { branch.group.has(each) or is_after(each, branch.added) }
}

// Whether no group is reached through two of these.
spec fn are_apart<T: Ordered + Owned>(branches: [Branch<T>]) -> Bool {
  opaque

  every j in 0..branches.size {
    every i in 0..j {
      every group: List<T> {
        not (leads_to(branches[i], group) and leads_to(branches[j], group))
      }
    }
  }
}

// Whether adding this trait is a step down from the branch, if it leaves enough items.
spec fn can_add<T: Ordered + Owned>(tallies: [Tally<T>], branch: Branch<T>, each: T) -> Bool {
  is_after(each, branch.added)
    and having(tallies, branch.rows, each).size > 0
    and is_first(tallies, having(tallies, branch.rows, each), branch.group, each)
}

// Whether `step` adds a later trait than the branch did, and has no new trait before that one.
spec fn goes_down<T: Ordered + Owned>(branch: Branch<T>, step: Branch<T>) -> Bool {
  step.added is some(added)
    and is_after(added, branch.added)
    and step.group.has(added)
    and not branch.group.has(added)
    and is_within(branch.group, step.group)
    and every each in step.group { branch.group.has(each) or not each < added }
}

spec fn is_step<T: Ordered + Owned>(
  tallies: [Tally<T>],
  minimum: Int,
  branch: Branch<T>,
  step: Branch<T>,
) -> Bool {
  opaque

  is_sound(tallies, minimum, step)
    and goes_down(branch, step)
    and step.added is some(added)
    and step.rows == having(tallies, branch.rows, added)
}

spec fn have_own_traits<T: Ordered + Owned>(steps: [Branch<T>]) -> Bool {
  every j in 0..steps.size {
    every i in 0..j { steps[i].added != steps[j].added }
  }
}

// Whether these are different steps from the branch, and lead to all that's wanted below it.
spec fn are_steps<T: Ordered + Owned>(
  tallies: [Tally<T>],
  minimum: Int,
  branch: Branch<T>,
  steps: [Branch<T>],
) -> Bool {
  (every step in steps { is_step(tallies, minimum, branch, step) })
    and have_own_traits(steps)
    and every group: List<T> {
      if is_wanted(tallies, minimum, group) and leads_to(branch, group) and group != branch.group {
        any step in steps { leads_to(step, group) }
      }
    }
}

proof fn order_is_ignored<T: Ordered + Owned>(a: [Tally<T>], b: [Tally<T>], minimum: Int) {
  require is_permutation(a, b), are_sound(a)
  claim every group: List<T> { total_with(a, group) == total_with(b, group) }
  claim every group: List<T> { is_wanted(a, minimum, group) == is_wanted(b, minimum, group) }
  claim are_sound(b)
}

// A total over some rows can be taken over all of them, with the others counting for nothing.
proof fn total_over_all<T: Owned>(tallies: [Tally<T>], rows: [Int]) {
  require are_rows(tallies, rows)
  decreases rows.size
  claim total_in(tallies, rows) == range_list(0, tallies.size)
    .sum(row => if rows.has(row) { count_at(tallies, row) } else { 0 })

  last = rows.last() else return
  before = rows[..rows.size - 1]
  total_over_all(tallies, before)
  sum_differs_at(
    range_list(0, tallies.size),
    last,
    row => if rows.has(row) { count_at(tallies, row) } else { 0 },
    row => if before.has(row) { count_at(tallies, row) } else { 0 },
  )
}

// Compares the items in some rows with those that have some traits.
proof fn compare_totals<T: Ordered + Owned>(tallies: [Tally<T>], rows: [Int], traits: [T]) {
  require are_sound(tallies), are_rows(tallies, rows)
  claim if every row in rows { matches(tallies, row, traits) } {
    total_in(tallies, rows) <= total_with(tallies, traits)
  }

  claim if every row in 0..tallies.size { rows.has(row) or not matches(tallies, row, traits) } {
    total_in(tallies, rows) >= total_with(tallies, traits)
  }

  claim rows.size > 0 or total_in(tallies, rows) == 0

  total_over_all(tallies, rows)
  prove total_with(tallies, traits)
    == range_list(0, tallies.size)
      .sum(row => if matches(tallies, row, traits) { count_at(tallies, row) } else { 0 })
}

// What's shared by the rows that have some traits is a group, with those same rows.
proof fn shared_is_sound<T: Ordered + Owned>(tallies: [Tally<T>], minimum: Int, branch: Branch<T>) {
  require are_sound(tallies),
    are_rows(tallies, branch.rows),
    total_in(tallies, branch.rows) >= minimum >= 1
  require is_set(branch.group),
    every each: T {
      branch.group.has(each) == is_shared(tallies, branch.rows, each)
    }

  require every row in 0..tallies.size {
    branch.rows.has(row) or not matches(tallies, row, branch.group)
  }

  claim is_sound(tallies, minimum, branch)

  prove are_rows_with(tallies, branch.rows, branch.group)

  compare_totals(tallies, branch.rows, branch.group)
}

// Each group has no more items than all the rows do, and has every trait that those share.
proof fn all_are_below_top<T: Ordered + Owned>(tallies: [Tally<T>], minimum: Int, rows: [Int]) {
  require are_sound(tallies), rows.size == tallies.size, every at, row in rows { row == at }
  claim every group: List<T> {
    if is_wanted(tallies, minimum, group) {
      total_in(tallies, rows) >= minimum and every each: T {
        if is_shared(tallies, rows, each) { group.has(each) }
      }
    }
  }
}

proof fn first_is_step<T: Ordered + Copy + Owned>(
  tallies: [Tally<T>],
  minimum: Int,
  branch: Branch<T>,
  step: Branch<T>,
) {
  require are_sound(tallies),
    is_sound(tallies, minimum, branch),
    total_in(tallies, step.rows) >= minimum >= 1
  require step.added is some(added)
    and can_add(tallies, branch, added)
    and step.rows == having(tallies, branch.rows, added)
  require is_set(step.group),
    every each: T { step.group.has(each) == is_shared(tallies, step.rows, each) }
  claim is_step(tallies, minimum, branch, step)

  added = step.added else return
  rows_with_trait(tallies, branch.rows, branch.group, added)
  shared_is_sound(tallies, minimum, step)
}

proof fn rows_with_trait<T: Ordered + Owned>(
  tallies: [Tally<T>],
  rows: [Int],
  traits: [T],
  added: T,
) {
  require are_rows_with(tallies, rows, traits)
  claim are_rows(tallies, having(tallies, rows, added))
  claim every row in 0..tallies.size {
    having(tallies, rows, added).has(row)
      == (matches(tallies, row, traits) and row_has(tallies, row, added))
  }
}

// A group that has these traits and one more has only rows that have that one.
proof fn has_rows_below<T: Ordered + Owned>(
  tallies: [Tally<T>],
  rows: [Int],
  traits: [T],
  added: T,
  group: [T],
) {
  require are_rows_with(tallies, rows, traits), is_within(traits, group), group.has(added)
  claim every row in 0..tallies.size {
    having(tallies, rows, added).has(row) or not matches(tallies, row, group)
  }
}

// The way to a group is by the first of its traits that the branch's group lacks.
proof fn first_can_be_added<T: Ordered + Copy + Owned>(
  tallies: [Tally<T>],
  minimum: Int,
  branch: Branch<T>,
  group: [T],
  added: T,
) {
  require are_sound(tallies), minimum >= 1, is_sound(tallies, minimum, branch)
  require is_wanted(tallies, minimum, group), leads_to(branch, group)
  require group.has(added),
    not branch.group.has(added),
    every each in group { branch.group.has(each) or not each < added }
  claim can_add(tallies, branch, added)
    and total_in(tallies, having(tallies, branch.rows, added)) >= minimum
  claim every each: T {
    if is_shared(tallies, having(tallies, branch.rows, added), each) { group.has(each) }
  }

  rows = having(tallies, branch.rows, added)
  has_rows_below(tallies, branch.rows, branch.group, added, group)
  compare_totals(tallies, rows, group)
}

// If each trait that can be added has its step, then they lead to all that's wanted below.
proof fn all_are_led_to<T: Ordered + Copy + Owned>(
  tallies: [Tally<T>],
  minimum: Int,
  branch: Branch<T>,
  steps: [Branch<T>],
) {
  require are_sound(tallies), minimum >= 1, is_sound(tallies, minimum, branch)
  require have_own_traits(steps), every step in steps { is_step(tallies, minimum, branch, step) }
  require every each: T {
    if can_add(tallies, branch, each)
        and total_in(tallies, having(tallies, branch.rows, each)) >= minimum {
      any step in steps { step.added == each }
    }
  }

  claim are_steps(tallies, minimum, branch, steps)

  prove every group: List<T> {
    if is_wanted(tallies, minimum, group) and leads_to(branch, group) and group != branch.group {
      any step in steps { leads_to(step, group) }
    }
  } by {
    if group.find_where(each => not branch.group.has(each)) is some(first) {
      added = group[first]
      prove every each in group { branch.group.has(each) or not each < added }
      first_can_be_added(tallies, minimum, branch, group, added)
      prove any step in steps { step.added == added }
      if steps.find_where(step => step.added == added) is some(at) {
        step_leads_on(tallies, minimum, branch, steps[at], group, added)
      }
    } else {
      same_traits(group, branch.group)
    }
  }
}

proof fn step_leads_on<T: Ordered + Owned>(
  tallies: [Tally<T>],
  minimum: Int,
  branch: Branch<T>,
  step: Branch<T>,
  group: [T],
  added: T,
) {
  require is_step(tallies, minimum, branch, step), step.added == added
  require every each in group { branch.group.has(each) or not each < added }
  require every each: T {
    if is_shared(tallies, step.rows, each) { group.has(each) }
  }

  claim leads_to(step, group)
}

// A step leads only to groups below its branch's own, and to none that another step leads to.
proof fn step_stays_below<T: Ordered + Owned>(branch: Branch<T>, step: Branch<T>, group: [T]) {
  require goes_down(branch, step), leads_to(step, group)
  claim leads_to(branch, group) and group != branch.group
}

proof fn steps_part_ways<T: Ordered + Owned>(
  branch: Branch<T>,
  a: Branch<T>,
  b: Branch<T>,
  group: [T],
) {
  require goes_down(branch, a), goes_down(branch, b), a.added != b.added
  claim not (leads_to(a, group) and leads_to(b, group))
}

// Putting its steps in the last branch's place leaves out that branch's own group, and no other.
proof fn steps_take_over<T: Ordered + Owned>(
  tallies: [Tally<T>],
  minimum: Int,
  before: [Branch<T>],
  steps: [Branch<T>],
  after: [Branch<T>],
) {
  require before.size > 0,
    are_apart(before),
    every branch in before { is_sound(tallies, minimum, branch) }
  require are_steps(tallies, minimum, before[before.size - 1], steps),
    identical(after, before[..before.size - 1] + steps)
  claim are_apart(after) and every branch in after { is_sound(tallies, minimum, branch) }
  claim every group: List<T> {
    if is_wanted(tallies, minimum, group) {
      (any branch in after { leads_to(branch, group) })
        == (group != before[before.size - 1].group
          and any branch in before { leads_to(branch, group) })
    }
  }

  last = before[before.size - 1]
  prove every step in steps {
    every group: List<T> {
      if leads_to(step, group) { leads_to(last, group) and group != last.group }
    }
  } by {
    step_stays_below(last, step, group)
  }

  prove every j in 0..steps.size {
    every i in 0..j {
      every group: List<T> {
        not (leads_to(steps[i], group) and leads_to(steps[j], group))
      }
    }
  } by {
    steps_part_ways(last, steps[i], steps[j], group)
  }
}

// Goes through the natural groups that have enough items, from the most general one down. A group
// has fewer items than those above it, so the descent turns back at the first that's too small.
//
// Each group is reached only once, so none has to be remembered: a step down adds a later trait
// than the step before it did, and mustn't bring an earlier one along. This is Kuznetsov's
// "Close-by-One".

part proofs/descending

import ./catalog { Tally, total_with }
import ./trait_sets { has, is_set, is_within, same_traits }

internal type Descent<T: Key + Ordered + Copy + Owned> {
  // The items, of which those with the same traits can share a row. The narrowest come first.
  tallies: List<Tally<T>>,
  minimum: Int,
  pending: List<Branch<T>>,
}
  claim are_sound(@tallies) and @minimum >= 1
  claim every branch in @pending { is_sound(@tallies, @minimum, branch) }
  claim are_apart(@pending)

// A group that's still to come, which stands for all those that are reached through it too.
data Branch<T: Owned> {
  group: List<T>,
  // The rows that have all its traits, in ascending order.
  rows: List<Int>,
  // The trait that the step to it added. The most general group has none.
  added: T?,
}

// Whether this is a natural group of the tallied items, and has at least `minimum` of them.
internal spec fn is_wanted<T: Ordered + Owned>(
  tallies: [Tally<T>],
  minimum: Int,
  group: [T],
) -> Bool {
  is_set(group) and total_with(tallies, group) >= minimum and every each: T {
    group.has(each) or any tally in tallies {
      is_within(group, tally.traits) and not tally.traits.has(each)
    }
  }
}

// Whether these tally sets of traits, and no more items than a collection could hold.
internal spec fn are_sound<T: Ordered + Owned>(tallies: [Tally<T>]) -> Bool {
  (every tally in tallies { is_set(tally.traits) and tally.count >= 0 })
    and total_with(tallies, []) <= 1 << 56
}

// Whether `next` has yet to return this group.
internal spec fn Descent.is_left(self, group: [T]) -> Bool {
  opaque

  is_wanted(@tallies, @minimum, group) and any branch in @pending { leads_to(branch, group) }
}

internal spec fn Descent.count_of(self, group: [T]) -> Int { total_with(@tallies, group) }

// Starts a descent through the groups that have at least `minimum` of these items.
internal fn Descent.new(take tallies: List<Tally<T>>, minimum: Int) -> Descent<T> {
  proved require are_sound(tallies) and minimum >= 1
  claim every group: List<T> {
    result.is_left(group) == is_wanted(old tallies, minimum, group)
  }

  claim every group: List<T> { result.count_of(group) == total_with(old tallies, group) }

  tallies.sort_by_int(tally => tally.traits.size)
  proof order_is_ignored(old tallies, tallies, minimum)
  rows = List.filled_by(tallies.size, row => row)
  proof all_are_below_top(tallies, minimum, rows)
  var pending = List<Branch<T>>()
  if count_in(tallies, rows) >= minimum {
    top = branch_of(tallies, rows, [], none)
    proof shared_is_sound(tallies, minimum, top)
    pending.push(top)
  }

  Descent { tallies, minimum, pending }
}

// Returns another group and its number of items, or none if there are no more.
internal fn Descent.next(edit self) -> Tally<T>? {
  claim every group: List<T> { @count_of(group) == (old self).count_of(group) }
  claim if result is some(found) {
    (old self).is_left(found.traits) and found.count == @count_of(found.traits)
  }

  claim if result is some(found) {
    every group: List<T> {
      @is_left(group) == ((old self).is_left(group) and group != found.traits)
    }
  } else {
    every group: List<T> { not (old self).is_left(group) and not @is_left(group) }
  }

  branch = try @pending.pop()
  steps = steps_from(@tallies, @minimum, branch)
  proof steps_take_over(@tallies, @minimum, old @pending, steps, @pending + steps)
  proof compare_totals(@tallies, branch.rows, branch.group)
  @pending.append(steps)
  Tally { traits: branch.group, count: count_in(@tallies, branch.rows) }
}

// Returns the branches that are one step down from this one.
fn steps_from<T: Key + Ordered + Copy + Owned>(
  tallies: [Tally<T>],
  minimum: Int,
  branch: Branch<T>,
) -> List<Branch<T>> {
  proved require are_sound(tallies) and minimum >= 1 and is_sound(tallies, minimum, branch)
  claim are_steps(tallies, minimum, branch, result)

  parts = rows_by_next_trait(tallies, branch)

  // Wide items have thousands of traits that pick out the same rows.
  var steps = List<Branch<T>>(), tried = Set<List<Int>>()
  for picked, rows in parts {
    invariant every step in steps {
      is_step(tallies, minimum, branch, step) and tried.has(step.rows)
    }

    invariant every step in steps { step.added is some(each) and parts.get(each) == step.rows }
    invariant have_own_traits(steps)
    invariant every each, part in parts {
      if tried.has(part) and is_first(tallies, part, branch.group, each) {
        any step in steps { step.added == each }
      }
    }

    invariant every each, part in parts {
      _rest.has(each) or tried.has(part) or total_in(tallies, part) < minimum
    }

    if count_in(tallies, rows) < minimum or not tried.add(rows) { continue }

    // Of the traits that these rows share, only the first new one can be the step to them.
    added = first_further(tallies, rows, branch.group, known: picked) else continue
    if parts.get(added) != rows { continue }
    step = branch_of(tallies, rows, branch.group, added)
    proof first_is_step(tallies, minimum, branch, step)
    steps.push(step)
  }

  proof all_are_led_to(tallies, minimum, branch, steps)
  steps
}

// Returns which of a branch's rows have each trait that a step from it might add.
//
// One very wide item can be in nearly every group, so the widest row isn't read through. Of the
// traits that it alone has, only the first can be added, since the others would bring that along.
fn rows_by_next_trait<T: Key + Ordered + Copy + Owned>(
  tallies: [Tally<T>],
  branch: Branch<T>,
) -> Map<T, List<Int>> {
  proved require are_sound(tallies) and are_rows(tallies, branch.rows) and branch.rows.size > 0
  proved require is_set(branch.group)
  claim every each, rows in result {
    is_after(each, branch.added) and rows.size > 0 and rows == having(tallies, branch.rows, each)
  }

  claim every each: T {
    if can_add(tallies, branch, each) { result.has(each) }
  }

  widest = branch.rows[branch.rows.size - 1]
  var parts = rows_by_trait(tallies, branch.rows[..branch.rows.size - 1], branch.added)
  first = first_further(tallies, [widest], branch.group)
  if first is some(each) and is_after(each, branch.added) and not parts.has(each) {
    parts[each] = []
  }

  spec before = parts
  for each, edit rows in parts {
    invariant every other: T { parts.has(other) == before.has(other) }
    invariant every other, part in before {
      parts.get(other)
        == if _rest.has(other) or not tallies[widest].traits.has(other) {
          part
        } else {
          part + [widest]
        }
    }

    if has(tallies[widest].traits, each) { rows.push(widest) }
  }

  parts
}

// Returns which of these rows have each trait that comes after `last`.
fn rows_by_trait<T: Key + Ordered + Copy + Owned>(
  tallies: [Tally<T>],
  rows: [Int],
  last: T?,
) -> Map<T, List<Int>> {
  proved require are_sound(tallies) and are_rows(tallies, rows)
  claim every _, part in result { part.size > 0 }
  claim every each: T {
    (result.get(each) else [])
      == if is_after(each, last) { having(tallies, rows, each) } else { [] }
  }

  var parts = Map<T, List<Int>>()
  for at, row in rows {
    invariant every _, part in parts { part.size > 0 }
    invariant every each: T {
      (parts.get(each) else [])
        == if is_after(each, last) { having(tallies, rows[..at], each) } else { [] }
    }

    traits = tallies[row].traits
    for i, each in reverse traits {
      invariant every _, part in parts { part.size > 0 }
      invariant every other: T {
        (parts.get(other) else [])
          == if is_after(other, last) {
            having(tallies, rows[..at], other) + if traits[i..].has(other) { [row] } else { [] }
          } else {
            []
          }
      }

      if not is_after(each, last) { break }
      parts.get_or_insert(each, []).push(row)
    }
  }

  parts
}

fn is_after<T: Ordered>(each: T, last: T?) -> Bool {
  if last is some(other) { other < each } else { true }
}

// Returns the first trait that these rows all have, other than the group's. They all have `known`.
fn first_further<T: Ordered + Copy + Owned>(
  tallies: [Tally<T>],
  rows: [Int],
  group: [T],
  known: T? = none,
) -> T? {
  proved require if known is some(each) { is_shared(tallies, rows, each) }
  proved require are_sound(tallies) and are_rows(tallies, rows) and rows.size > 0 and is_set(group)
  claim every each: T { (result == each) == is_first(tallies, rows, group, each) }

  narrowest = tallies[rows[0]].traits
  narrowest.first_where(
    each => not has(group, each) and (each == known or all_have(tallies, rows, each))
  )
}

// Returns the branch for the traits that these rows all have, which include `known` and `added`.
fn branch_of<T: Ordered + Copy + Owned>(
  tallies: [Tally<T>],
  rows: [Int],
  known: [T],
  added: T?,
) -> Branch<T> {
  proved require are_sound(tallies) and are_rows(tallies, rows) and rows.size > 0 and is_set(known)
  proved require every each: T {
    if each == added or known.has(each) { is_shared(tallies, rows, each) }
  }

  claim result.rows == rows and result.added == added
  claim is_set(result.group)
    and every each: T { result.group.has(each) == is_shared(tallies, rows, each) }

  narrowest = tallies[rows[0]].traits
  var group = List<T>()
  for at, each in narrowest {
    invariant is_set(group) and every other: T {
      group.has(other) == (narrowest[..at].has(other) and is_shared(tallies, rows, other))
    }

    if each == added or has(known, each) or all_have(tallies, rows, each) { group.push(each) }
  }

  Branch { group, rows, added }
}

fn all_have<T: Ordered + Owned>(tallies: [Tally<T>], rows: [Int], each: T) -> Bool {
  proved require are_sound(tallies) and are_rows(tallies, rows)
  claim result == is_shared(tallies, rows, each)

  rows.all(row => has(tallies[row].traits, each))
}

fn count_in<T: Ordered + Owned>(tallies: [Tally<T>], rows: [Int]) -> Int {
  proved require are_sound(tallies) and are_rows(tallies, rows)
  claim result == total_in(tallies, rows)

  var total = 0
  for at, row in rows {
    invariant total >= 0 and total == total_in(tallies, rows[..at])

    proof compare_totals(tallies, rows[..at + 1], [])
    total += tallies[row].count
  }

  total
}

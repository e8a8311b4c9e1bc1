// Goes through the natural groups that have enough items, from the most general one down. A group
// has fewer items than those above it, so the descent turns back at the first that's too small.
//
// Each group is reached only once, so none has to be remembered: a step down adds a later trait
// than the step before it did, and mustn't bring an earlier one along. This is Kuznetsov's
// "Close-by-One".

import ./catalog { Tally }
import ./trait_sets { has }

internal type Descent<T: Key + Ordered + Copy + Owned> {
  // The items, of which those with the same traits can share a row. The narrowest come first.
  tallies: List<Tally<T>>,
  minimum: Int,
  pending: List<Branch<T>>,
}

// A group that's still to come, which stands for all those that are reached through it too.
data Branch<T: Owned> {
  group: List<T>,
  // The rows that have all its traits, in ascending order.
  rows: List<Int>,
  // The trait that the step to it added. The most general group has none.
  added: T?,
}

// Starts a descent through the groups that have at least `minimum` of these items.
internal fn Descent.new(take tallies: List<Tally<T>>, minimum: Int) -> Descent<T> {
  proved require minimum >= 1

  tallies.sort_by_int(tally => tally.traits.size)
  rows = List.filled_by(tallies.size, row => row)
  var pending = List<Branch<T>>()
  if count_in(tallies, rows) >= minimum { pending.push(branch_of(tallies, rows, [], none)) }
  Descent { tallies, minimum, pending }
}

// Returns another group and its number of items, or none if there are no more.
internal fn Descent.next(edit self) -> Tally<T>? {
  branch = try @pending.pop()
  @pending.append(steps_from(@tallies, @minimum, branch))
  Tally { traits: branch.group, count: count_in(@tallies, branch.rows) }
}

// Returns the branches that are one step down from this one.
fn steps_from<T: Key + Ordered + Copy + Owned>(
  tallies: [Tally<T>],
  minimum: Int,
  branch: Branch<T>,
) -> List<Branch<T>> {
  parts = rows_by_next_trait(tallies, branch)

  // Wide items have thousands of traits that pick out the same rows.
  var steps = List<Branch<T>>(), tried = Set<List<Int>>()
  for _, rows in parts {
    if count_in(tallies, rows) < minimum or not tried.add(rows) { continue }

    // Of the traits that these rows share, only the first new one can be the step to them.
    added = first_further(tallies, rows, branch.group) else continue
    if parts.get(added) == rows { steps.push(branch_of(tallies, rows, branch.group, added)) }
  }

  steps
}

// Returns which of a branch's rows have each trait that a step from it might add.
//
// One very wide item can be in nearly every group, so the widest row isn't read through. Of the
// traits that it alone has, only the first can be added, since the others would bring that along.
fn rows_by_next_trait<T: Key + Ordered + Copy + Owned>(
  tallies: [Tally<T>],
  branch: Branch<T>,
) -> Map<T, List<Int>> {
  widest = branch.rows[branch.rows.size - 1]
  var parts = rows_by_trait(tallies, branch.rows[..branch.rows.size - 1], branch.added)
  first = first_further(tallies, [widest], branch.group)
  if first is some(each) and is_after(each, branch.added) and not parts.has(each) {
    parts[each] = []
  }

  for each, edit rows in parts {
    if has(tallies[widest].traits, each) { rows.push(widest) }
  }

  parts
}

// Returns which of these rows have each trait that comes after `last`.
fn rows_by_trait<T: Key + Ordered + Copy + Owned>(
  tallies: [Tally<T>],
  rows: [Int],
  last: T?,
) -> Map<T, List<Int>> {
  var parts = Map<T, List<Int>>()
  for row in rows {
    for each in reverse tallies[row].traits {
      if not is_after(each, last) { break }
      parts.get_or_insert(each, []).push(row)
    }
  }

  parts
}

fn is_after<T: Ordered>(each: T, last: T?) -> Bool {
  if last is some(other) { other < each } else { true }
}

// Returns the first trait that these rows all have, other than the group's.
fn first_further<T: Ordered + Copy + Owned>(tallies: [Tally<T>], rows: [Int], group: [T]) -> T? {
  narrowest = tallies[rows[0]].traits
  narrowest.first_where(each => not has(group, each) and all_have(tallies, rows, each))
}

// Returns the branch for the traits that these rows all have, which include `known` and `added`.
fn branch_of<T: Ordered + Copy + Owned>(
  tallies: [Tally<T>],
  rows: [Int],
  known: [T],
  take added: T?,
) -> Branch<T> {
  narrowest = tallies[rows[0]].traits
  group = narrowest.filter(each => {
    each == added or has(known, each) or all_have(tallies, rows, each)
  })

  Branch { group, rows, added }
}

fn all_have<T: Ordered + Owned>(tallies: [Tally<T>], rows: [Int], each: T) -> Bool {
  rows.all(row => has(tallies[row].traits, each))
}

fn count_in<T: Owned>(tallies: [Tally<T>], rows: [Int]) -> Int {
  rows.sum(row => tallies[row].count)
}

// Compares the package with the model on so few keys and traits that every lookup can be tried.

import lattice { Lattice }
import ./twins { Twins }

// Five traits can form this many groups.
const every_group = 32

type Limit = Int where 0 <= it <= 16
type Minimum = Int where 0 <= it <= 5
type ItemKey = Int where 0 <= it < 7

// An item has the traits whose bits are set, which makes every set of five traits likely.
type Bits = Int where 0 <= it < 32
type Trait = Int where 0 <= it < 5
type Step = insert(ItemKey, Bits) | remove(ItemKey) | rename(Trait, Trait)

fn traits_in(bits: Int) -> List<Int> { [3, 0, 4, 1, 2].filter(each => (bits >> each) & 1 == 1) }

fn after(steps: [Step], group_limit: Size, minimum: Size = 1) -> Twins<Int, Int> {
  var twins = Twins<Int, Int>.new(group_limit, minimum)
  take_steps(edit twins, steps)
  twins
}

fn take_steps(edit twins: Twins<Int, Int>, steps: [Step]) {
  for step in steps {
    match step {
      :insert(key, bits) => twins.insert(key, traits_in(bits))
      :remove(key) => twins.remove(key)
      :rename(old_name, new_name) => twins.rename(old_name, new_name)
    }

    expect twins.actual.groups() == twins.model.groups_by_rule()
  }
}

test "every edit agrees with the model" (steps: List<Step>) { _ = after(steps, every_group) }

test "an edit is refused just when it would pass the limit" (limit: Limit, steps: List<Step>) {
  _ = after(steps, limit)
}

test "edits agree with the model at any minimum" (
  minimum: Minimum,
  limit: Limit?,
  steps: List<Step>,
) {
  _ = after(steps, limit else every_group, minimum)
}

test "the groups depend only on the contents" (steps: List<Step>) {
  edited = after(steps, every_group)
  items = edited.model.items
  var fresh = Lattice<Int, Int>.new(every_group)
  for key in reverse items.keys() { fresh.insert(key, items[key].keys()) }
  expect fresh.groups() == edited.actual.groups()
}

test "every lookup agrees with the model" (steps: List<Step>) {
  twins = after(steps, every_group)
  for bits in 0..32 { twins.lookup(traits_in(bits)) }
}

test "lookups agree with the model at any minimum" (minimum: Minimum, steps: List<Step>) {
  twins = after(steps, every_group, minimum)
  for bits in 0..32 { twins.lookup(traits_in(bits)) }
}

type Trial { minimum: Minimum, steps: List<Step> }

test "changes of the minimum agree with the model" (limit: Limit?, trials: List<Trial>) {
  var twins = Twins<Int, Int>.new(limit else every_group)
  for trial in trials {
    twins.set_minimum(trial.minimum)
    expect twins.actual.groups() == twins.model.groups_by_rule()
    take_steps(edit twins, trial.steps)
  }
}

// Generated steps seldom merge two traits just when the collection is full. No item has trait 5.
test "every rename in a full collection agrees with the model" (
  minimum: Minimum,
  items: [Bits; 4],
) {
  steps = List.filled_by(items.size, key => Step.insert(key, items[key]))
  full = after(steps, after(steps, every_group, minimum).actual.group_count(), minimum)
  for old_name in 0..=5 {
    for new_name in 0..=5 {
      var twins = copy full
      twins.rename(old_name, new_name)
      twins.lookup([old_name])
      twins.lookup([new_name])
    }
  }
}

// Compares the package with the model on items that have many traits.

import random
import ./odd_values { int_for, pair_for, text_for }
import ./twins { Twins }

// An item is a few runs of neighboring traits. Runs nest and overlap, where wide items that were
// drawn a trait at a time would nearly always form every group that they could.
data Run { start: Position, length: Position }
type Position = Int where 0 <= it < 100
type Runs = List<Run> where it.size <= 4
type ItemKey = Int where 0 <= it < 10
type Step = insert(ItemKey, Runs) | remove(ItemKey) | lookup(Runs) | rename(Position, Position)
type Steps = List<Step> where it.size <= 24
type Limit = Int where 0 <= it <= 40
type Minimum = Int where 0 <= it <= 5

// These are out of order, and repeat where runs overlap.
fn traits_in(runs: [Run]) -> List<Int> {
  runs.flat_map(run => List.filled_by(run.length, at => run.start + run.length - at))
}

// Takes the steps with the keys and traits that `key_for` and `trait_for` make from their numbers.
fn compare<K: Key + Ordered + Copy + Owned, T: Key + Ordered + Copy + Owned>(
  steps: [Step],
  limit: Limit?,
  key_for: fn(Int) -> K,
  trait_for: fn(Int) -> T,
  minimum: Size = 1,
) {
  var twins = Twins<K, T>.new(limit else 1024, minimum)
  for step in steps {
    match step {
      :insert(key, runs) => twins.insert(key_for(key), traits_in(runs).map(trait_for))
      :remove(key) => twins.remove(key_for(key))
      :rename(old_name, new_name) => twins.rename(trait_for(old_name), trait_for(new_name))
      :lookup(runs) => twins.lookup(traits_in(runs).map(trait_for))
    }
  }

  // The first few traits of a group often imply the rest.
  for group in twins.model.groups() {
    twins.lookup(group)
    twins.lookup(group.first_items(2))
  }
}

test "wide items agree with the model, as Ints" (steps: Steps, limit: Limit?) {
  compare(steps, limit, int_for, int_for)
}

test "wide items agree with the model, as Texts" (steps: Steps, limit: Limit?) {
  compare(steps, limit, text_for, text_for)
}

test "wide items agree with the model, as tuples" (steps: Steps, limit: Limit?) {
  compare(steps, limit, pair_for, pair_for)
}

test "wide items agree with the model, at any minimum" (
  steps: Steps,
  limit: Limit?,
  minimum: Minimum,
) {
  compare(steps, limit, text_for, text_for, minimum)
}

// A mask that was packed into words would have its seams at these widths.
test "items that differ only in their last traits agree with the model" {
  width = each(8, 9, 32, 33, 64, 65, 128, 129, 257)
  all = List.filled_by(width, at => "trait {at.zero_pad(3)}")
  var twins = Twins<Text, Text>.new(group_limit: 100)
  for missing in all.last_items(3) { twins.insert(missing, all.filter(each => each != missing)) }
  twins.insert("whole", all)
  expect twins.actual.group_count() == 8

  for group in twins.model.groups() { twins.lookup(group) }
  for key in twins.model.items.keys() { twins.remove(key) }
}

// Such an item adds so many groups that the search for them gives way to a scan.
test "an item that overlaps dozens of others agrees with the model" (seed: u32) {
  var rng = random.new(seed), twins = Twins<Int, Int>.new(group_limit: 90 + rng.below(90))
  for key in 0..50 {
    twins.insert(key, [rng.below(30), rng.below(30), 100 + rng.below(200)])
  }

  for _ in 0..4 {
    twins.insert(rng.below(3), List.filled_by(100, at => at).filter(_ => rng.below(8) > 0))
    twins.lookup([rng.below(30), rng.below(30), rng.below(30)])
  }

  for key in 0..3 { twins.remove(key) }
}

// Compares the package with the model on wide items and larger collections, and on other types.

import random
import ./twins { Twins }

// An item is a few runs of neighboring traits. Runs nest and overlap, where wide items that were
// drawn a trait at a time would nearly always form every group that they could.
data Run { start: Position, length: Position }
type Position = Int where 0 <= it < 100
type Runs = List<Run> where it.size <= 4
type ItemKey = Int where 0 <= it < 10
type Step = insert(ItemKey, Runs) | remove(ItemKey) | lookup(Runs) | rename(Position, Position)
type Steps = List<Step> where it.size <= 24
type Limit = Int where 0 <= it <= 40

// These are out of order, and repeat where runs overlap.
fn traits_in(runs: [Run]) -> List<Int> {
  runs.flat_map(run => List.filled_by(run.length, at => run.start + run.length - at))
}

// Takes the steps with the keys and traits that `key_for` and `trait_for` make from their numbers.
fn compare<K: Key + Ordered + Copy + Owned, T: Key + Ordered + Copy + Owned>(
  steps: [Step],
  limit: Limit?,
  key_for: fn(Int) -> K,
  trait_for: fn(Int) -> T,
  minimum: Size = 1,
) {
  var twins = Twins<K, T>.new(limit else 1024, minimum)
  for step in steps {
    match step {
      :insert(key, runs) => twins.insert(key_for(key), traits_in(runs).map(trait_for))
      :remove(key) => twins.remove(key_for(key))
      :rename(old_name, new_name) => twins.rename(trait_for(old_name), trait_for(new_name))
      :lookup(runs) => twins.lookup(traits_in(runs).map(trait_for))
    }
  }

  // The first few traits of a group often imply the rest.
  for group in twins.model.groups() {
    twins.lookup(group)
    twins.lookup(group.first_items(2))
  }
}

// Texts that are easy to confuse or to put in the wrong order. The two spellings of é differ.
const odd_texts: List<Text> = [
  "",
  " ",
  "red",
  "Red",
  "red ",
  "re",
  "\u{e9}",
  "e\u{301}",
  "\u{0}",
  "🦆",
]

// The others share a long prefix, and aren't in their numbers' order.
fn text_for(number: Int) -> Text {
  if number < odd_texts.size { odd_texts[number] } else { "the trait that's numbered {number}" }
}

// Both ends of Int's range, and numbers on each side of zero.
fn int_for(number: Int) -> Int {
  match number {
    1 => Int.max_value()
    2 => Int.min_value()
    else => number - 50
  }
}

fn pair_for(number: Int) -> (Text, Int) { (text_for(number % 12), number / 12 - 3) }

test "wide items agree with the model, as Ints" (steps: Steps, limit: Limit?) {
  compare(steps, limit, int_for, int_for)
}

test "wide items agree with the model, as Texts" (steps: Steps, limit: Limit?) {
  compare(steps, limit, text_for, text_for)
}

test "wide items agree with the model, as tuples" (steps: Steps, limit: Limit?) {
  compare(steps, limit, pair_for, pair_for)
}

test "any texts agree with the model" (items: List<(Text, List<Text>)>, wanted: List<Text>) {
  var twins = Twins<Text, Text>.new(group_limit: 200)
  for (key, traits) in items { twins.insert(key, traits) }
  twins.lookup(wanted)
  for (key, traits) in items {
    twins.lookup(traits.first_items(1))
    twins.remove(key)
  }
}

// Generated steps seldom make long lists, which std sorts and searches in another way.
test "a collection of many items agrees with the model" (seed: u32) {
  var rng = random.new(seed), twins = Twins<Text, Text>.new(group_limit: 100)
  for _ in 0..120 {
    key = text_for(rng.below(60))
    if rng.below(6) == 0 {
      twins.remove(key)
    } else {
      twins.insert(key, List.filled_by(rng.below(6), _ => text_for(rng.below(rng.below(40) + 1))))
    }
  }

  twins.lookup([])
  for number in 0..12 { twins.lookup([text_for(number), text_for(rng.below(3))]) }
}

// A mask that was packed into words would have its seams at these widths.
test "items that differ only in their last traits agree with the model" {
  width = each(8, 9, 32, 33, 64, 65, 128, 129, 257)
  all = List.filled_by(width, at => "trait {at.zero_pad(3)}")
  var twins = Twins<Text, Text>.new(group_limit: 100)
  for missing in all.last_items(3) { twins.insert(missing, all.filter(each => each != missing)) }
  twins.insert("whole", all)
  expect twins.actual.group_count() == 8

  for group in twins.model.groups() { twins.lookup(group) }
  for key in twins.model.items.keys() { twins.remove(key) }
}

// Such an item adds so many groups that the search for them gives way to a scan.
test "an item that overlaps dozens of others agrees with the model" (seed: u32) {
  var rng = random.new(seed), twins = Twins<Int, Int>.new(group_limit: 90 + rng.below(90))
  for key in 0..50 {
    twins.insert(key, [rng.below(30), rng.below(30), 100 + rng.below(200)])
  }

  for _ in 0..4 {
    twins.insert(rng.below(3), List.filled_by(100, at => at).filter(_ => rng.below(8) > 0))
    twins.lookup([rng.below(30), rng.below(30), rng.below(30)])
  }

  for key in 0..3 { twins.remove(key) }
}

type Minimum = Int where 0 <= it <= 5

test "wide items agree with the model, at any minimum" (
  steps: Steps,
  limit: Limit?,
  minimum: Minimum,
) {
  compare(steps, limit, text_for, text_for, minimum)
}

// Many items share each overlap here, and one that has most traits is in most groups.
test "a collection of many items agrees with the model as its minimum changes" (seed: u32) {
  var rng = random.new(seed)
  var twins = Twins<Int, Int>.new(group_limit: 20 + rng.below(60), minimum: 4)
  for _ in 0..60 {
    key = rng.below(40)
    match rng.below(12) {
      0 => twins.set_minimum(rng.below(9))
      1 => twins.remove(key)
      2 => twins.insert(key, List.filled_by(20, at => at).filter(_ => rng.below(8) > 0))
      else => twins.insert(key, List.filled_by(rng.below(5), _ => rng.below(rng.below(20) + 1)))
    }
  }

  for key in twins.model.items.keys().first_items(5) {
    traits = twins.model.items[key].keys()
    twins.lookup(traits)
    twins.lookup(traits.first_items(1))
  }
}

// With this many items, one with few traits has its groups found from the top down at any minimum,
// and their rows take up several words.
test "a collection of many narrow items agrees with the model" (seed: u32, minimum: Minimum) {
  var rng = random.new(seed), twins = Twins<Int, Int>.new(group_limit: 1000, minimum: minimum)
  fillers = List.filled_by(3, _ => List.filled_by(rng.below(4), _ => rng.below(6)))
  for key in 0..140 {
    traits = if rng.below(20) == 0 { [rng.below(6), rng.below(6)] } else { fillers[key % 3] }
    twins.actual.insert(key, traits)
    twins.model.items[key] = Set.of(traits)
  }

  for _ in 0..8 {
    key = rng.below(280)
    traits = List.filled_by(rng.below(4), _ => rng.below(8))
    twins.insert(key, traits)
    if rng.below(2) == 0 {
      twins.remove(if rng.below(2) == 0 { key } else { rng.below(140) })
    }

    twins.lookup(traits)
  }
}

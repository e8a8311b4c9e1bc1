// Compares the package with the model on collections of dozens of items or more.

import random
import ./odd_values { text_for }
import ./twins { Twins }

type Minimum = Int where 0 <= it <= 5

// Generated steps seldom make long lists, which std sorts and searches in another way.
test "a collection of many items agrees with the model" (seed: u32) {
  var rng = random.new(seed), twins = Twins<Text, Text>.new(group_limit: 100)
  for _ in 0..120 {
    key = text_for(rng.below(60))
    if rng.below(6) == 0 {
      twins.remove(key)
    } else {
      twins.insert(key, List.filled_by(rng.below(6), _ => text_for(rng.below(rng.below(40) + 1))))
    }
  }

  twins.lookup([])
  for number in 0..12 { twins.lookup([text_for(number), text_for(rng.below(3))]) }
}

// Many items share each overlap here, and one that has most traits is in most groups.
test "a collection of many items agrees with the model as its minimum changes" (seed: u32) {
  var rng = random.new(seed)
  var twins = Twins<Int, Int>.new(group_limit: 20 + rng.below(60), minimum: 4)
  for _ in 0..60 {
    key = rng.below(40)
    match rng.below(12) {
      0 => twins.set_minimum(rng.below(9))
      1 => twins.remove(key)
      2 => twins.insert(key, List.filled_by(20, at => at).filter(_ => rng.below(8) > 0))
      else => twins.insert(key, List.filled_by(rng.below(5), _ => rng.below(rng.below(20) + 1)))
    }
  }

  for key in twins.model.items.keys().first_items(5) {
    traits = twins.model.items[key].keys()
    twins.lookup(traits)
    twins.lookup(traits.first_items(1))
  }
}

// With this many items, one with few traits has its groups found from the top down at any minimum,
// and their rows take up several words.
test "a collection of many narrow items agrees with the model" (seed: u32, minimum: Minimum) {
  var rng = random.new(seed), twins = Twins<Int, Int>.new(group_limit: 1000, minimum: minimum)
  fillers = List.filled_by(3, _ => List.filled_by(rng.below(4), _ => rng.below(6)))
  for key in 0..140 {
    traits = if rng.below(20) == 0 { [rng.below(6), rng.below(6)] } else { fillers[key % 3] }
    twins.actual.insert(key, traits)
    twins.model.items[key] = Set.of(traits)
  }

  for _ in 0..8 {
    key = rng.below(280)
    traits = List.filled_by(rng.below(4), _ => rng.below(8))
    twins.insert(key, traits)
    if rng.below(2) == 0 {
      twins.remove(if rng.below(2) == 0 { key } else { rng.below(140) })
    }

    twins.lookup(traits)
  }
}

// Times what a supplier's feed does to a shop that's already loaded.

import lattice { Changes, Lattice }
import random
import ./checks { check, check_speed }
import ./shops
import ./stopwatch { time_used }

type Shop = Lattice<Int, Text>

const group_limit = 2_000_000

// Only one product in this many is changed, to keep the scripts short.
const sample = 4

// Checks that inserting these products again takes no longer than loading them did, and that
// changing a trait of each, or removing them all, takes at most five times as long.
pub fn check_feeds(products: [List<Text>], value_counts: [Int], minimum: Size) {
  check_speed("a feed", () => are_quick(products, value_counts, minimum))
}

fn are_quick(products: [List<Text>], value_counts: [Int], minimum: Size) -> Bool {
  var full = Shop.new(group_limit, minimum_group_size: products.size + 1)
  for key, traits in products { full.insert(key, traits) }
  full.set_minimum_group_size(minimum)

  var loaded = Shop.new(group_limit, minimum), changed = copy full, emptied = copy full
  var loading = 0s, repeating = 0s, changing = 0s, removing = 0s
  var rng = random.new(3)

  // They take turns, so that a busy machine holds up all alike.
  for first in 0..products.size by 100 {
    end = min(first + 100, products.size)
    loading += time_used(() => {
      for key in first..end { loaded.insert(key, products[key]) }
    })

    repeating += time_used(() => {
      for key in first..end {
        check(full.insert(key, products[key]) == Changes {}, "a repeat was reported as a change")
      }
    })

    changing += sample * time_used(() => {
      for key in first..end by sample {
        var traits = copy products[key]
        attribute = rng.below(traits.size)
        traits[attribute] = shops.draw_value(edit rng, value_counts, attribute)
        changed.insert(key, traits)
      }
    })

    removing += time_used(() => {
      for key in first..end { emptied.remove(key) }
    })
  }

  Console.print("{products.size} products, a minimum of {minimum}, {full.group_count()} groups")
  Console.print("  load {loading}, repeat {repeating}, change {changing}, remove {removing}")
  check(full.groups() == loaded.groups(), "the same products gave other groups")
  check(emptied.item_count() == 0 and emptied.groups() == [], "something is left")
  repeating <= loading and changing <= loading * 5 and removing <= loading * 5
}

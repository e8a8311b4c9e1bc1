// The facts about numbers of items that the proofs rest on. Nothing here is compiled.

import ../rules { has_match, implies, match_count }
import ../trait_sets { has_no_repeats, is_within }

// A list with no repeats is no longer than one that has all its items.
proof fn is_no_longer<G: Equal>(part: [G], whole: [G]) {
  require has_no_repeats(part), is_within(part, whole)
  claim part.size <= whole.size

  pigeonhole(part, each => each, whole)
}

spec fn is_counted<K: Key, T: Ordered>(
  items: Map<K, List<T>>,
  traits: [T],
  ignored: K?,
  key: K,
) -> Bool {
  key != ignored and items.get(key) is some(own) and is_within(traits, own)
}

// The keys of the items that `match_count` counts.
spec fn counted_keys<K: Key + Copy, T: Ordered>(
  items: Map<K, List<T>>,
  traits: [T],
  ignored: K?,
) -> [K] {
  opaque

  claim result.size == match_count(items, traits, ignored)
  claim has_no_repeats(result)
  claim every key: K { result.has(key) == is_counted(items, traits, ignored, key) }

  items.keys().filter(key => key != ignored and is_within(traits, items[key]))
}

// Any list of just the matching keys, each once, is as long as their count.
pub proof fn keys_give_count<K: Key + Copy, T: Ordered>(
  items: Map<K, List<T>>,
  traits: [T],
  ignored: K?,
  keys: [K],
) {
  require has_no_repeats(keys)
  require every key: K { keys.has(key) == is_counted(items, traits, ignored, key) }
  claim keys.size == match_count(items, traits, ignored)

  is_no_longer(keys, counted_keys(items, traits, ignored))
  is_no_longer(counted_keys(items, traits, ignored), keys)
}

// So is a list of their rows.
pub proof fn rows_give_count<K: Key + Copy, T: Ordered>(
  items: Map<K, List<T>>,
  traits: [T],
  ignored: K?,
  rows: [Int],
) {
  require has_no_repeats(rows)
  require every row: Int {
    rows.has(row)
      == (0 <= row < items.size
        and items.key_at(row) != ignored
        and is_within(traits, items.value_at(row)))
  }

  claim rows.size == match_count(items, traits, ignored)

  keys = counted_keys(items, traits, ignored)
  pigeonhole(keys, key => items.position(key) else -1, rows)
  their_rows = keys.map(key => items.position(key) else -1)
  pigeonhole(rows, row => row, their_rows)
}

// The count is 0 just when no item matches.
pub proof fn count_shows_match<K: Key + Copy, T: Ordered>(
  items: Map<K, List<T>>,
  traits: [T],
  ignored: K?,
) {
  claim 0 <= match_count(items, traits, ignored) <= items.size
  claim (match_count(items, traits, ignored) > 0) == has_match(items, traits, ignored)
}

// Asking for traits that the matching items have anyway, such as only some of the same ones, loses
// none of them.
pub proof fn implied_has_no_fewer<K: Key + Copy, T: Ordered>(
  items: Map<K, List<T>>,
  traits: [T],
  implied: [T],
  ignored: K?,
) {
  require every each in implied { implies(items, traits, each, ignored) }
  claim match_count(items, traits, ignored) <= match_count(items, implied, ignored)
  claim match_count(items, traits, ignored) <= match_count(items, implied, none)
}

// One item adds one to the count of the others, if it matches.
pub proof fn count_with_item<K: Key + Copy, T: Ordered>(
  items: Map<K, List<T>>,
  key: K,
  traits: [T],
) {
  claim match_count(items, traits, none)
    == match_count(items, traits, key) + Int(items.get(key) is some(own) and is_within(traits, own))
}

// The count depends only on the items that aren't ignored, and not on their order.
pub proof fn same_count<K: Key + Copy, T: Ordered>(
  a: Map<K, List<T>>,
  b: Map<K, List<T>>,
  traits: [T],
  ignored: K?,
) {
  require every key: K { key == ignored or a.get(key) == b.get(key) }
  claim match_count(a, traits, ignored) == match_count(b, traits, ignored)

  keys_give_count(b, traits, ignored, counted_keys(a, traits, ignored))
}

// Two searches that match the same keys have the same count.
pub proof fn same_matches<K: Key + Copy, T: Ordered>(
  a: Map<K, List<T>>,
  a_traits: [T],
  b: Map<K, List<T>>,
  b_traits: [T],
) {
  require every key: K {
    is_counted(a, a_traits, none, key) == is_counted(b, b_traits, none, key)
  }

  claim match_count(a, a_traits, none) == match_count(b, b_traits, none)

  keys_give_count(b, b_traits, none, counted_keys(a, a_traits, none))
}

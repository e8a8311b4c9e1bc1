// Keys and traits that are easy to confuse or to put in the wrong order. Other tests make theirs
// from numbers with these functions.

import ./twins { Twins }

// The two spellings of é differ.
const odd_texts: List<Text> = [
  "",
  " ",
  "red",
  "Red",
  "red ",
  "re",
  "\u{e9}",
  "e\u{301}",
  "\u{0}",
  "🦆",
]

// The others share a long prefix, and aren't in their numbers' order.
pub fn text_for(number: Int) -> Text {
  if number < odd_texts.size { odd_texts[number] } else { "the trait that's numbered {number}" }
}

// Both ends of Int's range, and numbers on each side of zero.
pub fn int_for(number: Int) -> Int {
  match number {
    1 => Int.max_value()
    2 => Int.min_value()
    else => number - 50
  }
}

pub fn pair_for(number: Int) -> (Text, Int) { (text_for(number % 12), number / 12 - 3) }

test "any texts agree with the model" (items: List<(Text, List<Text>)>, wanted: List<Text>) {
  var twins = Twins<Text, Text>.new(group_limit: 200)
  for (key, traits) in items { twins.insert(key, traits) }
  twins.lookup(wanted)
  for (key, traits) in items {
    twins.lookup(traits.first_items(1))
    twins.remove(key)
  }
}

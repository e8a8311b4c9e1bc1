// Draws products for the scripts' shops.

import random

// How many values each attribute of the owner's varied shop has. 5,000 such products form about
// 50,000 natural groups, as the owner's do.
pub const varied: List<Int> = [20, 200, 12, 6, 8, 3, 40, 40, 40]

// The first six of those.
pub const plain: List<Int> = [20, 200, 12, 6, 8, 3]

// Returns a value of one attribute. Low values are more common.
pub fn draw_value(edit rng: random.Rng, value_counts: [Int], attribute: Size) -> Text {
  "{attribute}={rng.below(rng.below(value_counts[attribute]) + 1)}"
}

// Returns a value of each attribute.
pub fn draw_traits(edit rng: random.Rng, value_counts: [Int]) -> List<Text> {
  List.filled_by(value_counts.size, at => draw_value(edit rng, value_counts, at))
}

// Returns a value of each attribute, except that up to three of the last are left out.
pub fn draw_product(edit rng: random.Rng, value_counts: [Int]) -> List<Text> {
  count = value_counts.size - 3 + rng.below(4)
  draw_traits(edit rng, value_counts[..count])
}

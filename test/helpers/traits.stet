// Makes lists of traits for the scripts' items. shops.stet has those for products.

import random

// Returns the traits from "name first" to "name last".
pub fn numbered(name: Str, first: Int, last: Int) -> List<Text> {
  List.filled_by(last - first + 1, at => "{name} {first + at}")
}

// Returns `count` lists, which each have each of these traits with a chance of `percent` in 100.
pub fn draw_subsets(
  edit rng: random.Rng,
  count: Size,
  all: [Text],
  percent: Int,
) -> List<List<Text>> {
  List.filled_by(count, _ => all.filter(_ => rng.below(100) < percent))
}

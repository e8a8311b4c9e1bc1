// Checks that editing an item that's already there costs about what adding it did, in shops of
// many shapes, in any order and at any minimum.
import random
import ./helpers/feed
import ./helpers/shops

fn main() {
  var rng = random.new(1)
  for minimum in [1, 2, 20, 500, 1_000_000] {
    for is_sorted in [false, true] {
      value_counts = List.filled_by(6 + rng.below(4), _ => 3 + rng.below(4 << rng.below(7)))
      var products = List.filled_by(8000, _ => shops.draw_product(edit rng, value_counts))
      if is_sorted { products.sort() }
      feed.check_feeds(products, value_counts, minimum)
    }
  }
}

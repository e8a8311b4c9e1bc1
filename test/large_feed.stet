// Feeds the owner's shop its products again, changes them and removes them.
import random
import ./helpers/feed
import ./helpers/shops

fn main() {
  var rng = random.new(1)
  products = List.filled_by(50_000, _ => shops.draw_product(edit rng, shops.varied))
  for minimum in [50, 1] { feed.check_feeds(products, shops.varied, minimum) }
}

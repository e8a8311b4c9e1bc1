// Loads a shop of the owner's size with a minimum of 50 and without one, and compares their times.
// Then it gives each collection the other's minimum, and compares their groups. Last, it times a
// rename in each.
import lattice { Lattice }
import random
import ./helpers/checks { check, check_speed }
import ./helpers/shops
import ./helpers/stopwatch { time }

type Shop = Lattice<Int, Text>

const product_count = 50_000
const minimum = 50

fn load(edit shop: Shop, products: [List<Text>]) -> Duration {
  time(() => {
    for traits in products { shop.insert(shop.item_count(), traits) }
  })
}

// Compares the time of a rename with that of setting the minimum.
fn check_rename(shop: Shop, old_name: Str, new_name: Str) {
  check_speed("a rename", () => {
    var trial = copy shop
    setting = time(() => { trial.set_minimum_group_size(shop.minimum_group_size) })
    renaming = time(() => { trial.rename_trait(old_name, new_name) })
    Console.print("renaming {old_name} took {renaming}, and setting the minimum took {setting}")
    check(trial.items_with([old_name]).is_empty(), "a product still has the old trait")
    renaming <= setting * 2
  })
}

fn main() {
  var rng = random.new(1)
  var full = Shop.new(group_limit: 1_000_000)
  var trimmed = Shop.new(group_limit: 1_000_000, minimum_group_size: minimum)

  // They take turns, so that a busy machine holds up both alike.
  var full_time = 0s, trimmed_time = 0s
  for _ in 0..product_count / 100 {
    products = List.filled_by(100, _ => shops.draw_product(edit rng, shops.varied))
    full_time += load(edit full, products)
    trimmed_time += load(edit trimmed, products)
  }

  Console.print("{full.group_count()} groups took {full_time}")
  Console.print("{trimmed.group_count()} groups took {trimmed_time}")
  check(trimmed_time <= full_time * 2, "the minimum makes loading too slow")

  all = full.groups()
  categories = trimmed.groups()
  raising = time(() => { full.set_minimum_group_size(minimum) })
  lowering = time(() => { trimmed.set_minimum_group_size(1) })
  Console.print("raising the minimum took {raising}, and lowering it took {lowering}")
  check(full.groups() == categories, "raising the minimum gave other groups than loading did")
  check(trimmed.groups() == all, "lowering the minimum gave other groups than loading did")
  check(raising + lowering <= full_time, "changing the minimum is slower than loading afresh")

  // The first merges two colors. The second gives the commonest trait an unused name.
  check_rename(trimmed, "2=7", "2=6")
  check_rename(full, "5=0", "plain")
}

// Times the package on large catalogs of several shapes.
import lattice { Lattice }
import random

// Inserts the items, does three lookups for about twenty of them, and then removes them all.
fn time(shape: Str, items: [List<Text>], minimum: Size = 1) {
  var catalog = Lattice<Int, Text>.new(group_limit: 2_000_000, minimum_group_size: minimum)
  start = Clock.monotonic()
  for key, traits in items { catalog.insert(key, traits) }
  inserted = Clock.monotonic()
  groups = catalog.group_count()

  var lookups = 0
  for key in 0..items.size by items.size.ceil_div(20) {
    for size in [1, 2, items[key].size] {
      if catalog.lookup(items[key][..size]) is not none { lookups += 1 }
    }
  }

  looked_up = Clock.monotonic()
  for key in 0..items.size { catalog.remove(key) }
  insert = (inserted - start) / items.size
  lookup = (looked_up - inserted) / lookups
  remove = (Clock.monotonic() - looked_up) / items.size
  Console.print("{shape}: {items.size} items, a minimum of {minimum}, {groups} groups")
  Console.print("  mean insert {insert}, lookup {lookup}, remove {remove}")
  _ = Stdout.flush()
}

// Each item has one value of each attribute, and low values are more common.
fn with_attributes(count: Size, value_counts: [Int]) -> List<List<Text>> {
  var rng = random.new(1)
  List.filled_by(count, _ => {
    values = value_counts.map(choices => rng.below(rng.below(choices) + 1))
    List.filled_by(values.size, at => "attribute {at}={values[at]}")
  })
}

fn numbers(count: Size) -> List<Text> { List.filled_by(count, n => "{n}") }

fn main() {
  time("products", with_attributes(10_000, [20, 200, 12, 6, 8, 3]))
  time("dense", with_attributes(400, List.filled(14, 3)))
  time("a trait each", List.filled_by(50_000, n => ["common", "serial {n}"]))
  time("20,000 traits each", with_attributes(8, List.filled(20_000, 3)))
  time("nested", List.filled_by(500, n => numbers(n + 2) + if n == 499 { [] } else { ["x"] }))
  time("doubling", numbers(18).map(missing => numbers(18).filter(n => n != missing)))
  time("products", with_attributes(100_000, [20, 200, 12, 6, 8, 3]))
  time("products", with_attributes(100_000, [20, 200, 12, 6, 8, 3]), minimum: 50)
}

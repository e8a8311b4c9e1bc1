// Runs the owner's jobs that have to take seconds, at their real sizes.
import lattice { Lattice }
import random
import ./stopwatch { check, processor_time }

type Items = Lattice<Int, Text>

// The owner's "seconds".
const most_time = 20s

fn check_time<E>(job: Str, work: fn() fails E) {
  start = processor_time()
  work()
  taken = processor_time() - start
  Console.print("{job} took {taken}")
  check(taken <= most_time, "{job} is too slow")
}

fn load(lists: [List<Text>], minimum: Size, group_limit: Size = 1_000_000) -> Items {
  var items = Items.new(group_limit, minimum)
  check_time("loading {lists.size} items with a minimum of {minimum}", () => {
    for key, traits in lists { items.insert(key, traits) }
  })

  items
}

fn numbered(name: Str, first: Int, last: Int) -> List<Text> {
  List.filled_by(last - first + 1, at => "{name} {first + at}")
}

fn amenities() -> List<Text> { numbered("amenity", 1, 40).sorted() }

// Each hotel has each amenity by the toss of a coin.
fn draw_hotels(count: Size) -> List<List<Text>> {
  var rng = random.new(1)
  all = amenities()
  List.filled_by(count, _ => all.filter(_ => rng.below(2) == 0))
}

fn loading_with_a_high_minimum() {
  hotels = draw_hotels(20_000)
  check(load(hotels, minimum: 1_000_000).groups() == [], "too few hotels form a group")

  var expected: List<List<Text>> = [[]]
  for each in amenities() { expected.push([each]) }
  check(load(hotels, minimum: 8000, group_limit: 1000).groups() == expected, "other groups formed")

  var rng = random.new(1)
  products = List.filled_by(50_000, _ => List.filled_by(20, at => "{at}={rng.below(10)}"))
  check(load(products, minimum: 1000).group_count() == 201, "not just each value is a group")
}

fn main() { loading_with_a_high_minimum() }

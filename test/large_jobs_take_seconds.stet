// Checks that these take seconds, at their real sizes: loading with a high minimum, a rename or a
// new minimum among ranges, and a lookup that finds too few items for a group.
import lattice { Changes, Lattice }
import random
import ./helpers/checks { check, check_speed }
import ./helpers/stopwatch { time_used }
import ./helpers/traits { numbered }

type Items = Lattice<Int, Text>

// The owner's "seconds".
const most_time = 20s

// Does a job on a collection. If it has to be timed again, it starts from the same contents.
fn check_takes_seconds<E>(job: Str, edit items: Items, work: fn(edit Items) fails E) {
  before = copy items
  check_speed(job, () => {
    items = copy before
    taken = time_used(() => work(edit items))
    Console.print("{job} took {taken}")
    taken <= most_time
  })
}

fn load(lists: [List<Text>], minimum: Size, group_limit: Size = 1_000_000) -> Items {
  var items = Items.new(group_limit, minimum)
  job = "loading {lists.size} items with a minimum of {minimum}"
  check_takes_seconds(job, edit items, trial => {
    for key, traits in lists { trial.insert(key, traits) }
  })

  items
}

fn amenities() -> List<Text> { numbered("amenity", 1, 40).sorted() }

// Each hotel has each amenity by the toss of a coin.
fn draw_hotels(count: Size) -> List<List<Text>> {
  var rng = random.new(1)
  all = amenities()
  List.filled_by(count, _ => all.filter(_ => rng.below(2) == 0))
}

fn loading_with_a_high_minimum() {
  hotels = draw_hotels(20_000)
  check(load(hotels, minimum: 1_000_000).groups() == [], "too few hotels form a group")

  var expected: List<List<Text>> = [[]]
  for each in amenities() { expected.push([each]) }
  check(load(hotels, minimum: 8000, group_limit: 1000).groups() == expected, "other groups formed")

  var rng = random.new(1)
  products = List.filled_by(50_000, _ => List.filled_by(20, at => "{at}={rng.below(10)}"))
  check(load(products, minimum: 1000).group_count() == 201, "not just each value is a group")
}

// Each rental is free on a range of the year's days, and one is grey too.
fn rentals_with_free_days() {
  var rng = random.new(1)
  var lists = List.filled_by(2000, _ => {
    (a, b) = (1 + rng.below(365), 1 + rng.below(365))
    numbered("day", min(a, b), max(a, b))
  })

  lists[0].push("grey")
  var rentals = load(lists, minimum: 1)
  check_takes_seconds("renaming one rental's trait", edit rentals, trial => {
    changes = trial.rename_trait("grey", "gray")
    check(changes.appeared.size == 1 and changes.vanished.size == 1, "other groups changed")
  })

  check_takes_seconds("raising the rentals' minimum", edit rentals, trial => {
    trial.set_minimum_group_size(2)
  })
}

fn every_range_of_days() {
  to_the_end = List.filled_by(300, at => numbered("day", at + 1, 300))
  from_the_start = List.filled_by(299, at => numbered("day", 1, at + 1))
  var rentals = load(to_the_end + from_the_start, minimum: 1)
  check(rentals.group_count() == 45_151, "not just each range is a group")
  check_takes_seconds("raising the minimum of every range", edit rentals, trial => {
    changes = trial.set_minimum_group_size(2)
    check(changes == Changes { vanished: [to_the_end[0].sorted()] }, "other groups changed")
  })
}

fn ticking_every_amenity() {
  var hotels = load(draw_hotels(2000) + [amenities()], minimum: 2002)
  hotels.set_minimum_group_size(50)
  check_takes_seconds("looking up every amenity", edit hotels, trial => {
    found = trial.lookup(amenities()) else panic("one hotel has them all")
    check(found.items == [2000] and found.broader.size == 623_430, "the answer is wrong")
  })
}

fn looking_up_all_but_one_trait() {
  all = numbered("trait", 1, 20).sorted()
  var items = load(all.map(missing => all.filter(each => each != missing)), minimum: 10)
  check(items.group_count() == 616_666, "not just each set of up to ten traits is a group")
  check_takes_seconds("looking up 19 traits", edit items, trial => {
    found = trial.lookup(all[1..]) else panic("one item has those")
    check(found.items == [0] and not found.is_group, "other items were found")
    check(found.further_traits.is_empty() and found.narrower.is_empty(), "more was offered")
    check(Set.of(found.broader).size == 92_378, "there are other broader groups")
    check(
      found.broader.all(group => group.size == 10 and not group.has(all[0])),
      "a broader group isn't ten of the item's traits",
    )
  })
}

fn main() {
  loading_with_a_high_minimum()
  rentals_with_free_days()
  every_range_of_days()
  ticking_every_amenity()
  looking_up_all_but_one_trait()
}

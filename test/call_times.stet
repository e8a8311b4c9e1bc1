// Checks that no single call takes far longer than reading the collection does. The times are
// compared with each other, so the machine's speed doesn't matter.
import lattice { Lattice }
import random
import ./helpers/checks { check, check_speed }
import ./helpers/shops { draw_traits }
import ./helpers/stopwatch { time, time_to_read }
import ./helpers/traits { draw_subsets, numbered }

type Items = Lattice<Int, Text>

// How many times longer a call may take. One that compares every pair of groups takes hundreds.
const slack = 50

// The key of an item that has many of the others' traits.
const hub = -1

fn contents(items: Items) -> List<List<Text>> {
  items.items_with([]).map(key => items.traits_of(key) else panic("a listed key has no item"))
}

// Panics if the time that `run` returns is more than `most`.
fn check_within<E>(call: Str, most: Duration, run: fn() -> Duration fails E) {
  check_speed(call, () => {
    taken = run()
    Console.print("  {call} took {taken}, and may take {most}")
    taken <= most
  })
}

// Gives the hub these traits, or removes it. An edit may have to read all the items and groups.
fn check_edit(edit items: Items, traits: List<Text>?) {
  before = copy items
  edit_hub(edit items, traits)
  reading = time_to_read(contents(before) + before.groups() + items.groups())
  call = if traits is some(own) { "inserting {own.size} traits" } else { "removing them" }
  check_within(call, reading * slack, () => {
    var trial = copy before
    time(() => edit_hub(edit trial, traits))
  })
}

fn edit_hub(edit items: Items, traits: List<Text>?) {
  if traits is some(own) { items.insert(hub, own) } else { items.remove(hub) }
}

// A change of the minimum may have to read as much.
fn check_minimum(edit items: Items, minimum: Size) {
  before = copy items
  items.set_minimum_group_size(minimum)
  reading = time_to_read(contents(before) + before.groups() + items.groups())
  check_within("a minimum of {minimum}", reading * slack, () => {
    var trial = copy before
    time(() => { trial.set_minimum_group_size(minimum) })
  })
}

// So may a rename.
fn check_rename(items: Items, old_name: Str, new_name: Str) {
  var after = copy items
  after.rename_trait(old_name, new_name)
  reading = time_to_read(contents(items) + items.groups() + after.groups())
  check_within("renaming {old_name} to {new_name}", reading * slack, () => {
    var trial = copy items
    time(() => { trial.rename_trait(old_name, new_name) })
  })
}

// A lookup may have to read all the items, but only those groups that it returns. One that finds
// too few items for a group may read them all.
fn check_lookup(items: Items, traits: [Text]) {
  var found = items.lookup(traits) else panic("the lookup found nothing")
  groups = if found.is_group { found.broader + found.narrower } else { items.groups() }
  reading = time_to_read(contents(items) + groups)
  check_within("looking up {traits.size} traits", reading * slack, () => {
    time(() => {
      found = items.lookup(traits) else panic("the lookup found nothing")
    })
  })
}

// Returns products that each have six attributes, and a code of their own.
fn products(count: Size) -> Items {
  var rng = random.new(1), items = Items.new(group_limit: 1_000_000)
  for key in 0..count {
    items.insert(key, draw_traits(edit rng, shops.plain) + ["code {key}"])
  }

  items
}

// Returns every trait that's in use, other than the codes.
fn all_values(items: Items) -> List<Text> {
  Set.of(contents(items).flatten()).keys().filter(each => not each.starts_with("code"))
}

// A product that comes in every brand, color and size forms a new group with each of the others,
// and those are all just above its own.
fn a_product_with_every_value() {
  var items = products(20_000)
  values = all_values(items)
  check_edit(edit items, values)
  check_lookup(items, values)
  check_edit(edit items, none)

  check_minimum(edit items, 2)
  check_edit(edit items, values)
  check_rename(items, "5=0", "5=1")
  check_lookup(items, values)
  check_edit(edit items, none)
}

// Thousands of subsets of these items have a trait of their own, but only eleven are nearest.
fn a_few_wide_items() {
  var rng = random.new(1), items = Items.new(group_limit: 1_000_000)
  for key in 0..11 {
    items.insert(key, draw_traits(edit rng, List.filled(6000, 3)))
  }

  check_lookup(items, [])
}

// Each narrower group has the hub, and here it's the first of their items.
fn a_hub_before_its_parts() {
  values = List.filled_by(10_000, n => "{n}")
  var items = Items.new(group_limit: 1_000_000)
  items.insert(hub, values)
  for key, value in values { items.insert(key, [value]) }
  check_lookup(items, [])

  // The hub is in every group, and mustn't be read through for each.
  for minimum in [2, 1] { check_minimum(edit items, minimum) }
  check_rename(items, "0", "1")
}

// Each bundle has all the parts' traits, so every group has several very wide items.
fn bundles_of_the_same_parts() {
  values = List.filled_by(10_000, n => "{n}")
  var items = Items.new(group_limit: 1_000_000, minimum_group_size: 4)
  for key, value in values { items.insert(key, [value]) }
  items.insert(-2, values + ["bundle"])
  items.insert(-3, values + ["set"])
  check_edit(edit items, values)
  check_lookup(items, values)
  check_rename(items, "bundle", "kit")
  check_edit(edit items, none)
}

// Returns a catalog with about 60,000 traits in all, or fewer if they'd form too many groups.
fn draw_catalog(edit rng: random.Rng, width: Size, has_codes: Bool) -> Items {
  most_values = 10.pow(1 + rng.below(5))
  value_counts = List.filled_by(width, _ => 2 + rng.below(most_values))
  var items = Items.new(group_limit: 1_000_000)
  for key in 0..60_000 / width {
    if items.group_count() > 40_000 { break }
    codes: List<Text> = if has_codes { ["code {key}"] } else { [] }
    items.insert(key, draw_traits(edit rng, value_counts) + codes)
  }

  Console.print("{items.item_count()} items, {width} attributes, {items.group_count()} groups")
  items
}

// In each catalog, a hub is given all the values, then only some of them, and is then removed. The
// lookups find the most general group, one below that, and the hub's.
fn catalogs_of_every_shape() {
  var rng = random.new(2)
  for width in [1, 2, 3, 6, 14, 100, 6000] {
    for has_codes in [false, true] {
      var items = draw_catalog(edit rng, width, has_codes)
      values = all_values(items)
      tenths = 1 + rng.below(9)
      check_edit(edit items, values)
      for size in [0, 1, values.size] { check_lookup(items, values[..size]) }
      check_edit(edit items, values.filter(_ => rng.below(10) < tenths))
      check_edit(edit items, none)
    }
  }
}

// An item that's in few groups may have to be counted with each pair of its traits, but mustn't
// have to read the other items. So loading takes a few times as long as one call may. The minimums
// leave no groups, only the most general one, and one for each trait.
fn loading_with_few_groups() {
  var rng = random.new(3)
  for width in [20, 50, 200] {
    percent = (10 + rng.below(10)) * 100 / (width + 10)
    lists = draw_subsets(edit rng, 8000, numbered("feature", 0, width - 1), percent)
    holders = lists.size * percent / 100
    for minimum in [lists.size + 1, holders * 5 / 4, holders * 3 / 4] {
      check_within("loading with a minimum of {minimum}", time_to_read(lists) * slack * 5, () => {
        var items = Items.new(group_limit: 1000, minimum_group_size: minimum)
        time(() => {
          for key, traits in lists { items.insert(key, traits) }
        })
      })
    }
  }
}

// Returns items that each have some runs of neighboring traits, so that a group has both many items
// and many traits. The traits' names are in their own order only if `stride` is 1.
fn draw_runs(edit rng: random.Rng, count: Size, width: Size, runs: Size, stride: Int) -> Items {
  var items = Items.new(group_limit: 1_000_000)
  for key in 0..count {
    var traits = List<Text>()
    for run in 0..runs {
      (a, b) = (rng.below(width), rng.below(width))
      for at in min(a, b)..=max(a, b) { traits.push("{run} {(at * stride % 1009).zero_pad(4)}") }
    }

    items.insert(key, traits)
  }

  Console.print("{count} items, {runs} runs of up to {width}, {items.group_count()} groups")
  items
}

// Working the groups out afresh mustn't read every item of every group.
fn groups_with_many_items_and_traits() {
  var rng = random.new(4)
  for (count, width, runs) in [(4000, 100, 1), (1000, 200, 1), (4000, 16, 2)] {
    for stride in [1, 617] {
      var items = draw_runs(edit rng, count, width, runs, stride)
      values = all_values(items)
      check_rename(items, values[0], "unused")
      check_rename(items, values[0], values[values.size / 2])
      for minimum in [count / 50, 2] { check_minimum(edit items, minimum) }
    }
  }
}

// A hub that has every trait is too few for a group, and most of the groups are just above it.
// Finding those may take a few times as long as working out every group does. With twins, each
// trait comes with another, so no group has just one trait more than another does.
fn lookups_with_many_broader_groups() {
  var rng = random.new(5)
  for (width, percent, minimum) in [(30, 50, 50), (100, 20, 10), (400, 5, 3)] {
    for has_twins in [false, true] {
      var items = Items.new(group_limit: 1_000_000, minimum_group_size: 2002)
      for key, traits in draw_subsets(edit rng, 2000, numbered("feature", 0, width - 1), percent) {
        items.insert(key, if has_twins { traits + traits.map(each => "{each}'") } else { traits })
      }

      values = all_values(items)
      items.insert(hub, values)
      afresh = time(() => { items.set_minimum_group_size(minimum) })
      Console.print("{width} traits, {items.group_count()} groups")
      check_within("looking up every trait", afresh * 5, () => {
        time(() => check(items.lookup(values) is not none, "the lookup found nothing"))
      })
    }
  }
}

fn main() {
  a_product_with_every_value()
  a_few_wide_items()
  a_hub_before_its_parts()
  bundles_of_the_same_parts()
  catalogs_of_every_shape()
  loading_with_few_groups()
  groups_with_many_items_and_traits()
  lookups_with_many_broader_groups()
}

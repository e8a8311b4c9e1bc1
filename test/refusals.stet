// Checks that a refused edit takes little time and memory. The system only says how much memory a
// program has used at most, so each collection here has about 500,000 traits in all, and a limit of
// at most 100 groups.
import lattice { Lattice }
import random
import unix
import ./helpers/checks { check, check_speed }
import ./helpers/stopwatch { processor_time }
import ./helpers/traits { draw_subsets, numbered }

type Items = Lattice<Int, Text>

// The owner's "a few seconds" and "a few hundred MB".
const most_time = 5s
const most_memory = 300_000_000

// Returns true if the edit is refused, and then checks what that took. A refusal changes nothing,
// so it can be timed again.
fn is_refused<E>(work: fn() fails E) -> Bool {
  var was_accepted = false
  check_speed("a refusal", () => {
    start = processor_time()
    work() catch _ {
      taken = processor_time() - start
      :ok(_, _, memory) = Process.resource_usage() else panic("the system gives no memory use")
      Console.print("  refused after {taken}, with {memory / 1_000_000} MB used so far")
      check(memory <= most_memory, "a refusal takes too much memory")
      return taken <= most_time
    }

    was_accepted = true
    true
  })

  not was_accepted
}

// Returns items that all have the core traits, and each have the others with a chance of `percent`
// in 100.
fn draw_items(count: Size, core: [Text], others: [Text], percent: Int) -> List<List<Text>> {
  var rng = random.new(1)
  draw_subsets(edit rng, count, others, percent).map(own => own + core)
}

fn the_owners_strains() {
  core = numbered("core", 1, 3000)
  genes = draw_items(100, core, numbered("gene", 1, 20_000), percent: 10)
  for group_limit in [100, 1] {
    var strains = Items.new(group_limit, minimum_group_size: 100)
    for key, own in genes { strains.insert(key, own) }
    check(is_refused(() => { strains.set_minimum_group_size(2) }), "the minimum was lowered")
    check(strains.minimum_group_size == 100, "a refusal changed the minimum")
    check(strains.groups() == [core.sorted()], "the shared genes aren't the only group")
  }
}

// Tries each kind of edit that can be refused. The core comes first or last among the traits.
fn edits_of_every_kind(count: Size, percent: Int, core_name: Str) {
  width = 250_000 / count
  core = numbered(core_name, 1, width)
  others = numbered("gene", 1, width * 100 / percent)
  lists = draw_items(count, core, others, percent)
  Console.print("{count} items, each with {percent}% of {others.size} traits")

  var items = Items.new(group_limit: 100, minimum_group_size: count)
  for key, traits in lists { items.insert(key, traits) }
  for minimum in [1, 2] {
    check(is_refused(() => { items.set_minimum_group_size(minimum) }), "the minimum was lowered")
  }

  // With this minimum, the commonest trait outside the core is one item short of a group.
  commonest = others.max_by(each => items.items_with([each]).size) else panic("there are traits")
  var full = Items.new(group_limit: 1, minimum_group_size: items.items_with([commonest]).size + 1)
  for key, traits in lists { full.insert(key, traits) }
  check(is_refused(() => { full.insert(-1, core + others) }), "an item with all was inserted")
  lacking = lists.find_where(traits => not traits.has(commonest)) else panic("all have it")
  check(is_refused(() => { full.insert(lacking, core + others) }), "an item was given all")
  check(
    others.any(each => is_refused(() => { full.rename_trait(each, commonest) })),
    "every trait was merged",
  )
}

fn main() {
  the_owners_strains()
  for count in [20, 100, 1000] {
    for (percent, core_name) in [(5, "core"), (20, "shared"), (50, "core")] {
      edits_of_every_kind(count, percent, core_name)
    }
  }
}

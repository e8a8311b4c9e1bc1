// Edits a catalog that's far too large for the model, and checks it in other ways.
import lattice { Changes, Lattice }
import random
import ./helpers/checks { check }
import ./helpers/shops

const item_count = 10_000
const group_limit = 1_000_000

// Keeps a copy of the groups up to date from the reports alone.
fn follow(edit groups: Set<List<Text>>, changes: Changes<Text>) {
  for group in changes.vanished { check(groups.swap_remove(group), "a missing group vanished") }
  for group in changes.appeared { check(groups.add(group), "a group appeared twice") }
}

fn main() {
  var rng = random.new(7)
  var edited = Lattice<Int, Text>.new(group_limit), reported = Set<List<Text>>()
  for key in 0..item_count {
    follow(edit reported, edited.insert(key, shops.draw_traits(edit rng, shops.plain)))
  }

  for _ in 0..item_count / 2 {
    follow(
      edit reported,
      edited.insert(rng.below(item_count), shops.draw_traits(edit rng, shops.plain)),
    )
    if edited.remove(rng.below(item_count)) is some(changes) { follow(edit reported, changes) }
  }

  // These merge two values of one attribute, merge across attributes, and bring in a new name.
  for (old_name, new_name) in [("2=1", "2=0"), ("3=0", "5=0"), ("4=0", "plain")] {
    holders = Set.of(edited.items_with([old_name]) + edited.items_with([new_name]))
    follow(edit reported, edited.rename_trait(old_name, new_name))
    check(Set.of(edited.items_with([new_name])) == holders, "the wrong items have the new name")
  }

  groups = edited.groups()
  check(Set.of(groups) == reported, "the reports don't add up to the groups")

  var fresh = Lattice<Int, Text>.new(group_limit)
  for key in reverse 0..item_count {
    if edited.traits_of(key) is some(traits) { fresh.insert(key, traits) }
  }

  check(fresh.groups() == groups, "the groups depend on the order of the edits")

  var links_up = Set<(List<Text>, List<Text>)>(), links_down = Set<(List<Text>, List<Text>)>()
  for group in groups {
    found = edited.lookup(group) else panic("a group has no items")
    check(found.further_traits.is_empty(), "a group lacks a trait that its items share")
    for broader in found.broader { links_up.add((broader, copy group)) }
    for narrower in found.narrower { links_down.add((copy group, narrower)) }
  }

  check(links_up == links_down, "the broader and narrower links disagree")
  Console.print("{edited.item_count()} items, {groups.size} groups and {links_up.size} links agree")
}

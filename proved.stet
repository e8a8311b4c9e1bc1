// Laws about several calls, stated with only what a user of the package can see, and the types for
// which the package is proved.

must not panic
must terminate
must be proved

import ./lattice { Changes, Lattice }
import ./trait_sets

// A generic function is only proved for the types that it's called with. These are the ones that
// README.md names, so its list doesn't depend on what the demo, the benchmark or a script calls.

pub fn for_texts(key: Text, traits: List<Text>) { use_everything(key, traits) }

pub fn for_ints(key: Int, traits: List<Int>) { use_everything(key, traits) }

pub fn for_int_keys(key: Int, traits: List<Text>) { use_everything(key, traits) }

pub fn for_int_traits(key: Text, traits: List<Int>) { use_everything(key, traits) }

pub fn for_pairs(key: (Text, Int), traits: List<(Text, Int)>) { use_everything(key, traits) }

// Makes every call and tries every law. Add any new one here.
fn use_everything<K: Key + Ordered + Copy + Owned, T: Key + Ordered + Copy + Owned>(
  key: K,
  traits: List<T>,
) {
  var items = Lattice<K, T>.new(group_limit: 1, minimum_group_size: traits.size)
  _ = insert_then_remove(edit items, key, traits)
  _ = try_another_minimum(edit items, 2)
  if traits is [first, second, third] {
    _ = renaming_loses_no_item(edit items, first, second, key, third)
    _ = rename_and_back(edit items, second, first, key)
  }

  _ = (items.item_count(), items.group_count(), items.traits_of(key))
  _ = (items.groups(), items.items_with(traits), items.lookup(traits))
  _ = a_group_has_what_its_items_share(items, traits)
  _ = what_items_share_is_a_group(items, [key], traits)
  _ = links_go_both_ways(items, traits, traits)
  _ = same_contents_have_same_groups(items, items)
  _ = every_item_can_be_found(items, key, traits)
  _ = every_group_can_be_looked_up(items, traits)
  _ = every_neighbor_is_listed(items, traits, traits)
}

// Each law makes the real calls, which the `must` lines above show to return.

// The next two restate the spec's rule without rules.stet, so they'd fail if that defined it
// wrongly.

// A group has enough items, which are exactly those with all its traits, and it has exactly the
// traits common to them.
fn a_group_has_what_its_items_share<K: Key + Ordered + Copy + Owned, T: Key + Ordered + Copy + Owned>(
  items: Lattice<K, T>,
  group: List<T>,
) -> List<K>? {
  claim if result is some(keys) {
    not keys.is_empty() and keys.size >= items.minimum_group_size
  }

  claim if result is some(keys) {
    every key: K {
      keys.has(key) == (items.traits_of(key) is some(own) and every each in group { own.has(each) })
    }
  }

  claim if result is some(keys) { items.all_share(keys, group) }

  if not items.groups().has(group) { return none }
  keys = items.items_with(group)
  proof lattice.group_is_shared(items, keys, group)
  proof lattice.keys_are_counted(items, keys, group)
  keys
}

// No category is missed: whatever some items have in common is a group, if enough items have it.
fn what_items_share_is_a_group<K: Key + Ordered + Copy + Owned, T: Key + Ordered + Copy + Owned>(
  items: Lattice<K, T>,
  keys: [K],
  traits: List<T>,
) -> Bool {
  spec are_shared = not keys.is_empty()
    and (every key in keys { items.traits_of(key) is not none })
    and items.all_share(keys, traits)

  claim if are_shared and trait_sets.is_set(traits) { result }

  matching = items.items_with(traits)
  if matching.size < items.minimum_group_size { return true }
  groups = items.groups()
  prove if are_shared and trait_sets.is_set(traits) { groups.has(traits) } by {
    lattice.shared_is_group(items, keys, traits)
    lattice.keys_are_counted(items, matching, traits)
  }

  groups.has(traits)
}

// Someone who steps down to a narrower group can step back up, and sees only fewer of the same
// items.
fn links_go_both_ways<K: Key + Ordered + Copy + Owned, T: Key + Ordered + Copy + Owned>(
  items: Lattice<K, T>,
  general: [T],
  specific: [T],
) -> Bool {
  claim result

  upper = items.lookup(general) else return true
  lower = items.lookup(specific) else return true
  if not upper.narrower.has(lower.traits) {
    return not (lower.is_group and lower.broader.has(upper.traits))
  }

  proof lattice.broader_is_enough(items, upper.traits, lower.traits)
  prove if lower.items == upper.items { lower.traits == upper.traits } by {
    lattice.group_is_shared(items, lower.items, lower.traits)
    lattice.group_is_shared(items, upper.items, upper.traits)
    trait_sets.same_traits(lower.traits, upper.traits)
  }

  lower.broader.has(upper.traits)
    and lower.items != upper.items
    and lower.items.all(key => upper.items.has(key))
}

// The groups depend only on the current contents and minimum, and not on the limit or on any
// earlier edit.
fn same_contents_have_same_groups<K: Key + Ordered + Copy + Owned, T: Key + Ordered + Copy + Owned>(
  a: Lattice<K, T>,
  b: Lattice<K, T>,
) -> Bool {
  proved require every key: K { a.traits_of(key) == b.traits_of(key) }
  proved require max(a.minimum_group_size, 1) == max(b.minimum_group_size, 1)
  claim result

  proof lattice.groups_follow_contents(a, b)
  ours = a.groups()
  theirs = b.groups()
  proof trait_sets.same_group_lists(ours, theirs)
  ours == theirs
}

// No item is ever out of reach: any of its traits find it.
fn every_item_can_be_found<K: Key + Ordered + Copy + Owned, T: Key + Ordered + Copy + Owned>(
  items: Lattice<K, T>,
  key: K,
  traits: [T],
) -> Bool {
  claim if items.traits_of(key) is some(own) and traits.all(each => own.has(each)) { result }

  items.items_with(traits).has(key) and items.lookup(traits) is some(found) and found.items.has(key)
}

// No listed group is a dead end: looking it up finds that very group.
fn every_group_can_be_looked_up<K: Key + Ordered + Copy + Owned, T: Key + Ordered + Copy + Owned>(
  items: Lattice<K, T>,
  group: List<T>,
) -> Bool {
  claim result

  if not items.groups().has(group) { return true }
  found = items.lookup(group) else return false
  proof trait_sets.same_traits(found.traits, group)
  found.traits == group and found.is_group
}

// A lookup never offers a group that isn't listed, even if its own items are too few for one.
fn every_neighbor_is_listed<K: Key + Ordered + Copy + Owned, T: Key + Ordered + Copy + Owned>(
  items: Lattice<K, T>,
  traits: [T],
  neighbor: List<T>,
) -> Bool {
  claim result

  found = items.lookup(traits) else return true
  proof lattice.broader_is_enough(items, found.traits, neighbor)
  if found.narrower.has(neighbor) { return found.is_group and items.groups().has(neighbor) }
  not found.broader.has(neighbor) or items.groups().has(neighbor)
}

// Someone who tries out another minimum can always go back, and has the same groups as before.
fn try_another_minimum<K: Key + Ordered + Copy + Owned, T: Key + Ordered + Copy + Owned>(
  edit items: Lattice<K, T>,
  minimum: Size,
) -> Bool {
  claim result

  first_minimum = items.minimum_group_size
  before = items.groups()
  _ = items.set_minimum_group_size(minimum) catch _ { Changes {} }
  _ = items.set_minimum_group_size(first_minimum) catch _ { return false }
  after = items.groups()
  proof trait_sets.same_group_lists(before, after)
  before == after
}

// Whatever either name found is found by the new one, and nothing is by the old. Every other trait
// finds what it did before.
fn renaming_loses_no_item<K: Key + Ordered + Copy + Owned, T: Key + Ordered + Copy + Owned>(
  edit items: Lattice<K, T>,
  old_name: T,
  new_name: T,
  key: K,
  other: T,
) -> Bool {
  claim result

  had_either = items.items_with([old_name]).has(key) or items.items_with([new_name]).has(key)
  had_other = items.items_with([other]).has(key)
  spec was = items.traits_of(key) else []
  prove had_either == (was.has(old_name) or was.has(new_name)) and had_other == was.has(other)
  _ = items.rename_trait(old_name, new_name) catch _ { return true }
  has_other = items.items_with([other]).has(key)

  // Without these steps, the proof takes a far longer search.
  spec own = items.traits_of(key) else []
  prove has_other == own.has(other) and trait_sets.is_renamed(was, own, old_name, new_name)
  if other == new_name { return has_other == had_either }
  if other == old_name { return not has_other }
  has_other == had_other
}

// Someone who tries out an unused name can always go back, and has the same items and groups as
// before.
fn rename_and_back<K: Key + Ordered + Copy + Owned, T: Key + Ordered + Copy + Owned>(
  edit items: Lattice<K, T>,
  old_name: T,
  new_name: T,
  key: K,
) -> Bool {
  claim result

  if items.lookup([new_name]) is not none { return true }
  before = copy items
  _ = items.rename_trait(old_name, new_name) catch _ { return false }
  spec renamed = items
  proof lattice.old_name_is_freed(before, renamed, old_name, new_name)
  _ = items.rename_trait(new_name, old_name) catch _ { return false }
  proof lattice.renaming_is_undone(before, renamed, items, old_name, new_name)
  items.traits_of(key) == before.traits_of(key) and same_contents_have_same_groups(before, items)
}

// Trying out a new item leaves no trace in the groups, whether or not it's refused.
fn insert_then_remove<K: Key + Ordered + Copy + Owned, T: Key + Ordered + Copy + Owned>(
  edit items: Lattice<K, T>,
  key: K,
  traits: [T],
) -> Bool {
  claim if (old items).traits_of(key) is none { result }

  spec is_new = items.traits_of(key) is none
  before = items.groups()
  _ = items.insert(key, traits) catch _ { Changes {} }
  items.remove(key)
  after = items.groups()
  prove if is_new { before == after } by {
    lattice.groups_follow_contents(old items, items)
    trait_sets.same_group_lists(before, after)
  }

  before == after
}

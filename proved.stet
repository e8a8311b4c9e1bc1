// Laws about several calls, stated with only what a user of the package can see, and the types for
// which the package is proved.

must not panic
must terminate
must be proved

import ./lattice { Changes, Lattice }
import ./trait_sets

// A generic function is only proved for the types that it's called with. These are the ones that
// README.md names, so its list doesn't depend on what the demo, the benchmark or a script calls.

pub fn for_texts(key: Text, traits: List<Text>) { use_everything(key, traits) }

pub fn for_ints(key: Int, traits: List<Int>) { use_everything(key, traits) }

pub fn for_int_keys(key: Int, traits: List<Text>) { use_everything(key, traits) }

pub fn for_int_traits(key: Text, traits: List<Int>) { use_everything(key, traits) }

pub fn for_pairs(key: (Text, Int), traits: List<(Text, Int)>) { use_everything(key, traits) }

// Makes every call and tries every law. Add any new one here.
fn use_everything<K: Key + Ordered + Copy + Owned, T: Key + Ordered + Copy + Owned>(
  key: K,
  traits: List<T>,
) {
  var items = Lattice<K, T>.new(group_limit: 1)
  _ = insert_then_remove(edit items, key, traits)
  _ = (items.item_count(), items.group_count(), items.traits_of(key))
  _ = (items.groups(), items.items_with(traits), items.lookup(traits))
  _ = same_contents_have_same_groups(items, items)
  _ = every_item_can_be_found(items, key, traits)
  _ = every_group_can_be_looked_up(items, traits)
}

// Each law makes the real calls, which the `must` lines above show to return.

// The groups depend only on the current contents, and not on the limit or on any earlier edit.
fn same_contents_have_same_groups<K: Key + Ordered + Copy + Owned, T: Key + Ordered + Copy + Owned>(
  a: Lattice<K, T>,
  b: Lattice<K, T>,
) -> Bool {
  proved require every key: K { a.traits_of(key) == b.traits_of(key) }
  claim result

  proof lattice.groups_follow_contents(a, b)
  ours = a.groups()
  theirs = b.groups()
  proof trait_sets.same_groups(ours, theirs)
  ours == theirs
}

// No item is ever out of reach: any of its traits find it.
fn every_item_can_be_found<K: Key + Ordered + Copy + Owned, T: Key + Ordered + Copy + Owned>(
  items: Lattice<K, T>,
  key: K,
  traits: [T],
) -> Bool {
  claim if items.traits_of(key) is some(own) and traits.all(each => own.has(each)) { result }

  items.items_with(traits).has(key) and items.lookup(traits) is some(found) and found.items.has(key)
}

// No listed group is a dead end: looking it up finds that very group.
fn every_group_can_be_looked_up<K: Key + Ordered + Copy + Owned, T: Key + Ordered + Copy + Owned>(
  items: Lattice<K, T>,
  group: List<T>,
) -> Bool {
  claim result

  if not items.groups().has(group) { return true }
  found = items.lookup(group) else return false
  proof trait_sets.same_traits(found.traits, group)
  found.traits == group
}

// Trying out a new item leaves no trace in the groups, whether or not it's refused.
fn insert_then_remove<K: Key + Ordered + Copy + Owned, T: Key + Ordered + Copy + Owned>(
  edit items: Lattice<K, T>,
  key: K,
  traits: [T],
) -> Bool {
  claim if (old items).traits_of(key) is none { result }

  spec is_new = items.traits_of(key) is none
  before = items.groups()
  _ = items.insert(key, traits) catch _ { Changes {} }
  items.remove(key)
  after = items.groups()
  prove if is_new { before == after } by {
    lattice.groups_follow_contents(old items, items)
    trait_sets.same_groups(before, after)
  }

  before == after
}

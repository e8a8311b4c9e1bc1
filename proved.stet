// Laws about several calls, stated with only what a user of the package can see. A generic function
// is proved for the types that it's called with, so these also have each one proved for Text.

must not panic
must terminate

import ./lattice { Lattice }
import ./trait_sets

pub type Words = Lattice<Text, Text>

// The groups depend only on the current contents, and not on the limit or on any earlier edit.
pub proof fn same_contents_have_same_groups(a: Words, b: Words, group: List<Text>) {
  require every key: Text { a.traits_of(key) == b.traits_of(key) }
  claim a.groups().has(group) == b.groups().has(group)

  lattice.groups_follow_contents(a, b)
}

// No item is ever out of reach: any of its traits find it.
pub proof fn every_item_can_be_found(words: Words, key: Text, traits: List<Text>) {
  require words.traits_of(key) is some(own) and every each in traits { own.has(each) }
  claim words.items_with(traits).has(key)
  claim words.lookup(traits) is some(found) and found.items.has(key)
}

// No listed group is a dead end: looking it up finds that very group.
pub proof fn every_group_can_be_looked_up(words: Words, group: List<Text>) {
  require words.groups().has(group)
  claim words.lookup(group) is some(found) and found.traits == group

  if words.lookup(group) is some(found) { trait_sets.same_traits(found.traits, group) }
}

// Trying out a new item leaves no trace in the groups, whether or not it's refused.
pub fn insert_then_remove(edit words: Words, key: Text, traits: [Text]) {
  claim if (old words).traits_of(key) is none {
    every group: List<Text> { words.groups().has(group) == (old words).groups().has(group) }
  }

  _ = words.insert(key, traits) catch _ { return }
  words.remove(key)
}

// A collection of keyed items and their traits that maintains every natural group: a set of items
// together with exactly the traits that they all share. Given a minimum group size, it keeps only
// the natural groups that have at least that many items:
//
//     var animals = Lattice<Text, Text>.new(group_limit: 1000, minimum_group_size: 2)
//     animals.insert("duck", ["feathers", "flies", "swims"])  // No group appears.
//     animals.insert("penguin", ["feathers", "swims"])  // ["feathers", "swims"] does.
//
// A group is named by its traits, in ascending order. Every list of groups runs from general to
// specific: those with fewer traits come first, and ties are in ascending order.

pub module

part regrouping
part search
part search_down
part search_up
part proofs/lattice_laws
part proofs/lattice_minimum
part proofs/lattice_rename

import ./catalog { Catalog }
import ./descent { Descent, Group }
import ./masks { Mask }
import ./neighbors
import ./rules {
  are_neighbors, are_renamed, form_at_most, has_match, implies, is_group, is_natural_group,
  match_count,
}
import ./proofs/count_theory
import ./proofs/minimum_theory { adds_group }
import ./proofs/natural_theory { adds_natural_group, all_have_least, is_closed, is_overlap }
import ./scope { Scope }
import ./trait_sets {
  common, general_first, has_no_repeats, includes, is_common, is_general_first, is_renamed, is_set,
  is_within,
}

// K is the type of the items' keys, and T is the type of their traits.
pub type Lattice<K: Key + Ordered + Copy + Owned, T: Key + Ordered + Copy + Owned> {
  pub readonly group_limit: Size,
  // The fewest items that a group can have. 0 acts as 1.
  pub readonly minimum_group_size: Size,
  catalog: Catalog<K, T>,
  // Each group's traits. Its items aren't stored, since the catalog's index can find them.
  group_traits: Set<List<T>>,
}
  // The groups are exactly the natural groups of the current contents that have enough items.
  claim every group: List<T> {
    @group_traits.has(group) == is_group(@catalog.items, @minimum_group_size, group, none)
  }
  claim @group_traits.size <= @group_limit

// The groups that an edit made and ended. A group that only gained or lost an item is in neither.
pub data Changes<T: Owned> { appeared: List<List<T>> = [], vanished: List<List<T>> = [] }

// The natural group of the items that have some traits, however few they are.
pub data Lookup<K: Owned, T: Owned> {
  // The keys of the matching items, in ascending order.
  items: List<K>,
  // All the traits that those items share, which name the group.
  traits: List<T>,
  // The ones among those that weren't asked for.
  further_traits: List<T>,
  // The collection's groups that have these items and more, with no other of them between.
  broader: List<List<T>>,
  // Those that have only some of these items, with no other of them between.
  narrower: List<List<T>>,
  // Whether there are enough items for this to be one of the collection's groups.
  is_group: Bool = true,
}

// An insertion was refused, because there would have been more groups than the limit.
pub data TooManyGroups { limit: Size }

TooManyGroups is Shown {
  fn text(self) -> Text { "the insertion would pass the group limit of {@limit}" }
}

// A change of the minimum was refused, because there would have been more groups than the limit.
pub data MinimumTooLow { limit: Size }

MinimumTooLow is Shown {
  fn text(self) -> Text { "the new minimum would pass the group limit of {@limit}" }
}

// A rename was refused, because merging the two traits would have left more groups than the limit.
pub data MergeTooLarge { limit: Size }

MergeTooLarge is Shown {
  fn text(self) -> Text {
    "merging the two traits would pass the group limit of {@limit}"
  }
}

// Returns an empty collection that will never have more groups than the limit. Each new item can
// double their number, so a few dozen items could otherwise fill the memory. A natural group with
// fewer items than the minimum isn't one of its groups, and doesn't count toward the limit.
pub fn Lattice.new(group_limit: Size, minimum_group_size: Size = 1) -> Lattice<K, T> {
  claim result.item_count() == 0 and result.group_count() == 0 and result.group_limit == group_limit
  claim result.minimum_group_size == minimum_group_size

  Lattice { group_limit, minimum_group_size, catalog: Catalog.new(), group_traits: Set() }
}

pub fn Lattice.item_count(self) -> Size { @catalog.items.size }

pub fn Lattice.group_count(self) -> Size { @group_traits.size }

// Returns an item's traits in ascending order, or none if no item has this key.
pub fn Lattice.traits_of(self, key: K) -> read List<T>? {
  claim if result is some(traits) { is_set(traits) }

  @catalog.items.get(key)
}

// Returns every group, from general to specific.
pub fn Lattice.groups(self) -> List<List<T>> {
  claim every group: List<T> {
    result.has(group) == is_group(@catalog.items, @minimum_group_size, group, none)
  }

  claim is_general_first(result) and result.size == @group_count()

  general_first(@group_traits.keys())
}

// Returns the keys of the items that have all these traits, in ascending order. It's quicker than
// `lookup`, which also finds their group's neighbors.
pub fn Lattice.items_with(self, traits: [T]) -> List<K> {
  claim @are_keys_with(result, traits) and is_set(result)

  @catalog.keys_at(@catalog.rows_with(traits))
}

// Returns the natural group of the items that have all these traits, even if it's too small to be
// one of the collection's, or none if no item has them all. The traits may be in any order, and may
// repeat. With no traits, it finds the most general group.
pub fn Lattice.lookup(self, traits: [T]) -> Lookup<K, T>? {
  spec items = @catalog.items
  spec minimum = @minimum_group_size

  claim (result is not none) == has_match(items, traits, none)
  claim if result is some(found) {
    @are_keys_with(found.items, traits) and @are_keys_with(found.items, found.traits)
  }

  claim if result is some(found) {
    is_natural_group(items, found.traits, none)
      and every each: T { found.traits.has(each) == implies(items, traits, each, none) }
  }

  claim if result is some(found) {
    every each: T {
      found.further_traits.has(each) == (found.traits.has(each) and not traits.has(each))
    }
  }

  claim if result is some(found) {
    found.is_group == (found.items.size >= minimum)
      and found.is_group == is_group(items, minimum, found.traits, none)
  }

  claim if result is some(found) {
    every group: List<T> {
      found.broader.has(group)
        == (is_group(items, minimum, group, none)
          and are_neighbors(items, minimum, group, found.traits))
    }
  }

  claim if result is some(found) {
    every group: List<T> {
      found.narrower.has(group)
        == (is_group(items, minimum, group, none)
          and are_neighbors(items, minimum, found.traits, group))
    }
  }

  claim if result is some(found) {
    is_set(found.items) and is_set(found.traits) and is_set(found.further_traits)
  }

  claim if result is some(found) {
    is_general_first(found.broader) and is_general_first(found.narrower)
  }

  rows = @catalog.rows_with(traits)
  if rows.is_empty() { return none }
  group = @catalog.shared_by(rows)
  prove every each: T { group.has(each) == implies(items, traits, each, none) }
  prove is_within(traits, group)
  prove every _, own in items { is_within(group, own) == is_within(traits, own) }

  // Only a user's release needs this step.
  prove has_match(items, group, none) by { prove @catalog.matches(rows[0], group) }
  prove is_natural_group(items, group, none) and @catalog.are_rows_with(rows, group)
  prove @are_keys_with(@catalog.keys_at(rows), traits)
    and @are_keys_with(@catalog.keys_at(rows), group)
  proof count_theory.rows_give_count(items, group, none, rows)
  Lookup {
    items: @catalog.keys_at(rows),
    traits: group,
    further_traits: trait_sets.without(group, traits),
    broader: neighbors.broader(@catalog, @group_traits, group, rows.size, @minimum_group_size),
    narrower: neighbors.narrower(@catalog, group, rows, @minimum_group_size),
    is_group: rows.size >= @minimum_group_size,
  }
}

// Adds an item, or replaces the traits of the one that has this key. The traits may be in any
// order, and may repeat. If that would leave more groups than the limit, it fails and changes
// nothing.
pub fn Lattice.insert(edit self, key: K, traits: [T]) -> ignorable Changes<T> fails TooManyGroups {
  claim @group_limit == old @group_limit and @minimum_group_size == old @minimum_group_size
  claim if succeeds {
    @is_with_item(old self, key, traits) and reports(result, old @group_traits, @group_traits)
  }

  claim if succeeds {
    @item_count() == (old self).item_count() + Int((old self).traits_of(key) is none)
  }

  claim if fails { identical(self, old self) }
  claim if fails TooManyGroups { limit } { limit == @group_limit }

  // It's only refused if any collection with this minimum and the contents asked for has too many
  // groups.
  claim if fails {
    every wanted: Lattice<K, T> {
      if wanted.is_with_item(self, key, traits) { wanted.group_count() > @group_limit }
    }
  }

  spec minimum = @minimum_group_size
  set = trait_sets.of(traits)
  if @traits_of(key) is some(own) and own == set { return Changes {} }

  lost = @groups_that_need(key)
  room = @group_limit - (@group_traits.size - lost.size)
  gained = @groups_added_by(key, set, room)

  // No other proof needs this step. It's what shows that a runaway insertion is stopped early.
  prove gained.size <= room + 1
  if gained.size > room {
    prove every wanted: Lattice<K, T> {
      if wanted.is_with_item(self, key, traits) { wanted.group_count() > @group_limit }
    } by {
      if wanted.catalog.items.get(key) is some(own) { trait_sets.same_traits(own, set) }
      minimum_theory.groups_of_others_stay(@catalog.items, wanted.catalog.items, minimum, key, set)
      minimum_theory.groups_with_item(wanted.catalog.items, minimum, key)
      natural_theory.least_count(@group_traits, lost, gained, wanted.group_traits)
    }

    fail TooManyGroups { limit: @group_limit }
  }

  @catalog.put(key, set)
  proof minimum_theory.groups_of_others_stay(old @catalog.items, @catalog.items, minimum, key, set)
  proof minimum_theory.groups_with_item(@catalog.items, minimum, key)
  proof minimum_theory.groups_with_item(old @catalog.items, minimum, key)
  regroup(edit @group_traits, lost, gained)
}

// Removes an item, or returns none if no item has this key.
pub fn Lattice.remove(edit self, key: K) -> ignorable Changes<T>? {
  claim @group_limit == old @group_limit and @minimum_group_size == old @minimum_group_size
  claim @traits_of(key) is none and @has_same_others(old self, key)
  claim (result is none) == ((old self).traits_of(key) is none)
  claim @item_count() == (old self).item_count() - Int(result is not none)
  claim if result is some(changes) {
    reports(changes, old @group_traits, @group_traits) and changes.appeared.is_empty()
  } else {
    identical(self, old self)
  }

  if not @catalog.items.has(key) { return none }
  lost = @groups_that_need(key)
  @catalog.remove(key)
  spec minimum = @minimum_group_size
  proof minimum_theory.groups_of_others_stay(old @catalog.items, @catalog.items, minimum, key, [])
  proof minimum_theory.groups_with_item(@catalog.items, minimum, key)
  regroup(edit @group_traits, lost, Set())
}

// Changes the minimum group size. If that would leave more groups than the limit, it fails and
// changes nothing. It works the groups out afresh, so it takes far longer than most edits.
pub fn Lattice.set_minimum_group_size(edit self, minimum: Size) -> ignorable Changes<T>
    fails MinimumTooLow {
  claim @group_limit == old @group_limit and identical(@catalog, old @catalog)
  claim if succeeds {
    @minimum_group_size == minimum and reports(result, old @group_traits, @group_traits)
  }

  claim if fails { identical(self, old self) }
  claim if fails MinimumTooLow { limit } { limit == @group_limit }
  claim if max(minimum, 1) >= old @minimum_group_size { succeeds and result.appeared.is_empty() }

  // It's only refused if any collection with these contents and that minimum has too many groups.
  claim if fails {
    every wanted: Lattice<K, T> {
      if wanted.minimum_group_size == minimum and wanted.has_same_items(self) {
        wanted.group_count() > @group_limit
      }
    }
  }

  proof raising_adds_none(self, minimum)
  proof refusal_is_needed(self, minimum)
  changes = regroup_afresh(edit @group_traits, @catalog, minimum, @group_limit)
    else fail MinimumTooLow { limit: @group_limit }

  @minimum_group_size = minimum
  changes
}

// Gives every item that has the old trait the new one in its place. If that's in use already, the
// two become one, which can add groups. If there would be more than the limit, it fails and changes
// nothing. It works the groups out afresh, as a change of the minimum does.
pub fn Lattice.rename_trait(edit self, old_name: T, new_name: T) -> ignorable Changes<T>
    fails MergeTooLarge {
  claim @group_limit == old @group_limit and @minimum_group_size == old @minimum_group_size
  claim @item_count() == (old self).item_count()
  claim if succeeds {
    @is_with_name(old self, old_name, new_name)
      and reports(result, old @group_traits, @group_traits)
  }

  claim if old_name == new_name or (old self).is_unused(old_name) {
    succeeds
      and identical(self, old self)
      and result.appeared.is_empty()
      and result.vanished.is_empty()
  }

  claim if fails { identical(self, old self) }
  claim if fails MergeTooLarge { limit } { limit == @group_limit }
  claim if (old self).is_unused(new_name) { succeeds }

  // It's only refused if any collection with this minimum and the renamed items has too many
  // groups.
  claim if fails {
    every wanted: Lattice<K, T> {
      if wanted.is_with_name(self, old_name, new_name) { wanted.group_count() > @group_limit }
    }
  }

  if old_name == new_name or not @catalog.has_match([old_name]) { return Changes {} }

  var catalog = copy @catalog
  catalog.rename(old_name, new_name)
  proof unused_name_adds_none(self, catalog.items, old_name, new_name)
  proof merge_refusal_is_needed(self, catalog, old_name, new_name)
  changes = regroup_afresh(edit @group_traits, catalog, @minimum_group_size, @group_limit)
    else fail MergeTooLarge { limit: @group_limit }

  @catalog = catalog
  changes
}

// Two collections with the same contents and minimum have the same groups.
pub proof fn groups_follow_contents<K: Key + Ordered + Copy + Owned, T: Key + Ordered + Copy + Owned>(
  a: Lattice<K, T>,
  b: Lattice<K, T>,
) {
  require every key: K { a.traits_of(key) == b.traits_of(key) }
  require max(a.minimum_group_size, 1) == max(b.minimum_group_size, 1)
  claim every group: List<T> { a.group_traits.has(group) == b.group_traits.has(group) }

  minimum_theory.contents_decide_groups(
    a.catalog.items, a.minimum_group_size, b.catalog.items, b.minimum_group_size,
  )
}

// The claims above are written in these terms, and those of rules.stet.

spec fn Lattice.has_same_items(self, other: Lattice<K, T>) -> Bool {
  every key: K { @catalog.items.get(key) == other.catalog.items.get(key) }
}

// Whether every item but this one is the same in both collections.
spec fn Lattice.has_same_others(self, before: Lattice<K, T>, key: K) -> Bool {
  every other: K {
    other == key or @catalog.items.get(other) == before.catalog.items.get(other)
  }
}

// Whether this collection has the minimum and the contents of `before`, except that this key has
// these traits.
spec fn Lattice.is_with_item(self, before: Lattice<K, T>, key: K, traits: [T]) -> Bool {
  @minimum_group_size == before.minimum_group_size
    and @has_same_others(before, key)
    and @catalog.items.get(key) is some(own)
    and is_within(own, traits)
    and is_within(traits, own)
}

// Whether this collection has the minimum and the contents of `before`, except that one trait has a
// new name.
spec fn Lattice.is_with_name(self, before: Lattice<K, T>, old_name: T, new_name: T) -> Bool {
  @minimum_group_size == before.minimum_group_size
    and are_renamed(before.catalog.items, @catalog.items, old_name, new_name)
}

spec fn Lattice.is_unused(self, name: T) -> Bool {
  every _, own in @catalog.items { not own.has(name) }
}

// Whether these are the keys of just the items that have all these traits.
spec fn Lattice.are_keys_with(self, keys: [K], traits: [T]) -> Bool {
  every key: K {
    keys.has(key) == (@catalog.items.get(key) is some(own) and is_within(traits, own))
  }
}

// Whether a report lists exactly the groups that are only there after, and those only there before,
// each once and in order.
spec fn reports<T: Key + Ordered + Owned>(
  changes: Changes<T>,
  before: Set<List<T>>,
  after: Set<List<T>>,
) -> Bool {
  opaque

  is_general_first(changes.appeared)
    and is_general_first(changes.vanished)
    and every group: List<T> {
      changes.appeared.has(group) == (after.has(group) and not before.has(group))
        and changes.vanished.has(group) == (before.has(group) and not after.has(group))
    }
}

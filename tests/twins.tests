// Makes each call on both the package and the model, and expects the same answers in the same
// order.

import lattice { Changes, Lattice, Lookup, MergeTooLarge, MinimumTooLow, TooManyGroups }
import ./model { Model }

pub data Twins<K: Key + Ordered + Copy + Owned, T: Key + Ordered + Copy + Owned> {
  actual: Lattice<K, T>,
  model: Model<K, T>,
}

pub fn Twins.new(group_limit: Size, minimum: Size = 1) -> Twins<K, T> {
  Twins { actual: Lattice.new(group_limit, minimum), model: Model { minimum } }
}

pub fn Twins.insert(edit self, key: K, traits: [T]) {
  var next = copy @model
  next.items[key] = Set.of(traits)
  after = next.groups()
  limit = @actual.group_limit
  if after.size > limit {
    expect @actual.insert(key, traits) fails TooManyGroups { limit: named } and named == limit
  } else {
    expect @actual.insert(key, traits) == changes_between(@model.groups(), after)
    @model = next
  }

  @expect_same_contents()
}

pub fn Twins.remove(edit self, key: K) {
  before = @model.groups()
  removed = @model.items.swap_remove(key)
  expect @actual.remove(key) == removed.map(_ => changes_between(before, @model.groups()))
  expect @actual.traits_of(key) is none
  @expect_same_contents()
}

pub fn Twins.set_minimum(edit self, minimum: Size) {
  next = Model { ..@model, minimum }
  after = next.groups()
  limit = @actual.group_limit
  if after.size > limit {
    expect @actual.set_minimum_group_size(minimum) fails MinimumTooLow { limit: named }
      and named == limit
  } else {
    expect @actual.set_minimum_group_size(minimum) == changes_between(@model.groups(), after)
    @model = next
  }

  @expect_same_contents()
}

pub fn Twins.rename(edit self, old_name: T, new_name: T) {
  var next = copy @model
  next.rename(old_name, new_name)
  after = next.groups()
  limit = @actual.group_limit
  if after.size > limit {
    expect @actual.rename_trait(old_name, new_name) fails MergeTooLarge { limit: named }
      and named == limit
  } else {
    expect @actual.rename_trait(old_name, new_name) == changes_between(@model.groups(), after)
    @model = next
  }

  @expect_same_contents()
}

pub fn Twins.lookup(self, wanted: [T]) {
  items = @model.items_with(wanted)
  expect @actual.items_with(wanted) == items
  if items.is_empty() {
    expect @actual.lookup(wanted) is none
    return
  }

  traits = @model.shared_by(items)
  expected = Lookup {
    items,
    traits,
    further_traits: traits.filter(each => not wanted.has(each)),
    broader: @model.nearest_broader(traits),
    narrower: @model.nearest_narrower(traits),
    is_group: items.size >= @model.minimum,
  }

  expect @actual.lookup(wanted) == expected
}

fn Twins.expect_same_contents(self) {
  groups = @model.groups()
  expect @actual.groups() == groups and @actual.group_count() == groups.size
  expect @actual.item_count() == @model.items.size and @actual.minimum_group_size == @model.minimum
  for key, traits in @model.items { expect @actual.traits_of(key) == traits.keys().sorted() }
}

fn changes_between<T: Equal + Copy + Owned>(before: [List<T>], after: [List<T>]) -> Changes<T> {
  Changes {
    appeared: after.filter(group => not before.has(group)),
    vanished: before.filter(group => not after.has(group)),
  }
}

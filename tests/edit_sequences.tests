// The owner's cases in which one kind of edit follows another.

import lattice { Changes, Lattice, MinimumTooLow, TooManyGroups }

type Items = Lattice<Text, Text>

test "an item can be left with no traits, and then be the only one" {
  var fish = Items.new(group_limit: 100)
  fish.insert("cod", ["swims"])
  fish.insert("eel", ["swims"])
  expect fish.insert("eel", []) == Changes { appeared: [[]] }

  found = fish.lookup([]) else panic("there are fish")
  expect found.items == ["cod", "eel"] and found.broader == [] and found.narrower == [["swims"]]
  expect fish.remove("cod") == Changes { vanished: [["swims"]] }
  expect fish.groups() == [[]]
}

fn a_full_zoo() -> Items {
  var zoo = Items.new(group_limit: 3)
  zoo.insert("cod", ["swims"])
  zoo.insert("bat", ["flies"])
  zoo
}

test "a removal makes room for an item that was refused" {
  var zoo = a_full_zoo()
  expect zoo.insert("mole", ["digs"]) fails TooManyGroups { limit: 3 }
  expect zoo.remove("bat") == Changes { vanished: [[], ["flies"]] }
  expect zoo.insert("mole", ["digs"]) == Changes { appeared: [[], ["digs"]] }
}

test "a removal makes room for a minimum that was refused" {
  var zoo = a_full_zoo()
  expect zoo.set_minimum_group_size(2) == Changes { vanished: [["flies"], ["swims"]] }
  expect zoo.insert("mole", ["digs"]) == Changes {}
  expect zoo.set_minimum_group_size(1) fails MinimumTooLow { limit: 3 }
  expect zoo.minimum_group_size == 2
  expect zoo.remove("cod") == Changes {}
  expect zoo.set_minimum_group_size(1) == Changes { appeared: [["digs"], ["flies"]] }
}

test "renaming a trait back merges it with a new use of its old name" {
  var clothes = Items.new(group_limit: 100)
  clothes.insert("coat", ["grey", "wool"])
  clothes.rename_trait("grey", "gray")
  clothes.insert("hat", ["grey"])
  expect clothes.rename_trait("gray", "grey")
    == Changes { appeared: [["grey", "wool"]], vanished: [[], ["gray", "wool"]] }

  expect clothes.groups() == [["grey"], ["grey", "wool"]]
  expect clothes.items_with(["grey"]) == ["coat", "hat"]
}

test "a full collection can swap two traits by way of a spare name" {
  var clothes = Items.new(group_limit: 3)
  clothes.insert("coat", ["red", "wool"])
  clothes.insert("scarf", ["blue", "wool"])
  for (old_name, new_name) in [("red", "spare"), ("blue", "red"), ("spare", "blue")] {
    expect clothes.rename_trait(old_name, new_name)
      == Changes { appeared: [[new_name, "wool"]], vanished: [[old_name, "wool"]] }
  }

  expect clothes.groups() == [["wool"], ["blue", "wool"], ["red", "wool"]]
  expect clothes.traits_of("coat") == ["blue", "wool"]
  expect clothes.traits_of("scarf") == ["red", "wool"]
}

test "the last items are still found after the first is removed" {
  var items = Lattice<Int, Text>.new(group_limit: 100, minimum_group_size: 2)
  for key in 1..=998 { items.insert(key, ["plain"]) }
  for key in [999, 1000] { items.insert(key, ["plain", "rare"]) }
  expect items.groups() == [["plain"], ["plain", "rare"]]

  expect items.remove(1) == Changes {}
  expect items.lookup(["rare"])?.items == [999, 1000]

  expect items.remove(1000) == Changes { vanished: [["plain", "rare"]] }
  found = items.lookup(["rare"]) else panic("one item is still rare")
  expect found.items == [999] and not found.is_group
  expect found.further_traits == ["plain"] and found.broader == [["plain"]]
}

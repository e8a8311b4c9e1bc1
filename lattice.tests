fn birds() -> Lattice<Text, Text> {
  var birds = Lattice<Text, Text>.new()
  birds.insert("duck", ["swims", "flies", "feathers"])
  birds.insert("penguin", ["swims", "feathers"])
  birds.insert("swift", ["flies", "feathers"])
  birds
}

test "the groups run from general to specific" {
  expect birds().groups()
    == [["feathers"], ["feathers", "flies"], ["feathers", "swims"], ["feathers", "flies", "swims"]]
}

test "an empty collection has no groups" {
  var animals = Lattice<Text, Text>.new()
  expect animals.groups() == []
  animals.insert("cod", ["swims"])
  animals.remove("cod")
  expect animals.groups() == [] and animals.traits_of("cod") is none
}

test "items that share nothing form a group with no traits" {
  var animals = Lattice<Text, Text>.new()
  animals.insert("cod", ["swims"])
  animals.insert("bat", ["flies"])
  expect animals.groups() == [[], ["flies"], ["swims"]]
}

test "the order of an item's traits and any repeats don't matter" {
  var animals = birds()
  animals.insert("goose", ["swims", "feathers", "swims", "flies"])
  expect animals.traits_of("goose") == ["feathers", "flies", "swims"]
  expect animals.groups() == birds().groups()
}

fn birds() -> Lattice<Text, Text> {
  var birds = Lattice<Text, Text>.new()
  birds.insert("duck", ["swims", "flies", "feathers"])
  birds.insert("penguin", ["swims", "feathers"])
  birds.insert("swift", ["flies", "feathers"])
  birds
}

test "the groups run from general to specific" {
  expect birds().groups()
    == [["feathers"], ["feathers", "flies"], ["feathers", "swims"], ["feathers", "flies", "swims"]]
}

test "an empty collection has no groups" {
  var animals = Lattice<Text, Text>.new()
  expect animals.groups() == []
  animals.insert("cod", ["swims"])
  animals.remove("cod")
  expect animals.groups() == [] and animals.traits_of("cod") is none
}

test "items that share nothing form a group with no traits" {
  var animals = Lattice<Text, Text>.new()
  animals.insert("cod", ["swims"])
  animals.insert("bat", ["flies"])
  expect animals.groups() == [[], ["flies"], ["swims"]]
}

test "the order of an item's traits and any repeats don't matter" {
  var animals = birds()
  animals.insert("goose", ["swims", "feathers", "swims", "flies"])
  expect animals.traits_of("goose") == ["feathers", "flies", "swims"]
  expect animals.groups() == birds().groups()
}

test "an edit reports the groups that appeared or vanished" {
  var animals = birds()
  groups: List<List<Text>> = [[], ["flies"], ["flies", "fur"]]
  expect animals.insert("bat", ["fur", "flies"]) == Changes { appeared: groups }
  expect animals.remove("bat") == Changes { vanished: groups }
  expect animals.remove("bat") is none
}

test "a group that only gains or loses an item isn't reported" {
  var animals = birds()
  expect animals.insert("ostrich", ["feathers"]) == Changes {}
  expect animals.remove("ostrich") == Changes {}
}

test "replacing an item's traits reports only the difference" {
  var animals = birds()
  animals.insert("bat", ["flies", "fur"])
  expect animals.insert("bat", ["flies", "fur"]) == Changes {}
  expect animals.insert("bat", ["flies", "sonar"])
    == Changes { appeared: [["flies", "sonar"]], vanished: [["flies", "fur"]] }
}

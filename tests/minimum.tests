// The owner's cases for a minimum group size.

import lattice { Changes, Lattice, Lookup, MinimumTooLow, TooManyGroups }

pub type Animals = Lattice<Text, Text>

const five_groups: List<List<Text>> = [
  [],
  ["feathers"],
  ["flies"],
  ["feathers", "flies"],
  ["feathers", "swims"],
]

const like_a_duck: List<Text> = ["feathers", "flies", "swims"]

pub fn the_animals(group_limit: Size = 100) -> Animals {
  var animals = Animals.new(group_limit, minimum_group_size: 2)
  animals.insert("duck", like_a_duck)
  animals.insert("penguin", ["feathers", "swims"])
  animals.insert("swift", ["feathers", "flies"])
  animals.insert("bat", ["flies", "fur"])
  animals
}

expect Animals.new(group_limit: 9).minimum_group_size == 1
expect Animals.new(group_limit: 9, minimum_group_size: 0).minimum_group_size == 0

test "a group appears when it reaches the minimum" {
  var animals = Animals.new(group_limit: 100, minimum_group_size: 2)
  expect animals.insert("duck", like_a_duck) == Changes {}
  expect animals.insert("penguin", ["feathers", "swims"])
    == Changes { appeared: [["feathers", "swims"]] }
  expect animals.insert("swift", ["feathers", "flies"])
    == Changes { appeared: [["feathers"], ["feathers", "flies"]] }
  expect animals.insert("bat", ["flies", "fur"]) == Changes { appeared: [[], ["flies"]] }
  expect animals.item_count() == 4 and animals.group_count() == 5
  expect animals.groups() == five_groups
}

test "a lookup says whether its items are enough, and offers only the collection's groups" {
  animals = the_animals()
  expect animals.lookup(["swims"]) == Lookup {
    items: ["duck", "penguin"],
    traits: ["feathers", "swims"],
    further_traits: ["feathers"],
    broader: [["feathers"]],
    narrower: [],
    is_group: true,
  }

  expect animals.lookup(["flies", "swims"]) == Lookup {
    items: ["duck"],
    traits: like_a_duck,
    further_traits: ["feathers"],
    broader: [["feathers", "flies"], ["feathers", "swims"]],
    narrower: [],
    is_group: false,
  }

  expect animals.lookup(["fur"]) == Lookup {
    items: ["bat"],
    traits: ["flies", "fur"],
    further_traits: ["flies"],
    broader: [["flies"]],
    narrower: [],
    is_group: false,
  }

  expect animals.lookup(["scales"]) is none
}

test "a natural group comes and goes with its second item" {
  var animals = the_animals()
  expect animals.insert("goose", like_a_duck) == Changes { appeared: [like_a_duck] }
  expect animals.lookup(["swims"])?.narrower == [like_a_duck]
  expect animals.remove("duck") == Changes { vanished: [like_a_duck] }
}

test "a replacement is judged by the groups that there would be afterward" {
  var animals = the_animals(group_limit: each(100, 5))
  expect animals.insert("swift", ["flies", "fur"])
    == Changes { appeared: [["flies", "fur"]], vanished: [["feathers"], ["feathers", "flies"]] }
}

test "a full collection takes an item again, unchanged or not" {
  var animals = the_animals(group_limit: 5)
  expect animals.insert("duck", ["swims", "flies", "feathers", "flies"]) == Changes {}
  expect animals.insert("penguin", ["feathers", "flies"])
    == Changes { vanished: [[], ["feathers"], ["feathers", "swims"]] }
  expect animals.groups() == [["flies"], ["feathers", "flies"]] and animals.item_count() == 4
}

test "a change of the minimum reports the groups that appeared or vanished" {
  var animals = the_animals()
  expect animals.set_minimum_group_size(1) == Changes { appeared: [["flies", "fur"], like_a_duck] }
  expect animals.set_minimum_group_size(0) == Changes {} and animals.minimum_group_size == 0

  expect animals.set_minimum_group_size(3) == Changes {
    vanished: [["feathers", "flies"], ["feathers", "swims"], ["flies", "fur"], like_a_duck],
  }

  ducks = animals.lookup(["flies", "swims"]) else panic("a duck does both")
  expect ducks.items == ["duck"] and not ducks.is_group
  expect ducks.broader == [["feathers"], ["flies"]]

  expect animals.set_minimum_group_size(5) == Changes { vanished: [[], ["feathers"], ["flies"]] }
  swimmers = animals.lookup(["swims"]) else panic("two birds swim")
  expect swimmers.items == ["duck", "penguin"] and not swimmers.is_group
  expect swimmers.broader == [] and swimmers.narrower == []

  expect animals.set_minimum_group_size(2) == Changes { appeared: five_groups }
}

test "only the groups that are big enough are held to the limit" {
  var animals = the_animals(group_limit: 5)
  expect animals.insert("goose", like_a_duck) fails TooManyGroups { limit: 5 }
  expect animals.traits_of("goose") is none
  expect animals.insert("rock", ["mineral"]) == Changes {}
  expect animals.set_minimum_group_size(1) fails MinimumTooLow { limit: 5 }
  expect animals.minimum_group_size == 2
  expect animals.item_count() == 5 and animals.groups() == five_groups
}

expect "{MinimumTooLow { limit: 5 }}" == "the new minimum would pass the group limit of 5"

test "a minimum that no collection could reach leaves every item within reach" {
  var animals = the_animals()
  expect animals.set_minimum_group_size(1 << 56) == Changes { vanished: five_groups }
  expect animals.insert("goose", like_a_duck) == Changes {} and animals.remove("duck") == Changes {}
  expect animals.lookup(["swims"])?.items == ["goose", "penguin"]
}

test "a limit of zero admits fewer items than the minimum" {
  var items = Lattice<Text, Text>.new(group_limit: 0, minimum_group_size: 3)
  for key in ["a", "b"] { expect items.insert(key, ["x"]) == Changes {} }
  expect items.insert("c", ["y"]) fails TooManyGroups { limit: 0 }
  expect items.insert("b", ["y"]) == Changes {}
  expect items.item_count() == 2 and items.groups() == []
}

test "a million million small groups are no obstacle" {
  var items = Lattice<Int, Int>.new(group_limit: 1000, minimum_group_size: 38)
  var counts = List<Int>()
  all = List.filled_by(40, at => at + 1)
  for key in all {
    items.insert(key, all.filter(each => each != key))
    counts.push(items.group_count())
  }

  expect counts.last_items(4) == [0, 1, 40, 821]
  found = items.lookup([1, 2, 3]) else panic("most items have those")
  expect found.items.size == 37 and not found.is_group
  expect found.broader == [[1, 2], [1, 3], [2, 3]]

  // Half of the natural groups lie between this one and those.
  expect items.lookup(all[1..])?.broader.size == 39 * 38 / 2

  for minimum in [37, 1] {
    expect items.set_minimum_group_size(minimum) fails MinimumTooLow { limit: 1000 }
  }

  expect items.remove(1)?.vanished.size == 781
}

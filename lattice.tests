fn birds() -> Lattice<Text, Text> {
  var birds = Lattice<Text, Text>.new(group_limit: 100)
  birds.insert("duck", ["swims", "flies", "feathers"])
  birds.insert("penguin", ["swims", "feathers"])
  birds.insert("swift", ["flies", "feathers"])
  birds
}

test "the groups run from general to specific" {
  expect birds().groups()
    == [["feathers"], ["feathers", "flies"], ["feathers", "swims"], ["feathers", "flies", "swims"]]
}

test "an empty collection has no groups" {
  var animals = Lattice<Text, Text>.new(group_limit: 100)
  expect animals.groups() == []
  animals.insert("cod", ["swims"])
  animals.remove("cod")
  expect animals.groups() == [] and animals.traits_of("cod") is none
}

test "items that share nothing form a group with no traits" {
  var animals = Lattice<Text, Text>.new(group_limit: 100)
  animals.insert("cod", ["swims"])
  animals.insert("bat", ["flies"])
  expect animals.groups() == [[], ["flies"], ["swims"]]
}

test "the order of an item's traits and any repeats don't matter" {
  var animals = birds()
  animals.insert("goose", ["swims", "feathers", "swims", "flies"])
  expect animals.traits_of("goose") == ["feathers", "flies", "swims"]
  expect animals.groups() == birds().groups()
}

test "texts are ordered by their bytes, so digits and capitals come first" {
  var items = Lattice<Text, Text>.new(group_limit: 100)
  items.insert("a", ["red", "9", "Red", "10"])
  items.insert("b", ["9", "Red"])
  items.insert("c", ["10", "red"])
  expect items.traits_of("a") == ["10", "9", "Red", "red"]
  expect items.groups() == [[], ["10", "red"], ["9", "Red"], ["10", "9", "Red", "red"]]

  found = items.lookup(["Red"]) else panic("two items have it")
  expect found.items == ["a", "b"] and found.further_traits == ["9"]
}

test "an edit reports the groups that appeared or vanished" {
  var animals = birds()
  groups: List<List<Text>> = [[], ["flies"], ["flies", "fur"]]
  expect animals.insert("bat", ["fur", "flies"]) == Changes { appeared: groups }
  expect animals.remove("bat") == Changes { vanished: groups }
  expect animals.remove("bat") is none
}

test "a group that only gains or loses an item isn't reported" {
  var animals = birds()
  expect animals.insert("ostrich", ["feathers"]) == Changes {}
  expect animals.remove("ostrich") == Changes {}
}

test "replacing an item's traits reports only the difference" {
  var animals = birds()
  animals.insert("bat", ["flies", "fur"])
  expect animals.insert("bat", ["flies", "fur"]) == Changes {}
  expect animals.insert("bat", ["flies", "sonar"])
    == Changes { appeared: [["flies", "sonar"]], vanished: [["flies", "fur"]] }
}

// Each item lacks one trait of its own, so n of them form 2^n - 1 groups.
fn all_but(missing: Int) -> List<Int> { List.filled_by(40, i => i).filter(i => i != missing) }

test "runaway growth stops at the limit, and the refusal changes nothing" {
  var items = Lattice<Int, Int>.new(group_limit: 1023)
  for key in 0..10 { items.insert(key, all_but(key)) }
  expect items.group_count() == 1023

  before = copy items
  expect items.insert(10, all_but(10)) fails TooManyGroups { limit: 1023 }
  expect items == before
}

test "a full collection takes any insertion that leaves no more groups" {
  var items = Lattice<Int, Int>.new(group_limit: 7)
  for key in 0..3 { items.insert(key, all_but(key)) }
  expect items.insert(0, all_but(9)).appeared.size == 4
  expect items.insert(3, all_but(1)) == Changes {}
  expect items.group_count() == 7
}

test "a refused replacement keeps the item's traits" {
  var items = Lattice<Text, Text>.new(group_limit: 1)
  items.insert("cod", ["swims"])
  items.insert("eel", ["swims"])
  expect items.insert("eel", ["slithers"]) fails TooManyGroups { limit: 1 }
  expect items.traits_of("eel") == ["swims"] and items.groups() == [["swims"]]
}

test "with a minimum of 1, a limit of zero refuses every item" {
  var items = Lattice<Text, Text>.new(group_limit: 0)
  expect items.insert("stone", []) fails TooManyGroups { limit: 0 }
  expect items.item_count() == 0
}

expect "{TooManyGroups { limit: 7 }}" == "the insertion would pass the group limit of 7"

test "a lookup finds the matching items, and what else they all have" {
  swimmers = birds().lookup(["swims", "swims"]) else panic("two birds swim")
  expect swimmers.items == ["duck", "penguin"]
  expect swimmers.traits == ["feathers", "swims"] and swimmers.further_traits == ["feathers"]
}

test "a lookup that matches no item finds no group" {
  expect birds().lookup(["swims", "fur"]) is none and birds().items_with(["swims", "fur"]) == []
  expect Lattice<Text, Text>.new(group_limit: 100).lookup([]) is none
}

test "a lookup finds only the nearest broader and narrower groups" {
  middle: List<List<Text>> = [["feathers", "flies"], ["feathers", "swims"]]
  top = birds().lookup([]) else panic("there are birds")
  expect top.broader == [] and top.narrower == middle
  ducks = birds().lookup(["swims", "flies"]) else panic("a duck does both")
  expect ducks.broader == middle and ducks.narrower == []
}

// This is Ganter and Wille's "living beings and water". Its lattice has 19 concepts and 32 links,
// and of those, the concept that has no items accounts for 1 and 4.
test "the textbook example has the published groups and links" {
  var beings = Lattice<Text, Char>.new(group_limit: 100)
  beings.insert("leech", "abg".char_list())
  beings.insert("bream", "abgh".char_list())
  beings.insert("frog", "abcgh".char_list())
  beings.insert("dog", "acghi".char_list())
  beings.insert("spike-weed", "abdf".char_list())
  beings.insert("reed", "abcdf".char_list())
  beings.insert("bean", "acde".char_list())
  beings.insert("maize", "acdf".char_list())

  found = beings.groups().filter_map(group => beings.lookup(group))
  expect found.size == 18
  expect found.sum(group => group.broader.size) == 28
  expect found.sum(group => group.narrower.size) == 28
}

test "an item that no other overlaps is held to the limit among many items" {
  var items = Lattice<Int, Int>.new(group_limit: each(1, 2))
  for key in 0..200 { items.insert(key, [0]) }
  for key in [0, 200] { expect items.insert(key, [1]) fails TooManyGroups { .. } }
  expect items.groups() == [[0]] and items.traits_of(0) == [0]
}

// The owner's cases for renaming a trait, and those where a rename meets the group limit.

import lattice { Changes, Lattice, MergeTooLarge }
import ./minimum { the_animals }

type Items = Lattice<Text, Text>

fn the_clothes(minimum: Size, group_limit: Size = 100) -> Items {
  var clothes = Items.new(group_limit, minimum)
  clothes.insert("coat", ["gray", "wool"])
  clothes.insert("scarf", ["grey", "wool"])
  clothes.insert("tie", ["grey", "silk"])
  clothes.insert("sock", ["gray", "grey"])
  clothes
}

fn expect_same(a: Items, b: Items) {
  expect a.groups() == b.groups() and a.items_with([]) == b.items_with([])
  for key in a.items_with([]) { expect a.traits_of(key) == b.traits_of(key) }
}

test "a group whose name changes vanishes under the old one and appears under the new" {
  var animals = the_animals()
  expect animals.rename_trait("feathers", "plumage") == Changes {
    appeared: [["plumage"], ["flies", "plumage"], ["plumage", "swims"]],
    vanished: [["feathers"], ["feathers", "flies"], ["feathers", "swims"]],
  }

  expect animals.traits_of("duck") == ["flies", "plumage", "swims"]
  expect animals.lookup(["feathers"]) is none
  expect animals.item_count() == 4 and animals.group_count() == 5
}

test "a trait is renamed even if no group has it" {
  var animals = the_animals()
  expect animals.rename_trait("fur", "hair") == Changes {}
  expect animals.traits_of("bat") == ["flies", "hair"]

  found = animals.lookup(["hair"]) else panic("a bat has hair")
  expect found.items == ["bat"] and not found.is_group and found.broader == [["flies"]]
  expect animals.lookup(["fur"]) is none
}

test "nothing changes if no item has the old trait, or the names are the same" {
  var animals = the_animals()
  expect animals.rename_trait("scales", "fur") == Changes {}
  expect animals.rename_trait("flies", "flies") == Changes {}
  expect animals.rename_trait("Flies", "wings") == Changes {}
  expect_same(animals, the_animals())
}

test "renaming a trait back restores the items and the groups" {
  var animals = the_animals()
  flies: List<List<Text>> = [["flies"], ["feathers", "flies"]]
  wings: List<List<Text>> = [["wings"], ["feathers", "wings"]]
  expect animals.rename_trait("flies", "wings") == Changes { appeared: wings, vanished: flies }
  expect animals.rename_trait("wings", "flies") == Changes { appeared: flies, vanished: wings }
  expect_same(animals, the_animals())
}

test "two traits become one, and an item that had both has it once" {
  var clothes = the_clothes(minimum: 1)
  expect clothes.rename_trait("grey", "gray") == Changes {
    appeared: [["gray", "silk"]],
    vanished: [[], ["grey"], ["wool"], ["gray", "grey"], ["grey", "silk"], ["grey", "wool"]],
  }

  expect clothes.groups() == [["gray"], ["gray", "silk"], ["gray", "wool"]]
  expect clothes.traits_of("sock") == ["gray"]
  expect clothes.lookup(["gray"])?.items == ["coat", "scarf", "sock", "tie"]
}

test "a later item may use the old name, as a trait like any other" {
  var clothes = the_clothes(minimum: 2)
  expect clothes.rename_trait("grey", "gray")
    == Changes { appeared: [["gray", "wool"]], vanished: [[], ["grey"], ["wool"]] }

  found = clothes.lookup(["wool"]) else panic("two are of wool")
  expect found.items == ["coat", "scarf"] and found.further_traits == ["gray"]

  expect clothes.insert("hat", ["grey"]) == Changes { appeared: [[]] }
  expect clothes.traits_of("hat") == ["grey"]
}

// The coat and the tie have nothing in common until their colors are merged.
fn three_apart(minimum: Size, group_limit: Size, has_fabrics: Bool) -> Items {
  var clothes = Items.new(group_limit, minimum)
  clothes.insert("coat", if has_fabrics { ["gray", "wool"] } else { ["gray"] })
  clothes.insert("tie", if has_fabrics { ["grey", "silk"] } else { ["grey"] })
  clothes.insert("hat", if has_fabrics { ["felt"] } else { ["red"] })
  clothes
}

test "a merge that would pass the limit is refused, and changes nothing" {
  (minimum, limit, has_fabrics) = each((1, 4, true), (2, 1, true), (2, 1, false))
  var full = three_apart(minimum, limit, has_fabrics)
  expect full.rename_trait("grey", "gray") fails MergeTooLarge { limit: named } and named == limit
  expect_same(full, three_apart(minimum, limit, has_fabrics))
  expect full.items_with(["grey"]) == ["tie"] and full.items_with(["gray"]) == ["coat"]
  if minimum == 2 { expect full.groups() == [[]] }

  var roomy = three_apart(minimum, limit + 1, has_fabrics)
  expect roomy.rename_trait("grey", "gray").appeared.has(["gray"])
  expect roomy.group_count() == limit + 1
}

expect "{MergeTooLarge { limit: 4 }}" == "merging the two traits would pass the group limit of 4"

test "a full collection takes any rename that leaves no more groups" {
  var clothes = the_clothes(minimum: 1, group_limit: 8)
  expect clothes.group_count() == 8
  expect clothes.rename_trait("wool", "fleece").appeared.size == 3
  expect clothes.rename_trait("grey", "gray").appeared == [["gray", "silk"]]
}

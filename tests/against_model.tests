import lattice { Changes, Lattice, Lookup, TooManyGroups }
import ./model { Model }

// Five traits can form this many groups.
const every_group = 32

type Limit = Int where 0 <= it <= 16
type ItemKey = Int where 0 <= it < 7

// An item has the traits whose bits are set, which makes every set of five traits likely.
type Bits = Int where 0 <= it < 32
type Step = insert(ItemKey, Bits) | remove(ItemKey)

fn traits_in(bits: Int) -> List<Int> { [3, 0, 4, 1, 2].filter(each => (bits >> each) & 1 == 1) }

fn changes_between(before: [List<Int>], after: [List<Int>]) -> Changes<Int> {
  Changes {
    appeared: after.filter(group => not before.has(group)),
    vanished: before.filter(group => not after.has(group)),
  }
}

// Takes a step in both, and compares them.
fn take_step(edit actual: Lattice<Int, Int>, edit model: Model, step: Step) {
  before = model.groups()
  match step {
    :insert(key, bits) => {
      var next = copy model
      next.items[key] = Set.of(traits_in(bits))
      if next.groups().size > actual.group_limit {
        expect actual.insert(key, traits_in(bits)) fails TooManyGroups { .. }
      } else {
        expect actual.insert(key, traits_in(bits)) == changes_between(before, next.groups())
        model = next
      }
    }
    :remove(key) => {
      removed = model.items.swap_remove(key)
      expect actual.remove(key) == removed.map(_ => changes_between(before, model.groups()))
    }
  }

  groups = model.groups()
  expect actual.groups() == groups and actual.group_count() == groups.size
  expect actual.item_count() == model.items.size
  for key, traits in model.items { expect actual.traits_of(key) == traits.keys().sorted() }
}

test "every edit agrees with the model" (steps: List<Step>) {
  var actual = Lattice<Int, Int>.new(every_group), model = Model {}
  for step in steps { take_step(edit actual, edit model, step) }
}

test "an insertion is refused just when it would pass the limit" (limit: Limit, steps: List<Step>) {
  var actual = Lattice<Int, Int>.new(limit), model = Model {}
  for step in steps { take_step(edit actual, edit model, step) }
}

test "the groups depend only on the contents" (steps: List<Step>) {
  var edited = Lattice<Int, Int>.new(every_group), model = Model {}
  for step in steps { take_step(edit edited, edit model, step) }

  var fresh = Lattice<Int, Int>.new(every_group)
  for key in reverse model.items.keys() { fresh.insert(key, model.items[key].keys()) }
  expect fresh.groups() == edited.groups()
}

fn expect_same_lookups(actual: Lattice<Int, Int>, model: Model) {
  for bits in 0..32 {
    wanted = traits_in(bits)
    items = model.items_with(wanted)
    expect actual.items_with(wanted) == items
    if items.is_empty() {
      expect actual.lookup(wanted) is none
      continue
    }

    traits = model.shared_by(items)
    expected = Lookup {
      items,
      traits,
      further_traits: traits.filter(each => not wanted.has(each)),
      broader: model.nearest_broader(traits),
      narrower: model.nearest_narrower(traits),
    }

    expect actual.lookup(wanted) == expected
  }
}

test "every lookup agrees with the model" (steps: List<Step>) {
  var actual = Lattice<Int, Int>.new(every_group), model = Model {}
  for step in steps { take_step(edit actual, edit model, step) }
  expect_same_lookups(actual, model)
}

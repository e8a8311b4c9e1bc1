import ./trait_sets

type Small = Int where 0 <= it < 5
type Step = put(Small, List<Small>) | remove(Small) | rename(Small, Small)

// Takes the steps in a catalog, and in a plain Map beside it.
fn after(steps: [Step]) -> (Catalog<Int, Int>, Map<Int, List<Int>>) {
  var catalog = Catalog<Int, Int>.new(), plain = Map<Int, List<Int>>()
  for step in steps {
    match step {
      :put(key, traits) => {
        catalog.put(key, set_of(traits))
        plain[key] = set_of(traits)
      }
      :remove(key) => {
        catalog.remove(key)
        plain.swap_remove(key)
      }
      :rename(old_name, new_name) => {
        catalog.rename(old_name, new_name)
        for _, edit traits in plain {
          var own = Set.of(traits)
          if own.swap_remove(old_name) { own.add(new_name) }
          traits = own.keys().sorted()
        }
      }
    }
  }

  (catalog, plain)
}

fn set_of(traits: [Small]) -> List<Int> { trait_sets.of(traits.map(each => Int(each))) }

test "the index finds what a scan of the items does" (steps: List<Step>, wanted: List<Small>) {
  (catalog, plain) = after(steps)
  expect catalog.items == plain

  found = catalog.rows_with(wanted.map(each => Int(each))).map(row => catalog.items.key_at(row))
  scanned = plain.filter((_, traits) => wanted.all(each => traits.has(each))).keys()
  expect found.sorted() == scanned.sorted()
  expect catalog.select(set_of(wanted), none).list(5).map(row => catalog.items.key_at(row)).sorted()
    == scanned.sorted()
  expect catalog.has_match(set_of(wanted)) == not scanned.is_empty()
}

test "a trait that's no longer used takes no memory" (steps: List<Step>) {
  (catalog, plain) = after(steps)
  expect Set.of(catalog.holders.keys()) == Set.of(plain.values().flat_map(traits => traits))
}

test "each overlap is found once" (steps: List<Step>, wanted: List<Small>, ignored: Small?) {
  (catalog, plain) = after(steps)
  traits = set_of(wanted)
  var expected = Set<List<Int>>()
  for key, item in plain {
    if ignored != key { expected.add(traits.filter(each => item.has(each))) }
  }

  expect catalog.overlaps(traits, ignored).sorted() == expected.keys().sorted()
}

test "traits form a group when they're all that their items share" {
  (catalog, _) = after([:put(0, [0, 1, 2]), :put(1, [0, 1, 3])])
  expect catalog.forms_group([0, 1], ignored: 4, minimum: 1)
  expect catalog.forms_group([0, 1], ignored: 4, minimum: 2)
  expect not catalog.forms_group([0, 1], ignored: 4, minimum: 3)
  expect not catalog.forms_group([0], ignored: 4, minimum: 1)
  expect not catalog.forms_group([2, 3], ignored: 4, minimum: 1)
  expect not catalog.forms_group([0, 1], ignored: 1, minimum: 1)
  expect catalog.forms_group([0, 1, 2], ignored: 1, minimum: 1)
  expect not catalog.forms_group([0, 1, 2], ignored: 0, minimum: 1)
}

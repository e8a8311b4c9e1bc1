#!/bin/sh
# Releases a program that has claims of its own about calls to the package. Its release proves the
# package's claims again, and without proofs/found/, so each has to be within a new search's reach.
# Its arguments are the types of the keys and the traits.
set -eu

package=$PWD
program=$(mktemp -d)
trap 'rm -rf "$program"' EXIT
cd "$program"
stet new . tool empty
stet add "$package" local/lattice

cat > src/main.stet <<STET
import local/lattice { Lattice }

type ItemKey = ${1:-Text}
type Trait = ${2:-Text}
type Items = Lattice<ItemKey, Trait>

fn add(edit items: Items, key: ItemKey, traits: [Trait]) {
  claim items.item_count() >= (old items).item_count()

  items.insert(key, traits)
}

fn drop(edit items: Items, key: ItemKey) {
  claim items.traits_of(key) is none

  items.remove(key)
}

fn raise_minimum(edit items: Items, minimum: Size) {
  claim items.item_count() == (old items).item_count()
  claim if minimum >= (old items).minimum_group_size { succeeds }

  items.set_minimum_group_size(minimum)
}

fn rename(edit items: Items, old_name: Trait, new_name: Trait) {
  claim items.item_count() == (old items).item_count()
  claim if old_name == new_name { succeeds }

  items.rename_trait(old_name, new_name)
}

fn categories(items: Items) -> List<List<Trait>> {
  claim result.size <= items.group_limit

  items.groups()
}

fn have_same_keys(items: Items, traits: [Trait], key: ItemKey) -> Bool {
  claim result

  found = items.lookup(traits) else return true
  found.items.has(key) == items.items_with(traits).has(key)
}

fn main() {
  var items = Items.new(group_limit: 10)
  for key, traits in Map<ItemKey, List<Trait>>() {
    add(edit items, key, traits)
    Console.print("{categories(items)} {have_same_keys(items, traits, key)}")
    raise_minimum(edit items, 2)
    if traits is [first, second] { rename(edit items, first, second) }
    drop(edit items, key)
  }
}
STET

stet release

#!/bin/sh
# Adds the package to a new program and runs README.md's example there. Then it releases a program
# with types that proved.stet doesn't name.
#
# A release has to prove any `proved require` on a package's `pub` function for the program's own
# types, which would take in most of the package's proofs, and those can fail for such types.
set -eu

package=$PWD
program=$(mktemp -d)
trap 'rm -rf "$program"' EXIT
cd "$program"
stet new . tool empty
stet add "$package" local/lattice > added.txt 2>&1 || { cat added.txt; exit 1; }

# The program isn't warned of any guard, panic or endless loop.
if grep -E 'guard|panic|terminate' added.txt; then exit 1; fi

# README.md's example runs as it's shown there.
block() { sed -n "/^\`\`\`$1\$/,/^\`\`\`\$/p" "$package/README.md" | sed '1d;$d'; }
block stet > src/main.stet
stet run > printed.txt
block text | diff - printed.txt

cat > src/main.stet <<'STET'
import local/lattice { Lattice }

data Sku { maker: Text, number: Int }
Sku is Ordered

// Makes every call, and returns the number of groups that two items form.
fn try_out<K: Key + Ordered + Copy + Owned, T: Key + Ordered + Copy + Owned>(
  keys: [K],
  traits: [T],
) -> Size {
  var collection = Lattice<K, T>.new(group_limit: 10)
  for at, key in keys { collection.insert(key, traits[at..]) }
  collection.set_minimum_group_size(2)
  collection.rename_trait(traits[0], traits[1])
  collection.remove(keys[0])
  collection.set_minimum_group_size(1)
  if collection.lookup(traits[2..])?.items != collection.items_with([]) { panic("a wrong lookup") }
  collection.groups().size
}

fn main() {
  skus = [Sku { maker: "a", number: 1 }, Sku { maker: "a", number: 2 }, Sku { maker: "b", number: 1 }]
  paths: List<List<Text>> = [["tools"], ["tools", "saws"], ["toys"]]
  Console.print("{try_out(skus, "abc".char_list())} {try_out(paths, skus)} {try_out(skus, paths)}")
}
STET

stet release
test "$(out/main)" = "2 2 2"

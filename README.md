# lattice
This package finds a catalog's categories in the data itself, so that nobody has to design them.
You give it items, each with a key and some traits, and it keeps track of every **natural group**.
That's a set of items together with exactly the traits that they all share, such as "the birds that
have feathers and swim". Ordered from general to specific, the groups form the data's *concept
lattice*.

You can look up some traits to find the items that have them, what else those items have in common,
and the nearest broader and narrower groups. Each edit tells you which groups appeared or vanished.

## Using it
Add the package to your program with `stet add DIR local/lattice`, where DIR is this folder. Then
put this in src/main.stet:

```stet
import local/lattice { Lattice }

fn main() {
  // The keys and the traits are both Texts here.
  var birds = Lattice<Text, Text>.new(group_limit: 1000)
  birds.insert("duck", ["feathers", "flies", "swims"])
  birds.insert("penguin", ["feathers", "swims"])

  // A group is named by its traits.
  changes = birds.insert("swift", ["feathers", "flies"])
  Console.print("new groups: {changes.appeared}")

  if birds.lookup(["swims"]) is some(found) {
    Console.print("swimmers: {found.items}")
    Console.print("they also have: {found.further_traits}")
    Console.print("broader: {found.broader}")
    Console.print("narrower: {found.narrower}")
  }

  // Keep only the groups that have at least two items.
  birds.set_minimum_group_size(2)
  Console.print("categories: {birds.groups()}")
}
```

`stet run` prints:

```text
new groups: [["feathers"], ["feathers", "flies"]]
swimmers: ["duck", "penguin"]
they also have: ["feathers"]
broader: [["feathers"]]
narrower: [["feathers", "flies", "swims"]]
categories: [["feathers"], ["feathers", "flies"], ["feathers", "swims"]]
```

demo/main.stet is a longer program, which also removes an item and handles a refused insertion.

## The calls
| Call | What it does |
|-|-|
| `Lattice<K, T>.new(group_limit, minimum_group_size = 1)` | Makes an empty collection with keys of type K and traits of type T. |
| `insert(key, traits)` | Adds an item or replaces its traits, and returns the groups that `appeared` and `vanished`. If there would be more groups than the limit, it fails with `TooManyGroups` and changes nothing. |
| `remove(key)` | Removes an item and returns the same report, or none if no item has that key. |
| `set_minimum_group_size(minimum)` | Changes the minimum, and returns the same report. If there would be more groups than the limit, it fails with `MinimumTooLow` and changes nothing. Raising the minimum never fails. |
| `rename_trait(old_name, new_name)` | Gives every item that has the old trait the new one in its place, and returns the same report. If the new name is in use, the two traits become one, which can add groups. If there would be more than the limit, it fails with `MergeTooLarge` and changes nothing. Renaming to an unused name never fails. |
| `lookup(traits)` | Returns the matching `items`, all the `traits` that they share, the `further_traits` among those, and the nearest `broader` and `narrower` groups. `is_group` says whether the items are enough to be a group. It returns none if no item matches. |
| `items_with(traits)` | Returns just the matching items' keys. With no traits, that's every key. |
| `groups()` | Returns every group. |
| `traits_of(key)` | Returns an item's traits, or none. |
| `item_count()`, `group_count()`, `group_limit`, `minimum_group_size` | Give the sizes, the limit and the minimum. |

The collection's **groups** are the natural groups that have at least the minimum number of items.
Only they are listed, counted, reported, offered as neighbors and held to the limit. Every item is
kept and can be found, even if it's in no group, so a lookup that's too specific still gives its
items and the groups above them.

- Every group has at least one item, so an empty collection has none, and a minimum of 0 acts as 1.
  If the items share nothing, the most general group is `[]`.
- To see the items of a group in a report or a list, look up its traits. If a rename changes those
  traits, the group vanishes under its old name and appears under the new.
- A rename does nothing if no item has the old trait, or the two names are the same. The old name
  isn't remembered, so a later item may use it as a trait like any other.
- You can give traits in any order, and repeat them. Traits and keys come back in ascending order.
  Groups come from general to specific, which means fewer traits first, and ties in ascending order.
- Keys and traits can be of any type that has `<` and can be a Map's key, such as Text, Int or a
  tuple. For a variant's case, use its `name`.

## Choosing a limit and a minimum
**The limit protects your memory.** Each new item can double the number of groups, and each group
keeps its own copy of its traits, so choose a limit that your memory can hold. An edit stops
searching as soon as it knows that it would pass the limit. It then changes nothing, and has needed
about the memory of the items and that many groups.

**The minimum keeps just the groups that are big enough to be categories.** Most natural groups hold
only a handful of items, and those that are too small are neither stored nor gone through. You can
try another minimum at any time. That works all the groups out afresh, and so does a rename, so both
take far longer than an edit of one item.

As a guide, take a varied shop of 50,000 products with six to nine traits each:

| | Minimum of 1 | Minimum of 50 |
|-|-:|-:|
| Groups | 680,000 | 12,000 |
| Memory once it's loaded | 210 MB | 60 MB |
| Loading it, or removing every product | 7 to 10 s | 3 to 4 s |
| A rename, or setting that minimum | 2 to 4 s | 0.5 s |

Inserting or removing one product there takes well under a millisecond on average, and a typical
lookup takes a few milliseconds. A lookup that finds too few items for a group has to take a pass
over the groups, which can take seconds if hundreds of thousands lie above it. bench/main.stet times
some other catalogs.

Three rare shapes can be slow:
- **Loading ranges or deeply nested items with a minimum above 1.** 500 ranges of up to 200 values
  take about 5 s, and 2,000 rentals that each have a range of a year's days take 4 to 5 minutes. 400
  items that each have one trait more than the last take 3 to 6 s, and 1,000 take up to about 2
  minutes. It's much quicker to load them with a minimum of 1 and then raise it, which takes 8 s for
  those rentals.
- **A rename or a new minimum among several items with tens of thousands of traits.** Those may be
  read again for each group that they share. 8 items with 20,000 traits each take about 3 s, and 12
  take up to a minute. Two bundles of 30,000 parts take 40 s to a minute if they share only their
  last 10,000, though bundles of the same parts take no time.
- **Removing or replacing an item that has every value.** Such an item is in every group. Among
  100,000 products, removing it takes from 0.5 s to over 2 s. Removing one of 14 items with 20,000
  traits each takes 3 to 4 s.

## What's proved
These rules are proved when the keys are Text or Int and the traits are Text or Int, or when both
are `(Text, Int)`. None of them says how long a call takes.
- No call panics or runs forever, unless it runs out of memory or fills a Map, which holds
  2^32 - 1 entries.
- After any edits, the groups are exactly the natural groups of the current contents that have at
  least the minimum number of items. So two collections with the same contents and the same minimum
  have the same groups.
- An insertion or a removal changes its own item as asked, and no other, and leaves the minimum
  alone. A change of the minimum changes no item. Each reports exactly the groups that appeared and
  vanished. `item_count` and `group_count` stay exact.
- A rename puts the new trait in place of the old in every item that had it. It changes no key, no
  other trait and not the minimum, and it reports exactly the groups that appeared and vanished. If
  no item has the old trait, or the names are the same, it changes and reports nothing.
- There are never more groups than the limit. An insertion, a rename or a change of the minimum is
  refused only if it would pass the limit, and then it changes nothing.
- Removing an item or raising the minimum is never refused, and makes no group appear. A rename to a
  name that no item has is never refused either.
- You can undo a change of the minimum, or a rename to a name that no item has, and have the same
  items and groups as before. That's only if you've made no other edit since. After one, going back
  may pass the limit, or merge the trait with a new use of its old name.
- A lookup answers exactly when some item matches. It gives exactly the matching items, the traits
  that they share, the further ones among those, whether the items are enough for a group, and the
  nearest broader and narrower of the collection's groups. `items_with` gives exactly the matching
  items too.
- Each narrower group that a lookup offers has some of its items, but not all, and no others. If you
  look that group up, the one that you came from is among its broader groups.
- Keys and traits come back in ascending order, and every list of groups runs from general to
  specific. No list has anything twice.
- Once no item has a trait, the collection no longer stores it.

The proofs take Stet's `<`, `==` and standard collections on trust. rules.stet defines a group, and
proved.stet names the types and has the rules that span several calls.

## What's only tested
- **Other types of keys and traits** run the same code, but nothing is proved for them. The code
  still checks its indexes at run time, so a bad one would panic. A script releases a program whose
  keys and traits are records, Chars and lists.
- **The texts of the three failures** are only tested.
- **Time and memory** are only tested, by the scripts in test/, on large catalogs of many shapes.
  That includes the promises that small groups aren't gone through, and that a refused edit stops
  early. What's proved is just that a search returns at most one group too many, and that one from
  the top down has at most one step waiting for each trait.

The tests also compare every call with a slow, plain model. They use Int, Text and tuple keys and
traits, items of up to 257 traits, collections of up to about 150 items, and minimums from 0 to 8.

## Releasing a program that uses it
`stet add` takes about a minute, since it proves again, for Ints, that no call panics. Your own
release only repeats the proofs that a claim of yours rests on, and you can make such claims for any
of the proved types. A program that calls the package can say `must only panic explicitly`, but not
`must not panic`. It then can't rely on the collection's counts for an index or a subtraction, so
write `else panic(…)` there.

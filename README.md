# lattice
A collection of keyed items and their traits that maintains every natural group: a set of items
together with exactly the traits that they all share. Those groups form the data's *concept
lattice*, and give a catalog categories that nobody had to design.

Add the package with `stet add DIR local/lattice`, where DIR is this folder, and then:

    import local/lattice { Lattice }

    fn main() {
      var birds = Lattice<Text, Text>.new(group_limit: 1000)
      birds.insert("duck", ["feathers", "flies", "swims"])
      birds.insert("penguin", ["feathers", "swims"])

      changes = birds.insert("swift", ["feathers", "flies"])
      Console.print("{changes.appeared}")  // [["feathers"], ["feathers", "flies"]]

      if birds.lookup(["swims"]) is some(found) {
        Console.print("{found.items}")  // ["duck", "penguin"]
        Console.print("{found.further_traits}")  // ["feathers"]
        Console.print("{found.broader}")  // [["feathers"]]
        Console.print("{found.narrower}")  // [["feathers", "flies", "swims"]]
      }
    }

Most natural groups hold only a handful of items. To keep just those that are big enough to be
categories, give the collection a **minimum group size**:

    var animals = Lattice<Text, Text>.new(group_limit: 1000, minimum_group_size: 2)
    animals.insert("duck", ["feathers", "flies", "swims"])
    animals.insert("penguin", ["feathers", "swims"])
    animals.insert("swift", ["feathers", "flies"])
    Console.print("{animals.group_count()}")  // 3, since the duck's own group is too small

    // A search that's too specific still finds its items, and the categories that hold them.
    if animals.lookup(["flies", "swims"]) is some(found) {
      Console.print("{found.items} {found.is_group}")  // ["duck"] false
      Console.print("{found.broader}")  // [["feathers", "flies"], ["feathers", "swims"]]
    }

    // You can try another minimum at any time.
    changes = animals.set_minimum_group_size(3)
    Console.print("{changes.vanished}")  // [["feathers", "flies"], ["feathers", "swims"]]

If two spellings split a category, **rename** one to the other:

    var clothes = Lattice<Text, Text>.new(group_limit: 1000, minimum_group_size: 2)
    clothes.insert("coat", ["gray", "wool"])
    clothes.insert("scarf", ["grey", "wool"])

    changes = clothes.rename_trait("grey", "gray")
    Console.print("{changes.appeared} {changes.vanished}")  // [["gray", "wool"]] [["wool"]]

demo/main.stet is a longer program, which also removes an item and meets the limit.

| Call | What it does |
|-|-|
| `Lattice<K, T>.new(group_limit, minimum_group_size = 1)` | Makes an empty collection with keys of type K and traits of type T. |
| `insert(key, traits)` | Adds an item or replaces its traits, and returns the groups that `appeared` and `vanished`. If there would be more groups than the limit, it fails with `TooManyGroups` and changes nothing. |
| `remove(key)` | Removes an item and returns the same report, or none if no item has that key. |
| `set_minimum_group_size(minimum)` | Changes the minimum, and returns the same report. If there would be more groups than the limit, it fails with `MinimumTooLow` and changes nothing. Raising the minimum never fails. |
| `rename_trait(old_name, new_name)` | Gives every item that has the old trait the new one in its place, and returns the same report. If the new name is in use, the two traits become one, which can add groups. If there would be more than the limit, it fails with `MergeTooLarge` and changes nothing. Renaming to an unused name never fails. |
| `lookup(traits)` | Returns the matching `items`, all the `traits` that they share, the `further_traits` among those, and the nearest `broader` and `narrower` groups. `is_group` says whether the items are enough to be a group. It returns none if no item matches. |
| `items_with(traits)` | Returns just the matching items' keys. With no traits, that's every key. |
| `groups()` | Returns every group. |
| `traits_of(key)` | Returns an item's traits, or none. |
| `item_count()`, `group_count()`, `group_limit`, `minimum_group_size` | Give the sizes, the limit and the minimum. |

- A group is named by its traits. To see the items of a group in a report or a list, look it up.
  If a rename changes those traits, the group vanishes under its old name and appears under the new.
- A rename does nothing if no item has the old trait, or the two names are the same. The old name
  isn't remembered, so a later item may use it as a trait like any other.
- The collection's groups are the natural groups with at least the minimum number of items. Only
  they are listed, counted, reported, offered as neighbors and held to the limit. Every item is kept
  and can be found, even if it's in no group.
- Every group has at least one item, so a minimum of 0 acts as 1. If the items share nothing, the
  most general group is `[]`.
- You can give traits in any order, and repeat them. Traits and keys come back in ascending order.
  Groups come from general to specific: fewer traits first, and ties in ascending order.
- Keys and traits can be of any type that has `<` and can be a Map's key, such as Text, Int or a
  tuple. For a variant's case, use its `name`.

## Speed
Each new item can double the number of groups, so choose a limit that your memory can hold. Each
group keeps its own copy of its traits. An insertion, a rename or a change of the minimum stops
searching as soon as it knows that it would pass the limit, and needs about the memory of the items
and that many groups. Among 100 items with 5,000 traits each and a limit of 100, a lower minimum is
refused in 0.1 s, and the whole program uses 70 MB.

**An edit of one item** usually visits each group that the item is in, and counts the other items 64
at a time. Groups that are too small are neither stored nor gone through. With a minimum of 1, an
item with many traits, or one in a small collection, takes a pass over the items instead. It then
visits only the groups that it adds and some of those above them, or if those are a great many, it
takes a pass over all the groups. **A lookup** works out its items and neighbors from an index.
bench/main.stet measured these mean times, with Text traits:

| Items | Traits each | Minimum | Groups | Insert | Lookup | Remove |
|-:|-:|-:|-:|-:|-:|-:|
| 10,000 | 6 | 1 | 52,276 | 0.03 ms | 0.2 ms | 0.03 ms |
| 100,000 | 6 | 1 | 391,352 | 0.06 ms | 3 ms | 0.07 ms |
| 100,000 | 6 | 50 | 13,068 | 0.05 ms | 3 ms | 0.05 ms |
| 400 | 14 | 1 | 196,730 | 2 ms | 0.2 ms | 4 ms |
| 8 | 20,000 | 1 | 255 | 22 ms | 14 ms | 50 ms |

Inserting an item again with the same traits needs no search. Changing its traits costs about a
removal and an insertion. **A rename or a change of the minimum** works the groups out afresh,
however few items it concerns. These times are for whole jobs, in a varied shop of 50,000 products
with six to nine traits each:

| Job | Minimum of 1 | Minimum of 50 |
|-|-:|-:|
| Loading | 7 s | 2.5 s |
| Inserting every product again, unchanged | 0.02 s | 0.01 s |
| Changing one trait of every product | 19 s | 9 s |
| Removing every product | 7 s | 3 s |
| One rename, or setting that minimum | 2 to 3 s | 0.4 s |

And these are for other shapes:

| Collection | Job | Time |
|-|-|-:|
| 50,000 products whose attributes have at most 4 values | Loading, with a minimum of 1 or 50 | 6 to 8 s |
| 50,000 products with 20 attributes of 10 values | Loading, with a minimum of 1,000 | 4 s |
| The same | Loading, with a minimum of 200 | 18 s |
| 20,000 hotels with about half of 40 amenities | Loading, with a minimum of 8,000 | 0.3 s |
| 400,000 items with a common trait and one of their own | Loading | 2 s |
| 100,000 products in 1.4 million groups | A rename or a new minimum | 5 s |
| 2,000 rentals that each have a range of a year's days | Loading, with a minimum of 1 | 5 s |
| The same | A rename or a new minimum | 3 s |

A lookup that finds too few items for a group takes a pass over the groups, and checks the items of
each one above its own. That takes 1.5 s for 750,000 such groups among 2,000 hotels, and 4 s for
half a million among 50,000 products.

Three rare shapes can be slow:
- **Loading ranges or deeply nested items with a minimum above 1.** 500 ranges of up to 200 values
  take 5 s, and those 2,000 rentals take 4 minutes. 400 items that each have one trait more than the
  last take 3 s, and 1,000 take 90 s. It's much quicker to load them with a minimum of 1, and then
  raise it.
- **A rename or a new minimum among several items with tens of thousands of traits,** which may be
  read again for each group that they share. 8 items with 20,000 traits each take 3 s, and 12 take
  a minute. Two bundles of 30,000 parts take 40 s if they share only their last 10,000, though
  bundles of the same parts take no time.
- **Removing or replacing an item that has every value,** since it's in every group. Among 100,000
  products, that takes from 0.5 s to over 2 s. Removing one of 14 items with 20,000 traits each
  takes 3 s.

## What's proved
These rules are proved when the keys are Text or Int and the traits are Text or Int, or when both
are `(Text, Int)`. None of them says how long a call takes.
- No call panics or runs forever, unless it runs out of memory or fills a Map, which holds
  2^32 - 1 entries.
- After any edits, the groups are exactly the natural groups of the current contents that have at
  least the minimum number of items. So two collections with the same contents and the same minimum
  have the same groups.
- An insertion or a removal changes its own item as asked, and no other, and leaves the minimum
  alone. A change of the minimum changes no item. Each reports exactly the groups that appeared and
  vanished. `item_count` and `group_count` stay exact.
- A rename puts the new trait in place of the old in every item that had it. It changes no key, no
  other trait and not the minimum, and it reports exactly the groups that appeared and vanished. If
  no item has the old trait, or the names are the same, it changes and reports nothing.
- There are never more groups than the limit. An insertion, a rename or a change of the minimum is
  refused only if it would pass the limit, and then it changes nothing.
- Removing an item or raising the minimum is never refused, and makes no group appear. A rename to a
  name that no item has is never refused either.
- You can undo a change of the minimum, or a rename to a name that no item has, and have the same
  items and groups as before. That's only if you've made no other edit since. After one, going back
  may pass the limit, or merge the trait with a new use of its old name.
- A lookup answers exactly when some item matches. It gives exactly the matching items, the traits
  that they share, the further ones among those, whether the items are enough for a group, and the
  nearest broader and narrower of the collection's groups. `items_with` gives exactly the matching
  items too.
- Each narrower group that a lookup offers has some of its items, but not all, and no others. If you
  look that group up, the one that you came from is among its broader groups.
- Keys and traits come back in ascending order, and every list of groups runs from general to
  specific. No list has anything twice.
- Once no item has a trait, the collection no longer stores it.

The proofs take Stet's `<`, `==` and standard collections on trust. rules.stet defines a group, and
proved.stet names the types and has the rules that span several calls.

## What's only tested, or checked at run time
- **Other types of keys and traits.** They run the same code, but nothing is proved for them. The
  code still checks its indexes at run time, so a bad one would panic.
- **The texts of `TooManyGroups`, `MinimumTooLow` and `MergeTooLarge`.**
- **That the small groups aren't gone through, and that a refused edit stops early.** A test has
  over a million million small groups, and checks that a minimum low enough to keep them is refused.
  test/refusals.stet checks the time and memory of each kind of refusal, among wide items. What's
  proved is that a search returns at most one group too many, and that one from the top down has at
  most one step waiting for each trait.
- **Time.** test/call_times.stet checks that an edit or a lookup takes at most 50 times as long as
  reading the collection, in catalogs of many shapes and up to 60,000 items. Only some of those have
  a minimum or a rename. It also holds loading with few groups to 250 times as long as reading, and
  a lookup with a great many broader groups to five times as long as working out the groups.
  test/large_shop.stet checks that a varied shop of 50,000 products loads in at most twice the time
  with a minimum of 50, and that a rename in it takes at most twice as long as setting the minimum.
  test/large_feed.stet and test/drawn_feeds.stet compare repeating, changing and removing a shop's
  products with loading them, and test/owners_jobs.stet gives the owner's other large jobs 20 s
  each.

The tests compare every call with a plain model, on Int, Text and tuple keys and traits, with items
of up to 257 traits and collections of up to about 150 items. They try minimums from 0 to 8, and
they check a textbook example and the owner's cases for a minimum and for a rename.
test/large_catalog.stet puts 10,000 items through a long run of edits, and test/importing.sh
releases a program whose keys and traits are records, Chars and lists.

`stet add` takes about a minute, since it proves again, for Ints, that no call panics. Your own
release only repeats the proofs that a claim of yours rests on. test/claiming.sh releases a program
with such claims, and slow/claiming_each_type.sh does so for the other proved types. A program that
calls the package can say `must only panic explicitly`, but not `must not panic`. It then can't rely
on the collection's counts for an index or a subtraction, so write `else panic(…)` there.

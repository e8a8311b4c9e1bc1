# lattice
A collection of keyed items and their traits that maintains every natural group: a set of items
together with exactly the traits that they all share. Those groups form the data's *concept
lattice*, and give a catalog categories that nobody had to design.

Add the package with `stet add DIR local/lattice`, where DIR is this folder, and then:

    import local/lattice { Lattice }

    fn main() {
      var birds = Lattice<Text, Text>.new(group_limit: 1000)
      birds.insert("duck", ["feathers", "flies", "swims"])
      birds.insert("penguin", ["feathers", "swims"])

      changes = birds.insert("swift", ["feathers", "flies"])
      Console.print("{changes.appeared}")  // [["feathers"], ["feathers", "flies"]]

      if birds.lookup(["swims"]) is some(found) {
        Console.print("{found.items}")  // ["duck", "penguin"]
        Console.print("{found.further_traits}")  // ["feathers"]
        Console.print("{found.broader}")  // [["feathers"]]
        Console.print("{found.narrower}")  // [["feathers", "flies", "swims"]]
      }
    }

Most natural groups hold only a handful of items. To keep just those that are big enough to be
categories, give the collection a **minimum group size**:

    var animals = Lattice<Text, Text>.new(group_limit: 1000, minimum_group_size: 2)
    animals.insert("duck", ["feathers", "flies", "swims"])
    animals.insert("penguin", ["feathers", "swims"])
    animals.insert("swift", ["feathers", "flies"])
    Console.print("{animals.group_count()}")  // 3, since the duck's own group is too small

    // A search that's too specific still finds its items, and the categories that hold them.
    if animals.lookup(["flies", "swims"]) is some(found) {
      Console.print("{found.items} {found.is_group}")  // ["duck"] false
      Console.print("{found.broader}")  // [["feathers", "flies"], ["feathers", "swims"]]
    }

    // You can try another minimum at any time.
    changes = animals.set_minimum_group_size(3)
    Console.print("{changes.vanished}")  // [["feathers", "flies"], ["feathers", "swims"]]

If two spellings split a category, **rename** one to the other:

    var clothes = Lattice<Text, Text>.new(group_limit: 1000, minimum_group_size: 2)
    clothes.insert("coat", ["gray", "wool"])
    clothes.insert("scarf", ["grey", "wool"])

    changes = clothes.rename_trait("grey", "gray")
    Console.print("{changes.appeared} {changes.vanished}")  // [["gray", "wool"]] [["wool"]]

demo/main.stet is a longer program, which also removes an item and meets the limit.

| Call | What it does |
|-|-|
| `Lattice<K, T>.new(group_limit, minimum_group_size = 1)` | Makes an empty collection with keys of type K and traits of type T. |
| `insert(key, traits)` | Adds an item or replaces its traits, and returns the groups that `appeared` and `vanished`. If there would be more groups than the limit, it fails with `TooManyGroups` and changes nothing. |
| `remove(key)` | Removes an item and returns the same report, or none if no item has that key. |
| `set_minimum_group_size(minimum)` | Changes the minimum, and returns the same report. If there would be more groups than the limit, it fails with `MinimumTooLow` and changes nothing. Raising the minimum never fails. |
| `rename_trait(old_name, new_name)` | Gives every item that has the old trait the new one in its place, and returns the same report. If the new name is in use, the two traits become one, which can add groups. If there would be more than the limit, it fails with `MergeTooLarge` and changes nothing. Renaming to an unused name never fails. |
| `lookup(traits)` | Returns the matching `items`, all the `traits` that they share, the `further_traits` among those, and the nearest `broader` and `narrower` groups. `is_group` says whether the items are enough to be a group. It returns none if no item matches. |
| `items_with(traits)` | Returns just the matching items' keys. With no traits, that's every key. |
| `groups()` | Returns every group. |
| `traits_of(key)` | Returns an item's traits, or none. |
| `item_count()`, `group_count()`, `group_limit`, `minimum_group_size` | Give the sizes, the limit and the minimum. |

- A group is named by its traits. To see the items of a group in a report or a list, look it up.
  If a rename changes those traits, the group vanishes under its old name and appears under the new.
- A rename does nothing if no item has the old trait, or the two names are the same. The old name
  isn't remembered, so a later item may use it as a trait like any other.
- The collection's groups are the natural groups with at least the minimum number of items. Only
  they are listed, counted, reported, offered as neighbors and held to the limit. Every item is kept
  and can be found, even if it's in no group.
- Every group has at least one item, so a minimum of 0 acts as 1. If the items share nothing, the
  most general group is `[]`.
- You can give traits in any order, and repeat them. Traits and keys come back in ascending order.
  Groups come from general to specific: fewer traits first, and ties in ascending order.
- Keys and traits can be of any type that has `<` and can be a Map's key, such as Text, Int or a
  tuple. For a variant's case, use its `name`.

## Speed
Each new item can double the number of groups, so choose a limit that your memory can hold. Each
group keeps its own copy of its traits. An insertion, a rename or a change of the minimum stops
searching as soon as it knows that it would pass the limit.

With a minimum of 1, an edit of one item makes a pass over the items, and then visits only the groups
that it adds and some of those above them. If those are a great many, it makes a pass over all the
groups instead. A lookup works out its group's items and neighbors from an index. bench/main.stet
measured these mean times, with Text traits:

| Items | Traits each | Groups | Insert | Lookup | Remove |
|-:|-:|-:|-:|-:|-:|
| 10,000 | 6 | 52,276 | 0.03 ms | 0.15 ms | 0.1 ms |
| 100,000 | 6 | 391,352 | 0.1 ms | 3 ms | 0.5 ms |
| 400 | 14 | 196,730 | 2 ms | 0.2 ms | 8 ms |
| 8 | 20,000 | 255 | 22 ms | 12 ms | 66 ms |

Two things are slow:
- **Loading a very large catalog.** If each item has a trait of its own, twice the items take four
  times as long: 20 s for 200,000, and 80 s for 400,000.
- **Removing or replacing an item that's in a great many groups,** since each is checked against the
  other items. Among 100,000 products, one that has every brand, color and size takes 0.5 s to
  insert and over 10 s to remove. Removing one of 14 items with 20,000 traits each is as slow.

With a higher minimum, the small groups are neither stored nor gone through. An edit makes the same
pass, and then visits each group that its item is in. A lookup that finds too few items for a group
makes a pass over the groups.
- **Loading** 50,000 products with six to nine traits each takes about 1.2 times as long with a
  minimum of 50 as with 1, if they form a dozen natural groups for each product, as a varied shop
  does. The gap grows when each item is in many groups. If no attribute has over 10 values it's
  2.6 times, and if none has over 4 it's 11 times (40 s), since many products then repeat another's
  traits, which costs next to nothing with a minimum of 1. Deep nesting is slow too: 200 items that
  each have one trait more than the last take 4 s.
- **Changing the minimum** works the groups out afresh, in 1 to 5 s for 50,000 to 100,000 products.
  If several items each have thousands of traits, all but one are read again for each group that
  they share.

**A rename** works the groups out afresh too, from a copy of the items. So at any minimum it takes
about as long as changing the minimum, however few items have the trait. In a varied shop of 50,000
products, that's 0.5 s with a minimum of 50 and 3 s with a minimum of 1. With 100,000 products and
1.6 million groups it's 8 s, and with 8 items of 20,000 traits each it's 4 s.

## What's proved
These rules are proved when the keys are Text or Int and the traits are Text or Int, or when both
are `(Text, Int)`. None of them says how long a call takes.
- No call panics or runs forever, unless it runs out of memory or fills a Map, which holds
  2^32 - 1 entries.
- After any edits, the groups are exactly the natural groups of the current contents that have at
  least the minimum number of items. So two collections with the same contents and the same minimum
  have the same groups.
- An insertion or a removal changes its own item as asked, and no other, and leaves the minimum
  alone. A change of the minimum changes no item. Each reports exactly the groups that appeared and
  vanished. `item_count` and `group_count` stay exact.
- A rename puts the new trait in place of the old in every item that had it. It changes no key, no
  other trait and not the minimum, and it reports exactly the groups that appeared and vanished. If
  no item has the old trait, or the names are the same, it changes and reports nothing.
- There are never more groups than the limit. An insertion, a rename or a change of the minimum is
  refused only if it would pass the limit, and then it changes nothing.
- Removing an item or raising the minimum is never refused, and makes no group appear. A rename to a
  name that no item has is never refused either.
- You can undo a change of the minimum, or a rename to a name that no item has, and have the same
  items and groups as before. That's only if you've made no other edit since. After one, going back
  may pass the limit, or merge the trait with a new use of its old name.
- A lookup answers exactly when some item matches. It gives exactly the matching items, the traits
  that they share, the further ones among those, whether the items are enough for a group, and the
  nearest broader and narrower of the collection's groups. `items_with` gives exactly the matching
  items too.
- Each narrower group that a lookup offers has some of its items, but not all, and no others. If you
  look that group up, the one that you came from is among its broader groups.
- Keys and traits come back in ascending order, and every list of groups runs from general to
  specific. No list has anything twice.
- Once no item has a trait, the collection no longer stores it.

The proofs take Stet's `<`, `==` and standard collections on trust. rules.stet defines a group, and
proved.stet names the types and has the rules that span several calls.

## What's only tested, or checked at run time
- **Other types of keys and traits.** They run the same code, but nothing is proved for them. The
  code still checks its indexes at run time, so a bad one would panic.
- **The texts of `TooManyGroups`, `MinimumTooLow` and `MergeTooLarge`.**
- **That the small groups aren't gone through, and that a refused edit stops early.** A test has
  over a million million small groups, and checks that a minimum low enough to keep them is refused.
  For a refused edit, all that's proved is that its search returns at most one group too many.
- **Time.** test/call_times.stet checks that an edit or a lookup takes at most 50 times as long as
  reading the collection, in catalogs of many shapes and up to 60,000 items. Only two of those
  have a minimum or a rename. test/large_shop.stet checks that a varied shop of 50,000 products loads
  in at most twice the time with a minimum of 50, and that a rename in it takes at most twice as long
  as setting the minimum.

The tests compare every call with a plain model, on Int, Text and tuple keys and traits, with items
of up to 257 traits and collections of some dozens of items. They try minimums from 0 to 8, and
they check a textbook example and the owner's cases for a minimum and for a rename.
test/large_catalog.stet puts 10,000 items through a long run of edits, and test/importing.sh
releases a program whose keys and traits are records, Chars and lists.

`stet add` takes about a minute, since it proves again, for Ints, that no call panics. Your own
release only repeats the proofs that a claim of yours rests on. test/claiming.sh releases a program
with such claims, and slow/claiming_each_type.sh does so for the other proved types. A program that
calls the package can say `must only panic explicitly`, but not `must not panic`.

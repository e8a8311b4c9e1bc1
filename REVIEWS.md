# Reviews
Bugs 1 to 5 have since been fixed, and NOTES.md has the owner's answers to the questions.

## 2027-01-09, at 685a994
I found two bugs, each of which takes minutes where seconds would do. I saw no wrong answer, lost
data or panic.

**What I tried,** from programs that import the package:
- 234,000 random edits and lookups against a model of my own, with limits and minimums from 0 to
  2^56. Keys and traits were odd Texts, extreme Ints, i8, u8, u64, i128, Chars, Bools, Decimals,
  Durations, records, lists, arrays, Boxes and Frozens. All agreed, including reports and refusals.
- README.md's examples, and releases with record keys, one with a claim and one with
  `must only panic explicitly`. All passed.
- The time of each kind of edit and of lookups, in shops, tags, yes/no features, ranges, nested
  items and bundles. Times are from `stet build`, often with other runs going on beside them.
  Each bug's code below also takes over 5 minutes in a release.

### Bug 1: a lookup with too few items can take minutes
**Input.** 2,000 hotels each have about half of 40 amenities, and one more has them all. Someone
ticks every box.

    var rng = random.new(1)
    amenities = List.filled_by(40, at => "f{at}")
    var hotels = Lattice<Int, Text>.new(group_limit: 1_000_000, minimum_group_size: 2002)
    for key in 0..2000 { hotels.insert(key, amenities.filter(_ => rng.below(100) < 50)) }
    hotels.insert(-1, amenities)
    hotels.set_minimum_group_size(50)  // 752,776 groups, in about 10 s
    found = hotels.lookup(amenities)

**Right answer.** One hotel and its 623,430 broader groups, in a second or two. README.md says that
such a lookup "makes a pass over the groups". `groups()` takes under 0.5 s, and the caller worked
out the same broader groups from that list in 1.3 s.

**What it did.** It gave that answer after **206 s, and 263 s** in another run. The time grows about
as the square of the answer's size: with 30 amenities, 135,422 broader groups take 15 s.
- It needs no item with every trait. With 30 amenities and without that hotel, looking up the 27 of
  the best hotel takes 4.7 s, and `set_minimum_group_size` takes 1.9 s.
- It happens in a shop too. Take 50,000 products with 8 attributes of 10 equally likely values, one
  product with all 80, and a minimum of 5. Looking up that product's traits takes 30 to 52 s.
- With 20 items that each lack a different one of 20 traits, and a minimum of 10, looking up one
  item's traits takes 48 s. Working out all 616,666 groups takes 3 s.

### Bug 2: with ranges for traits, a rename or a new minimum takes far longer than loading afresh
**Input.** 2,000 rentals each list the days of a year on which they're free. One is also grey.

    var rng = random.new(1), rentals = Lattice<Int, Text>.new(group_limit: 1_000_000)
    for key in 0..2000 {
      a = rng.below(365)
      b = rng.below(365)
      days = List.filled_by((a - b).abs() + 1, at => "day {(min(a, b) + at).zero_pad(3)}")
      rentals.insert(key, if key == 0 { days + ["grey"] } else { days })
    }

    rentals.rename_trait("grey", "gray")
    rentals.set_minimum_group_size(2)

**Right answer.** Each call in seconds. Loading all of this, with its 46,044 groups, takes 5.7 s.
Inserting the one rental again with "gray", which is the chore that a rename is meant to replace,
takes 0.1 s. README.md gives 1 to 5 s for a new minimum in 50,000 to 100,000 products. Its warning
for that call is about items with thousands of traits, and these have at most 366. Its warning of
deep nesting, which the owner accepted, is about loading with a minimum above 1.

**What it did.** The rename took **151 s**, to report one group each way. Raising the minimum took
**171 s**, to drop four groups. The groups after the rename were right. With 500 rentals, loading
takes 1.1 s, and the two calls take 11 s and 12 s.

### For the owner to decide
README.md or NOTES.md names each of these, so I don't count them as bugs. The first three cost more
than README.md's figures suggest.
- **Is loading ranges with a minimum meant to be this slow?** 500 items that each have a range of
  200 years take 80 s with a minimum of 2, and 0.2 s with 1. README.md's nested items take 4 s for
  200, but 143 s for 400.
- **May two very wide items make every rename take minutes?** Take 50,000 parts that each have one
  trait of their own, and two bundles that each have all of those and one more. They load in 1.3 s.
  Renaming one bundle's own trait takes 294 s.
- **May removing one product take a minute or two?** In bug 1's shop, the product with all 80 values
  takes 2 to 3 s to insert, and 54 to 143 s to remove. README.md says "over 10 s".
- **Should a merge be refused at the group limit?** This is NOTES.md's open question. With a limit
  of 1, a minimum of 2, and coat (gray), tie (grey) and hat (red), renaming grey to gray fails and
  changes nothing. That's safe. But the limit is fixed, so the user then has to raise the minimum,
  remove items or build a new collection to mend the spelling.

## 2027-01-09, a second review, at 0d9a70c
I found three more bugs, all of time or memory. I saw no wrong answer, lost data or panic. The code
hasn't changed since the review above, so its bugs and questions stand, and the numbers go on.

**What I tried,** from programs that add the package, and where that review didn't look:
- The same feed twice, sorted feeds, emptying a shop, high minimums, items with many traits in
  common, and the time and memory of a refusal. The bugs' times are from releases, with up to three
  other runs beside them on four cores.
- A million insertions and removals with ever new keys and traits. Memory stayed at 13 MB.
- JavaScript and WebAssembly builds, each with 30,000 random edits and lookups against a model of my
  own. All agreed.
- A collection as a constant, as a Frozen kept for undo, and shared by eight tasks that follow its
  reports. I also used `()` for keys and traits, and one collection's groups as another's items. All
  were right.
- `stet release` of the package, and of a program that has claims, `must terminate` and
  `must only panic explicitly` together. Both passed, the second with the `else panic` noted below.

### Bug 3: inserting a shop's products again, unchanged, takes 9 minutes
**Input.** The varied shop of test/large_shop.stet, with the default minimum. The supplier's feed
comes a second time, and nothing in it has changed.

    var rng = random.new(1), shop = Lattice<Int, Text>.new(group_limit: 1_000_000)
    counts = [20, 200, 12, 6, 8, 3, 40, 40, 40]
    products = List.filled_by(50_000, _ => {
      List.filled_by(6 + rng.below(4), at => "{at}={rng.below(rng.below(counts[at]) + 1)}")
    })

    for key, traits in products { shop.insert(key, traits) }  // 681,148 groups, in 12 to 19 s
    for key, traits in products { shop.insert(key, traits) }

**Right answer.** 50,000 empty reports, in no longer than loading took. README.md's table gives
0.1 ms to insert and 0.5 ms to remove, among 100,000 products with six traits. Its warning is about
replacing "an item that's in a great many groups", such as one with every brand, color and size.
These are the owner's ordinary products, with at most nine traits.

**What it did.** The second loop took **528 s**, or over 10 ms for each product. Its reports were
empty, and the groups were as before.
- If the products are sorted by their traits, as an export may be, it takes **864 s**.
- With a minimum of 50 it takes 77 s, or 213 s if they're sorted. Loading takes 7 to 12 s.
- With 10,000 products it takes 18 s, and loading takes 0.8 s.
- Removing all 50,000, in place of the second loop, takes 119 s.

### Bug 4: with a high minimum, loading takes minutes even when there are hardly any groups
**Input.** 20,000 hotels each have about half of 40 amenities. Only broad categories are wanted.

    var rng = random.new(1)
    amenities = List.filled_by(40, at => "f{at}")
    var hotels = Lattice<Int, Text>.new(group_limit: 1000, minimum_group_size: 8000)
    for key in 0..20_000 { hotels.insert(key, amenities.filter(_ => rng.below(2) == 0)) }

**Right answer.** 41 groups, in seconds. Once the hotels are in, `set_minimum_group_size(8000)`
works all of those out afresh in 0.5 s. README.md says that with a higher minimum an edit "makes the
same pass" as with 1, by which 200,000 items load in 20 s, and then visits the groups that its item
is in. This is none of the slow shapes that the owner accepted: a hotel is in about 21 groups, the
hotels aren't repeats or nested, and there are far fewer than 100,000.

**What it did.** Loading took **484 s**.
- It needs no groups at all. With a minimum of 10,001, loading 10,000 hotels takes 37 s.
- It happens in a shop too. 50,000 products with 20 attributes of 10 equally likely values, and a
  minimum of 1,000, take **296 s** to load. They form 201 groups, which take 0.8 s to work out
  afresh. Half as many, with half the minimum, take 73 s. With 12 attributes, 50,000 take 44 s.

### Bug 5: a refused change of the minimum can take gigabytes, however low the limit is
**Input.** 100 strains of a bacterium share 3,000 genes, and each has a tenth of 20,000 others.
Someone tries a lower minimum, and trusts the limit to keep that safe.

    var rng = random.new(1)
    var strains = Lattice<Int, Text>.new(group_limit: 100, minimum_group_size: 100)
    core = List.filled_by(3000, at => "core {at}")
    others = List.filled_by(20_000, at => "gene {at}")
    for key in 0..100 { strains.insert(key, others.filter(_ => rng.below(10) == 0) + core) }

    strains.set_minimum_group_size(2)

**Right answer.** `MinimumTooLow`, in a second or so, and in about the memory that the items and 100
groups need. SPEC.md says that the limit "guards against runaway growth", and NOTES.md's rule 7 that
a refused edit stops early. README.md says to "choose a limit that your memory can hold". Loading
takes 0.7 s. Inserting the same strains with a minimum of 2 is refused at the eighth, after 0.3 s.

**What it did.** It was refused and changed nothing, but only after **32 s and 3.5 GB**.
- With a limit of 1, it still takes 26 s and 3.4 GB. So README.md's warning that wide items are read
  again for each group doesn't account for it, and no limit protects a smaller machine.
- With 4,000 shared genes and 40,000 others, it takes **95 s and 7.4 GB**.

### For the owner to decide
- **Should a program with `must only panic explicitly` be able to rely on the package's counts?**
  Its release refuses `items.groups()[items.group_count() - 1]`, even after a test that the count
  isn't 0, and refuses `items.group_limit - items.groups().size` as a Size. The package proves both
  facts. Using `last()` and `else panic(…)` gets it released, so I don't count this as a bug.

# Reviews

## 2027-01-09, at 685a994
I found two bugs, each of which takes minutes where seconds would do. I saw no wrong answer, lost
data or panic.

**What I tried,** from programs that import the package:
- 234,000 random edits and lookups against a model of my own, with limits and minimums from 0 to
  2^56. Keys and traits were odd Texts, extreme Ints, i8, u8, u64, i128, Chars, Bools, Decimals,
  Durations, records, lists, arrays, Boxes and Frozens. All agreed, including reports and refusals.
- README.md's examples, and releases with record keys, one with a claim and one with
  `must only panic explicitly`. All passed.
- The time of each kind of edit and of lookups, in shops, tags, yes/no features, ranges, nested
  items and bundles. Times are from `stet build`, often with other runs going on beside them.
  Each bug's code below also takes over 5 minutes in a release.

### Bug 1: a lookup with too few items can take minutes
**Input.** 2,000 hotels each have about half of 40 amenities, and one more has them all. Someone
ticks every box.

    var rng = random.new(1)
    amenities = List.filled_by(40, at => "f{at}")
    var hotels = Lattice<Int, Text>.new(group_limit: 1_000_000, minimum_group_size: 2002)
    for key in 0..2000 { hotels.insert(key, amenities.filter(_ => rng.below(100) < 50)) }
    hotels.insert(-1, amenities)
    hotels.set_minimum_group_size(50)  // 752,776 groups, in about 10 s
    found = hotels.lookup(amenities)

**Right answer.** One hotel and its 623,430 broader groups, in a second or two. README.md says that
such a lookup "makes a pass over the groups". `groups()` takes under 0.5 s, and the caller worked
out the same broader groups from that list in 1.3 s.

**What it did.** It gave that answer after **206 s, and 263 s** in another run. The time grows about
as the square of the answer's size: with 30 amenities, 135,422 broader groups take 15 s.
- It needs no item with every trait. With 30 amenities and without that hotel, looking up the 27 of
  the best hotel takes 4.7 s, and `set_minimum_group_size` takes 1.9 s.
- It happens in a shop too. Take 50,000 products with 8 attributes of 10 equally likely values, one
  product with all 80, and a minimum of 5. Looking up that product's traits takes 30 to 52 s.
- With 20 items that each lack a different one of 20 traits, and a minimum of 10, looking up one
  item's traits takes 48 s. Working out all 616,666 groups takes 3 s.

### Bug 2: with ranges for traits, a rename or a new minimum takes far longer than loading afresh
**Input.** 2,000 rentals each list the days of a year on which they're free. One is also grey.

    var rng = random.new(1), rentals = Lattice<Int, Text>.new(group_limit: 1_000_000)
    for key in 0..2000 {
      a = rng.below(365)
      b = rng.below(365)
      days = List.filled_by((a - b).abs() + 1, at => "day {(min(a, b) + at).zero_pad(3)}")
      rentals.insert(key, if key == 0 { days + ["grey"] } else { days })
    }

    rentals.rename_trait("grey", "gray")
    rentals.set_minimum_group_size(2)

**Right answer.** Each call in seconds. Loading all of this, with its 46,044 groups, takes 5.7 s.
Inserting the one rental again with "gray", which is the chore that a rename is meant to replace,
takes 0.1 s. README.md gives 1 to 5 s for a new minimum in 50,000 to 100,000 products. Its warning
for that call is about items with thousands of traits, and these have at most 366. Its warning of
deep nesting, which the owner accepted, is about loading with a minimum above 1.

**What it did.** The rename took **151 s**, to report one group each way. Raising the minimum took
**171 s**, to drop four groups. The groups after the rename were right. With 500 rentals, loading
takes 1.1 s, and the two calls take 11 s and 12 s.

### For the owner to decide
README.md or NOTES.md names each of these, so I don't count them as bugs. The first three cost more
than README.md's figures suggest.
- **Is loading ranges with a minimum meant to be this slow?** 500 items that each have a range of
  200 years take 80 s with a minimum of 2, and 0.2 s with 1. README.md's nested items take 4 s for
  200, but 143 s for 400.
- **May two very wide items make every rename take minutes?** Take 50,000 parts that each have one
  trait of their own, and two bundles that each have all of those and one more. They load in 1.3 s.
  Renaming one bundle's own trait takes 294 s.
- **May removing one product take a minute or two?** In bug 1's shop, the product with all 80 values
  takes 2 to 3 s to insert, and 54 to 143 s to remove. README.md says "over 10 s".
- **Should a merge be refused at the group limit?** This is NOTES.md's open question. With a limit
  of 1, a minimum of 2, and coat (gray), tie (grey) and hat (red), renaming grey to gray fails and
  changes nothing. That's safe. But the limit is fixed, so the user then has to raise the minimum,
  remove items or build a new collection to mend the spelling.

# Notes

## Open questions
None.

## Rules that must always hold
1. A natural group has at least one item. It holds exactly the items that have all its traits, and
   exactly the traits that those items all have.
2. The collection's groups are exactly the natural groups with at least the minimum number of items,
   each once. So they depend only on the current contents and the current minimum, and never on
   earlier edits or earlier minimums. After a rename, groups and lookups are just as if the items
   had been inserted with the new name.
3. Every edit, including a rename or a change of the minimum, reports exactly the groups that
   appeared and vanished.
4. There are never more groups than the limit. An edit is refused only if it would pass the limit,
   and then it changes nothing, not even the minimum. A removal is never refused, and neither is
   raising the minimum or renaming a trait to a name that no item has.
5. A lookup answers whenever some item matches, whatever the minimum is. It gives exactly the
   matching items, the further traits that they all have, whether they're enough to be a group, and
   the nearest broader and narrower of the collection's groups.
6. An edit leaves every other item as it was, and a rename changes nothing but its trait, in all the
   items that had it. Every item is kept, even if it's in no group.
7. The natural groups that are too small are never stored or gone through, and an edit that's
   refused stops early, in memory as well as in time. It takes about the memory that the items and
   the limit's worth of groups need.
8. Every list that a call returns is in the order that README.md gives, and has nothing twice.
9. No call panics or runs forever.
10. A program can be released with the package whatever its types of keys and traits are. For the
    types that README.md names, that includes a program with claims of its own about the calls.

## Other rules
- There's no group without items, so an empty collection has none, even with a minimum of 0.
- Inserting a key again replaces its traits in one edit, judged by the groups there would be after.
- The limit is fixed when the collection is made. A limit of 0 is allowed, and admits only fewer
  items than the minimum.
- Merging two traits can add groups, so a rename is held to the limit like any other edit.
- A refused change of the minimum has a failure type of its own, and so has a refused rename.
  `TooManyGroups` keeps its text and its one field, which existing programs print and match.
- An item may have no traits. It's then in no group but `[]`.
- Traits are compared exactly, so "Red" and "red" are different.
- About 100,000 items is enough.
- Inserting a shop's products again, unchanged, takes no longer than loading them did, in any order
  and at any minimum. Changing one trait of each, or removing them all, takes at most about five
  times as long as loading.
- At the owner's sizes, these take seconds, which means up to about 20: loading with a minimum that
  leaves few groups, a rename or a new minimum when the traits are ranges, and a lookup that finds
  too few items for a group.
- With a minimum of 50, a varied shop of 50,000 products with six to nine traits each loads in at
  most about twice the time that it takes with a minimum of 1. That's for varied shops only.
- In a shop of 50,000 products, a rename may take about as long as changing the minimum does.
- The owner accepts README.md's limits on which types are proved, and on what an importing program
  can promise about panics. One that allows only explicit panics needn't be able to rely on the
  collection's counts.
- Three rare shapes may stay slow, so long as README.md's figures are true of them: loading ranges
  or deeply nested items with a minimum above 1, a rename or a new minimum among several items with
  tens of thousands of traits, and removing an item that has every value.

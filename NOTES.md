# Notes

## Open questions
None.

## Rules that must always hold
1. A natural group has at least one item. It holds exactly the items that have all its traits, and
   exactly the traits that those items all have.
2. The collection's groups are exactly the natural groups with at least the minimum number of items,
   each once. So they depend only on the current contents and the current minimum, and never on
   earlier edits or earlier minimums. After a rename, groups and lookups are just as if the items
   had been inserted with the new name.
3. Every edit, including a rename or a change of the minimum, reports exactly the groups that
   appeared and vanished.
4. There are never more groups than the limit. An edit is refused only if it would pass the limit,
   and then it changes nothing, not even the minimum. A removal is never refused, and neither is
   raising the minimum or renaming a trait to a name that no item has.
5. A lookup answers whenever some item matches, whatever the minimum is. It gives exactly the
   matching items, the further traits that they all have, whether they're enough to be a group, and
   the nearest broader and narrower of the collection's groups.
6. An edit leaves every other item as it was, and a rename changes nothing but its trait, in all the
   items that had it. Every item is kept, even if it's in no group.
7. The natural groups that are too small are never stored or gone through, and an edit that's
   refused stops early, in memory as well as in time. It takes about the memory that the items and
   the limit's worth of groups need.
8. Every list that a call returns is in the order that README.md gives, and has nothing twice.
9. No call panics or runs forever.
10. A program can be released with the package whatever its types of keys and traits are. For the
    types that README.md names, that includes a program with claims of its own about the calls.

## Other rules
- Inserting a key again replaces its traits in one edit, judged by the groups there would be after.
- The limit is fixed when the collection is made. A limit of 0 is allowed, and admits only fewer
  items than the minimum.
- An item may have no traits. It's then in no group but `[]`.
- Traits are compared exactly, so "Red" and "red" are different.
- Jobs keep to the times below at the owner's sizes, which go up to about 100,000 items. The three
  slow shapes that README.md names are let off, so long as its figures are true of them.

  | Job | Takes at most about |
  |-|-|
  | Loading with a minimum that leaves few groups, a rename or a new minimum when the traits are ranges, or a lookup that finds too few items for a group | 20 seconds |
  | Inserting a shop's products again, unchanged, in any order and at any minimum | As long as loading |
  | Changing one trait of every product, or removing them all | Five times as long as loading |
  | Loading a varied shop (50,000 products of six to nine traits) with a minimum of 50 | Twice as long as with a minimum of 1 |
  | A rename among 50,000 products | As long as changing the minimum |

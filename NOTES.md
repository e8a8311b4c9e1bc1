# Notes

## Open questions
- **Is there a group with no items?** A textbook concept lattice ends in a concept that has every
  trait, even when no item has them all. It's left out here: it's no category in a catalog, it would
  be reported as vanishing and appearing each time that a new trait came into use, and a search that
  matched nothing would answer with every trait there is. So every group has an item, an empty
  collection has no groups, and a lookup that matches nothing returns none.
- **What does inserting a key that's already there do?** It replaces that item's traits, in one
  edit. The limit applies to the groups that there would be afterward.
- **How large a catalog does it have to hold?** The spec gives no size. It's built for about 100,000
  items, and README.md names two things that get slow there or beyond. Storing each group's links and
  its count of items should speed up both, at the cost of more memory and new proofs.

## Rules that must always hold
1. A group holds exactly the items that have all its traits, and exactly the traits that those
   items all have.
2. Every such group is there, once, and no other is. So the groups depend only on what the
   collection holds now, and never on the edits that led to it.
3. An edit reports exactly the groups that appeared and vanished.
4. There are never more groups than the limit. An insertion is refused only if it would pass the
   limit, and then it changes nothing.
5. A lookup gives exactly the matching items, the further traits that they all have, and the nearest
   broader and narrower groups.
6. An edit leaves every other item as it was.
7. Every list that a call returns is in the order that README.md gives, and has nothing twice.
8. No call panics or runs forever.
9. A program can be released with the package whatever its types of keys and traits are. For the
   types that README.md names, that includes a program with claims of its own about the calls.

## Other rules
- A limit of 0 is allowed, and refuses every item. The limit is fixed when the collection is made.
- An item may have no traits. It's then only in the group `[]`.
- A removal is never refused, since it can't make a group appear.
- Traits are compared exactly, so "Red" and "red" are different.

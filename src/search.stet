// Works out which groups one item is responsible for. Inserting, replacing and removing an item all
// come down to that question, which is answered before anything is changed.

part of lattice

// Returns the groups that wouldn't exist without this item.
fn Lattice.groups_that_need(self, key: K) -> Set<List<T>> {
  traits = @traits_of(key) else return Set()
  @groups_added_by(key, traits, room: Int.max_value())
}

// Returns the groups that an item with this key and these traits adds to those of the other items.
// It stops early once it has found more than `room`.
//
// Each of them is what the item has in common with some of the others, so they're found by
// intersecting its overlaps with those. Whatever is found below a group that the others already
// form is one of theirs too, so the search stops there, and visits few groups that it won't return.
fn Lattice.groups_added_by(self, key: K, traits: [T], room: Int) -> Set<List<T>> {
  var added = Set<List<T>>()
  if @others_form(key, traits) { return added }
  added.add(traits)

  var added_masks: List<Mask> = [List.filled(traits.size, true)]
  var tried = Set.of(added_masks), both = List.filled(traits.size, false)
  for overlap in @catalog.overlaps(traits, ignored: key) {
    mask = masks.of(traits, overlap)
    if tried.has(mask) or @others_form(key, overlap) { continue }
    for at in 0..added_masks.size {
      if added.size > room { return added }
      masks.intersect(edit both, added_masks[at], mask)
      if not tried.add(both) { continue }
      group = masks.pick(traits, both)
      if @others_form(key, group) { continue }
      added.put(group)
      added_masks.push(both)
    }
  }

  added
}

// Returns true if the items other than this one form a group with these traits.
fn Lattice.others_form(self, key: K, traits: [T]) -> Bool {
  if not @group_traits.has(traits) { return false }
  is_member = @traits_of(key) is some(own) and includes(own, traits)
  not is_member or @catalog.forms_group(traits, ignored: key)
}

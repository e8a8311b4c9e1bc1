// Works out which groups one item is responsible for. Inserting, replacing and removing an item all
// come down to that question, which is answered before anything is changed.
//
// There are three searches, which all find the same groups. `groups_added_by` chooses among them.
// - `search_down` visits every group that the item would be in. It runs whenever the minimum is
//   above 1, since the other two need every natural group to be stored. With a minimum of 1, it
//   runs for an item with few traits in a large collection (`is_quicker_down`).
// - `search_up` runs otherwise. It takes a pass over the items, and then visits little more than
//   the groups that the item adds. It gives up if those turn out to be a great many (`most_pairs`).
// - `scan_groups` then takes over, and makes one pass over all the groups.

part of lattice

// A visit to one group in `search_down` takes about as long as a pass over this many items in
// `search_up`. That search is slower for an item that's there already, since the stored groups
// don't tell which of them the others form.
const items_per_visit_if_new = 32
const items_per_visit_if_present = 4

// `search_up` can try about this many pairs in the time that `scan_groups` spends on one group.
const pairs_per_group = 8

// A pair takes as long again for each this many of the item's traits.
const traits_per_pair_time = 64

// Returns the groups that wouldn't exist without this item.
fn Lattice.groups_that_need(self, key: K) -> Set<List<T>> {
  claim result.size <= @group_count()
  claim every group: List<T> {
    result.has(group)
      == (@group_traits.has(group)
        and not is_group(@catalog.items, @minimum_group_size, group, key))
  }

  proof minimum_theory.groups_with_item(@catalog.items, @minimum_group_size, key)
  traits = @traits_of(key) else return Set()
  @groups_added_by(key, traits, room: @group_limit)
}

// Returns the groups that an item with this key and these traits adds to those of the other items.
// It stops early once it has found more than `room`.
fn Lattice.groups_added_by(self, key: K, traits: [T], room: Size) -> Set<List<T>> {
  spec items = @catalog.items

  proved require is_set(traits) and room <= @group_limit
  claim result.size <= room + 1
  claim every group in result { adds_group(items, @minimum_group_size, key, traits, group) }
  claim result.size > room or every group: List<T> {
    if adds_group(items, @minimum_group_size, key, traits, group) { result.has(group) }
  }

  if @others_form(key, traits) {
    proof minimum_theory.no_group_is_added(items, @minimum_group_size, key, traits)
    return Set()
  }

  if @minimum_group_size > 1 or @is_quicker_down(key, traits) {
    return @search_down(key, traits, room)
  }

  proof minimum_theory.none_is_too_small(items, @minimum_group_size, key, traits)
  @search_up(key, traits, room, @most_pairs(traits)) else @scan_groups(key, traits, room)
}

// Returns true if `search_down` should be quicker than `search_up`, even if every subset of these
// traits is a group that it has to visit.
fn Lattice.is_quicker_down(self, key: K, traits: [T]) -> Bool {
  is_present = @catalog.items.has(key)
  items_per_visit = if is_present { items_per_visit_if_present } else { items_per_visit_if_new }
  traits.size < (@item_count() / items_per_visit).bit_width()
}

// Returns how many pairs `search_up` can try in about the time that `scan_groups` would take.
fn Lattice.most_pairs(self, traits: [T]) -> Int {
  @group_count() * pairs_per_group / (1 + traits.size / traits_per_pair_time)
}

// Returns true if these traits would be one of the collection's groups without this item. It looks
// among the stored groups first, and only selects their rows if the item has them all.
fn Lattice.others_form(self, key: K, traits: [T]) -> Bool {
  proved require is_set(traits)
  claim result == is_group(@catalog.items, @minimum_group_size, traits, key)
  claim if @minimum_group_size <= 1 { result == is_natural_group(@catalog.items, traits, key) }

  proof count_theory.count_with_item(@catalog.items, key, traits)
  proof count_theory.count_shows_match(@catalog.items, traits, key)
  if not @group_traits.has(traits) { return false }
  not @is_member(key, traits) or @catalog.forms_group(traits, key, @minimum_group_size)
}

// Does the job of `others_form` for a group whose rows among the other items are at hand, as they
// are in a descent. Finding them again would double the time of a removal in a shop.
fn Lattice.others_form_with_rows(self, key: K, group: Group<T>) -> Bool {
  proved require is_set(group.traits) and group.rows.size > 0
  proved require @catalog.selects(group.rows, group.traits, key)
  claim result == is_group(@catalog.items, @minimum_group_size, group.traits, key)

  proof catalog.rows_are_matches(@catalog, group.rows, group.traits, key)
  proof count_theory.count_with_item(@catalog.items, key, group.traits)
  if group.rows.size < @minimum_group_size { return false }
  if not @is_member(key, group.traits) { return @group_traits.has(group.traits) }
  @catalog.share_only(group.rows, group.traits)
}

// Returns true if there's an item with this key, and it has all these traits.
fn Lattice.is_member(self, key: K, traits: [T]) -> Bool {
  proved require is_set(traits)
  claim result == (@catalog.items.get(key) is some(own) and is_within(traits, own))

  @traits_of(key) is some(own) and includes(own, traits)
}

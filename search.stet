// Works out which groups one item is responsible for. Inserting, replacing and removing an item all
// come down to that question, which is answered before anything is changed.

part of lattice

// The state of a search for the groups that an item adds. Its masks name parts of the item's
// traits.
type Search<T: Key + Owned> { added: Map<List<T>, Mask>, tried: Set<Mask> }

// Returns the groups that wouldn't exist without this item.
fn Lattice.groups_that_need(self, key: K) -> Set<List<T>> {
  claim result.size <= @group_count()
  claim every group: List<T> {
    result.has(group)
      == (@group_traits.has(group)
        and not is_group(@catalog.items, @minimum_group_size, group, key))
  }

  proof minimum_theory.groups_with_item(@catalog.items, @minimum_group_size, key)
  traits = @traits_of(key) else return Set()
  @groups_added_by(key, traits, room: @group_limit)
}

// Returns the groups that an item with this key and these traits adds to those of the other items.
// It stops early once it has found more than `room`.
fn Lattice.groups_added_by(self, key: K, traits: [T], room: Int) -> Set<List<T>> {
  spec items = @catalog.items

  proved require is_set(traits) and 0 <= room <= @group_limit
  claim result.size <= room + 1
  claim every group in result { adds_group(items, @minimum_group_size, key, traits, group) }
  claim result.size > room or every group: List<T> {
    if adds_group(items, @minimum_group_size, key, traits, group) { result.has(group) }
  }

  if @others_form(key, traits) {
    proof minimum_theory.no_group_is_added(items, @minimum_group_size, key, traits)
    return Set()
  }

  if @minimum_group_size > 1 or @is_quicker_down(key, traits) {
    return @search_down(key, traits, room)
  }

  proof minimum_theory.none_is_too_small(items, @minimum_group_size, key, traits)
  @search_up(key, traits, room)
}

// Returns true if visiting every part of these traits should be quicker than the pass over the
// items that `search_up` makes. That search is slower for an item that's there already, since the
// stored groups don't tell which of them the others form.
fn Lattice.is_quicker_down(self, key: K, traits: [T]) -> Bool {
  items_per_part = if @catalog.items.has(key) { 4 } else { 32 }
  traits.size < (@item_count() / items_per_part).bit_width()
}

// Does the job of `groups_added_by` from the most general group down, and visits each group that
// the item would be in. With a minimum above 1, a search from the item's own traits would have to
// climb through all the groups that are too small.
fn Lattice.search_down(self, key: K, traits: [T], room: Int) -> Set<List<T>> {
  spec items = @catalog.items

  proved require is_set(traits) and 0 <= room <= @group_limit
  claim result.size <= room + 1
  claim every group in result { adds_group(items, @minimum_group_size, key, traits, group) }
  claim result.size > room or every group: List<T> {
    if adds_group(items, @minimum_group_size, key, traits, group) { result.has(group) }
  }

  minimum = @minimum_group_size
  var added = Set<List<T>>()

  // The descent only reaches groups that some other item is in.
  if minimum <= 1 and @catalog.select(traits, ignored: key).size == 0 { added.add(traits) }
  proof catalog.rows_are_matches(@catalog, @catalog.select(traits, ignored: key), traits, key)
  proof minimum_theory.only_the_whole_is_alone(items, minimum, key, traits)
  if added.size > room { return added }

  // The item would be in each of these groups, so they need one fewer of the others.
  var groups = Descent.new(Scope.new(@catalog, traits, key, max(minimum - 1, 1)))
  spec scope = groups.scope
  proof minimum_theory.theirs_are_kept(items, minimum, key)
  spec var unmet = SpecSet.of(@group_traits.keys())

  // Each group that it meets is either added, or one of the collection's that it hadn't met.
  for met in 0..@group_count() + room + 1 {
    invariant identical(groups.scope, scope)
    invariant added.size <= room and met + unmet.size() <= @group_count() + added.size
    invariant every each in added {
      adds_group(items, minimum, key, traits, each) and not groups.is_left(each)
    }

    invariant every each: List<T> {
      if adds_group(items, minimum, key, traits, each) { added.has(each) or groups.is_left(each) }
    }

    invariant every each: List<T> {
      if groups.is_left(each) {
        is_closed(items, key, traits, each)
          and match_count(items, each, key) >= max(minimum - 1, 1)
          and (unmet.has(each) or not @group_traits.has(each))
      }
    }

    group = groups.next() else break
    proof catalog.rows_are_matches(@catalog, group.rows, group.traits, key)
    spec unmet = unmet.without(group.traits)
    if not @is_theirs(key, group) { added.add(group.traits) }
    if added.size > room { break }
  }

  added
}

// Does the job of `groups_added_by` when every natural group is kept.
//
// Each of them is what the item has in common with some of the others, so they're found by
// intersecting its overlaps with those. Whatever is found above a group that the others already
// form is one of theirs too, so the search stops there, and visits few groups that it won't return.
//
// That's quick for most items, but it pairs each overlap with each group found. If there turn out
// to be a great many of both, it gives way to `scan_groups`.
fn Lattice.search_up(self, key: K, traits: [T], room: Int) -> Set<List<T>> {
  spec items = @catalog.items

  proved require is_set(traits) and @keeps_all() and adds_natural_group(items, key, traits, traits)
  claim result.size <= max(room, 0) + 1
  claim every group in result { adds_natural_group(items, key, traits, group) }
  claim result.size > room or every group: List<T> {
    if adds_natural_group(items, key, traits, group) { result.has(group) }
  }

  whole = List.filled(traits.size, true)
  proof masks.names_one_part(whole, traits, traits)
  var search = Search<T> { added: Map(), tried: Set() }
  search.added[traits] = whole
  search.tried.add(whole)

  // The item's own traits are around every group that it adds.
  prove all_have_least(items, key, traits, search.added) by {
    natural_theory.whole_is_least(items, key, traits, search.added)
  }

  // Trying this many pairs takes about as long as a scan. Wider masks are slower.
  most_pairs = @group_traits.size * 8 / (1 + traits.size / 64)
  overlaps = @catalog.overlaps(traits, ignored: key)
  for at, overlap in overlaps {
    // Nothing has been added wrongly, and each group that's still to come lies within one that has.
    invariant @is_sound(search, key, traits) and all_have_least(items, key, traits, search.added)
    invariant search.added.size <= max(room, 1)
    invariant every done in overlaps[..at] { @has_met(search, key, done) }

    if search.added.size > most_pairs / (at + 1) { return @scan_groups(key, traits, room) }
    @try_overlap(edit search, key, traits, overlap, room)
    if search.added.size > room { return Set.of(search.added.keys()) }
  }

  proof natural_theory.all_are_found(items, key, traits, overlaps, search.added)
  Set.of(search.added.keys())
}

// Tries the intersection of one overlap with each group that has been added so far.
fn Lattice.try_overlap(self, edit search: Search<T>, key: K, traits: [T], overlap: [T], room: Int) {
  spec items = @catalog.items
  spec before = old search.added

  proved require is_set(traits) and @keeps_all() and is_overlap(items, key, traits, overlap)
  proved require @is_sound(search, key, traits) and all_have_least(items, key, traits, search.added)
  claim @is_sound(search, key, traits)
  claim search.added.size <= max(before.size, room + 1)
  claim every group, _ in before { search.added.has(group) }
  claim search.added.size > room or @has_met(search, key, overlap)
  claim search.added.size > room or all_have_least(items, key, traits, search.added)

  mask = masks.of(traits, overlap)
  if search.tried.has(mask) or @others_form(key, overlap) { return }

  var both = List.filled(traits.size, false)
  for at in 0..search.added.size {
    invariant both.size == traits.size and @is_sound(search, key, traits)
    invariant before.size <= search.added.size
      and every i in 0..before.size { search.added.key_at(i) == before.key_at(i) }
    invariant every group, _ in search.added {
      before.has(group) or any earlier, _ in before { is_common(group, earlier, overlap) }
    }

    invariant every i in 0..at {
      every group: List<T> {
        if is_common(group, before.key_at(i), overlap) { @has_met(search, key, group) }
      }
    }

    if search.added.size > room { return }
    spec earlier = before.key_at(at)
    masks.intersect(edit both, search.added.value_at(at), mask)
    proof masks.names_common(search.added.value_at(at), earlier, mask, overlap, both, traits)
    if not search.tried.add(both) { continue }
    group = masks.pick(traits, both)
    proof masks.names_one_part(both, group, traits)
    proof natural_theory.common_is_closed(items, key, traits, earlier, overlap, group)
    if not @others_form(key, group) { search.added.put(group, both) }
  }

  prove is_common(overlap, traits, overlap)
  proof natural_theory.least_is_kept(items, key, traits, overlap, before, search.added)
}

// Does the job of `search_up` in one pass over all the groups. Other than the item's own
// traits, each group that it adds is what it has in common with one of the others' groups.
fn Lattice.scan_groups(self, key: K, traits: [T], room: Int) -> Set<List<T>> {
  spec items = @catalog.items

  proved require is_set(traits) and @keeps_all() and adds_natural_group(items, key, traits, traits)
  claim result.size <= max(room, 0) + 1
  claim every group in result { adds_natural_group(items, key, traits, group) }
  claim result.size > room or every group: List<T> {
    if adds_natural_group(items, key, traits, group) { result.has(group) }
  }

  var added = Set<List<T>>(), tried = Set<List<T>>()
  added.add(traits)
  for group in @group_traits {
    invariant added.has(traits) and added.size <= max(room, 0) + 1
    invariant every each in added { adds_natural_group(items, key, traits, each) }
    invariant every each in tried { added.has(each) or is_natural_group(items, each, key) }
    invariant every done in @group_traits {
      if not _rest.has(done) and is_natural_group(items, done, key) {
        every each: List<T> {
          if is_common(each, done, traits) { added.has(each) or is_natural_group(items, each, key) }
        }
      }
    }

    if added.size > room { return added }
    both = common(group, traits)
    proof trait_sets.one_common_part(both, group, traits)
    if both == group or tried.has(both) or not @others_form(key, group) { continue }
    proof natural_theory.part_of_theirs_is_closed(items, key, traits, group, both)
    if not @others_form(key, both) { added.add(both) }
    tried.put(both)
  }

  proof natural_theory.natural_groups_with_item(items, key)
  prove every theirs: List<T> {
    if is_natural_group(items, theirs, key) { @group_traits.has(theirs) }
  }

  proof natural_theory.all_are_scanned(items, key, traits, added)
  added
}

// Returns true if these traits would be one of the collection's groups without this item.
fn Lattice.others_form(self, key: K, traits: [T]) -> Bool {
  proved require is_set(traits)
  claim result == is_group(@catalog.items, @minimum_group_size, traits, key)
  claim if @minimum_group_size <= 1 { result == is_natural_group(@catalog.items, traits, key) }

  proof count_theory.count_with_item(@catalog.items, key, traits)
  proof count_theory.count_shows_match(@catalog.items, traits, key)
  if not @group_traits.has(traits) { return false }
  not @is_member(key, traits) or @catalog.forms_group(traits, key, @minimum_group_size)
}

// Does the job of `others_form` for a group whose rows among the other items are known.
fn Lattice.is_theirs(self, key: K, group: Group<T>) -> Bool {
  proved require is_set(group.traits) and group.rows.size > 0
  proved require @catalog.selects(group.rows, group.traits, key)
  claim result == is_group(@catalog.items, @minimum_group_size, group.traits, key)

  proof catalog.rows_are_matches(@catalog, group.rows, group.traits, key)
  proof count_theory.count_with_item(@catalog.items, key, group.traits)
  if group.rows.size < @minimum_group_size { return false }
  if not @is_member(key, group.traits) { return @group_traits.has(group.traits) }
  @catalog.share_only(group.rows, group.traits)
}

// Returns true if there's an item with this key, and it has all these traits.
fn Lattice.is_member(self, key: K, traits: [T]) -> Bool {
  proved require is_set(traits)
  claim result == (@catalog.items.get(key) is some(own) and is_within(traits, own))

  @traits_of(key) is some(own) and includes(own, traits)
}

// Whether no natural group is too small.
spec fn Lattice.keeps_all(self) -> Bool {
  @minimum_group_size <= 1 and every group: List<T> {
    @group_traits.has(group) == is_natural_group(@catalog.items, group, none)
  }
}

// Whether the search has added this group, or has no need to.
spec fn Lattice.has_met(self, search: Search<T>, key: K, group: [T]) -> Bool {
  search.added.has(group) or is_natural_group(@catalog.items, group, key)
}

// Whether all that the search has added belongs there, and it has dealt with all that it has tried.
spec fn Lattice.is_sound(self, search: Search<T>, key: K, traits: [T]) -> Bool {
  search.added.has(traits)
    and (every group, mask in search.added {
      masks.names(mask, group, traits) and adds_natural_group(@catalog.items, key, traits, group)
    })
    and every mask in search.tried {
      every group: List<T> {
        if masks.names(mask, group, traits) { @has_met(search, key, group) }
      }
    }
}

// The search for an item's groups that starts from its own traits, and the scan that takes over if
// that gives up. search.stet says when they run.

part of lattice

// The state of a search for the groups that an item adds. Its masks name parts of the item's
// traits.
type UpwardSearch<T: Key + Owned> { added: Map<List<T>, Mask>, tried: Set<Mask> }

// Does the job of `groups_added_by` when every natural group is kept.
//
// Each of them is what the item has in common with some of the others, so they're found by
// intersecting its overlaps with those. Whatever is found above a group that the others already
// form is one of theirs too, so the search stops there, and visits few groups that it won't return.
//
// That's quick for most items, but it pairs each overlap with each group found. It returns none
// once there would be more than `most_pairs` of those.
fn Lattice.search_up(self, key: K, traits: [T], room: Size, most_pairs: Int) -> Set<List<T>>? {
  spec items = @catalog.items

  proved require is_set(traits) and @keeps_all() and adds_natural_group(items, key, traits, traits)
  claim if result is some(added) {
    added.size <= room + 1
      and every group in added { adds_natural_group(items, key, traits, group) }
  }

  claim if result is some(added) and added.size <= room {
    every group: List<T> {
      if adds_natural_group(items, key, traits, group) { added.has(group) }
    }
  }

  whole = List.filled(traits.size, true)
  proof masks.names_one_part(whole, traits, traits)
  var search = UpwardSearch<T> { added: Map(), tried: Set() }
  search.added[traits] = whole
  search.tried.add(whole)

  // The item's own traits are around every group that it adds.
  prove all_have_least(items, key, traits, search.added) by {
    natural_theory.whole_is_least(items, key, traits, search.added)
  }

  overlaps = @catalog.overlaps(traits, ignored: key)
  for at, overlap in overlaps {
    // Nothing has been added wrongly, and each group that's still to come lies within one that has.
    invariant @is_sound(search, key, traits) and all_have_least(items, key, traits, search.added)
    invariant search.added.size <= max(room, 1)
    invariant every done in overlaps[..at] { @has_met(search, key, done) }

    if search.added.size > most_pairs / (at + 1) { return none }
    @try_overlap(edit search, key, traits, overlap, room)
    if search.added.size > room { return Set.of(search.added.keys()) }
  }

  proof natural_theory.all_are_found(items, key, traits, overlaps, search.added)
  Set.of(search.added.keys())
}

// Tries the intersection of one overlap with each group that has been added so far.
fn Lattice.try_overlap(
  self,
  edit search: UpwardSearch<T>,
  key: K,
  traits: [T],
  overlap: [T],
  room: Size,
) {
  spec items = @catalog.items
  spec before = old search.added

  proved require is_set(traits) and @keeps_all() and is_overlap(items, key, traits, overlap)
  proved require @is_sound(search, key, traits) and all_have_least(items, key, traits, search.added)
  claim @is_sound(search, key, traits)
  claim search.added.size <= max(before.size, room + 1)
  claim every group, _ in before { search.added.has(group) }
  claim search.added.size > room or @has_met(search, key, overlap)
  claim search.added.size > room or all_have_least(items, key, traits, search.added)

  mask = masks.of(traits, overlap)
  if search.tried.has(mask) or @others_form(key, overlap) { return }

  var both = List.filled(traits.size, false)
  for at in 0..search.added.size {
    invariant both.size == traits.size and @is_sound(search, key, traits)
    invariant before.size <= search.added.size
      and every i in 0..before.size { search.added.key_at(i) == before.key_at(i) }
    invariant every group, _ in search.added {
      before.has(group) or any earlier, _ in before { is_common(group, earlier, overlap) }
    }

    invariant every i in 0..at {
      every group: List<T> {
        if is_common(group, before.key_at(i), overlap) { @has_met(search, key, group) }
      }
    }

    if search.added.size > room { return }
    spec earlier = before.key_at(at)
    masks.intersect(edit both, search.added.value_at(at), mask)
    proof masks.names_common(search.added.value_at(at), earlier, mask, overlap, both, traits)
    if not search.tried.add(both) { continue }
    group = masks.pick(traits, both)
    proof masks.names_one_part(both, group, traits)
    proof natural_theory.common_is_closed(items, key, traits, earlier, overlap, group)
    if not @others_form(key, group) { search.added.put(group, both) }
  }

  prove is_common(overlap, traits, overlap)
  proof natural_theory.least_is_kept(items, key, traits, overlap, before, search.added)
}

// Does the job of `search_up` in one pass over all the groups. Other than the item's own
// traits, each group that it adds is what it has in common with one of the others' groups.
fn Lattice.scan_groups(self, key: K, traits: [T], room: Size) -> Set<List<T>> {
  spec items = @catalog.items

  proved require is_set(traits) and @keeps_all() and adds_natural_group(items, key, traits, traits)
  claim result.size <= room + 1
  claim every group in result { adds_natural_group(items, key, traits, group) }
  claim result.size > room or every group: List<T> {
    if adds_natural_group(items, key, traits, group) { result.has(group) }
  }

  var added = Set<List<T>>(), tried = Set<List<T>>()
  added.add(traits)
  for group in @group_traits {
    invariant added.has(traits) and added.size <= room + 1
    invariant every each in added { adds_natural_group(items, key, traits, each) }
    invariant every each in tried { added.has(each) or is_natural_group(items, each, key) }
    invariant every done in @group_traits {
      if not _rest.has(done) and is_natural_group(items, done, key) {
        every each: List<T> {
          if is_common(each, done, traits) { added.has(each) or is_natural_group(items, each, key) }
        }
      }
    }

    if added.size > room { return added }
    both = common(group, traits)
    proof trait_sets.one_common_part(both, group, traits)
    if both == group or tried.has(both) or not @others_form(key, group) { continue }
    proof natural_theory.part_of_theirs_is_closed(items, key, traits, group, both)
    if not @others_form(key, both) { added.add(both) }
    tried.put(both)
  }

  proof natural_theory.natural_groups_with_item(items, key)
  prove every theirs: List<T> {
    if is_natural_group(items, theirs, key) { @group_traits.has(theirs) }
  }

  proof natural_theory.all_are_scanned(items, key, traits, added)
  added
}

// Whether no natural group is too small.
spec fn Lattice.keeps_all(self) -> Bool {
  @minimum_group_size <= 1 and every group: List<T> {
    @group_traits.has(group) == is_natural_group(@catalog.items, group, none)
  }
}

// Whether the search has added this group, or has no need to.
spec fn Lattice.has_met(self, search: UpwardSearch<T>, key: K, group: [T]) -> Bool {
  search.added.has(group) or is_natural_group(@catalog.items, group, key)
}

// Whether all that the search has added belongs there, and it has dealt with all that it has tried.
spec fn Lattice.is_sound(self, search: UpwardSearch<T>, key: K, traits: [T]) -> Bool {
  search.added.has(traits)
    and (every group, mask in search.added {
      masks.names(mask, group, traits) and adds_natural_group(@catalog.items, key, traits, group)
    })
    and every mask in search.tried {
      every group: List<T> {
        if masks.names(mask, group, traits) { @has_met(search, key, group) }
      }
    }
}

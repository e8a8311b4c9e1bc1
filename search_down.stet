// The search for an item's groups that starts from the most general one. search.stet says when it
// runs.

part of lattice

// Does the job of `groups_added_by` by visiting each group that the item would be in. It turns back
// at the first that's too small, where a search from the item's own traits would have to climb
// through them all.
fn Lattice.search_down(self, key: K, traits: [T], room: Size) -> Set<List<T>> {
  spec items = @catalog.items

  proved require is_set(traits) and room <= @group_limit
  claim result.size <= room + 1
  claim every group in result { adds_group(items, @minimum_group_size, key, traits, group) }
  claim result.size > room or every group: List<T> {
    if adds_group(items, @minimum_group_size, key, traits, group) { result.has(group) }
  }

  minimum = @minimum_group_size
  var added = Set<List<T>>()

  // The descent only reaches groups that some other item is in.
  if minimum <= 1 and @catalog.select(traits, ignored: key).size == 0 { added.add(traits) }
  proof catalog.rows_are_matches(@catalog, @catalog.select(traits, ignored: key), traits, key)
  proof minimum_theory.only_the_whole_is_alone(items, minimum, key, traits)
  if added.size > room { return added }

  // The item would be in each of these groups, so they need one fewer of the others.
  var groups = Descent.new(Scope.new(@catalog, traits, key, max(minimum - 1, 1)))
  spec scope = groups.scope
  proof minimum_theory.theirs_are_kept(items, minimum, key)
  spec var unmet = SpecSet.of(@group_traits.keys())

  // Each group that it meets is either added, or one of the collection's that it hadn't met.
  for met in 0..@group_count() + room + 1 {
    invariant identical(groups.scope, scope)
    invariant added.size <= room and met + unmet.size() <= @group_count() + added.size
    invariant every each in added {
      adds_group(items, minimum, key, traits, each) and not groups.is_left(each)
    }

    invariant every each: List<T> {
      if adds_group(items, minimum, key, traits, each) { added.has(each) or groups.is_left(each) }
    }

    invariant every each: List<T> {
      if groups.is_left(each) {
        is_closed(items, key, traits, each)
          and match_count(items, each, key) >= max(minimum - 1, 1)
          and (unmet.has(each) or not @group_traits.has(each))
      }
    }

    group = groups.next() else break
    proof catalog.rows_are_matches(@catalog, group.rows, group.traits, key)
    spec unmet = unmet.without(group.traits)
    if not @others_form_with_rows(key, group) { added.add(group.traits) }
    if added.size > room { break }
  }

  added
}

// A slow and obvious version of the package, written from the spec's words. It shares no code with
// the package.

pub data Model<K: Key + Ordered + Copy + Owned, T: Key + Ordered + Copy + Owned> {
  items: Map<K, Set<T>> = Map(),
  minimum: Size = 1,
}

pub fn Model.items_with(self, traits: [T]) -> List<K> {
  @items.filter((_, own) => traits.all(each => own.has(each))).keys().sorted()
}

pub fn Model.shared_by(self, keys: [K]) -> List<T> {
  @traits_in_use().filter(each => keys.all(key => @items[key].has(each)))
}

pub fn Model.rename(edit self, old_name: T, new_name: T) {
  for _, edit own in @items {
    if own.swap_remove(old_name) { own.add(new_name) }
  }
}

// Finds the groups from what each subset of the items shares, which works however wide they are.
pub fn Model.groups(self) -> List<List<T>> {
  var groups = Set<List<T>>()
  for _, own in @items {
    groups.extend(groups.map(group => group.filter(each => own.has(each))))
    groups.add(own.keys().sorted())
  }

  if @minimum > 1 { groups.retain(group => @items_with(group).size >= @minimum) }
  general_first(groups.keys())
}

// Finds them by trying the spec's rule on every subset of the traits, so there can only be a few.
pub fn Model.groups_by_rule(self) -> List<List<T>> {
  groups = subsets(@traits_in_use()).filter(traits => {
    keys = @items_with(traits)
    not keys.is_empty() and keys.size >= @minimum and @shared_by(keys) == traits
  })

  general_first(groups)
}

data Group<K: Key + Owned, T: Owned> { traits: List<T>, keys: Set<K> }

fn Model.group(self, traits: [T]) -> Group<K, T> {
  Group { traits, keys: Set.of(@items_with(traits)) }
}

// Whether this group has all the other one's items, and more.
fn Group.is_broader(self, other: Group<K, T>) -> Bool {
  @keys.size > other.keys.size and @keys.has_all(other.keys)
}

pub fn Model.nearest_broader(self, traits: [T]) -> List<List<T>> {
  group = @group(traits)
  broader = @groups().map(other => @group(other)).filter(other => other.is_broader(group))
  nearest = broader.filter(other => not broader.any(between => other.is_broader(between)))
  nearest.map(other => other.traits)
}

pub fn Model.nearest_narrower(self, traits: [T]) -> List<List<T>> {
  group = @group(traits)
  narrower = @groups().map(other => @group(other)).filter(other => group.is_broader(other))
  nearest = narrower.filter(other => not narrower.any(between => between.is_broader(other)))
  nearest.map(other => other.traits)
}

fn Model.traits_in_use(self) -> List<T> {
  Set.of(@items.values().flat_map(own => own.keys())).keys().sorted()
}

fn general_first<T: Ordered + Copy + Owned>(groups: [List<T>]) -> List<List<T>> {
  groups.sorted().sorted_by(traits => traits.size)
}

fn subsets<T: Copy + Owned>(traits: [T]) -> List<List<T>> {
  var all: List<List<T>> = [[]]
  for each in traits { all.append(all.map(subset => subset + [each])) }
  all
}

// A slow and obvious version of the package, written from the spec's words. It tries every subset
// of the traits, and shares no code with the package.

pub data Model { items: Map<Int, Set<Int>> = Map() }

pub fn Model.items_with(self, traits: [Int]) -> List<Int> {
  @items.filter((_, own) => traits.all(each => own.has(each))).keys().sorted()
}

pub fn Model.shared_by(self, keys: [Int]) -> List<Int> {
  @traits_in_use().filter(each => keys.all(key => @items[key].has(each)))
}

pub fn Model.groups(self) -> List<List<Int>> {
  groups = subsets(@traits_in_use()).filter(traits => {
    keys = @items_with(traits)
    not keys.is_empty() and @shared_by(keys) == traits
  })

  groups.sorted().sorted_by(traits => traits.size)
}

// Whether the first group has all the second one's items, and more.
fn Model.is_broader(self, first: [Int], second: [Int]) -> Bool {
  more = @items_with(first)
  fewer = @items_with(second)
  more.size > fewer.size and fewer.all(key => more.has(key))
}

pub fn Model.nearest_broader(self, group: [Int]) -> List<List<Int>> {
  broader = @groups().filter(other => @is_broader(other, group))
  broader.filter(other => not broader.any(between => @is_broader(other, between)))
}

pub fn Model.nearest_narrower(self, group: [Int]) -> List<List<Int>> {
  narrower = @groups().filter(other => @is_broader(group, other))
  narrower.filter(other => not narrower.any(between => @is_broader(between, other)))
}

fn Model.traits_in_use(self) -> List<Int> {
  Set.of(@items.values().flat_map(own => own.keys())).keys().sorted()
}

fn subsets(traits: [Int]) -> List<List<Int>> {
  var all: List<List<Int>> = [[]]
  for each in traits { all.append(all.map(subset => subset + [each])) }
  all
}

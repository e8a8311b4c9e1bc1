// A slow and obvious version of the package, written from the spec's words. It tries every subset
// of the traits, and shares no code with the package.

pub data Model { items: Map<Int, Set<Int>> = Map() }

pub fn Model.items_with(self, traits: [Int]) -> List<Int> {
  @items.filter((_, own) => traits.all(each => own.has(each))).keys().sorted()
}

pub fn Model.shared_by(self, keys: [Int]) -> List<Int> {
  @traits_in_use().filter(each => keys.all(key => @items[key].has(each)))
}

pub fn Model.groups(self) -> List<List<Int>> {
  groups = subsets(@traits_in_use()).filter(traits => {
    keys = @items_with(traits)
    not keys.is_empty() and @shared_by(keys) == traits
  })

  groups.sorted().sorted_by(traits => traits.size)
}

fn Model.traits_in_use(self) -> List<Int> {
  Set.of(@items.values().flat_map(own => own.keys())).keys().sorted()
}

pub fn subsets(traits: [Int]) -> List<List<Int>> {
  var all: List<List<Int>> = [[]]
  for each in traits { all.append(all.map(subset => subset + [each])) }
  all
}

import ./catalog { Catalog }

// An item has the traits whose bits are set, and there are this many such items.
type Bits = Int where 0 <= it < 64
type Copies = Int where 1 <= it <= 3
type Minimum = Int where 1 <= it <= 8

fn traits_in(bits: Int) -> List<Int> { [0, 1, 2, 3, 4, 5].filter(each => (bits >> each) & 1 == 1) }

fn all_reached(items: [List<Int>], minimum: Int) -> List<(List<Int>, Int)> {
  var catalog = Catalog<Int, Int>.new()
  for key, traits in items { catalog.put(key, traits) }

  var descent = Descent.new(Scope.new(catalog, catalog.traits(), ignored: none, minimum: minimum))
  var reached = List<(List<Int>, Int)>()
  while descent.next() is some(group) { reached.push((group.traits, Int(group.rows.size))) }
  reached.sorted()
}

test "each group with enough items is reached once" (
  items: List<(Bits, Copies)>,
  minimum: Minimum,
) {
  var expected = List<(List<Int>, Int)>()
  for bits in 0..64 {
    var shared_bits = 63, count = 0
    for (own, copies) in items {
      if own & bits != bits { continue }
      shared_bits &= own
      count += copies
    }

    if shared_bits == bits and count >= minimum { expected.push((traits_in(bits), count)) }
  }

  lists = items.flat_map(((bits, copies)) => List.filled(copies, traits_in(bits)))
  expect all_reached(lists, minimum) == expected.sorted()
}

test "the groups that are too small aren't gone through" {
  all = List.filled_by(60, each => each)
  lists = all.map(missing => all.filter(each => each != missing))
  expect all_reached(lists, minimum: 59).size == 61
}

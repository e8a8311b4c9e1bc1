// An item has the traits whose bits are set, and a row stands for this many such items.
type Bits = Int where 0 <= it < 64
type Copies = Int where 1 <= it <= 3
type Minimum = Int where 1 <= it <= 8

fn traits_in(bits: Int) -> List<Int> { [0, 1, 2, 3, 4, 5].filter(each => (bits >> each) & 1 == 1) }

fn all_reached(tallies: List<Tally<Int>>, minimum: Int) -> List<(List<Int>, Int)> {
  var descent = Descent.new(tallies, minimum), reached = List<(List<Int>, Int)>()
  while descent.next() is some(group) { reached.push((group.traits, group.count)) }
  reached.sorted()
}

test "each group with enough items is reached once" (
  items: List<(Bits, Copies)>,
  minimum: Minimum,
) {
  var expected = List<(List<Int>, Int)>()
  for bits in 0..64 {
    var shared_bits = 63, count = 0
    for (own, copies) in items {
      if own & bits != bits { continue }
      shared_bits &= own
      count += copies
    }

    if shared_bits == bits and count >= minimum { expected.push((traits_in(bits), count)) }
  }

  tallies = items.map(((bits, copies)) => Tally { traits: traits_in(bits), count: Int(copies) })
  expect all_reached(tallies, minimum) == expected.sorted()
}

test "the groups that are too small aren't gone through" {
  all = List.filled_by(60, each => each)
  tallies = all.map(missing => Tally { traits: all.filter(each => each != missing), count: 1 })
  expect all_reached(tallies, minimum: 59).size == 61
}

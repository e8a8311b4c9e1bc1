// Sets of traits, kept as ascending lists with no repeats. Each set has only one such list, so it
// can be compared with `==`, used as a key, and handed to a caller as it is.

// Returns the set of these traits, which may be in any order and may repeat.
pub fn of<T: Ordered + Copy>(traits: [T]) -> List<T> {
  var set = traits.sorted()
  set.dedup()
  set
}

// Returns true if `set` has every trait of `part`.
pub fn includes<T: Ordered>(set: [T], part: [T]) -> Bool {
  var found: Size = 0
  for each in set {
    if found == part.size { break }
    if each == part[found] { found += 1 }
  }

  found == part.size
}

// Returns the traits that are in both sets.
pub fn common<T: Ordered + Copy>(a: [T], b: [T]) -> List<T> {
  var both = List<T>(), i: Size = 0, j: Size = 0
  while i < a.size and j < b.size {
    if a[i] == b[j] {
      both.push(a[i])
      i += 1
      j += 1
    } else if a[i] < b[j] {
      i += 1
    } else {
      j += 1
    }
  }

  both
}

// Sorts sets so that those with fewer traits come first, and ties are in ascending order.
pub fn general_first<T: Ordered + Owned>(take groups: List<List<T>>) -> List<List<T>> {
  groups.sort_with((a, b) => a.size < b.size or (a.size == b.size and a < b))
  groups
}

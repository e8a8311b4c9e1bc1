// A mask names a part of a set of traits, by saying which of its positions are in that part. Masks
// are much quicker to intersect and to hash than the traits themselves.

import ./trait_sets { is_common, is_set, is_within, same_traits }

internal type Mask = List<Bool>

// Whether `mask` names this part of `set`.
internal spec fn names<T: Ordered>(mask: [Bool], part: [T], set: [T]) -> Bool {
  mask.size == set.size
    and is_set(part)
    and is_within(part, set)
    and every at, each in set { mask[at] == part.has(each) }
}

// Returns the mask of `part`, which has only traits of `set`.
internal fn of<T: Ordered>(set: [T], part: [T]) -> Mask {
  proved require is_set(set) and is_set(part) and is_within(part, set)
  claim names(result, part, set)

  var mask = Mask(), found: Size = 0
  for at, each in set {
    invariant every i in 0..found { set[..at].has(part[i]) }
    invariant found == part.size or not set[..at].has(part[found])

    is_in_part = found < part.size and part[found] == each
    mask.push(is_in_part)
    if is_in_part { found += 1 }
  }

  mask
}

// Returns the part of `set` that a mask names.
internal fn pick<T: Ordered + Copy>(set: [T], mask: [Bool]) -> List<T> {
  proved require is_set(set) and mask.size == set.size
  claim names(mask, result, set)

  var part = List<T>()
  for at, each in set {
    if mask[at] { part.push(each) }
  }

  part
}

// Overwrites `both` with the intersection of two masks.
internal fn intersect(edit both: [Bool], a: [Bool], b: [Bool]) {
  require a.size == both.size, b.size == both.size
  claim every at in 0..both.size { both[at] == (a[at] and b[at]) }

  for at in 0..both.size { both[at] = a[at] & b[at] }
}

// A mask names only one part of a set.
internal proof fn names_one_part<T: Ordered>(mask: [Bool], part: [T], set: [T]) {
  require names(mask, part, set)
  claim every other: List<T> {
    if names(mask, other, set) { other == part }
  } by {
    same_traits(other, part)
  }
}

// The intersection of two masks names what their parts have in common.
internal proof fn names_common<T: Ordered>(
  a: [Bool],
  part_a: [T],
  b: [Bool],
  part_b: [T],
  both: [Bool],
  set: [T],
) {
  require names(a, part_a, set), names(b, part_b, set), both.size == set.size
  require every at in 0..both.size { both[at] == (a[at] and b[at]) }
  claim every part: List<T> { names(both, part, set) == is_common(part, part_a, part_b) }
}

// A mask names a part of a set of traits, by saying which of its positions are in that part. Masks
// are much quicker to intersect and to hash than the traits themselves.

pub type Mask = List<Bool>

// Returns the mask of `part`, which has only traits of `set`.
pub fn of<T: Ordered>(set: [T], part: [T]) -> Mask {
  var mask = Mask(), found: Size = 0
  for each in set {
    is_in_part = found < part.size and part[found] == each
    mask.push(is_in_part)
    if is_in_part { found += 1 }
  }

  mask
}

// Returns the part of `set` that a mask names.
pub fn pick<T: Copy>(set: [T], mask: [Bool]) -> List<T> {
  var part = List<T>()
  for at, each in set {
    if mask[at] { part.push(each) }
  }

  part
}

// Overwrites `both` with the intersection of two masks.
pub fn intersect(edit both: [Bool], a: [Bool], b: [Bool]) {
  require a.size == both.size, b.size == both.size

  for at in 0..both.size { both[at] = a[at] & b[at] }
}

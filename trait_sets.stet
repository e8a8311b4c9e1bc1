// Sets of traits, kept as ascending lists with no repeats. Each set has only one such list, so it
// can be compared with `==`, used as a key, and handed to a caller as it is.

internal spec fn is_set<T: Ordered>(traits: [T]) -> Bool {
  every j in 0..traits.size {
    every i in 0..j { traits[i] < traits[j] }
  }
}

internal spec fn has_no_repeats<T: Equal>(items: [T]) -> Bool {
  every j in 0..items.size {
    every i in 0..j { items[i] != items[j] }
  }
}

// Whether these run from general to specific: fewer traits first, and ties in ascending order. The
// order is strict, so no group is there twice.
internal spec fn is_general_first<T: Ordered>(groups: [List<T>]) -> Bool {
  every j in 0..groups.size {
    every i in 0..j {
      if groups[i].size == groups[j].size {
        groups[i] < groups[j]
      } else {
        groups[i].size < groups[j].size
      }
    }
  }
}

internal spec fn is_within<T: Equal>(part: [T], whole: [T]) -> Bool {
  every each in part { whole.has(each) }
}

// Whether `both` is the set of the traits that are in `a` and in `b`.
internal spec fn is_common<T: Ordered>(both: [T], a: [T], b: [T]) -> Bool {
  is_set(both) and is_within(both, a) and is_within(both, b) and every each in a {
    if b.has(each) { both.has(each) }
  }
}

// Whether `after` has the traits of `before`, with `new_name` in place of `old_name`.
internal spec fn is_renamed<T: Equal>(before: [T], after: [T], old_name: T, new_name: T) -> Bool {
  opaque

  every each: T {
    after.has(each)
      == ((each != old_name and before.has(each)) or (each == new_name and before.has(old_name)))
  }
}

internal spec fn common_part<T: Ordered + Copy>(a: [T], b: [T]) -> List<T> {
  claim if is_set(a) { is_common(result, a, b) }

  a.filter(each => b.has(each))
}

// Two sets with the same traits are the same list.
internal proof fn same_traits<T: Ordered>(a: [T], b: [T]) {
  require is_set(a), is_set(b), is_within(a, b), is_within(b, a)
  claim a == b
}

// Two sets have only one common part.
internal proof fn one_common_part<T: Ordered>(both: [T], a: [T], b: [T]) {
  require is_common(both, a, b)
  claim every other: List<T> {
    if is_common(other, a, b) { other == both }
  } by {
    same_traits(other, both)
  }
}

// Two lists of the same groups are the same list, if both run from general to specific.
internal proof fn same_group_lists<T: Ordered>(a: [List<T>], b: [List<T>]) {
  require is_general_first(a), is_general_first(b), is_within(a, b), is_within(b, a)
  claim a == b

  same_members_sorted(a, b, (x, y) => x.size < y.size or (x.size == y.size and x < y))
}

// A set is larger than any other set that's within it.
internal proof fn part_is_smaller<T: Ordered>(part: [T], whole: [T]) {
  require is_set(part), is_set(whole), is_within(part, whole)
  claim part == whole or part.size < whole.size

  pigeonhole(part, each => each, whole)
  if part.size == whole.size { same_traits(part, whole) }
}

// Returns the set of these traits, which may be in any order and may repeat.
internal fn of<T: Ordered + Copy>(traits: [T]) -> List<T> {
  claim is_set(result) and is_within(result, traits) and is_within(traits, result)

  var set = traits.sorted()
  set.dedup()
  set
}

// Returns true if `set` has this trait, by binary search.
internal fn has<T: Ordered>(set: [T], each: T) -> Bool {
  proved require is_set(set)
  claim result == set.has(each)

  at = set.partition_point(other => other < each)
  at < set.size and set[at] == each
}

// Returns true if it's quicker to search `b` for each trait of `a` than to walk through both.
fn is_much_smaller<T>(a: [T], b: [T]) -> Bool { a.size * 16 < b.size }

// Returns true if `set` has every trait of `part`. It's inline, since a lookup may ask this of
// every group.
internal inline fn includes<T: Ordered>(set: [T], part: [T]) -> Bool {
  proved require is_set(set) and is_set(part)
  claim result == is_within(part, set)

  if is_much_smaller(part, set) { return part.all(each => has(set, each)) }

  var found: Size = 0
  for at, each in set {
    invariant found <= part.size and every i in 0..found { set[..at].has(part[i]) }
    invariant found == part.size or not set[..at].has(part[found]) or not is_within(part, set)

    if found == part.size { break }
    if each == part[found] { found += 1 }
  }

  found == part.size
}

// Returns the traits that are in both sets.
internal fn common<T: Ordered + Copy>(a: [T], b: [T]) -> List<T> {
  proved require is_set(a) and is_set(b)
  claim is_common(result, a, b)

  if is_much_smaller(a, b) { return a.filter(each => has(b, each)) }
  if is_much_smaller(b, a) { return b.filter(each => has(a, each)) }

  var both = List<T>(), i: Size = 0, j: Size = 0
  while i < a.size and j < b.size {
    invariant every x in 0..a.size {
      every y in 0..b.size {
        if a[x] == b[y] and (x < i or y < j) { both.has(a[x]) }
      }
    }

    decreases a.size + b.size - i - j

    if a[i] == b[j] {
      both.push(a[i])
      i += 1
      j += 1
    } else if a[i] < b[j] {
      i += 1
    } else {
      j += 1
    }
  }

  both
}

// Returns the traits of `set` that `others` doesn't have.
internal fn without<T: Key + Ordered + Copy + Owned>(set: [T], others: [T]) -> List<T> {
  proved require is_set(set)
  claim is_set(result)
  claim every each: T { result.has(each) == (set.has(each) and not others.has(each)) }

  left_out = Set.of(others)
  set.filter(each => not left_out.has(each))
}

// Returns the set with `new_name` in place of `old_name`. It has that once, even if it had both.
internal fn renamed<T: Ordered + Copy>(set: [T], old_name: T, new_name: T) -> List<T> {
  claim is_set(result) and is_renamed(set, result, old_name, new_name)

  of(set.map(each => if each == old_name { new_name } else { each }))
}

// Sorts sets so that those with fewer traits come first, and ties are in ascending order.
internal fn general_first<T: Ordered + Owned>(take groups: List<List<T>>) -> List<List<T>> {
  claim result.size == old groups.size
  claim every group: List<T> { result.has(group) == (old groups).has(group) }
  claim every j in 0..result.size {
    every i in 0..j { result[i].size <= result[j].size }
  }

  claim if has_no_repeats(old groups) { is_general_first(result) }

  prove is_strict_weak_order(groups, (a, b) => a.size < b.size or (a.size == b.size and a < b))

  groups.sort_with((a, b) => a.size < b.size or (a.size == b.size and a < b))
  groups
}

// Returns true if this trait comes after `last`, as every trait does if that's none.
internal fn is_after<T: Ordered>(each: T, last: T?) -> Bool {
  if last is some(other) { other < each } else { true }
}

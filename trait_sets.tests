expect of(["red", "big", "red"]) == ["big", "red"]
expect renamed(["big", "red"], "red", "amber") == ["amber", "big"]
expect renamed(["gray", "grey"], "grey", "gray") == ["gray"]

type Small = Int where 0 <= it < 8

test "the operations agree with a hashed Set's" (xs: List<Small>, ys: List<Small>) {
  a = of(xs)
  b = of(ys)
  expect a == Set.of(xs).keys().sorted()
  expect includes(a, b) == Set.of(xs).has_all(Set.of(ys))
  expect without(a, b) == Set.of(xs).difference(Set.of(ys)).keys().sorted()
  expect common(a, b) == Set.of(xs).intersection(Set.of(ys)).keys().sorted()
}

type Position = Int where 0 <= it < 200
type Few = List<Position> where it.size <= 4

test "a few traits are compared rightly with a great many" (few: Few, missing: Few) {
  narrow = of(few.map(each => Int(each)))
  wide = List.filled_by(200, at => at).filter(each => not missing.any(other => other == each))
  both = narrow.filter(each => wide.has(each))
  expect includes(wide, narrow) == (both == narrow) and not includes(narrow, wide)
  expect common(narrow, wide) == both and common(wide, narrow) == both
}

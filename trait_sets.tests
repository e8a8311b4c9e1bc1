expect of(["red", "big", "red"]) == ["big", "red"]

type Small = Int where 0 <= it < 8

test "the operations agree with a hashed Set's" (xs: List<Small>, ys: List<Small>) {
  a = of(xs)
  b = of(ys)
  expect a == Set.of(xs).keys().sorted()
  expect includes(a, b) == Set.of(xs).has_all(Set.of(ys))
  expect without(a, b) == Set.of(xs).difference(Set.of(ys)).keys().sorted()
  expect common(a, b) == Set.of(xs).intersection(Set.of(ys)).keys().sorted()
}

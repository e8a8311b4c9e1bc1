// How a script fails.

pub fn check(holds: Bool, problem: Str) {
  if not holds { panic("{problem}") }
}

// Panics unless a timed run is quick enough. A busy machine can hold up any run, so it gets three.
pub fn check_speed<E>(job: Str, is_quick_enough: fn() -> Bool fails E) {
  for _ in 0..3 {
    if is_quick_enough() { return }
  }

  panic("{job} is too slow")
}

// What the scripts share for timing the package.

import unix

pub fn time<E>(work: fn() fails E) -> Duration {
  start = Clock.monotonic()
  work()
  Clock.monotonic() - start
}

// Returns how long this program has run, not counting its waits for a busy machine.
pub fn processor_time() -> Duration {
  :ok(user, system, _) = Process.resource_usage() else panic("the system gives no times")
  1us * (user + system)
}

// Does the job of `time` by that clock.
pub fn time_used<E>(work: fn() fails E) -> Duration {
  start = processor_time()
  work()
  processor_time() - start
}

// Returns how long it takes to index the traits in these lists.
pub fn time_to_read(lists: [List<Text>]) -> Duration {
  var index = Map<Text, List<Int>>()
  time(() => {
    for at, traits in lists {
      for each in traits { index.get_or_insert(each, []).push(at) }
    }
  })
}

// Times work for the benchmarks.

pub fn seconds<E>(work: fn() fails E) -> F64 fails E {
  start = Clock.monotonic()
  work()
  (Clock.monotonic() - start).float_seconds()
}

const patience = 30s

// A busy machine only adds time, so the fastest rounds are compared, and work that's too slow gets
// more rounds. `round` times it once more, and returns whether its best is now fast enough.
pub fn repeat_until_fast<E>(min_rounds: Size, round: fn() -> Bool fails E) fails E {
  deadline = Clock.monotonic() + patience
  var rounds = 0, is_fast = false
  while rounds < min_rounds or (not is_fast and Clock.monotonic() < deadline) {
    is_fast = round()
    rounds += 1
  }
}

// Measures time, for the benchmarks.

pub fn seconds<E>(work: fn() fails E) -> F64 {
  start = Clock.monotonic()
  work()
  (Clock.monotonic() - start).float_seconds()
}

// What the benchmarks and the tests of costs measure with.

import unix

pub fn timed<E>(job: Str, work: fn() fails E) {
  Console.print("{job.pad_end(20)}{seconds_for(work).to_fixed(2)} s")
}

pub fn seconds_for<E>(work: fn() fails E) -> F64 fails E {
  start = Clock.monotonic()
  work()
  (Clock.monotonic() - start).float_seconds()
}

// Returns the most bytes that the program has held so far.
pub fn peak_memory() -> Int {
  :ok(_, _, bytes) = Process.resource_usage() else panic("the system doesn't report memory")
  bytes
}

pub fn check(is_right: Bool) {
  if not is_right { panic("the book gave a wrong answer") }
}

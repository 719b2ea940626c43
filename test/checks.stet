// What the scripts beside this use in place of `expect`, and how they time a check.

// A check that uses this takes up to 2 s as `stet test` builds it, and would take minutes if it
// were quadratic.
const time_limit = 15s

pub fn ensure(holds: Bool, failure: Str) {
  if not holds { panic("{failure}") }
}

// Prints how long the work took, and returns that.
pub fn timed<E>(title: Str, work: fn() fails E) -> Duration fails E {
  start = Clock.monotonic()
  work()
  elapsed = Clock.monotonic() - start
  Console.print("{title}: {elapsed}")
  elapsed
}

pub fn in_good_time<E>(title: Str, work: fn() fails E) fails E {
  ensure(timed(title, work) < time_limit, "{title} took too long")
}

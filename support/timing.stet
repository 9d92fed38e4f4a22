// Timers for the scripts in test/ and for the benchmark.

pub fn time<E>(work: fn() fails E) -> Duration fails E {
  start = Clock.monotonic()
  work()
  Clock.monotonic() - start
}

// The best of several runs, since other work may interrupt some of them.
pub fn best_time<E>(runs: Int, work: fn() fails E) -> Duration fails E {
  require runs >= 1

  var best = time(work)
  for _ in 1..runs { best = min(best, time(work)) }
  best
}

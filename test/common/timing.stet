// How the scripts measure and judge a time. Each limit comes from the time of some other work, so
// that the speed of the machine doesn't matter. The three checks differ in how they treat noise.

const run_count = 3

pub data TooSlow { title: Text }

pub fn time_of<E>(work: fn() fails E) -> Duration {
  began = Clock.monotonic()
  work()
  Clock.monotonic() - began
}

// There's no second try, so the limit itself has to leave room for noise.
pub fn check_time(title: Str, taken: Duration, allowed: Duration) {
  Console.print("{title}: {taken.ms()} ms, of {allowed.ms()} ms allowed")
  if taken > allowed { fail TooSlow { title } }
}

// The work passes as soon as one of a few runs is in time. This suits a limit that's measured once,
// and then serves for many checks.
pub fn check_any_run<E>(title: Str, allowed: Duration, work: fn() fails E) {
  var best = time_of(work)
  for _ in 1..run_count {
    if best > allowed { best = min(best, time_of(work)) }
  }

  check_time(title, best, allowed)
}

// Compares the best of a few runs of each, so that a slow run of the baseline can't loosen the
// limit. They take turns, so a busy spell slows them both.
pub fn check_best_runs<E>(
  title: Str,
  most_times_slower: Int,
  baseline: fn() fails E,
  work: fn() fails E,
) {
  var best_baseline = time_of(baseline), best = time_of(work)
  for _ in 1..run_count {
    best_baseline = min(best_baseline, time_of(baseline))
    best = min(best, time_of(work))
  }

  check_time(title, best, best_baseline * most_times_slower)
}

// What the scripts that compare times have in common.

pub data WrongAnswer {}
pub data TooSlow {}

pub fn time_of<E>(work: fn() fails E) -> Duration {
  began = Clock.monotonic()
  work()
  Clock.monotonic() - began
}

// The work gets three tries, which leaves out the noise of a busy machine.
pub fn check_time<E>(title: Str, allowed: Duration, work: fn() fails E) {
  for _ in 0..3 {
    taken = time_of(work)
    Console.print("{title}: {taken.ms()} ms, of {allowed.ms()} ms allowed")
    if taken <= allowed { return }
  }

  fail TooSlow {}
}

// A state with thousands of arrows mustn't make a chain slow. Each chain is timed against one of
// the same size whose numbers stay small, so that the speed of the machine doesn't matter.
import walks { Arrow, Chain, Fraction }

// This leaves room for longer numbers and for noise.
const most_times_slower = 15

data WrongAnswer {}
data TooSlow {}

fn main() {
  plain = time_of(() => check_hub(1))
  check_time("a hub with 10,000 different weights", time_of(() => check_hub(10_000)), plain)
}

fn time_of<E>(work: fn() fails E) -> Duration {
  began = Clock.monotonic()
  work()
  Clock.monotonic() - began
}

fn check_time(title: Str, taken: Duration, plain: Duration) {
  Console.print("{title}: {taken.ms()} ms, against {plain.ms()} ms")
  if taken > plain * most_times_slower { fail TooSlow {} }
}

// Each spoke splits its walkers between the two ends, and the next spoke splits them the other way.
fn check_hub(different_weights: Int) {
  var arrows = List<Arrow>()
  for spoke in 0..50_000 {
    (state, side, weight) = (spoke + 3, spoke % 2, 1 + spoke / 2 % different_weights)
    arrows += [Arrow(2, state), Arrow(state, side, weight), Arrow(state, 1 - side)]
  }

  if Chain(50_003, arrows).ending_chances(2) != [Fraction(1, 2), Fraction(1, 2)] {
    fail WrongAnswer {}
  }
}

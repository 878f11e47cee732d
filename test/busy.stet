// A state with thousands of arrows mustn't make a chain slow. Each chain is timed against a hub of
// the same size whose numbers stay small, so that the speed of the machine doesn't matter.
import random
import walks { Arrow, Chain, Fraction, Overflow }
import ./common/answers { check_answer }
import ./common/chains { hub }
import ./common/timing { check_time, time_of }

// This leaves room for longer numbers and for noise.
const most_times_slower = 20

fn main() {
  allowed = time_of(() => check_hub(1)) * most_times_slower
  for seed in 0..12 {
    chain = busy_chain(u64(seed))
    check_time("busy chain {seed}", time_of(() => solve(chain)), allowed)
  }

  check_time("a hub with 10,000 different weights", time_of(() => check_hub(10_000)), allowed)
}

fn check_hub(different_weights: Int) {
  is_right = hub(different_weights).ending_chances(2) == [Fraction(1, 2), Fraction(1, 2)]
  check_answer("a hub with weights up to {different_weights}", is_right)
}

// The start is one of a few states that have an arrow to every spoke. A spoke leads to some of the
// two ends, the busy states and the spokes beside it.
fn busy_chain(seed: u64) -> Chain {
  var rng = random.new(seed), arrows = List<Arrow>()
  (state_count, first_spoke) = (50_000, 3 + rng.below(3))
  ways = List.filled_by(1 + rng.below(3), _ => rng.below(first_spoke + 2))
  for spoke in first_spoke..state_count {
    for busy in 2..first_spoke { arrows.push(Arrow(busy, spoke, 1 + rng.below(1_000_000))) }
    onward = List.filled_by(first_spoke, state => state) + [spoke - 1, (spoke + 1) % state_count]
    for to in [0] + ways.map(way => onward[way]) {
      arrows.push(Arrow(spoke, to, 1 + rng.below(1_000_000)))
    }
  }

  Chain(state_count, arrows)
}

// Only the time is judged here. Most of these chains overflow, and finding that out mustn't be slow
// either. Under a larger limit, arithmetic on long numbers would take most of the time.
fn solve(chain: Chain) {
  _ = chain.expected_visits(2, max_bits: 8192) catch Overflow(_) {}
}

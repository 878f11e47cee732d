import random
import ./arrow { by_state }
import ./elimination { balancing_rates }
import ./tests/fraction_lists { wholes }

const seesaw: List<Arrow> = [Arrow(0, 0, 2), Arrow(0, 1, 1), Arrow(1, 0, 5)]

fn checked_visits(size: Size, arrows: [Arrow], rates: [Fraction]) -> List<Fraction>? {
  steady_if_right(size, arrows, [List.filled_by(size, state => state)], rates, 1000)?.fractions
}

fn relative_visits(size: Size, arrows: [Arrow], max_bits: Size) -> List<Fraction> {
  steady_state(
    arrows,
    by_state(size, arrows),
    [List.filled_by(size, state => state)],
    max_bits,
  ).fractions
}

test "a state that holds its walker gets more visits" {
  expect relative_visits(2, seesaw, 64) == wholes([15, 5])
  expect relative_visits(1, [Arrow(0, 0, 4)], 64) == wholes([4])
}

test "the steady state's check refuses rates that are wrong, zero or missing" {
  expect checked_visits(2, seesaw, wholes([10, 2])) == wholes([30, 10])
  expect checked_visits(2, seesaw, wholes([5, 2])) is none
  expect checked_visits(2, seesaw, wholes([0, 0])) is none
  expect checked_visits(2, seesaw, wholes([5])) is none
}

test "elimination balances a ring with random shortcuts" (seed: u64) {
  var rng = random.new(seed)
  size = 1 + rng.below(20)
  var arrows = List.filled_by(size, state => Arrow(state, (state + 1) % size, 1 + rng.below(9)))
  for _ in 0..rng.below(4 * size) {
    arrows.push(Arrow(rng.below(size), rng.below(size), 1 + rng.below(99)))
  }

  expect checked_visits(size, arrows, balancing_rates(size, arrows, 1000)) is not none
}

test "elimination balances a ring with a few very long rows" (seed: u64) {
  var rng = random.new(seed)
  size = 40 + rng.below(40)
  var arrows = List.filled_by(size, state => Arrow(state, (state + 1) % size, 1 + rng.below(9)))
  for _ in 0..=rng.below(3) {
    busy = rng.below(size)
    for _ in 0..2 * size { arrows.push(Arrow(busy, rng.below(size), 1 + rng.below(99))) }
    for _ in 0..rng.below(size) { arrows.push(Arrow(rng.below(size), busy, 1 + rng.below(9))) }
  }

  expect checked_visits(size, arrows, balancing_rates(size, arrows, 1000)) is not none
}

test "elimination stops when its numbers outgrow the limit" {
  // Each state has twice the visits of the one before.
  arrows =
    List.filled_by(99, at => Arrow(at, at + 1, 2)) + List.filled_by(99, at => Arrow(at + 1, at))
  expect relative_visits(100, arrows, 90) fails Overflow { max_bits: 90 }
  expect relative_visits(100, arrows, 110) succeeds
}

test "a steady state scales each group by itself, and visits a state with no arrow out" {
  arrows = [Arrow(4, 0, 1), Arrow(0, 4, 3), Arrow(1, 0), Arrow(1, 2), Arrow(3, 3, 7)]
  expect steady_state(arrows, by_state(5, arrows), [[0, 4], [2]], 64).fractions
    == wholes([1, 0, 1, 0, 1])
}

test "the steady state's check refuses a balance of only some of the chain's arrows" {
  expect checked_visits(3, seesaw + [Arrow(1, 2)], wholes([10, 2, 1])) is none
}

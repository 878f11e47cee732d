import random
import ./tests/fraction_lists { wholes }

test "one elimination serves for several rewards" {
  solver = Solver(3, [Arrow(0, 0, 5), Arrow(0, 1, 2), Arrow(1, 0, 1), Arrow(1, 2, 3)], 64)
  expect solver.values(wholes([0, 3, 0]), 64) == wholes([1, 1, 0])
  expect solver.values(wholes([7, 4, 0]), 64) == [Fraction(6), Fraction(5, 2), Fraction(0)]
  expect solver.values(wholes([7, 4, 0]), 2) fails Overflow { max_bits: 2 }
}

test "a solver's values meet their equations, even if a few rows are very long" (seed: u64) {
  var rng = random.new(seed)
  last = 1 + rng.below(60)
  var arrows = List.filled_by(last, state => Arrow(state, state + 1, 1 + rng.below(9)))
  for _ in 0..rng.below(last) {
    arrows.push(Arrow(rng.below(last), rng.below(last), 1 + rng.below(99)))
  }

  for _ in 0..rng.below(3) {
    busy = rng.below(last)
    for _ in 0..2 * last { arrows.push(Arrow(busy, rng.below(last), 1 + rng.below(99))) }
    for _ in 0..last { arrows.push(Arrow(rng.below(last), busy, 1 + rng.below(9))) }
  }

  rewards = List.filled_by(last, _ => Fraction(u64(rng.below(4)), 3)) + [Fraction(0)]
  values = Solver(last + 1, arrows, 2000).values(rewards, 2000)
  var here = List.filled(last + 1, Fraction(0)), ahead = copy rewards
  for arrow in arrows {
    weight = Fraction(u64(arrow.weight))
    here[arrow.from] = here[arrow.from].add(values[arrow.from].mul(weight))
    ahead[arrow.from] = ahead[arrow.from].add(values[arrow.to].mul(weight))
  }

  expect here == ahead
}

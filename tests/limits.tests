// A limit has to hold each fraction, and never all of them over one denominator. So what a chain
// needs mustn't grow with the number of different weights in it.
import random
import walks { Arrow, Chain, NoSuchState, Overflow }

const count_bits = 20

fn random_count(edit rng: random.Rng) -> Int { 1 + rng.below((1 << count_bits) - 1) }

test "multiplying each state's weights by its own factor costs the bits of just one" (seed: u64) {
  var rng = random.new(seed)
  size = 1 + rng.below(16)
  arrows = List.filled_by(
    rng.below(3 * size),
    _ => Arrow(rng.below(size), rng.below(size), 1 + rng.below(9)),
  )
  factors = List.filled_by(size, _ => random_count(edit rng))
  scaled = arrows.map(arrow => Arrow(arrow.from, arrow.to, arrow.weight * factors[arrow.from]))
  (plain, heavy) = (Chain(size, arrows), Chain(size, scaled))
  (start, target) = (rng.below(size), rng.below(size))
  expect_same_answer(plain, heavy, (chain, bits) => "{chain.ending_chances(start, bits)}")
  expect_same_answer(plain, heavy, (chain, bits) => "{chain.expected_visits(start, bits)}")
  expect_same_answer(plain, heavy, (chain, bits) => "{chain.long_run_shares(start, bits)}")
  expect_same_answer(plain, heavy, (chain, bits) => "{chain.expected_steps(start, [target], bits)}")
}

fn expect_same_answer(
  plain: Chain,
  heavy: Chain,
  answer: fn(Chain, Size) -> Text fails NoSuchState | Overflow,
) {
  var least = 0
  loop {
    least += 1
    expected = answer(plain, least) catch Overflow(_) { continue }
    expect answer(heavy, least + count_bits) == expected
    return
  }
}

test "a branching funnel needs bits for its depth, and none for its width" (seed: u64) {
  var rng = random.new(seed), arrows = List<Arrow>(), ends: List<Int> = [0]
  depth = 1 + rng.below(3)
  for _ in 0..depth {
    for from in replace(edit ends, []) {
      for _ in 0..=rng.below(7) {
        ends.push(arrows.size + 1)
        arrows.push(Arrow(from, arrows.size + 1, random_count(edit rng)))
      }
    }
  }

  // Each level divides by one total of at most seven counts.
  max_bits = depth * (count_bits + 3)
  funnel = Chain(arrows.size + 1, arrows)
  expect funnel.ending_chances(0, max_bits) succeeds
  expect funnel.expected_visits(0, max_bits) succeeds
  expect funnel.long_run_shares(0, max_bits) succeeds
  expect "{funnel.expected_steps(0, ends, max_bits)}" == "{depth}"
}

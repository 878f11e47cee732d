// A limit has to hold each fraction, and never all of them over one denominator. So what a chain
// needs mustn't grow with the number of different weights in it.
import random
import walks { Arrow, AvoidedGoal, Chain, NoSuchState, Overflow }
import ../test/common/chains { gambler }

const count_bits = 20

fn random_count(edit rng: random.Rng) -> Int { 1 + rng.below((1 << count_bits) - 1) }

test "multiplying each state's weights by its own factor costs the bits of just one" (seed: u64) {
  var rng = random.new(seed)
  size = 1 + rng.below(16)
  arrows = List.filled_by(
    rng.below(3 * size),
    _ => Arrow(rng.below(size), rng.below(size), 1 + rng.below(9)),
  )
  factors = List.filled_by(size, _ => random_count(edit rng))
  scaled = arrows.map(arrow => Arrow(arrow.from, arrow.to, arrow.weight * factors[arrow.from]))
  (plain, heavy) = (Chain(size, arrows), Chain(size, scaled))
  (start, target) = (rng.below(size), rng.below(size))
  expect_same_answer(plain, heavy, (chain, bits) => "{chain.ending_chances(start, bits)}")
  expect_same_answer(plain, heavy, (chain, bits) => "{chain.expected_visits(start, bits)}")
  expect_same_answer(plain, heavy, (chain, bits) => "{chain.long_run_shares(start, bits)}")
  expect_same_answer(plain, heavy, (chain, bits) => "{chain.expected_steps(start, [target], bits)}")
  expect_same_answer(plain, heavy, (chain, bits) => "{chain.arrivals([target], [], bits).by_state}")
}

fn expect_same_answer(
  plain: Chain,
  heavy: Chain,
  answer: fn(Chain, Size) -> Text fails AvoidedGoal | NoSuchState | Overflow,
) {
  var least = 0
  loop {
    least += 1
    expected = answer(plain, least) catch Overflow(_) { continue }
    expect answer(heavy, least + count_bits) == expected
    return
  }
}

test "a branching funnel needs bits for its depth, and none for its width" (seed: u64) {
  var rng = random.new(seed), arrows = List<Arrow>(), ends: List<Int> = [0]
  depth = 1 + rng.below(3)
  for _ in 0..depth {
    for from in replace(edit ends, []) {
      for _ in 0..=rng.below(7) {
        ends.push(arrows.size + 1)
        arrows.push(Arrow(from, arrows.size + 1, random_count(edit rng)))
      }
    }
  }

  // Each level divides by one total of at most seven counts.
  max_bits = depth * (count_bits + 3)
  funnel = Chain(arrows.size + 1, arrows)
  expect funnel.ending_chances(0, max_bits) succeeds
  expect funnel.expected_visits(0, max_bits) succeeds
  expect funnel.long_run_shares(0, max_bits) succeeds
  expect "{funnel.expected_steps(0, ends, max_bits)}" == "{depth}"
  expect "{funnel.arrivals(ends, [], max_bits).by_state[0]}" == "(1, {depth})"
}

test "arrows out of a goal, or of a state that can't arrive, need no bits" (seed: u64) {
  var rng = random.new(seed)
  var arrows = gambler().arrows

  // The goal 3 and the avoided state 4 lead anywhere, but 0 and the rest only lead to each other
  // and to 4.
  lost = [0] + List.filled_by(20, at => 4 + at)
  for from in lost + [3] {
    for _ in 0..5 {
      to = if from is 3 | 4 { rng.below(24) } else { lost[rng.below(lost.size)] }
      arrows.push(Arrow(from, to, 1 + rng.below(Int.max_value())))
    }
  }

  found = Chain(24, arrows).arrivals([3], avoid: [4], max_bits: 7).by_state
  expect "{found[1..4]}" == "[(4/7, 18/7), (6/7, 11/7), (1, 0)]"
  expect lost.all(state => "{found[state]}" == "(0, absent)")
}

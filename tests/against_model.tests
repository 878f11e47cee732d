// Compares the package with the model, on every tiny chain and on many random ones.
import big { Integer }
import random
import walks {
  Arrow, AvoidedGoal, Chain, Fraction, NegativeStartWeight, NoPositiveWeight, NoSuchState, Overflow,
  Percentage, Start, default_max_bits,
}
import ./model { Model, in_percent }
import ./ratio { Ratio }

fn expect_agreement(size: Size, arrows: [Arrow], target_lists: [List<Int>]) {
  chain = Chain(size, arrows)
  model = Model(size, arrows)
  groups = model.closed_groups()
  expect chain.closed_groups == groups
  endings = groups.map(group => model.arrival_chances(group.states))
  visits = model.states().map(state => model.visits_to(state))
  shares = model.states().map(state => model.shares_of(state))
  for start in 0..size {
    decimals = (start + arrows.count(arrow => arrow.weight > 0)) * 7 % 31
    expect chain.expected_visits(start).map(count => "{count}")
      == visits.map(counts => text_of(counts[start]))
    expect "{chain.long_run_shares(start)}" == "{shares.map(each => each[start])}"
    expect "{chain.ending_chances(start)}" == "{endings.map(chances => chances[start])}"
    expect_same_percentages(
      chain.ending_percentages(start, decimals),
      endings.map(chances => chances[start]),
      decimals,
    )
    expect_same_percentages(
      chain.long_run_percentages(start, decimals),
      shares.map(each => each[start]),
      decimals,
    )
    expect chain.group_of(start) == groups.find_where(group => group.states.has(start))
  }

  for targets in target_lists {
    for start, steps in model.steps_to(targets) {
      expect "{chain.expected_steps(start, targets)}" == text_of(steps)
    }

    for others in target_lists {
      expect_same_arrivals(chain, model, targets, others.filter(state => not targets.has(state)))
    }

    expect_arrivals_match_expected_steps(chain, targets)
  }
}

fn expect_same_percentages(figures: [Percentage], exact: [Ratio], decimals: Int) {
  expect "{figures.map(figure => figure.value())}" == "{in_percent(exact, decimals)}"
}

fn expect_same_arrivals(chain: Chain, model: Model, goals: [Int], avoid: [Int]) {
  expect chain.arrivals(goals, avoid).by_state.map(arrival => "{arrival}")
    == model.arrivals(goals, avoid).map(((chance, mean)) => arrival_text(chance, mean))
}

fn expect_arrivals_match_expected_steps(chain: Chain, goals: [Int]) {
  for start, arrival in chain.arrivals(goals).by_state {
    match chain.expected_steps(start, goals) {
      :finite(steps) => expect arrival.chance == Fraction(1) and arrival.mean_steps == steps
      :infinite => expect arrival.chance.compare(Fraction(1)) < 0
    }
  }
}

fn arrival_text(chance: Ratio, mean: Ratio?) -> Text {
  if mean is some(steps) { "({chance}, {steps})" } else { "({chance}, absent)" }
}

fn text_of(count: Ratio?) -> Text {
  if count is some(ratio) { "{ratio}" } else { "infinite" }
}

test "every way to draw arrows among three states agrees with the model" {
  target_lists =
    List.filled_by(1 << 3, chosen => [0, 1, 2].filter(state => (chosen >> state) & 1 == 1))
  for drawn in 0..1 << 9 {
    expect_agreement(
      3,
      List.filled_by(9, at => Arrow(at / 3, at % 3, ((drawn >> at) & 1) * (at + 1))),
      target_lists,
    )
  }
}

test "every way to draw arrows among four states has the model's groups and periods" {
  set_time_limit(120s)
  for drawn in 0..1 << 16 {
    arrows = List.filled_by(16, at => Arrow(at / 4, at % 4, (drawn >> at) & 1))
    expect Chain(4, arrows).closed_groups == Model(4, arrows).closed_groups()
  }
}

test "a random chain agrees with the model" (seed: u64) {
  var rng = random.new(seed)
  size = 1 + rng.below(8)
  target_lists = List.filled_by(3, more => List.filled_by(more + 1, _ => rng.below(size)))
  expect_agreement(size, random_arrows(edit rng, size), target_lists)
}

test "a mix is like a new state with an arrow to each start, but for that first step" (seed: u64) {
  var rng = random.new(seed)
  size = 1 + rng.below(8)
  arrows = random_arrows(edit rng, size)
  (goals, avoid) = random_stops(edit rng, size)
  starts = random_mix(edit rng, size)
  entries = starts.map(start => Arrow(size, start.state, start.weight))
  (chance, mean) = Model(size + 1, arrows + entries).arrivals(goals, avoid)[size]
  expect "{Chain(size, arrows).arrivals(goals, avoid).of_mix(starts)}"
    == arrival_text(chance, mean.map(steps => steps.sub(Ratio(1))))
}

test "a tight limit gives overflow or the very same answer" (seed: u64) {
  var rng = random.new(seed)
  size = 1 + rng.below(16)
  chain = Chain(size, random_arrows(edit rng, size))
  (start, target) = (rng.below(size), rng.below(size))
  (goals, avoid) = random_stops(edit rng, size)
  (arrivals, starts) = (chain.arrivals(goals, avoid), random_mix(edit rng, size))
  for limit in [0, 1, 4, 8, 16, 32, 64, 128] {
    expect_never_rounded(limit, bits => "{chain.ending_chances(start, bits)}")
    expect_never_rounded(limit, bits => "{chain.expected_visits(start, bits)}")
    expect_never_rounded(limit, bits => "{chain.long_run_shares(start, bits)}")
    expect_never_rounded(limit, bits => "{chain.expected_steps(start, [target], bits)}")
    expect_never_rounded(limit, bits => "{chain.arrivals(goals, avoid, bits).by_state}")
    expect_never_rounded(limit, bits => "{arrivals.of_mix(starts, bits)}")
  }
}

test "percentages overflow just when the exact answer does, and no limit changes them" (seed: u64) {
  var rng = random.new(seed)
  size = 1 + rng.below(16)
  chain = Chain(size, random_arrows(edit rng, size))
  (start, decimals) = (rng.below(size), rng.below(31))
  endings = chain.ending_percentages(start, decimals)
  shares = chain.long_run_percentages(start, decimals)
  for limit in [0, 1, 2, 3, 4, 6, 8, 12, 16, 32, 64, 128] {
    if chain.ending_chances(start, limit) succeeds {
      expect chain.ending_percentages(start, decimals, limit) == endings
    } else {
      expect chain.ending_percentages(start, decimals, limit) fails Overflow { max_bits: limit }
    }

    if chain.long_run_shares(start, limit) succeeds {
      expect chain.long_run_percentages(start, decimals, limit) == shares
    } else {
      expect chain.long_run_percentages(start, decimals, limit) fails Overflow { max_bits: limit }
    }
  }
}

// By the matrix-tree theorem, a number that elimination keeps is a sum over forests, or at worst a
// product of two. No such sum is larger than the product of the states' total weights.
fn ample_bits(model: Model) -> Size { 2 * model.weights.sum(row => bits_of(row.sum())) }

fn bits_of(number: i128) -> Size { Integer.from_i128(number).magnitude.bit_length() }

fn expect_no_overflow(size: Size, arrows: [Arrow], start: Int, targets: [Int]) {
  chain = Chain(size, arrows)
  max_bits = ample_bits(Model(size, arrows))
  expect chain.ending_chances(start, max_bits) succeeds
  expect chain.expected_visits(start, max_bits) succeeds
  expect chain.long_run_shares(start, max_bits) succeeds
  expect chain.expected_steps(start, targets, max_bits) succeeds
  expect_arrivals_to_fit(size, arrows, targets, [])
  if not targets.has(start) { expect_arrivals_to_fit(size, arrows, targets, [start]) }
}

// A mean's numerator adds up one such product for each state, and a mix's for each unit of weight.
// Only the states that a walk may leave on its way to a goal count.
fn expect_arrivals_to_fit(size: Size, arrows: [Arrow], goals: [Int], avoid: [Int]) {
  (chain, model) = (Chain(size, arrows), Model(size, arrows))
  known = chain.arrivals(goals, avoid).by_state
  on_the_way = model.states().filter(at => known[at].mean_steps is not none and not goals.has(at))
  max_bits = 2 * on_the_way.sum(state => bits_of(model.weights[state].sum())) + bits_of(size)
  starts = model.states().map(state => Start(state, 1 + state * state))
  mix_bits = max_bits + bits_of(starts.sum(start => start.weight))
  expect chain.arrivals(goals, avoid, max_bits).of_mix(starts, mix_bits) succeeds
}

test "the documented limits are enough for a random chain" (seed: u64) {
  var rng = random.new(seed)
  size = 1 + rng.below(24)
  expect_no_overflow(size, random_arrows(edit rng, size), rng.below(size), [rng.below(size)])
}

test "the documented limits are enough if all states are linked by huge weights" (seed: u64) {
  var rng = random.new(seed)
  size = 3 + rng.below(6)
  ends = rng.below(3)
  arrows = List.filled_by(size * size, at => Arrow(at / size, at % size, rng.below(1 << 62)))
  expect_no_overflow(size, arrows.filter(arrow => arrow.from >= ends), size - 1, [0, 1])
}

test "the documented limits are enough if a few states have arrows to most others" (seed: u64) {
  set_time_limit(120s)
  var rng = random.new(seed)
  size = 40 + rng.below(30)
  var arrows = random_arrows(edit rng, size)
  for busy in 0..=rng.below(3) {
    for _ in 0..2 * size { arrows.push(Arrow(busy, rng.below(size), 1 + rng.below(9))) }
  }

  expect_no_overflow(size, arrows, 0, [rng.below(size)])
}

test "the documented limits are enough for every way to draw arrows among three states" {
  for drawn in 0..1 << 9 {
    arrows = List.filled_by(9, at => Arrow(at / 3, at % 3, (drawn >> at) & 1))
    for start in 0..3 { expect_no_overflow(3, arrows, start, [2]) }
  }
}

test "arrivals can need more than twice the bits of the states' total weights" {
  // A walk nearly always goes straight on, and each state's total weight just fits in 62 bits.
  // With a prime weight, next to nothing cancels.
  prime = (1 << 62) - 57
  var arrows = List<Arrow>()
  for state in 1..=100 {
    arrows += [Arrow(state, state + 1, prime), Arrow(state, 1), Arrow(state, 0)]
  }

  max_bits = ample_bits(Model(102, arrows))
  expect Chain(102, arrows).arrivals([101], [], max_bits) fails Overflow { .. }
  expect_arrivals_to_fit(102, arrows, [101], [])
}

fn expect_never_rounded(
  limit: Size,
  answer: fn(
    Size,
  ) -> Text fails AvoidedGoal | NegativeStartWeight | NoPositiveWeight | NoSuchState | Overflow,
) {
  limited = answer(limit) catch Overflow(overflow) {
    expect overflow.max_bits == limit
    return
  }

  expect limited == answer(default_max_bits)
}

fn random_arrows(edit rng: random.Rng, size: Size) -> List<Arrow> {
  var arrows = List<Arrow>()

  // Few arrows give several groups and long periods, and many give tangles.
  most_arrows = 1 + rng.below(4)
  for from in 0..size {
    for _ in 0..=rng.below(most_arrows) {
      weight = random_weight(edit rng)
      arrows.push(Arrow(from, rng.below(size), weight))
    }
  }

  rng.shuffle(edit arrows)
  arrows
}

fn random_weight(edit rng: random.Rng) -> Int {
  match rng.below(12) {
    0 => 0
    1 => Int.max_value() - rng.below(3)
    else => 1 + rng.below(9)
  }
}

// Returns some goals, and some other states to avoid.
fn random_stops(edit rng: random.Rng, size: Size) -> (List<Int>, List<Int>) {
  goals = List.filled_by(1 + rng.below(2), _ => rng.below(size))
  others = List.filled_by(rng.below(3), _ => rng.below(size))
  (goals, others.filter(state => not goals.has(state)))
}

fn random_mix(edit rng: random.Rng, size: Size) -> List<Start> {
  starts = List.filled_by(rng.below(2 * size), _ => Start(rng.below(size), random_weight(edit rng)))
  starts + [Start(rng.below(size))]
}

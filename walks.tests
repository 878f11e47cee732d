import ./test/common/chains { gambler }

test "a chain refuses a bad arrow" {
  expect Chain(2, [Arrow(0, 2)]) fails NoSuchState { state: 2 }
  expect Chain(2, [Arrow(-1, 0, 0)]) fails NoSuchState { state: -1 }
  expect Chain(2, [Arrow(0, 1, -3)]) fails NegativeWeight { arrow: Arrow(0, 1, -3) }
  expect Chain(max_chain_size, [Arrow(0, 1)]) fails ChainTooLarge {}
}

test "a chain keeps its repeated arrows as they were given, and drops those with no weight" {
  chain = Chain(3, [Arrow(0, 1, 2), Arrow(0, 2, 0), Arrow(0, 1, 2), Arrow(1, 0, 5)])
  expect chain.arrows == [Arrow(0, 1, 2), Arrow(0, 1, 2), Arrow(1, 0, 5)]
  expect chain.closed_groups
    == [ClosedGroup { states: [0, 1], period: 2 }, ClosedGroup { states: [2], period: 1 }]
  expect "{chain.long_run_shares(0)}" == "[1/2, 1/2, 0]"
}

test "a chain refuses a negative weight, even if a repeat outweighs it" {
  expect Chain(3, [Arrow(0, 1, 5), Arrow(0, 1, -2)]) fails NegativeWeight { arrow: Arrow(0, 1, -2) }
}

test "a failure says what was wrong" {
  expect "{NoSuchState { state: 7 }}" == "the chain has no state 7"
  expect "{NegativeWeight { arrow: Arrow(0, 1, -3) }}"
    == "the arrow from 0 to 1 has the negative weight -3"
  expect "{ChainTooLarge {}}" == "a chain can have at most 1073741824 states and arrows in all"
}

test "a chain with no states has no groups" {
  chain = Chain(0, [])
  expect chain.closed_groups.is_empty()
  expect chain.group_of(0) fails NoSuchState { state: 0 }
}

test "a state with no weight on its arrows is a closed group" {
  chain = Chain(3, [Arrow(0, 1), Arrow(0, 2), Arrow(2, 0, 0)])
  expect chain.closed_groups
    == [ClosedGroup { states: [1], period: 1 }, ClosedGroup { states: [2], period: 1 }]
  expect chain.group_of(0) is none and chain.group_of(2) == 1
}

test "round trips of 6 and 9 steps give a period of 3" {
  ring = List.filled_by(9, state => Arrow(state, (state + 1) % 9))
  expect Chain(9, ring).closed_groups[0].period == 9
  expect Chain(9, ring + [Arrow(5, 0)]).closed_groups[0].period == 3
}

test "a gambler's chance of ruin is the textbook's" {
  expect gambler(10, 1, 1).ending_chances(3) == [Fraction(7, 10), Fraction(3, 10)]
  expect gambler(10, 1, 2).ending_chances(3) == [Fraction(1016, 1023), Fraction(7, 1023)]
  expect gambler(10, 1, 2).ending_chances(10) == [Fraction(0), Fraction(1)]
  expect gambler(10, 1, 2).ending_chances(11) fails NoSuchState { state: 11 }
}

test "a chance that's too small for the limit overflows, and is exact under a larger one" {
  chain = gambler(100, 1, 2)
  expect chain.ending_chances(1, max_bits: 99) fails Overflow { max_bits: 99 }
  expect "{chain.ending_chances(1, max_bits: 110)[1]}" == "1/1267650600228229401496703205375"
}

test "a sure ending can't overflow" {
  chain = Chain(101, gambler(100, 1, 2).arrows + [Arrow(0, 1)])
  expect chain.ending_chances(1, max_bits: 1) == [Fraction(1)]
}

test "visits count the start, and are infinite only in groups that can be reached" {
  chain = Chain(6, gambler(4, 1, 1).arrows)
  expect "{chain.expected_visits(1)}" == "[infinite, 3/2, 1, 1/2, infinite, 0]"
  expect "{chain.expected_visits(4)}" == "[0, 0, 0, 0, infinite, 0]"
  expect chain.expected_visits(6) fails NoSuchState { state: 6 }
  expect gambler(100, 1, 2).expected_visits(1, max_bits: 64) fails Overflow { max_bits: 64 }
}

test "a group's shares are weighted by the chance of ending there, even if it's periodic" {
  chain = Chain(4, [Arrow(0, 1, 2), Arrow(0, 3, 1), Arrow(1, 2, 5), Arrow(2, 1, 7)])
  expect "{chain.long_run_shares(0)}" == "[0, 1/3, 1/3, 1/3]"
  expect "{chain.long_run_shares(2)}" == "[0, 1/2, 1/2, 0]"
  expect chain.long_run_shares(-1) fails NoSuchState { state: -1 }
}

test "the weights out of a state may add up to more than an Int holds" {
  most = Int.max_value()
  chain = Chain(2, List.filled(3, Arrow(0, 0, most)) + [Arrow(0, 1), Arrow(1, 0)])
  expect "{chain.long_run_shares(0)[1]}" == "1/27670116110564327423"
  expect chain.long_run_shares(0, max_bits: 64) fails Overflow { max_bits: 64 }
}

test "the repeats of one arrow or one start may add up to more than an Int holds" {
  most = Int.max_value()
  chain = Chain(3, List.filled(3, Arrow(0, 1, most)) + [Arrow(0, 2, most)])
  expect chain.ending_chances(0) == [Fraction(3, 4), Fraction(1, 4)]
  expect "{chain.arrivals([1]).of_mix([1, 1, 2].map(state => Start(state, most)))}" == "(2/3, 0)"
}

test "a state that keeps its walker has the whole share under any limit, however heavy its arrow" {
  expect Chain(1, [Arrow(0, 0, Int.max_value())]).long_run_shares(0, max_bits: 1) == [Fraction(1)]
}

test "a fair game lasts for the product of the two distances" {
  expect gambler(10, 1, 1).expected_steps(3, [0, 10]) == :finite(Fraction(21))
  expect gambler(10, 1, 1).expected_steps(3, [3]) == :finite(Fraction(0))
  expect gambler(10, 1, 1).expected_steps(3, [0, 11]) fails NoSuchState { state: 11 }
  expect gambler(10, 1, 1).expected_steps(11, [0]) fails NoSuchState { state: 11 }
}

test "the slightest chance of never arriving makes the time infinite" {
  chain = Chain(3, [Arrow(0, 1, Int.max_value()), Arrow(0, 2, 1)])
  expect chain.expected_steps(0, [1], max_bits: 1) == :infinite
  expect chain.expected_steps(0, []) == :infinite
}

test "a trap doesn't count if it's beyond the target, or behind an arrow with no weight" {
  chain = Chain(3, [Arrow(0, 0), Arrow(0, 1), Arrow(0, 2, 0), Arrow(1, 2)])
  expect chain.expected_steps(0, [1]) == :finite(Fraction(2))
}

test "a time that's huge but finite overflows, and is never called infinite" {
  // It takes 100 heads in a row to arrive.
  chain = Chain(
    101,
    List.filled_by(100, run => Arrow(run, run + 1)) + List.filled_by(100, run => Arrow(run, 0)),
  )
  expect chain.expected_steps(0, [100], max_bits: 100) fails Overflow { max_bits: 100 }
  expect "{chain.expected_steps(0, [100])}" == "2535301200456458802993406410750"
}

test "a state that doesn't exist is reported as that, however tight the limit" {
  chain = Chain(2, [Arrow(0, 1)])
  state = each(-1, 2, Int.min_value(), Int.max_value())
  max_bits = each(0, 1)
  missing = NoSuchState { state }
  expect chain.ending_chances(state, max_bits) fails NoSuchState(e) and e == missing
  expect chain.expected_visits(state, max_bits) fails NoSuchState(e) and e == missing
  expect chain.long_run_shares(state, max_bits) fails NoSuchState(e) and e == missing
  expect chain.expected_steps(state, [1], max_bits) fails NoSuchState(e) and e == missing
  expect chain.expected_steps(0, [0, state], max_bits) fails NoSuchState(e) and e == missing
}

test "a path with no choices doesn't overflow, whatever its weights" {
  chain = Chain(2001, List.filled_by(2000, state => Arrow(state, state + 1, 1_000_000 + state)))
  expect chain.expected_steps(0, [2000]) == :finite(Fraction(2000))
}

test "a funnel with many segments doesn't overflow, when each of its chances is small" {
  // Each segment has its own number of customers, of whom one buys.
  var arrows = List<Arrow>()
  for segment in 1..=2000 {
    arrows += [
      Arrow(0, segment),
      Arrow(segment, 2000 + segment),
      Arrow(segment, 4000 + segment, 1_000_000 + segment),
    ]
  }

  expect Chain(6001, arrows).ending_chances(0)[0] == Fraction(1, 2000 * 1_000_002)
}

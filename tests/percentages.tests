// The ending chances and the long-run shares as percentages, on chains whose answers are known.
import walks {
  Arrow, Chain, DecimalsOutOfRange, Fraction, NoSuchState, Overflow, Percentage, default_max_bits,
}
import ../test/common/chains { gambler, site }

fn values(figures: [Percentage]) -> List<Fraction> { figures.map(figure => figure.value()) }

test "a gambler's ending chances have one decimal, unless she asks for another number" {
  expect "{gambler().ending_percentages(1)}" == "[42.9%, 57.1%]"
  expect values(gambler().ending_percentages(1)) == [Fraction(429, 1000), Fraction(571, 1000)]
  expect "{gambler().ending_percentages(1, decimals: 0)}" == "[43%, 57%]"
  expect "{gambler().ending_percentages(1, decimals: 30)}"
    == "[42.857142857142857142857142857143%, 57.142857142857142857142857142857%]"
}

test "what's impossible shows as 0.0%, and what's sure as 100.0%" {
  expect "{gambler().long_run_percentages(1)}" == "[42.9%, 0.0%, 0.0%, 57.1%]"
  expect "{gambler().ending_percentages(3, decimals: 1)}" == "[0.0%, 100.0%]"
  expect values(gambler().ending_percentages(3, decimals: 1)) == [Fraction(0), Fraction(1)]
}

test "a repair cycle's shares have the known percentages" {
  machine = Chain(4, [
    Arrow(0, 2, 1),
    Arrow(1, 2, 1),
    Arrow(1, 3, 3),
    Arrow(2, 0, 9),
    Arrow(2, 1, 1),
    Arrow(3, 0, 1),
  ])
  expect "{machine.long_run_percentages(0, decimals: 2)}" == "[45.35%, 4.65%, 46.51%, 3.49%]"
}

test "an answer that fits in the decimals is shown as it is" {
  figures = Chain(3, [Arrow(0, 1, 1), Arrow(0, 2, 199)]).ending_percentages(0, decimals: 3)
  expect "{figures}" == "[0.500%, 99.500%]"
  expect values(figures) == [Fraction(1, 200), Fraction(199, 200)]
}

test "three equal chances or shares add up to 100%" {
  fork = Chain(4, [Arrow(0, 1), Arrow(0, 2), Arrow(0, 3)])
  expect "{fork.ending_percentages(0)}" == "[33.4%, 33.3%, 33.3%]"
  expect "{fork.long_run_percentages(0)}" == "[0.0%, 33.4%, 33.3%, 33.3%]"
}

test "of a periodic group's equal shares, the last is the one that's rounded down" {
  chain = Chain(5, [Arrow(0, 1), Arrow(0, 4), Arrow(1, 2), Arrow(2, 3), Arrow(3, 1)])
  expect chain.closed_groups[0].period == 3
  expect "{chain.long_run_shares(0)}" == "[0, 1/6, 1/6, 1/6, 1/2]"
  expect "{chain.long_run_percentages(0, decimals: 0)}" == "[0%, 17%, 17%, 16%, 50%]"
  expect "{chain.long_run_percentages(0, decimals: 1)}" == "[0.0%, 16.7%, 16.7%, 16.6%, 50.0%]"
}

test "a chance that shows as 100.0% needn't be sure" {
  chain = Chain(3, [Arrow(0, 1, Int.max_value()), Arrow(0, 2, 1)])
  expect "{chain.ending_percentages(0)}" == "[100.0%, 0.0%]"
  expect chain.expected_steps(0, [1]) == :infinite
  expect "{chain.ending_percentages(0, decimals: 30)}"
    == "[99.999999999999999989157978275145%, 0.000000000000000010842021724855%]"
  arrival = chain.arrivals([1]).by_state[0]
  expect arrival.chance == Fraction((1 << 63) - 1, 1 << 63) and arrival.mean_steps == Fraction(1)
}

test "bad decimals or a bad start are refused, however tight the limit" {
  max_bits = each(0, default_max_bits)
  decimals = each(-1, 31, Int.min_value(), Int.max_value())
  refusal = DecimalsOutOfRange { decimals }
  chain = gambler()
  expect chain.ending_percentages(1, decimals, max_bits) fails DecimalsOutOfRange(e)
    and e == refusal
  expect chain.long_run_percentages(1, decimals, max_bits) fails DecimalsOutOfRange(e)
    and e == refusal
  expect chain.ending_percentages(4, max_bits: max_bits) fails NoSuchState { state: 4 }
  expect chain.long_run_percentages(4, max_bits: max_bits) fails NoSuchState { state: 4 }
  expect "{DecimalsOutOfRange { decimals: 31 }}"
    == "a percentage can have 0 to 30 decimals, and not 31"
}

test "the limit for percentages covers the exact answer, and not the figures" {
  decimals = each(0, 30)
  expect gambler().ending_percentages(1, decimals, max_bits: 2) fails Overflow { max_bits: 2 }
  expect gambler().long_run_percentages(1, decimals, max_bits: 2) fails Overflow { max_bits: 2 }
  expect gambler().ending_percentages(1, decimals, max_bits: 3)
    == gambler().ending_percentages(1, decimals)
  expect gambler().long_run_percentages(1, decimals, max_bits: 3)
    == gambler().long_run_percentages(1, decimals)
}

test "a site's ending chances are short enough for a report" {
  expect "{site().ending_percentages(0, decimals: 4)}" == "[2.6265%, 97.3735%]"
}

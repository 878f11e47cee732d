fn sevenths(numbers: [u64]) -> List<Fraction> { numbers.map(number => Fraction(number, 7)) }

fn forty_ninths(numbers: [u64]) -> List<Fraction> { numbers.map(number => Fraction(number, 49)) }

const gambler: List<Arrow> = [Arrow(1, 2, 2), Arrow(1, 0, 1), Arrow(2, 3, 2), Arrow(2, 1, 1)]

fn is_accepted(chances: [u64], steps: [u64]) -> Bool {
  can_arrive = [false, true, true, true]
  outcomes_if_right(gambler, [3], can_arrive, sevenths(chances), forty_ninths(steps), 64)
    is not none
}

test "the check accepts the right outcomes" {
  found = average_outcomes(4, gambler, [3], 64)
  expect found.chances == sevenths([0, 4, 6, 7]) and found.steps == forty_ninths([0, 72, 66, 0])
  expect is_accepted([0, 4, 6, 7], [0, 72, 66, 0])
}

test "the check refuses outcomes that are wrong or short" {
  expect not is_accepted([0, 5, 6, 7], [0, 72, 66, 0])
  expect not is_accepted([0, 4, 6, 7], [0, 72, 67, 0])
  expect not is_accepted([0, 4, 6], [0, 72, 66, 0])
  expect not is_accepted([0, 4, 6, 7], [0, 72, 66])
}

test "the check refuses outcomes that are only wrong where walks stop" {
  expect not is_accepted([0, 0, 0, 0], [0, 0, 0, 0])
  expect not is_accepted([7, 7, 7, 7], [0, 105, 84, 0])
  expect not is_accepted([0, 4, 6, 7], [0, 76, 72, 7])
  expect not is_accepted([0, 4, 6, 7], [7, 75, 67, 0])
}

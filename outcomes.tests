import ./test/common/chains { gambler }
import ./tests/fraction_lists { all_over }

fn is_accepted(chances: [u64], steps: [u64]) -> Bool {
  can_arrive = [false, true, true, true]
  outcomes_if_right(
    gambler().arrows,
    [3],
    can_arrive,
    all_over(7, chances),
    all_over(49, steps),
    64,
  ) is not none
}

test "the check accepts the right outcomes" {
  found = average_outcomes(4, gambler().arrows, [3], 64)
  expect found.chances == all_over(7, [0, 4, 6, 7]) and found.steps == all_over(49, [0, 72, 66, 0])
  expect is_accepted([0, 4, 6, 7], [0, 72, 66, 0])
}

test "the check refuses outcomes that are wrong or short" {
  expect not is_accepted([0, 5, 6, 7], [0, 72, 66, 0])
  expect not is_accepted([0, 4, 6, 7], [0, 72, 67, 0])
  expect not is_accepted([0, 4, 6], [0, 72, 66, 0])
  expect not is_accepted([0, 4, 6, 7], [0, 72, 66])
}

test "the check refuses outcomes that are only wrong where walks stop" {
  expect not is_accepted([0, 0, 0, 0], [0, 0, 0, 0])
  expect not is_accepted([7, 7, 7, 7], [0, 105, 84, 0])
  expect not is_accepted([0, 4, 6, 7], [0, 76, 72, 7])
  expect not is_accepted([0, 4, 6, 7], [7, 75, 67, 0])
}

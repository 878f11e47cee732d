import ./tests/fraction_lists { all_over }

// From 0, a walk stops in 2 or tries again by way of 1. It never gets to the loop at 3.
const retry: List<Arrow> = [Arrow(0, 1, 1), Arrow(0, 2, 3), Arrow(1, 0, 1), Arrow(3, 3, 1)]

fn checked_visits(arrows: [Arrow], start: Int, walks: u64, rates: [u64]) -> List<Fraction>? {
  is_reached = reached_from(4, arrows, [start])
  tally_if_right(arrows, start, is_reached, all_over(walks, rates), 64)?.fractions
}

test "the check accepts the right tally" {
  expect tally_walks(4, retry, 0, 64).fractions == all_over(3, [4, 1, 3, 0])
  expect checked_visits(retry, 0, 6, [2, 2, 0, 0]) == all_over(6, [8, 2, 6, 0])
}

test "the check refuses the tally of another question" {
  expect checked_visits(retry, 1, 3, [1, 1, 0, 0]) is none
  expect checked_visits(retry + [Arrow(0, 2)], 0, 3, [1, 1, 0, 0]) is none
}

test "the check refuses a tally that's wrong, empty or short, or that visits what it can't reach" {
  expect checked_visits(retry, 0, 4, [1, 1, 0, 0]) is none
  expect checked_visits(retry, 0, 3, [1, 2, 0, 0]) is none
  expect checked_visits(retry, 0, 3, [0, 0, 0, 0]) is none
  expect checked_visits(retry, 0, 3, [1, 1, 0]) is none
  expect checked_visits(retry, 0, 3, [1, 1, 0, 1]) is none
}

// A small one-way funnel, where a walker may wait or skip a stage, and whose answers are known.
import walks { Arrow, Chain, Start }

fn funnel() -> Chain {
  Chain(6, [
    Arrow(0, 0, 1),
    Arrow(0, 1, 2),
    Arrow(0, 2, 1),
    Arrow(1, 2, 1),
    Arrow(1, 3, 1),
    Arrow(1, 5, 2),
    Arrow(2, 2, 3),
    Arrow(2, 3, 1),
    Arrow(3, 4, 2),
    Arrow(3, 5, 1),
  ])
}

test "a funnel with waits and skips has the known chances, visits and steps from one start" {
  expect "{funnel().ending_chances(0)}" == "[4/9, 5/9]"
  expect "{funnel().expected_visits(0)}" == "[4/3, 2/3, 2, 2/3, infinite, infinite]"
  expect "{funnel().expected_steps(0, [4, 5, 4])}" == "14/3"
}

test "a funnel with waits and skips has the known arrivals" {
  expect "{funnel().arrivals([4]).by_state}"
    == "[(4/9, 35/6), (1/3, 4), (2/3, 5), (2/3, 1), (1, 0), (0, absent)]"
}

test "with a funnel's stage avoided, only the walks that skip it arrive, in a mix too" {
  found = funnel().arrivals([4], avoid: [2])
  expect "{found.by_state}" == "[(1/9, 10/3), (1/6, 2), (0, absent), (2/3, 1), (1, 0), (0, absent)]"
  expect "{found.of_mix([Start(0, 1), Start(1, 2), Start(2, 1), Start(0, 2)])}" == "(1/9, 8/3)"
}

const fork: List<Arrow> = [Arrow(0, 1), Arrow(1, 2), Arrow(2, 1), Arrow(3, 0), Arrow(3, 4)]

test "a search follows arrows forward from every start" {
  expect reached_from(5, fork, [0]) == [true, true, true, false, false]
  expect reached_from(5, fork, [4, 2, 4]) == [false, true, true, false, true]
  expect reached_from(5, fork, []) == [false, false, false, false, false]
}

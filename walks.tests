test "a chain refuses a bad arrow" {
  expect Chain(2, [Arrow(0, 2)]) fails NoSuchState { state: 2 }
  expect Chain(2, [Arrow(-1, 0, 0)]) fails NoSuchState { state: -1 }
  expect Chain(2, [Arrow(0, 1, -3)]) fails NegativeWeight { arrow: Arrow(0, 1, -3) }
  expect Chain(max_chain_size, [Arrow(0, 1)]) fails ChainTooLarge {}
}

test "a failure says what was wrong" {
  expect "{NoSuchState { state: 7 }}" == "the chain has no state 7"
  expect "{NegativeWeight { arrow: Arrow(0, 1, -3) }}"
    == "the arrow from 0 to 1 has the negative weight -3"
  expect "{ChainTooLarge {}}" == "a chain can have at most 1073741824 states and arrows in all"
}

test "a chain with no states has no groups" {
  chain = Chain(0, [])
  expect chain.closed_groups.is_empty()
  expect chain.group_of(0) fails NoSuchState { state: 0 }
}

test "a state with no weight on its arrows is a closed group" {
  chain = Chain(3, [Arrow(0, 1), Arrow(0, 2), Arrow(2, 0, 0)])
  expect chain.closed_groups
    == [ClosedGroup { states: [1], period: 1 }, ClosedGroup { states: [2], period: 1 }]
  expect chain.group_of(0) is none and chain.group_of(2) == 1
}

test "round trips of 6 and 9 steps give a period of 3" {
  ring = List.filled_by(9, state => Arrow(state, (state + 1) % 9))
  expect Chain(9, ring).closed_groups[0].period == 9
  expect Chain(9, ring + [Arrow(5, 0)]).closed_groups[0].period == 3
}

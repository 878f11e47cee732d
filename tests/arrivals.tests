// The chance and the time to reach a goal, on small chains whose answers are known.
import walks {
  Arrow, AvoidedGoal, Chain, NegativeStartWeight, NoPositiveWeight, NoSuchState, Overflow, Start,
  default_max_bits,
}
import ../test/common/chains { gambler }

fn answers(chain: Chain, goals: [Int], avoid: [Int] = []) -> Text {
  "{chain.arrivals(goals, avoid).by_state}"
}

test "a gambler's mean steps leave out the walks that end in ruin" {
  expect answers(gambler(), [3]) == "[(0, absent), (4/7, 18/7), (6/7, 11/7), (1, 0)]"
  expect gambler().expected_steps(1, [3]) == :infinite
  expect answers(gambler(), [0, 3, 3]) == "[(1, 0), (1, 15/7), (1, 12/7), (1, 0)]"
  expect answers(gambler(), []) == "[(0, absent), (0, absent), (0, absent), (0, absent)]"
}

test "a shop's goal or avoided state needn't be in a closed group" {
  shop = Chain(5, [
    Arrow(0, 0, 400),
    Arrow(0, 1, 250),
    Arrow(0, 4, 350),
    Arrow(1, 0, 50),
    Arrow(1, 2, 150),
    Arrow(1, 4, 80),
    Arrow(2, 1, 30),
    Arrow(2, 3, 120),
  ])
  expect answers(shop, [3])
    == "[(12/55, 1147/275), (144/275, 2066/825), (1244/1375, 110317/85525), (1, 0), (0, absent)]"
  expect answers(shop, [2])
    == "[(75/311, 896/311), (180/311, 1133/933), (1, 0), (0, absent), (0, absent)]"
  expect answers(shop, [3], avoid: [0])
    == "[(0, absent), (12/25, 56/25), (112/125, 31/25), (1, 0), (0, absent)]"
}

test "a goal or an avoided state may be inside a periodic group" {
  ring = Chain(4, List.filled_by(8, at => Arrow(at / 2, (at / 2 + 1 + 2 * (at % 2)) % 4)))
  expect ring.closed_groups.map(group => (group.states.size, group.period)) == [(4, 2)]
  expect answers(ring, [0]) == "[(1, 0), (1, 3), (1, 4), (1, 3)]"
  expect answers(ring, [0], avoid: [1]) == "[(1, 0), (0, absent), (1/3, 8/3), (2/3, 5/3)]"
  expect answers(ring, [0], avoid: [1, 3, 1]) == "[(1, 0), (0, absent), (0, absent), (0, absent)]"
}

test "a chain with no states has no arrivals" { expect answers(Chain(0, []), []) == "[]" }

test "a bad goal or avoided state is refused, however tight the limit" {
  max_bits = each(0, default_max_bits)
  expect gambler().arrivals([4], [], max_bits) fails NoSuchState { state: 4 }
  expect gambler().arrivals([3], [-1], max_bits) fails NoSuchState { state: -1 }
  expect gambler().arrivals([], [4], max_bits) fails NoSuchState { state: 4 }
  expect gambler().arrivals([2, 3], [0, 2], max_bits) fails AvoidedGoal { state: 2 }
  expect "{AvoidedGoal { state: 2 }}" == "state 2 is both a goal and avoided"
}

test "a mean that's too long for the limit overflows" {
  expect gambler().arrivals([3], max_bits: 4) fails Overflow { max_bits: 4 }
}

fn mixed(starts: [Start]) -> Text { "{gambler().arrivals([3]).of_mix(starts)}" }

test "a mix's mean steps are over just the walks that arrive" {
  expect mixed([Start(1, 1), Start(2, 1)]) == "(5/7, 69/35)"
  expect mixed([Start(0, 2), Start(1, 1), Start(2, 1)]) == "(5/14, 69/35)"
  expect mixed([Start(1, 1), Start(3, 1)]) == "(11/14, 72/77)"
  expect mixed([Start(0, 5), Start(2, 0)]) == "(0, absent)"
}

test "a mix's weights add up, even to more than an Int holds" {
  starts = [1, 2, 1, 2].map(state => Start(state, Int.max_value()))
  expect mixed(starts) == "(5/7, 69/35)"
  expect "{gambler().arrivals([3]).of_mix(starts, max_bits: 7)}" == "(5/7, 69/35)"
}

test "a bad mix is refused, however tight the limit" {
  max_bits = each(0, default_max_bits)
  wins = gambler().arrivals([3])
  expect wins.of_mix([Start(1, 1), Start(9, 0)], max_bits) fails NoSuchState { state: 9 }
  expect wins.of_mix([Start(-1, 1)], max_bits) fails NoSuchState { state: -1 }
  expect wins.of_mix([Start(4, 1)], max_bits) fails NoSuchState { state: 4 }
  expect wins.of_mix([Start(1, 3), Start(2, -1)], max_bits) fails NegativeStartWeight { state: 2 }
  expect wins.of_mix([Start(2, 3), Start(2, -1)], max_bits) fails NegativeStartWeight { state: 2 }
  expect wins.of_mix([], max_bits) fails NoPositiveWeight {}
  expect wins.of_mix([Start(1, 0)], max_bits) fails NoPositiveWeight {}
  expect "{NegativeStartWeight { state: 2 }}" == "state 2 has a negative weight in the mix"
  expect "{NoPositiveWeight {}}" == "no state has a positive weight in the mix"
}

test "a mix has a limit of its own, which a start with no weight doesn't count against" {
  wins = gambler().arrivals([3])
  expect wins.of_mix([Start(1), Start(2)], max_bits: 6) fails Overflow { max_bits: 6 }
  expect "{wins.of_mix([Start(1, 0), Start(3)], max_bits: 1)}" == "(1, 0)"
  expect gambler().arrivals([3], max_bits: 16).of_mix([Start(1, 1 << 40), Start(2)]) succeeds
}

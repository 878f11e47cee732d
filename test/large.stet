// Runs large chains of several shapes, whose answers are known from theory, and prints their times.
import random
import walks { Arrival, Arrow, Chain, ClosedGroup, Fraction, Overflow }
import ./common/answers { check_answer }
import ./common/chains { gambler, hub }
import ./common/timing { time_of }

fn main() {
  run_case("a fair game with 100,000 states", fair_game)
  run_case("arrivals in a fair game to 10,000", () => fair_arrivals(10_000))
  run_case("arrivals in a fair game to 100,000", () => fair_arrivals(100_000))
  run_case("an unfair game that overflows", unfair_game)
  run_case("a ring of 100,000 states", ring)
  run_case("one-way paths of 100,000 states, up and down", paths)
  run_case("a hub with 50,000 spokes", even_hub)
  run_case("20,000 closed groups", many_groups)
  run_case("a 30 by 30 grid", () => grid(30))
  run_case("100 states that all have arrows to each other", () => dense(100))
}

// Only the answer is judged.
fn run_case<E>(title: Str, is_right: fn() -> Bool fails E) {
  taken = time_of(() => check_answer(title, is_right()))
  Console.print("{title}: {taken.ms()} ms")
}

fn fair_game() -> Bool {
  chain = gambler(100_000, 1, 1)
  chain.ending_chances(30_000) == [Fraction(7, 10), Fraction(3, 10)]
    and chain.expected_steps(30_000, [0, 100_000]) == :finite(Fraction(30_000 * 70_000))
}

fn fair_arrivals(goal: Size) -> Bool {
  wins = gambler(goal, 1, 1).arrivals([goal])
  "{wins.by_state[0]}" == "(0, absent)" and goal.all_below(below => {
    coins = below + 1
    wins.by_state[coins] == Arrival {
      chance: Fraction(u64(coins), u64(goal)),
      mean_steps: Fraction(u64(goal * goal - coins * coins), 3),
    }
  })
}

fn unfair_game() -> Bool {
  _ = gambler(100_000, 2, 1).ending_chances(1) catch Overflow(_) { return true }
  false
}

fn ring() -> Bool {
  size = 100_000
  chain = Chain(size, List.filled_by(size, state => Arrow(state, (state + 1) % size, 6)))
  chain.closed_groups[0].period == size
    and chain.long_run_shares(0).all(share => share == Fraction(1, 100_000))
}

// A search that began anew from each state would take quadratic time on one of these.
fn paths() -> Bool {
  up = Chain(100_000, List.filled_by(99_999, state => Arrow(state, state + 1)))
  down = Chain(100_000, List.filled_by(99_999, state => Arrow(state + 1, state)))
  up.closed_groups == [ClosedGroup { states: [99_999], period: 1 }]
    and down.closed_groups == [ClosedGroup { states: [0], period: 1 }]
}

fn even_hub() -> Bool {
  hub(100).ending_chances(2) == [Fraction(1, 2), Fraction(1, 2)]
}

// The groups' shares have so many different denominators that a common one would overflow.
fn many_groups() -> Bool {
  var arrows = List<Arrow>()
  for group in 0..20_000 {
    (first, second) = (2 * group + 1, 2 * group + 2)
    arrows += [
      Arrow(0, first),
      Arrow(first, first, group),
      Arrow(first, second),
      Arrow(second, first),
    ]
  }

  shares = Chain(40_001, arrows).long_run_shares(0)
  20_000.all_below(group => shares[2 * group + 2] == Fraction(1, u64(20_000 * (group + 2))))
}

fn grid(side: Size) -> Bool {
  var rng = random.new(1), links = List<Arrow>()
  for state in 0..side * side {
    if state % side > 0 { links.push(Arrow(state, state - 1, 1 + rng.below(9))) }
    if state >= side { links.push(Arrow(state, state - side, 1 + rng.below(9))) }
  }

  shares_follow_weights(side * side, links)
}

fn dense(size: Size) -> Bool {
  var rng = random.new(1), links = List<Arrow>()
  for from in 0..size {
    for to in 0..from { links.push(Arrow(from, to, 1 + rng.below(1000))) }
  }

  shares_follow_weights(size, links)
}

// If every link has the same weight both ways, a state's share is in proportion to its weights.
fn shares_follow_weights(size: Size, links: [Arrow]) -> Bool {
  arrows = links + links.map(link => Arrow(link.to, link.from, link.weight))
  var weights = List.filled(size, 0)
  for arrow in arrows { weights[arrow.from] += arrow.weight }
  total = u64(weights.sum())
  Chain(size, arrows).long_run_shares(0) == weights.map(weight => Fraction(u64(weight), total))
}

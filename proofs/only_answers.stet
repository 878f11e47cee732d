// Lemmas that show that each question's claim allows only one answer.
part of walks

proof fn only_ending_chances(chain: Chain, start: Int, a: [Fraction], b: [Fraction]) {
  require chain.has_state(start),
    chain.are_ending_chances(start, a),
    chain.are_ending_chances(start, b)
  claim a == b

  prove every number in 0..a.size { a[number] == b[number] } by {
    only_ending_chance(chain, start, a, b, number)
  }
}

proof fn only_ending_chance(chain: Chain, start: Int, a: [Fraction], b: [Fraction], number: Int) {
  require chain.has_state(start),
    chain.are_ending_chances(start, a),
    chain.are_ending_chances(start, b)
  require 0 <= number < a.size
  claim a[number] == b[number]

  states = chain.closed_groups[number].states
  if not leads_to(chain.arrows, start, states[0]) {
    zeros_are_equal(a[number], b[number])
  } else if chain.has_one_ending(start) {
    alone_is_one(a, number)
    equal_ratios(a[number], b[number], 1, 1, 1, 1)
  } else {
    prove every x: Tally {
      every y: Tally {
        if chain.is_open_tally(start, x)
            and chain.is_open_tally(start, y)
            and a[number].is_ratio(total_in(states, x.visits), x.walks)
            and b[number].is_ratio(total_in(states, y.visits), y.walks) {
          a[number] == b[number]
        }
      }
    } by {
      tallies_agree(x, y, chain.state_count, chain.open_arrows(), start)
      total_excess(x.visits, y.walks, y.visits, x.walks, states)
      sum_bounds(states, state => excess(x.visits, y.walks, y.visits, x.walks, state), 0, 0)
      equal_ratios(
        a[number],
        b[number],
        total_in(states, x.visits),
        x.walks,
        total_in(states, y.visits),
        y.walks,
      )
    }
  }
}

spec fn Chain.is_open_tally(self, start: Int, tally: Tally) -> Bool {
  tally.is_right(@state_count, @open_arrows(), start)
}

proof fn only_expected_visits(chain: Chain, start: Int, a: [Expectation], b: [Expectation]) {
  require chain.has_state(start),
    chain.are_expected_visits(start, a),
    chain.are_expected_visits(start, b)
  claim a == b

  prove every x: Tally {
    every y: Tally {
      if chain.is_open_tally(start, x)
          and are_averages(a, x.visits, x.walks)
          and chain.is_open_tally(start, y)
          and are_averages(b, y.visits, y.walks) {
        a == b
      }
    }
  } by {
    tallies_agree(x, y, chain.state_count, chain.open_arrows(), start)
    prove every state in 0..a.size { a[state] == b[state] } by {
      if a[state] is :finite(one) and b[state] is :finite(other) {
        equal_ratios(
          one,
          other,
          value_at(x.visits, state),
          x.walks,
          value_at(y.visits, state),
          y.walks,
        )
      }
    }
  }
}

proof fn only_long_run_shares(chain: Chain, start: Int, a: [Fraction], b: [Fraction]) {
  require chain.has_state(start),
    chain.are_long_run_shares(start, a),
    chain.are_long_run_shares(start, b)
  claim a == b

  prove every chances: List<Fraction> {
    every others: List<Fraction> {
      every x: SteadyState {
        every y: SteadyState {
          if chain.are_ending_chances(start, chances)
              and chain.are_ending_chances(start, others)
              and x.is_right(chain.state_count, chain.arrows)
              and chain.are_divided_as(x.visits, chances, a)
              and y.is_right(chain.state_count, chain.arrows)
              and chain.are_divided_as(y.visits, others, b) {
            a == b
          }
        }
      }
    }
  } by {
    only_ending_chances(chain, start, chances, others)
    prove every state in 0..a.size { a[state] == b[state] } by {
      only_share(chain, x, y, chances, state, a[state], b[state])
    }
  }
}

proof fn only_share(
  chain: Chain,
  x: SteadyState,
  y: SteadyState,
  chances: [Fraction],
  state: Int,
  a: Fraction,
  b: Fraction,
) {
  require x.is_right(chain.state_count, chain.arrows),
    chain.is_share_of(state, x.visits, chances, a)
  require y.is_right(chain.state_count, chain.arrows),
    chain.is_share_of(state, y.visits, chances, b)
  claim a == b

  zeros_are_equal(a, b)
  if chain.closed_groups.find_where(group => group.states.has(state)) is some(number)
      and number < chances.size
      and chances[number].numerator.value() > 0 {
    states = chain.closed_groups[number].states
    (top, bottom) = (chances[number].numerator.value(), chances[number].denominator.value())
    steady_states_agree(x, y, chain.state_count, chain.arrows, states, state)
    equal_ratios(
      a,
      b,
      top * value_at(x.visits, state),
      bottom * total_in(states, x.visits),
      top * value_at(y.visits, state),
      bottom * total_in(states, y.visits),
    )
  }
}

proof fn only_expected_steps(chain: Chain, start: Int, targets: [Int], a: Fraction, b: Fraction) {
  require chain.has_state(start),
    chain.are_expected_steps(start, targets, a),
    chain.are_expected_steps(start, targets, b)
  claim a == b

  arrows = stopping_at(chain.arrows, targets)
  prove every x: Tally {
    every y: Tally {
      if x.is_right(chain.state_count, arrows, start)
          and a.is_ratio(steps_in(x), x.walks)
          and y.is_right(chain.state_count, arrows, start)
          and b.is_ratio(steps_in(y), y.walks) {
        a == b
      }
    }
  } by {
    tallies_agree(x, y, chain.state_count, arrows, start)
    states = range_list(0, chain.state_count)
    total_excess(x.visits, y.walks, y.visits, x.walks, states)
    sum_bounds(states, state => excess(x.visits, y.walks, y.visits, x.walks, state), 0, 0)
    equal_ratios(a, b, steps_in(x), x.walks, steps_in(y), y.walks)
  }
}

spec fn steps_in(tally: Tally) -> Int {
  total_in(range_list(0, tally.visits.size), tally.visits) - tally.walks
}

proof fn only_arrival(
  a: Arrival,
  walks_a: Int,
  arrived_a: Int,
  steps_a: Int,
  times_a: Int,
  b: Arrival,
  walks_b: Int,
  arrived_b: Int,
  steps_b: Int,
  times_b: Int,
) {
  require a.is_average_of(walks_a, arrived_a, steps_a), b.is_average_of(walks_b, arrived_b, steps_b)
  require walks_a > 0, walks_b > 0, times_a > 0, times_b > 0, times_a * walks_a == times_b * walks_b
  require times_a * arrived_a == times_b * arrived_b, times_a * steps_a == times_b * steps_b
  claim a == b

  equal_ratios(
    a.chance,
    b.chance,
    times_a * arrived_a,
    times_a * walks_a,
    times_a * arrived_a,
    times_a * walks_a,
  )
  if a.mean_steps is some(one) and b.mean_steps is some(other) {
    equal_ratios(
      one,
      other,
      times_a * steps_a,
      times_a * arrived_a,
      times_a * steps_a,
      times_a * arrived_a,
    )
  }
}

proof fn only_arrivals(chain: Chain, goals: [Int], avoid: [Int], a: Arrivals, b: Arrivals) {
  require chain.are_arrivals(goals, avoid, a), chain.are_arrivals(goals, avoid, b)
  claim a.by_state == b.by_state

  (x, y) = (a.outcomes(), b.outcomes())
  outcomes_agree(x, y, chain.state_count, stopping_at(chain.arrows, avoid), goals)
  prove every state in 0..chain.state_count { a.by_state[state] == b.by_state[state] } by {
    only_arrival(
      a.by_state[state],
      x.walks,
      value_at(x.arrived, state),
      value_at(x.steps, state),
      y.walks,
      b.by_state[state],
      y.walks,
      value_at(y.arrived, state),
      value_at(y.steps, state),
      x.walks,
    )
  }
}

proof fn only_mix(
  chain: Chain,
  goals: [Int],
  avoid: [Int],
  a: Arrivals,
  b: Arrivals,
  starts: [Start],
  one: Arrival,
  other: Arrival,
) {
  require chain.are_arrivals(goals, avoid, a),
    chain.are_arrivals(goals, avoid, b),
    has_weight(starts)
  require one.is_mix_of(a.outcomes(), starts), other.is_mix_of(b.outcomes(), starts)
  claim one == other

  (x, y) = (a.outcomes(), b.outcomes())
  outcomes_agree(x, y, chain.state_count, stopping_at(chain.arrows, avoid), goals)
  weighted_in_proportion(starts, x.arrived, y.walks, y.arrived, x.walks)
  weighted_in_proportion(starts, x.steps, y.walks, y.steps, x.walks)
  only_arrival(
    one,
    weight_of(starts) * x.walks,
    weighted(starts, x.arrived),
    weighted(starts, x.steps),
    y.walks,
    other,
    weight_of(starts) * y.walks,
    weighted(starts, y.arrived),
    weighted(starts, y.steps),
    x.walks,
  )
}

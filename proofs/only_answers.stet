// Lemmas that show that each question's claim allows only one answer.
part of walks

proof fn only_ending_chances(chain: Chain, start: Int, a: [Fraction], b: [Fraction]) {
  require chain.has_state(start),
    chain.are_ending_chances(start, a),
    chain.are_ending_chances(start, b)
  claim a == b

  prove every number in 0..a.size { a[number] == b[number] } by {
    only_ending_chance(chain, start, a, b, number)
  }
}

proof fn only_ending_chance(chain: Chain, start: Int, a: [Fraction], b: [Fraction], number: Int) {
  require chain.has_state(start),
    chain.are_ending_chances(start, a),
    chain.are_ending_chances(start, b)
  require 0 <= number < a.size
  claim a[number] == b[number]

  states = chain.closed_groups[number].states
  if not leads_to(chain.arrows, start, states[0]) {
    zeros_are_equal(a[number], b[number])
  } else if chain.has_one_ending(start) {
    alone_is_one(a, number)
    equal_ratios(a[number], b[number], 1, 1, 1, 1)
  } else {
    prove every x: Tally {
      every y: Tally {
        if chain.is_open_tally(start, x)
            and chain.is_open_tally(start, y)
            and a[number].is_ratio(total_in(states, x.visits), x.walks)
            and b[number].is_ratio(total_in(states, y.visits), y.walks) {
          a[number] == b[number]
        }
      }
    } by {
      tallies_agree(x, y, chain.state_count, chain.open_arrows(), start)
      total_excess(x.visits, y.walks, y.visits, x.walks, states)
      sum_bounds(states, state => excess(x.visits, y.walks, y.visits, x.walks, state), 0, 0)
      equal_ratios(
        a[number],
        b[number],
        total_in(states, x.visits),
        x.walks,
        total_in(states, y.visits),
        y.walks,
      )
    }
  }
}

spec fn Chain.is_open_tally(self, start: Int, tally: Tally) -> Bool {
  tally.is_right(@state_count, @open_arrows(), start)
}

proof fn only_expected_visits(chain: Chain, start: Int, a: [Expectation], b: [Expectation]) {
  require chain.has_state(start),
    chain.are_expected_visits(start, a),
    chain.are_expected_visits(start, b)
  claim a == b

  prove every x: Tally {
    every y: Tally {
      if chain.is_open_tally(start, x)
          and are_averages(a, x.visits, x.walks)
          and chain.is_open_tally(start, y)
          and are_averages(b, y.visits, y.walks) {
        a == b
      }
    }
  } by {
    tallies_agree(x, y, chain.state_count, chain.open_arrows(), start)
    prove every state in 0..a.size { a[state] == b[state] } by {
      if a[state] is :finite(one) and b[state] is :finite(other) {
        equal_ratios(
          one,
          other,
          value_at(x.visits, state),
          x.walks,
          value_at(y.visits, state),
          y.walks,
        )
      }
    }
  }
}

proof fn only_long_run_shares(chain: Chain, start: Int, a: [Fraction], b: [Fraction]) {
  require chain.has_state(start),
    chain.are_long_run_shares(start, a),
    chain.are_long_run_shares(start, b)
  claim a == b

  prove every chances: List<Fraction> {
    every others: List<Fraction> {
      every x: SteadyState {
        every y: SteadyState {
          if chain.are_ending_chances(start, chances)
              and chain.are_ending_chances(start, others)
              and x.is_right(chain.state_count, chain.arrows)
              and chain.are_divided_as(x.visits, chances, a)
              and y.is_right(chain.state_count, chain.arrows)
              and chain.are_divided_as(y.visits, others, b) {
            a == b
          }
        }
      }
    }
  } by {
    only_ending_chances(chain, start, chances, others)
    prove every state in 0..a.size { a[state] == b[state] } by {
      only_share(chain, x, y, chances, state, a[state], b[state])
    }
  }
}

proof fn only_share(
  chain: Chain,
  x: SteadyState,
  y: SteadyState,
  chances: [Fraction],
  state: Int,
  a: Fraction,
  b: Fraction,
) {
  require x.is_right(chain.state_count, chain.arrows),
    chain.is_share_of(state, x.visits, chances, a)
  require y.is_right(chain.state_count, chain.arrows),
    chain.is_share_of(state, y.visits, chances, b)
  claim a == b

  zeros_are_equal(a, b)
  if chain.closed_groups.find_where(group => group.states.has(state)) is some(number)
      and number < chances.size
      and chances[number].numerator.value() > 0 {
    states = chain.closed_groups[number].states
    (top, bottom) = (chances[number].numerator.value(), chances[number].denominator.value())
    steady_states_agree(x, y, chain.state_count, chain.arrows, states, state)
    equal_ratios(
      a,
      b,
      top * value_at(x.visits, state),
      bottom * total_in(states, x.visits),
      top * value_at(y.visits, state),
      bottom * total_in(states, y.visits),
    )
  }
}

proof fn only_expected_steps(chain: Chain, start: Int, targets: [Int], a: Fraction, b: Fraction) {
  require chain.has_state(start),
    chain.are_expected_steps(start, targets, a),
    chain.are_expected_steps(start, targets, b)
  claim a == b

  arrows = stopping_at(chain.arrows, targets)
  prove every x: Tally {
    every y: Tally {
      if x.is_right(chain.state_count, arrows, start)
          and a.is_ratio(steps_in(x), x.walks)
          and y.is_right(chain.state_count, arrows, start)
          and b.is_ratio(steps_in(y), y.walks) {
        a == b
      }
    }
  } by {
    tallies_agree(x, y, chain.state_count, arrows, start)
    states = range_list(0, chain.state_count)
    total_excess(x.visits, y.walks, y.visits, x.walks, states)
    sum_bounds(states, state => excess(x.visits, y.walks, y.visits, x.walks, state), 0, 0)
    equal_ratios(a, b, steps_in(x), x.walks, steps_in(y), y.walks)
  }
}

spec fn steps_in(tally: Tally) -> Int {
  total_in(range_list(0, tally.visits.size), tally.visits) - tally.walks
}

// Works out, for every start at once, how many walks arrive at a goal and how long those take.
// Elimination proposes the answer, and it's checked against equations that look one step ahead.
part proofs/outcomes, proofs/peaks, proofs/sure_steps

import ./arrow { Arrow, are_within, exits, has_exit, turned_around }
import ./elimination { Solver }
import ./fraction {
  Fraction, Overflow, all_over_common_denominator, are_ratios, common_numerators,
  denominator_of_sum, has_outgrown, ratio_scales, ratios_add, tops_are_in_proportion,
}
import ./routes {
  Route, arrows_until, leading_to, leads_on, leads_to, leads_to_any, might_never_arrive,
  one_more_step, route_leads, stays_among, stopping_at,
}
import ./sums { excess, total_in, value_at }
import ./tally { Tally, every_walk_stops }
import ./traffic {
  entering_traffic, have_weight, leaving_traffic, terms_are_zero, traffic_follows_rate,
  traffic_from, traffic_to, weight_out,
}

// If this many walks start in a state, then on average this many of them arrive, and those take
// this many steps in all.
pub spec data Outcomes { walks: Int, arrived: List<Int>, steps: List<Int> }

// The fractions are the outcomes of one walk, on average. So a walk that doesn't arrive counts as
// taking no steps, and unlike the means of the walks that arrive, these can be added up.
pub data AverageOutcomes {
  chances: List<Fraction>,
  steps: List<Fraction>,
  counts: ProofOnly<Outcomes>,
}

pub spec fn Outcomes.are_right(self, state_count: Int, arrows: [Arrow], goals: [Int]) -> Bool {
  @walks > 0
    and @arrived.size == state_count
    and @steps.size == state_count
    and every state in 0..state_count {
      @are_right_at(state, arrows, goals.has(state), leads_to_any(arrows, state, goals))
    }
}

pub spec fn Outcomes.are_right_at(
  self,
  state: Int,
  arrows: [Arrow],
  is_goal: Bool,
  can_arrive: Bool,
) -> Bool {
  if is_goal {
    value_at(@arrived, state) == @walks and value_at(@steps, state) == 0
  } else if not can_arrive {
    value_at(@arrived, state) == 0 and value_at(@steps, state) == 0
  } else {
    @follow_arrows(state, arrows)
  }
}

// A state's outcomes are the average of those one step ahead, by the arrows' weights, with one more
// step for each walk that arrives. Both sides are multiplied by the state's total weight.
pub spec fn Outcomes.follow_arrows(self, state: Int, arrows: [Arrow]) -> Bool {
  traffic_from(state, arrows, @arrived) == traffic_ahead(state, arrows, @arrived)
    and traffic_from(state, arrows, @steps)
      == traffic_from(state, arrows, @arrived) + traffic_ahead(state, arrows, @steps)
}

pub spec fn traffic_ahead(state: Int, arrows: [Arrow], values: [Int]) -> Int {
  arrows.sum(arrow => if arrow.from == state {
    value_at(values, arrow.to) * arrow.weight
  } else {
    0
  })
}

pub spec fn AverageOutcomes.are_exact(self) -> Bool {
  are_ratios(@chances, @counts.arrived, @counts.walks)
    and are_ratios(@steps, @counts.steps, @counts.walks)
}

// A walk stops at the first goal that it comes to.
pub fn average_outcomes(
  state_count: Size,
  arrows: [Arrow],
  goals: [Int],
  max_bits: Size,
) -> AverageOutcomes fails Overflow {
  proved require are_within(arrows, state_count), every goal in goals { 0 <= goal < state_count }
  claim if fails Overflow(overflow) { overflow.max_bits == max_bits and has_outgrown(max_bits) }
  claim if succeeds {
    result.are_exact() and result.counts.are_right(state_count, arrows, goals)
  }

  // A walk that can no longer arrive stops too, so nothing beyond that can overflow.
  can_arrive = leading_to(state_count, arrows, goals)
  taken = arrows_until(arrows, goals).filter(arrow => can_arrive[arrow.from])
  (chances, steps) = propose_outcomes(state_count, taken, goals, max_bits)
  checked = outcomes_if_right(taken, goals, can_arrive, chances, steps, max_bits)
    else panic("elimination solves every state's equations")
  proof filter_same(
    stopping_at(arrows, goals),
    arrow => can_arrive[arrow.from],
    arrow => leads_to_any(arrows, arrow.from, goals),
  )
  proof taken_arrows_are_enough(checked.counts, state_count, arrows, taken, goals, can_arrive)
  checked
}

// Nothing is proved about these chances and steps, so they have to be checked.
fn propose_outcomes(
  state_count: Size,
  taken: [Arrow],
  goals: [Int],
  max_bits: Size,
) -> (List<Fraction>, List<Fraction>) fails Overflow {
  // Each stop leads to one more state, so that every state leads to the last.
  end = state_count
  can_leave = exits(state_count, taken)
  stops = List.filled_by(state_count, state => state).filter(state => not can_leave[state])
  solver = Solver(state_count + 1, taken + stops.map(stop => Arrow(stop, end)), max_bits)

  var at_goals = List.filled(state_count + 1, Fraction(0))
  for goal in goals { at_goals[goal] = Fraction(1) }
  var chances = solver.values(at_goals, max_bits)

  // A step counts just as often as the walk that takes it goes on to arrive.
  var steps = solver.values(leaving_traffic(taken, chances), max_bits)
  chances.truncate(state_count)
  steps.truncate(state_count)
  (chances, steps)
}

fn outcomes_if_right(
  taken: [Arrow],
  goals: [Int],
  can_arrive: [Bool],
  take chances: List<Fraction>,
  take steps: List<Fraction>,
  max_bits: Size,
) -> AverageOutcomes? fails Overflow {
  claim if succeeds and result is some(checked) {
    checked.are_exact() and checked.counts.are_right_for(taken, goals, can_arrive)
  }

  if chances.size != can_arrive.size or steps.size != can_arrive.size { return none }

  (chances_here, chances_ahead) = (leaving_traffic(taken, chances), ahead(taken, chances, max_bits))
  (steps_here, steps_ahead) = (leaving_traffic(taken, steps), ahead(taken, steps, max_bits))
  goal_set = Set.of(goals)
  spec counts = outcomes_at(chances, steps)
  proof outcomes_at_are_exact(chances, steps)
  for state, can in can_arrive {
    invariant every done in 0..state {
      counts.are_right_at(done, taken, goals.has(done), can_arrive[done])
    }

    if goal_set.has(state) or not can {
      chance = Fraction(if goal_set.has(state) { 1 } else { 0 })
      if chances[state] != chance or not steps[state].numerator.is_zero() { return none }
      proof checked_stop_is_right(counts, chances, steps, state)
    } else {
      one_more = chances_here[state].add(steps_ahead[state])
      if chances_here[state] != chances_ahead[state] or steps_here[state] != one_more {
        return none
      }

      proof checked_step_is_right(
        state,
        taken,
        chances,
        steps,
        chances_here[state],
        one_more,
        steps_ahead[state],
      )
    }
  }

  AverageOutcomes { chances, steps, counts: proof_only(counts) }
}

// Returns, for each state, the sum of its arrows' weights times the values where they lead. That's
// what would enter it if the arrows were turned around.
fn ahead(arrows: [Arrow], values: [Fraction], max_bits: Size) -> List<Fraction> fails Overflow {
  claim if succeeds {
    result.size == values.size and every state, each in result {
      each.is_ratio(
        traffic_ahead(state, arrows, common_numerators(values)),
        denominator_of_sum(values),
      )
    }
  }

  backward = turned_around(arrows)
  prove every state in 0..values.size {
    traffic_to(state, backward, common_numerators(values))
      == traffic_ahead(state, arrows, common_numerators(values))
  } by {
    ahead_is_backward(state, arrows, backward, common_numerators(values))
  }

  entering_traffic(backward, values, max_bits)
}

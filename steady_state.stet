// Works out how an endless walk divides its visits among the states of a closed group. Elimination
// proposes the answer, and it's checked against the chain's balance equations before it's used.
part proofs/steady_state

import ./arrow { Arrow, are_within, exits, has_exit }
import ./elimination { propose_rates }
import ./fraction {
  Fraction, Overflow, all_over_common_denominator, are_ratios, common_numerators,
  denominator_of_sum, ratio_has_sign, tops_are_in_proportion,
}
import ./groups { is_closed_group }
import ./routes { stays_among }
import ./sums { excess, total_excess, total_in, value_at }
import ./traffic {
  entering_traffic, excess_follows_rate, excess_is_trapped, have_weight, leaving_traffic,
  nothing_enters, outflow_is_what_is_added, traffic_from, traffic_to,
}

// Within each closed group, these visits are in proportion to those of an endless walk. The scale
// is the denominator that made them whole.
pub spec data SteadyState { visits: List<Int>, rates: List<Int>, scale: Int }

// The fractions are a steady state's visits, each divided by the scale.
pub data RelativeVisits { fractions: List<Fraction>, steady: ProofOnly<SteadyState> }

// A state's visits are shared among its arrows in proportion to their weights, and the arrows into
// it bring exactly that many back. A state with no arrow out keeps its visits.
pub spec fn SteadyState.is_right(self, state_count: Int, arrows: [Arrow]) -> Bool {
  @visits.size == state_count and @rates.size == state_count and every state in 0..state_count {
    traffic_from(state, arrows, @rates) == traffic_to(state, arrows, @rates)
      and (not has_exit(arrows, state)
        or value_at(@visits, state) == traffic_from(state, arrows, @rates))
  }
}

// Returns a steady state that visits every state of these closed groups.
pub fn steady_state(
  arrows: [Arrow],
  outgoing: [List<Arrow>],
  groups: [List<Int>],
  max_bits: Size,
) -> RelativeVisits fails Overflow {
  claim if succeeds { result.are_right(outgoing.size, arrows, groups) }

  var rates = List.filled(outgoing.size, Fraction(0))
  for states in groups {
    propose_rates(edit rates, states, states.flat_map(state => outgoing[state]), max_bits)
  }

  steady_if_right(outgoing.size, arrows, groups, rates, max_bits)
    else panic("elimination balances every state")
}

fn steady_if_right(
  state_count: Size,
  arrows: [Arrow],
  groups: [List<Int>],
  rates: [Fraction],
  max_bits: Size,
) -> RelativeVisits? fails Overflow {
  claim if succeeds and result is some(visits) { visits.are_right(state_count, arrows, groups) }

  if rates.size != state_count { return none }
  leaving = leaving_traffic(arrows, rates)
  if leaving != entering_traffic(arrows, rates, max_bits) { return none }
  proof balanced_rates_are_steady(arrows, rates, leaving)
  can_leave = exits(state_count, arrows)
  fractions = List.filled_by(state_count, state => if can_leave[state] {
    leaving[state]
  } else {
    rates[state]
  })

  if groups.any(states => states.any(state => fractions[state].numerator.is_zero())) { return none }
  proof all_over_common_denominator(rates)
  prove every state, each in fractions {
    each.is_ratio(steady_at(arrows, rates).visits[state], denominator_of_sum(rates))
      and steady_at(arrows, rates).visits[state] >= 0
      and (steady_at(arrows, rates).visits[state] > 0) == (each.numerator.value() > 0)
  } by {
    ratio_has_sign(each, steady_at(arrows, rates).visits[state], denominator_of_sum(rates))
  }

  RelativeVisits { fractions, steady: proof_only(steady_at(arrows, rates)) }
}

spec fn steady_at(arrows: [Arrow], rates: [Fraction]) -> SteadyState {
  whole = common_numerators(rates)
  visits = range_list(0, rates.size).map(state => {
    if has_exit(arrows, state) { traffic_from(state, arrows, whole) } else { whole[state] }
  })

  SteadyState { visits, rates: whole, scale: denominator_of_sum(rates) }
}

pub spec fn RelativeVisits.are_right(
  self,
  state_count: Int,
  arrows: [Arrow],
  groups: [List<Int>],
) -> Bool {
  @steady.is_right(state_count, arrows)
    and @steady.visits_all(groups)
    and are_ratios(@fractions, @steady.visits, @steady.scale)
}

pub spec fn SteadyState.visits_all(self, groups: [List<Int>]) -> Bool {
  every states in groups {
    every state in states { value_at(@visits, state) > 0 }
  }
}

// Works out how often a walker visits each state of a chain whose states all lead to each other.
// Every number that the package gives comes from here. Elimination proposes the answer, and it's
// checked against the chain's own equations before it's used.
//
// The claims state those equations in whole numbers, by putting the fractions over one denominator.
// The code never does that, since that denominator grows with every different weight in the chain.
part proofs/balance

import big { Integer }
import ./arrow { Arrow, are_within, exits, has_exit }
import ./elimination { balancing_rates }
import ./fraction {
  Fraction, Overflow, are_ratios, common_numerators, denominator_of_sum, check_size,
  all_over_common_denominator, ratio_has_sign, ratio_rescales, ratio_times_whole, ratios_add,
  tops_are_in_proportion,
}
import ./groups { is_closed_group }
import ./routes { stays_among }

// Within each closed group, these visits are in proportion to those of an endless walk. The scale
// is the denominator that made them whole.
pub spec data SteadyState { visits: List<Int>, rates: List<Int>, scale: Int }

// The fractions are a steady state's visits, each divided by the scale.
pub data RelativeVisits { fractions: List<Fraction>, steady: ProofOnly<SteadyState> }

// A state's visits are shared among its arrows in proportion to their weights, and the arrows into
// it bring exactly that many back. A state with no arrow out keeps its visits.
pub spec fn SteadyState.is_right(self, state_count: Int, arrows: [Arrow]) -> Bool {
  @visits.size == state_count and @rates.size == state_count and every state in 0..state_count {
    traffic_from(state, arrows, @rates) == traffic_to(state, arrows, @rates)
      and (not has_exit(arrows, state)
        or value_at(@visits, state) == traffic_from(state, arrows, @rates))
  }
}

// Returns a steady state that visits every state of these closed groups.
pub fn steady_state(
  arrows: [Arrow],
  outgoing: [List<Arrow>],
  groups: [List<Int>],
  max_bits: Size,
) -> RelativeVisits fails Overflow {
  claim if succeeds { result.are_right(outgoing.size, arrows, groups) }

  var rates = List.filled(outgoing.size, Fraction(0))
  for states in groups {
    propose_rates(edit rates, states, states.flat_map(state => outgoing[state]), max_bits)
  }

  steady_if_right(outgoing.size, arrows, groups, rates, max_bits)
    else panic("elimination balances every state")
}

fn steady_if_right(
  state_count: Size,
  arrows: [Arrow],
  groups: [List<Int>],
  rates: [Fraction],
  max_bits: Size,
) -> RelativeVisits? fails Overflow {
  claim if succeeds and result is some(visits) { visits.are_right(state_count, arrows, groups) }

  if rates.size != state_count { return none }
  leaving = departures(arrows, rates)
  if leaving != arrivals(arrows, rates, max_bits) { return none }
  proof balanced_rates_are_steady(arrows, rates, leaving)
  can_leave = exits(state_count, arrows)
  fractions = List.filled_by(state_count, state => if can_leave[state] {
    leaving[state]
  } else {
    rates[state]
  })

  if groups.any(states => states.any(state => fractions[state].numerator.is_zero())) { return none }
  proof all_over_common_denominator(rates)
  prove every state, each in fractions {
    each.is_ratio(steady_at(arrows, rates).visits[state], denominator_of_sum(rates))
      and steady_at(arrows, rates).visits[state] >= 0
      and (steady_at(arrows, rates).visits[state] > 0) == (each.numerator.value() > 0)
  } by {
    ratio_has_sign(each, steady_at(arrows, rates).visits[state], denominator_of_sum(rates))
  }

  RelativeVisits { fractions, steady: proof_only(steady_at(arrows, rates)) }
}

spec fn steady_at(arrows: [Arrow], rates: [Fraction]) -> SteadyState {
  whole = common_numerators(rates)
  visits = range_list(0, rates.size).map(state => {
    if has_exit(arrows, state) { traffic_from(state, arrows, whole) } else { whole[state] }
  })

  SteadyState { visits, rates: whole, scale: denominator_of_sum(rates) }
}

pub spec fn RelativeVisits.are_right(
  self,
  state_count: Int,
  arrows: [Arrow],
  groups: [List<Int>],
) -> Bool {
  @steady.is_right(state_count, arrows)
    and @steady.visits_all(groups)
    and are_ratios(@fractions, @steady.visits, @steady.scale)
}

pub spec fn SteadyState.visits_all(self, groups: [List<Int>]) -> Bool {
  every states in groups {
    every state in states { value_at(@visits, state) > 0 }
  }
}

// Returns what leaves each state, if an arrow carries its weight times the rate of the state that
// it leaves.
pub fn departures(arrows: [Arrow], rates: [Fraction]) -> List<Fraction> {
  claim result.size == rates.size
  claim every state, each in result {
    each.is_ratio(traffic_from(state, arrows, common_numerators(rates)), denominator_of_sum(rates))
  }

  var weights = List.filled(rates.size, i128(0))
  for at, arrow in arrows {
    invariant every state in 0..rates.size { weights[state] == weight_out(state, arrows[..at]) }

    weights[arrow.from] += arrow.weight
  }

  var totals = List<Fraction>()
  for state, rate in rates {
    invariant totals.size == state and every done, each in totals {
      each.is_ratio(traffic_from(done, arrows, common_numerators(rates)), denominator_of_sum(rates))
    }

    weight = whole_weight(weights[state])
    total = rate.mul(weight)
    proof rate_carries(total, rates, state, weight, weight_out(state, arrows))
    proof departures_are_weighted(state, arrows, common_numerators(rates))
    totals.push(total)
  }

  totals
}

// Returns what enters each state in the same way.
pub fn arrivals(arrows: [Arrow], rates: [Fraction], max_bits: Size) -> List<Fraction>
    fails Overflow {
  claim if succeeds {
    result.size == rates.size and every state, each in result {
      each.is_ratio(traffic_to(state, arrows, common_numerators(rates)), denominator_of_sum(rates))
    }
  }

  var incoming = List.filled(rates.size, List<Arrow>())
  for at, arrow in arrows {
    invariant incoming.size == rates.size and every state, each in incoming {
      traffic_on_all(each, common_numerators(rates))
        == traffic_to(state, arrows[..at], common_numerators(rates))
    }

    incoming[arrow.to].push(arrow)
  }

  incoming.map(each => total_traffic(each, rates, max_bits))
}

// Returns what these arrows carry in all. The weights that leave one state are added up first, so
// that a repeat costs no arithmetic on fractions, which may be long.
pub fn total_traffic(arrows: [Arrow], rates: [Fraction], max_bits: Size) -> Fraction
    fails Overflow {
  spec whole = common_numerators(rates)

  claim if succeeds {
    result.is_ratio(traffic_on_all(arrows, whole), denominator_of_sum(rates))
  }

  sources = weights_by_source(arrows, proof_only(rates))
  var total = Fraction(0)
  for at, source in sources {
    invariant total.is_ratio(traffic_of(sources[..at], whole), denominator_of_sum(rates))

    weight = whole_weight(source.value)
    carried = rates[source.key].mul(weight)
    next = total.add(carried)
    proof rate_carries(carried, rates, source.key, weight, source.value)
    proof ratios_add(
      next,
      total,
      carried,
      traffic_of(sources[..at], whole),
      value_at(whole, source.key) * source.value,
      denominator_of_sum(rates),
    )
    check_sum(next, max_bits)
    total = next
  }

  total
}

// Returns each state that these arrows leave, with their total weight, in the order of first use.
fn weights_by_source(
  arrows: [Arrow],
  rates: ProofOnly<List<Fraction>>,
) -> List<MapEntry<Int, i128>> {
  spec whole = common_numerators(rates)

  claim traffic_of(result, whole) == traffic_on_all(arrows, whole)

  var weights = Map<Int, i128>()
  for at, arrow in arrows {
    invariant traffic_of(weights.entry_list(), whole) == traffic_on_all(arrows[..at], whole)

    weights[arrow.from] = (weights.get(arrow.from) else 0) + arrow.weight
  }

  weights.entry_list()
}

// An i128 holds the total of any list of weights.
fn whole_weight(total: i128) -> Fraction {
  require total >= 0
  claim result.is_ratio(total, 1)

  Fraction.whole(Integer.from_i128(total).magnitude)
}

pub fn sum_in(states: [Int], visits: [Fraction], max_bits: Size) -> Fraction fails Overflow {
  claim if succeeds { is_sum_in(result, states, visits) }

  var total = Fraction(0)
  for at, state in states {
    invariant is_sum_in(total, states[..at], visits)

    next = total.add(visits[state])
    proof one_more_in_sum(next, total, states[..at], state, visits)
    prove states[..at + 1] == states[..at] + [state]
    check_sum(next, max_bits)
    total = next
  }

  total
}

// A long sum's denominator can grow with every term, so it's limited. Its numerator only follows,
// and limiting that would refuse a simple answer just because its weights are large.
fn check_sum(total: Fraction, max_bits: Size) fails Overflow {
  check_size(total.denominator, max_bits)
}

pub spec fn is_sum_in(total: Fraction, states: [Int], visits: [Fraction]) -> Bool {
  total.is_ratio(total_in(states, common_numerators(visits)), denominator_of_sum(visits))
}

// Proposes rates for some states that all lead to each other, and leaves the other rates alone. The
// last of them gets a rate of 1. Nothing is proved about them, so they have to be checked.
pub fn propose_rates(edit rates: List<Fraction>, states: [Int], arrows: [Arrow], max_bits: Size)
    fails Overflow {
  positions = Map.of_pairs(List.filled_by(states.size, at => (states[at], at)))
  renumbered = arrows.map(arrow => Arrow(positions[arrow.from], positions[arrow.to], arrow.weight))
  for at, rate in take balancing_rates(states.size, renumbered, max_bits) {
    rates[states[at]] = rate
  }
}

pub spec fn traffic_from(state: Int, arrows: [Arrow], rates: [Int]) -> Int {
  arrows.sum(arrow => if arrow.from == state { traffic_on(arrow, rates) } else { 0 })
}

pub spec fn traffic_to(state: Int, arrows: [Arrow], rates: [Int]) -> Int {
  arrows.sum(arrow => if arrow.to == state { traffic_on(arrow, rates) } else { 0 })
}

pub spec fn traffic_on_all(arrows: [Arrow], rates: [Int]) -> Int {
  arrows.sum(arrow => traffic_on(arrow, rates))
}

// Each entry is a state, and the total weight of some arrows that leave it.
spec fn traffic_of(weights: [MapEntry<Int, i128>], rates: [Int]) -> Int {
  weights.sum(entry => value_at(rates, entry.key) * entry.value)
}

pub spec fn traffic_on(arrow: Arrow, rates: [Int]) -> Int {
  value_at(rates, arrow.from) * arrow.weight
}

// A count is never negative, and a state that doesn't exist has none.
pub spec fn value_at(numbers: [Int], state: Int) -> Int {
  claim result >= 0

  if 0 <= state < numbers.size { max(numbers[state], 0) } else { 0 }
}

pub spec fn total_in(states: [Int], visits: [Int]) -> Int {
  states.sum(state => value_at(visits, state))
}

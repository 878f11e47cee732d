// Adds up the traffic that leaves and enters each state. Each state has a rate, and an arrow
// carries its weight times the rate of the state that it leaves. The checks on elimination's
// answers are all made from these totals.
part proofs/traffic

import ./arrow { Arrow, are_within, has_exit }
import ./fraction { Fraction, Overflow, common_numerators, denominator_of_sum }
import ./sums { Term, excess, total_of_terms, value_at, weighted_sum, weighted_value }

// Returns what the arrows out of each state carry.
pub fn leaving_traffic(arrows: [Arrow], rates: [Fraction]) -> List<Fraction> {
  claim result.size == rates.size
  claim every state, each in result {
    each.is_ratio(traffic_from(state, arrows, common_numerators(rates)), denominator_of_sum(rates))
  }

  var weights = List.filled(rates.size, i128(0))
  for at, arrow in arrows {
    invariant every state in 0..rates.size { weights[state] == weight_out(state, arrows[..at]) }

    weights[arrow.from] += arrow.weight
  }

  var totals = List<Fraction>()
  for state in 0..rates.size {
    invariant totals.size == state and every done, each in totals {
      each.is_ratio(traffic_from(done, arrows, common_numerators(rates)), denominator_of_sum(rates))
    }

    proof traffic_is_weighted(state, arrows, common_numerators(rates))
    totals.push(weighted_value(rates, state, weights[state]))
  }

  totals
}

// Returns what the arrows into each state carry.
pub fn entering_traffic(arrows: [Arrow], rates: [Fraction], max_bits: Size) -> List<Fraction>
    fails Overflow {
  claim if succeeds {
    result.size == rates.size and every state, each in result {
      each.is_ratio(traffic_to(state, arrows, common_numerators(rates)), denominator_of_sum(rates))
    }
  }

  var incoming = List.filled(rates.size, List<Term>())
  for at, arrow in arrows {
    invariant incoming.size == rates.size and every state, each in incoming {
      total_of_terms(each, common_numerators(rates))
        == traffic_to(state, arrows[..at], common_numerators(rates))
    }

    incoming[arrow.to].push(Term { state: arrow.from, weight: arrow.weight })
  }

  incoming.map(terms => weighted_sum(terms, rates, max_bits))
}

pub spec fn traffic_from(state: Int, arrows: [Arrow], rates: [Int]) -> Int {
  arrows.sum(arrow => if arrow.from == state { traffic_on(arrow, rates) } else { 0 })
}

pub spec fn traffic_to(state: Int, arrows: [Arrow], rates: [Int]) -> Int {
  arrows.sum(arrow => if arrow.to == state { traffic_on(arrow, rates) } else { 0 })
}

pub spec fn traffic_on(arrow: Arrow, rates: [Int]) -> Int {
  value_at(rates, arrow.from) * arrow.weight
}

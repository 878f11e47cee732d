// Adds up the traffic that leaves and enters each state. Each state has a rate, and an arrow
// carries its weight times the rate of the state that it leaves. The checks on elimination's
// answers are all made from these totals.
part proofs/traffic

import big { Integer }
import ./arrow { Arrow, are_within, has_exit }
import ./fraction {
  Fraction, Overflow, all_over_common_denominator, common_numerators, denominator_of_sum,
  ratio_times_whole, ratios_add,
}
import ./sums { check_sum, excess, value_at }

// Returns what the arrows out of each state carry.
pub fn leaving_traffic(arrows: [Arrow], rates: [Fraction]) -> List<Fraction> {
  claim result.size == rates.size
  claim every state, each in result {
    each.is_ratio(traffic_from(state, arrows, common_numerators(rates)), denominator_of_sum(rates))
  }

  var weights = List.filled(rates.size, i128(0))
  for at, arrow in arrows {
    invariant every state in 0..rates.size { weights[state] == weight_out(state, arrows[..at]) }

    weights[arrow.from] += arrow.weight
  }

  var totals = List<Fraction>()
  for state, rate in rates {
    invariant totals.size == state and every done, each in totals {
      each.is_ratio(traffic_from(done, arrows, common_numerators(rates)), denominator_of_sum(rates))
    }

    weight = whole_weight(weights[state])
    total = rate.mul(weight)
    proof rate_carries(total, rates, state, weight, weight_out(state, arrows))
    proof traffic_is_weighted(state, arrows, common_numerators(rates))
    totals.push(total)
  }

  totals
}

// Returns what the arrows into each state carry.
pub fn entering_traffic(arrows: [Arrow], rates: [Fraction], max_bits: Size) -> List<Fraction>
    fails Overflow {
  claim if succeeds {
    result.size == rates.size and every state, each in result {
      each.is_ratio(traffic_to(state, arrows, common_numerators(rates)), denominator_of_sum(rates))
    }
  }

  var incoming = List.filled(rates.size, List<Arrow>())
  for at, arrow in arrows {
    invariant incoming.size == rates.size and every state, each in incoming {
      traffic_on_all(each, common_numerators(rates))
        == traffic_to(state, arrows[..at], common_numerators(rates))
    }

    incoming[arrow.to].push(arrow)
  }

  incoming.map(each => total_traffic(each, rates, max_bits))
}

// Returns what these arrows carry in all. The weights that leave one state are added up first, so
// that a repeat costs no arithmetic on fractions, which may be long.
pub fn total_traffic(arrows: [Arrow], rates: [Fraction], max_bits: Size) -> Fraction
    fails Overflow {
  spec whole = common_numerators(rates)

  claim if succeeds {
    result.is_ratio(traffic_on_all(arrows, whole), denominator_of_sum(rates))
  }

  sources = weights_by_source(arrows, proof_only(rates))
  var total = Fraction(0)
  for at, source in sources {
    invariant total.is_ratio(traffic_of(sources[..at], whole), denominator_of_sum(rates))

    weight = whole_weight(source.value)
    carried = rates[source.key].mul(weight)
    next = total.add(carried)
    proof rate_carries(carried, rates, source.key, weight, source.value)
    proof ratios_add(
      next,
      total,
      carried,
      traffic_of(sources[..at], whole),
      value_at(whole, source.key) * source.value,
      denominator_of_sum(rates),
    )
    check_sum(next, max_bits)
    total = next
  }

  total
}

// Returns each state that these arrows leave, with their total weight, in the order of first use.
fn weights_by_source(
  arrows: [Arrow],
  rates: ProofOnly<List<Fraction>>,
) -> List<MapEntry<Int, i128>> {
  spec whole = common_numerators(rates)

  claim traffic_of(result, whole) == traffic_on_all(arrows, whole)

  var weights = Map<Int, i128>()
  for at, arrow in arrows {
    invariant traffic_of(weights.entry_list(), whole) == traffic_on_all(arrows[..at], whole)

    weights[arrow.from] = (weights.get(arrow.from) else 0) + arrow.weight
  }

  weights.entry_list()
}

// An i128 holds the total of any list of weights.
fn whole_weight(total: i128) -> Fraction {
  require total >= 0
  claim result.is_ratio(total, 1)

  Fraction.whole(Integer.from_i128(total).magnitude)
}

pub spec fn traffic_from(state: Int, arrows: [Arrow], rates: [Int]) -> Int {
  arrows.sum(arrow => if arrow.from == state { traffic_on(arrow, rates) } else { 0 })
}

pub spec fn traffic_to(state: Int, arrows: [Arrow], rates: [Int]) -> Int {
  arrows.sum(arrow => if arrow.to == state { traffic_on(arrow, rates) } else { 0 })
}

pub spec fn traffic_on_all(arrows: [Arrow], rates: [Int]) -> Int {
  arrows.sum(arrow => traffic_on(arrow, rates))
}

// Each entry is a state, and the total weight of some arrows that leave it.
spec fn traffic_of(weights: [MapEntry<Int, i128>], rates: [Int]) -> Int {
  weights.sum(entry => value_at(rates, entry.key) * entry.value)
}

pub spec fn traffic_on(arrow: Arrow, rates: [Int]) -> Int {
  value_at(rates, arrow.from) * arrow.weight
}

// Adds up fractions that are listed by state, under the limit on their size.
//
// The claims, here and in the modules that use this one, are in whole numbers. They get those by
// putting the fractions over one denominator. The code never does that, since that denominator
// grows with every different weight in the chain.
part proofs/sums

import big { Integer }
import ./fraction {
  Fraction, Overflow, all_over_common_denominator, are_ratios, check_size, common_numerators,
  denominator_of_sum, ratio_times_whole, ratios_add,
}

// A term of a sum, which is the weight times the value that's listed for the state.
pub data Term { state: Int, weight: Int }

pub fn sum_in(states: [Int], visits: [Fraction], max_bits: Size) -> Fraction fails Overflow {
  claim if succeeds { is_sum_in(result, states, visits) }

  var total = Fraction(0)
  for at, state in states {
    invariant is_sum_in(total, states[..at], visits)

    next = total.add(visits[state])
    proof one_more_in_sum(next, total, states[..at], state, visits)
    prove states[..at + 1] == states[..at] + [state]
    check_sum(next, max_bits)
    total = next
  }

  total
}

// The weights for one state are added up first, so that a repeat costs no arithmetic on fractions,
// which may be long.
pub fn weighted_sum(terms: [Term], values: [Fraction], max_bits: Size) -> Fraction fails Overflow {
  spec whole = common_numerators(values)

  claim if succeeds {
    result.is_ratio(total_of_terms(terms, whole), denominator_of_sum(values))
  }

  weights = weights_by_state(terms, proof_only(values))
  var total = Fraction(0)
  for at, entry in weights {
    invariant total.is_ratio(total_of_entries(weights[..at], whole), denominator_of_sum(values))

    product = weighted_value(values, entry.key, entry.value)
    next = total.add(product)
    proof ratios_add(
      next,
      total,
      product,
      total_of_entries(weights[..at], whole),
      value_at(whole, entry.key) * entry.value,
      denominator_of_sum(values),
    )
    check_sum(next, max_bits)
    total = next
  }

  total
}

// Returns each of the terms' states with its total weight, in the order of first use.
fn weights_by_state(terms: [Term], values: ProofOnly<List<Fraction>>) -> List<MapEntry<Int, i128>> {
  spec whole = common_numerators(values)

  claim total_of_entries(result, whole) == total_of_terms(terms, whole)

  var weights = Map<Int, i128>()
  for at, term in terms {
    invariant total_of_entries(weights.entry_list(), whole) == total_of_terms(terms[..at], whole)

    weights[term.state] = (weights.get(term.state) else 0) + term.weight
  }

  weights.entry_list()
}

pub fn weighted_value(values: [Fraction], state: Int, weight: i128) -> Fraction {
  claim result.is_ratio(
    value_at(common_numerators(values), state) * weight,
    denominator_of_sum(values),
  )

  times = whole_weight(weight)
  product = values[state].mul(times)
  proof value_times_whole(product, values, state, times, weight)
  product
}

// An i128 holds the total of any list of weights.
fn whole_weight(total: i128) -> Fraction {
  require total >= 0
  claim result.is_ratio(total, 1)

  Fraction.whole(Integer.from_i128(total).magnitude)
}

// A long sum's denominator can grow with every term, so it's limited. Its numerator only follows,
// and limiting that would refuse a simple answer just because its weights are large.
fn check_sum(total: Fraction, max_bits: Size) fails Overflow {
  check_size(total.denominator, max_bits)
}

pub spec fn is_sum_in(total: Fraction, states: [Int], visits: [Fraction]) -> Bool {
  total.is_ratio(total_in(states, common_numerators(visits)), denominator_of_sum(visits))
}

// A count is never negative, and a state that doesn't exist has none.
pub spec fn value_at(numbers: [Int], state: Int) -> Int {
  claim result >= 0

  if 0 <= state < numbers.size { max(numbers[state], 0) } else { 0 }
}

pub spec fn total_in(states: [Int], visits: [Int]) -> Int {
  states.sum(state => value_at(visits, state))
}

pub spec fn total_of_terms(terms: [Term], values: [Int]) -> Int {
  terms.sum(term => value_at(values, term.state) * term.weight)
}

// Each entry is a state and its weight.
spec fn total_of_entries(weights: [MapEntry<Int, i128>], values: [Int]) -> Int {
  weights.sum(entry => value_at(values, entry.key) * entry.value)
}

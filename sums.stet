// Adds up fractions that are listed by state, under the limit on their size.
//
// The claims, here and in the modules that use this one, are in whole numbers. They get those by
// putting the fractions over one denominator. The code never does that, since that denominator
// grows with every different weight in the chain.
part proofs/sums

import ./fraction {
  Fraction, Overflow, all_over_common_denominator, are_ratios, check_size, common_numerators,
  denominator_of_sum, ratios_add,
}

pub fn sum_in(states: [Int], visits: [Fraction], max_bits: Size) -> Fraction fails Overflow {
  claim if succeeds { is_sum_in(result, states, visits) }

  var total = Fraction(0)
  for at, state in states {
    invariant is_sum_in(total, states[..at], visits)

    next = total.add(visits[state])
    proof one_more_in_sum(next, total, states[..at], state, visits)
    prove states[..at + 1] == states[..at] + [state]
    check_sum(next, max_bits)
    total = next
  }

  total
}

// A long sum's denominator can grow with every term, so it's limited. Its numerator only follows,
// and limiting that would refuse a simple answer just because its weights are large.
pub fn check_sum(total: Fraction, max_bits: Size) fails Overflow {
  check_size(total.denominator, max_bits)
}

pub spec fn is_sum_in(total: Fraction, states: [Int], visits: [Fraction]) -> Bool {
  total.is_ratio(total_in(states, common_numerators(visits)), denominator_of_sum(visits))
}

// A count is never negative, and a state that doesn't exist has none.
pub spec fn value_at(numbers: [Int], state: Int) -> Int {
  claim result >= 0

  if 0 <= state < numbers.size { max(numbers[state], 0) } else { 0 }
}

pub spec fn total_in(states: [Int], visits: [Int]) -> Int {
  states.sum(state => value_at(visits, state))
}

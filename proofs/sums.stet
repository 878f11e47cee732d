// Lemmas about sums of fractions.
part of sums

// How far one list of numbers is above another at a state, once each has been scaled.
pub spec fn excess(a: [Int], times_a: Int, b: [Int], times_b: Int, state: Int) -> Int {
  times_a * value_at(a, state) - times_b * value_at(b, state)
}

pub proof fn total_excess(a: [Int], times_a: Int, b: [Int], times_b: Int, states: [Int]) {
  claim states.sum(state => excess(a, times_a, b, times_b, state))
    == times_a * total_in(states, a) - times_b * total_in(states, b)

  if states.size > 0 {
    total_excess(a, times_a, b, times_b, states[..states.size - 1])
  }
}

proof fn one_more_in_sum(
  next: Fraction,
  total: Fraction,
  states: [Int],
  state: Int,
  visits: [Fraction],
) {
  require 0 <= state < visits.size, is_sum_in(total, states, visits)
  require next.is_ratio(
    total.numerator.value() * visits[state].denominator.value()
      + visits[state].numerator.value() * total.denominator.value(),
    total.denominator.value() * visits[state].denominator.value(),
  )
  claim is_sum_in(next, states + [state], visits)

  whole = common_numerators(visits)
  all_over_common_denominator(visits)
  ratios_add(
    next,
    total,
    visits[state],
    total_in(states, whole),
    value_at(whole, state),
    denominator_of_sum(visits),
  )
}

// A sum is the same over any denominator that the fractions share.
pub proof fn sum_at_scale(
  total: Fraction,
  states: [Int],
  visits: [Fraction],
  tops: [Int],
  bottom: Int,
) {
  require is_sum_in(total, states, visits), are_ratios(visits, tops, bottom)
  claim total.is_ratio(total_in(states, tops), bottom)
  claim (total.numerator.value() > 0) == (total_in(states, tops) > 0)

  (whole, scale) = (common_numerators(visits), denominator_of_sum(visits))
  all_over_common_denominator(visits)
  prove every state in states { excess(whole, bottom, tops, scale, state) == 0 }

  total_excess(whole, bottom, tops, scale, states)
}

proof fn value_times_whole(
  product: Fraction,
  values: [Fraction],
  state: Int,
  weight: Fraction,
  times: Int,
) {
  require 0 <= state < values.size, weight.is_ratio(times, 1)
  require product.is_ratio(
    values[state].numerator.value() * weight.numerator.value(),
    values[state].denominator.value() * weight.denominator.value(),
  )
  claim product.is_ratio(
    value_at(common_numerators(values), state) * times,
    denominator_of_sum(values),
  )

  all_over_common_denominator(values)
  ratio_times_whole(
    product,
    values[state],
    weight,
    value_at(common_numerators(values), state),
    denominator_of_sum(values),
    times,
  )
}

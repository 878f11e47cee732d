// Lemmas about sums of traffic.
part of balance

// What enters some states is what the arrows into them carry, and likewise for what leaves.
pub proof fn traffic_by_arrows(
  state_count: Int,
  arrows: [Arrow],
  rates: [Int],
  is_inside: fn(Int) -> Bool,
) {
  require are_within(arrows, state_count), state_count >= 0
  claim range_list(0, state_count)
      .sum(state => if is_inside(state) { traffic_to(state, arrows, rates) } else { 0 })
    == arrows.sum(arrow => if is_inside(arrow.to) { traffic_on(arrow, rates) } else { 0 })
  claim range_list(0, state_count)
      .sum(state => if is_inside(state) { traffic_from(state, arrows, rates) } else { 0 })
    == arrows.sum(arrow => if is_inside(arrow.from) { traffic_on(arrow, rates) } else { 0 })

  if arrows.last() is some(last) {
    rest = arrows[..arrows.size - 1]
    traffic_by_arrows(state_count, rest, rates, is_inside)
    sum_differs_at(
      range_list(0, state_count),
      last.to,
      state => if is_inside(state) { traffic_to(state, arrows, rates) } else { 0 },
      state => if is_inside(state) { traffic_to(state, rest, rates) } else { 0 },
    )
    sum_differs_at(
      range_list(0, state_count),
      last.from,
      state => if is_inside(state) { traffic_from(state, arrows, rates) } else { 0 },
      state => if is_inside(state) { traffic_from(state, rest, rates) } else { 0 },
    )
  }
}

// This is 1 for an arrow out of the states that are inside, and -1 for an arrow into them.
pub spec fn crossing(arrow: Arrow, inside: [Int]) -> Int {
  (if inside.has(arrow.from) { 1 } else { 0 }) - (if inside.has(arrow.to) { 1 } else { 0 })
}

pub spec fn outflow(arrows: [Arrow], rates: [Int], inside: [Int]) -> Int {
  arrows.sum(arrow => crossing(arrow, inside) * traffic_on(arrow, rates))
}

// If each state inside is balanced, but for what's added at one, then just that much flows out.
pub proof fn outflow_is_what_is_added(
  state_count: Int,
  arrows: [Arrow],
  rates: [Int],
  inside: [Int],
  start: Int,
  added: Int,
) {
  require are_within(arrows, state_count), 0 <= start < state_count
  require every state in 0..state_count {
    if inside.has(state) {
      traffic_from(state, arrows, rates)
        == traffic_to(state, arrows, rates) + (if state == start { added } else { 0 })
    }
  }

  claim outflow(arrows, rates, inside) == if inside.has(start) { added } else { 0 }

  traffic_by_arrows(state_count, arrows, rates, state => inside.has(state))
  outflow_splits(arrows, rates, inside)
  sum_differs_at(
    range_list(0, state_count),
    start,
    state => if inside.has(state) { traffic_from(state, arrows, rates) } else { 0 },
    state => if inside.has(state) { traffic_to(state, arrows, rates) } else { 0 },
  )
}

proof fn outflow_splits(arrows: [Arrow], rates: [Int], inside: [Int]) {
  claim outflow(arrows, rates, inside)
    == arrows.sum(arrow => if inside.has(arrow.from) { traffic_on(arrow, rates) } else { 0 })
      - arrows.sum(arrow => if inside.has(arrow.to) { traffic_on(arrow, rates) } else { 0 })

  if arrows.size > 0 { outflow_splits(arrows[..arrows.size - 1], rates, inside) }
}

pub spec fn have_weight(arrows: [Arrow]) -> Bool {
  every arrow in arrows { arrow.weight > 0 }
}

// How far one list of numbers is above another at a state, once each has been scaled.
pub spec fn excess(a: [Int], times_a: Int, b: [Int], times_b: Int, state: Int) -> Int {
  times_a * value_at(a, state) - times_b * value_at(b, state)
}

proof fn excess_outflow(
  arrows: [Arrow],
  a: [Int],
  times_a: Int,
  b: [Int],
  times_b: Int,
  inside: [Int],
) {
  claim times_a * outflow(arrows, a, inside) - times_b * outflow(arrows, b, inside) == arrows.sum(
    arrow => crossing(arrow, inside) * arrow.weight * excess(a, times_a, b, times_b, arrow.from)
  )

  if arrows.size > 0 {
    excess_outflow(arrows[..arrows.size - 1], a, times_a, b, times_b, inside)
  }
}

// The excess can only flow out of the states that have it. So if none does, no arrow leaves them.
pub proof fn excess_is_trapped(
  arrows: [Arrow],
  a: [Int],
  times_a: Int,
  b: [Int],
  times_b: Int,
  inside: [Int],
) {
  require have_weight(arrows),
    times_a * outflow(arrows, a, inside) == times_b * outflow(arrows, b, inside)
  require every arrow in arrows {
    if inside.has(arrow.from) or inside.has(arrow.to) {
      inside.has(arrow.from) == (excess(a, times_a, b, times_b, arrow.from) > 0)
    }
  }

  claim every arrow in arrows {
    if inside.has(arrow.from) { inside.has(arrow.to) }
  }

  excess_outflow(arrows, a, times_a, b, times_b, inside)

  // No arrow's term is negative, and they sum to zero.
  terms_are_zero(
    arrows,
    arrow => crossing(arrow, inside) * arrow.weight * excess(a, times_a, b, times_b, arrow.from),
  )
}

// If no arrow leaves some states and nothing piles up there, then no traffic enters them.
pub proof fn nothing_enters(arrows: [Arrow], rates: [Int], inside: [Int]) {
  require have_weight(arrows), outflow(arrows, rates, inside) >= 0
  require every arrow in arrows {
    if inside.has(arrow.from) { inside.has(arrow.to) }
  }

  claim outflow(arrows, rates, inside) == 0
  claim every arrow in arrows {
    if inside.has(arrow.to) and not inside.has(arrow.from) { value_at(rates, arrow.from) == 0 }
  }

  // No arrow's inflow is negative, and together they bring nothing in.
  terms_are_zero(arrows, arrow => -crossing(arrow, inside) * traffic_on(arrow, rates))
}

pub proof fn terms_are_zero(arrows: [Arrow], term: fn(Arrow) -> Int) {
  require every arrow in arrows { term(arrow) >= 0 }, arrows.sum(term) <= 0
  claim arrows.sum(term) == 0 and every arrow in arrows { term(arrow) == 0 }
}

pub spec fn weight_out(state: Int, arrows: [Arrow]) -> Int {
  arrows.sum(arrow => if arrow.from == state { arrow.weight } else { 0 })
}

proof fn departures_are_weighted(state: Int, arrows: [Arrow], rates: [Int]) {
  claim traffic_from(state, arrows, rates) == value_at(rates, state) * weight_out(state, arrows)

  if arrows.size > 0 {
    departures_are_weighted(state, arrows[..arrows.size - 1], rates)
  }
}

pub proof fn departures_follow_rate(state: Int, arrows: [Arrow], rates: [Int]) {
  require have_weight(arrows)
  claim traffic_from(state, arrows, rates) == value_at(rates, state) * weight_out(state, arrows)
  claim weight_out(state, arrows) >= 0
    and (weight_out(state, arrows) > 0) == has_exit(arrows, state)

  if arrows.size > 0 {
    departures_follow_rate(state, arrows[..arrows.size - 1], rates)
  }
}

pub proof fn excess_follows_rate(
  state: Int,
  arrows: [Arrow],
  a: [Int],
  times_a: Int,
  b: [Int],
  times_b: Int,
) {
  require have_weight(arrows), has_exit(arrows, state)
  claim (excess(a, times_a, b, times_b, state) > 0)
    == (times_a * traffic_from(state, arrows, a) > times_b * traffic_from(state, arrows, b))

  departures_follow_rate(state, arrows, a)
  departures_follow_rate(state, arrows, b)
}

pub proof fn no_excess_arrives(
  state: Int,
  arrows: [Arrow],
  a: [Int],
  times_a: Int,
  b: [Int],
  times_b: Int,
) {
  require have_weight(arrows),
    every arrow in arrows { excess(a, times_a, b, times_b, arrow.from) <= 0 }
  claim times_a * traffic_to(state, arrows, a) <= times_b * traffic_to(state, arrows, b)

  if arrows.last() is some(last) {
    no_excess_arrives(state, arrows[..arrows.size - 1], a, times_a, b, times_b)
    prove excess(a, times_a, b, times_b, last.from) * last.weight <= 0
  }
}

// The states where one steady state is above the other can't be left, so they'd be the whole group.
proof fn no_share_is_above(
  a: SteadyState,
  b: SteadyState,
  state_count: Int,
  arrows: [Arrow],
  group: [Int],
  state: Int,
) {
  require are_within(arrows, state_count), have_weight(arrows), is_closed_group(arrows, group)
  require group.has(state), 0 <= state < state_count
  require a.is_right(state_count, arrows), b.is_right(state_count, arrows)
  claim excess(a.visits, total_in(group, b.visits), b.visits, total_in(group, a.visits), state) <= 0

  (times_a, times_b) = (total_in(group, b.visits), total_in(group, a.visits))
  above = group.filter(each => excess(a.visits, times_a, b.visits, times_b, each) > 0)
  outflow_is_what_is_added(state_count, arrows, a.rates, group, state, 0)
  outflow_is_what_is_added(state_count, arrows, a.rates, above, state, 0)
  outflow_is_what_is_added(state_count, arrows, b.rates, above, state, 0)
  nothing_enters(arrows, a.rates, group)
  prove times_b >= 0
  prove every arrow in arrows {
    if above.has(arrow.from) or above.has(arrow.to) {
      above.has(arrow.from) == (excess(a.rates, times_a, b.rates, times_b, arrow.from) > 0)
    }
  } by {
    excess_follows_rate(arrow.from, arrows, a.rates, times_a, b.rates, times_b)
    prove value_at(a.visits, arrow.from) == traffic_from(arrow.from, arrows, a.rates)
    prove value_at(b.visits, arrow.from) == traffic_from(arrow.from, arrows, b.rates)
    cases group.has(arrow.from)
  }

  excess_is_trapped(arrows, a.rates, times_a, b.rates, times_b, above)
  if above.has(state) {
    stays_among(arrows, above, state)
    prove every each in group { above.has(each) }
    total_excess(a.visits, times_a, b.visits, times_b, group)
    sum_bounds(group, each => min(excess(a.visits, times_a, b.visits, times_b, each), 1), 1, 1)
  }
}

pub proof fn total_excess(a: [Int], times_a: Int, b: [Int], times_b: Int, states: [Int]) {
  claim states.sum(state => excess(a, times_a, b, times_b, state))
    == times_a * total_in(states, a) - times_b * total_in(states, b)

  if states.size > 0 {
    total_excess(a, times_a, b, times_b, states[..states.size - 1])
  }
}

// A closed group has only one steady state, apart from its scale.
pub proof fn steady_states_agree(
  a: SteadyState,
  b: SteadyState,
  state_count: Int,
  arrows: [Arrow],
  group: [Int],
  state: Int,
) {
  require are_within(arrows, state_count), have_weight(arrows), is_closed_group(arrows, group)
  require group.has(state), 0 <= state < state_count
  require a.is_right(state_count, arrows), b.is_right(state_count, arrows)
  claim total_in(group, b.visits) * value_at(a.visits, state)
    == total_in(group, a.visits) * value_at(b.visits, state)

  no_share_is_above(a, b, state_count, arrows, group, state)
  no_share_is_above(b, a, state_count, arrows, group, state)
}

proof fn rate_carries(
  carried: Fraction,
  rates: [Fraction],
  state: Int,
  weight: Fraction,
  times: Int,
) {
  require 0 <= state < rates.size, weight.is_ratio(times, 1)
  require carried.is_ratio(
    rates[state].numerator.value() * weight.numerator.value(),
    rates[state].denominator.value() * weight.denominator.value(),
  )
  claim carried.is_ratio(
    value_at(common_numerators(rates), state) * times,
    denominator_of_sum(rates),
  )

  all_over_common_denominator(rates)
  ratio_times_whole(
    carried,
    rates[state],
    weight,
    value_at(common_numerators(rates), state),
    denominator_of_sum(rates),
    times,
  )
}

proof fn balanced_rates_are_steady(arrows: [Arrow], rates: [Fraction], traffic: [Fraction]) {
  spec whole = common_numerators(rates)
  spec scale = denominator_of_sum(rates)

  require traffic.size == rates.size,
    every state, each in traffic {
      each.is_ratio(traffic_from(state, arrows, whole), scale)
        and each.is_ratio(traffic_to(state, arrows, whole), scale)
    }

  claim steady_at(arrows, rates).is_right(rates.size, arrows)

  prove every state in 0..rates.size {
    traffic_from(state, arrows, whole) == traffic_to(state, arrows, whole)
      and traffic_from(state, arrows, whole) >= 0
  } by {
    (from, to) = (traffic_from(state, arrows, whole), traffic_to(state, arrows, whole))
    tops_are_in_proportion(traffic[state], from, scale, to, scale)
  }
}

proof fn one_more_in_sum(
  next: Fraction,
  total: Fraction,
  states: [Int],
  state: Int,
  visits: [Fraction],
) {
  require 0 <= state < visits.size, is_sum_in(total, states, visits)
  require next.is_ratio(
    total.numerator.value() * visits[state].denominator.value()
      + visits[state].numerator.value() * total.denominator.value(),
    total.denominator.value() * visits[state].denominator.value(),
  )
  claim is_sum_in(next, states + [state], visits)

  whole = common_numerators(visits)
  all_over_common_denominator(visits)
  ratios_add(
    next,
    total,
    visits[state],
    total_in(states, whole),
    value_at(whole, state),
    denominator_of_sum(visits),
  )
}

// A sum is the same over any denominator that the fractions share.
pub proof fn sum_at_scale(
  total: Fraction,
  states: [Int],
  visits: [Fraction],
  tops: [Int],
  bottom: Int,
) {
  require is_sum_in(total, states, visits), are_ratios(visits, tops, bottom)
  claim total.is_ratio(total_in(states, tops), bottom)
  claim (total.numerator.value() > 0) == (total_in(states, tops) > 0)

  (whole, scale) = (common_numerators(visits), denominator_of_sum(visits))
  all_over_common_denominator(visits)
  prove every state in states { excess(whole, bottom, tops, scale, state) == 0 }

  total_excess(whole, bottom, tops, scale, states)
}

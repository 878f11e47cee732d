// Lemmas about steady states.
part of steady_state

// The states where one steady state is above the other can't be left, so they'd be the whole group.
proof fn no_share_is_above(
  a: SteadyState,
  b: SteadyState,
  state_count: Int,
  arrows: [Arrow],
  group: [Int],
  state: Int,
) {
  require are_within(arrows, state_count), have_weight(arrows), is_closed_group(arrows, group)
  require group.has(state), 0 <= state < state_count
  require a.is_right(state_count, arrows), b.is_right(state_count, arrows)
  claim excess(a.visits, total_in(group, b.visits), b.visits, total_in(group, a.visits), state) <= 0

  (times_a, times_b) = (total_in(group, b.visits), total_in(group, a.visits))
  above = group.filter(each => excess(a.visits, times_a, b.visits, times_b, each) > 0)
  outflow_is_what_is_added(state_count, arrows, a.rates, group, state, 0)
  outflow_is_what_is_added(state_count, arrows, a.rates, above, state, 0)
  outflow_is_what_is_added(state_count, arrows, b.rates, above, state, 0)
  nothing_enters(arrows, a.rates, group)
  prove times_b >= 0
  prove every arrow in arrows {
    if above.has(arrow.from) or above.has(arrow.to) {
      above.has(arrow.from) == (excess(a.rates, times_a, b.rates, times_b, arrow.from) > 0)
    }
  } by {
    excess_follows_rate(arrow.from, arrows, a.rates, times_a, b.rates, times_b)
    prove value_at(a.visits, arrow.from) == traffic_from(arrow.from, arrows, a.rates)
    prove value_at(b.visits, arrow.from) == traffic_from(arrow.from, arrows, b.rates)
    cases group.has(arrow.from)
  }

  excess_is_trapped(arrows, a.rates, times_a, b.rates, times_b, above)
  if above.has(state) {
    stays_among(arrows, above, state)
    prove every each in group { above.has(each) }
    total_excess(a.visits, times_a, b.visits, times_b, group)
    sum_bounds(group, each => min(excess(a.visits, times_a, b.visits, times_b, each), 1), 1, 1)
  }
}

// A closed group has only one steady state, apart from its scale.
pub proof fn steady_states_agree(
  a: SteadyState,
  b: SteadyState,
  state_count: Int,
  arrows: [Arrow],
  group: [Int],
  state: Int,
) {
  require are_within(arrows, state_count), have_weight(arrows), is_closed_group(arrows, group)
  require group.has(state), 0 <= state < state_count
  require a.is_right(state_count, arrows), b.is_right(state_count, arrows)
  claim total_in(group, b.visits) * value_at(a.visits, state)
    == total_in(group, a.visits) * value_at(b.visits, state)

  no_share_is_above(a, b, state_count, arrows, group, state)
  no_share_is_above(b, a, state_count, arrows, group, state)
}

proof fn balanced_rates_are_steady(arrows: [Arrow], rates: [Fraction], traffic: [Fraction]) {
  spec whole = common_numerators(rates)
  spec scale = denominator_of_sum(rates)

  require traffic.size == rates.size,
    every state, each in traffic {
      each.is_ratio(traffic_from(state, arrows, whole), scale)
        and each.is_ratio(traffic_to(state, arrows, whole), scale)
    }

  claim steady_at(arrows, rates).is_right(rates.size, arrows)

  prove every state in 0..rates.size {
    traffic_from(state, arrows, whole) == traffic_to(state, arrows, whole)
      and traffic_from(state, arrows, whole) >= 0
  } by {
    (from, to) = (traffic_from(state, arrows, whole), traffic_to(state, arrows, whole))
    tops_are_in_proportion(traffic[state], from, scale, to, scale)
  }
}

// Lemmas about tallies.
part of tally

// As many walks stop as start.
pub proof fn every_walk_stops(tally: Tally, state_count: Int, arrows: [Arrow], start: Int) {
  require are_within(arrows, state_count),
    0 <= start < state_count,
    tally.is_right(state_count, arrows, start)
  claim range_list(0, state_count)
      .sum(state => if has_exit(arrows, state) { 0 } else { value_at(tally.visits, state) })
    == tally.walks

  states = range_list(0, state_count)
  traffic_by_arrows(state_count, arrows, tally.rates, _ => true)
  traffic_by_arrows(state_count, arrows, tally.rates, state => has_exit(arrows, state))
  sum_differs_at(
    states,
    start,
    state => value_at(tally.visits, state),
    state => traffic_to(state, arrows, tally.rates),
  )
  sum_same(
    arrows,
    arrow => if has_exit(arrows, arrow.from) { traffic_on(arrow, tally.rates) } else { 0 },
    arrow => traffic_on(arrow, tally.rates),
  )
  sum_same(
    states,
    state => if has_exit(arrows, state) { value_at(tally.visits, state) } else { 0 },
    state => if has_exit(arrows, state) { traffic_from(state, arrows, tally.rates) } else { 0 },
  )
}

proof fn tally_outflow(tally: Tally, state_count: Int, arrows: [Arrow], start: Int, inside: [Int]) {
  require are_within(arrows, state_count),
    0 <= start < state_count,
    tally.is_right(state_count, arrows, start)
  require every state in inside { has_exit(arrows, state) }
  claim outflow(arrows, tally.rates, inside) == if inside.has(start) { tally.walks } else { 0 }

  outflow_is_what_is_added(state_count, arrows, tally.rates, inside, start, tally.walks)
}

// No walk visits states that it could neither leave nor stop in.
proof fn trap_is_not_visited(
  tally: Tally,
  state_count: Int,
  arrows: [Arrow],
  start: Int,
  inside: [Int],
  state: Int,
) {
  require are_within(arrows, state_count),
    have_weight(arrows),
    0 <= start < state_count,
    tally.is_right(state_count, arrows, start)
  require every each in inside { has_exit(arrows, each) }, inside.has(state)
  require every arrow in arrows {
    if inside.has(arrow.from) { inside.has(arrow.to) }
  }

  claim value_at(tally.visits, state) == 0

  tally_outflow(tally, state_count, arrows, start, inside)
  nothing_enters(arrows, tally.rates, inside)
  prove every arrow in arrows {
    if leads_to(arrows, start, arrow.from) { value_at(tally.rates, arrow.from) > 0 }
  } by {
    traffic_follows_rate(arrow.from, arrows, tally.rates)
  }

  stays_outside(state_count, arrows, inside, start, state)
}

// The states where one tally is above the other would be a trap, and one that's visited.
proof fn no_rate_is_above(
  a: Tally,
  b: Tally,
  state_count: Int,
  arrows: [Arrow],
  start: Int,
  state: Int,
) {
  require are_within(arrows, state_count),
    have_weight(arrows),
    0 <= start < state_count,
    has_exit(arrows, state)
  require a.is_right(state_count, arrows, start), b.is_right(state_count, arrows, start)
  claim excess(a.rates, b.walks, b.rates, a.walks, state) <= 0

  (times_a, times_b) = (b.walks, a.walks)
  above = arrows
    .map(arrow => arrow.from)
    .filter(each => excess(a.rates, times_a, b.rates, times_b, each) > 0)

  tally_outflow(a, state_count, arrows, start, above)
  tally_outflow(b, state_count, arrows, start, above)  // Once scaled, the two outflows are equal.
  excess_is_trapped(arrows, a.rates, times_a, b.rates, times_b, above)
  if above.has(state) {
    trap_is_not_visited(a, state_count, arrows, start, above, state)
    traffic_follows_rate(state, arrows, a.rates)
  }
}

proof fn no_visits_are_above(
  a: Tally,
  b: Tally,
  state_count: Int,
  arrows: [Arrow],
  start: Int,
  state: Int,
) {
  require are_within(arrows, state_count),
    have_weight(arrows),
    0 <= start < state_count,
    0 <= state < state_count
  require a.is_right(state_count, arrows, start), b.is_right(state_count, arrows, start)
  claim excess(a.visits, b.walks, b.visits, a.walks, state) <= 0

  prove every arrow in arrows { excess(a.rates, b.walks, b.rates, a.walks, arrow.from) <= 0 } by {
    no_rate_is_above(a, b, state_count, arrows, start, arrow.from)
  }

  no_excess_arrives(state, arrows, a.rates, b.walks, b.rates, a.walks)
}

// The equations have only one solution, apart from its scale.
pub proof fn tallies_agree(a: Tally, b: Tally, state_count: Int, arrows: [Arrow], start: Int) {
  require are_within(arrows, state_count), have_weight(arrows), 0 <= start < state_count
  require a.is_right(state_count, arrows, start), b.is_right(state_count, arrows, start)
  claim every state in 0..state_count {
    b.walks * value_at(a.visits, state) == a.walks * value_at(b.visits, state)
  }

  prove every state in 0..state_count {
    b.walks * value_at(a.visits, state) == a.walks * value_at(b.visits, state)
  } by {
    no_visits_are_above(a, b, state_count, arrows, start, state)
    no_visits_are_above(b, a, state_count, arrows, start, state)
  }
}

proof fn checked_rates_are_right(
  arrows: [Arrow],
  start: Int,
  rates: [Fraction],
  visits: [Fraction],
  leaving: [Fraction],
) {
  spec whole = common_numerators(rates)
  spec walks = denominator_of_sum(rates)
  spec tally = tally_at(arrows, start, rates)

  require visits.size == rates.size, leaving.size == rates.size
  require every state in 0..rates.size {
    visits[state].is_ratio(
      (if state == start { walks } else { 0 }) + traffic_to(state, arrows, whole),
      walks,
    )
      and leaving[state].is_ratio(traffic_from(state, arrows, whole), walks)
      and (visits[state].numerator.value() > 0) == leads_to(arrows, start, state)
      and (not has_exit(arrows, state) or visits[state] == leaving[state])
  }

  claim tally.is_right(rates.size, arrows, start) and are_ratios(visits, tally.visits, walks)

  prove every state in 0..rates.size {
    tally.visits[state] >= 0
      and (tally.visits[state] > 0) == leads_to(arrows, start, state)
      and (not has_exit(arrows, state) or tally.visits[state] == traffic_from(state, arrows, whole))
  } by {
    ratio_has_sign(visits[state], tally.visits[state], walks)
    if has_exit(arrows, state) {
      tops_are_in_proportion(
        visits[state],
        tally.visits[state],
        walks,
        traffic_from(state, arrows, whole),
        walks,
      )
    }
  }
}

// Each walk makes one visit that no step follows.
pub proof fn steps_follow_visits(
  tally: Tally,
  state_count: Int,
  arrows: [Arrow],
  start: Int,
  on_the_way: [Int],
) {
  require are_within(arrows, state_count),
    0 <= start < state_count,
    tally.is_right(state_count, arrows, start)
  require on_the_way == range_list(0, state_count).filter(state => has_exit(arrows, state))
  claim total_in(on_the_way, tally.visits)
    == total_in(range_list(0, state_count), tally.visits) - tally.walks

  every_walk_stops(tally, state_count, arrows, start)
}

// Lemmas about tallies.
part of tally

// As many walks stop as start.
pub proof fn every_walk_stops(tally: Tally, state_count: Int, arrows: [Arrow], start: Int) {
  require are_within(arrows, state_count),
    0 <= start < state_count,
    tally.is_right(state_count, arrows, start)
  claim range_list(0, state_count)
      .sum(state => if has_exit(arrows, state) { 0 } else { value_at(tally.visits, state) })
    == tally.walks.value()

  states = range_list(0, state_count)
  traffic_by_arrows(state_count, arrows, tally.rates, _ => true)
  traffic_by_arrows(state_count, arrows, tally.rates, state => has_exit(arrows, state))
  sum_differs_at(
    states,
    start,
    state => value_at(tally.visits, state),
    state => traffic_to(state, arrows, tally.rates),
  )
  prove states.sum(state => value_at(tally.visits, state))
    == tally.walks.value() + arrows.sum(arrow => traffic_on(arrow, tally.rates))
  sum_same(
    arrows,
    arrow => if has_exit(arrows, arrow.from) { traffic_on(arrow, tally.rates) } else { 0 },
    arrow => traffic_on(arrow, tally.rates),
  )
  sum_same(
    states,
    state => if has_exit(arrows, state) { value_at(tally.visits, state) } else { 0 },
    state => if has_exit(arrows, state) { traffic_from(state, arrows, tally.rates) } else { 0 },
  )
}

// Lemmas that show that outcomes, which look ahead from every start, count the same steps as a
// tally, which follows the walks from one.
part of outcomes

// Both sides add up each arrow's traffic times the value where it leads.
proof fn ahead_or_behind(state_count: Int, arrows: [Arrow], rates: [Int], values: [Int]) {
  spec states = range_list(0, state_count)

  require are_within(arrows, state_count), state_count >= 0

  claim states.sum(state => value_at(rates, state) * traffic_ahead(state, arrows, values))
    == states.sum(state => value_at(values, state) * traffic_to(state, arrows, rates))

  if arrows.last() is some(last) {
    rest = arrows[..arrows.size - 1]
    ahead_or_behind(state_count, rest, rates, values)
    sum_differs_at(
      states,
      last.from,
      state => value_at(rates, state) * traffic_ahead(state, arrows, values),
      state => value_at(rates, state) * traffic_ahead(state, rest, values),
    )
    sum_differs_at(
      states,
      last.to,
      state => value_at(values, state) * traffic_to(state, arrows, rates),
      state => value_at(values, state) * traffic_to(state, rest, rates),
    )
  }
}

spec fn steps_out_of(state: Int, arrows: [Arrow], tally: Tally) -> Int {
  if has_exit(arrows, state) { value_at(tally.visits, state) } else { 0 }
}

// The steps still to come at a state's visits are those that leave it, and those that come after.
proof fn steps_to_come(
  counts: Outcomes,
  tally: Tally,
  state_count: Int,
  arrows: [Arrow],
  goals: [Int],
  start: Int,
  state: Int,
) {
  spec until = stopping_at(arrows, goals)

  require counts.solve(state_count, arrows, goals), tally.is_right(state_count, until, start)
  require 0 <= state < state_count
  require if leads_to(until, start, state) { value_at(counts.arrived, state) == counts.walks }

  claim value_at(counts.steps, state) * value_at(tally.visits, state)
    == counts.walks * steps_out_of(state, until, tally)
      + value_at(tally.rates, state) * traffic_ahead(state, until, counts.steps)

  traffic_follows_rate(state, until, tally.rates)
  traffic_follows_rate(state, until, counts.arrived)
  traffic_follows_rate(state, until, counts.steps)
  if not has_exit(until, state) {
    // It's a goal, or it leads to none.
    prove value_at(counts.steps, state) == 0
  } else if leads_to(until, start, state) {
    prove not goals.has(state)
    other_arrows_add_nothing(state, arrows, each => not goals.has(each.from), counts.arrived)
    other_arrows_add_nothing(state, arrows, each => not goals.has(each.from), counts.steps)
    prove traffic_ahead(state, until, counts.steps)
      == (value_at(counts.steps, state) - counts.walks) * weight_out(state, until)
  }
}

pub proof fn sure_steps_are_tallied(
  counts: Outcomes,
  tally: Tally,
  state_count: Int,
  arrows: [Arrow],
  goals: [Int],
  start: Int,
) {
  spec until = stopping_at(arrows, goals)
  spec states = range_list(0, state_count)

  require counts.solve(state_count, arrows, goals), tally.is_right(state_count, until, start)
  require 0 <= start < state_count, value_at(counts.arrived, start) == counts.walks

  claim tally.walks * value_at(counts.steps, start)
    == counts.walks * (total_in(states, tally.visits) - tally.walks)

  sure_walks_stay_sure(counts, state_count, arrows, goals, start)
  prove every state in states {
    value_at(counts.steps, state) * value_at(tally.visits, state)
      == counts.walks * steps_out_of(state, until, tally)
        + value_at(tally.rates, state) * traffic_ahead(state, until, counts.steps)
  } by {
    steps_to_come(counts, tally, state_count, arrows, goals, start, state)
  }

  sum_of_parts(
    states,
    state => value_at(counts.steps, state) * value_at(tally.visits, state),
    counts.walks,
    state => steps_out_of(state, until, tally),
    state => value_at(tally.rates, state) * traffic_ahead(state, until, counts.steps),
  )
  ahead_or_behind(state_count, until, tally.rates, counts.steps)
  sum_differs_at(
    states,
    start,
    state => value_at(counts.steps, state) * value_at(tally.visits, state),
    state => value_at(counts.steps, state) * traffic_to(state, until, tally.rates),
  )
  every_walk_stops(tally, state_count, until, start)
  sum_of_parts(
    states,
    state => value_at(tally.visits, state),
    1,
    state => steps_out_of(state, until, tally),
    state => if has_exit(until, state) { 0 } else { value_at(tally.visits, state) },
  )
}

proof fn sum_of_parts(
  states: [Int],
  whole: fn(Int) -> Int,
  times: Int,
  first: fn(Int) -> Int,
  second: fn(Int) -> Int,
) {
  require every state in states { whole(state) == times * first(state) + second(state) }
  claim states.sum(whole) == times * states.sum(first) + states.sum(second)

  if states.size > 0 {
    sum_of_parts(states[..states.size - 1], whole, times, first, second)
  }
}

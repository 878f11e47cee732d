// Lemmas that bound outcomes. They all rest on one idea: a number that's the average of those one
// step ahead can only be the highest if those are just as high, and so on all the way to a goal.
part of outcomes

// The excess at the state is the average of the excesses one step ahead.
spec fn is_level(
  state: Int,
  arrows: [Arrow],
  a: [Int],
  times_a: Int,
  b: [Int],
  times_b: Int,
) -> Bool {
  times_a * traffic_from(state, arrows, a) - times_b * traffic_from(state, arrows, b)
    == times_a * traffic_ahead(state, arrows, a) - times_b * traffic_ahead(state, arrows, b)
}

spec fn drop_along(
  arrow: Arrow,
  state: Int,
  a: [Int],
  times_a: Int,
  b: [Int],
  times_b: Int,
) -> Int {
  if arrow.from != state { return 0 }
  arrow.weight * (excess(a, times_a, b, times_b, state) - excess(a, times_a, b, times_b, arrow.to))
}

proof fn drops_add_up(state: Int, arrows: [Arrow], a: [Int], times_a: Int, b: [Int], times_b: Int) {
  claim arrows.sum(arrow => drop_along(arrow, state, a, times_a, b, times_b))
    == times_a * (traffic_from(state, arrows, a) - traffic_ahead(state, arrows, a))
      - times_b * (traffic_from(state, arrows, b) - traffic_ahead(state, arrows, b))

  if arrows.size > 0 {
    drops_add_up(state, arrows[..arrows.size - 1], a, times_a, b, times_b)
  }
}

proof fn peak_goes_on(
  step: Arrow,
  arrows: [Arrow],
  a: [Int],
  times_a: Int,
  b: [Int],
  times_b: Int,
) {
  spec peak = excess(a, times_a, b, times_b, step.from)

  require have_weight(arrows), arrows.has(step), is_level(step.from, arrows, a, times_a, b, times_b)
  require every arrow in arrows { excess(a, times_a, b, times_b, arrow.to) <= peak }

  claim excess(a, times_a, b, times_b, step.to) == peak

  drops_add_up(step.from, arrows, a, times_a, b, times_b)
  terms_are_zero(arrows, arrow => drop_along(arrow, step.from, a, times_a, b, times_b))
}

// If every state at the peak is level, then so is all that it leads to.
proof fn peak_is_kept(
  state_count: Int,
  arrows: [Arrow],
  a: [Int],
  times_a: Int,
  b: [Int],
  times_b: Int,
  from: Int,
) {
  spec peak = excess(a, times_a, b, times_b, from)

  require are_within(arrows, state_count), have_weight(arrows), 0 <= from < state_count
  require every state in 0..state_count {
    excess(a, times_a, b, times_b, state) <= peak
      and (excess(a, times_a, b, times_b, state) < peak
        or is_level(state, arrows, a, times_a, b, times_b))
  }

  claim every to: Int {
    if leads_to(arrows, from, to) {
      0 <= to < state_count and excess(a, times_a, b, times_b, to) == peak
    }
  }

  states = range_list(0, state_count)
  at_peak = states.filter(state => excess(a, times_a, b, times_b, state) == peak)
  prove states[from] == from
  prove every arrow in arrows {
    if at_peak.has(arrow.from) { at_peak.has(arrow.to) }
  } by {
    peak_goes_on(arrow, arrows, a, times_a, b, times_b)
    prove states[arrow.to] == arrow.to
  }

  stays_among(arrows, at_peak, from)
}

spec fn highest(state_count: Int, a: [Int], times_a: Int, b: [Int], times_b: Int) -> Int {
  claim state_count <= 0 or 0 <= result < state_count
  claim every state in 0..state_count {
    excess(a, times_a, b, times_b, state) <= excess(a, times_a, b, times_b, result)
  }

  decreases max(state_count, 0)

  if state_count <= 1 { return 0 }
  (best, last) = (highest(state_count - 1, a, times_a, b, times_b), state_count - 1)
  if excess(a, times_a, b, times_b, last) > excess(a, times_a, b, times_b, best) {
    last
  } else {
    best
  }
}

// The highest excess would be a goal's too, and no goal has any.
proof fn none_is_in_excess(
  state_count: Int,
  arrows: [Arrow],
  goals: [Int],
  a: [Int],
  times_a: Int,
  b: [Int],
  times_b: Int,
) {
  require are_within(arrows, state_count), have_weight(arrows)
  require every state in 0..state_count {
    if excess(a, times_a, b, times_b, state) > 0 {
      not goals.has(state)
        and leads_to_any(arrows, state, goals)
        and is_level(state, arrows, a, times_a, b, times_b)
    }
  }

  claim every state in 0..state_count { excess(a, times_a, b, times_b, state) <= 0 }

  top = highest(state_count, a, times_a, b, times_b)
  if state_count > 0 and excess(a, times_a, b, times_b, top) > 0 {
    peak_is_kept(state_count, arrows, a, times_a, b, times_b, top)
  }
}

proof fn same_values_are_level(state: Int, arrows: [Arrow], values: [Int]) {
  require every arrow in arrows {
    if arrow.from == state { value_at(values, arrow.to) == value_at(values, state) }
  }

  claim traffic_from(state, arrows, values) == traffic_ahead(state, arrows, values)

  if arrows.size > 0 {
    same_values_are_level(state, arrows[..arrows.size - 1], values)
  }
}

// This holds too where no walk can arrive, since none can one step later.
proof fn arrived_are_level(
  counts: Outcomes,
  state_count: Int,
  arrows: [Arrow],
  goals: [Int],
  state: Int,
) {
  require counts.solve(state_count, arrows, goals), 0 <= state < state_count, not goals.has(state)
  claim traffic_from(state, arrows, counts.arrived) == traffic_ahead(state, arrows, counts.arrived)

  if not leads_to_any(arrows, state, goals) {
    prove every arrow in arrows {
      if arrow.from == state { value_at(counts.arrived, arrow.to) == 0 }
    } by {
      route_leads(arrows, Route { states: [state, arrow.to] }, state, arrow.to)
      if goals.first_where(goal => leads_to(arrows, arrow.to, goal)) is some(goal) {
        leads_on(arrows, state, arrow.to, goal)
      }
    }
  }
}

pub spec fn Outcomes.solve(self, state_count: Int, arrows: [Arrow], goals: [Int]) -> Bool {
  are_within(arrows, state_count) and have_weight(arrows) and @are_right(state_count, arrows, goals)
}

pub proof fn at_most_all_arrive(counts: Outcomes, state_count: Int, arrows: [Arrow], goals: [Int]) {
  require counts.solve(state_count, arrows, goals)
  claim every state in 0..state_count { value_at(counts.arrived, state) <= counts.walks }

  ones = range_list(0, state_count).map(_ => 1)
  prove every state in 0..state_count {
    if excess(counts.arrived, 1, ones, counts.walks, state) > 0 {
      is_level(state, arrows, counts.arrived, 1, ones, counts.walks)
    }
  } by {
    same_values_are_level(state, arrows, ones)
  }

  none_is_in_excess(state_count, arrows, goals, counts.arrived, 1, ones, counts.walks)
}

pub proof fn some_arrive_if_they_can(
  counts: Outcomes,
  state_count: Int,
  arrows: [Arrow],
  goals: [Int],
  start: Int,
) {
  require counts.solve(state_count, arrows, goals), 0 <= start < state_count
  claim (value_at(counts.arrived, start) > 0) == leads_to_any(arrows, start, goals)

  route_leads(arrows, Route { states: [start] }, start, start)
  if value_at(counts.arrived, start) == 0 {
    // Counted downward, that's a peak.
    prove every state in 0..state_count {
      if value_at(counts.arrived, state) == 0 {
        is_level(state, arrows, counts.arrived, 0, counts.arrived, 1)
      }
    } by {
      arrived_are_level(counts, state_count, arrows, goals, state)
    }

    peak_is_kept(state_count, arrows, counts.arrived, 0, counts.arrived, 1, start)
  }
}

// Once a walk is sure to arrive, it stays so until it has.
proof fn sure_walks_stay_sure(
  counts: Outcomes,
  state_count: Int,
  arrows: [Arrow],
  goals: [Int],
  start: Int,
) {
  require counts.solve(state_count, arrows, goals), 0 <= start < state_count
  require value_at(counts.arrived, start) == counts.walks
  claim every to: Int {
    if leads_to(stopping_at(arrows, goals), start, to) {
      value_at(counts.arrived, to) == counts.walks
    }
  }

  until = stopping_at(arrows, goals)
  at_most_all_arrive(counts, state_count, arrows, goals)

  // With the goals' own arrows gone, every state is level.
  prove every state in 0..state_count {
    is_level(state, until, counts.arrived, 1, counts.arrived, 0)
  } by {
    if not goals.has(state) { arrived_are_level(counts, state_count, arrows, goals, state) }
  }

  peak_is_kept(state_count, until, counts.arrived, 1, counts.arrived, 0, start)
}

proof fn all_arrive_if_none_is_lost(
  counts: Outcomes,
  state_count: Int,
  arrows: [Arrow],
  goals: [Int],
  start: Int,
) {
  require counts.solve(state_count, arrows, goals), 0 <= start < state_count
  require not might_never_arrive(state_count, arrows, start, goals)
  claim value_at(counts.arrived, start) >= counts.walks

  until = stopping_at(arrows, goals)
  met = range_list(0, state_count).map(state => if leads_to(until, start, state) { 1 } else { 0 })

  prove every state in 0..state_count {
    if excess(met, counts.walks, counts.arrived, 1, state) > 0 {
      not goals.has(state)
        and leads_to_any(arrows, state, goals)
        and is_level(state, arrows, met, counts.walks, counts.arrived, 1)
    }
  } by {
    prove leads_to(until, start, state) and not goals.has(state)
    prove every arrow in arrows {
      if arrow.from == state { value_at(met, arrow.to) == 1 }
    } by {
      one_more_step(until, start, state, arrow.to)
    }

    same_values_are_level(state, arrows, met)
  }

  none_is_in_excess(state_count, arrows, goals, met, counts.walks, counts.arrived, 1)
  route_leads(until, Route { states: [start] }, start, start)
}

pub proof fn all_arrive_unless_lost(
  counts: Outcomes,
  state_count: Int,
  arrows: [Arrow],
  goals: [Int],
  start: Int,
) {
  require counts.solve(state_count, arrows, goals), 0 <= start < state_count
  claim (value_at(counts.arrived, start) == counts.walks)
    == not might_never_arrive(state_count, arrows, start, goals)

  at_most_all_arrive(counts, state_count, arrows, goals)
  if value_at(counts.arrived, start) == counts.walks {
    sure_walks_stay_sure(counts, state_count, arrows, goals, start)
    prove every state in 0..state_count {
      if leads_to(stopping_at(arrows, goals), start, state) { leads_to_any(arrows, state, goals) }
    } by {
      some_arrive_if_they_can(counts, state_count, arrows, goals, state)
    }
  } else if not might_never_arrive(state_count, arrows, start, goals) {
    all_arrive_if_none_is_lost(counts, state_count, arrows, goals, start)
  }
}

proof fn no_arrived_are_above(
  a: Outcomes,
  b: Outcomes,
  state_count: Int,
  arrows: [Arrow],
  goals: [Int],
) {
  require a.solve(state_count, arrows, goals), b.solve(state_count, arrows, goals)
  claim every state in 0..state_count { excess(a.arrived, b.walks, b.arrived, a.walks, state) <= 0 }

  none_is_in_excess(state_count, arrows, goals, a.arrived, b.walks, b.arrived, a.walks)
}

proof fn no_steps_are_above(
  a: Outcomes,
  b: Outcomes,
  state_count: Int,
  arrows: [Arrow],
  goals: [Int],
) {
  require a.solve(state_count, arrows, goals), b.solve(state_count, arrows, goals)
  require every state in 0..state_count {
    excess(a.arrived, b.walks, b.arrived, a.walks, state) == 0
  }

  claim every state in 0..state_count { excess(a.steps, b.walks, b.steps, a.walks, state) <= 0 }

  prove every state in 0..state_count {
    if not goals.has(state) and leads_to_any(arrows, state, goals) {
      is_level(state, arrows, a.steps, b.walks, b.steps, a.walks)
    }
  } by {
    traffic_follows_rate(state, arrows, a.arrived)
    traffic_follows_rate(state, arrows, b.arrived)
    prove b.walks * traffic_from(state, arrows, a.arrived)
      == a.walks * traffic_from(state, arrows, b.arrived)
  }

  none_is_in_excess(state_count, arrows, goals, a.steps, b.walks, b.steps, a.walks)
}

// The equations have only one solution, apart from its scale.
pub proof fn outcomes_agree(
  a: Outcomes,
  b: Outcomes,
  state_count: Int,
  arrows: [Arrow],
  goals: [Int],
) {
  require a.solve(state_count, arrows, goals), b.solve(state_count, arrows, goals)
  claim every state in 0..state_count {
    excess(a.arrived, b.walks, b.arrived, a.walks, state) == 0
      and excess(a.steps, b.walks, b.steps, a.walks, state) == 0
  }

  no_arrived_are_above(a, b, state_count, arrows, goals)
  no_arrived_are_above(b, a, state_count, arrows, goals)
  no_steps_are_above(a, b, state_count, arrows, goals)
  no_steps_are_above(b, a, state_count, arrows, goals)
}

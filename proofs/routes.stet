// Lemmas about routes.
part of routes

pub proof fn route_leads(arrows: [Arrow], route: Route, from: Int, to: Int) {
  require is_route(arrows, route.states, from, to)
  claim leads_to(arrows, from, to)
}

proof fn starts_are_reached(arrows: [Arrow], starts: [Int]) {
  claim every start in starts { any_leads_to(arrows, starts, start) }

  prove every start in starts { leads_to(arrows, start, start) } by {
    route_leads(arrows, Route { states: [start] }, start, start)
  }
}

pub proof fn one_more_step(arrows: [Arrow], from: Int, via: Int, to: Int) {
  require leads_to(arrows, from, via), has_step(arrows, via, to)
  claim leads_to(arrows, from, to)

  prove every route: Route {
    if is_route(arrows, route.states, from, via) { leads_to(arrows, from, to) }
  } by {
    route_leads(arrows, Route { states: route.states + [to] }, from, to)
  }
}

proof fn steps_are_reached(arrows: [Arrow], starts: [Int], state: Int) {
  require any_leads_to(arrows, starts, state)
  claim every each in arrows {
    if each.from == state { any_leads_to(arrows, starts, each.to) }
  }

  if starts.first_where(start => leads_to(arrows, start, state)) is some(start) {
    prove every each in arrows {
      if each.from == state { leads_to(arrows, start, each.to) }
    } by {
      one_more_step(arrows, start, state, each.to)
    }
  }
}

spec fn is_marked(marks: [Bool], state: Int) -> Bool { 0 <= state < marks.size and marks[state] }

spec fn is_closed(arrows: [Arrow], marks: [Bool]) -> Bool {
  every each in arrows {
    if is_marked(marks, each.from) { is_marked(marks, each.to) }
  }
}

proof fn route_stays_inside(
  arrows: [Arrow],
  marks: [Bool],
  states: [Int],
  from: Int,
  to: Int,
  at: Int,
) {
  require is_closed(arrows, marks), is_route(arrows, states, from, to), is_marked(marks, from)
  require 0 <= at < states.size
  claim is_marked(marks, states[at])
  decreases at

  if at > 0 { route_stays_inside(arrows, marks, states, from, to, at - 1) }
}

proof fn nothing_else_is_reached(arrows: [Arrow], starts: [Int], marks: [Bool]) {
  require is_closed(arrows, marks), every start in starts { is_marked(marks, start) }
  claim every state in 0..marks.size {
    if any_leads_to(arrows, starts, state) { marks[state] }
  }

  prove every state in 0..marks.size {
    if any_leads_to(arrows, starts, state) { marks[state] }
  } by {
    if starts.first_where(start => leads_to(arrows, start, state)) is some(start) {
      prove every route: Route {
        if is_route(arrows, route.states, start, state) { marks[state] }
      } by {
        route_stays_inside(arrows, marks, route.states, start, state, route.states.size - 1)
      }
    }
  }
}

proof fn leads_back(arrows: [Arrow], backward: [Arrow], from: Int, to: Int) {
  require backward.size == arrows.size
  require every i, each in arrows { backward[i].from == each.to and backward[i].to == each.from }
  claim if leads_to(arrows, from, to) { leads_to(backward, to, from) }

  prove every route: Route {
    if is_route(arrows, route.states, from, to) { leads_to(backward, to, from) }
  } by {
    route_leads(backward, Route { states: route.states.reversed() }, to, from)
  }
}

// A route in either direction, read from its end, is a route in the other.
proof fn leads_both_ways(arrows: [Arrow], backward: [Arrow]) {
  require backward.size == arrows.size
  require every i, each in arrows { backward[i].from == each.to and backward[i].to == each.from }
  claim every from: Int {
    every to: Int { leads_to(arrows, from, to) == leads_to(backward, to, from) }
  }

  prove every from: Int {
    every to: Int { leads_to(arrows, from, to) == leads_to(backward, to, from) }
  } by {
    leads_back(arrows, backward, from, to)
    leads_back(backward, arrows, to, from)  // Reversing the arrows twice gives them back.
  }
}

pub proof fn routes_join(
  arrows: [Arrow],
  first: Route,
  second: Route,
  from: Int,
  via: Int,
  to: Int,
) {
  require is_route(arrows, first.states, from, via), is_route(arrows, second.states, via, to)
  claim is_route(arrows, first.states + second.states[1..], from, to)
}

pub proof fn leads_on(arrows: [Arrow], from: Int, via: Int, to: Int) {
  claim if leads_to(arrows, from, via) and leads_to(arrows, via, to) { leads_to(arrows, from, to) }

  prove every first: Route {
    if is_route(arrows, first.states, from, via) and leads_to(arrows, via, to) {
      leads_to(arrows, from, to)
    }
  } by {
    prove every second: Route {
      if is_route(arrows, second.states, via, to) { leads_to(arrows, from, to) }
    } by {
      routes_join(arrows, first, second, from, via, to)
      route_leads(arrows, Route { states: first.states + second.states[1..] }, from, to)
    }
  }
}

proof fn reached_in_two_stages(arrows: [Arrow], starts: [Int], stages: [Int], to: Int) {
  require every stage in stages { any_leads_to(arrows, starts, stage) }
  require any_leads_to(arrows, stages, to)
  claim any_leads_to(arrows, starts, to)

  if stages.first_where(stage => leads_to(arrows, stage, to)) is some(stage) {
    if starts.first_where(start => leads_to(arrows, start, stage)) is some(start) {
      leads_on(arrows, start, stage, to)
    }
  }
}

pub proof fn stays_among(arrows: [Arrow], states: [Int], from: Int) {
  require states.has(from),
    every each in arrows {
      if states.has(each.from) { states.has(each.to) }
    }

  claim every to: Int {
    if leads_to(arrows, from, to) { states.has(to) }
  }
}

pub proof fn route_stays_among(
  arrows: [Arrow],
  states: [Int],
  route: [Int],
  from: Int,
  to: Int,
  at: Int,
) {
  require states.has(from),
    every each in arrows {
      if states.has(each.from) { states.has(each.to) }
    }

  require is_route(arrows, route, from, to), 0 <= at < route.size
  claim states.has(route[at])
  decreases at

  if at > 0 { route_stays_among(arrows, states, route, from, to, at - 1) }
}

pub proof fn leads_with_more(fewer: [Arrow], arrows: [Arrow], from: Int, to: Int) {
  require every each in fewer { arrows.has(each) }
  claim if leads_to(fewer, from, to) { leads_to(arrows, from, to) }
}

pub proof fn stays_outside(state_count: Int, arrows: [Arrow], inside: [Int], from: Int, to: Int) {
  require are_within(arrows, state_count), 0 <= from < state_count, not inside.has(from)
  require every each in arrows {
    if leads_to(arrows, from, each.from) and inside.has(each.to) { inside.has(each.from) }
  }

  claim if leads_to(arrows, from, to) { not inside.has(to) }

  outside = range_list(0, state_count)
    .filter(state => leads_to(arrows, from, state) and not inside.has(state))
  route_leads(arrows, Route { states: [from] }, from, from)
  prove range_list(0, state_count)[from] == from
  prove every each in arrows {
    if outside.has(each.from) { outside.has(each.to) }
  } by {
    one_more_step(arrows, from, each.from, each.to)
    prove range_list(0, state_count)[each.to] == each.to
  }

  stays_among(arrows, outside, from)
}

// Lemmas about periods.
part of groups

spec fn takes_steps(arrows: [Arrow], from: Int, to: Int, steps: Int) -> Bool {
  any route: Route {
    is_route(arrows, route.states, from, to) and route.states.size - 1 == steps
  }
}

spec fn are_distances(arrows: [Arrow], root: Int, distances: Map<Int, Int>) -> Bool {
  every state, distance in distances { takes_steps(arrows, root, state, distance) }
}

spec fn distance_to(state: Int, distances: Map<Int, Int>) -> Int { distances.get(state) else 0 }

spec fn slack(arrow: Arrow, distances: Map<Int, Int>) -> Int {
  distance_to(arrow.from, distances) + 1 - distance_to(arrow.to, distances)
}

spec fn divides_slacks(
  divisor: Int,
  arrows: [Arrow],
  states: [Int],
  distances: Map<Int, Int>,
) -> Bool {
  divisor > 0 and every each in arrows {
    if states.has(each.from) { divides(divisor, slack(each, distances)) }
  }
}

proof fn route_takes_steps(arrows: [Arrow], route: Route, from: Int, to: Int) {
  require is_route(arrows, route.states, from, to)
  claim takes_steps(arrows, from, to, route.states.size - 1) and leads_to(arrows, from, to)
}

proof fn one_step_further(arrows: [Arrow], from: Int, via: Int, to: Int, steps: Int) {
  require takes_steps(arrows, from, via, steps), has_step(arrows, via, to)
  claim takes_steps(arrows, from, to, steps + 1)

  prove every route: Route {
    if is_route(arrows, route.states, from, via) and route.states.size - 1 == steps {
      takes_steps(arrows, from, to, steps + 1)
    }
  } by {
    route_takes_steps(arrows, Route { states: route.states + [to] }, from, to)
  }
}

// A route is as long as the distance that it gains, plus its arrows' slacks.
proof fn slacks_add_up(
  divisor: Int,
  arrows: [Arrow],
  states: [Int],
  distances: Map<Int, Int>,
  route: [Int],
  from: Int,
  to: Int,
  at: Int,
) {
  require is_closed_group(arrows, states), divides_slacks(divisor, arrows, states, distances)
  require states.has(from), is_route(arrows, route, from, to), 0 <= at < route.size
  claim divides(divisor, distance_to(from, distances) + at - distance_to(route[at], distances))
  decreases at

  if at > 0 {
    slacks_add_up(divisor, arrows, states, distances, route, from, to, at - 1)
    route_stays_among(arrows, states, route, from, to, at - 1)
  }
}

proof fn joined_trip_divides(
  divisor: Int,
  arrows: [Arrow],
  states: [Int],
  root: Int,
  via: Int,
  steps: Int,
  back: Route,
) {
  require divides_round_trips(divisor, arrows, states), states.has(root)
  require takes_steps(arrows, root, via, steps), is_route(arrows, back.states, via, root)
  claim divides(divisor, steps + back.states.size - 1)

  prove every out: Route {
    if is_route(arrows, out.states, root, via) and out.states.size - 1 == steps {
      divides(divisor, steps + back.states.size - 1)
    }
  } by {
    routes_join(arrows, out, back, root, via, root)
    trip_divides(divisor, arrows, states, root, Route { states: out.states + back.states[1..] })
  }
}

proof fn trip_divides(divisor: Int, arrows: [Arrow], states: [Int], state: Int, trip: Route) {
  require divides_round_trips(divisor, arrows, states),
    states.has(state),
    is_route(arrows, trip.states, state, state)
  claim divides(divisor, trip.states.size - 1)
}

// One round trip goes out through the arrow and another goes straight to its end. They come back
// the same way.
proof fn slack_is_a_difference(
  divisor: Int,
  arrows: [Arrow],
  states: [Int],
  root: Int,
  distances: Map<Int, Int>,
  arrow: Arrow,
) {
  require is_closed_group(arrows, states),
    states.has(root),
    divides_round_trips(divisor, arrows, states)
  require are_distances(arrows, root, distances), every state in states { distances.has(state) }
  require arrows.has(arrow), states.has(arrow.from)
  claim divides(divisor, slack(arrow, distances))

  prove states.has(arrow.to) and leads_to(arrows, arrow.to, root)

  (near, far) = (distance_to(arrow.from, distances), distance_to(arrow.to, distances))
  one_step_further(arrows, root, arrow.from, arrow.to, near)
  prove every back: Route {
    if is_route(arrows, back.states, arrow.to, root) { divides(divisor, near + 1 - far) }
  } by {
    joined_trip_divides(divisor, arrows, states, root, arrow.to, near + 1, back)
    joined_trip_divides(divisor, arrows, states, root, arrow.to, far, back)
  }
}

proof fn same_divisors(
  divisor: Int,
  arrows: [Arrow],
  states: [Int],
  root: Int,
  distances: Map<Int, Int>,
) {
  require is_closed_group(arrows, states), states.has(root)
  require are_distances(arrows, root, distances), every state in states { distances.has(state) }
  claim divides_slacks(divisor, arrows, states, distances)
    == divides_round_trips(divisor, arrows, states)

  if divides_round_trips(divisor, arrows, states) {
    prove every each in arrows {
      if states.has(each.from) { divides(divisor, slack(each, distances)) }
    } by {
      slack_is_a_difference(divisor, arrows, states, root, distances, each)
    }
  }

  if divides_slacks(divisor, arrows, states, distances) {
    prove every state in states {
      every trip: Route {
        if is_route(arrows, trip.states, state, state) { divides(divisor, trip.states.size - 1) }
      }
    } by {
      slacks_add_up(
        divisor,
        arrows,
        states,
        distances,
        trip.states,
        state,
        state,
        trip.states.size - 1,
      )
    }
  }
}

// If the slacks were all zero, every number would divide the length of a real round trip.
proof fn some_slack_is_not_zero(
  arrows: [Arrow],
  states: [Int],
  distances: Map<Int, Int>,
  arrow: Arrow,
) {
  require is_closed_group(arrows, states), arrows.has(arrow), states.has(arrow.from)
  claim any each in arrows { states.has(each.from) and slack(each, distances) != 0 }

  if every each in arrows {
    if states.has(each.from) { slack(each, distances) == 0 }
  } {
    prove every back: Route {
      if is_route(arrows, back.states, arrow.to, arrow.from) { slack(arrow, distances) != 0 }
    } by {
      slacks_add_up(
        back.states.size + 1,
        arrows,
        states,
        distances,
        back.states,
        arrow.to,
        arrow.from,
        back.states.size - 1,
      )
    }
  }
}

proof fn slacks_give_period(
  arrows: [Arrow],
  states: [Int],
  root: Int,
  distances: Map<Int, Int>,
  common: Int,
) {
  spec has_arrows = states.any(state => has_exit(arrows, state))

  require states.has(root),
    are_distances(arrows, root, distances),
    every state in states { distances.has(state) }
  require is_divisor_of_slacks(common, arrows, states, distances)

  claim if is_closed_group(arrows, states) and has_arrows {
    common > 0 and every divisor: Int {
      divides(divisor, common) == divides_round_trips(divisor, arrows, states)
    }
  }

  if is_closed_group(arrows, states)
      and arrows.first_where(each => states.has(each.from)) is some(arrow) {
    some_slack_is_not_zero(arrows, states, distances, arrow)
    prove every divisor: Int {
      divides(divisor, common) == divides_round_trips(divisor, arrows, states)
    } by {
      same_divisors(divisor, arrows, states, root, distances)
    }
  }
}

spec fn is_divisor_of_slacks(
  common: Int,
  arrows: [Arrow],
  states: [Int],
  distances: Map<Int, Int>,
) -> Bool {
  common >= 0
    and (common == 0) == (every each in arrows {
      if states.has(each.from) { slack(each, distances) == 0 }
    })
    and every divisor: Int {
      divides(divisor, common) == divides_slacks(divisor, arrows, states, distances)
    }
}

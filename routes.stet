// Where a walker can get to. That depends only on which arrows there are, so it needs no
// arithmetic.
part proofs/routes

import ./arrow { Arrow, are_within, by_state }

// Returns a flag for each state, which says whether one of the starts leads to it.
pub fn reached_from(state_count: Size, arrows: [Arrow], starts: [Int]) -> List<Bool> {
  proved require are_within(arrows, state_count), every start in starts { 0 <= start < state_count }
  claim result.size == state_count
  claim every state in 0..state_count { result[state] == any_leads_to(arrows, starts, state) }

  outgoing = by_state(state_count, arrows)
  var is_reached = List.filled(state_count, false), pending = copy starts
  proof starts_are_reached(arrows, starts)
  while pending.pop() is some(state) {
    invariant every each in pending {
      0 <= each < state_count and any_leads_to(arrows, starts, each)
    }

    invariant every each in 0..state_count {
      if is_reached[each] { any_leads_to(arrows, starts, each) }
    }

    invariant every start in starts { is_reached[start] or pending.has(start) }
    invariant every each in arrows {
      if is_reached[each.from] { is_reached[each.to] or pending.has(each.to) }
    }

    decreases (is_reached.count(flag => not flag), pending.size)

    if is_reached[state] { continue }
    is_reached[state] = true
    proof steps_are_reached(arrows, starts, state)
    pending.append(outgoing[state].map(each => each.to))
  }

  proof nothing_else_is_reached(arrows, starts, is_reached)
  is_reached
}

// Returns a flag for each state, which says whether it leads to one of the goals.
fn leading_to(state_count: Size, arrows: [Arrow], goals: [Int]) -> List<Bool> {
  proved require are_within(arrows, state_count), every goal in goals { 0 <= goal < state_count }
  claim result.size == state_count
  claim every state in 0..state_count { result[state] == leads_to_any(arrows, state, goals) }

  backward = arrows.map(each => Arrow(each.to, each.from, each.weight))
  prove every state in 0..state_count {
    any_leads_to(backward, goals, state) == leads_to_any(arrows, state, goals)
  } by {
    prove every goal in goals {
      leads_to(backward, goal, state) == leads_to(arrows, state, goal)
    } by {
      // A route in either direction, read from its end, is a route in the other.
      leads_back(arrows, backward, state, goal)
      leads_back(backward, arrows, goal, state)
    }
  }

  reached_from(state_count, backward, goals)
}

// Returns the arrows that a walk can take if it stops at the first target that it comes to.
pub fn arrows_until(arrows: [Arrow], targets: [Int]) -> List<Arrow> {
  claim result == stopping_at(arrows, targets)

  stops = Set.of(targets)
  arrows.filter(each => not stops.has(each.from))
}

pub fn can_get_lost(state_count: Size, arrows: [Arrow], start: Int, targets: [Int]) -> Bool {
  proved require are_within(arrows, state_count), 0 <= start < state_count
  proved require every target in targets { 0 <= target < state_count }
  claim result == might_never_arrive(state_count, arrows, start, targets)

  is_reached = reached_from(state_count, arrows_until(arrows, targets), [start])
  can_arrive = leading_to(state_count, arrows, targets)
  state_count.any_below(state => is_reached[state] and not can_arrive[state])
}

// Before it has met a target, the walk can get to a state from which no route leads to one. In a
// finite chain, that's exactly when its chance of arriving is less than one.
pub spec fn might_never_arrive(
  state_count: Int,
  arrows: [Arrow],
  start: Int,
  targets: [Int],
) -> Bool {
  any state in 0..state_count {
    leads_to(stopping_at(arrows, targets), start, state)
      and not leads_to_any(arrows, state, targets)
  }
}

pub spec fn stopping_at(arrows: [Arrow], targets: [Int]) -> [Arrow] {
  arrows.filter(each => not targets.has(each.from))
}

// The states that a walker is in, one after another.
pub spec data Route { states: List<Int> }

pub spec fn has_step(arrows: [Arrow], from: Int, to: Int) -> Bool {
  any each in arrows { each.from == from and each.to == to }
}

pub spec fn is_route(arrows: [Arrow], states: [Int], from: Int, to: Int) -> Bool {
  states.size > 0
    and states[0] == from
    and states[states.size - 1] == to
    and every i in 1..states.size { has_step(arrows, states[i - 1], states[i]) }
}

// Whether some number of steps, which may be none, takes a walker from one state to the other.
pub spec fn leads_to(arrows: [Arrow], from: Int, to: Int) -> Bool {
  any route: Route { is_route(arrows, route.states, from, to) }
}

pub spec fn any_leads_to(arrows: [Arrow], starts: [Int], to: Int) -> Bool {
  any start in starts { leads_to(arrows, start, to) }
}

pub spec fn leads_to_any(arrows: [Arrow], from: Int, goals: [Int]) -> Bool {
  any goal in goals { leads_to(arrows, from, goal) }
}

// Where a walker can get to. That depends only on which arrows there are, so it needs no
// arithmetic.
part proofs/routes

import ./arrow { Arrow, are_within, by_state, is_by_state, turned_around }

// Returns a flag for each state, which says whether one of the starts leads to it.
pub fn reached_from(state_count: Size, arrows: [Arrow], starts: [Int]) -> List<Bool> {
  proved require are_within(arrows, state_count), every start in starts { 0 <= start < state_count }
  claim result.size == state_count
  claim every state in 0..state_count { result[state] == any_leads_to(arrows, starts, state) }

  var is_reached = List.filled(state_count, false)
  mark_reached(edit is_reached, by_state(state_count, arrows), proof_only(arrows), starts)
  is_reached
}

// Marks all that the starts lead to. It doesn't search again from a state that's already marked.
fn mark_reached(
  edit is_reached: List<Bool>,
  outgoing: [List<Arrow>],
  arrows: ProofOnly<List<Arrow>>,
  starts: [Int],
) {
  proved require are_within(arrows, outgoing.size), is_by_state(outgoing, arrows)
  proved require every start in starts { 0 <= start < outgoing.size }
  proved require is_reached.size == outgoing.size, is_closed(arrows, is_reached)
  claim is_reached.size == outgoing.size and is_closed(arrows, is_reached)
  claim every state in 0..outgoing.size {
    is_reached[state] == ((old is_reached)[state] or any_leads_to(arrows, starts, state))
  }

  var pending = copy starts
  proof starts_are_reached(arrows, starts)
  while pending.pop() is some(state) {
    invariant every each in pending {
      0 <= each < outgoing.size and any_leads_to(arrows, starts, each)
    }

    invariant every each in 0..outgoing.size {
      if (old is_reached)[each] {
        is_reached[each]
      } else if is_reached[each] {
        any_leads_to(arrows, starts, each)
      }
    }

    invariant every start in starts { is_reached[start] or pending.has(start) }
    invariant every each in arrows {
      if is_reached[each.from] { is_reached[each.to] or pending.has(each.to) }
    }

    decreases (is_reached.count(flag => not flag), pending.size)

    if is_reached[state] { continue }
    is_reached[state] = true
    proof steps_are_reached(arrows, starts, state)
    pending.append(outgoing[state].map(each => each.to))
  }

  proof nothing_else_is_reached(arrows, starts, is_reached)
}

// Returns a flag for each state, which says whether it leads to one of the goals.
pub fn leading_to(state_count: Size, arrows: [Arrow], goals: [Int]) -> List<Bool> {
  proved require are_within(arrows, state_count), every goal in goals { 0 <= goal < state_count }
  claim result.size == state_count
  claim every state in 0..state_count { result[state] == leads_to_any(arrows, state, goals) }

  backward = turned_around(arrows)
  proof leads_both_ways(arrows, backward)

  reached_from(state_count, backward, goals)
}

// Returns some states that every state leads to one of, and that don't lead to each other. That
// makes them one state from each closed group.
pub fn final_states(state_count: Size, arrows: [Arrow]) -> List<Int> {
  proved require are_within(arrows, state_count)
  claim every state in result { 0 <= state < state_count }
  claim every state in 0..state_count { leads_to_any(arrows, state, result) }
  claim none_leads_to_earlier(arrows, result) and none_leads_to_later(arrows, result)

  // The first pass drops each state that leads to an earlier one, and the second to a later one.
  backward = turned_around(arrows)
  incoming = by_state(state_count, backward)
  states = List.filled_by(state_count, state => state)
  first = not_reached_earlier(incoming, proof_only(backward), states)
  second = not_reached_earlier(incoming, proof_only(backward), first.reversed())
  proof leads_both_ways(arrows, backward)
  prove every state in 0..state_count { any_leads_to(backward, second, state) } by {
    reached_in_two_stages(backward, second, first, state)
  }

  second
}

// Keeps each candidate that none of those before it leads to.
fn not_reached_earlier(
  outgoing: [List<Arrow>],
  arrows: ProofOnly<List<Arrow>>,
  candidates: [Int],
) -> List<Int> {
  proved require are_within(arrows, outgoing.size), is_by_state(outgoing, arrows)
  proved require every state in candidates { 0 <= state < outgoing.size }
  claim every state in result { candidates.has(state) }
  claim every state in candidates { any_leads_to(arrows, result, state) }
  claim none_leads_to_later(arrows, result)
  claim if none_leads_to_earlier(arrows, candidates) { none_leads_to_earlier(arrows, result) }

  var is_reached = List.filled(outgoing.size, false), kept = List<Int>()
  for at, state in candidates {
    invariant every each in 0..outgoing.size {
      is_reached[each] == any_leads_to(arrows, kept, each)
    }

    invariant every each in kept { candidates[..at].has(each) }

    if is_reached[state] { continue }
    proof starts_are_reached(arrows, [state])
    mark_reached(edit is_reached, outgoing, arrows, [state])
    kept.push(state)
  }

  kept
}

// Returns the arrows that a walk can take if it stops at the first target that it comes to.
pub fn arrows_until(arrows: [Arrow], targets: [Int]) -> List<Arrow> {
  claim result == stopping_at(arrows, targets)

  stops = Set.of(targets)
  arrows.filter(each => not stops.has(each.from))
}

pub fn can_get_lost(state_count: Size, arrows: [Arrow], start: Int, targets: [Int]) -> Bool {
  proved require are_within(arrows, state_count), 0 <= start < state_count
  proved require every target in targets { 0 <= target < state_count }
  claim result == might_never_arrive(state_count, arrows, start, targets)

  is_reached = reached_from(state_count, arrows_until(arrows, targets), [start])
  can_arrive = leading_to(state_count, arrows, targets)
  state_count.any_below(state => is_reached[state] and not can_arrive[state])
}

// Before it has met a target, the walk can get to a state from which no route leads to one. In a
// finite chain, that's exactly when its chance of arriving is less than one.
pub spec fn might_never_arrive(
  state_count: Int,
  arrows: [Arrow],
  start: Int,
  targets: [Int],
) -> Bool {
  any state in 0..state_count {
    leads_to(stopping_at(arrows, targets), start, state)
      and not leads_to_any(arrows, state, targets)
  }
}

pub spec fn stopping_at(arrows: [Arrow], targets: [Int]) -> [Arrow] {
  arrows.filter(each => not targets.has(each.from))
}

// The states that a walker is in, one after another.
pub spec data Route { states: List<Int> }

pub spec fn has_step(arrows: [Arrow], from: Int, to: Int) -> Bool {
  any each in arrows { each.from == from and each.to == to }
}

pub spec fn is_route(arrows: [Arrow], states: [Int], from: Int, to: Int) -> Bool {
  states.size > 0
    and states[0] == from
    and states[states.size - 1] == to
    and every i in 1..states.size { has_step(arrows, states[i - 1], states[i]) }
}

// Whether some number of steps, which may be none, takes a walker from one state to the other.
pub spec fn leads_to(arrows: [Arrow], from: Int, to: Int) -> Bool {
  any route: Route { is_route(arrows, route.states, from, to) }
}

pub spec fn any_leads_to(arrows: [Arrow], starts: [Int], to: Int) -> Bool {
  any start in starts { leads_to(arrows, start, to) }
}

pub spec fn leads_to_any(arrows: [Arrow], from: Int, goals: [Int]) -> Bool {
  any goal in goals { leads_to(arrows, from, goal) }
}

pub spec fn none_leads_to_later(arrows: [Arrow], states: [Int]) -> Bool {
  every later in 0..states.size {
    every earlier in 0..later { not leads_to(arrows, states[earlier], states[later]) }
  }
}

pub spec fn none_leads_to_earlier(arrows: [Arrow], states: [Int]) -> Bool {
  every later in 0..states.size {
    every earlier in 0..later { not leads_to(arrows, states[later], states[earlier]) }
  }
}

// Finds a chain's closed groups and their periods. These depend only on which arrows there are,
// and not on their weights.
part proofs/groups, proofs/periods

import ./arrow { Arrow, are_within, has_exit, is_by_state }
import ./divisor { divides, divides_is_transitive }
import ./routes {
  Route, final_states, has_step, is_route, leads_on, leads_to, leads_to_any, none_leads_to_earlier,
  none_leads_to_later, one_more_step, route_stays_among, routes_join, stays_among,
}

// States that all lead to each other, and to no other. They're in ascending order. Every round trip
// in the group takes a multiple of `period` steps, and that's true of no larger number.
pub data ClosedGroup { states: List<Int>, period: Int }

// Returns the closed groups in the order of their lowest states.
pub fn closed_groups(arrows: [Arrow], outgoing: [List<Arrow>]) -> List<ClosedGroup> {
  proved require are_within(arrows, outgoing.size), is_by_state(outgoing, arrows)
  claim are_closed_groups(outgoing.size, arrows, result)
  claim every group in result { has_right_period(arrows, group) }

  roots = final_states(outgoing.size, arrows)
  var groups = List<ClosedGroup>()
  for root in roots {
    groups.push(group_around(outgoing, proof_only(arrows), root))
  }

  proof reaches_are_groups(outgoing.size, arrows, roots, groups)
  groups.sort_by(group => group.states[0])
  groups
}

// Returns the position of each state's group, if it's in one.
pub fn group_numbers(
  state_count: Size,
  arrows: ProofOnly<List<Arrow>>,
  groups: [ClosedGroup],
) -> List<Int?> {
  proved require are_closed_groups(state_count, arrows, groups)
  claim result.size == state_count and are_group_numbers(groups, result)

  var numbers = List<Int?>.filled(state_count, none)
  for number, group in groups {
    for state in group.states {
      invariant every other, each in numbers {
        if each is some(at) { 0 <= at < groups.size and groups[at].states.has(other) }
      }

      invariant every at in 0..number {
        every other in groups[at].states { numbers[other] is not none }
      }

      numbers[state] = number
    }
  }

  prove every at in 0..groups.size {
    every state in groups[at].states { numbers[state] == at }
  } by {
    if numbers[state] is some(found) {
      groups_are_apart(state_count, arrows, groups, state, at, found)
    }
  }

  numbers
}

fn group_around(outgoing: [List<Arrow>], arrows: ProofOnly<List<Arrow>>, root: Int) -> ClosedGroup {
  proved require are_within(arrows, outgoing.size), is_by_state(outgoing, arrows)
  proved require 0 <= root < outgoing.size
  claim is_reach_of(outgoing.size, arrows, root, result.states)
  claim if is_closed_group(arrows, result.states) { has_right_period(arrows, result) }

  distances = distances_from(outgoing, arrows, root)
  states = distances.keys().sorted()
  divisor = divisor_of_slacks(outgoing, arrows, states, distances)
  proof slacks_give_period(arrows, states, root, distances, divisor)

  // A state with no arrow out keeps its walker, which is a round trip of one step.
  ClosedGroup { states, period: max(divisor, 1) }
}

// An arrow's slack is how much longer the way from the root to its end is if it goes through that
// arrow. A round trip's length is the sum of its arrows' slacks, and each slack is the difference
// of two round trips, so both have the same divisors.
fn divisor_of_slacks(
  outgoing: [List<Arrow>],
  arrows: ProofOnly<List<Arrow>>,
  states: [Int],
  distances: Map<Int, Int>,
) -> Int {
  proved require is_by_state(outgoing, arrows)
  claim is_divisor_of_slacks(result, arrows, states, distances)

  var common = 0
  inside = states.flat_map(state => outgoing[state])
  for at, arrow in inside {
    invariant common >= 0
      and (common == 0) == (every each in inside[..at] { slack(each, distances) == 0 })
    invariant every divisor: Int {
      divides(divisor, common)
        == (divisor > 0 and every each in inside[..at] { divides(divisor, slack(each, distances)) })
    }

    spec before = common
    gap = distances[arrow.from] + 1 - distances[arrow.to]
    common = common.gcd(gap)
    prove every divisor: Int {
      divides(divisor, common) == (divides(divisor, before) and divides(divisor, gap))
    } by {
      divides_is_transitive(divisor, common, before)
    }
  }

  prove every each in inside { arrows.has(each) and states.has(each.from) }
  prove every each in arrows {
    if states.has(each.from) { inside.has(each) }
  }

  common
}

// Returns the length of some route to each state that the root leads to.
fn distances_from(
  outgoing: [List<Arrow>],
  arrows: ProofOnly<List<Arrow>>,
  root: Int,
) -> Map<Int, Int> {
  proved require are_within(arrows, outgoing.size), is_by_state(outgoing, arrows)
  proved require 0 <= root < outgoing.size
  claim result.has(root)
  claim every state, _ in result { 0 <= state < outgoing.size and leads_to(arrows, root, state) }
  claim are_distances(arrows, root, result)
  claim every each in arrows {
    if result.has(each.from) { result.has(each.to) }
  }

  var distances = Map<Int, Int>(), pending: List<Int> = [root]
  distances[root] = 0
  proof route_takes_steps(arrows, Route { states: [root] }, root, root)
  while pending.pop() is some(state) {
    invariant are_distances(arrows, root, distances)
    invariant distances.has(root) and every each in pending { distances.has(each) }
    invariant every each, _ in distances {
      0 <= each < outgoing.size and leads_to(arrows, root, each)
    }

    invariant every each in arrows {
      if distances.has(each.from) { distances.has(each.to) or pending.has(each.from) }
    }

    through_here = distances[state] + 1
    for at, arrow in outgoing[state] {
      invariant distances.has(root)
        and distances.has(state)
        and every each in pending { distances.has(each) }
      invariant every each, _ in distances {
        0 <= each < outgoing.size and leads_to(arrows, root, each)
      }

      invariant are_distances(arrows, root, distances) and distances[state] + 1 == through_here
      invariant every each in outgoing[state][..at] { distances.has(each.to) }
      invariant every each in arrows {
        if distances.has(each.from) and each.from != state {
          distances.has(each.to) or pending.has(each.from)
        }
      }

      if distances.has(arrow.to) { continue }
      proof one_more_step(arrows, root, state, arrow.to)
      proof one_step_further(arrows, root, state, arrow.to, distances[state])
      distances[arrow.to] = through_here
      pending.push(arrow.to)
    }
  }

  distances
}

// A walker can never leave these states, and can get from each of them to every other.
pub spec fn is_closed_group(arrows: [Arrow], states: [Int]) -> Bool {
  states.size > 0
    and every each in arrows {
      if states.has(each.from) { states.has(each.to) }
    }
    and every from in states {
      every to in states { leads_to(arrows, from, to) }
    }
}

// Each group is closed, they're in order with none twice, and every state leads to one of them.
pub spec fn are_closed_groups(state_count: Int, arrows: [Arrow], groups: [ClosedGroup]) -> Bool {
  every group in groups {
    is_closed_group(arrows, group.states) and are_ascending_states(state_count, group.states)
  }
    and every later in 0..groups.size {
      every earlier in 0..later { groups[earlier].states[0] < groups[later].states[0] }
    }
    and every state in 0..state_count {
      any group in groups { leads_to(arrows, state, group.states[0]) }
    }
}

pub spec fn are_ascending_states(state_count: Int, states: [Int]) -> Bool {
  every state in states { 0 <= state < state_count } and every later in 0..states.size {
    every earlier in 0..later { states[earlier] < states[later] }
  }
}

pub spec fn are_group_numbers(groups: [ClosedGroup], numbers: [Int?]) -> Bool {
  every state, number in numbers {
    if number is some(at) { 0 <= at < groups.size and groups[at].states.has(state) }
  }
    and every at in 0..groups.size {
      every state in groups[at].states { 0 <= state < numbers.size and numbers[state] == at }
    }
}

// The numbers that divide the period are just those that divide every round trip, so it's their
// greatest common divisor. A state with no arrow out has a period of 1.
pub spec fn has_right_period(arrows: [Arrow], group: ClosedGroup) -> Bool {
  if group.states.any(state => has_exit(arrows, state)) {
    group.period > 0 and every divisor: Int {
      divides(divisor, group.period) == divides_round_trips(divisor, arrows, group.states)
    }
  } else {
    group.period == 1
  }
}

pub spec fn divides_round_trips(divisor: Int, arrows: [Arrow], states: [Int]) -> Bool {
  every state in states {
    every trip: Route {
      if is_route(arrows, trip.states, state, state) { divides(divisor, trip.states.size - 1) }
    }
  }
}

pub spec fn is_in_any(groups: [ClosedGroup], state: Int) -> Bool {
  groups.any(group => group.states.has(state))
}

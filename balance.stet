// Works out how often a walker visits each state of a chain whose states all lead to each other.
// Every number that the package gives comes from here. Elimination proposes the answer, and it's
// checked against the chain's own equations before it's used.
part proofs/balance

import big { Nat }
import ./arrow { Arrow, are_within, exits, has_exit }
import ./elimination { balancing_rates }
import ./fraction { Overflow }
import ./groups { is_closed_group }
import ./routes { stays_among }

// Within each closed group, these visits are in proportion to those of an endless walk.
pub data SteadyState { visits: List<Nat>, rates: List<Nat> }

// A state's visits are shared among its arrows in proportion to their weights, and the arrows into
// it bring exactly that many back. A state with no arrow out keeps its visits.
pub spec fn SteadyState.is_right(self, state_count: Int, arrows: [Arrow]) -> Bool {
  @visits.size == state_count and @rates.size == state_count and every state in 0..state_count {
    traffic_from(state, arrows, @rates) == traffic_to(state, arrows, @rates)
      and (not has_exit(arrows, state)
        or @visits[state].value() == traffic_from(state, arrows, @rates))
  }
}

// Returns a steady state that visits every state of these closed groups. Each group has a scale of
// its own, since a common one could be far larger.
pub fn steady_state(
  arrows: [Arrow],
  outgoing: [List<Arrow>],
  groups: [List<Int>],
  max_bits: Size,
) -> SteadyState fails Overflow {
  claim if succeeds {
    result.is_right(outgoing.size, arrows) and result.visits_all(groups)
  }

  var rates = List.filled(outgoing.size, Nat.zero())
  for states in groups {
    propose_rates(edit rates, states, states.flat_map(state => outgoing[state]), max_bits)
  }

  steady_if_right(outgoing.size, arrows, groups, rates)
    else panic("elimination balances every state")
}

fn steady_if_right(
  state_count: Size,
  arrows: [Arrow],
  groups: [List<Int>],
  take rates: List<Nat>,
) -> SteadyState? {
  claim if result is some(steady) {
    steady.is_right(state_count, arrows) and steady.visits_all(groups)
  }

  if rates.size != state_count { return none }
  Traffic { departures, arrivals } = traffic(arrows, rates)
  if departures != arrivals { return none }
  can_leave = exits(state_count, arrows)
  visits = List.filled_by(state_count, state => if can_leave[state] {
    departures[state]
  } else {
    rates[state]
  })

  if groups.any(states => states.any(state => visits[state].is_zero())) { return none }
  SteadyState { visits, rates }
}

pub spec fn SteadyState.visits_all(self, groups: [List<Int>]) -> Bool {
  every states in groups {
    every state in states { value_at(@visits, state) > 0 }
  }
}

pub data Traffic { departures: List<Nat>, arrivals: List<Nat> }

// Adds up what leaves and enters each state, if an arrow carries its weight times the rate of the
// state that it leaves.
pub fn traffic(arrows: [Arrow], rates: [Nat]) -> Traffic {
  claim result.departures.size == rates.size and result.arrivals.size == rates.size
  claim every state in 0..rates.size {
    result.departures[state].value() == traffic_from(state, arrows, rates)
      and result.arrivals[state].value() == traffic_to(state, arrows, rates)
  }

  var departures = List.filled(rates.size, Nat.zero()), arrivals = copy departures
  for at, arrow in arrows {
    invariant every state in 0..rates.size {
      departures[state].value() == traffic_from(state, arrows[..at], rates)
        and arrivals[state].value() == traffic_to(state, arrows[..at], rates)
    }

    carried = rates[arrow.from].mul(Nat.from_u64(u64(arrow.weight)))
    departures[arrow.from] = departures[arrow.from].add(carried)
    arrivals[arrow.to] = arrivals[arrow.to].add(carried)
  }

  Traffic { departures, arrivals }
}

pub fn sum_in(states: [Int], visits: [Nat]) -> Nat {
  claim result.value() == total_in(states, visits)

  var total = Nat.zero()
  for state in states { total = total.add(visits[state]) }
  total
}

// Proposes rates for some states that all lead to each other, and leaves the other rates alone.
// Nothing is proved about them, so they have to be checked.
pub fn propose_rates(edit rates: List<Nat>, states: [Int], arrows: [Arrow], max_bits: Size)
    fails Overflow {
  positions = Map.of_pairs(List.filled_by(states.size, at => (states[at], at)))
  renumbered = arrows.map(arrow => Arrow(positions[arrow.from], positions[arrow.to], arrow.weight))
  for at, rate in take balancing_rates(states.size, renumbered, max_bits) {
    rates[states[at]] = rate
  }
}

pub spec fn traffic_from(state: Int, arrows: [Arrow], rates: [Nat]) -> Int {
  arrows.sum(arrow => if arrow.from == state { traffic_on(arrow, rates) } else { 0 })
}

pub spec fn traffic_to(state: Int, arrows: [Arrow], rates: [Nat]) -> Int {
  arrows.sum(arrow => if arrow.to == state { traffic_on(arrow, rates) } else { 0 })
}

pub spec fn traffic_on(arrow: Arrow, rates: [Nat]) -> Int {
  if 0 <= arrow.from < rates.size { rates[arrow.from].value() * arrow.weight } else { 0 }
}

pub spec fn value_at(numbers: [Nat], state: Int) -> Int {
  claim result >= 0

  if 0 <= state < numbers.size { numbers[state].value() } else { 0 }
}

pub spec fn total_in(states: [Int], visits: [Nat]) -> Int {
  states.sum(state => value_at(visits, state))
}

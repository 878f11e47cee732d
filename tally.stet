// Counts what happens on walks that stop, by turning them into one walk that never does.
import big { Nat }
import ./arrow { Arrow, are_within }
import ./balance { relative_visits }
import ./fraction { sum_of }
import ./routes { reached_from }

// On average, this many walks make this many visits to each state. A walk visits the state that it
// starts in, and the one that it stops in.
pub data Tally { walks: Nat, visits: List<Nat> }

// A walk stops in a state that has no arrow out, and it has to be sure to get to one. An arrow from
// each of those back to the start makes every state that's visited lead to every other.
pub fn tally_walks(state_count: Size, arrows: [Arrow], start: Int, max_bits: Size) -> Tally {
  proved require are_within(arrows, state_count), 0 <= start < state_count

  is_reached = reached_from(state_count, arrows, [start])
  states = List.filled_by(state_count, state => state).filter(state => is_reached[state])
  taken = arrows.filter(arrow => is_reached[arrow.from])
  departures = Set.of(taken.map(arrow => arrow.from))
  stops = states.filter(state => not departures.has(state))
  restarts = stops.map(stop => Arrow(stop, start))

  var visits = List.filled(state_count, Nat.zero())
  for at, count in visits_among(states, taken + restarts, max_bits) { visits[states[at]] = count }
  Tally { walks: sum_of(stops.map(stop => visits[stop])), visits }
}

// Like `relative_visits`, for some of a chain's states. The result is in the order of `states`.
pub fn visits_among(states: [Int], arrows: [Arrow], max_bits: Size) -> List<Nat> {
  positions = Map.of_pairs(List.filled_by(states.size, at => (states[at], at)))
  renumbered = arrows.map(arrow => Arrow(positions[arrow.from], positions[arrow.to], arrow.weight))
  relative_visits(states.size, renumbered, max_bits)
}

// Counts what happens on walks that stop, by turning them into one walk that never does.
part proofs/tally

import big { Nat }
import ./arrow { Arrow, are_within, exits, has_exit }
import ./balance {
  Traffic, departures_follow_rate, excess, excess_is_trapped, have_weight, no_excess_arrives,
  nothing_enters, outflow, outflow_is_what_is_added, propose_rates, traffic, traffic_by_arrows,
  traffic_from, traffic_on, traffic_to, value_at,
}
import ./fraction { Overflow, sum_of }
import ./routes { leads_to, reached_from, stays_outside }

// On average, this many walks make this many visits to each state, and take each arrow its weight
// times the rate of the state that it leaves. A walk visits the state that it starts in, and the
// one that it stops in.
pub data Tally { walks: Nat, visits: List<Nat>, rates: List<Nat> }

// These are the equations for the expected visits of walks that stop where there's no arrow out.
// Each visit is a walk that starts or one that arrives by an arrow. Unless the walks stop there,
// the visits are shared among the arrows out in proportion to their weights.
pub spec fn Tally.is_right(self, state_count: Int, arrows: [Arrow], start: Int) -> Bool {
  @walks.value() > 0
    and @visits.size == state_count
    and @rates.size == state_count
    and every state in 0..state_count {
      @visits[state].value()
          == (if state == start { @walks.value() } else { 0 }) + traffic_to(state, arrows, @rates)
        and (not has_exit(arrows, state)
          or @visits[state].value() == traffic_from(state, arrows, @rates))
        and (@visits[state].value() > 0) == leads_to(arrows, start, state)
    }
}

// A walk stops in a state that has no arrow out, and it has to be sure to get to one. An arrow from
// each of those back to the start makes every state that's visited lead to every other.
pub fn tally_walks(state_count: Size, arrows: [Arrow], start: Int, max_bits: Size) -> Tally
    fails Overflow {
  proved require are_within(arrows, state_count), 0 <= start < state_count
  claim if succeeds { result.is_right(state_count, arrows, start) }

  is_reached = reached_from(state_count, arrows, [start])
  states = List.filled_by(state_count, state => state).filter(state => is_reached[state])
  taken = arrows.filter(arrow => is_reached[arrow.from])
  can_leave = exits(state_count, arrows)
  stops = states.filter(state => not can_leave[state])
  restarts = stops.map(stop => Arrow(stop, start))

  var rates = List.filled(state_count, Nat.zero())
  propose_rates(edit rates, states, taken + restarts, max_bits)
  walks = sum_of(stops.map(stop => rates[stop]))
  tally_if_right(arrows, start, is_reached, walks, rates)
    else panic("elimination balances every state")
}

// This check reads the question's own arrows and start, so it also catches a mistake in how the
// question was put to elimination.
fn tally_if_right(
  arrows: [Arrow],
  start: Int,
  is_reached: [Bool],
  take walks: Nat,
  take rates: List<Nat>,
) -> Tally? {
  proved require 0 <= start < is_reached.size
  proved require every state, flag in is_reached { flag == leads_to(arrows, start, state) }
  claim if result is some(tally) { tally.is_right(is_reached.size, arrows, start) }

  if walks.is_zero() or rates.size != is_reached.size { return none }
  Traffic { departures, arrivals } = traffic(arrows, rates)
  var visits = arrivals
  visits[start] = visits[start].add(walks)
  can_leave = exits(rates.size, arrows)
  is_right = rates.size.all_below(state => {
    visits[state].is_zero() != is_reached[state]
      and (not can_leave[state] or visits[state] == departures[state])
  })

  if is_right { Tally { walks, visits, rates } } else { none }
}

// Counts what happens on walks that stop, by turning them into one walk that never does.
part proofs/tally

import ./arrow { Arrow, are_within, exits, has_exit }
import ./elimination { propose_rates }
import ./fraction {
  Fraction, Overflow, are_ratios, common_numerators, denominator_of_sum, ratio_has_sign, ratios_add,
  tops_are_in_proportion,
}
import ./routes { leads_to, reached_from, stays_outside }
import ./sums { excess, total_in, value_at }
import ./traffic {
  entering_traffic, excess_is_trapped, have_weight, leaving_traffic, no_excess_arrives,
  nothing_enters, outflow, outflow_is_what_is_added, traffic_by_arrows, traffic_follows_rate,
  traffic_from, traffic_on, traffic_to,
}

// On average, this many walks make this many visits to each state, and take each arrow its weight
// times the rate of the state that it leaves. A walk visits the state that it starts in, and the
// one that it stops in.
pub spec data Tally { walks: Int, visits: List<Int>, rates: List<Int> }

// The fractions are the visits that one walk of the tally makes, on average.
pub data AverageVisits { fractions: List<Fraction>, tally: ProofOnly<Tally> }

// These are the equations for the expected visits of walks that stop where there's no arrow out.
// Each visit is a walk that starts or one that arrives by an arrow. Unless the walks stop there,
// the visits are shared among the arrows out in proportion to their weights.
pub spec fn Tally.is_right(self, state_count: Int, arrows: [Arrow], start: Int) -> Bool {
  @walks > 0
    and @visits.size == state_count
    and @rates.size == state_count
    and every state in 0..state_count {
      value_at(@visits, state)
          == (if state == start { @walks } else { 0 }) + traffic_to(state, arrows, @rates)
        and (not has_exit(arrows, state)
          or value_at(@visits, state) == traffic_from(state, arrows, @rates))
        and (value_at(@visits, state) > 0) == leads_to(arrows, start, state)
    }
}

pub spec fn AverageVisits.are_right(self, state_count: Int, arrows: [Arrow], start: Int) -> Bool {
  @tally.is_right(state_count, arrows, start)
    and are_ratios(@fractions, @tally.visits, @tally.walks)
}

// A walk stops in a state that has no arrow out, and it has to be sure to get to one.
pub fn tally_walks(state_count: Size, arrows: [Arrow], start: Int, max_bits: Size) -> AverageVisits
    fails Overflow {
  proved require are_within(arrows, state_count), 0 <= start < state_count
  claim if succeeds { result.are_right(state_count, arrows, start) }

  is_reached = reached_from(state_count, arrows, [start])
  can_leave = exits(state_count, arrows)
  states = List
    .filled_by(state_count, state => state)
    .filter(state => is_reached[state] and can_leave[state])

  // One more state stands for all the stops, which need no rates. It leads back to the start, so
  // every state leads to every other. Each walk goes through it once, and its rate is 1, so the
  // other rates are those of one walk.
  restart = state_count
  taken = arrows.filter(arrow => is_reached[arrow.from]) + [Arrow(restart, start)]
  looped =
    taken.map(arrow => if can_leave[arrow.to] { arrow } else { Arrow { ..arrow, to: restart } })

  var rates = List.filled(state_count + 1, Fraction(0))
  propose_rates(edit rates, states + [restart], looped, max_bits)
  tally_if_right(arrows, start, is_reached, rates[..state_count], max_bits)
    else panic("elimination balances every state")
}

// This check reads the question's own arrows and start, so it also catches a mistake in how the
// question was put to elimination.
fn tally_if_right(
  arrows: [Arrow],
  start: Int,
  is_reached: [Bool],
  rates: [Fraction],
  max_bits: Size,
) -> AverageVisits? fails Overflow {
  proved require 0 <= start < is_reached.size
  proved require every state, flag in is_reached { flag == leads_to(arrows, start, state) }
  claim if succeeds and result is some(visits) { visits.are_right(is_reached.size, arrows, start) }

  if rates.size != is_reached.size { return none }
  var fractions = entering_traffic(arrows, rates, max_bits)
  spec arrived = fractions[start]
  one = Fraction(1)
  fractions[start] = fractions[start].add(one)
  proof ratios_add(
    fractions[start],
    arrived,
    one,
    traffic_to(start, arrows, common_numerators(rates)),
    denominator_of_sum(rates),
    denominator_of_sum(rates),
  )
  leaving = leaving_traffic(arrows, rates)
  can_leave = exits(rates.size, arrows)
  is_right = rates.size.all_below(state => {
    fractions[state].numerator.is_zero() != is_reached[state]
      and (not can_leave[state] or fractions[state] == leaving[state])
  })

  if not is_right { return none }
  proof checked_rates_are_right(arrows, start, rates, fractions, leaving)
  AverageVisits { fractions, tally: proof_only(tally_at(arrows, start, rates)) }
}

spec fn tally_at(arrows: [Arrow], start: Int, rates: [Fraction]) -> Tally {
  (whole, walks) = (common_numerators(rates), denominator_of_sum(rates))
  visits = range_list(0, rates.size)
    .map(state => (if state == start { walks } else { 0 }) + traffic_to(state, arrows, whole))
  Tally { walks, visits, rates: whole }
}

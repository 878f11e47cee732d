// Analyzes a Markov chain in exact fractions: where a random walk ends, and how long that takes.

pub module

part arrivals, percent_questions, meaning, proofs/arrivals, proofs/only_answers, proofs/walks

import big { Nat }
import ./arrow { are_within, by_state, exits, has_exit, is_by_state }
import ./fraction {
  all_over_common_denominator, alone_is_one, are_ratios, common_numerator, common_numerators,
  denominator_of_sum, equal_ratios, has_outgrown, limited, over_common_denominator, part_of,
  part_over_one_denominator, parts_make_whole, quotient, ratios_divide, shares_add_up, sums_to_one,
  zeros_are_equal,
}
import ./groups {
  are_closed_groups, are_group_numbers, closed_groups, group_numbers, has_right_period,
  is_closed_group, is_in_any, shared_state_joins, sum_over_groups,
}
import ./outcomes {
  AverageOutcomes, Outcomes, all_arrive_unless_lost, at_most_all_arrive, average_outcomes,
  outcomes_agree, some_arrive_if_they_can, sure_steps_are_tallied,
}
import ./percentage { Decimals, are_percentages_of, only_percentages, percentages }
import ./routes {
  Route, arrows_until, can_get_lost, leads_on, leads_to, leads_to_any, leads_with_more,
  might_never_arrive, one_more_step, reached_from, route_leads, stays_among, stopping_at,
}
import ./steady_state { RelativeVisits, SteadyState, steady_state, steady_states_agree }
import ./sums {
  Term, excess, is_sum_in, sum_at_scale, sum_in, total_excess, total_in, value_at, weighted_sum,
}
import ./tally {
  AverageVisits, Tally, every_walk_stops, steps_follow_visits, tallies_agree, tally_walks,
}

pub type Arrow = arrow.Arrow
pub type ClosedGroup = groups.ClosedGroup
pub type Fraction = fraction.Fraction
pub type Overflow = fraction.Overflow
pub type Percentage = percentage.Percentage

// A question fails with Overflow if a fraction in its answer, or one that it keeps along the way,
// needs more than `max_bits` bits above or below the line. This default is about 4,900 digits.
pub const default_max_bits = 16_384

// This limit is on states and arrows together. It keeps them within what a Map holds, and keeps
// elimination's products of two counts within an Int.
pub const max_chain_size = 1 << 30

pub data NoSuchState { state: Int }
pub data NegativeWeight { arrow: Arrow }
pub data ChainTooLarge {}

NoSuchState is Shown {
  fn text(self) -> Text { "the chain has no state {@state}" }
}

NegativeWeight is Shown {
  fn text(self) -> Text {
    "the arrow from {@arrow.from} to {@arrow.to} has the negative weight {@arrow.weight}"
  }
}

ChainTooLarge is Shown {
  fn text(self) -> Text {
    "a chain can have at most {max_chain_size} states and arrows in all"
  }
}

// An expected number of visits or steps.
pub type Expectation = finite(Fraction) | infinite

pub Expectation is Shown {
  fn text(self) -> Text {
    match self {
      :finite(count) => "{count}"
      :infinite => "infinite"
    }
  }
}

pub type Chain {
  pub readonly state_count: Size,
  // The arrows that a walker can take, which are those whose weight isn't zero.
  pub readonly arrows: List<Arrow>,
  // The groups that a walker can never leave, in the order of their lowest states.
  pub readonly closed_groups: List<ClosedGroup>,
  outgoing: List<List<Arrow>>,
  group_numbers: List<Int?>,
}
  claim every each in @arrows {
    0 <= each.from < @state_count and 0 <= each.to < @state_count and each.weight > 0
  }
  // A walker can never leave a group, and can get from each of its states to every other. Every
  // state leads to a group.
  claim are_closed_groups(@state_count, @arrows, @closed_groups)
  // A group's period is the greatest common divisor of the lengths of its round trips.
  claim every group in @closed_groups { has_right_period(@arrows, group) }
  claim @outgoing.size == @state_count and is_by_state(@outgoing, @arrows)
  claim @group_numbers.size == @state_count and are_group_numbers(@closed_groups, @group_numbers)

// The states are numbered from 0. Arrows between the same two states add up, and a walker stays
// forever in a state that has no weight on any arrow out.
pub fn Chain.new(state_count: Size, arrows: [Arrow]) -> Chain
    fails ChainTooLarge | NegativeWeight | NoSuchState {
  claim succeeds
    == (state_count + arrows.size <= max_chain_size
      and are_within(arrows, state_count)
      and arrows.all(each => each.weight >= 0))
  claim if succeeds {
    result.state_count == state_count and result.arrows == arrows.filter(each => each.weight > 0)
  }

  // A refusal names a fault that's really there.
  claim (fails ChainTooLarge) == (state_count + arrows.size > max_chain_size)
  claim if fails NegativeWeight(fault) { arrows.has(fault.arrow) and fault.arrow.weight < 0 }
  claim if fails NoSuchState(fault) {
    not 0 <= fault.state < state_count
      and arrows.any(each => each.from == fault.state or each.to == fault.state)
  }

  if state_count + arrows.size > max_chain_size { fail ChainTooLarge {} }
  for each in arrows {
    check_state(each.from, state_count)
    check_state(each.to, state_count)
    if each.weight < 0 { fail NegativeWeight { arrow: each } }
  }

  possible = arrows.filter(each => each.weight > 0)
  outgoing = by_state(state_count, possible)
  found = closed_groups(possible, outgoing)
  numbers = group_numbers(state_count, proof_only(possible), found)
  Chain { state_count, arrows: possible, closed_groups: found, outgoing, group_numbers: numbers }
}

// Returns the position in `closed_groups` of the group that the state is in. Returns none if it's
// in none, which means that every walk leaves it for good sooner or later.
pub fn Chain.group_of(self, state: Int) -> Int? fails NoSuchState {
  claim succeeds == @has_state(state)
  claim if succeeds {
    every number, group in @closed_groups { group.states.has(state) == (result == number) }
  }

  claim if succeeds and result is some(number) { 0 <= number < @closed_groups.size }

  check_state(state, @state_count)
  @group_numbers[state]
}

// Returns the chance that a walk from `start` ends in each of the `closed_groups`.
pub fn Chain.ending_chances(self, start: Int, max_bits: Size = default_max_bits) -> List<Fraction>
    fails NoSuchState | Overflow {
  claim (fails NoSuchState) == not @has_state(start)
  claim if fails Overflow(overflow) { overflow.max_bits == max_bits and has_outgrown(max_bits) }
  claim if succeeds { result.size == @closed_groups.size and sums_to_one(result) }
  claim if succeeds { result.all(chance => chance.fits(max_bits)) }
  claim if succeeds { @are_ending_chances(start, result) }
  claim if @has_state(start) and @has_one_ending(start) and max_bits >= 1 { succeeds }

  check_state(start, @state_count)

  // If there's only one group to end in, no arithmetic is needed, so none can overflow.
  is_reached = reached_from(@state_count, @arrows, [start])
  is_possible = @closed_groups.map(group => is_reached[group.states[0]])
  if is_possible.count(flag => flag) == 1 {
    sure = is_possible.map(flag => limited(Fraction(if flag { 1 } else { 0 }), max_bits))
    proof one_flag_is_one(is_possible, sure)
    return sure
  }

  visits = @tally_until_closed(start, max_bits)
  endings = @closed_groups.map(group => sum_in(group.states, visits.fractions, max_bits))
  chances = endings.map(chance => limited(chance, max_bits))
  prove chances == endings
  proof sums_are_ending_chances(self, start, visits.tally, visits.fractions, chances)
  chances
}

// Returns how often an endless walk from `start` is expected to be in each state. Being in `start`
// at first counts as a visit. It's infinite for each state of a closed group that the walk may
// enter.
pub fn Chain.expected_visits(
  self,
  start: Int,
  max_bits: Size = default_max_bits,
) -> List<Expectation> fails NoSuchState | Overflow {
  claim (fails NoSuchState) == not @has_state(start)
  claim if fails Overflow(overflow) { overflow.max_bits == max_bits and has_outgrown(max_bits) }
  claim if succeeds {
    result.size == @state_count and result.all(count => count.fits(max_bits))
  }

  claim if succeeds { @are_expected_visits(start, result) }

  check_state(start, @state_count)
  visits = @tally_until_closed(start, max_bits)
  is_reached = reached_from(@state_count, @arrows, [start])
  var counts = List<Expectation>()
  for state, number in @group_numbers {
    invariant counts.size == state and counts.all(count => count.fits(max_bits))
    invariant every done, count in counts {
      (count is :infinite) == (@is_in_group(done) and leads_to(@arrows, start, done))
    }

    invariant are_averages(counts, visits.tally.visits, visits.tally.walks)

    if is_reached[state] and number is not none {
      counts.push(:infinite)
    } else {
      counts.push(:finite(limited(visits.fractions[state], max_bits)))
    }
  }

  counts
}

// Returns the share of its time that a walk from `start` is expected to spend in each state, in the
// long run. That's an average over time, so it exists whatever a group's period is. For a group's
// own steady state, start in that group.
pub fn Chain.long_run_shares(self, start: Int, max_bits: Size = default_max_bits) -> List<Fraction>
    fails NoSuchState | Overflow {
  claim (fails NoSuchState) == not @has_state(start)
  claim if fails Overflow(overflow) { overflow.max_bits == max_bits and has_outgrown(max_bits) }
  claim if succeeds {
    result.size == @state_count and result.all(share => share.fits(max_bits))
  }

  claim if succeeds { sums_to_one(result) }
  claim if succeeds {
    every state, share in result {
      (share.numerator.value() > 0) == (@is_in_group(state) and leads_to(@arrows, start, state))
    }
  }

  claim if succeeds { @are_long_run_shares(start, result) }

  chances = @ending_chances(start, max_bits)
  var entered = List<List<Int>>()
  for number, chance in chances {
    invariant every at in 0..number {
      chances[at].numerator.value() == 0 or entered.has(@closed_groups[at].states)
    }

    if not chance.numerator.is_zero() { entered.push(@closed_groups[number].states) }
  }

  visits = steady_state(@arrows, @outgoing, entered, max_bits)
  shares = @divide_chances(visits, chances, max_bits)
  proof shares_are_possible(self, start, visits.steady.visits, chances, shares)
  proof divided_chances_add_up(self, visits.steady.visits, chances, shares)
  shares
}

fn Chain.divide_chances(
  self,
  visits: RelativeVisits,
  chances: [Fraction],
  max_bits: Size,
) -> List<Fraction> fails Overflow {
  proved require chances.size == @closed_groups.size, visits.fractions.size == @state_count
  proved require are_ratios(visits.fractions, visits.steady.visits, visits.steady.scale)
  proved require every number, group in @closed_groups {
    if chances[number].numerator.value() > 0 {
      every state in group.states { value_at(visits.steady.visits, state) > 0 }
    }
  }

  claim if succeeds {
    @are_divided_as(visits.steady.visits, chances, result)
      and result.all(share => share.fits(max_bits))
  }

  totals = @closed_groups.map(group => sum_in(group.states, visits.fractions, max_bits))
  var shares = List<Fraction>()
  for state, number in @group_numbers {
    invariant shares.size == state and shares.all(share => share.fits(max_bits))
    invariant every done in 0..state {
      @is_share_of(done, visits.steady.visits, chances, shares[done])
    }

    share = if number is some(at) and not chances[at].numerator.is_zero() {
      part = part_of(chances[at], visits.fractions[state], totals[at], max_bits)
      proof share_at_scale(
        part,
        chances[at],
        totals[at],
        @closed_groups[at].states,
        state,
        visits.fractions,
        visits.steady,
      )
      part
    } else {
      limited(Fraction(0), max_bits)
    }

    prove @is_share_of(state, visits.steady.visits, chances, share) by {
      if number is some(at) { group_is_found(self, at, state) }
    }

    shares.push(share)
  }

  shares
}

// Returns the expected number of steps until a walk from `start` is first in one of the targets.
// That's 0 if it starts in one, and infinite if there's any chance that it never arrives.
pub fn Chain.expected_steps(
  self,
  start: Int,
  targets: [Int],
  max_bits: Size = default_max_bits,
) -> Expectation fails NoSuchState | Overflow {
  spec are_states = @has_state(start) and targets.all(target => @has_state(target))

  claim (fails NoSuchState) == not are_states
  claim if fails Overflow(overflow) { overflow.max_bits == max_bits and has_outgrown(max_bits) }
  claim (succeeds and result is :infinite)
    == (are_states and might_never_arrive(@state_count, @arrows, start, targets))
  claim if succeeds { result.fits(max_bits) }
  claim if succeeds and result is :finite(steps) { @are_expected_steps(start, targets, steps) }

  check_state(start, @state_count)
  for target in targets { check_state(target, @state_count) }
  if can_get_lost(@state_count, @arrows, start, targets) { return :infinite }

  // A walk takes one step for each visit to a state that it doesn't stop in.
  arrows = arrows_until(@arrows, targets)
  visits = tally_walks(@state_count, arrows, start, max_bits)
  can_leave = exits(@state_count, arrows)
  states = List.filled_by(@state_count, state => state)
  on_the_way = states.filter(state => can_leave[state])
  steps = sum_in(on_the_way, visits.fractions, max_bits)
  prove states == range_list(0, @state_count)
  proof filter_same(
    range_list(0, @state_count),
    state => can_leave[state],
    state => has_exit(arrows, state),
  )
  proof steps_follow_visits(visits.tally, @state_count, arrows, start, on_the_way)
  proof sum_at_scale(steps, on_the_way, visits.fractions, visits.tally.visits, visits.tally.walks)
  :finite(limited(steps, max_bits))
}

// Tallies walks that stop as soon as they're in a closed group.
fn Chain.tally_until_closed(self, start: Int, max_bits: Size) -> AverageVisits {
  require 0 <= start < @state_count
  claim if succeeds { result.are_right(@state_count, @open_arrows(), start) }

  open_arrows = @arrows.filter(each => @group_numbers[each.from] is none)
  proof filter_same(
    @arrows,
    each => @group_numbers[each.from] is none,
    each => not @is_in_group(each.from),
  )
  tally_walks(@state_count, open_arrows, start, max_bits)
}

fn check_state(state: Int, state_count: Size) fails NoSuchState {
  if not 0 <= state < state_count { fail NoSuchState { state } }
}

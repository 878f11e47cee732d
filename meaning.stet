// The terms that the package's public claims use, and the laws that follow from those claims.
part of walks

pub spec fn Chain.has_state(self, state: Int) -> Bool { 0 <= state < @state_count }

pub spec fn Chain.is_in_group(self, state: Int) -> Bool { is_in_any(@closed_groups, state) }

// The arrows that a walk can take before it's in a closed group.
pub spec fn Chain.open_arrows(self) -> [Arrow] {
  @arrows.filter(each => not @is_in_group(each.from))
}

// Visits are infinite just in the closed groups that can be reached. The others are those of walks
// that stop as soon as they're in a closed group.
pub spec fn Chain.are_expected_visits(self, start: Int, counts: [Expectation]) -> Bool {
  counts.size == @state_count
    and every state, count in counts {
      (count is :infinite) == (@is_in_group(state) and leads_to(@arrows, start, state))
    }
    and any tally: Tally {
      tally.is_right(@state_count, @open_arrows(), start)
        and are_averages(counts, tally.visits, tally.walks)
    }
}

pub spec fn are_averages(counts: [Expectation], visits: [Int], walks: Int) -> Bool {
  every state, each in counts {
    if each is :finite(count) { count.is_ratio(value_at(visits, state), walks) }
  }
}

pub spec fn Expectation.fits(self, max_bits: Int) -> Bool {
  if self is :finite(count) { count.fits(max_bits) }
}

// The chances sum to one, and just the groups that can be reached have any. That settles them if
// there's only one of those. Otherwise, each is the share of a tally's walks that stop in its
// group.
pub spec fn Chain.are_ending_chances(self, start: Int, chances: [Fraction]) -> Bool {
  chances.size == @closed_groups.size
    and sums_to_one(chances)
    and every number, group in @closed_groups {
      (chances[number].numerator.value() > 0) == leads_to(@arrows, start, group.states[0])
    }
    and (@has_one_ending(start) or any tally: Tally {
      tally.is_right(@state_count, @open_arrows(), start)
        and every number, group in @closed_groups {
          chances[number].is_ratio(total_in(group.states, tally.visits), tally.walks)
        }
    })
}

pub spec fn Chain.has_one_ending(self, start: Int) -> Bool {
  @closed_groups.count(group => leads_to(@arrows, start, group.states[0])) == 1
}

// The chance of ending in a group is divided among its states as a steady state's visits are.
pub spec fn Chain.are_long_run_shares(self, start: Int, shares: [Fraction]) -> Bool {
  any chances: List<Fraction> {
    @are_ending_chances(start, chances) and any steady: SteadyState {
      steady.is_right(@state_count, @arrows) and @are_divided_as(steady.visits, chances, shares)
    }
  }
}

pub spec fn Chain.are_divided_as(
  self,
  visits: [Int],
  chances: [Fraction],
  shares: [Fraction],
) -> Bool {
  chances.size == @closed_groups.size
    and shares.size == @state_count
    and every state, share in shares { @is_share_of(state, visits, chances, share) }
}

// The share is the chance of the state's group, times the state's part of that group's visits.
pub spec fn Chain.is_share_of(
  self,
  state: Int,
  visits: [Int],
  chances: [Fraction],
  share: Fraction,
) -> Bool {
  if @closed_groups.find_where(group => group.states.has(state)) is some(number)
      and number < chances.size
      and chances[number].numerator.value() > 0 {
    value_at(visits, state) > 0
      and share.is_part_of(
        chances[number],
        value_at(visits, state),
        total_in(@closed_groups[number].states, visits),
      )
  } else {
    share.numerator.value() == 0
  }
}

// A walk that stops at a target takes a step after every visit but its last.
pub spec fn Chain.are_expected_steps(self, start: Int, targets: [Int], steps: Fraction) -> Bool {
  any tally: Tally {
    tally.is_right(@state_count, stopping_at(@arrows, targets), start)
      and steps.is_ratio(
        total_in(range_list(0, tally.visits.size), tally.visits) - tally.walks,
        tally.walks,
      )
  }
}

// A chance is 0, and has no mean, exactly when no route leads to a goal without meeting an avoided
// state. It's 1 exactly when the walk can't fail to arrive, and it's never more.
pub spec fn Chain.follows_routes(
  self,
  start: Int,
  goals: [Int],
  avoid: [Int],
  arrival: Arrival,
) -> Bool {
  allowed = stopping_at(@arrows, avoid)
  arrival.is_possible() == leads_to_any(allowed, start, goals)
    and arrival.is_sure() == not might_never_arrive(@state_count, allowed, start, goals)
    and arrival.is_sound()
}

pub spec fn Arrival.is_possible(self) -> Bool { @chance.numerator.value() > 0 }

pub spec fn Arrival.is_sure(self) -> Bool { @chance.is_ratio(1, 1) }

pub spec fn Arrival.is_sound(self) -> Bool {
  @chance.numerator.value() <= @chance.denominator.value()
    and (@mean_steps is not none) == @is_possible()
}

// The answers are read from outcomes that meet the equations of the chain, once the arrows out of
// the avoided states are gone.
pub spec fn Chain.are_arrivals(self, goals: [Int], avoid: [Int], arrivals: Arrivals) -> Bool {
  are_read_from(arrivals.by_state, arrivals.outcomes())
    and arrivals.outcomes().are_right(@state_count, stopping_at(@arrows, avoid), goals)
}

internal spec fn Arrivals.outcomes(self) -> Outcomes { @averages.counts }

internal spec fn are_read_from(by_state: [Arrival], counts: Outcomes) -> Bool {
  by_state.size == counts.arrived.size
    and by_state.size == counts.steps.size
    and every state, arrival in by_state { arrival.is_read_from(counts, state) }
}

internal spec fn Arrival.is_read_from(self, counts: Outcomes, state: Int) -> Bool {
  @is_average_of(counts.walks, value_at(counts.arrived, state), value_at(counts.steps, state))
}

pub spec fn Arrivals.has_state(self, state: Int) -> Bool { 0 <= state < @by_state.size }

// Each start's outcomes count as many times as its weight.
internal spec fn Arrival.is_mix_of(self, counts: Outcomes, starts: [Start]) -> Bool {
  @is_average_of(
    weight_of(starts) * counts.walks,
    weighted(starts, counts.arrived),
    weighted(starts, counts.steps),
  )
}

pub spec fn weight_of(starts: [Start]) -> Int { starts.sum(start => start.weight) }

pub spec fn weighted(starts: [Start], values: [Int]) -> Int {
  starts.sum(start => value_at(values, start.state) * start.weight)
}

// A mix can arrive exactly when a start that has weight can, and is sure to when they all are.
pub spec fn Arrivals.follows_starts(self, starts: [Start], mixed: Arrival) -> Bool {
  every start in starts { @has_state(start.state) }
    and mixed.is_possible()
      == any start in starts { start.weight > 0 and @by_state[start.state].is_possible() }
    and mixed.is_sure()
      == every start in starts { start.weight == 0 or @by_state[start.state].is_sure() }
    and mixed.is_sound()
}

// Of so many walks, so many arrive, and those take so many steps in all.
pub spec fn Arrival.is_average_of(self, walks: Int, arrived: Int, steps: Int) -> Bool {
  @chance.is_ratio(arrived, walks)
    and if @mean_steps is some(mean) {
      arrived > 0 and mean.is_ratio(steps, arrived)
    } else {
      arrived == 0
    }
}

pub spec fn Arrival.fits(self, max_bits: Int) -> Bool {
  @chance.fits(max_bits) and if @mean_steps is some(mean) { mean.fits(max_bits) }
}

// Any states that make a closed group are listed as one.
pub proof fn no_group_is_missed(chain: Chain, states: [Int]) {
  require is_closed_group(chain.arrows, states), chain.has_state(states[0])
  claim any group in chain.closed_groups {
    every state in states { group.states.has(state) }
      and every state in group.states { states.has(state) }
  }

  if chain.closed_groups.first_where(group => leads_to(chain.arrows, states[0], group.states[0]))
      is some(group) {
    stays_among(chain.arrows, states, states[0])
    shared_state_joins(chain.arrows, states, group.states, group.states[0])
  }
}

// Each question's claim allows only one answer. So no limit can change an answer, or round it.
pub proof fn limit_changes_no_answer(
  chain: Chain,
  start: Int,
  targets: [Int],
  one: Size,
  other: Size,
) {
  claim if chain.ending_chances(start, one) returns a
      and chain.ending_chances(start, other) returns b {
    a == b
  }

  claim if chain.expected_visits(start, one) returns a
      and chain.expected_visits(start, other) returns b {
    a == b
  }

  claim if chain.long_run_shares(start, one) returns a
      and chain.long_run_shares(start, other) returns b {
    a == b
  }

  claim if chain.expected_steps(start, targets, one) returns a
      and chain.expected_steps(start, targets, other) returns b {
    a == b
  }

  if chain.ending_chances(start, one) returns a and chain.ending_chances(start, other) returns b {
    only_ending_chances(chain, start, a, b)
  }

  if chain.expected_visits(start, one) returns a and chain.expected_visits(start, other) returns b {
    only_expected_visits(chain, start, a, b)
  }

  if chain.long_run_shares(start, one) returns a and chain.long_run_shares(start, other) returns b {
    only_long_run_shares(chain, start, a, b)
  }

  if chain.expected_steps(start, targets, one) returns :finite(a)
      and chain.expected_steps(start, targets, other) returns :finite(b) {
    only_expected_steps(chain, start, targets, a, b)
  }
}

// The same holds for the arrivals, and for a mix under any limit of its own.
pub proof fn limit_changes_no_arrival(
  chain: Chain,
  goals: [Int],
  avoid: [Int],
  starts: [Start],
  one: Size,
  other: Size,
  one_for_mix: Size,
  other_for_mix: Size,
) {
  claim if chain.arrivals(goals, avoid, one) returns a
      and chain.arrivals(goals, avoid, other) returns b {
    a.by_state == b.by_state
      and if a.of_mix(starts, one_for_mix) returns x and b.of_mix(starts, other_for_mix) returns y {
        x == y
      }
  }

  if chain.arrivals(goals, avoid, one) returns a and chain.arrivals(goals, avoid, other) returns b {
    only_arrivals(chain, goals, avoid, a, b)
    if a.of_mix(starts, one_for_mix) returns x and b.of_mix(starts, other_for_mix) returns y {
      only_mix(chain, goals, avoid, a, b, starts, x, y)
    }
  }
}

// And it holds for the percentages.
pub proof fn limit_changes_no_percentage(
  chain: Chain,
  start: Int,
  decimals: Int,
  one: Size,
  other: Size,
) {
  claim if chain.ending_percentages(start, decimals, one) returns a
      and chain.ending_percentages(start, decimals, other) returns b {
    a == b
  }

  claim if chain.long_run_percentages(start, decimals, one) returns a
      and chain.long_run_percentages(start, decimals, other) returns b {
    a == b
  }

  limit_changes_no_answer(chain, start, [], one, other)
  if chain.ending_percentages(start, decimals, one) returns a
      and chain.ending_percentages(start, decimals, other) returns b
      and chain.ending_chances(start, one) returns exact {
    only_percentages(a, b, exact, decimals)
  }

  if chain.long_run_percentages(start, decimals, one) returns a
      and chain.long_run_percentages(start, decimals, other) returns b
      and chain.long_run_shares(start, one) returns exact {
    only_percentages(a, b, exact, decimals)
  }
}

// With nothing avoided, a chance is 1 exactly where the expected steps are finite, and then the
// mean equals them.
pub proof fn arrivals_match_expected_steps(
  chain: Chain,
  start: Int,
  goals: [Int],
  one: Size,
  other: Size,
) {
  claim if chain.arrivals(goals, [], one) returns found
      and chain.expected_steps(start, goals, other) returns expected {
    found.by_state[start].is_sure() == (expected is :finite(_))
      and if expected is :finite(steps) { found.by_state[start].mean_steps == steps }
  }

  prove stopping_at(chain.arrows, []) == chain.arrows

  if chain.arrivals(goals, [], one) returns found
      and chain.expected_steps(start, goals, other) returns :finite(steps) {
    sure_mean_is_expected(chain, start, goals, found.outcomes(), found.by_state[start], steps)
  }
}

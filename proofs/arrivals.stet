// Lemmas about arrivals.
part of walks

spec fn Arrival.is_quotient_of(self, walks: Fraction, arrived: Fraction, steps: Fraction) -> Bool {
  @chance.is_quotient_of(arrived, walks)
    and if @mean_steps is some(mean) {
      arrived.numerator.value() > 0 and mean.is_quotient_of(steps, arrived)
    } else {
      arrived.numerator.value() == 0
    }
}

// An arrival is the same over any denominator that its counts share.
proof fn arrival_at_scale(
  arrival: Arrival,
  walks: Fraction,
  arrived: Fraction,
  steps: Fraction,
  walk_count: Int,
  arrived_top: Int,
  steps_top: Int,
  scale: Int,
) {
  require arrival.is_quotient_of(walks, arrived, steps), scale > 0, walk_count > 0
  require walks.is_ratio(walk_count, 1),
    arrived.is_ratio(arrived_top, scale),
    steps.is_ratio(steps_top, scale)
  claim arrival.is_average_of(walk_count * scale, arrived_top, steps_top)

  ratios_divide(arrival.chance, arrived, walks, arrived_top, walk_count * scale, scale)
  if arrival.mean_steps is some(mean) {
    ratios_divide(mean, steps, arrived, steps_top, arrived_top, scale)
  }
}

proof fn chance_is_share(arrival: Arrival, walks: Int, arrived: Int, steps: Int) {
  require arrival.is_average_of(walks, arrived, steps), walks > 0
  claim arrival.is_possible() == (arrived > 0) and arrival.is_sure() == (arrived == walks)
  claim arrival.is_sound() == (arrived <= walks)
}

proof fn arrival_follows_routes(
  chain: Chain,
  start: Int,
  goals: [Int],
  avoid: [Int],
  counts: Outcomes,
  arrival: Arrival,
) {
  spec allowed = stopping_at(chain.arrows, avoid)

  require chain.has_state(start), counts.are_right(chain.state_count, allowed, goals)
  require arrival.is_read_from(counts, start)

  claim chain.follows_routes(start, goals, avoid, arrival)

  some_arrive_if_they_can(counts, chain.state_count, allowed, goals, start)
  all_arrive_unless_lost(counts, chain.state_count, allowed, goals, start)
  at_most_all_arrive(counts, chain.state_count, allowed, goals)
}

spec fn is_weighted_sum(total: Fraction, starts: [Start], values: [Fraction]) -> Bool {
  total.is_ratio(weighted(starts, common_numerators(values)), denominator_of_sum(values))
}

proof fn weighted_in_proportion(starts: [Start], a: [Int], times_a: Int, b: [Int], times_b: Int) {
  require every start in starts { excess(a, times_a, b, times_b, start.state) == 0 }
  claim times_a * weighted(starts, a) == times_b * weighted(starts, b)

  if starts.last() is some(last) {
    weighted_in_proportion(starts[..starts.size - 1], a, times_a, b, times_b)
    prove excess(a, times_a, b, times_b, last.state) * last.weight == 0
  }
}

proof fn weighted_at_scale(
  total: Fraction,
  starts: [Start],
  values: [Fraction],
  tops: [Int],
  bottom: Int,
) {
  require is_weighted_sum(total, starts, values), are_ratios(values, tops, bottom)
  claim total.is_ratio(weighted(starts, tops), bottom)

  (whole, scale) = (common_numerators(values), denominator_of_sum(values))
  all_over_common_denominator(values)
  weighted_in_proportion(starts, whole, bottom, tops, scale)
}

spec fn has_weight(starts: [Start]) -> Bool {
  every start in starts { start.weight >= 0 } and any start in starts { start.weight > 0 }
}

proof fn sums_give_mix(
  arrival: Arrival,
  averages: AverageOutcomes,
  starts: [Start],
  walks: Fraction,
  arrived: Fraction,
  steps: Fraction,
) {
  spec counts = averages.counts

  require averages.are_exact(), has_weight(starts), walks.is_ratio(weight_of(starts), 1)
  require is_weighted_sum(arrived, starts, averages.chances),
    is_weighted_sum(steps, starts, averages.steps)
  require arrival.is_quotient_of(walks, arrived, steps)

  claim arrival.is_mix_of(counts, starts)

  weighted_at_scale(arrived, starts, averages.chances, counts.arrived, counts.walks)
  weighted_at_scale(steps, starts, averages.steps, counts.steps, counts.walks)  // The same scale.
  arrival_at_scale(
    arrival,
    walks,
    arrived,
    steps,
    weight_of(starts),
    weighted(starts, counts.arrived),
    weighted(starts, counts.steps),
    counts.walks,
  )
}

proof fn weighted_bounds(starts: [Start], values: [Int], most: Int) {
  require every start in starts { start.weight >= 0 and value_at(values, start.state) <= most }
  claim 0 <= weighted(starts, values) <= weight_of(starts) * most
  claim (weighted(starts, values) > 0)
    == any start in starts { start.weight > 0 and value_at(values, start.state) > 0 }
  claim (weighted(starts, values) == weight_of(starts) * most)
    == every start in starts { start.weight == 0 or value_at(values, start.state) == most }

  if starts.last() is some(last) {
    rest = starts[..starts.size - 1]
    weighted_bounds(rest, values, most)
  }
}

proof fn mix_follows_starts(arrivals: Arrivals, starts: [Start], mixed: Arrival) {
  spec counts = arrivals.outcomes()

  require has_weight(starts), every start in starts { arrivals.has_state(start.state) }
  require mixed.is_mix_of(counts, starts)

  claim arrivals.follows_starts(starts, mixed)

  prove every start in starts {
    value_at(counts.arrived, start.state) <= counts.walks
      and arrivals.by_state[start.state].is_possible()
        == (value_at(counts.arrived, start.state) > 0)
      and arrivals.by_state[start.state].is_sure()
        == (value_at(counts.arrived, start.state) == counts.walks)
  }

  weighted_bounds(starts, counts.arrived, counts.walks)
}

proof fn sure_mean_is_expected(
  chain: Chain,
  start: Int,
  goals: [Int],
  counts: Outcomes,
  arrival: Arrival,
  steps: Fraction,
) {
  require chain.has_state(start), counts.are_right(chain.state_count, chain.arrows, goals)
  require arrival.is_read_from(counts, start),
    arrival.is_sure(),
    chain.are_expected_steps(start, goals, steps)
  claim arrival.mean_steps == steps

  chance_is_share(
    arrival,
    counts.walks,
    value_at(counts.arrived, start),
    value_at(counts.steps, start),
  )
  if arrival.mean_steps is some(mean) {
    prove every tally: Tally {
      if tally.is_right(chain.state_count, stopping_at(chain.arrows, goals), start)
          and steps.is_ratio(steps_in(tally), tally.walks) {
        mean == steps
      }
    } by {
      sure_steps_are_tallied(counts, tally, chain.state_count, chain.arrows, goals, start)
      equal_ratios(
        mean,
        steps,
        value_at(counts.steps, start),
        counts.walks,
        steps_in(tally),
        tally.walks,
      )
    }
  }
}

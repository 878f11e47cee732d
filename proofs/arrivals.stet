// Lemmas about arrivals.
part of walks

spec fn Arrival.is_quotient_of(self, walks: Fraction, arrived: Fraction, steps: Fraction) -> Bool {
  @chance.is_quotient_of(arrived, walks)
    and if @mean_steps is some(mean) {
      arrived.numerator.value() > 0 and mean.is_quotient_of(steps, arrived)
    } else {
      arrived.numerator.value() == 0
    }
}

// An arrival is the same over any denominator that its counts share.
proof fn arrival_at_scale(
  arrival: Arrival,
  walks: Fraction,
  arrived: Fraction,
  steps: Fraction,
  walk_count: Int,
  arrived_top: Int,
  steps_top: Int,
  scale: Int,
) {
  require arrival.is_quotient_of(walks, arrived, steps), scale > 0, walk_count > 0
  require walks.is_ratio(walk_count, 1),
    arrived.is_ratio(arrived_top, scale),
    steps.is_ratio(steps_top, scale)
  claim arrival.is_average_of(walk_count * scale, arrived_top, steps_top)

  ratio_has_sign(arrived, arrived_top, scale)
  ratio_has_sign(walks, walk_count, 1)
  ratio_scales(walks, walk_count, 1, scale)
  ratios_divide(arrival.chance, arrived, walks, arrived_top, walk_count * scale, scale)
  if arrival.mean_steps is some(mean) {
    ratios_divide(mean, steps, arrived, steps_top, arrived_top, scale)
  }
}

proof fn chance_is_share(arrival: Arrival, walks: Int, arrived: Int, steps: Int) {
  require arrival.is_average_of(walks, arrived, steps), walks > 0
  claim arrival.is_possible() == (arrived > 0) and arrival.is_sure() == (arrived == walks)
  claim arrival.is_sound() == (arrived <= walks)

  ratio_has_sign(arrival.chance, arrived, walks)
  (top, bottom) = (arrival.chance.numerator.value(), arrival.chance.denominator.value())
  prove (bottom - top) * walks == (walks - arrived) * bottom
}

proof fn arrival_follows_routes(
  chain: Chain,
  start: Int,
  goals: [Int],
  avoid: [Int],
  counts: Outcomes,
  arrival: Arrival,
) {
  spec allowed = stopping_at(chain.arrows, avoid)

  require chain.has_state(start), counts.are_right(chain.state_count, allowed, goals)
  require arrival.is_read_from(counts, start)

  claim chain.follows_routes(start, goals, avoid, arrival)

  prove counts.solve(chain.state_count, allowed, goals)
  some_arrive_if_they_can(counts, chain.state_count, allowed, goals, start)
  all_arrive_unless_lost(counts, chain.state_count, allowed, goals, start)
  at_most_all_arrive(counts, chain.state_count, allowed, goals)
  chance_is_share(
    arrival,
    counts.walks,
    value_at(counts.arrived, start),
    value_at(counts.steps, start),
  )
}

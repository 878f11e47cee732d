// Lemmas about outcomes.
part of outcomes

proof fn ahead_is_backward(state: Int, arrows: [Arrow], backward: [Arrow], values: [Int]) {
  require backward.size == arrows.size
  require every at, each in arrows {
    backward[at].from == each.to
      and backward[at].to == each.from
      and backward[at].weight == each.weight
  }

  claim traffic_to(state, backward, values) == traffic_ahead(state, arrows, values)

  if arrows.size > 0 {
    ahead_is_backward(state, arrows[..arrows.size - 1], backward[..arrows.size - 1], values)
  }
}

// Dropping the arrows of other states changes nothing at this one.
proof fn other_arrows_add_nothing(
  state: Int,
  arrows: [Arrow],
  is_kept: fn(Arrow) -> Bool,
  values: [Int],
) {
  require every arrow in arrows { arrow.from != state or is_kept(arrow) }
  claim traffic_from(state, arrows.filter(is_kept), values) == traffic_from(state, arrows, values)
  claim traffic_ahead(state, arrows.filter(is_kept), values) == traffic_ahead(state, arrows, values)

  if arrows.size > 0 {
    other_arrows_add_nothing(state, arrows[..arrows.size - 1], is_kept, values)
  }
}

spec fn scaled(values: [Int], times: Int) -> [Int] { values.map(value => value * times) }

proof fn value_scales(values: [Int], times: Int, state: Int) {
  require times > 0
  claim value_at(scaled(values, times), state) == value_at(values, state) * times
}

proof fn traffic_scales(state: Int, arrows: [Arrow], values: [Int], times: Int) {
  require times > 0
  claim traffic_from(state, arrows, scaled(values, times))
    == traffic_from(state, arrows, values) * times
  claim traffic_ahead(state, arrows, scaled(values, times))
    == traffic_ahead(state, arrows, values) * times

  if arrows.last() is some(last) {
    traffic_scales(state, arrows[..arrows.size - 1], values, times)
    value_scales(values, times, last.from)
    value_scales(values, times, last.to)
  }
}

proof fn scaled_ratios(fractions: [Fraction], times: Int) {
  require times > 0
  claim are_ratios(
    fractions,
    scaled(common_numerators(fractions), times),
    denominator_of_sum(fractions) * times,
  )

  all_over_common_denominator(fractions)
}

// The chances and the steps, over one denominator.
spec fn outcomes_at(chances: [Fraction], steps: [Fraction]) -> Outcomes {
  Outcomes {
    walks: denominator_of_sum(chances) * denominator_of_sum(steps),
    arrived: scaled(common_numerators(chances), denominator_of_sum(steps)),
    steps: scaled(common_numerators(steps), denominator_of_sum(chances)),
  }
}

proof fn outcomes_at_are_exact(chances: [Fraction], steps: [Fraction]) {
  spec counts = outcomes_at(chances, steps)

  claim are_ratios(chances, counts.arrived, counts.walks)
    and are_ratios(steps, counts.steps, counts.walks)

  scaled_ratios(chances, denominator_of_sum(steps))
  scaled_ratios(steps, denominator_of_sum(chances))  // Each is scaled by the other's denominator.
}

proof fn checked_stop_is_right(
  counts: Outcomes,
  chances: [Fraction],
  steps: [Fraction],
  state: Int,
) {
  require are_ratios(chances, counts.arrived, counts.walks),
    are_ratios(steps, counts.steps, counts.walks)
  require 0 <= state < chances.size, state < steps.size
  claim if chances[state].is_ratio(1, 1) { value_at(counts.arrived, state) == counts.walks }
  claim if chances[state].numerator.value() == 0 { value_at(counts.arrived, state) == 0 }
  claim if steps[state].numerator.value() == 0 { value_at(counts.steps, state) == 0 }
}

proof fn checked_step_is_right(
  state: Int,
  arrows: [Arrow],
  chances: [Fraction],
  steps: [Fraction],
  chance_here: Fraction,
  steps_here: Fraction,
  steps_ahead: Fraction,
) {
  spec a = common_numerators(chances)
  spec under_a = denominator_of_sum(chances)
  spec b = common_numerators(steps)
  spec under_b = denominator_of_sum(steps)

  require chance_here.is_ratio(traffic_from(state, arrows, a), under_a)
  require chance_here.is_ratio(traffic_ahead(state, arrows, a), under_a)
  require steps_here.is_ratio(traffic_from(state, arrows, b), under_b)
  require steps_ahead.is_ratio(traffic_ahead(state, arrows, b), under_b)
  require steps_here.is_sum_of(chance_here, steps_ahead)

  claim outcomes_at(chances, steps).follow_arrows(state, arrows)

  traffic_scales(state, arrows, a, under_b)
  traffic_scales(state, arrows, b, under_a)
  tops_are_in_proportion(
    chance_here,
    traffic_from(state, arrows, a),
    under_a,
    traffic_ahead(state, arrows, a),
    under_a,
  )
  sum_over_two_denominators(
    steps_here,
    chance_here,
    steps_ahead,
    traffic_from(state, arrows, b),
    traffic_from(state, arrows, a),
    traffic_ahead(state, arrows, b),
    under_a,
    under_b,
  )
}

proof fn sum_over_two_denominators(
  sum: Fraction,
  x: Fraction,
  y: Fraction,
  top: Int,
  top_x: Int,
  top_y: Int,
  under_x: Int,
  under: Int,
) {
  require sum.is_sum_of(x, y), under_x > 0, under > 0
  require sum.is_ratio(top, under), x.is_ratio(top_x, under_x), y.is_ratio(top_y, under)
  claim top * under_x == top_x * under + top_y * under_x

  ratio_scales(sum, top, under, under_x)
  ratios_add(sum, x, y, top_x * under, top_y * under_x, under * under_x)
}

proof fn taken_arrows_are_enough(
  counts: Outcomes,
  state_count: Int,
  arrows: [Arrow],
  taken: [Arrow],
  goals: [Int],
  can_arrive: [Bool],
) {
  require can_arrive.size == state_count
  require every state in 0..state_count { can_arrive[state] == leads_to_any(arrows, state, goals) }
  require taken
    == stopping_at(arrows, goals).filter(arrow => leads_to_any(arrows, arrow.from, goals))
  require counts.are_right_for(taken, goals, can_arrive)
  claim counts.are_right(state_count, arrows, goals)

  prove every state in 0..state_count {
    if not goals.has(state) and can_arrive[state] { counts.follow_arrows(state, arrows) }
  } by {
    until = stopping_at(arrows, goals)
    other_arrows_add_nothing(state, arrows, each => not goals.has(each.from), counts.arrived)
    other_arrows_add_nothing(state, arrows, each => not goals.has(each.from), counts.steps)
    other_arrows_add_nothing(
      state,
      until,
      arrow => leads_to_any(arrows, arrow.from, goals),
      counts.arrived,
    )
    other_arrows_add_nothing(
      state,
      until,
      arrow => leads_to_any(arrows, arrow.from, goals),
      counts.steps,
    )
  }
}

spec fn Outcomes.are_right_for(self, taken: [Arrow], goals: [Int], can_arrive: [Bool]) -> Bool {
  @walks > 0
    and @arrived.size == can_arrive.size
    and @steps.size == can_arrive.size
    and every state in 0..can_arrive.size {
      @are_right_at(state, taken, goals.has(state), can_arrive[state])
    }
}

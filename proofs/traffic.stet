// Lemmas about sums of traffic.
part of traffic

// What enters some states is what the arrows into them carry, and likewise for what leaves.
pub proof fn traffic_by_arrows(
  state_count: Int,
  arrows: [Arrow],
  rates: [Int],
  is_inside: fn(Int) -> Bool,
) {
  require are_within(arrows, state_count), state_count >= 0
  claim range_list(0, state_count)
      .sum(state => if is_inside(state) { traffic_to(state, arrows, rates) } else { 0 })
    == arrows.sum(arrow => if is_inside(arrow.to) { traffic_on(arrow, rates) } else { 0 })
  claim range_list(0, state_count)
      .sum(state => if is_inside(state) { traffic_from(state, arrows, rates) } else { 0 })
    == arrows.sum(arrow => if is_inside(arrow.from) { traffic_on(arrow, rates) } else { 0 })

  if arrows.last() is some(last) {
    rest = arrows[..arrows.size - 1]
    traffic_by_arrows(state_count, rest, rates, is_inside)
    sum_differs_at(
      range_list(0, state_count),
      last.to,
      state => if is_inside(state) { traffic_to(state, arrows, rates) } else { 0 },
      state => if is_inside(state) { traffic_to(state, rest, rates) } else { 0 },
    )
    sum_differs_at(
      range_list(0, state_count),
      last.from,
      state => if is_inside(state) { traffic_from(state, arrows, rates) } else { 0 },
      state => if is_inside(state) { traffic_from(state, rest, rates) } else { 0 },
    )
  }
}

// This is 1 for an arrow out of the states that are inside, and -1 for an arrow into them.
pub spec fn crossing(arrow: Arrow, inside: [Int]) -> Int {
  (if inside.has(arrow.from) { 1 } else { 0 }) - (if inside.has(arrow.to) { 1 } else { 0 })
}

pub spec fn outflow(arrows: [Arrow], rates: [Int], inside: [Int]) -> Int {
  arrows.sum(arrow => crossing(arrow, inside) * traffic_on(arrow, rates))
}

// If each state inside is balanced, but for what's added at one, then just that much flows out.
pub proof fn outflow_is_what_is_added(
  state_count: Int,
  arrows: [Arrow],
  rates: [Int],
  inside: [Int],
  start: Int,
  added: Int,
) {
  require are_within(arrows, state_count), 0 <= start < state_count
  require every state in 0..state_count {
    if inside.has(state) {
      traffic_from(state, arrows, rates)
        == traffic_to(state, arrows, rates) + (if state == start { added } else { 0 })
    }
  }

  claim outflow(arrows, rates, inside) == if inside.has(start) { added } else { 0 }

  traffic_by_arrows(state_count, arrows, rates, state => inside.has(state))
  outflow_splits(arrows, rates, inside)
  sum_differs_at(
    range_list(0, state_count),
    start,
    state => if inside.has(state) { traffic_from(state, arrows, rates) } else { 0 },
    state => if inside.has(state) { traffic_to(state, arrows, rates) } else { 0 },
  )
}

proof fn outflow_splits(arrows: [Arrow], rates: [Int], inside: [Int]) {
  claim outflow(arrows, rates, inside)
    == arrows.sum(arrow => if inside.has(arrow.from) { traffic_on(arrow, rates) } else { 0 })
      - arrows.sum(arrow => if inside.has(arrow.to) { traffic_on(arrow, rates) } else { 0 })

  if arrows.size > 0 { outflow_splits(arrows[..arrows.size - 1], rates, inside) }
}

pub spec fn have_weight(arrows: [Arrow]) -> Bool {
  every arrow in arrows { arrow.weight > 0 }
}

proof fn excess_outflow(
  arrows: [Arrow],
  a: [Int],
  times_a: Int,
  b: [Int],
  times_b: Int,
  inside: [Int],
) {
  claim times_a * outflow(arrows, a, inside) - times_b * outflow(arrows, b, inside) == arrows.sum(
    arrow => crossing(arrow, inside) * arrow.weight * excess(a, times_a, b, times_b, arrow.from)
  )

  if arrows.size > 0 {
    excess_outflow(arrows[..arrows.size - 1], a, times_a, b, times_b, inside)
  }
}

// The excess can only flow out of the states that have it. So if none does, no arrow leaves them.
pub proof fn excess_is_trapped(
  arrows: [Arrow],
  a: [Int],
  times_a: Int,
  b: [Int],
  times_b: Int,
  inside: [Int],
) {
  require have_weight(arrows),
    times_a * outflow(arrows, a, inside) == times_b * outflow(arrows, b, inside)
  require every arrow in arrows {
    if inside.has(arrow.from) or inside.has(arrow.to) {
      inside.has(arrow.from) == (excess(a, times_a, b, times_b, arrow.from) > 0)
    }
  }

  claim every arrow in arrows {
    if inside.has(arrow.from) { inside.has(arrow.to) }
  }

  excess_outflow(arrows, a, times_a, b, times_b, inside)

  // No arrow's term is negative, and they sum to zero.
  terms_are_zero(
    arrows,
    arrow => crossing(arrow, inside) * arrow.weight * excess(a, times_a, b, times_b, arrow.from),
  )
}

// If no arrow leaves some states and nothing piles up there, then no traffic enters them.
pub proof fn nothing_enters(arrows: [Arrow], rates: [Int], inside: [Int]) {
  require have_weight(arrows), outflow(arrows, rates, inside) >= 0
  require every arrow in arrows {
    if inside.has(arrow.from) { inside.has(arrow.to) }
  }

  claim outflow(arrows, rates, inside) == 0
  claim every arrow in arrows {
    if inside.has(arrow.to) and not inside.has(arrow.from) { value_at(rates, arrow.from) == 0 }
  }

  // No arrow's inflow is negative, and together they bring nothing in.
  terms_are_zero(arrows, arrow => -crossing(arrow, inside) * traffic_on(arrow, rates))
}

pub proof fn terms_are_zero(arrows: [Arrow], term: fn(Arrow) -> Int) {
  require every arrow in arrows { term(arrow) >= 0 }, arrows.sum(term) <= 0
  claim arrows.sum(term) == 0 and every arrow in arrows { term(arrow) == 0 }
}

pub spec fn weight_out(state: Int, arrows: [Arrow]) -> Int {
  arrows.sum(arrow => if arrow.from == state { arrow.weight } else { 0 })
}

proof fn traffic_is_weighted(state: Int, arrows: [Arrow], rates: [Int]) {
  claim traffic_from(state, arrows, rates) == value_at(rates, state) * weight_out(state, arrows)

  if arrows.size > 0 { traffic_is_weighted(state, arrows[..arrows.size - 1], rates) }
}

pub proof fn traffic_follows_rate(state: Int, arrows: [Arrow], rates: [Int]) {
  require have_weight(arrows)
  claim traffic_from(state, arrows, rates) == value_at(rates, state) * weight_out(state, arrows)
  claim weight_out(state, arrows) >= 0
    and (weight_out(state, arrows) > 0) == has_exit(arrows, state)

  if arrows.size > 0 {
    traffic_follows_rate(state, arrows[..arrows.size - 1], rates)
  }
}

pub proof fn excess_follows_rate(
  state: Int,
  arrows: [Arrow],
  a: [Int],
  times_a: Int,
  b: [Int],
  times_b: Int,
) {
  require have_weight(arrows), has_exit(arrows, state)
  claim (excess(a, times_a, b, times_b, state) > 0)
    == (times_a * traffic_from(state, arrows, a) > times_b * traffic_from(state, arrows, b))

  traffic_follows_rate(state, arrows, a)
  traffic_follows_rate(state, arrows, b)
}

pub proof fn no_excess_arrives(
  state: Int,
  arrows: [Arrow],
  a: [Int],
  times_a: Int,
  b: [Int],
  times_b: Int,
) {
  require have_weight(arrows),
    every arrow in arrows { excess(a, times_a, b, times_b, arrow.from) <= 0 }
  claim times_a * traffic_to(state, arrows, a) <= times_b * traffic_to(state, arrows, b)

  if arrows.last() is some(last) {
    no_excess_arrives(state, arrows[..arrows.size - 1], a, times_a, b, times_b)
    prove excess(a, times_a, b, times_b, last.from) * last.weight <= 0
  }
}

// Lemmas about sums of traffic.
part of balance

// What enters some states is what the arrows into them carry, and likewise for what leaves.
pub proof fn traffic_by_arrows(
  state_count: Int,
  arrows: [Arrow],
  rates: [Nat],
  is_inside: fn(Int) -> Bool,
) {
  require are_within(arrows, state_count), state_count >= 0
  claim range_list(0, state_count)
      .sum(state => if is_inside(state) { traffic_to(state, arrows, rates) } else { 0 })
    == arrows.sum(arrow => if is_inside(arrow.to) { traffic_on(arrow, rates) } else { 0 })
  claim range_list(0, state_count)
      .sum(state => if is_inside(state) { traffic_from(state, arrows, rates) } else { 0 })
    == arrows.sum(arrow => if is_inside(arrow.from) { traffic_on(arrow, rates) } else { 0 })

  if arrows.last() is some(last) {
    rest = arrows[..arrows.size - 1]
    traffic_by_arrows(state_count, rest, rates, is_inside)
    sum_differs_at(
      range_list(0, state_count),
      last.to,
      state => if is_inside(state) { traffic_to(state, arrows, rates) } else { 0 },
      state => if is_inside(state) { traffic_to(state, rest, rates) } else { 0 },
    )
    sum_differs_at(
      range_list(0, state_count),
      last.from,
      state => if is_inside(state) { traffic_from(state, arrows, rates) } else { 0 },
      state => if is_inside(state) { traffic_from(state, rest, rates) } else { 0 },
    )
  }
}

// The arrows that a chain is made of.

// A walker in state `from` takes this arrow with a chance in proportion to its weight, among all
// the arrows that leave that state.
pub data Arrow { from: Int, to: Int, weight: Int }

pub fn Arrow.new(from: Int, to: Int, weight: Int = 1) -> Arrow { Arrow { from, to, weight } }

// Returns the arrows that leave each state. A state that has none gets one to itself, since a
// walker stays there.
pub fn by_state(state_count: Size, arrows: [Arrow]) -> List<List<Arrow>> {
  claim result.size == state_count
  claim every arrow in arrows {
    0 <= arrow.from < state_count and result[arrow.from].has(arrow)
  }

  claim every state in 0..state_count {
    every arrow in result[state] {
      arrow.from == state and (arrow.to == state or arrows.has(arrow))
    }
  }

  var outgoing = List.filled(state_count, List<Arrow>())
  for arrow in arrows { outgoing[arrow.from].push(arrow) }
  for state in 0..state_count {
    if outgoing[state].is_empty() { outgoing[state].push(Arrow(state, state)) }
  }

  outgoing
}

pub spec fn are_within(arrows: [Arrow], state_count: Int) -> Bool {
  every arrow in arrows {
    0 <= arrow.from < state_count and 0 <= arrow.to < state_count
  }
}

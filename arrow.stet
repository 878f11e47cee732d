// The arrows that a chain is made of.

// A walker in state `from` takes this arrow with a chance in proportion to its weight, among all
// the arrows that leave that state.
pub data Arrow { from: Int, to: Int, weight: Int }

pub fn Arrow.new(from: Int, to: Int, weight: Int = 1) -> Arrow { Arrow { from, to, weight } }

// Returns the arrows that leave each state.
pub fn by_state(state_count: Size, arrows: [Arrow]) -> List<List<Arrow>> {
  claim result.size == state_count and is_by_state(result, arrows)

  var outgoing = List.filled(state_count, List<Arrow>())
  for arrow in arrows { outgoing[arrow.from].push(arrow) }
  outgoing
}

// Returns a flag for each state, which says whether an arrow leaves it.
pub fn exits(state_count: Size, arrows: [Arrow]) -> List<Bool> {
  claim result.size == state_count
  claim every state in 0..state_count { result[state] == has_exit(arrows, state) }

  var flags = List.filled(state_count, false)
  for arrow in arrows { flags[arrow.from] = true }
  flags
}

pub fn turned_around(arrows: [Arrow]) -> List<Arrow> {
  arrows.map(arrow => Arrow(arrow.to, arrow.from, arrow.weight))
}

pub spec fn is_by_state(outgoing: [List<Arrow>], arrows: [Arrow]) -> Bool {
  every arrow in arrows {
    0 <= arrow.from < outgoing.size and outgoing[arrow.from].has(arrow)
  }
    and every state in 0..outgoing.size {
      every arrow in outgoing[state] { arrow.from == state and arrows.has(arrow) }
    }
}

pub spec fn are_within(arrows: [Arrow], state_count: Int) -> Bool {
  every arrow in arrows {
    0 <= arrow.from < state_count and 0 <= arrow.to < state_count
  }
}

pub spec fn has_exit(arrows: [Arrow], state: Int) -> Bool {
  any arrow in arrows { arrow.from == state }
}

// Analyzes a Markov chain in exact fractions: where a random walk ends, and how long that takes.

pub module

import ./arrow { by_state }
import ./fraction
import ./groups { closed_groups }

pub type Arrow = arrow.Arrow
pub type ClosedGroup = groups.ClosedGroup
pub type Fraction = fraction.Fraction
pub type Overflow = fraction.Overflow

// The search for closed groups numbers its states and arrows in 30 bits. A state with no arrow out
// is given one, so this limit is on both together.
pub const max_chain_size = 1 << 30

pub data NoSuchState { state: Int }
pub data NegativeWeight { arrow: Arrow }
pub data ChainTooLarge {}

NoSuchState is Shown {
  fn text(self) -> Text { "the chain has no state {@state}" }
}

NegativeWeight is Shown {
  fn text(self) -> Text {
    "the arrow from {@arrow.from} to {@arrow.to} has the negative weight {@arrow.weight}"
  }
}

ChainTooLarge is Shown {
  fn text(self) -> Text {
    "a chain can have at most {max_chain_size} states and arrows in all"
  }
}

pub type Chain {
  pub readonly state_count: Size,
  // The arrows that a walker can take, which are those whose weight isn't zero.
  pub readonly arrows: List<Arrow>,
  // The groups that a walker can never leave, in the order of their lowest states.
  pub readonly closed_groups: List<ClosedGroup>,
  outgoing: List<List<Arrow>>,
  group_numbers: List<Int?>,
}
  claim every each in @arrows {
    0 <= each.from < @state_count and 0 <= each.to < @state_count
  }

// The states are numbered from 0. Arrows between the same two states add up, and a walker stays
// forever in a state that has no weight on any arrow out.
pub fn Chain.new(state_count: Size, arrows: [Arrow]) -> Chain
    fails ChainTooLarge | NegativeWeight | NoSuchState {
  claim if succeeds {
    result.state_count == state_count and result.arrows == arrows.filter(each => each.weight > 0)
  }

  if state_count + arrows.size > max_chain_size { fail ChainTooLarge {} }
  for each in arrows {
    check_state(each.from, state_count)
    check_state(each.to, state_count)
    if each.weight < 0 { fail NegativeWeight { arrow: each } }
  }

  possible = arrows.filter(each => each.weight > 0)
  outgoing = by_state(state_count, possible)
  found = closed_groups(outgoing)
  var group_numbers = List<Int?>.filled(state_count, none)
  for number, group in found {
    for state in group.states { group_numbers[state] = number }
  }

  Chain { state_count, arrows: possible, closed_groups: found, outgoing, group_numbers }
}

// Returns the position in `closed_groups` of the group that the state is in. Returns none if it's
// in none, which means that every walk leaves it for good sooner or later.
pub fn Chain.group_of(self, state: Int) -> Int? fails NoSuchState {
  check_state(state, @state_count)
  @group_numbers[state]
}

fn check_state(state: Int, state_count: Size) fails NoSuchState {
  if not 0 <= state < state_count { fail NoSuchState { state } }
}

// Finds a chain's closed groups and their periods. These depend only on which arrows there are,
// and not on their weights.
import ./arrow { Arrow, is_by_state, are_within }
import ./routes { final_states }

// States that all lead to each other, and to no other. They're in ascending order. Every round trip
// in the group takes a multiple of `period` steps, and that's true of no larger number.
pub data ClosedGroup { states: List<Int>, period: Int }

// Returns the closed groups in the order of their lowest states.
pub fn closed_groups(arrows: [Arrow], outgoing: [List<Arrow>]) -> List<ClosedGroup> {
  proved require are_within(arrows, outgoing.size), is_by_state(outgoing, arrows)

  final_states(outgoing.size, arrows)
    .map(root => group_around(outgoing, root))
    .sorted_by(group => group.states[0])
}

// A search gives each state its distance from the root. An arrow's slack is how much longer the way
// to its end is if it goes through that arrow. A round trip's length is the sum of its arrows'
// slacks, and each slack is the difference of two round trips, so both have the same divisors.
fn group_around(outgoing: [List<Arrow>], root: Int) -> ClosedGroup {
  var distances = Map.of_pairs([(root, 0)]), queue = Deque<Int>(), period = 0
  queue.push_back(root)
  while queue.pop_front() is some(state) {
    through_here = distances[state] + 1
    for arrow in outgoing[state] {
      if distances.get(arrow.to) is some(distance) {
        period = period.gcd(through_here - distance)
      } else {
        distances[arrow.to] = through_here
        queue.push_back(arrow.to)
      }
    }
  }

  // A state with no arrow out keeps its walker, which is a round trip of one step.
  ClosedGroup { states: distances.keys().sorted(), period: max(period, 1) }
}

// Finds a chain's closed groups and their periods. These depend only on which arrows there are,
// and not on their weights.
import graph
import ./arrow { Arrow }

// States that all lead to each other, and to no other. They're in ascending order. Every round trip
// in the group takes a multiple of `period` steps, and that's true of no larger number.
pub data ClosedGroup { states: List<Int>, period: Int }

// Returns the closed groups in the order of their lowest states. Every state needs an arrow out.
pub fn closed_groups(outgoing: [List<Arrow>]) -> List<ClosedGroup> {
  components = graph.Graph
    .of(outgoing, (edit edges, arrows) => {
      for arrow in arrows { edges.add(arrow.to) }
    })
    .strongly_connected_components()

  labels = components.labels
  components.to_lists()
    .filter(
      states => states.all(from => outgoing[from].all(arrow => labels[arrow.to] == labels[from]))
    )
    .map(states => ClosedGroup { states: states.sorted(), period: period_of(outgoing, states[0]) })
    .sorted_by(group => group.states[0])
}

// A search gives each state its distance from the root. An arrow's slack is how much longer the way
// to its end is if it goes through that arrow. A round trip's length is the sum of its arrows'
// slacks, and each slack is the difference of two round trips, so both have the same divisors.
fn period_of(outgoing: [List<Arrow>], root: Int) -> Int {
  var distances = Map.of_pairs([(root, 0)]), queue = Deque<Int>(), period = 0
  queue.push_back(root)
  while queue.pop_front() is some(state) {
    through_here = distances[state] + 1
    for arrow in outgoing[state] {
      if distances.get(arrow.to) is some(distance) {
        period = period.gcd(through_here - distance)
      } else {
        distances[arrow.to] = through_here
        queue.push_back(arrow.to)
      }
    }
  }

  period
}

// Lemmas about closed groups.
part of groups

// The states are all that the root leads to.
spec fn is_reach_of(state_count: Int, arrows: [Arrow], root: Int, states: [Int]) -> Bool {
  are_ascending_states(state_count, states)
    and states.has(root)
    and every state in states { leads_to(arrows, root, state) }
    and every each in arrows {
      if states.has(each.from) { states.has(each.to) }
    }
}

// No root leads to another, so whatever a root leads to can only lead back to that one.
proof fn reach_is_closed_group(
  state_count: Int,
  arrows: [Arrow],
  roots: [Int],
  at: Int,
  states: [Int],
) {
  require 0 <= at < roots.size, is_reach_of(state_count, arrows, roots[at], states)
  require every state in 0..state_count { leads_to_any(arrows, state, roots) }
  require none_leads_to_earlier(arrows, roots), none_leads_to_later(arrows, roots)
  claim is_closed_group(arrows, states)

  prove every state in states { leads_to(arrows, state, roots[at]) } by {
    if roots.find_where(root => leads_to(arrows, state, root)) is some(other) {
      leads_on(arrows, roots[at], state, roots[other])
    }
  }
}

proof fn reaches_are_groups(
  state_count: Int,
  arrows: [Arrow],
  roots: [Int],
  groups: [ClosedGroup],
) {
  require groups.size == roots.size
  require every i in 0..roots.size { is_reach_of(state_count, arrows, roots[i], groups[i].states) }
  require every state in 0..state_count { leads_to_any(arrows, state, roots) }
  require none_leads_to_earlier(arrows, roots), none_leads_to_later(arrows, roots)
  claim every group in groups {
    is_closed_group(arrows, group.states) and are_ascending_states(state_count, group.states)
  }

  claim every later in 0..groups.size {
    every earlier in 0..later { groups[earlier].states[0] != groups[later].states[0] }
  }

  claim every state in 0..state_count {
    any group in groups { leads_to(arrows, state, group.states[0]) }
  }

  prove every i in 0..groups.size { is_closed_group(arrows, groups[i].states) } by {
    reach_is_closed_group(state_count, arrows, roots, i, groups[i].states)
  }

  prove every later in 0..groups.size {
    every earlier in 0..later { groups[earlier].states[0] != groups[later].states[0] }
  } by {
    leads_on(arrows, roots[earlier], groups[earlier].states[0], roots[later])
  }
}

proof fn groups_are_apart(
  state_count: Int,
  arrows: [Arrow],
  groups: [ClosedGroup],
  state: Int,
  a: Int,
  b: Int,
) {
  require are_closed_groups(state_count, arrows, groups), 0 <= a < groups.size, 0 <= b < groups.size
  claim if groups[a].states.has(state) and groups[b].states.has(state) { a == b }

  if groups[a].states.has(state) and groups[b].states.has(state) {
    shared_state_joins(arrows, groups[a].states, groups[b].states, state)
    prove groups[a].states.has(groups[b].states[0]) and groups[b].states.has(groups[a].states[0])
  }
}

pub proof fn shared_state_joins(arrows: [Arrow], a: [Int], b: [Int], state: Int) {
  require is_closed_group(arrows, a), is_closed_group(arrows, b), a.has(state), b.has(state)
  claim every each in a { b.has(each) } and every each in b { a.has(each) }

  stays_among(arrows, a, state)
}

proof fn sum_over_members(state_count: Int, states: [Int], f: fn(Int) -> Int) {
  require are_ascending_states(state_count, states)
  claim states.sum(f)
    == range_list(0, state_count).sum(state => if states.has(state) { f(state) } else { 0 })

  if states.last() is some(last) {
    rest = states[..states.size - 1]
    sum_over_members(state_count, rest, f)
    sum_differs_at(
      range_list(0, state_count),
      last,
      state => if states.has(state) { f(state) } else { 0 },
      state => if rest.has(state) { f(state) } else { 0 },
    )
  }
}

// No state is in two groups, so a sum over the groups counts each of their states once.
pub proof fn sum_over_groups(
  state_count: Int,
  arrows: [Arrow],
  groups: [ClosedGroup],
  f: fn(Int) -> Int,
  count: Int,
) {
  require are_closed_groups(state_count, arrows, groups), 0 <= count <= groups.size
  claim groups[..count].sum(group => group.states.sum(f))
    == range_list(0, state_count)
      .sum(state => if is_in_any(groups[..count], state) { f(state) } else { 0 })
  decreases count

  if count > 0 {
    (earlier, last, all) = (groups[..count - 1], groups[count - 1].states, groups[..count])
    sum_over_groups(state_count, arrows, groups, f, count - 1)
    sum_over_members(state_count, last, f)
    prove every state in last { not is_in_any(earlier, state) } by {
      if earlier.find_where(group => group.states.has(state)) is some(other) {
        groups_are_apart(state_count, arrows, groups, state, other, count - 1)
      }
    }

    sums_add(
      range_list(0, state_count),
      state => if is_in_any(earlier, state) { f(state) } else { 0 },
      state => if last.has(state) { f(state) } else { 0 },
      state => if is_in_any(all, state) { f(state) } else { 0 },
    )
  }
}

proof fn sums_add(states: [Int], f: fn(Int) -> Int, g: fn(Int) -> Int, both: fn(Int) -> Int) {
  require every state in states { both(state) == f(state) + g(state) }
  claim states.sum(both) == states.sum(f) + states.sum(g)
}

// Lemmas about a chain's ending chances and long-run shares.
part of walks

proof fn stops_are_groups(chain: Chain) {
  claim every state in 0..chain.state_count {
    has_exit(chain.open_arrows(), state) != chain.is_in_group(state)
  }
}

proof fn endings_add_up(chain: Chain, start: Int, tally: Tally) {
  require chain.has_state(start), tally.is_right(chain.state_count, chain.open_arrows(), start)
  claim chain.closed_groups.sum(group => total_in(group.states, tally.visits)) == tally.walks

  stops_are_groups(chain)
  every_walk_stops(tally, chain.state_count, chain.open_arrows(), start)
  sum_over_groups(
    chain.state_count,
    chain.arrows,
    chain.closed_groups,
    state => value_at(tally.visits, state),
    chain.closed_groups.size,
  )
  prove chain.closed_groups[..chain.closed_groups.size] == chain.closed_groups
  sum_same(
    range_list(0, chain.state_count),
    state => if has_exit(chain.open_arrows(), state) { 0 } else { value_at(tally.visits, state) },
    state => if is_in_any(chain.closed_groups, state) { value_at(tally.visits, state) } else { 0 },
  )
}

// A walk that stops gets to the state itself, or else into the state's group.
spec fn Chain.gets_near(self, start: Int, state: Int) -> Bool {
  leads_to(@open_arrows(), start, state) or any group in @closed_groups {
    group.states.has(state) and any entry in group.states { leads_to(@open_arrows(), start, entry) }
  }
}

proof fn step_gets_near(chain: Chain, start: Int, arrow: Arrow) {
  require chain.arrows.has(arrow), chain.gets_near(start, arrow.from)
  claim chain.gets_near(start, arrow.to)

  if not chain.is_in_group(arrow.from) {
    one_more_step(chain.open_arrows(), start, arrow.from, arrow.to)
  }
}

proof fn reached_gets_near(chain: Chain, start: Int, state: Int) {
  require chain.has_state(start), leads_to(chain.arrows, start, state)
  claim chain.gets_near(start, state)

  near = range_list(0, chain.state_count).filter(each => chain.gets_near(start, each))
  route_leads(chain.open_arrows(), Route { states: [start] }, start, start)
  prove every each in chain.arrows {
    if near.has(each.from) { near.has(each.to) }
  } by {
    step_gets_near(chain, start, each)
    prove range_list(0, chain.state_count)[each.to] == each.to
  }

  prove range_list(0, chain.state_count)[start] == start
  stays_among(chain.arrows, near, start)
}

proof fn ending_is_possible(chain: Chain, start: Int, tally: Tally, number: Int) {
  require chain.has_state(start), tally.is_right(chain.state_count, chain.open_arrows(), start)
  require 0 <= number < chain.closed_groups.size
  claim (total_in(chain.closed_groups[number].states, tally.visits) > 0)
    == leads_to(chain.arrows, start, chain.closed_groups[number].states[0])

  states = chain.closed_groups[number].states
  if states.first_where(state => leads_to(chain.open_arrows(), start, state)) is some(entry) {
    leads_with_more(chain.open_arrows(), chain.arrows, start, entry)
    leads_on(chain.arrows, start, entry, states[0])
  } else {
    if leads_to(chain.arrows, start, states[0]) { reached_gets_near(chain, start, states[0]) }
  }
}

proof fn one_flag_is_one(flags: [Bool], chances: [Fraction]) {
  require flags.count(flag => flag) == 1, chances.size == flags.size
  require every at, chance in chances {
    chance.is_ratio(if flags[at] { 1 } else { 0 }, 1)
  }

  claim sums_to_one(chances)
  claim every at, chance in chances { (chance.numerator.value() > 0) == flags[at] }

  shares_add_up(chances, flags.map(flag => if flag { 1 } else { 0 }), 1)
}

proof fn sums_are_ending_chances(
  chain: Chain,
  start: Int,
  tally: Tally,
  visits: [Fraction],
  chances: [Fraction],
) {
  require chain.has_state(start), tally.is_right(chain.state_count, chain.open_arrows(), start)
  require are_ratios(visits, tally.visits, tally.walks), chances.size == chain.closed_groups.size
  require every number, group in chain.closed_groups {
    is_sum_in(chances[number], group.states, visits)
  }

  claim chain.are_ending_chances(start, chances)

  prove every number, group in chain.closed_groups {
    chances[number].is_ratio(total_in(group.states, tally.visits), tally.walks)
      and (chances[number].numerator.value() > 0) == leads_to(chain.arrows, start, group.states[0])
  } by {
    sum_at_scale(chances[number], group.states, visits, tally.visits, tally.walks)
    ending_is_possible(chain, start, tally, number)
  }

  endings_add_up(chain, start, tally)
  shares_add_up(
    chances,
    chain.closed_groups.map(group => total_in(group.states, tally.visits)),
    tally.walks,
  )
}

proof fn share_at_scale(
  share: Fraction,
  chance: Fraction,
  total: Fraction,
  states: [Int],
  state: Int,
  visits: [Fraction],
  steady: SteadyState,
) {
  require are_ratios(visits, steady.visits, steady.scale),
    is_sum_in(total, states, visits),
    0 <= state < visits.size
  require share.is_part_of(
    chance,
    visits[state].numerator.value() * total.denominator.value(),
    visits[state].denominator.value() * total.numerator.value(),
  )
  claim share.is_part_of(chance, value_at(steady.visits, state), total_in(states, steady.visits))

  sum_at_scale(total, states, visits, steady.visits, steady.scale)
  part_over_one_denominator(
    share,
    chance,
    visits[state],
    total,
    value_at(steady.visits, state),
    total_in(states, steady.visits),
    steady.scale,
  )
}

proof fn group_is_found(chain: Chain, number: Int, state: Int) {
  require 0 <= number < chain.closed_groups.size, chain.closed_groups[number].states.has(state)
  claim chain.has_state(state)
    and chain.closed_groups.find_where(group => group.states.has(state)) == number
}

proof fn shares_are_possible(
  chain: Chain,
  start: Int,
  visits: [Int],
  chances: [Fraction],
  shares: [Fraction],
) {
  require chain.are_ending_chances(start, chances), chain.are_divided_as(visits, chances, shares)
  claim every state, share in shares {
    (share.numerator.value() > 0)
      == (chain.is_in_group(state) and leads_to(chain.arrows, start, state))
  }

  prove every state, share in shares {
    (share.numerator.value() > 0)
      == (chain.is_in_group(state) and leads_to(chain.arrows, start, state))
  } by {
    if chain.closed_groups.find_where(group => group.states.has(state)) is some(number) {
      first = chain.closed_groups[number].states[0]
      leads_on(chain.arrows, start, first, state)
      prove (share.numerator.value() > 0) == (chances[number].numerator.value() > 0)
    }
  }
}

proof fn group_has_its_chance(
  chain: Chain,
  visits: [Int],
  chances: [Fraction],
  shares: [Fraction],
  number: Int,
) {
  require chain.are_divided_as(visits, chances, shares), 0 <= number < chances.size
  claim chances[number].is_ratio(
    chain.closed_groups[number].states.sum(state => common_numerator(shares, state)),
    denominator_of_sum(shares),
  )

  states = chain.closed_groups[number].states
  if chances[number].numerator.value() > 0 {
    parts_make_whole(chances[number], shares, states, state => value_at(visits, state))
  } else {
    prove every state in states { common_numerator(shares, state) == 0 } by {
      group_is_found(chain, number, state)
    }
  }
}

proof fn divided_chances_add_up(
  chain: Chain,
  visits: [Int],
  chances: [Fraction],
  shares: [Fraction],
) {
  require chain.are_divided_as(visits, chances, shares), sums_to_one(chances)
  claim sums_to_one(shares)

  (groups, states, bottom) =
    (chain.closed_groups, range_list(0, chain.state_count), denominator_of_sum(shares))
  group_tops = groups.map(group => group.states.sum(state => common_numerator(shares, state)))
  prove every number, chance in chances { chance.is_ratio(group_tops[number], bottom) } by {
    group_has_its_chance(chain, visits, chances, shares, number)
  }

  shares_add_up(chances, group_tops, bottom)
  sum_over_groups(
    chain.state_count,
    chain.arrows,
    groups,
    state => common_numerator(shares, state),
    groups.size,
  )
  prove groups[..groups.size] == groups
  sum_same(
    states,
    state => if is_in_any(groups, state) { common_numerator(shares, state) } else { 0 },
    state => common_numerator(shares, state),
  )
  tops = states.map(state => common_numerator(shares, state))
  prove every state, share in shares { share.is_ratio(tops[state], bottom) } by {
    over_common_denominator(shares, state)
  }

  shares_add_up(shares, tops, bottom)
}

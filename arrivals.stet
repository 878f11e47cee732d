// The chance and the time to reach a goal, from every state.
part of walks

pub data AvoidedGoal { state: Int }
pub data NegativeStartWeight { state: Int }
pub data NoPositiveWeight {}

AvoidedGoal is Shown {
  fn text(self) -> Text { "state {@state} is both a goal and avoided" }
}

NegativeStartWeight is Shown {
  fn text(self) -> Text { "state {@state} has a negative weight in the mix" }
}

NoPositiveWeight is Shown {
  fn text(self) -> Text { "no state has a positive weight in the mix" }
}

// A walk begins in this state with a chance in proportion to its weight, among those of a mix.
pub data Start { state: Int, weight: Int }

pub fn Start.new(state: Int, weight: Int = 1) -> Start { Start { state, weight } }

// The chance that a walk arrives, and the mean steps of just the walks that do. There's no mean if
// the chance is 0.
pub data Arrival { chance: Fraction, mean_steps: Fraction? }

// It prints as "(4/7, 18/7)", or as "(0, absent)".
pub Arrival is Shown {
  fn text(self) -> Text {
    if @mean_steps is some(mean) { "({@chance}, {mean})" } else { "({@chance}, absent)" }
  }
}

pub type Arrivals {
  // The answer for each state as the start.
  pub readonly by_state: List<Arrival>,
  averages: AverageOutcomes,
}
  claim @averages.are_exact() and are_read_from(@by_state, @averages.counts)
  claim every arrival in @by_state { arrival.is_sound() }

// Returns, for every start, the chance of being in one of the goals before any state to avoid, and
// the mean steps of the walks that are. A start that's a goal arrives in 0 steps.
pub fn Chain.arrivals(
  self,
  goals: [Int],
  avoid: [Int] = [],
  max_bits: Size = default_max_bits,
) -> Arrivals fails AvoidedGoal | NoSuchState | Overflow {
  spec are_states = goals.all(goal => @has_state(goal)) and avoid.all(state => @has_state(state))

  claim (fails NoSuchState) == not are_states
  claim if fails NoSuchState(fault) {
    not @has_state(fault.state) and (goals.has(fault.state) or avoid.has(fault.state))
  }

  claim (fails AvoidedGoal) == (are_states and goals.any(goal => avoid.has(goal)))
  claim if fails AvoidedGoal(fault) { goals.has(fault.state) and avoid.has(fault.state) }
  claim if fails Overflow(overflow) { overflow.max_bits == max_bits and has_outgrown(max_bits) }
  claim if succeeds { result.by_state.all(arrival => arrival.fits(max_bits)) }
  claim if succeeds { @are_arrivals(goals, avoid, result) }
  claim if succeeds {
    result.by_state.size == @state_count
      and every start, arrival in result.by_state { @follows_routes(start, goals, avoid, arrival) }
  }

  for goal in goals { check_state(goal, @state_count) }
  for state in avoid { check_state(state, @state_count) }
  avoided = Set.of(avoid)
  if goals.first_where(goal => avoided.has(goal)) is some(state) { fail AvoidedGoal { state } }

  averages = average_outcomes(@state_count, arrows_until(@arrows, avoid), goals, max_bits)
  by_state = arrivals_by_state(averages, max_bits)
  prove every start, arrival in by_state { @follows_routes(start, goals, avoid, arrival) } by {
    arrival_follows_routes(self, start, goals, avoid, averages.counts, arrival)
  }

  Arrivals { by_state, averages }
}

fn arrivals_by_state(averages: AverageOutcomes, max_bits: Size) -> List<Arrival> fails Overflow {
  proved require averages.are_exact(), averages.chances.size == averages.steps.size
  claim if succeeds {
    are_read_from(result, averages.counts) and result.all(arrival => arrival.fits(max_bits))
  }

  spec counts = averages.counts
  var found = List<Arrival>()
  for state, chance in averages.chances {
    invariant found.size == state and found.all(arrival => arrival.fits(max_bits))
    invariant every done, each in found { each.is_read_from(counts, done) }

    (one, steps) = (Fraction(1), averages.steps[state])
    arrival = arrival_of(one, chance, steps, max_bits)
    proof arrival_at_scale(
      arrival,
      one,
      chance,
      steps,
      1,
      counts.arrived[state],
      counts.steps[state],
      counts.walks,
    )
    found.push(arrival)
  }

  found
}

// Returns the same two numbers for a walk whose start is drawn from a mix. The weights of a state
// that's repeated add up. This doesn't solve the chain again.
pub fn Arrivals.of_mix(self, starts: [Start], max_bits: Size = default_max_bits) -> Arrival
    fails NegativeStartWeight | NoPositiveWeight | NoSuchState | Overflow {
  spec is_mix = starts.all(start => @has_state(start.state) and start.weight >= 0)
    and starts.any(start => start.weight > 0)

  // A refusal names a fault that's really there.
  claim (succeeds or fails Overflow) == is_mix
  claim if fails NoSuchState(fault) {
    not @has_state(fault.state) and starts.any(start => start.state == fault.state)
  }

  claim if fails NegativeStartWeight(fault) {
    starts.any(start => start.state == fault.state and start.weight < 0)
  }

  claim if fails NoPositiveWeight(_) { starts.all(start => start.weight <= 0) }
  claim if fails Overflow(overflow) { overflow.max_bits == max_bits and has_outgrown(max_bits) }
  claim if succeeds {
    result.is_mix_of(@outcomes(), starts) and result.fits(max_bits)
  }

  claim if succeeds { @follows_starts(starts, result) }

  for start in starts {
    check_state(start.state, @by_state.size)
    if start.weight < 0 { fail NegativeStartWeight { state: start.state } }
  }

  if not starts.any(start => start.weight > 0) { fail NoPositiveWeight {} }
  arrived = sum_over_mix(starts, @averages.chances, max_bits)
  steps = sum_over_mix(starts, @averages.steps, max_bits)
  walks = Fraction.whole(total_weight(starts))
  arrival = arrival_of(walks, arrived, steps, max_bits)
  proof sums_give_mix(arrival, @averages, starts, walks, arrived, steps)
  proof mix_follows_starts(self, starts, arrival)
  arrival
}

fn total_weight(starts: [Start]) -> Nat {
  claim result.value() == weight_of(starts)

  var total = Nat.zero()
  for start in starts { total = total.add(Nat.from_u64(u64(start.weight))) }
  total
}

fn sum_over_mix(starts: [Start], values: [Fraction], max_bits: Size) -> Fraction fails Overflow {
  claim if succeeds { is_weighted_sum(result, starts, values) }

  terms = starts.map(start => Term { state: start.state, weight: start.weight })
  weighted_sum(terms, values, max_bits)
}

// Of so many walks, so many arrive on average, and those take so many steps in all.
fn arrival_of(walks: Fraction, arrived: Fraction, steps: Fraction, max_bits: Size) -> Arrival
    fails Overflow {
  claim if succeeds {
    result.is_quotient_of(walks, arrived, steps) and result.fits(max_bits)
  }

  chance = quotient(arrived, walks, max_bits)
  if arrived.numerator.is_zero() { return Arrival { chance, mean_steps: none } }
  Arrival { chance, mean_steps: quotient(steps, arrived, max_bits) }
}

// The chance and the time to reach a goal, from every state.
part of walks

pub data AvoidedGoal { state: Int }

AvoidedGoal is Shown {
  fn text(self) -> Text { "state {@state} is both a goal and avoided" }
}

// The chance that a walk arrives, and the mean steps of just the walks that do. There's no mean if
// the chance is 0.
pub data Arrival { chance: Fraction, mean_steps: Fraction? }

// It prints as "(4/7, 18/7)", or as "(0, absent)".
pub Arrival is Shown {
  fn text(self) -> Text {
    if @mean_steps is some(mean) { "({@chance}, {mean})" } else { "({@chance}, absent)" }
  }
}

pub type Arrivals {
  // The answer for each state as the start.
  pub readonly by_state: List<Arrival>,
}

// Returns, for every start, the chance of being in one of the goals before any state to avoid, and
// the mean steps of the walks that are. A start that's a goal arrives in 0 steps.
pub fn Chain.arrivals(
  self,
  goals: [Int],
  avoid: [Int] = [],
  max_bits: Size = default_max_bits,
) -> Arrivals fails AvoidedGoal | NoSuchState | Overflow {
  for goal in goals { check_state(goal, @state_count) }
  for state in avoid { check_state(state, @state_count) }
  avoided = Set.of(avoid)
  if goals.first_where(goal => avoided.has(goal)) is some(state) { fail AvoidedGoal { state } }

  averages = average_outcomes(@state_count, arrows_until(@arrows, avoid), goals, max_bits)
  by_state = List.filled_by(
    @state_count,
    state => arrival_of(averages.chances[state], averages.steps[state], max_bits),
  )
  Arrivals { by_state }
}

// In `steps`, a walk that doesn't arrive counts as taking none.
fn arrival_of(chance: Fraction, steps: Fraction, max_bits: Size) -> Arrival fails Overflow {
  Arrival {
    chance: limited(chance, max_bits),
    mean_steps: if chance.numerator.is_zero() {
      none
    } else {
      limited(steps.mul(reciprocal(chance)), max_bits)
    },
  }
}

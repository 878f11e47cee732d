// Works out, for every start at once, how many walks arrive at a goal and how long those take.
// Elimination proposes the answer, and it's checked against equations that look one step ahead.
import ./arrow { Arrow, exits }
import ./balance { arrivals, departures }
import ./elimination { Solver }
import ./fraction { Fraction, Overflow }
import ./routes { arrows_until, leading_to }

// For each start, the chance that a walk arrives, and its expected steps if a walk that doesn't
// arrive counts as taking none. Unlike a mean of the walks that arrive, those can be averaged.
pub data AverageOutcomes { chances: List<Fraction>, steps: List<Fraction> }

// A walk stops at the first goal that it comes to.
pub fn average_outcomes(
  state_count: Size,
  arrows: [Arrow],
  goals: [Int],
  max_bits: Size,
) -> AverageOutcomes fails Overflow {
  // A walk that can no longer arrive stops too, so nothing beyond that can overflow.
  can_arrive = leading_to(state_count, arrows, goals)
  taken = arrows_until(arrows, goals).filter(arrow => can_arrive[arrow.from])
  (chances, steps) = propose_outcomes(state_count, taken, goals, max_bits)
  outcomes_if_right(taken, goals, can_arrive, chances, steps, max_bits)
    else panic("elimination solves every state's equations")
}

// Nothing is proved about these chances and steps, so they have to be checked.
fn propose_outcomes(
  state_count: Size,
  taken: [Arrow],
  goals: [Int],
  max_bits: Size,
) -> (List<Fraction>, List<Fraction>) fails Overflow {
  // Each stop leads to one more state, so that every state leads to the last.
  end = state_count
  can_leave = exits(state_count, taken)
  stops = List.filled_by(state_count, state => state).filter(state => not can_leave[state])
  solver = Solver(state_count + 1, taken + stops.map(stop => Arrow(stop, end)), max_bits)

  var at_goals = List.filled(state_count + 1, Fraction(0))
  for goal in goals { at_goals[goal] = Fraction(1) }
  var chances = solver.values(at_goals, max_bits)

  // A step counts just as often as the walk that takes it goes on to arrive.
  var steps = solver.values(departures(taken, chances), max_bits)
  chances.truncate(state_count)
  steps.truncate(state_count)
  (chances, steps)
}

fn outcomes_if_right(
  taken: [Arrow],
  goals: [Int],
  can_arrive: [Bool],
  take chances: List<Fraction>,
  take steps: List<Fraction>,
  max_bits: Size,
) -> AverageOutcomes? fails Overflow {
  if chances.size != can_arrive.size or steps.size != can_arrive.size { return none }

  // What lies ahead of a state is what would enter it if the arrows were turned around.
  backward = taken.map(arrow => Arrow(arrow.to, arrow.from, arrow.weight))
  (chances_here, chances_ahead) =
    (departures(taken, chances), arrivals(backward, chances, max_bits))
  (steps_here, steps_ahead) = (departures(taken, steps), arrivals(backward, steps, max_bits))
  goal_set = Set.of(goals)
  is_right = can_arrive.size.all_below(state => {
    if goal_set.has(state) {
      chances[state] == Fraction(1) and steps[state].numerator.is_zero()
    } else if not can_arrive[state] {
      chances[state].numerator.is_zero() and steps[state].numerator.is_zero()
    } else {
      chances_here[state] == chances_ahead[state]
        and steps_here[state] == chances_here[state].add(steps_ahead[state])
    }
  })

  if not is_right { return none }
  AverageOutcomes { chances, steps }
}

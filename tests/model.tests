// A slow, plain model of a chain, written from the definitions. It calls none of the package's
// code.
import walks { Arrow, ClosedGroup }
import ./ratio { Ratio, solve }

// `weights[from][to]` is the sum of the arrows between those states.
pub data Model { size: Size, weights: List<List<i128>> }

pub fn Model.new(size: Size, arrows: [Arrow]) -> Model {
  var weights = List.filled(size, List.filled(size, i128(0)))
  for arrow in arrows { weights[arrow.from][arrow.to] += arrow.weight }
  for state in 0..size {
    if weights[state].all(weight => weight == 0) { weights[state][state] = 1 }
  }

  Model { size, weights }
}

pub fn Model.states(self) -> List<Int> { List.filled_by(@size, state => state) }

// Where a walker could be one step after it was in one of these states.
fn Model.after_step(self, here: [Int]) -> List<Int> {
  @states().filter(to => here.any(from => @weights[from][to] > 0))
}

pub fn Model.reachable(self, start: Int) -> List<Int> {
  var found: List<Int> = [start]
  for _ in 0..@size {
    next = @after_step(found)
    found = @states().filter(state => found.has(state) or next.has(state))
  }

  found
}

pub fn Model.closed_groups(self) -> List<ClosedGroup> {
  reach = @states().map(state => @reachable(state))
  @states()
    .filter(first => reach[first][0] == first and reach[first].all(to => reach[to].has(first)))
    .map(first => ClosedGroup { states: reach[first], period: @period(first) })
}

// Going to any cycle, around it and back takes less than three times as many steps as there are
// states, so longer round trips change nothing.
fn Model.period(self, state: Int) -> Int {
  var here: List<Int> = [state], period = 0
  for steps in 1..=3 * @size {
    here = @after_step(here)
    if here.has(state) { period = period.gcd(steps) }
  }

  period
}

fn Model.chance(self, from: Int, to: Int) -> Ratio {
  Ratio(@weights[from][to], @weights[from].sum())
}

// Solves the usual equations that look one step ahead. A state's value is its own `reward`, plus
// the average of the next state's value if the walk goes on from there.
fn Model.values(self, goes_on: fn(Int) -> Bool, reward: fn(Int) -> Bool) -> List<Ratio> {
  solve(@states().map(from => {
    row = @states().map(to => {
      Ratio.of_flag(from == to).sub(if goes_on(from) { @chance(from, to) } else { Ratio(0) })
    })

    row + [Ratio.of_flag(reward(from))]
  }))
}

// The chance of ever being in one of the targets, from each state.
pub fn Model.arrival_chances(self, targets: [Int]) -> List<Ratio> {
  @values(
    state => not targets.has(state) and @reachable(state).any(to => targets.has(to)),
    state => targets.has(state),
  )
}

// The expected visits to one state, from each state. It's none where that's infinite.
pub fn Model.visits_to(self, goal: Int) -> List<Ratio?> {
  closed = @closed_groups().flat_map(group => group.states)
  counts = @values(state => not closed.has(state), state => state == goal)
  @states().map(start => {
    if closed.has(goal) and @reachable(start).has(goal) { none } else { some(counts[start]) }
  })
}

// The long-run share of one state, from each state. By Kac's lemma, that's the chance of getting
// there, divided by the length of a round trip.
pub fn Model.shares_of(self, goal: Int) -> List<Ratio> {
  group = @reachable(goal)
  if not group.all(state => @reachable(state).has(goal)) { return List.filled(@size, Ratio(0)) }
  away = group.filter(state => state != goal)
  steps = @values(state => away.has(state), state => away.has(state))
  var round_trip = Ratio(1)
  for next in away {
    round_trip = round_trip.add(@chance(goal, next).mul(steps[next]))
  }

  @arrival_chances([goal]).map(chance => chance.div(round_trip))
}

// The expected steps to the targets, from each state. It's none where the chance of arriving is
// less than one, which the package works out in quite another way.
pub fn Model.steps_to(self, targets: [Int]) -> List<Ratio?> {
  is_sure = @arrival_chances(targets).map(chance => chance == Ratio(1))
  on_the_way = @states().filter(state => is_sure[state] and not targets.has(state))
  steps = @values(state => on_the_way.has(state), state => on_the_way.has(state))
  @states().map(start => if is_sure[start] { some(steps[start]) } else { none })
}

// For each start, the chance of being in a goal before any state to avoid, and the mean steps of
// the walks that are. Those walks make a chain of their own, in which each step is likelier in
// proportion to the chance of arriving after it. The package never builds that chain.
pub fn Model.arrivals(self, goals: [Int], avoid: [Int]) -> List<(Ratio, Ratio?)> {
  var stopped = copy self
  for state in avoid {
    stopped.weights[state] = @states().map(to => i128(if to == state { 1 } else { 0 }))
  }

  chances = stopped.arrival_chances(goals)
  steps = solve(@states().map(from => {
    goes_on = not goals.has(from) and chances[from] != Ratio(0)
    row = @states().map(to => {
      step = if goes_on { @chance(from, to).mul(chances[to]).div(chances[from]) } else { Ratio(0) }
      Ratio.of_flag(from == to).sub(step)
    })

    row + [Ratio.of_flag(goes_on)]
  }))

  @states().map(start => {
    (chances[start], if chances[start] == Ratio(0) { none } else { some(steps[start]) })
  })
}

// The values of the closest figures that add up to 100%. It rounds each to the nearest, and then
// mends the sum a unit at a time, wherever that does the least harm. The package only ever adds to
// figures that it has rounded down.
pub fn in_percent(exact: [Ratio], decimals: Int) -> List<Ratio> {
  var unit = Ratio(1, 100)
  for _ in 0..decimals { unit = unit.div(Ratio(10)) }
  var figures = exact.map(each => each.div(unit).add(Ratio(1, 2)).floor().mul(unit))
  loop {
    var excess = Ratio(-1), most_over = 0, most_under = 0
    errors = List.filled_by(exact.size, at => figures[at].sub(exact[at]))
    for at, error in errors {
      excess = excess.add(figures[at])
      if error.sub(errors[most_over]).top.sign() >= 0 { most_over = at }
      if error.sub(errors[most_under]).top.sign() < 0 { most_under = at }
    }

    if excess.top.is_zero() { return figures }
    if excess.top.sign() > 0 {
      figures[most_over] = figures[most_over].sub(unit)
    } else {
      figures[most_under] = figures[most_under].add(unit)
    }
  }
}

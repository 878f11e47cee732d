// Balances a chain by eliminating its states one at a time.
//
// A state is eliminated by sending each arrow into it straight on to where a walker would go next,
// which leaves the traffic among the other states as it was. Once one state is left, the others are
// put back in the opposite order, and each gets the traffic that flows into it.
//
// An arrow from a state to itself adds as much as it takes, so it's dropped. That means nothing is
// ever subtracted, and no number is negative.
//
// The same steps also give what a walk from each state is expected to collect. An eliminated
// state's reward is passed back to its sources, and it's put back by looking at where it led.
import big { Nat }
import ./arrow { Arrow }
import ./fraction {
  Fraction, Overflow, check_size, divide_exactly, has_outgrown, limited, reciprocal,
}

// The arrows out of one state, by where they lead. Each is in just one of the two maps.
type Row {
  // An arrow's real weight is its number here times `unit`. With one fraction for them all, an
  // update needs no common divisor for each arrow, which would take most of the time.
  weights: Map<Int, Nat> = Map(),
  unit: Fraction = Fraction(1),
  // These have their real weights, so that one can change without rewriting the whole row.
  separate: Map<Int, Fraction> = Map(),
}

// A row that's more than this many times as long as the arrows that it gains keeps them separate.
// Rewriting it for each of them would take time in proportion to the square of its length.
const long_row_factor = 16

// What's left of the chain. `sources` has the states that have an arrow to each state. With
// `keeps_rows`, an eliminated state keeps the row that it had then, which balancing doesn't need.
type Remainder {
  rows: List<Row>,
  sources: List<Set<Int>>,
  max_bits: Size,
  keeps_rows: Bool = false,
}
  claim every method except [add_weight, cost, redirect] {
    @max_bits == old @max_bits
      and if fails Overflow(overflow) { overflow.max_bits == @max_bits and has_outgrown(@max_bits) }
  }

// An eliminated state's rate is the sum of its sources' rates, each times its factor.
type Eliminated { state: Int, factors: List<(Int, Fraction)> }

// Proposes rates for some states that all lead to each other, and leaves the other rates alone. The
// last of them gets a rate of 1. Nothing is proved about them, so they have to be checked.
pub fn propose_rates(edit rates: List<Fraction>, states: [Int], arrows: [Arrow], max_bits: Size)
    fails Overflow {
  positions = Map.of_pairs(List.filled_by(states.size, at => (states[at], at)))
  renumbered = arrows.map(arrow => Arrow(positions[arrow.from], positions[arrow.to], arrow.weight))
  for at, rate in take balancing_rates(states.size, renumbered, max_bits) {
    rates[states[at]] = rate
  }
}

// Returns a rate for each state. If every arrow carries its weight times the rate of the state that
// it leaves, then as much enters each state as leaves it. Every state has to lead to every other.
// The last state's rate is 1.
pub fn balancing_rates(state_count: Size, arrows: [Arrow], max_bits: Size) -> List<Fraction> {
  claim if fails Overflow(overflow) { overflow.max_bits == max_bits and has_outgrown(max_bits) }

  var remainder = Remainder(state_count, arrows, max_bits)
  eliminated = remainder.eliminate_all_but_last()

  var rates = List.filled(state_count, Fraction(1))
  for step in reverse eliminated {
    var rate = Fraction(0)
    for (source, factor) in step.factors {
      rate = limited(rate.add(rates[source].mul(factor)), max_bits)
    }

    rates[step.state] = rate
  }

  rates
}

// A chain that's been eliminated once, and can then be solved for any rewards.
pub type Solver { eliminated: List<Eliminated>, rows: List<Row> }

// Every state has to lead to the last one, which has no arrow out.
pub fn Solver.new(state_count: Size, arrows: [Arrow], max_bits: Size) -> Solver {
  claim if fails Overflow(overflow) { overflow.max_bits == max_bits and has_outgrown(max_bits) }

  var remainder = Remainder(state_count, arrows, max_bits)
  remainder.keeps_rows = true
  eliminated = remainder.eliminate_all_but_last()
  Solver { eliminated, rows: take remainder.rows }
}

// Returns a value for each state. Times the state's total weight, that's its reward plus each of
// its arrows' weights times the value where the arrow leads. The last state's value is its reward.
pub fn Solver.values(self, take rewards: List<Fraction>, max_bits: Size) -> List<Fraction> {
  claim if fails Overflow(overflow) { overflow.max_bits == max_bits and has_outgrown(max_bits) }

  for step in @eliminated {
    if rewards[step.state].numerator.is_zero() { continue }
    for (source, factor) in step.factors {
      rewards[source] = limited(rewards[source].add(rewards[step.state].mul(factor)), max_bits)
    }
  }

  // Each reward is replaced by its state's value. A row only leads to states that went later.
  var values = rewards
  for step in reverse @eliminated {
    row = @rows[step.state]
    var sum = values[step.state].mul(reciprocal(row.unit))
    for to, weight in row.weights {
      sum = sum.add(values[to].mul(Fraction.whole(weight)))
      check_size(sum.denominator, max_bits)
    }

    values[step.state] = limited(sum.mul(Fraction.of(Nat.from_u64(1), row.total())), max_bits)
  }

  values
}

fn Remainder.new(state_count: Size, arrows: [Arrow], max_bits: Size) -> Remainder {
  var remainder = Remainder {
    rows: List.filled(state_count, Row {}),
    sources: List.filled(state_count, Set<Int>()),
    max_bits,
  }

  for arrow in arrows {
    remainder.add_weight(arrow.from, arrow.to, Nat.from_u64(u64(arrow.weight)))
  }

  remainder
}

fn Remainder.add_weight(edit self, from: Int, to: Int, take weight: Nat) {
  if from == to { return }
  if edit @rows[from].weights.get(to) is some(total) {
    total = total.add(weight)
  } else {
    @rows[from].weights[to] = weight
    @sources[to].add(from)
  }
}

// The cheapest state goes first, which keeps a sparse chain sparse.
fn Remainder.eliminate_all_but_last(edit self) -> List<Eliminated> {
  var queue = Heap.of(List.filled_by(@rows.size, state => (@cost(state), state)), is_cheaper)
  var eliminated = List<Eliminated>(), is_gone = List.filled(@rows.size, false)
  last = @rows.size - 1
  while eliminated.size < last {
    (cost, state) = queue.pop(is_cheaper) else panic("every state that's left is in the queue")

    // A state is queued again whenever its cost may have changed, so skip its older entries.
    if state == last or is_gone[state] or cost != @cost(state) { continue }
    neighbors = @sources[state].keys() + @rows[state].weights.keys() + @rows[state].separate.keys()
    eliminated.push(@eliminate(state))
    is_gone[state] = true
    for neighbor in neighbors { queue.push((@cost(neighbor), neighbor), is_cheaper) }
  }

  eliminated
}

// How many arrows it would add or change to eliminate the state.
//
// Where no arrow goes back, the states have to go from one end, since those in the middle would tie
// more and more of the others together. A Solver's go from the front, where they have no sources.
// In balancing every state has a source, so they go from the back: a state that only leads to the
// last is free. That adds no arrow, and changes none twice, since the last state is never
// eliminated.
fn Remainder.cost(self, state: Int) -> Int {
  exits = @rows[state].size()
  if not @keeps_rows and exits == 1 and @sources[@rows.size - 1].has(state) { return 0 }
  @sources[state].size * exits
}

fn is_cheaper(a: (Int, Int), b: (Int, Int)) -> Bool { a < b }

fn Remainder.eliminate(edit self, state: Int) -> Eliminated {
  var exits = replace(edit @rows[state], Row {})
  exits.gather(@max_bits)
  exits.reduce(@max_bits)
  total = exits.total()
  per_exit = Fraction.of(exits.unit.denominator, exits.unit.numerator.mul(total))
  for to, _ in exits.weights { _ = @sources[to].swap_remove(state) }

  var factors = List<(Int, Fraction)>()
  for source in replace(edit @sources[state], Set()) {
    weight = if exits.size() == 1 and @rows[source].separate.is_empty() {
      @redirect(source, state, exits)
    } else if @rows[source].size() > long_row_factor * exits.size() {
      @reroute_separately(source, state, exits, total)
    } else {
      @reroute_together(source, state, exits, total)
    }

    factors.push((source, limited(weight.mul(per_exit), @max_bits)))
  }

  if @keeps_rows { @rows[state] = exits }
  Eliminated { state, factors }
}

// Divides the source's arrow to the state among the state's exits, whose numbers add up to `total`.
// Returns that arrow's real weight.
fn Remainder.reroute_together(
  edit self,
  source: Int,
  state: Int,
  exits: Row,
  total: Nat,
) -> Fraction {
  edit row = @rows[source]
  row.gather(@max_bits)
  number = row.weights.swap_remove(state) else panic("a source has an arrow")
  weight = row.unit.mul(Fraction.whole(number))
  share = Fraction.of(number, total)
  row.subdivide(share.denominator)
  for to, exit in exits.weights { @add_weight(source, to, exit.mul(share.numerator)) }
  @rows[source].reduce(@max_bits)
  weight
}

// Does the same, but touches none of the source's other arrows.
fn Remainder.reroute_separately(
  edit self,
  source: Int,
  state: Int,
  exits: Row,
  total: Nat,
) -> Fraction {
  edit row = @rows[source]
  weight = row.remove(state) else panic("a source has an arrow")
  share = weight.mul(Fraction.of(Nat.from_u64(1), total))
  for to, exit in exits.weights {
    if to == source { continue }
    before = row.remove(to) else Fraction(0)
    row.separate[to] = limited(before.add(share.mul(Fraction.whole(exit))), @max_bits)
    @sources[to].add(source)
  }

  weight
}

// Does the same for a state with one exit, where there's nothing to divide. The source mustn't have
// any separate arrows.
fn Remainder.redirect(edit self, source: Int, state: Int, exits: Row) -> Fraction {
  number = @rows[source].weights.swap_remove(state) else panic("a source has an arrow")
  for to, _ in exits.weights { @add_weight(source, to, number) }
  @rows[source].unit.mul(Fraction.whole(number))
}

fn Row.size(self) -> Int { @weights.size + @separate.size }

// Removes an arrow, and returns its real weight.
fn Row.remove(edit self, to: Int) -> Fraction? {
  @separate.swap_remove(to)
    else @weights.swap_remove(to).map(number => @unit.mul(Fraction.whole(number)))
}

// Puts the separate arrows back with the others, under a unit that measures them all.
fn Row.gather(edit self, max_bits: Size) fails Overflow {
  if @separate.is_empty() { return }
  var common = @unit.denominator
  for _, weight in @separate {
    common = common.mul(divide_exactly(weight.denominator, common.gcd(weight.denominator)))
    check_size(common, max_bits)
  }

  times = @unit.numerator.mul(divide_exactly(common, @unit.denominator))
  for _, edit number in @weights { number = number.mul(times) }
  for to, weight in replace(edit @separate, Map()) {
    @weights[to] = weight.numerator.mul(divide_exactly(common, weight.denominator))
  }

  @unit = Fraction.of(Nat.from_u64(1), common)
}

fn Row.total(self) -> Nat {
  var total = Nat.zero()
  for _, weight in @weights { total = total.add(weight) }
  total
}

// Makes the unit smaller, and leaves the real weights as they are.
fn Row.subdivide(edit self, parts: Nat) {
  for _, edit weight in @weights { weight = weight.mul(parts) }
  @unit = Fraction.of(@unit.numerator, @unit.denominator.mul(parts))
}

// Makes the unit as large as it can be, and leaves the real weights as they are.
fn Row.reduce(edit self, max_bits: Size) fails Overflow {
  var common = Nat.zero()
  for _, weight in @weights { common = weight.gcd(common) }
  if common.bit_length() > 1 {
    for _, edit weight in @weights { weight = divide_exactly(weight, common) }
    @unit = @unit.mul(Fraction.whole(common))
  }

  check_size(@unit.numerator, max_bits)
  check_size(@unit.denominator, max_bits)
  for _, weight in @weights { check_size(weight, max_bits) }
}

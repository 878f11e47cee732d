// Balances a chain by eliminating its states one at a time.
//
// A state is eliminated by sending each arrow into it straight on to where a walker would go next,
// which leaves the traffic among the other states as it was. Once one state is left, the others are
// put back in the opposite order, and each gets the traffic that flows into it.
//
// An arrow from a state to itself adds as much as it takes, so it's dropped. That means nothing is
// ever subtracted, and no number is negative.
//
// The same steps also give what a walk from each state is expected to collect. An eliminated
// state's reward is passed back to its sources, and it's put back by looking at where it led.
import big { Nat }
import ./arrow { Arrow }
import ./fraction {
  Fraction, Overflow, check_size, divide_exactly, has_outgrown, limited, reciprocal,
}

// The arrows out of one state, by where they lead. Each is in just one of the two maps.
type Row {
  // An arrow's weight is this multiple of `unit`. With one fraction for them all, an update needs
  // no common divisor for each arrow, which would take most of the time.
  multiples: Map<Int, Nat> = Map(),
  unit: Fraction = Fraction(1),
  // These have weights of their own, so that one can change without rewriting the whole row.
  separate: Map<Int, Fraction> = Map(),
}

// A row keeps the arrows that it gains separate, if it has more than this many times as many.
const long_row_factor = 16

// What's left of the chain.
type ShrinkingChain {
  rows: List<Row>,
  // The states that have an arrow to each state.
  sources: List<Set<Int>>,
  max_bits: Size,
  // Whether an eliminated state keeps the row that it had then, which balancing doesn't need.
  keeps_rows: Bool,
}
  claim every method except [add_multiple, cost, redirect] {
    @max_bits == old @max_bits
      and if fails Overflow(overflow) { overflow.max_bits == @max_bits and has_outgrown(@max_bits) }
  }

// Where no arrow goes back, the states have to go from one end, since those in the middle would tie
// more and more of the others together.
type Order = from_front | from_back

// An eliminated state's rate is the sum of its sources' rates, each times its factor.
type Eliminated { state: Int, factors: List<(Int, Fraction)> }

// Proposes rates for some states that all lead to each other, and leaves the other rates alone. The
// last of them gets a rate of 1. Nothing is proved about them, so they have to be checked.
pub fn propose_rates(edit rates: List<Fraction>, states: [Int], arrows: [Arrow], max_bits: Size)
    fails Overflow {
  positions = Map.of_pairs(List.filled_by(states.size, at => (states[at], at)))
  renumbered = arrows.map(arrow => Arrow(positions[arrow.from], positions[arrow.to], arrow.weight))
  for at, rate in take balancing_rates(states.size, renumbered, max_bits) {
    rates[states[at]] = rate
  }
}

// Returns a rate for each state. If every arrow carries its weight times the rate of the state that
// it leaves, then as much enters each state as leaves it. Every state has to lead to every other.
// The last state's rate is 1.
pub fn balancing_rates(state_count: Size, arrows: [Arrow], max_bits: Size) -> List<Fraction> {
  claim if fails Overflow(overflow) { overflow.max_bits == max_bits and has_outgrown(max_bits) }

  // Every state has a source, so there's no front to start from.
  var chain = ShrinkingChain(state_count, arrows, max_bits, keeps_rows: false)
  eliminated = chain.eliminate_all_but_last(:from_back)

  var rates = List.filled(state_count, Fraction(1))
  for step in reverse eliminated {
    var rate = Fraction(0)
    for (source, factor) in step.factors {
      rate = limited(rate.add(rates[source].mul(factor)), max_bits)
    }

    rates[step.state] = rate
  }

  rates
}

// A chain that's been eliminated once, and can then be solved for any rewards.
pub type Solver { eliminated: List<Eliminated>, rows: List<Row> }

// Every state has to lead to the last one, which has no arrow out.
pub fn Solver.new(state_count: Size, arrows: [Arrow], max_bits: Size) -> Solver {
  claim if fails Overflow(overflow) { overflow.max_bits == max_bits and has_outgrown(max_bits) }

  var chain = ShrinkingChain(state_count, arrows, max_bits, keeps_rows: true)
  eliminated = chain.eliminate_all_but_last(:from_front)
  Solver { eliminated, rows: take chain.rows }
}

// Returns a value for each state. Times the state's total weight, that's its reward plus each of
// its arrows' weights times the value where the arrow leads. The last state's value is its reward.
pub fn Solver.values(self, take rewards: List<Fraction>, max_bits: Size) -> List<Fraction> {
  claim if fails Overflow(overflow) { overflow.max_bits == max_bits and has_outgrown(max_bits) }

  for step in @eliminated {
    if rewards[step.state].numerator.is_zero() { continue }
    for (source, factor) in step.factors {
      rewards[source] = limited(rewards[source].add(rewards[step.state].mul(factor)), max_bits)
    }
  }

  // Each reward is replaced by its state's value. A row only leads to states that went later.
  var values = rewards
  for step in reverse @eliminated {
    row = @rows[step.state]
    var sum = values[step.state].mul(reciprocal(row.unit))
    for to, multiple in row.multiples {
      sum = sum.add(values[to].mul(Fraction.whole(multiple)))
      check_size(sum.denominator, max_bits)
    }

    values[step.state] =
      limited(sum.mul(Fraction.of(Nat.from_u64(1), row.total_multiple())), max_bits)
  }

  values
}

fn ShrinkingChain.new(
  state_count: Size,
  arrows: [Arrow],
  max_bits: Size,
  keeps_rows: Bool,
) -> ShrinkingChain {
  var chain = ShrinkingChain {
    rows: List.filled(state_count, Row {}),
    sources: List.filled(state_count, Set<Int>()),
    max_bits,
    keeps_rows,
  }

  // Each unit is 1 at first, so a weight is its own multiple.
  for arrow in arrows {
    chain.add_multiple(arrow.from, arrow.to, Nat.from_u64(u64(arrow.weight)))
  }

  chain
}

fn ShrinkingChain.add_multiple(edit self, from: Int, to: Int, take multiple: Nat) {
  if from == to { return }
  if edit @rows[from].multiples.get(to) is some(total) {
    total = total.add(multiple)
  } else {
    @rows[from].multiples[to] = multiple
    @sources[to].add(from)
  }
}

// The cheapest state goes first, which keeps a sparse chain sparse.
fn ShrinkingChain.eliminate_all_but_last(edit self, order: Order) -> List<Eliminated> {
  costs = List.filled_by(@rows.size, state => (@cost(state, order), state))
  var queue = Heap.of(costs, is_cheaper)
  var eliminated = List<Eliminated>(), is_gone = List.filled(@rows.size, false)
  last = @rows.size - 1
  while eliminated.size < last {
    (cost, state) = queue.pop(is_cheaper) else panic("every state that's left is in the queue")

    // A state is queued again whenever its cost may have changed, so skip its older entries.
    if state == last or is_gone[state] or cost != @cost(state, order) { continue }
    neighbors =
      @sources[state].keys() + @rows[state].multiples.keys() + @rows[state].separate.keys()
    eliminated.push(@eliminate(state))
    is_gone[state] = true
    for neighbor in neighbors { queue.push((@cost(neighbor, order), neighbor), is_cheaper) }
  }

  eliminated
}

// How many arrows it would add or change to eliminate the state. So a state at the front, which has
// no sources, is free in either order.
//
// From the back, so is a state that only leads to the last. That adds no arrow, and changes none
// twice, since the last state is never eliminated.
fn ShrinkingChain.cost(self, state: Int, order: Order) -> Int {
  exits = @rows[state].size()
  if order is :from_back and exits == 1 and @sources[@rows.size - 1].has(state) { return 0 }
  @sources[state].size * exits
}

fn is_cheaper(a: (Int, Int), b: (Int, Int)) -> Bool { a < b }

fn ShrinkingChain.eliminate(edit self, state: Int) -> Eliminated {
  var exits = replace(edit @rows[state], Row {})
  exits.gather(@max_bits)
  exits.reduce(@max_bits)
  total = exits.total_multiple()
  per_exit = Fraction.of(exits.unit.denominator, exits.unit.numerator.mul(total))
  for to, _ in exits.multiples { _ = @sources[to].swap_remove(state) }

  var factors = List<(Int, Fraction)>()
  for source in replace(edit @sources[state], Set()) {
    weight = @reroute(source, state, exits, total)
    factors.push((source, limited(weight.mul(per_exit), @max_bits)))
  }

  if @keeps_rows { @rows[state] = exits }
  Eliminated { state, factors }
}

// Divides the source's arrow to the state among the state's exits, whose multiples add up to
// `total`. Returns that arrow's weight. The three ways give the same weights, at different costs.
fn ShrinkingChain.reroute(edit self, source: Int, state: Int, exits: Row, total: Nat) -> Fraction {
  if @redirect(source, state, exits) is some(weight) { return weight }
  if @rows[source].is_much_longer_than(exits) {
    @reroute_separately(source, state, exits, total)
  } else {
    @reroute_together(source, state, exits, total)
  }
}

// Points the arrow at the state's only exit, with nothing to divide. Returns none, and changes
// nothing, if there are more exits or the source has separate arrows, since either the old arrow or
// the new one could be among those.
fn ShrinkingChain.redirect(edit self, source: Int, state: Int, exits: Row) -> Fraction? {
  if exits.size() != 1 or not @rows[source].separate.is_empty() { return none }
  multiple = @rows[source].multiples.swap_remove(state) else panic("a source has an arrow")
  for to, _ in exits.multiples { @add_multiple(source, to, multiple) }
  @rows[source].weight_of(multiple)
}

// Rewrites the source's whole row, under a unit that measures the new arrows too.
fn ShrinkingChain.reroute_together(
  edit self,
  source: Int,
  state: Int,
  exits: Row,
  total: Nat,
) -> Fraction {
  edit row = @rows[source]
  row.gather(@max_bits)
  multiple = row.multiples.swap_remove(state) else panic("a source has an arrow")
  weight = row.weight_of(multiple)
  share = Fraction.of(multiple, total)
  row.subdivide(share.denominator)
  for to, exit in exits.multiples { @add_multiple(source, to, exit.mul(share.numerator)) }
  @rows[source].reduce(@max_bits)
  weight
}

// Keeps the new arrows separate, and touches none of the source's others.
fn ShrinkingChain.reroute_separately(
  edit self,
  source: Int,
  state: Int,
  exits: Row,
  total: Nat,
) -> Fraction {
  edit row = @rows[source]
  weight = row.remove(state) else panic("a source has an arrow")
  share = weight.mul(Fraction.of(Nat.from_u64(1), total))
  for to, exit in exits.multiples {
    if to == source { continue }
    before = row.remove(to) else Fraction(0)
    row.separate[to] = limited(before.add(share.mul(Fraction.whole(exit))), @max_bits)
    @sources[to].add(source)
  }

  weight
}

fn Row.size(self) -> Int { @multiples.size + @separate.size }

// Rewriting such a row for every few arrows that it gains would take time in proportion to the
// square of its length.
fn Row.is_much_longer_than(self, other: Row) -> Bool { @size() > long_row_factor * other.size() }

fn Row.weight_of(self, take multiple: Nat) -> Fraction { @unit.mul(Fraction.whole(multiple)) }

// Removes an arrow, and returns its weight.
fn Row.remove(edit self, to: Int) -> Fraction? {
  @separate.swap_remove(to) else @multiples.swap_remove(to).map(multiple => @weight_of(multiple))
}

// Puts the separate arrows back with the others, under a unit that measures them all.
fn Row.gather(edit self, max_bits: Size) fails Overflow {
  if @separate.is_empty() { return }
  var common = @unit.denominator
  for _, weight in @separate {
    common = common.mul(divide_exactly(weight.denominator, common.gcd(weight.denominator)))
    check_size(common, max_bits)
  }

  times = @unit.numerator.mul(divide_exactly(common, @unit.denominator))
  for _, edit multiple in @multiples { multiple = multiple.mul(times) }
  for to, weight in replace(edit @separate, Map()) {
    @multiples[to] = weight.numerator.mul(divide_exactly(common, weight.denominator))
  }

  @unit = Fraction.of(Nat.from_u64(1), common)
}

fn Row.total_multiple(self) -> Nat {
  var total = Nat.zero()
  for _, multiple in @multiples { total = total.add(multiple) }
  total
}

// Makes the unit smaller, and leaves the weights as they are.
fn Row.subdivide(edit self, parts: Nat) {
  for _, edit multiple in @multiples { multiple = multiple.mul(parts) }
  @unit = Fraction.of(@unit.numerator, @unit.denominator.mul(parts))
}

// Makes the unit as large as it can be, and leaves the weights as they are.
fn Row.reduce(edit self, max_bits: Size) fails Overflow {
  var common = Nat.zero()
  for _, multiple in @multiples { common = multiple.gcd(common) }
  if common.bit_length() > 1 {
    for _, edit multiple in @multiples { multiple = divide_exactly(multiple, common) }
    @unit = @unit.mul(Fraction.whole(common))
  }

  check_size(@unit.numerator, max_bits)
  check_size(@unit.denominator, max_bits)
  for _, multiple in @multiples { check_size(multiple, max_bits) }
}

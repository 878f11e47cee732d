// Balances a chain by eliminating its states one at a time.
//
// A state is eliminated by sending each arrow into it straight on to where a walker would go next,
// which leaves the traffic among the other states as it was. Once one state is left, the others are
// put back in the opposite order, and each gets the traffic that flows into it.
//
// An arrow from a state to itself adds as much as it takes, so it's dropped. That means nothing is
// ever subtracted, and no number is negative.
import big { Nat }
import ./arrow { Arrow }
import ./fraction { Fraction, Overflow, check_size, divide_exactly, limited }

// The arrows out of one state, by where they lead. An arrow's real weight is its number here times
// `unit`. With one fraction for the whole row, an update needs no common divisor for each arrow,
// which would take most of the time.
type Row { weights: Map<Int, Nat> = Map(), unit: Fraction = Fraction(1) }

// What's left of the chain. `sources` has the states that have an arrow to each state.
type Remainder { rows: List<Row>, sources: List<Set<Int>>, max_bits: Size }

// An eliminated state's rate is the sum of its sources' rates, each times its factor.
type Eliminated { state: Int, factors: List<(Int, Fraction)> }

// Returns a rate for each state. If every arrow carries its weight times the rate of the state that
// it leaves, then as much enters each state as leaves it. Every state has to lead to every other.
// The last state's rate is 1.
pub fn balancing_rates(state_count: Size, arrows: [Arrow], max_bits: Size) -> List<Fraction> {
  var remainder = Remainder(state_count, arrows, max_bits)
  eliminated = remainder.eliminate_all_but_last()

  var rates = List.filled(state_count, Fraction(1))
  for step in reverse eliminated {
    var rate = Fraction(0)
    for (source, factor) in step.factors {
      rate = limited(rate.add(rates[source].mul(factor)), max_bits)
    }

    rates[step.state] = rate
  }

  rates
}

fn Remainder.new(state_count: Size, arrows: [Arrow], max_bits: Size) -> Remainder {
  var remainder = Remainder {
    rows: List.filled(state_count, Row {}),
    sources: List.filled(state_count, Set<Int>()),
    max_bits,
  }

  for arrow in arrows {
    remainder.add_weight(arrow.from, arrow.to, Nat.from_u64(u64(arrow.weight)))
  }

  remainder
}

fn Remainder.add_weight(edit self, from: Int, to: Int, take weight: Nat) {
  if from == to { return }
  if edit @rows[from].weights.get(to) is some(total) {
    total = total.add(weight)
  } else {
    @rows[from].weights[to] = weight
    @sources[to].add(from)
  }
}

// The cheapest state goes first, which keeps a sparse chain sparse.
fn Remainder.eliminate_all_but_last(edit self) -> List<Eliminated> {
  var queue = Heap.of(List.filled_by(@rows.size, state => (@cost(state), state)), is_cheaper)
  var eliminated = List<Eliminated>(), is_gone = List.filled(@rows.size, false)
  last = @rows.size - 1
  while eliminated.size < last {
    (cost, state) = queue.pop(is_cheaper) else panic("every state that's left is in the queue")

    if state == last { continue }

    // A state is queued again whenever its cost may have changed, so skip its older entries.
    if is_gone[state] or cost != @cost(state) { continue }
    neighbors = @sources[state].keys() + @rows[state].weights.keys()
    eliminated.push(@eliminate(state))
    is_gone[state] = true
    for neighbor in neighbors { queue.push((@cost(neighbor), neighbor), is_cheaper) }
  }

  eliminated
}

// How many arrows it would add or change to eliminate the state.
fn Remainder.cost(self, state: Int) -> Int { @sources[state].size * @rows[state].weights.size }

fn is_cheaper(a: (Int, Int), b: (Int, Int)) -> Bool { a < b }

fn Remainder.eliminate(edit self, state: Int) -> Eliminated {
  var exits = replace(edit @rows[state], Row {})
  exits.reduce(@max_bits)
  total = exits.total()
  per_exit = Fraction.of(exits.unit.denominator, exits.unit.numerator.mul(total))
  for to, _ in exits.weights { _ = @sources[to].swap_remove(state) }

  var factors = List<(Int, Fraction)>()
  for source in replace(edit @sources[state], Set()) {
    weight = @rows[source].weights.swap_remove(state) else panic("a source has an arrow")
    factor = @rows[source].unit.mul(Fraction.whole(weight)).mul(per_exit)
    factors.push((source, limited(factor, @max_bits)))
    @reroute(source, Fraction.of(weight, total), exits)
  }

  Eliminated { state, factors }
}

// Adds `share` times each of the exits to the source's own arrows.
fn Remainder.reroute(edit self, source: Int, share: Fraction, exits: Row) {
  // Leaving the rest of the row alone where that's possible keeps a state with thousands of arrows
  // from being rewritten once for each of them.
  is_whole = share.denominator.to_u64() == 1
  if not is_whole { @rows[source].subdivide(share.denominator) }
  for to, weight in exits.weights { @add_weight(source, to, weight.mul(share.numerator)) }
  if is_whole { return }

  // For the same reason, a long row keeps its small unit while it fits. Its next share is then
  // likely to be whole.
  edit row = @rows[source]
  if row.weights.size <= 2 * exits.weights.size or not row.fits(@max_bits) { row.reduce(@max_bits) }
}

fn Row.total(self) -> Nat {
  var total = Nat.zero()
  for _, weight in @weights { total = total.add(weight) }
  total
}

// Makes the unit smaller, and leaves the real weights as they are.
fn Row.subdivide(edit self, parts: Nat) {
  for _, edit weight in @weights { weight = weight.mul(parts) }
  @unit = Fraction.of(@unit.numerator, @unit.denominator.mul(parts))
}

// Makes the unit as large as it can be, and leaves the real weights as they are.
fn Row.reduce(edit self, max_bits: Size) fails Overflow {
  var common = Nat.zero()
  for _, weight in @weights { common = weight.gcd(common) }
  if common.bit_length() > 1 {
    for _, edit weight in @weights { weight = divide_exactly(weight, common) }
    @unit = @unit.mul(Fraction.whole(common))
  }

  check_size(@unit.numerator, max_bits)
  check_size(@unit.denominator, max_bits)
  for _, weight in @weights { check_size(weight, max_bits) }
}

fn Row.fits(self, max_bits: Size) -> Bool {
  @unit.bit_length() <= max_bits and @weights.all((_, weight) => weight.bit_length() <= max_bits)
}

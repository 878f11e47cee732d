// Percentages should take about as long as the exact answer, even where thousands of long fractions
// are quick to find, and their remainders only differ far down. This draws each way that we know to
// make those, and times it against the exact answer.
import random
import walks { Arrow, Chain }
import ./common/timing { check_any_run, time_of }

const most_times_slower = 3
const ending_count = 5000
const long_run = 600
const max_bits = 100_000

// The chance of getting past the gates before the endings: 1, a fraction of a few words, or a long
// one that's near no short one.
type Toll = free | short | long

// The endings come after a run of tries that nearly always works, or after either of two. Or
// they're equally likely, but for the rare walks that come to them when a run fails.
type Shape = one_run | two_runs | rare_extra

type Weights = few | all_different | nearly_equal

type Drawing { rng: random.Rng, state_count: Size = 1, arrows: List<Arrow> = [] }

fn main() {
  var rng = random.new(1)
  for toll in Toll.all {
    for shape in Shape.all {
      for weights in Weights.all {
        chain = drawn_chain(u64(rng.below(1 << 32)), toll, shape, weights)
        exact = time_of(() => { _ = chain.ending_chances(0, max_bits) })
        for decimals in [rng.below(6), 6 + rng.below(25)] {
          title = "{toll}, {shape}, {weights}, {decimals} decimals"
          check_any_run(title, exact * most_times_slower, () => {
            _ = chain.ending_percentages(0, decimals, max_bits)
          })
        }
      }
    }
  }
}

fn drawn_chain(seed: u64, toll: Toll, shape: Shape, weights: Weights) -> Chain {
  var drawing = Drawing { rng: random.new(seed) }
  gate_count = match toll {
    :free => 0
    :short => 1 + drawing.rng.below(8)
    :long => 200 + drawing.rng.below(100)
  }

  gates = List.filled_by(gate_count, _ => (1 << 60) + drawing.rng.below(1 << 60))
  if shape is :rare_extra {
    // A sum of two long fractions would make the exact answer slow, and the test easy.
    tries = if toll is :long { 2 + drawing.rng.below(8) } else { long_run }
    (_, failed) = drawing.run(tries)
    (usual, first) = (drawing.pass(drawing.branch(0), gates), drawing.add_states(ending_count))
    for at in 0..ending_count { drawing.arrows.push(Arrow(usual, first + at)) }
    drawing.fan_out(failed, first, weights)
  } else {
    for _ in 0..if shape is :two_runs { 2 } else { 1 } {
      (worked, _) = drawing.run(long_run)
      drawing.fan_out(drawing.pass(worked, gates), drawing.add_states(ending_count), weights)
    }
  }

  Chain(drawing.state_count, drawing.arrows)
}

// Returns the first of the new states.
fn Drawing.add_states(edit self, count: Size) -> Int {
  @state_count += count
  @state_count - count
}

fn Drawing.branch(edit self, from: Int, weight: Int = 1) -> Int {
  to = @add_states(1)
  @arrows.push(Arrow(from, to, weight))
  to
}

// Returns the state where a try has worked, and the one where they've all failed.
fn Drawing.run(edit self, tries: Int) -> (Int, Int) {
  (works, misses) = ((1 << 60) + @rng.below(1 << 60), 1 + @rng.below(2))
  worked = @add_states(1)
  var here = @branch(0)
  for _ in 0..tries {
    @arrows.push(Arrow(here, worked, works))
    here = @branch(here, misses)
  }

  (worked, here)
}

// Each gate stops a few of the walks. Returns the state beyond the last.
fn Drawing.pass(edit self, from: Int, gates: [Int]) -> Int {
  var here = from
  for gate in gates {
    _ = @branch(here, gate % (1 << 50))
    here = @branch(here, gate)
  }

  here
}

fn Drawing.fan_out(edit self, from: Int, first: Int, weights: Weights) {
  for at in 0..ending_count {
    weight = match weights {
      :few => 1 + at % 4
      :all_different => 1 + 2 * at  // These add up to a round number.
      :nearly_equal => (1 << 62) + at
    }

    @arrows.push(Arrow(from, first + at, weight))
  }
}

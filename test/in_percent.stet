// Percentages should take about as long as the exact answer. Each is timed against that answer for
// the same chain, so that the speed of the machine doesn't matter.
import walks { Arrow, Chain, Percentage, default_max_bits }
import ./timing { TooSlow, WrongAnswer, time_of }

const most_times_slower = 3

pub type Question = endings | shares

fn main() {
  check_rings()
  check_retries(:shares, 1600, default_max_bits)
  check_retries(:endings, 1600, default_max_bits)
}

// A job is tried many times, and nearly always works. Then come 40,000 states, in a ring or as
// endings, whose long fractions are each just under 0.001%, 0.002%, 0.003% or 0.004%.
pub fn check_retries(question: Question, tries: Size, max_bits: Size) {
  (worked, count) = (tries + 1, 40_000)
  var arrows = List<Arrow>()
  for at in 0..tries { arrows += [Arrow(at, at + 1), Arrow(at, worked, 999)] }
  for at in 0..count {
    here = worked + at
    arrows += match question {
      :endings => [Arrow(worked, here + 1, 1 + at % 4)] + List<Arrow>()
      :shares => [Arrow(here, worked + (at + 1) % count), Arrow(here, here, at % 4)] + List<Arrow>()
    }
  }

  (chain, zeros) = match question {
    :endings => (Chain(worked + count + 1, arrows), 1)
    :shares => (Chain(worked + count, arrows), worked)
  }

  is_right = figures(chain, question, 3, max_bits).map(figure => "{figure}") == List.filled_by(
    zeros + count,
    at => "0.00{if at < zeros { 0 } else { 1 + (at - zeros) % 4 }}%",
  )
  if not is_right { fail WrongAnswer {} }
  for decimals in [1, 3, 30] {
    check_time(
      "{question} after {tries} tries, to {decimals} decimals",
      chain,
      decimals,
      question,
      max_bits,
    )
  }
}

fn check_rings() {
  ring = ring_of(100_000, _ => 1)
  fine = ring.long_run_percentages(0, decimals: 3)
  coarse = ring.long_run_percentages(0, decimals: 1)
  is_right = fine.size == 100_000
    and fine.all(share => "{share}" == "0.001%")
    and coarse[..1000].all(share => "{share}" == "0.1%")
    and coarse[1000..].all(share => "{share}" == "0.0%")

  if not is_right { fail WrongAnswer {} }
  check_time("a ring of 100,000, whose shares fit", ring, 3)
  check_time("that ring, when every remainder is tied", ring, 1)
  check_time(
    "long shares that are nearly equal",
    ring_of(4000, at => if at == 0 { 3 } else { 2 }),
    1,
  )
  check_time("long shares that are nearly all tiny", slope(6000), 30)
}

// A step back has a weight of 1. The states are scattered, so the shares aren't in order of size.
fn ring_of(size: Size, forward: fn(Int) -> Int) -> Chain {
  var arrows = List<Arrow>()
  for at in 0..size {
    (here, next) = (scattered(at, size), scattered(at + 1, size))
    arrows += [Arrow(here, next, forward(at)), Arrow(next, here)]
  }

  Chain(size, arrows)
}

// Each state has twice the share of the one before.
fn slope(size: Size) -> Chain {
  var arrows = List<Arrow>()
  for at in 1..size {
    (low, high) = (scattered(at - 1, size), scattered(at, size))
    arrows += [Arrow(low, high, 2), Arrow(high, low)]
  }

  Chain(size, arrows)
}

fn scattered(at: Int, size: Size) -> Int { at * 7919 % size }

// The best of a few runs, taken in turns, leaves out the noise of a busy machine.
fn check_time(
  title: Str,
  chain: Chain,
  decimals: Int,
  question: Question = :shares,
  max_bits: Size = default_max_bits,
) {
  var exact = 1h, rounded = 1h
  for _ in 0..3 {
    exact = min(exact, time_of(() => solve(chain, question, max_bits)))
    rounded = min(rounded, time_of(() => { _ = figures(chain, question, decimals, max_bits) }))
  }

  Console.print("{title}: {rounded.ms()} ms, against {exact.ms()} ms")
  if rounded > exact * most_times_slower { fail TooSlow {} }
}

fn solve(chain: Chain, question: Question, max_bits: Size) {
  _ = match question {
    :endings => chain.ending_chances(0, max_bits)
    :shares => chain.long_run_shares(0, max_bits)
  }
}

fn figures(chain: Chain, question: Question, decimals: Int, max_bits: Size) -> List<Percentage> {
  match question {
    :endings => chain.ending_percentages(0, decimals, max_bits)
    :shares => chain.long_run_percentages(0, decimals, max_bits)
  }
}

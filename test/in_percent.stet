// Percentages should take about as long as the exact answer. Each is timed against that answer for
// the same chain, so that the speed of the machine doesn't matter.
import walks { Arrow, Chain, Percentage, default_max_bits }
import ./timing { TooSlow, WrongAnswer, time_of }

const most_times_slower = 3

pub type Question = endings | shares

fn main() {
  ring = ring_of(100_000, _ => 1)
  fine = ring.long_run_percentages(0, decimals: 3)
  coarse = ring.long_run_percentages(0, decimals: 1)
  is_right = fine.size == 100_000
    and fine.all(share => "{share}" == "0.001%")
    and coarse[..1000].all(share => "{share}" == "0.1%")
    and coarse[1000..].all(share => "{share}" == "0.0%")

  if not is_right { fail WrongAnswer {} }
  check_time("a ring of 100,000, whose shares fit", ring, 3)
  check_time("that ring, when every remainder is tied", ring, 1)
  check_time(
    "long shares that are nearly equal",
    ring_of(4000, at => if at == 0 { 3 } else { 2 }),
    1,
  )
  check_time("long shares that are nearly all tiny", slope(6000), 30)
}

// A step back has a weight of 1. The states are scattered, so the shares aren't in order of size.
fn ring_of(size: Size, forward: fn(Int) -> Int) -> Chain {
  var arrows = List<Arrow>()
  for at in 0..size {
    (here, next) = (scattered(at, size), scattered(at + 1, size))
    arrows += [Arrow(here, next, forward(at)), Arrow(next, here)]
  }

  Chain(size, arrows)
}

// Each state has twice the share of the one before.
fn slope(size: Size) -> Chain {
  var arrows = List<Arrow>()
  for at in 1..size {
    (low, high) = (scattered(at - 1, size), scattered(at, size))
    arrows += [Arrow(low, high, 2), Arrow(high, low)]
  }

  Chain(size, arrows)
}

fn scattered(at: Int, size: Size) -> Int { at * 7919 % size }

// The best of a few runs, taken in turns, leaves out the noise of a busy machine.
pub fn check_time(
  title: Str,
  chain: Chain,
  decimals: Int,
  question: Question = :shares,
  max_bits: Size = default_max_bits,
) {
  var exact = 1h, rounded = 1h
  for _ in 0..3 {
    exact = min(exact, time_of(() => solve(chain, question, max_bits)))
    rounded = min(rounded, time_of(() => { _ = figures(chain, question, decimals, max_bits) }))
  }

  Console.print("{title}: {rounded.ms()} ms, against {exact.ms()} ms")
  if rounded > exact * most_times_slower { fail TooSlow {} }
}

fn solve(chain: Chain, question: Question, max_bits: Size) {
  _ = match question {
    :endings => chain.ending_chances(0, max_bits)
    :shares => chain.long_run_shares(0, max_bits)
  }
}

pub fn figures(
  chain: Chain,
  question: Question,
  decimals: Int,
  max_bits: Size,
) -> List<Percentage> {
  match question {
    :endings => chain.ending_percentages(0, decimals, max_bits)
    :shares => chain.long_run_percentages(0, decimals, max_bits)
  }
}

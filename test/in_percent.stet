// Percentages should take about as long as the exact answer. Each is timed against that answer for
// the same chain, so that the speed of the machine doesn't matter.
import walks { Arrow, Chain }
import ./common/answers { check_answer }
import ./common/breakdown { check_rounding_time }

fn main() {
  ring = ring_of(100_000, _ => 1)
  fine = ring.long_run_percentages(0, decimals: 3)
  coarse = ring.long_run_percentages(0, decimals: 1)
  is_right = fine.size == 100_000
    and fine.all(share => "{share}" == "0.001%")
    and coarse[..1000].all(share => "{share}" == "0.1%")
    and coarse[1000..].all(share => "{share}" == "0.0%")

  check_answer("a ring of 100,000", is_right)
  check_rounding_time("a ring of 100,000, whose shares fit", ring, 3)
  check_rounding_time("that ring, when every remainder is tied", ring, 1)
  check_rounding_time(
    "long shares that are nearly equal",
    ring_of(4000, at => if at == 0 { 3 } else { 2 }),
    1,
  )
  check_rounding_time("long shares that are nearly all tiny", slope(6000), 30)
}

// A step back has a weight of 1. The states are scattered, so the shares aren't in order of size.
fn ring_of(size: Size, forward: fn(Int) -> Int) -> Chain {
  var arrows = List<Arrow>()
  for at in 0..size {
    (here, next) = (scattered(at, size), scattered(at + 1, size))
    arrows += [Arrow(here, next, forward(at)), Arrow(next, here)]
  }

  Chain(size, arrows)
}

// Each state has twice the share of the one before.
fn slope(size: Size) -> Chain {
  var arrows = List<Arrow>()
  for at in 1..size {
    (low, high) = (scattered(at - 1, size), scattered(at, size))
    arrows += [Arrow(low, high, 2), Arrow(high, low)]
  }

  Chain(size, arrows)
}

fn scattered(at: Int, size: Size) -> Int { at * 7919 % size }

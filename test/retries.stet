// Times the percentages after a long run of tries, against the exact answer.
import walks { Arrow, Chain, default_max_bits }
import ./common/answers { check_answer }
import ./common/breakdown { Breakdown, check_rounding_time }

fn main() {
  check_retries(:shares, 1600, default_max_bits)
  check_retries(:endings, 1600, default_max_bits)
}

// A job is tried many times, and nearly always works. Then come 40,000 states, in a ring or as
// endings, whose long fractions are each just under 0.001%, 0.002%, 0.003% or 0.004%.
pub fn check_retries(breakdown: Breakdown, tries: Size, max_bits: Size) {
  (worked, count) = (tries + 1, 40_000)
  var arrows = List<Arrow>()
  for at in 0..tries { arrows += [Arrow(at, at + 1), Arrow(at, worked, 999)] }
  for at in 0..count {
    here = worked + at
    arrows += match breakdown {
      :endings => [Arrow(worked, here + 1, 1 + at % 4)] + List<Arrow>()
      :shares => [Arrow(here, worked + (at + 1) % count), Arrow(here, here, at % 4)] + List<Arrow>()
    }
  }

  (chain, zeros) = match breakdown {
    :endings => (Chain(worked + count + 1, arrows), 1)
    :shares => (Chain(worked + count, arrows), worked)
  }

  title = "{breakdown} after {tries} tries"
  figures = breakdown.figures(chain, 3, max_bits).map(figure => "{figure}")
  expected =
    List.filled_by(zeros + count, at => "0.00{if at < zeros { 0 } else { 1 + (at - zeros) % 4 }}%")
  check_answer(title, figures == expected)
  for decimals in [1, 3, 30] {
    check_rounding_time("{title}, to {decimals} decimals", chain, decimals, breakdown, max_bits)
  }
}

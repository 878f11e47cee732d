// Times percentages against the exact answer for the same chain, from state 0.
import walks { Chain, Fraction, Percentage, default_max_bits }
import ./timing { check_best_runs }

const most_times_slower = 3

// The two answers that can be given as percentages.
pub type Breakdown = endings | shares

fn Breakdown.exact(self, chain: Chain, max_bits: Size) -> List<Fraction> {
  match self {
    :endings => chain.ending_chances(0, max_bits)
    :shares => chain.long_run_shares(0, max_bits)
  }
}

pub fn Breakdown.figures(self, chain: Chain, decimals: Int, max_bits: Size) -> List<Percentage> {
  match self {
    :endings => chain.ending_percentages(0, decimals, max_bits)
    :shares => chain.long_run_percentages(0, decimals, max_bits)
  }
}

pub fn check_rounding_time(
  title: Str,
  chain: Chain,
  decimals: Int,
  breakdown: Breakdown = :shares,
  max_bits: Size = default_max_bits,
) {
  check_best_runs(
    title,
    most_times_slower,
    () => { _ = breakdown.exact(chain, max_bits) },
    () => { _ = breakdown.figures(chain, decimals, max_bits) },
  )
}

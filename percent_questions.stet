// The ending chances and the long-run shares as percentages, for a report.
part of walks

pub const default_decimals = 1

pub data DecimalsOutOfRange { decimals: Int }

DecimalsOutOfRange is Shown {
  fn text(self) -> Text {
    "a percentage can have 0 to {percentage.max_decimals} decimals, and not {@decimals}"
  }
}

// Returns the `ending_chances` as the closest percentages that add up to exactly 100%. Where two
// choices are equally close, the earlier figure is rounded up. The limit is on the exact chances.
pub fn Chain.ending_percentages(
  self,
  start: Int,
  decimals: Int = default_decimals,
  max_bits: Size = default_max_bits,
) -> List<Percentage> fails DecimalsOutOfRange | NoSuchState | Overflow {
  claim (fails DecimalsOutOfRange) == not 0 <= decimals <= 30
  claim (fails NoSuchState) == (0 <= decimals <= 30 and not @has_state(start))
  claim (fails Overflow)
    == (0 <= decimals <= 30 and @ending_chances(start, max_bits) fails Overflow)
  claim if fails Overflow(overflow) { overflow.max_bits == max_bits and has_outgrown(max_bits) }
  claim if succeeds {
    @ending_chances(start, max_bits) returns exact and are_percentages_of(result, exact, decimals)
  }

  places = checked_decimals(decimals)
  percentages(@ending_chances(start, max_bits), places)
}

// Returns the `long_run_shares` as percentages, in the same way.
pub fn Chain.long_run_percentages(
  self,
  start: Int,
  decimals: Int = default_decimals,
  max_bits: Size = default_max_bits,
) -> List<Percentage> fails DecimalsOutOfRange | NoSuchState | Overflow {
  claim (fails DecimalsOutOfRange) == not 0 <= decimals <= 30
  claim (fails NoSuchState) == (0 <= decimals <= 30 and not @has_state(start))
  claim (fails Overflow)
    == (0 <= decimals <= 30 and @long_run_shares(start, max_bits) fails Overflow)
  claim if fails Overflow(overflow) { overflow.max_bits == max_bits and has_outgrown(max_bits) }
  claim if succeeds {
    @long_run_shares(start, max_bits) returns exact and are_percentages_of(result, exact, decimals)
  }

  places = checked_decimals(decimals)
  percentages(@long_run_shares(start, max_bits), places)
}

fn checked_decimals(decimals: Int) -> Decimals fails DecimalsOutOfRange {
  Decimals.of(decimals) else fail DecimalsOutOfRange { decimals }
}

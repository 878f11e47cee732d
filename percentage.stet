// One figure in percent, with its text and its value. rounding.stet makes lists of them.
part largest_remainders, proofs/largest_remainders, proofs/rounding, rounding

import big { Nat, NatDivision }
import sorted
import ./fraction { Fraction, common_numerator, denominator_of_sum, over_common_denominator }

pub const max_decimals = 30

pub type Decimals = Int where 0 <= it <= max_decimals

// A figure such as 42.9%, which is 429 units of its last place.
pub type Percentage { units: Nat, decimals: Decimals }

pub Percentage is Equal

// It prints as "42.9%" or "0.500%", or as "43%" if it has no decimals.
pub Percentage is Shown {
  fn text(self) -> Text {
    digits = @units.decimal().pad_start(@decimals + 1, '0')
    point = digits.size - @decimals
    if @decimals == 0 { "{digits}%" } else { "{digits[..point]}.{digits[point..]}%" }
  }
}

// Returns 429/1000 for 42.9%.
pub fn Percentage.value(self) -> Fraction {
  claim result.is_ratio(@unit_count(), @scale())

  Fraction.of(@units, units_in_whole(@decimals))
}

fn units_in_whole(decimals: Decimals) -> Nat {
  claim result.value() == scale_of(decimals)

  Nat.from_u64(10).pow(decimals + 2)
}

// The number of units in 100%.
pub spec fn scale_of(decimals: Int) -> Int {
  claim result > 0

  100 * big.power(10, decimals)
}

pub spec fn Percentage.scale(self) -> Int { scale_of(@decimals) }

pub spec fn Percentage.unit_count(self) -> Int { @units.value() }

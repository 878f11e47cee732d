// Rounds fractions that sum to one, to percentages that sum to exactly 100%.

import big { Nat }
import sorted
import ./fraction { Fraction }

pub const max_decimals = 30

pub type Decimals = Int where 0 <= it <= max_decimals

// A figure such as 42.9%, which is 429 units of its last place.
pub type Percentage { units: Nat, decimals: Decimals }

pub Percentage is Equal

// It prints as "42.9%" or "0.500%", or as "43%" if it has no decimals.
pub Percentage is Shown {
  fn text(self) -> Text {
    digits = @units.decimal().pad_start(@decimals + 1, '0')
    point = digits.size - @decimals
    if @decimals == 0 { "{digits}%" } else { "{digits[..point]}.{digits[point..]}%" }
  }
}

// Returns 429/1000 for 42.9%.
pub fn Percentage.value(self) -> Fraction { Fraction.of(@units, units_in_whole(@decimals)) }

fn units_in_whole(decimals: Decimals) -> Nat { Nat.from_u64(10).pow(decimals + 2) }

// Rounding each fraction by itself would show three thirds as 99.9% in all. So each is rounded
// down, and the units that are then missing go to those with the largest remainders.
pub fn percentages(fractions: [Fraction], decimals: Decimals) -> List<Percentage> {
  whole = units_in_whole(decimals)
  cuts = fractions.map(fraction => cut(fraction, whole))
  last = propose_last_raised(cuts, whole)
  one = Nat.from_u64(1)
  figures = List.filled_by(cuts.size, at => {
    is_raised = last is some(edge) and not comes_before(cuts, edge, at)
    Percentage { units: if is_raised { cuts[at].units.add(one) } else { cuts[at].units }, decimals }
  })

  if total(figures, figure => figure.units) != whole { panic("the figures add up to 100%") }
  figures
}

// A fraction as some whole units, and `remainder / denominator` of one more. That isn't reduced,
// which would take as long as finding the fraction did. `leading` is its first 64 binary places.
type Cut { units: Nat, remainder: Nat, denominator: Nat, leading: u64 }

fn cut(fraction: Fraction, whole: Nat) -> Cut {
  denominator = fraction.denominator
  division =
    fraction.numerator.mul(whole).div_rem(denominator) else panic("a denominator isn't zero")
  places = division.remainder.shl(64).div_rem(denominator) else panic("a denominator isn't zero")
  leading = places.quotient.to_u64() else panic("a remainder is less than a unit")
  Cut { units: division.quotient, remainder: division.remainder, denominator, leading }
}

// The larger remainder is raised first, or the earlier of two that are equal.
fn comes_before(cuts: [Cut], one: Int, other: Int) -> Bool {
  order = cuts[one].compare_remainder(cuts[other])
  order > 0 or (order == 0 and one < other)
}

// The first two cases save multiplying long numbers.
fn Cut.compare_remainder(self, other: Cut) -> Int {
  if @leading != other.leading {
    return if @leading < other.leading { -1 } else { 1 }
  }

  if @denominator == other.denominator { return @remainder.compare(other.remainder) }
  @remainder.mul(other.denominator).compare(other.remainder.mul(@denominator))
}

// Returns the position of the last figure to be raised, or none if no unit is missing. Nothing is
// proved about it, so the sum has to be checked.
fn propose_last_raised(cuts: [Cut], whole: Nat) -> Int? {
  missing = whole.checked_sub(total(cuts, each => each.units))?.to_u64()
    else panic("each figure is short by less than a unit")
  if missing == 0 { return none }

  // The remainders add up to the missing units, so one that's under 1/size is never raised. Tiny
  // ones are left out, since their leading places can't tell them apart.
  var places = List.filled_by(cuts.size, at => at).filter(at => cuts[at].leading > 0)
  rank = Int(missing) - 1
  sorted.select_nth(edit places, rank, (one, other) => comes_before(cuts, one, other))
  places[rank]
}

fn total<T>(items: [T], units_of: fn(T) -> Nat) -> Nat {
  var sum = Nat.zero()
  for item in items { sum = sum.add(units_of(item)) }
  sum
}

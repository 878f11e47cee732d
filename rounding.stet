// Rounds fractions that sum to one, to percentages that sum to exactly 100%.
part of percentage

// Rounding each fraction by itself would show three thirds as 99.9% in all. So each is rounded
// down, and the units that are then missing go to those with the largest remainders.
pub fn percentages(fractions: [Fraction], decimals: Decimals) -> List<Percentage> {
  claim are_percentages_of(result, fractions, decimals)

  whole = units_in_whole(decimals)
  cuts = fractions.map(fraction => cut(fraction, whole))
  missing = whole.checked_sub(total(cuts, each => each.units))?.to_u64()
    else panic("each figure is short by less than a unit")
  is_raised = largest_remainders(cuts, Int(missing))
  one = Nat.from_u64(1)
  figures = List.filled_by(cuts.size, at => {
    Percentage {
      units: if is_raised[at] { cuts[at].units.add(one) } else { cuts[at].units },
      decimals,
    }
  })

  if total(figures, figure => figure.units) != whole { panic("the figures add up to 100%") }
  proof raised_cuts_are_percentages(figures, fractions, decimals, cuts, is_raised)
  figures
}

// A fraction as some whole units, and `remainder / denominator` of one more. That isn't reduced,
// which would take as long as finding the fraction did. `leading` is its first 64 binary places.
type Cut { units: Nat, remainder: Nat, denominator: Nat, leading: u64 }
  claim @remainder.value() < @denominator.value()
  claim 0 <= @remainder.value() * (1 << 64) - @leading * @denominator.value() < @denominator.value()

fn cut(fraction: Fraction, whole: Nat) -> Cut {
  claim result.is_cut_of(fraction, whole.value())

  denominator = fraction.denominator
  division = divided(fraction.numerator.mul(whole), denominator)
  places = divided(division.remainder.shl(64), denominator)
  leading = places.quotient.to_u64() else panic("a remainder is less than a unit")
  Cut { units: division.quotient, remainder: division.remainder, denominator, leading }
}

fn divided(number: Nat, denominator: Nat) -> NatDivision {
  number.div_rem(denominator) else panic("a denominator isn't zero")
}

fn total<T>(items: [T], units_of: fn(T) -> Nat) -> Nat {
  claim result.value() == items.sum(item => units_of(item).value())

  var sum = Nat.zero()
  for item in items { sum = sum.add(units_of(item)) }
  sum
}

// The figure is above the exact answer by this many units, over that answer's denominator.
pub spec fn Percentage.error(self, exact: Fraction) -> Int {
  @unit_count() * exact.denominator.value() - exact.numerator.value() * @scale()
}

// The figures add up to 100%, and each is less than a unit from its answer. No figure has a unit
// that would do more good in another, or as much good in an earlier one.
pub spec fn are_percentages_of(figures: [Percentage], exact: [Fraction], decimals: Int) -> Bool {
  figures.size == exact.size
    and figures.sum(figure => figure.unit_count()) == scale_of(decimals)
    and every at, figure in figures {
      figure.decimals == decimals and figure.error(exact[at]).abs() < exact[at].denominator.value()
    }
    and every from in 0..figures.size {
      every to in 0..figures.size {
        keeps_unit(figures[from], exact[from], figures[to], exact[to], from < to)
      }
    }
}

// Moving a unit from one figure to the other brings them closer just if the first one's error is
// more than a unit above the other's.
pub spec fn keeps_unit(
  figure: Percentage,
  exact: Fraction,
  other: Percentage,
  other_exact: Fraction,
  is_earlier: Bool,
) -> Bool {
  (bottom, other_bottom) = (exact.denominator.value(), other_exact.denominator.value())
  gap = figure.error(exact) * other_bottom - other.error(other_exact) * bottom
  gap < bottom * other_bottom or (gap == bottom * other_bottom and is_earlier)
}

// How far some figures are from the exact answers in all, in units over one denominator.
pub spec fn distance(units: [Int], exact: [Fraction], decimals: Int) -> Int {
  range_list(0, units.size).sum(at => common_error(units[at], exact, at, decimals).abs())
}

pub spec fn common_error(units: Int, exact: [Fraction], at: Int, decimals: Int) -> Int {
  units * denominator_of_sum(exact) - common_numerator(exact, at) * scale_of(decimals)
}

pub spec fn unit_counts(figures: [Percentage]) -> [Int] {
  figures.map(figure => figure.unit_count())
}

// Whatever other figures add up to 100%, they're no closer.
pub proof fn no_figures_are_closer(
  figures: [Percentage],
  exact: [Fraction],
  decimals: Int,
  others: [Int],
) {
  require are_percentages_of(figures, exact, decimals)
  require others.size == exact.size, others.sum() == scale_of(decimals)
  claim distance(unit_counts(figures), exact, decimals) <= distance(others, exact, decimals)

  units = unit_counts(figures)
  most = highest_error(units, exact, decimals, units.size)
  top = max(common_error(units[most], exact, most, decimals), 0)
  errors_are_near(figures, exact, decimals, most, most)
  prove every at in 0..units.size {
    top - denominator_of_sum(exact) <= common_error(units[at], exact, at, decimals) <= top
  } by {
    errors_are_near(figures, exact, decimals, most, at)
    errors_are_near(figures, exact, decimals, at, most)
  }

  moves_cost_enough(units, others, exact, decimals, top, units.size)
}

// Only one list of figures follows the rule, even where there are ties.
pub proof fn only_percentages(a: [Percentage], b: [Percentage], exact: [Fraction], decimals: Int) {
  require are_percentages_of(a, exact, decimals), are_percentages_of(b, exact, decimals)
  claim a == b

  // Neither list has a larger figure than the other, so they're the same.
  none_is_larger(a, b, exact, decimals)
  none_is_larger(b, a, exact, decimals)  // The same holds the other way around.
  prove every at in 0..a.size { a[at] == b[at] } by { a[at].units.equals_by_value(b[at].units) }
}

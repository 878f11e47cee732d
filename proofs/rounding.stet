// Lemmas about rounding to percentages.
part of percentage

spec fn Cut.is_cut_of(self, fraction: Fraction, scale: Int) -> Bool {
  @denominator.value() == fraction.denominator.value()
    and @units.value() * @denominator.value() + @remainder.value()
      == fraction.numerator.value() * scale
}

// This is positive if this cut has the larger remainder, and 0 if they're equal.
spec fn Cut.lead_over(self, other: Cut) -> Int {
  @remainder.value() * other.denominator.value() - other.remainder.value() * @denominator.value()
}

// The figure is its cut's whole units, or one more.
spec fn Percentage.is_from(self, cut: Cut, exact: Fraction, is_raised: Bool) -> Bool {
  cut.is_cut_of(exact, @scale()) and @unit_count() == cut.units.value() + Int(is_raised)
}

proof fn larger_remainder_keeps_unit(
  a: Percentage,
  a_cut: Cut,
  a_exact: Fraction,
  is_a_raised: Bool,
  b: Percentage,
  b_cut: Cut,
  b_exact: Fraction,
  is_b_raised: Bool,
  is_earlier: Bool,
) {
  require a.is_from(a_cut, a_exact, is_a_raised), b.is_from(b_cut, b_exact, is_b_raised)
  require if is_a_raised and not is_b_raised {
    a_cut.lead_over(b_cut) > 0 or (a_cut.lead_over(b_cut) == 0 and is_earlier)
  }

  claim keeps_unit(a, a_exact, b, b_exact, is_earlier)

  (bottom, other_bottom) = (a_cut.denominator.value(), b_cut.denominator.value())
  scaling_keeps_order(b_cut.remainder.value(), other_bottom, bottom)
  prove a.error(a_exact) * other_bottom - b.error(b_exact) * bottom
    == (Int(is_a_raised) - Int(is_b_raised)) * (bottom * other_bottom) - a_cut.lead_over(b_cut)
}

proof fn raised_cuts_are_percentages(
  figures: [Percentage],
  exact: [Fraction],
  decimals: Int,
  cuts: [Cut],
  is_raised: [Bool],
) {
  require figures.size == exact.size, cuts.size == exact.size, are_largest(is_raised, cuts)
  require figures.sum(figure => figure.unit_count()) == scale_of(decimals)
  require every at, figure in figures {
    figure.decimals == decimals and figure.is_from(cuts[at], exact[at], is_raised[at])
  }

  claim are_percentages_of(figures, exact, decimals)

  prove every from in 0..figures.size {
    every to in 0..figures.size {
      keeps_unit(figures[from], exact[from], figures[to], exact[to], from < to)
    }
  } by {
    larger_remainder_keeps_unit(
      figures[from],
      cuts[from],
      exact[from],
      is_raised[from],
      figures[to],
      cuts[to],
      exact[to],
      is_raised[to],
      from < to,
    )
  }
}

proof fn error_over_one_denominator(figure: Percentage, exact: [Fraction], at: Int) {
  require 0 <= at < exact.size
  claim common_error(figure.unit_count(), exact, at, figure.decimals)
      * exact[at].denominator.value()
    == figure.error(exact[at]) * denominator_of_sum(exact)

  over_common_denominator(exact, at)
}

proof fn gap_rescales(x: Int, x_bottom: Int, y: Int, y_bottom: Int, a: Int, b: Int, bottom: Int) {
  require x_bottom > 0,
    y_bottom > 0,
    bottom > 0,
    a * x_bottom == x * bottom,
    b * y_bottom == y * bottom
  require x.abs() < x_bottom, x * y_bottom - y * x_bottom <= x_bottom * y_bottom
  claim a.abs() < bottom and a - b <= bottom

  prove (a - b) * (x_bottom * y_bottom) == (x * y_bottom - y * x_bottom) * bottom
}

proof fn errors_are_near(
  figures: [Percentage],
  exact: [Fraction],
  decimals: Int,
  one: Int,
  other: Int,
) {
  spec error = common_error(figures[one].unit_count(), exact, one, decimals)
  spec other_error = common_error(figures[other].unit_count(), exact, other, decimals)

  require 0 <= one < figures.size, 0 <= other < figures.size
  require are_percentages_of(figures, exact, decimals)

  claim error.abs() < denominator_of_sum(exact) and error - other_error <= denominator_of_sum(exact)

  error_over_one_denominator(figures[one], exact, one)
  error_over_one_denominator(figures[other], exact, other)
  gap_rescales(
    figures[one].error(exact[one]),
    exact[one].denominator.value(),
    figures[other].error(exact[other]),
    exact[other].denominator.value(),
    error,
    other_error,
    denominator_of_sum(exact),
  )
}

// The position of the highest error among the first few.
spec fn highest_error(units: [Int], exact: [Fraction], decimals: Int, count: Int) -> Int {
  claim if 0 < count <= units.size {
    0 <= result < count and every at in 0..count {
      common_error(units[at], exact, at, decimals)
        <= common_error(units[result], exact, result, decimals)
    }
  }

  decreases count

  if count <= 1 or count > units.size { return 0 }
  (best, last) = (highest_error(units, exact, decimals, count - 1), count - 1)
  if common_error(units[last], exact, last, decimals)
      > common_error(units[best], exact, best, decimals) {
    last
  } else {
    best
  }
}

// If an error is within a unit below `top`, then each unit that's added costs at least
// `2 * top - unit`, and each that's taken away saves at most that.
proof fn move_costs_enough(error: Int, moved: Int, unit: Int, top: Int) {
  require 0 <= top <= unit, top - unit <= error <= top
  claim (error + moved * unit).abs() - error.abs() >= moved * (2 * top - unit)
}

proof fn moves_cost_enough(
  units: [Int],
  others: [Int],
  exact: [Fraction],
  decimals: Int,
  top: Int,
  count: Int,
) {
  spec unit = denominator_of_sum(exact)

  require 0 <= count <= units.size, others.size == units.size, 0 <= top <= unit
  require every at in 0..units.size {
    top - unit <= common_error(units[at], exact, at, decimals) <= top
  }

  claim range_list(0, count).sum(at => common_error(others[at], exact, at, decimals).abs())
      - range_list(0, count).sum(at => common_error(units[at], exact, at, decimals).abs())
    >= (others[..count].sum() - units[..count].sum()) * (2 * top - unit)

  decreases count

  if count > 0 {
    last = count - 1
    moves_cost_enough(units, others, exact, decimals, top, last)
    move_costs_enough(
      common_error(units[last], exact, last, decimals),
      others[last] - units[last],
      unit,
      top,
    )
  }
}

proof fn no_unit_moves(
  a: Percentage,
  b: Percentage,
  exact: Fraction,
  other_a: Percentage,
  other_b: Percentage,
  other_exact: Fraction,
  is_earlier: Bool,
) {
  require a.decimals == b.decimals, other_a.decimals == other_b.decimals
  require keeps_unit(a, exact, other_a, other_exact, is_earlier)
  require keeps_unit(other_b, other_exact, b, exact, not is_earlier)
  claim a.unit_count() <= b.unit_count() or other_a.unit_count() >= other_b.unit_count()

  both = exact.denominator.value() * other_exact.denominator.value()
  scaling_keeps_order(b.unit_count(), a.unit_count(), both)
  scaling_keeps_order(other_a.unit_count(), other_b.unit_count(), both)
}

proof fn none_is_larger(a: [Percentage], b: [Percentage], exact: [Fraction], decimals: Int) {
  require are_percentages_of(a, exact, decimals), are_percentages_of(b, exact, decimals)
  claim every at in 0..a.size { a[at].unit_count() <= b[at].unit_count() }

  prove every at in 0..a.size { a[at].unit_count() <= b[at].unit_count() } by {
    if a[at].unit_count() > b[at].unit_count() {
      prove every to in 0..a.size { a[to].unit_count() >= b[to].unit_count() } by {
        if to != at {
          no_unit_moves(a[at], b[at], exact[at], a[to], b[to], exact[to], at < to)
        }
      }
    }
  }
}

// Lemmas about rounding to percentages.
part of percentage

spec fn Cut.is_cut_of(self, fraction: Fraction, scale: Int) -> Bool {
  @denominator.value() == fraction.denominator.value()
    and @units.value() * @denominator.value() + @remainder.value()
      == fraction.numerator.value() * scale
}

// This is positive if this cut has the larger remainder, and 0 if they're equal.
spec fn Cut.lead_over(self, other: Cut) -> Int {
  @remainder.value() * other.denominator.value() - other.remainder.value() * @denominator.value()
}

spec fn is_before(cuts: [Cut], one: Int, other: Int) -> Bool {
  0 <= one < cuts.size
    and 0 <= other < cuts.size
    and (cuts[one].lead_over(cuts[other]) > 0
      or (cuts[one].lead_over(cuts[other]) == 0 and one < other))
}

spec fn is_raised(cuts: [Cut], last: Int?, at: Int) -> Bool {
  0 <= at < cuts.size
    and cuts[at].remainder.value() > 0
    and last is some(edge)
    and 0 <= edge < cuts.size
    and not is_before(cuts, edge, at)
}

proof fn leading_places_keep_order(a: Cut, b: Cut) {
  claim if a.leading > b.leading { a.lead_over(b) > 0 }

  (bottom, other_bottom) = (a.denominator.value(), b.denominator.value())
  scaling_keeps_order(a.leading * bottom, a.remainder.value() * (1 << 64), other_bottom)
  scaling_keeps_order(b.remainder.value() * (1 << 64), (b.leading + 1) * other_bottom, bottom)
  scaling_keeps_order(b.leading, a.leading, bottom * other_bottom)
}

proof fn leads_add_up(a: Cut, b: Cut, c: Cut) {
  claim if a.lead_over(b) >= 0 and b.lead_over(c) >= 0 {
    a.lead_over(c) >= 0 and (a.lead_over(c) > 0) == (a.lead_over(b) > 0 or b.lead_over(c) > 0)
  }

  prove a.lead_over(c) * b.denominator.value()
    == a.lead_over(b) * c.denominator.value() + b.lead_over(c) * a.denominator.value()
}

// The figure is its cut's whole units, or one more.
spec fn Percentage.is_from(self, cut: Cut, exact: Fraction, is_raised: Bool) -> Bool {
  cut.is_cut_of(exact, @scale()) and @unit_count() == cut.units.value() + Int(is_raised)
}

proof fn larger_remainder_keeps_unit(
  a: Percentage,
  a_cut: Cut,
  a_exact: Fraction,
  is_a_raised: Bool,
  b: Percentage,
  b_cut: Cut,
  b_exact: Fraction,
  is_b_raised: Bool,
  is_earlier: Bool,
) {
  require a.is_from(a_cut, a_exact, is_a_raised), b.is_from(b_cut, b_exact, is_b_raised)
  require if is_a_raised and not is_b_raised {
    a_cut.lead_over(b_cut) > 0 or (a_cut.lead_over(b_cut) == 0 and is_earlier)
  }

  claim keeps_unit(a, a_exact, b, b_exact, is_earlier)

  prove a.error(a_exact)
    == (if is_a_raised { a_cut.denominator.value() } else { 0 }) - a_cut.remainder.value()
  prove b.error(b_exact)
    == (if is_b_raised { b_cut.denominator.value() } else { 0 }) - b_cut.remainder.value()

  (bottom, other_bottom) = (a_cut.denominator.value(), b_cut.denominator.value())
  scaling_keeps_order(a_cut.remainder.value(), bottom, other_bottom)
  scaling_keeps_order(b_cut.remainder.value(), other_bottom, bottom)
  prove a.error(a_exact) * other_bottom - b.error(b_exact) * bottom
    == (Int(is_a_raised) - Int(is_b_raised)) * (bottom * other_bottom) - a_cut.lead_over(b_cut)
}

proof fn raised_cuts_are_percentages(
  figures: [Percentage],
  exact: [Fraction],
  decimals: Int,
  cuts: [Cut],
  last: Int?,
) {
  require figures.size == exact.size, cuts.size == exact.size
  require figures.sum(figure => figure.unit_count()) == scale_of(decimals)
  require every at, figure in figures {
    figure.decimals == decimals and figure.is_from(cuts[at], exact[at], is_raised(cuts, last, at))
  }

  claim are_percentages_of(figures, exact, decimals)

  prove every at, figure in figures {
    figure.error(exact[at]).abs() < exact[at].denominator.value()
  }

  prove every from in 0..figures.size {
    every to in 0..figures.size {
      keeps_unit(figures[from], exact[from], figures[to], exact[to], from < to)
    }
  } by {
    if last is some(edge) and 0 <= edge < cuts.size {
      leads_add_up(cuts[from], cuts[edge], cuts[to])
    }

    larger_remainder_keeps_unit(
      figures[from],
      cuts[from],
      exact[from],
      is_raised(cuts, last, from),
      figures[to],
      cuts[to],
      exact[to],
      is_raised(cuts, last, to),
      from < to,
    )
  }
}

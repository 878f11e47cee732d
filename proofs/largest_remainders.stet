// The terms of largest_remainders.stet's claims, and lemmas about the order of remainders.
part of percentage

// Each cut that's flagged has a remainder, and comes before each that isn't.
spec fn are_largest(flags: [Bool], cuts: [Cut]) -> Bool {
  flags.size == cuts.size and every one in 0..cuts.size {
    if flags[one] {
      cuts[one].remainder.value() > 0
        and every other in 0..cuts.size { flags[other] or is_before(cuts, one, other) }
    }
  }
}

spec fn is_before(cuts: [Cut], one: Int, other: Int) -> Bool {
  0 <= one < cuts.size
    and 0 <= other < cuts.size
    and (cuts[one].lead_over(cuts[other]) > 0
      or (cuts[one].lead_over(cuts[other]) == 0 and one < other))
}

spec fn are_standings(standings: [Sign], cuts: [Cut]) -> Bool {
  standings.size == cuts.size and every one in 0..cuts.size {
    every other in 0..cuts.size {
      if standings[one] > standings[other] { cuts[one].lead_over(cuts[other]) > 0 }
    }
  }
}

spec fn are_ties_equal(standings: [Sign], cuts: [Cut]) -> Bool {
  standings.size == cuts.size and every one in 0..cuts.size {
    every other in 0..cuts.size {
      if standings[one] == 0 and standings[other] == 0 { cuts[one].lead_over(cuts[other]) == 0 }
    }
  }
}

spec fn are_copies(originals: [Int], cuts: [Cut]) -> Bool {
  originals.size == cuts.size and every at, original in originals {
    0 <= original < cuts.size
      and cuts[original].remainder.value() == cuts[at].remainder.value()
      and cuts[original].denominator.value() == cuts[at].denominator.value()
  }
}

spec fn Ranking.is_right_for(self, cuts: [Cut]) -> Bool {
  are_standings(@standings, cuts) and are_copies(@originals, cuts)
}

// The list has the original of each tied cut.
spec fn Ranking.are_tied_among(self, listed: [Int]) -> Bool {
  every at, standing in @standings {
    if standing == 0 { at < @originals.size and listed.has(@originals[at]) }
  }
}

// The remainder is this far above the anchor, over both of their denominators.
spec fn Cut.offset_from(self, anchor: Anchor) -> Int {
  @remainder.value() * anchor.bottom.value() - @denominator.value() * anchor.top.value()
}

spec fn Estimate.is_for(self, cut: Cut, anchor: Anchor, digit_count: Int) -> Bool {
  offset = cut.offset_from(anchor)
  @sign == offset.sign()
    and (offset == 0
      or are_digits_of(@digits.value(), @shift, offset.abs(), cut.denominator.value(), digit_count))
}

spec fn are_estimates(
  estimates: Map<Int, Estimate>,
  cuts: [Cut],
  anchor: Anchor,
  count: Int,
) -> Bool {
  every at, each in estimates { 0 <= at < cuts.size and each.is_for(cuts[at], anchor, count) }
}

spec fn are_digits_of(digits: Int, shift: Int, top: Int, bottom: Int, count: Int) -> Bool {
  big.power(2, count - 1) <= digits < big.power(2, count)
    and digits * bottom <= top * big.power(2, shift) < (digits + 1) * bottom
}

spec fn Estimate.order(self, other: Estimate) -> Int {
  Int(@is_above(other)) - Int(other.is_above(self))
}

spec fn Estimate.is_above(self, other: Estimate) -> Bool {
  if @sign != other.sign {
    @sign > other.sign
  } else if @sign > 0 {
    @is_further_than(other)
  } else {
    @sign < 0 and other.is_further_than(self)
  }
}

spec fn Estimate.is_further_than(self, other: Estimate) -> Bool {
  @shift < other.shift or (@shift == other.shift and @digits.value() > other.digits.value())
}

proof fn leading_places_keep_order(a: Cut, b: Cut) {
  claim if a.leading > b.leading { a.lead_over(b) > 0 }

  (bottom, other_bottom) = (a.denominator.value(), b.denominator.value())
  scaling_keeps_order(a.leading * bottom, a.remainder.value() * (1 << 64), other_bottom)
  scaling_keeps_order(b.remainder.value() * (1 << 64), (b.leading + 1) * other_bottom, bottom)
}

proof fn leads_add_up(a: Cut, b: Cut, c: Cut) {
  claim if a.lead_over(b) >= 0 and b.lead_over(c) >= 0 {
    a.lead_over(c) >= 0 and (a.lead_over(c) > 0) == (a.lead_over(b) > 0 or b.lead_over(c) > 0)
  }

  prove a.lead_over(c) * b.denominator.value()
    == a.lead_over(b) * c.denominator.value() + b.lead_over(c) * a.denominator.value()
}

proof fn drop_digits(top: Int, bottom: Int, shift: Int, digits: Int, extra: Int, count: Int) {
  require top > 0, bottom > 0, count > 0, 0 <= extra <= shift
  require digits == top * big.power(2, shift) / bottom, big.bit_size(digits) == count + extra
  claim are_digits_of(digits / big.power(2, extra), shift - extra, top, bottom, count)

  big.bit_size_lower_bound(digits)
  big.bit_size_upper_bound(digits)
  big.exponents_add(2, count - 1, extra)
  big.exponents_add(2, shift - extra, extra)
}

// A smaller shift means a larger number, whatever the digits.
proof fn further_is_larger(
  a: Estimate,
  a_top: Int,
  a_bottom: Int,
  b: Estimate,
  b_top: Int,
  b_bottom: Int,
  count: Int,
) {
  require count > 0, a_top > 0, a_bottom > 0, b_top > 0, b_bottom > 0, a.is_further_than(b)
  require are_digits_of(a.digits.value(), a.shift, a_top, a_bottom, count)
  require are_digits_of(b.digits.value(), b.shift, b_top, b_bottom, count)
  claim a_top * b_bottom > b_top * a_bottom

  if a.shift < b.shift {
    big.power_of_two_is_monotonic(a.shift + 1, b.shift)
    scaling_keeps_order(2 * big.power(2, a.shift), big.power(2, b.shift), a_top)
  }
}

proof fn estimates_keep_order(
  a: Estimate,
  a_cut: Cut,
  b: Estimate,
  b_cut: Cut,
  anchor: Anchor,
  count: Int,
) {
  require count > 0, a.is_for(a_cut, anchor, count), b.is_for(b_cut, anchor, count)
  claim if a.is_above(b) { a_cut.lead_over(b_cut) > 0 }

  (a_top, a_bottom) = (a_cut.offset_from(anchor), a_cut.denominator.value())
  (b_top, b_bottom) = (b_cut.offset_from(anchor), b_cut.denominator.value())
  if a.is_above(b) {
    if b.sign > 0 {
      further_is_larger(a, a_top, a_bottom, b, b_top, b_bottom, count)
    }

    if a.sign < 0 {
      further_is_larger(b, -b_top, b_bottom, a, -a_top, a_bottom, count)
    }

    prove a_top * b_bottom - b_top * a_bottom == a_cut.lead_over(b_cut) * anchor.bottom.value()
  }
}

proof fn ties_are_equal(standings: [Sign], cuts: [Cut], originals: [Int], sample: Cut) {
  require standings.size == cuts.size, are_copies(originals, cuts)
  require every at, standing in standings {
    if standing == 0 { cuts[originals[at]].lead_over(sample) == 0 }
  }

  claim are_ties_equal(standings, cuts)

  prove every one in 0..cuts.size {
    every other in 0..cuts.size {
      if standings[one] == 0 and standings[other] == 0 { cuts[one].lead_over(cuts[other]) == 0 }
    }
  } by {
    leads_add_up(cuts[originals[one]], sample, cuts[originals[other]])
  }
}

proof fn estimates_break_ties(
  narrowed: [Sign],
  standings: [Sign],
  cuts: [Cut],
  originals: [Int],
  estimates: Map<Int, Estimate>,
  edge: Estimate,
  anchor: Anchor,
  count: Int,
) {
  require narrowed.size == cuts.size,
    are_standings(standings, cuts),
    are_copies(originals, cuts),
    count > 0
  require are_estimates(estimates, cuts, anchor, count)
  require every at, standing in standings {
    if standing == 0 {
      estimates.has(originals[at]) and narrowed[at] == estimates[originals[at]].order(edge)
    } else {
      narrowed[at] == standing
    }
  }

  claim are_standings(narrowed, cuts)

  prove every one in 0..cuts.size {
    every other in 0..cuts.size {
      if narrowed[one] > narrowed[other] { cuts[one].lead_over(cuts[other]) > 0 }
    }
  } by {
    if standings[one] == 0 and standings[other] == 0 {
      (a, b) = (originals[one], originals[other])
      estimates_keep_order(estimates[a], cuts[a], estimates[b], cuts[b], anchor, count)
    }
  }
}

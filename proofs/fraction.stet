// Lemmas about fractions.
part of fraction

proof fn canceled_sum(x: Fraction, y: Fraction, left: Int, right: Int, sum: Fraction) {
  spec common = gcd(x.denominator.value(), y.denominator.value())
  spec top = x.numerator.value() * right + y.numerator.value() * left
  spec bottom = sum.denominator.value() * (left * right)

  require left * common == x.denominator.value(), right * common == y.denominator.value()
  require left > 0, right > 0, sum.is_reduced_from(top, common)

  claim gcd(sum.numerator.value(), bottom) == 1
  claim sum.numerator.value() * (x.denominator.value() * y.denominator.value())
    == (x.numerator.value() * y.denominator.value() + y.numerator.value() * x.denominator.value())
      * bottom

  gcd_scales(left, right, common)
  coprime_factors(x.numerator.value(), 1, left, common)
  coprime_factors(y.numerator.value(), 1, right, common)
  coprime_sum(x.numerator.value(), right, y.numerator.value(), left)
  coprime_sum(y.numerator.value(), left, x.numerator.value(), right)
  coprime_products(top, 1, left, right)
  coprime_factors(sum.numerator.value(), gcd(top, common), left * right, 1)
  coprime_products(sum.numerator.value(), 1, sum.denominator.value(), left * right)
}

proof fn canceled_product(x: Fraction, y: Fraction, left: Fraction, right: Fraction) {
  spec top = left.numerator.value() * right.numerator.value()
  spec bottom = left.denominator.value() * right.denominator.value()

  require left.is_reduced_from(x.numerator.value(), y.denominator.value())
  require right.is_reduced_from(y.numerator.value(), x.denominator.value())

  claim gcd(top, bottom) == 1
  claim top * (x.denominator.value() * y.denominator.value())
    == x.numerator.value() * y.numerator.value() * bottom

  (a, b) = (left.numerator.value(), left.denominator.value())
  (c, d) = (right.numerator.value(), right.denominator.value())
  from_left = gcd(x.numerator.value(), y.denominator.value())
  from_right = gcd(y.numerator.value(), x.denominator.value())
  coprime_factors(a, from_left, d, from_right)
  coprime_factors(c, from_right, b, from_left)
  coprime_products(a, c, b, d)
}

proof fn ratios_multiply(
  product: Fraction,
  whole: Fraction,
  share: Fraction,
  part: Int,
  total: Int,
) {
  require share.is_ratio(part, total)
  require product.is_ratio(
    whole.numerator.value() * share.numerator.value(),
    whole.denominator.value() * share.denominator.value(),
  )
  claim product.is_ratio(whole.numerator.value() * part, whole.denominator.value() * total)
}

pub proof fn ratio_times_whole(
  product: Fraction,
  x: Fraction,
  factor: Fraction,
  top: Int,
  bottom: Int,
  times: Int,
) {
  require x.is_ratio(top, bottom), factor.is_ratio(times, 1)
  require product.is_ratio(
    x.numerator.value() * factor.numerator.value(),
    x.denominator.value() * factor.denominator.value(),
  )
  claim product.is_ratio(top * times, bottom)
}

pub proof fn ratios_add(sum: Fraction, x: Fraction, y: Fraction, a: Int, b: Int, bottom: Int) {
  require x.is_ratio(a, bottom), y.is_ratio(b, bottom)
  require sum.is_ratio(
    x.numerator.value() * y.denominator.value() + y.numerator.value() * x.denominator.value(),
    x.denominator.value() * y.denominator.value(),
  )
  claim sum.is_ratio(a + b, bottom)
}

pub proof fn ratio_has_sign(x: Fraction, top: Int, bottom: Int) {
  require x.is_ratio(top, bottom), bottom > 0
  claim top >= 0 and (top > 0) == (x.numerator.value() > 0)
}

pub proof fn tops_are_in_proportion(x: Fraction, a: Int, b: Int, c: Int, d: Int) {
  require x.is_ratio(a, b), x.is_ratio(c, d)
  claim d * a == b * c and (b <= 0 or b != d or a == c)
}

proof fn ratio_rescales(x: Fraction, a: Int, b: Int, c: Int, d: Int) {
  require x.is_ratio(a, b), b > 0, d * a == b * c
  claim x.is_ratio(c, d)
}

pub proof fn ratio_scales(x: Fraction, top: Int, bottom: Int, times: Int) {
  require x.is_ratio(top, bottom)
  claim x.is_ratio(top * times, bottom * times)
}

pub proof fn ratios_divide(ratio: Fraction, x: Fraction, y: Fraction, a: Int, b: Int, bottom: Int) {
  require ratio.is_quotient_of(x, y), y.numerator.value() > 0
  require x.is_ratio(a, bottom), y.is_ratio(b, bottom), bottom > 0
  claim ratio.is_ratio(a, b)

  (top, under) =
    (x.numerator.value() * y.denominator.value(), x.denominator.value() * y.numerator.value())
  ratio_rescales(ratio, top, under, a, b)
}

// A denominator that the part and the total share cancels.
pub proof fn part_over_one_denominator(
  share: Fraction,
  whole: Fraction,
  part: Fraction,
  total: Fraction,
  a: Int,
  b: Int,
  bottom: Int,
) {
  require part.is_ratio(a, bottom), total.is_ratio(b, bottom), bottom > 0
  require share.is_part_of(
    whole,
    part.numerator.value() * total.denominator.value(),
    part.denominator.value() * total.numerator.value(),
  )
  claim share.is_part_of(whole, a, b)

  (top, under) = (
    part.numerator.value() * total.denominator.value(),
    part.denominator.value() * total.numerator.value(),
  )
  ratio_rescales(
    share,
    whole.numerator.value() * top,
    whole.denominator.value() * under,
    whole.numerator.value() * a,
    whole.denominator.value() * b,
  )
}

pub proof fn shares_add_up(shares: [Fraction], parts: [Int], total: Int) {
  require shares.size == parts.size, total > 0
  require every at, share in shares { share.is_ratio(parts[at], total) }
  claim sums_to_one(shares) == (parts.sum() == total)

  sum_over_one_total(shares, parts, total)
}

proof fn sum_over_one_total(shares: [Fraction], parts: [Int], total: Int) {
  require shares.size == parts.size
  require every at, share in shares { share.is_ratio(parts[at], total) }
  claim numerator_of_sum(shares) * total == parts.sum() * denominator_of_sum(shares)

  if shares.size > 0 {
    sum_over_one_total(shares[..shares.size - 1], parts[..parts.size - 1], total)
  }
}

// The numerator of a fraction, when it's written over the product of all their denominators.
pub spec fn common_numerator(fractions: [Fraction], at: Int) -> Int {
  each = fractions.get(at) else return 0
  each.numerator.value() * (denominator_of_sum(fractions) / each.denominator.value())
}

pub spec fn common_numerators(fractions: [Fraction]) -> [Int] {
  range_list(0, fractions.size).map(at => common_numerator(fractions, at))
}

pub proof fn over_common_denominator(fractions: [Fraction], at: Int) {
  require 0 <= at < fractions.size
  claim fractions[at].is_ratio(common_numerator(fractions, at), denominator_of_sum(fractions))

  denominator_divides(fractions, at)
}

pub proof fn all_over_common_denominator(fractions: [Fraction]) {
  claim are_ratios(fractions, common_numerators(fractions), denominator_of_sum(fractions))

  prove every at, each in fractions {
    each.is_ratio(common_numerators(fractions)[at], denominator_of_sum(fractions))
      and common_numerators(fractions)[at] >= 0
  } by {
    over_common_denominator(fractions, at)
    ratio_has_sign(each, common_numerator(fractions, at), denominator_of_sum(fractions))
  }
}

proof fn denominator_divides(fractions: [Fraction], at: Int) {
  require 0 <= at < fractions.size
  claim divides(fractions[at].denominator.value(), denominator_of_sum(fractions))

  (rest, last) =
    (fractions[..fractions.size - 1], fractions[fractions.size - 1].denominator.value())
  if at < rest.size { denominator_divides(rest, at) }
}

// If some states divide a whole among them, their shares add up to it.
pub proof fn parts_make_whole(
  whole: Fraction,
  shares: [Fraction],
  states: [Int],
  part: fn(Int) -> Int,
) {
  require states.size > 0,
    every state in states {
      0 <= state < shares.size and shares[state].is_part_of(whole, part(state), states.sum(part))
    }

  claim whole.is_ratio(
    states.sum(state => common_numerator(shares, state)),
    denominator_of_sum(shares),
  )

  total = states.sum(part)
  above = whole.numerator.value() * denominator_of_sum(shares)
  below = whole.denominator.value() * total
  prove every state in states {
    below * common_numerator(shares, state) == above * part(state)
  } by {
    over_common_denominator(shares, state)
  }

  sum_scaled(states, above, part, state => above * part(state))
  sum_scaled(states, below, state => common_numerator(shares, state), state => above * part(state))
}

pub proof fn equal_ratios(x: Fraction, y: Fraction, a: Int, b: Int, c: Int, d: Int) {
  require x.is_ratio(a, b), y.is_ratio(c, d), b > 0, d > 0, d * a == b * c
  claim x == y

  prove x.is_ratio(y.numerator.value(), y.denominator.value())

  equal_values_are_equal(x, y)
}

pub proof fn zeros_are_equal(x: Fraction, y: Fraction) {
  claim if x.numerator.value() == 0 and y.numerator.value() == 0 { x == y }

  equal_values_are_equal(x, y)
}

// If the others are all zero, this one is the whole.
pub proof fn alone_is_one(fractions: [Fraction], at: Int) {
  require sums_to_one(fractions), 0 <= at < fractions.size
  require every other, each in fractions { other == at or each.numerator.value() == 0 }
  claim fractions[at].is_ratio(1, 1)

  top = fractions[at].numerator.value()
  places = range_list(0, fractions.size)
  shares_add_up(
    fractions,
    places.map(place => if place == at { top } else { 0 }),
    fractions[at].denominator.value(),
  )
}

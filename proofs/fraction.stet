// Lemmas about fractions.
part of fraction

proof fn canceled_sum(x: Fraction, y: Fraction, left: Int, right: Int, sum: Fraction) {
  spec common = gcd(x.denominator.value(), y.denominator.value())
  spec top = x.numerator.value() * right + y.numerator.value() * left
  spec bottom = sum.denominator.value() * (left * right)

  require left * common == x.denominator.value(), right * common == y.denominator.value()
  require left > 0, right > 0, sum.is_reduced_from(top, common)

  claim gcd(sum.numerator.value(), bottom) == 1
  claim sum.numerator.value() * (x.denominator.value() * y.denominator.value())
    == (x.numerator.value() * y.denominator.value() + y.numerator.value() * x.denominator.value())
      * bottom

  gcd_scales(left, right, common)
  prove gcd(left, right) == 1
  gcd_is_symmetric(left, right)
  coprime_factors(x.numerator.value(), 1, left, common)
  coprime_factors(y.numerator.value(), 1, right, common)
  coprime_sum(x.numerator.value(), right, y.numerator.value(), left)
  coprime_sum(y.numerator.value(), left, x.numerator.value(), right)
  coprime_products(top, 1, left, right)
  coprime_factors(sum.numerator.value(), gcd(top, common), left * right, 1)
  coprime_products(sum.numerator.value(), 1, sum.denominator.value(), left * right)
}

proof fn canceled_product(x: Fraction, y: Fraction, left: Fraction, right: Fraction) {
  spec top = left.numerator.value() * right.numerator.value()
  spec bottom = left.denominator.value() * right.denominator.value()

  require left.is_reduced_from(x.numerator.value(), y.denominator.value())
  require right.is_reduced_from(y.numerator.value(), x.denominator.value())

  claim gcd(top, bottom) == 1
  claim top * (x.denominator.value() * y.denominator.value())
    == x.numerator.value() * y.numerator.value() * bottom

  (a, b) = (left.numerator.value(), left.denominator.value())
  (c, d) = (right.numerator.value(), right.denominator.value())
  from_left = gcd(x.numerator.value(), y.denominator.value())
  from_right = gcd(y.numerator.value(), x.denominator.value())
  coprime_factors(a, from_left, d, from_right)
  coprime_factors(c, from_right, b, from_left)
  coprime_products(a, c, b, d)
}

proof fn shares_add_up(shares: [Fraction], parts: [Nat], total: Int) {
  require shares.size == parts.size
  require every at, share in shares { share.is_ratio(parts[at].value(), total) }
  claim numerator_of_sum(shares) * total
    == parts.sum(part => part.value()) * denominator_of_sum(shares)

  if shares.size > 0 {
    shares_add_up(shares[..shares.size - 1], parts[..parts.size - 1], total)
  }
}

// Exact fractions that are never negative, and the limit on how large they may grow.
part proofs/fraction

import big { Nat }
import ./divisor {
  coprime_factors, coprime_products, coprime_sum, divides, gcd, gcd_scales, greatest_common_divisor,
}

// A number needed more bits than the limit allows.
pub data Overflow { max_bits: Size }

Overflow is Shown {
  fn text(self) -> Text { "overflow: a fraction needs more than {@max_bits} bits" }
}

// A fraction is always in lowest terms, so `==` compares values.
pub type Fraction { pub readonly numerator: Nat, pub readonly denominator: Nat }
  where not denominator.is_zero()
  claim gcd(@numerator.value(), @denominator.value()) == 1

pub Fraction is Equal

pub proof fn equal_values_are_equal(a: Fraction, b: Fraction) {
  claim (a == b) == a.is_ratio(b.numerator.value(), b.denominator.value())

  gcd_scales(a.numerator.value(), a.denominator.value(), b.denominator.value())
  gcd_scales(b.numerator.value(), b.denominator.value(), a.denominator.value())
  a.numerator.equals_by_value(b.numerator)
  a.denominator.equals_by_value(b.denominator)
}

// It prints as "3/4", or as "3" if it's whole.
pub Fraction is Shown {
  fn text(self) -> Text {
    if @denominator.to_u64() == 1 { "{@numerator}" } else { "{@numerator}/{@denominator}" }
  }
}

pub fn Fraction.new(numerator: u64, denominator: u64 = 1) -> Fraction {
  require denominator > 0
  claim result.is_ratio(numerator, denominator)

  Fraction.of(Nat.from_u64(numerator), Nat.from_u64(denominator))
}

pub fn Fraction.of(numerator: Nat, denominator: Nat) -> Fraction {
  require not denominator.is_zero()
  claim result.is_ratio(numerator.value(), denominator.value())
  claim result.is_reduced_from(numerator.value(), denominator.value())

  common = greatest_common_divisor(numerator, denominator)
  if common.to_u64() == 1 {
    return Fraction { numerator: copy numerator, denominator: copy denominator }
  }

  top = divide_exactly(numerator, common)
  bottom = divide_exactly(denominator, common)
  proof gcd_scales(top.value(), bottom.value(), common.value())
  Fraction { numerator: top, denominator: bottom }
}

pub fn Fraction.whole(take number: Nat) -> Fraction {
  claim result.is_ratio((old number).value(), 1)

  Fraction { numerator: number, denominator: Nat.from_u64(1) }
}

pub fn Fraction.add(self, other: Fraction) -> Fraction {
  claim result.is_ratio(
    @numerator.value() * other.denominator.value() + other.numerator.value() * @denominator.value(),
    @denominator.value() * other.denominator.value(),
  )

  // Only a divisor of both denominators can cancel, which keeps the search for one short.
  common = greatest_common_divisor(@denominator, other.denominator)
  left = divide_exactly(@denominator, common)
  right = divide_exactly(other.denominator, common)
  sum = Fraction.of(@numerator.mul(right).add(other.numerator.mul(left)), common)
  proof canceled_sum(self, other, left.value(), right.value(), sum)
  Fraction { numerator: sum.numerator, denominator: sum.denominator.mul(left.mul(right)) }
}

pub fn Fraction.mul(self, other: Fraction) -> Fraction {
  claim result.is_ratio(
    @numerator.value() * other.numerator.value(),
    @denominator.value() * other.denominator.value(),
  )

  // Canceling first finds the common divisors in numbers half as long.
  left = Fraction.of(@numerator, other.denominator)
  right = Fraction.of(other.numerator, @denominator)
  proof canceled_product(self, other, left, right)
  Fraction {
    numerator: left.numerator.mul(right.numerator),
    denominator: left.denominator.mul(right.denominator),
  }
}

// Returns -1, 0 or 1 as this fraction is less than, equal to or greater than the other.
pub fn Fraction.compare(self, other: Fraction) -> Int {
  spec difference =
    @numerator.value() * other.denominator.value() - other.numerator.value() * @denominator.value()

  claim result == if difference < 0 { -1 } else if difference == 0 { 0 } else { 1 }

  @numerator.mul(other.denominator).compare(other.numerator.mul(@denominator))
}

// Returns the number of bits in the numerator or the denominator, whichever is longer.
pub fn Fraction.bit_length(self) -> Int {
  claim @fits(result) and not @fits(result - 1)

  max(@numerator.bit_length(), @denominator.bit_length())
}

// Returns the numerator and the denominator, or fails if either is too large for an Int.
pub fn Fraction.to_ints(self) -> (Int, Int) fails Overflow {
  claim fails == (max(@numerator.value(), @denominator.value()) > Int.max_value())
  claim if succeeds {
    result.0 == @numerator.value() and result.1 == @denominator.value()
  }

  (to_int(@numerator), to_int(@denominator))
}

// Rounds to the nearest float, for display. Returns none if that would be infinite.
pub fn Fraction.nearest_float(self) -> F64? {
  @numerator.to_integer().divide_to_float(@denominator.to_integer())
}

// Returns the fraction as it is, or fails if it doesn't fit in the limit.
pub fn limited(take fraction: Fraction, max_bits: Size) -> Fraction fails Overflow {
  claim succeeds == (old fraction).fits(max_bits)
  claim if succeeds { result == old fraction }

  check_size(fraction.numerator, max_bits)
  check_size(fraction.denominator, max_bits)
  fraction
}

// A question only ever overflows here.
pub fn check_size(number: Nat, max_bits: Size) fails Overflow {
  claim fails == (big.bit_size(number.value()) > max_bits)

  if number.bit_length() > max_bits { fail Overflow { max_bits } }
}

// The call has worked out a number that really is over this limit.
pub spec fn has_outgrown(max_bits: Int) -> Bool {
  any check_size(number, _) failed _ { big.bit_size(number.value()) > max_bits }
}

pub fn reciprocal(fraction: Fraction) -> Fraction {
  require not fraction.numerator.is_zero()
  claim result.numerator == fraction.denominator and result.denominator == fraction.numerator

  Fraction { numerator: copy fraction.denominator, denominator: copy fraction.numerator }
}

pub fn quotient(top: Fraction, bottom: Fraction, max_bits: Size) -> Fraction fails Overflow {
  require not bottom.numerator.is_zero()
  claim if succeeds { result.is_quotient_of(top, bottom) and result.fits(max_bits) }

  limited(top.mul(reciprocal(bottom)), max_bits)
}

// Returns `part / total` of the whole.
pub fn part_of(whole: Fraction, part: Fraction, total: Fraction, max_bits: Size) -> Fraction
    fails Overflow {
  spec top = part.numerator.value() * total.denominator.value()
  spec bottom = part.denominator.value() * total.numerator.value()

  require not total.numerator.is_zero()
  claim if succeeds {
    result.is_part_of(whole, top, bottom) and result.fits(max_bits)
  }

  share = Fraction.of(part.numerator.mul(total.denominator), part.denominator.mul(total.numerator))
  product = whole.mul(share)
  proof ratios_multiply(product, whole, share, top, bottom)
  limited(product, max_bits)
}

// This is how a fraction is reduced. It panics before it would drop a remainder.
pub fn divide_exactly(number: Nat, divisor: Nat) -> Nat {
  claim divisor.value() > 0 and result.value() * divisor.value() == number.value()

  division = number.div_rem(divisor) else panic("a common divisor isn't zero")
  if not division.remainder.is_zero() { panic("a common divisor leaves no remainder") }
  division.quotient
}

fn to_int(number: Nat) -> Int fails Overflow {
  if number.to_u64() is some(word) and Int.of(word) is some(small) { return small }
  fail Overflow { max_bits: 63 }
}

// Whether the fraction is exactly `top` divided by `bottom`.
pub spec fn Fraction.is_ratio(self, top: Int, bottom: Int) -> Bool {
  @numerator.value() * bottom == top * @denominator.value()
}

// Whether the fractions are these numbers over one denominator.
pub spec fn are_ratios(fractions: [Fraction], tops: [Int], bottom: Int) -> Bool {
  bottom > 0
    and fractions.size == tops.size
    and every at, each in fractions { tops[at] >= 0 and each.is_ratio(tops[at], bottom) }
}

pub spec fn Fraction.is_reduced_from(self, top: Int, bottom: Int) -> Bool {
  top == gcd(top, bottom) * @numerator.value() and bottom == gcd(top, bottom) * @denominator.value()
}

pub spec fn Fraction.is_part_of(self, whole: Fraction, part: Int, total: Int) -> Bool {
  total > 0 and @is_ratio(whole.numerator.value() * part, whole.denominator.value() * total)
}

pub spec fn Fraction.is_sum_of(self, x: Fraction, y: Fraction) -> Bool {
  @is_ratio(
    x.numerator.value() * y.denominator.value() + y.numerator.value() * x.denominator.value(),
    x.denominator.value() * y.denominator.value(),
  )
}

pub spec fn Fraction.is_quotient_of(self, x: Fraction, y: Fraction) -> Bool {
  @is_ratio(
    x.numerator.value() * y.denominator.value(),
    x.denominator.value() * y.numerator.value(),
  )
}

pub spec fn Fraction.fits(self, max_bits: Int) -> Bool {
  big.bit_size(@numerator.value()) <= max_bits and big.bit_size(@denominator.value()) <= max_bits
}

pub spec fn sums_to_one(fractions: [Fraction]) -> Bool {
  numerator_of_sum(fractions) == denominator_of_sum(fractions)
}

// These two add fractions as at school: a/b + c/d = (ad + cb)/bd.
spec fn numerator_of_sum(fractions: [Fraction]) -> Int {
  last = fractions.last() else return 0
  rest = fractions[..fractions.size - 1]
  numerator_of_sum(rest) * last.denominator.value()
    + last.numerator.value() * denominator_of_sum(rest)
}

pub spec fn denominator_of_sum(fractions: [Fraction]) -> Int {
  claim result > 0

  last = fractions.last() else return 1
  denominator_of_sum(fractions[..fractions.size - 1]) * last.denominator.value()
}

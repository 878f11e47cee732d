// Exact fractions that are never negative, and the limit on how large they may grow.
import big { Nat }

// A number needed more bits than the limit allows.
pub data Overflow { max_bits: Size }

Overflow is Shown {
  fn text(self) -> Text { "overflow: a fraction needs more than {@max_bits} bits" }
}

// A fraction is always in lowest terms, so `==` compares values.
pub type Fraction { pub readonly numerator: Nat, pub readonly denominator: Nat }
  where not denominator.is_zero()

pub Fraction is Equal

// It prints as "3/4", or as "3" if it's whole.
pub Fraction is Shown {
  fn text(self) -> Text {
    if @denominator.to_u64() == 1 { "{@numerator}" } else { "{@numerator}/{@denominator}" }
  }
}

pub fn Fraction.new(numerator: u64, denominator: u64 = 1) -> Fraction {
  require denominator > 0
  claim result.is_ratio(numerator, denominator)

  Fraction.of(Nat.from_u64(numerator), Nat.from_u64(denominator))
}

pub fn Fraction.of(numerator: Nat, denominator: Nat) -> Fraction {
  require not denominator.is_zero()
  claim result.is_ratio(numerator.value(), denominator.value())

  common = numerator.gcd(denominator)
  Fraction {
    numerator: divide_exactly(numerator, common),
    denominator: divide_exactly(denominator, common),
  }
}

pub fn Fraction.whole(take number: Nat) -> Fraction {
  claim result.is_ratio((old number).value(), 1)

  Fraction { numerator: number, denominator: Nat.from_u64(1) }
}

pub fn Fraction.add(self, other: Fraction) -> Fraction {
  claim result.is_ratio(
    @numerator.value() * other.denominator.value() + other.numerator.value() * @denominator.value(),
    @denominator.value() * other.denominator.value(),
  )

  Fraction.of(
    @numerator.mul(other.denominator).add(other.numerator.mul(@denominator)),
    @denominator.mul(other.denominator),
  )
}

pub fn Fraction.mul(self, other: Fraction) -> Fraction {
  claim result.is_ratio(
    @numerator.value() * other.numerator.value(),
    @denominator.value() * other.denominator.value(),
  )

  Fraction.of(@numerator.mul(other.numerator), @denominator.mul(other.denominator))
}

// Returns -1, 0 or 1 as this fraction is less than, equal to or greater than the other.
pub fn Fraction.compare(self, other: Fraction) -> Int {
  @numerator.mul(other.denominator).compare(other.numerator.mul(@denominator))
}

// Returns the number of bits in the numerator or the denominator, whichever is longer.
pub fn Fraction.bit_length(self) -> Int { max(@numerator.bit_length(), @denominator.bit_length()) }

// Returns the numerator and the denominator, or fails if either is too large for an Int.
pub fn Fraction.to_ints(self) -> (Int, Int) fails Overflow {
  claim fails == (max(@numerator.value(), @denominator.value()) > Int.max_value())
  claim if succeeds {
    result.0 == @numerator.value() and result.1 == @denominator.value()
  }

  (to_int(@numerator), to_int(@denominator))
}

// Rounds to the nearest float, for display. Returns none if that would be infinite.
pub fn Fraction.nearest_float(self) -> F64? {
  @numerator.to_integer().divide_to_float(@denominator.to_integer())
}

// Returns the fraction as it is, or fails if it doesn't fit in the limit.
pub fn limited(take fraction: Fraction, max_bits: Size) -> Fraction fails Overflow {
  claim succeeds == (old fraction).fits(max_bits)
  claim if succeeds { result == old fraction }

  if fraction.bit_length() > max_bits { fail Overflow { max_bits } }
  fraction
}

// Returns each part's share of the total of the parts, which mustn't be zero.
pub fn proportions(parts: [Nat], max_bits: Size) -> List<Fraction> fails Overflow {
  claim if succeeds { result.size == parts.size and sums_to_one(result) }
  claim if succeeds {
    every at, share in result {
      share.is_ratio(parts[at].value(), parts.sum(part => part.value())) and share.fits(max_bits)
    }
  }

  total = sum_of(parts)
  if total.is_zero() { panic("there's something to share") }
  var shares = List<Fraction>()
  for part in parts { shares.push(limited(Fraction.of(part, total), max_bits)) }

  proof shares_add_up(shares, parts, total.value())
  shares
}

pub fn sum_of(numbers: [Nat]) -> Nat {
  claim result.value() == numbers.sum(number => number.value())

  var total = Nat.zero()
  for number in numbers { total = total.add(number) }
  total
}

// This is the package's only division. It panics before it would drop a remainder.
pub fn divide_exactly(number: Nat, divisor: Nat) -> Nat {
  claim divisor.value() > 0 and result.value() * divisor.value() == number.value()

  division = number.div_rem(divisor) else panic("a common divisor isn't zero")
  if not division.remainder.is_zero() { panic("a common divisor leaves no remainder") }
  division.quotient
}

fn to_int(number: Nat) -> Int fails Overflow {
  if number.to_u64() is some(word) and Int.of(word) is some(small) { return small }
  fail Overflow { max_bits: 63 }
}

// Whether the fraction is exactly `top` divided by `bottom`.
pub spec fn Fraction.is_ratio(self, top: Int, bottom: Int) -> Bool {
  @numerator.value() * bottom == top * @denominator.value()
}

pub spec fn Fraction.fits(self, max_bits: Int) -> Bool {
  big.bit_size(@numerator.value()) <= max_bits and big.bit_size(@denominator.value()) <= max_bits
}

pub spec fn sums_to_one(fractions: [Fraction]) -> Bool {
  numerator_of_sum(fractions) == denominator_of_sum(fractions)
}

// These two add fractions as at school: a/b + c/d = (ad + cb)/bd.
spec fn numerator_of_sum(fractions: [Fraction]) -> Int {
  last = fractions.last() else return 0
  rest = fractions[..fractions.size - 1]
  numerator_of_sum(rest) * last.denominator.value()
    + last.numerator.value() * denominator_of_sum(rest)
}

spec fn denominator_of_sum(fractions: [Fraction]) -> Int {
  last = fractions.last() else return 1
  denominator_of_sum(fractions[..fractions.size - 1]) * last.denominator.value()
}

proof fn shares_add_up(shares: [Fraction], parts: [Nat], total: Int) {
  require shares.size == parts.size
  require every at, share in shares { share.is_ratio(parts[at].value(), total) }
  claim numerator_of_sum(shares) * total
    == parts.sum(part => part.value()) * denominator_of_sum(shares)

  if shares.size > 0 {
    shares_add_up(shares[..shares.size - 1], parts[..parts.size - 1], total)
  }
}

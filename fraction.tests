test "a fraction is in lowest terms" {
  expect "{Fraction(6, 8)} {Fraction(8, 4)} {Fraction(0, 7)}" == "3/4 2 0"
  expect Fraction(0, 7) == Fraction(0)
}

test "arithmetic on fractions agrees with small integers" (a: u8, b: u8, c: u8, d: u8) {
  (top, bottom, other_top, other_bottom) = (Int(a), Int(b) + 1, Int(c), Int(d) + 1)
  left = Fraction(u64(top), u64(bottom))
  right = Fraction(u64(other_top), u64(other_bottom))
  product = bottom * other_bottom
  expect left.add(right).to_ints() == reduced(top * other_bottom + other_top * bottom, product)
  expect left.mul(right).to_ints() == reduced(top * other_top, product)
  expect left.compare(right) == (top * other_bottom - other_top * bottom).sign()
}

fn reduced(top: Int, bottom: Int) -> (Int, Int) {
  (top / top.gcd(bottom), bottom / top.gcd(bottom))
}

test "arithmetic on fractions is exact beyond 64 bits" {
  tiny = Fraction(1, 1 << 62)
  expect "{tiny.mul(tiny).add(Fraction(1))}"
    == "21267647932558653966460912964485513217/21267647932558653966460912964485513216"
}

test "a fraction that's too large for Ints overflows" {
  largest = u64(Int.max_value())
  expect Fraction(largest, largest - 1).to_ints() == (Int.max_value(), Int.max_value() - 1)
  expect Fraction(largest + 1, 3).to_ints() fails Overflow { max_bits: 63 }
  expect Fraction(3, largest + 1).to_ints() fails Overflow { max_bits: 63 }
}

test "the limit covers the numerator and the denominator" {
  expect limited(Fraction(255, 254), 8) == Fraction(255, 254)
  expect limited(Fraction(256, 3), 8) fails Overflow { max_bits: 8 }
  expect limited(Fraction(3, 256), 8) fails Overflow { max_bits: 8 }
  expect "{Overflow { max_bits: 8 }}" == "overflow: a fraction needs more than 8 bits"
}

test "a float is only given if one is near" {
  huge = Nat.from_u64(1).shl(2000)
  expect Fraction(1, 3).nearest_float() == 1.0 / 3.0
  expect Fraction.of(huge, huge.add(Nat.from_u64(1))).nearest_float() == 1.0
  expect Fraction.of(huge, Nat.from_u64(3)).nearest_float() is none
  expect Fraction.of(Nat.from_u64(3), huge).nearest_float() == 0.0
}

test "equal values are equal however they were reached, beyond 64 bits too" (
  a: u64,
  b: u64,
  c: u64,
) {
  (x, y, z) = (Fraction(a, max(b, 1)), Fraction(b, max(c, 1)), Fraction(c, max(a, 1)))
  expect x.add(y).mul(z) == z.mul(y).add(x.mul(z))
  expect x.mul(y).mul(z).compare(x.mul(y.mul(z))) == 0
  expect x.add(Fraction(1, 1 << 63)).compare(x) == 1
}

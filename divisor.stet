// Greatest common divisors. The big package has them too, but doesn't prove them, and a fraction's
// lowest terms depend on them.
part proofs/divisor

import big { Nat }

// This is Euclid's definition. `gcd_is_greatest` shows that it deserves the name.
pub spec fn gcd(a: Int, b: Int) -> Int {
  claim if a >= 0 and b >= 0 { result >= 0 and (result == 0) == (a == 0 and b == 0) }
  decreases max(b, 0)

  if a < 0 or b <= 0 { a } else { gcd(b, a % b) }
}

pub spec fn divides(divisor: Int, number: Int) -> Bool { divisor > 0 and number % divisor == 0 }

// This is Lehmer's method. It works out many of Euclid's steps from the numbers' leading bits, and
// then takes them all at once.
pub fn greatest_common_divisor(a: Nat, b: Nat) -> Nat {
  claim result.value() == gcd(a.value(), b.value())

  if a.to_u64() is some(left) and b.to_u64() is some(right) {
    return Nat.from_u64(gcd_of_words(left, right))
  }

  var x = copy a, y = copy b
  while not y.is_zero() {
    invariant gcd(x.value(), y.value()) == gcd(a.value(), b.value())

    if x.to_u64() is some(left) and y.to_u64() is some(right) {
      return Nat.from_u64(gcd_of_words(left, right))
    }

    if leading_steps(x, y) is some(steps) {
      proof steps_keep_gcd(steps, x.value(), y.value())
      steps.apply(edit x, edit y)
    } else {
      division = x.div_rem(y) else panic("the divisor isn't zero")
      x = replace(edit y, take division.remainder)
    }
  }

  x
}

fn gcd_of_words(a: u64, b: u64) -> u64 {
  claim result == gcd(a, b)

  var x = a, y = b
  while y != 0 { (x, y) = (y, x % y) }
  x
}

// Some of Euclid's steps, which take x and y to ax + by and cx + dy. They can be undone, so they
// keep the common divisors of any two numbers.
type Steps { a: Factor, b: Factor, c: Factor, d: Factor }
  claim (@a * @d - @b * @c).abs() == 1

// Steps from 63 bits never need more, and it keeps a sum of two products within an i128.
type Factor = Int where -(1 << 32) <= it <= 1 << 32

// Returns the steps that the leading 63 bits settle, if there are any.
fn leading_steps(x: Nat, y: Nat) -> Steps? {
  dropped = max(max(x.bit_length(), y.bit_length()) - 63, 0)
  var high = leading_bits(x, dropped), low = leading_bits(y, dropped)
  var steps = Steps { a: 1, b: 0, c: 0, d: 1 }
  while low > 0 and high >= low {
    (quotient, rest) = (high / low, high % low)
    (c, d) = (steps.a - quotient * steps.c, steps.b - quotient * steps.d)

    // By Jebelean's test, the dropped bits could change this quotient.
    if rest < d.abs() or low - rest < (d - steps.d).abs() { break }
    steps = Steps { a: steps.c, b: steps.d, c, d }
    (high, low) = (low, rest)
  }

  if steps.b == 0 { none } else { steps }
}

fn leading_bits(number: Nat, dropped: Size) -> Int {
  Int(number.shr(dropped).to_u64() else panic("at most 63 bits are left"))
}

// This takes one pass over the limbs, in place. With Nat's own arithmetic, a tangled chain takes a
// third longer.
fn Steps.apply(self, edit x: Nat, edit y: Nat) {
  claim x.value() == @a * (old x).value() + @b * (old y).value()
  claim y.value() == @c * (old x).value() + @d * (old y).value()

  size = max(x.limbs.size, y.limbs.size)
  var xs = padded_limbs(replace(edit x, Nat.zero()), size)
  var ys = padded_limbs(replace(edit y, Nat.zero()), size)
  spec first_xs = xs
  spec first_ys = ys
  var x_carry = 0, y_carry = 0
  for at in 0..size {
    // The limbs from `at` on are as they were, and those below it are done but for a carry.
    invariant xs.size == size
      and xs[at..] == first_xs[at..]
      and ys.size == size
      and ys[at..] == first_ys[at..]
      and is_combined_below(at, xs, x_carry, first_xs, @a, first_ys, @b)
      and is_combined_below(at, ys, y_carry, first_xs, @c, first_ys, @d)

    x_sum = i128(x_carry) + i128(@a) * i128(xs[at]) + i128(@b) * i128(ys[at])
    y_sum = i128(y_carry) + i128(@c) * i128(xs[at]) + i128(@d) * i128(ys[at])
    proof one_more_limb(at, xs, x_carry, first_xs, @a, first_ys, @b, x_sum)
    proof one_more_limb(at, ys, y_carry, first_xs, @c, first_ys, @d, y_sum)
    (xs[at], x_carry) = (u64.wrap(x_sum), Int(x_sum >> 64))
    (ys[at], y_carry) = (u64.wrap(y_sum), Int(y_sum >> 64))
  }

  if x_carry != 0 or y_carry != 0 { panic("Euclid's steps give no larger or negative number") }
  (x, y) = (Nat.from_limbs(xs), Nat.from_limbs(ys))
}

fn padded_limbs(take number: Nat, size: Size) -> List<u64> {
  require number.limbs.size <= size
  claim result.size == size and big.limbs_value(result) == (old number).value()

  Nat { limbs } = take number
  var padded = limbs
  while padded.size < size {
    proof big.value_after_push(padded, 0)
    padded.push(0)
  }

  padded
}

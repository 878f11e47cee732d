// Lemmas about greatest common divisors.
part of divisor

pub proof fn gcd_is_greatest(a: Int, b: Int, divisor: Int) {
  require a >= 0, b >= 0, a + b > 0
  claim divides(divisor, gcd(a, b)) == (divides(divisor, a) and divides(divisor, b))
  decreases b

  if b > 0 {
    gcd_is_greatest(b, a % b, divisor)
    divides_combination(divisor, a, 1, b, -(a / b))
  }
}

proof fn divides_combination(divisor: Int, x: Int, times_x: Int, y: Int, times_y: Int) {
  claim if divides(divisor, x) and divides(divisor, y) {
    divides(divisor, times_x * x + times_y * y)
  }
}

pub proof fn divides_is_transitive(divisor: Int, middle: Int, number: Int) {
  claim if divides(divisor, middle) and divides(middle, number) { divides(divisor, number) }
}

proof fn steps_keep_gcd(steps: Steps, x: Int, y: Int) {
  spec u = steps.a * x + steps.b * y
  spec v = steps.c * x + steps.d * y

  require x >= 0, y > 0

  claim if u >= 0 and v >= 0 { gcd(u, v) == gcd(x, y) }

  if u >= 0 and v >= 0 {
    sign = steps.a * steps.d - steps.b * steps.c
    prove x == sign * steps.d * u + -sign * steps.b * v
    prove y == -sign * steps.c * u + sign * steps.a * v
    gcd_divides_combinations(x, y, steps.a, steps.b, steps.c, steps.d)
    gcd_divides_combinations(u, v, sign * steps.d, -sign * steps.b, -sign * steps.c, sign * steps.a)

    // Each of the two divides the other, so they're equal.
    divisor_is_at_most(gcd(u, v), gcd(x, y))
  }
}

proof fn gcd_divides_combinations(x: Int, y: Int, a: Int, b: Int, c: Int, d: Int) {
  require x >= 0, y >= 0, x + y > 0
  require a * x + b * y >= 0, c * x + d * y >= 0, a * x + b * y + c * x + d * y > 0
  claim divides(gcd(x, y), gcd(a * x + b * y, c * x + d * y))

  gcd_is_greatest(x, y, gcd(x, y))
  divides_combination(gcd(x, y), x, a, y, b)
  divides_combination(gcd(x, y), x, c, y, d)
}

proof fn divisor_is_at_most(divisor: Int, number: Int) {
  require divides(divisor, number), number > 0
  claim divisor <= number
}

// Below limb `at`, and with the carry, `limbs` is the sum of those multiples of `xs` and `ys`.
spec fn is_combined_below(
  at: Int,
  limbs: [u64],
  carry: Int,
  xs: [u64],
  times_x: Int,
  ys: [u64],
  times_y: Int,
) -> Bool {
  0 <= at <= limbs.size
    and xs.size == limbs.size
    and ys.size == limbs.size
    and big.limbs_value(limbs[..at]) + big.place_value(2 * at) * carry
      == times_x * big.limbs_value(xs[..at]) + times_y * big.limbs_value(ys[..at])
}

proof fn one_more_limb(
  at: Int,
  limbs: [u64],
  carry: Int,
  xs: [u64],
  times_x: Int,
  ys: [u64],
  times_y: Int,
  sum: i128,
) {
  spec next = limbs.with_item_at(at, u64.wrap(sum))

  require is_combined_below(at, limbs, carry, xs, times_x, ys, times_y), at < limbs.size
  require sum == carry + times_x * xs[at] + times_y * ys[at]

  claim is_combined_below(at + 1, next, sum >> 64, xs, times_x, ys, times_y)

  big.prefix_value_step(xs, at)
  big.prefix_value_step(ys, at)
  big.prefix_value_step(next, at)
  prove big.place_value(2 * at + 2) == (1 << 64) * big.place_value(2 * at)
  prove sum == u64.wrap(sum) + (1 << 64) * (sum >> 64)
}

pub proof fn gcd_scales(a: Int, b: Int, factor: Int) {
  require a >= 0, b >= 0, factor > 0
  claim gcd(factor * a, factor * b) == factor * gcd(a, b)
  decreases b

  if b > 0 { gcd_scales(b, a % b, factor) }
}

pub proof fn coprime_factors(a: Int, times_a: Int, b: Int, times_b: Int) {
  require a >= 0, b > 0, times_a > 0, times_b > 0, gcd(times_a * a, times_b * b) == 1
  claim gcd(a, b) == 1

  gcd_divides_combinations(a, b, times_a, 0, 0, times_b)
}

pub proof fn coprime_products(a: Int, b: Int, c: Int, d: Int) {
  require a >= 0, b >= 0, c > 0, d > 0
  require gcd(a, c) == 1, gcd(a, d) == 1, gcd(b, c) == 1, gcd(b, d) == 1
  claim gcd(a * b, c * d) == 1

  coprime_product(a, b, c)
  coprime_product(a, b, d)
  gcd_is_symmetric(a * b, c)
  coprime_product(c, d, a * b)
}

proof fn coprime_product(a: Int, b: Int, c: Int) {
  require a >= 0, b >= 0, c >= 0, gcd(a, c) == 1, gcd(b, c) == 1
  claim gcd(a * b, c) == 1

  if b > 0 and c > 0 {
    common = gcd(a * b, c)
    gcd_is_greatest(a * b, c, common)
    gcd_divides_combinations(a * b, c, 1, 0, 0, b)
    gcd_scales(a, c, b)
    gcd_is_greatest(b, c, common)
  }
}

pub proof fn coprime_sum(a: Int, b: Int, times: Int, c: Int) {
  require a >= 0, b >= 0, times >= 0, c > 0, gcd(a, c) == 1, gcd(b, c) == 1
  claim gcd(a * b + times * c, c) == 1

  coprime_product(a, b, c)
}

proof fn gcd_is_symmetric(a: Int, b: Int) {
  require a >= 0, b >= 0
  claim gcd(a, b) == gcd(b, a)
}

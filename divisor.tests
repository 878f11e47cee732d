import random

fn random_nat(edit rng: random.Rng, most_bytes: Size) -> Nat {
  // Runs of zeros and of ones are where leading bits say least about the rest.
  kind = rng.below(4)
  Nat.from_bytes(List.filled_by(rng.below(most_bytes + 1), _ => {
    if kind > 1 or rng.below(8) == 0 { u8(rng.below(256)) } else { u8(255 * kind) }
  }))
}

test "the divisor agrees with the big package's" (seed: u64) {
  var rng = random.new(seed)
  for _ in 0..20 {
    common = random_nat(edit rng, 20)
    a = random_nat(edit rng, 60).mul(common)
    b = random_nat(edit rng, 60).mul(common)
    expect greatest_common_divisor(a, b) == a.gcd(b)
  }
}

test "the divisor agrees with the big package's on either side of a word's end" {
  one = Nat.from_u64(1)
  numbers = [0, 1, 62, 63, 64, 65, 127, 128, 129].flat_map(bits => {
    power = one.shl(bits)
    [power.checked_sub(one) else panic("it's at least one"), power, power.add(one)]
  })

  for a in numbers {
    for b in numbers { expect greatest_common_divisor(a, b) == a.gcd(b) }
  }
}

test "Fibonacci numbers, which take the most steps, have no common divisor" {
  var a = Nat.from_u64(1), b = Nat.from_u64(1)
  for _ in 0..3000 { (a, b) = (a.add(b), a) }
  expect greatest_common_divisor(a, b) == Nat.from_u64(1)
}

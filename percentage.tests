import random

fn shown(weights: [Int], decimals: Decimals) -> Text {
  "{percentages(weights.map(weight => Fraction(u64(weight), u64(weights.sum()))), decimals)}"
}

test "a figure has all its decimals, and a digit before the point" {
  expect shown([1, 199], 3) == "[0.500%, 99.500%]"
  expect shown([1, 99_999], 4) == "[0.0010%, 99.9990%]"
  expect shown([0, 1], 0) == "[0%, 100%]"
  expect shown([0, 1], 30) == "[0.{"0".repeat(30)}%, 100.{"0".repeat(30)}%]"
}

test "a figure's value is in lowest terms" {
  expect percentages([Fraction(1, 3), Fraction(2, 3), Fraction(0)], 0).map(each => each.value())
    == [Fraction(33, 100), Fraction(67, 100), Fraction(0)]
  expect percentages([Fraction(1, 8), Fraction(7, 8)], 30)[0].value() == Fraction(1, 8)
}

test "the figures add up to 100% where the nearest ones wouldn't" {
  expect shown([333, 334, 333], 0) == "[33%, 34%, 33%]"
  expect shown([107, 206, 687], 0) == "[11%, 20%, 69%]"
}

test "of equal remainders, the earlier is rounded up" {
  expect shown([1, 1, 1], 1) == "[33.4%, 33.3%, 33.3%]"
  expect shown([0, 1, 1, 1, 1, 1, 1], 0) == "[0%, 17%, 17%, 17%, 17%, 16%, 16%]"
  expect shown([1, 7], 0) == "[13%, 87%]"
  expect shown([7, 1], 0) == "[88%, 12%]"

  // These are 1/200, 1/8 and 87/100, so the remainders have different denominators.
  expect shown([1, 25, 174], 0) == "[1%, 12%, 87%]"
  expect shown([25, 1, 174], 0) == "[13%, 0%, 87%]"
}

test "remainders are told apart however far down they differ" {
  large = Nat.from_u64(1).shl(each(10, 62, 66, 68, 70, 72, 5000))
  weights = [large, large.add(Nat.from_u64(each(1, 2))), large]
  all = weights[0].add(weights[1]).add(weights[2])
  figures = percentages(weights.map(weight => Fraction.of(weight, all)), 0)
  expect "{figures}" == "[33%, 34%, 33%]"
}

test "a tiny fraction is never rounded up" {
  large = Nat.from_u64(1).shl(200)
  rest = large.checked_sub(Nat.from_u64(1)) else panic("it isn't zero")
  fractions = [Fraction.of(Nat.from_u64(1), large), Fraction.of(rest, large)]
  expect "{percentages(fractions, 1)}" == "[0.0%, 100.0%]"
}

// This tries every way to round each figure up or down, with the earlier ones up first.
test "no figures that add up to 100% are closer" (seed: u64) {
  var rng = random.new(seed)
  most = 1 + rng.below(40)
  weights = List.filled_by(rng.below(8), _ => rng.below(most)) + [1 + rng.below(most)]
  (size, all, decimals) = (weights.size, weights.sum(), rng.below(3))
  whole = 10.pow(decimals + 2)
  choices = List.filled_by(1 << size, lowered => List.filled_by(size, at => {
    weights[at] * whole / all + 1 - ((lowered >> (size - 1 - at)) & 1)
  }))

  possible = choices.filter(units => units.sum() == whole)
  closest = possible.min_by(units => {
    List.filled_by(size, at => (units[at] * all - weights[at] * whole).abs()).sum()
  }) else panic("some choice adds up")

  figures = percentages(weights.map(weight => Fraction(u64(weight), u64(all))), decimals)
  expect figures.map(each => each.value()) == closest.map(units => Fraction(u64(units), u64(whole)))
}

// The weights are near a few round numbers, above or below and by amounts of any size. So many
// remainders are equal or nearly so, and their denominators differ.
test "the largest remainders are raised, however nearly they tie" (seed: u64) {
  var rng = random.new(seed)
  (decimals, length) = (rng.below(4), 8 + rng.below(1500))
  unit = random_number(edit rng, length).add(Nat.from_u64(1).shl(length))
  offset = random_number(edit rng, rng.below(2) * (length - 4))
  nudges = List.filled_by(1 + rng.below(6), _ => random_number(edit rng, rng.below(length - 4)))
  var weights = List.filled_by(1 + rng.below(24), _ => {
    round = unit.mul(Nat.from_u64(u64(1 + rng.below(4)))).add(offset)
    nudge = nudges[rng.below(nudges.size)].mul(Nat.from_u64(u64(rng.below(3))))
    if rng.below(2) == 0 {
      round.add(nudge)
    } else {
      round.checked_sub(nudge) else panic("it's small")
    }
  })

  (all, whole) = (unit.mul(Nat.from_u64(u64(200 * (1 + rng.below(7))))), units_in_whole(decimals))
  weights.push(all.checked_sub(total(weights, weight => weight)) else panic("they're under half"))

  // Over one denominator, the remainders can just be sorted.
  parts = weights.map(weight => divided(weight.mul(whole), all))
  var places = List.filled_by(parts.size, at => at), units = parts.map(part => part.quotient)
  places.sort_with((one, other) => parts[one].remainder.compare(parts[other].remainder) > 0)
  for at in places {
    if total(units, count => count) != whole { units[at] = units[at].add(Nat.from_u64(1)) }
  }

  figures = percentages(weights.map(weight => Fraction.of(weight, all)), decimals)
  expect figures.map(figure => figure.units) == units
}

fn random_number(edit rng: random.Rng, bits: Size) -> Nat {
  Nat.from_bytes(List.filled_by(bits / 8 + 1, _ => u8(rng.below(256)))).low_bits(bits)
}

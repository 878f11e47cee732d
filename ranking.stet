// Finds the largest remainders, without multiplying many long numbers together.
//
// Thousands of long fractions can be quick to find, if each is a short multiple of one long one.
// Comparing any two of them exactly would then take longer than finding both. So the remainders are
// compared by short estimates, and only those that still tie with the last one to be raised get
// longer ones.
part of percentage

// Returns a flag for each cut, which is set for the `count` largest remainders. Of equal ones, the
// earlier goes first. The order is proved but the count isn't, so the sum has to be checked.
fn largest_remainders(cuts: [Cut], count: Int) -> List<Bool> {
  claim are_largest(result, cuts)

  if count == 0 { return List.filled(cuts.size, false) }
  standings = standings_at(cuts, count)
  last = tied_in(standings)[places_left(standings, count) - 1]
  List.filled_by(cuts.size, at => {
    not cuts[at].remainder.is_zero() and (standings[at] > 0 or (standings[at] == 0 and at <= last))
  })
}

// Returns 1, 0 or -1 for each cut, as its remainder is more than, equal to or less than the one in
// this place, where the largest is in place 1.
fn standings_at(cuts: [Cut], place: Int) -> List<Int> {
  claim are_standings(result, cuts) and are_ties_equal(result, cuts)

  var standings = by_leading_places(cuts, place)
  firsts = first_copies(cuts, tied_in(standings))
  var digit_count = 128
  loop {
    invariant are_standings(standings, cuts) and digit_count > 0

    tied = firsts_of_tied(standings, firsts)
    distinct = Set.of(tied).keys()
    sample = cuts[distinct[distinct.size / 2]]
    prove every first in tied { distinct.has(first) }
    if distinct.all(at => cuts[at].has_remainder_of(sample)) {
      proof ties_are_equal(standings, cuts, firsts, sample)
      return standings
    }

    // A longer anchor would take more time to find than it could save.
    anchor = anchor_near(sample, min(digit_count / 2, 64 * distinct.size))
    estimates = estimates_of(cuts, distinct, anchor, digit_count)
    edge = estimate_in_place(tied, estimates, places_left(standings, place))
    narrowed = List.filled_by(cuts.size, at => {
      if standings[at] == 0 { estimates[firsts[at]].compare(edge) } else { standings[at] }
    })

    proof estimates_break_ties(
      narrowed, standings, cuts, firsts, estimates, edge, anchor, digit_count,
    )
    standings = narrowed
    digit_count *= 2
  }
}

fn firsts_of_tied(standings: [Int], firsts: [Int]) -> List<Int> {
  claim every at, standing in standings {
    if standing == 0 { at < firsts.size and result.has(firsts[at]) }
  }

  tied_in(standings).map(at => firsts[at])
}

fn estimates_of(
  cuts: [Cut],
  chosen: [Int],
  anchor: Anchor,
  digit_count: Size,
) -> Map<Int, Estimate> {
  require digit_count > 0
  claim are_estimates(result, cuts, anchor, digit_count)

  var estimates = Map<Int, Estimate>()
  for at in chosen { estimates[at] = estimate(cuts[at], anchor, digit_count) }
  estimates
}

fn estimate_in_place(take tied: List<Int>, estimates: Map<Int, Estimate>, place: Int) -> Estimate {
  sorted.select_nth(
    edit tied,
    place - 1,
    (one, other) => estimates[one].compare(estimates[other]) > 0,
  )
  estimates[tied[place - 1]]
}

fn by_leading_places(cuts: [Cut], place: Int) -> List<Int> {
  claim are_standings(result, cuts)

  var leadings = cuts.map(each => each.leading)
  sorted.select_nth(edit leadings, place - 1, (one, other) => one > other)
  edge = leadings[place - 1]
  prove every one in cuts {
    every other in cuts {
      if one.leading > other.leading { one.lead_over(other) > 0 }
    }
  } by {
    leading_places_keep_order(one, other)
  }

  cuts.map(each => Int(each.leading > edge) - Int(each.leading < edge))
}

fn tied_in(standings: [Int]) -> List<Int> {
  claim every at, standing in standings {
    if standing == 0 { result.has(at) }
  }

  List.filled_by(standings.size, at => at).filter(at => standings[at] == 0)
}

// How many of the first places go to the cuts that are tied.
fn places_left(standings: [Int], places: Int) -> Int { places - standings.count(each => each > 0) }

// Returns, for each of the tied cuts, the first of them with the same remainder and denominator.
// Any other cut stands for itself.
fn first_copies(cuts: [Cut], tied: [Int]) -> List<Int> {
  claim are_copies(result, cuts)

  var firsts = List.filled_by(cuts.size, at => at), seen = Map<([u64], [u64]), Int>()
  for at in tied {
    invariant every key, first in seen {
      0 <= first < cuts.size
        and key == (cuts[first].remainder.limbs[..], cuts[first].denominator.limbs[..])
    }

    firsts[at] = seen.get_or_insert((cuts[at].remainder.limbs, cuts[at].denominator.limbs), at)
  }

  firsts
}

fn Cut.has_remainder_of(self, other: Cut) -> Bool {
  claim result == (@lead_over(other) == 0)

  if @denominator == other.denominator { return @remainder.compare(other.remainder) == 0 }
  @remainder.mul(other.denominator).compare(other.remainder.mul(@denominator)) == 0
}

// Different short multiples of one long fraction only have close remainders if those are close to a
// short fraction, as they are to 1 after a run of tries that nearly always works. Their distances
// from that anchor then differ in their first few digits. Any anchor keeps the order, so a poor one
// only costs time.
type Anchor { top: Nat, bottom: Nat } where not bottom.is_zero()

// Returns the last of the remainder's convergents whose denominator fits in these bits.
fn anchor_near(cut: Cut, bits: Size) -> Anchor {
  one = Nat.from_u64(1)
  var high = one.shl(3 * bits), low = divided(cut.remainder.shl(3 * bits), cut.denominator).quotient
  var anchor = Anchor { top: Nat.zero(), bottom: one }, before = (one, Nat.zero())
  while high.div_rem(low) is some(step) {
    top = anchor.top.mul(step.quotient).add(before.0)
    bottom = anchor.bottom.mul(step.quotient).add(before.1)
    if bottom.bit_length() > bits { break }
    before = (anchor.top, anchor.bottom)
    anchor = Anchor { top, bottom }
    high = replace(edit low, step.remainder)
  }

  anchor
}

// A remainder's distance from an anchor, times the anchor's denominator, as a float would hold it.
// That's `digits / 2^shift`, rounded toward 0, on the side of the anchor that `sign` gives.
type Estimate { sign: Sign, digits: Nat, shift: Size }

type Sign = Int where -1 <= it <= 1

fn estimate(cut: Cut, anchor: Anchor, digit_count: Size) -> Estimate {
  require digit_count > 0
  claim result.is_for(cut, anchor, digit_count)

  offset =
    cut.remainder.mul(anchor.bottom).to_integer().sub(cut.denominator.mul(anchor.top).to_integer())
  if offset.is_zero() { return Estimate { sign: 0, digits: Nat.zero(), shift: 0 } }
  shift = digit_count + cut.denominator.bit_length() - offset.magnitude.bit_length()
  digits = divided(offset.magnitude.shl(shift), cut.denominator).quotient

  // The quotient has the right number of digits, or one more.
  extra = digits.bit_length() - digit_count
  found = Estimate { sign: offset.sign(), digits: digits.shr(extra), shift: shift - extra }
  spec top = offset.magnitude.value()
  proof drop_digits(top, cut.denominator.value(), shift, digits.value(), extra, digit_count)
  found
}

// The two must have the same anchor, and as many digits.
fn Estimate.compare(self, other: Estimate) -> Int {
  claim result == @order(other)

  if @sign != other.sign { return (@sign - other.sign).sign() }
  if @shift != other.shift { return @sign * (other.shift - @shift).sign() }
  @sign * @digits.compare(other.digits)
}

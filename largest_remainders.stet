// Finds the largest remainders for rounding.stet, without multiplying many long numbers together.
//
// Thousands of long fractions can be quick to find, if each is a short multiple of one long one.
// Comparing any two of them exactly would then take longer than finding both. So the remainders are
// compared by short estimates, and only those that still tie with the last one to be raised get
// longer ones.
part of percentage

// This is 1, 0 or -1, as one number is more than, equal to or less than another.
type Sign = Int where -1 <= it <= 1

// Remainders only get estimates once their 64 leading places have tied, so the doubling of the
// binary digits goes on from there.
const first_digit_count = 128

// Finding an anchor takes about one division for each of its bits, and it saves digits in the
// estimate of each distinct remainder. So where those are few, longer estimates cost less than a
// long anchor. A word for each is a rough balance, and no answer depends on it.
const anchor_bits_per_rival = 64

// Returns a flag for each cut, which is set for the `count` largest remainders. Of equal ones, the
// earlier goes first. The order is proved but the count isn't, so the sum has to be checked.
fn largest_remainders(cuts: [Cut], count: Int) -> List<Bool> {
  claim are_largest(result, cuts)

  if count == 0 { return List.filled(cuts.size, false) }
  standings = standings_at(cuts, count)
  last = tied_in(standings)[places_left(standings, count) - 1]
  List.filled_by(cuts.size, at => {
    not cuts[at].remainder.is_zero() and (standings[at] > 0 or (standings[at] == 0 and at <= last))
  })
}

// Returns each cut's standing, which compares its remainder with the one in this place. The largest
// is in place 1.
//
// The loop ends because two unequal remainders are at least one over the product of their
// denominators apart, so enough digits give them different estimates. That isn't proved.
fn standings_at(cuts: [Cut], place: Int) -> List<Sign> {
  claim are_standings(result, cuts) and are_ties_equal(result, cuts)

  var ranking = Ranking(cuts, place), digit_count = first_digit_count
  loop {
    invariant ranking.is_right_for(cuts) and digit_count > 0

    rivals = ranking.rivals()
    if have_one_remainder(cuts, rivals) {
      proof ties_are_equal(ranking.standings, cuts, ranking.originals, cuts[sample_of(rivals)])
      return take ranking.standings
    }

    ranking.narrow(cuts, rivals, digit_count)
    digit_count *= 2
  }
}

type Ranking {
  place: Int,
  // A cut is tied, with a standing of 0, until it's been told apart from the one in that place.
  standings: List<Sign>,
  // For each cut, the one whose estimate serves for it, so that copies don't each need their own.
  originals: List<Int>,
}

fn Ranking.new(cuts: [Cut], place: Int) -> Ranking {
  claim result.is_right_for(cuts)

  standings = by_leading_places(cuts, place)
  originals = find_originals(cuts, tied_in(standings))
  Ranking { place, standings, originals }
}

// Returns the original of each tied cut, so one with copies is repeated.
fn Ranking.originals_of_tied(self) -> List<Int> {
  claim @are_tied_among(result)

  tied_in(@standings).map(at => @originals[at])
}

// Returns each of those originals once. There's always one, for the cut that's in the place.
fn Ranking.rivals(self) -> List<Int> {
  claim @are_tied_among(result)

  Set.of(@originals_of_tied()).keys()
}

// Breaks the ties that estimates with this many digits can.
fn Ranking.narrow(edit self, cuts: [Cut], rivals: [Int], digit_count: Size) {
  proved require @is_right_for(cuts), digit_count > 0
  claim @is_right_for(cuts)

  anchor = anchor_for(cuts, rivals, digit_count)
  estimates = estimates_of(cuts, rivals, anchor, digit_count)
  edge = estimate_in_place(@originals_of_tied(), estimates, places_left(@standings, @place))
  narrowed = List<Sign>.filled_by(cuts.size, at => {
    if @standings[at] == 0 { estimates[@originals[at]].compare(edge) } else { @standings[at] }
  })

  proof estimates_break_ties(
    narrowed, @standings, cuts, @originals, estimates, edge, anchor, digit_count,
  )
  @standings = narrowed
}

fn estimates_of(
  cuts: [Cut],
  chosen: [Int],
  anchor: Anchor,
  digit_count: Size,
) -> Map<Int, Estimate> {
  require digit_count > 0
  claim are_estimates(result, cuts, anchor, digit_count)

  var estimates = Map<Int, Estimate>()
  for at in chosen { estimates[at] = estimate(cuts[at], anchor, digit_count) }
  estimates
}

// The largest is in place 1, and a cut takes one place for each time that it's listed.
fn estimate_in_place(
  take chosen: List<Int>,
  estimates: Map<Int, Estimate>,
  place: Int,
) -> Estimate {
  sorted.select_nth(
    edit chosen,
    place - 1,
    (one, other) => estimates[one].compare(estimates[other]) > 0,
  )
  estimates[chosen[place - 1]]
}

fn by_leading_places(cuts: [Cut], place: Int) -> List<Sign> {
  claim are_standings(result, cuts)

  var leadings = cuts.map(each => each.leading)
  sorted.select_nth(edit leadings, place - 1, (one, other) => one > other)
  edge = leadings[place - 1]
  prove every one in cuts {
    every other in cuts {
      if one.leading > other.leading { one.lead_over(other) > 0 }
    }
  } by {
    leading_places_keep_order(one, other)
  }

  cuts.map(each => Int(each.leading > edge) - Int(each.leading < edge))
}

// Returns the positions of the cuts that are tied.
fn tied_in(standings: [Sign]) -> List<Int> {
  claim every at, standing in standings {
    if standing == 0 { result.has(at) }
  }

  List.filled_by(standings.size, at => at).filter(at => standings[at] == 0)
}

// How many of the first places go to the cuts that are tied.
fn places_left(standings: [Sign], places: Int) -> Int { places - standings.count(each => each > 0) }

// Returns, for each of the tied cuts, the first of them with the same remainder and denominator.
// Any other cut stands for itself.
fn find_originals(cuts: [Cut], tied: [Int]) -> List<Int> {
  claim are_copies(result, cuts)

  var originals = List.filled_by(cuts.size, at => at), seen = Map<([u64], [u64]), Int>()
  for at in tied {
    invariant every key, first in seen {
      0 <= first < cuts.size
        and key == (cuts[first].remainder.limbs[..], cuts[first].denominator.limbs[..])
    }

    originals[at] = seen.get_or_insert((cuts[at].remainder.limbs, cuts[at].denominator.limbs), at)
  }

  originals
}

// Any rival would give the same standings. Only the time depends on the choice.
fn sample_of(rivals: [Int]) -> Int { rivals[rivals.size / 2] }

fn have_one_remainder(cuts: [Cut], rivals: [Int]) -> Bool {
  sample = cuts[sample_of(rivals)]
  rivals.all(at => cuts[at].has_remainder_of(sample))
}

fn Cut.has_remainder_of(self, other: Cut) -> Bool {
  claim result == (@lead_over(other) == 0)

  if @denominator == other.denominator { return @remainder.compare(other.remainder) == 0 }
  @remainder.mul(other.denominator).compare(other.remainder.mul(@denominator)) == 0
}

// Different short multiples of one long fraction only have close remainders if those are close to a
// short fraction, as they are to 1 after a run of tries that nearly always works. Their distances
// from that anchor then differ in their first few digits. Any anchor keeps the order, so a poor one
// only costs time.
type Anchor { top: Nat, bottom: Nat } where not bottom.is_zero()

// The rivals have only tied in half of these digits so far, so a longer anchor might be near the
// sample alone.
fn anchor_for(cuts: [Cut], rivals: [Int], digit_count: Size) -> Anchor {
  anchor_near(cuts[sample_of(rivals)], min(digit_count / 2, anchor_bits_per_rival * rivals.size))
}

// Returns the last of the remainder's convergents whose denominator fits in these bits.
fn anchor_near(cut: Cut, bits: Size) -> Anchor {
  // Only the remainder's first places are read, which keeps the numbers short. Two fractions that
  // fit can agree in 2 * bits places, and the rest are a margin for what's cut off.
  places = 3 * bits
  one = Nat.from_u64(1)
  var high = one.shl(places), low = divided(cut.remainder.shl(places), cut.denominator).quotient
  var anchor = Anchor { top: Nat.zero(), bottom: one }, before = (one, Nat.zero())
  while high.div_rem(low) is some(step) {
    top = anchor.top.mul(step.quotient).add(before.0)
    bottom = anchor.bottom.mul(step.quotient).add(before.1)
    if bottom.bit_length() > bits { break }
    before = (anchor.top, anchor.bottom)
    anchor = Anchor { top, bottom }
    high = replace(edit low, step.remainder)
  }

  anchor
}

// A remainder's distance from an anchor, times the anchor's denominator, as a float would hold it.
// That's `digits / 2^shift`, rounded toward 0, on the side of the anchor that `sign` gives.
type Estimate { sign: Sign, digits: Nat, shift: Size }

fn estimate(cut: Cut, anchor: Anchor, digit_count: Size) -> Estimate {
  require digit_count > 0
  claim result.is_for(cut, anchor, digit_count)

  offset =
    cut.remainder.mul(anchor.bottom).to_integer().sub(cut.denominator.mul(anchor.top).to_integer())
  if offset.is_zero() { return Estimate { sign: 0, digits: Nat.zero(), shift: 0 } }
  shift = digit_count + cut.denominator.bit_length() - offset.magnitude.bit_length()
  digits = divided(offset.magnitude.shl(shift), cut.denominator).quotient

  // The quotient has the right number of digits, or one more.
  extra = digits.bit_length() - digit_count
  found = Estimate { sign: offset.sign(), digits: digits.shr(extra), shift: shift - extra }
  spec top = offset.magnitude.value()
  proof drop_digits(top, cut.denominator.value(), shift, digits.value(), extra, digit_count)
  found
}

// The two must have the same anchor, and as many digits.
fn Estimate.compare(self, other: Estimate) -> Sign {
  claim result == @order(other)

  if @sign != other.sign { return (@sign - other.sign).sign() }
  if @shift != other.shift { return @sign * (other.shift - @shift).sign() }
  @sign * @digits.compare(other.digits)
}

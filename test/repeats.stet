// Repeated arrows or starts should cost only the time to go through them. A log is timed against
// the same question with its repeats added up, plus a few times as long as `Chain` takes to read a
// log of that length, so that the speed of the machine doesn't matter.
import random
import walks { Arrow, Chain, Start }
import ./common/answers { check_answer, rounded }
import ./common/chains { bought, left, site }
import ./common/timing { check_any_run, time_of }

const most_times_slower = 3
const most_readings = 10
const most_in_piece = 3

table Question | title: Str {
  endings      | "ending chances"
  visits       | "visits"
  shares       | "shares"
  steps        | "steps"
  arrivals     | "arrivals"
}

fn main() {
  for seed in 0..6 { check_drawn_logs(u64(seed)) }
  check_site()
}

// Any chain whose fractions are long will do. With a heavy unit, an arrow's repeats add up to more
// than an Int holds, and every chance is still the same.
fn check_drawn_logs(seed: u64) {
  var rng = random.new(seed), arrows = List<Arrow>()
  (size, first_end) = (40 + rng.below(20), 30 + rng.below(5))
  unit = if seed % 2 == 0 { 1 } else { Int.max_value() / most_in_piece }

  // The states from `first_end` on are in two closed groups, or in one.
  groups = if seed % 3 == 0 { 1 } else { 2 }
  for from in 0..size {
    for _ in 0..6 {
      to = rng.below(size)
      if from < first_end or (to >= first_end and (to - from) % groups == 0) {
        arrows.push(Arrow(from, to, 1 + rng.below(5000)))
      }
    }
  }

  var log = arrows.flat_map(arrow => {
    pieces(edit rng, arrow.weight).map(piece => Arrow(arrow.from, arrow.to, piece * unit))
  })

  rng.shuffle(edit log)
  chain = Chain(size, arrows)
  targets = chain.closed_groups.map(group => group.states[0])
  check_log("drawn log {seed}", chain, log, targets)

  starts = List.filled_by(size, state => Start(state, 1 + rng.below(20_000)))
  var visitors = starts.flat_map(start => {
    pieces(edit rng, start.weight).map(piece => Start(start.state, piece * unit))
  })

  rng.shuffle(edit visitors)
  check_mix("drawn mix {seed}", chain, targets[0], starts, visitors)
}

// Splits a weight unevenly. Some of the pieces are 0.
fn pieces(edit rng: random.Rng, weight: Int) -> List<Int> {
  var found = List<Int>(), rest = weight
  while rest > 0 {
    piece = min(rest, rng.below(most_in_piece + 1))
    found.push(piece)
    rest -= piece
  }

  found
}

// The log has a tenth as many clicks on each arrow as its weight in the site.
fn check_site() {
  arrows = site().arrows.map(arrow => Arrow(arrow.from, arrow.to, max(1, arrow.weight / 10)))
  added_up = Chain(102, arrows)
  var clicks = arrows.flat_map(arrow => List.filled(arrow.weight, Arrow(arrow.from, arrow.to)))
  is_right = clicks.size == 2_209_630
    and "{Chain(102, clicks).ending_percentages(0, decimals: 4)}" == "[2.6079%, 97.3921%]"
  check_answer("the site's clicks", is_right)
  check_log("clicks in order", added_up, clicks, [bought, left])
  var rng = random.new(1)
  rng.shuffle(edit clicks)
  check_log("shuffled clicks", added_up, clicks, [bought, left])

  visitors = List.filled_by(1_000_000, at => Start(at % 100))
  pages = List.filled_by(100, page => Start(page, 10_000))
  mixed = added_up.arrivals([bought]).of_mix(pages)
  shown = "{rounded(mixed.chance, 8)}, {rounded(mixed.mean_steps, 6)}"
  check_answer("the site's mix", shown == "0.02639227, 9.364798")
  check_mix("a million visitors", added_up, bought, pages, visitors)
}

fn check_log(title: Str, added_up: Chain, log: [Arrow], targets: [Int]) {
  reading = time_of(() => { _ = Chain(added_up.state_count, log) })
  logged = Chain(added_up.state_count, log)
  check_answer("{title}, groups", logged.closed_groups == added_up.closed_groups)
  for question in Question.all {
    var expected = ""
    plain = time_of(() => { expected = answer(added_up, question, targets) })
    full_title = "{title}, {question.title}"
    check_any_run(full_title, allowed_time(plain, reading), () => {
      check_answer(full_title, answer(logged, question, targets) == expected)
    })
  }
}

fn answer(chain: Chain, question: Question, targets: [Int]) -> Text {
  match question {
    :endings => "{chain.ending_chances(0)}"
    :visits => "{chain.expected_visits(0)}"
    :shares => "{chain.long_run_shares(0)}"
    :steps => "{chain.expected_steps(0, targets)}"
    :arrivals => "{chain.arrivals([targets[0]]).by_state}"
  }
}

fn check_mix(title: Str, chain: Chain, goal: Int, added_up: [Start], log: [Start]) {
  as_arrows = log.map(start => Arrow(start.state, goal, start.weight))
  reading = time_of(() => { _ = Chain(chain.state_count, as_arrows) })
  found = chain.arrivals([goal])
  expected = found.of_mix(added_up)
  plain = time_of(() => { _ = found.of_mix(added_up) })
  check_any_run(title, allowed_time(plain, reading), () => {
    check_answer(title, found.of_mix(log) == expected)
  })
}

fn allowed_time(plain: Duration, reading: Duration) -> Duration {
  plain * most_times_slower + reading * most_readings
}

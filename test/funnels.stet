// Where no arrow goes back, a question from one start should take about as long as the arrivals
// from all of them, or less. It's timed against those, so that the speed of the machine doesn't
// matter.
import random
import walks { Arrow, Chain, Fraction }
import ./common/answers { WrongAnswer, check_answer }
import ./common/timing { check_any_run, time_of }

const most_times_slower = 3

pub type Funnel { chain: Chain, start: Int, bought: Int, left: Int }

fn main() {
  for seed in 0..8 { check_drawn_funnel(u64(seed)) }

  chance = "99615136174670536596019/2{"0".repeat(23)}"
  check_funnel("2,000 segments and 20 weeks", by_formula(2000, 20), chance, Fraction(21))

  var rng = random.new(1)
  linked = weekly(500, 52, (_, _) => rng.below(500))
  buying = "{linked.chain.arrivals([linked.bought]).by_state[0].chance}"
  check_funnel("random links", linked, buying, Fraction(53))
  check_funnel("random links and numbers", renumbered(linked, edit rng), buying, Fraction(53))
}

// Each week has its own width. A segment may keep its walker, lose it or skip some weeks.
fn check_drawn_funnel(seed: u64) {
  var rng = random.new(seed), firsts: List<Int> = [0, 1], arrows = List<Arrow>()
  (weeks, most_links, most_ahead) = (12 + rng.below(12), 3 + rng.below(20), 1 + rng.below(3))
  for week in 1..=weeks { firsts.push(firsts[week] + 100 + rng.below(600)) }
  (bought, left) = (firsts[weeks + 1], firsts[weeks + 1] + 1)
  for to in 1..firsts[2] { arrows.push(Arrow(0, to, 1 + rng.below(9))) }
  for week in 1..=weeks {
    for from in firsts[week]..firsts[week + 1] {
      arrows += [Arrow(from, from, rng.below(2)), Arrow(from, left, rng.below(2))]
      for _ in 0..=rng.below(most_links) {
        next = week + 1 + rng.below(most_ahead)
        to = if next > weeks {
          bought
        } else {
          firsts[next] + rng.below(firsts[next + 1] - firsts[next])
        }

        arrows.push(Arrow(from, to))
      }
    }
  }

  funnel = renumbered(Funnel { chain: Chain(left + 1, arrows), start: 0, bought, left }, edit rng)
  (title, chain, start) = ("drawn funnel {seed}", funnel.chain, funnel.start)
  ended = chain.arrivals([funnel.bought, funnel.left]).by_state[start]
  steps = ended.mean_steps else fail WrongAnswer { title }
  check_funnel(title, funnel, "{chain.arrivals([funnel.bought]).by_state[start].chance}", steps)
}

pub fn by_formula(width: Size, weeks: Size) -> Funnel {
  weekly(width, weeks, (segment, link) => {
    (segment * (6 * link + 1) + segment / 7 + link * link) % width
  })
}

// Each segment has four links to the next week's, and in the last week it buys or leaves.
fn weekly(width: Size, weeks: Size, next_segment: fn(Int, Int) -> Int) -> Funnel {
  (bought, left) = (1 + weeks * width, 2 + weeks * width)
  var arrows = List.filled_by(width, segment => Arrow(0, 1 + segment))
  for week in 0..weeks {
    for segment in 0..width {
      from = 1 + week * width + segment
      if week == weeks - 1 {
        arrows += [Arrow(from, bought, 1 + segment % 9), Arrow(from, left, 9 - segment % 9)]
        continue
      }

      for link in 1..=4 {
        arrows.push(Arrow(from, 1 + (week + 1) * width + next_segment(segment, link), link))
      }
    }
  }

  Funnel { chain: Chain(left + 1, arrows), start: 0, bought, left }
}

fn renumbered(funnel: Funnel, edit rng: random.Rng) -> Funnel {
  var numbers = List.filled_by(funnel.chain.state_count, state => state)
  rng.shuffle(edit numbers)
  var arrows =
    funnel.chain.arrows.map(arrow => Arrow(numbers[arrow.from], numbers[arrow.to], arrow.weight))
  rng.shuffle(edit arrows)
  Funnel {
    chain: Chain(numbers.size, arrows),
    start: numbers[funnel.start],
    bought: numbers[funnel.bought],
    left: numbers[funnel.left],
  }
}

// slow/long_funnel.stet calls this too, on a larger funnel.
pub fn check_funnel(title: Str, funnel: Funnel, chance_of_buying: Str, steps: Fraction) {
  Funnel { chain, start, bought, left } = funnel
  allowed = time_of(() => { _ = chain.arrivals([bought]) }) * most_times_slower
  check_any_run("{title}, ending chances", allowed, () => { _ = chain.ending_chances(start) })
  check_any_run("{title}, visits", allowed, () => { _ = chain.expected_visits(start) })
  check_any_run("{title}, shares", allowed, () => { _ = chain.long_run_shares(start) })
  check_any_run("{title}, steps", allowed, () => {
    _ = chain.expected_steps(start, [bought, left])
  })

  group = chain.group_of(bought) else fail WrongAnswer { title }
  is_right = "{chain.ending_chances(start)[group]}" == chance_of_buying
    and chain.expected_steps(start, [bought, left]) == :finite(steps)
  check_answer(title, is_right)
}

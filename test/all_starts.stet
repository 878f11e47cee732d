// Answering for all starts mustn't cost a question for each. It's timed against one question about
// the same chain, so that the speed of the machine doesn't matter.
import walks { Arrival, Arrow, Chain, Fraction, Start }

const most_times_slower = 20

data WrongAnswer {}
data TooSlow {}

fn main() {
  (bought, left) = (100, 101)
  var arrows = List<Arrow>()
  for page in 0..100 {
    for link in 1..=8 {
      to = (page * (6 * link + 1) + page / 7 + link * link) % 100
      arrows.push(Arrow(page, to, 1 + (7919 * page * link + 4729 * link) % 50_000))
    }

    arrows += [Arrow(page, bought, 500 + page), Arrow(page, left, 20_000 + page)]
  }

  site = Chain(102, arrows)
  sales = site.arrivals([bought])
  every_page = List.filled_by(100, page => Start(page))
  is_right = sales.by_state[0].chance == site.ending_chances(0)[0]
    and rounded(sales.by_state[0]) == "0.026265, 9.543369"
    and rounded(sales.by_state[99]) == "0.026645, 9.646468"
    and rounded(sales.of_mix(every_page)) == "0.026593, 9.364024"

  if not is_right { fail WrongAnswer {} }
  one_start = least_time(() => { _ = site.ending_chances(0) })
  all_starts = least_time(() => { _ = site.arrivals([bought]) })
  mix = least_time(() => { _ = sales.of_mix(every_page) })
  Console.print("one start: {one_start}, all starts: {all_starts}, a mix: {mix}")
  if all_starts > one_start * most_times_slower or mix > one_start { fail TooSlow {} }
}

fn rounded(arrival: Arrival) -> Text {
  mean = arrival.mean_steps else fail WrongAnswer {}
  "{six_decimals(arrival.chance)}, {six_decimals(mean)}"
}

fn six_decimals(fraction: Fraction) -> Text {
  (fraction.nearest_float() else fail WrongAnswer {}).to_fixed(6)
}

// The best of a few runs leaves out the noise of a busy machine.
fn least_time<E>(work: fn() fails E) -> Duration {
  times = List.filled_by(3, _ => {
    began = Clock.monotonic()
    work()
    Clock.monotonic() - began
  })

  times.min() else panic("there were three runs")
}

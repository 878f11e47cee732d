// Answering for all starts mustn't cost a question for each. It's timed against one question about
// the same chain, so that the speed of the machine doesn't matter.
import walks { Arrival, Start }
import ./common/answers { check_answer, rounded }
import ./common/chains { bought, site }
import ./common/timing { check_best_runs }

const most_times_slower = 20

fn main() {
  chain = site()
  sales = chain.arrivals([bought])
  every_page = List.filled_by(100, page => Start(page))
  is_right = sales.by_state[0].chance == chain.ending_chances(0)[0]
    and shown(sales.by_state[0]) == "0.026265, 9.543369"
    and shown(sales.by_state[99]) == "0.026645, 9.646468"
    and shown(sales.of_mix(every_page)) == "0.026593, 9.364024"

  check_answer("the site's arrivals", is_right)
  check_best_runs(
    "all starts",
    most_times_slower,
    () => { _ = chain.ending_chances(0) },
    () => { _ = chain.arrivals([bought]) },
  )

  // A mix doesn't solve the chain again, so it gets no longer than the one question.
  check_best_runs(
    "a mix",
    1,
    () => { _ = chain.ending_chances(0) },
    () => { _ = sales.of_mix(every_page) },
  )
}

fn shown(arrival: Arrival) -> Text {
  "{rounded(arrival.chance, 6)}, {rounded(arrival.mean_steps, 6)}"
}

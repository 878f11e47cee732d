// The chains that several tests and scripts ask about.
import walks { Arrow, Chain }

// A gambler stakes one coin at a time, and stops with none or with `goal`. By default, she's the
// one in README.md.
pub fn gambler(goal: Size = 3, wins: Int = 2, losses: Int = 1) -> Chain {
  var arrows = List<Arrow>()
  for coins in 1..goal {
    arrows += [Arrow(coins, coins + 1, wins), Arrow(coins, coins - 1, losses)]
  }

  Chain(goal + 1, arrows)
}

pub const bought = 100
pub const left = 101

// Each of 100 pages has eight links, and from any of them a visitor may buy or leave.
pub fn site() -> Chain {
  var arrows = List<Arrow>()
  for page in 0..100 {
    for link in 1..=8 {
      to = (page * (6 * link + 1) + page / 7 + link * link) % 100
      arrows.push(Arrow(page, to, 1 + (7919 * page * link + 4729 * link) % 50_000))
    }

    arrows += [Arrow(page, bought, 500 + page), Arrow(page, left, 20_000 + page)]
  }

  Chain(102, arrows)
}

// State 2 leads to 50,000 spokes. Each splits its walkers between the ends 0 and 1, and the next
// splits them the other way, so the two ends are equally likely.
pub fn hub(different_weights: Int) -> Chain {
  var arrows = List<Arrow>()
  for spoke in 0..50_000 {
    (state, side, weight) = (spoke + 3, spoke % 2, 1 + spoke / 2 % different_weights)
    arrows += [Arrow(2, state), Arrow(state, side, weight), Arrow(state, 1 - side)]
  }

  Chain(50_003, arrows)
}

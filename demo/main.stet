// Three small chains: a shop's funnel, a board game and a repair cycle.
import walks { Arrow, Chain, Expectation }

// States are numbers, and a variant's cases make good names for them.
type Stage = browsing | cart | checkout | bought | left

fn moves(from: Stage, to: Stage, customers: Int) -> Arrow { Arrow(Int(from), Int(to), customers) }

fn funnel() {
  shop = Chain(Stage.all.size, [
    moves(:browsing, :browsing, 400),
    moves(:browsing, :cart, 250),
    moves(:browsing, :left, 350),
    moves(:cart, :browsing, 50),
    moves(:cart, :checkout, 150),
    moves(:cart, :left, 80),
    moves(:checkout, :cart, 30),
    moves(:checkout, :bought, 120),
  ])

  start = Int(Stage.browsing)
  Console.print("A shop's funnel")
  for number, chance in shop.ending_chances(start) {
    stage = Stage.all[shop.closed_groups[number].states[0]]
    Console.print("  chance of ending as {stage.name}: {chance}")
  }

  Console.print("  visits to the cart: {rounded(shop.expected_visits(start)[Int(Stage.cart)])}")
  Console.print("  steps until buying: {rounded(shop.expected_steps(start, [Int(Stage.bought)]))}")
  ends = [Int(Stage.bought), Int(Stage.left)]
  Console.print("  steps until buying or leaving: {rounded(shop.expected_steps(start, ends))}")

  to_checkout = shop.arrivals([Int(Stage.checkout)]).by_state[start]
  Console.print("  chance of reaching the checkout: {to_checkout.chance}")
  if shop.arrivals([Int(Stage.bought)]).by_state[start].mean_steps is some(mean) {
    Console.print("  mean steps of those who buy: {mean}, or {rounded(:finite(mean))}")
  }
}

const ladders = [
  (1, 38),
  (4, 14),
  (9, 31),
  (21, 42),
  (28, 84),
  (36, 44),
  (51, 67),
  (71, 91),
  (80, 100),
]

const snakes = [
  (16, 6),
  (47, 26),
  (49, 11),
  (56, 53),
  (62, 19),
  (64, 60),
  (87, 24),
  (93, 73),
  (95, 75),
  (98, 78),
]

fn board_game() {
  jumps = Map.of_pairs(ladders[..] + snakes[..])
  var rolls = List<Arrow>()
  for square in 0..100 {
    for roll in 1..=6 {
      // A roll that would pass the last square is wasted.
      landing = if square + roll > 100 { square } else { square + roll }
      rolls.push(Arrow(square, jumps.get(landing) else landing))
    }
  }

  board = Chain(101, rolls)
  turns = board.expected_steps(0, [100])
  Console.print("Snakes and Ladders")
  Console.print("  turns to finish: {rounded(turns)}")
  Console.print("  exactly: {turns}")
  in_64_bits = "{board.expected_steps(0, [100], max_bits: 64)}" catch e { "{e}" }
  Console.print("  in 64 bits: {in_64_bits}")
}

// A machine runs by day, and at night it's either parked or repaired.
fn repair_cycle() {
  names = ["running well", "running worn", "parked", "being repaired"]
  machine = Chain(4, [
    Arrow(0, 2),
    Arrow(1, 2, 1),
    Arrow(1, 3, 3),
    Arrow(2, 0, 9),
    Arrow(2, 1, 1),
    Arrow(3, 0),
  ])
  Console.print("A repair cycle, with a period of {machine.closed_groups[0].period}")
  figures = machine.long_run_percentages(0, decimals: 2)
  for state, share in machine.long_run_shares(0) {
    Console.print("  {names[state]}: {share} of the time, or {figures[state]}")
  }
}

fn rounded(expectation: Expectation) -> Text {
  if expectation is :finite(count) and count.nearest_float() is some(float) {
    return "about {float.to_fixed(2)}"
  }

  "{expectation}"
}

fn main() {
  funnel()
  board_game()
  repair_cycle()
}

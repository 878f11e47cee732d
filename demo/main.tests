import system { FakeLog, FakeStdout }

// The board game's fraction was also worked out with Python's fractions.
const expected = """
  A shop's funnel
    chance of ending as bought: 12/55
    chance of ending as left: 43/55
    visits to the cart: about 0.51
    steps until buying: infinite
    steps until buying or leaving: about 2.60
    chance of reaching the checkout: 75/311
    mean steps of those who buy: 1147/275, or about 4.17
  Snakes and Ladders
    turns to finish: about 39.23
    exactly: 225837582538403273407117496273279920181931269186581786048583/5757472998140039232950575874628786131130999406013041613400
    in 64 bits: overflow: a fraction needs more than 64 bits
  A repair cycle, with a period of 2
    running well: 39/86 of the time, or 45.35%
    running worn: 2/43 of the time, or 4.65%
    parked: 20/43 of the time, or 46.51%
    being repaired: 3/86 of the time, or 3.49%
  """

test "the demo prints its three chains" {
  var stdout = FakeStdout.new()
  code = with Console = edit stdout, Log = FakeLog.new() { main() }
  expect code == 0
  expect stdout.out.utf8_lossy() == "{expected}\n"
}

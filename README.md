# walks
Where random walks end: a Stet package that analyzes a Markov chain in exact fractions. Give it numbered states and arrows with integer weights. It finds the closed groups that a walker can never leave, their periods, the chance of ending in each, the expected visits, the long-run shares, the expected steps to a target, and the chance and the time to reach a goal from every state. For a report, it gives the ending chances and the shares as percentages too.

Add it to your project with `stet add DIR local/walks`, where DIR is this folder.

```stet
import local/walks { Arrow, Chain, Start }

fn main() {
  // A gambler has 0 to 3 coins, wins a coin twice as often as she loses one, and stops at 0 or 3.
  // An arrow is from, to and weight.
  game = Chain(4, [Arrow(1, 2, 2), Arrow(1, 0, 1), Arrow(2, 3, 2), Arrow(2, 1, 1)])

  Console.print("{game.closed_groups.map(group => group.states)}")  // [[0], [3]]
  Console.print("{game.ending_chances(1)}")  // [3/7, 4/7]
  Console.print("{game.expected_visits(1)}")  // [infinite, 9/7, 6/7, infinite]
  Console.print("{game.long_run_shares(1)}")  // [3/7, 0, 0, 4/7]
  Console.print("{game.expected_steps(1, [0, 3])}")  // 15/7
  Console.print("{game.expected_steps(1, [3])}")  // infinite

  // For a report, as percentages that add up to 100%.
  Console.print("{game.ending_percentages(1)}")  // [42.9%, 57.1%]
  Console.print("{game.long_run_percentages(1, decimals: 0)}")  // [43%, 0%, 0%, 57%]

  // From each state, her chance of getting to 3 coins, and the mean steps of the games that do.
  wins = game.arrivals([3])
  Console.print("{wins.by_state}")  // [(0, absent), (4/7, 18/7), (6/7, 11/7), (1, 0)]
  Console.print("{game.arrivals([3], avoid: [1]).by_state[2].chance}")  // 2/3

  // The same, if she's as likely to begin with 1 coin as with 2. A start is a state and a weight.
  Console.print("{wins.of_mix([Start(1, 1), Start(2, 1)])}")  // (5/7, 69/35)
}
```

demo/main.stet has a shop's funnel, Snakes and Ladders and a repair cycle. Build it with `stet build demo/main.stet -o tmp/demo`, and run `tmp/demo`.

| Call | What it gives |
|-|-|
| `Chain(state_count, arrows)` | A chain. Arrows between the same states add up, and a state with no weight on any arrow out keeps its walker. It fails with `NoSuchState`, `NegativeWeight`, or `ChainTooLarge` beyond 2^30 states and arrows in all. |
| `closed_groups` | Each closed group's `states` and `period`, in the order of their lowest states. |
| `group_of(state)` | The position of the state's closed group, or none. |
| `ending_chances(start)` | The chance of ending in each closed group. |
| `expected_visits(start)` | The expected visits to each state, counting the start. They're infinite in a closed group that the walk may enter. |
| `long_run_shares(start)` | The expected share of time in each state. For a group's own steady state, start in that group. |
| `ending_percentages(start, decimals)`, `long_run_percentages(start, decimals)` | The ending chances or the long-run shares, each as a `Percentage`. `decimals` is 1 unless you give it, and outside 0 to 30 they fail with `DecimalsOutOfRange`. |
| `expected_steps(start, targets)` | The expected steps until the walk is first in a target. That's 0 if it starts in one. |
| `arrivals(goals, avoid)` | An `Arrival` for each start, in `by_state`. A walk stops when it's first in a state of either list, and arrives if that's a goal. `avoid` is empty unless you give it. It fails with `NoSuchState`, or `AvoidedGoal` for a state that's in both lists. |
| `of_mix(starts)`, on that answer | The `Arrival` of a walk whose start is drawn in proportion to the weights, without solving the chain again. It fails with `NoSuchState`, `NegativeStartWeight` or `NoPositiveWeight`. |

An `Arrival` has the `chance` of arriving, and the `mean_steps` of just the walks that arrive, which is none if the chance is 0. Visits and steps are an `Expectation`, which is `:finite(fraction)` or `:infinite`. A `Fraction` is in lowest terms, and has a `numerator` and a `denominator` (each a `big.Nat`), `add`, `mul`, `compare`, `to_ints` and `nearest_float`. Only the last of those rounds, and it rounds a very small chance to 0.

## Percentages
A `Percentage` prints with exactly its decimals, as in 42.9%, 0.500% or 43%. Its `value()` is a `Fraction`, such as 429/1000 for 42.9%.

A list of figures always adds up to exactly 100%, and is as close to the exact answers as such a list can be. Each answer is rounded down, and the units of the last place that are then missing go to the largest remainders. **Of equal remainders, the one that's earlier in the list is rounded up first.** So three equal chances are 33.4%, 33.3% and 33.3%.

A figure is less than one unit of its last place from the exact answer, so one that fits in the decimals is shown as it is. A very small chance can show as 0.0%, so ask the exact question to learn whether something is impossible.

## Overflow
The six calls that take a `start`, `arrivals` and `of_mix` each take `max_bits`, which is 16,384 unless you pass another, as in `game.ending_chances(1, max_bits: 100_000)`. They fail with `Overflow` if a numerator or a denominator needs more bits than that, either in the answer or along the way. So a larger limit may succeed even where the answer is small. `to_ints` fails the same way if a fraction doesn't fit in two Ints. For percentages, the limit is on the exact answer and not on the figures, so they overflow exactly when the exact question does.

These limits are enough:
- **For the six calls that take a `start`,** twice the sum of the bit lengths of the states' total weights, where a state with no arrow out counts as one bit.
- **For `arrivals`,** that plus the bit length of the number of states. Goals and states whose chance is 0 can be left out of the sum, since their arrows never cause overflow. A mean often needs twice the bits of its chance.
- **For `of_mix`,** what's enough for its `arrivals`, plus the bit length of the mix's total weight.

## Time
The limit is on the size of the numbers, and not on time. Each call but `of_mix` solves the chain anew, and finding that it overflows can take as long as solving it.

These times were measured with `stet build`, on one core. **Each holds for just the chain that's named,** and another of the same shape and size can take a hundred times as long.

| Chain | Question | About |
|-|-|-|
| A line of 100,000 states, with equal weights each way | Ending chances, or arrivals | 0.3 s, or 0.7 s |
| A line of 5,000 states, with weights of 2 forward and 1 back | Ending chances, or arrivals | 0.2 s, or 2 s |
| A one-way ring of 100,000 states, or 1,000,000 | Shares | 0.3 s, or 3 s |
| A two-way ring of 50,000 states, with equal weights | Shares | 0.3 s |
| That ring, with weights of 2 forward and 3 back, which swap every 2,500 states | Shares | 25 s |
| A hub of 50,000 spokes, which each lead to the same two ends | Ending chances | 0.2 s |
| A 30 by 30 grid, or 60 by 60, whose links have one weight from 1 to 9 both ways | Shares | 1 s, or 60 s |
| 100 states that are all linked, or 200, with one weight from 1 to 1,000 both ways | Shares | 0.5 s, or 7 s |
| 500 states, or 1,000, that each have three random arrows with weights from 1 to 9 | Shares | 1 s, or 15 s |
| 1,000 states that each have an arrow of weight 1 to every later one | Steps, or arrivals | 0.6 s, or 7 s |
| A one-way funnel of 2,000 segments and 52 weeks, where each segment has four arrows with weights from 1 to 4 | Ending chances, or arrivals | 2 s, or 3 s |
| A site of 100 pages that each have ten arrows, with weights up to 5,000 | Ending chances, or arrivals | 0.2 s, or 0.4 s |
| That site as a log of 2.2 million clicks, which `Chain` reads in 0.15 s | Ending chances, or arrivals | 0.5 s, or 0.8 s |

**What makes a chain slower:**
- **Long fractions.** Reducing one takes time in proportion to the square of its length, and a call may do that for every arrow. Fractions grow with each state whose weights differ or don't cancel, and the slow ring above has shares of up to 4,000 bits. A short answer can need long fractions along the way.
- **Tangles.** Where many routes cross and lead back, solving the chain ties most of its states to each other, as in the grids and the random chains. Doubling the states then takes 8 to 15 times as long.
- **`arrivals`** finds a chance and a mean for every state. On most of the chains above, that takes up to three times as long as another question. It's ten times or more where its fractions are longer or harder to reduce, as on the line of 5,000 and the 1,000 states with arrows to every later one.

Where no arrow goes back, a question from one start takes about as long as `arrivals` or less, however the states are numbered. The exception is a funnel whose visits are much longer fractions than its arrivals, since such a question works out the visits to every state. With 500 weeks of 4 segments and then 20 weeks of 2,000, the ending chances take 5 s, against 0.7 s.

Repeated arrows and starts only add the time to go through them, which each call does anew. A mix of a million starts on the site takes under 0.1 s.

Percentages take about as long as the exact answer, with any number of decimals. Rounding adds about 0.3 s for a million short fractions. That only shows where there's nothing to solve, as with a sure ending among a million groups, which takes three times as long.

## What's proved and what's tested
The claims are in walks.stet, arrivals.stet, in_percent.stet, percentage.stet and fraction.stet, and meaning.stet defines their terms. `stet prove --list-claims` prints them. They're about calls that return, and they assume the claims of Stet's `big` and `std`. An answer is proved right when it's given, but a question may give `Overflow` in its place, except where a rule below says that it can't.

**Proved:**
- **Groups.** A walker can never leave a closed group, and can get from each of its states to every other. No such group is missed or listed twice. The groups and their states are in order, and `group_of` agrees with them.
- **Periods.** A period is the greatest common divisor of the lengths of its group's round trips, or 1 for a state with no arrow out.
- **Ending chances** sum to exactly one, and a group has a chance exactly when it can be reached. If only one group can be reached, they never overflow under a limit of 1 bit or more.
- **Long-run shares** sum to exactly one, and a state has a share exactly when it's in a closed group that can be reached. Those are also exactly the states whose **expected visits** are infinite.
- **Expected steps** are infinite exactly when the walk can get, before it meets a target, to a state from which no route leads to one. Overflow is never reported in place of that answer.
- **A chance of arriving** is 0, and its mean absent, exactly when no route leads to a goal without meeting an avoided state. It's 1 exactly when the walk can't fail to arrive, and it's never more. With nothing avoided, it's 1 exactly where the expected steps are finite, and then the mean equals them.
- **A mix's** chance is the average of its starts' chances, by their weights. Its mean is the average of their means, where each start counts for its weight times its chance. Its chance is 0 exactly when every start that has weight has a chance of 0, and likewise for 1.
- **Percentages** have the decimals that were asked for, and each is less than one unit of its last place from the exact answer. No other list that adds up to 100% has a smaller total error, and in a tie the earlier figure is rounded up. No limit changes a figure, and `value` is exact. With 0 to 30 decimals, these two questions overflow exactly when the exact ones do.
- **Nothing else is rounded.** Any two limits that give an answer give the same one, and no exact answer has a fraction that's over its limit. `Overflow` names the caller's limit, and only comes when the call has worked out a number that's over it, though the answer may not have needed that number.
- **Refusals.** A call is refused exactly when its input has one of these faults, and the failure is for a fault that's really there. `Chain`, `arrivals` and `of_mix` also name the right state or arrow.
  - For a question: a start, a target, a goal or an avoided state that isn't a state, a goal that's also avoided, or decimals outside 0 to 30.
  - For a mix: a start that isn't a state, a negative weight, or no positive weight.
  - For a chain: an arrow whose end isn't a state, a negative weight, or more than 2^30 states and arrows. A chain that's accepted keeps exactly the arrows that have weight.
- **Fractions** are in lowest terms, so `==` compares values. `add`, `mul` and `compare` are exact. `to_ints` gives the exact numbers, and fails exactly when one doesn't fit.

**Checked on every call,** with a panic if it's ever false:
- Elimination isn't proved. What it proposes is checked against the balance equations of the caller's own arrows, start and targets. For `arrivals`, it's checked against equations that look one step ahead from every state. It's proved that each check is right, that each chance, mean, number of visits, share and number of steps is read correctly from what passed it, and that the equations allow only that answer. So a mistake in elimination can't give a wrong number. The proofs of the sums, of which numbers are 0 or 1, and that a mean equals the expected steps, rest on these checks too.
- A list of percentages adds up to exactly 100%. It's proved that the largest remainders are rounded up first, but not that the right number of them are, so the proofs about percentages rest on this check.
- Reducing a fraction drops no remainder, and no step in finding a common divisor loses a carry. The proofs about fractions rest on those two checks.

**Only tested:**
- That those equations are the right ones. The proofs stop at those and at routes, and have no theory of probability. All the answers are compared with a model that solves other equations by Gauss-Jordan elimination, on every pattern of arrows among three states and on random chains. Large chains are compared with answers known from theory.
- That a call ends, and that none of the checks above panics.
- How large a limit is enough. In the tests, the limits above always are, and arrows out of a goal or a state whose chance is 0 need no bits. Multiplying each state's weights by its own factor costs only the bits of the largest factor, and a branching funnel needs bits for its depth and not its width.
- That a state with thousands of arrows doesn't make a chain slow, and that on a site of 100 pages, `arrivals` takes at most 20 times as long as one other question, and a mix less than one.
- That repeats add only the time to go through them, on the site's click log and on drawn logs and mixes. Their answers are compared with those of the same weights added up.
- That on the one-way funnels that are tested, a question from one start takes at most three times as long as `arrivals`.
- That percentages take at most three times as long as the exact answer, on rings, on a line, and on chains whose remainders nearly tie after long runs of tries. The longest runs, and the largest funnel, are scripts in slow/, which `stet test` doesn't run.
- Which state `NoSuchState` names in the six calls that take a `start`, the text of fractions, percentages and failures, and `nearest_float`.

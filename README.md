# walks
This Stet package says where a random walk ends, and how long that takes. A customer funnel, a board game or a repair cycle can be drawn as numbered states, with weighted arrows between them. That's a Markov chain: at each step, a walker takes an arrow out of its state, with a chance in proportion to the arrow's weight.

Sooner or later, the walker enters a *closed group* of states, which it can never leave. The package finds those groups, the chance of ending in each, the expected visits to each state, the share of time spent there in the long run, and the chance and the time to reach a goal. Its answers are exact fractions, and it only rounds when you ask it to.

## Getting started
Make a project and add the package to it, where DIR is the path of this folder.

```sh
stet new game tool empty
cd game
stet add DIR local/walks
```

Put this in src/main.stet, and run it with `stet run`. It prints what the comments show.

```stet
import local/walks { Arrow, Chain, Start }

fn main() {
  // A gambler has 0 to 3 coins, wins a coin twice as often as she loses one, and stops at 0 or 3.
  // An arrow is from, to and weight.
  game = Chain(4, [Arrow(1, 2, 2), Arrow(1, 0, 1), Arrow(2, 3, 2), Arrow(2, 1, 1)])

  Console.print("{game.closed_groups.map(group => group.states)}")  // [[0], [3]]
  Console.print("{game.ending_chances(1)}")  // [3/7, 4/7]
  Console.print("{game.expected_visits(1)}")  // [infinite, 9/7, 6/7, infinite]
  Console.print("{game.long_run_shares(1)}")  // [3/7, 0, 0, 4/7]
  Console.print("{game.expected_steps(1, [0, 3])}")  // 15/7
  Console.print("{game.expected_steps(1, [3])}")  // infinite

  // For a report, as percentages that add up to 100%.
  Console.print("{game.ending_percentages(1)}")  // [42.9%, 57.1%]
  Console.print("{game.long_run_percentages(1, decimals: 0)}")  // [43%, 0%, 0%, 57%]

  // From each state, her chance of getting to 3 coins, and the mean steps of the games that do.
  wins = game.arrivals([3])
  Console.print("{wins.by_state}")  // [(0, absent), (4/7, 18/7), (6/7, 11/7), (1, 0)]
  Console.print("{game.arrivals([3], avoid: [1]).by_state[2].chance}")  // 2/3

  // The same, if she's as likely to begin with 1 coin as with 2. A start is a state and a weight.
  Console.print("{wins.of_mix([Start(1, 1), Start(2, 1)])}")  // (5/7, 69/35)
}
```

### The questions
| Call | What it does |
|-|-|
| `Chain(state_count, arrows)` | It makes a chain whose states are numbered from 0. Arrows between the same states add up, and a state with no weight on any arrow out keeps its walker. |
| `closed_groups` | It lists each group's `states`, in ascending order, and its `period`. The groups are in the order of their lowest states. |
| `group_of(state)` | It gives the position of the state's closed group, or none. |
| `ending_chances(start)` | It gives the chance of ending in each closed group. |
| `expected_visits(start)` | It gives the expected visits to each state, counting the start. |
| `long_run_shares(start)` | It gives the expected share of time in each state. For a group's own steady state, start in that group. |
| `ending_percentages(start, decimals)`, `long_run_percentages(start, decimals)` | They give the ending chances or the shares as percentages, with one decimal by default. |
| `expected_steps(start, targets)` | It gives the expected steps until the walk is first in a target. That's 0 if it starts in one. |
| `arrivals(goals, avoid)` | It gives an `Arrival` for every start, in `by_state`. A walk stops when it's first in a state of either list, and arrives if that's a goal. You can leave out `avoid`. |
| `of_mix(starts)`, on that answer | It gives the `Arrival` of a walk whose start is drawn in proportion to the weights, without solving the chain again. |

An `Arrival` has the `chance` of arriving, and the `mean_steps` of just the walks that arrive, which is none if the chance is 0. Visits and steps are `:finite(fraction)` or `:infinite`. A `Fraction` has a `numerator` and a `denominator`, each a `big.Nat`, and the methods `add`, `mul`, `compare`, `to_ints` and `nearest_float`. Only the last of those rounds, and it rounds a very small chance to 0.

A call fails with `NoSuchState` if you name a state that doesn't exist. `Chain` also refuses a `NegativeWeight`, and more than 2^30 states and arrows in all (`ChainTooLarge`). A goal can't be avoided too (`AvoidedGoal`), and decimals run from 0 to 30 (`DecimalsOutOfRange`). A bad mix fails with `NegativeStartWeight` or `NoPositiveWeight`. A question whose fractions grow too long fails with [`Overflow`](#overflow).

## What's proved and what's only tested
The proofs are about calls that return, and they rely on the claims of Stet's own libraries. A question may overflow in place of answering, unless a rule says that it can't.

### These rules are proved
- A walker can never leave a closed group, and can get from each of its states to every other. Every such group is listed once, in order, and `group_of` agrees with the list.
- A group's period is the greatest common divisor of the lengths of its round trips. It's 1 for a state with no arrow out.
- The ending chances sum to exactly one, and just the groups that can be reached have a chance. If there's only one of those, the chances fit any limit of 1 bit or more.
- The long-run shares sum to exactly one. A state has a share exactly when it's in a closed group that can be reached, and that's also exactly when its expected visits are infinite.
- The expected steps are infinite exactly when the walk might never arrive, because it can first get to a state with no route to a target. That answer never overflows.
- A chance of arriving is 0, and has no mean, exactly when no route leads to a goal without meeting an avoided state. It's 1 exactly when the walk can't fail to arrive, and it's never more. With nothing avoided, it's 1 exactly where the expected steps are finite, and then the mean equals them.
- A mix's chance is the weighted average of its starts' chances. Its mean is the average of their means, where each counts for its weight times its chance.
- Each percentage has the decimals that you asked for, and is less than one unit of its last place from the exact answer. No other list that adds up to 100% has a smaller total error, and in a tie the earlier figure is rounded up. Percentages overflow exactly when the exact question does.
- The limit on a fraction's length never changes an answer, and no exact answer exceeds it. A call only overflows if it has really worked out a number that's too long.
- A call is refused exactly when its input has one of the faults above, and for a fault that's really there. `Chain`, `arrivals` and `of_mix` also name the right state or arrow. An accepted chain's `arrows` are exactly those that have weight.
- Fractions are in lowest terms, so `==` compares values. `add`, `mul`, `compare` and a percentage's `value` are exact. So is `to_ints`, which fails exactly when a number doesn't fit in an Int.

### These rules are checked on every call
The proofs rest on three checks, and a call panics if one fails.
- The code that solves a chain isn't proved, so its answer is checked against the chain's own equations. It's proved that this check is right, that only one answer passes it, and that you get that answer. So a mistake in solving can't give you a wrong number.
- Each list of percentages is checked to add up to exactly 100%.
- Reducing a fraction is checked to lose no remainder and no carry.

### These things are only tested
- The equations are the right ones for a random walk, which the proofs take for granted. The tests compare every kind of answer with a separate model, on every pattern of arrows among three states and on random chains. They compare large chains with answers known from theory.
- Every call ends, and none of the three checks fails.
- The limits under [Overflow](#overflow) are enough, and a branching funnel needs bits for its depth and not its width.
- A state with thousands of arrows doesn't make a chain slow, and repeated arrows or starts add only the time to go through them.
- On a site of 100 pages, `arrivals` takes at most 20 times as long as a question from one start, and a mix no longer than one. On the tested one-way funnels, one start takes at most three times as long as `arrivals`. On the tested chains, percentages take at most three times as long as the exact answer.
- Answers and failures print correctly, `nearest_float` is right, and a question from one start names the right state in `NoSuchState`.

## Percentages
A `Percentage` prints with exactly its decimals, as in 42.9%, 0.500% or 43%. Its `value()` is a `Fraction`, such as 429/1000.

To make a list add up to 100%, each answer is rounded down, and the missing units go to the largest remainders. Ties go to the earlier figure, so three equal chances are 33.4%, 33.3% and 33.3%. A chance can show as 0.0% or 100.0% without being impossible or sure, so ask the exact question to learn that.

## Overflow
Each question that gives fractions or percentages takes a limit, as in `game.ending_chances(1, max_bits: 100_000)`. The default is 16,384. The call fails with `Overflow`, which names that limit, if a numerator or a denominator needs more bits, either in the exact answer or along the way. So a larger limit may succeed even where the answer is short. `to_ints` fails with `Overflow` too, if a fraction doesn't fit in two Ints.

These limits are enough:
- For a question from one start, take twice the sum of the bit lengths of the states' total weights. A state with no arrow out counts as one bit.
- For `arrivals`, add the bit length of the number of states. You can leave goals and states whose chance is 0 out of the sum, since their arrows never cause overflow.
- For `of_mix`, take what's enough for its `arrivals`, and add the bit length of the mix's total weight.

Multiplying each state's weights by a factor of its own changes no answer, and adds at most the bits of the largest factor to the limit that's needed.

## Time
Nothing limits a call's time. Each question but `of_mix` solves the chain anew, and finding that it overflows can take as long as solving it.

These times were measured with `stet build`, on one core. **Each holds for just the chain that's named,** and another of the same shape and size can take a hundred times as long.

| Chain | Question | About |
|-|-|-|
| A line of 100,000 states, with equal weights each way | Ending chances, or arrivals | 0.3 s, or 0.7 s |
| A line of 5,000 states, with weights of 2 forward and 1 back | Ending chances, or arrivals | 0.2 s, or 2 s |
| A one-way ring of 100,000 states, or 1,000,000 | Shares | 0.3 s, or 3 s |
| A two-way ring of 50,000 states, with equal weights | Shares | 0.3 s |
| That ring, with weights of 2 forward and 3 back, which swap every 2,500 states | Shares | 25 s |
| A hub of 50,000 spokes, which each lead to the same two ends | Ending chances | 0.2 s |
| A 30 by 30 grid, or 60 by 60, whose links have one weight from 1 to 9 both ways | Shares | 1 s, or 60 s |
| 100 states that are all linked, or 200, with one weight from 1 to 1,000 both ways | Shares | 0.5 s, or 7 s |
| 500 states, or 1,000, that each have three random arrows with weights from 1 to 9 | Shares | 1 s, or 15 s |
| 1,000 states that each have an arrow of weight 1 to every later one | Steps, or arrivals | 0.6 s, or 7 s |
| A one-way funnel of 2,000 segments and 52 weeks, where each segment has four arrows with weights from 1 to 4 | Ending chances, or arrivals | 2 s, or 3 s |
| A site of 100 pages that each have ten arrows, with weights up to 5,000 | Ending chances, or arrivals | 0.2 s, or 0.4 s |
| That site as a log of 2.2 million clicks, which `Chain` reads in 0.15 s | Ending chances, or arrivals | 0.5 s, or 0.8 s |

Long fractions make a chain slower, since reducing one takes time in proportion to the square of its length. So do tangles, where many routes cross and lead back, as in the grids and the random chains. Doubling the states then takes 8 to 15 times as long.

`arrivals` doesn't cost a question for each start. It usually takes up to three times as long as one, and ten times or more where its fractions are longer or harder to reduce.

Where no arrow goes back, a question from one start takes about as long as `arrivals` or less, however the states are linked or numbered. The exception is a funnel whose visits are much longer fractions than its arrivals. With 500 weeks of 4 segments and then 20 weeks of 2,000, the ending chances take 5 s, against 0.7 s.

A mix of a million starts on the site takes under 0.1 s. Percentages add about 0.3 s for a million short fractions. That only shows where there's nothing to solve, as with a sure ending among a million groups, which takes three times as long.

## Where things are
- walks.stet, arrivals.stet and percent_questions.stet have the public calls and their claims, whose terms are in meaning.stet. `stet prove --list-claims` prints the claims, and proofs/ holds their lemmas.
- routes.stet and groups.stet find where a walker can get to. elimination.stet solves a chain for tally.stet (one start), outcomes.stet (all starts) and steady_state.stet (the long run), which check its answers with traffic.stet.
- fraction.stet, divisor.stet and sums.stet do the arithmetic. percentage.stet, rounding.stet and largest_remainders.stet make the percentages.
- A module's own tests are beside it. tests/ holds the tests that use the package as a caller would, and the separate model. `stet test` runs both kinds.
- test/ holds the scripts that run and time large chains, and test/common/ has their checks and the chains that they share with the tests. `stet test --scripts` runs them too.
- slow/ holds the scripts for the largest cases, which you run by hand, as in `stet build slow/long_funnel.stet -o tmp/slow && tmp/slow`.
- demo/main.stet has a shop's funnel, Snakes and Ladders and a repair cycle. Run it with `stet run demo/main.stet`.

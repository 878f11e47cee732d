# Reviews

## 2027-01-07, at f8d1b96
One bug, in speed. I found no wrong answer and no panic.

### What I tried
- Every question on 6,000 random chains of up to 45 states, against a separate model in Python's exact fractions. They had hubs, ties, repeated arrows, and weights from 0 to 2^63 - 1. Each was asked under just the limit that README.md calls enough. All 105,000 checks agreed, including the printed text, the percentages' values and `nearest_float`.
- The edges: chains of no state and of one, limits of 0, 1 and 2^56 bits, the least and greatest Int as arguments, bad mixes, chances at the bottom of a float's range, and a fraction of 250,000 bits.
- The times of about 30 large chains, among them dice boards, trees, stars, wheels, one-way funnels, urns and a hypercube, changing one argument at a time.

### Bug: percentages can take 6 to 16 times as long as the exact answer
**Input.** A job is tried up to 1,600 times, and fails one time in 1,000. Once it works, the walker goes round a ring of 40,000 states, where it stays for 1, 2, 3 or 4 steps on average.
- There are 41,601 states.
- For each i from 0 to 1,599, there are the arrows (i, i + 1, 1) and (i, 1601, 999). State 1600 has no arrow out.
- For each j from 0 to 39,999, there are the arrows (1601 + j, 1601 + (j + 1) mod 40,000, 1) and (1601 + j, 1601 + j, j mod 4).

Ask `long_run_percentages(0, decimals: 3)`, under the default limit.

**The right answer** comes in about the time of `long_run_shares(0)`. The ticket and NOTES.md say "about as long". The ticket's case 8 allows three times as long, and README.md says that rounding only shows where there's nothing to solve.

**What it did.** The figures are right (0.001%, 0.002%, 0.003% and 0.004% round the ring), but they take six times as long. The ratio depends on the decimals, and grows with the length of the fractions. The first row's times held in three runs of a `stet build` program.

| Chain | Exact | 1 decimal | 3 decimals |
|-|-|-|-|
| As above (30 decimals take as long as 3) | 0.46 s | 0.6 s | **3.0 s** |
| With 10,000 tries, and `max_bits: 110_000` | 2.8 s | 3.3 s | **46 s** |

`ending_percentages` does it too. In place of the ring, let the state after the tries lead to 40,000 endings with the weights 1, 2, 3, 4, 1, 2 and so on. With 3 decimals, that takes 4.1 s against 1.3 s. With 6,000 tries and `max_bits: 100_000`, it takes 27 s against 4.5 s.

### For the owner to decide
README.md or NOTES.md admits the first three, so I don't count them as bugs.
1. **A short answer can overflow.** On a circular board of 5,000 squares with two dice, every share is 1/5,000. Both the shares and the percentages give `Overflow` after 9 s, and a limit of 40,000 bits answers in 14 s. Ending chances of 1/2 and 1/2 overflow too, if one side goes through 1,700 retries at 999 to 1 that all end in the same state. The caller isn't told what limit would do.
2. **Equal answers can get different figures,** so that a list adds up to 100%. Three thirds are 33.4%, 33.3% and 33.3%, and a reader of a report could take that for a ranking. This is NOTES.md's open question.
3. **A call's time has no limit, even if its answer is short.** On a hypercube of 1,024 states, the expected steps from one corner to the opposite one are 74752/63, and took 36 s.
4. **`arrivals` can cost more than README.md's estimate** of two or three times another question, or twelve on a line with long fractions. With 1,000 states that each have an arrow to every later one, it takes 5.5 s against 0.3 s for `expected_steps`. I don't count it, since it answers for 1,000 starts, and is within the 20 times that the tests allow on a site.

## 2027-01-07, at f1c465b
A second review of the same code, which looked where the first didn't. Two more bugs, both in speed. I found no wrong answer and no panic. The first review's bug is still open.

### What I tried
- Using the package from a separate project, by `stet add`. README.md's example prints what its comments say.
- 1,146 random chains of 40 to 260 states, with up to four busy states. Each was asked again with its states renumbered and its arrows split and shuffled, under just the limit that README.md calls enough. For 969 of them, I searched for the tightest limit of each question, and then multiplied each state's weights by its own factor. The answers agreed, and the limits were as README.md and NOTES.md say.
- 100,000 pairs of long fractions against Python's, built to be hard to reduce: Fibonacci numbers, near powers of two, limbs of all ones, and quotients near 2^32 and 2^64. Their text, `add`, `mul`, `compare`, `bit_length` and `nearest_float` all agreed.
- The times of repeated arrows and starts, wide one-way funnels, race games, and lines and rings whose fractions are all long.

The times below are from a `stet build` program, under the default limit. Those in the two tables were seen in two runs.

### Bug 1: repeated arrows or starts take minutes, where the same chain or mix takes under a second
**Input.** A site's click log, with one `Arrow(from, to)` for each click. Take the 102 states and 1,000 arrows of the ticket's case 7, and change each weight w to max(1, floor(w/10)). That's the site with its clicks added up. For the log, give each of those arrows as that many arrows of weight 1, which makes 2,209,630.

For the mix, ask the added-up site for `arrivals([100])`. Then give `of_mix` a `Start(i mod 100)` for each i from 0 to 999,999, as a log of visitors would. Added up, that's 100 starts of weight 10,000.

**The right answer** comes in a second or so either way. README.md says that arrows between the same states add up, NOTES.md says the same of starts, and a weight is 1 unless given. So it's the same chain, no more tangled and with the same fractions, and `Chain` reads the whole log in 0.14 s. README.md also says that on a site of 100 pages a mix takes less than one question.

**What it did.** The answers are the same, but they take hundreds of times as long, or thousands for the mix. The time grows with the length of the log, and each question pays it again.

| Call | Added up | As a log |
|-|-|-|
| `ending_chances(0)` | 0.16 s | **40 s** |
| `arrivals([100])` | 0.35 s | **110 to 130 s** |
| `of_mix` | 0.01 s | **60 to 75 s** |

### Bug 2: on a wide one-way funnel, one start takes five minutes, where all starts take 3 s
**Input.** A customer begins in one of W segments, moves to one of four segments each week for L weeks, and then buys or leaves. No arrow goes back.
- State 0 is the start. Segment i of week s, both counted from 0, is state 1 + sW + i. Bought is state 1 + LW, and left is the last state, 2 + LW.
- State 0 has an arrow of weight 1 to each segment of week 0.
- Before the last week, segment i has an arrow of weight j to the next week's segment (i(6j + 1) + floor(i/7) + j²) mod W, for each j from 1 to 4.
- In the last week, segment i has arrows to bought with the weight 1 + (i mod 9), and to left with 9 - (i mod 9).

With W = 2,000 and L = 52, which makes 104,003 states, ask `ending_chances(0)`.

**The right answer** comes in a few seconds at most. The chance of buying is 9961512662725799003880082906190785218761453946419048687 / (2 × 10^55), which is under 200 bits. Python gets it in 0.2 s by carrying the chances forward a week at a time, and the package's own `arrivals([bought])` gets it for every start in 3 s. README.md says that a call's time depends on how tangled the chain is, "since exact answers grow with it", and that `arrivals` is the slower call. Here the answers stay short.

**What it did.** The chances are right, but they take 90 times as long as `arrivals`, and over 300 times as long as on a funnel of half the width.

| W | L | `arrivals([bought])` | `ending_chances(0)` |
|-|-|-|-|
| 1,000 | 52 | 1.3 s | 0.8 s |
| 2,000 | 20 | 0.5 s | **23 s** |
| 2,000 | 52 | 3 s | **310 s** |

On the middle row, `expected_visits`, `long_run_shares` and `expected_steps` take 23 to 27 s too, though the steps to bought or left are just 21. It isn't peculiar to that formula. With the next segments drawn at random and L = 52, a width of 500 takes 15 s against 0.8 s, and 1,000 takes 71 s against 1.5 s.

### For the owner to decide
**README.md's time for a line or a ring with long fractions can be 25 times too low.** It gives about 1 s for 50,000 to 100,000 states "if its fractions have thousands of bits". Take a ring of 50,000 states, where state i's weights forward and back are 3 and 2 if floor(i/2,500) is odd, and 2 and 3 if it's even. Its shares have up to 3,967 bits, and `long_run_shares(0)` takes 23 to 26 s. With equal weights it takes the 0.3 s that README.md gives, so the machine isn't the reason. I don't count it as a bug, since the answer prints as 108 MB, but a caller who plans by that table would be misled.

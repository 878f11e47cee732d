# Reviews

## 2027-01-07, at f8d1b96
One bug, in speed. I found no wrong answer and no panic.

### What I tried
- Every question on 6,000 random chains of up to 45 states, against a separate model in Python's exact fractions. They had hubs, ties, repeated arrows, and weights from 0 to 2^63 - 1. Each was asked under just the limit that README.md calls enough. All 105,000 checks agreed, including the printed text, the percentages' values and `nearest_float`.
- The edges: chains of no state and of one, limits of 0, 1 and 2^56 bits, the least and greatest Int as arguments, bad mixes, chances at the bottom of a float's range, and a fraction of 250,000 bits.
- The times of about 30 large chains, among them dice boards, trees, stars, wheels, one-way funnels, urns and a hypercube, changing one argument at a time.

### Bug: percentages can take 6 to 16 times as long as the exact answer
**Input.** A job is tried up to 1,600 times, and fails one time in 1,000. Once it works, the walker goes round a ring of 40,000 states, where it stays for 1, 2, 3 or 4 steps on average.
- There are 41,601 states.
- For each i from 0 to 1,599, there are the arrows (i, i + 1, 1) and (i, 1601, 999). State 1600 has no arrow out.
- For each j from 0 to 39,999, there are the arrows (1601 + j, 1601 + (j + 1) mod 40,000, 1) and (1601 + j, 1601 + j, j mod 4).

Ask `long_run_percentages(0, decimals: 3)`, under the default limit.

**The right answer** comes in about the time of `long_run_shares(0)`. The ticket and NOTES.md say "about as long". The ticket's case 8 allows three times as long, and README.md says that rounding only shows where there's nothing to solve.

**What it did.** The figures are right (0.001%, 0.002%, 0.003% and 0.004% round the ring), but they take six times as long. The ratio depends on the decimals, and grows with the length of the fractions. The first row's times held in three runs of a `stet build` program.

| Chain | Exact | 1 decimal | 3 decimals |
|-|-|-|-|
| As above (30 decimals take as long as 3) | 0.46 s | 0.6 s | **3.0 s** |
| With 10,000 tries, and `max_bits: 110_000` | 2.8 s | 3.3 s | **46 s** |

`ending_percentages` does it too. In place of the ring, let the state after the tries lead to 40,000 endings with the weights 1, 2, 3, 4, 1, 2 and so on. With 3 decimals, that takes 4.1 s against 1.3 s. With 6,000 tries and `max_bits: 100_000`, it takes 27 s against 4.5 s.

### For the owner to decide
README.md or NOTES.md admits the first three, so I don't count them as bugs.
1. **A short answer can overflow.** On a circular board of 5,000 squares with two dice, every share is 1/5,000. Both the shares and the percentages give `Overflow` after 9 s, and a limit of 40,000 bits answers in 14 s. Ending chances of 1/2 and 1/2 overflow too, if one side goes through 1,700 retries at 999 to 1 that all end in the same state. The caller isn't told what limit would do.
2. **Equal answers can get different figures,** so that a list adds up to 100%. Three thirds are 33.4%, 33.3% and 33.3%, and a reader of a report could take that for a ranking. This is NOTES.md's open question.
3. **A call's time has no limit, even if its answer is short.** On a hypercube of 1,024 states, the expected steps from one corner to the opposite one are 74752/63, and took 36 s.
4. **`arrivals` can cost more than README.md's estimate** of two or three times another question, or twelve on a line with long fractions. With 1,000 states that each have an arrow to every later one, it takes 5.5 s against 0.3 s for `expected_steps`. I don't count it, since it answers for 1,000 starts, and is within the 20 times that the tests allow on a site.

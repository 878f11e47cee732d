# Notes

## Open questions about the spec
- **How large is "too large to hold"?** SPEC.md doesn't say. 64 bits can't hold the length of a game of Snakes and Ladders, so fractions have big integers, and each question takes a limit, `max_bits`, which is 16,384 unless the caller gives another. It covers the numbers along the way too, so a question can overflow even though its answer would have fit. On a circular board of 20,000 squares with one die, every share is 1/20,000, and the default limit gives Overflow. The alternative is to limit only the answer, and then nothing would stop such a call from running for minutes or filling memory.
- **Should a call's time or memory be limited too?** Neither is. The expected steps across a 60 by 60 grid take about 45 s to report Overflow. A state takes about 350 bytes while a question is answered, so a chain can fill memory long before the 2^30 states at which it's refused. The alternative is a limit on work that the caller can set.
- **What does a walker do in a state that has no arrow out?** It stays there forever, so that state is a closed group with a period of 1. Refusing the chain would make every funnel spell out its end states.

## Rules that must always hold
1. The chances of ending in the closed groups sum to exactly one.
2. An expected time is called infinite exactly when the walk might never arrive.
3. A fraction too large to hold is reported as overflow, and is never silently rounded.
4. A walker can never leave a closed group, and can get from each of its states to every other. No such group is missed.
5. A group's period is the greatest common divisor of the lengths of its round trips.
6. Every chance, number of visits, number of steps and share is the exact answer for the weights that were given.
7. The long-run shares sum to exactly one, and are zero outside the closed groups that can be reached.
8. A fraction is always in lowest terms, so `==` compares values.

## Other rules
- A group's states are listed in ascending order.
- An arrow whose weight is 0 is never taken, but its states still have to exist.
- The weights out of a state may add up to more than an Int holds.
- A start or a target that isn't a state fails with `NoSuchState`, whatever the limit. Targets may repeat, and with no targets the expected steps are infinite.
- A long-run share is an average over time, so a periodic group has shares too.
- If a walk can end in only one closed group, its ending chances don't overflow under any limit of 1 bit or more.
- Multiplying each state's weights by a factor of its own changes no answer, and adds at most the bits of the largest factor to the limit that's needed.
- `nearest_float` gives 0 for a fraction that's too small for a float, and none for one that's too large.
- A `Fraction`'s own `add` and `mul` have no limit on size.

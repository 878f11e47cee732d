# Notes

## Rules that must always hold
1. Every chance, mean, number of visits, number of steps and share, for a state or a mix, is the exact answer for the weights that were given, or is reported as overflow. Only a percentage is rounded, and the caller asks for that.
2. The ending chances sum to exactly one, and so do the long-run shares. As percentages, each list sums to exactly 100%.
3. A long-run share is zero outside the closed groups that can be reached.
4. An expected time is called infinite exactly when the walk might never arrive.
5. A walker can never leave a closed group, and can get from each of its states to every other. No such group is missed.
6. A group's period is the greatest common divisor of the lengths of its round trips.
7. A chance of arriving is 0, and its mean steps are absent, exactly when no route leads to a goal without meeting an avoided state. It's 1 exactly when the walk can't fail to arrive, and it's never more. With nothing avoided, it's 1 exactly where the expected steps to those goals are finite, and then the mean steps equal them.
8. A fraction is always in lowest terms, so `==` compares values.
9. A percentage is less than one unit of its last place from the exact answer, so an answer that fits in the decimals is shown as it is. The same question always gives the same percentages, under any limit that answers it.
10. Percentages take about as long as the exact answer, whatever the decimals.
11. Splitting an arrow or a start into repeats, in any order, changes no answer, and adds only the time to go through them.

## Other rules
- An arrow or a start whose weight is 0 counts for nothing, but its states still have to exist.
- The weights out of a state, the repeats of one arrow and the weights of a mix may each add up to more than an Int holds.
- A chain's `arrows` and its refusals give each arrow as the caller did, and not added up. So a negative weight is refused even if a repeat would outweigh it.
- Any state may be a target, a goal or an avoided state, and those lists may repeat a state. With no targets, the expected steps are infinite.
- Bad input is refused whatever the limit, and never reported as overflow. If it has several faults, any one may be reported.
- A long-run share is an average over time, so a periodic group has shares too.
- A mix has its own limit, and doesn't inherit the one that its question was given.
- A call's memory isn't limited. A state takes hundreds of bytes while a question is answered, so a chain can fill memory long before the 2^30 states at which it's refused.
- A `Fraction`'s own `add` and `mul` have no limit on size, and `nearest_float` gives none for a fraction that's too large for a float.
- To add up to exactly 100%, a figure can be more than half a unit off. With 1 decimal, a ring of 100,000 equal states shows 0.1% for the first 1,000 and 0.0% for the rest. Wherever the nearest figures do add up to 100%, they're the ones given.

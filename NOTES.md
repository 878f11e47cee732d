# Notes

## Open questions about the spec
- **Must one start keep up with the arrivals on a one-way funnel whose visits are much longer fractions than its arrivals?** A question from one start is checked through the visits to every state, and those carry the bits of all the weeks before. So with 500 weeks of 4 segments and then 20 weeks of 2,000, the ending chances take 5 s, against 0.7 s for the arrivals. The visits need those numbers. The other questions could be found from the end, but that would take a second way to solve and prove them, so they aren't.

## Rules that must always hold
1. The chances of ending in the closed groups sum to exactly one. As percentages, they sum to exactly 100%.
2. An expected time is called infinite exactly when the walk might never arrive.
3. A fraction too large to hold is reported as overflow, and is never silently rounded.
4. A walker can never leave a closed group, and can get from each of its states to every other. No such group is missed.
5. A group's period is the greatest common divisor of the lengths of its round trips.
6. Every chance, number of visits, number of steps and share is the exact answer for the weights that were given. Only a percentage is rounded, and the caller asks for that.
7. The long-run shares sum to exactly one, and are zero outside the closed groups that can be reached. As percentages, they sum to exactly 100%.
8. A fraction is always in lowest terms, so `==` compares values.
9. A chance of arriving is 0, and its mean steps are absent, exactly when no route leads to a goal without meeting an avoided state. It's 1 exactly when the walk can't fail to arrive, and it's never more.
10. With nothing avoided, a chance of arriving is 1 exactly where the expected steps to those goals are finite, and then the mean steps equal them.
11. Every chance of arriving and every mean, for a state or a mix, is exact or reported as overflow.
12. A percentage is less than one unit of its last place from the exact answer. So an answer that fits in the decimals is shown as it is.
13. The same question always gives the same percentages, under any limit that answers it.
14. Splitting an arrow or a start into repeats, in any order, changes no answer, and adds only the time to go through them.
15. Percentages take about as long as the exact answer, whatever the decimals.

## Other rules
- The limit on bits covers the numbers along the way, so a question can overflow even though its answer would have fit. On a circular board of 20,000 squares with one die, every share is 1/20,000, and the default limit gives Overflow.
- A call's time and memory aren't limited. A state takes hundreds of bytes while a question is answered, so a chain can fill memory long before the 2^30 states at which it's refused.
- A state with no arrow out keeps its walker forever, so it's a closed group with a period of 1.
- A group's states are listed in ascending order.
- An arrow whose weight is 0 is never taken, but its states still have to exist.
- The weights out of a state, or the repeats of one arrow, may add up to more than an Int holds. A chain's `arrows` and its refusals give each arrow as the caller did, and not added up.
- A start or a target that isn't a state fails with `NoSuchState`, whatever the limit. Targets may repeat, and with no targets the expected steps are infinite.
- A long-run share is an average over time, so a periodic group has shares too.
- If a walk can end in only one closed group, its ending chances don't overflow under any limit of 1 bit or more.
- Multiplying each state's weights by a factor of its own changes no answer, and adds at most the bits of the largest factor to the limit that's needed.
- `nearest_float` gives 0 for a fraction that's too small for a float, and none for one that's too large.
- A `Fraction`'s own `add` and `mul` have no limit on size.
- A walk stops when it's first in a goal or an avoided state, and arrives if that's a goal. Any state may be either, and both lists may repeat a state. The mean steps are those of just the walks that arrive.
- A mix draws its start in proportion to its weights. Repeated states add up, and the total may be more than an Int holds. A weight of 0 counts for nothing, but its state still has to exist.
- Whatever the limit, these are refused, each in its own way: a goal, an avoided state or a start that isn't a state; a goal that's also avoided; a negative weight in a mix; and a mix with no positive weight. If several apply, any one may be reported.
- Arrows out of a goal, or out of a state whose chance of arriving is 0, never cause overflow.
- A mix has its own limit, and doesn't inherit the one that its question was given.
- The arrivals from all starts don't cost a question for each, and a mix doesn't solve the chain again.
- On a funnel where no arrow goes back, a question from one start takes about as long as the arrivals from all of them, or less, however the states are linked or numbered. The open question above is the exception.
- To add up to exactly 100%, equal answers can get different figures, and a figure can be more than half a unit off. With 1 decimal, a ring of 100,000 equal states shows 0.1% for the first 1,000 and 0.0% for the rest. Wherever the nearest figures do add up to 100%, they're the ones given.
- A chance or a share that's very small can show as 0.0%, and one that's nearly 1 as 100.0%. Only the exact answer says whether something is impossible or sure.
- A number of decimals outside 0 to 30 is refused, whatever the limit. If the start doesn't exist either, either may be reported.
- A question in percentages overflows exactly when the exact question does, whatever the decimals.

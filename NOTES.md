# Notes

## Open questions about the spec
- **Do the totals equal cost, or cost minus salvage?** The spec's first sentence says cost, and its rules say cost minus salvage. We follow the rules. The two agree when there's no salvage.
- **Which basis does the forty percent test use?** We use cost minus salvage, which is the only basis that the spec names. US tax rules ignore salvage, so for those, pass a salvage of 0.
- **Which methods are there?** The spec names none. We offer straight line, and 150% and 200% declining balance, which switch to straight line once that gives more.
- **Does declining balance take its rate of the book value, or of what's left of the basis?** We take it of the book value, salvage included, as accounting textbooks do, and stop at the salvage value. So a machine with a high salvage value ends with years of 0, and one that keeps 80% of its cost gets its whole basis in the first half year of a five-year 200% schedule. Taking the rate of what's left of the basis would spread it over all six years.
- **Should the package itself refuse two machines with one name?** The spec gives machines no names, but suggests maps, so we take a map by name. A caller that assigns to a name twice loses a machine before we see it, which can change that year's convention. Our examples use `maps.insert`, which refuses that. Taking a list would rule it out, but every caller would have to change.
- **Do the amounts have to match the US tax tables?** The spec doesn't mention them, and ours can differ in two ways. We use exact rates, so an $85,000 seven-year 200% tractor starts with $12,142.86, where a table's rounded 14.29% gives $12,146.50. And straight line leaves all of its rounding to the final year, as the spec asks, instead of working out each year from what's left.

## Rules that must always hold
1. A machine's yearly amounts add up exactly to its cost minus its salvage value.
2. No year's amount is negative.
3. Accumulated depreciation never exceeds cost minus salvage.
4. A year's machines all get the mid-quarter convention when more than forty percent of that year's basis was placed in service in its last quarter. Otherwise they all get the half-year convention.
5. Every machine gets a schedule, which starts in the year it was placed in service and ends when its recovery period does.
6. Every year but the last gets its method's amount, rounded to the cent, and the last gets whatever remains.

## Other rules that a user would notice
- Half a cent rounds up.
- If rounding up uses up a small basis early, the later years get 0. The longer the period, the more that can matter: $1.50 over 100 years ends with 25 years of 0. Years of 0 stay in the schedule.
- A year with no basis gets the half-year convention.
- A machine is refused if its cost or salvage value is negative, its salvage value is above its cost, its quarter isn't 1 to 4, or its recovery period is under a year. Recovery periods are whole years.
- Every year of a schedule has to be from 1 to 9999, which keeps a mistyped recovery period from filling the memory.
- Schedules come back in the order that the machines were given, and each one's amounts are in order of year.
- Every tax year is twelve months long, and machines are kept to the end of their recovery period. There are no short years, disposals or first-year bonuses.

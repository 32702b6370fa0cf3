# Notes

## Open questions about the spec
- **Should a second disposal of one machine be refused, or replace the first?** The ticket allows one, and doesn't list a refusal for another. We refuse it, so that a sale is never lost without a word. To correct a disposal, record it afresh on the machine as it was.
- **Does "needs no change" cover code that's about every possible Machine or Schedule?** We take it to cover every call, answer and failure, and every guarantee about a machine that's kept. But any Machine may now have a disposal, so two kinds of code need a small edit. A pattern that lists all of a Machine's fields needs `..`. A caller's own proof about a Machine or a Schedule that it's handed, such as that the amounts add up to the basis, has to say that the machine is kept. The compiler points to both. Avoiding them would take a second kind of machine and schedule, each with its own calls.

## Rules that must always hold
1. A kept machine's yearly amounts add up exactly to its basis, which is its cost minus its salvage value. A disposed machine's amounts and its book value at disposal add up exactly to its cost, and that value is never below salvage.
2. No year's amount is negative.
3. Accumulated depreciation never exceeds cost minus salvage.
4. A year's machines all get the mid-quarter convention when more than forty percent of that year's basis was placed in service in its last quarter. Otherwise they all get the half-year convention. A machine that comes and goes in one tax year is left out of both sides of that test.
5. Every machine gets a schedule, which starts in the year it was placed in service. It ends when its recovery period does, or in the year of disposal if that's earlier.
6. Every year of the recovery period but the last gets its method's amount, rounded to the cent, and the last gets whatever remains. The year of disposal gets only the share of that for which the machine was held, and never more than the whole. It gets 0 if the machine came in that same year.
7. A book value at the end of a year is cost minus accumulated depreciation, but 0 before the year placed in service, and 0 from the year of disposal on.
8. Gain is proceeds minus book value at disposal. Recapture is the smaller of the gain and all of the machine's depreciation, or 0 for a loss.
9. Each of a summary's eight totals is the exact sum of the machines' own figures. If one doesn't fit in an Int, the summary is refused.
10. In every summary, opening plus additions, minus depreciation and book value disposed of, is exactly the closing value, which is the next year's opening value.
11. A program that records no disposal needs no change, gets the same answers, and keeps every guarantee that it had before there were disposals.

## Other rules that a user would notice
- Half a cent rounds up.
- If rounding up uses up a small basis early, the later years get 0. The longer the period, the more that can matter: $1.50 over 100 years ends with 25 years of 0. Years of 0 stay in the schedule.
- Declining balance stops at the salvage value, so a machine with a high one ends with years of 0. One that keeps 80% of its cost gets its whole basis in the first half year of a five-year 200% schedule.
- A year with no basis gets the half-year convention. So does one whose machines all came and went in it.
- A machine is refused if its cost or salvage value is negative, its salvage value is above its cost, its quarter isn't 1 to 4, or its recovery period is under a year. Recovery periods are whole years.
- A disposal is refused if the machine already has one, its proceeds are negative, its year isn't 1 to 9999, its quarter isn't 1 to 4, or it's before the quarter in which the machine was placed in service. If several apply, the reason is the first of those.
- Every year of a schedule has to be from 1 to 9999, which keeps a mistyped recovery period from filling the memory. A book value or a summary can be asked for any year, even outside those.
- Schedules come back in the order that the machines were given, and each one's amounts are in order of year.
- Every tax year is twelve months long. There are no short years or first-year bonuses, and a trade-in is a disposal like any other.

# Notes

## Open questions about the spec
None.

## Rules that must always hold
1. Accumulated depreciation never exceeds a machine's basis, which is its cost minus its salvage value, and a kept machine's amounts add up to exactly that. A disposed machine's amounts and its book value at disposal add up exactly to its cost, so that value is never below salvage.
2. No year's amount is negative.
3. A year's machines all get the mid-quarter convention when more than forty percent of that year's basis was placed in service in its last quarter. Otherwise they all get the half-year convention. A machine that comes and goes in one tax year is left out of both sides of that test.
4. Every machine gets a schedule, which starts in the year it was placed in service. It ends when its recovery period does, or in the year of disposal if that's earlier.
5. Every year of the recovery period but the last gets its method's amount, rounded to the cent, and the last gets whatever remains. The year of disposal gets only the share of that for which the machine was held, and never more than the whole. It gets 0 if the machine came in that same year.
6. A bonus is its percentage of the machine's cost, to the nearest cent, whatever the convention and the quarter. It's never more than the basis, and it's 0 for a machine that comes and goes in one tax year. The machine gets the amounts of one whose cost is lower by the bonus, and its first year gets the bonus as well. The bonus counts as depreciation everywhere, and additions still show the whole cost. The forty percent test is made before any bonus, so a bonus changes no convention, and no other machine's schedule.
7. A book value at the end of a year is cost minus accumulated depreciation, but 0 before the year placed in service, and 0 from the year of disposal on.
8. Gain is proceeds minus book value at disposal. Recapture is the smaller of the gain and all of the machine's depreciation, or 0 for a loss.
9. Each of a summary's eight totals is the exact sum of the machines' own figures. If one doesn't fit in an Int, the summary is refused.
10. In every summary, opening plus additions, minus depreciation and book value disposed of, is exactly the closing value, which is the next year's opening value.
11. A program whose own claims are true can make any of the calls, rely on any guarantee, and be released, apart from the one limit that README.md gives. Publishing the package gives no `not-assumed` warning, and none is silenced.

## Other rules that a user would notice
- If rounding up uses up a small basis early, the later years stay in the schedule with 0. The longer the period, the more that can matter: $1.50 over 100 years ends with 25 years of 0. A high salvage value does the same to declining balance.
- A year with no basis gets the half-year convention. So does one whose machines all came and went in it.
- A machine is refused if its cost is negative, its salvage value is negative or above its cost, its year isn't 1 to 9999, its quarter isn't 1 to 4, or its recovery period is under a year or ends after 9999. If several apply, the reason is the first of those. The limit of 9999 keeps a mistyped period from filling the memory.
- A disposal is refused if the machine already has one, its proceeds are negative, its year isn't 1 to 9999, its quarter isn't 1 to 4, or it's before the quarter in which the machine was placed in service. If several apply, the reason is the first of those.
- It makes no difference whether a bonus or a disposal is recorded first.
- A book value or a summary can be asked for any year, even outside 1 to 9999.
- Recovery periods are whole years, and every tax year is twelve months long. There are no short years, and a trade-in is a disposal like any other.

# depreciation
A Stet package that works out yearly depreciation schedules for farm machinery, in whole cents. It chooses each year's convention, rounds each amount to the cent, and gives the final year whatever remains, so that a schedule adds up exactly to the machine's *basis*, which is its cost minus its salvage value.

Add it to your program, where DIR is this folder:

    stet add DIR farm/depreciation

```stet
import maps
import farm/depreciation { Machine }

fn main() {
  baler = Machine.new(
    cost: 28_000_00,
    salvage: 3_000_00,
    recovery_years: 3,
    method: :straight_line,
    year: 2026,
    quarter: 2,
  )

  var machines = Map<Text, Machine>()
  maps.insert(edit machines, "baler", baler)

  for name, schedule in depreciation.schedules(machines) {
    Console.print("{name}: {schedule.convention}")
    for year, cents in schedule.amounts { Console.print("{year} {cents}") }
  }
}
```

That prints:

    baler: half_year
    2026 416667
    2027 833333
    2028 833333
    2029 416667

**Pass all of a year's machines in one call, each under a name of its own,** since they decide that year's convention together. `maps.insert` fails if a name is taken, where `machines[name] = …` would silently replace the earlier machine. If your names can repeat, use asset numbers. Machines of different years can go in the same call. demo/main.stet is a longer example.

| Call | What it does |
|-|-|
| `Machine.new(…)` | Takes a machine's figures, with the tax year and quarter in which it was placed in service. If one is impossible, it fails with an `InvalidMachine` that says which. |
| `schedules(machines)` | Returns each machine's `Schedule`, which has its `machine`, its `convention` and its `amounts` by year. |
| `convention_for(machines, year)` | Returns `:half_year` or `:mid_quarter`. |
| `schedule.amount_in(year)` | Returns one year's depreciation, or 0 outside the schedule. |
| `schedule.accumulated_through(year)` | Returns the depreciation up to the end of that year. |

## How the amounts are worked out
The half-year convention starts the recovery period in the middle of the year, and mid-quarter starts it in the middle of the machine's quarter. So a period of five years has six amounts.

- `:straight_line` spreads the basis evenly over the period.
- `:declining_150` and `:declining_200` take 150% or 200% of the straight-line rate from each year's opening book value. If spreading the remaining basis over the remaining time gives more, they take that. They stop at the salvage value.

## What's proved
- A machine's yearly amounts add up exactly to its basis.
- No year's amount is negative, and accumulated depreciation never exceeds the basis.
- `amount_in` returns the schedule's amount for that year, and `accumulated_through` returns the sum of its amounts up to that year.
- A machine gets the mid-quarter convention exactly when more than forty percent of its year's basis, among the machines passed in, was placed in service in the last quarter. Only `schedules` can call the function that works out a schedule, so no caller can pick a convention.
- Every year but the last gets the amount that the convention and the method call for, to the nearest cent and no more than what's left of the basis. The last gets whatever remains. That holds for every recovery period.
- In a period of n years, at least k/n of the basis is booked once k of them have followed the first year, so it isn't left to the end. No year takes more than 2/n of the cost. Both allow half a cent of rounding for each year so far.
- Every machine gets its own schedule, with an amount for each year that its recovery period touches and for no other. The schedules come in the order given, and their amounts in order of year.
- `Machine.new` accepts exactly the valid figures, and keeps them as given. The reason that it gives for a refusal is true of the figures.
- Every call ends, and none panics, unless memory runs out. No cost is large enough to overflow the arithmetic.

## Where the proofs stop
- They show that the amounts follow the rules above, and not that those rules are the tax law's. That's only tested, against nine rows of US tax percentages for declining balance over 3, 5 and 7 years. Those rows were written from memory, and straight line isn't compared with any. Since the package uses exact rates, its amounts can differ from those that a table's rounded percentages give.
- The package sees only the map that you pass. It can't tell that you left one of a year's machines out, or replaced one with another of the same name. Either can change that year's convention.
- The wording of a refusal, the example above and what the demo prints are only tested.

The tests also compare schedules with a plain model, for every period of up to 100 years and for some of up to 7,972. No rule is left to be checked at run time, apart from `Machine.new`'s checks of your figures.

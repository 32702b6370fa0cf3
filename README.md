# depreciation
This Stet package works out yearly depreciation schedules for farm machinery, in whole cents. It's for accounting programs, whose yearly figures have to add up exactly. You pass it the machines, and it chooses each year's convention, rounds each amount to the cent, and gives the final year whatever remains. So a schedule adds up exactly to the machine's *basis*, which is its cost minus its salvage value. It also works out a first-year bonus, the last year and the gain of a machine that's sold or scrapped, and the farm's year-end totals.

To see the schedules of a small farm, run the demo from this folder:

    stet run demo/main.stet

## Your first schedule
In an empty folder, make a program and add the package to it. DIR is the package's folder.

    stet new . tool empty
    stet add DIR farm/depreciation

Put this in src/main.stet, and run it with `stet run src/main.stet`. Money is in cents, so `28_000_00` is $28,000.

```stet
import maps
import farm/depreciation { Machine }

fn main() {
  baler = Machine.new(
    cost: 28_000_00,
    salvage: 3_000_00,
    recovery_years: 3,
    method: :straight_line,
    year: 2026,
    quarter: 2,
  )

  var machines = Map<Text, Machine>()
  maps.insert(edit machines, "baler", baler)

  for name, schedule in depreciation.schedules(machines) {
    Console.print("{name}: {schedule.convention}")
    for year, cents in schedule.amounts { Console.print("{year} {cents}") }
  }
}
```

That prints:

    baler: half_year
    2026 416667
    2027 833333
    2028 833333
    2029 416667

**Pass all of a year's machines in one call, each under a name of its own,** since they decide that year's convention together. `maps.insert` fails if a name is taken, where `machines[name] = …` would silently replace the earlier machine. If your names can repeat, use asset numbers. Machines of different years can go in the same call.

## A bonus, a sale and a year-end summary
`with_bonus` returns the machine with a first-year bonus, as a whole percentage of its cost. `with_disposal` returns it with its sale, trade-in or wreck recorded. You can use either without the other. Pass what they return in place of the original.

```stet
import maps
import farm/depreciation { Machine }

fn main() {
  bought = Machine.new(
    cost: 85_000_00,
    salvage: 5_000_00,
    recovery_years: 5,
    method: :declining_150,
    year: 2026,
    quarter: 1,
  )
  sold = bought.with_bonus(percent: 40).with_disposal(year: 2028, quarter: 1, proceeds: 30_000_00)

  var machines = Map<Text, Machine>()
  maps.insert(edit machines, "tractor", sold)
  books = depreciation.schedules(machines)

  for name, schedule in books {
    Console.print("{name}: bonus {schedule.bonus()}, amounts {schedule.amounts.values()}")
    if schedule.outcome() is some(sale) {
      Console.print("book value {sale.book_value}, gain {sale.gain}, recapture {sale.recapture}")
    }
  }

  totals = depreciation.summary(books, 2028)
  Console.print("2028: opening {totals.opening}, additions {totals.additions}")
  Console.print("depreciation {totals.depreciation}, disposed of {totals.disposed_of}")
  Console.print("closing {totals.closing}")
  Console.print("proceeds {totals.proceeds}, gain {totals.gain}, recapture {totals.recapture}")
}
```

That prints:

    tractor: bonus 3400000, amounts [4165000, 1300500, 455175]
    book value 2579325, gain 420675, recapture 420675
    2028: opening 3034500, additions 0
    depreciation 455175, disposed of 2579325
    closing 0
    proceeds 3000000, gain 420675, recapture 420675

The first year's amount includes the bonus, and `schedule.bonus()` gives it separately, for the tax return.

**A bonus stops at the basis,** so it never takes a machine below its salvage value. At 100%, this tractor's bonus is $80,000, and not $85,000.

**Go on passing a machine after it's sold,** since it still helps to decide the convention of the year that it came.

## The calls
| Call | What it does |
|-|-|
| `Machine.new(…)` | Takes a machine's figures, with the tax year and quarter in which it was placed in service. If one is impossible, it fails with an `InvalidMachine` that says which. |
| `machine.with_disposal(year, quarter, proceeds)` | Returns the machine with that `disposal`. If the disposal is impossible, or the machine already has one, it fails with an `InvalidDisposal` that says which. |
| `machine.with_bonus(percent)` | Returns the machine with that `bonus_percent`, in place of any earlier one. If it's below 0 or above 100, it fails with an `InvalidBonus` that says which. |
| `machine.basis()` | Returns the cost minus the salvage value, which is the amount to be depreciated, including any bonus. |
| `schedules(machines)` | Returns each machine's `Schedule`, which has its `machine`, its `convention` and its `amounts` by year. |
| `convention_for(machines, year)` | Returns `:half_year` or `:mid_quarter`, for the machines that were placed in service in that year. |
| `schedule.bonus()` | Returns the bonus taken, or 0. The first year's amount already includes it. |
| `schedule.amount_in(year)` | Returns one year's depreciation, or 0 outside the schedule. |
| `schedule.accumulated_through(year)` | Returns the depreciation up to the end of that year. |
| `schedule.book_value_at_end_of(year)` | Returns the cost minus the accumulated depreciation, but 0 before the year placed in service, and 0 from the year of disposal on. |
| `schedule.outcome()` | Returns a disposed machine's `book_value` at disposal, its `gain` and its `recapture`, or none for a kept machine. |
| `summary(books, year)` | Takes what `schedules` returned, and returns the year's `opening`, `additions`, `depreciation`, `disposed_of`, `closing`, `proceeds`, `gain` and `recapture`. If one of those doesn't fit in an Int, it fails with `TotalTooLarge`. |

These never run, and are for your own claims and proofs:

| Name | What it says |
|-|-|
| `is_back_loaded(machines, year)` | This spec function is true if more than forty percent of that year's basis was placed in service in its last quarter. |
| `is_gone_by(machine, year)` | This one is true if the machine was disposed of in that year or an earlier one. |
| `differ_only_in_bonuses(before, after)` | This one is true if two maps have the same machines, under the same names and in the same order, apart from their bonuses. |
| `bonuses_change_nothing_else(before, after, name)` | This proof shows that in two such maps a machine has the same convention, and the same schedule if its own bonus is the same. |
| `years_join_up(books, year)` | This one shows that a year's closing value is the next year's opening value. |

## How the amounts are worked out
A year's machines get the mid-quarter convention if more than forty percent of their basis was placed in service in the last quarter, and otherwise the half-year convention. Half-year starts the recovery period in the middle of the year, and mid-quarter starts it in the middle of the machine's quarter. So a period of five years has six amounts. Each is rounded to the nearest cent, and half a cent rounds up.

- `:straight_line` spreads the basis evenly over the period.
- `:declining_150` and `:declining_200` take 150% or 200% of the straight-line rate from each year's opening book value. If spreading the remaining basis over the remaining time gives more, they take that. They stop at the salvage value.

A bonus is its percentage of the cost, to the nearest cent, and at most the basis. Half a cent rounds up, and the convention and the quarter don't lessen it.

- The rest is depreciated like a machine whose cost is lower by the bonus, and the first year gets that machine's first amount plus the bonus.
- The bonus is depreciation, so it counts in accumulated depreciation, book values, gain, recapture and the summary. Additions still show the whole cost.
- The forty percent test is made before any bonus.
- A machine that comes and goes in one tax year takes no bonus.

A disposal ends the schedule, and earlier years keep their amounts.

- The machine is held to the middle of the year under half-year, or to the middle of the disposal's quarter under mid-quarter. So that year gets 4/8 of its amount, or 1/8, 3/8, 5/8 or 7/8, to the nearest cent.
- In the recovery period's final year, the share is the time held divided by the part of the year that the period covers, and at most the whole amount. A disposal in a later year changes no amount.
- A machine that comes and goes in one tax year gets a single 0, and is left out of that year's forty percent test.
- The book value at disposal is the cost minus all of the depreciation. The gain is the proceeds minus that, and is negative for a loss. The recapture is the smaller of the gain and all of the depreciation, or 0 for a loss.

## What's proved
Amounts:
- A kept machine's yearly amounts add up exactly to its basis. A disposed machine's amounts and its book value at disposal add up exactly to its cost, and that value is never below salvage.
- No year's amount is negative, and accumulated depreciation never exceeds the basis.
- Each year gets the amount that its convention and method call for, to the nearest cent, and no more than what's left of the basis. The recovery period's final year gets whatever remains. A bonus or a disposal changes those amounts just as described above.
- Depreciation isn't put off, or piled into one year. Over a period of n years, at least 1/n of the basis is booked by the end of the second year, 2/n by the end of the third, and so on, for as long as the machine is held. No year takes more than 2/n of the cost, not counting the bonus. Both limits allow half a cent of rounding for each year so far.

Conventions and bonuses:
- A machine gets the mid-quarter convention exactly when more than forty percent of its year's basis was placed in service in the last quarter. Machines that came and went in that year aren't counted. A caller can't pick a convention.
- The bonus taken is as described above. It's 0 unless you give a percentage, and is never more than the first year's amount.
- Giving, changing or taking back a bonus changes no convention, and no other machine's schedule.

Schedules and summaries:
- Every machine gets its own schedule, in the order given. It has one amount for each year, in order, from the year placed in service to the end of the recovery period, or to the year of disposal if that's earlier.
- `amount_in` returns the schedule's amount for that year, and `accumulated_through` returns the sum of its amounts up to that year.
- Book values, gain and recapture are as described above, and a machine has an outcome exactly when it has a disposal.
- Each of a summary's eight totals is the exact sum of the machines' own figures. A summary is refused exactly when one of those doesn't fit in an Int.
- In every summary, opening plus additions, minus depreciation and book value disposed of, is exactly the closing value. For the same schedules, one year's closing value is the next year's opening value.

Your figures:
- `Machine.new`, `with_disposal` and `with_bonus` accept exactly the valid figures, and keep them as given. The reason that they give for a refusal is true of the figures. A machine from `Machine.new` is kept, and has no bonus.
- Every call ends, and none panics, unless memory runs out. No cost or proceeds are large enough to overflow the arithmetic.

## What's only tested
- The proofs show that the amounts follow the rules above, and not that those rules are the tax law's. That's only tested, against nine rows of US tax percentages for declining balance over 3, 5 and 7 years. Those rows were written from memory, and straight line, disposals and bonuses aren't compared with any. Since the package uses exact rates, its amounts can differ from those that a table's rounded percentages give.
- The wording of a refusal, which reason is given when several apply, the examples above and what the demo prints are only tested.

The tests also compare schedules with a plain model, for every period of up to 100 years and for some of up to 7,972. They compare disposals, bonuses and summaries with it too, but not for every period. No rule is left to be checked at run time, apart from the checks of your figures and of a total's size.

**No proof or test covers what you leave out.** The package sees only the map that you pass. It can't tell that you left one of a year's machines out, or replaced one with another of the same name. Either can change that year's convention. In the same way, a summary covers only the schedules that you pass.

## Claims of your own
Your program can make any of the calls, rely on the rules under "What's proved", say `must not panic`, and be released. Two of those rules compare calls, so cite their proofs, which are `years_join_up` and `bonuses_change_nothing_else`. Stet proves the package's claims again inside your program. That this works is tested, by releasing the programs in test/ and by publishing the package in slow/publish.sh.

**One limit remains, for a claim that needs to know that `schedules` returns.** Stet doesn't rule out that it runs out of memory, and usually just supposes that it won't. It doesn't suppose so if you claim `schedules(fleet) returns _` outright, or if your claim calls `schedules` inside a recursive spec function, or inside the closure of a `sum`, a `count`, a `map` or the like. State it as a condition there, as in `require every fleet in fleets { schedules(fleet) returns _ }`. Ordinary code, and claims that call `schedules` directly, aren't affected.

A Machine or a Schedule that's passed to you may have a disposal or a bonus. Where your claim only holds for a kept machine, require that the machine's `disposal is none`. Where it only holds without a bonus, require that its `bonus_percent == 0`. Give each of a summary's totals a claim of its own, since several sums in one claim can make the search too long.

## Working on the package
| Where | What's there |
|-|-|
| depreciation.stet | It has the public types and calls, with the claims that say what each guarantees. |
| arithmetic.stet | It works out the amounts and the totals. |
| specification.stet | It has the spec functions that the code is proved against. They restate the code on purpose, so keep the two independent. |
| proofs/ | It has the lemmas, in a file for each subject. Stet keeps the results of long searches in proofs/found/. |
| tests/ and depreciation.tests | These are tests in Stet, of the package's answers. tests/model.tests has the plain model, which also has to stay independent of the code. |
| test/ | These are shell scripts. Each adds the package to a new program, and checks that the program builds, proves its own claims or is released. |
| slow/publish.sh | It checks that publishing gives no warning about a claim that importers can't assume. |
| NOTES.md | It lists the rules that must always hold, and the smaller ones that this page leaves out. |

`stet test` runs the tests in Stet. Before you commit, run `stet prove --thorough` and then `stet test --thorough --scripts`, which runs the scripts too. After changing a claim or a proof, also run `sh slow/publish.sh`.

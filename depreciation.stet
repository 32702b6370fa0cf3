// Yearly depreciation schedules for farm machinery, in whole cents.
//
// This file has the types and the calls that the package offers, with what each one guarantees.
// arithmetic.stet works out the figures, specification.stet has the rules that the claims name, and
// proofs/ has the lemmas that join the two.

pub module

import maps

part arithmetic, specification
part proofs/amounts, proofs/balance, proofs/convention, proofs/pace

must be proved

// A claim says nothing about a call that panics or never ends, so these rule both out.
must not panic
must terminate

const last_year = 9999

pub type Cents = Int where it >= 0
pub type Year = Int where 1 <= it <= last_year
pub type Quarter = Int where 1 <= it <= 4
pub type Percent = Int where 0 <= it <= 100

// ---- Machines

// The declining methods take 150% or 200% of the straight-line rate from the book value, and switch
// to straight line once that gives more.
pub type Method = straight_line | declining_150 | declining_200

// A sale, a trade-in or a wreck, with the tax year and the quarter in which it happened.
pub type Disposal {
  pub readonly year: Year,
  pub readonly quarter: Quarter,
  pub readonly proceeds: Cents,
}

// The year and the quarter are the tax year's in which the machine was placed in service. A machine
// that's kept has no disposal, and one without a bonus has a `bonus_percent` of 0.
pub type Machine {
  pub readonly cost: Cents,
  pub readonly salvage: Cents,
  pub readonly recovery_years: Int,
  pub readonly method: Method,
  pub readonly year: Year,
  pub readonly quarter: Quarter,
  pub readonly disposal: Disposal?,
  pub readonly bonus_percent: Percent,
} where salvage <= cost and 1 <= recovery_years <= last_year - year
  claim if @disposal is some(disposal) {
    4 * disposal.year + disposal.quarter >= 4 * @year + @quarter
  }

pub table InvalidMachine    | reason: Str {
  negative_cost             | "the cost is negative"
  negative_salvage          | "the salvage value is negative"
  salvage_above_cost        | "the salvage value is more than the cost"
  no_such_year              | "the year isn't from 1 to 9999"
  no_such_quarter           | "the quarter isn't from 1 to 4"
  recovery_period_too_short | "the recovery period is less than a year"
  recovery_period_too_long  | "the recovery period ends after the year 9999"
}

InvalidMachine is Shown {
  fn text(self) -> Text { @reason }
}

// Checks a machine's figures as they come from the books. The cost and the salvage are in cents.
pub fn Machine.new(
  cost: Int,
  salvage: Int,
  recovery_years: Int,
  method: Method,
  year: Int,
  quarter: Int,
) -> Machine fails InvalidMachine {
  claim succeeds
    == (0 <= salvage <= cost and 1 <= quarter <= 4 and 1 <= year < year + recovery_years <= 9999)
  claim if succeeds {
    result == Machine {
      cost,
      salvage,
      recovery_years,
      method,
      year,
      quarter,
      disposal: none,
      bonus_percent: 0,
    }
  }

  // A refusal never sends the bookkeeper to the wrong figure.
  claim if fails :negative_cost { cost < 0 }
  claim if fails :negative_salvage { salvage < 0 }
  claim if fails :salvage_above_cost { salvage > cost }
  claim if fails :no_such_year { year < 1 or year > 9999 }
  claim if fails :no_such_quarter { quarter < 1 or quarter > 4 }
  claim if fails :recovery_period_too_short { recovery_years < 1 }
  claim if fails :recovery_period_too_long { year + recovery_years > 9999 }

  if cost < 0 { fail :negative_cost }
  if salvage < 0 { fail :negative_salvage }
  if salvage > cost { fail :salvage_above_cost }
  if not 1 <= year <= last_year { fail :no_such_year }
  if not 1 <= quarter <= 4 { fail :no_such_quarter }
  if recovery_years < 1 { fail :recovery_period_too_short }
  if recovery_years > last_year - year { fail :recovery_period_too_long }

  Machine { cost, salvage, recovery_years, method, year, quarter, disposal: none, bonus_percent: 0 }
}

pub table InvalidDisposal | reason: Str {
  already_disposed        | "the machine already has a disposal"
  negative_proceeds       | "the proceeds are negative"
  no_such_year            | "the year isn't from 1 to 9999"
  no_such_quarter         | "the quarter isn't from 1 to 4"
  before_service          | "the disposal is before the machine was placed in service"
}

InvalidDisposal is Shown {
  fn text(self) -> Text { @reason }
}

// Returns the machine with its disposal recorded, to be passed in place of this one. The proceeds
// are in cents, and are 0 for a machine that's scrapped for nothing.
pub fn Machine.with_disposal(self, year: Int, quarter: Int, proceeds: Int) -> Machine
    fails InvalidDisposal {
  spec is_early = 4 * year + quarter < 4 * @year + @quarter

  claim succeeds
    == (@disposal is none
      and proceeds >= 0
      and 1 <= year <= 9999
      and 1 <= quarter <= 4
      and not is_early)
  claim if succeeds {
    result == Machine { ..self, disposal: Disposal { year, quarter, proceeds } }
  }

  claim if fails :already_disposed { @disposal is not none }
  claim if fails :negative_proceeds { proceeds < 0 }
  claim if fails :no_such_year { year < 1 or year > 9999 }
  claim if fails :no_such_quarter { quarter < 1 or quarter > 4 }
  claim if fails :before_service { is_early }

  if @disposal is not none { fail :already_disposed }
  if proceeds < 0 { fail :negative_proceeds }
  if not 1 <= year <= last_year { fail :no_such_year }
  if not 1 <= quarter <= 4 { fail :no_such_quarter }
  if year < @year or (year == @year and quarter < @quarter) { fail :before_service }

  Machine { ..self, disposal: Disposal { year, quarter, proceeds } }
}

pub table InvalidBonus | reason: Str {
  negative_percent     | "the bonus is below 0%"
  percent_above_100    | "the bonus is above 100%"
}

InvalidBonus is Shown {
  fn text(self) -> Text { @reason }
}

// Returns the machine with a first-year bonus of that percentage of its cost, to be passed in place
// of this one. It replaces any earlier percentage.
pub fn Machine.with_bonus(self, percent: Int) -> Machine fails InvalidBonus {
  claim succeeds == (0 <= percent <= 100)
  claim if succeeds { result == Machine { ..self, bonus_percent: percent } }

  claim if fails :negative_percent { percent < 0 }
  claim if fails :percent_above_100 { percent > 100 }

  if percent < 0 { fail :negative_percent }
  if percent > 100 { fail :percent_above_100 }

  Machine { ..self, bonus_percent: percent }
}

// The amount to be depreciated, including any bonus.
pub fn Machine.basis(self) -> Cents {
  claim result == @cost - @salvage

  @cost - @salvage
}

// ---- Conventions

pub type Convention = half_year | mid_quarter

// Chooses the convention for the machines that were placed in service in `year`. It's only right if
// `machines` has all of them. Those of other years make no difference, and nor do those that were
// disposed of in that same year. The test is made before any bonus.
pub fn convention_for(machines: Map<Text, Machine>, year: Int) -> Convention {
  claim (result is :mid_quarter) == is_back_loaded(machines, year)

  // With many years, `schedules` spends most of its time here, so one pass finds both sums.
  var total: i128 = 0, last_quarter: i128 = 0
  for at in 0..machines.size {
    invariant total == machines.entry_list()[..at].sum(entry => basis_counted(entry.value, year, 1))
    invariant last_quarter
      == machines.entry_list()[..at].sum(entry => basis_counted(entry.value, year, 4))

    machine = machines.value_at(at)
    if machine.year != year or machine.comes_and_goes() { continue }
    total += machine.basis()
    if machine.quarter == 4 { last_quarter += machine.basis() }
  }

  // Forty percent is two fifths. Dividing would lose the cent that can decide a close case.
  if 5 * last_quarter > 2 * total { :mid_quarter } else { :half_year }
}

// ---- Schedules

// `amounts` has each year's depreciation, by year, with the earliest first. A recovery period
// starts partway through a year, so there's one more amount than it has years, unless a disposal
// ends the schedule sooner. The first amount includes any bonus.
pub type Schedule {
  pub readonly machine: Machine,
  pub readonly convention: Convention,
  pub readonly amounts: Map<Int, Int>,
}
  claim if not is_gone_by(@machine, @machine.year + @machine.recovery_years) {
    maps.sum(@amounts, amount => amount) == @machine.cost - @machine.salvage
  }
  claim maps.sum(@amounts, amount => amount) <= @machine.cost - @machine.salvage
  claim every _, amount in @amounts { amount >= 0 }
  claim @amounts.keys() == range_list(@machine.year, expected_last_booked_year(@machine) + 1)
  // This follows from the keys, but an importer's proof can't work that out, and needs it to know
  // which years it can look up. test/guarantees.sh has one that does.
  claim every year: Int {
    @amounts.has(year) == (@machine.year <= year <= expected_last_booked_year(@machine))
  }
  // The convention isn't only a label: it decides how much the first year gets.
  claim @amounts.get(@machine.year)
    == if is_gone_by(@machine, @machine.year) {
      0
    } else {
      expected_bonus(@machine) + expected_first_amount(after_bonus(@machine), @convention)
    }
  // Apart from the bonus, every year of the period but the last gets its method's amount, and the
  // last gets whatever remains. A disposal changes only its own year's.
  claim every year, amount in @amounts {
    amount - bonus_in(@machine, year) == expected_held_amount(
      @machine,
      @convention,
      year,
      expected_full_amount(@machine, @convention, year),
    )
  }
  // A disposal never adds to a year's depreciation.
  claim every year, amount in @amounts {
    amount - bonus_in(@machine, year) <= expected_full_amount(@machine, @convention, year)
  }

// Returns each machine's schedule under the machine's own name, in the order given. The machines
// may be of several years, but those of one year decide its convention together, so pass all of
// them. Fill the map with `maps.insert`, so that a repeated name fails and no machine is lost.
pub fn schedules(machines: Map<Text, Machine>) -> Map<Text, Schedule> {
  claim result.keys() == machines.keys()
  claim every name, schedule in result { machines.get(name) == schedule.machine }
  claim every _, schedule in result {
    (schedule.convention is :mid_quarter) == is_back_loaded(machines, schedule.machine.year)
  }

  // An importer's proofs don't see this file's `must` lines. Without these, a claim that calls this
  // function would learn nothing from those above.
  claim never panics
  claim terminates

  var conventions = Map<Int, Convention>(), by_name = Map<Text, Schedule>()
  for name, machine in machines {
    invariant every known_year, known in conventions {
      (known is :mid_quarter) == is_back_loaded(machines, known_year)
    }

    year = machine.year
    convention = conventions.get_or_insert_by(year, () => convention_for(machines, year))
    by_name[name] = Schedule.new(machine, convention)
  }

  by_name
}

// A Schedule's own claims hold under either convention, and only `schedules` claims to choose the
// right one. So any other way to get a schedule would skip the forty percent test.
claim never uses Schedule.new except [schedules]

// The bonus taken, or 0. The first year's amount already includes it.
pub fn Schedule.bonus(self) -> Cents {
  claim result == expected_bonus(@machine)

  // The tax return never lists a bonus that wasn't asked for, or that the books don't have.
  claim @machine.bonus_percent > 0 or result == 0
  claim result <= @amounts[@machine.year]

  @machine.bonus()
}

// The depreciation for one year, which is 0 for a year outside the schedule.
pub fn Schedule.amount_in(self, year: Int) -> Cents {
  claim result == if @amounts.has(year) { @amounts[year] } else { 0 }
  claim is_no_spike(@machine, year, result - bonus_in(@machine, year))

  proof amount_in_is_no_spike(self, year)
  @amounts.get(year) else 0
}

// The depreciation accumulated by the end of a year.
pub fn Schedule.accumulated_through(self, year: Int) -> Cents {
  claim result == expected_accumulated(self, year)
  claim result <= @machine.cost - @machine.salvage
  claim is_gone_by(@machine, min(year, @machine.year + @machine.recovery_years))
    or keeps_pace(@machine, year, result)

  var total = 0
  for at in 0..@amounts.size {
    // An importer's proofs don't see this file's `must` lines, and need this to rule out an
    // overflow. Without it they can't add up book values, as a summary does.
    invariant 0 <= total <= @amounts.entry_list()[..at].sum(entry => entry.value)

    if @amounts.key_at(at) <= year { total += @amounts.value_at(at) }
  }

  proof accumulated_through_keeps_pace(self, year)
  total
}

// The book value at the end of a year. It's 0 if the machine hasn't come by then, or has gone.
pub fn Schedule.book_value_at_end_of(self, year: Int) -> Cents {
  claim result == expected_book_value(self, year)

  is_gone = @machine.disposal is some(disposal) and disposal.year <= year
  if year < @machine.year or is_gone { 0 } else { @machine.cost - @accumulated_through(year) }
}

// What a disposal comes to. The gain is negative for a loss, and the recapture is the part of a
// gain that only gives back depreciation.
pub type Outcome {
  pub readonly book_value: Cents,
  pub readonly gain: Int,
  pub readonly recapture: Cents,
}

// The book value at disposal, the gain and the recapture. A kept machine has none.
pub fn Schedule.outcome(self) -> Outcome? {
  spec depreciated = maps.sum(@amounts, amount => amount)

  claim (result is none) == (@machine.disposal is none)
  claim if result is some(outcome) and @machine.disposal is some(disposal) {
    depreciated + outcome.book_value == @machine.cost
      and outcome.gain == disposal.proceeds - outcome.book_value
      and outcome.recapture == if outcome.gain < 0 { 0 } else { min(outcome.gain, depreciated) }
  }

  claim if result is some(outcome) { outcome.book_value >= @machine.salvage }

  disposal = try @machine.disposal
  accumulated = @accumulated_through(disposal.year)
  book_value = @machine.cost - accumulated
  gain = disposal.proceeds - book_value
  Outcome { book_value, gain, recapture: min(max(gain, 0), accumulated) }
}

// ---- Summaries

// A year's totals. `additions` is the cost of the machines that were placed in service, and
// `opening`, `disposed_of` and `closing` are book values.
pub type Summary {
  pub readonly opening: Int,
  pub readonly additions: Int,
  pub readonly depreciation: Int,
  pub readonly disposed_of: Int,
  pub readonly closing: Int,
  pub readonly proceeds: Int,
  pub readonly gain: Int,
  pub readonly recapture: Int,
}
  // The books balance.
  claim @opening + @additions - @depreciation - @disposed_of == @closing

pub type TotalTooLarge {}

TotalTooLarge is Shown {
  fn text(self) -> Text { "one of the year's totals is too large" }
}

// Adds up the machines' own figures for one year, from what `schedules` returned.
pub fn summary(books: Map<Text, Schedule>, year: Int) -> Summary fails TotalTooLarge {
  claim succeeds == every figure: Figure {
    Int.min_value() <= expected_total(books, figure, year) <= Int.max_value()
  }

  claim if succeeds {
    result.opening == expected_total(books, :opening, year)
      and result.additions == expected_total(books, :additions, year)
      and result.depreciation == expected_total(books, :depreciation, year)
      and result.disposed_of == expected_total(books, :disposed_of, year)
      and result.closing == expected_total(books, :closing, year)
      and result.proceeds == expected_total(books, :proceeds, year)
      and result.gain == expected_total(books, :gain, year)
      and result.recapture == expected_total(books, :recapture, year)
  }

  proof books_balance(books, year, books.size)
  Summary {
    opening: total(books, :opening, year),
    additions: total(books, :additions, year),
    depreciation: total(books, :depreciation, year),
    disposed_of: total(books, :disposed_of, year),
    closing: total(books, :closing, year),
    proceeds: total(books, :proceeds, year),
    gain: total(books, :gain, year),
    recapture: total(books, :recapture, year),
  }
}

// ---- Guarantees that compare two calls, for a caller's proof to cite

// Whatever bonuses are given, changed or taken back, every machine keeps its convention, and one
// whose own bonus is the same keeps its whole schedule.
pub proof fn bonuses_change_nothing_else(
  before: Map<Text, Machine>,
  after: Map<Text, Machine>,
  name: Text,
) {
  require before.has(name) and differ_only_in_bonuses(before, after)

  // Both calls do return, unless memory runs out.
  claim if schedules(before) returns earlier and schedules(after) returns later {
    later[name].convention == earlier[name].convention
  }

  claim if schedules(before) returns earlier and schedules(after) returns later {
    after[name].bonus_percent != before[name].bonus_percent or later[name] == earlier[name]
  }

  same_basis_placed(before, after, before[name].year, 1, before.size)
  same_basis_placed(before, after, before[name].year, 4, before.size)
}

// One year's closing value is the next one's opening value.
pub proof fn years_join_up(books: Map<Text, Schedule>, year: Int) {
  // Importers need the lower limit, though every Int that code can hold meets it. A proof's numbers
  // have no limits, and `summary` takes only those that fit. Stet infers that here, but doesn't let
  // an importer assume a claim whose limits were inferred, so slow/publish.sh would fail.
  require Int.min_value() <= year < Int.max_value()

  claim if summary(books, year) returns earlier and summary(books, year + 1) returns later {
    earlier.closing == later.opening
  }

  sum_same(
    books.entry_list(),
    entry => expected_figure(entry.value, :closing, year),
    entry => expected_figure(entry.value, :opening, year + 1),
  )
}

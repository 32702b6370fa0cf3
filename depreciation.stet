// Yearly depreciation schedules for farm machinery, in whole cents.

pub module

import maps

must be proved
must only panic explicitly

const last_year = 9999

pub type Cents = Int where it >= 0
pub type Year = Int where 1 <= it <= last_year
pub type Quarter = Int where 1 <= it <= 4

// The declining methods take 150% or 200% of the straight-line rate from the book value, and switch
// to straight line once that gives more.
pub type Method = straight_line | declining_150 | declining_200

// The year and the quarter are the tax year's in which the machine was placed in service.
pub type Machine {
  pub readonly cost: Cents,
  pub readonly salvage: Cents,
  pub readonly recovery_years: Int,
  pub readonly method: Method,
  pub readonly year: Year,
  pub readonly quarter: Quarter,
} where salvage <= cost and 1 <= recovery_years <= last_year - year

pub table InvalidMachine    | reason: Str {
  negative_cost             | "the cost is negative"
  negative_salvage          | "the salvage value is negative"
  salvage_above_cost        | "the salvage value is more than the cost"
  no_such_year              | "the year isn't from 1 to 9999"
  no_such_quarter           | "the quarter isn't from 1 to 4"
  recovery_period_too_short | "the recovery period is less than a year"
  recovery_period_too_long  | "the recovery period ends after the year 9999"
}

InvalidMachine is Shown {
  fn text(self) -> Text { @reason }
}

// Checks a machine's figures as they come from the books. The cost and the salvage are in cents.
pub fn Machine.new(
  cost: Int,
  salvage: Int,
  recovery_years: Int,
  method: Method,
  year: Int,
  quarter: Int,
) -> Machine fails InvalidMachine {
  claim succeeds
    == (0 <= salvage <= cost and 1 <= quarter <= 4 and 1 <= year < year + recovery_years <= 9999)
  claim if succeeds {
    result == Machine { cost, salvage, recovery_years, method, year, quarter }
  }

  if cost < 0 { fail :negative_cost }
  if salvage < 0 { fail :negative_salvage }
  if salvage > cost { fail :salvage_above_cost }
  if not 1 <= year <= last_year { fail :no_such_year }
  if not 1 <= quarter <= 4 { fail :no_such_quarter }
  if recovery_years < 1 { fail :recovery_period_too_short }
  if recovery_years > last_year - year { fail :recovery_period_too_long }

  Machine { cost, salvage, recovery_years, method, year, quarter }
}

// The amount to be depreciated.
pub fn Machine.basis(self) -> Cents {
  claim result == @cost - @salvage

  @cost - @salvage
}

pub type Convention = half_year | mid_quarter

// Chooses the convention for the machines that were placed in service in `year`. It's only right if
// `machines` has all of them. Those of other years make no difference.
pub fn convention_for(machines: Map<Text, Machine>, year: Int) -> Convention {
  claim (result is :mid_quarter) == is_back_loaded(machines, year)

  total = maps.sum(machines, machine => if machine.year == year { machine.basis() } else { 0 })
  last_quarter = maps.sum(machines, machine => {
    if machine.year == year and machine.quarter == 4 { machine.basis() } else { 0 }
  })

  // Forty percent is two fifths. Dividing would lose the cent that can decide a close case.
  if 5 * last_quarter > 2 * total { :mid_quarter } else { :half_year }
}

// Whether more than forty percent of a year's basis was placed in service in its last quarter.
pub spec fn is_back_loaded(machines: Map<Text, Machine>, year: Int) -> Bool {
  100 * basis_placed(machines, year, from_quarter: 4)
    > 40 * basis_placed(machines, year, from_quarter: 1)
}

// The basis that was placed in service from the start of a quarter to the end of its year.
spec fn basis_placed(machines: Map<Text, Machine>, year: Int, from_quarter: Int) -> Int {
  maps.sum(machines, machine => {
    is_counted = machine.year == year and machine.quarter >= from_quarter
    if is_counted { machine.cost - machine.salvage } else { 0 }
  })
}

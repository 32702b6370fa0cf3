// Machines, conventions and the amounts of a kept machine. Only this file sees the package's
// private names, so its tests can pick a convention with `Schedule.new`. Those in tests/ see what a
// user does.
import ./tests/helpers { fleet, machine }

test "a machine's basis is its cost less its salvage value" {
  expect machine(cost: 500, salvage: 120).basis() == 380
  expect machine(cost: 500, salvage: 500).basis() == 0
}

test "impossible figures are refused, each with its reason" {
  expect machine(cost: -1) fails :negative_cost
  expect machine(salvage: -1) fails :negative_salvage
  expect machine(cost: 500, salvage: 501) fails :salvage_above_cost
  expect machine(year: each(Int.min_value(), 0, 10_000)) fails :no_such_year
  expect machine(quarter: each(0, 5)) fails :no_such_quarter
  expect machine(recovery_years: each(-1, 0)) fails :recovery_period_too_short
  expect machine(recovery_years: each(7974, Int.max_value())) fails :recovery_period_too_long
}

test "a machine with several faults is refused for the first" {
  expect Machine.new(-1, -1, 0, :straight_line, 0, 0) fails :negative_cost
  expect Machine.new(100, -1, 0, :straight_line, 0, 0) fails :negative_salvage
  expect Machine.new(100, 200, 0, :straight_line, 0, 0) fails :salvage_above_cost
  expect Machine.new(100, 0, 0, :straight_line, 0, 0) fails :no_such_year
  expect Machine.new(100, 0, 0, :straight_line, 2026, 0) fails :no_such_quarter
}

test "each reason is worded for a bookkeeper" {
  expect InvalidMachine.all.map(reason => "{reason.name}: {reason}") == [
    "negative_cost: the cost is negative",
    "negative_salvage: the salvage value is negative",
    "salvage_above_cost: the salvage value is more than the cost",
    "no_such_year: the year isn't from 1 to 9999",
    "no_such_quarter: the quarter isn't from 1 to 4",
    "recovery_period_too_short: the recovery period is less than a year",
    "recovery_period_too_long: the recovery period ends after the year 9999",
  ]
}

test "exactly forty percent is half-year, and a cent more is mid-quarter" {
  early = machine(cost: 60_000_00, quarter: each(1, 2, 3))
  expect convention_for(fleet([early, machine(cost: 40_000_00, quarter: 4)]), 2026) == :half_year
  expect convention_for(fleet([early, machine(cost: 40_000_01, quarter: 4)]), 2026) == :mid_quarter
}

test "the forty percent is of basis, and not of cost" {
  late = machine(cost: 900, salvage: 500, quarter: 4)
  expect convention_for(fleet([machine(cost: 600), late]), 2026) == :half_year
  expect convention_for(fleet([machine(cost: 600, salvage: 1), late]), 2026) == :mid_quarter
}

test "each year is judged by its own machines" {
  machines = fleet([machine(cost: 1, year: 2025, quarter: 4), machine(cost: 1000, year: 2026)])
  expect convention_for(machines, 2025) == :mid_quarter
  expect convention_for(machines, 2026) == :half_year
}

test "a year with no basis is half-year" {
  expect convention_for(fleet([]), 2026) == :half_year
  expect convention_for(fleet([machine(cost: 5, salvage: 5, quarter: 4)]), 2026) == :half_year
}

test "a cent still decides when the totals are too large for an Int" {
  early = machine(cost: Int.max_value())
  late = machine(cost: Int.max_value(), quarter: 4)
  tied = [early, early, early, late, late]
  expect convention_for(fleet(tied), 2026) == :half_year
  expect convention_for(fleet(tied + [machine(cost: 1, quarter: 4)]), 2026) == :mid_quarter
}

fn amounts_of(machine: Machine, convention: Convention) -> List<Int> {
  Schedule.new(machine, convention).amounts.values()
}

test "half-year gives half a year to the first year and the last, whatever the quarter" {
  schedule =
    Schedule.new(machine(cost: 12_000_00, salvage: 2_000_00, quarter: each(1..=4)), :half_year)
  expect schedule.amounts.keys() == [2026, 2027, 2028, 2029, 2030, 2031]
  expect schedule.amounts.values() == [1_000_00, 2_000_00, 2_000_00, 2_000_00, 2_000_00, 1_000_00]
}

test "mid-quarter counts from the middle of the machine's quarter" {
  expect amounts_of(machine(cost: 1600, recovery_years: 2, quarter: 1), :mid_quarter)
    == [700, 800, 100]
  expect amounts_of(machine(cost: 1600, recovery_years: 2, quarter: 2), :mid_quarter)
    == [500, 800, 300]
  expect amounts_of(machine(cost: 1600, recovery_years: 2, quarter: 3), :mid_quarter)
    == [300, 800, 500]
  expect amounts_of(machine(cost: 1600, recovery_years: 2, quarter: 4), :mid_quarter)
    == [100, 800, 700]
}

test "the final year absorbs the rounding" {
  expect amounts_of(machine(cost: 98, recovery_years: 3), :half_year) == [16, 33, 33, 16]
  expect amounts_of(machine(cost: 97, recovery_years: 3), :half_year) == [16, 32, 32, 17]
}

// Spreading what's left over the time that's left would alternate 1429 and 1428, and end with 714.
test "straight line keeps its full years equal, and leaves all of their rounding to the last" {
  expect amounts_of(machine(cost: 100_00, recovery_years: 7), :half_year)
    == [714, 1429, 1429, 1429, 1429, 1429, 1429, 712]
}

test "half a cent rounds up" {
  expect amounts_of(machine(cost: 5, recovery_years: 1), :half_year) == [3, 2]
}

test "rounding up stops when the basis is used up" {
  expect amounts_of(machine(cost: 3), :half_year) == [0, 1, 1, 1, 0, 0]
  expect amounts_of(machine(cost: 1_50, recovery_years: 100), :half_year)
    == [1] + List.filled(74, 2) + [1] + List.filled(25, 0)
}

test "rounding down leaves the final year less than half a cent for each earlier one" {
  expect amounts_of(machine(cost: 24, recovery_years: 50), :half_year) == List.filled(50, 0) + [24]
}

test "a late purchase puts all of its year's machines on mid-quarter, and no other year's" {
  books = schedules(Map.of_pairs([
    ("tractor", machine(cost: 1600, recovery_years: 2, year: 2026, quarter: 1)),
    ("mower", machine(cost: 1600, recovery_years: 2, year: 2025, quarter: 1)),
    ("baler", machine(cost: 1600, recovery_years: 2, year: 2026, quarter: 4)),
  ]))

  expect books.keys() == ["tractor", "mower", "baler"]
  expect books["tractor"].convention == :mid_quarter
  expect books["tractor"].amounts == Map.of_pairs([(2026, 700), (2027, 800), (2028, 100)])
  expect books["baler"].amounts == Map.of_pairs([(2026, 100), (2027, 800), (2028, 700)])
  expect books["mower"].convention == :half_year
  expect books["mower"].amounts == Map.of_pairs([(2025, 400), (2026, 800), (2027, 400)])
}

expect schedules(fleet([])).is_empty()

// At a cost of $100.00, each amount in cents reads as a percentage in IRS Publication 946.
fn percentages(
  method: Method,
  recovery_years: Int,
  convention: Convention,
  quarter: Int = 1,
) -> List<Int> {
  amounts_of(machine(100_00, 0, recovery_years, method, 2026, quarter), convention)
}

test "half-year declining balance gives the tax tables' percentages" {
  expect percentages(:declining_200, 3, :half_year) == [33_33, 44_45, 14_81, 7_41]
  expect percentages(:declining_200, 5, :half_year) == [20_00, 32_00, 19_20, 11_52, 11_52, 5_76]
  expect percentages(:declining_200, 7, :half_year)
    == [14_29, 24_49, 17_49, 12_49, 8_93, 8_92, 8_93, 4_46]
  expect percentages(:declining_150, 5, :half_year) == [15_00, 25_50, 17_85, 16_66, 16_66, 8_33]
  expect percentages(:declining_150, 7, :half_year)
    == [10_71, 19_13, 15_03, 12_25, 12_25, 12_25, 12_25, 6_13]
}

test "mid-quarter declining balance gives the tax tables' percentages" {
  expect percentages(:declining_200, 5, :mid_quarter, 1)
    == [35_00, 26_00, 15_60, 11_01, 11_01, 1_38]
  expect percentages(:declining_200, 5, :mid_quarter, 2)
    == [25_00, 30_00, 18_00, 11_37, 11_37, 4_26]
  expect percentages(:declining_200, 5, :mid_quarter, 3)
    == [15_00, 34_00, 20_40, 12_24, 11_30, 7_06]
  expect percentages(:declining_200, 5, :mid_quarter, 4) == [5_00, 38_00, 22_80, 13_68, 10_94, 9_58]
}

// The tax tables' rounded 14.29% would give $12,146.50.
test "an amount comes from the exact rate, and not from a rounded percentage" {
  tractor = machine(cost: 85_000_00, recovery_years: 7, method: :declining_200)
  expect amounts_of(tractor, :half_year)[0] == 12_142_86
}

// These figures were worked out separately, in exact fractions.
test "a fifty-year schedule declines, levels off and ends with a part year" {
  drains = machine(cost: 100_000_00, recovery_years: 50, method: :declining_150)
  expect amounts_of(drains, :half_year) == [
    1500_00, 2955_00, 2866_35, 2780_36, 2696_95, 2616_04, 2537_56, 2461_43, 2387_59, 2315_96,
    2246_48, 2179_09, 2113_72, 2050_30, 1988_80, 1929_13, 1871_26, 1815_12, 1805_81, 1805_81,
    1805_81, 1805_81, 1805_81, 1805_81, 1805_81, 1805_81, 1805_81, 1805_81, 1805_81, 1805_81,
    1805_81, 1805_81, 1805_81, 1805_81, 1805_81, 1805_81, 1805_81, 1805_81, 1805_81, 1805_81,
    1805_81, 1805_81, 1805_81, 1805_81, 1805_82, 1805_81, 1805_82, 1805_81, 1805_82, 1805_81,
    902_91,
  ]

  well = machine(100_000_00, 5_000_00, 50, :declining_200, quarter: 4)
  expect amounts_of(well, :mid_quarter) == [
    500_00, 3980_00, 3820_80, 3667_97, 3521_25, 3380_40, 3245_18, 3115_38, 2990_76, 2871_13,
    2756_29, 2646_03, 2540_19, 2438_58, 2341_04, 2247_40, 2157_50, 2071_20, 1988_36, 1908_82,
    1832_47, 1759_17, 1688_80, 1621_25, 1556_40, 1494_15, 1434_38, 1377_00, 1321_92, 1269_05,
    1219_50, 1219_50, 1219_50, 1219_50, 1219_50, 1219_50, 1219_50, 1219_50, 1219_51, 1219_50,
    1219_51, 1219_50, 1219_51, 1219_50, 1219_51, 1219_50, 1219_51, 1219_50, 1219_51, 1219_50,
    1067_07,
  ]
}

test "declining balance is taken of the book value, and stops at the salvage value" {
  tractor = machine(cost: 10_000, salvage: 4000, method: :declining_200)
  expect amounts_of(tractor, :half_year) == [2000, 3200, 800, 0, 0, 0]

  combine = machine(cost: 10_000, salvage: 8000, method: :declining_200)
  expect amounts_of(combine, :half_year) == [2000, 0, 0, 0, 0, 0]
}

test "a rate of over 100% takes just the basis, even of the largest cost" {
  most = Int.max_value()
  costly = machine(cost: most, salvage: 1, recovery_years: 1, method: :declining_200)
  expect amounts_of(costly, :mid_quarter) == [most - 1, 0]
}

test "depreciation is 0 outside the schedule, and accumulates up to the basis" {
  schedule = Schedule.new(machine(cost: 1700, salvage: 100, recovery_years: 2), :half_year)
  years = [Int.min_value(), 2025, 2026, 2027, 2028, 2029, Int.max_value()]
  expect years.map(year => schedule.amount_in(year)) == [0, 0, 400, 800, 400, 0, 0]
  expect years.map(year => schedule.accumulated_through(year))
    == [0, 0, 400, 1200, 1600, 1600, 1600]
}

test "the largest cost adds up over the longest recovery period" {
  most = Int.max_value()
  longest = machine(cost: most, recovery_years: 9998, method: each(Method.all), year: 1, quarter: 4)
  schedule = schedules(fleet([longest]))["machine 0"]
  expect schedule.amounts.size == 9999
  expect schedule.amount_in(9999) > 0
  expect schedule.accumulated_through(9999) == most
}

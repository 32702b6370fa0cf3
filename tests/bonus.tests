// First-year bonuses, as the package's users see them.
import depreciation { InvalidBonus, Machine }
import ./helpers { alone, baler, machine, outcome_of, together, totals, tractor }

test "a percentage from 0 to 100 is kept as it was given" {
  expect baler().bonus_percent == 0

  percent = each(0, 1, 40, 100)
  expect baler().with_bonus(percent).bonus_percent == percent
}

test "any other percentage is refused, with its reason" {
  expect baler().with_bonus(each(Int.min_value(), -1)) fails :negative_percent
  expect baler().with_bonus(each(101, Int.max_value())) fails :percent_above_100
}

test "each reason for refusing a bonus is worded for a bookkeeper" {
  expect InvalidBonus.all.map(reason => "{reason.name}: {reason}")
    == ["negative_percent: the bonus is below 0%", "percent_above_100: the bonus is above 100%"]
}

test "a later percentage replaces an earlier one" {
  expect baler().with_bonus(40).with_bonus(25) == baler().with_bonus(25)
  expect baler().with_bonus(40).with_bonus(0) == baler()
}

test "the first year gets the bonus, and the rest is depreciated like a cheaper machine" {
  schedule = alone(baler().with_bonus(40))
  expect schedule.bonus() == 1_120_000
  expect schedule.amounts.keys() == [2026, 2027, 2028, 2029]
  expect schedule.amounts.values() == [1_350_000, 460_000, 460_000, 230_000]
}

test "declining balance is taken of the book value that the bonus leaves" {
  schedule = alone(Machine.new(85_000_00, 5_000_00, 5, :declining_150, 2026, 1).with_bonus(40))
  expect schedule.bonus() == 3_400_000
  expect schedule.amounts.keys() == [2026, 2027, 2028, 2029, 2030, 2031]
  expect schedule.amounts.values() == [4_165_000, 1_300_500, 910_350, 649_660, 649_660, 324_830]
}

test "a bonus is depreciation, and additions still show the whole cost" {
  books = together([baler().with_bonus(40)])
  expect totals(books, 2026) == [0, 2_800_000, 1_350_000, 0, 1_450_000, 0, 0, 0]
  expect books["machine 0"].accumulated_through(2027) == 1_810_000
  expect books["machine 0"].book_value_at_end_of(2027) == 990_000
}

test "the convention and the quarter don't lessen a bonus" {
  schedule = alone(tractor().with_bonus(60))
  expect schedule.convention == :mid_quarter
  expect schedule.bonus() == 5_100_000
  expect schedule.amounts.values()
    == [5_221_429, 936_735, 669_096, 477_926, 341_375, 296_848, 296_849, 259_742]
}

test "a sale recaptures the bonus, whichever of the two is recorded first" {
  schedule = alone(
    each(
      tractor().with_bonus(60).with_disposal(2029, 3, 40_000_00),
      tractor().with_disposal(2029, 3, 40_000_00).with_bonus(60),
    )
  )

  expect schedule.bonus() == 5_100_000
  expect schedule.amounts.values() == [5_221_429, 936_735, 418_185]
  expect outcome_of(schedule) == (1_923_651, 2_076_349, 2_076_349)
}

test "a final-year sale takes its share of what the bonus left, and changes no earlier year" {
  rig = machine(cost: 24_000_00, recovery_years: 3, quarter: 3).with_bonus(50)
  pump = machine(cost: 24_000_00, recovery_years: 3, quarter: 4)
  kept = together([rig, pump])
  sold = together([rig.with_disposal(2029, 1, 5_000_00), pump])

  expect sold.all((_, schedule) => schedule.convention == :mid_quarter)
  expect kept["machine 0"].amount_in(2029) == 250_000
  expect sold["machine 0"].amounts.values() == [1_350_000, 400_000, 400_000, 50_000]
  expect outcome_of(sold["machine 0"]) == (200_000, 300_000, 300_000)
  expect totals(sold, 2029) == [950_000, 0, 750_000, 200_000, 0, 500_000, 300_000, 300_000]
  expect totals(each(kept, sold), 2028) == [2_150_000, 0, 1_200_000, 0, 950_000, 0, 0, 0]
}

test "a bonus of 100% leaves the later years in the schedule, with 0" {
  combine = Machine.new(450_000_00, 0, 5, :declining_200, 2026, 3)
  schedule = alone(combine.with_bonus(100))
  expect schedule.amounts.keys() == [2026, 2027, 2028, 2029, 2030, 2031]
  expect schedule.amounts.values() == [45_000_000, 0, 0, 0, 0, 0]
}

test "the forty percent test is made before any bonus" {
  planter = machine(cost: 60_000_00, quarter: 1)
  pump = machine(cost: 50_000_00, quarter: 4)
  schedules = together([planter, pump.with_bonus(80)]).values()
  expect schedules.all(schedule => schedule.convention == :mid_quarter)
  expect schedules.map(schedule => schedule.amount_in(2026)) == [1_050_000, 4_025_000]
  expect schedules.map(schedule => schedule.bonus()) == [0, 4_000_000]
  expect schedules[0] == together([planter, pump])["machine 0"]

  // Nor does a bonus on an early machine make a small late one count for more.
  expect together([planter.with_bonus(100), machine(cost: 1, quarter: 4)])
    .all((_, schedule) => schedule.convention == :half_year)
}

test "a machine that comes and goes in one year takes no bonus" {
  schedule = alone(
    each(
      baler().with_bonus(40).with_disposal(2026, 4, 26_000_00),
      baler().with_disposal(2026, 4, 26_000_00).with_bonus(40),
    )
  )

  expect schedule.amounts == Map.of_pairs([(2026, 0)])
  expect schedule.bonus() == 0
  expect outcome_of(schedule) == (2_800_000, -200_000, 0)
}

test "a machine that comes and goes at a profit has no bonus to recapture" {
  books = together([baler().with_bonus(40).with_disposal(2026, 4, 30_000_00)])
  schedule = books["machine 0"]
  expect schedule.amounts == Map.of_pairs([(2026, 0)])
  expect schedule.bonus() == 0
  expect outcome_of(schedule) == (2_800_000, 200_000, 0)
  expect totals(books, 2026) == [0, 2_800_000, 0, 2_800_000, 0, 3_000_000, 200_000, 0]
}

test "a bonus of under half a cent is 0, and one of half a cent is 1" {
  under = alone(machine(cost: 49, recovery_years: 1).with_bonus(1))
  expect under.bonus() == 0
  expect under.amounts.values() == [25, 24]

  half = alone(machine(cost: 50, recovery_years: 1).with_bonus(1))
  expect half.bonus() == 1
  expect half.amounts.values() == [26, 24]
}

test "half a cent of a bonus rounds up, even at the largest cost" {
  tool = alone(machine(cost: 1001, recovery_years: 1).with_bonus(50))
  expect tool.bonus() == 501
  expect tool.amounts.values() == [751, 250]

  costly = alone(machine(cost: Int.max_value(), recovery_years: 1).with_bonus(50))
  expect costly.bonus() == 4_611_686_018_427_387_904
  expect costly.amounts.values() == [6_917_529_027_641_081_856, 2_305_843_009_213_693_951]
}

test "a bonus of 0% takes back an earlier one" {
  schedule = alone(baler().with_bonus(40).with_bonus(0))
  expect schedule.bonus() == 0
  expect schedule.amounts.values() == [416_667, 833_333, 833_333, 416_667]
}

// The baler's basis is just over 89% of its cost.
test "a bonus stops at the basis, so it never takes a machine below its salvage value" {
  expect alone(baler().with_bonus(89)).bonus() == 2_492_000

  schedule = alone(baler().with_bonus(each(90, 100)))
  expect schedule.bonus() == 2_500_000
  expect schedule.amounts.values() == [2_500_000, 0, 0, 0]
  expect schedule.book_value_at_end_of(2026) == 300_000

  expect alone(Machine.new(500, 500, 1, :declining_200, 2026, 1).with_bonus(100)).bonus() == 0
}

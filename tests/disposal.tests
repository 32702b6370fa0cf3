// Disposals and what they come to, as the package's users see them.
import depreciation { InvalidDisposal, Schedule }
import ./helpers { alone, baler, machine, outcome_of, together, tractor, with_planter_sold }

test "a disposal is kept as it was given" {
  expect baler().disposal is none

  sold = baler().with_disposal(year: 2028, quarter: 1, proceeds: 15_000_00)
  expect sold.disposal?.year == 2028
  expect sold.disposal?.quarter == 1
  expect sold.disposal?.proceeds == 15_000_00
}

test "an impossible disposal is refused, with its reason" {
  expect baler().with_disposal(2028, 1, proceeds: -1) fails :negative_proceeds
  expect baler().with_disposal(each(Int.min_value(), 0, 10_000), 1, 0) fails :no_such_year
  expect baler().with_disposal(2028, each(0, 5), 0) fails :no_such_quarter
  expect baler().with_disposal(2026, 1, 0) fails :before_service
  expect baler().with_disposal(2025, 4, 0) fails :before_service
}

test "a disposal with several faults is refused for the first" {
  sold = baler().with_disposal(2028, 1, 15_000_00)
  expect sold.with_disposal(year: 0, quarter: 5, proceeds: -1) fails :already_disposed
  expect baler().with_disposal(year: 0, quarter: 5, proceeds: -1) fails :negative_proceeds
  expect baler().with_disposal(year: 0, quarter: 5, proceeds: 0) fails :no_such_year
  expect baler().with_disposal(year: 2025, quarter: 5, proceeds: 0) fails :no_such_quarter
}

test "a machine can go in the quarter that it came, or in any later one" {
  expect baler().with_disposal(2026, 2, 0) succeeds
  expect baler().with_disposal(2027, 1, 0) succeeds
  expect baler().with_disposal(9999, 4, Int.max_value()) succeeds
}

test "a second disposal doesn't replace the first" {
  expect baler().with_disposal(2028, 1, 500).with_disposal(2029, 1, 0) fails :already_disposed
}

test "each reason for refusing a disposal is worded for a bookkeeper" {
  expect InvalidDisposal.all.map(reason => "{reason.name}: {reason}") == [
    "already_disposed: the machine already has a disposal",
    "negative_proceeds: the proceeds are negative",
    "no_such_year: the year isn't from 1 to 9999",
    "no_such_quarter: the quarter isn't from 1 to 4",
    "before_service: the disposal is before the machine was placed in service",
  ]
}

test "half-year gives the year of disposal half of its amount, whatever the quarter" {
  schedule = alone(baler().with_disposal(2028, each(1..=4), 15_000_00))
  expect schedule.convention == :half_year
  expect schedule.amounts.keys() == [2026, 2027, 2028]
  expect schedule.amounts.values() == [416_667, 833_333, 416_667]
  expect schedule.amount_in(2029) == 0
  expect schedule.accumulated_through(2040) == 1_666_667
}

test "mid-quarter holds a machine to the middle of the disposal's quarter" {
  schedule = alone(tractor().with_disposal(2029, 3, 40_000_00))
  expect schedule.convention == :mid_quarter
  expect schedule.amounts.values() == [303_571, 2_341_837, 1_045_463]

  rig = machine(cost: 1600, recovery_years: 2, quarter: 4)
  expect [1, 2, 3, 4].map(quarter => alone(rig.with_disposal(2027, quarter, 0)).amount_in(2027))
    == [100, 300, 500, 700]
}

// Both go in their final year: the rig before its recovery period runs out, and the mower after.
fn with_rig_and_mower_scrapped() -> Map<Text, Schedule> {
  together([
    machine(cost: 24_000_00, recovery_years: 3, quarter: 4).with_disposal(2029, 2, 0),
    machine(cost: 10_000_00, recovery_years: 3, quarter: 1).with_disposal(2029, 3, 0),
  ])
}

test "in the final year, the share is of the part that the period covers, and at most all of it" {
  [rig, mower] = with_rig_and_mower_scrapped().values() else panic("there are two machines")
  expect rig.convention == :mid_quarter and mower.convention == :mid_quarter
  expect rig.amounts.values() == [100_000, 800_000, 800_000, 300_000]
  expect mower.amounts.values() == [291_667, 333_333, 333_333, 41_667]
}

test "a disposal after the recovery period leaves the amounts as they are" {
  schedule = alone(baler().with_disposal(each(2030, 2032, 9999), 3, 30_000_00))
  expect schedule.amounts.keys() == [2026, 2027, 2028, 2029]
  expect schedule.amounts.values() == [416_667, 833_333, 833_333, 416_667]
}

test "a machine that comes and goes in one year gets 0, and is left out of that year's total" {
  schedules = with_planter_sold(2026, 3).values()
  expect schedules.all(schedule => schedule.convention == :mid_quarter)
  expect schedules[0].amounts == Map.of_pairs([(2026, 0)])
  expect schedules.map(schedule => schedule.amount_in(2026)) == [0, 375_000, 62_500]
}

test "a machine that comes and goes in the last quarter is left out of that quarter's basis too" {
  wreck = machine(cost: 90_000_00, quarter: 4).with_disposal(2026, 4, 0)
  expect together([wreck, baler()]).all((_, schedule) => schedule.convention == :half_year)
  expect alone(wreck).convention == :half_year
}

test "a disposal in a later year changes no convention" {
  schedules = with_planter_sold(2027, 1).values()
  expect schedules.all(schedule => schedule.convention == :half_year)
  expect schedules[0].amounts == Map.of_pairs([(2026, 600_000), (2027, 600_000)])
}

test "a gain is recaptured, up to all of the depreciation" {
  expect outcome_of(alone(baler().with_disposal(2028, 1, 15_000_00)))
    == (1_133_333, 366_667, 366_667)
  expect outcome_of(alone(baler().with_disposal(2032, 3, 30_000_00)))
    == (300_000, 2_700_000, 2_500_000)
}

test "a loss is a negative gain, and has no recapture" {
  expect outcome_of(alone(tractor().with_disposal(2029, 3, 40_000_00))) == (4_809_129, -809_129, 0)
  expect outcome_of(with_planter_sold(2026, 3)["machine 0"]) == (6_000_000, -500_000, 0)
}

test "a sale at exactly the book value has an outcome, with no gain and no recapture" {
  expect outcome_of(alone(baler().with_disposal(2028, 1, 1_133_333))) == (1_133_333, 0, 0)
}

test "a machine that's scrapped loses just what hadn't been depreciated" {
  expect with_rig_and_mower_scrapped().values().map(outcome_of)
    == [(400_000, -400_000, 0), (0, 0, 0)]
}

test "the largest gain and the largest loss are exact" {
  most = Int.max_value()
  expect outcome_of(alone(machine(cost: most).with_disposal(2026, 1, 0))) == (most, -most, 0)
  expect outcome_of(alone(machine(cost: most).with_disposal(2031, 1, most))) == (0, most, most)
}

test "a kept machine has no outcome" { expect alone(baler()).outcome() is none }

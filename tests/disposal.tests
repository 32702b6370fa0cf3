// Disposals, as the package's users see them.
import depreciation { InvalidDisposal, Machine }

fn baler() -> Machine { Machine.new(28_000_00, 3_000_00, 3, :straight_line, 2026, 2) }

test "a disposal is kept as it was given" {
  expect baler().disposal is none

  sold = baler().with_disposal(year: 2028, quarter: 1, proceeds: 15_000_00)
  expect sold.disposal?.year == 2028
  expect sold.disposal?.quarter == 1
  expect sold.disposal?.proceeds == 15_000_00
}

test "an impossible disposal is refused, with its reason" {
  expect baler().with_disposal(2028, 1, proceeds: -1) fails :negative_proceeds
  expect baler().with_disposal(each(Int.min_value(), 0, 10_000), 1, 0) fails :no_such_year
  expect baler().with_disposal(2028, each(0, 5), 0) fails :no_such_quarter
  expect baler().with_disposal(2026, 1, 0) fails :before_service
  expect baler().with_disposal(2025, 4, 0) fails :before_service
}

test "a machine can go in the quarter that it came, or in any later one" {
  expect baler().with_disposal(2026, 2, 0) succeeds
  expect baler().with_disposal(2027, 1, 0) succeeds
  expect baler().with_disposal(9999, 4, Int.max_value()) succeeds
}

test "a second disposal doesn't replace the first" {
  expect baler().with_disposal(2028, 1, 500).with_disposal(2029, 1, 0) fails :already_disposed
}

test "each reason for refusing a disposal is worded for a bookkeeper" {
  expect InvalidDisposal.all.map(reason => "{reason.name}: {reason}") == [
    "already_disposed: the machine already has a disposal",
    "negative_proceeds: the proceeds are negative",
    "no_such_year: the year isn't from 1 to 9999",
    "no_such_quarter: the quarter isn't from 1 to 4",
    "before_service: the disposal is before the machine was placed in service",
  ]
}

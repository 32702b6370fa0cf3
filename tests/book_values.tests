// Book values at the end of a year, as the package's users see them.
import depreciation { Machine }
import ./helpers { alone, baler }

fn book_values(machine: Machine, years: [Int]) -> List<Int> {
  schedule = alone(machine)
  years.map(year => schedule.book_value_at_end_of(year))
}

test "the book value is 0 before a machine comes, and from the year that it goes" {
  expect book_values(baler().with_disposal(2028, 1, 15_000_00), [2025, 2026, 2027, 2028, 2029])
    == [0, 2_383_333, 1_550_000, 0, 0]
  expect book_values(baler().with_disposal(2026, 4, 0), [2025, 2026, 2027]) == [0, 0, 0]
}

test "a machine stays on the books at its salvage value for as long as it's held" {
  expect book_values(baler().with_disposal(2032, 3, 30_000_00), [2031, 2032]) == [300_000, 0]
  expect book_values(baler(), [Int.min_value(), 2040, Int.max_value()]) == [0, 300_000, 300_000]
}

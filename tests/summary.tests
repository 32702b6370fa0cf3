// Year-end summaries, as the package's users see them.
import depreciation { Machine, TotalTooLarge, summary }
import ./helpers { baler, machine, together, totals, tractor, with_planter_sold }

const all_zero: List<Int> = List.filled(8, 0)

test "a summary adds up each machine's own figures, so a loss doesn't lessen a recapture" {
  books = together([
    baler().with_disposal(2029, 1, 5_000_00),
    tractor().with_disposal(2029, 3, 40_000_00),
    Machine.new(200_000_00, 20_000_00, 5, :straight_line, 2029, 2),
  ])

  expect totals(books, 2029)
    == [6_571_259, 20_000_000, 3_262_130, 5_109_129, 18_200_000, 4_500_000, -609_129, 200_000]
  expect totals(books, 2030) == [18_200_000, 0, 3_600_000, 0, 14_600_000, 0, 0, 0]
  expect totals(books, 2025) == all_zero
}

test "a machine that comes and goes in one year is both added and disposed of" {
  expect totals(with_planter_sold(2026, 3), 2026)
    == [0, 11_500_000, 437_500, 6_000_000, 5_062_500, 5_500_000, -500_000, 0]
}

test "a sale after the recovery period is in its own year's summary" {
  books = together([baler().with_disposal(2032, 3, 30_000_00)])
  expect totals(books, 2031) == [300_000, 0, 0, 0, 300_000, 0, 0, 0]
  expect totals(books, 2032) == [300_000, 0, 0, 300_000, 0, 3_000_000, 2_700_000, 2_500_000]
  expect totals(books, 2033) == all_zero
}

test "with no machines, every total is 0" { expect totals(together([]), 2026) == all_zero }

test "any year has a summary" {
  books = together([baler()])
  expect totals(books, each(Int.min_value(), 0)) == all_zero
  expect totals(books, each(10_000, Int.max_value())) == [300_000, 0, 0, 0, 300_000, 0, 0, 0]
}

test "a schedule can end in 9999, and no later" {
  books = together([machine(cost: 100, recovery_years: 1, year: 9998)])
  expect books["machine 0"].amounts == Map.of_pairs([(9998, 50), (9999, 50)])
  expect totals(books, 9999) == [50, 0, 50, 0, 0, 0, 0, 0]
  expect machine(cost: 100, recovery_years: 1, year: 9999) fails :recovery_period_too_long
}

test "a total that's too large refuses only its own year's summary" {
  costly = machine(cost: Int.max_value())
  books = together([costly, costly])
  expect books.values().map(schedule => schedule.accumulated_through(2031))
    == [Int.max_value(), Int.max_value()]
  expect summary(books, 2026) fails TotalTooLarge {}
  expect totals(books, 2032) == all_zero

  _ = summary(books, 2026) catch refusal {
    expect "{refusal}" == "one of the year's totals is too large"
    return
  }
}

test "one cent too many in the proceeds is refused, and isn't lost" {
  most = Int.max_value()
  sold = machine(cost: 10, recovery_years: 1).with_disposal(2030, 1, most)
  expect totals(together([sold]), 2030) == [0, 0, 0, 0, 0, most, most, 10]
  expect summary(
    together([sold, machine(cost: 10, recovery_years: 1).with_disposal(2030, 1, 1)]),
    2030,
  ) fails TotalTooLarge {}
}

test "a summary is given if its eight totals fit, even when opening plus additions doesn't" {
  most = Int.max_value()
  traded = Machine.new(most, most, 5, :straight_line, 2026, 1).with_disposal(2027, 1, 0)
  bought = Machine.new(most, most, 5, :straight_line, 2027, 1)
  expect totals(together([traded, bought]), 2027) == [most, most, 0, most, most, 0, -most, 0]
}

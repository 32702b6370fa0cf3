// A valid machine, of which a test names only the figures that matter to it.
fn machine(
  cost: Int = 10_000_00,
  salvage: Int = 0,
  recovery_years: Int = 5,
  method: Method = :straight_line,
  year: Int = 2026,
  quarter: Int = 1,
) -> Machine {
  Machine.new(cost, salvage, recovery_years, method, year, quarter)
}

test "a machine's basis is its cost less its salvage value" {
  expect machine(cost: 500, salvage: 120).basis() == 380
  expect machine(cost: 500, salvage: 500).basis() == 0
}

test "impossible figures are refused, each with its reason" {
  expect machine(cost: -1) fails :negative_cost
  expect machine(salvage: -1) fails :negative_salvage
  expect machine(cost: 500, salvage: 501) fails :salvage_above_cost
  expect machine(year: each(Int.min_value(), 0, 10_000)) fails :no_such_year
  expect machine(quarter: each(0, 5)) fails :no_such_quarter
  expect machine(recovery_years: each(-1, 0)) fails :recovery_period_too_short
  expect machine(recovery_years: each(7974, Int.max_value())) fails :recovery_period_too_long
}

expect "{InvalidMachine.salvage_above_cost}" == "the salvage value is more than the cost"

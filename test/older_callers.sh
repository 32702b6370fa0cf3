#!/bin/sh
# A program that was written before there were disposals or bonuses still builds, and still proves
# its own claims from the package's.
. test/support/new_program.sh

cat > src/main.stet <<'END'
import maps
import farm/depreciation { InvalidMachine, Machine, Schedule }

fn schedule_for(cost: Int, salvage: Int, years: Int, quarter: Int) -> Schedule fails InvalidMachine {
  claim if succeeds {
    maps.sum(result.amounts, amount => amount) == cost - salvage
      and result.amounts.keys() == range_list(2026, 2026 + years + 1)
  }

  var machines = Map<Text, Machine>()
  machines["baler"] = Machine.new(cost, salvage, years, :declining_200, 2026, quarter)
  depreciation.schedules(machines)["baler"]
}

// A bonus could break this claim and the next, so they need to know that `Machine.new` gives none.
fn amount_for(cost: Int, years: Int, year: Int) -> Int fails InvalidMachine {
  claim if succeeds and year >= 2026 { years * (2 * result - (year - 2025)) <= 4 * cost }

  var machines = Map<Text, Machine>()
  machines["baler"] = Machine.new(cost, 0, years, :declining_200, 2026, 1)
  depreciation.schedules(machines)["baler"].amount_in(year)
}

fn first_amount(cost: Int) -> Int fails InvalidMachine {
  claim if succeeds { result == (cost + 5) / 10 or result == (7 * cost + 20) / 40 }

  var machines = Map<Text, Machine>()
  machines["baler"] = Machine.new(cost, 0, 5, :straight_line, 2026, 1)
  depreciation.schedules(machines)["baler"].amount_in(2026)
}

// This has no `else`, so it wouldn't build if there were a new reason.
fn is_about_money(reason: InvalidMachine) -> Bool {
  match reason {
    :negative_cost | :negative_salvage | :salvage_above_cost => true
    :no_such_year | :no_such_quarter => false
    :recovery_period_too_short | :recovery_period_too_long => false
  }
}

fn main() {
  schedule = schedule_for(1000, 100, 3, 4)
  Schedule { machine, convention, amounts } = schedule
  is_same = machine == Machine.new(1000, 100, 3, :declining_200, 2026, 4)
  Console.print("{convention} {amounts.values()} {is_same} {is_about_money(:negative_cost)}")
  Console.print("{amount_for(1000, 5, 2027)} {first_amount(1000)}")
}
END

stet prove
test "$(stet run src/main.stet)" = "mid_quarter [83, 611, 204, 2] true true
320 100"

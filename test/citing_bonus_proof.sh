#!/bin/sh
# A program that cites the proof that a bonus changes nothing else is released.
. test/support/new_program.sh

cat > src/main.stet <<'END'
import maps
import farm/depreciation { Machine, schedules }

pub proof fn only_the_bonus_changes(
  before: Map<Text, Machine>,
  after: Map<Text, Machine>,
  name: Text,
) {
  require before.has(name) and depreciation.differ_only_in_bonuses(before, after)

  claim schedules(after)[name].convention == schedules(before)[name].convention
  claim if after[name].bonus_percent == before[name].bonus_percent {
    schedules(after)[name] == schedules(before)[name]
  }

  depreciation.bonuses_change_nothing_else(before, after, name)
}

fn main() {
  pump = Machine.new(50_000_00, 0, 5, :straight_line, 2026, 4)
  for beside in [pump, pump.with_bonus(80)] {
    var machines = Map<Text, Machine>()
    maps.insert(edit machines, "planter", Machine.new(60_000_00, 0, 5, :straight_line, 2026, 1))
    maps.insert(edit machines, "pump", beside)

    books = schedules(machines)
    planter = books["planter"]
    Console.print("{books["pump"].convention} {planter.convention} {planter.amount_in(2026)}")
  }
}
END

release_prints "mid_quarter mid_quarter 1050000
mid_quarter mid_quarter 1050000"

// Prints the schedules of a small farm. Its irrigation rig was bought late in 2026, which puts the
// tractor on the mid-quarter convention too.
import depreciation { Machine, Schedule }
import maps

fn farm() -> Map<Text, Machine> {
  baler = Machine.new(
    cost: 28_000_00,
    salvage: 3_000_00,
    recovery_years: 3,
    method: :straight_line,
    year: 2025,
    quarter: 2,
  )
  tractor = Machine.new(
    cost: 85_000_00,
    salvage: 5_000_00,
    recovery_years: 5,
    method: :declining_200,
    year: 2026,
    quarter: 1,
  )
  rig = Machine.new(
    cost: 60_000_00,
    salvage: 0,
    recovery_years: 7,
    method: :declining_150,
    year: 2026,
    quarter: 4,
  )

  var machines = Map<Text, Machine>()
  maps.insert(edit machines, "Baler", baler)
  maps.insert(edit machines, "Tractor", tractor)
  maps.insert(edit machines, "Irrigation rig", rig)
  machines
}

fn dollars(cents: Int) -> Text { "{(cents / 100).with_commas()}.{(cents % 100).zero_pad(2)}" }

fn print_schedule(name: Str, schedule: Schedule) {
  Console.print("{name}: basis {dollars(schedule.machine.basis())}, {schedule.convention}")
  Console.print("  Year      Amount  Accumulated")
  for year, amount in schedule.amounts {
    accumulated = schedule.accumulated_through(year)
    Console.print("  {year}{dollars(amount).pad_start(12)}{dollars(accumulated).pad_start(13)}")
  }
}

fn main() {
  for name, schedule in depreciation.schedules(farm()) { print_schedule(name, schedule) }
}

// The machines and the readers that the tests of disposals and of bonuses share.
import depreciation { Machine, Schedule, Summary, summary }

pub fn baler() -> Machine { Machine.new(28_000_00, 3_000_00, 3, :straight_line, 2026, 2) }
pub fn tractor() -> Machine { Machine.new(85_000_00, 0, 7, :declining_200, 2027, 4) }

// A machine that's depreciated in a straight line, and has no salvage value.
pub fn plain(cost: Int, recovery_years: Int, year: Int, quarter: Int) -> Machine {
  Machine.new(cost, 0, recovery_years, :straight_line, year, quarter)
}

pub fn together(machines: [Machine]) -> Map<Text, Schedule> {
  var by_name = Map<Text, Machine>()
  for index, machine in machines { by_name["machine {index}"] = machine }
  depreciation.schedules(by_name)
}

pub fn alone(machine: Machine) -> Schedule { together([machine])["machine 0"] }

// The book value at disposal, the gain and the recapture.
pub fn figures(schedule: Schedule) -> (Int, Int, Int) {
  outcome = schedule.outcome() else panic("the machine was disposed of")
  (outcome.book_value, outcome.gain, outcome.recapture)
}

// Opening, additions, depreciation, disposed of, closing, proceeds, gain and recapture.
pub fn totals(books: Map<Text, Schedule>, year: Int) -> List<Int> {
  Summary { opening, additions, depreciation, disposed_of, closing, proceeds, gain, recapture } =
    summary(books, year)
  [opening, additions, depreciation, disposed_of, closing, proceeds, gain, recapture]
}

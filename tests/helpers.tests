// The machines and the readers that the package's tests share.
import depreciation { Machine, Method, Schedule, Summary, schedules, summary }

// A machine of which a test names only the figures that matter to it.
pub fn machine(
  cost: Int = 10_000_00,
  salvage: Int = 0,
  recovery_years: Int = 5,
  method: Method = :straight_line,
  year: Int = 2026,
  quarter: Int = 1,
) -> Machine {
  Machine.new(cost, salvage, recovery_years, method, year, quarter)
}

pub fn baler() -> Machine { Machine.new(28_000_00, 3_000_00, 3, :straight_line, 2026, 2) }
pub fn tractor() -> Machine { Machine.new(85_000_00, 0, 7, :declining_200, 2027, 4) }

// Names the machines "machine 0", "machine 1" and so on.
pub fn fleet(machines: [Machine]) -> Map<Text, Machine> {
  var by_name = Map<Text, Machine>()
  for index, each_one in machines { by_name["machine {index}"] = each_one }
  by_name
}

pub fn together(machines: [Machine]) -> Map<Text, Schedule> { schedules(fleet(machines)) }
pub fn alone(machine: Machine) -> Schedule { together([machine])["machine 0"] }

// The schedules of a planter, a mower and a pump, of which the planter is sold.
pub fn with_planter_sold(year: Int, quarter: Int) -> Map<Text, Schedule> {
  together([
    machine(cost: 60_000_00, quarter: 1).with_disposal(year, quarter, 55_000_00),
    machine(cost: 30_000_00, quarter: 2),
    machine(cost: 25_000_00, quarter: 4),
  ])
}

// The book value at disposal, the gain and the recapture.
pub fn outcome_of(schedule: Schedule) -> (Int, Int, Int) {
  outcome = schedule.outcome() else panic("the machine was disposed of")
  (outcome.book_value, outcome.gain, outcome.recapture)
}

// Opening, additions, depreciation, disposed of, closing, proceeds, gain and recapture.
pub fn totals(books: Map<Text, Schedule>, year: Int) -> List<Int> {
  Summary { opening, additions, depreciation, disposed_of, closing, proceeds, gain, recapture } =
    summary(books, year)
  [opening, additions, depreciation, disposed_of, closing, proceeds, gain, recapture]
}

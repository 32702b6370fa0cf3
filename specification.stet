// The rules that the package is proved against. None of this is built or run.
//
// A function whose name begins with `expected_` says what the code has to give, and is named after
// the code that it checks, as `expected_held_amount` is after `held_amount`. They restate the code
// on purpose, and count time in half months where it counts eighths of a year. Never have them call
// the code, or one slip would change both.

part of depreciation

// ---- Conventions

// Whether more than forty percent of a year's basis was placed in service in its last quarter.
pub spec fn is_back_loaded(machines: Map<Text, Machine>, year: Int) -> Bool {
  100 * basis_placed(machines, year, from_quarter: 4)
    > 40 * basis_placed(machines, year, from_quarter: 1)
}

// The basis that was placed in service from the start of a quarter to the end of its year, and was
// still held then.
spec fn basis_placed(machines: Map<Text, Machine>, year: Int, from_quarter: Int) -> Int {
  maps.sum(machines, machine => basis_counted(machine, year, from_quarter))
}

spec fn basis_counted(machine: Machine, year: Int, from_quarter: Int) -> Int {
  is_counted = machine.year == year and machine.quarter >= from_quarter
  if is_counted and not is_gone_by(machine, year) { machine.cost - machine.salvage } else { 0 }
}

// Whether the machine was disposed of in this year or an earlier one. A kept machine never was.
pub spec fn is_gone_by(machine: Machine, year: Int) -> Bool {
  machine.disposal is some(disposal) and disposal.year <= year
}

// ---- Bonuses

spec fn expected_bonus(machine: Machine) -> Int {
  if is_gone_by(machine, machine.year) { return 0 }

  min(nearest_cent(machine.cost * machine.bonus_percent, 100), machine.cost - machine.salvage)
}

// The part of a year's amount that's the bonus.
spec fn bonus_in(machine: Machine, year: Int) -> Int {
  if year == machine.year { expected_bonus(machine) } else { 0 }
}

// What isn't taken as a bonus is depreciated like this machine.
spec fn after_bonus(machine: Machine) -> Machine {
  Machine { ..machine, cost: machine.cost - expected_bonus(machine), bonus_percent: 0 }
}

pub spec fn differ_only_in_bonuses(before: Map<Text, Machine>, after: Map<Text, Machine>) -> Bool {
  after.keys() == before.keys() and every name, machine in before {
    after.get(name) is some(other)
      and other == Machine { ..machine, bonus_percent: other.bonus_percent }
  }
}

// ---- Amounts

// The final year of the recovery period, or the year of disposal if that's earlier.
spec fn expected_last_booked_year(machine: Machine) -> Int {
  final_year = machine.year + machine.recovery_years
  if machine.disposal is some(disposal) { min(disposal.year, final_year) } else { final_year }
}

// How much of its `full` amount a year of the schedule gets, for the time that the machine was
// held.
spec fn expected_held_amount(
  machine: Machine,
  convention: Convention,
  year: Int,
  full: Int,
) -> Int {
  disposal = machine.disposal else return full
  if disposal.year != year { return full }
  if year == machine.year { return 0 }

  held = if convention is :half_year { 12 } else { 6 * disposal.quarter - 3 }
  covered = half_months_before(machine, convention, year + 1)
    - half_months_before(machine, convention, year)
  if held >= covered { full } else { nearest_cent(full * held, covered) }
}

// A year's amount before any disposal cuts it, and apart from the bonus. It's what `kept_amount`
// has to give when `Schedule.new` reaches that year.
spec fn expected_full_amount(machine: Machine, convention: Convention, year: Int) -> Int {
  cheaper = after_bonus(machine)
  expected_kept_amount(cheaper, convention, year, basis_left(cheaper, convention, year))
}

// What a kept machine's year should get, if it begins with `left` of the basis to depreciate.
spec fn expected_kept_amount(
  machine: Machine,
  convention: Convention,
  year: Int,
  left: Int,
) -> Int {
  life = 24 * machine.recovery_years
  before = half_months_before(machine, convention, year)
  after = half_months_before(machine, convention, year + 1)
  if after == life { return left }

  used = after - before
  book_value = machine.salvage + left
  even = nearest_cent(left * used, life - before)
  wanted = match machine.method {
    :straight_line => nearest_cent((machine.cost - machine.salvage) * used, life)
    :declining_150 => max(even, nearest_cent(3 * book_value * used, 2 * life))
    :declining_200 => max(even, nearest_cent(2 * book_value * used, life))
  }

  min(wanted, left)
}

// What's left of a kept machine's basis when a year begins, if each earlier year got what it
// should.
spec fn basis_left(machine: Machine, convention: Convention, year: Int) -> Int {
  decreases max(year - machine.year, 0)

  if year <= machine.year { return machine.cost - machine.salvage }

  left = basis_left(machine, convention, year - 1)
  left - expected_kept_amount(machine, convention, year - 1, left)
}

// A second formula for the first year alone: a whole year's depreciation for the half months that
// the convention allows, to the nearest cent.
spec fn expected_first_amount(machine: Machine, convention: Convention) -> Int {
  basis = machine.cost - machine.salvage
  half_months = if convention is :half_year { 12 } else { 3 + 6 * (4 - machine.quarter) }
  doubled = match machine.method {
    :straight_line => 2 * basis
    :declining_150 => 3 * machine.cost
    :declining_200 => 4 * machine.cost
  }

  divisor = 2 * 24 * machine.recovery_years
  min((doubled * half_months + divisor / 2) / divisor, basis)
}

// How much of the recovery period has passed when a year begins.
spec fn half_months_before(machine: Machine, convention: Convention, year: Int) -> Int {
  start = if convention is :half_year { 12 } else { 6 * machine.quarter - 3 }
  min(max(24 * (year - machine.year) - start, 0), 24 * machine.recovery_years)
}

// Half a cent rounds up.
spec fn nearest_cent(cents: Int, divisor: Int) -> Int {
  opaque

  require divisor >= 1

  claim 2 * cents - divisor < 2 * divisor * result <= 2 * cents + divisor

  (2 * cents + divisor).floor_div(2 * divisor)
}

// ---- Limits that hold whatever the method and the convention

// No year, not even the last, takes more than twice an even share of the cost, apart from the bonus
// and half a cent of rounding for each year so far. Unlike `expected_kept_amount`, this knows no
// method or convention.
spec fn is_no_spike(machine: Machine, year: Int, amount: Int) -> Bool {
  years_booked = max(year - machine.year + 1, 0)
  machine.recovery_years * (2 * amount - years_booked) <= 4 * machine.cost
}

// Depreciation is never put off. For each whole year since the one in which the machine was placed
// in service, an even share of the basis has been booked, apart from half a cent of rounding a
// year.
spec fn keeps_pace(machine: Machine, year: Int, accumulated: Int) -> Bool {
  whole_years = min(year - machine.year, machine.recovery_years)
  basis = machine.cost - machine.salvage
  whole_years < 0
    or machine.recovery_years * (2 * accumulated + whole_years + 1) >= 2 * basis * whole_years
}

// ---- Book values and summaries

spec fn expected_accumulated(schedule: Schedule, year: Int) -> Int {
  schedule.amounts.entry_list().sum(entry => if entry.key <= year { entry.value } else { 0 })
}

spec fn expected_book_value(schedule: Schedule, year: Int) -> Int {
  is_held = schedule.machine.year <= year and not is_gone_by(schedule.machine, year)
  if is_held { schedule.machine.cost - expected_accumulated(schedule, year) } else { 0 }
}

spec fn expected_total(books: Map<Text, Schedule>, figure: Figure, year: Int) -> Int {
  books.entry_list().sum(entry => expected_figure(entry.value, figure, year))
}

spec fn expected_figure(schedule: Schedule, figure: Figure, year: Int) -> Int {
  machine = schedule.machine
  goes = machine.disposal?.year == year
  depreciated = maps.sum(schedule.amounts, amount => amount)
  removed = if goes { machine.cost - depreciated } else { 0 }
  proceeds = if goes and machine.disposal is some(disposal) { disposal.proceeds } else { 0 }
  match figure {
    :opening => expected_book_value(schedule, year - 1)
    :additions => if year == machine.year { machine.cost } else { 0 }
    :depreciation => schedule.amounts.get(year) else 0
    :disposed_of => removed
    :closing => expected_book_value(schedule, year)
    :proceeds => proceeds
    :gain => proceeds - removed
    :recapture => if proceeds < removed { 0 } else { min(proceeds - removed, depreciated) }
  }
}

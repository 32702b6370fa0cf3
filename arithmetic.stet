// How the amounts and the totals are worked out. Start at `Schedule.new`.
//
// The claims compare this code with the `expected_` functions, which are in specification.stet.

part of depreciation

// ---- Amounts

// Works out a machine's schedule under the convention that was chosen for its year.
fn Schedule.new(machine: Machine, convention: Convention) -> Schedule {
  claim result.machine == machine and result.convention == convention

  // What the bonus leaves is depreciated like a machine that cost that much less.
  bonus = machine.bonus()
  cheaper = Machine { ..machine, cost: machine.cost - bonus, bonus_percent: 0 }

  last = machine.last_booked_year()
  var amounts = Map<Int, Int>(), remaining = cheaper.basis()
  amounts.reserve(last - machine.year + 1)
  for year in machine.year..last + 1 {
    invariant 0 <= remaining <= cheaper.basis()
    invariant remaining == basis_left(cheaper, convention, year)
    invariant every other: Int { amounts.has(other) == (machine.year <= other < year) }
    invariant amounts.keys() == range_list(machine.year, year)
    invariant every booked_in, booked in amounts {
      full = expected_full_amount(machine, convention, booked_in)
      held = booked - bonus_in(machine, booked_in)
      held == expected_held_amount(machine, convention, booked_in, full) and 0 <= held <= full
    }

    // The basis is all booked or still to come, apart from what a disposal has cut off.
    invariant {
      unbooked = if year == machine.year { remaining + bonus } else { remaining }
      accounted_for = maps.sum(amounts, amount => amount) + unbooked
      accounted_for <= machine.basis()
        and (accounted_for == machine.basis() or is_gone_by(machine, year - 1))
    }

    // A year gets its amount for the time that the machine was held, and the first gets the bonus
    // as well.
    full = kept_amount(cheaper, convention, year, remaining)
    held = held_amount(machine, convention, year, full)
    amounts[year] = if year == machine.year { held + bonus } else { held }
    remaining -= full
  }

  proof first_year_is_due(cheaper, convention)
  Schedule { machine, convention, amounts }
}

// The bonus that the first year takes, in cents. It stops at the basis, since a high percentage of
// the cost would otherwise take the machine below its salvage value.
fn Machine.bonus(self) -> Cents {
  claim result == expected_bonus(self)

  if @comes_and_goes() { 0 } else { min(share(@cost, @bonus_percent, 100), @basis()) }
}

// Whether the machine was disposed of in the tax year in which it was placed in service.
fn Machine.comes_and_goes(self) -> Bool { @disposal?.year == @year }

// The year in which the recovery period ends.
fn Machine.final_year(self) -> Int { @year + @recovery_years }

// A disposal ends the schedule, unless the recovery period already has.
fn Machine.last_booked_year(self) -> Int { min(@disposal?.year else @final_year(), @final_year()) }

// What a year gets if the machine is kept, when `remaining` of its basis hasn't been depreciated
// yet. The final year gets whatever remains.
fn kept_amount(machine: Machine, convention: Convention, year: Int, remaining: Cents) -> Cents {
  require machine.year <= year <= machine.final_year()
  require remaining <= machine.basis()

  claim result == expected_kept_amount(machine, convention, year, remaining) and result <= remaining

  if year == machine.final_year() { return remaining }

  // Rounding up can use up a small basis early, and a declining rate can pass the salvage value.
  min(method_amount(machine, convention, year, remaining), remaining)
}

// What the machine's method asks for in a year before the final one, which may be more than
// remains.
fn method_amount(machine: Machine, convention: Convention, year: Int, remaining: Cents) -> Cents {
  require machine.year <= year < machine.final_year()
  require remaining <= machine.basis()

  claim min(result, remaining) == expected_kept_amount(machine, convention, year, remaining)

  // These are all in eighths of a year.
  period = 8 * machine.recovery_years
  start = point_in_year(convention, machine.quarter)
  in_service = if year == machine.year { 8 - start } else { 8 }
  elapsed = if year == machine.year { 0 } else { 8 * (year - machine.year) - start }

  spec before = half_months_before(machine, convention, year)
  prove before == 3 * elapsed
  prove half_months_before(machine, convention, year + 1) == before + 3 * in_service
  proof share_in_half_months(machine.basis(), in_service, period)

  percent = match machine.method {
    :straight_line => return share(machine.basis(), in_service, period)
    :declining_150 => 150
    :declining_200 => 200
  }

  // A one-year period can have a rate of over 100%, which takes the whole book value.
  book_value = machine.salvage + remaining
  declining = share(book_value, min(percent * in_service, 100 * period), 100 * period)
  proof rate_in_half_months(book_value, percent, in_service, period)
  max(declining, share(remaining, in_service, period - elapsed))
}

// What a year gets of the `full` amount that it would have had if the machine were kept. Only the
// year of disposal gets less.
fn held_amount(machine: Machine, convention: Convention, year: Int, full: Cents) -> Cents {
  require machine.year <= year <= machine.final_year()

  claim result == expected_held_amount(machine, convention, year, full) and result <= full

  disposal = machine.disposal else return full
  if disposal.year != year { return full }
  if machine.comes_and_goes() { return 0 }

  // These are in eighths of a year. A recovery period ends at the point in a year where it began.
  held = point_in_year(convention, disposal.quarter)
  is_final = year == machine.final_year()
  covered = if is_final { point_in_year(convention, machine.quarter) } else { 8 }
  share(full, min(held, covered), covered)
}

// How far into its year a machine counts as coming or going: at the middle of the year, or at the
// middle of the quarter. Time is counted in eighths of a year, which makes both whole numbers.
table point_in_year(convention: Convention, quarter: Quarter) -> Int {
  :half_year   | _ => 4
  :mid_quarter | 1 => 1
  :mid_quarter | 2 => 3
  :mid_quarter | 3 => 5
  :mid_quarter | 4 => 7
}

// Takes `part / whole` of an amount, to the nearest cent. Half a cent rounds up.
fn share(amount: Cents, part: Int, whole: Int) -> Cents {
  require 0 <= part <= whole and whole >= 1

  claim result == nearest_cent(amount * part, whole)

  amount.mul_div(part, whole, :half_up) else never
}

// ---- Summaries

type Figure =
  | opening
  | additions
  | depreciation
  | disposed_of
  | closing
  | proceeds
  | gain
  | recapture

fn total(books: Map<Text, Schedule>, figure: Figure, year: Int) -> Int fails TotalTooLarge {
  claim succeeds == (Int.min_value() <= expected_total(books, figure, year) <= Int.max_value())
  claim if succeeds { result == expected_total(books, figure, year) }

  Int.of(maps.sum(books, schedule => schedule.figure(figure, year))) else fail TotalTooLarge {}
}

// What one machine adds to a year's total.
fn Schedule.figure(self, figure: Figure, year: Int) -> Int {
  claim result == expected_figure(self, figure, year)

  goes = @machine.disposal?.year == year
  match figure {
    :opening => if year > @machine.year { @book_value_at_end_of(year - 1) } else { 0 }
    :additions => if year == @machine.year { @machine.cost } else { 0 }
    :depreciation => @amount_in(year)
    :closing => @book_value_at_end_of(year)
    :disposed_of if goes and @outcome() is some(outcome) => outcome.book_value
    :proceeds if goes and @machine.disposal is some(disposal) => disposal.proceeds
    :gain if goes and @outcome() is some(outcome) => outcome.gain
    :recapture if goes and @outcome() is some(outcome) => outcome.recapture
    :disposed_of | :proceeds | :gain | :recapture => 0
  }
}

// How the amounts and the totals are worked out. Start at `Schedule.new`.

part of depreciation

// ---- Amounts

// Works out a machine's schedule under the convention that was chosen for its year.
fn Schedule.new(machine: Machine, convention: Convention) -> Schedule {
  claim result.machine == machine and result.convention == convention

  final_year = machine.year + machine.recovery_years
  end_year = min(machine.disposal?.year else final_year, final_year)
  bonus = machine.bonus()
  rest = Machine { ..machine, cost: machine.cost - bonus, bonus_percent: 0 }
  var amounts = Map<Int, Int>(), remaining = rest.basis()
  for year in machine.year..end_year {
    invariant remaining >= 0 and maps.sum(amounts, amount => amount) + remaining == rest.basis()
    invariant every other: Int { amounts.has(other) == (machine.year <= other < year) }
    invariant amounts.keys() == range_list(machine.year, year)
    invariant remaining == basis_left(rest, convention, year)
    invariant every booked_in, booked in amounts {
      booked == amount_due(rest, convention, booked_in, basis_left(rest, convention, booked_in))
    }

    // Rounding up can use up a small basis early, and a declining rate can pass the salvage value.
    amount = min(method_amount(rest, convention, year, remaining), remaining)
    amounts[year] = amount
    remaining -= amount
  }

  usual = if end_year == final_year {
    remaining
  } else {
    min(method_amount(rest, convention, end_year, remaining), remaining)
  }

  amounts[end_year] = held_share(machine, convention, end_year, usual)
  amounts[machine.year] += bonus
  proof first_year_is_due(rest, convention)
  Schedule { machine, convention, amounts }
}

// The bonus that the first year takes, in cents. It stops at the basis, since a high percentage of
// the cost would otherwise take the machine below its salvage value.
fn Machine.bonus(self) -> Cents {
  claim result == bonus_due(self)

  if @comes_and_goes() { 0 } else { min(share(@cost, @bonus_percent, 100), @basis()) }
}

// Whether the machine was disposed of in the tax year in which it was placed in service.
fn Machine.comes_and_goes(self) -> Bool { @disposal?.year == @year }

// What the machine's method gives for a year before the final one, when `remaining` of its basis
// hasn't been depreciated yet.
fn method_amount(machine: Machine, convention: Convention, year: Int, remaining: Cents) -> Cents {
  require machine.year <= year < machine.year + machine.recovery_years
  require remaining <= machine.basis()

  claim min(result, remaining) == amount_due(machine, convention, year, remaining)

  // These are all in eighths of a year.
  period = 8 * machine.recovery_years
  first = first_year_eighths(convention, machine.quarter)
  in_service = if year == machine.year { first } else { 8 }
  elapsed = if year == machine.year { 0 } else { first + 8 * (year - machine.year - 1) }

  spec before = half_months_before(machine, convention, year)
  prove before == 3 * elapsed
  prove half_months_before(machine, convention, year + 1) == before + 3 * in_service
  proof share_in_half_months(machine.basis(), in_service, period)

  percent = match machine.method {
    :straight_line => return share(machine.basis(), in_service, period)
    :declining_150 => 150
    :declining_200 => 200
  }

  // A one-year period can have a rate of over 100%, which takes the whole book value.
  book_value = machine.salvage + remaining
  declining = share(book_value, min(percent * in_service, 100 * period), 100 * period)
  proof rate_in_half_months(book_value, percent, in_service, period)
  max(declining, share(remaining, in_service, period - elapsed))
}

// What a year gets of the `usual` amount, which it would have had if the machine were kept.
fn held_share(machine: Machine, convention: Convention, year: Int, usual: Cents) -> Cents {
  require machine.year <= year <= machine.year + machine.recovery_years

  claim result == amount_held(machine, convention, year, usual) and result <= usual

  disposal = machine.disposal else return usual
  if disposal.year != year { return usual }
  if machine.comes_and_goes() { return 0 }

  // These are in eighths of a year. A machine goes at the point of a year where one of the same
  // quarter would come, and its recovery period ends at the point where it began.
  held = 8 - first_year_eighths(convention, disposal.quarter)
  is_final = year == machine.year + machine.recovery_years
  covered = if is_final { 8 - first_year_eighths(convention, machine.quarter) } else { 8 }
  share(usual, min(held, covered), covered)
}

// How much of its first year a machine counts as in service: from the middle of the year, or from
// the middle of its quarter. Time is counted in eighths of a year, which makes both whole numbers.
table first_year_eighths(convention: Convention, quarter: Quarter) -> Int {
  :half_year   | _ => 4
  :mid_quarter | 1 => 7
  :mid_quarter | 2 => 5
  :mid_quarter | 3 => 3
  :mid_quarter | 4 => 1
}

// Takes `part / whole` of an amount, to the nearest cent. Half a cent rounds up.
fn share(amount: Cents, part: Int, whole: Int) -> Cents {
  require 0 <= part <= whole and whole >= 1

  claim result == nearest_cent(amount * part, whole)

  amount.mul_div(part, whole, :half_up) else never
}

// ---- Summaries

type Figure =
  | opening
  | additions
  | depreciation
  | disposed_of
  | closing
  | proceeds
  | gain
  | recapture

fn total(books: Map<Text, Schedule>, figure: Figure, year: Int) -> Int fails TotalTooLarge {
  claim succeeds == (Int.min_value() <= exact_total(books, figure, year) <= Int.max_value())
  claim if succeeds { result == exact_total(books, figure, year) }

  Int.of(maps.sum(books, schedule => schedule.figure_for(figure, year))) else fail TotalTooLarge {}
}

// What one machine adds to a year's total.
fn Schedule.figure_for(self, figure: Figure, year: Int) -> Int {
  claim result == own_figure(self, figure, year)

  goes = @machine.disposal?.year == year
  match figure {
    :opening => if year > @machine.year { @book_value_at_end_of(year - 1) } else { 0 }
    :additions => if year == @machine.year { @machine.cost } else { 0 }
    :depreciation => @amount_in(year)
    :closing => @book_value_at_end_of(year)
    :disposed_of if goes and @outcome() is some(outcome) => outcome.book_value
    :proceeds if goes and @machine.disposal is some(disposal) => disposal.proceeds
    :gain if goes and @outcome() is some(outcome) => outcome.gain
    :recapture if goes and @outcome() is some(outcome) => outcome.recapture
    :disposed_of | :proceeds | :gain | :recapture => 0
  }
}

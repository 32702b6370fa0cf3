// The lemmas that the proofs of depreciation.stet use.

part of depreciation

// The code counts time in eighths of a year, and the claims count it in half months.
proof fn share_in_half_months(amount: Int, part: Int, whole: Int) {
  require whole >= 1

  claim nearest_cent(amount * part, whole) == nearest_cent(amount * (3 * part), 3 * whole)
}

// The same goes for a declining rate, which the code also caps at 100%.
proof fn rate_in_half_months(book_value: Int, percent: Int, part: Int, whole: Int) {
  require book_value >= 0 and whole >= 1

  spec capped = nearest_cent(book_value * min(percent * part, 100 * whole), 100 * whole)
  spec used = 3 * part
  spec life = 3 * whole

  claim percent != 150 or capped == min(nearest_cent(3 * book_value * used, 2 * life), book_value)
  claim percent != 200 or capped == min(nearest_cent(2 * book_value * used, life), book_value)
}

// The rule for every year agrees with the first year's own formula.
proof fn first_year_is_due(machine: Machine, convention: Convention) {
  claim expected_kept_amount(machine, convention, machine.year, machine.cost - machine.salvage)
    == expected_first_amount(machine, convention)
}

// What's left is at most the basis's share for the time that's left, plus half a cent for each year
// that has been rounded.
proof fn left_fits_time_left(machine: Machine, convention: Convention, year: Int) {
  require machine.year <= year <= machine.year + machine.recovery_years + 1
  decreases year - machine.year

  spec basis = machine.cost - machine.salvage
  spec life = 24 * machine.recovery_years
  spec left = basis_left(machine, convention, year)
  spec time_left = life - half_months_before(machine, convention, year)

  claim 0 <= left <= basis
  claim life * (2 * left - (year - machine.year)) <= 2 * basis * time_left

  if year > machine.year {
    left_fits_time_left(machine, convention, year - 1)
    one_year_keeps_pace(machine, convention, year - 1, basis_left(machine, convention, year - 1))
  }
}

// One more year preserves that bound, which also limits the year's own amount.
proof fn one_year_keeps_pace(machine: Machine, convention: Convention, year: Int, left: Int) {
  spec basis = machine.cost - machine.salvage
  spec life = 24 * machine.recovery_years
  spec rounded = year - machine.year
  spec time_left = life - half_months_before(machine, convention, year)
  spec time_after = life - half_months_before(machine, convention, year + 1)
  spec amount = expected_kept_amount(machine, convention, year, left)

  require 0 <= rounded <= machine.recovery_years and 0 <= left <= basis
  require life * (2 * left - rounded) <= 2 * basis * time_left

  claim 0 <= amount <= left
  claim life * (2 * (left - amount) - (rounded + 1)) <= 2 * basis * time_after
  claim machine.recovery_years * (2 * amount - (rounded + 1)) <= 4 * machine.cost

  even_share_keeps_pace(basis, life, left, rounded, time_left, time_left - time_after)
}

// The same for a year that takes an even share of what's left, which is the least that a declining
// method takes.
proof fn even_share_keeps_pace(
  basis: Int,
  life: Int,
  left: Int,
  rounded: Int,
  time_left: Int,
  used: Int,
) {
  require life >= 1 and rounded >= 0 and 1 <= used <= time_left
  require life * (2 * left - rounded) <= 2 * basis * time_left

  spec even = nearest_cent(left * used, time_left)

  claim life * (2 * (left - even) - (rounded + 1)) <= 2 * basis * (time_left - used)
  claim life * (2 * even - (rounded + 1)) <= 2 * basis * used

  spec unrounded = 2 * left - rounded
  share_of_share(
    2 * (left - even) - (rounded + 1),
    unrounded,
    2 * basis,
    time_left - used,
    time_left,
    life,
  )
}

// If a is at most part/span of b, and b is at most span/whole of c, a is at most part/whole of c.
proof fn share_of_share(a: Int, b: Int, c: Int, part: Int, span: Int, whole: Int) {
  require part >= 0 and span >= 1 and whole >= 1
  require span * a <= b * part and whole * b <= c * span

  claim whole * a <= c * part
}

proof fn schedule_has_no_spike(schedule: Schedule, year: Int) {
  spec machine = schedule.machine
  spec cheaper = after_bonus(machine)

  claim is_no_spike(machine, year, (schedule.amounts.get(year) else 0) - bonus_in(machine, year))

  if schedule.amounts.has(year) {
    left_fits_time_left(cheaper, schedule.convention, year)
    one_year_keeps_pace(
      cheaper,
      schedule.convention,
      year,
      basis_left(cheaper, schedule.convention, year),
    )
    prove is_no_spike(cheaper, year, expected_full_amount(machine, schedule.convention, year))
    prove is_no_spike(cheaper, year, schedule.amounts[year] - bonus_in(machine, year))
  }
}

// Of the first `count` amounts, those up to `year` add up to what's gone from the basis by then.
proof fn booked_so_far(schedule: Schedule, year: Int, count: Int) {
  require 1 <= count <= schedule.amounts.size and year >= schedule.machine.year
  require not is_gone_by(schedule.machine, min(year, expected_last_booked_year(schedule.machine)))
  decreases count

  spec machine = schedule.machine
  spec booked = schedule.amounts.entry_list()[..count]
    .sum(entry => if entry.key <= year { entry.value } else { 0 })

  claim booked
    == machine.cost
      - machine.salvage
      - basis_left(after_bonus(machine), schedule.convention, min(machine.year + count, year + 1))

  if count > 1 { booked_so_far(schedule, year, count - 1) }
}

proof fn schedule_keeps_pace(schedule: Schedule, year: Int) {
  spec machine = schedule.machine
  spec cheaper = after_bonus(machine)
  spec through = min(year, machine.year + machine.recovery_years)
  spec is_cut_short = is_gone_by(machine, through)

  claim is_cut_short or keeps_pace(machine, year, expected_accumulated(schedule, year))

  if year >= machine.year and not is_cut_short {
    spec left = basis_left(cheaper, schedule.convention, through + 1)
    booked_so_far(schedule, year, schedule.amounts.size)
    left_fits_time_left(cheaper, schedule.convention, through + 1)
    bonus_keeps_pace(machine, year, cheaper.cost - cheaper.salvage - left)
  }
}

// If the rest of a machine keeps pace, so does the whole, since the bonus is all booked at once.
proof fn bonus_keeps_pace(machine: Machine, year: Int, accumulated: Int) {
  require keeps_pace(after_bonus(machine), year, accumulated)

  claim keeps_pace(machine, year, expected_bonus(machine) + accumulated)
}

// The first `count` machines add the same to the forty percent test, whatever their bonuses.
proof fn same_basis_placed(
  before: Map<Text, Machine>,
  after: Map<Text, Machine>,
  year: Int,
  from_quarter: Int,
  count: Int,
) {
  require differ_only_in_bonuses(before, after) and 0 <= count <= before.size
  decreases count

  claim before.entry_list()[..count].sum(entry => basis_counted(entry.value, year, from_quarter))
    == after.entry_list()[..count].sum(entry => basis_counted(entry.value, year, from_quarter))

  if count > 0 {
    same_basis_placed(before, after, year, from_quarter, count - 1)
  }
}

// Among the first `count` amounts, a year adds just its own to those of the years before it.
proof fn booked_in_one_year(schedule: Schedule, year: Int, count: Int) {
  require 0 <= count <= schedule.amounts.size
  decreases count

  spec entries = schedule.amounts.entry_list()[..count]
  spec through = entries.sum(entry => if entry.key <= year { entry.value } else { 0 })
  spec before = entries.sum(entry => if entry.key <= year - 1 { entry.value } else { 0 })
  spec is_among = schedule.machine.year <= year < schedule.machine.year + count

  claim through == before + if is_among { schedule.amounts.get(year) else 0 } else { 0 }
  claim year > schedule.machine.year or before == 0

  if count > 0 {
    booked_in_one_year(schedule, year, count - 1)
    prove schedule.amounts.entry_list()[count - 1].key == schedule.amounts.keys()[count - 1]
  }
}

proof fn machine_balances(schedule: Schedule, year: Int) {
  claim expected_figure(schedule, :opening, year)
      + expected_figure(schedule, :additions, year)
      - expected_figure(schedule, :depreciation, year)
      - expected_figure(schedule, :disposed_of, year)
    == expected_figure(schedule, :closing, year)

  booked_in_one_year(schedule, year, schedule.amounts.size)
}

// The totals of the first `count` machines balance, since each machine's own figures do.
proof fn books_balance(books: Map<Text, Schedule>, year: Int, count: Int) {
  require 0 <= count <= books.size
  decreases count

  spec entries = books.entry_list()[..count]

  claim entries.sum(entry => expected_figure(entry.value, :opening, year))
      + entries.sum(entry => expected_figure(entry.value, :additions, year))
      - entries.sum(entry => expected_figure(entry.value, :depreciation, year))
      - entries.sum(entry => expected_figure(entry.value, :disposed_of, year))
    == entries.sum(entry => expected_figure(entry.value, :closing, year))

  if count > 0 {
    books_balance(books, year, count - 1)
    machine_balances(books.entry_list()[count - 1].value, year)
  }
}

// Lemmas that depreciation isn't piled into one year, or put off. The calls cite the first two, and
// the others lead up to those.

part of depreciation

// Proves `amount_in`'s claim that no year takes much more than an even share of the cost.
proof fn amount_in_is_no_spike(schedule: Schedule, year: Int) {
  spec machine = schedule.machine
  spec cheaper = after_bonus(machine)

  claim is_no_spike(machine, year, (schedule.amounts.get(year) else 0) - bonus_in(machine, year))

  if schedule.amounts.has(year) {
    left_fits_time_left(cheaper, schedule.convention, year)
    one_year_keeps_pace(
      cheaper,
      schedule.convention,
      year,
      basis_left(cheaper, schedule.convention, year),
    )
    prove is_no_spike(cheaper, year, expected_full_amount(machine, schedule.convention, year))
    prove is_no_spike(cheaper, year, schedule.amounts[year] - bonus_in(machine, year))
  }
}

// Proves `accumulated_through`'s claim that depreciation isn't put off while the machine is held.
proof fn accumulated_through_keeps_pace(schedule: Schedule, year: Int) {
  spec machine = schedule.machine
  spec cheaper = after_bonus(machine)
  spec through = min(year, machine.year + machine.recovery_years)
  spec is_cut_short = is_gone_by(machine, through)

  claim is_cut_short or keeps_pace(machine, year, expected_accumulated(schedule, year))

  if year >= machine.year and not is_cut_short {
    spec left = basis_left(cheaper, schedule.convention, through + 1)
    booked_so_far(schedule, year, schedule.amounts.size)
    left_fits_time_left(cheaper, schedule.convention, through + 1)
    bonus_keeps_pace(machine, year, cheaper.cost - cheaper.salvage - left)
  }
}

// Of the first `count` amounts, those up to `year` add up to what's gone from the basis by then.
proof fn booked_so_far(schedule: Schedule, year: Int, count: Int) {
  require 1 <= count <= schedule.amounts.size and year >= schedule.machine.year
  require not is_gone_by(schedule.machine, min(year, expected_last_booked_year(schedule.machine)))
  decreases count

  spec machine = schedule.machine
  spec booked = schedule.amounts.entry_list()[..count]
    .sum(entry => if entry.key <= year { entry.value } else { 0 })

  claim booked
    == machine.cost
      - machine.salvage
      - basis_left(after_bonus(machine), schedule.convention, min(machine.year + count, year + 1))

  if count > 1 { booked_so_far(schedule, year, count - 1) }
}

// If the rest of a machine keeps pace, so does the whole, since the bonus is all booked at once.
proof fn bonus_keeps_pace(machine: Machine, year: Int, accumulated: Int) {
  require keeps_pace(after_bonus(machine), year, accumulated)

  claim keeps_pace(machine, year, expected_bonus(machine) + accumulated)
}

// What's left is at most the basis's share for the time that's left, plus half a cent for each year
// that has been rounded.
proof fn left_fits_time_left(machine: Machine, convention: Convention, year: Int) {
  require machine.year <= year <= machine.year + machine.recovery_years + 1
  decreases year - machine.year

  spec basis = machine.cost - machine.salvage
  spec life = 24 * machine.recovery_years
  spec left = basis_left(machine, convention, year)
  spec time_left = life - half_months_before(machine, convention, year)

  claim 0 <= left <= basis
  claim life * (2 * left - (year - machine.year)) <= 2 * basis * time_left

  if year > machine.year {
    left_fits_time_left(machine, convention, year - 1)
    one_year_keeps_pace(machine, convention, year - 1, basis_left(machine, convention, year - 1))
  }
}

// One more year preserves that bound, which also limits the year's own amount.
proof fn one_year_keeps_pace(machine: Machine, convention: Convention, year: Int, left: Int) {
  spec basis = machine.cost - machine.salvage
  spec life = 24 * machine.recovery_years
  spec rounded = year - machine.year
  spec time_left = life - half_months_before(machine, convention, year)
  spec time_after = life - half_months_before(machine, convention, year + 1)
  spec amount = expected_kept_amount(machine, convention, year, left)

  require 0 <= rounded <= machine.recovery_years and 0 <= left <= basis
  require life * (2 * left - rounded) <= 2 * basis * time_left

  claim 0 <= amount <= left
  claim life * (2 * (left - amount) - (rounded + 1)) <= 2 * basis * time_after
  claim machine.recovery_years * (2 * amount - (rounded + 1)) <= 4 * machine.cost

  even_share_keeps_pace(basis, life, left, rounded, time_left, time_left - time_after)
}

// The same for a year that takes an even share of what's left, which is the least that a declining
// method takes.
proof fn even_share_keeps_pace(
  basis: Int,
  life: Int,
  left: Int,
  rounded: Int,
  time_left: Int,
  used: Int,
) {
  require life >= 1 and rounded >= 0 and 1 <= used <= time_left
  require life * (2 * left - rounded) <= 2 * basis * time_left

  spec even = nearest_cent(left * used, time_left)

  claim life * (2 * (left - even) - (rounded + 1)) <= 2 * basis * (time_left - used)
  claim life * (2 * even - (rounded + 1)) <= 2 * basis * used

  spec unrounded = 2 * left - rounded
  share_of_share(
    2 * (left - even) - (rounded + 1),
    unrounded,
    2 * basis,
    time_left - used,
    time_left,
    life,
  )
}

// If a is at most part/span of b, and b is at most span/whole of c, a is at most part/whole of c.
proof fn share_of_share(a: Int, b: Int, c: Int, part: Int, span: Int, whole: Int) {
  require part >= 0 and span >= 1 and whole >= 1
  require span * a <= b * part and whole * b <= c * span

  claim whole * a <= c * part
}

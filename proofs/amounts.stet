// Lemmas that the code's amounts are the specification's, though each is worked out its own way.

part of depreciation

// The code counts time in eighths of a year, and the claims count it in half months.
proof fn share_in_half_months(amount: Int, part: Int, whole: Int) {
  require whole >= 1

  claim nearest_cent(amount * part, whole) == nearest_cent(amount * (3 * part), 3 * whole)
}

// The same goes for a declining rate, which the code also caps at 100%.
proof fn rate_in_half_months(book_value: Int, percent: Int, part: Int, whole: Int) {
  require book_value >= 0 and whole >= 1

  spec capped = nearest_cent(book_value * min(percent * part, 100 * whole), 100 * whole)
  spec used = 3 * part
  spec life = 3 * whole

  claim percent != 150 or capped == min(nearest_cent(3 * book_value * used, 2 * life), book_value)
  claim percent != 200 or capped == min(nearest_cent(2 * book_value * used, life), book_value)
}

// The rule for every year agrees with the first year's own formula.
proof fn first_year_is_due(machine: Machine, convention: Convention) {
  claim expected_kept_amount(machine, convention, machine.year, machine.cost - machine.salvage)
    == expected_first_amount(machine, convention)
}

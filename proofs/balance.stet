// Lemmas that every summary balances. `summary` cites the first, and the others lead up to it.

part of depreciation

// The totals of the first `count` machines balance, since each machine's own figures do.
proof fn books_balance(books: Map<Text, Schedule>, year: Int, count: Int) {
  require 0 <= count <= books.size
  decreases count

  spec entries = books.entry_list()[..count]

  claim entries.sum(entry => expected_figure(entry.value, :opening, year))
      + entries.sum(entry => expected_figure(entry.value, :additions, year))
      - entries.sum(entry => expected_figure(entry.value, :depreciation, year))
      - entries.sum(entry => expected_figure(entry.value, :disposed_of, year))
    == entries.sum(entry => expected_figure(entry.value, :closing, year))

  if count > 0 {
    books_balance(books, year, count - 1)
    own_figures_balance(books.entry_list()[count - 1].value, year)
  }
}

// What one machine adds to a summary balances by itself, which is each step of `books_balance`.
proof fn own_figures_balance(schedule: Schedule, year: Int) {
  claim expected_figure(schedule, :opening, year)
      + expected_figure(schedule, :additions, year)
      - expected_figure(schedule, :depreciation, year)
      - expected_figure(schedule, :disposed_of, year)
    == expected_figure(schedule, :closing, year)

  booked_in_one_year(schedule, year, schedule.amounts.size)
}

// Among the first `count` amounts, a year adds just its own to those of the years before it.
proof fn booked_in_one_year(schedule: Schedule, year: Int, count: Int) {
  require 0 <= count <= schedule.amounts.size
  decreases count

  spec entries = schedule.amounts.entry_list()[..count]
  spec through = entries.sum(entry => if entry.key <= year { entry.value } else { 0 })
  spec before = entries.sum(entry => if entry.key <= year - 1 { entry.value } else { 0 })
  spec is_among = schedule.machine.year <= year < schedule.machine.year + count

  claim through == before + if is_among { schedule.amounts.get(year) else 0 } else { 0 }
  claim year > schedule.machine.year or before == 0

  if count > 0 {
    booked_in_one_year(schedule, year, count - 1)
    prove schedule.amounts.entry_list()[count - 1].key == schedule.amounts.keys()[count - 1]
  }
}

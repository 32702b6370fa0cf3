#!/bin/sh
# A program can make every call, rely on each guarantee that the README calls proved, and be
# released. The package's own proofs can't show that, since a program proves them again without the
# help of the package's `must` lines.
. test/support/new_program.sh

cat > src/main.stet <<'END'
must be proved
must not panic
must terminate

import maps
import farm/depreciation { Machine, Method, Schedule, Year, convention_for, schedules, summary }

// A claim can only use a call inside a sum if that call is known to return.
pub proof fn calls_return(machines: Map<Text, Machine>, schedule: Schedule, year: Int) {
  claim convention_for(machines, year) returns _
  claim schedule.machine.basis() returns _
  claim schedule.bonus() returns _
  claim schedule.amount_in(year) returns _
  claim schedule.accumulated_through(year) returns _
  claim schedule.book_value_at_end_of(year) returns _
  claim schedule.outcome() returns _
}

pub proof fn amounts_add_up(schedule: Schedule, year: Int) {
  spec machine = schedule.machine
  spec booked = maps.sum(schedule.amounts, amount => amount)

  claim if machine.disposal is none { booked == machine.basis() }
  claim if schedule.outcome() is some(sale) {
    booked + sale.book_value == machine.cost and sale.book_value >= machine.salvage
  }
  claim schedule.amount_in(year) >= 0 and schedule.accumulated_through(year) <= machine.basis()
}

pub proof fn amounts_follow_the_method(schedule: Schedule) {
  spec machine = schedule.machine

  require machine.method is :straight_line and schedule.convention is :half_year
  require machine.recovery_years == 5 and machine.bonus_percent == 0 and machine.disposal is none

  claim schedule.amount_in(machine.year) == (machine.basis() + 5) / 10
  claim schedule.amount_in(machine.year + 1) == (2 * machine.basis() + 5) / 10
}

pub proof fn pace_is_steady(schedule: Schedule, year: Int) {
  spec machine = schedule.machine
  spec years = year - machine.year

  require machine.disposal is none and 1 <= years <= machine.recovery_years

  claim machine.recovery_years * (2 * schedule.accumulated_through(year) + years + 1)
    >= 2 * machine.basis() * years
  claim machine.recovery_years * (2 * schedule.amount_in(year) - (years + 1)) <= 4 * machine.cost
}

spec fn placed(machines: Map<Text, Machine>, year: Int, from_quarter: Int) -> Int {
  maps.sum(machines, machine => {
    is_counted = machine.year == year and machine.quarter >= from_quarter
    if is_counted and not depreciation.is_gone_by(machine, year) { machine.basis() } else { 0 }
  })
}

pub proof fn forty_percent_decides(machines: Map<Text, Machine>, year: Int) {
  claim (convention_for(machines, year) is :mid_quarter)
    == (5 * placed(machines, year, 4) > 2 * placed(machines, year, 1))
}

pub proof fn bonus_is_its_percentage(schedule: Schedule) {
  spec machine = schedule.machine

  claim if machine.disposal is none {
    schedule.bonus() == min((machine.cost * machine.bonus_percent + 50) / 100, machine.basis())
  }
  claim if machine.bonus_percent == 0 { schedule.bonus() == 0 }
  claim schedule.bonus() <= schedule.amount_in(machine.year)
}

pub proof fn each_has_its_schedule(machines: Map<Text, Machine>, name: Text) {
  require machines.has(name)

  claim schedules(machines).keys() == machines.keys()
  claim schedules(machines)[name].machine == machines[name]
  claim schedules(machines)[name].convention == convention_for(machines, machines[name].year)
}

pub proof fn names_are_the_same(machines: Map<Text, Machine>) {
  claim every name: Text { schedules(machines).has(name) == machines.has(name) }
}

// Inside a closure, a claim needs the condition that the README gives.
pub proof fn no_fleet_loses_one(fleets: List<Map<Text, Machine>>, name: Text) {
  require every fleet in fleets { schedules(fleet) returns _ }

  claim fleets.count(fleet => schedules(fleet).has(name)) == fleets.count(fleet => fleet.has(name))
}

// test/citing_bonus_proof.sh cites this proof in a lemma. Here it's a step in code.
pub fn keeps_convention(before: Map<Text, Machine>, after: Map<Text, Machine>, name: Text) -> Bool {
  proved require before.has(name) and depreciation.differ_only_in_bonuses(before, after)

  claim result

  proof depreciation.bonuses_change_nothing_else(before, after, name)
  schedules(after).get(name)?.convention == schedules(before).get(name)?.convention
}

pub proof fn years_are_in_order(schedule: Schedule) {
  spec machine = schedule.machine
  spec final_year = machine.year + machine.recovery_years

  claim schedule.amounts.keys()
    == range_list(machine.year, min(machine.disposal?.year else final_year, final_year) + 1)
}

// Stet can't get this from the keys, so it needs the package's own claim about `has`.
pub proof fn each_year_has_an_amount(schedule: Schedule, year: Int) {
  spec machine = schedule.machine
  spec final_year = machine.year + machine.recovery_years

  claim schedule.amounts.has(year)
    == (machine.year <= year <= min(machine.disposal?.year else final_year, final_year))
}

pub proof fn readers_agree(schedule: Schedule, year: Int) {
  spec machine = schedule.machine
  spec is_held = machine.year <= year and not depreciation.is_gone_by(machine, year)

  claim schedule.amount_in(year) == (schedule.amounts.get(year) else 0)
  claim schedule.accumulated_through(year)
    == schedule.amounts.entry_list().sum(entry => if entry.key <= year { entry.value } else { 0 })
  claim schedule.book_value_at_end_of(year)
    == if is_held { machine.cost - schedule.accumulated_through(year) } else { 0 }
  claim (schedule.outcome() is none) == (machine.disposal is none)
  claim if schedule.outcome() is some(sale) and machine.disposal is some(disposal) {
    sale.gain == disposal.proceeds - sale.book_value
      and sale.recapture == min(max(sale.gain, 0), machine.cost - sale.book_value)
  }
}

spec fn if_sold_in(schedule: Schedule, year: Int, cents: Int?) -> Int {
  if schedule.machine.disposal?.year == year { cents else 0 } else { 0 }
}

pub proof fn totals_are_sums(books: Map<Text, Schedule>, year: Year) {
  require summary(books, year) succeeds

  spec totals = summary(books, year)

  claim totals.opening == maps.sum(books, one => one.book_value_at_end_of(year - 1))
  claim totals.additions
    == maps.sum(books, one => if one.machine.year == year { one.machine.cost } else { 0 })
  claim totals.depreciation == maps.sum(books, one => one.amount_in(year))
  claim totals.disposed_of
    == maps.sum(books, one => if_sold_in(one, year, one.outcome()?.book_value))
  claim totals.closing == maps.sum(books, one => one.book_value_at_end_of(year))
  claim totals.proceeds
    == maps.sum(books, one => if_sold_in(one, year, one.machine.disposal?.proceeds))
  claim totals.gain == maps.sum(books, one => if_sold_in(one, year, one.outcome()?.gain))
  claim totals.recapture == maps.sum(books, one => if_sold_in(one, year, one.outcome()?.recapture))
}

pub proof fn only_a_large_total_is_refused(books: Map<Text, Schedule>, year: Int) {
  claim if books.size == 0 { summary(books, year) succeeds }
  claim if maps.sum(books, one => one.amount_in(year)) > Int.max_value() {
    summary(books, year) fails
  }
}

pub proof fn books_balance_and_join_up(books: Map<Text, Schedule>, year: Int) {
  require year < Int.max_value()

  claim if summary(books, year) returns earlier and summary(books, year + 1) returns later {
    earlier.closing + later.additions - later.depreciation - later.disposed_of == later.closing
  }

  depreciation.years_join_up(books, year)
}

pub proof fn machines_are_checked(cost: Int, salvage: Int, years: Int, method: Method, year: Int) {
  claim (Machine.new(cost, salvage, years, method, year, 1) succeeds)
    == (0 <= salvage <= cost and 1 <= year < year + years <= 9999)
  claim if Machine.new(cost, salvage, years, method, year, 1) returns machine {
    machine.cost == cost and machine.disposal is none and machine.bonus_percent == 0
  }
  claim if Machine.new(cost, salvage, years, method, year, 1) fails :negative_cost { cost < 0 }
}

pub proof fn changes_are_checked(machine: Machine, year: Int, proceeds: Int, percent: Int) {
  claim (machine.with_bonus(percent) succeeds) == (0 <= percent <= 100)
  claim if machine.with_bonus(percent) returns changed { changed.bonus_percent == percent }
  claim (machine.with_disposal(year, 4, proceeds) succeeds)
    == (machine.disposal is none and proceeds >= 0 and machine.year <= year <= 9999)
  claim if machine.with_disposal(year, 4, proceeds) returns sold {
    sold.disposal?.proceeds == proceeds
  }
}

fn main() {
  baler = Machine.new(28_000_00, 3_000_00, 3, :straight_line, 2026, 2)
  var machines = Map<Text, Machine>()
  machines["baler"] = baler.with_bonus(40).with_disposal(2028, 1, 15_000_00)
  books = schedules(machines)

  Console.print("{convention_for(machines, 2026)} {baler.basis()} {summary(books, 2027).closing}")
  for _, one in books {
    Console.print("{one.bonus()} {one.amount_in(2027)} {one.accumulated_through(2027)}")
    Console.print("{one.book_value_at_end_of(2027)} {one.outcome()?.gain else 0}")
  }
}
END

release_prints "half_year 2500000 990000
1120000 460000 1810000
990000 740000"

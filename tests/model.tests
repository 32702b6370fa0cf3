// Compares the package, as its users see it, with a plain model that walks through the recovery
// period half a month at a time.
import depreciation { Cents, Convention, Machine, Method, Percent, Quarter, TotalTooLarge }
import ./helpers { fleet, together, totals }

// There are few years so that machines often share one. The periods are all that those years allow.
type NearYear = Int where 2025 <= it <= 2027
type Period = Int where 1 <= it <= 9999 - 2027

// A sale is dated from the purchase, so that it's never before it.
type QuartersLater = Int where 0 <= it <= 4 * (9999 - 2027)
data Sale { quarters_later: QuartersLater, proceeds: Cents }

data Purchase {
  basis: Cents,
  salvage: Cents,
  period: Period,
  method: Method,
  year: NearYear,
  quarter: Quarter,
  sale: Sale? = none,
  bonus_percent: Percent = 0,
} where salvage <= Int.max_value() - basis

// The year and the quarter in which the machine goes.
fn date_of(sale: Sale, purchase: Purchase) -> (Int, Int) {
  quarters = purchase.quarter - 1 + sale.quarters_later
  (purchase.year + quarters / 4, quarters % 4 + 1)
}

fn model_convention(purchases: [Purchase], year: Int) -> Convention {
  var early: i128 = 0, late: i128 = 0
  for purchase in purchases {
    if purchase.year != year { continue }
    if purchase.sale is some(sale) and date_of(sale, purchase).0 == year { continue }
    if purchase.quarter == 4 { late += purchase.basis } else { early += purchase.basis }
  }

  if 60 * late > 40 * early { :mid_quarter } else { :half_year }
}

fn nearest(numerator: i128, denominator: i128) -> i128 {
  (2 * numerator + denominator) / (2 * denominator)
}

// The half month of its year at which a machine counts as coming or going.
fn midpoint(convention: Convention, quarter: Int) -> Int {
  if convention is :half_year { 12 } else { 6 * quarter - 3 }
}

fn kept_amounts(purchase: Purchase, convention: Convention) -> List<(Int, i128)> {
  start = midpoint(convention, purchase.quarter)
  var half_months = Map<Int, Int>()
  for tick in start..start + 24 * purchase.period {
    half_months.increment(purchase.year + tick / 24)
  }

  life = i128(24 * purchase.period)
  var amounts = List<(Int, i128)>(), left = i128(purchase.basis), life_left = life
  for year, count in half_months {
    used = i128(count)
    book_value = left + purchase.salvage
    even = nearest(left * used, life_left)
    wanted = match purchase.method {
      :straight_line => nearest(i128(purchase.basis) * used, life)
      :declining_150 => max(even, nearest(3 * book_value * used, 2 * life))
      :declining_200 => max(even, nearest(2 * book_value * used, life))
    }

    amount = if used == life_left or wanted > left { left } else { wanted }
    amounts.push((year, amount))
    left -= amount
    life_left -= used
  }

  amounts
}

fn amounts_without_bonus(purchase: Purchase, convention: Convention) -> List<(Int, i128)> {
  kept = kept_amounts(purchase, convention)
  (sale_year, sale_quarter) = date_of(purchase.sale else return kept, purchase)
  if sale_year == purchase.year { return [(sale_year, 0)] }

  // These count the half months of the sale's year that are in the recovery period.
  period_end = midpoint(convention, purchase.quarter) + 24 * purchase.period
  var covered: i128 = 0, held: i128 = 0
  for tick in 0..24 {
    if 24 * (sale_year - purchase.year) + tick >= period_end { break }
    covered += 1
    if tick < midpoint(convention, sale_quarter) { held += 1 }
  }

  var amounts = List<(Int, i128)>()
  for (year, amount) in kept {
    if year < sale_year { amounts.push((year, amount)) }
    if year == sale_year { amounts.push((year, nearest(amount * held, covered))) }
  }

  amounts
}

fn model_bonus(purchase: Purchase) -> Int {
  if purchase.sale is some(sale) and date_of(sale, purchase).0 == purchase.year { return 0 }

  wanted = nearest((i128(purchase.basis) + purchase.salvage) * purchase.bonus_percent, 100)
  if wanted > purchase.basis { purchase.basis } else { Int(wanted) }
}

fn model_amounts(purchase: Purchase, convention: Convention) -> List<(Int, i128)> {
  bonus = model_bonus(purchase)
  cheaper = Purchase { ..purchase, basis: purchase.basis - bonus }
  var amounts = amounts_without_bonus(cheaper, convention)
  amounts[0].1 += bonus
  amounts
}

fn machine_of(purchase: Purchase) -> Machine {
  Purchase { basis, salvage, period, method, year, quarter, sale: _, bonus_percent } = purchase
  machine =
    Machine.new(basis + salvage, salvage, period, method, year, quarter).with_bonus(bonus_percent)
  sale = purchase.sale else return machine
  (sale_year, sale_quarter) = date_of(sale, purchase)
  machine.with_disposal(sale_year, sale_quarter, sale.proceeds)
}

fn expect_agreement(purchases: [Purchase]) {
  machines = fleet(purchases.map(machine_of))

  schedules = depreciation.schedules(machines)
  expect schedules.keys() == machines.keys()
  for index, purchase in purchases {
    schedule = schedules["machine {index}"]
    convention = model_convention(purchases, purchase.year)
    expect schedule.convention == convention
    expect schedule.bonus() == model_bonus(purchase)
    expect schedule.amounts.map((year, amount) => (year, i128(amount)))
      == model_amounts(purchase, convention)
  }
}

// Few generated purchases have no bonus, so these try each fleet with none too.
fn without_bonuses(purchases: [Purchase]) -> List<Purchase> {
  purchases.map(purchase => Purchase { ..purchase, bonus_percent: 0 })
}

test "any fleet's schedules agree with the model" (purchases: List<Purchase>) {
  expect_agreement(purchases)
  expect_agreement(without_bonuses(purchases))
}

// Tries a purchase beside another that outweighs it, and so decides the convention.
fn expect_agreement_under(convention: Convention, purchase: Purchase) {
  quarter = if convention is :half_year { 1 } else { 4 }
  decider = Purchase { ..purchase, basis: 2 * purchase.basis + 1, period: 1, quarter, sale: none }
  expect model_convention([decider, purchase], purchase.year) == convention
  expect_agreement([decider, purchase])
}

test "a basis of a few cents agrees with the model, under both conventions" {
  method = each(Method.all)
  quarter = each(1..=4)
  convention = each(Convention.all)
  for period in 1..=10 {
    for basis in 0..=30 {
      for salvage in [0, 7] {
        expect_agreement_under(convention, Purchase {
          basis,
          salvage,
          period,
          method,
          year: 2026,
          quarter,
        })
      }
    }
  }
}

// Generated periods could miss any one length, and a generated basis often runs out early.
test "every period of up to a century agrees with the model, under both conventions" {
  method = each(Method.all)
  quarter = each(1..=4)
  convention = each(Convention.all)
  for period in 1..=100 {
    for salvage in [0, 9_000_00] {
      expect_agreement_under(convention, Purchase {
        basis: 187_654_33,
        salvage,
        period,
        method,
        year: 2026,
        quarter,
      })
    }
  }
}

test "a period that ends in the last year agrees with the model, under both conventions" {
  expect_agreement_under(each(Convention.all), Purchase {
    basis: 187_654_33,
    salvage: 9_000_00,
    period: 9999 - 2027,
    method: each(Method.all),
    year: 2027,
    quarter: 3,
  })
}

// A generated sale seldom falls in the final year, which has a rule of its own.
test "a sale in any quarter of a short period, or after it, agrees with the model" {
  method = each(Method.all)
  quarter = each(1..=4)
  convention = each(Convention.all)
  for period in 1..=4 {
    for quarters_later in 0..4 * (period + 2) {
      for basis in [0, 3, 28, 187_654_33, Int.max_value() / 3] {
        expect_agreement_under(convention, Purchase {
          basis,
          salvage: 7,
          period,
          method,
          year: 2026,
          quarter,
          sale: Sale { quarters_later, proceeds: 20 },
        })
      }
    }
  }
}

// With a salvage value, the higher percentages come to more than the basis.
test "every percentage agrees with the model, whether the machine is kept or sold" {
  method = each(Method.all)
  convention = each(Convention.all)
  quarters_later: QuartersLater? = each(none, 0, 3, 8, 12, 20)
  for bonus_percent in 0..=100 {
    for (basis, salvage) in [(1, 0), (25, 7), (187_654_33, 0), (187_654_33, 50_000_00)] {
      expect_agreement_under(convention, Purchase {
        basis,
        salvage,
        period: 3,
        method,
        year: 2026,
        quarter: 2,
        sale: quarters_later.map(quarters => Sale { quarters_later: quarters, proceeds: 20 }),
        bonus_percent,
      })
    }
  }
}

// Keeps each machine's account a year at a time, and adds one year's entries to the eight totals.
fn model_totals(purchases: [Purchase], year: Int) -> [i128; 8] {
  var sums: [i128; 8] = [0; 8]
  for purchase in purchases {
    cost = i128(purchase.basis) + purchase.salvage
    amounts = Map.of_pairs(model_amounts(purchase, model_convention(purchases, purchase.year)))
    var balance: i128 = 0
    for now in purchase.year..=year {
      opening = balance
      added = if now == purchase.year { cost } else { 0 }
      amount = amounts.get(now) else 0
      balance += added - amount

      var removed: i128 = 0, proceeds: i128 = 0, recapture: i128 = 0
      if purchase.sale is some(sale) and date_of(sale, purchase).0 == now {
        removed = balance
        balance = 0
        proceeds = sale.proceeds
        recapture = max(min(proceeds, cost) - removed, 0)
      }

      if now < year { continue }
      entries = [opening, added, amount, removed, balance, proceeds, proceeds - removed, recapture]
      for index, entry in entries { sums[index] += entry }
    }
  }

  sums
}

fn expect_summaries_agree(purchases: [Purchase], years: [Int]) {
  books = together(purchases.map(machine_of))
  for year in years {
    expected = model_totals(purchases, year)
    if expected.any(total => not Int.min_value() <= total <= Int.max_value()) {
      expect depreciation.summary(books, year) fails TotalTooLarge {}
      continue
    }

    expect totals(books, year).map(total => i128(total)) == expected
  }
}

// The periods and the sales are near, so that a few years' summaries see all that happens.
type NearPurchase = Purchase where it.period <= 6 and (it.sale?.quarters_later else 0) <= 32

test "any fleet's summaries agree with the model" (purchases: List<NearPurchase>) {
  years = List.filled_by(14, index => 2024 + index)
  expect_summaries_agree(purchases, years)
  expect_summaries_agree(without_bonuses(purchases), years)
}

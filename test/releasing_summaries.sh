#!/bin/sh
# A program that asks for a summary is released if its own claims are true, and only then.
. test/support/new_program.sh

echo "A sale's summary, beside a claim that has nothing to do with it."
cat > src/main.stet <<'END'
import farm/depreciation { Machine }

pub fn twice(n: u8) -> Int {
  claim result >= n

  2 * Int(n)
}

fn main() {
  baler = Machine.new(28_000_00, 3_000_00, 3, :straight_line, 2026, 2)
  var machines = Map<Text, Machine>()
  machines["baler"] = baler.with_disposal(2028, 1, 15_000_00)

  totals = depreciation.summary(depreciation.schedules(machines), 2028)
  Console.print("{totals.opening} {totals.additions} {totals.depreciation}")
  Console.print("{totals.disposed_of} {totals.closing}")
  Console.print("{totals.proceeds} {totals.gain} {totals.recapture}")
}
END
release_prints "1550000 0 416667
1133333 0
1500000 366667 366667"

echo "The same summary, in a program that must not panic."
cat > src/main.stet <<'END'
must not panic

import farm/depreciation { Machine }

fn main() {
  baler = Machine.new(28_000_00, 3_000_00, 3, :straight_line, 2026, 2)
  var machines = Map<Text, Machine>()
  machines["baler"] = baler.with_disposal(2028, 1, 15_000_00)

  totals = depreciation.summary(depreciation.schedules(machines), 2028)
  Console.print("{totals.opening} {totals.additions} {totals.depreciation}")
  Console.print("{totals.disposed_of} {totals.closing}")
  Console.print("{totals.proceeds} {totals.gain} {totals.recapture}")
}
END
release_prints "1550000 0 416667
1133333 0
1500000 366667 366667"

echo "A kept machine's summary, beside a claim that has nothing to do with it."
cat > src/main.stet <<'END'
import farm/depreciation { Machine }

pub fn twice(n: u8) -> Int {
  claim result >= n

  2 * Int(n)
}

fn main() {
  var machines = Map<Text, Machine>()
  machines["baler"] = Machine.new(28_000_00, 3_000_00, 3, :straight_line, 2026, 2)

  totals = depreciation.summary(depreciation.schedules(machines), 2026)
  Console.print("{totals.opening} {totals.additions} {totals.depreciation}")
  Console.print("{totals.disposed_of} {totals.closing}")
  Console.print("{totals.proceeds} {totals.gain} {totals.recapture}")
}
END
release_prints "0 2800000 416667
0 2383333
0 0 0"

echo "A claim that every summary balances."
cat > src/main.stet <<'END'
import farm/depreciation { Machine, Schedule, Summary }

fn close_year(books: Map<Text, Schedule>, year: Int) -> Summary {
  claim if succeeds {
    result.opening + result.additions - result.depreciation - result.disposed_of == result.closing
  }

  depreciation.summary(books, year)
}

fn main() {
  largest = Machine.new(Int.max_value(), 0, 5, :straight_line, 2026, 1)
  var machines = Map<Text, Machine>()
  machines["one"] = largest
  machines["another"] = largest

  _ = close_year(depreciation.schedules(machines), 2026) catch refusal {
    Console.print("{refusal}")
    return
  }
}
END
release_prints "one of the year's totals is too large"

echo "A claim that cites the proof that years join up."
cat > src/main.stet <<'END'
import farm/depreciation { Machine, Schedule }

pub proof fn carries_over(books: Map<Text, Schedule>, year: Int) {
  require 1 <= year <= 9999

  claim if depreciation.summary(books, year) returns earlier
      and depreciation.summary(books, year + 1) returns later {
    earlier.closing == later.opening
  }

  depreciation.years_join_up(books, year)
}

fn main() {
  baler = Machine.new(28_000_00, 3_000_00, 3, :straight_line, 2026, 2)
  var machines = Map<Text, Machine>()
  machines["baler"] = baler.with_disposal(2028, 1, 15_000_00)

  books = depreciation.schedules(machines)
  Console.print("{depreciation.summary(books, 2027).closing}")
  Console.print("{depreciation.summary(books, 2028).opening}")
}
END
release_prints "1550000
1550000"

echo "A false claim is refused, and it's the only one that is."
cat > src/main.stet <<'END'
import farm/depreciation { Machine, Schedule, Summary }

fn close_year(books: Map<Text, Schedule>, year: Int) -> Summary {
  claim if succeeds { result.closing == result.opening }

  depreciation.summary(books, year)
}

fn main() {
  baler = Machine.new(28_000_00, 3_000_00, 3, :straight_line, 2026, 2)
  var machines = Map<Text, Machine>()
  machines["baler"] = baler.with_disposal(2028, 1, 15_000_00)

  _ = close_year(depreciation.schedules(machines), 2028)
}
END
if stet release > refusal.txt 2>&1; then
  echo "A program was released with a false claim."
  exit 1
fi
cat refusal.txt

# Stet only says "the claim at" when just one failed, and it has to be the program's own.
false_claim_line=$(grep -n '^  claim ' src/main.stet | cut -d: -f1)
grep -F "release: FAILED: the claim at src/main.stet:$false_claim_line " refusal.txt

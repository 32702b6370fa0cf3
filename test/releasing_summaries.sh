#!/bin/sh
# A program that asks for a summary is released if its own claims are true, and only then.
. test/support/new_program.sh

# Writes a program that has the lines on standard input, and a main with these lines.
write_program() {
  cat > src/main.stet <<END
import farm/depreciation { Machine, Schedule }

$(cat)

fn books_of(machines: [Machine]) -> Map<Text, Schedule> {
  var by_name = Map<Text, Machine>()
  for index, machine in machines { by_name["{index}"] = machine }
  depreciation.schedules(by_name)
}

fn main() {
  $1
}
END
}

kept='Machine.new(28_000_00, 3_000_00, 3, :straight_line, 2026, 2)'
sold="$kept.with_disposal(2028, 1, 15_000_00)"
print_totals='Console.print("{totals.opening} {totals.additions} {totals.depreciation}")
  Console.print("{totals.disposed_of} {totals.closing}")
  Console.print("{totals.proceeds} {totals.gain} {totals.recapture}")'
sold_in_2028='1550000 0 416667
1133333 0
1500000 366667 366667'
unrelated='pub fn twice(n: u8) -> Int {
  claim result >= n

  2 * Int(n)
}'

echo "A sale's summary, beside a claim that has nothing to do with it."
echo "$unrelated" | write_program "totals = depreciation.summary(books_of([$sold]), 2028)
  $print_totals"
release_prints "$sold_in_2028"

echo "The same, in a program that must not panic."
echo "must not panic" | write_program "totals = depreciation.summary(books_of([$sold]), 2028)
  $print_totals"
release_prints "$sold_in_2028"

echo "A kept machine's summary."
echo "$unrelated" | write_program "totals = depreciation.summary(books_of([$kept]), 2026)
  $print_totals"
release_prints "0 2800000 416667
0 2383333
0 0 0"

echo "A claim that every summary balances."
write_program 'largest = Machine.new(Int.max_value(), 0, 5, :straight_line, 2026, 1)
  _ = close_year(books_of([largest, largest]), 2026) catch refusal {
    Console.print("{refusal}")
    return
  }' <<'END'
fn close_year(books: Map<Text, Schedule>, year: Int) -> depreciation.Summary {
  claim if succeeds {
    result.opening + result.additions - result.depreciation - result.disposed_of == result.closing
  }

  depreciation.summary(books, year)
}
END
release_prints "one of the year's totals is too large"

echo "A claim that cites the proof that years join up."
write_program "books = books_of([$sold])"'
  Console.print("{depreciation.summary(books, 2027).closing}")
  Console.print("{depreciation.summary(books, 2028).opening}")' <<'END'
pub proof fn carries_over(books: Map<Text, Schedule>, year: Int) {
  require 1 <= year <= 9999

  claim if depreciation.summary(books, year) returns earlier
      and depreciation.summary(books, year + 1) returns later {
    earlier.closing == later.opening
  }

  depreciation.years_join_up(books, year)
}
END
release_prints "1550000
1550000"

echo "A false claim is refused, and it's the only one that is."
write_program "_ = close_year(books_of([$sold]), 2028)" <<'END'
fn close_year(books: Map<Text, Schedule>, year: Int) -> depreciation.Summary {
  claim if succeeds { result.closing == result.opening }

  depreciation.summary(books, year)
}
END
if stet release > refusal.txt 2>&1; then
  echo "A program was released with a false claim."
  exit 1
fi
cat refusal.txt
grep -F "release: FAILED: the claim at src/main.stet:4 " refusal.txt

# Reviews

## 2027-01-07, of commit 6a17302
I found one bug, and no wrong figure.

### Bug: a program that calls `summary` can't be released if it has a claim of its own
**Input.** Make a program with `stet new . tool empty` and `stet add DIR farm/depreciation`. Copy README.md's second example, "A sale and a year-end summary", to src/main.stet. Add this function, which has nothing to do with the package, and run `stet release`.

```stet
fn twice(n: u8) -> Int {
  claim result >= 0

  2 * Int(n)
}
```

**The right answer** is a release. The claim is true, SPEC.md asks for a package that other programs import, and README.md calls a summary's totals proved and tells callers how to prove claims of their own. The first and third examples are released with the same addition, and so is the second without it.

**What happened.** No release is built, and `stet prove` fails on the same two claims, which are in the package and not in the caller's code:

    release: FAILED: 2 claims aren't proved (deps/farm.depreciation/depreciation.stet:712, deps/farm.depreciation/depreciation.stet:713).

- `must not panic` at the top of the example, in place of `twice`, fails the same way, though README.md says that no call panics.
- A program that calls `summary` on a kept machine fails too, and did before bonuses (cafae9b). `--thorough` doesn't help it, though it passes `stet prove deps`, and `stet build` gives a program that prints the right total.
- README.md now warns of this, under "Where the proofs stop". Remove that warning with the fix.

### For the owner to decide
I tried the gaps that README.md and NOTES.md name. Each acts as described, and these could hurt a user. Only the first is still open in NOTES.md.
- **A bonus is cut to the basis, and the call doesn't say so.** On a cost of 2,800,000 with 300,000 of salvage, 90% and 100% both give 2,500,000, where the ticket's formula gives 2,520,000 and 2,800,000. That keeps SPEC.md's limit, and `schedule.bonus()` gives the amount really taken. Should such a percentage be refused instead?
- **Leaving a machine out silently changes the others.** A planter (6,000,000, 5 years, straight line, 2026 Q1) gets 1,050,000 in 2026 beside a pump (5,000,000, 2026 Q4), and 600,000 without it. So a program that drops a sold machine from its map can change years that were already filed.
- **Amounts differ from the tax tables'.** 8,500,000 over 7 years at 200% gets 1,214,286 in its first half year, where a table's 14.29% gives 1,214,650. The tests' nine tax rows are from memory, and I had no table to check them against.

### What I tried
- I compared a built caller with a new model in exact fractions, on 20,000 random fleets (69,577 machines). Every schedule, convention, bonus, book value, outcome and summary agreed, and so did every refusal of a total that's too large.
- Those fleets had all three methods, periods of 1 to 60 years, costs from 0 to the largest Int, years near 1 and 9999, and 42 ties at exactly forty percent. Sales fell in the first year, the final year and later, and bonuses were replaced, and given before and after a sale.
- Impossible machines, disposals and bonuses were refused with a true reason. Eight ways for a caller to change or forge a Machine or a Schedule didn't compile.
- With one summary, a million machines over 40 years took 1.6 s, and 100,000 spread over 9,998 years took 3.8 s. With two, 1,000 of the largest cost and the longest period took 0.9 s.
- I read each rule that README.md calls proved against its claims, and found none that says more than they do.

## 2027-01-07, second review, of commit e1e401f
I looked where the first review didn't. I found one more bug of the same kind, which fewer callers will meet, and no wrong figure. The `summary` bug above is still there, and is the worse of the two.

### Bug: a program whose proof uses `bonuses_change_nothing_else` can't be released
**Input.** Make a program with `stet new . tool empty` and `stet add DIR farm/depreciation`. Put this in src/main.stet, and run `stet release`. It doesn't call `summary`.

```stet
import farm/depreciation { Machine }

pub proof fn same_convention(before: Map<Text, Machine>, after: Map<Text, Machine>, name: Text) {
  require before.has(name) and depreciation.differ_only_in_bonuses(before, after)

  claim depreciation.schedules(after)[name].convention
    == depreciation.schedules(before)[name].convention

  depreciation.bonuses_change_nothing_else(before, after, name)
}

fn main() {}
```

**The right answer** is a release. The claim only repeats that of the package's public proof, with the same requirement. README.md calls it proved that a bonus "changes no convention, and no other machine's schedule", and invites callers to prove claims of their own.

**What happened.** No release is built, and the claim that fails is the package's:

    release: FAILED: the claim at deps/farm.depreciation/depreciation.stet:413 isn't proved.

- `stet prove` fails too, even with `--thorough` or `--fresh`. `stet prove deps` and `stet build` pass, and so does the package's own release.
- An ordinary function that uses it as a `proof` step fails the same way. A claim that another machine keeps its whole schedule fails at lines 413 and 414. Without the step, the claim above isn't proved either.
- README.md warns only of `summary`, and says that "the other calls aren't affected".
- The other public proof, `years_join_up`, can't be used either, but it fails on the `summary` bug's lines, 712 and 713.
- `stet publish` shows both bugs with no caller. It passes, but gives nine `not-assumed` warnings, at lines 413, 414, 648, 668, 672, 697, 700, 712 and 713. It says that programs which trust the package will have to prove every claim that they rely on.

### What I tried
- **Callers with proofs.** One that makes every call but `summary` was released with a claim of its own, and with each of `must not panic`, `must terminate` and `must only panic explicitly`. One that calls `summary` was released with each of the last two. Six claims that rely on the package's, about conventions, totals, bonuses and book values, were proved.
- **Other targets.** I built a caller as a JavaScript, a WebAssembly and a Python library, and compared each with a new model in exact fractions. All three agreed with it on both of the sets below.
- **Every tiny machine,** where rounding matters most: 93,744 cases. They cover costs of 0 to 6 cents, every salvage, periods of 1 to 3 years, every method, quarter and convention, and bonuses of 0%, 50% and 100%. Each was kept, and sold in every quarter up to the year after its period.
- **4,000 random fleets** (10,024 machines), with costs and proceeds around 2^31, 2^32, 2^53 and the largest Int. I asked for amounts, book values, conventions and summaries in years from the smallest Int to the largest. Names were empty, very long, held a NUL, or differed only in case, spacing or how an accent is encoded.
- **An old caller.** A program with 200,000 kept machines and no bonus printed the same checksum of its amounts, in about 0.7 s, before disposals (c77571b), before bonuses (cafae9b) and now.
- **Forging by JSON.** A caller can't give a Machine, a Schedule or a Summary a JSON reader, so it can't skip the checks that way. To save a machine, it has to save the figures.

I didn't check README.md's proved rules against their claims again, since the issue leaves that out.

# Reviews

## 2027-01-07, of commit 6a17302
I found one bug, and no wrong figure.

### Bug: a program that calls `summary` can't be released if it has a claim of its own
**Input.** Make a program with `stet new . tool empty` and `stet add DIR farm/depreciation`. Copy README.md's second example, "A sale and a year-end summary", to src/main.stet. Add this function, which has nothing to do with the package, and run `stet release`.

```stet
fn twice(n: u8) -> Int {
  claim result >= 0

  2 * Int(n)
}
```

**The right answer** is a release. The claim is true, SPEC.md asks for a package that other programs import, and README.md calls a summary's totals proved and tells callers how to prove claims of their own. The first and third examples are released with the same addition, and so is the second without it.

**What happened.** No release is built, and `stet prove` fails on the same two claims, which are in the package and not in the caller's code:

    release: FAILED: 2 claims aren't proved (deps/farm.depreciation/depreciation.stet:712, deps/farm.depreciation/depreciation.stet:713).

- `must not panic` at the top of the example, in place of `twice`, fails the same way, though README.md says that no call panics.
- A program that calls `summary` on a kept machine fails too, and did before bonuses (cafae9b). `--thorough` doesn't help it, though it passes `stet prove deps`, and `stet build` gives a program that prints the right total.
- README.md now warns of this, under "Where the proofs stop". Remove that warning with the fix.

### For the owner to decide
I tried the gaps that README.md and NOTES.md name. Each acts as described, and these could hurt a user. Only the first is still open in NOTES.md.
- **A bonus is cut to the basis, and the call doesn't say so.** On a cost of 2,800,000 with 300,000 of salvage, 90% and 100% both give 2,500,000, where the ticket's formula gives 2,520,000 and 2,800,000. That keeps SPEC.md's limit, and `schedule.bonus()` gives the amount really taken. Should such a percentage be refused instead?
- **Leaving a machine out silently changes the others.** A planter (6,000,000, 5 years, straight line, 2026 Q1) gets 1,050,000 in 2026 beside a pump (5,000,000, 2026 Q4), and 600,000 without it. So a program that drops a sold machine from its map can change years that were already filed.
- **Amounts differ from the tax tables'.** 8,500,000 over 7 years at 200% gets 1,214,286 in its first half year, where a table's 14.29% gives 1,214,650. The tests' nine tax rows are from memory, and I had no table to check them against.

### What I tried
- I compared a built caller with a new model in exact fractions, on 20,000 random fleets (69,577 machines). Every schedule, convention, bonus, book value, outcome and summary agreed, and so did every refusal of a total that's too large.
- Those fleets had all three methods, periods of 1 to 60 years, costs from 0 to the largest Int, years near 1 and 9999, and 42 ties at exactly forty percent. Sales fell in the first year, the final year and later, and bonuses were replaced, and given before and after a sale.
- Impossible machines, disposals and bonuses were refused with a true reason. Eight ways for a caller to change or forge a Machine or a Schedule didn't compile.
- With one summary, a million machines over 40 years took 1.6 s, and 100,000 spread over 9,998 years took 3.8 s. With two, 1,000 of the largest cost and the longest period took 0.9 s.
- I read each rule that README.md calls proved against its claims, and found none that says more than they do.

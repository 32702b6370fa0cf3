// First-year bonuses, as the package's users see them.
import depreciation { InvalidBonus }
import ./helpers { baler }

test "a percentage from 0 to 100 is kept as it was given" {
  expect baler().bonus_percent == 0

  percent = each(0, 1, 40, 100)
  expect baler().with_bonus(percent).bonus_percent == percent
}

test "any other percentage is refused, with its reason" {
  expect baler().with_bonus(each(Int.min_value(), -1)) fails :negative_percent
  expect baler().with_bonus(each(101, Int.max_value())) fails :percent_above_100
}

test "each reason for refusing a bonus is worded for a bookkeeper" {
  expect InvalidBonus.all.map(reason => "{reason.name}: {reason}")
    == ["negative_percent: the bonus is below 0%", "percent_above_100: the bonus is above 100%"]
}

test "a later percentage replaces an earlier one" {
  expect baler().with_bonus(40).with_bonus(25) == baler().with_bonus(25)
  expect baler().with_bonus(40).with_bonus(0) == baler()
}

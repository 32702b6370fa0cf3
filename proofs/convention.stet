// The lemma that a bonus changes no convention, which `bonuses_change_nothing_else` cites.

part of depreciation

// The first `count` machines add the same to the forty percent test, whatever their bonuses.
proof fn same_basis_placed(
  before: Map<Text, Machine>,
  after: Map<Text, Machine>,
  year: Int,
  from_quarter: Int,
  count: Int,
) {
  require differ_only_in_bonuses(before, after) and 0 <= count <= before.size
  decreases count

  claim before.entry_list()[..count].sum(entry => basis_counted(entry.value, year, from_quarter))
    == after.entry_list()[..count].sum(entry => basis_counted(entry.value, year, from_quarter))

  if count > 0 {
    same_basis_placed(before, after, year, from_quarter, count - 1)
  }
}

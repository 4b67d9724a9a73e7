test "the search is careful at first, and then each plan leaves most of what's left to later ones" {
  var effort = Effort.for_cutoff(1s)
  effort.begin_plan()
  effort.spend(2_499_999)
  expect effort.is_careful()
  effort.spend(1)
  expect not effort.is_careful() and effort.remains()

  effort.spend(1_500_000 / 8)
  expect not effort.remains()
  effort.begin_plan()
  expect effort.remains()

  effort.spend(1_500_000)
  effort.begin_plan()
  expect not effort.remains()
}

import ./calendar { days_ago }

test "a week is seven days, and the period stops at its first day and its last" {
  var totals = Totals()
  for (age, minutes) in [(-1, 1), (0, 2), (6, 4), (7, 8), (13, 16), (14, 32)] {
    totals.put(("build", days_ago(age)), minutes)
    totals.put(("builder", days_ago(age)), 100)
  }

  expect by_week(totals, "build", days_ago(0), 2) == [24, 6]
  expect by_week(totals, "docs", days_ago(0), 2) == [0, 0]
}

import ./samples { date }

test "an addition counts on its own day, and not the day before" {
  totals = RunningTotals.new([
    Addition { date: date("2030-01-01"), amount: 5 },
    Addition { date: date("2027-01-09"), amount: 2 },
  ])

  expect totals.by(date("2027-01-08")) == 0
  expect totals.by(date("2029-12-31")) == 2
  expect totals.by(date("2030-01-01")) == 7
}

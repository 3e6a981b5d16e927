import ./samples { date, today }

test "goals add up in any order, with today's and without past ones" {
  goals = [
    Goal { name: "late", date: date("9999-12-31"), amount: 1 },
    Goal { name: "twin", date: date("2030-01-01"), amount: 20 },
    Goal { name: "past", date: date("2027-01-08"), amount: 300 },
    Goal { name: "twin", date: date("2030-01-01"), amount: 4000 },
    Goal { name: "now", date: today, amount: 50_000 },
  ]

  due = cents_due_by_day(goals, today)
  expect due.by(date("2029-12-31")) == 5_000_000
  expect due.by(date("2030-01-01")) == 5_402_000
  expect due.by(date("9999-12-31")) == 5_402_100
}

test "goals can add up to the largest amount, and no more" {
  largest = Goal { name: "all", date: today, amount: max_amount }
  check_total([largest])
  expect check_total([largest, Goal { ..largest, amount: 0.01 }]) fails GoalsTooLarge {}
  expect check_total(List.filled(10_000, largest)) fails GoalsTooLarge {}
}

// What a customer needs money for, and when.
import time { Date }
import ./money { Amount, max_amount }
import ./running_totals { Addition, RunningTotals }

// `amount` is what she needs out of the money that she has today, and what she'll save by then.
pub data Goal { name: Text, date: Date, amount: Amount }

pub data GoalsTooLarge {}

GoalsTooLarge is Shown {
  fn text(self) -> Text {
    "the goals add up to more than {max_amount.text().with_commas()}"
  }
}

pub fn check_total(goals: [Goal]) {
  if goals.sum(goal => i128(goal.amount.units)) > max_amount.units { fail GoalsTooLarge {} }
}

// Goals that are past are asked about, and not tested.
internal fn Goal.is_past(self, today: Date) -> Bool { @date < today }

pub spec fn cents_due(goals: [Goal], from: Date, through: Date) -> Int {
  goals.sum(goal => if from <= goal.date and goal.date <= through { goal.amount.units } else { 0 })
}

// Returns the cents that her goals need by each day, without those that are past.
pub fn cents_due_by_day(goals: [Goal], today: Date) -> RunningTotals {
  claim every day: Date { result.sum_by(day) == cents_due(goals, today, day) }

  var due = List<Addition>()
  for goal in goals {
    if goal.is_past(today) { continue }
    due.push(Addition { date: goal.date, amount: goal.amount.units })
  }

  RunningTotals.new(due)
}

// What a customer needs money for, and when.
import time { Date }
import ./money { Amount, Money, max_amount }

// `amount` is what she needs out of the money that she has today.
pub data Goal { name: Text, date: Date, amount: Amount }

pub data GoalsTooLarge {}

GoalsTooLarge is Shown {
  fn text(self) -> Text {
    "the goals add up to more than {max_amount.text().with_commas()}"
  }
}

pub fn check_total(goals: [Goal]) {
  if goals.sum(goal => i128(goal.amount.units)) > max_amount.units { fail GoalsTooLarge {} }
}

// Goals that are past are asked about, and not tested.
internal fn Goal.is_past(self, today: Date) -> Bool { @date < today }

pub spec fn cents_due(goals: [Goal], from: Date, through: Date) -> Int {
  goals.sum(goal => if from <= goal.date and goal.date <= through { goal.amount.units } else { 0 })
}

// Returns what all the goals from today through a day need together.
pub fn due_by(goals: [Goal], today: Date, day: Date) -> Money {
  claim result.units == cents_due(goals, today, day)

  goals.filter(goal => not goal.is_past(today) and goal.date <= day).sum(goal => goal.amount)
}

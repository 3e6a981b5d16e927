// What a customer needs money for, and when.
import time { Date }
import ./money { Amount, grains_per_cent, max_amount, to_grains }
import ./parcels { Parcel, sum_free_by }

// `amount` is what she needs out of the money that she has today, and what she'll save by then.
pub data Goal { name: Text, date: Date, amount: Amount }

pub data GoalsTooLarge {}

GoalsTooLarge is Shown {
  fn text(self) -> Text {
    "the goals add up to more than {max_amount.text().with_commas()}"
  }
}

pub fn check_total(goals: [Goal]) {
  if goals.sum(goal => i128(goal.amount.units)) > max_amount.units { fail GoalsTooLarge {} }
}

// Goals that are past are asked about, and not tested.
internal fn Goal.is_past(self, today: Date) -> Bool { @date < today }

pub spec fn cents_due(goals: [Goal], from: Date, through: Date) -> Int {
  goals.sum(goal => if from <= goal.date and goal.date <= through { goal.amount.units } else { 0 })
}

// Returns what the goals from today on need, each on its own date.
pub fn upcoming(goals: [Goal], today: Date) -> List<Parcel> {
  claim every day: Date {
    sum_free_by(result, day) == cents_due(goals, today, day) * grains_per_cent
  }

  var due = List<Parcel>()
  for at, goal in goals {
    invariant every day: Date {
      sum_free_by(due, day) == cents_due(goals[..at], today, day) * grains_per_cent
    }

    if goal.is_past(today) { continue }
    due.push(Parcel { free_on: goal.date, grains: to_grains(goal.amount) })
  }

  due
}

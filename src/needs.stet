// What a customer's money has to provide for, and what she'll add to it.
import time { Date }
import ./bank { Scenario }
import ./goals { Goal, cents_due, cents_due_by_day }
import ./money { Amount, Money }
import ./running_totals { RunningTotals }
import ./saving { SavingPlan }
import ./stopped_saving { cents_saved }

pub data Needs {
  today: Date,
  goals: List<Goal>,
  reserve: Money,
  bearable_loss: Amount?,  // none until she has answered
  saving_plans: List<SavingPlan> = [],
}

pub spec fn cents_needed(needs: Needs, day: Date) -> Int {
  needs.reserve.units + cents_due(needs.goals, needs.today, day)
}

// The part of what she needs by a day that her saving doesn't provide in a scenario.
pub spec fn cents_to_find(needs: Needs, scenario: Scenario, day: Date) -> Int {
  cents_needed(needs, day) - cents_saved(needs.saving_plans, needs.today, scenario, day)
}

// All that she needs by each day. Earlier goals and the reserve are part of it, so that no money is
// counted twice.
pub data Needed { reserve: Money, cents_due: RunningTotals }

pub spec fn Needed.sum_by(self, day: Date) -> Int { @reserve.units + @cents_due.sum_by(day) }

pub fn Needed.new(needs: Needs) -> Needed {
  claim every day: Date { result.sum_by(day) == cents_needed(needs, day) }

  Needed { reserve: needs.reserve, cents_due: cents_due_by_day(needs.goals, needs.today) }
}

pub fn Needed.by(self, day: Date) -> Money {
  claim result.units == @sum_by(day)

  @reserve + Money.units(Int(@cents_due.by(day)))
}

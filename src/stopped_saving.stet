// What a customer saves in a scenario, which may stop her payments for a while.
part proofs/stopped_saving

import time { Date }
import ./bank { Scenario }
import ./money { Money }
import ./saving { SavingPlan, Savings, cents_paid }

// The payments that she makes by a day, without those that the scenario stops.
pub spec fn cents_saved(plans: [SavingPlan], today: Date, scenario: Scenario, day: Date) -> Int {
  last_missed = today.plus_months(scenario.months_without_saving) else return 0
  cents_paid(plans, last_missed, day)
}

// All of her payments to come, less the first ones, which the scenario stops.
pub data Saved {
  all: Frozen<Savings>,
  missed: Money?,  // none if it stops them all
}

pub spec fn Saved.sum_by(self, day: Date) -> Int {
  missed = @missed else return 0
  max(0, @all.sum_by(day) - missed.units)
}

pub spec fn Saved.is_of(self, plans: [SavingPlan], today: Date, scenario: Scenario) -> Bool {
  every day: Date { @sum_by(day) == cents_saved(plans, today, scenario, day) }
}

// `all` is her plans, added up once for all the scenarios.
pub fn Saved.new(
  all: Frozen<Savings>,
  plans: [SavingPlan],
  today: Date,
  scenario: Scenario,
) -> Saved {
  proved require every day: Date { all.sum_by(day) == cents_paid(plans, today, day) }
  claim result.is_of(plans, today, scenario)

  last_missed = scenario.last_day_without_saving(today) else return Saved { all, missed: none }
  prove every day: Date {
    cents_paid(plans, last_missed, day) == max(0, all.sum_by(day) - all.sum_by(last_missed))
  } by {
    saving.paid_in_two_parts(plans, today, last_missed, day)
  }

  Saved { all, missed: all.by(last_missed) }
}

pub fn Saved.by(self, day: Date) -> Money {
  claim result.units == @sum_by(day)

  missed = @missed else return 0
  max(0, @all.by(day) - missed)
}

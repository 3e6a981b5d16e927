// How much more a customer would have to save each month to cover her goals.
part proofs/extra_saving

import time { Date }
import ./ability
import ./bank { Scenario }
import ./forecast { Forecast, Outlook }
import ./horizon { can_wait_until }
import ./money { Amount, Money, grains_per_cent, to_grains }
import ./needs { Needs, cents_to_find }
import ./portfolio { Portfolio }
import ./saving { SavingPlan }
import ./stopped_saving
import ./stress { free_after, free_and_kept }

// Returns how many payments one more plan would make by a goal's date. It begins a month from
// today, and runs for at least that long.
pub fn extra_payments(today: Date, scenario: Scenario, day: Date) -> Int {
  claim never panics
  claim result >= 0

  from = today.plus_months(1) else return 0
  last_missed = scenario.last_day_without_saving(today) else return 0
  SavingPlan { monthly: 0, from, until: max(from, day) }.payment_count(last_missed, day)
}

// The grains that she lacks for a goal. One before her horizon can't use the purchase.
spec fn grains_lacking(
  portfolio: Portfolio,
  needs: Needs,
  horizon: Date?,
  scenario: Scenario,
  amount: Amount,
  day: Date,
) -> Int {
  free = if horizon is some(end) and day < end {
    (portfolio.cash.units - amount.units) * grains_per_cent
      + free_and_kept(portfolio.held, scenario, day)
  } else {
    free_after(portfolio, scenario, amount, day)
  }

  cents_to_find(needs, scenario, day) * grains_per_cent - free
}

// One more plan, of this many cents a month, would make up what she lacks by a day.
spec fn makes_up(monthly: Int, lacking: Int, today: Date, scenario: Scenario, day: Date) -> Bool {
  day < today or lacking <= monthly * extra_payments(today, scenario, day) * grains_per_cent
}

pub spec fn would_cover(
  monthly: Int,
  portfolio: Portfolio,
  needs: Needs,
  horizon: Date?,
  scenarios: [Scenario],
  amount: Amount,
) -> Bool {
  every scenario in scenarios {
    every goal in needs.goals {
      lacking = grains_lacking(portfolio, needs, horizon, scenario, amount, goal.date)
      makes_up(monthly, lacking, needs.today, scenario, goal.date)
    }
  }
}

pub spec fn is_enough(monthly: Int, least: Money?) -> Bool {
  least is some(money) and money.units <= monthly
}

// Returns the least that one more plan could pay each month, so that she lacks nothing for any goal
// in any scenario. It's none if she lacks something before any of its payments would count.
pub fn least_monthly(forecast: Forecast, horizon: Date?, amount: Amount) -> Money? {
  claim every monthly: Int {
    is_enough(monthly, result)
      == (monthly >= 0
        and would_cover(
          monthly, forecast.portfolio, forecast.needs, horizon, forecast.scenarios, amount,
        ))
  }

  var least: Money = 0
  for outlook in forecast.outlooks {
    least = max(least, try least_in(forecast, outlook, horizon, amount))
  }

  least
}

fn least_in(forecast: Forecast, outlook: Outlook, horizon: Date?, amount: Amount) -> Money? {
  proved require outlook.is_of(forecast.portfolio, forecast.needs)
  claim every monthly: Int {
    is_enough(monthly, result)
      == (monthly >= 0 and every goal in forecast.needs.goals {
        lacking = grains_lacking(
          forecast.portfolio, forecast.needs, horizon, outlook.scenario, amount, goal.date,
        )
        makes_up(monthly, lacking, forecast.needs.today, outlook.scenario, goal.date)
      })
  }

  today = forecast.needs.today
  var least: Money = 0
  for goal in forecast.needs.goals {
    if goal.is_past(today) { continue }
    means = outlook.on(goal.date)
    is_before_horizon = horizon is some(end) and goal.date < end
    free = if is_before_horizon { means.without_purchase } else { means.with_purchase }
    lacking = to_grains(forecast.needed.by(goal.date)) - free.at(amount)
    least = max(least, try installment(lacking, extra_payments(today, outlook.scenario, goal.date)))
  }

  least
}

// Returns the least payment of which `count` come to some grains, or none if no payment would do.
fn installment(grains: i128, count: Int) -> Money? {
  require count >= 0
  claim every monthly: Int {
    is_enough(monthly, result) == (monthly >= 0 and grains <= monthly * count * grains_per_cent)
  }

  if grains <= 0 { return 0 }
  if count == 0 { return none }
  Money.units(Int((grains - 1) / (grains_per_cent * count) + 1))
}

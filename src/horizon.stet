// Whether a customer can wait for as long as a purchase takes. Her horizon is her `invest_until`.
import time { Date }
import ./bank { Scenario }
import ./catalog { Product }
import ./forecast { Forecast }
import ./goals { Goal }
import ./limits { Limit, Line, are_met, is_about_a_goal, is_met }
import ./locks { has_ended, is_locked_beyond }
import ./mismatch { Mismatch }
import ./money { Amount, grains_per_cent }
import ./needs { Needs, cents_to_find }
import ./portfolio { Portfolio }
import ./stress { free_and_kept }

pub spec fn lasts_for(months: Int, from: Date, to: Date) -> Bool {
  from.plus_months(months) is some(end) and end <= to
}

// By her horizon, the purchase has to be free, and to have been held for as long as is recommended.
pub fn horizon_mismatches(
  lock: Date?,
  product: Product,
  today: Date,
  horizon: Date,
) -> List<Mismatch> {
  claim result.is_empty()
    == (not is_locked_beyond(lock, horizon)
      and lasts_for(product.recommended_months, today, horizon))

  // She's told the longest holding period that would pass.
  claim every mismatch in result {
    if mismatch is :horizon_too_short(_, months) and today <= horizon {
      lasts_for(months, today, horizon) and not lasts_for(months + 1, today, horizon)
    }
  }

  var mismatches = List<Mismatch>()
  if not has_ended(lock, horizon) and lock is some(free_on) {
    mismatches.push(:locked_past_horizon(free_on, horizon))
  }

  months = months_between(today, horizon)
  if months < product.recommended_months {
    mismatches.push(:horizon_too_short(product.recommended_months, months))
  }

  mismatches
}

// Three years from February 29 end on February 28, which `months_until` would count as 35 months.
fn months_between(from: Date, to: Date) -> Int {
  claim every months: Int {
    if months >= 0 { lasts_for(months, from, to) == (months <= result) }
  }

  months = (to.year - from.year) * 12 + to.month - from.month
  end = from.plus_months(months) else panic("it's in the same month as `to`")
  if end <= to { months } else { months - 1 }
}

// After each scenario, each goal before her horizon can be paid without the purchase's money, or
// any that's locked.
pub spec fn can_wait_until(
  horizon: Date,
  portfolio: Portfolio,
  needs: Needs,
  scenarios: [Scenario],
  amount: Amount,
) -> Bool {
  every goal in needs.goals {
    if needs.today <= goal.date and goal.date < horizon {
      every scenario in scenarios {
        is_payable_without_purchase(portfolio, needs, scenario, amount, goal.date)
      }
    }
  }
}

spec fn is_payable_without_purchase(
  portfolio: Portfolio,
  needs: Needs,
  scenario: Scenario,
  amount: Amount,
  day: Date,
) -> Bool {
  cents_to_find(needs, scenario, day) * grains_per_cent
    <= (portfolio.cash.units - amount.units) * grains_per_cent
      + free_and_kept(portfolio.held, scenario, day)
}

// She says that she won't need the purchase's money before her horizon. An amount that breaks one
// of these limits contradicts that, since an earlier goal might not be payable without it.
pub fn horizon_limits(forecast: Forecast, horizon: Date) -> List<Limit> {
  proved require forecast.scenarios.size > 0
  claim every amount: Amount {
    are_met(result, amount)
      == can_wait_until(horizon, forecast.portfolio, forecast.needs, forecast.scenarios, amount)
  }

  claim every limit in result { is_about_a_goal(limit.check) }

  forecast.needs.goals
    .filter(goal => not goal.is_past(forecast.needs.today) and goal.date < horizon)
    .map(goal => limit_without_purchase(forecast, goal))
}

// Only the scenario that leaves her least is tested, or the first of those that tie.
fn limit_without_purchase(forecast: Forecast, goal: Goal) -> Limit {
  proved require forecast.scenarios.size > 0
  claim is_about_a_goal(result.check)
  claim every amount: Amount {
    is_met(result, amount) == every scenario in forecast.scenarios {
      is_payable_without_purchase(forecast.portfolio, forecast.needs, scenario, amount, goal.date)
    }
  }

  worst = forecast.outlooks.min_by(outlook => outlook.on(goal.date).without_purchase.fixed)
    else panic("there's at least one scenario")
  named: Text? = if forecast.takes_some(worst, goal.date) { worst.scenario.name } else { none }
  means = worst.on(goal.date)
  Limit {
    check: :goal_before_horizon(goal.name, named),
    figure: Line.constant(forecast.needed.by(goal.date)),
    bound: means.without_purchase,
    saved: means.saved,
  }
}

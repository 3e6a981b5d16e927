// Whether a customer can wait for as long as a purchase takes. Her horizon is her `invest_until`.
import time { Date }
import ./bank { Scenario }
import ./catalog { Product }
import ./limits { Limit, Line, are_met, is_about_a_goal }
import ./locks { has_ended, is_locked_beyond }
import ./look_through { exposed_free_by }
import ./mismatch { Mismatch }
import ./money { Amount, grains_per_cent }
import ./needs { Needed, Needs, cents_to_find }
import ./portfolio { Portfolio }
import ./saving
import ./stopped_saving
import ./stress { applies_to, free_and_kept }

pub spec fn lasts_for(months: Int, from: Date, to: Date) -> Bool {
  from.plus_months(months) is some(end) and end <= to
}

// By her horizon, the purchase has to be free, and to have been held for as long as is recommended.
pub fn horizon_mismatches(
  lock: Date?,
  product: Product,
  today: Date,
  horizon: Date,
) -> List<Mismatch> {
  claim result.is_empty()
    == (not is_locked_beyond(lock, horizon)
      and lasts_for(product.recommended_months, today, horizon))

  // She's told the longest holding period that would pass.
  claim every mismatch in result {
    if mismatch is :horizon_too_short(_, months) and today <= horizon {
      lasts_for(months, today, horizon) and not lasts_for(months + 1, today, horizon)
    }
  }

  var mismatches = List<Mismatch>()
  if not has_ended(lock, horizon) and lock is some(free_on) {
    mismatches.push(:locked_past_horizon(free_on, horizon))
  }

  months = months_between(today, horizon)
  if months < product.recommended_months {
    mismatches.push(:horizon_too_short(product.recommended_months, months))
  }

  mismatches
}

// Three years from February 29 end on February 28, which `months_until` would count as 35 months.
fn months_between(from: Date, to: Date) -> Int {
  claim every months: Int {
    if months >= 0 { lasts_for(months, from, to) == (months <= result) }
  }

  months = (to.year - from.year) * 12 + to.month - from.month
  end = from.plus_months(months) else panic("it's in the same month as `to`")
  if end <= to { months } else { months - 1 }
}

// After each scenario, each goal before her horizon can be paid without the purchase's money, or
// any that's locked.
pub spec fn can_wait_until(
  horizon: Date,
  portfolio: Portfolio,
  needs: Needs,
  scenarios: [Scenario],
  amount: Amount,
) -> Bool {
  every goal in needs.goals {
    if needs.today <= goal.date and goal.date < horizon {
      every scenario in scenarios {
        cents_to_find(needs, scenario, goal.date) * grains_per_cent
          <= (portfolio.cash.units - amount.units) * grains_per_cent
            + free_and_kept(portfolio.held, scenario, goal.date)
      }
    }
  }
}

// She says that she won't need the purchase's money before her horizon. An amount that breaks one
// of these limits contradicts that, since an earlier goal might not be payable without it.
pub fn horizon_limits(
  portfolio: Portfolio,
  needs: Needs,
  scenarios: [Scenario],
  horizon: Date,
) -> List<Limit> {
  proved require scenarios.size > 0
  proved require every scenario in scenarios { applies_to(scenario, portfolio) }
  claim every amount: Amount {
    are_met(result, amount) == can_wait_until(horizon, portfolio, needs, scenarios, amount)
  }

  claim every limit in result { is_about_a_goal(limit.check) }

  // A scenario never leaves her more than today's outlook does, so including that changes no limit.
  prove every day: Date {
    free_and_kept(portfolio.held, scenarios[0], day) <= exposed_free_by(portfolio.held, day)
      and stopped_saving.cents_saved(needs.saving_plans, needs.today, scenarios[0], day)
        <= saving.cents_paid(needs.saving_plans, needs.today, day)
  } by {
    stress.no_gain(portfolio.held, scenarios[0], day)
    stopped_saving.no_more_saved(needs.saving_plans, needs.today, scenarios[0], day)
  }

  goals = needs.goals.filter(goal => not goal.is_past(needs.today) and goal.date < horizon)
  if goals.is_empty() { return [] }

  outlooks = stress.outlooks(portfolio, needs.saving_plans, needs.today, scenarios)
  needed = Needed.new(needs)
  goals.map(goal => {
    // The first of a tie is chosen, so no scenario is named unless it takes some of this money.
    worst = outlooks.min_by(outlook => outlook.by(goal.date)) else panic("there's always today's")
    Limit {
      check: :goal_before_horizon(goal.name, worst.scenario),
      figure: Line.constant(needed.by(goal.date)),
      bound: portfolio.cash_left().plus(Line { fixed: worst.by(goal.date) }),
      saved: worst.saved.by(goal.date),
    }
  })
}

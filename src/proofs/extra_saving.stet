// The lemmas that tie extra_saving.stet to the tests of her goals, and to a real plan.
part of extra_saving

// She needs no extra saving just when she passes both tests, and then more does no harm.
pub proof fn none_is_needed(
  portfolio: Portfolio,
  needs: Needs,
  horizon: Date?,
  scenarios: [Scenario],
  amount: Amount,
) {
  claim would_cover(0, portfolio, needs, horizon, scenarios, amount)
    == ((every scenario in scenarios {
      ability.covers_every_goal(portfolio, needs, scenario, amount)
    }) and if horizon is some(end) { can_wait_until(end, portfolio, needs, scenarios, amount) })

  claim every monthly: Int {
    if monthly >= 0 and would_cover(0, portfolio, needs, horizon, scenarios, amount) {
      would_cover(monthly, portfolio, needs, horizon, scenarios, amount)
    }
  }
}

pub proof fn payments_are_the_plans(
  plans: [SavingPlan],
  plan: SavingPlan,
  today: Date,
  scenario: Scenario,
  day: Date,
) {
  require today.plus_months(1) == plan.from, day <= plan.until
  claim stopped_saving.cents_saved(plans + [plan], today, scenario, day)
    == stopped_saving.cents_saved(plans, today, scenario, day)
      + plan.monthly.units * extra_payments(today, scenario, day)

  if today.plus_months(scenario.months_without_saving) is some(last_missed) {
    shorter = SavingPlan { monthly: 0, from: plan.from, until: max(plan.from, day) }
    saving.the_end_is_not_reached(plan, shorter, last_missed, day)
  }
}

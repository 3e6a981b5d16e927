// The lemmas for the proofs in proved.stet.
part of proved

// Extending her locks changes nothing that's measured on a goal's date.
proof fn extending_changes_nothing(
  bank: Bank,
  goals: [Goal],
  given: [Holding],
  extended: [Holding],
) {
  require are_alike_for(bank.catalog, goals, given, extended)
  claim every measure: Measure {
    if measure.is_for(goals) {
      extended.sum(holding => holding_share(bank.catalog, measure, holding))
        == given.sum(holding => holding_share(bank.catalog, measure, holding))
    }
  }

  claim every goal in goals {
    extended.sum(holding => unlocked_cents(bank.catalog, holding, goal.date))
      == given.sum(holding => unlocked_cents(bank.catalog, holding, goal.date))
  }

  last = given.size - 1
  if last >= 0 {
    extending_changes_nothing(bank, goals, given[..last], extended[..last])
  }
}

// What leaves her holdings is just some free money in the sale's product.
proof fn selling_takes_its_share(
  bank: Bank,
  today: Date,
  sale: Sale,
  before: [Holding],
  after: [Holding],
) {
  require sale.only_takes_its_own(before, after, bank.catalog, today)

  spec sold = before.sum(each => each.amount.units) - after.sum(each => each.amount.units)

  claim every measure: Measure {
    measure.is_held_back_by(today)
      or after.sum(holding => holding_share(bank.catalog, measure, holding))
        == before.sum(holding => holding_share(bank.catalog, measure, holding))
          - sold * grains_per_cent * shares.share_of(bank.catalog, measure.selection, sale.product)
  }

  claim every day: Date {
    day < today
      or after.sum(holding => unlocked_cents(bank.catalog, holding, day))
        == before.sum(holding => unlocked_cents(bank.catalog, holding, day)) - sold
  }

  prove every day: Date {
    day < today
      or is_product_locked(bank.catalog, sale.product, today)
      or not is_product_locked(bank.catalog, sale.product, day)
  } by {
    locks.stays_free(bank.catalog, sale.product, today, day)
  }

  last = before.size - 1
  if last >= 0 {
    selling_takes_its_share(bank, today, sale, before[..last], after[..last])
  }
}

// Some holdings are hers less the sale, as far as her goals' dates can tell.
spec fn stand_for_hers(holdings: [Holding], bank: Bank, application: Application) -> Bool {
  customer = application.customer
  holdings.size == customer.holdings.size
    and (every measure: Measure {
      if measure.is_for(customer.goals) and not measure.is_held_back_by(application.date) {
        holdings.sum(holding => holding_share(bank.catalog, measure, holding))
          == in_holdings(bank, application, measure)
      }
    })
    and every goal in customer.goals {
      goal.date < application.date
        or holdings.sum(holding => unlocked_cents(bank.catalog, holding, goal.date))
          == customer.holdings.sum(holding => unlocked_cents(bank.catalog, holding, goal.date))
            - cents_sold(application)
    }
}

proof fn what_is_traced(bank: Bank, application: Application) {
  spec customer = application.customer

  claim if after_sale(bank, application) returns left
      and with_locks_at_goals(bank.catalog, left.1, customer.goals) returns extended {
    stand_for_hers(extended, bank, application)
  }

  if after_sale(bank, application) returns left
      and with_locks_at_goals(bank.catalog, left.1, customer.goals) returns extended {
    extending_changes_nothing(bank, customer.goals, left.1, extended)
    if application.sale is some(sale) {
      selling_takes_its_share(bank, application.date, sale, customer.holdings, left.1)
    }
  }
}

proof fn tracing_gives_her_money(
  portfolio: Portfolio,
  bank: Bank,
  application: Application,
  holdings: [Holding],
) {
  require stand_for_hers(holdings, bank, application)
  require portfolio.cash.units == cents_in_cash(application)
  require portfolio.wealth.units == cents_in_cash(application) + cents_held(application)
  require are_traced_from(portfolio.held, bank.catalog, application.date, holdings)
  require are_traced_from(portfolio.bought, bank.catalog, application.date, [
    Holding { ..application.purchase, amount: 0.01 },
  ])

  claim is_her_money(portfolio, bank, application)
}

proof fn what_is_sold_is_free(bank: Bank, today: Date, sale: Sale, holdings: [Holding], day: Date) {
  require sale.is_possible(holdings, bank.catalog, today), today <= day
  claim sale.amount == 0 or not is_product_locked(bank.catalog, sale.product, day)

  locks.stays_free(bank.catalog, sale.product, today, day)
}

proof fn she_could_sell_what_is_unlocked(bank: Bank, holdings: [Holding], day: Date) {
  require are_known(holdings, bank.catalog)
  claim holdings.sum(holding => cents_she_could_sell(bank, holding, day))
    == holdings.sum(holding => unlocked_cents(bank.catalog, holding, day))

  if holdings.size > 0 {
    she_could_sell_what_is_unlocked(bank, holdings[..holdings.size - 1], day)
  }
}

proof fn rounded_rows_are_right(
  portfolio: Portfolio,
  grouping: Grouping,
  bank: Bank,
  application: Application,
) {
  require is_her_money(portfolio, bank, application)
  claim every row: Row {
    if rounds_to(portfolio, row, grouping, application.purchase.amount) {
      is_right(row, grouping, bank, application)
    }
  } by {
    group_is_traced(portfolio.held, grouping, row.name)
    group_is_traced(portfolio.bought, grouping, row.name)  // The purchase's column is the same.
  }
}

proof fn group_is_traced(exposures: [Exposure], grouping: Grouping, name: Text) {
  claim traced(exposures, Measure { selection: :group(grouping, name) })
    == grains_in_group(exposures, grouping, name) * full_share()
}

proof fn what_is_left(
  portfolio: Portfolio,
  bank: Bank,
  application: Application,
  scenario: Scenario,
  day: Date?,
) {
  require is_her_money(portfolio, bank, application),
    (day else application.date) >= application.date
  require if day is some(date) { application.customer.goals.any(goal => goal.date == date) }

  spec amount = application.purchase.amount.units
  spec left = if day is some(date) {
    stress.free_and_kept(portfolio.held, scenario, date)
      + stress.free_and_kept(portfolio.bought, scenario, date) * amount
  } else {
    stress.all_kept(portfolio.held, scenario) + stress.all_kept(portfolio.bought, scenario) * amount
  }

  claim left * full_share()
    <= at_most(bank, application, Measure { selection: :left_after(scenario), free_by: day })

  stress.kept_is_rounded_down(portfolio.held, scenario, day)

  // The same holds for each cent of the purchase, and so for the whole amount.
  stress.kept_is_rounded_down(portfolio.bought, scenario, day)
  measure = Measure { selection: :left_after(scenario), free_by: day }
  bought = if day is some(date) {
    stress.free_and_kept(portfolio.bought, scenario, date)
  } else {
    stress.all_kept(portfolio.bought, scenario)
  }

  prove bought * full_share() * amount <= traced(portfolio.bought, measure) * amount
}

proof fn her_other_money_pays(
  portfolio: Portfolio,
  bank: Bank,
  application: Application,
  scenario: Scenario,
  goal: Goal,
) {
  require is_her_money(portfolio, bank, application),
    has_clear_answers(bank, application, portfolio)
  require bank.scenarios.any(each => identical(each, scenario))
  require application.customer.goals.has(goal)
  require application.customer.questionnaire.invest_until is some(horizon) and goal.date < horizon

  spec cash_left = cents_in_cash(application) - application.purchase.amount.units
  spec measure = Measure { selection: :left_after(scenario), free_by: goal.date }
  spec free = in_holdings(bank, application, measure) + holdings_allowance(bank, application)

  claim cents_from_her_money(bank, application, scenario, goal.date) * one_cent()
    <= cash_left * one_cent() + free

  // Without these steps, the search is long, and doesn't always succeed.
  needed = cents_from_her_money(bank, application, scenario, goal.date)
  kept = free_and_kept(portfolio.held, scenario, goal.date)
  stress.kept_is_rounded_down(portfolio.held, scenario, goal.date)
  in_finer_units(needed, cash_left, kept, free)
}

proof fn in_finer_units(needed: Int, cash: Int, kept: Int, free: Int) {
  require needed * grains_per_cent <= cash * grains_per_cent + kept, kept * full_share() <= free
  claim needed * one_cent() <= cash * one_cent() + free
}

proof fn unknown_is_short_or_unanswered(
  bought: [Exposure],
  bank: Bank,
  application: Application,
  classes: List<Text>,
) {
  spec answers = application.customer.questionnaire

  require every class in classes { not has_said_she_knows(bank, application, class) }

  claim traced(bought, Measure { selection: :in_classes(classes) })
    <= (
      knowledge.grains_short(bought, bank.criteria, answers)
        + knowledge.grains_unanswered(bought, bank.criteria, answers)
    ) * full_share()

  if bought.size > 0 {
    unknown_is_short_or_unanswered(bought[..bought.size - 1], bank, application, classes)
  }
}

proof fn unknown_classes_are_negligible(
  portfolio: Portfolio,
  bank: Bank,
  application: Application,
  classes: List<Text>,
) {
  spec answers = application.customer.questionnaire
  spec measure = Measure { selection: :in_classes(classes) }
  spec amount = application.purchase.amount.units
  spec share = bank.criteria.negligible_share.units

  require is_her_money(portfolio, bank, application)
  require every class in classes { not has_said_she_knows(bank, application, class) }
  require knowledge.knows_enough(portfolio, bank.criteria, answers)
  require knowledge.has_stated_knowledge(portfolio, bank.criteria, answers)

  claim (in_purchase(bank, application, measure) - purchase_allowance(bank, application)) * whole
    <= amount * one_cent() * share

  unknown_is_short_or_unanswered(portfolio.bought, bank, application, classes)
  prove traced(portfolio.bought, measure) * whole <= one_cent() * share
}

proof fn review_decides(bank: Bank, application: Application, portfolio: Portfolio) {
  spec customer = application.customer
  spec amount = application.purchase.amount

  require portfolio.cash.units == cents_in_cash(application)
  require every scenario in bank.scenarios { stress.applies_to(scenario, portfolio) }

  claim if Forecast.new(
    portfolio,
    customer.needs(bank, application.date),
    bank.scenarios,
  ) returns forecast
      and Review.new(bank, customer.questionnaire, forecast, application.one_cent()) returns review
      and review.verdict(amount) returns verdict {
    verdict == verdict_due(bank, application, portfolio)
  }

  needs = customer.needs(bank, application.date)
  prove every day: Date {
    cents_needed(needs, day) == cents_spoken_for(bank, application, day)
  }

  prove ability.can_bear(portfolio, needs, bank.scenarios, amount)
    == is_affordable(bank, application, portfolio)

  // Without this step, the search is long.
  answers = customer.questionnaire
  if Forecast.new(portfolio, needs, bank.scenarios) returns forecast
      and Review.new(bank, answers, forecast, application.one_cent()) returns review {
    prove (review.questions.is_empty() and limits.are_met(review.doubts, amount))
      == has_clear_answers(bank, application, portfolio)
  }
}

spec fn would_do(monthly: Int, bank: Bank, application: Application, portfolio: Portfolio) -> Bool {
  Application { date, customer, purchase, .. } = application
  extra_saving.would_cover(
    monthly,
    portfolio,
    customer.needs(bank, date),
    customer.questionnaire.invest_until,
    bank.scenarios,
    purchase.amount,
  )
}

proof fn what_is_enough(bank: Bank, application: Application) {
  claim if assess(bank, application) returns assessment {
    portfolio = portfolio_for(bank, application)
    has_goal_reason(assessment) == not would_do(0, bank, application, portfolio)
      and every monthly: Int {
        extra_saving.is_enough(monthly, assessment.extra_saving)
          == (monthly >= 0 and would_do(monthly, bank, application, portfolio))
      }
  }

  if assess(bank, application) returns assessment {
    Application { date, customer, purchase, .. } = application
    portfolio = portfolio_for(bank, application)
    forecast = Forecast.new(portfolio, customer.needs(bank, date), bank.scenarios)
    review = Review.new(bank, customer.questionnaire, forecast, application.one_cent())
    prove has_goal_reason(assessment)
      == not (limits.are_met_for_goals(review.limits, purchase.amount)
        and limits.are_met(review.doubts, purchase.amount))
    extra_saving.none_is_needed(
      portfolio,
      customer.needs(bank, date),
      customer.questionnaire.invest_until,
      bank.scenarios,
      purchase.amount,
    )
  }
}

proof fn adding_the_plan(
  bank: Bank,
  application: Application,
  changed: Application,
  portfolio: Portfolio,
  plan: SavingPlan,
) {
  spec plans = application.customer.saving_plans

  require application.date.plus_months(1) == plan.from
  require every goal in application.customer.goals { goal.date <= plan.until }
  require changed.customer.saving_plans == plans + [plan]
  require identical(changed, Application {
    ..application,
    customer: Customer { ..application.customer, saving_plans: changed.customer.saving_plans },
  })

  claim would_do(0, bank, changed, portfolio)
    == would_do(plan.monthly.units, bank, application, portfolio)

  prove every scenario in bank.scenarios {
    every goal in application.customer.goals {
      cents_saved(changed, scenario, goal.date)
        == cents_saved(application, scenario, goal.date)
          + plan.monthly.units * extra_saving.extra_payments(application.date, scenario, goal.date)
    }
  } by {
    extra_saving.payments_are_the_plans(plans, plan, application.date, scenario, goal.date)
  }
}

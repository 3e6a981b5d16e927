// The claims for the rules in NOTES.md, stated about what `assess` returns. Each rule has a section
// under its name, in the same order. The terms that the claims use are in proved_terms.stet, and
// their lemmas are in proofs/proved.stet.
part proved_terms, proofs/proved

import time { Date, YearMonth }
import ./ability
import ./bank { Bank, Scenario }
import ./extra_saving
import ./forecast { Forecast }
import ./goals { Goal }
import ./groups { Grouping, grains_in_group }
import ./holdings { Holding, are_known }
import ./knowledge
import ./limits { includes }
import ./locks { are_alike_for, is_product_locked, unlocked_cents, with_locks_at_goals }
import ./look_through { Exposure }
import ./money { Amount, grains_per_cent, whole }
import ./needs { cents_needed }
import ./portfolio { Portfolio, are_traced_from, holding_share }
import ./questionnaire { can_save, is_clear }
import ./review { Customer, Review, Verdict, fits }
import ./rows { Row, rounds_to }
import ./sale { Sale }
import ./saving { SavingPlan }
import ./shares { Measure, full_share, is_within, rounding_allowance, traced }
import ./stopped_saving
import ./stress { free_after, free_and_kept, lost_in }
import ./suitability { Application, Assessment, after_sale, assess, portfolio_for }

// ---- Ability ----
// Being willing to take risks never gets her an investment whose loss she can't bear.

// Unless she's refused, she passes the tests of her reserve, her goals and her ability, none of
// which reads her willingness.
pub proof fn willingness_never_makes_up_for_inability(bank: Bank, application: Application) {
  claim if assess(bank, application) returns assessment and assessment.verdict is not :unsuitable {
    is_affordable(bank, application, portfolio_for(bank, application))
  }

  the_tests_decide_the_verdict(bank, application)
}

// The harm that this rule is about, from the funds' own weights and with no word of the traced
// money.
pub proof fn no_scenario_takes_more_than_she_can_bear(
  bank: Bank,
  application: Application,
  scenario: Scenario,
) {
  require bank.scenarios.any(each => identical(each, scenario))

  spec invested = cents_held(application) + application.purchase.amount.units
  spec left = at_most(bank, application, Measure { selection: :left_after(scenario) })

  claim if assess(bank, application) returns assessment
      and assessment.verdict is not :unsuitable
      and application.customer.questionnaire.bearable_loss is some(bearable) {
    invested * one_cent() - left <= bearable.units * one_cent()
  }

  if assess(bank, application) returns assessment and assessment.verdict is not :unsuitable {
    portfolio = portfolio_for(bank, application)
    willingness_never_makes_up_for_inability(bank, application)
    the_traced_money_is_hers(bank, application)
    what_is_left(portfolio, bank, application, scenario, none)
    prove look_through.sum_exposed(portfolio.bought) == grains_per_cent
  }
}

// ---- Exposures ----
// Her exposures, traced through any nesting of funds, add up exactly to the money invested.

pub proof fn exposures_add_up_to_the_money_invested(bank: Bank, application: Application) {
  claim if assess(bank, application) returns assessment {
    adds_up(assessment.exposures.assets, application)
      and adds_up(assessment.exposures.classes, application)
      and adds_up(assessment.exposures.issuers, application)
  }
}

pub proof fn each_exposure_is_what_the_funds_hold(bank: Bank, application: Application) {
  claim if assess(bank, application) returns assessment {
    are_right(assessment.exposures.assets, :asset, bank, application)
      and are_right(assessment.exposures.classes, :class, bank, application)
      and are_right(assessment.exposures.issuers, :issuer, bank, application)
  }

  if portfolio_for(bank, application) returns portfolio {
    the_traced_money_is_hers(bank, application)
    prove every grouping: Grouping {
      every row: Row {
        if rounds_to(portfolio, row, grouping, application.purchase.amount) {
          is_right(row, grouping, bank, application)
        }
      }
    } by {
      rounded_rows_are_right(portfolio, grouping, bank, application)
    }
  }
}

// The other rules speak of this portfolio as "the traced money".
pub proof fn the_traced_money_is_hers(bank: Bank, application: Application) {
  claim if portfolio_for(bank, application) returns portfolio {
    is_her_money(portfolio, bank, application)
  }

  what_is_traced(bank, application)
  if portfolio_for(bank, application) returns portfolio {
    extended =
      with_locks_at_goals(bank.catalog, after_sale(bank, application).1, application.customer.goals)
    tracing_gives_her_money(portfolio, bank, application, extended)
  }
}

// ---- Locks ----
// Locked money is never relied on, for a goal or on the day that she can wait for.

// Unless she's refused, her cash, what she could sell on a goal's date and what she has saved by
// then are enough for that goal, every earlier one and her reserve.
pub proof fn locked_money_never_covers_a_goal(
  bank: Bank,
  application: Application,
  scenario: Scenario,
  goal: Goal,
) {
  require bank.scenarios.any(each => identical(each, scenario))
  require application.customer.goals.has(goal), goal.date >= application.date

  claim if assess(bank, application) returns assessment and assessment.verdict is not :unsuitable {
    cents_from_her_money(bank, application, scenario, goal.date)
      <= cents_she_could_raise(bank, application, goal.date)
  }

  // The goal is covered in the scenario, which only ever takes money away.
  if assess(bank, application) returns assessment and assessment.verdict is not :unsuitable {
    portfolio = portfolio_for(bank, application)
    needs = application.customer.needs(bank, application.date)
    purchase = application.purchase
    what_is_traced(bank, application)
    she_could_sell_what_is_unlocked(bank, application.customer.holdings, goal.date)
    she_could_sell_what_is_unlocked(bank, [purchase], goal.date)

    // Without this, finding that the goal is covered takes a long search.
    willingness_never_makes_up_for_inability(bank, application)
    prove ability.is_covered(portfolio, needs, scenario, purchase.amount, goal.date)
    stress.no_gain(portfolio.held, scenario, goal.date)
    prove stress.free_and_kept(portfolio.bought, scenario, goal.date) * purchase.amount.units
      <= unlocked_cents(bank.catalog, purchase, goal.date) * grains_per_cent
  }
}

// If it's suitable, she could sell all of the purchase on the day that she said she could wait for.
pub proof fn she_could_sell_the_purchase_at_her_horizon(bank: Bank, application: Application) {
  claim if assess(bank, application) returns assessment and assessment.verdict is :suitable {
    application.customer.questionnaire.invest_until is some(horizon)
      and could_sell(bank, application.purchase, horizon)
  }

  the_tests_decide_the_verdict(bank, application)
}

// A sale is no way around a lock. On any day from today on, her cash and what's free of her
// holdings come to just what they would without the sale, however small or deep a lock is.
pub proof fn a_sale_frees_no_locked_money(bank: Bank, application: Application, day: Date) {
  require day >= application.date

  spec customer = application.customer
  spec free = Measure { selection: :everything, free_by: day }

  claim if assess(bank, application) returns _ {
    cents_in_cash(application) * one_cent() + in_holdings(bank, application, free)
      == customer.cash.units * one_cent()
        + customer.holdings.sum(holding => holding_share(bank.catalog, free, holding))
  }

  if assess(bank, application) returns _ and application.sale is some(sale) {
    what_is_sold_is_free(bank, application.date, sale, customer.holdings, day)
    look_through.shares_make_a_whole(bank.catalog, sale.product)
  }
}

// ---- Goals ----
// No money or payment is counted twice, and no payment counts too early or once it's stopped.

// Unless she's refused, a goal, every earlier one and her reserve are covered together, so nothing
// is counted twice. They're covered after each scenario, by just the payments that are made by the
// goal's date, and without any money that's locked beyond it.
pub proof fn no_lock_or_loss_leaves_a_goal_short(
  bank: Bank,
  application: Application,
  scenario: Scenario,
  goal: Goal,
) {
  require bank.scenarios.any(each => identical(each, scenario))
  require application.customer.goals.has(goal), goal.date >= application.date

  spec cash_left = cents_in_cash(application) - application.purchase.amount.units
  spec free =
    at_most(bank, application, Measure { selection: :left_after(scenario), free_by: goal.date })

  claim if assess(bank, application) returns assessment and assessment.verdict is not :unsuitable {
    cents_from_her_money(bank, application, scenario, goal.date) * one_cent()
      <= cash_left * one_cent() + free
  }

  if assess(bank, application) returns assessment and assessment.verdict is not :unsuitable {
    portfolio = portfolio_for(bank, application)
    willingness_never_makes_up_for_inability(bank, application)
    the_traced_money_is_hers(bank, application)
    what_is_left(portfolio, bank, application, scenario, goal.date)
    prove cents_from_her_money(bank, application, scenario, goal.date) * grains_per_cent
      <= free_after(portfolio, scenario, application.purchase.amount, goal.date)
  }
}

// ---- Ranges ----
// Every amount in her range would pass, and no amount outside it would.

pub proof fn the_ranges_are_exact(bank: Bank, application: Application, amount: Amount) {
  claim if assess(bank, application) returns first
      and assess(bank, with_amount(application, amount)) returns second {
    includes(first.passing, amount) == (second.verdict is :suitable)
      and includes(first.not_ruled_out, amount) == (second.verdict is not :unsuitable)
  }

  // Both assessments come from the same Review, since that doesn't depend on the amount.
  if assess(bank, application) returns first
      and assess(bank, with_amount(application, amount)) returns second {
    Application { date, customer, .. } = application
    portfolio = portfolio_for(bank, application)
    forecast = Forecast.new(portfolio, customer.needs(bank, date), bank.scenarios)
    review = Review.new(bank, customer.questionnaire, forecast, application.one_cent())
    prove first.passing == review.passing() and first.not_ruled_out == review.not_ruled_out()
    prove second.verdict == review.verdict(amount)
  }
}

// ---- Verdict ----
// It's never suitable while her answers are unclear, and she's never refused without a reason.

// She's refused just when the purchase fails a test. If it meets them all and her answers are
// clear, it's suitable.
pub proof fn the_tests_decide_the_verdict(bank: Bank, application: Application) {
  claim if assess(bank, application) returns assessment {
    assessment.verdict == verdict_due(bank, application, portfolio_for(bank, application))
  }

  if assess(bank, application) returns _ {
    review_decides(bank, application, portfolio_for(bank, application))
  }
}

pub proof fn suitable_takes_clear_answers(bank: Bank, application: Application) {
  claim if assess(bank, application) returns assessment and assessment.verdict is :suitable {
    has_clear_answers(bank, application, portfolio_for(bank, application))
  }

  the_tests_decide_the_verdict(bank, application)
}

pub proof fn the_reasons_explain_the_verdict(bank: Bank, application: Application) {
  claim if assess(bank, application) returns assessment {
    if assessment.mismatches.size + assessment.broken.size > 0 {
      assessment.verdict is :unsuitable
    } else if assessment.questions.size + assessment.doubts.size > 0 {
      assessment.verdict is :needs_clarification
    } else {
      assessment.verdict is :suitable
    }
  }
}

// A limit that's given as a reason shows a figure above its bound, even by a fraction of a cent.
pub proof fn a_broken_limit_looks_broken(bank: Bank, application: Application) {
  claim if assess(bank, application) returns assessment {
    every reason in assessment.broken + assessment.doubts { reason.figure > reason.bound }
  }
}

// ---- Knowledge ----
// At most a negligible share of a suitable purchase is in classes that she doesn't know.

// Whichever classes she hasn't said she knows well enough, the funds' weights put no more than the
// negligible share of a suitable purchase in all of them together.
pub proof fn little_is_in_classes_that_she_does_not_know(
  bank: Bank,
  application: Application,
  classes: List<Text>,
) {
  require every class in classes { not has_said_she_knows(bank, application, class) }

  spec unknown = in_purchase(bank, application, Measure { selection: :in_classes(classes) })

  claim if assess(bank, application) returns assessment and assessment.verdict is :suitable {
    (unknown - purchase_allowance(bank, application)) * whole
      <= application.purchase.amount.units * one_cent() * bank.criteria.negligible_share.units
  }

  if assess(bank, application) returns assessment and assessment.verdict is :suitable {
    portfolio = portfolio_for(bank, application)
    the_tests_decide_the_verdict(bank, application)
    the_traced_money_is_hers(bank, application)
    unknown_classes_are_negligible(portfolio, bank, application, classes)
  }
}

// ---- Staying invested ----
// No scenario would make her sell a suitable purchase early, to pay for a goal.

// If it's suitable, no scenario leaves her needing any of the purchase for a goal before the day
// that she can wait for.
pub proof fn no_scenario_forces_an_early_sale(
  bank: Bank,
  application: Application,
  scenario: Scenario,
  goal: Goal,
) {
  require bank.scenarios.any(each => identical(each, scenario))
  require application.customer.goals.has(goal)
  require application.customer.questionnaire.invest_until is some(horizon) and goal.date < horizon

  spec cash_left = cents_in_cash(application) - application.purchase.amount.units
  spec measure = Measure { selection: :left_after(scenario), free_by: goal.date }
  spec free = in_holdings(bank, application, measure) + holdings_allowance(bank, application)

  claim if assess(bank, application) returns assessment and assessment.verdict is :suitable {
    cents_from_her_money(bank, application, scenario, goal.date) * one_cent()
      <= cash_left * one_cent() + free
  }

  if assess(bank, application) returns assessment and assessment.verdict is :suitable {
    portfolio = portfolio_for(bank, application)
    suitable_takes_clear_answers(bank, application)
    the_traced_money_is_hers(bank, application)
    her_other_money_pays(portfolio, bank, application, scenario, goal)
  }
}

// ---- Income ----
// It's never suitable while she spends, or spends and saves, more than she earns.

// This holds with or without a plan.
pub proof fn she_never_spends_more_than_she_earns(bank: Bank, application: Application) {
  spec answers = application.customer.questionnaire

  claim if assess(bank, application) returns assessment
      and assessment.verdict is :suitable
      and answers.monthly_income is some(income) {
    answers.monthly_spending is some(spending) and spending <= income
  }

  suitable_takes_clear_answers(bank, application)
}

// If it's suitable, she could pay for each month's saving out of that month's income, and still
// spend as much as she does.
pub proof fn she_never_saves_more_than_her_income_leaves(
  bank: Bank,
  application: Application,
  month: YearMonth,
) {
  spec answers = application.customer.questionnaire
  spec planned = saving.cents_in_month(application.customer.saving_plans, application.date, month)

  claim if assess(bank, application) returns assessment
      and assessment.verdict is :suitable
      and planned > 0 {
    answers.monthly_income is some(income)
      and answers.monthly_spending is some(spending)
      and planned + spending.units <= income.units
  }

  suitable_takes_clear_answers(bank, application)
  saving.a_month_is_part_of_all(application.customer.saving_plans, application.date, month)
}

// ---- Extra saving ----
// The extra saving that she's told would cover her goals, and a cent less wouldn't.

// If she comes back with one more plan, from next month through her last goal, no reason about a
// goal is left just when it pays at least what she was told.
pub proof fn the_extra_saving_is_the_least_that_does(
  bank: Bank,
  application: Application,
  plan: SavingPlan,
) {
  require application.date.plus_months(1) == plan.from
  require every goal in application.customer.goals { goal.date <= plan.until }

  claim if assess(bank, application) returns first
      and with_plan(application, plan) returns changed
      and assess(bank, changed) returns second {
    has_goal_reason(second) == not (first.extra_saving is some(least) and least <= plan.monthly)
  }

  if assess(bank, application) returns _
      and with_plan(application, plan) returns changed
      and assess(bank, changed) returns _ {
    // Both assessments judge the same money, and differ only by the plan's payments.
    what_is_enough(bank, application)
    what_is_enough(bank, changed)
    portfolio = portfolio_for(bank, application)
    adding_the_plan(bank, application, changed, portfolio, plan)
  }
}

pub proof fn no_extra_saving_without_a_reason(bank: Bank, application: Application) {
  claim if assess(bank, application) returns assessment {
    (assessment.extra_saving == 0) == not has_goal_reason(assessment)
  }

  what_is_enough(bank, application)
}

// ---- Sales ----
// She sells no more than she holds, and her cash gains what her holdings lose. That she sells no
// locked money is `a_sale_frees_no_locked_money`, under Locks.

// All her money is the same with a sale as without.
pub proof fn her_cash_gains_what_her_holdings_lose(bank: Bank, application: Application) {
  spec customer = application.customer
  spec held_before = customer.holdings.sum(holding => holding.amount.units)

  claim if portfolio_for(bank, application) returns portfolio {
    gain = portfolio.cash.units - customer.cash.units
    gain == cents_sold(application)
      and gain * grains_per_cent
        == held_before * grains_per_cent - look_through.sum_exposed(portfolio.held)
      and portfolio.wealth.units == customer.cash.units + held_before
  }
}

// What she has only inside a fund isn't a holding of that product.
pub proof fn she_never_sells_more_than_she_holds(bank: Bank, application: Application) {
  claim if assess(bank, application) returns _ and application.sale is some(sale) {
    sale.amount.units
      <= application.customer.holdings.sum(holding => if holding.product == sale.product {
        holding.amount.units
      } else {
        0
      })
  }
}

// ---- Issuers ----
// This rule has no claim. It's only tested, in bank.tests.

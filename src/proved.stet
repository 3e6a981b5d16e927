// The rules in NOTES.md, stated about what `assess` returns.
part proofs/proved

import time { Date, YearMonth }
import ./ability
import ./bank { Bank, Scenario }
import ./extra_saving
import ./fit
import ./goals { Goal }
import ./limits { includes }
import ./look_through { Exposure }
import ./money { Amount, grains_per_cent, whole }
import ./parcels { is_locked_beyond }
import ./portfolio {
  Grouping, Holding, Portfolio, Row, are_alike_for, are_traced_from, grains_in_group, holding_share,
  unlocked_cents, with_locks_at_goals,
}
import ./questionnaire { can_save, is_clear }
import ./review { Customer, Review, Verdict, fits }
import ./sale { Sale }
import ./saving { SavingPlan }
import ./shares { Measure, full_share, is_within, rounding_allowance, traced }
import ./stress { free_after, free_and_kept, lost_in }
import ./suitability { Application, Assessment, after_sale, assess, portfolio_for }

spec fn cents_sold(application: Application) -> Int { (application.sale?.amount else 0).units }

// Her cash and her holdings, after any sale and before the purchase.
spec fn cents_in_cash(application: Application) -> Int {
  application.customer.cash.units + cents_sold(application)
}

spec fn cents_held(application: Application) -> Int {
  application.customer.holdings.sum(holding => holding.amount.units) - cents_sold(application)
}

// The reserve is 0 until she says what she spends.
spec fn cents_in_reserve(bank: Bank, application: Application) -> Int {
  (application.customer.questionnaire.monthly_spending else 0).units * bank.criteria.reserve_months
}

spec fn cents_spoken_for(bank: Bank, application: Application, day: Date) -> Int {
  cents_in_reserve(bank, application)
    + goals.cents_due(application.customer.goals, application.date, day)
}

// Her plans' payments that are to come by a day, and that a scenario doesn't stop.
spec fn cents_saved(application: Application, scenario: Scenario, day: Date) -> Int {
  stress.cents_saved(application.customer.saving_plans, application.date, scenario, day)
}

// What her reserve and her goals up to a day need from the money that she has today. A payment is
// taken off just once, from all of those goals together.
spec fn cents_from_her_money(
  bank: Bank,
  application: Application,
  scenario: Scenario,
  day: Date,
) -> Int {
  cents_spoken_for(bank, application, day) - cents_saved(application, scenario, day)
}

// The tests of her reserve, her goals and her ability. They read her own answers, and not the
// code's `Needs`, and they don't read her willingness.
spec fn is_affordable(bank: Bank, application: Application, portfolio: Portfolio) -> Bool {
  customer = application.customer
  amount = application.purchase.amount
  amount.units + cents_in_reserve(bank, application) <= cents_in_cash(application)
    and every scenario in bank.scenarios {
      (if customer.questionnaire.bearable_loss is some(bearable) {
        lost_in(portfolio, scenario, amount) <= bearable.units * grains_per_cent
      })
        and every goal in customer.goals {
          goal.date < application.date
            or cents_from_her_money(bank, application, scenario, goal.date) * grains_per_cent
              <= free_after(portfolio, scenario, amount, goal.date)
        }
    }
}

pub proof fn willingness_never_makes_up_for_inability(bank: Bank, application: Application) {
  claim if assess(bank, application) returns assessment and assessment.verdict is not :unsuitable {
    is_affordable(bank, application, portfolio_for(bank, application))
  }

  the_tests_decide_the_verdict(bank, application)
}

spec fn adds_up(rows: [Row], application: Application) -> Bool {
  rows.sum(row => row.held.units) == cents_held(application)
    and rows.sum(row => row.added.units) == application.purchase.amount.units
}

pub proof fn exposures_add_up_to_the_money_invested(bank: Bank, application: Application) {
  claim if assess(bank, application) returns assessment {
    adds_up(assessment.exposures.assets, application)
      and adds_up(assessment.exposures.classes, application)
      and adds_up(assessment.exposures.issuers, application)
  }
}

// What her holdings contain after any sale, by the weights in the funds. It's in grains, times
// `full_share()`.
spec fn in_holdings(bank: Bank, application: Application, measure: Measure) -> Int {
  application.customer.holdings.sum(holding => holding_share(bank.catalog, measure, holding))
    - in_sale(bank, application, measure)
}

spec fn in_sale(bank: Bank, application: Application, measure: Measure) -> Int {
  sale = application.sale else return 0
  holding_share(bank.catalog, measure, Holding { product: sale.product, amount: sale.amount })
}

spec fn in_purchase(bank: Bank, application: Application, measure: Measure) -> Int {
  holding_share(bank.catalog, measure, application.purchase)
}

// The most that rounding can misplace, in the same unit. The purchase is traced as one cent.
spec fn holdings_allowance(bank: Bank, application: Application) -> Int {
  rounding_allowance(bank.catalog, application.customer.holdings.size) * full_share()
}

spec fn purchase_allowance(bank: Bank, application: Application) -> Int {
  rounding_allowance(bank.catalog, 1) * full_share() * application.purchase.amount.units
}

spec fn one_cent() -> Int { grains_per_cent * full_share() }

// The portfolio has her own cash and wealth, and what her holdings and her purchase contain. The
// tests ask what's free of her holdings only on her goals' dates.
spec fn is_her_money(portfolio: Portfolio, bank: Bank, application: Application) -> Bool {
  customer = application.customer
  portfolio.cash.units == cents_in_cash(application)
    and portfolio.wealth.units
      == customer.cash.units + customer.holdings.sum(holding => holding.amount.units)
    and (every day: Date {
      is_locked_beyond(portfolio.purchase_lock, day)
        == application.purchase.is_locked(bank.catalog, day)
    })
    and every measure: Measure {
      measure.is_held_back_by(application.date)
        or ((if measure.is_for(customer.goals) {
          is_within(
            holdings_allowance(bank, application),
            traced(portfolio.held, measure),
            in_holdings(bank, application, measure),
          )
        })
          and is_within(
            purchase_allowance(bank, application),
            traced(portfolio.bought, measure) * application.purchase.amount.units,
            in_purchase(bank, application, measure),
          ))
    }
}

// The other rules speak of this portfolio as "the traced money".
pub proof fn the_traced_money_is_hers(bank: Bank, application: Application) {
  claim if portfolio_for(bank, application) returns portfolio {
    is_her_money(portfolio, bank, application)
  }

  what_is_traced(bank, application)
  if portfolio_for(bank, application) returns portfolio {
    extended =
      with_locks_at_goals(bank.catalog, after_sale(bank, application).1, application.customer.goals)
    tracing_gives_her_money(portfolio, bank, application, extended)
  }
}

// Rule 12. All her money is the same with a sale as without.
pub proof fn her_cash_gains_what_her_holdings_lose(bank: Bank, application: Application) {
  spec customer = application.customer
  spec held_before = customer.holdings.sum(holding => holding.amount.units)

  claim if portfolio_for(bank, application) returns portfolio {
    gain = portfolio.cash.units - customer.cash.units
    gain == cents_sold(application)
      and gain * grains_per_cent
        == held_before * grains_per_cent - look_through.sum_exposed(portfolio.held)
      and portfolio.wealth.units == customer.cash.units + held_before
  }
}

// Rule 13. What she has only inside a fund isn't a holding of that product.
pub proof fn she_never_sells_more_than_she_holds(bank: Bank, application: Application) {
  claim if assess(bank, application) returns _ and application.sale is some(sale) {
    sale.amount.units
      <= application.customer.holdings.sum(holding => if holding.product == sale.product {
        holding.amount.units
      } else {
        0
      })
  }
}

// The harm that a sale could do to rule 3. On any day from today on, her cash and what's free of
// her holdings come to just what they would without the sale, however small or deep a lock is.
pub proof fn a_sale_frees_no_locked_money(bank: Bank, application: Application, day: Date) {
  require day >= application.date

  spec customer = application.customer
  spec free = Measure { selection: :everything, free_by: day }

  claim if assess(bank, application) returns _ {
    cents_in_cash(application) * one_cent() + in_holdings(bank, application, free)
      == customer.cash.units * one_cent()
        + customer.holdings.sum(holding => holding_share(bank.catalog, free, holding))
  }

  if assess(bank, application) returns _ and application.sale is some(sale) {
    what_is_sold_is_free(bank, application.date, sale, customer.holdings, day)
    look_through.shares_make_a_whole(bank.catalog, sale.product)
  }
}

spec fn is_right(row: Row, grouping: Grouping, bank: Bank, application: Application) -> Bool {
  measure = Measure { selection: :group(grouping, row.name) }
  is_within(
    one_cent() + holdings_allowance(bank, application),
    row.held.units * one_cent(),
    in_holdings(bank, application, measure),
  )
    and is_within(
      one_cent() + purchase_allowance(bank, application),
      row.added.units * one_cent(),
      in_purchase(bank, application, measure),
    )
}

// No name has two rows, and a name without one counts as a row of zeros.
spec fn are_right(rows: [Row], grouping: Grouping, bank: Bank, application: Application) -> Bool {
  rows.all_distinct(row => row.name)
    and (every row in rows { is_right(row, grouping, bank, application) })
    and every name: Text {
      rows.any(row => row.name == name)
        or is_right(Row { name, held: 0, added: 0 }, grouping, bank, application)
    }
}

pub proof fn each_exposure_is_what_the_funds_hold(bank: Bank, application: Application) {
  claim if assess(bank, application) returns assessment {
    are_right(assessment.exposures.assets, :asset, bank, application)
      and are_right(assessment.exposures.classes, :class, bank, application)
      and are_right(assessment.exposures.issuers, :issuer, bank, application)
  }

  if portfolio_for(bank, application) returns portfolio {
    the_traced_money_is_hers(bank, application)
    prove every grouping: Grouping {
      every row: Row {
        if portfolio.rounds_to(row, grouping, application.purchase.amount) {
          is_right(row, grouping, bank, application)
        }
      }
    } by {
      rounded_rows_are_right(portfolio, grouping, bank, application)
    }
  }
}

// What her holdings and her purchase contain, with the whole allowance for rounding.
spec fn at_most(bank: Bank, application: Application, measure: Measure) -> Int {
  in_holdings(bank, application, measure)
    + holdings_allowance(bank, application)
    + in_purchase(bank, application, measure)
    + purchase_allowance(bank, application)
}

// The harm that rule 1 is about, from the funds' own weights and with no word of the traced money.
pub proof fn no_scenario_takes_more_than_she_can_bear(
  bank: Bank,
  application: Application,
  scenario: Scenario,
) {
  require bank.scenarios.any(each => identical(each, scenario))

  spec invested = cents_held(application) + application.purchase.amount.units
  spec left = at_most(bank, application, Measure { selection: :left_after(scenario) })

  claim if assess(bank, application) returns assessment
      and assessment.verdict is not :unsuitable
      and application.customer.questionnaire.bearable_loss is some(bearable) {
    invested * one_cent() - left <= bearable.units * one_cent()
  }

  if assess(bank, application) returns assessment and assessment.verdict is not :unsuitable {
    portfolio = portfolio_for(bank, application)
    willingness_never_makes_up_for_inability(bank, application)
    the_traced_money_is_hers(bank, application)
    what_is_left(portfolio, bank, application, scenario, none)
    prove look_through.sum_exposed(portfolio.bought) == grains_per_cent
  }
}

// Unless she's refused, each goal is covered after each scenario without any money that's locked
// beyond its date, however deep in a fund the lock is.
pub proof fn no_lock_or_loss_leaves_a_goal_short(
  bank: Bank,
  application: Application,
  scenario: Scenario,
  goal: Goal,
) {
  require bank.scenarios.any(each => identical(each, scenario))
  require application.customer.goals.has(goal), goal.date >= application.date

  spec cash_left = cents_in_cash(application) - application.purchase.amount.units
  spec free =
    at_most(bank, application, Measure { selection: :left_after(scenario), free_by: goal.date })

  claim if assess(bank, application) returns assessment and assessment.verdict is not :unsuitable {
    cents_from_her_money(bank, application, scenario, goal.date) * one_cent()
      <= cash_left * one_cent() + free
  }

  if assess(bank, application) returns assessment and assessment.verdict is not :unsuitable {
    portfolio = portfolio_for(bank, application)
    willingness_never_makes_up_for_inability(bank, application)
    the_traced_money_is_hers(bank, application)
    what_is_left(portfolio, bank, application, scenario, goal.date)
    prove cents_from_her_money(bank, application, scenario, goal.date) * grains_per_cent
      <= free_after(portfolio, scenario, application.purchase.amount, goal.date)
  }
}

// The harm that rule 8 is about. If it's suitable, no scenario leaves her needing any of the
// purchase for a goal before the day that she can wait for.
pub proof fn no_scenario_forces_an_early_sale(
  bank: Bank,
  application: Application,
  scenario: Scenario,
  goal: Goal,
) {
  require bank.scenarios.any(each => identical(each, scenario))
  require application.customer.goals.has(goal)
  require application.customer.questionnaire.invest_until is some(horizon) and goal.date < horizon

  spec cash_left = cents_in_cash(application) - application.purchase.amount.units
  spec measure = Measure { selection: :left_after(scenario), free_by: goal.date }
  spec free = in_holdings(bank, application, measure) + holdings_allowance(bank, application)

  claim if assess(bank, application) returns assessment and assessment.verdict is :suitable {
    cents_from_her_money(bank, application, scenario, goal.date) * one_cent()
      <= cash_left * one_cent() + free
  }

  if assess(bank, application) returns assessment and assessment.verdict is :suitable {
    portfolio = portfolio_for(bank, application)
    suitable_takes_clear_answers(bank, application)
    the_traced_money_is_hers(bank, application)
    her_other_money_pays(portfolio, bank, application, scenario, goal)
  }
}

// A class that she gave no answer for is one that she hasn't said she knows at all.
spec fn has_said_she_knows(bank: Bank, application: Application, class: Str) -> Bool {
  listed = bank.criteria.classes.get(class) else return true
  stated = application.customer.questionnaire.experience.get(class)?.knowledge else :unfamiliar
  Int(stated) >= Int(listed.knowledge)
}

// The harm that rule 7 is about. Whichever classes she hasn't said she knows well enough, the
// funds' weights put no more than the negligible share of a suitable purchase in all of them
// together.
pub proof fn little_is_in_classes_that_she_does_not_know(
  bank: Bank,
  application: Application,
  classes: List<Text>,
) {
  require every class in classes { not has_said_she_knows(bank, application, class) }

  spec unknown = in_purchase(bank, application, Measure { selection: :in_classes(classes) })

  claim if assess(bank, application) returns assessment and assessment.verdict is :suitable {
    (unknown - purchase_allowance(bank, application)) * whole
      <= application.purchase.amount.units * one_cent() * bank.criteria.negligible_share.units
  }

  if assess(bank, application) returns assessment and assessment.verdict is :suitable {
    portfolio = portfolio_for(bank, application)
    the_tests_decide_the_verdict(bank, application)
    the_traced_money_is_hers(bank, application)
    unknown_classes_are_negligible(portfolio, bank, application, classes)
  }
}

// On a day, `sell` would accept a sale of all of a holding.
spec fn could_sell(bank: Bank, holding: Holding, day: Date) -> Bool {
  Sale { product: holding.product, amount: holding.amount }.is_possible(
    [holding],
    bank.catalog,
    day,
  )
}

spec fn cents_she_could_sell(bank: Bank, holding: Holding, day: Date) -> Int {
  if could_sell(bank, holding, day) { holding.amount.units } else { 0 }
}

// This leaves the application's sale out, since one mustn't add to it.
spec fn cents_she_could_raise(bank: Bank, application: Application, day: Date) -> Int {
  application.customer.cash.units
    - application.purchase.amount.units
    + application.customer.holdings.sum(holding => cents_she_could_sell(bank, holding, day))
    + cents_she_could_sell(bank, application.purchase, day)
}

// The harm that rule 3 is about. Unless she's refused, her cash, what she could sell on a goal's
// date and what she has saved by then are enough for that goal, every earlier one and her reserve.
pub proof fn locked_money_never_covers_a_goal(
  bank: Bank,
  application: Application,
  scenario: Scenario,
  goal: Goal,
) {
  require bank.scenarios.any(each => identical(each, scenario))
  require application.customer.goals.has(goal), goal.date >= application.date

  claim if assess(bank, application) returns assessment and assessment.verdict is not :unsuitable {
    cents_from_her_money(bank, application, scenario, goal.date)
      <= cents_she_could_raise(bank, application, goal.date)
  }

  // The goal is covered in the scenario, which only ever takes money away.
  if assess(bank, application) returns assessment and assessment.verdict is not :unsuitable {
    portfolio = portfolio_for(bank, application)
    needs = application.customer.needs(bank, application.date)
    purchase = application.purchase
    what_is_traced(bank, application)
    she_could_sell_what_is_unlocked(bank, application.customer.holdings, goal.date)
    she_could_sell_what_is_unlocked(bank, [purchase], goal.date)

    // Without this, finding that the goal is covered takes a long search.
    willingness_never_makes_up_for_inability(bank, application)
    prove ability.is_covered(portfolio, needs, scenario, purchase.amount, goal.date)
    stress.no_gain(portfolio.held, scenario, goal.date)
    prove stress.free_and_kept(portfolio.bought, scenario, goal.date) * purchase.amount.units
      <= unlocked_cents(bank.catalog, purchase, goal.date) * grains_per_cent
  }
}

// If it's suitable, she could sell all of the purchase on the day that she said she could wait for.
pub proof fn she_could_sell_the_purchase_at_her_horizon(bank: Bank, application: Application) {
  claim if assess(bank, application) returns assessment and assessment.verdict is :suitable {
    application.customer.questionnaire.invest_until is some(horizon)
      and could_sell(bank, application.purchase, horizon)
  }

  the_tests_decide_the_verdict(bank, application)
  the_traced_money_is_hers(bank, application)
}

fn with_amount(application: Application, amount: Amount) -> Application {
  Application { ..application, purchase: Holding { ..application.purchase, amount } }
}

pub proof fn the_ranges_are_exact(bank: Bank, application: Application, amount: Amount) {
  claim if assess(bank, application) returns first
      and assess(bank, with_amount(application, amount)) returns second {
    includes(first.passing, amount) == (second.verdict is :suitable)
      and includes(first.not_ruled_out, amount) == (second.verdict is not :unsuitable)
  }

  // Both assessments come from the same Review, since that doesn't depend on the amount.
  if assess(bank, application) returns first
      and assess(bank, with_amount(application, amount)) returns second {
    Application { date, customer, purchase, .. } = application
    portfolio = portfolio_for(bank, application)
    review = Review.new(bank, date, customer, portfolio, purchase.product)
    prove first.passing == review.passing() and first.not_ruled_out == review.not_ruled_out()
    prove second.verdict == review.verdict(amount)
  }
}

// The loss that she says she can bear is no more than her goals and reserve leave.
spec fn is_spare(bearable: Amount, bank: Bank, application: Application, wealth: Amount) -> Bool {
  left = wealth.units - bearable.units
  bearable == 0
    or (cents_in_reserve(bank, application) <= left and every scenario in bank.scenarios {
      every goal in application.customer.goals {
        goal.date < application.date
          or cents_from_her_money(bank, application, scenario, goal.date) <= left
      }
    })
}

// No answer is missing, and there's none of the six contradictions.
spec fn has_clear_answers(bank: Bank, application: Application, portfolio: Portfolio) -> Bool {
  Application { date, customer, purchase, .. } = application
  answers = customer.questionnaire
  is_clear(answers, bank.criteria, date, customer.goals)
    and answers.bearable_loss is some(bearable)
    and is_spare(bearable, bank, application, portfolio.wealth)
    and can_save(answers, customer.saving_plans, date)
    and fit.has_stated_knowledge(portfolio, bank.criteria, answers)
    and answers.invest_until is some(horizon)
    and every goal in customer.goals {
      goal.date >= horizon or every scenario in bank.scenarios {
        cents_from_her_money(bank, application, scenario, goal.date) * grains_per_cent
          <= (cents_in_cash(application) - purchase.amount.units) * grains_per_cent
            + free_and_kept(portfolio.held, scenario, goal.date)
      }
    }
}

pub proof fn suitable_takes_clear_answers(bank: Bank, application: Application) {
  claim if assess(bank, application) returns assessment and assessment.verdict is :suitable {
    has_clear_answers(bank, application, portfolio_for(bank, application))
  }

  the_tests_decide_the_verdict(bank, application)
}

// The harm that rule 10 is about. If it's suitable, she could pay for each month's saving out of
// that month's income, and still spend as much as she does.
pub proof fn she_never_saves_more_than_her_income_leaves(
  bank: Bank,
  application: Application,
  month: YearMonth,
) {
  spec answers = application.customer.questionnaire
  spec planned = saving.cents_in_month(application.customer.saving_plans, application.date, month)

  claim if assess(bank, application) returns assessment
      and assessment.verdict is :suitable
      and planned > 0 {
    answers.monthly_income is some(income)
      and answers.monthly_spending is some(spending)
      and planned + spending.units <= income.units
  }

  suitable_takes_clear_answers(bank, application)
  saving.a_month_is_part_of_all(application.customer.saving_plans, application.date, month)
}

// The harm that rule 16 is about. It holds with or without a plan.
pub proof fn she_never_spends_more_than_she_earns(bank: Bank, application: Application) {
  spec answers = application.customer.questionnaire

  claim if assess(bank, application) returns assessment
      and assessment.verdict is :suitable
      and answers.monthly_income is some(income) {
    answers.monthly_spending is some(spending) and spending <= income
  }

  suitable_takes_clear_answers(bank, application)
}

spec fn meets_every_test(bank: Bank, application: Application, portfolio: Portfolio) -> Bool {
  Application { date, customer, purchase, .. } = application
  is_affordable(bank, application, portfolio)
    and fits(bank, date, customer.questionnaire, portfolio, purchase.product, purchase.amount)
}

spec fn verdict_due(bank: Bank, application: Application, portfolio: Portfolio) -> Verdict {
  if not meets_every_test(bank, application, portfolio) { return :unsuitable }
  if has_clear_answers(bank, application, portfolio) { :suitable } else { :needs_clarification }
}

// She's refused just when the purchase fails a test. If it meets them all and her answers are
// clear, it's suitable.
pub proof fn the_tests_decide_the_verdict(bank: Bank, application: Application) {
  claim if assess(bank, application) returns assessment {
    assessment.verdict == verdict_due(bank, application, portfolio_for(bank, application))
  }

  if assess(bank, application) returns _ {
    review_decides(bank, application, portfolio_for(bank, application))
  }
}

pub proof fn the_reasons_explain_the_verdict(bank: Bank, application: Application) {
  claim if assess(bank, application) returns assessment {
    if assessment.mismatches.size + assessment.broken.size > 0 {
      assessment.verdict is :unsuitable
    } else if assessment.questions.size + assessment.doubts.size > 0 {
      assessment.verdict is :needs_clarification
    } else {
      assessment.verdict is :suitable
    }
  }
}

// A limit that's given as a reason shows a figure above its bound, even by a fraction of a cent.
pub proof fn a_broken_limit_looks_broken(bank: Bank, application: Application) {
  claim if assess(bank, application) returns assessment {
    every reason in assessment.broken + assessment.doubts { reason.figure > reason.bound }
  }
}

spec fn has_goal_reason(assessment: Assessment) -> Bool {
  (assessment.broken + assessment.doubts).any(
    reason => reason.check is :goal(_, _) | :goal_before_horizon(_, _)
  )
}

fn with_plan(application: Application, plan: SavingPlan) -> Application {
  saving_plans = application.customer.saving_plans + [plan]
  Application { ..application, customer: Customer { ..application.customer, saving_plans } }
}

pub proof fn no_extra_saving_without_a_reason(bank: Bank, application: Application) {
  claim if assess(bank, application) returns assessment {
    (assessment.extra_saving == 0) == not has_goal_reason(assessment)
  }

  what_is_enough(bank, application)
}

// Rule 11. If she comes back with one more plan, from next month through her last goal, no reason
// about a goal is left just when it pays at least what she was told.
pub proof fn the_extra_saving_is_the_least_that_does(
  bank: Bank,
  application: Application,
  plan: SavingPlan,
) {
  require application.date.plus_months(1) == plan.from
  require every goal in application.customer.goals { goal.date <= plan.until }

  claim if assess(bank, application) returns first
      and with_plan(application, plan) returns changed
      and assess(bank, changed) returns second {
    has_goal_reason(second) == not (first.extra_saving is some(least) and least <= plan.monthly)
  }

  if assess(bank, application) returns _
      and with_plan(application, plan) returns changed
      and assess(bank, changed) returns _ {
    // Both assessments judge the same money, and differ only by the plan's payments.
    what_is_enough(bank, application)
    what_is_enough(bank, changed)
    portfolio = portfolio_for(bank, application)
    adding_the_plan(bank, application, changed, portfolio, plan)
  }
}

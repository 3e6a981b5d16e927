// The terms that the claims in proved.stet use.
part of proved

// ---- Her money and her needs, in cents ----

spec fn cents_sold(application: Application) -> Int { (application.sale?.amount else 0).units }

// Her cash and her holdings, after any sale and before the purchase.
spec fn cents_in_cash(application: Application) -> Int {
  application.customer.cash.units + cents_sold(application)
}

spec fn cents_held(application: Application) -> Int {
  application.customer.holdings.sum(holding => holding.amount.units) - cents_sold(application)
}

// The reserve is 0 until she says what she spends.
spec fn cents_in_reserve(bank: Bank, application: Application) -> Int {
  (application.customer.questionnaire.monthly_spending else 0).units * bank.criteria.reserve_months
}

spec fn cents_spoken_for(bank: Bank, application: Application, day: Date) -> Int {
  cents_in_reserve(bank, application)
    + goals.cents_due(application.customer.goals, application.date, day)
}

// Her plans' payments that are to come by a day, and that a scenario doesn't stop.
spec fn cents_saved(application: Application, scenario: Scenario, day: Date) -> Int {
  stopped_saving.cents_saved(application.customer.saving_plans, application.date, scenario, day)
}

// What her reserve and her goals up to a day need from the money that she has today. A payment is
// taken off just once, from all of those goals together.
spec fn cents_from_her_money(
  bank: Bank,
  application: Application,
  scenario: Scenario,
  day: Date,
) -> Int {
  cents_spoken_for(bank, application, day) - cents_saved(application, scenario, day)
}

// ---- What she could sell ----

// On a day, `sell` would accept a sale of all of a holding.
spec fn could_sell(bank: Bank, holding: Holding, day: Date) -> Bool {
  Sale { product: holding.product, amount: holding.amount }.is_possible(
    [holding],
    bank.catalog,
    day,
  )
}

spec fn cents_she_could_sell(bank: Bank, holding: Holding, day: Date) -> Int {
  if could_sell(bank, holding, day) { holding.amount.units } else { 0 }
}

// This leaves the application's sale out, since one mustn't add to it.
spec fn cents_she_could_raise(bank: Bank, application: Application, day: Date) -> Int {
  application.customer.cash.units
    - application.purchase.amount.units
    + application.customer.holdings.sum(holding => cents_she_could_sell(bank, holding, day))
    + cents_she_could_sell(bank, application.purchase, day)
}

// ---- What her funds contain ----

spec fn one_cent() -> Int { grains_per_cent * full_share() }

// What her holdings contain after any sale, by the weights in the funds. It's in grains, times
// `full_share()`.
spec fn in_holdings(bank: Bank, application: Application, measure: Measure) -> Int {
  application.customer.holdings.sum(holding => holding_share(bank.catalog, measure, holding))
    - in_sale(bank, application, measure)
}

spec fn in_sale(bank: Bank, application: Application, measure: Measure) -> Int {
  sale = application.sale else return 0
  holding_share(bank.catalog, measure, Holding { product: sale.product, amount: sale.amount })
}

spec fn in_purchase(bank: Bank, application: Application, measure: Measure) -> Int {
  holding_share(bank.catalog, measure, application.purchase)
}

// The most that rounding can misplace, in the same unit. The purchase is traced as one cent.
spec fn holdings_allowance(bank: Bank, application: Application) -> Int {
  rounding_allowance(bank.catalog, application.customer.holdings.size) * full_share()
}

spec fn purchase_allowance(bank: Bank, application: Application) -> Int {
  rounding_allowance(bank.catalog, 1) * full_share() * application.purchase.amount.units
}

// What her holdings and her purchase contain, with the whole allowance for rounding.
spec fn at_most(bank: Bank, application: Application, measure: Measure) -> Int {
  in_holdings(bank, application, measure)
    + holdings_allowance(bank, application)
    + in_purchase(bank, application, measure)
    + purchase_allowance(bank, application)
}

// The portfolio has her own cash and wealth, and what her holdings and her purchase contain. The
// tests ask what's free of her holdings only on her goals' dates.
spec fn is_her_money(portfolio: Portfolio, bank: Bank, application: Application) -> Bool {
  customer = application.customer
  portfolio.cash.units == cents_in_cash(application)
    and portfolio.wealth.units
      == customer.cash.units + customer.holdings.sum(holding => holding.amount.units)
    and every measure: Measure {
      measure.is_held_back_by(application.date)
        or ((if measure.is_for(customer.goals) {
          is_within(
            holdings_allowance(bank, application),
            traced(portfolio.held, measure),
            in_holdings(bank, application, measure),
          )
        })
          and is_within(
            purchase_allowance(bank, application),
            traced(portfolio.bought, measure) * application.purchase.amount.units,
            in_purchase(bank, application, measure),
          ))
    }
}

// ---- The tables of exposures ----

spec fn adds_up(rows: [Row], application: Application) -> Bool {
  rows.sum(row => row.held.units) == cents_held(application)
    and rows.sum(row => row.added.units) == application.purchase.amount.units
}

spec fn is_right(row: Row, grouping: Grouping, bank: Bank, application: Application) -> Bool {
  measure = Measure { selection: :group(grouping, row.name) }
  is_within(
    one_cent() + holdings_allowance(bank, application),
    row.held.units * one_cent(),
    in_holdings(bank, application, measure),
  )
    and is_within(
      one_cent() + purchase_allowance(bank, application),
      row.added.units * one_cent(),
      in_purchase(bank, application, measure),
    )
}

// No name has two rows, and a name without one counts as a row of zeros.
spec fn are_right(rows: [Row], grouping: Grouping, bank: Bank, application: Application) -> Bool {
  rows.all_distinct(row => row.name)
    and (every row in rows { is_right(row, grouping, bank, application) })
    and every name: Text {
      rows.any(row => row.name == name)
        or is_right(Row { name, held: 0, added: 0 }, grouping, bank, application)
    }
}

// ---- The tests and her answers ----

// The tests of her reserve, her goals and her ability. They read her own answers, and not the
// code's `Needs`, and they don't read her willingness.
spec fn is_affordable(bank: Bank, application: Application, portfolio: Portfolio) -> Bool {
  customer = application.customer
  amount = application.purchase.amount
  amount.units + cents_in_reserve(bank, application) <= cents_in_cash(application)
    and every scenario in bank.scenarios {
      (if customer.questionnaire.bearable_loss is some(bearable) {
        lost_in(portfolio, scenario, amount) <= bearable.units * grains_per_cent
      })
        and every goal in customer.goals {
          goal.date < application.date
            or cents_from_her_money(bank, application, scenario, goal.date) * grains_per_cent
              <= free_after(portfolio, scenario, amount, goal.date)
        }
    }
}

spec fn meets_every_test(bank: Bank, application: Application, portfolio: Portfolio) -> Bool {
  Application { date, customer, purchase, .. } = application
  is_affordable(bank, application, portfolio)
    and fits(bank, date, customer.questionnaire, portfolio, purchase, purchase.amount)
}

// A class that she gave no answer for is one that she hasn't said she knows at all.
spec fn has_said_she_knows(bank: Bank, application: Application, class: Str) -> Bool {
  listed = bank.criteria.classes.get(class) else return true
  stated = application.customer.questionnaire.experience.get(class)?.knowledge else :unfamiliar
  Int(stated) >= Int(listed.knowledge)
}

// The loss that she says she can bear is no more than her goals and reserve leave.
spec fn is_spare(bearable: Amount, bank: Bank, application: Application, wealth: Amount) -> Bool {
  left = wealth.units - bearable.units
  bearable == 0
    or (cents_in_reserve(bank, application) <= left and every scenario in bank.scenarios {
      every goal in application.customer.goals {
        goal.date < application.date
          or cents_from_her_money(bank, application, scenario, goal.date) <= left
      }
    })
}

// No answer is missing, and there's none of the six contradictions.
spec fn has_clear_answers(bank: Bank, application: Application, portfolio: Portfolio) -> Bool {
  Application { date, customer, purchase, .. } = application
  answers = customer.questionnaire
  is_clear(answers, bank.criteria, date, customer.goals)
    and answers.bearable_loss is some(bearable)
    and is_spare(bearable, bank, application, portfolio.wealth)
    and can_save(answers, customer.saving_plans, date)
    and knowledge.has_stated_knowledge(portfolio, bank.criteria, answers)
    and answers.invest_until is some(horizon)
    and every goal in customer.goals {
      goal.date >= horizon or every scenario in bank.scenarios {
        cents_from_her_money(bank, application, scenario, goal.date) * grains_per_cent
          <= (cents_in_cash(application) - purchase.amount.units) * grains_per_cent
            + free_and_kept(portfolio.held, scenario, goal.date)
      }
    }
}

spec fn verdict_due(bank: Bank, application: Application, portfolio: Portfolio) -> Verdict {
  if not meets_every_test(bank, application, portfolio) { return :unsuitable }
  if has_clear_answers(bank, application, portfolio) { :suitable } else { :needs_clarification }
}

spec fn has_goal_reason(assessment: Assessment) -> Bool {
  (assessment.broken + assessment.doubts).any(
    reason => reason.check is :goal(_, _) | :goal_before_horizon(_, _)
  )
}

// ---- The same application, with one change ----

fn with_amount(application: Application, amount: Amount) -> Application {
  Application { ..application, purchase: Holding { ..application.purchase, amount } }
}

fn with_plan(application: Application, plan: SavingPlan) -> Application {
  saving_plans = application.customer.saving_plans + [plan]
  Application { ..application, customer: Customer { ..application.customer, saving_plans } }
}

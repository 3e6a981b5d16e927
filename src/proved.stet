// The rules in NOTES.md, stated about what `assess` returns.
import time { Date }
import ./ability
import ./bank { Bank }
import ./goals { Goal }
import ./limits { includes }
import ./money { Amount, grains_per_cent }
import ./portfolio { Holding, Portfolio, Row, unlocked_cents }
import ./questionnaire { is_clear }
import ./stress { free_after, lost_in }
import ./suitability { Application, assess, portfolio_for }

// The reserve is 0 until she says what she spends.
spec fn cents_in_reserve(bank: Bank, application: Application) -> Int {
  (application.customer.questionnaire.monthly_spending else 0).units * bank.criteria.reserve_months
}

spec fn cents_spoken_for(bank: Bank, application: Application, day: Date) -> Int {
  cents_in_reserve(bank, application)
    + goals.cents_due(application.customer.goals, application.date, day)
}

// The tests of her reserve, her goals and her ability. They read her own answers, and not the
// code's `Needs`, and they don't read her willingness.
spec fn is_affordable(bank: Bank, application: Application, portfolio: Portfolio) -> Bool {
  customer = application.customer
  amount = application.purchase.amount
  amount.units + cents_in_reserve(bank, application) <= customer.cash.units
    and every scenario in bank.scenarios {
      (if customer.questionnaire.bearable_loss is some(bearable) {
        lost_in(portfolio, scenario, amount) <= bearable.units * grains_per_cent
      })
        and every goal in customer.goals {
          goal.date < application.date
            or cents_spoken_for(bank, application, goal.date) * grains_per_cent
              <= free_after(portfolio, scenario, amount, goal.date)
        }
    }
}

pub proof fn willingness_never_makes_up_for_inability(bank: Bank, application: Application) {
  claim if assess(bank, application) returns assessment and assessment.verdict is not :unsuitable {
    is_affordable(bank, application, portfolio_for(bank, application))
  }
}

spec fn adds_up(rows: [Row], application: Application) -> Bool {
  rows.sum(row => row.held.units)
      == application.customer.holdings.sum(holding => holding.amount.units)
    and rows.sum(row => row.added.units) == application.purchase.amount.units
}

pub proof fn exposures_add_up_to_the_money_invested(bank: Bank, application: Application) {
  claim if assess(bank, application) returns assessment {
    adds_up(assessment.exposures.assets, application)
      and adds_up(assessment.exposures.classes, application)
      and adds_up(assessment.exposures.issuers, application)
  }
}

spec fn cents_not_locked_beyond(bank: Bank, application: Application, day: Date) -> Int {
  application.customer.cash.units
    - application.purchase.amount.units
    + application.customer.holdings.sum(holding => unlocked_cents(bank.catalog, holding, day))
    + unlocked_cents(bank.catalog, application.purchase, day)
}

// Unless she's refused, the money that isn't locked on a goal's date is enough for that goal, every
// earlier one and her reserve together.
pub proof fn locked_money_never_covers_a_goal(bank: Bank, application: Application, goal: Goal) {
  require application.customer.goals.has(goal), goal.date >= application.date

  claim if assess(bank, application) returns assessment and assessment.verdict is not :unsuitable {
    cents_spoken_for(bank, application, goal.date)
      <= cents_not_locked_beyond(bank, application, goal.date)
  }

  // The goal is covered in the first scenario, and a scenario only ever takes money away.
  if assess(bank, application) returns assessment and assessment.verdict is not :unsuitable {
    portfolio = portfolio_for(bank, application)
    needs = application.customer.needs(bank, application.date)
    scenario = bank.scenarios[0]
    purchase = application.purchase
    prove ability.is_covered(portfolio, needs, scenario, purchase.amount, goal.date)
    stress.no_gain(portfolio.held, scenario, goal.date)
    prove stress.free_and_kept(portfolio.bought, scenario, goal.date) * purchase.amount.units
      <= unlocked_cents(bank.catalog, purchase, goal.date) * grains_per_cent
  }
}

fn with_amount(application: Application, amount: Amount) -> Application {
  Application { ..application, purchase: Holding { ..application.purchase, amount } }
}

pub proof fn the_ranges_are_exact(bank: Bank, application: Application, amount: Amount) {
  claim if assess(bank, application) returns first
      and assess(bank, with_amount(application, amount)) returns second {
    includes(first.passing, amount) == (second.verdict is :suitable)
      and includes(first.not_ruled_out, amount) == (second.verdict is not :unsuitable)
  }
}

pub proof fn suitable_takes_clear_answers(bank: Bank, application: Application) {
  spec customer = application.customer

  claim if assess(bank, application) returns assessment and assessment.verdict is :suitable {
    is_clear(
      customer.questionnaire,
      bank.criteria,
      application.date,
      customer.goals,
      portfolio_for(bank, application).wealth,
    )
  }
}

pub proof fn the_reasons_explain_the_verdict(bank: Bank, application: Application) {
  claim if assess(bank, application) returns assessment {
    if assessment.mismatches.size + assessment.broken.size > 0 {
      assessment.verdict is :unsuitable
    } else if assessment.questions.size + assessment.doubts.size > 0 {
      assessment.verdict is :needs_clarification
    } else {
      assessment.verdict is :suitable
    }
  }
}

// The rules in NOTES.md, stated about what `assess` returns.
import time { Date }
import ./ability { can_bear }
import ./bank { Bank }
import ./goals { Goal }
import ./limits { includes }
import ./money { Amount, grains_per_cent }
import ./portfolio { Holding, Row, unlocked_cents }
import ./questionnaire { is_clear }
import ./stress
import ./suitability { Application, assess, portfolio_for }

// `can_bear` reads her money, her goals, her reserve and the loss that she can bear. It doesn't
// read her willingness.
pub proof fn willingness_never_makes_up_for_inability(bank: Bank, application: Application) {
  claim if assess(bank, application) returns assessment and assessment.verdict is not :unsuitable {
    can_bear(
      portfolio_for(bank, application),
      application.customer.needs(bank, application.date),
      bank.scenarios,
      application.purchase.amount,
    )
  }
}

spec fn adds_up(rows: [Row], application: Application) -> Bool {
  rows.sum(row => row.held.units)
      == application.customer.holdings.sum(holding => holding.amount.units)
    and rows.sum(row => row.added.units) == application.purchase.amount.units
}

pub proof fn exposures_add_up_to_the_money_invested(bank: Bank, application: Application) {
  claim if assess(bank, application) returns assessment {
    adds_up(assessment.exposures.assets, application)
      and adds_up(assessment.exposures.classes, application)
      and adds_up(assessment.exposures.issuers, application)
  }
}

spec fn cents_not_locked_beyond(bank: Bank, application: Application, day: Date) -> Int {
  application.customer.cash.units
    - application.purchase.amount.units
    + application.customer.holdings.sum(holding => unlocked_cents(bank.catalog, holding, day))
    + unlocked_cents(bank.catalog, application.purchase, day)
}

spec fn cents_spoken_for(bank: Bank, application: Application, day: Date) -> Int {
  (application.customer.questionnaire.monthly_spending else 0).units * bank.criteria.reserve_months
    + goals.cents_due(application.customer.goals, application.date, day)
}

// Unless she's refused, the money that isn't locked on a goal's date is enough for that goal, every
// earlier one and her reserve together.
pub proof fn locked_money_never_covers_a_goal(bank: Bank, application: Application, goal: Goal) {
  require application.customer.goals.has(goal), goal.date >= application.date

  claim if assess(bank, application) returns assessment and assessment.verdict is not :unsuitable {
    cents_spoken_for(bank, application, goal.date)
      <= cents_not_locked_beyond(bank, application, goal.date)
  }

  // The goal is covered in the first scenario, and a scenario only ever takes money away.
  if assess(bank, application) returns assessment and assessment.verdict is not :unsuitable {
    portfolio = portfolio_for(bank, application)
    needs = application.customer.needs(bank, application.date)
    scenario = bank.scenarios[0]
    purchase = application.purchase
    prove ability.is_covered(portfolio, needs, scenario, purchase.amount, goal.date)
    stress.no_gain(portfolio.held, scenario, goal.date)
    prove stress.free_and_kept(portfolio.bought, scenario, goal.date) * purchase.amount.units
      <= unlocked_cents(bank.catalog, purchase, goal.date) * grains_per_cent
  }
}

fn with_amount(application: Application, amount: Amount) -> Application {
  Application { ..application, purchase: Holding { ..application.purchase, amount } }
}

pub proof fn the_ranges_are_exact(bank: Bank, application: Application, amount: Amount) {
  claim if assess(bank, application) returns first
      and assess(bank, with_amount(application, amount)) returns second {
    includes(first.passing, amount) == (second.verdict is :suitable)
      and includes(first.not_ruled_out, amount) == (second.verdict is not :unsuitable)
  }
}

pub proof fn suitable_takes_clear_answers(bank: Bank, application: Application) {
  spec customer = application.customer

  claim if assess(bank, application) returns assessment and assessment.verdict is :suitable {
    is_clear(
      customer.questionnaire,
      bank.criteria,
      application.date,
      customer.goals,
      portfolio_for(bank, application).wealth,
    )
  }
}

pub proof fn the_reasons_explain_the_verdict(bank: Bank, application: Application) {
  claim if assess(bank, application) returns assessment {
    if assessment.mismatches.size + assessment.broken.size > 0 {
      assessment.verdict is :unsuitable
    } else if assessment.questions.size + assessment.doubts.size > 0 {
      assessment.verdict is :needs_clarification
    } else {
      assessment.verdict is :suitable
    }
  }
}

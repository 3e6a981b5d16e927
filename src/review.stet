// Everything that can be said about buying a product before the amount is known. The verdict on an
// amount, and the range of amounts that pass, both come from one Review.
import time { Date }
import ./ability { can_bear, can_spare, covers_every_goal }
import ./bank { Bank }
import ./concentration { concentration_limits, is_diversified }
import ./forecast { Forecast }
import ./goals { Goal }
import ./holdings { Holding }
import ./horizon { can_wait_until, horizon_limits, horizon_mismatches, lasts_for }
import ./knowledge { has_stated_knowledge, knowledge_mismatches, knowledge_questions, knows_enough }
import ./limits {
  Limit, Line, Range, are_met, are_met_for_goals, includes, is_about_a_goal, purchase_amount,
  range_meeting,
}
import ./locks { is_locked, lock_on }
import ./mismatch { Mismatch }
import ./money { Amount }
import ./needs { Needs }
import ./portfolio { Portfolio }
import ./questionnaire { Question, Questionnaire, can_save, is_clear, is_consistent }
import ./saving { SavingPlan }
import ./willingness { is_tolerated, tolerance_limits }

// Her holdings and goals have no defaults, since one that was forgotten would let too much pass.
pub data Customer {
  cash: Amount,
  holdings: List<Holding>,
  goals: List<Goal>,
  questionnaire: Questionnaire = Questionnaire {},
  saving_plans: List<SavingPlan> = [],
}

internal fn Customer.needs(self, bank: Bank, today: Date) -> Needs {
  Needs {
    today,
    goals: @goals,
    reserve: @questionnaire.reserve(bank.criteria),
    bearable_loss: @questionnaire.bearable_loss,
    saving_plans: @saving_plans,
  }
}

pub type Verdict = suitable | unsuitable | needs_clarification

pub data Review {
  mismatches: List<Mismatch>,
  limits: List<Limit>,
  questions: List<Question>,
  doubts: List<Limit>,  // breaking one raises a question, and doesn't rule the amount out
}

// The tests of the minimum, concentration, knowledge, willingness and horizon. The last two wait
// until her answers to them are usable.
pub spec fn fits(
  bank: Bank,
  today: Date,
  answers: Questionnaire,
  portfolio: Portfolio,
  purchase: Holding,
  amount: Amount,
) -> Bool {
  criteria = bank.criteria
  product = bank.catalog.find(purchase.product) else return false
  amount > 0
    and amount >= product.minimum_purchase
    and is_diversified(portfolio, criteria, amount)
    and knows_enough(portfolio, criteria, answers)
    and (if is_consistent(answers.willingness, criteria.profiles)
        and answers.willingness.tolerated_loss is some(tolerated) {
          is_tolerated(portfolio, bank.scenarios, tolerated, amount)
        })
    and (if answers.invest_until is some(horizon) and horizon >= today {
      not is_locked(bank.catalog, purchase, horizon)
        and lasts_for(product.recommended_months, today, horizon)
    })
}

// `one_cent` is the purchase, for an amount of 0.01.
pub fn Review.new(
  bank: Bank,
  answers: Questionnaire,
  forecast: Forecast,
  one_cent: Holding,
) -> Review {
  spec portfolio = forecast.portfolio
  spec needs = forecast.needs

  proved require identical(forecast.scenarios, bank.scenarios)
  claim every amount: Amount {
    (result.mismatches.is_empty() and are_met(result.limits, amount))
      == (can_bear(portfolio, needs, bank.scenarios, amount)
        and fits(bank, needs.today, answers, portfolio, one_cent, amount))
  }

  claim result.questions.is_empty()
    == (is_clear(answers, bank.criteria, needs.today, needs.goals)
      and answers.bearable_loss is some(bearable)
      and (bearable == 0 or can_spare(bearable.units, portfolio.wealth, needs, bank.scenarios))
      and can_save(answers, needs.saving_plans, needs.today)
      and has_stated_knowledge(portfolio, bank.criteria, answers))

  claim every amount: Amount {
    are_met(result.doubts, amount)
      == if answers.invest_until is some(horizon) {
        can_wait_until(horizon, portfolio, needs, bank.scenarios, amount)
      } else {
        true
      }
  }

  claim every limit in result.doubts { is_about_a_goal(limit.check) }
  claim every amount: Amount {
    are_met_for_goals(result.limits, amount)
      == every scenario in bank.scenarios { covers_every_goal(portfolio, needs, scenario, amount) }
  }

  Needs { today, goals, saving_plans, .. } = forecast.needs
  criteria = bank.criteria
  product =
    bank.catalog.find(one_cent.product) else panic("the portfolio was made with this product")

  minimum = Line.constant(max(product.minimum_purchase, 0.01))
  var others: List<Limit> = [
    Limit { check: :minimum_purchase, figure: minimum, bound: purchase_amount },
  ]
  if answers.willingness.settled_loss(criteria.profiles) is some(tolerated) {
    others.append(tolerance_limits(forecast, tolerated))
  }

  others.append(concentration_limits(forecast.portfolio, criteria))

  var mismatches = knowledge_mismatches(forecast.portfolio, criteria, answers)
  var doubts = List<Limit>()
  if answers.horizon(today) is some(horizon) {
    mismatches.append(horizon_mismatches(lock_on(bank.catalog, one_cent), product, today, horizon))
    doubts = horizon_limits(forecast, horizon)
  }

  Review {
    mismatches,
    limits: ability.limits_for(forecast) + others,
    questions: answers.questions(criteria, today, goals, ability.spare(forecast))
      + answers.saving_questions(saving_plans, today)
      + knowledge_questions(forecast.portfolio, criteria, answers),
    doubts,
  }
}

// A failed test comes before an open question, so that she isn't asked to clarify one thing and
// then refused for another.
pub fn Review.verdict(self, amount: Amount) -> Verdict {
  claim (result is not :unsuitable) == (@mismatches.is_empty() and are_met(@limits, amount))
  claim if result is not :unsuitable {
    (result is :suitable) == (@questions.is_empty() and are_met(@doubts, amount))
  }

  if not (@mismatches.is_empty() and @limits.all(limit => limit.holds(amount))) {
    return :unsuitable
  }

  if @questions.is_empty() and @doubts.all(limit => limit.holds(amount)) {
    :suitable
  } else {
    :needs_clarification
  }
}

pub fn Review.passing(self) -> Range? {
  claim every amount: Amount { includes(result, amount) == (@verdict(amount) is :suitable) }

  if not (@mismatches.is_empty() and @questions.is_empty()) { return none }
  range_meeting(@limits + @doubts)
}

// Returns the amounts that pass, or that have only questions against them.
pub fn Review.not_ruled_out(self) -> Range? {
  claim every amount: Amount {
    includes(result, amount) == (@verdict(amount) is not :unsuitable)
  }

  if @mismatches.is_empty() { range_meeting(@limits) } else { none }
}

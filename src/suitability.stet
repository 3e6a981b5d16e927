// Judges whether a purchase suits a customer, and gathers the reasons, ranges and exposures.
import json { Json }
import time { Date }
import ./bank { Bank }
import ./extra_saving
import ./forecast { Forecast }
import ./goals
import ./holdings { Holding, are_known }
import ./limits { Limit, Measurement, Range, are_met, are_met_for_goals, is_about_a_goal }
import ./locks { with_locks_at_goals }
import ./mismatch { Mismatch }
import ./money { Amount, Money, max_amount }
import ./portfolio { Portfolio }
import ./questionnaire { Question }
import ./review { Customer, Review, Verdict }
import ./rows { Row, rows_by }
import ./sale { Sale, sell }
import ./saving

// `date` is the day of the check. The purchase is paid for from the customer's cash, which
// includes the proceeds of any sale.
pub data Application { date: Date, customer: Customer, purchase: Holding, sale: Sale? = none }

pub Application is Json

// The purchase, for an amount of 0.01. All that's worked out from this holds for any amount.
internal fn Application.one_cent(self) -> Holding { Holding { ..@purchase, amount: 0.01 } }

// Each list covers all of her holdings after any sale, and the purchase, but not her cash.
pub data Exposures { assets: List<Row>, classes: List<Row>, issuers: List<Row> }

pub data Assessment {
  verdict: Verdict,

  // Why it's unsuitable.
  mismatches: List<Mismatch>,
  broken: List<Measurement>,

  // What she has to clarify.
  questions: List<Question>,
  doubts: List<Measurement>,

  met: List<Measurement>,  // the limits that this amount keeps
  passing: Range?,         // the amounts that would be suitable
  not_ruled_out: Range?,   // those, and the amounts that would need clarification

  // The least that one more plan could pay each month, from a month after the application's date,
  // to leave no reason about a goal. It's 0 if there's no such reason, and none if nothing would
  // do.
  extra_saving: Money?,

  exposures: Exposures,
}

spec fn can_be_assessed(bank: Bank, application: Application) -> Bool {
  customer = application.customer
  are_known(customer.holdings, bank.catalog)
    and are_known([application.purchase], bank.catalog)
    and (if application.sale is some(sale) {
      sale.is_possible(customer.holdings, bank.catalog, application.date)
    })
    and customer.cash.units + customer.holdings.sum(holding => holding.amount.units)
      <= max_amount.units
    and customer.goals.sum(goal => goal.amount.units) <= max_amount.units
    and saving.cents_to_come(customer.saving_plans, application.date) <= max_amount.units
}

// Fails if a product is unknown, if she has too little to sell, or if her money, her goals or her
// payments to come add up to more than `max_amount`.
pub fn assess(bank: Bank, application: Application) -> Assessment {
  claim succeeds == can_be_assessed(bank, application)

  Application { date, customer, purchase, .. } = application
  goals.check_total(customer.goals)
  saving.check_total(customer.saving_plans, date)
  portfolio = portfolio_for(bank, application)
  forecast = Forecast.new(portfolio, customer.needs(bank, date), bank.scenarios)
  review = Review.new(bank, customer.questionnaire, forecast, application.one_cent())

  amount = purchase.amount
  broken = measure_broken(review.limits, amount)
  doubts = measure_broken(review.doubts, amount)

  // This takes another pass over her goals for each scenario, so it's skipped if it would give 0.
  extra: Money? = if any_about_a_goal(broken) or any_about_a_goal(doubts) {
    extra_saving.least_monthly(forecast, customer.questionnaire.invest_until, amount)
  } else {
    0
  }

  Assessment {
    verdict: review.verdict(amount),
    mismatches: review.mismatches,
    broken,
    questions: review.questions,
    doubts,
    met: review.limits.filter(limit => limit.holds(amount)).map(limit => limit.measure(amount)),
    passing: review.passing(),
    not_ruled_out: review.not_ruled_out(),
    extra_saving: extra,
    exposures: Exposures {
      assets: rows_by(portfolio, :asset, amount),
      classes: rows_by(portfolio, :class, amount),
      issuers: rows_by(portfolio, :issuer, amount),
    },
  }
}

fn any_about_a_goal(reasons: [Measurement]) -> Bool {
  reasons.any(reason => is_about_a_goal(reason.check))
}

fn measure_broken(limits: [Limit], amount: Amount) -> List<Measurement> {
  claim result.is_empty() == are_met(limits, amount)
  claim result.any(reason => is_about_a_goal(reason.check)) == not are_met_for_goals(limits, amount)
  claim every reason in result { reason.figure > reason.bound }

  limits.filter(limit => not limit.holds(amount)).map(limit => limit.measure(amount))
}

pub fn portfolio_for(bank: Bank, application: Application) -> Portfolio {
  Application { date, customer, .. } = application
  (cash, holdings) = after_sale(bank, application)

  // This comes after the sale, since it would also extend a lock that has ended.
  extended = with_locks_at_goals(bank.catalog, holdings, customer.goals)
  Portfolio.new(bank.catalog, date, cash, extended, application.one_cent())
}

// Returns her cash and her holdings just before she buys.
internal fn after_sale(bank: Bank, application: Application) -> (Amount, List<Holding>) {
  var cash: Amount = application.customer.cash, holdings = application.customer.holdings
  if application.sale is some(sale) {
    sell(bank.catalog, application.date, sale, edit cash, edit holdings)
  }

  (cash, holdings)
}

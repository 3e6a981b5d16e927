import ./bank { Attitude, Objective }
import ./questionnaire { Willingness }
import ./samples { date, sample_customer, sample_portfolio, sample_terms, today }

fn review_of(customer: Customer, product: Str, minimum: Amount = 0) -> Review {
  var terms = sample_terms()
  terms.products[product].minimum_purchase = minimum
  portfolio = sample_portfolio(customer.cash, customer.holdings, product)
  bank = Bank.new(terms)
  forecast = Forecast.new(portfolio, customer.needs(bank, today), bank.scenarios)
  Review.new(bank, customer.questionnaire, forecast, Holding { product, amount: 0.01 })
}

test "the range runs from the product's minimum to the tightest limit" {
  review = review_of(sample_customer(), "shares", minimum: 100)
  expect review.passing() == Range { min: 100, max: 2500 }
  expect review.verdict(each(100, 2500)) == :suitable
  expect review.verdict(each(99.99, 2500.01)) == :unsuitable
}

test "buying nothing doesn't pass" {
  expect review_of(sample_customer(), "deposit").passing() == Range { min: 0.01, max: 8500 }
}

test "no willingness, consistent or not, makes up for a loss that she can't bear" {
  var customer = sample_customer()
  customer.questionnaire.willingness = Willingness {
    attitude: each(Attitude.all),
    objective: each(Objective.all),
    tolerated_loss: each(0, 20, 100),
  }

  expect review_of(customer, "shares").verdict(2500.01) == :unsuitable
}

test "a loss that she can bear is still refused if she isn't willing to take it" {
  var customer = sample_customer()
  customer.questionnaire.willingness.tolerated_loss = 5
  expect review_of(customer, "shares").passing() == Range { min: 0.01, max: 1250 }
}

test "an answer that's in question passes nothing, and refuses nothing" {
  var customer = sample_customer()
  if each(true, false) {
    customer.questionnaire.willingness.tolerated_loss = 0
  } else {
    customer.questionnaire.invest_until = date("2020-01-01")
  }

  review = review_of(customer, "shares")
  expect review.verdict(2500) == :needs_clarification
  expect review.passing() is none and review.not_ruled_out() == Range { min: 0.01, max: 2500 }
}

test "a mismatch rules out every amount, even with a question open" {
  var customer = sample_customer()
  customer.questionnaire.monthly_spending = none
  review = review_of(customer, "deposit_2032")
  expect review.verdict(1) == :unsuitable and review.not_ruled_out() is none
}

test "an amount that an earlier goal needs puts her horizon in doubt" {
  var customer = sample_customer()
  customer.goals = [Goal { name: "car", date: date("2028-01-01"), amount: 7000 }]
  review = review_of(customer, "shares")
  expect review.passing() == Range { min: 0.01, max: 1500 }
  expect review.verdict(1500.01) == :needs_clarification
  expect review.not_ruled_out() == Range { min: 0.01, max: 2500 }
}

import ./goals { Goal }
import ./holdings { Holding }
import ./samples { date, sample_portfolio, sample_terms, today }

const crash = sample_terms().scenarios[0]

test "the extra plan begins in a month, and keeps to the day on which it begins" {
  expect extra_payments(today, crash, each(today, date("2027-02-08"))) == 0
  expect extra_payments(today, crash, date("2027-02-09")) == 1
  expect extra_payments(date("2027-01-31"), crash, date("2027-03-28")) == 2
  expect extra_payments(date("9999-12-01"), crash, date("9999-12-31")) == 0
}

// She has 1,000 in cash and 1,000 in shares, and puts all the cash in a deposit. Rising rates stop
// her saving for 9 months.
fn least_for(goals: [(Str, Amount)], horizon: Date? = none) -> Money? {
  var scenarios = sample_terms().scenarios
  scenarios[1].months_without_saving = 9
  portfolio = sample_portfolio(1000, [Holding { product: "shares", amount: 1000 }], "deposit")
  needs = Needs {
    today,
    goals: goals.map(((day, amount)) => Goal { name: day, date: date(day), amount }),
    reserve: 0,
    bearable_loss: none,
  }

  least_monthly(Forecast.new(portfolio, needs, scenarios), horizon, 1000)
}

test "the scenario that takes the most isn't always the one that needs the most saving" {
  // After a crash she lacks 300 more, but has 12 payments in place of 3.
  expect least_for([("2028-01-09", 1900)]) == 25
  expect least_for([("2028-01-09", 2200.01)]) == 100.01
  expect least_for([("2028-01-09", 1200.01)], horizon: date("2028-01-10")) == 100.01
  expect least_for([("2028-01-09", 1200.01)], horizon: date("2028-01-09")) == 0
}

test "an early goal can need more than a larger one that comes later, and a past one needs nothing" {
  expect least_for([("2037-01-09", 5000), ("2028-01-09", 2200), ("2020-01-01", 9000)]) == 100
}

test "no saving covers a goal that's short before a payment counts" {
  expect least_for([("2027-10-09", 1900)]) == 33.34
  expect least_for([("2027-10-09", 1900.01), ("2037-01-09", 1)]) is none
}

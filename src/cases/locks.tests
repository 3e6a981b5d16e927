// The owner's cases about locks.
import /src/examples { codes, example_application, example_terms, messages, report_on, up_to }
import /src/holdings { Holding }
import /src/limits { Range }
import /src/money { Percent }
import /src/questionnaire { Experience }
import /src/report { Report }
import /src/samples { date, fund }
import /src/suitability { Application }

// Her retirement fund has no lock of its own.
fn with_deposit_on(day: Str) -> Report {
  var application = example_application()
  application.customer.holdings[1].locked_until = none
  application.customer.goals[0].date = date(day)
  report_on(application)
}

test "none of her retirement fund counts toward a goal until all of it is free" {
  report = with_deposit_on("2030-01-09")
  expect report.verdict == :unsuitable and codes(report.against) == ["goal", "goal"]
  expect report.passing == up_to(12_931.03) and report.extra_saving == 56.95
  expect report == report_on(example_application())

  last_day = with_deposit_on("2034-12-31")
  expect last_day.verdict == :unsuitable and last_day.passing == up_to(12_931.03)
  expect last_day.extra_saving == 21.58

  free = with_deposit_on("2035-01-01")
  expect free.verdict == :suitable and free.passing == up_to(23_793.10)
}

// She has 50,000 in cash, and puts 40,000 in a fund of treasury and offices.
fn cash_buyer() -> Application {
  var application = example_application()
  application.purchase = Holding { product: "steady", amount: 40_000 }
  application.customer.cash = 50_000
  application.customer.holdings = []
  application.customer.questionnaire.bearable_loss = 10_000
  application
}

fn report_with_offices(share: Percent, application: Application) -> Report {
  var terms = example_terms()
  terms.criteria.negligible_share = 1
  terms.products["steady"] = fund([("treasury", 100 - share), ("harbor-offices", share)])
  report_on(application, terms)
}

test "a purchase with a negligible locked part is wholly locked" {
  report = report_with_offices(0.5, cash_buyer())
  expect report.verdict == :unsuitable and report.to_clarify == []
  expect report.passing is none and report.not_ruled_out is none and report.extra_saving == 805.56
  expect messages(report.against) == [
    "Money in the purchase is locked until 2035-01-01, and you may need it on 2030-01-09.",
    `By "house deposit" you need 39,000.00 for your goals and reserve. After "market crash" you would have 10,000.00 that isn't locked.`,
    `By "house deposit" you need 39,000.00 for your goals and reserve. After "rates rise" you would have 10,000.00 that isn't locked.`,
    `By "house deposit" you need 39,000.00 for your goals and reserve. After "Acme fails" you would have 10,000.00 that isn't locked.`,
  ]
}

test "a part with a weight of 0% locks nothing" {
  report = report_with_offices(0, cash_buyer())
  expect report.verdict == :suitable and report.passing == Range { min: 0.01, max: 44_000 }
}

test "the negligible share doesn't excuse a lock past her horizon" {
  var application = cash_buyer()
  application.customer.goals = []
  report = report_with_offices(0.5, application)
  expect report.verdict == :unsuitable
  expect codes(report.against + report.to_clarify) == ["locked_past_horizon"]

  application.customer.questionnaire.invest_until = date("2035-01-01")
  patient = report_with_offices(0.5, application)
  expect patient.verdict == :suitable and patient.passing == Range { min: 0.01, max: 44_000 }
}

test "she's told the later of the purchase's own lock and the one inside it" {
  (own, latest) = each(("2031-01-01", "2035-01-01"), ("2040-01-01", "2040-01-01"))
  var application = example_application()
  application.purchase = Holding { product: "retirement", amount: 2000, locked_until: date(own) }
  edit customer = application.customer
  customer.goals = []
  customer.questionnaire.experience["property"] = Experience { knowledge: :experienced, trades: 5 }
  report = report_on(application)
  expect report.verdict == :unsuitable
  expect messages(report.against + report.to_clarify)
    == ["Money in the purchase is locked until {latest}, and you may need it on 2030-01-09."]
}

test "a lock until the calendar's last day frees her money for a goal on that day, and no sooner" {
  var application = example_application()
  application.customer.holdings[1].locked_until = date("9999-12-31")
  application.customer.goals[0].date = date("9999-12-31")
  report = report_on(application)
  expect report.verdict == :suitable and report.passing == up_to(23_793.10)

  application.customer.goals[0].date = date("9999-12-30")
  sooner = report_on(application)
  expect sooner.verdict == :unsuitable and codes(sooner.against) == ["goal", "goal"]
  expect sooner.passing == up_to(12_931.03) and sooner.extra_saving == 0.03
}

// The owner's cases about saving plans. In each, a crash stops her saving for six months.
import /src/examples { codes, earner, messages, report_on, stopping_terms, up_to }
import /src/goals { Goal }
import /src/money { Amount }
import /src/report { Report }
import /src/samples { date, plan_of }
import /src/saving { SavingPlan }
import /src/suitability { Application }

fn saver(plans: [SavingPlan]) -> Application { earner(3000, plans) }

test "a plan covers her house deposit, to the cent" {
  without = report_on(saver([]), stopping_terms)
  expect without.verdict == :unsuitable and without.to_clarify == []
  expect messages(without.against) == [
    `By "house deposit" you need 39,000.00 for your goals and reserve. After "market crash" you would have 36,950.00 that isn't locked.`,
    `By "house deposit" you need 39,000.00 for your goals and reserve. After "Acme fails" you would have 37,770.00 that isn't locked.`,
  ]

  expect without.extra_saving == 68.34

  enough = report_on(saver([plan_of(68.34, "2027-02-09")]), stopping_terms)
  expect enough.verdict == :suitable and enough.passing == up_to(20_000.68)
  expect enough.extra_saving == 0

  short = report_on(saver([plan_of(68.33, "2027-02-09")]), stopping_terms)
  expect short.verdict == :unsuitable and short.to_clarify == [] and short.extra_saving == 0.01
  expect messages(short.against) == [
    `By "house deposit" you need 39,000.00 for your goals and reserve. After "market crash" you would have 38,999.90 that isn't locked. That includes 2,049.90 that you have yet to save.`,
  ]
}

fn saving_for_retirement(plans: [SavingPlan]) -> Report {
  var application = saver(plans)
  application.customer.goals.push(Goal {
    name: "retirement",
    date: date("2057-01-09"),
    amount: 300_000,
  })

  report_on(application, stopping_terms)
}

test "she can list her retirement if she saves enough for it" {
  without = saving_for_retirement([])
  expect without.passing is none and without.not_ruled_out is none
  expect without.extra_saving == 813.28

  report = saving_for_retirement([plan_of(900)])
  expect report.verdict == :suitable and report.passing == up_to(23_793.10)
}

test "saving too little for her retirement leaves her less to lose" {
  report = saving_for_retirement([plan_of(800)])
  expect report.verdict == :unsuitable
  expect messages(report.against) == [
    `By "retirement" you need 339,000.00 for your goals and reserve. After "market crash" you would have 333,500.00 that isn't locked. That includes 282,400.00 that you have yet to save.`,
  ]
  expect messages(report.to_clarify)
    == ["You say that you can bear to lose 15,000.00, but your goals and reserve leave 8,400.00."]
  expect report.passing is none and report.not_ruled_out == up_to(1034.48)
  expect report.extra_saving == 15.54
}

fn saving_for_car(day: Str) -> Report {
  var application = saver([plan_of(1000, "2026-10-31", "2028-02-29")])
  application.customer.goals = [Goal { name: "car", date: date(day), amount: 39_000 }]
  report_on(application, stopping_terms)
}

test "a payment on a goal's date counts toward it, and a later one doesn't" {
  report = saving_for_car("2028-02-29")
  expect report.verdict == :unsuitable
  expect messages(report.against) == [
    `By "car" you need 45,000.00 for your goals and reserve. After "market crash" you would have 44,950.00 that isn't locked. That includes 8,000.00 that you have yet to save.`,
  ]
  expect messages(report.to_clarify) == [
    `You plan to stay invested past "car", but need 45,000.00 by then, and after "market crash" your other free money would be 30,750.00. That includes 8,000.00 that you have yet to save.`,
  ]
  expect report.passing == up_to(5750) and report.not_ruled_out == up_to(19_827.58)
  expect report.extra_saving == 2035.72

  earlier = saving_for_car("2028-02-28")
  expect earlier.against.size == 1 and earlier.to_clarify.size == 1
  expect messages(earlier.against + earlier.to_clarify)
    .all(message => message.ends_with("That includes 7,000.00 that you have yet to save."))
  expect earlier.passing == up_to(4750)
}

fn saving_in_cash(day: Str) -> Report {
  var application = saver([plan_of(1000, "2027-01-09")])
  application.customer.cash = 60_000
  application.customer.holdings = []
  application.customer.goals = [Goal { name: "car", date: date(day), amount: 36_000 }]
  application.purchase.amount = 25_000
  report_on(application, stopping_terms)
}

test "a scenario that only stops her payments is named" {
  report = saving_in_cash("2028-01-09")
  expect report.verdict == :needs_clarification and report.passing == up_to(24_000)
  expect report.extra_saving == 166.67
  expect messages(report.to_clarify) == [
    `You plan to stay invested past "car", but need 42,000.00 by then, and after "market crash" your other free money would be 41,000.00. That includes 6,000.00 that you have yet to save.`,
  ]

  sooner = saving_in_cash("2027-07-09")
  expect sooner.verdict == :needs_clarification and sooner.passing == up_to(18_000)
  expect sooner.extra_saving is none
  expect messages(sooner.to_clarify) == [
    `You plan to stay invested past "car", but need 42,000.00 by then, and after "market crash" your other free money would be 35,000.00.`,
  ]
}

fn without_goals(amount: Amount) -> Application {
  var application = saver([plan_of(1000)])
  application.customer.cash = 10_000
  application.customer.goals = []
  application.purchase.amount = amount
  application
}

test "saving doesn't pay for the purchase or the reserve" {
  report = report_on(without_goals(4000.01), stopping_terms)
  expect report.verdict == :unsuitable and report.passing == up_to(4000)
  expect report.extra_saving == 0
  expect codes(report.against) == ["reserve"] and report.to_clarify == []
}

test "saving doesn't let her bear to lose more than she has above her reserve" {
  var application = without_goals(4000)
  application.customer.questionnaire.bearable_loss = 29_000.01
  report = report_on(application, stopping_terms)
  expect report.against == []
    and messages(report.to_clarify) == [
      "You say that you can bear to lose 29,000.01, but your goals and reserve leave 29,000.00.",
    ]
}

test "a thousand small plans that never end come to the same as one" {
  report = report_on(saver([plan_of(500, until: "9999-12-01")]), stopping_terms)
  expect report.verdict == :suitable
  expect report_on(saver(List.filled(1000, plan_of(0.5, until: "9999-12-01"))), stopping_terms)
    == report
}

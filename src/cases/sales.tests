// The owner's cases about a sale that pays for the purchase.
import /src/examples {
  codes, earner, example_application, example_switch, messages, report_on, stopping_terms, up_to,
}
import /src/holdings { Holding }
import /src/limits { Range }
import /src/money { Amount, Money }
import /src/portfolio { PortfolioError }
import /src/report { Report }
import /src/sale { Sale }
import /src/samples { date, plan_of }
import /src/suitability { Application }
import /src/wording { Reason }

fn seller(product: Str, amount: Amount) -> Application {
  var application = example_application()
  application.sale = Sale { product, amount }
  application
}

fn held_in(class: Str, report: Report) -> Money? {
  report.exposures.classes.first_where(row => row.name == class)?.held
}

test "selling her shares makes the purchase suitable" {
  report = report_on(seller("world-shares", 5000))
  expect report.verdict == :suitable and report.passing == up_to(20_689.65)
  expect ["equity", "bond", "property"].map(class => held_in(class, report)) == [9000, 6000, 5000]
}

test "selling too little leaves her short, however her shares are divided among holdings" {
  var application = seller("world-shares", 4000)
  report = report_on(application)
  expect report.verdict == :unsuitable and report.passing == up_to(19_137.93)
  expect report.extra_saving == 6.95
  expect messages(report.against + report.to_clarify) == [
    `By "house deposit" you need 39,000.00 for your goals and reserve. After "market crash" you would have 38,750.00 that isn't locked.`,
  ]

  application.customer.holdings[0].amount = 3000
  application.customer.holdings.push(Holding {
    product: "world-shares",
    amount: 2000,
    locked_until: each(none, date("2020-01-01"), date("2027-01-09")),
  })

  expect report_on(application) == report
}

test "a sale of 0 gets the same report as no sale" {
  report = report_on(seller("world-shares", 0))
  expect report == report_on(example_application())
  expect report.verdict == :unsuitable and report.passing == up_to(12_931.03)
  expect report.extra_saving == 56.95
}

test "she can't sell her retirement fund to pay for the house while anything in it is locked" {
  var application = seller("retirement", each(0.01, 15_000, 20_000))
  application.customer.holdings[1].locked_until = each(none, date("2050-01-01"))
  expect report_on(application) fails PortfolioError.too_little_to_sell("retirement", 0)
}

// She has 6,000 in cash and 50,000 in shares, and buys treasury.
fn switch(sold: Amount?, bought: Amount) -> Report {
  var application = example_switch()
  application.sale = sold.map(amount => Sale { product: "world-shares", amount })
  application.purchase.amount = bought
  report_on(application)
}

test "a switch from shares to bonds cures her, and she can't buy a cent more than she sells" {
  without = switch(none, 20_000)
  expect without.verdict == :unsuitable
  expect codes(without.against) == ["cash", "reserve", "bearable_loss", "bearable_loss"]

  report = report_on(example_switch())
  expect report.verdict == :suitable and report.passing == Range { min: 0.01, max: 20_000 }
  expect held_in("equity", report) == 30_000

  more = switch(20_000, 20_000.01)
  expect more.verdict == :unsuitable
  expect more.against == [
    Reason {
      code: "reserve",
      message: "You need 6,000.00 in cash for emergencies, and would have 5,999.99 left.",
    },
  ]
}

test "a switch that's too small to cure her is refused" {
  report = switch(10_000, 10_000)
  expect report.verdict == :unsuitable and report.passing is none and report.not_ruled_out is none
  expect messages(report.against + report.to_clarify)
    == [`In "market crash" you would lose 18,500.00, and you can bear 15,000.00.`]
}

test "her sale and the payments that a crash doesn't stop count toward a goal together" {
  var application = earner(3000, [plan_of(20)])
  application.customer.holdings[1].locked_until = none
  application.sale = Sale { product: "world-shares", amount: 2000 }
  report = report_on(application, stopping_terms)
  expect report.verdict == :unsuitable and report.passing == up_to(18_103.44)
  expect report.extra_saving == 18.34
  expect messages(report.against + report.to_clarify) == [
    `By "house deposit" you need 39,000.00 for your goals and reserve. After "market crash" you would have 38,450.00 that isn't locked. That includes 600.00 that you have yet to save.`,
  ]
}

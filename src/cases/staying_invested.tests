// The owner's cases about a goal that's due before she plans to sell.
import /src/examples { example_application, example_terms, report_on, up_to }
import /src/goals { Goal }
import /src/holdings { Holding }
import /src/money { Amount }
import /src/report { Report }
import /src/samples { date }
import /src/wording { Reason }

const shares = Holding { product: "world-shares", amount: 30_000 }

// She plans to stay invested for ten years, and needs 30,000 for a house in one.
fn buy_before_house(cash: Amount, holdings: [Holding], amount: Amount) -> Report {
  var terms = example_terms()
  terms.criteria.max_issuer_share = 100

  var application = example_application()
  application.purchase = Holding { product: "balanced", amount }
  edit customer = application.customer
  customer.cash = cash
  customer.holdings = holdings
  customer.goals = [Goal { name: "house", date: date("2028-01-09"), amount: 30_000 }]
  customer.questionnaire.bearable_loss = 20_000
  customer.questionnaire.invest_until = date("2037-01-09")
  report_on(application, terms)
}

test "she's asked once about a sale that a crash would force" {
  report = buy_before_house(26_000, [shares], 20_000)
  expect report.verdict == :needs_clarification and report.against == []
  expect report.to_clarify == [
    Reason {
      code: "goal_before_horizon",
      message: `You plan to stay invested past "house", but need 36,000.00 by then, and after "market crash" your other free money would be 22,500.00.`,
    },
  ]

  expect report.passing == up_to(6500)
  expect report.not_ruled_out == up_to(20_000)
}

test "she may buy up to the cent that a crash would force her to sell" {
  expect buy_before_house(26_000, [shares], 6500).verdict == :suitable
  expect buy_before_house(26_000, [shares], 6500.01).verdict == :needs_clarification
}

test "no scenario is named if her other money is all in cash" {
  report = buy_before_house(56_000, [], 25_000)
  expect report.verdict == :needs_clarification and report.against == []
  expect report.to_clarify == [
    Reason {
      code: "goal_before_horizon",
      message: `You plan to stay invested past "house", but need 36,000.00 by then, and your other free money is 31,000.00.`,
    },
  ]

  expect report.passing == up_to(20_000)
}

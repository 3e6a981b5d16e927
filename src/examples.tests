// The owner's cases. Each starts from the files in examples/.
import json
import ./bank { Bank, Knowledge, Terms }
import ./goals { Goal }
import ./limits { Range }
import ./money { Amount, Percent }
import ./portfolio { Holding }
import ./questionnaire { Experience }
import ./report { Report }
import ./samples { date }
import ./suitability { Application, Assessment, assess }
import ./wording { Reason }

const terms_json: [u8] = embed "../examples/bank.json"
const application_json: [u8] = embed "../examples/application.json"

// She buys 2,000 of a fund that's 45% equity, 30% bond and 25% property, and she knows equity.
fn buy_retirement(negligible_share: Percent, bond: Knowledge?, property: Knowledge?) -> Assessment {
  var terms = json.decode_strict<Terms>(terms_json)
  terms.criteria.negligible_share = negligible_share

  var application = json.decode_strict<Application>(application_json)
  application.purchase = Holding { product: "retirement", amount: 2000 }
  edit experience = application.customer.questionnaire.experience
  experience.retain((class, _) => class == "equity")
  if bond is some(knowledge) { experience["bond"] = Experience { knowledge } }
  if property is some(knowledge) { experience["property"] = Experience { knowledge } }
  assess(Bank.new(terms), application)
}

test "classes that she knows too little of are unsuitable if together they're above the share" {
  assessment = buy_retirement(each(30, 54.9999), :unfamiliar, :unfamiliar)
  expect assessment.verdict == :unsuitable and assessment.broken == []
  expect assessment.mismatches.size == 2
  expect assessment.mismatches.has(:lacks_knowledge("bond", :informed, :unfamiliar))
  expect assessment.mismatches.has(:lacks_knowledge("property", :experienced, :unfamiliar))
  expect assessment.questions == [] and assessment.doubts == []
  expect assessment.passing is none and assessment.not_ruled_out is none
}

test "exactly the negligible share may be in classes that she doesn't know" {
  assessment = buy_retirement(55, :unfamiliar, :unfamiliar)
  expect assessment.verdict == :suitable
  expect assessment.passing == Range { min: 0.01, max: 8021.39 }
}

test "she's asked about a class that could take those that she doesn't know above the share" {
  assessment = buy_retirement(30, :unfamiliar, none)
  expect assessment.verdict == :needs_clarification
  expect assessment.mismatches == [] and assessment.broken == []
  expect assessment.questions == [:knowledge_unanswered("property")] and assessment.doubts == []
  expect assessment.passing is none
  expect assessment.not_ruled_out == Range { min: 0.01, max: 8021.39 }

  questions = buy_retirement(30, none, none).questions
  expect questions.size == 2
  expect questions.has(:knowledge_unanswered("bond"))
  expect questions.has(:knowledge_unanswered("property"))
}

test "she isn't asked about a negligible class if she knows the rest" {
  assessment = buy_retirement(30, :informed, none)
  expect assessment.verdict == :suitable and assessment.questions == []
}

// She plans to stay invested for ten years, and needs 30,000 for a house in one.
fn buy_before_house(cash: Amount, holdings: [Holding], amount: Amount) -> Report {
  var terms = json.decode_strict<Terms>(terms_json)
  terms.criteria.max_issuer_share = 100

  var application = json.decode_strict<Application>(application_json)
  application.purchase = Holding { product: "balanced", amount }
  edit customer = application.customer
  customer.cash = cash
  customer.holdings = holdings
  customer.goals = [Goal { name: "house", date: date("2028-01-09"), amount: 30_000 }]
  customer.questionnaire.bearable_loss = 20_000
  customer.questionnaire.invest_until = date("2037-01-09")
  Report.new(assess(Bank.new(terms), application))
}

const shares = Holding { product: "world-shares", amount: 30_000 }

test "she's asked once about a sale that a crash would force" {
  report = buy_before_house(26_000, [shares], 20_000)
  expect report.verdict == :needs_clarification and report.against == []
  expect report.to_clarify == [
    Reason {
      code: "goal_before_horizon",
      message: `You plan to stay invested past "house", but need 36,000.00 by then, and after "market crash" your other free money would be 22,500.00.`,
    },
  ]

  expect report.passing == Range { min: 500, max: 6500 }
  expect report.not_ruled_out == Range { min: 500, max: 20_000 }
}

test "she may buy up to the cent that a crash would force her to sell" {
  expect buy_before_house(26_000, [shares], 6500).verdict == :suitable
  expect buy_before_house(26_000, [shares], 6500.01).verdict == :needs_clarification
}

test "no scenario is named if her other money is all in cash" {
  report = buy_before_house(56_000, [], 25_000)
  expect report.verdict == :needs_clarification and report.against == []
  expect report.to_clarify == [
    Reason {
      code: "goal_before_horizon",
      message: `You plan to stay invested past "house", but need 36,000.00 by then, and your other free money is 31,000.00.`,
    },
  ]

  expect report.passing == Range { min: 500, max: 20_000 }
}

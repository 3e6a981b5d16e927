// The owner's cases about classes that she may not know.
import /src/bank { Bank, Knowledge }
import /src/examples { example_application, example_terms }
import /src/holdings { Holding }
import /src/limits { Range }
import /src/money { Percent }
import /src/questionnaire { Experience }
import /src/samples { date }
import /src/suitability { Assessment, assess }

// She buys 2,000 of a fund that's 45% equity, 30% bond and 25% property, and she knows equity.
// She can wait until it's free, so it does nothing for her deposit.
fn buy_retirement(negligible_share: Percent, bond: Knowledge?, property: Knowledge?) -> Assessment {
  var terms = example_terms()
  terms.criteria.negligible_share = negligible_share

  var application = example_application()
  application.purchase = Holding { product: "retirement", amount: 2000 }
  application.customer.questionnaire.invest_until = date("2035-01-01")
  edit experience = application.customer.questionnaire.experience
  experience.retain((class, _) => class == "equity")
  if bond is some(knowledge) { experience["bond"] = Experience { knowledge } }
  if property is some(knowledge) { experience["property"] = Experience { knowledge } }
  assess(Bank.new(terms), application)
}

test "classes that she knows too little of are unsuitable if together they're above the share" {
  assessment = buy_retirement(each(30, 54.9999), :unfamiliar, :unfamiliar)
  expect assessment.verdict == :unsuitable and assessment.broken == []
  expect assessment.mismatches.size == 2
  expect assessment.mismatches.has(:lacks_knowledge("bond", :informed, :unfamiliar))
  expect assessment.mismatches.has(:lacks_knowledge("property", :experienced, :unfamiliar))
  expect assessment.questions == [] and assessment.doubts == []
  expect assessment.passing is none and assessment.not_ruled_out is none
}

test "exactly the negligible share may be in classes that she doesn't know" {
  assessment = buy_retirement(55, :unfamiliar, :unfamiliar)
  expect assessment.verdict == :suitable
  expect assessment.passing == Range { min: 0.01, max: 3750 }
}

test "she's asked about a class that could take those that she doesn't know above the share" {
  assessment = buy_retirement(30, :unfamiliar, none)
  expect assessment.verdict == :needs_clarification
  expect assessment.mismatches == [] and assessment.broken == []
  expect assessment.questions == [:knowledge_unanswered("property")] and assessment.doubts == []
  expect assessment.passing is none
  expect assessment.not_ruled_out == Range { min: 0.01, max: 3750 }

  questions = buy_retirement(30, none, none).questions
  expect questions.size == 2
  expect questions.has(:knowledge_unanswered("bond"))
  expect questions.has(:knowledge_unanswered("property"))
}

test "she isn't asked about a negligible class if she knows the rest" {
  assessment = buy_retirement(30, :informed, none)
  expect assessment.verdict == :suitable and assessment.questions == []
}

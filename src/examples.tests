// The owner's cases. Each starts from the files in examples/.
import json
import ./bank { Bank, Knowledge, Terms }
import ./limits { Range }
import ./money { Percent }
import ./portfolio { Holding }
import ./questionnaire { Experience }
import ./suitability { Application, Assessment, assess }

const terms_json: [u8] = embed "../examples/bank.json"
const application_json: [u8] = embed "../examples/application.json"

// She buys 2,000 of a fund that's 45% equity, 30% bond and 25% property, and she knows equity.
fn buy_retirement(negligible_share: Percent, bond: Knowledge?, property: Knowledge?) -> Assessment {
  var terms = json.decode_strict<Terms>(terms_json)
  terms.criteria.negligible_share = negligible_share

  var application = json.decode_strict<Application>(application_json)
  application.purchase = Holding { product: "retirement", amount: 2000 }
  edit experience = application.customer.questionnaire.experience
  experience.retain((class, _) => class == "equity")
  if bond is some(knowledge) { experience["bond"] = Experience { knowledge } }
  if property is some(knowledge) { experience["property"] = Experience { knowledge } }
  assess(Bank.new(terms), application)
}

test "classes that she knows too little of are unsuitable if together they're above the share" {
  assessment = buy_retirement(each(30, 54.9999), :unfamiliar, :unfamiliar)
  expect assessment.verdict == :unsuitable and assessment.broken == []
  expect assessment.mismatches.size == 2
  expect assessment.mismatches.has(:lacks_knowledge("bond", :informed, :unfamiliar))
  expect assessment.mismatches.has(:lacks_knowledge("property", :experienced, :unfamiliar))
  expect assessment.questions == [] and assessment.doubts == []
  expect assessment.passing is none and assessment.not_ruled_out is none
}

test "exactly the negligible share may be in classes that she doesn't know" {
  assessment = buy_retirement(55, :unfamiliar, :unfamiliar)
  expect assessment.verdict == :suitable
  expect assessment.passing == Range { min: 0.01, max: 8021.39 }
}

test "she's asked about a class that could take those that she doesn't know above the share" {
  assessment = buy_retirement(30, :unfamiliar, none)
  expect assessment.verdict == :needs_clarification
  expect assessment.mismatches == [] and assessment.broken == []
  expect assessment.questions == [:knowledge_unanswered("property")] and assessment.doubts == []
  expect assessment.passing is none
  expect assessment.not_ruled_out == Range { min: 0.01, max: 8021.39 }

  questions = buy_retirement(30, none, none).questions
  expect questions.size == 2
  expect questions.has(:knowledge_unanswered("bond"))
  expect questions.has(:knowledge_unanswered("property"))
}

test "she isn't asked about a negligible class if she knows the rest" {
  assessment = buy_retirement(30, :informed, none)
  expect assessment.verdict == :suitable and assessment.questions == []
}

import ./catalog { Catalog }
import ./holdings { Holding }
import ./questionnaire { Experience }
import ./samples { buying, fund, sample_answers, sample_terms, today }

const criteria = sample_terms().criteria

test "she has to know each class that's inside the fund, unless it's a negligible part" {
  var answers = sample_answers()
  expect knowledge_mismatches(buying("mixed"), criteria, answers) == []

  answers.experience["equity"] = Experience { knowledge: :informed }
  lacking: List<Mismatch> = [:lacks_knowledge("equity", :experienced, :informed)]
  expect knowledge_mismatches(buying("mixed"), criteria, answers) == lacking
  expect knowledge_mismatches(
    buying("mixed"),
    Criteria { ..criteria, negligible_share: 49.9999 },
    answers,
  ) == lacking
  expect knowledge_mismatches(
    buying("mixed"),
    Criteria { ..criteria, negligible_share: 50 },
    answers,
  ) == []
}

test "she's asked only about classes that the purchase needs her to know" {
  held = [Holding { product: "shares", amount: 100 }]
  expect knowledge_questions(buying("bund", held), criteria, Questionnaire {})
    == [:knowledge_unanswered("bond")]
  expect knowledge_questions(buying("deposit"), criteria, Questionnaire {}) == []
  expect knowledge_questions(buying("mixed"), criteria, sample_answers()) == []
}

test "every class that she lacks is named, however small, unless the purchase has none of it" {
  var terms = sample_terms()
  terms.products["skewed"] = fund([("acme", 99.9999), ("bund", 0.0001)])
  terms.products["no_bonds"] = fund([("acme", 100), ("bund", 0)])
  catalog = Catalog.new(terms.products)
  held = [Holding { product: "bund", amount: 100 }]
  (product, count) = each(("skewed", 2), ("no_bonds", 1))
  portfolio = Portfolio.new(catalog, today, 1, held, Holding { product, amount: 0.01 })
  lenient = Criteria { ..criteria, negligible_share: 10 }
  expect knowledge_questions(portfolio, lenient, Questionnaire {}).size == count

  var answers = Questionnaire {}
  for class in ["bond", "equity"] {
    answers.experience[class] = Experience { knowledge: :unfamiliar }
  }

  expect knowledge_mismatches(portfolio, lenient, answers).size == count
}

test "she's asked about an unanswered class even if the others already refuse her" {
  var answers = Questionnaire {}
  answers.experience["equity"] = Experience { knowledge: :informed }
  expect knowledge_mismatches(buying("mixed"), criteria, answers).size == 1
  expect knowledge_questions(buying("mixed"), criteria, answers) == [:knowledge_unanswered("bond")]
}

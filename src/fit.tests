import ./catalog { Catalog }
import ./goals { Goal }
import ./limits { range_meeting }
import ./money { Amount }
import ./portfolio { Holding }
import ./questionnaire { Experience }
import ./samples { date, fund, plan_of, sample_answers, sample_portfolio, sample_terms, today }

const criteria = sample_terms().criteria

fn buying(product: Str, holdings: [Holding] = []) -> Portfolio {
  sample_portfolio(10_000, holdings, product)
}

fn most(found: [Limit]) -> Amount? { range_meeting(found)?.max }

test "she has to know each class that's inside the fund, unless it's a negligible part" {
  var answers = sample_answers()
  expect knowledge_mismatches(buying("mixed"), criteria, answers) == []

  answers.experience["equity"] = Experience { knowledge: :informed }
  lacking: List<Mismatch> = [:lacks_knowledge("equity", :experienced, :informed)]
  expect knowledge_mismatches(buying("mixed"), criteria, answers) == lacking
  expect knowledge_mismatches(
    buying("mixed"),
    Criteria { ..criteria, negligible_share: 49.9999 },
    answers,
  ) == lacking
  expect knowledge_mismatches(
    buying("mixed"),
    Criteria { ..criteria, negligible_share: 50 },
    answers,
  ) == []
}

test "she's asked only about classes that the purchase needs her to know" {
  held = [Holding { product: "shares", amount: 100 }]
  expect knowledge_questions(buying("bund", held), criteria, Questionnaire {})
    == [:knowledge_unanswered("bond")]
  expect knowledge_questions(buying("deposit"), criteria, Questionnaire {}) == []
  expect knowledge_questions(buying("mixed"), criteria, sample_answers()) == []
}

test "every class that she lacks is named, however small, unless the purchase has none of it" {
  var terms = sample_terms()
  terms.products["skewed"] = fund([("acme", 99.9999), ("bund", 0.0001)])
  terms.products["no_bonds"] = fund([("acme", 100), ("bund", 0)])
  catalog = Catalog.new(terms.products)
  held = [Holding { product: "bund", amount: 100 }]
  (product, count) = each(("skewed", 2), ("no_bonds", 1))
  portfolio = Portfolio.new(catalog, today, 1, held, Holding { product, amount: 0.01 })
  lenient = Criteria { ..criteria, negligible_share: 10 }
  expect knowledge_questions(portfolio, lenient, Questionnaire {}).size == count

  var answers = Questionnaire {}
  for class in ["bond", "equity"] {
    answers.experience[class] = Experience { knowledge: :unfamiliar }
  }

  expect knowledge_mismatches(portfolio, lenient, answers).size == count
}

test "she's asked about an unanswered class even if the others already refuse her" {
  var answers = Questionnaire {}
  answers.experience["equity"] = Experience { knowledge: :informed }
  expect knowledge_mismatches(buying("mixed"), criteria, answers).size == 1
  expect knowledge_questions(buying("mixed"), criteria, answers) == [:knowledge_unanswered("bond")]
}

test "no part of the purchase may be locked past her horizon" {
  portfolio = buying("part_locked")
  product = sample_terms().products["part_locked"]
  free_on = date("2032-01-01")
  before = date("2031-12-31")
  expect horizon_mismatches(portfolio, product, today, free_on) == []
  expect horizon_mismatches(portfolio, product, today, before)
    == [:locked_past_horizon(free_on, before)]
}

test "her horizon has to last for the recommended holding period" {
  product = Product { ..fund([]), recommended_months: 36 }
  portfolio = buying("shares")
  expect horizon_mismatches(portfolio, product, today, date("2030-01-09")) == []
  expect horizon_mismatches(portfolio, product, today, date("2030-01-08"))
    == [:horizon_too_short(36, 35)]
  expect horizon_mismatches(portfolio, product, date("2028-02-29"), date("2031-02-28")) == []
  expect horizon_mismatches(portfolio, product, date("9999-01-01"), date("9999-12-31"))
    == [:horizon_too_short(36, 11)]
}

test "she's told that she can wait for as long as a product that she may buy" {
  product = Product { ..fund([]), recommended_months: 37 }
  from = date("2028-02-29")
  expect horizon_mismatches(buying("shares"), product, from, date("2031-02-28"))
    == [:horizon_too_short(37, 36)]
}

test "a goal before her horizon has to be payable from her other free money" {
  house = Goal { name: "house", date: date("2030-01-01"), amount: 8000 }
  needs = Needs { today, goals: [house], reserve: 500, bearable_loss: none }
  portfolio = buying("shares", [Holding { product: "part_locked", amount: 400 }])
  scenarios = sample_terms().scenarios
  expect most(horizon_limits(portfolio, needs, scenarios, date("2030-01-02"))) == 1500
  expect horizon_limits(portfolio, needs, scenarios, house.date) == []
}

test "each goal names the scenario that leaves her least by its date, or the first of a tie" {
  goals = ["2028", "2029", "2030", "2031"].map(year => Goal {
    name: year,
    date: date("{year}-01-01"),
    amount: 0,
  })

  portfolio = buying("shares", [
    Holding { product: "deposit", amount: 100 },
    Holding { product: "bund", amount: 300, locked_until: goals[1].date },
    Holding { product: "acme", amount: 200, locked_until: goals[2].date },
    Holding { product: "bund", amount: 0.01, locked_until: goals[3].date },
  ])

  needs = Needs { today, goals, reserve: 0, bearable_loss: none }
  found = horizon_limits(portfolio, needs, sample_terms().scenarios, date("2040-01-01"))
  expect found.map(limit => limit.check) == [
    :goal_before_horizon("2028", none),
    :goal_before_horizon("2029", "rates"),
    :goal_before_horizon("2030", "crash"),
    :goal_before_horizon("2031", "rates"),
  ]

  expect found.map(limit => limit.measure(10_000).bound) == [100, 340, 520, 520]
}

test "the scenario that leaves her least is chosen with her saving, and may only stop a payment" {
  goals = ["2027-01-31", "2027-02-01", "2027-03-01", "2027-04-01", "2027-05-01"].map(day => Goal {
    name: day,
    date: date(day),
    amount: 0,
  })

  var scenarios = sample_terms().scenarios
  scenarios[1].months_without_saving = 3

  // Once the shares are free, a crash takes 90 more of them than rising rates do.
  portfolio =
    buying("shares", [Holding { product: "acme", amount: 300, locked_until: goals[2].date }])
  needs = Needs { today, goals, reserve: 0, bearable_loss: none, saving_plans: [plan_of(40)] }
  found = horizon_limits(portfolio, needs, scenarios, date("2040-01-01"))
  expect found.map(limit => limit.measure(10_000)).map(each => (each.check, each.bound, each.saved))
    == [
      (:goal_before_horizon("2027-01-31", none), 0, 0),
      (:goal_before_horizon("2027-02-01", "rates"), 0, 0),
      (:goal_before_horizon("2027-03-01", "crash"), 260, 80),
      (:goal_before_horizon("2027-04-01", "rates"), 270, 0),
      (:goal_before_horizon("2027-05-01", "rates"), 310, 40),
    ]
}

test "the tolerated loss is a share of all her money" {
  scenarios = sample_terms().scenarios
  shares = [Holding { product: "shares", amount: 2000 }]
  expect most(tolerance_limits(buying("shares", shares), scenarios, 10)) == 1000
  expect most(tolerance_limits(buying("shares", shares), scenarios, 5)) is none
  expect tolerance_limits(buying("deposit", shares), scenarios, 5) == []
}

test "an issuer's share counts what's hidden in her other funds" {
  var strict = Criteria { ..criteria, max_issuer_share: 10 }
  portfolio = buying("mixed", [Holding { product: "shares", amount: 2000 }])
  expect most(concentration_limits(portfolio, strict)) == 800

  strict.issuer_exceptions["Germany"] = 1
  expect most(concentration_limits(portfolio, strict)) == 240
}

test "a class's share is limited, but only where the purchase adds to it" {
  var strict = copy criteria
  strict.classes["equity"].max_share = 25
  held = [Holding { product: "acme", amount: 10_000 }]
  expect most(concentration_limits(buying("mixed"), strict)) == 5000
  expect most(concentration_limits(buying("mixed", held), strict)) is none
  expect most(concentration_limits(buying("bund", held), strict)) == 20_000
}

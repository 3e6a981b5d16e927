// Short ways to build the inputs that several modules' tests need.
import time { Date }
import ./bank { Bank, ClassCriteria, Criteria, Profile, Profiles, Scenario, Terms }
import ./catalog { Asset, Product }
import ./holdings { Holding }
import ./limits { Limit, range_meeting }
import ./money { Amount, Percent }
import ./needs { Needs }
import ./portfolio { Portfolio }
import ./questionnaire { Experience, Questionnaire, Willingness }
import ./review { Customer }
import ./saving { SavingPlan }

pub const today = date("2027-01-09")

pub fn date(text: Str) -> Date { Date.read(text) else panic("a test's dates are valid") }

pub fn plan_of(monthly: Amount, from: Str = "2027-02-01", until: Str = "2056-12-01") -> SavingPlan {
  SavingPlan { monthly, from: date(from), until: date(until) }
}

pub fn asset(class: Str, issuer: Str, locked_until: Date? = none) -> Product {
  Product { contents: :asset(Asset { class, issuer }), locked_until }
}

pub fn fund(parts: [(Text, Percent)], locked_until: Date? = none) -> Product {
  Product { contents: :fund(Map.of_pairs(parts)), locked_until }
}

// Its limits on concentration are 100%, so that a test only meets those that it sets.
pub fn sample_terms() -> Terms {
  Terms {
    products: Map.of_pairs([
      ("acme", asset("equity", "Acme")),
      ("globex", asset("equity", "Globex")),
      ("bund", asset("bond", "Germany")),
      ("deposit", asset("deposit", "Bank")),
      ("deposit_2032", asset("deposit", "Bank", locked_until: date("2032-01-01"))),
      ("shares", fund([("acme", 50), ("globex", 50)])),
      ("mixed", fund([("shares", 50), ("bund", 50)])),
      ("part_locked", fund([("deposit", 75), ("deposit_2032", 25)])),
    ]),
    criteria: Criteria {
      classes: Map.of_pairs([
        ("deposit", ClassCriteria { knowledge: :unfamiliar }),
        ("bond", ClassCriteria { knowledge: :informed }),
        ("equity", ClassCriteria { knowledge: :experienced }),
      ]),
      profiles: Profiles {
        cautious: Profile { min_loss: 0, max_loss: 10, objectives: [:preservation, :income] },
        balanced: Profile { min_loss: 5, max_loss: 30, objectives: [:income, :growth] },
        adventurous: Profile { min_loss: 20, max_loss: 100, objectives: [:growth, :speculation] },
      },
      reserve_months: 3,
      max_issuer_share: 100,
      trades_for_experience: 5,
    },
    scenarios: [
      Scenario {
        name: "crash",
        class_losses: Map.of_pairs([("deposit", 0), ("bond", 0), ("equity", 40)]),
      },
      Scenario {
        name: "rates",
        class_losses: Map.of_pairs([("deposit", 0), ("bond", 20), ("equity", 10)]),
      },
    ],
  }
}

// Her money under the sample terms, if she buys `product`.
pub fn sample_portfolio(cash: Amount, holdings: [Holding], product: Str) -> Portfolio {
  catalog = Bank.new(sample_terms()).catalog
  Portfolio.new(catalog, today, cash, holdings, Holding { product, amount: 0.01 })
}

// The same, with 10,000 in cash.
pub fn buying(product: Str, holdings: [Holding] = []) -> Portfolio {
  sample_portfolio(10_000, holdings, product)
}

pub fn most_allowed(found: [Limit]) -> Amount? { range_meeting(found)?.max }

pub const no_needs = Needs { today, goals: [], reserve: 0, bearable_loss: none }

// Answers that raise no question for a customer with 10,000 and no goals.
pub fn sample_answers() -> Questionnaire {
  Questionnaire {
    willingness: Willingness { attitude: :balanced, objective: :growth, tolerated_loss: 20 },
    bearable_loss: 1000,
    monthly_spending: 500,
    invest_until: date("2030-01-09"),
    experience: Map.of_pairs([
      ("bond", Experience { knowledge: :informed }),
      ("equity", Experience { knowledge: :experienced, trades: 5 }),
    ]),
  }
}

pub fn sample_customer() -> Customer {
  Customer { cash: 10_000, holdings: [], goals: [], questionnaire: sample_answers() }
}

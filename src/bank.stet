// The bank's side of a check: its products, its criteria and its loss scenarios.
import json { Json }
import time { Date }
import unicode
import ./catalog { Asset, Catalog, CatalogError, Product }
import ./money { Percent, whole }

// How well a customer knows a class of assets, from least to most.
pub type Knowledge = unfamiliar | informed | experienced

pub type Objective = preservation | income | growth | speculation
pub type Attitude = cautious | balanced | adventurous

// The other answers that go with an attitude to risk.
pub data Profile { min_loss: Percent, max_loss: Percent, objectives: List<Objective> }
  where min_loss <= max_loss, "has a min_loss above its max_loss"

pub data Profiles { cautious: Profile, balanced: Profile, adventurous: Profile }

internal fn Profiles.of(self, attitude: Attitude) -> Profile {
  // The claims about her answers use this too, so it's held to the order of the attitudes.
  claim result == [@cautious, @balanced, @adventurous][Int(attitude)]

  match attitude {
    :cautious => @cautious
    :balanced => @balanced
    :adventurous => @adventurous
  }
}

pub data ClassCriteria { knowledge: Knowledge, max_share: Percent = 100 }

// Each `max_share` is of all the customer's money, including her cash.
pub data Criteria {
  classes: Map<Text, ClassCriteria>,
  profiles: Profiles,
  reserve_months: u8,  // how many months of spending have to stay in cash
  max_issuer_share: Percent,
  issuer_exceptions: Map<Text, Percent> = Map(),  // in place of max_issuer_share
  trades_for_experience: u16 = 1,

  // This much of a purchase, in all, may be in classes that she doesn't know.
  negligible_share: Percent = 0,
}

pub type MonthCount = Int where it >= 0

// What each class of assets would lose, and any issuers that would fare worse than their class.
pub data Scenario {
  name: Text,
  class_losses: Map<Text, Percent>,
  issuer_losses: Map<Text, Percent> = Map(),
  months_without_saving: MonthCount = 0,  // from the application's date
}

// Payments up to and including this day are missed. It's none if it's past the calendar's end, and
// then they all are.
internal fn Scenario.last_day_without_saving(self, today: Date) -> Date? {
  today.plus_months(@months_without_saving)
}

// The millionths of an asset that a scenario takes. A Bank's scenarios leave out no class, but if
// one did, the claims would count that class as a total loss.
pub spec fn millionths_lost(scenario: Scenario, asset: Asset) -> Int {
  claim 0 <= result <= whole

  class_loss = scenario.class_losses.get(asset.class) else return whole
  max(class_loss.units, (scenario.issuer_losses.get(asset.issuer) else 0).units)
}

internal fn Scenario.class_loss(self, class: Str) -> Percent {
  proved require @class_losses.has(class)
  claim never panics

  @class_losses.get(class) else panic("a Bank's scenarios cover every class")
}

internal fn Scenario.loss_rate(self, asset: Asset) -> Percent {
  proved require @class_losses.has(asset.class)
  claim never panics
  claim result.units == millionths_lost(self, asset)

  class_loss = @class_loss(asset.class)
  if @issuer_losses.get(asset.issuer) is some(issuer_loss) and issuer_loss > class_loss {
    return issuer_loss
  }

  class_loss
}

// All that the bank provides, before it has been checked.
pub data Terms { products: Map<Text, Product>, criteria: Criteria, scenarios: List<Scenario> }

pub Terms is Json

// Each of these would let a risk go untested, so none has a default.
pub type TermsError =
  | no_scenarios
  | unknown_class(class: Text)
  | unknown_issuer(issuer: Text)
  | missing_loss(scenario: Text, class: Text)
  | look_alike_issuers(first: Text, second: Text)

TermsError is Shown {
  fn text(self) -> Text {
    match self {
      :no_scenarios => "there has to be at least one loss scenario"
      :unknown_class(class) => "the criteria don't list the class {class}"
      :unknown_issuer(issuer) => "no product has the issuer {issuer}"
      :missing_loss(scenario, class) => "scenario {scenario} gives no loss for the class {class}"
      :look_alike_issuers(first, second) =>
        "the issuers \"{first}\" and \"{second}\" differ only in spacing or capitals"
    }
  }
}

// Terms that have been checked. One Bank can serve any number of assessments.
pub type Bank {
  internal readonly catalog: Catalog,
  pub readonly criteria: Criteria,
  pub readonly scenarios: List<Scenario>,
}
  // Goals are tested once for each scenario, so with none they wouldn't be tested at all.
  claim @scenarios.size > 0
  // The criteria list each asset's class, and each scenario gives a loss for each class.
  claim every entry in @catalog.entries { has_listed_class(entry.product, @criteria) }
  claim every scenario in @scenarios { covers_every_class(scenario, @criteria) }

spec fn has_listed_class(product: Product, criteria: Criteria) -> Bool {
  if product.contents is :asset(asset) { criteria.classes.has(asset.class) }
}

spec fn covers_every_class(scenario: Scenario, criteria: Criteria) -> Bool {
  every class, _ in criteria.classes { scenario.class_losses.has(class) }
}

pub fn Bank.new(take terms: Terms) -> Bank fails TermsError | CatalogError {
  claim if succeeds {
    identical(result.criteria, terms.criteria)
      and identical(result.scenarios, terms.scenarios)
      and every entry in result.catalog.entries {
        identical(terms.products.get(entry.id), entry.product)
      }
  }

  if terms.scenarios.is_empty() { fail TermsError.no_scenarios }
  check_classes(terms)
  check_issuers(terms)
  Bank {
    catalog: Catalog.new(terms.products),
    criteria: terms.criteria,
    scenarios: terms.scenarios,
  }
}

fn check_classes(terms: Terms) {
  claim if succeeds {
    (every _, product in terms.products { has_listed_class(product, terms.criteria) })
      and every scenario in terms.scenarios { covers_every_class(scenario, terms.criteria) }
  }

  classes = terms.criteria.classes
  for _, product in terms.products {
    if product.contents is :asset(asset) and not classes.has(asset.class) {
      fail TermsError.unknown_class(asset.class)
    }
  }

  for scenario in terms.scenarios {
    for class, _ in scenario.class_losses {
      if not classes.has(class) { fail TermsError.unknown_class(class) }
    }

    for class, _ in classes {
      if not scenario.class_losses.has(class) { fail TermsError.missing_loss(scenario.name, class) }
    }
  }
}

// Returns what's left of a name once its white space and the case of its letters are ignored.
fn spelling_key(name: Str) -> Text {
  // Folding alone wouldn't pair the Turkish ı with I, or İ with i.
  unicode.fold_full(unicode.upper(unicode.words(name).join(""))).replace("i\u{307}", "i")
}

fn check_issuers(terms: Terms) {
  var known = Set<Text>(), spellings = Map<Text, Text>()
  for _, product in terms.products {
    :asset(asset) = product.contents else continue
    if not known.add(asset.issuer) { continue }
    first = spellings.get_or_insert(spelling_key(asset.issuer), asset.issuer)
    if first != asset.issuer { fail TermsError.look_alike_issuers(first, asset.issuer) }
  }

  named = terms.criteria.issuer_exceptions.keys()
    + terms.scenarios.flat_map(scenario => scenario.issuer_losses.keys())
  for issuer in named {
    if not known.has(issuer) { fail TermsError.unknown_issuer(issuer) }
  }
}

// The owner's cases. Each starts from the files in examples/.
import json
import ./bank { Bank, Knowledge, Terms, TermsError }
import ./goals { Goal }
import ./limits { Range }
import ./money { Amount, Money, Percent }
import ./portfolio { Holding, PortfolioError }
import ./questionnaire { Experience }
import ./report { Report }
import ./sale { Sale }
import ./samples { asset, date, fund, plan_of }
import ./saving { SavingPlan }
import ./suitability { Application, Assessment, assess }
import ./wording { Reason }

const terms_json: [u8] = embed "../examples/bank.json"
const application_json: [u8] = embed "../examples/application.json"

// She buys 2,000 of a fund that's 45% equity, 30% bond and 25% property, and she knows equity.
// She can wait until it's free, so it does nothing for her deposit.
fn buy_retirement(negligible_share: Percent, bond: Knowledge?, property: Knowledge?) -> Assessment {
  var terms = json.decode_strict<Terms>(terms_json)
  terms.criteria.negligible_share = negligible_share

  var application = json.decode_strict<Application>(application_json)
  application.purchase = Holding { product: "retirement", amount: 2000 }
  application.customer.questionnaire.invest_until = date("2035-01-01")
  edit experience = application.customer.questionnaire.experience
  experience.retain((class, _) => class == "equity")
  if bond is some(knowledge) { experience["bond"] = Experience { knowledge } }
  if property is some(knowledge) { experience["property"] = Experience { knowledge } }
  assess(Bank.new(terms), application)
}

test "classes that she knows too little of are unsuitable if together they're above the share" {
  assessment = buy_retirement(each(30, 54.9999), :unfamiliar, :unfamiliar)
  expect assessment.verdict == :unsuitable and assessment.broken == []
  expect assessment.mismatches.size == 2
  expect assessment.mismatches.has(:lacks_knowledge("bond", :informed, :unfamiliar))
  expect assessment.mismatches.has(:lacks_knowledge("property", :experienced, :unfamiliar))
  expect assessment.questions == [] and assessment.doubts == []
  expect assessment.passing is none and assessment.not_ruled_out is none
}

test "exactly the negligible share may be in classes that she doesn't know" {
  assessment = buy_retirement(55, :unfamiliar, :unfamiliar)
  expect assessment.verdict == :suitable
  expect assessment.passing == Range { min: 0.01, max: 3750 }
}

test "she's asked about a class that could take those that she doesn't know above the share" {
  assessment = buy_retirement(30, :unfamiliar, none)
  expect assessment.verdict == :needs_clarification
  expect assessment.mismatches == [] and assessment.broken == []
  expect assessment.questions == [:knowledge_unanswered("property")] and assessment.doubts == []
  expect assessment.passing is none
  expect assessment.not_ruled_out == Range { min: 0.01, max: 3750 }

  questions = buy_retirement(30, none, none).questions
  expect questions.size == 2
  expect questions.has(:knowledge_unanswered("bond"))
  expect questions.has(:knowledge_unanswered("property"))
}

test "she isn't asked about a negligible class if she knows the rest" {
  assessment = buy_retirement(30, :informed, none)
  expect assessment.verdict == :suitable and assessment.questions == []
}

// She plans to stay invested for ten years, and needs 30,000 for a house in one.
fn buy_before_house(cash: Amount, holdings: [Holding], amount: Amount) -> Report {
  var terms = json.decode_strict<Terms>(terms_json)
  terms.criteria.max_issuer_share = 100

  var application = json.decode_strict<Application>(application_json)
  application.purchase = Holding { product: "balanced", amount }
  edit customer = application.customer
  customer.cash = cash
  customer.holdings = holdings
  customer.goals = [Goal { name: "house", date: date("2028-01-09"), amount: 30_000 }]
  customer.questionnaire.bearable_loss = 20_000
  customer.questionnaire.invest_until = date("2037-01-09")
  Report.new(assess(Bank.new(terms), application))
}

const shares = Holding { product: "world-shares", amount: 30_000 }

test "she's asked once about a sale that a crash would force" {
  report = buy_before_house(26_000, [shares], 20_000)
  expect report.verdict == :needs_clarification and report.against == []
  expect report.to_clarify == [
    Reason {
      code: "goal_before_horizon",
      message: `You plan to stay invested past "house", but need 36,000.00 by then, and after "market crash" your other free money would be 22,500.00.`,
    },
  ]

  expect report.passing == Range { min: 500, max: 6500 }
  expect report.not_ruled_out == Range { min: 500, max: 20_000 }
}

test "she may buy up to the cent that a crash would force her to sell" {
  expect buy_before_house(26_000, [shares], 6500).verdict == :suitable
  expect buy_before_house(26_000, [shares], 6500.01).verdict == :needs_clarification
}

test "no scenario is named if her other money is all in cash" {
  report = buy_before_house(56_000, [], 25_000)
  expect report.verdict == :needs_clarification and report.against == []
  expect report.to_clarify == [
    Reason {
      code: "goal_before_horizon",
      message: `You plan to stay invested past "house", but need 36,000.00 by then, and your other free money is 31,000.00.`,
    },
  ]

  expect report.passing == Range { min: 500, max: 20_000 }
}

// The cases about saving. A crash stops it for six months.
fn saver(plans: [SavingPlan]) -> Application {
  var application = json.decode_strict<Application>(application_json)
  application.customer.saving_plans = plans
  application.customer.questionnaire.monthly_income = 3000
  application
}

fn report_on(application: Application) -> Report {
  var terms = json.decode_strict<Terms>(terms_json)
  terms.scenarios[0].months_without_saving = 6
  Report.new(assess(Bank.new(terms), application))
}

fn messages(reasons: [Reason]) -> List<Text> { reasons.map(reason => reason.message) }

fn up_to(most: Amount) -> Range { Range { min: 500, max: most } }

test "a plan covers her house deposit, to the cent" {
  without = report_on(saver([]))
  expect without.verdict == :unsuitable and without.to_clarify == []
  expect messages(without.against) == [
    `By "house deposit" you need 39,000.00 for your goals and reserve. After "market crash" you would have 36,950.00 that isn't locked.`,
    `By "house deposit" you need 39,000.00 for your goals and reserve. After "Acme fails" you would have 37,770.00 that isn't locked.`,
  ]

  expect without.extra_saving == 68.34

  enough = report_on(saver([plan_of(68.34, "2027-02-09")]))
  expect enough.verdict == :suitable and enough.passing == up_to(20_000.68)
  expect enough.extra_saving == 0

  short = report_on(saver([plan_of(68.33, "2027-02-09")]))
  expect short.verdict == :unsuitable and short.to_clarify == [] and short.extra_saving == 0.01
  expect messages(short.against) == [
    `By "house deposit" you need 39,000.00 for your goals and reserve. After "market crash" you would have 38,999.90 that isn't locked. That includes 2,049.90 that you have yet to save.`,
  ]
}

fn saving_for_retirement(plans: [SavingPlan]) -> Report {
  var application = saver(plans)
  application.customer.goals.push(Goal {
    name: "retirement",
    date: date("2057-01-09"),
    amount: 300_000,
  })

  report_on(application)
}

test "she can list her retirement if she saves enough for it" {
  without = saving_for_retirement([])
  expect without.passing is none and without.not_ruled_out is none
  expect without.extra_saving == 813.28

  report = saving_for_retirement([plan_of(900)])
  expect report.verdict == :suitable and report.passing == up_to(23_793.10)
}

test "saving too little for her retirement leaves her less to lose" {
  report = saving_for_retirement([plan_of(800)])
  expect report.verdict == :unsuitable
  expect messages(report.against) == [
    `By "retirement" you need 339,000.00 for your goals and reserve. After "market crash" you would have 333,500.00 that isn't locked. That includes 282,400.00 that you have yet to save.`,
  ]
  expect messages(report.to_clarify)
    == ["You say that you can bear to lose 15,000.00, but your goals and reserve leave 8,400.00."]
  expect report.passing is none and report.not_ruled_out == up_to(1034.48)
  expect report.extra_saving == 15.54
}

fn saving_for_car(day: Str) -> Report {
  var application = saver([plan_of(1000, "2026-10-31", "2028-02-29")])
  application.customer.goals = [Goal { name: "car", date: date(day), amount: 39_000 }]
  report_on(application)
}

test "a payment on a goal's date counts toward it, and a later one doesn't" {
  report = saving_for_car("2028-02-29")
  expect report.verdict == :unsuitable
  expect messages(report.against) == [
    `By "car" you need 45,000.00 for your goals and reserve. After "market crash" you would have 44,950.00 that isn't locked. That includes 8,000.00 that you have yet to save.`,
  ]
  expect messages(report.to_clarify) == [
    `You plan to stay invested past "car", but need 45,000.00 by then, and after "market crash" your other free money would be 30,750.00. That includes 8,000.00 that you have yet to save.`,
  ]
  expect report.passing == up_to(5750) and report.not_ruled_out == up_to(19_827.58)
  expect report.extra_saving == 2035.72

  earlier = saving_for_car("2028-02-28")
  expect earlier.against.size == 1 and earlier.to_clarify.size == 1
  expect messages(earlier.against + earlier.to_clarify)
    .all(message => message.ends_with("That includes 7,000.00 that you have yet to save."))
  expect earlier.passing == up_to(4750)
}

fn saving_in_cash(day: Str) -> Report {
  var application = saver([plan_of(1000, "2027-01-09")])
  application.customer.cash = 60_000
  application.customer.holdings = []
  application.customer.goals = [Goal { name: "car", date: date(day), amount: 36_000 }]
  application.purchase.amount = 25_000
  report_on(application)
}

test "a scenario that only stops her payments is named" {
  report = saving_in_cash("2028-01-09")
  expect report.verdict == :needs_clarification and report.passing == up_to(24_000)
  expect report.extra_saving == 166.67
  expect messages(report.to_clarify) == [
    `You plan to stay invested past "car", but need 42,000.00 by then, and after "market crash" your other free money would be 41,000.00. That includes 6,000.00 that you have yet to save.`,
  ]

  sooner = saving_in_cash("2027-07-09")
  expect sooner.verdict == :needs_clarification and sooner.passing == up_to(18_000)
  expect sooner.extra_saving is none
  expect messages(sooner.to_clarify) == [
    `You plan to stay invested past "car", but need 42,000.00 by then, and after "market crash" your other free money would be 35,000.00.`,
  ]
}

test "she's asked about the first month in which her plans are above what her income leaves" {
  report = report_on(saver([plan_of(600), plan_of(400.01, "2028-03-20", "2028-12-20")]))
  expect report.verdict == :needs_clarification and report.against == []
  expect report.to_clarify == [
    Reason {
      code: "saving_above_income",
      message: "You plan to save 1,000.01 in 2028-03, but your income leaves 1,000.00 after spending.",
    },
  ]
  expect report.passing is none and report.not_ruled_out == up_to(23_793.10)

  exact = report_on(saver([plan_of(600), plan_of(400, "2028-03-20", "2028-12-20")]))
  expect exact.verdict == :suitable
}

test "she's asked for her income, unless her plan has ended" {
  var application = saver([plan_of(600)])
  application.customer.questionnaire.monthly_income = none
  report = report_on(application)
  expect report.against == []
    and report.to_clarify == [
      Reason {
        code: "monthly_income_unanswered",
        message: "How much do you earn in a month, after tax?",
      },
    ]

  application.customer.saving_plans = [plan_of(600, "2020-01-09", "2027-01-09")]
  ended = report_on(application)
  expect ended.to_clarify == [] and ended.passing == up_to(12_931.03)
}

fn without_goals(amount: Amount) -> Application {
  var application = saver([plan_of(1000)])
  application.customer.cash = 10_000
  application.customer.goals = []
  application.purchase.amount = amount
  application
}

test "saving doesn't pay for the purchase or the reserve" {
  report = report_on(without_goals(4000.01))
  expect report.verdict == :unsuitable and report.passing == up_to(4000)
  expect report.extra_saving == 0
  expect report.against.map(reason => reason.code) == ["reserve"] and report.to_clarify == []
}

test "saving doesn't let her bear to lose more than she has above her reserve" {
  var application = without_goals(4000)
  application.customer.questionnaire.bearable_loss = 29_000.01
  report = report_on(application)
  expect report.against == []
    and messages(report.to_clarify) == [
      "You say that you can bear to lose 29,000.01, but your goals and reserve leave 29,000.00.",
    ]
}

test "a thousand small plans that never end come to the same as one" {
  report = report_on(saver([plan_of(500, until: "9999-12-01")]))
  expect report.verdict == :suitable
  expect report_on(saver(List.filled(1000, plan_of(0.5, until: "9999-12-01")))) == report
}

// The cases about a sale.
fn seller(product: Str, amount: Amount) -> Application {
  var application = json.decode_strict<Application>(application_json)
  application.sale = Sale { product, amount }
  application
}

fn example_report(application: Application) -> Report {
  Report.new(assess(Bank.new(json.decode_strict<Terms>(terms_json)), application))
}

fn held_in(class: Str, report: Report) -> Money? {
  report.exposures.classes.first_where(row => row.name == class)?.held
}

test "selling her shares makes the purchase suitable" {
  report = example_report(seller("world-shares", 5000))
  expect report.verdict == :suitable and report.passing == up_to(20_689.65)
  expect ["equity", "bond", "property"].map(class => held_in(class, report)) == [9000, 6000, 5000]
}

test "selling too little leaves her short, however her shares are divided among holdings" {
  var application = seller("world-shares", 4000)
  report = example_report(application)
  expect report.verdict == :unsuitable and report.passing == up_to(19_137.93)
  expect report.extra_saving == 6.95
  expect messages(report.against + report.to_clarify) == [
    `By "house deposit" you need 39,000.00 for your goals and reserve. After "market crash" you would have 38,750.00 that isn't locked.`,
  ]

  application.customer.holdings[0].amount = 3000
  application.customer.holdings.push(Holding {
    product: "world-shares",
    amount: 2000,
    locked_until: each(none, date("2020-01-01"), date("2027-01-09")),
  })

  expect example_report(application) == report
}

// She has 6,000 in cash and 50,000 in shares, and buys treasury.
fn switch(sold: Amount?, bought: Amount) -> Report {
  var application = json.decode_strict<Application>(application_json)
  application.customer.cash = 6000
  application.customer.goals = []
  application.customer.holdings = [Holding { product: "world-shares", amount: 50_000 }]
  application.sale = sold.map(amount => Sale { product: "world-shares", amount })
  application.purchase = Holding { product: "treasury", amount: bought }
  example_report(application)
}

test "a switch from shares to bonds cures her, and she can't buy a cent more than she sells" {
  without = switch(none, 20_000)
  expect without.verdict == :unsuitable
  expect without.against.map(reason => reason.code)
    == ["cash", "reserve", "bearable_loss", "bearable_loss"]

  report = switch(20_000, 20_000)
  expect report.verdict == :suitable and report.passing == Range { min: 0.01, max: 20_000 }
  expect held_in("equity", report) == 30_000

  more = switch(20_000, 20_000.01)
  expect more.verdict == :unsuitable
  expect more.against == [
    Reason {
      code: "reserve",
      message: "You need 6,000.00 in cash for emergencies, and would have 5,999.99 left.",
    },
  ]
}

test "a switch that's too small to cure her is refused" {
  report = switch(10_000, 10_000)
  expect report.verdict == :unsuitable and report.passing is none and report.not_ruled_out is none
  expect messages(report.against + report.to_clarify)
    == [`In "market crash" you would lose 18,500.00, and you can bear 15,000.00.`]
}

test "a sale of 0 gets the same report as no sale" {
  report = example_report(seller("world-shares", 0))
  expect report == example_report(json.decode_strict<Application>(application_json))
  expect report.verdict == :unsuitable and report.passing == up_to(12_931.03)
  expect report.extra_saving == 56.95
}

test "she can't sell her retirement fund to pay for the house while anything in it is locked" {
  var application = seller("retirement", each(0.01, 15_000, 20_000))
  application.customer.holdings[1].locked_until = each(none, date("2050-01-01"))
  expect example_report(application) fails PortfolioError.too_little_to_sell("retirement", 0)
}

// The cases about a lock inside a fund. Her retirement fund has no lock of its own.
fn with_deposit_on(day: Str) -> Report {
  var application = json.decode_strict<Application>(application_json)
  application.customer.holdings[1].locked_until = none
  application.customer.goals[0].date = date(day)
  example_report(application)
}

fn codes(reasons: [Reason]) -> List<Text> { reasons.map(reason => reason.code) }

test "none of her retirement fund counts toward a goal until all of it is free" {
  report = with_deposit_on("2030-01-09")
  expect report.verdict == :unsuitable and codes(report.against) == ["goal", "goal"]
  expect report.passing == up_to(12_931.03) and report.extra_saving == 56.95
  expect report == example_report(json.decode_strict<Application>(application_json))

  last_day = with_deposit_on("2034-12-31")
  expect last_day.verdict == :unsuitable and last_day.passing == up_to(12_931.03)
  expect last_day.extra_saving == 21.58

  free = with_deposit_on("2035-01-01")
  expect free.verdict == :suitable and free.passing == up_to(23_793.10)
}

// She has 50,000 in cash, and puts 40,000 in a fund of treasury and offices.
fn cash_buyer() -> Application {
  var application = json.decode_strict<Application>(application_json)
  application.purchase = Holding { product: "steady", amount: 40_000 }
  application.customer.cash = 50_000
  application.customer.holdings = []
  application.customer.questionnaire.bearable_loss = 10_000
  application
}

fn report_with_offices(share: Percent, application: Application) -> Report {
  var terms = json.decode_strict<Terms>(terms_json)
  terms.criteria.negligible_share = 1
  terms.products["steady"] = fund([("treasury", 100 - share), ("harbor-offices", share)])
  Report.new(assess(Bank.new(terms), application))
}

test "a purchase with a negligible locked part is wholly locked" {
  report = report_with_offices(0.5, cash_buyer())
  expect report.verdict == :unsuitable and report.to_clarify == []
  expect report.passing is none and report.not_ruled_out is none and report.extra_saving == 805.56
  expect messages(report.against) == [
    "Money in the purchase is locked until 2035-01-01, and you may need it on 2030-01-09.",
    `By "house deposit" you need 39,000.00 for your goals and reserve. After "market crash" you would have 10,000.00 that isn't locked.`,
    `By "house deposit" you need 39,000.00 for your goals and reserve. After "rates rise" you would have 10,000.00 that isn't locked.`,
    `By "house deposit" you need 39,000.00 for your goals and reserve. After "Acme fails" you would have 10,000.00 that isn't locked.`,
  ]
}

test "a part with a weight of 0% locks nothing" {
  report = report_with_offices(0, cash_buyer())
  expect report.verdict == :suitable and report.passing == Range { min: 0.01, max: 44_000 }
}

test "the negligible share doesn't excuse a lock past her horizon" {
  var application = cash_buyer()
  application.customer.goals = []
  report = report_with_offices(0.5, application)
  expect report.verdict == :unsuitable
  expect codes(report.against + report.to_clarify) == ["locked_past_horizon"]

  application.customer.questionnaire.invest_until = date("2035-01-01")
  patient = report_with_offices(0.5, application)
  expect patient.verdict == :suitable and patient.passing == Range { min: 0.01, max: 44_000 }
}

// The cases about an issuer's name. She buys 10,000 of acme-bond.
fn terms_with_issuer(id: Str, issuer: Str) -> Terms {
  var terms = json.decode_strict<Terms>(terms_json)
  terms.products[id] = asset("bond", issuer)
  terms
}

test "a bank that spells Acme in two ways is refused, whether or not she has that asset" {
  issuer = each("Acme ", "ACME", "Ac me", "Acme\u{a0}")
  expect Bank.new(
    terms_with_issuer(each("acme-bond", "unheld"), issuer)
  ) fails TermsError.look_alike_issuers("Acme", issuer)
}

test "Acme Inc is another issuer" {
  var application = json.decode_strict<Application>(application_json)
  application.purchase = Holding { product: "acme-bond", amount: 10_000 }
  assessment = assess(Bank.new(terms_with_issuer("acme-bond", "Acme Inc")), application)
  expect assessment.verdict == :suitable and assessment.passing == Range { min: 0.01, max: 15_050 }
}

// The cases about spending. She spends 2,000 a month, and buys 12,000.
fn earning(income: Amount?, plans: [SavingPlan] = []) -> Report {
  var application = saver(plans)
  application.purchase.amount = 12_000
  application.customer.questionnaire.monthly_income = income
  example_report(application)
}

test "she's asked if she spends more than she earns, even by a cent" {
  report = earning(500)
  expect report.verdict == :needs_clarification and report.against == []
  expect report.passing is none and report.not_ruled_out == up_to(12_931.03)
  expect report.to_clarify == [
    Reason {
      code: "spending_above_income",
      message: "You spend 2,000.00 a month, but your income is 500.00.",
    },
  ]

  expect codes(earning(1999.99).to_clarify) == ["spending_above_income"]
}

test "she may spend all that she earns, and needn't give her income if she has nothing to save" {
  expect earning(2000).verdict == :suitable and earning(none).verdict == :suitable
}

test "the question about her spending doesn't replace the one about her saving" {
  report = earning(500, [plan_of(0.01, "2027-02-01", "2027-02-01")])
  expect codes(report.to_clarify) == ["spending_above_income", "saving_above_income"]
}

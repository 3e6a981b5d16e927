import ./bank { ClassCriteria, MonthCount }
import ./goals { Goal }
import ./money { Percent }
import ./questionnaire { Experience }
import ./samples { asset, date, fund, plan_of, sample_customer, sample_terms, today }

fn assess_purchase(customer: Customer, purchase: Holding) -> Assessment {
  assess(Bank.new(sample_terms()), Application { date: today, customer, purchase })
}

test "an assessment has the verdict, its reasons, the range and the exposures" {
  customer = Customer {
    ..sample_customer(),
    holdings: [Holding { product: "mixed", amount: 1000 }],
  }

  assessment = assess_purchase(customer, Holding { product: "shares", amount: 3000 })
  expect assessment.verdict == :unsuitable
  expect assessment.broken
    == [Measurement { check: :bearable_loss("crash"), figure: 1400, bound: 1000 }]
  expect assessment.met.has(Measurement { check: :reserve, figure: 1500, bound: 7000 })
  expect assessment.passing == Range { min: 0.01, max: 2000 }
  expect assessment.exposures.classes
    == [Row { name: "equity", held: 500, added: 3000 }, Row { name: "bond", held: 500, added: 0 }]
}

test "a lock on the purchase itself keeps it from an earlier goal" {
  var customer = sample_customer()
  customer.goals = [Goal { name: "house", date: date("2030-01-09"), amount: 7000 }]
  customer.questionnaire.invest_until = date("2040-01-01")
  purchase = Holding { product: "deposit", amount: 2000, locked_until: date("2030-01-10") }
  assessment = assess_purchase(customer, purchase)
  expect assessment.broken[0]
    == Measurement { check: :goal("house", "crash"), figure: 8500, bound: 8000 }
  expect assessment.doubts
    == [Measurement { check: :goal_before_horizon("house", none), figure: 8500, bound: 8000 }]
  expect assessment.passing == Range { min: 0.01, max: 1500 }
}

test "a customer with nothing, who has answered nothing, can't buy" {
  assessment = assess_purchase(
    Customer { cash: 0, holdings: [], goals: [] },
    Holding { product: "shares", amount: 1 },
  )
  expect assessment.verdict == :unsuitable and assessment.not_ruled_out is none
  expect assessment.broken[0] == Measurement { check: :cash, figure: 1, bound: 0 }
}

test "a fund of ten negligible classes is unsuitable if she knows none of them" {
  var terms = sample_terms(), customer = sample_customer(), parts = List<(Text, Percent)>()
  terms.criteria.negligible_share = 10
  for number in 0..10 {
    class = "class {number}"
    terms.products[class] = asset(class, "Acme")
    terms.criteria.classes[class] = ClassCriteria { knowledge: :experienced }
    for edit scenario in terms.scenarios { scenario.class_losses[class] = 0 }
    customer.questionnaire.experience[class] = Experience { knowledge: :unfamiliar }
    parts.push((class, 10))
  }

  terms.products["exotic"] = fund(parts)
  purchase = Holding { product: "exotic", amount: 1000 }
  assessment = assess(Bank.new(terms), Application { date: today, customer, purchase })
  expect assessment.verdict == :unsuitable and assessment.mismatches.size == 10
}

test "exactly meeting a limit passes, however finely the funds divide her money" {
  // It's all in shares, so a crash takes exactly 40%.
  var terms = sample_terms(), customer = sample_customer()
  terms.products["0"] = fund([("acme", 100)])
  depth = each(1..=8)
  for level in 1..=depth {
    terms.products["{level}"] = fund([("{level - 1}", 33.3333), ("globex", 66.6667)])
  }

  // Either this or the loss that she can bear allows a loss of 1,000.
  if each(true, false) {
    customer.goals = [Goal { name: "house", date: date("2031-01-01"), amount: 7500 }]
  }

  purchase = Holding { product: "{depth}", amount: 2500 }
  assessment = assess(Bank.new(terms), Application { date: today, customer, purchase })
  expect assessment.verdict == :suitable and assessment.passing?.max == 2500
}

// The proofs say nothing of a call that overflows, so this tries the ends of every range.
test "any amounts, rates and dates get an assessment" (
  customer: Customer,
  purchase: Holding,
  rates: [Percent; 4],
  reserve_months: u8,
  recommended_months: u16,
  months_without_saving: MonthCount,
  day: Date,
) {
  var terms = sample_terms()
  terms.products["mixed"] = fund([("shares", rates[0]), ("part_locked", 100 - rates[0])])
  terms.products["mixed"].recommended_months = recommended_months
  terms.scenarios[0].class_losses["equity"] = rates[1]
  terms.scenarios[0].months_without_saving = months_without_saving
  terms.criteria.max_issuer_share = rates[2]
  terms.criteria.negligible_share = rates[3]
  terms.criteria.reserve_months = reserve_months

  var application = Application { date: day, customer, purchase }
  application.purchase.product = "mixed"
  for edit holding in application.customer.holdings { holding.product = "mixed" }

  // What would go over the largest total is cut down to it.
  var room = max_amount - customer.cash, goal_room = max_amount
  for edit holding in application.customer.holdings {
    holding.amount = min(holding.amount, room)
    room -= holding.amount
  }

  for edit goal in application.customer.goals {
    goal.amount = min(goal.amount, goal_room)
    goal_room -= goal.amount
  }

  var saving_room = max_amount
  for edit plan in application.customer.saving_plans {
    count = plan.payment_count(day, plan.until)
    if count > 0 {
      plan.monthly = min(plan.monthly, Money.units(saving_room.units / count))
    }

    saving_room -= plan.monthly * count
  }

  assessment = assess(Bank.new(terms), application)
  expect assessment.met.all(limit => limit.figure <= limit.bound)
}

test "the largest amounts don't overflow" {
  most = money.max_amount
  var terms = sample_terms(), customer = sample_customer()
  terms.criteria.reserve_months = 255
  terms.products["mixed"].minimum_purchase = most
  customer.cash = each(0, most)
  customer.holdings = [Holding { product: "mixed", amount: most - customer.cash }]
  customer.goals = [
    Goal { name: "all", date: date(each("2027-01-09", "2027-02-09", "9999-12-31")), amount: most },
  ]
  customer.saving_plans = [plan_of(each(0, most), "0000-01-01", "2027-02-01")]
  customer.questionnaire.monthly_income = 0
  customer.questionnaire.monthly_spending = most
  customer.questionnaire.bearable_loss = most
  purchase = Holding { product: "mixed", amount: most }
  expect assess(Bank.new(terms), Application { date: today, customer, purchase }).verdict
    == :unsuitable

  customer.goals.push(customer.goals[0])
  expect assess_purchase(customer, purchase) fails goals.GoalsTooLarge {}
}

import ./bank { Bank }
import ./goals { Goal }
import ./holdings { Holding }
import ./money { Amount }
import ./review { Customer }
import ./samples { date, sample_customer, sample_terms, today }
import ./suitability { Application, assess }

fn report_on(customer: Customer, amount: Amount) -> Report {
  purchase = Holding { product: "mixed", amount }
  Report.new(assess(Bank.new(sample_terms()), Application { date: today, customer, purchase }))
}

test "a kind of limit is listed once, at its closest, and not at all if it's broken" {
  met = report_on(sample_customer(), 1000).closest_limits_met
  expect met.filter(reason => reason.code == "bearable_loss").map(reason => reason.message)
    == [`In "crash" you would lose 200.00, and you can bear 1,000.00.`]

  // The loss is 1,200 in a crash, and 900 if rates rise.
  report = report_on(sample_customer(), 6000)
  expect report.against.map(reason => reason.code) == ["bearable_loss"]
  expect not report.closest_limits_met.any(reason => reason.code == "bearable_loss")
}

test "while a question is open, the report has both ranges" {
  var customer = sample_customer()
  customer.questionnaire.willingness.objective = none
  report = report_on(customer, 100)
  expect report.to_text().lines().first_items(3) == [
    "Needs clarification",
    "Amounts that would pass: none",
    "Amounts that aren't ruled out, pending answers: 0.01 to 5,000.00",
  ]

  expect report.to_json().contains(`"passing": null`)
  expect json.decode<Report>(report.to_json()) == report
}

test "the line about extra saving follows the ranges, unless she needs none" {
  var customer = sample_customer()
  expect report_on(customer, 100).to_text().lines()[2] == ""
  expect report_on(customer, 100).to_json().contains(`"extra_saving": 0.00`)

  // She needs 1,500 more than she has outside the purchase.
  customer.goals = [Goal { name: "car", date: date("2027-02-09"), amount: 9900 }]
  expect report_on(customer, 100).to_text().lines()[2]
    == "Extra saving that would cover your goals: 1,500.00 a month"

  customer.goals[0] = Goal { name: "car", date: date("2027-02-08"), amount: 7500 }
  report = report_on(customer, 2000)
  expect report.to_text().lines()[1..4] == [
    "Amounts that would pass: 0.01 to 1,000.00",
    "Amounts that aren't ruled out, pending answers: 0.01 to 5,000.00",
    "No extra saving would cover your goals in time.",
  ]
  expect report.to_json().contains(`"extra_saving": null`)
}

test "a name can't add a line to the text" {
  customer = Customer {
    ..sample_customer(),
    goals: [Goal { name: "x\nSuitable\n", date: date("2020-01-01"), amount: 1 }],
  }

  expect not report_on(customer, 100).to_text().lines().has("Suitable")
}

test "a long table still adds up" {
  lines = exposure_table("Issuer", List.filled(13, Row { name: "x", held: 1, added: 0.5 })).lines()
  expect lines.last_items(2)
    == ["(3 more)   3.00   1.50      4.50", "Total     13.00   6.50     19.50"]
}

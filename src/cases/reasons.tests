// The owner's cases about which reasons she's given, and in what order.
import /src/bank { Scenario }
import /src/examples { example_application, example_terms, messages, report_on, up_to }
import /src/goals { Goal }
import /src/questionnaire { Questionnaire }
import /src/samples { date }

test "with no questionnaire, she's asked for each answer, then about a past goal and each class" {
  var application = example_application()
  application.purchase.amount = 12_000
  application.customer.questionnaire = Questionnaire {}
  application.customer.goals.push(Goal { name: "wedding", date: date("2027-01-08"), amount: 9000 })
  report = report_on(application)
  expect report.verdict == :needs_clarification
  expect report.passing is none and report.not_ruled_out == up_to(29_531.25)
  expect messages(report.to_clarify) == [
    "Are you cautious, balanced or adventurous with your money?",
    "Are you investing for preservation, income, growth or speculation?",
    "What share of all your money are you willing to lose?",
    "How much do you spend in a month?",
    "How much could you lose without changing how you live?",
    "When is the earliest that you may need this money?",
    `"wedding" was due on 2027-01-08. Do you still need that money?`,
    "The purchase includes bond. How well do you know that kind of investment?",
    "The purchase includes equity. How well do you know that kind of investment?",
  ]
}

test "of two scenarios that tie, the closest limits met name the first" {
  var terms = example_terms(), application = example_application()
  terms.scenarios.push(Scenario { ..terms.scenarios[0], name: "again" })
  application.purchase.amount = 12_000
  report = report_on(application, terms)
  expect report.verdict == :suitable
  expect messages(report.closest_limits_met).filter(message => message.contains(`"`)) == [
    `In "market crash" you would lose 11,580.00, and you can bear 15,000.00.`,
    `By "house deposit" you need 39,000.00 for your goals and reserve. After "market crash" you would have 39,270.00 that isn't locked.`,
    `In "market crash" you would lose 11,580.00, and you are willing to lose 32,500.00.`,
  ]
}

// The owner's cases about her income. She spends 2,000 a month.
import /src/examples { codes, earner, report_on, stopping_terms, up_to }
import /src/money { Amount }
import /src/report { Report }
import /src/samples { plan_of }
import /src/saving { SavingPlan }
import /src/wording { Reason }

// She buys 12,000.
fn earning(income: Amount?, plans: [SavingPlan] = []) -> Report {
  var application = earner(income, plans)
  application.purchase.amount = 12_000
  report_on(application)
}

test "she's asked if she spends more than she earns, even by a cent" {
  report = earning(500)
  expect report.verdict == :needs_clarification and report.against == []
  expect report.passing is none and report.not_ruled_out == up_to(12_931.03)
  expect report.to_clarify == [
    Reason {
      code: "spending_above_income",
      message: "You spend 2,000.00 a month, but your income is 500.00.",
    },
  ]

  expect codes(earning(1999.99).to_clarify) == ["spending_above_income"]
}

test "she may spend all that she earns, and needn't give her income if she has nothing to save" {
  expect earning(2000).verdict == :suitable and earning(none).verdict == :suitable
}

test "the question about her spending doesn't replace the one about her saving" {
  report = earning(500, [plan_of(0.01, "2027-02-01", "2027-02-01")])
  expect codes(report.to_clarify) == ["spending_above_income", "saving_above_income"]
}

test "she's asked about the first month in which her plans are above what her income leaves" {
  report = report_on(
    earner(3000, [plan_of(600), plan_of(400.01, "2028-03-20", "2028-12-20")]),
    stopping_terms,
  )
  expect report.verdict == :needs_clarification and report.against == []
  expect report.to_clarify == [
    Reason {
      code: "saving_above_income",
      message: "You plan to save 1,000.01 in 2028-03, but your income leaves 1,000.00 after spending.",
    },
  ]
  expect report.passing is none and report.not_ruled_out == up_to(23_793.10)

  exact = report_on(
    earner(3000, [plan_of(600), plan_of(400, "2028-03-20", "2028-12-20")]),
    stopping_terms,
  )
  expect exact.verdict == :suitable
}

test "she's asked for her income, unless her plan has ended" {
  report = report_on(earner(none, [plan_of(600)]), stopping_terms)
  expect report.against == []
    and report.to_clarify == [
      Reason {
        code: "monthly_income_unanswered",
        message: "How much do you earn in a month, after tax?",
      },
    ]

  ended = report_on(earner(none, [plan_of(600, "2020-01-09", "2027-01-09")]), stopping_terms)
  expect ended.to_clarify == [] and ended.passing == up_to(12_931.03)
}

// These tests run the real main on a simulated machine, on the files in examples/.
import server/scenarios { CommandResult, run_command, start_command }
import ./examples { application_json, bank_json, example_application, example_terms }
import ./goals { Goal }
import ./money { max_amount }
import ./sale { Sale }
import ./samples { asset, date, fund }

// Runs a scene with the files `bank` and `application`.
fn with_files(bank: [u8], application: [u8], scene: fn()) {
  scenarios.run(
    main,
    autostart: false,
    files: [("bank", bank), ("application", application)],
    scene,
  )
}

fn with_examples(scene: fn()) { with_files(bank_json, application_json, scene) }

// Replaces some text in both examples.
fn with_edit(before: Str, after: Str, scene: fn()) {
  with_files(bank_json.replace(before, after), application_json.replace(before, after), scene)
}

test "an adventurous customer can't risk the house deposit that she needs in three years"
    with scenarios {
  expected = """
    Unsuitable
    Amounts that would pass: 500.00 to 12,931.03
    Extra saving that would cover your goals: 56.95 a month

    Against:
    - By "house deposit" you need 39,000.00 for your goals and reserve. After "market crash" you would have 36,950.00 that isn't locked.
    - By "house deposit" you need 39,000.00 for your goals and reserve. After "Acme fails" you would have 37,770.00 that isn't locked.

    Closest limits met:
    - In "market crash" you would lose 13,900.00, and you can bear 15,000.00.
    - The purchase costs 20,000.00, and you have 40,000.00 in cash.
    - You would have 26,000.00 in equity, and the bank's limit for you is 52,000.00.
    - You would have 13,200.00 with Acme, and the bank's limit for you is 16,250.00.
    - The smallest purchase is 500.00, and yours is 20,000.00.
    - You need 6,000.00 in cash for emergencies, and would have 20,000.00 left.
    - In "market crash" you would lose 13,900.00, and you are willing to lose 32,500.00.

    Class          Held      Added   Together
    equity    14,000.00  12,000.00  26,000.00
    bond       6,000.00   8,000.00  14,000.00
    property   5,000.00       0.00   5,000.00
    Total     25,000.00  20,000.00  45,000.00

    Issuer         Held      Added   Together
    Acme       6,800.00   6,400.00  13,200.00
    Treasury   4,800.00   6,400.00  11,200.00
    Globex     4,900.00   4,200.00   9,100.00
    Initech    3,500.00   3,000.00   6,500.00
    Harbor     5,000.00       0.00   5,000.00
    Total     25,000.00  20,000.00  45,000.00

    """
  with_examples(() => {
    expect run_command("bank application") == CommandResult { exit_code: 1, stdout: expected }
  })
}

test "both ends of the range pass, and the cents beside them don't" with scenarios {
  with_examples(() => {
    expect run_command("bank application --amount 499.99").exit_code == 1
    expect run_command("bank application --amount 500").exit_code == 0
    expect run_command("bank application --amount 12931.03").exit_code == 0
    expect run_command("bank application --amount 12931.04").exit_code == 1
  })
}

test "contradictory answers need clarification" with scenarios {
  with_edit(`"attitude": "adventurous"`, `"attitude": "cautious"`, () => {
    result = run_command("bank application --amount 5000 --json")
    report = json.decode<Report>(result.stdout)
    expect result.exit_code == 3 and report.verdict == :needs_clarification
    expect report.to_clarify.map(reason => reason.code)
      == ["objective_against_attitude", "loss_against_attitude"]
    expect report.passing is none and report.not_ruled_out?.max == 12_931.03
  })
}

fn expect_bad_input(message: Str) {
  expect run_command("bank application")
    == CommandResult { exit_code: 2, stderr: "suitability: {message}\n" }
}

fn expect_refused(before: Str, after: Str, message: Str) {
  with_edit(before, after, () => expect_bad_input(message))
}

test "bad terms get no verdict" with scenarios {
  expect_refused(
    `"globex": 35`,
    `"globex": 34`,
    "bank: the weights in fund world-shares don't add up to 100%",
  )
  expect_refused(`"treasury": 80`, `"bonds": 80`, "bank: a fund holds itself, through bonds")
  expect_refused(`"bond": 15, `, "", "bank: scenario rates rise gives no loss for the class bond")
}

test "both spellings of an issuer are given, in quotes" with scenarios {
  issuer = each("Acme ", "ACME", "Ac me", "Acme\u{a0}")
  expect_refused(
    `"bond", "issuer": "Acme"`,
    "\"bond\", \"issuer\": \"{issuer}\"",
    "bank: the issuers \"Acme\" and \"{issuer}\" differ only in spacing or capitals",
  )
}

test "a bad value in the terms is reported with the product that it's in" with scenarios {
  expect_refused(
    `"treasury": 80`,
    `"treasury": 80.00001`,
    `bank: "products.bonds.contents.fund.treasury": must have at most 4 digits after the point`,
  )
}

fn expect_terms_refused(terms: Terms, message: Str) {
  with_files(json.encode(terms), application_json, () => expect_bad_input("bank: {message}"))
}

test "a bank's faults are reported in order: scenarios, classes, issuers and funds" with scenarios {
  var terms = example_terms()
  terms.scenarios = []
  terms.products["bullion"] = asset("gold", "Mint")
  terms.criteria.issuer_exceptions["Nobody"] = 50
  terms.products["broken"] = fund([("typo", 100)])
  expect_terms_refused(terms, "there has to be at least one loss scenario")

  terms.scenarios = example_terms().scenarios
  expect_terms_refused(terms, "the criteria don't list the class gold")

  _ = terms.products.swap_remove("bullion")
  expect_terms_refused(terms, "no product has the issuer Nobody")

  _ = terms.criteria.issuer_exceptions.swap_remove("Nobody")
  expect_terms_refused(terms, "fund broken holds typo, which isn't among the products")
}

test "a bad application gets no verdict" with scenarios {
  expect_refused(
    `"product": "balanced"`,
    `"product": "x"`,
    "application: x isn't among the bank's products",
  )
  expect_refused(
    `"cash": 40000`,
    `"cash": -1`,
    `application: "customer.cash": must be 0 to 10000000000000`,
  )
  expect_refused(
    `"goals": [{"name": "house deposit", "date": "2030-01-09", "amount": 33000}],`,
    "",
    `application: "customer.goals": is needed`,
  )

  expect_refused(
    `"locked_until": "2050`,
    `"locked": "2050`,
    `application: "customer.holdings[1].locked": line 8: the name at column 50 isn't allowed here. Did you mean locked_until?`,
  )
}

fn expect_application_refused(application: Application, message: Str) {
  with_files(bank_json, json.encode(application), () => expect_bad_input("application: {message}"))
}

test "an application's faults are reported in order: goals, sale and money" with scenarios {
  var application = example_application()
  application.customer.goals.push(Goal {
    name: "all",
    date: date("2040-01-01"),
    amount: max_amount,
  })

  application.sale = Sale { product: "gold", amount: 1 }
  application.customer.cash = max_amount
  expect_application_refused(application, "the goals add up to more than 10,000,000,000,000.00")

  _ = application.customer.goals.pop()
  expect_application_refused(application, "gold isn't among the bank's products")

  application.sale = none
  expect_application_refused(
    application,
    "the cash and holdings add up to more than 10,000,000,000,000.00",
  )
}

fn expect_plan_refused(plan: Str, message: Str) {
  expect_refused(`"cash"`, `"saving_plans": [` + plan + `], "cash"`, "application: {message}")
}

test "a bad saving plan, or a negative time without saving, gets no verdict" with scenarios {
  expect_plan_refused(
    `{"monthly": 10000000000000, "from": "2027-02-01", "until": "2027-03-01"}`,
    "the payments to come add up to more than 10,000,000,000,000.00",
  )
  expect_plan_refused(
    `{"monthly": 500, "from": "2027-02-01", "until": "2027-01-31"}`,
    `"customer.saving_plans[0]": has an until before its from`,
  )
  expect_refused(
    `"name": "market crash"`,
    `"name": "market crash", "months_without_saving": -1`,
    `bank: "scenarios[0].months_without_saving": must be at least 0`,
  )
}

fn expect_sale_refused(sale: Str, message: Str) {
  expect_refused(`"purchase"`, `"sale": ` + sale + `, "purchase"`, "application: {message}")
}

test "a sale that she can't make gets no verdict" with scenarios {
  why = "can be sold, since no more is held directly with no lock on it or inside it"
  expect_sale_refused(
    `{"product": "world-shares", "amount": 5000.01}`,
    "only 5,000.00 of world-shares {why}",
  )
  expect_sale_refused(`{"product": "acme", "amount": 100}`, "only 0.00 of acme {why}")
  expect_sale_refused(`{"product": "retirement", "amount": 100}`, "only 0.00 of retirement {why}")
  expect_sale_refused(`{"product": "gold", "amount": 100}`, "gold isn't among the bank's products")
  expect_sale_refused(
    `{"product": "world-shares", "amount": -1}`,
    `"sale.amount": must be 0 to 10000000000000`,
  )
}

test "--amount varies the purchase, and not the sale" with scenarios {
  with_edit(`"purchase"`, `"sale": {"product": "world-shares", "amount": 5000}, "purchase"`, () => {
    expect run_command("bank application --amount 20689.65").exit_code == 0
    expect run_command("bank application --amount 20689.66").exit_code == 1
  })
}

test "a lock that's given twice gets no verdict, since the second could undo the first"
    with scenarios {
  expect_refused(
    `"locked_until": "2050-01-01"`,
    `"locked_until": "2050-01-01", "locked_until": null`,
    `application: "customer.holdings[1].locked_until": appears twice`,
  )
}

test "a missing file or a bad amount exits with 2" with scenarios {
  with_examples(() => {
    expect run_command("x application")
      == CommandResult { exit_code: 2, stderr: "suitability: x: no such file or folder\n" }
    expect run_command("bank application --amount 1.001").exit_code == 2
  })
}

test "lost output isn't taken for a verdict" with scenarios {
  with_examples(() => {
    process = start_command("bank application --amount 500")
    process.close_output()
    expect process.wait_for_exit(1m) == 4
  })
}

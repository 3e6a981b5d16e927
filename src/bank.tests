import ./samples { asset, sample_terms }

test "an issuer's own loss applies only where it's worse than its class's" {
  var crash = copy sample_terms().scenarios[0]
  crash.issuer_losses = Map.of_pairs([("Acme", 100), ("Globex", 5)])
  expect crash.loss_rate(Asset { class: "equity", issuer: "Acme" }) == 100
  expect crash.loss_rate(Asset { class: "equity", issuer: "Globex" }) == 40
  expect crash.loss_rate(Asset { class: "equity", issuer: "Other" }) == 40
}

test "a bank needs a scenario" {
  expect Bank.new(sample_terms()).scenarios.size == 2
  expect Bank.new(Terms { ..sample_terms(), scenarios: [] }) fails TermsError.no_scenarios
}

test "a scenario can't leave out a class" {
  var terms = sample_terms()
  _ = terms.scenarios[1].class_losses.swap_remove("bond")
  expect Bank.new(terms) fails TermsError.missing_loss("rates", "bond")
}

test "a misspelled class is refused" {
  var terms = sample_terms()
  if each(true, false) {
    terms.products["x"] = asset("equities", "X")
  } else {
    terms.scenarios[0].class_losses["equities"] = 90
  }

  expect Bank.new(terms) fails TermsError.unknown_class("equities")
}

test "a misspelled issuer is refused" {
  var terms = sample_terms()
  if each(true, false) {
    terms.criteria.issuer_exceptions["ACME"] = 1
  } else {
    terms.scenarios[1].issuer_losses["ACME"] = 100
  }

  expect Bank.new(terms) fails TermsError.unknown_issuer("ACME")
}

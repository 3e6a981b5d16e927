// The owner's cases about an issuer's name.
import /src/bank { Bank, Terms, TermsError }
import /src/examples { example_application, example_terms, report_on }
import /src/holdings { Holding }
import /src/limits { Range }
import /src/samples { asset }

fn terms_with_issuer(id: Str, issuer: Str) -> Terms {
  var terms = example_terms()
  terms.products[id] = asset("bond", issuer)
  terms
}

test "a bank that spells Acme in two ways is refused, whether or not she has that asset" {
  issuer = each("Acme ", "ACME", "Ac me", "Acme\u{a0}")
  expect Bank.new(
    terms_with_issuer(each("acme-bond", "unheld"), issuer)
  ) fails TermsError.look_alike_issuers("Acme", issuer)
}

test "Acme Inc is another issuer" {
  var application = example_application()
  application.purchase = Holding { product: "acme-bond", amount: 10_000 }
  report = report_on(application, terms_with_issuer("acme-bond", "Acme Inc"))
  expect report.verdict == :suitable and report.passing == Range { min: 0.01, max: 15_050 }
}

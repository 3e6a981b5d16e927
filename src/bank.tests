import unicode
import ./samples { asset, sample_terms }

test "an issuer's own loss applies only where it's worse than its class's" {
  var crash = copy sample_terms().scenarios[0]
  crash.issuer_losses = Map.of_pairs([("Acme", 100), ("Globex", 5)])
  expect crash.loss_rate(Asset { class: "equity", issuer: "Acme" }) == 100
  expect crash.loss_rate(Asset { class: "equity", issuer: "Globex" }) == 40
  expect crash.loss_rate(Asset { class: "equity", issuer: "Other" }) == 40
}

test "a bank needs a scenario" {
  expect Bank.new(sample_terms()).scenarios.size == 2
  expect Bank.new(Terms { ..sample_terms(), scenarios: [] }) fails TermsError.no_scenarios
}

test "a scenario can't leave out a class" {
  var terms = sample_terms()
  _ = terms.scenarios[1].class_losses.swap_remove("bond")
  expect Bank.new(terms) fails TermsError.missing_loss("rates", "bond")
}

test "a misspelled class is refused" {
  var terms = sample_terms()
  if each(true, false) {
    terms.products["x"] = asset("equities", "X")
  } else {
    terms.scenarios[0].class_losses["equities"] = 90
  }

  expect Bank.new(terms) fails TermsError.unknown_class("equities")
}

test "a misspelled issuer is refused" {
  var terms = sample_terms()
  if each(true, false) {
    terms.criteria.issuer_exceptions["ACME"] = 1
  } else {
    terms.scenarios[1].issuer_losses["ACME"] = 100
  }

  expect Bank.new(terms) fails TermsError.unknown_issuer("ACME")
}

fn bank_with_issuers(first: Str, second: Str) -> Bank {
  var terms = sample_terms()
  terms.products["first"] = asset("equity", first)
  terms.products["second"] = asset("bond", second)
  Bank.new(terms)
}

// All that Unicode calls white space.
const spaces =
  "\t\n\u{b}\u{c}\r \u{85}\u{a0}\u{1680}\u{2000}\u{2001}\u{2002}\u{2003}\u{2004}\u{2005}\u{2006}"
    + "\u{2007}\u{2008}\u{2009}\u{200a}\u{2028}\u{2029}\u{202f}\u{205f}\u{3000}"

type Slip = space(u8) | upper | lower

// Each slip is at a place in the name.
fn retyped(name: Str, slips: [(u8, Slip)]) -> Text {
  var pieces = name.char_list().map(char => "{char}") + [""]
  for (place, slip) in slips {
    edit piece = pieces[Int(place) % pieces.size]
    piece = match slip {
      :space(kind) => "{spaces.char_list()[Int(kind) % spaces.char_count()]}{piece}"
      :upper => unicode.upper(piece)
      :lower => unicode.lower(piece)
    }
  }

  pieces.join("")
}

test "however one issuer's name is spaced and capitalized, a bank has just one spelling of it" (
  ending: Text,
  first_slips: List<(u8, Slip)>,
  second_slips: List<(u8, Slip)>,
) {
  name = each("Société Générale", "Straße", "Τράπεζας", "Yapı", "İş", "日本") + ending
  first = retyped(name, first_slips)
  second = retyped(name, second_slips)
  if first == second {
    _ = bank_with_issuers(first, second)
  } else {
    expect bank_with_issuers(first, second) fails TermsError.look_alike_issuers(first, second)
  }
}

test "Turkish capitals are the same letters" {
  (first, second) = each(("Yapı", "YAPI"), ("Türkiye", "TÜRKİYE"))
  expect bank_with_issuers(first, second) fails TermsError.look_alike_issuers(first, second)
}

test "names that differ in any other way are two issuers" {
  _ = bank_with_issuers("Café", each("Cafe", "Café Inc", "Café.", "Ca-fé", "Cafe\u{301}", ""))
}

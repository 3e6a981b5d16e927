import ./holdings { Holding }
import ./samples { buying, most_allowed, sample_terms }

const criteria = sample_terms().criteria

test "an issuer's share counts what's hidden in her other funds" {
  var strict = Criteria { ..criteria, max_issuer_share: 10 }
  portfolio = buying("mixed", [Holding { product: "shares", amount: 2000 }])
  expect most_allowed(concentration_limits(portfolio, strict)) == 800

  strict.issuer_exceptions["Germany"] = 1
  expect most_allowed(concentration_limits(portfolio, strict)) == 240
}

test "a class's share is limited, but only where the purchase adds to it" {
  var strict = copy criteria
  strict.classes["equity"].max_share = 25
  held = [Holding { product: "acme", amount: 10_000 }]
  expect most_allowed(concentration_limits(buying("mixed"), strict)) == 5000
  expect most_allowed(concentration_limits(buying("mixed", held), strict)) is none
  expect most_allowed(concentration_limits(buying("bund", held), strict)) == 20_000
}

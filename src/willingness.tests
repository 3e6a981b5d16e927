import ./holdings { Holding }
import ./samples { buying, most_allowed, no_needs, sample_terms }

// She holds 2,000 of shares.
fn limits_on(product: Str, tolerated: Percent) -> List<Limit> {
  portfolio = buying(product, [Holding { product: "shares", amount: 2000 }])
  tolerance_limits(Forecast.new(portfolio, no_needs, sample_terms().scenarios), tolerated)
}

test "the tolerated loss is a share of all her money" {
  expect most_allowed(limits_on("shares", 10)) == 1000
  expect most_allowed(limits_on("shares", 5)) is none
  expect limits_on("deposit", 5) == []
}

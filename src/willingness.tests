import ./holdings { Holding }
import ./samples { buying, most_allowed, sample_terms }

test "the tolerated loss is a share of all her money" {
  scenarios = sample_terms().scenarios
  shares = [Holding { product: "shares", amount: 2000 }]
  expect most_allowed(tolerance_limits(buying("shares", shares), scenarios, 10)) == 1000
  expect most_allowed(tolerance_limits(buying("shares", shares), scenarios, 5)) is none
  expect tolerance_limits(buying("deposit", shares), scenarios, 5) == []
}

import ./samples { sample_portfolio }

test "an unknown product is refused, whether it's held or bought" {
  expect sample_portfolio(1, [], "typo") fails PortfolioError.unknown_product("typo")
  expect sample_portfolio(
    1,
    [Holding { product: "gone", amount: 0 }],
    "acme",
  ) fails PortfolioError.unknown_product("gone")
}

test "her money can add up to the largest amount, and no more" {
  holdings = [Holding { product: "mixed", amount: max_amount }]
  expect sample_portfolio(0, holdings, "acme").wealth == max_amount
  expect sample_portfolio(0.01, holdings, "acme") fails PortfolioError.too_large
}

import ./samples { date, sample_portfolio, sample_terms }

test "an unknown product is refused, whether it's held or bought" {
  expect sample_portfolio(1, [], "typo") fails PortfolioError.unknown_product("typo")
  expect sample_portfolio(
    1,
    [Holding { product: "gone", amount: 0 }],
    "acme",
  ) fails PortfolioError.unknown_product("gone")
}

test "her money can add up to the largest amount, and no more" {
  holdings = [Holding { product: "mixed", amount: max_amount }]
  expect sample_portfolio(0, holdings, "acme").wealth == max_amount
  expect sample_portfolio(0.01, holdings, "acme") fails PortfolioError.too_large
}

fn sample_catalog() -> Catalog { Catalog.new(sample_terms().products) }

test "a lock is extended to the next goal's date, or for good if there's none" {
  goals = ["2035-01-01", "2030-01-01"].map(day => Goal { name: day, date: date(day), amount: 1 })
  (given, extended) = each(
    ("2029-12-31", "2030-01-01"),
    ("2030-01-01", "2030-01-01"),
    ("2030-01-02", "2035-01-01"),
    ("2035-01-02", "9999-12-31"),
  )

  free = Holding { product: "acme", amount: 1 }
  expect with_locks_at_goals(
    sample_catalog(),
    [free, Holding { ..free, locked_until: date(given) }],
    goals,
  ) == [free, Holding { ..free, locked_until: date(extended) }]
}

test "a lock on or inside a holding's product is extended too" {
  goals = ["2030-01-01", "2035-01-01"].map(day => Goal { name: day, date: date(day), amount: 1 })
  holding = Holding {
    product: each("deposit_2032", "part_locked"),
    amount: 1,
    locked_until: each(none, date("2029-01-01")),
  }

  expect with_locks_at_goals(sample_catalog(), [holding], goals)
    == [Holding { ..holding, locked_until: date("2035-01-01") }]
}

import ./catalog { Product }
import ./samples { asset, date, fund, sample_terms }

test "a lock delays earlier money, and leaves later money alone" {
  expect later_lock(date("2028-01-01"), date("2030-01-01")) == date("2030-01-01")
  expect later_lock(date("2035-01-01"), date("2030-01-01")) == date("2035-01-01")
  expect later_lock(date("2028-01-01"), none) == date("2028-01-01")
  expect later_lock(none, date("2028-01-01")) == date("2028-01-01")
}

test "a fund is locked while any share of it is, however small and deep" {
  var products: List<(Text, Product)> = [
    ("acme", asset("equity", "Acme")),
    ("0", asset("property", "Harbor", locked_until: date("2035-01-01"))),
    ("without", fund([("0", 0), ("acme", 100)])),
  ]

  for level in 0..10 {
    products.push(("{level + 1}", fund([("{level}", 0.0001), ("acme", 99.9999)])))
  }

  catalog = Catalog.new(Map.of_pairs(products))
  expect product_lock(catalog, each("0", "1", "10")) == date("2035-01-01")
  expect product_lock(catalog, "without") is none
}

fn sample_catalog() -> Catalog { Catalog.new(sample_terms().products) }

test "a lock is extended to the next goal's date, or for good if there's none" {
  goals = ["2035-01-01", "2030-01-01"].map(day => Goal { name: day, date: date(day), amount: 1 })
  (given, extended) = each(
    ("2029-12-31", "2030-01-01"),
    ("2030-01-01", "2030-01-01"),
    ("2030-01-02", "2035-01-01"),
    ("2035-01-02", "9999-12-31"),
  )

  free = Holding { product: "acme", amount: 1 }
  expect with_locks_at_goals(
    sample_catalog(),
    [free, Holding { ..free, locked_until: date(given) }],
    goals,
  ) == [free, Holding { ..free, locked_until: date(extended) }]
}

test "a lock on or inside a holding's product is extended too" {
  goals = ["2030-01-01", "2035-01-01"].map(day => Goal { name: day, date: date(day), amount: 1 })
  holding = Holding {
    product: each("deposit_2032", "part_locked"),
    amount: 1,
    locked_until: each(none, date("2029-01-01")),
  }

  expect with_locks_at_goals(sample_catalog(), [holding], goals)
    == [Holding { ..holding, locked_until: date("2035-01-01") }]
}

import ./samples { asset, fund }

fn catalog_of(products: [(Text, Product)]) -> Catalog { Catalog.new(Map.of_pairs(products)) }

test "funds may be listed before what they hold" {
  catalog = catalog_of([
    ("outer", fund([("inner", 40), ("acme", 60)])),
    ("inner", fund([("acme", 100)])),
    ("acme", asset("equity", "Acme")),
  ])

  expect catalog.entries.map(entry => entry.id) == ["acme", "inner", "outer"]
  expect catalog.entries[2].places == [1, 0] and catalog.entries[2].weights == [400_000, 600_000]
  expect catalog.place_of("inner") == 1 and catalog.place_of("other") is none
}

test "a fund's weights have to add up to exactly 100%" {
  weight: Percent = each(0, 49.9999, 50.0001)
  expect catalog_of([
    ("a", asset("equity", "A")),
    ("b", asset("equity", "B")),
    ("f", fund([("a", 50), ("b", weight)])),
  ]) fails :bad_weights("f")
}

test "an empty fund is refused" { expect catalog_of([("f", fund([]))]) fails :bad_weights("f") }

test "a fund's parts have to be known" {
  expect catalog_of([("f", fund([("typo", 100)]))]) fails :unknown_part("f", "typo")
}

test "a fund can't hold itself, even through another" {
  expect catalog_of([("f", fund([("f", 100)]))]) fails :cycle(["f"])
  expect catalog_of([("f", fund([("g", 100)])), ("g", fund([("f", 100)]))]) fails :cycle([_, _])
}

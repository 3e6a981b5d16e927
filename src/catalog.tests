import random
import ./samples { asset, fund }

fn catalog_of(products: [(Text, Product)]) -> Catalog { Catalog.new(Map.of_pairs(products)) }

test "funds may be listed before what they hold" {
  catalog = catalog_of([
    ("outer", fund([("inner", 40), ("acme", 60)])),
    ("inner", fund([("acme", 100)])),
    ("acme", asset("equity", "Acme")),
  ])

  expect catalog.entries.map(entry => entry.id) == ["acme", "inner", "outer"]
  expect catalog.entries[2].places == [1, 0] and catalog.entries[2].weights == [400_000, 600_000]
  expect catalog.place_of("inner") == 1 and catalog.place_of("other") is none
}

test "a fund's weights have to add up to exactly 100%" {
  weight: Percent = each(0, 49.9999, 50.0001)
  expect catalog_of([
    ("a", asset("equity", "A")),
    ("b", asset("equity", "B")),
    ("f", fund([("a", 50), ("b", weight)])),
  ]) fails :bad_weights("f")
}

test "an empty fund is refused" { expect catalog_of([("f", fund([]))]) fails :bad_weights("f") }

test "a fund's parts have to be known" {
  expect catalog_of([("f", fund([("typo", 100)]))]) fails :unknown_part("f", "typo")
}

test "a fund can't hold itself, even through another" {
  expect catalog_of([("f", fund([("f", 100)]))]) fails :cycle(["f"])
  expect catalog_of([("f", fund([("g", 100)])), ("g", fund([("f", 100)]))]) fails :cycle([_, _])
}

// The order comes from the graph library, so no proof says that it has every product.
test "every product can be found, however the funds are nested and listed" (
  picks: List<(u8, u8)>,
  seed: u64,
) {
  var products: List<(Text, Product)> = [("0", asset("equity", "A")), ("1", asset("bond", "B"))]
  for (first, second) in picks {
    parts = Set.of([Int(first) % products.size, Int(second) % products.size]).keys()
    weight = Percent(100 / parts.size)
    products.push(("{products.size}", fund(parts.map(part => ("{part}", weight)))))
  }

  var rng = random.new(seed)
  rng.shuffle(edit products)
  catalog = catalog_of(products)
  expect catalog.entries.size == products.size
  expect products.all(((id, product)) => catalog.find(id) == product)
}

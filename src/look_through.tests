import ./catalog { Product }
import ./holdings { Holding }
import ./locks { has_ended, lock_on }
import ./money { Percent }
import ./parcels { total }
import ./samples { asset, date, fund, today }

fn lock_of(catalog: Catalog, product: Str) -> Date? {
  lock_on(catalog, Holding { product, amount: 0 })
}

fn trace_ids(products: Map<Text, Product>, amounts: [(Text, Grains)]) -> List<Exposure> {
  catalog = Catalog.new(products)
  trace_stakes(catalog, amounts.map(((id, grains)) => Stake {
    place: catalog.place_of(id) else panic("a test's ids are known"),
    parcel: Parcel { free_on: max(today, lock_of(catalog, id) else today), grains },
  }))
}

fn parcels_in(exposures: [Exposure], id: Str) -> List<Parcel> {
  exposures.filter(exposure => exposure.id == id).flat_map(exposure => exposure.parcels)
}

test "an asset that's held by several routes is one exposure" {
  products: Map<Text, Product> = Map.of_pairs([
    ("acme", asset("equity", "Acme")),
    ("bund", asset("bond", "Germany")),
    ("mixed", fund([("acme", 30), ("bund", 70)])),
    ("outer", fund([("mixed", 50), ("acme", 50)])),
  ])

  exposures = trace_ids(products, [("outer", 1000), ("mixed", 100), ("acme", 1)])
  expect exposures.size == 2
  expect total(parcels_in(exposures, "acme")) == 681 and total(parcels_in(exposures, "bund")) == 420
}

test "money keeps its stake's date, all the way to the assets" {
  catalog = Catalog.new(Map.of_pairs([
    ("acme", asset("equity", "Acme")),
    ("inner", fund([("acme", 100)])),
    ("outer", fund([("inner", 10), ("acme", 90)])),
  ]))

  free = Parcel { free_on: today, grains: 900 }
  locked = Parcel { free_on: date("2035-01-01"), grains: 100 }
  stakes = [Stake { place: 2, parcel: locked }, Stake { place: 1, parcel: free }]
  expect parcels_in(trace_stakes(catalog, stakes), "acme") == [free, locked]
}

test "funds that share their parts, with 2^200 routes between them, are traced exactly" {
  var products: Map<Text, Product> =
    Map.of_pairs([("a0", asset("equity", "A")), ("b0", asset("equity", "B"))])
  for level in 0..200 {
    products["a{level + 1}"] = fund([("a{level}", 33.3333), ("b{level}", 66.6667)])
    products["b{level + 1}"] = fund([("a{level}", 99.9999), ("b{level}", 0.0001)])
  }

  invested = money.to_grains(money.max_amount)
  expect trace_ids(products, [("a200", invested)]).sum(each => total(each.parcels)) == invested
}

type Year = Int where 2026 <= it <= 2031
type WholePercent = Int where 0 <= it <= 100

// A fund of two earlier products. The first three products are assets.
data Layer { first: u8, second: u8, first_percent: WholePercent, locked_until: Year? }
type Layers = List<Layer> where it.size <= 8

fn new_year(year: Year) -> Date { date("{year}-01-01") }

// Follows every route by itself, and returns the money in an asset that's free on a day.
fn model(products: Map<Text, Product>, id: Str, grains: i128, wanted: Str, day: Date) -> i128 {
  if products[id].locked_until is some(end) and end > day { return 0 }
  :fund(parts) = products[id].contents else return if id == wanted { grains } else { 0 }
  var found: i128 = 0
  for part, weight in parts {
    found += model(products, part, grains / 1_000_000 * weight.units, wanted, day)
  }

  found
}

fn is_all_free(products: Map<Text, Product>, id: Str, day: Date) -> Bool {
  cent = money.grains_per_cent
  ["0", "1", "2"].sum(wanted => model(products, id, cent, wanted, day)) == cent
}

test "tracing and locks match a model that follows every route" (
  layers: Layers,
  asset_lock: Year,
  picks: [(u8, u16); 3],
) {
  var products: Map<Text, Product> = Map.of_pairs([
    ("0", asset("equity", "A")),
    ("1", asset("bond", "B")),
    ("2", asset("property", "C", locked_until: new_year(asset_lock))),
  ])

  for layer in layers {
    var parts = Map<Text, Percent>()
    parts["{Int(layer.first) % products.size}"] = Percent(layer.first_percent)
    parts.get_or_insert("{Int(layer.second) % products.size}", 0) += Percent(
      100 - layer.first_percent
    )
    id = "{products.size}"
    products[id] = Product {
      contents: :fund(parts),
      locked_until: layer.locked_until.map(year => new_year(year)),
    }
  }

  // Whole cents divide exactly through eight levels of whole percentages.
  var amounts = List<(Text, Grains)>()
  for (pick, cents) in picks {
    amounts.push(("{products.size - 1 - Int(pick) % products.size}", money.grains_per_cent * cents))
  }

  exposures = trace_ids(products, amounts)
  catalog = Catalog.new(products)
  for day in [today, new_year(2028), new_year(2029), new_year(2030), new_year(2031)] {
    for held, _ in products {
      expect has_ended(lock_of(catalog, held), day) == is_all_free(products, held, day)
    }

    free = amounts.filter(((held, _)) => is_all_free(products, held, day))
    for id in ["0", "1", "2"] {
      expect total(parcels_in(exposures, id).filter(parcel => parcel.free_on <= day))
        == free.sum(((held, grains)) => model(products, held, grains, id, day))
    }
  }
}

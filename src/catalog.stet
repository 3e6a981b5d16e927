// The products that a customer may hold or buy, and what each fund contains.
import graph
import json { Json }
import time { Date }
import ./money { Amount, Millionths, Percent }

// Something that holds nothing else, such as a share or a bond.
pub data Asset { class: Text, issuer: Text }

// A fund lists the id and the weight of each product in it, which may be another fund.
pub type Contents = asset(Asset) | fund(Map<Text, Percent>)

pub data Product {
  contents: Contents,
  locked_until: Date? = none,  // the first day on which money can be taken out
  minimum_purchase: Amount = 0,
  recommended_months: u16 = 0,  // how long a buyer should be able to hold it
}

pub Product is Json

pub type CatalogError =
  | unknown_part(fund: Text, id: Text)
  | bad_weights(fund: Text)
  | cycle(funds: List<Text>)

CatalogError is Shown {
  fn text(self) -> Text {
    match self {
      :unknown_part(fund, id) => "fund {fund} holds {id}, which isn't among the products"
      :bad_weights(fund) => "the weights in fund {fund} don't add up to 100%"
      :cycle(funds) => "a fund holds itself, through {funds.join(", ")}"
    }
  }
}

// A product whose parts have been looked up. `places` are their positions in the catalog.
pub data Entry { id: Text, product: Product, places: List<Size>, weights: List<Millionths> }

// Each fund comes after all that it holds, so one pass from the end can trace any nesting.
pub type Catalog { pub readonly entries: List<Entry>, places: Map<Text, Size> }
  where every place, entry in entries { entry.places.all(part => part < place) }

pub fn Catalog.new(products: Map<Text, Product>) -> Catalog {
  // Each entry is the product that the bank gave for its id.
  claim if succeeds {
    every entry in result.entries { identical(products.get(entry.id), entry.product) }
  }

  var entries = List<Entry>(), places = Map<Text, Size>()
  for id in parts_first(products) {
    var entry = Entry { id, product: products[id], places: [], weights: [] }
    if products[id].contents is :fund(parts) {
      for part_id, weight in parts {
        entry.places.push(places[part_id])
        entry.weights.push(weight.units)
      }

      // Scaling the weights up would hide whatever the missing part holds.
      if entry.weights.sum() != money.whole { fail CatalogError.bad_weights(id) }
    }

    places[id] = entries.size
    entries.push(entry)
  }

  Catalog { entries, places }
}

pub fn Catalog.place_of(self, id: Str) -> Size? { @places.get(id) }

pub fn Catalog.find(self, id: Str) -> read Product? {
  (try @entries.get(try @place_of(id))).product
}

// Orders the ids so that each fund comes after its parts.
fn parts_first(products: Map<Text, Product>) -> List<Text> {
  var edges = List<(Text, Text)>()
  for id, product in products {
    :fund(parts) = product.contents else continue
    for part_id, _ in parts {
      if not products.has(part_id) { fail CatalogError.unknown_part(id, part_id) }
      edges.push((id, part_id))
    }
  }

  match graph.dependency_order(products.keys(), edges) {
    :sorted(ids) => ids
    :cycle(funds) => fail CatalogError.cycle(funds)
  }
}

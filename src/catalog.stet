// The products that a customer may hold or buy, and what each fund contains.
part proofs/catalog

import graph
import json { Json }
import time { Date }
import ./locks { are_latest_locks, latest_locks }
import ./money { Amount, Millionths, Percent }

// Something that holds nothing else, such as a share or a bond.
pub data Asset { class: Text, issuer: Text }

// A fund lists the id and the weight of each product in it, which may be another fund.
pub type Contents = asset(Asset) | fund(Map<Text, Percent>)

pub data Product {
  contents: Contents,
  locked_until: Date? = none,  // the first day on which money can be taken out
  minimum_purchase: Amount = 0,
  recommended_months: u16 = 0,  // how long a buyer should be able to hold it
}

pub Product is Json

pub type CatalogError =
  | unknown_part(fund: Text, id: Text)
  | bad_weights(fund: Text)
  | cycle(funds: List<Text>)

CatalogError is Shown {
  fn text(self) -> Text {
    match self {
      :unknown_part(fund, id) => "fund {fund} holds {id}, which isn't among the products"
      :bad_weights(fund) => "the weights in fund {fund} don't add up to 100%"
      :cycle(funds) => "a fund holds itself, through {funds.join(", ")}"
    }
  }
}

// A product whose parts have been looked up. `places` are their positions in the catalog.
pub data Entry { id: Text, product: Product, places: List<Size>, weights: List<Millionths> }

// Each fund comes after all that it holds, so one pass from the end can trace any nesting.
pub type Catalog {
  pub readonly entries: List<Entry>,
  places: Map<Text, Size>,
  pub readonly locks: List<Date?>,  // the latest on or inside each entry, for locks.stet
} where every place, entry in entries { entry.places.all(part => part < place) }
  // Each entry is found by its own id, and by no other.
  claim every place, entry in @entries { @places.get(entry.id) == place }
  claim every id, place in @places { place < @entries.size and @entries[place].id == id }
  claim every entry in @entries { has_its_parts(entry, @places) }
  claim are_latest_locks(@locks, @entries)

// A fund's entry has the places and the weights of just the parts that its product lists.
spec fn has_its_parts(entry: Entry, places: Map<Text, Size>) -> Bool {
  :fund(parts) = entry.product.contents else return entry.places.is_empty()
  entry.places.size == parts.size
    and entry.weights.size == parts.size
    and entry.weights.sum() == money.whole
    and every at, part in parts.entry_list() {
      places.get(part.key) == entry.places[at] and entry.weights[at] == part.value.units
    }
}

pub fn Catalog.new(products: Map<Text, Product>) -> Catalog {
  // Each entry is the product that the bank gave for its id.
  claim if succeeds {
    every entry in result.entries { identical(products.get(entry.id), entry.product) }
  }

  var entries = List<Entry>(), places = Map<Text, Size>()
  for id in parts_first(products) {
    if places.has(id) { panic("the order lists each product once") }
    entries.push(Entry.new(id, products[id], places))
    places[id] = entries.size - 1
  }

  locks = latest_locks(entries)
  Catalog { entries, places, locks }
}

// `places` has to have all of the product's parts.
fn Entry.new(id: Str, product: Product, places: Map<Text, Size>) -> Entry {
  claim if succeeds {
    result.id == id and identical(result.product, product) and has_its_parts(result, places)
  }

  :fund(parts) = product.contents else return Entry { id, product, places: [], weights: [] }
  weights: List<Millionths> = parts.map((_, weight) => weight.units)

  // Scaling the weights up would hide whatever the missing part holds.
  if weights.sum() != money.whole { fail CatalogError.bad_weights(id) }
  Entry { id, product, places: parts.map((part_id, _) => places[part_id]), weights }
}

pub fn Catalog.place_of(self, id: Str) -> Size? { @places.get(id) }

pub fn Catalog.find(self, id: Str) -> read Product? {
  // The claims about tracing look products up by this too.
  claim (result is none) == not @entries.any(entry => entry.id == id)
  claim every entry in @entries {
    if entry.id == id { identical(result, entry.product) }
  }

  (try @entries.get(try @place_of(id))).product
}

// A fund has a higher rank than its parts, so a recursion through them ends.
pub spec fn Catalog.rank(self, id: Str) -> Int {
  opaque

  claim result >= 0

  @place_of(id) else 0
}

// Orders the ids so that each fund comes after its parts.
fn parts_first(products: Map<Text, Product>) -> List<Text> {
  var edges = List<(Text, Text)>()
  for id, product in products {
    :fund(parts) = product.contents else continue
    for part_id, _ in parts {
      if not products.has(part_id) { fail CatalogError.unknown_part(id, part_id) }
      edges.push((id, part_id))
    }
  }

  match graph.dependency_order(products.keys(), edges) {
    :sorted(ids) => ids
    :cycle(funds) => fail CatalogError.cycle(funds)
  }
}

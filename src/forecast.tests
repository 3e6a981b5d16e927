import ./catalog { Catalog, Product }
import ./holdings { Holding }
import ./money { Percent, grains_per_cent, whole }
import ./samples { asset, date, no_needs, sample_portfolio, sample_terms, today }

const crash: List<Scenario> = [sample_terms().scenarios[0]]

test "a loss falls on what the funds hold, in both the holdings and the purchase" {
  portfolio = sample_portfolio(5000, [Holding { product: "mixed", amount: 1000 }], "shares")
  expect Forecast.new(portfolio, no_needs, crash).outlooks[0].loss.at(100) == to_grains(240)
}

test "what's free is the cash that's left, and the unlocked money after its loss" {
  locked = Holding { product: "acme", amount: 1000, locked_until: date("2030-01-01") }
  portfolio = sample_portfolio(5000, [locked], "part_locked")
  forecast = Forecast.new(portfolio, no_needs, crash)
  outlook = forecast.outlooks[0]
  expect outlook.on(date("2029-12-31")).with_purchase.at(400) == to_grains(4600)
  expect outlook.on(date("2030-01-01")).with_purchase.at(400) == to_grains(5200)
  expect outlook.on(date("2032-01-01")).with_purchase.at(400) == to_grains(5600)
}

type Pick = Int where 0 <= it <= 2
data Lot { class: Pick, issuer: Pick, cents: u32, is_locked: Bool }

// The proofs say nothing of a call that panics, as it would if an issuer took back too much.
test "pooled money loses what its assets would, one by one" (
  lots: List<Lot>,
  losses: List<([Percent; 3], Map<Pick, Percent>)>,
) {
  scenarios = losses.map(((of_classes, of_issuers)) => Scenario {
    name: "drawn",
    class_losses: Map.of_pairs(List.filled_by(3, class => ("{class}", of_classes[class]))),
    issuer_losses: Map.of_pairs(of_issuers.map((issuer, loss) => ("{issuer}", loss))),
  })

  var products: Map<Text, Product> = Map.of_pairs([("bought", asset("0", "0"))])
  var holdings = List<Holding>()
  for at, lot in lots {
    products["{at}"] = asset("{lot.class}", "{lot.issuer}")
    locked_until = if lot.is_locked { date("2030-01-01") } else { today }
    holdings.push(Holding { product: "{at}", amount: Amount.units(lot.cents), locked_until })
  }

  one_cent = Holding { product: "bought", amount: 0.01 }
  portfolio = Portfolio.new(Catalog.new(products), today, 0, holdings, one_cent)
  forecast = Forecast.new(portfolio, no_needs, scenarios)
  for at, (of_classes, of_issuers) in losses {
    var lost: i128 = 0, free: i128 = 0
    for lot in lots {
      rate = max(of_classes[lot.class].units, (of_issuers.get(lot.issuer) else 0).units)
      lost += grains_per_cent / whole * lot.cents * rate
      if not lot.is_locked { free += grains_per_cent / whole * lot.cents * (whole - rate) }
    }

    outlook = forecast.outlooks[at]
    expect outlook.loss.at(0) == lost and outlook.on(today).with_purchase.at(0) == free
  }
}

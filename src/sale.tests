import ./bank { Bank }
import ./samples { date, sample_terms, today }

fn after_selling(sale: Sale, cash: Amount, holdings: [Holding]) -> (Amount, List<Amount>) {
  var cash_after: Amount = cash, holdings_after = copy holdings
  sell(Bank.new(sample_terms()).catalog, today, sale, edit cash_after, edit holdings_after)
  (cash_after, holdings_after.map(holding => holding.amount))
}

fn holding_of(product: Str, amount: Amount, locked_until: Date? = none) -> Holding {
  Holding { product, amount, locked_until }
}

test "her free holdings of a product are sold together, and the others are left alone" {
  holdings = [
    holding_of("acme", 1000, date("2027-01-10")),
    holding_of("acme", 30, today),
    holding_of("shares", 500),
    holding_of("acme", 20),
    holding_of("acme", 10, date("2020-01-01")),
  ]

  expect after_selling(Sale { product: "acme", amount: 49.99 }, 1, holdings)
    == (50.99, [1000, 0, 500, 0.01, 10])
  expect after_selling(Sale { product: "acme", amount: 60 }, 1, holdings)
    == (61, [1000, 0, 500, 0, 0])
  expect after_selling(
    Sale { product: "acme", amount: 60.01 },
    1,
    holdings,
  ) fails PortfolioError.too_little_to_sell("acme", 60)
}

test "not a cent is sold of a product that's locked, or that has a lock inside it" {
  product = each("deposit_2032", "part_locked")
  expect after_selling(Sale { product, amount: 0.01 }, 0, [
    holding_of(product, 1000),
  ]) fails PortfolioError.too_little_to_sell(product, 0)
}

test "a sale of 0 changes nothing, but has to be of a product that the bank lists" {
  holdings = [holding_of("acme", 5), holding_of("part_locked", 7)]
  product = each("acme", "part_locked", "bund")
  expect after_selling(Sale { product, amount: 0 }, 1, holdings) == (1, [5, 7])
  expect after_selling(
    Sale { product: "typo", amount: 0 },
    1,
    holdings,
  ) fails PortfolioError.unknown_product("typo")
}

test "her cash can come to the largest amount, and no more" {
  everything = Sale { product: "acme", amount: max_amount }
  holdings = [holding_of("acme", max_amount)]
  expect after_selling(everything, 0, holdings) == (max_amount, [0])
  expect after_selling(everything, 0.01, holdings) fails PortfolioError.too_large
}

import ./holdings { Holding }
import ./samples { sample_portfolio }

test "exposures hidden in different funds are combined" {
  holdings = [Holding { product: "mixed", amount: 1000 }, Holding { product: "acme", amount: 70 }]
  portfolio = sample_portfolio(5000, holdings, "shares")
  expect portfolio.wealth == 6070
  expect rows_by(portfolio, :issuer, 600) == [
    Row { name: "Acme", held: 320, added: 300 },
    Row { name: "Globex", held: 250, added: 300 },
    Row { name: "Germany", held: 500, added: 0 },
  ]

  expect rows_by(portfolio, :class, 600)
    == [Row { name: "equity", held: 570, added: 600 }, Row { name: "bond", held: 500, added: 0 }]
}

test "a cent that's spread over three assets is still one cent" {
  portfolio = sample_portfolio(1, [Holding { product: "mixed", amount: 0.01 }], "mixed")
  rows = rows_by(portfolio, :asset, 0.01)
  expect rows.map(row => row.name).sorted() == ["acme", "bund", "globex"]
  expect rows.sum(row => row.held) == 0.01 and rows.sum(row => row.added) == 0.01
}

import ./money { to_grains }
import ./portfolio { Holding }
import ./samples { date, sample_portfolio, sample_terms }

const crash = sample_terms().scenarios[0]

test "a loss falls on what the funds hold, in both the holdings and the purchase" {
  portfolio = sample_portfolio(5000, [Holding { product: "mixed", amount: 1000 }], "shares")
  expect Stressed.new(portfolio, crash).loss.at(100) == to_grains(240)
}

test "what's free is the cash that's left, and the unlocked money after its loss" {
  locked = Holding { product: "acme", amount: 1000, locked_until: date("2030-01-01") }
  stressed = Stressed.new(sample_portfolio(5000, [locked], "part_locked"), crash)
  expect stressed.free_by(date("2029-12-31")).at(400) == to_grains(4900)
  expect stressed.free_by(date("2030-01-01")).at(400) == to_grains(5500)
  expect stressed.free_by(date("2032-01-01")).at(400) == to_grains(5600)
}

import ./portfolio { Holding }
import ./samples { date, plan_of, sample_portfolio, sample_terms, today }

const crash = sample_terms().scenarios[0]

test "a loss falls on what the funds hold, in both the holdings and the purchase" {
  portfolio = sample_portfolio(5000, [Holding { product: "mixed", amount: 1000 }], "shares")
  expect Stressed.new(portfolio, crash).loss.at(100) == to_grains(240)
}

test "what's free is the cash that's left, and the unlocked money after its loss" {
  locked = Holding { product: "acme", amount: 1000, locked_until: date("2030-01-01") }
  stressed = Stressed.new(sample_portfolio(5000, [locked], "part_locked"), crash)
  expect stressed.free_by(date("2029-12-31")).at(400) == to_grains(4600)
  expect stressed.free_by(date("2030-01-01")).at(400) == to_grains(5200)
  expect stressed.free_by(date("2032-01-01")).at(400) == to_grains(5600)
}

fn saved_by_next_year(months_without_saving: Int, plan: SavingPlan) -> Int {
  scenario = Scenario { ..crash, months_without_saving }
  savings_in(scenario, [plan], today).by(date("2028-01-31")).units
}

test "a scenario stops the payments up to and including the day that many months from now" {
  expect saved_by_next_year(0, plan_of(0.01, "2027-01-09")) == 12
  expect saved_by_next_year(6, plan_of(0.01, "2027-01-09")) == 6
  expect saved_by_next_year(6, plan_of(0.01, "2027-01-10")) == 7
  expect saved_by_next_year(each(13, 120_000, Int.max_value()), plan_of(0.01)) == 0
}

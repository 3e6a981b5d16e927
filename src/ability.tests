import ./goals { Goal }
import ./holdings { Holding }
import ./samples { date, most_allowed, no_needs, plan_of, sample_portfolio, sample_terms }

// Returns the most that she can buy, with 10,000 in cash.
fn most(product: Str, needs: Needs, holdings: [Holding] = []) -> Amount? {
  portfolio = sample_portfolio(10_000, holdings, product)
  most_allowed(limits_for(Forecast.new(portfolio, needs, sample_terms().scenarios)))
}

fn with_goals(goals: [(Str, Amount)]) -> Needs {
  Needs {
    ..no_needs,
    goals: goals.map(((day, amount)) => Goal { name: day, date: date(day), amount }),
  }
}

test "she pays from her cash, and keeps her reserve in cash" {
  deposit = Holding { product: "deposit", amount: 50_000 }
  expect most("shares", no_needs, [deposit]) == 10_000
  expect most("deposit", Needs { ..no_needs, reserve: 3000 }, [deposit]) == 7000
}

test "the worst scenario counts, with the loss on what she already holds" {
  needs = Needs { ..no_needs, bearable_loss: 1000 }
  expect most("shares", needs) == 2500
  expect most("bund", needs) == 5000
  expect most("bund", needs, [Holding { product: "shares", amount: 2000 }]) == 4000
  expect most("deposit", needs, [Holding { product: "shares", amount: 2500.01 }]) is none
}

test "a goal has to be covered after the loss" {
  expect most("shares", with_goals([("2030-01-01", 9000)])) == 2500
  expect most("shares", with_goals([("2030-01-01", 10_000.01)])) is none
}

test "goals and the reserve don't share money" {
  needs = Needs { ..with_goals([("2031-01-01", 4000), ("2030-01-01", 4000)]), reserve: 1000 }
  expect most("shares", needs) == 2500
}

test "a locked purchase counts only toward goals on or after the day that it's free" {
  expect most("deposit_2032", with_goals([("2031-12-31", 9000)])) == 1000
  expect most("deposit_2032", with_goals([("2032-01-01", 9000)])) == 10_000
  expect most("part_locked", with_goals([("2031-12-31", 9000)])) == 1000
  expect most("part_locked", with_goals([("2032-01-01", 9000)])) == 10_000
}

test "a large locked holding does nothing for an earlier goal" {
  pension = Holding { product: "deposit", amount: 1_000_000, locked_until: date("2050-01-01") }
  expect most("shares", with_goals([("2030-01-01", 9000), ("2050-01-01", 900_000)]), [pension])
    == 2500
}

fn spare_of(wealth: Amount, needs: Needs, scenarios: [Scenario]) -> Money {
  spare(Forecast.new(sample_portfolio(wealth, [], "deposit"), needs, scenarios))
}

test "what's spare is the least at any goal, in the scenario that stops her saving for longest" {
  var scenarios = sample_terms().scenarios
  scenarios[1].months_without_saving = 2

  // She pays in 12 times a year, so the first goal is the tighter one.
  var needs = with_goals([("2029-01-09", 100), ("2028-01-09", 5000), ("2020-01-01", 9000)])
  needs.reserve = 1000
  needs.saving_plans = [plan_of(100)]
  expect spare_of(10_000, needs, scenarios) == 5000
  expect spare_of(4999, needs, scenarios) == 0

  needs.saving_plans = [plan_of(1000)]
  expect spare_of(10_000, needs, scenarios) == 9000
}

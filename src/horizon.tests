import ./catalog { Catalog }
import ./holdings { Holding }
import ./locks { lock_on }
import ./samples { buying, date, fund, most_allowed, plan_of, sample_terms, today }

test "no part of the purchase may be locked past her horizon" {
  lock =
    lock_on(Catalog.new(sample_terms().products), Holding { product: "part_locked", amount: 1 })
  product = sample_terms().products["part_locked"]
  free_on = date("2032-01-01")
  before = date("2031-12-31")
  expect horizon_mismatches(lock, product, today, free_on) == []
  expect horizon_mismatches(lock, product, today, before) == [:locked_past_horizon(free_on, before)]
}

test "her horizon has to last for the recommended holding period" {
  product = Product { ..fund([]), recommended_months: 36 }
  expect horizon_mismatches(none, product, today, date("2030-01-09")) == []
  expect horizon_mismatches(none, product, today, date("2030-01-08"))
    == [:horizon_too_short(36, 35)]
  expect horizon_mismatches(none, product, date("2028-02-29"), date("2031-02-28")) == []
  expect horizon_mismatches(none, product, date("9999-01-01"), date("9999-12-31"))
    == [:horizon_too_short(36, 11)]
}

test "she's told that she can wait for as long as a product that she may buy" {
  product = Product { ..fund([]), recommended_months: 37 }
  from = date("2028-02-29")
  expect horizon_mismatches(none, product, from, date("2031-02-28")) == [:horizon_too_short(37, 36)]
}

test "a goal before her horizon has to be payable from her other free money" {
  house = Goal { name: "house", date: date("2030-01-01"), amount: 8000 }
  needs = Needs { today, goals: [house], reserve: 500, bearable_loss: none }
  portfolio = buying("shares", [Holding { product: "part_locked", amount: 400 }])
  scenarios = sample_terms().scenarios
  forecast = Forecast.new(portfolio, needs, scenarios)
  expect most_allowed(horizon_limits(forecast, date("2030-01-02"))) == 1500
  expect horizon_limits(forecast, house.date) == []
}

test "each goal names the scenario that leaves her least by its date, or the first of a tie" {
  goals = ["2028", "2029", "2030", "2031"].map(year => Goal {
    name: year,
    date: date("{year}-01-01"),
    amount: 0,
  })

  portfolio = buying("shares", [
    Holding { product: "deposit", amount: 100 },
    Holding { product: "bund", amount: 300, locked_until: goals[1].date },
    Holding { product: "acme", amount: 200, locked_until: goals[2].date },
    Holding { product: "bund", amount: 0.01, locked_until: goals[3].date },
  ])

  needs = Needs { today, goals, reserve: 0, bearable_loss: none }
  found =
    horizon_limits(Forecast.new(portfolio, needs, sample_terms().scenarios), date("2040-01-01"))
  expect found.map(limit => limit.check) == [
    :goal_before_horizon("2028", none),
    :goal_before_horizon("2029", "rates"),
    :goal_before_horizon("2030", "crash"),
    :goal_before_horizon("2031", "rates"),
  ]

  expect found.map(limit => limit.measure(10_000).bound) == [100, 340, 520, 520]
}

test "the scenario that leaves her least is chosen with her saving, and may only stop a payment" {
  goals = ["2027-01-31", "2027-02-01", "2027-03-01", "2027-04-01", "2027-05-01"].map(day => Goal {
    name: day,
    date: date(day),
    amount: 0,
  })

  var scenarios = sample_terms().scenarios
  scenarios[1].months_without_saving = 3

  // Once the shares are free, a crash takes 90 more of them than rising rates do.
  portfolio =
    buying("shares", [Holding { product: "acme", amount: 300, locked_until: goals[2].date }])
  needs = Needs { today, goals, reserve: 0, bearable_loss: none, saving_plans: [plan_of(40)] }
  found = horizon_limits(Forecast.new(portfolio, needs, scenarios), date("2040-01-01"))
  expect found.map(limit => limit.measure(10_000)).map(each => (each.check, each.bound, each.saved))
    == [
      (:goal_before_horizon("2027-01-31", none), 0, 0),
      (:goal_before_horizon("2027-02-01", "rates"), 0, 0),
      (:goal_before_horizon("2027-03-01", "crash"), 260, 80),
      (:goal_before_horizon("2027-04-01", "rates"), 270, 0),
      (:goal_before_horizon("2027-05-01", "rates"), 310, 40),
    ]
}

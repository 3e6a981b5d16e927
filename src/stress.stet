// What a loss scenario does to a customer's money. Cash loses nothing, and nothing recovers.
import time { Date }
import ./bank { Scenario, millionths_lost }
import ./limits { Line }
import ./look_through { Exposure, exposed_free_by, sum_exposed }
import ./money { Amount, grains_per_cent, whole }
import ./parcels { Parcel, sum_free_by, sum_of, total }
import ./portfolio { Portfolio }
import ./shares { Measure, full_share, traced }

// What some grains of an exposure are worth after a scenario.
spec fn kept(grains: Int, exposure: Exposure, scenario: Scenario) -> Int {
  grains * (whole - millionths_lost(scenario, exposure.asset)) / whole
}

pub spec fn all_kept(exposures: [Exposure], scenario: Scenario) -> Int {
  exposures.sum(exposure => exposure.parcels.sum(parcel => kept(parcel.grains, exposure, scenario)))
}

pub spec fn free_and_kept(exposures: [Exposure], scenario: Scenario, day: Date) -> Int {
  exposures.sum(exposure => exposure.parcels.sum(parcel => {
    if day < parcel.free_on { 0 } else { kept(parcel.grains, exposure, scenario) }
  }))
}

// The grains that she would lose, on her holdings and her purchase together.
pub spec fn lost_in(portfolio: Portfolio, scenario: Scenario, amount: Amount) -> Int {
  sum_exposed(portfolio.held)
    - all_kept(portfolio.held, scenario)
    + (sum_exposed(portfolio.bought) - all_kept(portfolio.bought, scenario)) * amount.units
}

// The grains that she could spend on a day, after that loss.
pub spec fn free_after(portfolio: Portfolio, scenario: Scenario, amount: Amount, day: Date) -> Int {
  (portfolio.cash.units - amount.units) * grains_per_cent
    + free_and_kept(portfolio.held, scenario, day)
    + free_and_kept(portfolio.bought, scenario, day) * amount.units
}

spec fn has_losses_for(scenario: Scenario, exposures: [Exposure]) -> Bool {
  every exposure in exposures { scenario.class_losses.has(exposure.asset.class) }
}

// The scenario gives a loss for everything that she holds or buys.
pub spec fn applies_to(scenario: Scenario, portfolio: Portfolio) -> Bool {
  has_losses_for(scenario, portfolio.held) and has_losses_for(scenario, portfolio.bought)
}

pub data Stressed { loss: Line, cash_left: Line, held: List<Parcel>, bought: List<Parcel> }

pub fn Stressed.new(portfolio: Portfolio, scenario: Scenario) -> Stressed {
  proved require applies_to(scenario, portfolio)
  claim every amount: Amount {
    result.loss.fixed + result.loss.per_cent * amount.units == lost_in(portfolio, scenario, amount)
  }

  claim result.cash_left == portfolio.cash_left()
  claim every day: Date {
    sum_free_by(result.held, day) == free_and_kept(portfolio.held, scenario, day)
      and sum_free_by(result.bought, day) == free_and_kept(portfolio.bought, scenario, day)
  }

  held = after_losses(portfolio.held, scenario)
  bought = after_losses(portfolio.bought, scenario)
  loss = Line {
    fixed: portfolio.held.sum(exposure => total(exposure.parcels)) - total(held),
    per_cent: portfolio.bought.sum(exposure => total(exposure.parcels)) - total(bought),
  }

  Stressed { loss, cash_left: portfolio.cash_left(), held, bought }
}

pub fn Stressed.free_by(self, day: Date) -> Line {
  @cash_left.plus(Line {
    fixed: parcels.free_by(@held, day),
    per_cent: parcels.free_by(@bought, day),
  })
}

fn after_losses(exposures: [Exposure], scenario: Scenario) -> List<Parcel> {
  proved require has_losses_for(scenario, exposures)
  claim sum_of(result) == all_kept(exposures, scenario)
  claim every day: Date {
    sum_free_by(result, day) == free_and_kept(exposures, scenario, day)
  }

  var left = List<Parcel>()
  for at, exposure in exposures {
    invariant sum_of(left) == all_kept(exposures[..at], scenario)
    invariant every day: Date {
      sum_free_by(left, day) == free_and_kept(exposures[..at], scenario, day)
    }

    share = whole - scenario.loss_rate(exposure.asset).units
    left.append(exposure.parcels.map(parcel => Parcel {
      ..parcel,
      grains: money.portion(parcel.grains, share),
    }))
  }

  parcels.merge(left)
}

// A scenario never leaves her with more to spend than she had.
pub proof fn no_gain(exposures: [Exposure], scenario: Scenario, day: Date) {
  claim free_and_kept(exposures, scenario, day) <= exposed_free_by(exposures, day)
}

// Losses are rounded up, so what's kept is never more than the traced money's exact share.
pub proof fn kept_is_rounded_down(exposures: [Exposure], scenario: Scenario, day: Date?) {
  spec left = if day is some(date) {
    free_and_kept(exposures, scenario, date)
  } else {
    all_kept(exposures, scenario)
  }

  claim left * full_share()
    <= traced(exposures, Measure { selection: :left_after(scenario), free_by: day })

  last = exposures.last() else return
  kept_is_rounded_down(exposures[..exposures.size - 1], scenario, day)
  parcels_round_down(last.parcels, last, scenario, day)
}

proof fn parcels_round_down(parcels: [Parcel], exposure: Exposure, scenario: Scenario, day: Date?) {
  spec measure = Measure { selection: :left_after(scenario), free_by: day }
  spec left = if day is some(date) {
    parcels.sum(parcel => if date < parcel.free_on {
      0
    } else {
      kept(parcel.grains, exposure, scenario)
    })
  } else {
    parcels.sum(parcel => kept(parcel.grains, exposure, scenario))
  }

  claim left * whole
    <= measure.grains_in(parcels) * measure.millionths_of(exposure.id, exposure.asset)

  if parcels.size > 0 {
    parcels_round_down(parcels[..parcels.size - 1], exposure, scenario, day)
  }
}

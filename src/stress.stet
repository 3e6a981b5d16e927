// What a loss scenario does to a customer's money. Cash loses nothing, and nothing recovers.
part proofs/stress

import time { Date }
import ./bank { Scenario, millionths_lost }
import ./catalog { Asset }
import ./look_through { Exposure, exposed_free_by, sum_exposed }
import ./money { Amount, Grains, grains_per_cent, whole }
import ./parcels { Parcel, grains_by }
import ./pools { Pool, Pools, kept_of_assets, kept_of_pool, share_kept }
import ./portfolio { Portfolio }
import ./running_totals { Addition, RunningTotals }
import ./shares { Measure, full_share, per_millionth, traced }

// The grains that a scenario leaves. Only the total is rounded, and it's rounded down.
pub spec fn all_kept(exposures: [Exposure], scenario: Scenario) -> Int {
  millionths_kept(exposures, scenario, none) / whole
}

pub spec fn free_and_kept(exposures: [Exposure], scenario: Scenario, day: Date) -> Int {
  millionths_kept(exposures, scenario, day) / whole
}

// The same, exactly, in millionths of a grain. With a day, it's only what's free by then.
spec fn millionths_kept(exposures: [Exposure], scenario: Scenario, day: Date?) -> Int {
  exposures.sum(exposure => {
    grains_by(exposure.parcels, day) * (whole - millionths_lost(scenario, exposure.asset))
  })
}

// The grains that she would lose, on her holdings and her purchase together.
pub spec fn lost_in(portfolio: Portfolio, scenario: Scenario, amount: Amount) -> Int {
  sum_exposed(portfolio.held)
    - all_kept(portfolio.held, scenario)
    + (sum_exposed(portfolio.bought) - all_kept(portfolio.bought, scenario)) * amount.units
}

// The grains that she could spend on a day, after that loss.
pub spec fn free_after(portfolio: Portfolio, scenario: Scenario, amount: Amount, day: Date) -> Int {
  (portfolio.cash.units - amount.units) * grains_per_cent
    + free_and_kept(portfolio.held, scenario, day)
    + free_and_kept(portfolio.bought, scenario, day) * amount.units
}

pub spec fn has_losses_for(scenario: Scenario, exposures: [Exposure]) -> Bool {
  every exposure in exposures { scenario.class_losses.has(exposure.asset.class) }
}

// The scenario gives a loss for everything that she holds or buys.
pub spec fn applies_to(scenario: Scenario, portfolio: Portfolio) -> Bool {
  has_losses_for(scenario, portfolio.held) and has_losses_for(scenario, portfolio.bought)
}

// Whole grains, and millionths of a grain. One number of millionths could overflow.
data Remains { grains: Grains = 0, millionths: Grains = 0 }

// What a scenario leaves, by the day on which it's free. Rounding each parcel would make her loss
// a few grains too large, which would refuse an amount that exactly meets a limit.
type Kept = Map<Date, Remains>

spec fn millionths_in(kept: Kept, day: Date?) -> Int {
  kept.entry_list().sum(entry => {
    if day is some(date) and date < entry.key {
      0
    } else {
      entry.value.grains * whole + entry.value.millionths
    }
  })
}

// The grains that are kept, in all and by any goal's date.
pub data KeptTotals { total: i128, grains: RunningTotals, millionths: RunningTotals }

pub spec fn KeptTotals.sum_by(self, day: Date) -> Int {
  @grains.sum_by(day) + @millionths.sum_by(day) / whole
}

fn KeptTotals.new(kept: Kept) -> KeptTotals {
  claim result.total == millionths_in(kept, none) / whole
  claim every day: Date { result.sum_by(day) == millionths_in(kept, day) / whole }

  grains = kept.map((date, remains) => Addition { date, amount: remains.grains })
  millionths = kept.map((date, remains) => Addition { date, amount: remains.millionths })
  KeptTotals {
    total: grains.sum(each => each.amount) + millionths.sum(each => each.amount) / whole,
    grains: RunningTotals.new(grains),
    millionths: RunningTotals.new(millionths),
  }
}

pub fn KeptTotals.by(self, day: Date) -> i128 {
  claim result == @sum_by(day)

  @grains.by(day) + @millionths.by(day) / whole
}

pub fn after_losses(pooled: Pools, scenario: Scenario) -> KeptTotals {
  spec exposures = pooled.exposures

  proved require has_losses_for(scenario, exposures)
  claim result.total == all_kept(exposures, scenario)
  claim every day: Date {
    result.sum_by(day) == free_and_kept(exposures, scenario, day)
  }

  var kept: Kept = Map()
  keep_after_class_losses(pooled.all, scenario, edit kept)

  issuers = scenario.issuer_losses.keys()
  for at, issuer in issuers {
    invariant every day: Date? {
      millionths_in(kept, day)
        == kept_of_assets(exposures, scenario, none, day)
          + issuers[..at].sum(each => kept_of_assets(exposures, scenario, each, day))
    }

    take_issuer_loss(pooled.issuers[issuer], scenario, issuer, edit kept)
  }

  prove every day: Date? {
    millionths_in(kept, day) == millionths_kept(exposures, scenario, day)
  } by {
    pools.pools_add_up(exposures, scenario, day)
  }

  KeptTotals.new(kept)
}

// Adds what each class's loss leaves of a pool.
fn keep_after_class_losses(pool: Pool, scenario: Scenario, edit kept: Kept) {
  proved require every class, _ in pool { scenario.class_losses.has(class) }
  claim every day: Date? {
    millionths_in(kept, day)
      == millionths_in(old kept, day) + kept_of_pool(pool, scenario, none, day)
  }

  for class, pile in pool {
    keep(pile.parcels, whole - scenario.class_loss(class).units, edit kept)
  }
}

// Takes back what an issuer's pool loses beyond each class's loss.
fn take_issuer_loss(pool: Pool, scenario: Scenario, issuer: Text, edit kept: Kept) {
  proved require every class, _ in pool { scenario.class_losses.has(class) }
  claim every day: Date? {
    millionths_in(kept, day)
      == millionths_in(old kept, day) + kept_of_pool(pool, scenario, issuer, day)
  }

  for class, pile in pool {
    spec before = kept
    beyond = scenario.loss_rate(Asset { class, issuer }).units - scenario.class_loss(class).units
    keep(pile.parcels, -beyond, edit kept)
    prove every day: Date? {
      millionths_in(kept, day)
        == millionths_in(before, day)
          + grains_by(pile.parcels, day) * share_kept(scenario, issuer, class)
    }
  }
}

// Adds some millionths of each parcel to what's kept. A negative share takes back part of what an
// earlier call added.
fn keep(parcels: [Parcel], share: Int, edit kept: Kept) {
  claim every day: Date? {
    millionths_in(kept, day) == millionths_in(old kept, day) + grains_by(parcels, day) * share
  }

  for at, parcel in parcels {
    invariant every day: Date? {
      millionths_in(kept, day)
        == millionths_in(old kept, day) + grains_by(parcels[..at], day) * share
    }

    edit remains = kept.get_or_insert(parcel.free_on, Remains {})
    millionths = remains.millionths + parcel.grains % whole * share
    remains.grains += parcel.grains / whole * share + millionths.floor_div(whole)
    remains.millionths = millionths.floor_mod(whole)
  }
}

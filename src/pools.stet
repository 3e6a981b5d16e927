// Adds together the money that scenarios treat alike, so that a scenario's cost doesn't depend on
// the number of assets. A scenario takes a share of each class, and then more from some issuers.
part proofs/pools

import time { Date }
import ./bank { Scenario, millionths_lost }
import ./look_through { Exposure, exposed_free_by, sum_exposed }
import ./money { whole }
import ./parcels { Parcel, Pile, grains_by, sum_free_by }
import ./running_totals { Addition, RunningTotals, added_by }

// Some money, by its class.
pub type Pool = Map<Text, Pile>

// `issuers` has the money of just those that a scenario names, which is in `all` as well.
pub type Pools {
  pub readonly total: i128,
  pub readonly all: Pool,
  pub readonly issuers: Map<Text, Pool>,
  pub readonly exposures: ProofOnly<List<Exposure>>,
}
  claim @total == sum_exposed(@exposures)
  claim is_pool_of(@all, @exposures, none)
  claim every day: Date {
    pooled_free_by(@all, day) == exposed_free_by(@exposures, day)
  }
  claim every issuer, pool in @issuers { is_pool_of(pool, @exposures, issuer) }

pub fn Pools.new(exposures: [Exposure], scenarios: [Scenario]) -> Pools {
  claim result.exposures == exposures

  var all = Pool(), issuers = Map<Text, Pool>()
  for issuer in scenarios.flat_map(scenario => scenario.issuer_losses.keys()) {
    issuers[issuer] = Pool()
  }

  for at, exposure in exposures {
    // Each pool stands for its share of the exposures so far.
    invariant is_pool_of(all, exposures[..at], none)
    invariant every issuer, pool in issuers { is_pool_of(pool, exposures[..at], issuer) }
    invariant every day: Date {
      pooled_free_by(all, day) == exposed_free_by(exposures[..at], day)
    }

    spec before = issuers
    add(exposure, edit all)
    if edit issuers.get(exposure.asset.issuer) is some(pool) { add(exposure, edit pool) }

    // Without this, the proof takes a long search.
    prove every issuer, pool in issuers { is_pool_of(pool, exposures[..at + 1], issuer) } by {
      still_stands(pool, before.get(issuer) else pool, exposures[..at + 1], issuer)
    }
  }

  total = exposures.sum(exposure => parcels.total(exposure.parcels))
  Pools { total, all, issuers, exposures: proof_only(exposures) }
}

fn add(exposure: Exposure, edit pool: Pool) {
  claim has_gained(pool, old pool, exposure)
  claim every day: Date? {
    pooled_free_by(pool, day) == pooled_free_by(old pool, day) + grains_by(exposure.parcels, day)
  }

  edit pile = pool.get_or_insert(exposure.asset.class, Pile.new())
  pile.add_all(exposure.parcels)
}

// Returns the grains that are free by each day, if nothing is lost.
pub fn Pools.without_loss(self) -> RunningTotals {
  claim every day: Date { result.sum_by(day) == exposed_free_by(@exposures, day) }

  piles = @all.entry_list()
  var additions = List<Addition>()
  for at, pile in piles {
    invariant every day: Date {
      added_by(additions, day) == piles[..at].sum(each => sum_free_by(each.value.parcels, day))
    }

    additions.append(as_additions(pile.value.parcels))
  }

  RunningTotals.new(additions)
}

fn as_additions(parcels: [Parcel]) -> List<Addition> {
  claim every day: Date { added_by(result, day) == sum_free_by(parcels, day) }

  parcels.map(parcel => Addition { date: parcel.free_on, amount: parcel.grains })
}

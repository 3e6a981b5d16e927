// Traces money through funds, and the funds that they hold, to the assets at the bottom.
import time { Date }
import ./catalog { Asset, Catalog, Entry }
import ./money
import ./parcels { Parcel, after_lock, is_locked_beyond, merge, sum_free_by, sum_of }

// Money in one of the catalog's products.
pub data Stake { place: Size, parcel: Parcel }

// All the money that ends up in one asset, by whatever routes.
pub data Exposure { id: Text, asset: Asset, parcels: List<Parcel> }

pub spec fn sum_exposed(exposures: [Exposure]) -> Int {
  exposures.sum(exposure => sum_of(exposure.parcels))
}

pub spec fn exposed_free_by(exposures: [Exposure], day: Date) -> Int {
  exposures.sum(exposure => sum_free_by(exposure.parcels, day))
}

// A stake's money, or 0 if the stake or its product is locked beyond a day.
pub spec fn stake_free_by(catalog: Catalog, stake: Stake, day: Date) -> Int {
  entry = catalog.entries.get(stake.place) else return 0
  if day < stake.parcel.free_on or is_locked_beyond(entry.product.locked_until, day) { return 0 }
  stake.parcel.grains
}

// Each exposure is to one of the catalog's assets, under that asset's own id.
pub spec fn are_in_catalog(exposures: [Exposure], catalog: Catalog) -> Bool {
  every exposure in exposures {
    catalog.entries.any(entry => {
      entry.id == exposure.id
        and entry.product.contents is :asset(asset)
        and asset == exposure.asset
    })
  }
}

// For each place in the catalog, the money that has reached it and is still to be traced.
type Waiting = List<List<Parcel>>

pub fn trace_stakes(catalog: Catalog, stakes: [Stake]) -> List<Exposure> {
  // The exposures add up exactly to the money invested.
  claim sum_exposed(result) == stakes.sum(stake => stake.parcel.grains)

  claim are_in_catalog(result, catalog)

  // Money in a locked stake or a locked product never comes out as free.
  claim every day: Date {
    exposed_free_by(result, day) <= stakes.sum(stake => stake_free_by(catalog, stake, day))
  }

  var waiting: Waiting = List.filled(catalog.entries.size, List<Parcel>())
  for at, stake in stakes {
    invariant sum_waiting(waiting) == stakes[..at].sum(each => each.parcel.grains)
    invariant every day: Date {
      waiting_free_by(waiting, day) == stakes[..at].sum(each => stake_free_by(catalog, each, day))
    }

    deliver(catalog, stake, edit waiting)
  }

  spec invested = waiting
  var exposures = List<Exposure>()
  while waiting.pop() is some(arrived) {
    invariant are_in_catalog(exposures, catalog)
    invariant sum_exposed(exposures) + sum_waiting(waiting) == sum_waiting(invested)
    invariant every day: Date {
      exposed_free_by(exposures, day) + waiting_free_by(waiting, day)
        <= waiting_free_by(invested, day)
    }

    if arrived.is_empty() { continue }
    entry = catalog.entries[waiting.size]
    parcels = merge(arrived)
    match entry.product.contents {
      :asset(asset) => exposures.push(Exposure { id: entry.id, asset, parcels })
      :fund(_) => pass_down(catalog, entry, parcels, edit waiting)
    }
  }

  exposures
}

// This is the only way that money enters a product, whether from the customer or from a fund.
fn deliver(catalog: Catalog, stake: Stake, edit waiting: Waiting) {
  claim sum_waiting(waiting) == sum_waiting(old waiting) + stake.parcel.grains

  // It keeps the locks that it has met so far, and comes under the product's too.
  claim every day: Date {
    waiting_free_by(waiting, day)
      == waiting_free_by(old waiting, day) + stake_free_by(catalog, stake, day)
  }

  if stake.parcel.grains == 0 { return }
  free_on = after_lock(stake.parcel.free_on, catalog.entries[stake.place].product.locked_until)
  waiting[stake.place].push(Parcel { ..stake.parcel, free_on })
}

// Moves all the money in a fund into the fund's parts.
fn pass_down(catalog: Catalog, fund: Entry, parcels: [Parcel], edit waiting: Waiting) {
  claim sum_waiting(waiting) == sum_waiting(old waiting) + sum_of(parcels)
  claim every day: Date {
    waiting_free_by(waiting, day) <= waiting_free_by(old waiting, day) + sum_free_by(parcels, day)
  }

  for done, parcel in parcels {
    invariant every day: Date {
      waiting_free_by(waiting, day)
        <= waiting_free_by(old waiting, day) + sum_free_by(parcels[..done], day)
    }

    spec before = waiting
    pieces = money.split(parcel.grains, fund.weights)
    for at, grains in pieces {
      invariant sum_waiting(waiting) == sum_waiting(before) + pieces[..at].sum()
      invariant every day: Date {
        waiting_free_by(waiting, day) - waiting_free_by(before, day)
          <= if day < parcel.free_on { 0 } else { pieces[..at].sum() }
      }

      piece = Stake { place: fund.places[at], parcel: Parcel { ..parcel, grains } }
      deliver(catalog, piece, edit waiting)
    }
  }
}

spec fn sum_waiting(waiting: [List<Parcel>]) -> Int { waiting.sum(parcels => sum_of(parcels)) }

spec fn waiting_free_by(waiting: [List<Parcel>], day: Date) -> Int {
  waiting.sum(parcels => sum_free_by(parcels, day))
}

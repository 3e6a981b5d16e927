// Traces money through funds, and the funds that they hold, to the assets at the bottom.
import time { Date }
import ./catalog { Asset, Catalog, Entry }
import ./money
import ./parcels { Parcel, is_locked_beyond, lock, sum_free_by, sum_of }

// Money in one of the catalog's products.
pub data Stake { place: Size, parcel: Parcel }

// All the money that ends up in one asset, by whatever routes.
pub data Exposure { id: Text, asset: Asset, parcels: List<Parcel> }

pub spec fn sum_exposed(exposures: [Exposure]) -> Int {
  exposures.sum(exposure => sum_of(exposure.parcels))
}

pub spec fn exposed_free_by(exposures: [Exposure], day: Date) -> Int {
  exposures.sum(exposure => sum_free_by(exposure.parcels, day))
}

pub fn trace_stakes(catalog: Catalog, stakes: [Stake]) -> List<Exposure> {
  // The exposures add up exactly to the money invested.
  claim sum_exposed(result) == stakes.sum(stake => stake.parcel.grains)

  // Tracing never frees money sooner.
  claim every day: Date {
    exposed_free_by(result, day) <= stakes.sum(stake => stake_free_by(stake, day))
  }

  // The money that has reached each product, and is still to be traced.
  var waiting = List.filled(catalog.entries.size, List<Parcel>())
  for at, stake in stakes {
    invariant sum_waiting(waiting) == stakes[..at].sum(each => each.parcel.grains)
    invariant every day: Date {
      waiting_free_by(waiting, day) == stakes[..at].sum(each => stake_free_by(each, day))
    }

    waiting[stake.place].push(stake.parcel)
  }

  spec invested = waiting
  var exposures = List<Exposure>()
  while waiting.pop() is some(arrived) {
    invariant sum_exposed(exposures) + sum_waiting(waiting) == sum_waiting(invested)
    invariant every day: Date {
      exposed_free_by(exposures, day) + waiting_free_by(waiting, day)
        <= waiting_free_by(invested, day)
    }

    if arrived.is_empty() { continue }
    open(catalog.entries[waiting.size], arrived, edit waiting, edit exposures)
  }

  exposures
}

// Takes the money in one product a step further down.
fn open(
  entry: Entry,
  arrived: [Parcel],
  edit waiting: List<List<Parcel>>,
  edit exposures: List<Exposure>,
) {
  claim sum_exposed(exposures) + sum_waiting(waiting)
    == sum_exposed(old exposures) + sum_waiting(old waiting) + sum_of(arrived)

  // None of the money that passes through a product is free until the product's lock ends.
  claim every day: Date {
    exposed_free_by(exposures, day) + waiting_free_by(waiting, day)
      == exposed_free_by(old exposures, day)
        + waiting_free_by(old waiting, day)
        + if is_locked_beyond(entry.product.locked_until, day) {
          0
        } else {
          sum_free_by(arrived, day)
        }
  }

  parcels = lock(arrived, entry.product.locked_until)
  match entry.product.contents {
    :asset(asset) => if not parcels.is_empty() {
      exposures.push(Exposure { id: entry.id, asset, parcels })
    }
    :fund(_) => for at, parcel in parcels {
      invariant sum_waiting(waiting) == sum_waiting(old waiting) + sum_of(parcels[..at])
      invariant every day: Date {
        waiting_free_by(waiting, day)
          == waiting_free_by(old waiting, day) + sum_free_by(parcels[..at], day)
      }

      share_out(entry, parcel, edit waiting)
    }
  }
}

// Divides a parcel among a fund's parts.
fn share_out(fund: Entry, parcel: Parcel, edit waiting: List<List<Parcel>>) {
  claim sum_waiting(waiting) == sum_waiting(old waiting) + parcel.grains
  claim every day: Date {
    waiting_free_by(waiting, day)
      == waiting_free_by(old waiting, day) + if day < parcel.free_on { 0 } else { parcel.grains }
  }

  pieces = money.split(parcel.grains, fund.weights)
  for at, grains in pieces {
    invariant sum_waiting(waiting) == sum_waiting(old waiting) + pieces[..at].sum()
    invariant every day: Date {
      waiting_free_by(waiting, day)
        == waiting_free_by(old waiting, day)
          + if day < parcel.free_on { 0 } else { pieces[..at].sum() }
    }

    waiting[fund.places[at]].push(Parcel { free_on: parcel.free_on, grains })
  }
}

pub spec fn stake_free_by(stake: Stake, day: Date) -> Int {
  if day < stake.parcel.free_on { 0 } else { stake.parcel.grains }
}

spec fn sum_waiting(waiting: [List<Parcel>]) -> Int { waiting.sum(parcels => sum_of(parcels)) }

spec fn waiting_free_by(waiting: [List<Parcel>], day: Date) -> Int {
  waiting.sum(parcels => sum_free_by(parcels, day))
}

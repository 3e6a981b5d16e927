// Traces money through funds, and the funds that they hold, to the assets at the bottom.
part proofs/look_through

import time { Date }
import ./catalog { Asset, Catalog, Entry }
import ./money { Grains, whole }
import ./parcels { Parcel, Pile, has_rising_dates, merge, sum_free_by, sum_of }
import ./shares {
  Measure, full_share, is_within, rounding_allowance, roundings_in, share_of, traced,
}

// Money in one of the catalog's products. Its date allows for every lock on it or inside it.
pub data Stake { place: Size, parcel: Parcel }

pub spec fn stake_free_by(stake: Stake, day: Date) -> Int {
  if day < stake.parcel.free_on { 0 } else { stake.parcel.grains }
}

// All the money that ends up in one asset, by whatever routes.
pub data Exposure { id: Text, asset: Asset, parcels: List<Parcel> }

pub spec fn sum_exposed(exposures: [Exposure]) -> Int {
  exposures.sum(exposure => sum_of(exposure.parcels))
}

pub spec fn exposed_free_by(exposures: [Exposure], day: Date) -> Int {
  exposures.sum(exposure => sum_free_by(exposure.parcels, day))
}

// The grains of a stake that a measure should count, times `full_share()`.
pub spec fn stake_share(catalog: Catalog, measure: Measure, stake: Stake) -> Int {
  entry = catalog.entries.get(stake.place) else return 0
  if measure.is_held_back_by(stake.parcel.free_on) { return 0 }
  stake.parcel.grains * share_of(catalog, measure.selection, entry.id)
}

// Each exposure is to one of the catalog's assets, under that asset's own id.
pub spec fn are_in_catalog(exposures: [Exposure], catalog: Catalog) -> Bool {
  every exposure in exposures {
    catalog.entries.any(entry => {
      entry.id == exposure.id
        and entry.product.contents is :asset(asset)
        and asset == exposure.asset
    })
  }
}

// For each place in the catalog, the money that has reached it and is still to be traced.
type Waiting = List<Pile>

pub fn trace_stakes(catalog: Catalog, stakes: [Stake]) -> List<Exposure> {
  // The exposures add up exactly to the money invested.
  claim sum_exposed(result) == stakes.sum(stake => stake.parcel.grains)
  claim are_in_catalog(result, catalog)

  // The money reaches the right assets, and keeps its date, apart from rounding.
  claim every measure: Measure {
    is_within(
      rounding_allowance(catalog, stakes.size) * full_share(),
      traced(result, measure),
      stakes.sum(stake => stake_share(catalog, measure, stake)),
    )
  }

  // Rounding never moves money from one date to another.
  claim every day: Date {
    exposed_free_by(result, day) == stakes.sum(stake => stake_free_by(stake, day))
  }

  spec dates = Dates { list: stakes.map(stake => stake.parcel.free_on) }
  var waiting: Waiting = List.filled(catalog.entries.size, Pile.new())
  for at, stake in stakes {
    invariant sum_waiting(waiting) == stakes[..at].sum(each => each.parcel.grains)
    invariant every day: Date {
      waiting_free_by(waiting, day) == stakes[..at].sum(each => stake_free_by(each, day))
    }

    invariant holds_stakes(catalog, dates, stakes[..at], waiting)

    deliver(catalog, stake, edit waiting)
  }

  spec invested = waiting
  var exposures = List<Exposure>()
  while waiting.pop() is some(arrived) {
    invariant are_in_catalog(exposures, catalog)
    invariant sum_exposed(exposures) + sum_waiting(waiting) == sum_waiting(invested)
    invariant every day: Date {
      exposed_free_by(exposures, day) + waiting_free_by(waiting, day)
        == waiting_free_by(invested, day)
    }

    invariant is_on_course(catalog, dates, invested, exposures, waiting)

    spec step = Step { exposures, arrived, waiting }
    if arrived.parcels.is_empty() {
      proof stays_on_course(catalog, dates, invested, step, [], exposures, waiting)
      continue
    }

    entry = catalog.entries[waiting.size]
    parcels = merge(arrived.parcels)
    spec merged = parcels
    match entry.product.contents {
      :asset(asset) => exposures.push(Exposure { id: entry.id, asset, parcels })
      :fund(_) => pass_down(catalog, entry, parcels, edit waiting)
    }

    proof stays_on_course(catalog, dates, invested, step, merged, exposures, waiting)
  }

  exposures
}

// This is the only way that money enters a product, whether from the customer or from a fund.
// Only the claims read `catalog`.
fn deliver(catalog: Catalog, stake: Stake, edit waiting: Waiting) {
  proved require waiting.size <= catalog.entries.size
  claim sum_waiting(waiting) == sum_waiting(old waiting) + stake.parcel.grains
  claim every day: Date {
    waiting_free_by(waiting, day) == waiting_free_by(old waiting, day) + stake_free_by(stake, day)
  }

  claim has_gained(catalog, stake, old waiting, waiting)

  if stake.parcel.grains == 0 { return }
  waiting[stake.place].add(stake.parcel)
  proof adding_gains(catalog, stake, old waiting, waiting)
}

// Moves all the money in a fund into the fund's parts.
fn pass_down(catalog: Catalog, fund: Entry, parcels: [Parcel], edit waiting: Waiting) {
  proved require catalog.entries.get(waiting.size) is some(entry) and identical(entry, fund)
  proved require fund.product.contents is :fund(_)
  claim has_passed_down(catalog, parcels, old waiting, waiting)
  claim sum_waiting(waiting) == sum_waiting(old waiting) + sum_of(parcels)
  claim every day: Date {
    waiting_free_by(waiting, day) == waiting_free_by(old waiting, day) + sum_free_by(parcels, day)
  }

  for done, parcel in parcels {
    invariant has_passed_down(catalog, parcels[..done], old waiting, waiting)

    spec before = waiting
    pieces = money.split(parcel.grains, fund.weights)
    for at, grains in pieces {
      invariant has_gained_pieces(catalog, fund, parcel.free_on, pieces, at, before, waiting)
      invariant sum_waiting(waiting) == sum_waiting(before) + pieces[..at].sum()
      invariant every day: Date {
        waiting_free_by(waiting, day) - waiting_free_by(before, day)
          == if day < parcel.free_on { 0 } else { pieces[..at].sum() }
      }

      piece = Stake { place: fund.places[at], parcel: Parcel { ..parcel, grains } }
      deliver(catalog, piece, edit waiting)
    }

    proof pieces_pass_down(catalog, parcel, pieces, before, waiting)
  }
}

// The terms and lemmas for the proof of `trace_stakes`.
part of look_through

spec fn sum_waiting(waiting: [Pile]) -> Int { waiting.sum(pile => sum_of(pile.parcels)) }

spec fn waiting_free_by(waiting: [Pile], day: Date) -> Int {
  waiting.sum(pile => sum_free_by(pile.parcels, day))
}

// Money is only ever free on a stake's date, which limits the parcels to be rounded.
spec data Dates { list: List<Date> }

spec fn Dates.include(self, parcels: [Parcel]) -> Bool {
  every parcel in parcels { @list.has(parcel.free_on) }
}

spec fn Dates.cover(self, waiting: [Pile]) -> Bool {
  every pile in waiting { @include(pile.parcels) }
}

spec fn roundings_from(catalog: Catalog, place: Int) -> Int {
  require 0 <= place <= catalog.entries.size

  catalog.entries[place..].sum(entry => roundings_in(entry.product))
}

spec fn share_at(catalog: Catalog, measure: Measure, place: Int) -> Int {
  entry = catalog.entries.get(place) else return 0
  share_of(catalog, measure.selection, entry.id)
}

// Adds up the first `count` amounts, each times the share of the product at its place.
spec fn weighted(
  catalog: Catalog,
  measure: Measure,
  places: [Int],
  amounts: [Int],
  count: Int,
) -> Int {
  if count <= 0 or count > places.size or count > amounts.size { return 0 }
  weighted(catalog, measure, places, amounts, count - 1)
    + amounts[count - 1] * share_at(catalog, measure, places[count - 1])
}

// The grains that a measure should count of the money that's still to be traced, times
// `full_share()`.
spec fn waiting_share(catalog: Catalog, measure: Measure, waiting: [Pile]) -> Int {
  last = waiting.last() else return 0
  waiting_share(catalog, measure, waiting[..waiting.size - 1])
    + measure.grains_in(last.parcels) * share_at(catalog, measure, waiting.size - 1)
}

// What `trace_stakes` has, once it has delivered some stakes and before it traces them.
spec fn holds_stakes(catalog: Catalog, dates: Dates, stakes: [Stake], waiting: [Pile]) -> Bool {
  waiting.size == catalog.entries.size and dates.cover(waiting) and every measure: Measure {
    waiting_share(catalog, measure, waiting)
      == stakes.sum(stake => stake_share(catalog, measure, stake))
  }
}

// What `deliver` does to the money that's waiting.
spec fn has_gained(catalog: Catalog, stake: Stake, before: [Pile], after: [Pile]) -> Bool {
  adds_only(stake.parcel.free_on, before, after) and every measure: Measure {
    waiting_share(catalog, measure, after)
      == waiting_share(catalog, measure, before) + stake_share(catalog, measure, stake)
  }
}

// No date is new but this one.
spec fn adds_only(date: Date, before: [Pile], after: [Pile]) -> Bool {
  after.size == before.size and every dates: Dates {
    if dates.list.has(date) and dates.cover(before) { dates.cover(after) }
  }
}

proof fn adding_gains(catalog: Catalog, stake: Stake, before: [Pile], after: [Pile]) {
  require stake.place < before.size, stake.place < catalog.entries.size
  require after.size == before.size, after == before.with_item_at(stake.place, after[stake.place])
  require after[stake.place].has_gained(before[stake.place], stake.parcel)
  claim has_gained(catalog, stake, before, after)

  prove every measure: Measure {
    waiting_share(catalog, measure, after)
      == waiting_share(catalog, measure, before) + stake_share(catalog, measure, stake)
  } by {
    one_place_changes(catalog, measure, before, after, stake.place)
  }
}

proof fn one_place_changes(
  catalog: Catalog,
  measure: Measure,
  before: [Pile],
  after: [Pile],
  place: Int,
) {
  require 0 <= place < before.size, after.size == before.size
  require every other in 0..before.size { other == place or after[other] == before[other] }
  claim waiting_share(catalog, measure, after) - waiting_share(catalog, measure, before)
    == (measure.grains_in(after[place].parcels) - measure.grains_in(before[place].parcels))
      * share_at(catalog, measure, place)

  last = before.size - 1
  if place < last {
    one_place_changes(catalog, measure, before[..last], after[..last], place)
  }
}

proof fn share_is_weighted(catalog: Catalog, measure: Measure, place: Int) {
  require 0 <= place < catalog.entries.size

  spec entry = catalog.entries[place]
  claim if entry.product.contents is :fund(_) {
    share_at(catalog, measure, place)
      == weighted(catalog, measure, entry.places, entry.weights, entry.places.size) / whole
  }

  if entry.product.contents is :fund(parts) {
    prove every count in 0..=parts.size {
      weighted(catalog, measure, entry.places, entry.weights, count)
        == parts.entry_list()[..count]
          .sum(part => part.value.units * share_of(catalog, measure.selection, part.key))
    }
  }
}

proof fn share_is_bounded(catalog: Catalog, measure: Measure, place: Int) {
  require 0 <= place < catalog.entries.size
  decreases (place, 1, 0)
  claim 0 <= share_at(catalog, measure, place) <= full_share()
  claim if measure.selection is :everything { share_at(catalog, measure, place) == full_share() }

  share_is_weighted(catalog, measure, place)
  entry = catalog.entries[place]
  if entry.product.contents is :fund(parts) {
    weighted_is_bounded(catalog, measure, place, parts.size)
  }
}

proof fn weighted_is_bounded(catalog: Catalog, measure: Measure, place: Int, count: Int) {
  require 0 <= place < catalog.entries.size

  spec fund = catalog.entries[place]

  require 0 <= count <= fund.places.size, fund.places.size == fund.weights.size
  decreases (place, 0, count)

  claim 0
    <= weighted(catalog, measure, fund.places, fund.weights, count)
    <= fund.weights[..count].sum() * full_share()
  claim if measure.selection is :everything {
    weighted(catalog, measure, fund.places, fund.weights, count)
      == fund.weights[..count].sum() * full_share()
  }

  if count > 0 {
    weighted_is_bounded(catalog, measure, place, count - 1)
    share_is_bounded(catalog, measure, fund.places[count - 1])
  }
}

// What `pass_down` does, for the fund that comes just after the places that are waiting.
spec fn has_passed_down(
  catalog: Catalog,
  parcels: [Parcel],
  before: [Pile],
  after: [Pile],
) -> Bool {
  fund = catalog.entries.get(before.size) else return false
  after.size == before.size
    and (every dates: Dates {
      if dates.include(parcels) and dates.cover(before) { dates.cover(after) }
    })
    and every measure: Measure {
      is_within(
        parcels.size * roundings_in(fund.product) * full_share(),
        waiting_share(catalog, measure, after) - waiting_share(catalog, measure, before),
        measure.grains_in(parcels) * share_at(catalog, measure, before.size),
      )
    }
}

// What delivering the first `count` pieces of a parcel does.
spec fn has_gained_pieces(
  catalog: Catalog,
  fund: Entry,
  free_on: Date,
  pieces: [Int],
  count: Int,
  before: [Pile],
  after: [Pile],
) -> Bool {
  adds_only(free_on, before, after) and every measure: Measure {
    gain = weighted(catalog, measure, fund.places, pieces, count)
    waiting_share(catalog, measure, after) - waiting_share(catalog, measure, before)
      == if measure.is_held_back_by(free_on) { 0 } else { gain }
  }
}

proof fn pieces_pass_down(
  catalog: Catalog,
  parcel: Parcel,
  pieces: [Int],
  before: [Pile],
  after: [Pile],
) {
  require before.size < catalog.entries.size

  spec fund = catalog.entries[before.size]

  require fund.product.contents is :fund(_), are_rounded_from(pieces, parcel.grains, fund.weights)
  require has_gained_pieces(catalog, fund, parcel.free_on, pieces, pieces.size, before, after)

  claim has_passed_down(catalog, [parcel], before, after)

  prove every measure: Measure {
    is_within(
      roundings_in(fund.product) * full_share(),
      weighted(catalog, measure, fund.places, pieces, pieces.size),
      parcel.grains * share_at(catalog, measure, before.size),
    )
  } by {
    split_keeps_the_share(catalog, measure, before.size, parcel.grains, pieces)
  }
}

spec fn are_rounded_from(pieces: [Int], grains: Int, weights: [Int]) -> Bool {
  pieces.size == weights.size
    and every i, piece in pieces { -whole < piece * whole - grains * weights[i] < whole }
}

proof fn each_piece_is_close(
  catalog: Catalog,
  measure: Measure,
  places: [Int],
  weights: [Int],
  grains: Int,
  pieces: [Int],
  count: Int,
) {
  require are_rounded_from(pieces, grains, weights),
    0 <= count <= places.size,
    places.size == weights.size
  claim is_within(
    count * whole * full_share(),
    weighted(catalog, measure, places, pieces, count) * whole,
    grains * weighted(catalog, measure, places, weights, count),
  )

  if count > 0 {
    each_piece_is_close(catalog, measure, places, weights, grains, pieces, count - 1)
    if 0 <= places[count - 1] < catalog.entries.size {
      share_is_bounded(catalog, measure, places[count - 1])
    }

    error = pieces[count - 1] * whole - grains * weights[count - 1]
    prove is_within(whole * full_share(), error * share_at(catalog, measure, places[count - 1]), 0)
  }
}

proof fn split_keeps_the_share(
  catalog: Catalog,
  measure: Measure,
  place: Int,
  grains: Grains,
  pieces: [Int],
) {
  require 0 <= place < catalog.entries.size

  spec fund = catalog.entries[place]

  require fund.product.contents is :fund(_), are_rounded_from(pieces, grains, fund.weights)

  claim is_within(
    roundings_in(fund.product) * full_share(),
    weighted(catalog, measure, fund.places, pieces, pieces.size),
    grains * share_at(catalog, measure, place),
  )

  each_piece_is_close(catalog, measure, fund.places, fund.weights, grains, pieces, pieces.size)
  share_is_weighted(catalog, measure, place)
  exact = weighted(catalog, measure, fund.places, fund.weights, pieces.size)

  // Without this, finding that `exact` isn't negative takes a long search.
  weighted_is_bounded(catalog, measure, place, pieces.size)
  rounding_down_costs_little(grains, exact)
}

proof fn rounding_down_costs_little(grains: Int, exact: Int) {
  require 0 <= grains <= full_share(), exact >= 0
  claim is_within(whole * full_share(), grains * exact, grains * (exact / whole) * whole)
}

// What's traced and what's waiting have the share that was invested, apart from the rounding in the
// funds that are done.
spec fn is_on_course(
  catalog: Catalog,
  dates: Dates,
  invested: [Pile],
  exposures: [Exposure],
  waiting: [Pile],
) -> Bool {
  waiting.size <= catalog.entries.size and dates.cover(waiting) and every measure: Measure {
    is_within(
      dates.list.size * roundings_from(catalog, waiting.size) * full_share(),
      traced(exposures, measure) + waiting_share(catalog, measure, waiting),
      waiting_share(catalog, measure, invested),
    )
  }
}

// What `trace_stakes` has as it takes up the money that has arrived at one place.
spec data Step { exposures: List<Exposure>, arrived: Pile, waiting: List<Pile> }

// The step's money was merged, and has become an exposure or gone down to a fund's parts.
spec fn Step.leads_to(
  self,
  catalog: Catalog,
  merged: [Parcel],
  exposures: [Exposure],
  waiting: [Pile],
) -> Bool {
  entry = catalog.entries.get(@waiting.size) else return false
  waiting.size == @waiting.size
    and has_rising_dates(merged)
    and (every dates: Dates {
      if dates.include(@arrived.parcels) and dates.cover(@waiting) {
        dates.include(merged) and dates.cover(waiting)
      }
    })
    and every measure: Measure {
      is_within(
        merged.size * roundings_in(entry.product) * full_share(),
        traced(exposures, measure) + waiting_share(catalog, measure, waiting),
        traced(@exposures, measure)
          + waiting_share(catalog, measure, @waiting)
          + measure.grains_in(@arrived.parcels) * share_at(catalog, measure, waiting.size),
      )
    }
}

proof fn stays_on_course(
  catalog: Catalog,
  dates: Dates,
  invested: [Pile],
  step: Step,
  merged: [Parcel],
  exposures: [Exposure],
  waiting: [Pile],
) {
  require is_on_course(catalog, dates, invested, step.exposures, step.waiting + [step.arrived])
  require step.leads_to(catalog, merged, exposures, waiting)
  claim is_on_course(catalog, dates, invested, exposures, waiting)

  pigeonhole(merged, parcel => parcel.free_on, dates.list)
  allowance_grows(catalog, waiting.size, merged.size, dates.list.size)
  prove every measure: Measure {
    waiting_share(catalog, measure, step.waiting + [step.arrived])
      == waiting_share(catalog, measure, step.waiting)
        + measure.grains_in(step.arrived.parcels) * share_at(catalog, measure, waiting.size)
  }
}

// Dividing a fund's money adds no more error than the fund's part of the allowance.
proof fn allowance_grows(catalog: Catalog, place: Int, parcel_count: Int, date_count: Int) {
  require 0 <= place < catalog.entries.size, 0 <= parcel_count <= date_count
  claim date_count * roundings_from(catalog, place + 1)
      + parcel_count * roundings_in(catalog.entries[place].product)
    <= date_count * roundings_from(catalog, place)
}

pub proof fn shares_make_a_whole(catalog: Catalog, id: Str) {
  require catalog.find(id) is not none
  claim share_of(catalog, :everything, id) == full_share()

  if catalog.place_of(id) is some(place) {
    share_is_bounded(catalog, Measure { selection: :everything }, place)
  }
}

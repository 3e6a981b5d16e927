// What it means to look through a fund, for the claims to use. Nothing here runs. A fund's share in
// something is the weighted average of its parts' shares, so this works up from the assets, while
// the code passes money down to them.
import time { Date }
import ./bank { Scenario, millionths_lost }
import ./catalog { Asset, Catalog, Product }
import ./goals { Goal }
import ./groups { Grouping }
import ./look_through { Exposure }
import ./money { Percent, whole }
import ./parcels { Parcel, sum_free_by, sum_of }

pub spec type Selection =
  | everything
  | group(grouping: Grouping, name: Text)  // the money in one asset, class or issuer
  | in_classes(classes: List<Text>)        // the money in any of these classes
  | left_after(scenario: Scenario)         // the money that a scenario doesn't take

// The money to count. With a day, that's only what isn't locked beyond it.
pub spec data Measure { selection: Selection, free_by: Date? = none }

pub spec fn group_name(grouping: Grouping, id: Str, asset: Asset) -> Str {
  match grouping {
    :asset => id
    :class => asset.class
    :issuer => asset.issuer
  }
}

pub spec fn Selection.millionths_of(self, id: Str, asset: Asset) -> Int {
  claim 0 <= result <= whole

  match self {
    :everything => whole
    :group(grouping, name) => if group_name(grouping, id, asset) == name { whole } else { 0 }
    :in_classes(classes) => if classes.has(asset.class) { whole } else { 0 }
    :left_after(scenario) => whole - millionths_lost(scenario, asset)
  }
}

pub spec fn Measure.is_held_back_by(self, free_on: Date) -> Bool {
  @free_by is some(day) and day < free_on
}

// The measure has no day, or has a goal's date.
pub spec fn Measure.is_for(self, goals: [Goal]) -> Bool {
  if @free_by is some(day) { goals.any(goal => goal.date == day) }
}

pub spec fn Measure.grains_in(self, parcels: [Parcel]) -> Int {
  if @free_by is some(day) { sum_free_by(parcels, day) } else { sum_of(parcels) }
}

// A share has 40 decimal places, so rounding one moves any sum of money by less than a grain.
pub const per_millionth: i128 = 10_000_000_000_000_000_000_000_000_000_000_000

pub spec fn full_share() -> Int { whole * per_millionth }

// The share of a product that's in a selection, out of `full_share()`.
pub spec fn share_of(catalog: Catalog, selection: Selection, id: Str) -> Int {
  decreases (catalog.rank(id), 1)

  product = catalog.find(id) else return 0
  match product.contents {
    :asset(asset) => selection.millionths_of(id, asset) * per_millionth
    :fund(parts) => {
      proof catalog.parts_come_first(id)
      weighted_shares(catalog, selection, id, parts.entry_list()) / whole
    }
  }
}

// Adds up the shares of some of a fund's parts, each times its weight.
pub spec fn weighted_shares(
  catalog: Catalog,
  selection: Selection,
  fund_id: Str,
  parts: [MapEntry<Text, Percent>],
) -> Int {
  require every part in parts { catalog.rank(part.key) < catalog.rank(fund_id) }
  decreases (catalog.rank(fund_id), 0, parts.size)

  last = parts.last() else return 0
  weighted_shares(catalog, selection, fund_id, parts[..parts.size - 1])
    + last.value.units * share_of(catalog, selection, last.key)
}

// The grains of the traced money that a measure counts, times `full_share()`.
pub spec fn traced(exposures: [Exposure], measure: Measure) -> Int {
  exposures.sum(exposure => {
    measure.grains_in(exposure.parcels)
      * measure.selection.millionths_of(exposure.id, exposure.asset) * per_millionth
  })
}

// The most grains that tracing some holdings can misplace. It rounds each time that it divides the
// money that's free on one date among a fund's parts, and each holding may add a date.
pub spec fn rounding_allowance(catalog: Catalog, holding_count: Int) -> Int {
  holding_count * catalog.entries.sum(entry => roundings_in(entry.product))
}

// The allowance is in the code's own unit, so a coarser one would loosen every claim that uses it.
claim money.grains_per_cent >= 1_000_000_000_000_000_000

// There's one for each of a fund's parts, and one for `share_of` itself.
pub spec fn roundings_in(product: Product) -> Int {
  if product.contents is :fund(parts) { parts.size + 1 } else { 0 }
}

pub spec fn is_within(allowance: Int, a: Int, b: Int) -> Bool { -allowance <= a - b <= allowance }

// All of a customer's money as it would be after a purchase, for any amount that she might buy.
import time { Date }
import ./catalog { Catalog }
import ./holdings { Holding, are_known }
import ./limits { Line, purchase_amount }
import ./locks { is_locked, lock_on, unlocked_cents }
import ./look_through {
  Exposure, Stake, are_in_catalog, exposed_free_by, stake_free_by, stake_share, sum_exposed,
  trace_stakes,
}
import ./money { Amount, Money, Percent, grains_per_cent, max_amount, to_grains, whole }
import ./parcels { Parcel }
import ./shares { Measure, full_share, is_within, rounding_allowance, share_of, traced }

pub type PortfolioError =
  | unknown_product(id: Text)
  | too_large
  | too_little_to_sell(id: Text, most: Money)

PortfolioError is Shown {
  fn text(self) -> Text {
    match self {
      :unknown_product(id) => "{id} isn't among the bank's products"
      :too_large => "the cash and holdings add up to more than {max_amount.text().with_commas()}"
      :too_little_to_sell(id, most) => "only {most.text().with_commas()} of {id} can be sold, since no more is held directly with no lock on it or inside it"
    }
  }
}

pub data Portfolio {
  cash: Amount,            // after any sale, and before the purchase
  wealth: Amount,          // cash and holdings, which a purchase doesn't change
  held: List<Exposure>,    // `assess` extends these locks, so ask only about her goals' dates
  bought: List<Exposure>,  // of each cent of the purchase
}

// The grains of a holding that a measure should count, times `full_share()`.
pub spec fn holding_share(catalog: Catalog, measure: Measure, holding: Holding) -> Int {
  if measure.free_by is some(day) and is_locked(catalog, holding, day) { return 0 }
  holding.amount.units * grains_per_cent * share_of(catalog, measure.selection, holding.product)
}

// From today on, the exposures are what the holdings contain, apart from rounding.
pub spec fn are_traced_from(
  exposures: [Exposure],
  catalog: Catalog,
  today: Date,
  holdings: [Holding],
) -> Bool {
  every measure: Measure {
    measure.is_held_back_by(today)
      or is_within(
        rounding_allowance(catalog, holdings.size) * full_share(),
        traced(exposures, measure),
        holdings.sum(holding => holding_share(catalog, measure, holding)),
      )
  }
}

// `one_cent` is the purchase, for an amount of 0.01.
pub fn Portfolio.new(
  catalog: Catalog,
  today: Date,
  cash: Amount,
  holdings: [Holding],
  one_cent: Holding,
) -> Portfolio {
  require one_cent.amount == 0.01

  claim succeeds
    == (are_known(holdings, catalog)
      and are_known([one_cent], catalog)
      and cash.units + holdings.sum(holding => holding.amount.units) <= max_amount.units)

  claim if succeeds {
    result.cash == cash
      and result.wealth.units == cash.units + holdings.sum(holding => holding.amount.units)
      and sum_exposed(result.held)
        == holdings.sum(holding => holding.amount.units) * grains_per_cent
      and sum_exposed(result.bought) == grains_per_cent
      and are_in_catalog(result.held, catalog)
      and are_in_catalog(result.bought, catalog)
      and are_traced_from(result.held, catalog, today, holdings)
      and are_traced_from(result.bought, catalog, today, [one_cent])
  }

  claim if succeeds {
    every day: Date {
      exposed_free_by(result.held, day)
          <= holdings.sum(holding => unlocked_cents(catalog, holding, day)) * grains_per_cent
        and exposed_free_by(result.bought, day)
          <= unlocked_cents(catalog, one_cent, day) * grains_per_cent
    }
  }

  var wealth = cash
  for holding in holdings {
    wealth = Amount.of(wealth + holding.amount) else fail PortfolioError.too_large
  }

  Portfolio {
    cash,
    wealth,
    held: trace_holdings(catalog, today, holdings),
    bought: trace_holdings(catalog, today, [one_cent]),
  }
}

fn trace_holdings(catalog: Catalog, today: Date, holdings: [Holding]) -> List<Exposure> {
  claim succeeds == are_known(holdings, catalog)
  claim if succeeds {
    sum_exposed(result) == holdings.sum(holding => holding.amount.units) * grains_per_cent
      and are_in_catalog(result, catalog)
      and are_traced_from(result, catalog, today, holdings)
  }

  claim if succeeds {
    every day: Date {
      exposed_free_by(result, day)
        <= holdings.sum(holding => unlocked_cents(catalog, holding, day)) * grains_per_cent
    }
  }

  var stakes = List<Stake>()
  for at, holding in holdings {
    invariant stakes.sum(stake => stake.parcel.grains)
      == holdings[..at].sum(each => each.amount.units) * grains_per_cent
    invariant every day: Date {
      stakes.sum(stake => stake_free_by(stake, day))
        <= holdings[..at].sum(each => unlocked_cents(catalog, each, day)) * grains_per_cent
    }

    invariant every measure: Measure {
      measure.is_held_back_by(today)
        or stakes.sum(stake => stake_share(catalog, measure, stake))
          == holdings[..at].sum(each => holding_share(catalog, measure, each))
    }

    place =
      catalog.place_of(holding.product) else fail PortfolioError.unknown_product(holding.product)
    free_on = max(today, lock_on(catalog, holding) else today)
    stakes.push(Stake { place, parcel: Parcel { free_on, grains: to_grains(holding.amount) } })
  }

  trace_stakes(catalog, stakes)
}

pub fn Portfolio.cash_left(self) -> Line { Line.constant(@cash).minus(purchase_amount) }

// Some grains are no more than a share of all her money, once that is rounded down to a cent.
pub spec fn is_at_most(grains: Int, share: Percent, portfolio: Portfolio) -> Bool {
  grains <= portfolio.wealth.units * share.units / whole * grains_per_cent
}

// Returns a share of all her money, rounded down to a cent.
pub fn Portfolio.share_of_wealth(self, share: Percent) -> Money {
  claim result.units == @wealth.units * share.units / whole

  @wealth.mul_div(share.units, whole, :floor) else panic("a share is at most the whole")
}

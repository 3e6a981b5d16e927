// Turns some of a customer's holdings into cash, just before she buys.
import time { Date }
import ./catalog { Catalog }
import ./holdings { Holding }
import ./locks { has_ended, is_locked, lock_on }
import ./money { Amount, max_amount }
import ./portfolio { PortfolioError }

// It's at the value that her holdings give, with no fee or tax.
pub data Sale { product: Text, amount: Amount }

// A holding of the sale's product, with no lock on it or inside it.
internal spec fn Sale.can_take(self, holding: Holding, catalog: Catalog, today: Date) -> Bool {
  holding.product == @product and not is_locked(catalog, holding, today)
}

internal spec fn Sale.is_possible(
  self,
  holdings: [Holding],
  catalog: Catalog,
  today: Date,
) -> Bool {
  catalog.find(@product) is not none
    and @amount.units
      <= holdings.sum(each => if @can_take(each, catalog, today) { each.amount.units } else { 0 })
}

// The holdings differ only by money that the sale can take.
internal spec fn Sale.only_takes_its_own(
  self,
  before: [Holding],
  after: [Holding],
  catalog: Catalog,
  today: Date,
) -> Bool {
  before.size == after.size and every at, was in before {
    now = after[at]
    now.product == was.product
      and now.locked_until == was.locked_until
      and (now.amount == was.amount or (now.amount < was.amount and @can_take(was, catalog, today)))
  }
}

// Locked money is never sold, since as cash it would count toward any goal. A holding that's sold
// out stays, at 0.
pub fn sell(
  catalog: Catalog,
  today: Date,
  sale: Sale,
  edit cash: Amount,
  edit holdings: [Holding],
) {
  claim succeeds
    == (sale.is_possible(old holdings, catalog, today)
      and (old cash).units + sale.amount.units <= max_amount.units)

  claim if succeeds {
    cash.units == (old cash).units + sale.amount.units
      and holdings.sum(each => each.amount.units)
        == (old holdings).sum(each => each.amount.units) - sale.amount.units
      and sale.only_takes_its_own(old holdings, holdings, catalog, today)
  }

  if catalog.find(sale.product) is none { fail PortfolioError.unknown_product(sale.product) }

  var unsold = sale.amount
  for at, edit holding in holdings {
    invariant holdings.sum(each => each.amount.units) - unsold.units
      == (old holdings).sum(each => each.amount.units) - sale.amount.units
    invariant unsold.units == max(
      0,
      sale.amount.units - (old holdings)[..at].sum(each => if sale.can_take(each, catalog, today) {
        each.amount.units
      } else {
        0
      }),
    )

    if holding.product == sale.product and has_ended(lock_on(catalog, holding), today) {
      sold = min(holding.amount, unsold)
      holding.amount -= sold
      unsold -= sold
    }
  }

  if unsold > 0 {
    fail PortfolioError.too_little_to_sell(sale.product, sale.amount - unsold)
  }

  cash = Amount.of(cash + sale.amount) else fail PortfolioError.too_large
}

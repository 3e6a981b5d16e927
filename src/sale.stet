// Turns some of a customer's holdings into cash, just before she buys.
import time { Date }
import ./catalog { Catalog }
import ./look_through { wholly_free }
import ./money { Amount }
import ./parcels { has_ended }
import ./portfolio { Holding, PortfolioError }

// It's at the value that her holdings give, with no fee or tax.
pub data Sale { product: Text, amount: Amount }

// Locked money is never sold, since as cash it would count toward any goal. A fund is sold with all
// its parts, so a lock on any of them stops the sale. A holding that's sold out stays, at 0.
pub fn sell(
  catalog: Catalog,
  today: Date,
  sale: Sale,
  edit cash: Amount,
  edit holdings: [Holding],
) {
  place = catalog.place_of(sale.product) else fail PortfolioError.unknown_product(sale.product)
  is_product_free = wholly_free(catalog, today)[place]

  var unsold = sale.amount
  for edit holding in holdings {
    if is_product_free
        and holding.product == sale.product
        and has_ended(holding.locked_until, today) {
      sold = min(holding.amount, unsold)
      holding.amount -= sold
      unsold -= sold
    }
  }

  if unsold > 0 {
    fail PortfolioError.too_little_to_sell(sale.product, sale.amount - unsold)
  }

  cash = Amount.of(cash + sale.amount) else fail PortfolioError.too_large
}

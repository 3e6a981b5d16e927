// What a customer has in the bank's products, or wants to buy.
import time { Date }
import ./catalog { Catalog }
import ./money { Amount }

// Money in a product, at today's value. `locked_until` is on top of any lock of the product's own.
pub data Holding { product: Text, amount: Amount, locked_until: Date? = none }

pub spec fn are_known(holdings: [Holding], catalog: Catalog) -> Bool {
  every holding in holdings { catalog.find(holding.product) is not none }
}

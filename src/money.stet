// Money, percentages, and the much finer unit in which money is traced through funds.

pub type Money = Decimal(2)

// The most that any sum of money in the input may be. It keeps all arithmetic in grains well
// inside an i128.
pub const max_amount: Money = 10_000_000_000_000

pub type Amount = Money where 0 <= it <= max_amount
pub type Percent = Decimal(4) where 0 <= it <= 100

// A percentage as a whole number of millionths, which is what a Percent's `units` counts.
pub type Millionths = Int where 0 <= it <= whole
pub const whole = 1_000_000

// Funds hold fractions of a cent. If those were rounded to cents, an amount could fail between two
// that pass, so they're kept in grains until they're shown.
pub type Grains = i128 where it >= 0
pub const grains_per_cent: i128 = 1_000_000_000_000_000_000

pub fn to_grains(money: Money) -> i128 { i128(money.units) * grains_per_cent }

// Returns a share of an amount, rounded down.
pub fn portion(amount: Grains, share: Millionths) -> Grains {
  claim result == amount * share / whole
  claim result <= amount

  // The plain product could overflow.
  amount / whole * share + amount % whole * share / whole
}

// Divides an amount by weights that add up to 100%.
pub fn split(amount: Grains, weights: [Millionths]) -> List<Grains> {
  require weights.sum() == whole

  // Nothing is lost or made up, and each piece is less than a grain from its exact share.
  claim result.size == weights.size and result.sum() == amount
  claim every i, piece in result { -whole < piece * whole - amount * weights[i] < whole }

  // Rounding the running total, and not each piece, keeps errors from building up.
  var pieces = List<Grains>(), weight_so_far = 0, given: Grains = 0
  for weight in weights {
    invariant given == pieces.sum() and given == amount * weight_so_far / whole

    weight_so_far += weight
    due = portion(amount, weight_so_far)
    pieces.push(due - given)
    given = due
  }

  pieces
}

// Rounds amounts to cents, so that they still add up to their total.
pub fn round_together(amounts: [Grains]) -> List<Money> {
  claim result.size == amounts.size
  claim result.sum(money => money.units) == amounts.sum() / grains_per_cent
  claim every i, money in result {
    -grains_per_cent < money.units * grains_per_cent - amounts[i] < grains_per_cent
  }

  var rounded = List<Money>(), carry: Grains = 0
  for at, amount in amounts {
    invariant carry < grains_per_cent
    invariant rounded.sum(money => money.units) * grains_per_cent + carry == amounts[..at].sum()

    due = amount + carry
    rounded.push(Money.units(Int(due / grains_per_cent)))
    carry = due % grains_per_cent
  }

  rounded
}

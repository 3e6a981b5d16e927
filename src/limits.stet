// Tests that depend on the amount bought. Each compares two straight lines, so the amounts that
// pass them all are one range, which is solved for and not searched for.
import ./money { Amount, Money, grains_per_cent, max_amount, to_grains }

// A number of grains, and how many are added to it by each cent of the purchase.
pub data Line { fixed: i128 = 0, per_cent: i128 = 0 }

pub fn Line.constant(money: Money) -> Line { Line { fixed: to_grains(money) } }

pub const purchase_amount = Line { per_cent: grains_per_cent }

pub fn Line.plus(self, other: Line) -> Line {
  Line { fixed: @fixed + other.fixed, per_cent: @per_cent + other.per_cent }
}

pub fn Line.minus(self, other: Line) -> Line {
  Line { fixed: @fixed - other.fixed, per_cent: @per_cent - other.per_cent }
}

pub fn Line.at(self, amount: Amount) -> i128 { @fixed + @per_cent * amount.units }

// What a limit tests. Each comment says which figure mustn't be above which bound.
pub type Check =
  | minimum_purchase                  // the product's minimum; the amount
  | cash                              // the amount; her cash
  | reserve                           // her emergency reserve; the cash that's left
  | goal(name: Text, scenario: Text)  // all that she needs by then; what's free after the loss
  | bearable_loss(scenario: Text)     // her loss; the loss that she can bear
  | tolerated_loss(scenario: Text)    // her loss; the loss that she's willing to take
  | issuer_share(issuer: Text)        // her exposure; the bank's limit
  | class_share(class: Text)          // her exposure; the bank's limit
  // All that she needs by then; her other free money, after the scenario that takes the most of
  // it, if any takes some.
  | goal_before_horizon(name: Text, scenario: Text?)

pub fn is_about_a_goal(check: Check) -> Bool { check is :goal(_, _) | :goal_before_horizon(_, _) }

// `saved` is the part of the bound that she has yet to save.
pub data Limit { check: Check, figure: Line, bound: Line, saved: Money = 0 }

pub spec fn is_met(limit: Limit, amount: Amount) -> Bool {
  limit.figure.fixed + limit.figure.per_cent * amount.units
    <= limit.bound.fixed + limit.bound.per_cent * amount.units
}

pub spec fn are_met(limits: [Limit], amount: Amount) -> Bool {
  every limit in limits { is_met(limit, amount) }
}

pub spec fn are_met_for_goals(limits: [Limit], amount: Amount) -> Bool {
  every limit in limits { not is_about_a_goal(limit.check) or is_met(limit, amount) }
}

pub fn Limit.holds(self, amount: Amount) -> Bool {
  claim result == is_met(self, amount)

  @figure.at(amount) <= @bound.at(amount)
}

// A purchase isn't blamed for an excess that it doesn't add to. Otherwise someone who holds too
// much of one company could buy nothing else.
pub fn is_added_to(limit: Limit) -> Bool { limit.figure.per_cent > 0 }

// A limit's two sides for one amount, in cents, and the part of the bound that she has yet to save.
pub data Measurement { check: Check, figure: Money, bound: Money, saved: Money = 0 }

// The figure is rounded up and the bound down, so that a broken limit never looks met. One side of
// every limit is whole cents, so a limit that's met doesn't look broken either.
pub fn Limit.measure(self, amount: Amount) -> Measurement {
  claim if not is_met(self, amount) { result.figure > result.bound }

  Measurement {
    check: @check,
    figure: Money.units(-Int((-@figure.at(amount)).floor_div(grains_per_cent))),
    bound: Money.units(Int(@bound.at(amount).floor_div(grains_per_cent))),
    saved: @saved,
  }
}

// Both ends are included.
pub data Range { min: Amount, max: Amount } where min <= max

pub spec fn includes(range: Range?, amount: Amount) -> Bool {
  range is some(ends) and ends.min <= amount <= ends.max
}

// Returns the amounts that meet all the limits, or none if no amount does.
pub fn range_meeting(limits: [Limit]) -> Range? {
  claim every amount: Amount { includes(result, amount) == are_met(limits, amount) }

  var range: Range? = Range { min: 0, max: max_amount }
  for limit in limits {
    if range is some(so_far) { range = so_far.narrowed_by(limit) }
  }

  range
}

fn Range.narrowed_by(self, limit: Limit) -> Range? {
  claim every amount: Amount {
    includes(result, amount) == (@min <= amount <= @max and is_met(limit, amount))
  }

  room = limit.bound.minus(limit.figure)
  var low = i128(@min.units), high = i128(@max.units)
  if room.per_cent < 0 {
    high = min(high, room.fixed.floor_div(-room.per_cent))
  } else if room.per_cent > 0 {
    low = max(low, -room.fixed.floor_div(room.per_cent))
  } else if room.fixed < 0 {
    return none
  }

  if low > high { return none }
  Range { min: Money.units(Int(low)), max: Money.units(Int(high)) }
}

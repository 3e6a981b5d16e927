fn at_most(figure: Line, bound: Money) -> Limit {
  Limit { check: :cash, figure, bound: Line.constant(bound) }
}

fn at_least(minimum: Money) -> Limit {
  Limit { check: :minimum_purchase, figure: Line.constant(minimum), bound: purchase_amount }
}

// It loses 30% of the amount.
const loss = Line { per_cent: grains_per_cent / 10 * 3 }

test "a range ends at the last cent that passes" {
  limits = [at_least(50), at_most(loss, 100), at_most(purchase_amount, 1000)]
  expect range_meeting(limits) == Range { min: 50, max: 333.33 }
  expect limits[1].holds(333.33) and not limits[1].holds(333.34)
}

test "a range may be one amount, or empty" {
  expect range_meeting([at_least(50), at_most(purchase_amount, 50)]) == Range { min: 50, max: 50 }
  expect range_meeting([at_least(50.01), at_most(purchase_amount, 50)]) is none
  expect range_meeting([at_most(Line.constant(2), 1)]) is none
}

test "a limit that's broken by a fraction of a cent is shown as broken" {
  expect at_most(loss, 100).measure(333.34)
    == Measurement { check: :cash, figure: 100.01, bound: 100 }
  expect at_most(loss, 100).measure(333.33) == Measurement { check: :cash, figure: 100, bound: 100 }
}

// The report's tables of exposures.
import ./groups { Grouping, grains_in_group, groups_by }
import ./look_through { sum_exposed }
import ./money { Amount, Money, grains_per_cent }
import ./portfolio { Portfolio }
import ./shares { is_within }

// A group in cents: what she has in it already, and what the purchase adds.
pub data Row { name: Text, held: Money, added: Money }

// Both of a row's amounts are less than a cent from the traced money.
pub spec fn rounds_to(portfolio: Portfolio, row: Row, grouping: Grouping, amount: Amount) -> Bool {
  is_within(
    grains_per_cent - 1,
    row.held.units * grains_per_cent,
    grains_in_group(portfolio.held, grouping, row.name),
  )
    and is_within(
      grains_per_cent - 1,
      row.added.units * grains_per_cent,
      grains_in_group(portfolio.bought, grouping, row.name) * amount.units,
    )
}

// Returns the groups for one amount, largest first.
pub fn rows_by(portfolio: Portfolio, grouping: Grouping, amount: Amount) -> List<Row> {
  claim result.sum(row => row.held.units) == sum_exposed(portfolio.held) / grains_per_cent
  claim result.sum(row => row.added.units)
    == sum_exposed(portfolio.bought) * amount.units / grains_per_cent

  // Each name has one row, or else has no money.
  claim result.all_distinct(row => row.name)
  claim every row in result { rounds_to(portfolio, row, grouping, amount) }
  claim every name: Text {
    result.any(row => row.name == name)
      or (grains_in_group(portfolio.held, grouping, name) == 0
        and grains_in_group(portfolio.bought, grouping, name) == 0)
  }

  groups = groups_by(portfolio, grouping)
  names = groups.keys()
  held = money.round_together(groups.values().map(group => group.held))
  added = money.round_together(groups.values().map(group => group.bought_per_cent * amount.units))
  rows = List.filled_by(names.size, i => Row { name: names[i], held: held[i], added: added[i] })
  rows.sorted_by(row => (-(row.held + row.added).units, row.name[..]))
}

// Adds her exposures together by asset, class or issuer.
part proofs/groups

import ./limits { Line }
import ./look_through { Exposure, sum_exposed }
import ./money { Grains }
import ./parcels { sum_of, total }
import ./portfolio { Portfolio }
import ./shares { group_name }

pub type Grouping = asset | class | issuer

fn Grouping.name_for(self, exposure: Exposure) -> Str {
  match self {
    :asset => exposure.id
    :class => exposure.asset.class
    :issuer => exposure.asset.issuer
  }
}

pub spec fn grains_in_group(exposures: [Exposure], grouping: Grouping, name: Str) -> Int {
  exposures.sum(exposure => {
    if group_name(grouping, exposure.id, exposure.asset) == name {
      sum_of(exposure.parcels)
    } else {
      0
    }
  })
}

pub spec fn has_group(exposures: [Exposure], grouping: Grouping, name: Str) -> Bool {
  exposures.any(exposure => group_name(grouping, exposure.id, exposure.asset) == name)
}

pub spec fn grains_in_classes(exposures: [Exposure], is_counted: fn(Str) -> Bool) -> Int {
  exposures.sum(exposure => if is_counted(exposure.asset.class) {
    sum_of(exposure.parcels)
  } else {
    0
  })
}

// The money in one asset, class or issuer.
pub data Group { held: Grains = 0, bought_per_cent: Grains = 0 }

pub fn Group.line(self) -> Line { Line { fixed: @held, per_cent: @bought_per_cent } }

// There's a group for each name among the exposures, with just the money under that name.
pub spec fn are_groups_of(
  groups: Map<Text, Group>,
  grouping: Grouping,
  held: [Exposure],
  bought: [Exposure],
) -> Bool {
  every name: Text {
    group = groups.get(name) else Group {}
    groups.has(name) == (has_group(held, grouping, name) or has_group(bought, grouping, name))
      and group.held == grains_in_group(held, grouping, name)
      and group.bought_per_cent == grains_in_group(bought, grouping, name)
  }
}

pub fn groups_by(portfolio: Portfolio, grouping: Grouping) -> Map<Text, Group> {
  claim result.values().sum(group => group.held) == sum_exposed(portfolio.held)
  claim result.values().sum(group => group.bought_per_cent) == sum_exposed(portfolio.bought)
  claim are_groups_of(result, grouping, portfolio.held, portfolio.bought)

  var groups = Map<Text, Group>()
  for at, exposure in portfolio.held {
    invariant groups.values().sum(group => group.held) == sum_exposed(portfolio.held[..at])
    invariant groups.values().sum(group => group.bought_per_cent) == 0
    invariant are_groups_of(groups, grouping, portfolio.held[..at], [])

    groups.get_or_insert(grouping.name_for(exposure), Group {}).held += total(exposure.parcels)
  }

  for at, exposure in portfolio.bought {
    invariant groups.values().sum(group => group.held) == sum_exposed(portfolio.held)
    invariant groups.values().sum(group => group.bought_per_cent)
      == sum_exposed(portfolio.bought[..at])
    invariant are_groups_of(groups, grouping, portfolio.held, portfolio.bought[..at])

    groups.get_or_insert(grouping.name_for(exposure), Group {}).bought_per_cent += total(
      exposure.parcels
    )
  }

  groups
}

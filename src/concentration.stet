// Whether a purchase keeps each class and issuer within the bank's share of all her money.
import ./bank { Criteria }
import ./groups { Grouping, grains_in_group, groups_by }
import ./limits { Limit, Line, are_met, is_about_a_goal, is_added_to }
import ./money { Amount, Percent }
import ./portfolio { Portfolio, is_at_most }

// The purchase adds nothing to a group, or leaves it within a share of all her money.
spec fn keeps_within(
  share: Percent,
  portfolio: Portfolio,
  grouping: Grouping,
  name: Str,
  amount: Amount,
) -> Bool {
  per_cent = grains_in_group(portfolio.bought, grouping, name)
  per_cent <= 0
    or is_at_most(
      grains_in_group(portfolio.held, grouping, name) + per_cent * amount.units,
      share,
      portfolio,
    )
}

pub spec fn is_diversified(portfolio: Portfolio, criteria: Criteria, amount: Amount) -> Bool {
  (every class, listed in criteria.classes {
    keeps_within(listed.max_share, portfolio, :class, class, amount)
  })
    and every issuer: Text {
      share = criteria.issuer_exceptions.get(issuer) else criteria.max_issuer_share
      keeps_within(share, portfolio, :issuer, issuer, amount)
    }
}

pub fn concentration_limits(portfolio: Portfolio, criteria: Criteria) -> List<Limit> {
  claim every amount: Amount {
    are_met(result, amount) == is_diversified(portfolio, criteria, amount)
  }

  claim every limit in result { not is_about_a_goal(limit.check) }

  classes = groups_by(portfolio, :class).map((class, group) => Limit {
    check: :class_share(class),
    figure: group.line(),
    bound: Line.constant(portfolio.share_of_wealth(criteria.classes[class].max_share)),
  })

  issuers = groups_by(portfolio, :issuer).map((issuer, group) => Limit {
    check: :issuer_share(issuer),
    figure: group.line(),
    bound: Line.constant(
      portfolio.share_of_wealth(
        criteria.issuer_exceptions.get(issuer) else criteria.max_issuer_share
      )
    ),
  })

  prove every amount: Amount {
    if is_diversified(portfolio, criteria, amount) {
      every limit in classes { limit.figure.per_cent <= 0 or limits.is_met(limit, amount) }
    }
  }

  prove every amount: Amount {
    if is_diversified(portfolio, criteria, amount) {
      every limit in issuers { limit.figure.per_cent <= 0 or limits.is_met(limit, amount) }
    }
  }

  (classes + issuers).filter(is_added_to)
}

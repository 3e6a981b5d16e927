// Whether a purchase keeps a customer's losses within what she's willing to take.
import ./bank { Scenario }
import ./forecast { Forecast }
import ./limits { Limit, Line, are_met, is_about_a_goal, is_added_to }
import ./money { Amount, Percent }
import ./portfolio { Portfolio, is_at_most }
import ./stress { lost_in }

// She's willing to take her loss in each scenario where the purchase adds to it.
pub spec fn is_tolerated(
  portfolio: Portfolio,
  scenarios: [Scenario],
  tolerated: Percent,
  amount: Amount,
) -> Bool {
  every scenario in scenarios {
    lost_in(portfolio, scenario, 0.01) <= lost_in(portfolio, scenario, 0)
      or is_at_most(lost_in(portfolio, scenario, amount), tolerated, portfolio)
  }
}

pub fn tolerance_limits(forecast: Forecast, tolerated: Percent) -> List<Limit> {
  claim every amount: Amount {
    are_met(result, amount)
      == is_tolerated(forecast.portfolio, forecast.scenarios, tolerated, amount)
  }

  claim every limit in result { not is_about_a_goal(limit.check) }

  bound = Line.constant(forecast.portfolio.share_of_wealth(tolerated))
  forecast.outlooks
    .map(outlook => Limit {
      check: :tolerated_loss(outlook.scenario.name),
      figure: outlook.loss,
      bound,
    })
    .filter(is_added_to)
}

// Whether a customer can afford a purchase and its losses. Nothing here is told how willing she is
// to take risks, so that can't make up for anything.
import time { Date }
import ./bank { Scenario }
import ./forecast { Forecast, Outlook }
import ./limits { Limit, Line, are_met, are_met_for_goals, purchase_amount }
import ./money { Amount, Money, grains_per_cent }
import ./needs { Needs, cents_to_find }
import ./portfolio { Portfolio }
import ./stress { free_after, lost_in }

pub spec fn can_bear(
  portfolio: Portfolio,
  needs: Needs,
  scenarios: [Scenario],
  amount: Amount,
) -> Bool {
  amount.units + max(needs.reserve.units, 0) <= portfolio.cash.units
    and every scenario in scenarios { survives(portfolio, needs, scenario, amount) }
}

pub spec fn survives(
  portfolio: Portfolio,
  needs: Needs,
  scenario: Scenario,
  amount: Amount,
) -> Bool {
  is_bearable(portfolio, needs, scenario, amount)
    and covers_every_goal(portfolio, needs, scenario, amount)
}

pub spec fn covers_every_goal(
  portfolio: Portfolio,
  needs: Needs,
  scenario: Scenario,
  amount: Amount,
) -> Bool {
  every goal in needs.goals { is_covered(portfolio, needs, scenario, amount, goal.date) }
}

spec fn is_bearable(
  portfolio: Portfolio,
  needs: Needs,
  scenario: Scenario,
  amount: Amount,
) -> Bool {
  bearable = needs.bearable_loss else return true
  lost_in(portfolio, scenario, amount) <= bearable.units * grains_per_cent
}

pub spec fn is_covered(
  portfolio: Portfolio,
  needs: Needs,
  scenario: Scenario,
  amount: Amount,
  day: Date,
) -> Bool {
  day < needs.today
    or cents_to_find(needs, scenario, day) * grains_per_cent
      <= free_after(portfolio, scenario, amount, day)
}

// She could lose some cents of all her money, and still have her reserve and every goal.
pub spec fn can_spare(cents: Int, wealth: Amount, needs: Needs, scenarios: [Scenario]) -> Bool {
  cents <= wealth.units - needs.reserve.units and every scenario in scenarios {
    every goal in needs.goals {
      goal.date < needs.today or cents <= wealth.units - cents_to_find(needs, scenario, goal.date)
    }
  }
}

// Returns what her goals and reserve leave of all her money.
pub fn spare(forecast: Forecast) -> Money {
  claim every cents: Int {
    (cents <= result.units)
      == (cents <= 0
        or can_spare(cents, forecast.portfolio.wealth, forecast.needs, forecast.scenarios))
  }

  needs = forecast.needs
  wealth = forecast.portfolio.wealth
  var least: Money = wealth - needs.reserve
  for outlook in forecast.outlooks {
    spec before = least
    for at, goal in needs.goals {
      invariant every cents: Int {
        (cents <= least.units)
          == (cents <= before.units and every earlier in needs.goals[..at] {
            earlier.date < needs.today
              or cents <= wealth.units - cents_to_find(needs, outlook.scenario, earlier.date)
          })
      }

      if goal.is_past(needs.today) { continue }
      least = min(least, wealth + outlook.saved.by(goal.date) - forecast.needed.by(goal.date))
    }
  }

  max(least, 0)
}

pub fn limits_for(forecast: Forecast) -> List<Limit> {
  claim every amount: Amount {
    are_met(result, amount)
      == can_bear(forecast.portfolio, forecast.needs, forecast.scenarios, amount)
  }

  claim every amount: Amount {
    are_met_for_goals(result, amount) == every scenario in forecast.scenarios {
      covers_every_goal(forecast.portfolio, forecast.needs, scenario, amount)
    }
  }

  Forecast { portfolio, needs, .. } = forecast
  var found: List<Limit> = [
    Limit { check: :cash, figure: purchase_amount, bound: Line.constant(portfolio.cash) },
  ]
  if needs.reserve > 0 {
    found.push(Limit {
      check: :reserve,
      figure: Line.constant(needs.reserve),
      bound: portfolio.cash_left(),
    })
  }

  for outlook in forecast.outlooks { found.append(scenario_limits(forecast, outlook)) }

  found
}

fn scenario_limits(forecast: Forecast, outlook: Outlook) -> List<Limit> {
  proved require outlook.is_of(forecast.portfolio, forecast.needs)
  claim every amount: Amount {
    are_met(result, amount)
      == survives(forecast.portfolio, forecast.needs, outlook.scenario, amount)
  }

  claim every amount: Amount {
    are_met_for_goals(result, amount)
      == covers_every_goal(forecast.portfolio, forecast.needs, outlook.scenario, amount)
  }

  needs = forecast.needs
  var found = List<Limit>()
  if needs.bearable_loss is some(bearable) {
    found.push(Limit {
      check: :bearable_loss(outlook.scenario.name),
      figure: outlook.loss,
      bound: Line.constant(bearable),
    })
  }

  for at, goal in needs.goals {
    invariant every amount: Amount {
      are_met_for_goals(found, amount) == every earlier in needs.goals[..at] {
        is_covered(forecast.portfolio, needs, outlook.scenario, amount, earlier.date)
      }
    }

    if goal.is_past(needs.today) { continue }
    means = outlook.on(goal.date)
    found.push(Limit {
      check: :goal(goal.name, outlook.scenario.name),
      figure: Line.constant(forecast.needed.by(goal.date)),
      bound: means.with_purchase,
      saved: means.saved,
    })
  }

  found
}

// What a customer needs on each day, and what each scenario leaves her. It's worked out once, for
// all the tests that ask. It has nothing of her willingness, so the ability test can't see that.
import time { Date }
import ./bank { Scenario }
import ./limits { Line }
import ./look_through { exposed_free_by }
import ./money { Amount, Money, to_grains }
import ./needs { Needed, Needs, cents_needed }
import ./pools { Pools }
import ./portfolio { Portfolio }
import ./running_totals { RunningTotals }
import ./saving { Savings, cents_paid }
import ./stopped_saving { Saved, cents_saved }
import ./stress { KeptTotals, after_losses, applies_to, free_and_kept, lost_in }

// What one scenario leaves her, for any amount that she might buy.
pub data Outlook {
  scenario: read Scenario,
  loss: Line,
  cash_left: Line,
  held: KeptTotals,
  bought: KeptTotals,  // of each cent of the purchase
  saved: Saved,
}

pub spec fn Outlook.is_of(self, portfolio: Portfolio, needs: Needs) -> Bool {
  (every amount: Amount {
    @loss.fixed + @loss.per_cent * amount.units == lost_in(portfolio, @scenario, amount)
  })
    and @cash_left == portfolio.cash_left()
    and @saved.is_of(needs.saving_plans, needs.today, @scenario)
    and every day: Date {
      @held.sum_by(day) == free_and_kept(portfolio.held, @scenario, day)
        and @bought.sum_by(day) == free_and_kept(portfolio.bought, @scenario, day)
    }
}

// What she can spend on one day.
pub data Means {
  without_purchase: Line,  // the cash that's left, her holdings that are free, and her saving
  with_purchase: Line,     // that, and the purchase if it's free
  saved: Money,            // the part of both that she has yet to save
}

pub fn Outlook.on(self, day: Date) -> Means {
  saved = @saved.by(day)
  without_purchase = @cash_left.plus(Line { fixed: @held.by(day) + to_grains(saved) })
  with_purchase = without_purchase.plus(Line { per_cent: @bought.by(day) })
  Means { without_purchase, with_purchase, saved }
}

pub type Forecast {
  pub readonly portfolio: read Portfolio,
  pub readonly needs: Needs,
  pub readonly scenarios: [Scenario],
  pub readonly needed: Needed,
  pub readonly outlooks: List<Outlook>,
  held_without_loss: RunningTotals,
  savings: Frozen<Savings>,
}
  claim @outlooks.size == @scenarios.size
  claim every at, outlook in @outlooks {
    identical(outlook.scenario, @scenarios[at]) and outlook.is_of(@portfolio, @needs)
  }

  claim every day: Date {
    @needed.sum_by(day) == cents_needed(@needs, day)
      and @held_without_loss.sum_by(day) == exposed_free_by(@portfolio.held, day)
      and @savings.sum_by(day) == cents_paid(@needs.saving_plans, @needs.today, day)
  }

pub fn Forecast.new(portfolio: Portfolio, take needs: Needs, scenarios: [Scenario]) -> Forecast {
  proved require every scenario in scenarios { applies_to(scenario, portfolio) }
  claim identical(result.portfolio, portfolio) and identical(result.needs, old needs)
  claim identical(result.scenarios, scenarios)

  held = Pools.new(portfolio.held, scenarios)
  bought = Pools.new(portfolio.bought, scenarios)
  savings = Frozen.of(Savings.new(needs.saving_plans, needs.today))
  var outlooks = List<Outlook>()
  for scenario in scenarios {
    held_kept = after_losses(held, scenario)
    bought_kept = after_losses(bought, scenario)
    outlooks.push(Outlook {
      scenario,
      loss: Line {
        fixed: held.total - held_kept.total,
        per_cent: bought.total - bought_kept.total,
      },
      cash_left: portfolio.cash_left(),
      held: held_kept,
      bought: bought_kept,
      saved: Saved.new(savings, needs.saving_plans, needs.today, scenario),
    })
  }

  Forecast {
    portfolio,
    scenarios,
    needed: Needed.new(needs),
    needs,
    outlooks,
    held_without_loss: held.without_loss(),
    savings,
  }
}

// Says whether a scenario takes any of what she would have on a day without the purchase, or stops
// a payment by then.
pub fn Forecast.takes_some(self, outlook: Outlook, day: Date) -> Bool {
  proved require outlook.is_of(@portfolio, @needs)
  claim result
    == (free_and_kept(@portfolio.held, outlook.scenario, day)
        != exposed_free_by(@portfolio.held, day)
      or cents_saved(@needs.saving_plans, @needs.today, outlook.scenario, day)
        != cents_paid(@needs.saving_plans, @needs.today, day))

  // It can't leave her more of either.
  proof stress.no_gain(@portfolio.held, outlook.scenario, day)
  proof stopped_saving.no_more_saved(@needs.saving_plans, @needs.today, outlook.scenario, day)
  outlook.held.by(day) < @held_without_loss.by(day) or outlook.saved.by(day) < @savings.by(day)
}

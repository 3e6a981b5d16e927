// Whether a purchase fits what a customer knows, how long she can wait, how much risk she wants,
// and the bank's limits on concentration.
import time { Date }
import ./ability { Needs, cents_to_find }
import ./bank { Criteria, Knowledge, Scenario }
import ./catalog { Product }
import ./limits { Limit, Line, are_met, is_about_a_goal }
import ./look_through { Exposure, exposed_free_by }
import ./money { Amount, Grains, Percent, grains_per_cent, whole }
import ./parcels { is_locked_beyond }
import ./portfolio { Grouping, Portfolio, grains_in_group, grains_in_classes, sum_by_class }
import ./questionnaire { Question, Questionnaire }
import ./saving
import ./stress { applies_to, free_and_kept, lost_in }

// What makes a purchase unsuitable at any amount.
pub type Mismatch =
  | lacks_knowledge(class: Text, needed: Knowledge, stated: Knowledge)
  | locked_past_horizon(free_on: Date, horizon: Date)
  | horizon_too_short(recommended_months: Int, months: Int)

// This much of each cent of the purchase is more than the bank's negligible share.
spec fn is_material(grains_in_a_cent: Int, criteria: Criteria) -> Bool {
  grains_in_a_cent * whole > grains_per_cent * criteria.negligible_share.units
}

fn is_negligible(grains_in_a_cent: i128, criteria: Criteria) -> Bool {
  claim result == not is_material(grains_in_a_cent, criteria)

  grains_in_a_cent <= money.portion(grains_per_cent, criteria.negligible_share.units)
}

// She says that she knows a class less well than it takes.
pub spec fn is_short(criteria: Criteria, answers: Questionnaire, class: Str) -> Bool {
  listed = criteria.classes.get(class) else return false
  stated = answers.experience.get(class) else return false
  match listed.knowledge {
    :unfamiliar => false
    :informed => stated.knowledge is :unfamiliar
    :experienced => stated.knowledge is :unfamiliar | :informed
  }
}

// A class takes some knowledge, and she hasn't said how much she has.
pub spec fn is_unanswered(criteria: Criteria, answers: Questionnaire, class: Str) -> Bool {
  listed = criteria.classes.get(class) else return false
  listed.knowledge is not :unfamiliar and not answers.experience.has(class)
}

pub spec fn grains_short(bought: [Exposure], criteria: Criteria, answers: Questionnaire) -> Int {
  grains_in_classes(bought, class => is_short(criteria, answers, class))
}

pub spec fn grains_unanswered(
  bought: [Exposure],
  criteria: Criteria,
  answers: Questionnaire,
) -> Int {
  grains_in_classes(bought, class => is_unanswered(criteria, answers, class))
}

// The classes that she's short in are a negligible part of the purchase, all together.
pub spec fn knows_enough(portfolio: Portfolio, criteria: Criteria, answers: Questionnaire) -> Bool {
  not is_material(grains_short(portfolio.bought, criteria, answers), criteria)
}

// No class of the purchase is unanswered, or those that are would be negligible even if she were
// short in them too.
pub spec fn has_stated_knowledge(
  portfolio: Portfolio,
  criteria: Criteria,
  answers: Questionnaire,
) -> Bool {
  unanswered = grains_unanswered(portfolio.bought, criteria, answers)
  unanswered == 0
    or not is_material(grains_short(portfolio.bought, criteria, answers) + unanswered, criteria)
}

// A class of the purchase that's short, or that's unanswered if `stated` is none.
data Gap { class: Text, needed: Knowledge, stated: Knowledge?, per_cent: Grains }

fn knowledge_gaps(portfolio: Portfolio, criteria: Criteria, answers: Questionnaire) -> List<Gap> {
  claim every gap in result { gap.per_cent > 0 }
  claim result.sum(gap => if gap.stated is none { 0 } else { gap.per_cent })
    == grains_short(portfolio.bought, criteria, answers)
  claim result.sum(gap => if gap.stated is none { gap.per_cent } else { 0 })
    == grains_unanswered(portfolio.bought, criteria, answers)

  groups = portfolio.groups(:class)
  proof sum_by_class(
    groups,
    portfolio.held,
    portfolio.bought,
    class => is_short(criteria, answers, class),
  )
  proof sum_by_class(
    groups,
    portfolio.held,
    portfolio.bought,
    class => is_unanswered(criteria, answers, class),
  )

  groups
    .map((class, group) => Gap {
      class,
      needed: criteria.classes[class].knowledge,
      stated: answers.experience.get(class)?.knowledge,
      per_cent: group.bought_per_cent,
    })
    .filter(gap => gap.per_cent > 0 and Int(gap.stated else :unfamiliar) < Int(gap.needed))
}

pub fn knowledge_mismatches(
  portfolio: Portfolio,
  criteria: Criteria,
  answers: Questionnaire,
) -> List<Mismatch> {
  claim result.is_empty() == knows_enough(portfolio, criteria, answers)

  gaps = knowledge_gaps(portfolio, criteria, answers)
  short = gaps.filter(gap => gap.stated is not none)
  prove short.sum(gap => gap.per_cent)
    == gaps.sum(gap => if gap.stated is none { 0 } else { gap.per_cent })
  if is_negligible(short.sum(gap => gap.per_cent), criteria) { return [] }
  short.filter_map(gap => Mismatch.lacks_knowledge(gap.class, gap.needed, try gap.stated))
}

pub fn knowledge_questions(
  portfolio: Portfolio,
  criteria: Criteria,
  answers: Questionnaire,
) -> List<Question> {
  claim result.is_empty() == has_stated_knowledge(portfolio, criteria, answers)

  gaps = knowledge_gaps(portfolio, criteria, answers)
  if is_negligible(gaps.sum(gap => gap.per_cent), criteria) { return [] }
  gaps.filter(gap => gap.stated is none).map(gap => Question.knowledge_unanswered(gap.class))
}

// By her horizon, the purchase is free and has been held for as long as is recommended.
pub spec fn ends_by(horizon: Date, portfolio: Portfolio, product: Product, today: Date) -> Bool {
  not is_locked_beyond(portfolio.purchase_lock, horizon)
    and lasts_for(product.recommended_months, today, horizon)
}

spec fn lasts_for(months: Int, from: Date, to: Date) -> Bool {
  from.plus_months(months) is some(end) and end <= to
}

pub fn horizon_mismatches(
  portfolio: Portfolio,
  product: Product,
  today: Date,
  horizon: Date,
) -> List<Mismatch> {
  claim result.is_empty() == ends_by(horizon, portfolio, product, today)

  // She's told the longest holding period that would pass.
  claim every mismatch in result {
    if mismatch is :horizon_too_short(_, months) and today <= horizon {
      lasts_for(months, today, horizon) and not lasts_for(months + 1, today, horizon)
    }
  }

  var mismatches = List<Mismatch>()
  if portfolio.purchase_lock is some(free_on) and free_on > horizon {
    mismatches.push(:locked_past_horizon(free_on, horizon))
  }

  months = months_between(today, horizon)
  if months < product.recommended_months {
    mismatches.push(:horizon_too_short(product.recommended_months, months))
  }

  mismatches
}

// Three years from February 29 end on February 28, which `months_until` would count as 35 months.
fn months_between(from: Date, to: Date) -> Int {
  claim every months: Int {
    if months >= 0 { lasts_for(months, from, to) == (months <= result) }
  }

  months = (to.year - from.year) * 12 + to.month - from.month
  end = from.plus_months(months) else panic("it's in the same month as `to`")
  if end <= to { months } else { months - 1 }
}

// After each scenario, each goal before her horizon can be paid without the purchase's money, or
// any that's locked.
pub spec fn can_wait_until(
  horizon: Date,
  portfolio: Portfolio,
  needs: Needs,
  scenarios: [Scenario],
  amount: Amount,
) -> Bool {
  every goal in needs.goals {
    if needs.today <= goal.date and goal.date < horizon {
      every scenario in scenarios {
        cents_to_find(needs, scenario, goal.date) * grains_per_cent
          <= (portfolio.cash.units - amount.units) * grains_per_cent
            + free_and_kept(portfolio.held, scenario, goal.date)
      }
    }
  }
}

// She says that she won't need the purchase's money before her horizon. An amount that breaks one
// of these limits contradicts that, since an earlier goal might not be payable without it.
pub fn horizon_limits(
  portfolio: Portfolio,
  needs: Needs,
  scenarios: [Scenario],
  horizon: Date,
) -> List<Limit> {
  proved require scenarios.size > 0
  proved require every scenario in scenarios { applies_to(scenario, portfolio) }
  claim every amount: Amount {
    are_met(result, amount) == can_wait_until(horizon, portfolio, needs, scenarios, amount)
  }

  claim every limit in result { is_about_a_goal(limit.check) }

  // A scenario never leaves her more than today's outlook does, so including that changes no limit.
  prove every day: Date {
    free_and_kept(portfolio.held, scenarios[0], day) <= exposed_free_by(portfolio.held, day)
      and stress.cents_saved(needs.saving_plans, needs.today, scenarios[0], day)
        <= saving.cents_paid(needs.saving_plans, needs.today, day)
  } by {
    stress.no_gain(portfolio.held, scenarios[0], day)
    stress.no_more_saved(needs.saving_plans, needs.today, scenarios[0], day)
  }

  goals = needs.goals.filter(goal => not goal.is_past(needs.today) and goal.date < horizon)
  if goals.is_empty() { return [] }

  outlooks = stress.outlooks(portfolio, needs.saving_plans, needs.today, scenarios)
  needed = needs.totals()
  goals.map(goal => {
    // The first of a tie is chosen, so no scenario is named unless it takes some of this money.
    worst = outlooks.min_by(outlook => outlook.by(goal.date)) else panic("there's always today's")
    Limit {
      check: :goal_before_horizon(goal.name, worst.scenario),
      figure: Line { fixed: needed.by(goal.date) },
      bound: portfolio.cash_left().plus(Line { fixed: worst.by(goal.date) }),
      saved: worst.saved.by(goal.date),
    }
  })
}

spec fn is_at_most(grains: Int, share: Percent, portfolio: Portfolio) -> Bool {
  grains <= portfolio.wealth.units * share.units / whole * grains_per_cent
}

// She's willing to take her loss in each scenario where the purchase adds to it.
pub spec fn is_tolerated(
  portfolio: Portfolio,
  scenarios: [Scenario],
  tolerated: Percent,
  amount: Amount,
) -> Bool {
  every scenario in scenarios {
    lost_in(portfolio, scenario, 0.01) <= lost_in(portfolio, scenario, 0)
      or is_at_most(lost_in(portfolio, scenario, amount), tolerated, portfolio)
  }
}

pub fn tolerance_limits(
  portfolio: Portfolio,
  scenarios: [Scenario],
  tolerated: Percent,
) -> List<Limit> {
  proved require every scenario in scenarios { applies_to(scenario, portfolio) }
  claim every amount: Amount {
    are_met(result, amount) == is_tolerated(portfolio, scenarios, tolerated, amount)
  }

  claim every limit in result { not is_about_a_goal(limit.check) }

  bound = Line.constant(portfolio.share_of_wealth(tolerated))
  stressed = stress.after_each(portfolio, scenarios)
  List
    .filled_by(scenarios.size, at => Limit {
      check: :tolerated_loss(scenarios[at].name),
      figure: stressed[at].loss,
      bound,
    })
    .filter(is_added_to)
}

// The purchase adds nothing to a group, or leaves it within a share of all her money.
spec fn keeps_within(
  share: Percent,
  portfolio: Portfolio,
  grouping: Grouping,
  name: Str,
  amount: Amount,
) -> Bool {
  per_cent = grains_in_group(portfolio.bought, grouping, name)
  per_cent <= 0
    or is_at_most(
      grains_in_group(portfolio.held, grouping, name) + per_cent * amount.units,
      share,
      portfolio,
    )
}

pub spec fn is_diversified(portfolio: Portfolio, criteria: Criteria, amount: Amount) -> Bool {
  (every class, listed in criteria.classes {
    keeps_within(listed.max_share, portfolio, :class, class, amount)
  })
    and every issuer: Text {
      share = criteria.issuer_exceptions.get(issuer) else criteria.max_issuer_share
      keeps_within(share, portfolio, :issuer, issuer, amount)
    }
}

pub fn concentration_limits(portfolio: Portfolio, criteria: Criteria) -> List<Limit> {
  claim every amount: Amount {
    are_met(result, amount) == is_diversified(portfolio, criteria, amount)
  }

  claim every limit in result { not is_about_a_goal(limit.check) }

  classes = portfolio.groups(:class).map((class, group) => Limit {
    check: :class_share(class),
    figure: group.line(),
    bound: Line.constant(portfolio.share_of_wealth(criteria.classes[class].max_share)),
  })

  issuers = portfolio.groups(:issuer).map((issuer, group) => Limit {
    check: :issuer_share(issuer),
    figure: group.line(),
    bound: Line.constant(
      portfolio.share_of_wealth(
        criteria.issuer_exceptions.get(issuer) else criteria.max_issuer_share
      )
    ),
  })

  prove every amount: Amount {
    if is_diversified(portfolio, criteria, amount) {
      every limit in classes { limit.figure.per_cent <= 0 or limits.is_met(limit, amount) }
    }
  }

  prove every amount: Amount {
    if is_diversified(portfolio, criteria, amount) {
      every limit in issuers { limit.figure.per_cent <= 0 or limits.is_met(limit, amount) }
    }
  }

  (classes + issuers).filter(is_added_to)
}

// A purchase isn't blamed for an excess that it doesn't add to. Otherwise someone who holds too
// much of one company could buy nothing else.
fn is_added_to(limit: Limit) -> Bool { limit.figure.per_cent > 0 }

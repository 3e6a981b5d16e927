// Whether a purchase fits what a customer knows, how long she can wait, how much risk she wants,
// and the bank's limits on concentration.
import time { Date }
import ./ability { Needs }
import ./bank { Criteria, Knowledge, Scenario }
import ./catalog { Product }
import ./limits { Limit, Line }
import ./money { Grains, Percent, grains_per_cent }
import ./parcels { free_by }
import ./portfolio { Portfolio }
import ./questionnaire { Question, Questionnaire }
import ./stress { Stressed, applies_to }

// What makes a purchase unsuitable at any amount.
pub type Mismatch =
  | lacks_knowledge(class: Text, needed: Knowledge, stated: Knowledge)
  | locked_past_horizon(free_on: Date, horizon: Date)
  | horizon_too_short(recommended_months: Int, months: Int)

fn is_negligible(grains_in_a_cent: i128, criteria: Criteria) -> Bool {
  grains_in_a_cent <= money.portion(grains_per_cent, criteria.negligible_share.units)
}

// Returns each class inside the purchase that takes some knowledge, and how much.
fn knowledge_needed(portfolio: Portfolio, criteria: Criteria) -> List<(Text, Knowledge)> {
  var needed = List<(Text, Knowledge)>()
  for class, group in portfolio.groups(:class) {
    knowledge = criteria.classes[class].knowledge
    if knowledge is :unfamiliar or is_negligible(group.bought_per_cent, criteria) { continue }
    needed.push((class, knowledge))
  }

  needed
}

pub fn knowledge_questions(
  portfolio: Portfolio,
  criteria: Criteria,
  answers: Questionnaire,
) -> List<Question> {
  knowledge_needed(portfolio, criteria)
    .filter(((class, _)) => not answers.experience.has(class))
    .map(((class, _)) => Question.knowledge_unanswered(class))
}

pub fn knowledge_mismatches(
  portfolio: Portfolio,
  criteria: Criteria,
  answers: Questionnaire,
) -> List<Mismatch> {
  var mismatches = List<Mismatch>()
  for (class, needed) in knowledge_needed(portfolio, criteria) {
    if answers.experience.get(class) is some(stated) and Int(stated.knowledge) < Int(needed) {
      mismatches.push(:lacks_knowledge(class, needed, stated.knowledge))
    }
  }

  mismatches
}

pub fn horizon_mismatches(
  portfolio: Portfolio,
  criteria: Criteria,
  product: Product,
  today: Date,
  horizon: Date,
) -> List<Mismatch> {
  var mismatches = List<Mismatch>()
  late = portfolio.bought
    .flat_map(exposure => exposure.parcels)
    .filter(parcel => parcel.free_on > horizon)
  if late.max_by(parcel => parcel.free_on) is some(last)
      and not is_negligible(parcels.total(late), criteria) {
    mismatches.push(:locked_past_horizon(last.free_on, horizon))
  }

  if not lasts(today, horizon, product.recommended_months) {
    mismatches.push(:horizon_too_short(product.recommended_months, today.months_until(horizon)))
  }

  mismatches
}

// Three years from February 29 end on February 28, which `months_until` would count as 35 months.
fn lasts(from: Date, to: Date, months: Int) -> Bool {
  from.plus_months(months) is some(end) and end <= to
}

// She says that she won't need the purchase's money before her horizon. An amount that breaks one
// of these limits contradicts that, since an earlier goal couldn't be paid without it.
pub fn horizon_limits(portfolio: Portfolio, needs: Needs, horizon: Date) -> List<Limit> {
  held = parcels.merge(portfolio.held.flat_map(exposure => exposure.parcels))
  needs.goals
    .filter(goal => not goal.is_past(needs.today) and goal.date < horizon)
    .map(goal => Limit {
      check: :goal_before_horizon(goal.name),
      figure: Line.constant(needs.by_day(goal.date)),
      bound: portfolio.cash_left().plus(Line { fixed: free_by(held, goal.date) }),
    })
}

pub fn tolerance_limits(
  portfolio: Portfolio,
  scenarios: [Scenario],
  tolerated: Percent,
) -> List<Limit> {
  proved require every scenario in scenarios { applies_to(scenario, portfolio) }

  bound = Line.constant(portfolio.share_of_wealth(tolerated))
  scenarios
    .map(scenario => Limit {
      check: :tolerated_loss(scenario.name),
      figure: Stressed.new(portfolio, scenario).loss,
      bound,
    })
    .filter(is_added_to)
}

pub fn concentration_limits(portfolio: Portfolio, criteria: Criteria) -> List<Limit> {
  classes = portfolio.groups(:class).map((class, group) => Limit {
    check: :class_share(class),
    figure: group.line(),
    bound: Line.constant(portfolio.share_of_wealth(criteria.classes[class].max_share)),
  })

  issuers = portfolio.groups(:issuer).map((issuer, group) => Limit {
    check: :issuer_share(issuer),
    figure: group.line(),
    bound: Line.constant(
      portfolio.share_of_wealth(
        criteria.issuer_exceptions.get(issuer) else criteria.max_issuer_share
      )
    ),
  })

  (classes + issuers).filter(is_added_to)
}

// A purchase isn't blamed for an excess that it doesn't add to. Otherwise someone who holds too
// much of one company could buy nothing else.
fn is_added_to(limit: Limit) -> Bool { limit.figure.per_cent > 0 }

// Whether a customer knows enough about the classes of assets that a purchase holds.
import ./bank { Criteria, Knowledge }
import ./groups { grains_in_classes, groups_by, sum_by_class }
import ./look_through { Exposure }
import ./mismatch { Mismatch }
import ./money { Grains, grains_per_cent, whole }
import ./portfolio { Portfolio }
import ./questionnaire { Question, Questionnaire }

// This much of each cent of the purchase is more than the bank's negligible share.
spec fn is_material(grains_in_a_cent: Int, criteria: Criteria) -> Bool {
  grains_in_a_cent * whole > grains_per_cent * criteria.negligible_share.units
}

fn is_negligible(grains_in_a_cent: i128, criteria: Criteria) -> Bool {
  claim result == not is_material(grains_in_a_cent, criteria)

  grains_in_a_cent <= money.portion(grains_per_cent, criteria.negligible_share.units)
}

// She says that she knows a class less well than it takes.
pub spec fn is_short(criteria: Criteria, answers: Questionnaire, class: Str) -> Bool {
  listed = criteria.classes.get(class) else return false
  stated = answers.experience.get(class) else return false
  match listed.knowledge {
    :unfamiliar => false
    :informed => stated.knowledge is :unfamiliar
    :experienced => stated.knowledge is :unfamiliar | :informed
  }
}

// A class takes some knowledge, and she hasn't said how much she has.
pub spec fn is_unanswered(criteria: Criteria, answers: Questionnaire, class: Str) -> Bool {
  listed = criteria.classes.get(class) else return false
  listed.knowledge is not :unfamiliar and not answers.experience.has(class)
}

pub spec fn grains_short(bought: [Exposure], criteria: Criteria, answers: Questionnaire) -> Int {
  grains_in_classes(bought, class => is_short(criteria, answers, class))
}

pub spec fn grains_unanswered(
  bought: [Exposure],
  criteria: Criteria,
  answers: Questionnaire,
) -> Int {
  grains_in_classes(bought, class => is_unanswered(criteria, answers, class))
}

// The classes that she's short in are a negligible part of the purchase, all together.
pub spec fn knows_enough(portfolio: Portfolio, criteria: Criteria, answers: Questionnaire) -> Bool {
  not is_material(grains_short(portfolio.bought, criteria, answers), criteria)
}

// No class of the purchase is unanswered, or those that are would be negligible even if she were
// short in them too.
pub spec fn has_stated_knowledge(
  portfolio: Portfolio,
  criteria: Criteria,
  answers: Questionnaire,
) -> Bool {
  unanswered = grains_unanswered(portfolio.bought, criteria, answers)
  unanswered == 0
    or not is_material(grains_short(portfolio.bought, criteria, answers) + unanswered, criteria)
}

// A class of the purchase that's short, or that's unanswered if `stated` is none.
data Gap { class: Text, needed: Knowledge, stated: Knowledge?, per_cent: Grains }

fn knowledge_gaps(portfolio: Portfolio, criteria: Criteria, answers: Questionnaire) -> List<Gap> {
  claim every gap in result { gap.per_cent > 0 }
  claim result.sum(gap => if gap.stated is none { 0 } else { gap.per_cent })
    == grains_short(portfolio.bought, criteria, answers)
  claim result.sum(gap => if gap.stated is none { gap.per_cent } else { 0 })
    == grains_unanswered(portfolio.bought, criteria, answers)

  groups = groups_by(portfolio, :class)
  proof sum_by_class(
    groups,
    portfolio.held,
    portfolio.bought,
    class => is_short(criteria, answers, class),
  )
  proof sum_by_class(
    groups,
    portfolio.held,
    portfolio.bought,
    class => is_unanswered(criteria, answers, class),
  )

  groups
    .map((class, group) => Gap {
      class,
      needed: criteria.classes[class].knowledge,
      stated: answers.experience.get(class)?.knowledge,
      per_cent: group.bought_per_cent,
    })
    .filter(gap => gap.per_cent > 0 and Int(gap.stated else :unfamiliar) < Int(gap.needed))
}

pub fn knowledge_mismatches(
  portfolio: Portfolio,
  criteria: Criteria,
  answers: Questionnaire,
) -> List<Mismatch> {
  claim result.is_empty() == knows_enough(portfolio, criteria, answers)

  gaps = knowledge_gaps(portfolio, criteria, answers)
  short = gaps.filter(gap => gap.stated is not none)
  prove short.sum(gap => gap.per_cent)
    == gaps.sum(gap => if gap.stated is none { 0 } else { gap.per_cent })
  if is_negligible(short.sum(gap => gap.per_cent), criteria) { return [] }
  short.filter_map(gap => Mismatch.lacks_knowledge(gap.class, gap.needed, try gap.stated))
}

pub fn knowledge_questions(
  portfolio: Portfolio,
  criteria: Criteria,
  answers: Questionnaire,
) -> List<Question> {
  claim result.is_empty() == has_stated_knowledge(portfolio, criteria, answers)

  gaps = knowledge_gaps(portfolio, criteria, answers)
  if is_negligible(gaps.sum(gap => gap.per_cent), criteria) { return [] }
  gaps.filter(gap => gap.stated is none).map(gap => Question.knowledge_unanswered(gap.class))
}

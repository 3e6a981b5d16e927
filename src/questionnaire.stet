// A customer's answers, and the questions that they raise.
import time { Date, YearMonth }
import ./bank { Attitude, Criteria, Knowledge, Objective, Profiles }
import ./goals { Goal }
import ./money { Amount, Money, Percent }
import ./saving { SavingPlan, cents_in_month, cents_to_come }

// How much risk she wants to take. `tolerated_loss` is a share of all her money.
pub data Willingness {
  attitude: Attitude? = none,
  objective: Objective? = none,
  tolerated_loss: Percent? = none,
}

pub data Experience { knowledge: Knowledge, trades: u32 = 0 }

// Any answer may be left out, and is then asked for.
pub data Questionnaire {
  willingness: Willingness = Willingness {},
  bearable_loss: Amount? = none,  // what she could lose without changing how she lives
  monthly_spending: Amount? = none,
  monthly_income: Amount? = none,  // after tax, and only asked for if she has money yet to save
  invest_until: Date? = none,  // the first day on which she may need the purchase's money
  experience: Map<Text, Experience> = Map(),  // by class of assets
}

pub type Topic =
  | attitude
  | objective
  | tolerated_loss
  | bearable_loss
  | monthly_spending
  | monthly_income
  | invest_until

pub type Question =
  | unanswered(topic: Topic)
  | knowledge_unanswered(class: Text)
  | objective_against_attitude(objective: Objective, attitude: Attitude)
  | loss_against_attitude(tolerated_loss: Percent, attitude: Attitude)
  | bearable_above_spare(bearable_loss: Money, spare: Money)
  | spending_above_income(spending: Money, income: Money)
  | saving_above_income(saving: Money, month: YearMonth, left: Money)
  | experience_without_trades(class: Text, trades: Int)
  | horizon_is_past(invest_until: Date)
  | goal_is_past(name: Text, date: Date)

pub spec fn is_consistent(willingness: Willingness, profiles: Profiles) -> Bool {
  willingness.attitude is some(attitude)
    and willingness.objective is some(objective)
    and willingness.tolerated_loss is some(loss)
    and profiles.of(attitude).objectives.has(objective)
    and profiles.of(attitude).min_loss <= loss <= profiles.of(attitude).max_loss
}

// Every answer is there, and none contradicts another or has been overtaken by the date.
pub spec fn is_clear(
  answers: Questionnaire,
  criteria: Criteria,
  today: Date,
  goals: [Goal],
) -> Bool {
  is_consistent(answers.willingness, criteria.profiles)
    and answers.invest_until is some(horizon)
    and horizon >= today
    and answers.monthly_spending is some(spending)
    and (if answers.monthly_income is some(income) { spending <= income })
    and answers.bearable_loss is not none
    and (every goal in goals { goal.date >= today })
    and is_experience_supported(answers, criteria)
}

spec fn is_experience_supported(answers: Questionnaire, criteria: Criteria) -> Bool {
  every _, experience in answers.experience {
    if experience.knowledge is :experienced { experience.trades >= criteria.trades_for_experience }
  }
}

// `spare` is what her goals and reserve leave.
internal fn Questionnaire.questions(
  self,
  criteria: Criteria,
  today: Date,
  goals: [Goal],
  spare: Money,
) -> List<Question> {
  claim result.is_empty()
    == (is_clear(self, criteria, today, goals)
      and @bearable_loss is some(bearable)
      and bearable <= spare)

  var questions = @willingness.questions(criteria.profiles)
  match @monthly_spending {
    none => questions.push(:unanswered(:monthly_spending))
    some(spending) => if @monthly_income is some(income) and spending > income {
      questions.push(:spending_above_income(spending, income))
    }
  }

  match @bearable_loss {
    none => questions.push(:unanswered(:bearable_loss))
    some(bearable) => if bearable > spare { questions.push(:bearable_above_spare(bearable, spare)) }
  }

  match @invest_until {
    none => questions.push(:unanswered(:invest_until))
    some(horizon) => if horizon < today { questions.push(:horizon_is_past(horizon)) }
  }

  questions + past_goals(goals, today) + @unsupported_experience(criteria)
}

fn Willingness.questions(self, profiles: Profiles) -> List<Question> {
  claim result.is_empty() == is_consistent(self, profiles)

  var questions = List<Question>()
  if @attitude is none { questions.push(:unanswered(:attitude)) }
  if @objective is none { questions.push(:unanswered(:objective)) }
  if @tolerated_loss is none { questions.push(:unanswered(:tolerated_loss)) }

  attitude = @attitude else return questions
  profile = profiles.of(attitude)
  if @objective is some(objective) and not profile.objectives.has(objective) {
    questions.push(:objective_against_attitude(objective, attitude))
  }

  if @tolerated_loss is some(loss) and not profile.min_loss <= loss <= profile.max_loss {
    questions.push(:loss_against_attitude(loss, attitude))
  }

  questions
}

fn past_goals(goals: [Goal], today: Date) -> List<Question> {
  goals.filter(goal => goal.is_past(today)).map(goal => Question.goal_is_past(goal.name, goal.date))
}

fn Questionnaire.unsupported_experience(self, criteria: Criteria) -> List<Question> {
  claim result.is_empty() == is_experience_supported(self, criteria)

  var questions = List<Question>()
  for class, experience in @experience {
    if experience.knowledge is :experienced and experience.trades < criteria.trades_for_experience {
      questions.push(:experience_without_trades(class, experience.trades))
    }
  }

  questions
}

// If she has money yet to save, she has given her income, and no month's payments are more than it
// leaves. The second can't be told until she gives her spending.
pub spec fn can_save(answers: Questionnaire, plans: [SavingPlan], today: Date) -> Bool {
  cents_to_come(plans, today) <= 0
    or (answers.monthly_income is some(income)
      and if answers.monthly_spending is some(spending) {
        every month: YearMonth {
          cents_in_month(plans, today, month) <= max(0, income.units - spending.units)
        }
      })
}

internal fn Questionnaire.saving_questions(
  self,
  plans: [SavingPlan],
  today: Date,
) -> List<Question> {
  claim result.is_empty() == can_save(self, plans, today)

  if saving.total_to_come(plans, today) <= 0 { return [] }
  income = @monthly_income else return [:unanswered(:monthly_income)]
  spending = @monthly_spending else return []
  left = max(0, income - spending)
  above = saving.first_month_above(left, plans, today) else return []
  [:saving_above_income(above.total, above.month, left)]
}

// Until she says what she spends, this is 0, which can't wrongly refuse her.
internal fn Questionnaire.reserve(self, criteria: Criteria) -> Money {
  (@monthly_spending else return 0) * criteria.reserve_months
}

// These two return none while the answer is in question, so that she isn't refused over a slip.
internal fn Willingness.settled_loss(self, profiles: Profiles) -> Percent? {
  if @questions(profiles).is_empty() { @tolerated_loss } else { none }
}

internal fn Questionnaire.horizon(self, today: Date) -> Date? {
  if @invest_until is some(horizon) and horizon >= today { horizon } else { none }
}

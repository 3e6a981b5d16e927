import ./ability
import ./bank { Terms }
import ./forecast { Forecast }
import ./needs { Needs }
import ./samples { buying, date, plan_of, sample_answers, sample_terms, today }

fn ask(answers: Questionnaire, goals: [Goal] = []) -> List<Question> {
  Terms { criteria, scenarios, .. } = sample_terms()
  needs = Needs { today, goals, reserve: answers.reserve(criteria), bearable_loss: none }
  spare = ability.spare(Forecast.new(buying("deposit"), needs, scenarios))
  answers.questions(criteria, today, goals, spare)
}

fn ask_willing(
  attitude: Attitude,
  objective: Objective,
  tolerated_loss: Percent,
) -> List<Question> {
  ask(Questionnaire {
    ..sample_answers(),
    willingness: Willingness { attitude, objective, tolerated_loss },
  })
}

test "answers that agree raise no question" { expect ask(sample_answers()) == [] }

test "every missing answer is asked for at once" {
  questions = ask(Questionnaire {}) + Questionnaire {}.saving_questions([plan_of(1)], today)
  expect questions.size == Topic.all.size
    and Topic.all.all(topic => questions.has(:unanswered(topic)))
}

test "her objective and her tolerated loss have to go with her attitude" {
  expect ask_willing(:cautious, :speculation, 10)
    == [:objective_against_attitude(:speculation, :cautious)]
  expect ask_willing(:cautious, :income, 10.0001) == [:loss_against_attitude(10.0001, :cautious)]
  expect ask_willing(:adventurous, :growth, 19) == [:loss_against_attitude(19, :adventurous)]
  expect ask_willing(:balanced, :income, each(5, 30)) == []
}

test "she can't bear to lose money that her goals and her reserve need" {
  goal = Goal { name: "car", date: date("2030-01-01"), amount: 7500 }
  expect ask(sample_answers(), [goal]) == []
  expect ask(sample_answers(), [Goal { ..goal, amount: 7500.01 }])
    == [:bearable_above_spare(1000, 999.99)]
  expect ask(sample_answers(), [goal, goal]) == [:bearable_above_spare(1000, 0)]
}

test "experience takes trades" {
  var answers = sample_answers()
  answers.experience["equity"].trades = 4
  expect ask(answers) == [:experience_without_trades("equity", 4)]
}

test "dates in the past are asked about, and today isn't past" {
  yesterday = date("2027-01-08")
  expect ask(Questionnaire { ..sample_answers(), invest_until: yesterday })
    == [:horizon_is_past(yesterday)]
  expect ask(sample_answers(), [Goal { name: "trip", date: yesterday, amount: 9999 }])
    == [:goal_is_past("trip", yesterday)]
  expect ask(Questionnaire { ..sample_answers(), invest_until: today }, [
    Goal { name: "trip", date: today, amount: 1 },
  ]) == []
}

test "she's asked about her income only if she has some money yet to save" {
  answers = sample_answers()
  expect answers.saving_questions([plan_of(0.01)], today) == [:unanswered(:monthly_income)]
  expect answers.saving_questions([plan_of(0), plan_of(5, "2020-01-09", "2027-02-08")], today) == []
}

test "an income below her spending leaves nothing, and one without her spending isn't judged" {
  var answers = Questionnaire { ..sample_answers(), monthly_income: 100 }

  // Only the second has a payment to come this month.
  plans = [plan_of(70, "2026-01-09"), plan_of(0.01, "2026-01-10")]
  expect answers.saving_questions(plans, today)
    == [:saving_above_income(0.01, today.year_month(), 0)]

  answers.monthly_spending = none
  expect answers.saving_questions(plans, today) == []
}

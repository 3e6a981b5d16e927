// Puts each reason into words for the customer, with a code for programs.
import ./limits { Measurement }
import ./mismatch { Mismatch }
import ./money { Money, Percent }
import ./questionnaire { Question, Topic }

pub data Reason { code: Text, message: Text }

pub fn money_text(money: Money) -> Text { money.text().with_commas() }

fn percent_text(percent: Percent) -> Text { "{percent.text().without_trailing_zeros()}%" }

fn reason(code: Str, message: Str) -> Reason { Reason { code, message } }

pub fn of_measurement(measurement: Measurement) -> Reason {
  var worded = of_both_sides(measurement)
  if measurement.saved > 0 {
    worded.message += " That includes {money_text(measurement.saved)} that you have yet to save."
  }

  worded
}

// Each sentence gives both sides, so it's true whether or not the limit is met.
fn of_both_sides(measurement: Measurement) -> Reason {
  figure = money_text(measurement.figure)
  bound = money_text(measurement.bound)
  match measurement.check {
    :minimum_purchase =>
      reason("minimum_purchase", "The smallest purchase is {figure}, and yours is {bound}.")
    :cash => reason("cash", "The purchase costs {figure}, and you have {bound} in cash.")
    :reserve =>
      reason("reserve", "You need {figure} in cash for emergencies, and would have {bound} left.")
    :goal(name, scenario) => reason(
      "goal",
      "By \"{name}\" you need {figure} for your goals and reserve. After \"{scenario}\" you would have {bound} that isn't locked.",
    )
    :bearable_loss(scenario) => reason(
      "bearable_loss",
      "In \"{scenario}\" you would lose {figure}, and you can bear {bound}.",
    )
    :tolerated_loss(scenario) => reason(
      "tolerated_loss",
      "In \"{scenario}\" you would lose {figure}, and you are willing to lose {bound}.",
    )
    :issuer_share(issuer) => reason(
      "issuer_share",
      "You would have {figure} with {issuer}, and the bank's limit for you is {bound}.",
    )
    :class_share(class) => reason(
      "class_share",
      "You would have {figure} in {class}, and the bank's limit for you is {bound}.",
    )
    :goal_before_horizon(name, some(scenario)) => reason(
      "goal_before_horizon",
      "You plan to stay invested past \"{name}\", but need {figure} by then, and after \"{scenario}\" your other free money would be {bound}.",
    )
    :goal_before_horizon(name, none) => reason(
      "goal_before_horizon",
      "You plan to stay invested past \"{name}\", but need {figure} by then, and your other free money is {bound}.",
    )
  }
}

pub fn of_mismatch(mismatch: Mismatch) -> Reason {
  match mismatch {
    :lacks_knowledge(class, needed, stated) => reason(
      "lacks_knowledge",
      "The purchase includes {class}, which is for {needed} investors, and you answered {stated}.",
    )
    :locked_past_horizon(free_on, horizon) => reason(
      "locked_past_horizon",
      "Money in the purchase is locked until {free_on}, and you may need it on {horizon}.",
    )
    :horizon_too_short(recommended, months) => reason(
      "horizon_too_short",
      "The product should be held for {recommended.with_noun("month", "months")}, and you can wait for {months}.",
    )
  }
}

table prompt(topic: Topic) -> Str {
  :attitude         => "Are you cautious, balanced or adventurous with your money?"
  :objective        => "Are you investing for preservation, income, growth or speculation?"
  :tolerated_loss   => "What share of all your money are you willing to lose?"
  :bearable_loss    => "How much could you lose without changing how you live?"
  :monthly_spending => "How much do you spend in a month?"
  :monthly_income   => "How much do you earn in a month, after tax?"
  :invest_until     => "When is the earliest that you may need this money?"
}

pub fn of_question(question: Question) -> Reason {
  match question {
    :unanswered(topic) => reason("{topic}_unanswered", prompt(topic))
    :knowledge_unanswered(class) => reason(
      "knowledge_unanswered",
      "The purchase includes {class}. How well do you know that kind of investment?",
    )
    :objective_against_attitude(objective, attitude) => reason(
      "objective_against_attitude",
      "You call yourself {attitude}, but are investing for {objective}.",
    )
    :loss_against_attitude(loss, attitude) => reason(
      "loss_against_attitude",
      "You call yourself {attitude}, but the loss that you are willing to take is {percent_text(loss)}.",
    )
    :bearable_above_spare(bearable, spare) => reason(
      "bearable_above_spare",
      "You say that you can bear to lose {money_text(bearable)}, but your goals and reserve leave {money_text(spare)}.",
    )
    :spending_above_income(spending, income) => reason(
      "spending_above_income",
      "You spend {money_text(spending)} a month, but your income is {money_text(income)}.",
    )
    :saving_above_income(saving, month, left) => reason(
      "saving_above_income",
      "You plan to save {money_text(saving)} in {month}, but your income leaves {money_text(left)} after spending.",
    )
    :experience_without_trades(class, trades) => reason(
      "experience_without_trades",
      "You call yourself experienced in {class}, but have made {trades.with_noun("trade", "trades")}.",
    )
    :horizon_is_past(day) =>
      reason("horizon_is_past", "You plan to stay invested until {day}, which has passed.")
    :goal_is_past(name, day) =>
      reason("goal_is_past", "\"{name}\" was due on {day}. Do you still need that money?")
  }
}

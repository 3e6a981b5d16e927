import ./limits { Check }
import ./samples { date }

fn measured(check: Check) -> Text {
  of_measurement(Measurement { check, figure: 1234.5, bound: 7 }).message
}

test "each limit's sentence has its figure and then its bound" (check: Check) {
  (_, rest) = measured(check).cut_text("1,234.50")
  expect rest is some(after_figure) and after_figure.contains("7.00")
}

test "a goal's sentence names the goal and the scenario" {
  expect measured(:goal("house", "crash"))
    == `By "house" you need 1,234.50 for your goals and reserve. After "crash" you would have 7.00 that isn't locked.`
}

test "mismatches say what was needed and what she has" {
  expect of_mismatch(:lacks_knowledge("equity", :experienced, :unfamiliar)).message
    == "The purchase includes equity, which is for experienced investors, and you answered unfamiliar."
  expect of_mismatch(:locked_past_horizon(date("2032-01-01"), date("2030-01-09"))).message
    == "Money in the purchase is locked until 2032-01-01, and you may need it on 2030-01-09."
  expect of_mismatch(:horizon_too_short(60, 36)).message
    == "The product should be held for 60 months, and you can wait for 36."
}

test "questions name the answers that disagree" {
  expect of_question(:unanswered(:monthly_spending))
    == Reason { code: "monthly_spending_unanswered", message: "How much do you spend in a month?" }
  expect of_question(:loss_against_attitude(40, :cautious)).message
    == "You call yourself cautious, but the loss that you are willing to take is 40%."
  expect of_question(:bearable_above_spare(5000, 0)).message
    == "You say that you can bear to lose 5,000.00, but your goals and reserve leave 0.00."
}

test "each missing answer has a question of its own" {
  reasons = Topic.all.map(topic => of_question(:unanswered(topic)))
  expect Set.of(reasons.map(each => each.message)).size == Topic.all.size
  expect of_question(:knowledge_unanswered("bond")).message
    == "The purchase includes bond. How well do you know that kind of investment?"
}

test "questions about her experience and her horizon quote her answer" {
  expect of_question(:experience_without_trades("equity", 1)).message
    == "You call yourself experienced in equity, but have made 1 trade."
  expect of_question(:horizon_is_past(date("2020-01-01"))).message
    == "You plan to stay invested until 2020-01-01, which has passed."
}

import ./samples { date, plan_of, sample_terms, today }

const crash = sample_terms().scenarios[0]

fn saved_by_next_year(months_without_saving: Int, plan: SavingPlan) -> Int {
  scenario = Scenario { ..crash, months_without_saving }
  Saved.new(Frozen.of(Savings.new([plan], today)), [plan], today, scenario)
    .by(date("2028-01-31")).units
}

test "a scenario stops the payments up to and including the day that many months from now" {
  expect saved_by_next_year(0, plan_of(0.01, "2027-01-09")) == 12
  expect saved_by_next_year(6, plan_of(0.01, "2027-01-09")) == 6
  expect saved_by_next_year(6, plan_of(0.01, "2027-01-10")) == 7
  expect saved_by_next_year(each(13, 120_000, Int.max_value()), plan_of(0.01)) == 0
}

// The lemma about stopped saving.
part of stopped_saving

// A scenario never adds a payment.
pub proof fn no_more_saved(plans: [SavingPlan], today: Date, scenario: Scenario, day: Date) {
  claim cents_saved(plans, today, scenario, day) <= cents_paid(plans, today, day)

  saving.fewer_from_later(
    plans,
    today,
    today.plus_months(scenario.months_without_saving) else today,
    day,
  )
}

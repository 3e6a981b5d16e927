// The lemmas for the proofs in saving.stet.
part of saving

proof fn counted_by_months(plan: SavingPlan, after: Date, through: Date) {
  claim payments_between(plan, after, through)
    == plan.count_before(after, next_month(plan.from.day, through))

  first_are_counted(plan, after, through, (plan.until.year - plan.from.year + 1) * 12)
}

proof fn first_are_counted(plan: SavingPlan, after: Date, through: Date, most: Int) {
  require 0 <= most <= 120_000
  decreases most
  claim range_list(0, most).count(number => is_paid_between(plan, number, after, through))
    == plan.count_before(
      after,
      min(month_number(plan.from) + most, next_month(plan.from.day, through)),
    )

  if most > 0 {
    first_are_counted(plan, after, through, most - 1)
    paid_by_month(plan, most - 1, after, through)
  }
}

proof fn paid_by_month(plan: SavingPlan, number: Int, after: Date, through: Date) {
  spec month = month_number(plan.from) + number

  require 0 <= number <= 120_000

  claim is_paid_between(plan, number, after, through)
    == (next_month(plan.from.day, after) <= month
      and month < next_month(plan.from.day, through)
      and month < next_month(plan.from.day, plan.until))
}

proof fn paid_on_one_day(plans: [SavingPlan], pay_day: Int, after: Date, through: Date) {
  require 1 <= pay_day <= 31, every plan in plans { plan.from.day == pay_day }
  claim plans.sum(plan => plan.cents_before(after, next_month(pay_day, through)))
    == cents_paid(plans, after, through)

  if plans.last() is some(last) {
    paid_on_one_day(plans[..plans.size - 1], pay_day, after, through)
    counted_by_months(last, after, through)
  }
}

proof fn changes_add_up(changes: [Change], count: Int, month: Int) {
  require 0 <= count <= changes.size
  require every at, change in changes { (change.month < month) == (at < count) }
  claim cents_before(changes, month)
    == changes[..count].sum(change => change.cents) * month
      - changes[..count].sum(change => change.cents * change.month)

  last = changes.size - 1
  if last >= 0 { changes_add_up(changes[..last], min(count, last), month) }
}

pub proof fn a_month_is_part_of_all(plans: [SavingPlan], today: Date, month: YearMonth) {
  claim cents_in_month(plans, today, month) <= cents_to_come(plans, today)
}

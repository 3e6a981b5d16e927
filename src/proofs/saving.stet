// The lemmas for the proofs in saving.stet.
part of saving

proof fn counted_by_months(plan: SavingPlan, after: Date, through: Date) {
  claim payments_between(plan, after, through)
    == plan.count_before(after, next_month(plan.from.day, through))

  first_are_counted(plan, after, through, (plan.until.year - plan.from.year + 1) * 12)
}

proof fn first_are_counted(plan: SavingPlan, after: Date, through: Date, most: Int) {
  require 0 <= most <= 120_000
  decreases most
  claim range_list(0, most).count(number => is_paid_between(plan, number, after, through))
    == plan.count_before(
      after,
      min(month_number(plan.from) + most, next_month(plan.from.day, through)),
    )

  if most > 0 { first_are_counted(plan, after, through, most - 1) }
}

proof fn paid_on_one_day(plans: [SavingPlan], pay_day: Int, after: Date, through: Date) {
  require 1 <= pay_day <= 31, every plan in plans { plan.from.day == pay_day }
  claim plans.sum(plan => plan.cents_before(after, next_month(pay_day, through)))
    == cents_paid(plans, after, through)

  if plans.last() is some(last) {
    paid_on_one_day(plans[..plans.size - 1], pay_day, after, through)
    counted_by_months(last, after, through)
  }
}

proof fn changes_add_up(changes: [Change], count: Int, month: Int) {
  require 0 <= count <= changes.size
  require every at, change in changes { (change.month < month) == (at < count) }
  claim cents_before(changes, month)
    == changes[..count].sum(change => change.cents) * month
      - changes[..count].sum(change => change.cents * change.month)

  last = changes.size - 1
  if last >= 0 { changes_add_up(changes[..last], min(count, last), month) }
}

pub proof fn a_month_is_part_of_all(plans: [SavingPlan], today: Date, month: YearMonth) {
  claim cents_in_month(plans, today, month) <= cents_to_come(plans, today)

  if plans.last() is some(last) {
    a_month_is_part_of_all(plans[..plans.size - 1], today, month)
    counted_by_months(last, today, last.until)
    one_plan_in_month(last, today, month)
  }
}

pub proof fn fewer_from_later(plans: [SavingPlan], earlier: Date, later: Date, through: Date) {
  require earlier <= later
  claim 0 <= cents_paid(plans, later, through) <= cents_paid(plans, earlier, through)

  if plans.last() is some(last) {
    fewer_from_later(plans[..plans.size - 1], earlier, later, through)

    // Counted by months, a later start plainly leaves no more payments.
    counted_by_months(last, later, through)
    prove 0 <= payments_between(last, later, through) <= payments_between(last, earlier, through)
  }
}

// The payments after a later day are all that are made by `through`, less those made by that day.
pub proof fn paid_in_two_parts(plans: [SavingPlan], earlier: Date, later: Date, through: Date) {
  require earlier <= later

  spec rest = cents_paid(plans, earlier, through) - cents_paid(plans, earlier, later)
  claim if later <= through {
    cents_paid(plans, later, through) == rest and rest >= 0
  } else {
    cents_paid(plans, later, through) == 0 and rest <= 0
  }

  if plans.last() is some(last) {
    paid_in_two_parts(plans[..plans.size - 1], earlier, later, through)
    counted_by_months(last, earlier, through)
    counted_by_months(last, earlier, later)
    counted_by_months(last, later, through)
    count = payments_between(last, earlier, through) - payments_between(last, earlier, later)
    prove if later <= through {
      payments_between(last, later, through) == count and count >= 0
    } else {
      payments_between(last, later, through) == 0 and count <= 0
    }
  }
}

proof fn one_plan_in_month(plan: SavingPlan, today: Date, month: YearMonth) {
  spec number = month.year * 12 + month.month

  claim plan.count_before(today, number + 1) - plan.count_before(today, number)
    == if pays_in(plan, today, month) { 1 } else { 0 }
}

proof fn plans_in_month(plans: [SavingPlan], today: Date, month: YearMonth) {
  spec number = month.year * 12 + month.month

  claim cents_in_month(plans, today, month)
    == plans.sum(plan => plan.cents_before(today, number + 1))
      - plans.sum(plan => plan.cents_before(today, number))

  if plans.last() is some(last) {
    plans_in_month(plans[..plans.size - 1], today, month)
    one_plan_in_month(last, today, month)
  }
}

spec fn rate_in(changes: [Change], month: Int) -> Int {
  cents_before(changes, month + 1) - cents_before(changes, month)
}

proof fn rate_is_sum_of_changes(changes: [Change], month: Int) {
  claim rate_in(changes, month)
    == changes.sum(change => if change.month <= month { change.cents } else { 0 })

  if changes.size > 0 { rate_is_sum_of_changes(changes[..changes.size - 1], month) }
}

proof fn rate_is_from_a_change(changes: [Change], month: Int) {
  claim rate_in(changes, month) == 0
    or changes.any(
      change => change.month <= month and rate_in(changes, change.month) == rate_in(changes, month)
    )

  if changes.filter(change => change.month <= month).max_by(change => change.month)
      is some(latest) {
    // Both rates are sums of the same changes.
    rate_is_sum_of_changes(changes, latest.month)
    sum_same(
      changes,
      change => if change.month <= month { change.cents } else { 0 },
      change => if change.month <= latest.month { change.cents } else { 0 },
    )
  }
}

// Each month's total is 0, or is that of a month with a change that's no later.
proof fn months_follow_changes(changes: [Change], plans: [SavingPlan], today: Date) {
  require every month: Int {
    cents_before(changes, month) == plans.sum(plan => plan.cents_before(today, month))
  }

  claim every month: YearMonth {
    number = month.year * 12 + month.month
    cents = cents_in_month(plans, today, month)
    cents == rate_in(changes, number)
      and (cents == 0
        or changes.any(
          change => change.month <= number and rate_in(changes, change.month) == cents
        ))
  } by {
    plans_in_month(plans, today, month)
    rate_is_from_a_change(changes, month.year * 12 + month.month)
  }
}

pub proof fn the_end_is_not_reached(
  one: SavingPlan,
  other: SavingPlan,
  after: Date,
  through: Date,
) {
  require one.from == other.from, through <= one.until, through <= other.until
  claim payments_between(one, after, through) == payments_between(other, after, through)

  counted_by_months(one, after, through)
  counted_by_months(other, after, through)
}

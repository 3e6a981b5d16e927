// What a customer will pay in each month, and how much of it has come by any day.
part proofs/saving

import time { Date, YearMonth }
import ./money { Amount, Money, max_amount }

// It pays on `from`, and on that day of each later month or a shorter month's last day, up to and
// including `until`.
pub data SavingPlan { monthly: Amount, from: Date, until: Date }
  where from <= until, "has an until before its from"

// A plan's payments are numbered from 0.
spec fn is_paid_between(plan: SavingPlan, number: Int, after: Date, through: Date) -> Bool {
  plan.from.plus_months(number) is some(day) and day <= plan.until and after < day <= through
}

pub spec fn payments_between(plan: SavingPlan, after: Date, through: Date) -> Int {
  most = (plan.until.year - plan.from.year + 1) * 12
  range_list(0, most).count(number => is_paid_between(plan, number, after, through))
}

// The payments after one day, up to and including another.
pub spec fn cents_paid(plans: [SavingPlan], after: Date, through: Date) -> Int {
  plans.sum(plan => plan.monthly.units * payments_between(plan, after, through))
}

fn month_number(day: Date) -> Int { day.year * 12 + day.month }

// Returns the number of the first month in which a pay day falls after `day`.
fn next_month(pay_day: Int, day: Date) -> Int {
  month_number(day) + if day.with_day(pay_day) <= day { 1 } else { 0 }
}

// The numbers of the months in which a plan pays after a day are `first..end`.
data Months { first: Int, end: Int }

fn SavingPlan.months_after(self, day: Date) -> Months {
  first = max(month_number(@from), next_month(@from.day, day))
  Months { first, end: max(first, next_month(@from.day, @until)) }
}

spec fn SavingPlan.count_before(self, after: Date, month: Int) -> Int {
  months = @months_after(after)
  max(0, min(months.end, month) - months.first)
}

spec fn SavingPlan.cents_before(self, after: Date, month: Int) -> Int {
  @monthly.units * @count_before(after, month)
}

pub fn SavingPlan.payment_count(self, after: Date, through: Date) -> Int {
  claim result == payments_between(self, after, through)

  proof counted_by_months(self, after, through)
  months = @months_after(after)
  max(0, min(months.end, next_month(@from.day, through)) - months.first)
}

pub spec fn cents_to_come(plans: [SavingPlan], today: Date) -> Int {
  plans.sum(plan => plan.monthly.units * payments_between(plan, today, plan.until))
}

// It's in cents, since it may be too large for Money until `check_total` has passed.
pub fn total_to_come(plans: [SavingPlan], today: Date) -> i128 {
  claim result == cents_to_come(plans, today)

  plans.sum(plan => i128(plan.monthly.units) * plan.payment_count(today, plan.until))
}

pub data SavingTooLarge {}

SavingTooLarge is Shown {
  fn text(self) -> Text {
    "the payments to come add up to more than {max_amount.text().with_commas()}"
  }
}

pub fn check_total(plans: [SavingPlan], today: Date) {
  if total_to_come(plans, today) > max_amount.units { fail SavingTooLarge {} }
}

// From this month on, each month's payments are this much more, or less if it's negative.
data Change { month: Int, cents: i128 }

spec fn cents_before(changes: [Change], month: Int) -> Int {
  changes.sum(change => change.cents * max(0, month - change.month))
}

// What some plans pay, month by month. `rates` and `offsets` have an item for each number of
// changes so far. The plans then pay `rate` each month, and have paid `rate * month - offset`
// before one.
type Schedule { changes: List<Change>, rates: List<i128>, offsets: List<i128> }
  claim @changes.map(change => change.month).is_sorted()
  claim @rates.size == @changes.size + 1 and @offsets.size == @changes.size + 1
  claim every count, rate in @rates { rate == @changes[..count].sum(change => change.cents) }
  claim every count, offset in @offsets {
    offset == @changes[..count].sum(change => change.cents * change.month)
  }

fn Schedule.new(plans: [SavingPlan], after: Date) -> Schedule {
  claim every month: Int {
    cents_before(result.changes, month) == plans.sum(plan => plan.cents_before(after, month))
  }

  var changes = List<Change>()
  for at, plan in plans {
    invariant every month: Int {
      cents_before(changes, month) == plans[..at].sum(each => each.cents_before(after, month))
    }

    months = plan.months_after(after)
    changes.push(Change { month: months.first, cents: plan.monthly.units })
    changes.push(Change { month: months.end, cents: -plan.monthly.units })
  }

  changes.sort_by(change => change.month)
  var rates: List<i128> = [0], offsets: List<i128> = [0]
  for at, change in changes {
    rates.push(rates[at] + change.cents)
    offsets.push(offsets[at] + change.cents * change.month)
  }

  Schedule { changes, rates, offsets }
}

fn Schedule.paid_before(self, month: Int) -> i128 {
  claim result == cents_before(@changes, month)

  count = @changes.partition_point(change => change.month < month)
  proof changes_add_up(@changes, count, month)
  @rates[count] * month - @offsets[count]
}

// The plans that pay on one day of the month.
data PayDay { day: Int, schedule: Schedule }

// Says how much some plans have paid by any day. A plan can have 100,000 payments, so they aren't
// listed, and there can be many plans, so they aren't added up again for each goal.
pub type Savings { pay_days: List<PayDay> }

pub spec fn Savings.sum_by(self, day: Date) -> Int {
  @pay_days.sum(each => cents_before(each.schedule.changes, next_month(each.day, day)))
}

// Only the payments after a day count.
pub fn Savings.new(plans: [SavingPlan], after: Date) -> Savings {
  claim every day: Date { result.sum_by(day) == cents_paid(plans, after, day) }

  by_day = plans.group_by(plan => plan.from.day)
  var pay_days = List<PayDay>()
  groups = by_day.entry_list()
  for at, group in groups {
    invariant every day: Date {
      pay_days.sum(each => cents_before(each.schedule.changes, next_month(each.day, day)))
        == groups[..at].sum(each => cents_paid(each.value, after, day))
    }

    schedule = Schedule.new(group.value, after)
    prove every day: Date {
      cents_before(schedule.changes, next_month(group.key, day))
        == cents_paid(group.value, after, day)
    } by {
      paid_on_one_day(group.value, group.key, after, day)
    }

    pay_days.push(PayDay { day: group.key, schedule })
  }

  prove every day: Date {
    groups.sum(each => cents_paid(each.value, after, day)) == cents_paid(plans, after, day)
  } by {
    sum_by_groups(
      plans,
      plan => plan.from.day,
      by_day,
      plan => plan.monthly.units * payments_between(plan, after, day),
    )
  }

  Savings { pay_days }
}

pub fn Savings.by(self, day: Date) -> Money {
  claim result.units == @sum_by(day)

  Money.units(Int(@pay_days.sum(each => each.schedule.paid_before(next_month(each.day, day)))))
}

spec fn pays_in(plan: SavingPlan, today: Date, month: YearMonth) -> Bool {
  number = (month.year - plan.from.year) * 12 + month.month - plan.from.month
  number >= 0 and is_paid_between(plan, number, today, plan.until)
}

// The payments to come in a calendar month.
pub spec fn cents_in_month(plans: [SavingPlan], today: Date, month: YearMonth) -> Int {
  plans.sum(plan => if pays_in(plan, today, month) { plan.monthly.units } else { 0 })
}

pub data MonthTotal { month: YearMonth, total: Money }

// Returns the earliest month whose payments to come add up to more than `most`.
pub fn first_month_above(most: Amount, plans: [SavingPlan], today: Date) -> MonthTotal? {
  claim if result is some(found) {
    found.total > most and found.total.units == cents_in_month(plans, today, found.month)
  }

  claim every month: YearMonth {
    cents_in_month(plans, today, month) <= most.units
      or (result is some(found) and found.month <= month)
  }

  // Any other month is the same as the one before it.
  schedule = Schedule.new(plans, today)
  proof months_follow_changes(schedule.changes, plans, today)
  for change in schedule.changes {
    cents = schedule.paid_before(change.month + 1) - schedule.paid_before(change.month)
    if cents > most.units {
      month = YearMonth { year: (change.month - 1) / 12, month: (change.month - 1) % 12 + 1 }
      return MonthTotal { month, total: Money.units(Int(cents)) }
    }
  }

  none
}

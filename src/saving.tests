import random { Rng }
import ./samples { date, plan_of, today }

fn paid_by(plans: [SavingPlan], day: Str) -> Money { Savings.new(plans, today).by(date(day)) }

test "a payment counts from its own day, up to and including the plan's last" {
  plans = [plan_of(10, "2027-02-15", "2027-04-15"), plan_of(1, "2027-02-15", "2027-04-14")]
  expect paid_by(plans, "2027-02-14") == 0
  expect paid_by(plans, "2027-02-15") == 11
  expect paid_by(plans, each("2027-04-15", "9999-12-31")) == 32
}

test "a plan from the 31st pays on a shorter month's last day, and then on the 31st again" {
  plans = [plan_of(1, "2027-12-31")]
  expect paid_by(plans, "2028-02-28") == 2
  expect paid_by(plans, each("2028-02-29", "2028-03-30")) == 3
  expect paid_by(plans, "2028-03-31") == 4
}

test "today's payment and earlier ones aren't to come" {
  plans = [
    plan_of(1, "2020-01-09"),
    plan_of(10, "2020-01-10"),
    plan_of(100, "2020-01-09", "{today}"),
  ]
  expect paid_by(plans, each("0000-01-01", "2027-01-09")) == 0
  expect paid_by(plans, "2027-02-09") == 11
}

test "the payments to come can add up to the largest amount, and no more" {
  largest = plan_of(max_amount, "0000-01-01", "2027-02-28")
  check_total([largest], today)
  expect paid_by([largest], "9999-12-31") == max_amount
  expect check_total([largest, plan_of(0.01, until: "2027-02-01")], today) fails SavingTooLarge {}

  endless = plan_of(max_amount, until: "9999-12-31")
  expect check_total(List.filled(10_000, endless), today) fails SavingTooLarge {}
}

// It's within four years, and often near the end of a month.
fn random_date(edit rng: Rng) -> Date {
  month = Date { year: 2026 + rng.below(4), month: 1 + rng.below(12), day: 1 }
  month.with_day(if rng.below(2) == 0 { 1 + rng.below(31) } else { 28 + rng.below(4) })
}

fn random_plans(edit rng: Rng) -> List<SavingPlan> {
  List.filled_by(rng.below(8), _ => {
    (one, other) = (random_date(edit rng), random_date(edit rng))
    monthly = Money.units(rng.below(1000))
    SavingPlan { monthly, from: min(one, other), until: max(one, other) }
  })
}

fn payments_of(plans: [SavingPlan]) -> List<(Date, Money)> {
  var payments = List<(Date, Money)>()
  for plan in plans {
    for number in 0..48 {
      if plan.from.plus_months(number) is some(day) and day <= plan.until {
        payments.push((day, plan.monthly))
      }
    }
  }

  payments
}

test "the totals match a list of every payment" {
  var rng = random.new(1)
  for _ in 0..2000 {
    plans = random_plans(edit rng)
    (after, through) = (random_date(edit rng), random_date(edit rng))
    listed = payments_of(plans).filter(((day, _)) => after < day <= through).sum(each => each.1)
    expect Savings.new(plans, after).by(through) == listed
    expect plans.sum(plan => plan.monthly * plan.payment_count(after, through)) == listed
  }
}

test "the first month above a limit matches a list of every payment" {
  var rng = random.new(1), found_count = 0
  for _ in 0..2000 {
    plans = random_plans(edit rng)
    (after, most) = (random_date(edit rng), Money.units(rng.below(2000)))
    months = payments_of(plans)
      .filter(((day, _)) => day > after)
      .group_by(((day, _)) => day.year_month())
      .map((month, payments) => MonthTotal { month, total: payments.sum(each => each.1) })
    first = months.filter(each => each.total > most).min_by(each => each.month)
    expect first_month_above(most, plans, after) == first
    if first is not none { found_count += 1 }
  }

  expect 500 <= found_count <= 1500
}

test "a plan may be above the limit in the calendar's last month" {
  plans = [plan_of(1, until: "9999-12-31"), plan_of(1, "9999-12-31", "9999-12-31")]
  expect first_month_above(1, plans, today)
    == MonthTotal { month: YearMonth { year: 9999, month: 12 }, total: 2 }
  expect first_month_above(2, plans, today) is none
}

// Compares `assess` with a plain model, which works from a table of what each sample product holds
// and judges one amount at a time. It calls none of the library's logic.
import random { Rng }
import ./bank { Bank }
import ./goals { Goal }
import ./holdings { Holding }
import ./limits { Range }
import ./money { Money, Percent }
import ./review { Customer, Verdict }
import ./samples { date, sample_answers, sample_terms }
import ./suitability { Application, assess }

// The columns are percentages. `until_2032` is the part of `in_bank` that's locked.
table Item     | in_acme: Int | in_globex: Int | in_germany: Int | in_bank: Int | until_2032: Int {
  acme         | 100          | 0              | 0               | 0            | 0
  bund         | 0            | 0              | 100             | 0            | 0
  deposit      | 0            | 0              | 0               | 100          | 0
  deposit_2032 | 0            | 0              | 0               | 100          | 100
  shares       | 50           | 50             | 0               | 0            | 0
  mixed        | 25           | 25             | 50              | 0            | 0
  part_locked  | 0            | 0              | 0               | 100          | 25
}

table Shock | equity_loss: Int | bond_loss: Int {
  crash     | 40               | 0
  rates     | 10               | 20
}

// Money is in cents, and each date is the first day of a year.
data Lot { item: Item, cents: Int, free_in: Int }

data Case {
  cash: Int,
  lots: List<Lot>,
  purchase: Lot,
  goals: List<(Int, Int)>,  // the year and the cents
  spending: Int,
  bearable: Int,
  tolerated_percent: Int,
  horizon: Int,
  issuer_percent: Int,
}

// In ten-thousandths of the lot.
fn loss_rate(item: Item, shock: Shock) -> Int {
  (item.in_acme + item.in_globex) * shock.equity_loss + item.in_germany * shock.bond_loss
}

fn is_free(lot: Lot, year: Int) -> Bool {
  lot.free_in <= year and (lot.item.until_2032 == 0 or year >= 2032)
}

// In millionths of a cent.
fn free_after(lot: Lot, shock: Shock, year: Int) -> Int {
  if is_free(lot, year) { lot.cents * 100 * (10_000 - loss_rate(lot.item, shock)) } else { 0 }
}

fn issuer_percents(item: Item) -> [Int; 4] {
  [item.in_acme, item.in_globex, item.in_germany, item.in_bank]
}

fn needed(case: Case, year: Int) -> Int {
  3 * case.spending + case.goals.filter(goal => goal.0 <= year).sum(goal => goal.1)
}

fn model(case: Case, cents: Int) -> Verdict {
  purchase = Lot { ..case.purchase, cents }
  lots = case.lots + [purchase]
  cash = case.cash - cents
  wealth = cash + lots.sum(lot => lot.cents)
  is_balanced = 5 <= case.tolerated_percent <= 30

  if cents < 1 or cash < 3 * case.spending or not is_free(purchase, case.horizon) {
    return :unsuitable
  }

  for shock in Shock.all {
    loss = lots.sum(lot => lot.cents * loss_rate(lot.item, shock))
    if loss > case.bearable * 10_000 { return :unsuitable }

    tolerated = wealth * case.tolerated_percent / 100
    if is_balanced and loss_rate(purchase.item, shock) > 0 and loss > tolerated * 10_000 {
      return :unsuitable
    }

    for (year, _) in case.goals {
      free = lots.sum(lot => free_after(lot, shock, year))
      if free < (needed(case, year) - cash) * 1_000_000 { return :unsuitable }
    }
  }

  for issuer, percent in issuer_percents(purchase.item) {
    exposure = lots.sum(lot => lot.cents * issuer_percents(lot.item)[issuer])
    if percent > 0 and exposure > wealth * case.issuer_percent / 100 * 100 { return :unsuitable }
  }

  if not is_balanced or case.bearable > max(0, wealth - needed(case, 9999)) {
    return :needs_clarification
  }

  for (year, _) in case.goals {
    for shock in Shock.all {
      other_money = case.lots.sum(lot => free_after(lot, shock, year))
      if year < case.horizon and other_money < (needed(case, year) - cash) * 1_000_000 {
        return :needs_clarification
      }
    }
  }

  :suitable
}

fn random_lot(edit rng: Rng) -> Lot {
  Lot {
    item: Item.all[rng.below(Item.all.size)],
    cents: rng.below(500_000),
    free_in: if rng.below(3) == 0 { 2028 + rng.below(6) } else { 2026 },
  }
}

fn random_case(edit rng: Rng) -> Case {
  var lots = List<Lot>(), goals = List<(Int, Int)>()
  for _ in 0..rng.below(4) { lots.push(random_lot(edit rng)) }
  for _ in 0..rng.below(4) { goals.push((2028 + rng.below(6), rng.below(500_000))) }
  Case {
    cash: 500_000 + rng.below(700_000),
    lots,
    purchase: random_lot(edit rng),
    goals,
    spending: rng.below(50_000),
    bearable: rng.below(400_000),
    tolerated_percent: 3 + rng.below(30),
    horizon: 2029 + rng.below(6),
    issuer_percent: 15 + rng.below(86),
  }
}

fn holding_of(lot: Lot) -> Holding {
  Holding {
    product: lot.item.name,
    amount: Money.units(lot.cents),
    locked_until: date("{lot.free_in}-01-01"),
  }
}

fn application_of(case: Case) -> Application {
  var questionnaire = sample_answers()
  questionnaire.monthly_spending = Money.units(case.spending)
  questionnaire.bearable_loss = Money.units(case.bearable)
  questionnaire.willingness.tolerated_loss = Percent(case.tolerated_percent)
  questionnaire.invest_until = date("{case.horizon}-01-01")
  goals = case.goals.map(((year, cents)) => Goal {
    name: "goal",
    date: date("{year}-01-01"),
    amount: Money.units(cents),
  })

  Application {
    date: samples.today,
    customer: Customer {
      cash: Money.units(case.cash),
      holdings: case.lots.map(holding_of),
      goals,
      questionnaire,
    },
    purchase: holding_of(case.purchase),
  }
}

// The model has to accept both ends of a range, and neither of the cents beside it.
fn expect_range(range: Range?, accepts: fn(Int) -> Bool) {
  ends = range else {
    expect not accepts(1)
    return
  }

  expect accepts(ends.min.units) and not accepts(ends.min.units - 1)
  expect accepts(ends.max.units) and not accepts(ends.max.units + 1)
}

test "verdicts and ranges match the model" {
  var rng = random.new(1), seen = Map<Verdict, Int>()
  for _ in 0..2000 {
    case = random_case(edit rng)
    var terms = sample_terms()
    terms.criteria.max_issuer_share = Percent(case.issuer_percent)

    assessment = assess(Bank.new(terms), application_of(case))
    expect assessment.verdict == model(case, case.purchase.cents)
    expect_range(assessment.passing, cents => model(case, cents) is :suitable)
    expect_range(assessment.not_ruled_out, cents => model(case, cents) is not :unsuitable)
    seen.increment(assessment.verdict)
  }

  // Otherwise the cases would test little.
  expect Verdict.all.all(verdict => (seen.get(verdict) else 0) >= 100)
}

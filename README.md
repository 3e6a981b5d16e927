# Investment suitability check

A library, and a small command, that judge whether a proposed purchase suits a bank's customer. It
traces her holdings and the purchase through nested funds, runs the bank's loss scenarios against
her goals, and looks for contradictions in her answers. It returns **suitable**, **unsuitable** or
**needs clarification**, with the reasons, the range of amounts that would pass, and how much more
she'd have to save each month to cover her goals.

## The command

Build it with `stet build`, and then:

    tmp/main examples/bank.json examples/application.json
    tmp/main examples/bank.json examples/application.json --amount 12000 --json

In the first, an adventurous customer wants to put 20,000 in a fund, but needs a house deposit in
three years. The report begins:

    Unsuitable
    Amounts that would pass: 500.00 to 12,931.03
    Extra saving that would cover your goals: 56.95 a month

    Against:
    - By "house deposit" you need 39,000.00 for your goals and reserve. After "market crash" you would have 36,950.00 that isn't locked.

A sale can pay for the purchase. In examples/switch.json, a customer has 50,000 in shares, which is
more risk than she can bear, and no cash beyond her reserve. She moves some of it to bonds:

    "sale": {"product": "world-shares", "amount": 20000},
    "purchase": {"product": "treasury", "amount": 20000},

That cures her, so the report from `tmp/main examples/bank.json examples/switch.json` begins:

    Suitable
    Amounts that would pass: 0.01 to 20,000.00

The command exits with 0 for suitable, 1 for unsuitable, 3 for needs clarification, 2 for bad
input, and 4 if the output was lost.

## The library

Add it to another project with `stet add DIR bank/suitability`, where DIR is this folder.
suitability.stet lists all that a caller can use.

```stet
import json
import bank/suitability { Amount, Application, Bank, Terms, assess }

pub fn most_she_may_buy(terms_json: Str, application_json: Str) -> Amount? {
  bank = Bank.new(json.decode_strict<Terms>(terms_json))
  assess(bank, json.decode_strict<Application>(application_json)).passing?.max
}
```

It reads no files and no clock, and one `Bank` can serve any number of applications. An
`Assessment` (src/suitability.stet) has each reason as data, and `Report.new` puts it into words.

## The input

The files in examples/ show the format. Money is in one currency, with up to two decimal places, and
a percentage has up to four.

- **The bank** gives its `products` (src/catalog.stet), and its `criteria` and `scenarios`
  (src/bank.stet). A product is an asset with a class and an issuer, or a fund of other products.
- A bank's terms are bad input if two of its assets' issuers differ only in white space or the case
  of letters. Names are otherwise compared exactly, so "Acme" and "Acme Inc" are two issuers, each
  with its own limit and losses.
- **An application** gives the `date`, the `purchase`, and the `customer`'s cash, holdings, goals and
  questionnaire (src/questionnaire.stet). Any answer may be left out, and is then asked for.
- A product, a holding or the purchase may have `locked_until`, the first day on which it's free.
- A holding or the purchase is wholly locked until the latest of its own lock, its product's, and
  any lock on what that product holds at any depth. A part with a weight of 0% locks nothing. That
  one day serves for goals, staying invested, extra saving, the horizon and sales.
- However small the locked part, it locks the whole fund, and `negligible_share` doesn't excuse it.
  So a bank whose fund can be sold regardless lists its parts without locks.
- An application may give one `sale`, of a `product` and an `amount`. She sells just before she
  buys, at her holdings' value, with no fee or tax, and the proceeds join her cash. The whole report
  goes by her cash and holdings after it, and the ranges and `--amount` vary only the purchase.
- She can sell only what she holds directly, and only if it's free on the application's date. A
  larger sale is bad input.
- The customer may give `saving_plans`, each like
  `{"monthly": 500, "from": "2027-02-01", "until": "2056-12-01"}`. A plan pays on `from`, and on
  that day of each later month or a shorter month's last day, up to and including `until`. Only
  payments after the application's date count. If she has some money yet to save, the questionnaire
  needs her `monthly_income`, after tax.
- Someone who lives on her savings lists those withdrawals as goals, and counts them in her income.
- A scenario may give `months_without_saving`. Payments up to and including the day that many months
  after the application's date are missed.

## The verdict

A purchase is **unsuitable** if it fails any of these tests.

| Test | It passes if |
|-|-|
| Amount | it's at least the product's minimum, and leaves her emergency reserve in cash |
| Goals | after each scenario, the money that's free on each goal's date and the payments that are made by then cover that goal, all earlier ones and the reserve |
| Ability | in each scenario, she loses no more than her `bearable_loss` |
| Willingness | in each scenario, she loses no more than her `tolerated_loss`, a share of all her money |
| Concentration | no class or issuer, across all her funds, is above the bank's share of all her money |
| Knowledge | the classes that she knows less well than the bank requires are, together, at most its `negligible_share` of the purchase |
| Horizon | the purchase is free by her `invest_until`, which also allows for its `recommended_months` |

Otherwise it **needs clarification** if an answer is missing, a goal or `invest_until` is in the
past, or she:

- gives an objective or a tolerated loss that's outside the bank's profile for her attitude,
- says that she can bear to lose more than her goals and reserve leave,
- spends more than her income, if she gives both,
- plans to save more in some calendar month than her income leaves after spending,
- says that she's experienced in a class, with too few trades, or
- plans to stay invested past a goal that, after one of the scenarios, she couldn't pay for without
  the purchase's money.

Otherwise it's **suitable**. `passing` is the range of suitable amounts, and `not_ruled_out` also
includes those that would need clarification.

`extra_saving` is the least that one more plan could pay each month, from a month after the
application's date to her last goal, to leave no `goal` or `goal_before_horizon` reason at the
amount that she asked for. It ignores her income, the other tests and the largest total that plans
may have. It's 0 if there's no such reason, and null if no amount would do.

## What's proved, and what's only tested

These rules are proved of every assessment that the library returns (src/proved.stet). Throughout:

- Her cash and holdings are those after any sale.
- What's inside a fund is worked out from its weights, to within the tiny rounding allowance below.
- A holding or the purchase is *free* on a day if no lock on it or inside it lasts beyond that day.
- A test that needs a missing answer is skipped, and she's asked for it. So with "needs
  clarification", her reserve may have been counted as 0, and her loss may not have been tested.

The rules:

- **The sale.** Her cash gains exactly what her holdings lose, which is the sale's amount. She never
  sells more than she holds of that product, and a sale never frees locked money, however small or
  deep the lock.
- **The verdict.** It's unsuitable exactly when it fails one of the seven tests above. Otherwise
  it's suitable exactly when no answer is missing, no date is past and there's none of the six
  contradictions. NOTES.md has the tests' exceptions. Above all, the willingness and concentration
  tests skip any scenario, class or issuer that the purchase adds nothing to.
- **Tracing.** Her money is traced to the right assets, classes and issuers, through funds at any
  depth, and is free just when the holding that it's in is. For her holdings, that's proved on her
  goals' dates, which are the only days that the verdict depends on.
- **Ability.** Unless it's unsuitable, her cash covers the purchase and her reserve, and no scenario
  takes more than she says she can bear, however willing she is to take risks.
- **Goals.** Unless it's unsuitable, after each scenario her saving and the money that's free on a
  goal's date cover that goal, the earlier ones and the reserve together. Past goals are left out.
- **Locks.** Unless it's unsuitable, her cash, her saving and the money that she could sell on a
  goal's date cover that goal, the earlier ones and the reserve, before any loss. If it's suitable,
  she could sell all of the purchase on her `invest_until`.
- **Saving.** A goal counts just the payments to come that are made by its date and that the
  scenario doesn't stop. No payment counts toward two goals.
- **Income.** If it's suitable, she spends no more than her income, and plans to save no more in any
  calendar month than it leaves after spending. If she has nothing to save, she needn't give her
  income, and if she doesn't, her spending isn't checked against it.
- **Extra saving.** It's the least that one more plan, from a month later through her last goal,
  could pay to leave no `goal` or `goal_before_horizon` reason, provided that the plan isn't too
  large to enter. It's 0 exactly when there's no such reason, and if it's null, no amount would do.
- **Staying invested.** If it's suitable, each goal before her `invest_until` is covered after each
  scenario without any of the purchase.
- **Knowledge.** If it's suitable, the classes that she hasn't said she knows well enough are,
  together, at most the bank's negligible share of the purchase.
- **Exposures.** The tables by asset, class and issuer each add up, to the cent, to her holdings and
  to the purchase. Each amount is right to within a cent. No name has two rows, and none with more
  than a cent is left out.
- **Ranges.** An amount is in `passing` exactly when it would be suitable, and in `not_ruled_out`
  exactly when it wouldn't be unsuitable.
- **Reasons.** It's unsuitable exactly when it has a reason against, and otherwise needs
  clarification exactly when it has something to ask. A limit that's given as a reason never looks
  met because its two figures were rounded.

Also proved, beside the code:

- `assess` fails exactly when a product is unknown, she sells more than she's able to, or her money,
  her goals or her payments to come add up to too much. She's able to sell her own holdings of the
  product that have no lock on or inside them, and a sale takes nothing from any other holding.
- A `Bank` has the criteria and the scenarios that it was given, and each of its products is as it
  was given. Each scenario has a loss for every asset, so `assess` never finds one missing.
- If her horizon is too short, the months that she's told she can wait are the most that would pass.
- A `Report` has the assessment's verdict, ranges, extra saving and exposures, and as many reasons.

**The rounding allowance** (src/shares.stet) is 10^-18 of a cent, times the number of holdings,
times the number of funds and their parts. The purchase counts as one holding, and its allowance is
for each cent. With 1,000 holdings, and a million funds and parts, that's a billionth of a cent on
her holdings and a trillionth of the purchase. The rule about locks needs no allowance.

**Checked at run time:** overflow, indexes, and that the catalog lists each product once, after its
parts. A failed check is a panic, with no verdict, and the proofs say nothing of such a call. Nor do
they say that a call ends.

**Only tested:**

- which reasons are given, beyond the rules above, and their names, figures and words, including
  the saving that they say is counted
- that a limit that's met doesn't look broken, and the order of the rows
- that a bank's valid terms are accepted with all their products, that other bad input is refused,
  and what each error says
- that a bank with two spellings of one issuer is refused
- reading JSON, the printed report and the command
- speed and memory

Tracing, verdicts and ranges are also compared with plain models, on generated cases.
test/reference.py compares the built program's verdicts, reasons, ranges, extra saving and exposures
with exact fractions, on 1,500 random banks, and 600 sales with the same money edited by hand.
test/large.py assesses 200 holdings, 50 goals and 30 scenarios against 50,000 assets in 2,271 funds,
which takes about 1 s, and against funds that are nested 100,000 deep. It also holds the saver with
120 goals, below, to 1 GB, 10,000 scenarios to 10 s, and 360 fixed-term products to 5 s and 0.4 GB.
test/memory.py checks that funds that share their parts don't multiply the memory, test/growth.py
that thousands of goals, plans, scenarios or locks stay cheap, and test/import.sh calls the library
from another project.

## What it costs

The memory grows with the products that her money reaches, times the dates on which her holdings
come free. The time grows with the parts of funds that it reaches, times those dates. Locks count as
one date if no goal falls between them, whether they're on her holdings or on the bank's products,
so it takes many goals, with locks between them, to be costly. Their number isn't limited. For a
saver whose fund reaches all 50,000 assets of test/large.py's bank, with two scenarios:

| Goals, with a lock before each | Memory | Time |
|-|-|-|
| 0 | 0.17 GB | 0.3 s |
| 20 | 0.2 GB | 0.8 s |
| 120 | 0.4 GB | 3 s |
| 360 | 1.2 GB | 9 s |
| 1,000 | 2.3 GB | 21 s |

A scenario's cost grows with her goals, the classes and the issuers that it names, and not with her
assets or plans. With one goal, 10,000 scenarios take under 1 s on that bank. With 120 goals, a
scenario for each of its 9,000 issuers takes 0.9 GB and 4 s.

A plan costs the same however many payments it makes. 1,000 plans take a few milliseconds, and
100,000 plans with 10,000 goals and 30 scenarios take 0.25 GB and 3 s.
